// Runs a path of segments without stopping between them.
//
// Joint j is where segment j begins, and the last joint is where the path ends. The speed at a
// joint is held as its square, which is always a whole number.
part of stepper

const no_limit = u32.max_value()

pub data Segment {
  steps: u32,
  cruise_speed: u32,
  end_limit: u32? = none,  // The highest speed at the segment's end. Zero is a full stop.
}

// The units are a move's.
pub data Path {
  segments: List<Segment>,
  start_speed: u32 = 0,
  end_speed: u32 = 0,
  acceleration: u32,
  deceleration: u32,
  timer_frequency: u32,
}

pub type PathError =
  | no_segments
  | zero_cruise_speed(Size)  // Holds the first segment with that fault.
  | zero_acceleration
  | zero_deceleration
  | timer_too_fast
  | timer_too_slow(Size)  // Holds the first segment with that fault.
  | start_above_cruise
  | end_above_cruise
  | cannot_stop(u32)   // Holds the highest start speed from which the path could slow in time.
  | cannot_reach(u32)  // Holds the highest end speed that the path could reach.

PathError is Shown {
  fn text(self) -> Text {
    match self {
      :no_segments => "the path has no segments"
      :zero_cruise_speed(segment) => "{PlanError.zero_cruise_speed} in segment {segment}"
      :zero_acceleration => "{PlanError.zero_acceleration}"
      :zero_deceleration => "{PlanError.zero_deceleration}"
      :timer_too_fast => "{PlanError.timer_too_fast}"
      :timer_too_slow(segment) => "{PlanError.timer_too_slow} in segment {segment}"
      :start_above_cruise => "{PlanError.start_above_cruise} in the first segment"
      :end_above_cruise => "{PlanError.end_above_cruise} in the last segment"
      :cannot_stop(speed) => "the path can't slow in time from above {speed} steps per second"
      :cannot_reach(speed) => "the path can't end at above {speed} steps per second"
    }
  }
}

// Where a path's next step is. `remaining_steps` counts that step.
pub data SegmentProgress { index: Size, remaining_steps: u32 }

// A planned path, and how far it has got.
pub type PathProfile {
  pub readonly path: ProofOnly<Path>,
  stages: List<Stage>,
  steps: i128,
  longest: u32?,
  stage_index: Size,    // The stage that the next step is in, or past the last if there is none.
  stage_position: u32,  // The number of that stage's intervals that have been given out.
}
  claim @path.is_possible() and @steps == @path.steps()
  claim every stage in @stages { stage.is_part_of(@path) }
  claim are_consecutive(@stages, @steps)
  claim @path.has_longest(@path.segments.size, @longest)
  claim @stage_index <= @stages.size
  claim if @stage_index < @stages.size {
    @stage_position < @stages[@stage_index].leg.steps
  } else {
    @stage_position == 0
  }

// A planned segment. An empty one has no stage, so running a path never has to skip anything.
type Stage { segment: Size, first_step: i128, leg: Leg, schedule: Schedule }
  claim @leg.steps >= 1 and @schedule.fits(@leg)

// Checks a path, and plans each segment between the highest speeds that its joints allow.
pub fn plan_path(path: Path) -> PathProfile fails PathError {
  claim succeeds == path.is_possible()
  claim if succeeds { result.path == path and result.position() == 0 }
  claim if fails PathError(reason) { path.has_fault(reason) }

  segments = path.segments
  if segments.is_empty() { fail :no_segments }
  if segments.find_where(segment => segment.cruise_speed == 0) is some(at) {
    fail :zero_cruise_speed(at)
  }

  if path.acceleration == 0 { fail :zero_acceleration }
  if path.deceleration == 0 { fail :zero_deceleration }
  if path.timer_frequency > max_timer_frequency { fail :timer_too_fast }
  if segments.find_where(segment => path.timer_frequency < segment.cruise_speed) is some(at) {
    fail :timer_too_slow(at)
  }

  if path.start_speed > segments[0].cruise_speed { fail :start_above_cruise }
  if path.end_speed > segments[segments.size - 1].cruise_speed { fail :end_above_cruise }

  squares = path.joints_squared()

  // The first joint falls short only if it can't slow in time, and the last if it can't be reached.
  proof ends_are_met(path)
  (first_squared, last_squared) = (squares[0], squares[segments.size])
  if first_squared < squared(path.start_speed) { fail :cannot_stop(u32(first_squared.isqrt())) }
  if last_squared < squared(path.end_speed) { fail :cannot_reach(u32(last_squared.isqrt())) }

  // A ramp can join each joint's speed to the next, so no segment has to be checked again.
  prove every at in 0..segments.size { path.leg(at).is_possible() } by { leg_is_possible(path, at) }

  path.profile(squares)
}

// Returns the square of each joint's speed. The first and last fall short of the start and end
// speeds if the path can't meet those.
fn Path.joints_squared(self) -> List<u64> {
  proved require @segments.size >= 1
  claim result.size == @segments.size + 1
  claim every at, square in result { square == @joint_squared(at) }

  last = @segments.size
  var squares = List.filled(last + 1, u64(0))

  // Backward: how fast the motor can be at each joint, and still slow in time.
  squares[last] = min(squared(@end_speed), squared(@speed_limit(last)))
  for at in reverse 0..last {
    invariant every done in at..last + 1 { squares[done] == @stoppable_squared(done) }

    limit_squared = squared(@speed_limit(at))
    squares[at] =
      squared_after_ramp(squares[at + 1], @deceleration, @segments[at].steps, limit_squared)
  }

  // Forward: how much of that it can reach.
  squares[0] = min(squares[0], squared(@start_speed))
  for at in 0..last {
    // The joints behind are settled.
    invariant every done in 0..at + 1 { squares[done] == @joint_squared(done) }

    // Those ahead still hold what the backward pass left.
    invariant every ahead in at + 1..last + 1 { squares[ahead] == @stoppable_squared(ahead) }

    squares[at + 1] =
      squared_after_ramp(squares[at], @acceleration, @segments[at].steps, squares[at + 1])
  }

  squares
}

// Returns the square of the speed after a ramp, by v² = u² + 2ax, or the limit's if that's lower.
fn squared_after_ramp(from_squared: u64, rate: u32, steps: u32, limit_squared: u64) -> u64 {
  u64(min(from_squared + 2 * i128(rate) * steps, limit_squared))
}

// Returns the lowest of a joint's limit and its neighbors' cruise speeds.
fn Path.speed_limit(self, joint: Size) -> u32 {
  claim if joint <= @segments.size { result == @limit_at(joint) }

  var limit = no_limit
  if @segments.get(joint) is some(after) { limit = after.cruise_speed }
  if @segments.get(joint - 1) is some(before) {
    limit = min(limit, before.cruise_speed)
    if before.end_limit is some(end_limit) { limit = min(limit, end_limit) }
  }

  limit
}

fn Path.profile(self, squares: [u64]) -> PathProfile {
  proved require @is_possible(), squares.size == @segments.size + 1
  proved require every at, square in squares { square == @joint_squared(at) }
  proved require every at in 0..@segments.size { @leg(at).is_possible() }
  claim result.path == self and result.position() == 0

  var stages = List<Stage>(), steps: i128 = 0, longest: u32? = none
  for at, segment in @segments {
    invariant steps == @steps_before(at) and first_step_of(stages, steps, 0) == 0
    invariant every stage in stages { stage.is_part_of(self) }  // Each has its segment's leg.
    invariant are_consecutive(stages, steps)

    if segment.steps == 0 { continue }
    leg = Leg {
      steps: segment.steps,
      start_squared: squares[at],
      cruise_speed: segment.cruise_speed,
      end_squared: squares[at + 1],
      acceleration: @acceleration,
      deceleration: @deceleration,
      timer_frequency: @timer_frequency,
    }

    schedule = leg.schedule()
    stages.push(Stage { segment: at, first_step: steps, leg, schedule })
    steps += segment.steps
    own_longest = schedule.longest_interval(leg)
    proof longest_grows(self, at, longest, own_longest)
    longest = max(longest else 0, own_longest)
  }

  PathProfile { path: proof_only(self), stages, steps, longest, stage_index: 0, stage_position: 0 }
}

// Returns the longest interval in the whole path, or none if it has no steps.
pub fn PathProfile.longest_interval(self) -> u32? {
  claim @path.has_longest(@path.segments.size, result)

  @longest
}

// This is an i128 so that there needn't be a limit on the number of segments.
pub fn PathProfile.remaining_steps(self) -> i128 {
  claim @position() + result == @path.steps()
  claim never allocates
  claim never frees

  stage = @stages.get(@stage_index) else return 0
  @steps - stage.first_step - @stage_position
}

// Returns the segment that the next step belongs to, or none if no steps are left.
pub fn PathProfile.current_segment(self) -> SegmentProgress? {
  claim (result is none) == (@position() == @path.steps())
  claim if result is some(current) {
    @path.holds(current.index, @position())
      and @position() + current.remaining_steps == @path.steps_before(current.index + 1)
  }

  claim never allocates
  claim never frees

  stage = try @stages.get(@stage_index)
  SegmentProgress { index: stage.segment, remaining_steps: stage.leg.steps - @stage_position }
}

pub PathProfile is Iterator {
  // Returns the ticks to wait before the next pulse, or none if no steps are left.
  fn next(edit self) -> u32? {
    claim never allocates
    claim never frees
    claim terminates
    claim (result is none) == ((old self).position() == @path.steps())
    claim if result is some(interval) { @path.has_interval((old self).position(), interval) }
    claim @position() == min((old self).position() + 1, @path.steps())
    claim @is_same_plan(old self)
    claim result is not none or identical(self, old self)

    stage = try @stages.get(@stage_index)
    proof stage_is_in_path(@path, stage)
    interval = stage.schedule.interval_at(stage.leg, @stage_position)
    @advance(1)
    interval
  }
}

// Writes the next intervals to the start of `out`, and returns how many there are. That's less than
// `out.size` only if the steps run out, and the rest of `out` is then left as it was.
pub fn PathProfile.fill(edit self, edit out: [u32]) -> Size {
  claim same as PathProfile.plain_fill
  claim result == min(out.size, @path.steps() - (old self).position())
  claim @position() == (old self).position() + result and @is_same_plan(old self)
  claim never allocates
  claim never frees
  claim terminates

  var count: Size = 0
  first = @stage_index
  for index in first..@stages.size {
    invariant count == out.size or @stage_index == index
    invariant count <= out.size and out[count..] == (old out)[count..]
    invariant @position() == (old self).position() + count and @is_same_plan(old self)
    invariant every at in 0..count { @path.has_interval((old self).position() + at, out[at]) }

    if count == out.size { break }
    stage = @stages[index]
    proof stage_is_in_path(@path, stage)
    steps = u32(min(out.size - count, stage.leg.steps - @stage_position))
    stage.schedule.write_intervals(stage.leg, @stage_position, edit out[count..count + steps])
    @advance(steps)
    count += steps
  }

  // After each pass, the plain loop has moved one step on, and written the same interval.
  spec start = (old self).position()
  prove every at in 0..count + 1 {
    PathProfile.plain_fill.after(at).self.is_same_plan(self)
      and PathProfile.plain_fill.after(at).self.position() == start + at
  }

  prove every at in 0..count {
    @path.has_interval(start + at, PathProfile.plain_fill.after(at + 1).out[at])
  }

  prove every at in 0..count { PathProfile.plain_fill.after(at + 1).out[at] == out[at] } by {
    interval_is_unique(@path, start + at, PathProfile.plain_fill.after(at + 1).out[at], out[at])
  }

  prove every at in 0..count + 1 {
    PathProfile.plain_fill.after(at).out == out[..at] + (old out)[at..]
  }

  proof position_settles_state(PathProfile.plain_fill.after(count).self, self)
  count
}

// Says what `fill` has to do.
fn PathProfile.plain_fill(edit self, edit out: [u32]) -> Size {
  for at in 0..out.size { out[at] = @next() else return at }
  out.size
}

// Moves on within the current stage, and to the next if that leaves it no steps.
fn PathProfile.advance(edit self, steps: u32) {
  proved require @stage_index < @stages.size
  proved require @stage_position + steps <= @stages[@stage_index].leg.steps
  claim @position() == (old self).position() + steps and @is_same_plan(old self)

  @stage_position += steps
  if @stage_position == @stages[@stage_index].leg.steps {
    @stage_index += 1
    @stage_position = 0
  }
}

// The rest of this file defines the terms that the claims use.

pub spec fn Path.is_possible(self) -> Bool {
  @has_valid_segments()
    and @has_valid_rates_and_timer()
    and @start_speed * @start_speed <= @stoppable_squared(0)
    and @end_speed * @end_speed <= @reachable_squared(@segments.size)
}

// Whether there's a segment, and each has a cruise speed that the timer can give.
pub spec fn Path.has_valid_segments(self) -> Bool {
  @segments.size >= 1
    and every segment in @segments { 1 <= segment.cruise_speed <= @timer_frequency }
}

pub spec fn Path.has_valid_rates_and_timer(self) -> Bool {
  @timer_frequency <= max_timer_frequency and @acceleration >= 1 and @deceleration >= 1
}

pub spec fn Path.has_fault(self, reason: PathError) -> Bool {
  match reason {
    :no_segments => @segments.is_empty()
    :zero_cruise_speed(at) => @segments.find_where(segment => segment.cruise_speed == 0) == at
    :zero_acceleration => @acceleration == 0
    :zero_deceleration => @deceleration == 0
    :timer_too_fast => @timer_frequency > max_timer_frequency
    :timer_too_slow(at) =>
      @segments.find_where(segment => @timer_frequency < segment.cruise_speed) == at
    :start_above_cruise => @segments.first() is some(first) and @start_speed > first.cruise_speed
    :end_above_cruise => @segments.last() is some(last) and @end_speed > last.cruise_speed
    :cannot_stop(highest) => highest < @start_speed and is_root(highest, @stoppable_squared(0))
    :cannot_reach(highest) =>
      highest < @end_speed and is_root(highest, @reachable_squared(@segments.size))
  }
}

pub spec fn is_root(speed: Int, square: Int) -> Bool {
  speed * speed <= square < (speed + 1) * (speed + 1)
}

// The square of the highest speed at a joint from which the motor can slow in time for all that
// follows.
pub spec fn Path.stoppable_squared(self, joint: Int) -> Int {
  claim 0 <= result <= @limit_squared(joint)
  decreases @segments.size - joint

  if not (0 <= joint < @segments.size) {
    return min(@end_speed * @end_speed, @limit_squared(joint))
  }

  min(
    @stoppable_squared(joint + 1) + 2 * @deceleration * @segments[joint].steps,
    @limit_squared(joint),
  )
}

// The square of the highest speed at a joint that the motor can get to from the start.
pub spec fn Path.reachable_squared(self, joint: Int) -> Int {
  claim 0 <= result <= @limit_squared(joint)
  decreases joint

  if not (0 < joint <= @segments.size) {
    return min(@start_speed * @start_speed, @limit_squared(joint))
  }

  min(
    @reachable_squared(joint - 1) + 2 * @acceleration * @segments[joint - 1].steps,
    @limit_squared(joint),
  )
}

pub spec fn Path.limit_squared(self, joint: Int) -> Int {
  claim 0 <= result <= u64.max_value()

  if 0 <= joint <= @segments.size { @limit_at(joint) * @limit_at(joint) } else { 0 }
}

// The highest speed that the segments on each side of a joint allow there.
internal spec fn Path.limit_at(self, joint: Int) -> Int {
  after = if 0 <= joint < @segments.size { @segments[joint].cruise_speed } else { no_limit }
  if not (0 < joint <= @segments.size) { return after }
  before = @segments[joint - 1]
  min(min(before.cruise_speed, before.end_limit else no_limit), after)
}

// The square of the speed at which a joint is passed.
pub spec fn Path.joint_squared(self, joint: Int) -> Int {
  min(@stoppable_squared(joint), @reachable_squared(joint))
}

internal spec fn Path.leg(self, segment: Int) -> Leg {
  given = @segments.get(segment) else Segment { steps: 0, cruise_speed: 0 }
  Leg {
    steps: given.steps,
    start_squared: u64(@joint_squared(segment)),
    cruise_speed: given.cruise_speed,
    end_squared: u64(@joint_squared(segment + 1)),
    acceleration: @acceleration,
    deceleration: @deceleration,
    timer_frequency: @timer_frequency,
  }
}

pub spec fn Path.steps(self) -> Int { @steps_before(@segments.size) }

pub spec fn Path.steps_before(self, joint: Int) -> Int {
  claim 0 <= result <= max(joint, 0) * u32.max_value()
  decreases joint

  if 0 < joint <= @segments.size {
    @steps_before(joint - 1) + @segments[joint - 1].steps
  } else {
    0
  }
}

// Whether a step, counted from the start of the path, belongs to this segment.
pub spec fn Path.holds(self, segment: Int, step: Int) -> Bool {
  0 <= segment < @segments.size and @steps_before(segment) <= step < @steps_before(segment + 1)
}

// Finds the segment that holds a step, among the first `count`.
pub spec fn Path.segment_of(self, step: Int, count: Int) -> Int {
  claim if 0 <= step < @steps_before(count) { result < count and @holds(result, step) }
  decreases count

  if count <= 0 or @steps_before(count - 1) <= step {
    count - 1
  } else {
    @segment_of(step, count - 1)
  }
}

pub spec fn Path.has_interval(self, step: Int, interval: Int) -> Bool {
  opaque
  segment = @segment_of(step, @segments.size)
  @leg(segment).has_interval(step - @steps_before(segment), interval)
}

// Whether these are all of the path's intervals.
internal spec fn Path.has_intervals(self, intervals: [u32]) -> Bool {
  intervals.size == @steps() and every step, interval in intervals { @has_interval(step, interval) }
}

// Whether this is the longest interval in the first `count` segments.
pub spec fn Path.has_longest(self, count: Int, longest: u32?) -> Bool {
  ticks = longest else return @steps_before(count) == 0
  (every segment in 0..count { @leg(segment).keeps_within(ticks) })
    and (any segment in 0..count { @leg(segment).has_at_an_end(ticks) })
}

// The number of intervals that have been given out.
pub spec fn PathProfile.position(self) -> Int {
  first_step_of(@stages, @steps, @stage_index) + @stage_position
}

// Whether two profiles differ only in how far they have got.
pub spec fn PathProfile.is_same_plan(self, other: PathProfile) -> Bool {
  @path == other.path
    and @stages == other.stages
    and @steps == other.steps
    and @longest == other.longest
}

spec fn Stage.is_part_of(self, path: Path) -> Bool {
  @segment < path.segments.size
    and @leg == path.leg(@segment)
    and 0 <= @first_step == path.steps_before(@segment)
    and @first_step + @leg.steps == path.steps_before(@segment + 1)
}

// Past the last stage, this is where the path ends.
spec fn first_step_of(stages: [Stage], steps: Int, index: Int) -> Int {
  if 0 <= index < stages.size { stages[index].first_step } else { steps }
}

spec fn are_consecutive(stages: [Stage], steps: Int) -> Bool {
  every at, stage in stages {
    stage.first_step + stage.leg.steps == first_step_of(stages, steps, at + 1) <= steps
  }
}
