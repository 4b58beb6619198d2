// Runs a path of segments without stopping between them.
//
// Joint j is where segment j begins, and the last joint is where the path ends. The speed at a
// joint is held as its square, which is always a whole number.
part of stepper

pub data Segment {
  steps: u32,
  cruise_speed: u32,
  end_limit: u32? = none,  // The highest speed at the segment's end. Zero is a full stop.
}

// The units are a move's.
pub data Path {
  segments: List<Segment>,
  start_speed: u32 = 0,
  end_speed: u32 = 0,
  acceleration: u32,
  deceleration: u32,
  timer_frequency: u32,
}

pub type PathError =
  | no_segments
  | zero_cruise_speed(Size)  // Holds the first segment with that fault.
  | zero_acceleration
  | zero_deceleration
  | timer_too_fast
  | timer_too_slow(Size)  // Holds the first segment with that fault.
  | start_above_cruise
  | end_above_cruise
  | cannot_stop(u32)   // Holds the highest start speed from which the path could slow in time.
  | cannot_reach(u32)  // Holds the highest end speed that the path could reach.

PathError is Shown {
  fn text(self) -> Text {
    match self {
      :no_segments => "the path has no segments"
      :zero_cruise_speed(segment) => "{PlanError.zero_cruise_speed} in segment {segment}"
      :zero_acceleration => "{PlanError.zero_acceleration}"
      :zero_deceleration => "{PlanError.zero_deceleration}"
      :timer_too_fast => "{PlanError.timer_too_fast}"
      :timer_too_slow(segment) => "{PlanError.timer_too_slow} in segment {segment}"
      :start_above_cruise => "{PlanError.start_above_cruise} in the first segment"
      :end_above_cruise => "{PlanError.end_above_cruise} in the last segment"
      :cannot_stop(speed) => "the path can't slow in time from above {speed} steps per second"
      :cannot_reach(speed) => "the path can't end at above {speed} steps per second"
    }
  }
}

// Where a path's next step is. `remaining_steps` counts that step.
pub data SegmentProgress { index: Size, remaining_steps: u32 }

// A planned path, and how far it has got.
pub type PathProfile {
  stages: List<Stage>,
  steps: i128,
  longest: u32?,
  stage_index: Size,    // The stage that the next step is in, or past the last once finished.
  stage_position: u32,  // The number of that stage's intervals that have been given out.
}

// A planned segment. An empty one has no stage, so running a path never has to skip anything.
type Stage { segment: Size, first_step: i128, leg: Leg, schedule: Schedule }

// Checks a path, and plans each segment between the highest speeds that its joints allow.
pub fn plan_path(path: Path) -> PathProfile fails PathError {
  segments = path.segments
  if segments.is_empty() { fail :no_segments }
  if segments.find_where(segment => segment.cruise_speed == 0) is some(at) {
    fail :zero_cruise_speed(at)
  }

  if path.acceleration == 0 { fail :zero_acceleration }
  if path.deceleration == 0 { fail :zero_deceleration }
  if path.timer_frequency > max_timer_frequency { fail :timer_too_fast }
  if segments.find_where(segment => path.timer_frequency < segment.cruise_speed) is some(at) {
    fail :timer_too_slow(at)
  }

  if path.start_speed > segments[0].cruise_speed { fail :start_above_cruise }
  if path.end_speed > segments[segments.size - 1].cruise_speed { fail :end_above_cruise }

  joints = path.joint_speeds()
  (first, last) = (joints[0], joints[segments.size])
  if first < squared(path.start_speed) { fail :cannot_stop(u32(first.isqrt())) }
  if last < squared(path.end_speed) { fail :cannot_reach(u32(last.isqrt())) }

  path.profile(joints)
}

// Returns the square of each joint's speed. The first and last fall short of the start and end
// speeds if the path can't meet those.
fn Path.joint_speeds(self) -> List<u64> {
  last = @segments.size
  var joints = List.filled(last + 1, u64(0))

  // Backward: how fast the motor can be at each joint, and still slow in time.
  joints[last] = min(squared(@end_speed), squared(@speed_limit(last)))
  for at in reverse 0..last {
    joints[at] =
      ramped(joints[at + 1], @deceleration, @segments[at].steps, squared(@speed_limit(at)))
  }

  // Forward: how much of that it can reach.
  joints[0] = min(joints[0], squared(@start_speed))
  for at in 0..last {
    joints[at + 1] = ramped(joints[at], @acceleration, @segments[at].steps, joints[at + 1])
  }

  joints
}

// Returns the square of the speed after a ramp, by v² = u² + 2ax, or `most` if that's lower.
fn ramped(from: u64, rate: u32, steps: u32, most: u64) -> u64 {
  u64(min(from + 2 * i128(rate) * steps, most))
}

// Returns the lowest of a joint's limit and its neighbors' cruise speeds.
fn Path.speed_limit(self, joint: Size) -> u32 {
  var limit = u32.max_value()
  if @segments.get(joint) is some(after) { limit = after.cruise_speed }
  if @segments.get(joint - 1) is some(before) {
    limit = min(limit, before.cruise_speed)
    if before.end_limit is some(end_limit) { limit = min(limit, end_limit) }
  }

  limit
}

fn Path.profile(self, joints: [u64]) -> PathProfile {
  var stages = List<Stage>(), steps: i128 = 0, longest: u32? = none
  for at, segment in @segments {
    if segment.steps == 0 { continue }
    leg = Leg {
      steps: segment.steps,
      start_squared: joints[at],
      cruise_speed: segment.cruise_speed,
      end_squared: joints[at + 1],
      acceleration: @acceleration,
      deceleration: @deceleration,
      timer_frequency: @timer_frequency,
    }

    schedule = leg.schedule()
    stages.push(Stage { segment: at, first_step: steps, leg, schedule })
    steps += segment.steps
    longest = max(longest else 0, schedule.longest_interval(leg))
  }

  PathProfile { stages, steps, longest, stage_index: 0, stage_position: 0 }
}

// Returns the longest interval in the whole path, or none if it has no steps.
pub fn PathProfile.longest_interval(self) -> u32? { @longest }

// This is an i128 so that there needn't be a limit on the number of segments.
pub fn PathProfile.remaining_steps(self) -> i128 {
  claim never allocates
  claim never frees

  stage = @stages.get(@stage_index) else return 0
  @steps - stage.first_step - @stage_position
}

// Returns the segment that the next step belongs to, or none once the path is over.
pub fn PathProfile.current_segment(self) -> SegmentProgress? {
  claim never allocates
  claim never frees

  stage = try @stages.get(@stage_index)
  SegmentProgress { index: stage.segment, remaining_steps: stage.leg.steps - @stage_position }
}

pub PathProfile is Iterator {
  // Returns the ticks to wait before the next pulse, or none once the path is over.
  fn next(edit self) -> u32? {
    claim never allocates
    claim never frees
    claim terminates

    stage = try @stages.get(@stage_index)
    interval = stage.schedule.interval_at(stage.leg, @stage_position)
    @advance(1)
    interval
  }
}

// Writes the next intervals to the start of `out`, and returns how many there are. That's less than
// `out.size` only when the path ends, and the rest of `out` is then left as it was.
pub fn PathProfile.fill(edit self, edit out: [u32]) -> Size {
  claim never allocates
  claim never frees
  claim terminates

  var count: Size = 0
  while count < out.size and @stages.get(@stage_index) is some(stage) {
    decreases out.size - count

    steps = u32(min(out.size - count, stage.leg.steps - @stage_position))
    stage.schedule.write_intervals(stage.leg, @stage_position, edit out[count..count + steps])
    @advance(steps)
    count += steps
  }

  count
}

// Moves on within the current stage, and to the next if that finishes it.
fn PathProfile.advance(edit self, steps: u32) {
  @stage_position += steps
  if @stage_position == @stages[@stage_index].leg.steps {
    @stage_index += 1
    @stage_position = 0
  }
}
