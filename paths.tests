import sim
import ./test/drawn { any_accepted_path, any_move, any_path, any_up_to }
import ./test/helpers { intervals_of, skip, total }
import ./test/model { model_interval, model_legs, model_path_refusal, steps_of }
import ./test/physics

fn path_of(rate: u32, take segments: List<Segment>) -> Path {
  Path { segments, acceleration: rate, deceleration: rate, timer_frequency: 1_000_000 }
}

fn plotter_path(take segments: List<Segment>) -> Path {
  Path { ..path_of(8000, segments), deceleration: 16_000 }
}

fn segment(steps: u32, cruise_speed: u32, end_limit: u32? = none) -> Segment {
  Segment { steps, cruise_speed, end_limit }
}

fn run(path: Path) -> List<u32> { plan_path(path).list() }

// The move that a path was cut from.
fn uncut(path: Path) -> Move {
  Move {
    steps: u32(path.segments.sum(segment => segment.steps)),
    start_speed: path.start_speed,
    cruise_speed: path.segments[0].cruise_speed,
    end_speed: path.end_speed,
    acceleration: path.acceleration,
    deceleration: path.deceleration,
    timer_frequency: path.timer_frequency,
  }
}

const slow_middle = path_of(10_000, [segment(2000, 4000), segment(500, 1000), segment(2000, 4000)])

const sharp_bend =
  path_of(10_000, [segment(2000, 4000), segment(500, 1000, 300), segment(2000, 4000)])

// The intervals that a path gives.

test "a curve of 100 segments takes as long as one move" {
  path = path_of(40_000, List.filled(100, segment(80, 8000)))
  expect run(path) == plan(uncut(path)).list()
  expect (run(path).size, total(run(path))) == (8000, 1_202_454)
}

test "segments of one step build up speed, though their joints' speeds aren't whole numbers" {
  path = path_of(1000, List.filled(4000, segment(1, 1500)))
  expect run(path) == plan(uncut(path)).list()
  expect total(run(path)) == 4_178_754
  expect run(path).min() == 667
}

test "the motor is at a slow segment's cruise speed from end to end" {
  intervals = run(slow_middle)
  expect total(intervals) == 2_130_220
  expect intervals[1998..2000] == [988, 998]
  expect intervals[2000..2500].all(interval => interval == 1000)
  expect intervals[2500..2502] == [998, 988]
}

test "braking for a limit begins several segments before it" {
  segments: List<Segment> = [
    segment(1000, 4000),
    segment(3, 4000),
    segment(2, 4000, 300),
    segment(1000, 4000),
  ]
  intervals = run(path_of(10_000, segments))
  expect intervals[998..1007] == [2157, 2265, 2391, 2541, 2722, 2949, 3245, 3245, 2949]
  expect total(intervals) == 1_215_063
}

test "a limit of zero is a full stop, even on an empty segment" {
  segments: List<Segment> = each(
    [segment(3, 4000, 0), segment(1, 4000)],
    [segment(3, 4000), segment(0, 4000, 0), segment(1, 4000)],
  )

  expect run(plotter_path(segments)) == [15_812, 7072, 11_181, 19_365]
}

test "an empty segment's cruise speed applies where it stands" {
  limited = path_of(8000, [segment(50, 4000, 300), segment(50, 4000)])
  expect run(path_of(8000, [segment(50, 4000), segment(0, 300), segment(50, 4000)])) == run(limited)

  path = path_of(8000, [
    segment(0, 4000),
    segment(0, 300),
    segment(50, 4000),
    segment(0, 200),
    segment(0, 4000),
  ])
  expect plan_path(Path { ..path, start_speed: 300, end_speed: 200 }) succeeds
  expect plan_path(Path { ..path, start_speed: 301 }) fails :cannot_stop(300)
  expect plan_path(Path { ..path, end_speed: 201 }) fails :cannot_reach(200)
}

test "a path keeps to its start speed, a limit before an empty segment, and its end speed" {
  segments: List<Segment> = [segment(3, 4000, 150), segment(0, 4000), segment(3, 250)]
  path = Path { ..plotter_path(segments), start_speed: 200, end_speed: 100 }
  expect run(path) == [4768, 4083, 5726, 6143, 4851, 7454]
  expect plan_path(path).longest_interval() == 7454
}

test "a limit above the cruise speeds changes nothing" {
  limited = path_of(8000, [segment(50, 400, u32.max_value()), segment(50, 400, u32.max_value())])
  expect run(limited) == plan(uncut(limited)).list()
}

// Which paths are refused, and why.

test "a path of no steps can't change its speed" {
  path = Path {
    ..plotter_path([segment(0, 4000), segment(0, 500)]),
    start_speed: 300,
    end_speed: 300,
  }

  expect run(path).is_empty()
  expect plan_path(Path { ..path, start_speed: 301 }) fails :cannot_stop(300)
  expect plan_path(Path { ..path, end_speed: 301 }) fails :cannot_reach(300)
}

test "the start speed in a refusal allows for a limit ahead" {
  path = path_of(8000, [segment(4, 4000), segment(6, 4000, 300), segment(10_000, 4000)])
  expect plan_path(Path { ..path, start_speed: 500 }) succeeds
  expect plan_path(Path { ..path, start_speed: 501 }) fails :cannot_stop(500)
}

test "the end speed in a refusal allows for a limit behind" {
  path = path_of(8000, [segment(10_000, 4000, 300), segment(10, 4000)])
  expect plan_path(Path { ..path, end_speed: 500 }) succeeds
  expect plan_path(Path { ..path, end_speed: 501 }) fails :cannot_reach(500)
}

test "the last segment's limit counts in both refusals, and doesn't lower the end speed" {
  path = Path { ..path_of(8000, [segment(10, 4000, 300)]), end_speed: 400 }
  expect plan_path(Path { ..path, start_speed: 501 }) fails :cannot_stop(500)
  expect plan_path(Path { ..path, start_speed: 500 }) fails :cannot_reach(300)
  expect plan_path(Path { ..path, start_speed: 500, end_speed: 300 }) succeeds
}

test "a path's faults are reported in a move's order, with the first segment that has one" {
  var path = Path { ..path_of(0, []), start_speed: 4001, end_speed: 4001, timer_frequency: 1 << 31 }
  expect plan_path(path) fails :no_segments
  path.segments = [segment(5, 4000), segment(5, 2_000_000), segment(5, 0), segment(5, 0)]
  expect plan_path(path) fails :zero_cruise_speed(2)
  expect plan_path(path_of(8000, path.segments)) fails :zero_cruise_speed(2)
  path.segments = [
    segment(5, 4000, 0),
    segment(0, 2_000_000),
    segment(5, 3_000_000),
    segment(5, 4000),
  ]
  expect plan_path(path) fails :zero_acceleration
  path.acceleration = 8000
  expect plan_path(path) fails :zero_deceleration
  path.deceleration = 8000
  expect plan_path(path) fails :timer_too_fast
  path.timer_frequency = 1_000_000
  expect plan_path(path) fails :timer_too_slow(1)
  path.timer_frequency = 3_000_000
  expect plan_path(path) fails :start_above_cruise
  path.start_speed = 4000
  expect plan_path(path) fails :end_above_cruise
  path.end_speed = 4000
  expect plan_path(path) fails :cannot_stop(282)
  path.start_speed = 282
  expect plan_path(path) fails :cannot_reach(400)
  path.end_speed = 400
  expect run(path).size == 15
}

test "each of a path's refusals says what's wrong" {
  expect "{PathError.no_segments}" == "the path has no segments"
  expect "{PathError.zero_cruise_speed(2)}" == "the cruise speed is zero in segment 2"
  expect "{PathError.zero_acceleration}" == "the acceleration is zero"
  expect "{PathError.zero_deceleration}" == "the deceleration is zero"
  expect "{PathError.timer_too_fast}" == "the timer frequency is above 2147483647 Hz"
  expect "{PathError.timer_too_slow(1)}"
    == "the timer frequency is below the cruise speed in segment 1"
  expect "{PathError.start_above_cruise}"
    == "the start speed is above the cruise speed in the first segment"
  expect "{PathError.end_above_cruise}"
    == "the end speed is above the cruise speed in the last segment"
  expect "{PathError.cannot_stop(40)}"
    == "the path can't slow in time from above 40 steps per second"
  expect "{PathError.cannot_reach(40)}" == "the path can't end at above 40 steps per second"
}

// Running a profile, by single calls and by batches.

test "the path in README.md" {
  var profile = plan_path(sharp_bend)
  expect profile.next() == 14_143
  expect profile.remaining_steps() == 4499
}

test "a copy of a path's profile runs ahead, and the original stays where it was" {
  var profile = plan_path(sharp_bend)
  _ = skip(edit profile, 2499)
  ahead = (copy profile).list()
  expect (ahead.size, total(ahead)) == (2001, 877_569)
  expect profile.remaining_steps() == 2001
  expect profile.current_segment() == SegmentProgress { index: 1, remaining_steps: 1 }
  expect (take profile).list()[..3] == [3245, 3245, 2949]
}

test "a path tells its longest interval, and where its next step is" {
  var profile = plan_path(slow_middle)
  expect profile.longest_interval() == 14_143
  _ = skip(edit profile, 1999)
  expect profile.current_segment() == SegmentProgress { index: 0, remaining_steps: 1 }
  _ = skip(edit profile, 1)
  expect profile.current_segment() == SegmentProgress { index: 1, remaining_steps: 500 }
  expect profile.remaining_steps() == 2500
  _ = skip(edit profile, 2500)
  expect profile.next() is none
  expect profile.next() is none
  expect profile.current_segment() is none
  expect profile.remaining_steps() == 0
  expect profile.longest_interval() == 14_143
}

test "a path's longest interval can be in its middle" {
  path = path_of(8000, [segment(100, 4000), segment(1, 10), segment(100, 4000)])
  expect plan_path(path).longest_interval() == 100_000
}

test "no step belongs to an empty segment" {
  var profile = plan_path(path_of(8000, [segment(3, 4000), segment(0, 4000, 0), segment(1, 4000)]))
  _ = skip(edit profile, 3)
  expect profile.current_segment() == SegmentProgress { index: 2, remaining_steps: 1 }

  profile = plan_path(path_of(8000, [segment(0, 4000), segment(1, 4000), segment(0, 4000)]))
  expect profile.current_segment() == SegmentProgress { index: 1, remaining_steps: 1 }
  _ = skip(edit profile, 1)
  expect profile.current_segment() is none
}

test "one step passes over 100,000 empty segments" {
  empty = List.filled(100_000, segment(0, 4000))
  var profile = plan_path(plotter_path([segment(1, 4000)] + empty + [segment(1, 4000)]))
  expect profile.next() == 15_812
  expect profile.current_segment() == SegmentProgress { index: 100_001, remaining_steps: 1 }
  expect profile.next() == 11_587
  expect profile.current_segment() is none
}

test "a path of empty segments has no steps left from the start" {
  var profile = plan_path(path_of(8000, [segment(0, 4000), segment(0, 4000)]))
  expect profile.longest_interval() is none
  expect profile.current_segment() is none
  expect profile.remaining_steps() == 0
  expect profile.next() is none
}

test "a path can have more steps than fit in 32 bits" {
  var profile = plan_path(path_of(8000, List.filled(2, segment(u32.max_value(), 4000))))
  expect profile.remaining_steps() == 8_589_934_590
  expect profile.next() == 15_812
  expect profile.remaining_steps() == 8_589_934_589
}

test "batches run straight across joints, and only the last is short" {
  var profile = plan_path(slow_middle), buffer = [u32(0); 64], intervals = List<u32>()
  for _ in 0..70 {
    expect profile.fill(edit buffer) == 64
    intervals.extend(buffer)
  }

  buffer.fill(7)
  expect profile.fill(edit buffer[..0]) == 0
  expect profile.fill(edit buffer) == 20
  expect intervals + buffer[..20] == run(slow_middle)
  expect profile.fill(edit buffer) == 0
  expect buffer[20..].all(untouched => untouched == 7)
}

test "a batch can be longer than many segments" {
  path = path_of(8000, List.filled_by(300, at => segment(u32(at % 3), 4000)))
  var profile = plan_path(path), buffer = [u32(0); 300]
  expect profile.fill(edit buffer) == 300
  expect buffer[..] == plan(uncut(path)).list()
  expect profile.current_segment() is none
}

// Drawn paths.

fn refusal_of(path: Path) -> PathError? {
  _ = plan_path(path) catch reason { return reason }
  none
}

test "a path is refused when the plain version refuses it, with the same speed" (_run: u64) {
  path = any_path(each(3, 50, u32.max_value()))
  expect refusal_of(path) == model_path_refusal(path)
}

test "every interval of a path, and every answer between them, is the plain version's" (_run: u64) {
  path = any_accepted_path(each(3, 50))
  var profile = plan_path(path), left = steps_of(path)
  for index, leg in model_legs(path) {
    for step in 0..leg.steps {
      expect profile.remaining_steps() == left
      expect profile.current_segment()
        == SegmentProgress { index, remaining_steps: leg.steps - step }
      expect profile.next() == model_interval(leg, step)
      left -= 1
    }
  }

  expect profile.next() is none
  expect profile.longest_interval() == run(path).max()
}

test "segments of billions of steps are planned as the plain version plans them" (_run: u64) {
  path = any_accepted_path(u32.max_value())
  profile = plan_path(path)
  expect profile.stages.map(stage => stage.leg) == model_legs(path).filter(leg => leg.steps > 0)
  expect profile.remaining_steps() == steps_of(path)
}

test "each segment keeps to its cruise speed, its limit and the bounds on time" (_run: u64) {
  path = any_accepted_path(each(3, 50))
  var profile = plan_path(path)
  for index, leg in model_legs(path) {
    if leg.steps == 0 { continue }
    intervals = List.filled_by(leg.steps, _ => profile.next() else panic("the path has this step"))
    expect intervals.all(interval => Int(interval) * leg.cruise_speed >= path.timer_frequency)
    physics.check_total_time(leg, intervals)
    physics.check_step_times(leg, intervals)
    if path.segments[index].end_limit is some(limit) {
      expect physics.has_time_to_brake(path, intervals[intervals.size - 1], limit)
    }
  }

  if run(path).last() is some(last) { expect physics.has_time_to_brake(path, last, path.end_speed) }
}

test "between any two steps of a path, speed changes no faster than it's allowed to" (_run: u64) {
  path = any_accepted_path(each(1, 4, 12))
  intervals = run(path)
  for late, later in intervals {
    for early, earlier in intervals[..late] {
      expect physics.gains_at_most(path, earlier - 1, later, path.acceleration, late - early)
      expect physics.gains_at_most(path, later - 1, earlier, path.deceleration, late - early)
    }
  }
}

test "cutting any move into segments changes none of its intervals" (_run: u64) {
  move = any_move(each(6, 300))
  var segments = List<Segment>(), left = move.steps
  while left > 0 or Sim.below(3) == 0 {
    steps = min(left, any_up_to(Int(move.steps) + 1) - 1)
    segments.push(segment(steps, move.cruise_speed))
    left -= steps
  }

  path = Path {
    segments,
    start_speed: move.start_speed,
    end_speed: move.end_speed,
    acceleration: move.acceleration,
    deceleration: move.deceleration,
    timer_frequency: move.timer_frequency,
  }

  expect run(path) == intervals_of(move)
}

test "a path's batches of any size, mixed with single calls, give the same intervals" (_run: u64) {
  var profile = plan_path(any_accepted_path(each(3, 300)))
  while profile.remaining_steps() > 0 {
    var single = copy profile, buffer = List.filled(any_up_to(600), u32(0))
    count = profile.fill(edit buffer)
    for at, interval in buffer {
      expect single.next() == if at < count { interval } else { none }
    }

    expect profile.stage_index == single.stage_index
    expect profile.stage_position == single.stage_position
    if Sim.below(2) == 0 { _ = profile.next() }
  }
}
