// The promises about a path's joints. `speeds` has the square of a speed for each joint.
part of proved

spec fn keep_to_limits(path: Path, speeds: [Int]) -> Bool {
  speeds.size == path.segments.size + 1 and every at, segment in path.segments {
    max(speeds[at], speeds[at + 1]) <= segment.cruise_speed * segment.cruise_speed
      and (if segment.end_limit is some(limit) { speeds[at + 1] <= limit * limit } else { true })
  }
}

spec fn slow_in_time(path: Path, speeds: [Int]) -> Bool {
  keep_to_limits(path, speeds)
    and speeds[path.segments.size] <= path.end_speed * path.end_speed
    and every at, segment in path.segments {
      speeds[at] <= speeds[at + 1] + 2 * path.deceleration * segment.steps
    }
}

spec fn can_be_reached(path: Path, speeds: [Int]) -> Bool {
  keep_to_limits(path, speeds)
    and speeds[0] <= path.start_speed * path.start_speed
    and every at, segment in path.segments {
      speeds[at + 1] <= speeds[at] + 2 * path.acceleration * segment.steps
    }
}

spec fn can_be_driven(path: Path, speeds: [Int]) -> Bool {
  slow_in_time(path, speeds)
    and can_be_reached(path, speeds)
    and speeds[0] == path.start_speed * path.start_speed
    and speeds[path.segments.size] == path.end_speed * path.end_speed
}

spec fn joints_of(path: Path) -> [Int] { range_list(0, path.segments.size + 1) }

// The planned speeds can be driven, and no speeds that can are higher at any joint. A path that
// passes the first checks is accepted if there are any such speeds.
pub proof fn joints_are_fastest(path: Path, other: [Int], joint: Int) {
  require 0 <= joint <= path.segments.size, path.segments.size >= 1
  claim if path.is_possible() {
    can_be_driven(path, joints_of(path).map(at => path.joint_speed(at)))
  }

  claim if can_be_driven(path, other) { other[joint] <= path.joint_speed(joint) }
  claim if can_be_driven(path, other) { path.is_possible() == path.passes_first_checks() }

  if path.is_possible() {
    speeds = joints_of(path).map(at => path.joint_speed(at))
    are_within_limits(path, speeds)
    prove slow_in_time(path, speeds)
    prove can_be_reached(path, speeds)
  }

  if can_be_driven(path, other) {
    stoppable_is_highest(path, other, joint)
    reachable_is_highest(path, other, path.segments.size)
  }
}

// `:cannot_stop` reports the root of the first of these.
pub proof fn stoppable_is_highest(path: Path, other: [Int], joint: Int) {
  require 0 <= joint <= path.segments.size, path.segments.size >= 1
  claim slow_in_time(path, joints_of(path).map(at => path.stoppable(at)))
  claim if slow_in_time(path, other) { other[joint] <= path.stoppable(joint) }
  decreases path.segments.size - joint

  if joint < path.segments.size { stoppable_is_highest(path, other, joint + 1) }
}

// `:cannot_reach` reports the root of the last of these.
pub proof fn reachable_is_highest(path: Path, other: [Int], joint: Int) {
  require 0 <= joint <= path.segments.size, path.segments.size >= 1
  claim can_be_reached(path, joints_of(path).map(at => path.reachable(at)))
  claim if can_be_reached(path, other) { other[joint] <= path.reachable(joint) }
  decreases joint

  if joint > 0 { reachable_is_highest(path, other, joint - 1) }
}

// Runs a path, and checks the step before each limit and the last step of all.
pub fn run_against_limits(path: Path) -> List<u32> {
  claim succeeds == path.is_possible()
  claim if succeeds {
    every at, segment in path.segments {
      if segment.end_limit is some(limit) { brakes_for(path, result, at + 1, limit) }
    }
  }

  claim if succeeds { brakes_for(path, result, path.segments.size, path.end_speed) }

  intervals = run_path(path)
  prove every at, segment in path.segments {
    if segment.end_limit is some(limit) { brakes_for(path, intervals, at + 1, limit) }
  } by {
    if segment.end_limit is some(limit) { slows_in_time(path, intervals, at + 1, limit) }
  }

  // The end speed is a limit on the last joint.
  proof slows_in_time(path, intervals, path.segments.size, path.end_speed)

  intervals
}

// Whether the step before a joint, if there is one, takes at least as long as braking to `speed`
// over one step.
spec fn brakes_for(path: Path, intervals: [u32], joint: Int, speed: Int) -> Bool {
  step = path.steps_before(joint) - 1
  step < 0
    or (step < intervals.size
      and limits.has_time_for_ramp(path.timer_frequency, intervals[step], speed, path.deceleration))
}
