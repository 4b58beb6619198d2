// The promises about a path's joints. `squares` has the square of a speed for each joint.
part of proved

spec fn keep_to_limits(path: Path, squares: [Int]) -> Bool {
  squares.size == path.segments.size + 1 and every at, segment in path.segments {
    max(squares[at], squares[at + 1]) <= segment.cruise_speed * segment.cruise_speed
      and (if segment.end_limit is some(limit) { squares[at + 1] <= limit * limit } else { true })
  }
}

// Whether the motor can brake from each joint to the next, and to the end speed.
spec fn can_be_stopped(path: Path, squares: [Int]) -> Bool {
  keep_to_limits(path, squares)
    and squares[path.segments.size] <= path.end_speed * path.end_speed
    and every at, segment in path.segments {
      squares[at] <= squares[at + 1] + 2 * path.deceleration * segment.steps
    }
}

// Whether the motor can speed up from the start speed, and from each joint to the next.
spec fn can_be_reached(path: Path, squares: [Int]) -> Bool {
  keep_to_limits(path, squares)
    and squares[0] <= path.start_speed * path.start_speed
    and every at, segment in path.segments {
      squares[at + 1] <= squares[at] + 2 * path.acceleration * segment.steps
    }
}

spec fn can_be_driven(path: Path, squares: [Int]) -> Bool {
  can_be_stopped(path, squares)
    and can_be_reached(path, squares)
    and squares[0] == path.start_speed * path.start_speed
    and squares[path.segments.size] == path.end_speed * path.end_speed
}

spec fn joints_of(path: Path) -> [Int] { range_list(0, path.segments.size + 1) }

// The planned speeds can be driven, and no speeds that can are higher at any joint. A path whose
// segments, rates and timer are valid is accepted if there are any such speeds.
pub proof fn joints_are_fastest(path: Path, other_squares: [Int], joint: Int) {
  require 0 <= joint <= path.segments.size, path.segments.size >= 1
  claim if path.is_possible() {
    can_be_driven(path, joints_of(path).map(at => path.joint_squared(at)))
  }

  claim if can_be_driven(path, other_squares) { other_squares[joint] <= path.joint_squared(joint) }
  claim if can_be_driven(path, other_squares) {
    path.is_possible() == (path.has_valid_segments() and path.has_valid_rates_and_timer())
  }

  if path.is_possible() {
    squares = joints_of(path).map(at => path.joint_squared(at))
    are_within_limits(path, squares)
    prove can_be_stopped(path, squares)
    prove can_be_reached(path, squares)
  }

  if can_be_driven(path, other_squares) {
    stoppable_is_highest(path, other_squares, joint)
    reachable_is_highest(path, other_squares, path.segments.size)
  }
}

// `:cannot_stop` reports the root of the first of these.
pub proof fn stoppable_is_highest(path: Path, other_squares: [Int], joint: Int) {
  require 0 <= joint <= path.segments.size, path.segments.size >= 1
  claim can_be_stopped(path, joints_of(path).map(at => path.stoppable_squared(at)))
  claim if can_be_stopped(path, other_squares) {
    other_squares[joint] <= path.stoppable_squared(joint)
  }

  decreases path.segments.size - joint

  if joint < path.segments.size { stoppable_is_highest(path, other_squares, joint + 1) }
}

// `:cannot_reach` reports the root of the last of these.
pub proof fn reachable_is_highest(path: Path, other_squares: [Int], joint: Int) {
  require 0 <= joint <= path.segments.size, path.segments.size >= 1
  claim can_be_reached(path, joints_of(path).map(at => path.reachable_squared(at)))
  claim if can_be_reached(path, other_squares) {
    other_squares[joint] <= path.reachable_squared(joint)
  }

  decreases joint

  if joint > 0 { reachable_is_highest(path, other_squares, joint - 1) }
}

// Runs a path, and checks the step before each limit and the last step of all.
pub fn run_against_limits(path: Path) -> List<u32> {
  claim succeeds == path.is_possible()
  claim if succeeds {
    every at, segment in path.segments {
      if segment.end_limit is some(limit) { brakes_for(path, result, at + 1, limit) }
    }
  }

  claim if succeeds { brakes_for(path, result, path.segments.size, path.end_speed) }

  intervals = run_path(path)
  prove every at, segment in path.segments {
    if segment.end_limit is some(limit) { brakes_for(path, intervals, at + 1, limit) }
  } by {
    if segment.end_limit is some(limit) { step_before_joint_brakes(path, intervals, at + 1, limit) }
  }

  // The end speed is a limit on the last joint.
  proof step_before_joint_brakes(path, intervals, path.segments.size, path.end_speed)

  intervals
}

// Whether the step before a joint, if there is one, takes at least as long as braking to `speed`
// over one step.
spec fn brakes_for(path: Path, intervals: [u32], joint: Int, speed: Int) -> Bool {
  step = path.steps_before(joint) - 1
  step < 0
    or (step < intervals.size
      and limits.has_time_for_ramp(path.timer_frequency, intervals[step], speed, path.deceleration))
}
