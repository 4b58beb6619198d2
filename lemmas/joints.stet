// The lemmas for promises/joints.stet.
part of proved

proof fn are_within_limits(path: Path, squares: [Int]) {
  require squares.size == path.segments.size + 1
  require every joint, square in squares { square <= path.limit_squared(joint) }
  claim keep_to_limits(path, squares)
}

proof fn step_before_joint_brakes(path: Path, intervals: [u32], joint: Int, speed: Int) {
  require path.is_possible(), path.has_intervals(intervals), 0 <= joint <= path.segments.size
  require speed >= 0, path.joint_squared(joint) <= speed * speed
  claim brakes_for(path, intervals, joint, speed)
  decreases joint

  if joint > 0 {
    if path.segments[joint - 1].steps == 0 {
      step_before_joint_brakes(path, intervals, joint - 1, speed)
    } else {
      step = path.steps_before(joint) - 1
      stepper.interval_is_its_segments(path, joint - 1, step, intervals[step])
      leg_limits.last_has_time(path.leg(joint - 1), intervals[step], speed)
    }
  }
}
