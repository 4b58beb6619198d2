// The lemmas for promises/joints.stet.
part of proved

proof fn are_within_limits(path: Path, speeds: [Int]) {
  require speeds.size == path.segments.size + 1
  require every joint, speed in speeds { speed <= path.most_at(joint) }
  claim keep_to_limits(path, speeds)
}

proof fn slows_in_time(path: Path, intervals: [u32], joint: Int, speed: Int) {
  require path.is_possible(), are_intervals(path, intervals), 0 <= joint <= path.segments.size
  require speed >= 0, path.joint_speed(joint) <= speed * speed
  claim brakes_for(path, intervals, joint, speed)
  decreases joint

  if joint > 0 {
    if path.segments[joint - 1].steps == 0 {
      slows_in_time(path, intervals, joint - 1, speed)
    } else {
      step = path.steps_before(joint) - 1
      stepper.interval_is_its_segments(path, joint - 1, step, intervals[step])
      leg_limits.last_has_time(path.leg(joint - 1), intervals[step], speed)
    }
  }
}
