// The lemmas that planning and running a path need.
part of stepper

proof fn ends_are_met(path: Path) {
  require path.segments.size >= 1
  claim path.joint_squared(0) == min(path.start_speed * path.start_speed, path.stoppable_squared(0))
  claim path.joint_squared(path.segments.size)
    == min(path.end_speed * path.end_speed, path.reachable_squared(path.segments.size))
}

internal proof fn leg_is_possible(path: Path, segment: Int) {
  require path.is_possible(), 0 <= segment < path.segments.size
  claim path.leg(segment).is_possible()

  limits_apply(path, segment)
}

internal proof fn limits_apply(path: Path, segment: Int) {
  require 0 <= segment < path.segments.size
  claim max(path.limit_squared(segment), path.limit_squared(segment + 1))
    <= path.segments[segment].cruise_speed * path.segments[segment].cruise_speed
  claim if path.segments[segment].end_limit is some(limit) {
    path.limit_squared(segment + 1) <= limit * limit
  }
}

internal proof fn steps_add_up(path: Path, early: Int, late: Int) {
  require 0 <= early <= late <= path.segments.size
  claim path.steps_before(early) <= path.steps_before(late)
  decreases late

  if early < late { steps_add_up(path, early, late - 1) }
}

// A step is in only one segment, which gives it its interval.
internal proof fn interval_is_its_segments(path: Path, segment: Int, step: Int, interval: Int) {
  require path.holds(segment, step)
  claim path.has_interval(step, interval)
    == path.leg(segment).has_interval(step - path.steps_before(segment), interval)

  found = path.segment_of(step, path.segments.size)
  if found < segment { steps_add_up(path, found + 1, segment) }
  if segment < found { steps_add_up(path, segment + 1, found) }
}

proof fn stage_is_in_path(path: Path, stage: Stage) {
  require stage.is_part_of(path)
  claim every step in stage.first_step..stage.first_step + stage.leg.steps {
    every interval: u32 {
      path.has_interval(step, interval) == stage.leg.has_interval(step - stage.first_step, interval)
    }
  } by {
    interval_is_its_segments(path, stage.segment, step, interval)
  }
}

proof fn longest_grows(path: Path, segment: Int, longest: u32?, own: u32) {
  require path.is_possible(), 0 <= segment < path.segments.size, path.has_longest(segment, longest)
  require path.leg(segment).keeps_within(own), path.leg(segment).has_at_an_end(own)
  claim path.has_longest(segment + 1, max(longest else 0, own))

  ticks = max(longest else 0, own)
  legs.keeps_within_more(path.leg(segment), own, ticks)
  prove every earlier in 0..segment { path.leg(earlier).keeps_within(ticks) } by {
    if longest is none { steps_add_up(path, earlier + 1, segment) }
  }
}

internal proof fn interval_is_unique(path: Path, step: Int, one: Int, other: Int) {
  require path.is_possible(), 0 <= step < path.steps()
  require path.has_interval(step, one), path.has_interval(step, other)
  claim one == other

  segment = path.segment_of(step, path.segments.size)
  leg_is_possible(path, segment)
  legs.interval_is_unique(path.leg(segment), step - path.steps_before(segment), one, other)
}

proof fn position_settles_state(one: PathProfile, other: PathProfile) {
  require one.is_same_plan(other), one.position() == other.position()
  claim identical(one, other)

  stages_are_in_order(
    one.stages,
    one.steps,
    min(one.stage_index, other.stage_index) + 1,
    max(one.stage_index, other.stage_index),
  )
}

proof fn stages_are_in_order(stages: [Stage], steps: Int, early: Int, late: Int) {
  require are_consecutive(stages, steps), early >= 0, late <= stages.size
  claim early > late or first_step_of(stages, steps, early) <= first_step_of(stages, steps, late)
  decreases late

  if early < late { stages_are_in_order(stages, steps, early, late - 1) }
}
