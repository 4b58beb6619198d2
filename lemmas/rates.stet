// The lemmas for promises/rates.stet.
part of proved

proof fn joints_follow(path: Path, early: Int, late: Int) {
  require path.is_possible(), 0 <= early <= late <= path.segments.size
  claim path.joint_squared(late) - path.joint_squared(early)
    <= 2 * path.acceleration * (path.steps_before(late) - path.steps_before(early))
  claim path.joint_squared(early) - path.joint_squared(late)
    <= 2 * path.deceleration * (path.steps_before(late) - path.steps_before(early))
  decreases late

  if early < late { joints_follow(path, early, late - 1) }
}

proof fn one_path_step(path: Path, position: Int, interval: Int) {
  require path.is_possible(), 0 <= position < path.steps(), path.has_interval(position, interval)
  claim limits.follows_start(
    limits.path_rates(path),
    path.start_speed * path.start_speed,
    interval,
    position + 1,
  )

  step = step_at(path, position, interval)
  step_is_found(path, position, interval)
  joints_follow(path, 0, step.segment)
  leg_limits.one_step(path.leg(step.segment), step.at, interval)

  (start, own) = (path.start_speed * path.start_speed, path.leg(step.segment).start_squared)
  mul_monotonic(
    own + 2 * path.acceleration * (step.at + 1),
    start + 2 * path.acceleration * (position + 1),
    interval * interval,
  )
  mul_monotonic(
    start - 2 * path.deceleration * (position + 1),
    own - 2 * path.deceleration * (step.at + 1),
    (interval - 1) * (interval - 1),
  )
}

proof fn two_path_steps(path: Path, first: Int, earlier: Int, second: Int, later: Int) {
  require path.is_possible(), 0 <= first < second < path.steps()
  require path.has_interval(first, earlier), path.has_interval(second, later)
  claim limits.follows(limits.path_rates(path), earlier, later, second - first)

  (early, late) = (step_at(path, first, earlier), step_at(path, second, later))
  step_is_found(path, first, earlier)
  step_is_found(path, second, later)  // So both steps are known to be in their segments.
  if early.segment == late.segment {
    leg_limits.two_steps(path.leg(early.segment), early.at, earlier, late.at, later)
  } else {
    if late.segment < early.segment { stepper.steps_add_up(path, late.segment + 1, early.segment) }
    speeds_up_across(path, early, late, early.segment + 1)
    slows_across(path, early, late, late.segment)
  }
}

// Looks for what set the speed at the end of the early step's segment. `joint` is that end, or is
// only empty segments further on.
proof fn speeds_up_across(path: Path, early: Step, late: Step, joint: Int) {
  require path.is_possible(),
    early.is_in(path),
    late.is_in(path),
    early.segment < joint <= late.segment
  require path.steps_before(joint) == path.steps_before(early.segment + 1)
  require joint == early.segment + 1
    or path.stoppable_squared(joint) == path.joint_squared(early.segment + 1)
  claim limits.gains_at_most(
    path.timer_frequency,
    early.interval - 1,
    late.interval,
    2 * path.acceleration * (late.position(path) - early.position(path)),
  )
  decreases late.segment - joint

  (leg, other) = (path.leg(early.segment), path.leg(late.segment))
  past = late.position(path) - path.steps_before(joint)
  joints_follow(path, early.segment + 1, joint)
  joints_follow(path, joint, late.segment)

  if leg.end_squared == path.limit_squared(joint) or only_rises(leg) {
    leg_limits.rounding_keeps_bounds(
      other,
      late.at,
      late.interval,
      0,
      energy_past(leg, 4 * past + 1),
    )
    leaves_leg(leg, early.at, early.interval, late.interval, past, path.limit_at(joint))
  } else if path.segments[joint].steps == 0 {
    speeds_up_across(path, early, late, joint + 1)
  } else {
    // The next segment brakes all the way.
    prove path.joint_squared(joint + 1) + 2 * path.deceleration * path.segments[joint].steps
      <= leg.end_squared
    if joint < late.segment { joints_follow(path, joint + 1, late.segment) }

    leg_limits.rounding_keeps_bounds(other, late.at, late.interval, 0, energy_past(leg, 4 * past))
    leaves_leg(leg, early.at, early.interval, late.interval, past, 0)
  }
}

// This is the lemma above, run backward.
proof fn slows_across(path: Path, early: Step, late: Step, joint: Int) {
  require path.is_possible(),
    early.is_in(path),
    late.is_in(path),
    early.segment < joint <= late.segment
  require path.steps_before(joint) == path.steps_before(late.segment)
  require joint == late.segment or path.reachable_squared(joint) == path.joint_squared(late.segment)
  claim limits.gains_at_most(
    path.timer_frequency,
    late.interval - 1,
    early.interval,
    2 * path.deceleration * (late.position(path) - early.position(path)),
  )
  decreases joint - early.segment

  (leg, other) = (backward(path.leg(late.segment)), path.leg(early.segment))
  (at, past) = (leg.steps - 1 - late.at, path.steps_before(joint) - 1 - early.position(path))
  runs_backward(path.leg(late.segment), late.at, late.interval)
  stepper.steps_add_up(path, early.segment + 1, joint)
  joints_follow(path, early.segment + 1, joint)

  if leg.end_squared == path.limit_squared(joint) or only_rises(leg) {
    leg_limits.rounding_keeps_bounds(
      other,
      early.at,
      early.interval,
      0,
      energy_past(leg, 4 * past + 1),
    )
    leaves_leg(leg, at, late.interval, early.interval, past, path.limit_at(joint))
  } else if path.segments[joint - 1].steps == 0 {
    slows_across(path, early, late, joint - 1)
  } else {
    prove path.joint_squared(joint - 1) + 2 * path.acceleration * path.segments[joint - 1].steps
      <= leg.end_squared
    if early.segment < joint - 1 { joints_follow(path, early.segment + 1, joint - 1) }

    leg_limits.rounding_keeps_bounds(other, early.at, early.interval, 0, energy_past(leg, 4 * past))
    leaves_leg(leg, at, late.interval, early.interval, past, 0)
  }
}

spec fn backward(leg: Leg) -> Leg {
  Leg {
    ..leg,
    start_squared: leg.end_squared,
    end_squared: leg.start_squared,
    acceleration: leg.deceleration,
    deceleration: leg.acceleration,
  }
}

proof fn runs_backward(leg: Leg, step: Int, interval: Int) {
  require leg.is_possible(), 0 <= step < leg.steps, leg.has_interval(step, interval)
  claim backward(leg).is_possible() and backward(leg).has_interval(leg.steps - 1 - step, interval)

  (back, at) = (backward(leg), leg.steps - 1 - step)
  prove back.entry_energy(at) == leg.exit_energy(step)
    and back.exit_energy(at) == leg.entry_energy(step)
  prove back.crossing() == leg.crossing()
  prove back.has_corner_interval(at, interval) == leg.has_corner_interval(step, interval)
}

spec fn only_rises(leg: Leg) -> Bool {
  leg.end_squared == leg.start_squared + 2 * leg.acceleration * leg.steps
}

// The most that the acceleration allows, so many quarters of a step past the leg's end.
spec fn energy_past(leg: Leg, quarters: Int) -> Int {
  2 * leg.end_squared + leg.acceleration * quarters
}

// Compares one of a leg's steps with a `fast` one that begins `past` steps after the leg ends.
proof fn leaves_leg(leg: Leg, step: Int, interval: Int, fast: Int, past: Int, speed: Int) {
  require leg.is_possible(),
    0 <= step < leg.steps,
    leg.has_interval(step, interval),
    past >= 0,
    speed >= 0
  require leg.keeps_to(energy_past(leg, 4 * past), fast)
    or (leg.keeps_to(energy_past(leg, 4 * past + 1), fast)
      and (leg.end_squared == speed * speed or only_rises(leg)))
  claim limits.gains_at_most(
    leg.timer_frequency,
    interval - 1,
    fast,
    2 * leg.acceleration * (leg.steps - step + past),
  )

  (frequency, left) = (leg.timer_frequency, leg.steps - step)
  gain = 2 * leg.acceleration * (left + past)
  if leg.keeps_to(energy_past(leg, 4 * past), fast) {
    leg_limits.rounding_keeps_bounds(
      leg,
      step,
      interval,
      energy_past(leg, -4 * left),
      leg.energy(step),
    )
    leg_limits.energies_bound_gain(frequency, interval - 1, energy_past(leg, -4 * left), fast, gain)
  } else if not leg.keeps_to(energy_past(leg, 1 - 4 * left), interval - 1) {
    leg_limits.energies_bound_gain(
      frequency,
      interval - 1,
      energy_past(leg, 1 - 4 * left),
      fast,
      gain,
    )
  } else {
    is_slow_corner(leg, step, interval)
    bends.can_speed_up_after(
      leg.stretch_up(step),
      leg.stretch_down(step),
      speed,
      frequency,
      interval - 1,
      fast,
      past + 1,
    )
  }
}

proof fn is_slow_corner(leg: Leg, step: Int, interval: Int) {
  require leg.is_possible(), 0 <= step < leg.steps, leg.has_interval(step, interval)
  require leg.keeps_to(energy_past(leg, 1 - 4 * (leg.steps - step)), interval - 1)
  claim step == leg.steps - 1 and not only_rises(leg)
  claim bends.is_slow(
    leg.stretch_up(step),
    leg.stretch_down(step),
    leg.timer_frequency,
    interval - 1,
  )

  (energy, ticks) = (energy_past(leg, 1 - 4 * (leg.steps - step)), interval - 1)
  legs.is_bounded(leg, step, interval)

  mul_monotonic(1, leg.steps - step, leg.acceleration)
  mul_nonnegative(leg.steps - 1 - step, leg.deceleration)
  prove leg.least_energy(step) < energy <= leg.energy(step)
  mul_monotonic(energy, leg.energy(step), ticks * ticks)
  legs.top_is_in_corner(leg, step)
}
