// Shows that a leg takes at least the textbook's time.
part of total_time

// Each ramp's whole steps take at least as long as a smooth ramp's. The steps between them take as
// long as at the top speed, plus what's lost to the rest of each ramp.
pub proof fn is_no_quicker(leg: Leg, ends: Ends, intervals: [u32]) {
  require leg.is_possible(), ends.are_rounded_up(leg), leg.has_intervals(intervals)
  claim takes_at_most(leg, ends, intervals.sum(), leg.timer_frequency)

  if intervals.is_empty() {
    no_steps_take_no_time(leg, ends)
  } else {
    from = (leg.top_energy() - leg.entry_energy(0)) / (4 * leg.acceleration)
    to = leg.steps - (leg.top_energy() - leg.exit_energy(leg.steps - 1)) / (4 * leg.deceleration)
    ramps_end_near_top(leg, from, to)
    (rising, middle, falling) = (intervals[..from], intervals[from..to], intervals[to..].reversed())

    prove every step, interval in intervals { keeps_to_ramps(leg, ends, step, interval) } by {
      step_keeps_to_ramps(leg, ends, step, interval)
    }

    ramps.is_never_ahead(ramp_up(leg, ends), rising)
    ramps.is_never_ahead(ramp_down(leg, ends), falling)

    lost = exact_losses(leg.stretch_up(from), leg.stretch_down(to - 1))
    losses_are_allowed(leg.stretch_up(from), leg.stretch_down(to - 1))
    if from < to {
      middle_is_long_enough(leg, intervals, from, to, lost)
    } else {
      ramps_meet(leg, from)
    }

    times_add_up(leg, ends, from, to, Split {
      up: rising.sum(),
      level: middle.sum(),
      down: falling.sum(),
    })
  }
}

proof fn no_steps_take_no_time(leg: Leg, ends: Ends) {
  require leg.is_possible(), ends.are_rounded_up(leg), leg.steps == 0
  claim takes_at_most(leg, ends, 0, leg.timer_frequency)

  (up, down, unit) = (leg.acceleration, leg.deceleration, leg.timer_frequency * ends.scale)
  speed = leg.timer_frequency * min(ends.start, ends.end)
  speeds = weighted_speeds(leg, ends, 0, leg.timer_frequency)
  prove weighted_peak(leg) == (up + down) * leg.start_squared
  level_speed_is_enough(unit, up + down, leg.start_squared, leg.cruise_speed, speed, speeds)
}

proof fn level_speed_is_enough(
  unit: Int,
  rates: Int,
  squared: Int,
  cruise: Int,
  speed: Int,
  speeds: Int,
) {
  require unit >= 1,
    rates >= 1,
    cruise >= 0,
    speed >= 0,
    unit * unit * squared <= speed * speed,
    rates * speed <= speeds
  claim unit * unit * rates * rates * squared <= speeds * speeds
  claim if squared == cruise * cruise { unit * rates * squared <= cruise * speeds }

  product_grows(rates * speed, rates * speed, speeds, speeds)
  if squared == cruise * cruise { mul_monotonic(unit * cruise * rates, speeds, cruise) }
}

spec fn keeps_to_ramps(leg: Leg, ends: Ends, step: Int, interval: Int) -> Bool {
  ramp_up(leg, ends).allows_interval(step, interval)
    and ramp_down(leg, ends).allows_interval(leg.steps - 1 - step, interval)
}

proof fn step_keeps_to_ramps(leg: Leg, ends: Ends, step: Int, interval: Int) {
  require leg.is_possible(), 0 <= step < leg.steps, leg.has_interval(step, interval)
  claim keeps_to_ramps(leg, ends, step, interval)

  legs.is_bounded(leg, step, interval)
  mul_monotonic(leg.energy(step), leg.rising_energy(step), interval * interval)
}

// Whether the steps before `from` and from `to` on are all the whole steps of the two ramps.
spec fn is_middle(leg: Leg, from: Int, to: Int) -> Bool {
  0 <= from <= to <= leg.steps
    and leg.entry_energy(from) <= leg.top_energy() < leg.entry_energy(from + 1)
    and leg.exit_energy(to - 1) <= leg.top_energy() < leg.exit_energy(to - 2)
}

proof fn ramps_end_near_top(leg: Leg, from: Int, to: Int) {
  require leg.is_possible(), leg.steps >= 1
  require from == (leg.top_energy() - leg.entry_energy(0)) / (4 * leg.acceleration)
  require to
    == leg.steps - (leg.top_energy() - leg.exit_energy(leg.steps - 1)) / (4 * leg.deceleration)
  claim is_middle(leg, from, to) and leg.top_energy() >= 2

  (up, down) = (leg.acceleration, leg.deceleration)
  top_is_below_crossing(leg)
  mul_monotonic(leg.entry_energy(from), leg.top_energy(), down)
  mul_monotonic(leg.exit_energy(to - 1), leg.top_energy(), up)
}

proof fn ramps_meet(leg: Leg, at: Int) {
  require leg.is_possible(), leg.steps >= 1, is_middle(leg, at, at)
  claim leg.entry_energy(at) == leg.top_energy() and leg.exit_energy(at - 1) == leg.top_energy()

  (entry, exit) = (leg.entry_energy(at), leg.exit_energy(at - 1))
  prove leg.crossing() == leg.deceleration * entry + leg.acceleration * exit
}

// The steps that are lost to the rest of each ramp, times `scale`.
spec data Lost { up: Int, down: Int, scale: Int }

spec fn exact_losses(up: Stretch, down: Stretch) -> Lost {
  (up_divisor, down_divisor) =
    (up.rate * (up.top + 3 * up.energy), down.rate * (down.top + 3 * down.energy))
  Lost {
    up: up.gap() * up.gap() * down_divisor,
    down: down.gap() * down.gap() * up_divisor,
    scale: 4 * up_divisor * down_divisor,
  }
}

spec fn Lost.is_allowed(self, up: Stretch, down: Stretch) -> Bool {
  @scale >= 1 and up.allows(@up, @scale) and down.allows(@down, @scale)
}

proof fn losses_are_allowed(up: Stretch, down: Stretch) {
  require up.is_valid(), down.is_valid()
  claim exact_losses(up, down).is_allowed(up, down)
}

spec fn Lost.is_covered(self, top: Int, frequency: Int, steps: Int, ticks: Int) -> Bool {
  losses.travels(top, @scale * ticks, frequency * (@scale * steps + @up + @down))
}

proof fn middle_is_long_enough(leg: Leg, intervals: [u32], from: Int, to: Int, lost: Lost) {
  require leg.is_possible(), leg.has_intervals(intervals), 0 <= from < to <= leg.steps
  require leg.top_energy() < min(leg.entry_energy(from + 1), leg.exit_energy(to - 2))
  require lost.is_allowed(leg.stretch_up(from), leg.stretch_down(to - 1))
  claim lost.is_covered(leg.top_energy(), leg.timer_frequency, to - from, intervals[from..to].sum())
  decreases to - from

  last = to - 1
  if last == from {
    step_is_long_enough(leg, last, intervals[last], lost)
  } else {
    (before, after) = (Lost { ..lost, down: 0 }, Lost { ..lost, up: 0 })
    middle_is_long_enough(leg, intervals, from, last, before)
    step_is_long_enough(leg, last, intervals[last], after)
    losses.travels_add(
      leg.top_energy(),
      lost.scale * intervals[from..last].sum(),
      leg.timer_frequency * (lost.scale * (last - from) + lost.up),
      lost.scale * intervals[last],
      leg.timer_frequency * (lost.scale + lost.down),
    )
  }
}

proof fn step_is_long_enough(leg: Leg, step: Int, interval: Int, lost: Lost) {
  require leg.is_possible(), 0 <= step < leg.steps, leg.has_interval(step, interval)
  require leg.top_energy() < min(leg.entry_energy(step + 1), leg.exit_energy(step - 1))
  require lost.is_allowed(leg.stretch_up(step), leg.stretch_down(step))
  claim lost.is_covered(leg.top_energy(), leg.timer_frequency, 1, interval)

  (up, down, top) = (leg.stretch_up(step), leg.stretch_down(step), leg.top_energy())
  (frequency, whole) = (leg.timer_frequency, lost.scale + lost.up + lost.down)
  middle_step_is_at_top(leg, step)
  losses.length_is_enough(up, frequency, lost.up, lost.scale)
  losses.length_is_enough(down, frequency, lost.down, lost.scale)
  if not leg.is_corner(step) {
    prove lost.up == 0 and lost.down == 0

    // The step cruises at the top speed. Without this, the search for that can give out.
    speed_is_low_enough(frequency, top, top, interval, whole, lost.scale)
  } else if leg.keeps_to(leg.slow_end_energy(step), interval) {
    legs.top_is_in_corner(leg, step)
    losses.slow_end_is_enough(up, down, lost.up, lost.down, lost.scale)
    speed_is_low_enough(frequency, top, leg.slow_end_energy(step), interval, whole, lost.scale)
  } else {
    losses.covering_is_enough(top, interval, leg.corner_length(step), lost.scale, frequency * whole)
  }
}

proof fn speed_is_low_enough(
  frequency: Int,
  top: Int,
  energy: Int,
  ticks: Int,
  whole: Int,
  scale: Int,
) {
  require frequency >= 1, ticks >= 0, whole >= 0, scale >= 0
  require 2 * frequency * frequency <= ticks * ticks * energy,
    whole * whole * energy <= scale * scale * top
  claim losses.travels(top, scale * ticks, frequency * whole)

  mul_monotonic(2 * frequency * frequency, ticks * ticks * energy, whole * whole)
}

proof fn middle_step_is_at_top(leg: Leg, step: Int) {
  require leg.is_possible(), 0 <= step < leg.steps
  require leg.top_energy() < min(leg.entry_energy(step + 1), leg.exit_energy(step - 1))
  claim leg.stretch_up(step).is_valid() and leg.stretch_down(step).is_valid()
  claim leg.is_corner(step) or (leg.cruises_at(step) and leg.top_energy() == leg.cruise_energy())

  (up, down) = (leg.acceleration, leg.deceleration)
  (entry, exit) = (leg.entry_energy(step), leg.exit_energy(step))
  reached = max(min(entry + 4 * up, exit), min(entry, exit + 4 * down))
  prove leg.crossing() == down * (entry + 4 * up) + up * exit
  prove reached * (up + down) <= leg.crossing()
  prove leg.top_energy() >= min(reached, leg.cruise_energy())
}

proof fn times_add_up(leg: Leg, ends: Ends, from: Int, to: Int, ticks: Split) {
  require leg.is_possible(), ends.are_rounded_up(leg), leg.steps >= 1, is_middle(leg, from, to)
  require ticks.up >= 0, ticks.level >= 0, ticks.down >= 0
  require ramp_up(leg, ends).covers(from, ticks.up),
    ramp_down(leg, ends).covers(leg.steps - to, ticks.down)
  require exact_losses(leg.stretch_up(from), leg.stretch_down(to - 1))
    .is_covered(leg.top_energy(), leg.timer_frequency, to - from, ticks.level)
  claim takes_at_most(leg, ends, ticks.up + ticks.level + ticks.down, leg.timer_frequency)

  (up, down) = (leg.stretch_up(from), leg.stretch_down(to - 1))
  up_speed = ramp_up(leg, ends).speed_after(ticks.up, leg.timer_frequency)
  down_speed = ramp_down(leg, ends).speed_after(ticks.down, leg.timer_frequency)
  (total, level) = (ticks.up + ticks.level + ticks.down, ends.scale * ticks.level)
  top_is_below_crossing(leg)
  stays_covered(
    exact_losses(up, down),
    up.top,
    leg.timer_frequency,
    to - from,
    ticks.level,
    ends.scale,
  )
  losses_cancel(up, down, leg.timer_frequency * ends.scale, to - from, level, up_speed, down_speed)
  prove down.rate * up.energy + up.rate * down.energy + 4 * up.rate * down.rate * (to - from)
    == leg.crossing()
  prove down.rate * up_speed + up.rate * down_speed + up.rate * down.rate * level
    == weighted_speeds(leg, ends, total, leg.timer_frequency)
  leveling_off_is_no_quicker(leg, ends, total)
}

proof fn stays_covered(lost: Lost, top: Int, frequency: Int, steps: Int, ticks: Int, scale: Int) {
  require lost.is_covered(top, frequency, steps, ticks), scale >= 1
  claim lost.is_covered(top, frequency * scale, steps, scale * ticks)

  losses.travels_scale(
    top,
    lost.scale * ticks,
    frequency * (lost.scale * steps + lost.up + lost.down),
    scale,
  )
}

// What a corner is given for a ramp makes up for that ramp's stopping short of the top speed.
proof fn losses_cancel(
  up: Stretch,
  down: Stretch,
  frequency: Int,
  steps: Int,
  ticks: Int,
  up_speed: Int,
  down_speed: Int,
) {
  require up.is_valid(), down.is_valid(), up.top == down.top, frequency >= 1
  require up.energy <= up.top, down.energy <= up.top, up_speed >= 0, down_speed >= 0
  require frequency * frequency * up.energy <= 2 * up_speed * up_speed
  require frequency * frequency * down.energy <= 2 * down_speed * down_speed
  require exact_losses(up, down).is_covered(up.top, frequency, steps, ticks)
  claim losses.travels(
    up.top,
    4 * (down.rate * up_speed + up.rate * down_speed + up.rate * down.rate * ticks),
    frequency * (
      down.rate * (up.top + up.energy) + up.rate * (up.top + down.energy)
        + 4 * up.rate * down.rate * steps
    ),
  )

  (top, lost) = (up.top, exact_losses(up, down))
  (up_weight, down_weight) = (top + 3 * up.energy, top + 3 * down.energy)
  (up_time, down_time) = (2 * up_weight * up_speed, 2 * down_weight * down_speed)
  up_distance = frequency * up.energy * (3 * top + up.energy)
  down_distance = frequency * down.energy * (3 * top + down.energy)
  losses.estimate_is_safe(top, up.energy, frequency, up_speed)
  losses.estimate_is_safe(top, down.energy, frequency, down_speed)

  // The three parts are put over one denominator, and added.
  (up_factor, down_factor) = (2 * down.rate * down_weight, 2 * up.rate * up_weight)
  losses.travels_scale(top, up_time, up_distance, up_factor)
  losses.travels_scale(top, down_time, down_distance, down_factor)
  losses.travels_add(
    top,
    up_factor * up_time,
    up_factor * up_distance,
    down_factor * down_time,
    down_factor * down_distance,
  )
  ramp_time = up_factor * up_time + down_factor * down_time
  ramp_distance = up_factor * up_distance + down_factor * down_distance
  middle_distance = frequency * (lost.scale * steps + lost.up + lost.down)
  losses.travels_add(top, ramp_time, ramp_distance, lost.scale * ticks, middle_distance)

  time = 4 * (down.rate * up_speed + up.rate * down_speed + up.rate * down.rate * ticks)
  distance = frequency * (
    down.rate * (top + up.energy) + up.rate * (top + down.energy) + 4 * up.rate * down.rate * steps
  )
  prove ramp_time + lost.scale * ticks == up_weight * down_weight * time
  prove ramp_distance + middle_distance == up_weight * down_weight * distance
  losses.travels_cancel(top, time, distance, up_weight * down_weight)
}

// A smooth motor that levels off at the top speed is no quicker than the textbook's.
proof fn leveling_off_is_no_quicker(leg: Leg, ends: Ends, ticks: Int) {
  require leg.is_possible(), ends.are_rounded_up(leg), leg.steps >= 1, ticks >= 0
  require losses.travels(
    leg.top_energy(),
    4 * weighted_speeds(leg, ends, ticks, leg.timer_frequency),
    leg.timer_frequency * ends.scale
      * ((leg.acceleration + leg.deceleration) * leg.top_energy() + leg.crossing()),
  )
  claim takes_at_most(leg, ends, ticks, leg.timer_frequency)

  top_is_below_crossing(leg)
  any_top_is_no_quicker(
    leg.top_energy(),
    leg.cruise_speed,
    leg.timer_frequency * ends.scale,
    leg.acceleration + leg.deceleration,
    weighted_peak(leg),
    weighted_speeds(leg, ends, ticks, leg.timer_frequency),
  )
}

proof fn any_top_is_no_quicker(
  top: Int,
  cruise: Int,
  unit: Int,
  rates: Int,
  peak: Int,
  speeds: Int,
) {
  require top >= 1, cruise >= 0, losses.travels(top, 4 * speeds, unit * (rates * top + 2 * peak))
  claim unit * unit * rates * peak <= speeds * speeds
  claim if top == 2 * cruise * cruise {
    unit * (peak + rates * cruise * cruise) <= 2 * cruise * speeds
  }

  arithmetic.square_is_nonnegative(unit * (rates * top - 2 * peak))
  if top == 2 * cruise * cruise {
    arithmetic.roots_keep_order(unit * (rates * top + 2 * peak), 4 * cruise * speeds)
  }
}
