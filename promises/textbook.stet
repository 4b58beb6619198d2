// Compares a whole move's time with the textbook's. The textbook's motor moves smoothly, and is
// always at one of its limits, so no motor that keeps to them can be quicker. This file is only
// here for the proofs in proved.stet.
import ../corners
import ../legs { Leg }
import ../lemmas/arithmetic
import ../lemmas/losses { Stretch }
import ../lemmas/ramps { Ramp }
import ../stepper { Move }

// A leg's start and end speeds, as fractions over `scale`. The real ones are square roots, so the
// textbook's time is compared with from one side, by fractions that are as near to them as you
// like.
pub spec data Ends { start: Int, end: Int, scale: Int }

// Higher speeds make the textbook's time shorter, and lower ones make it longer.
pub spec fn Ends.are_rounded_up(self, leg: Leg) -> Bool {
  ramp_up(leg, self).is_rounded_up() and ramp_down(leg, self).is_rounded_up()
}

pub spec fn Ends.are_rounded_down(self, leg: Leg) -> Bool {
  ramp_up(leg, self).is_rounded_down() and ramp_down(leg, self).is_rounded_down()
}

pub spec fn exact_ends(move: Move) -> Ends {
  Ends { start: move.start_speed, end: move.end_speed, scale: 1 }
}

// Whether the textbook's move takes at most `time / per_second` seconds.
pub spec fn takes_at_most(leg: Leg, ends: Ends, time: Int, per_second: Int) -> Bool {
  (cruise, rates) = (leg.cruise_speed, leg.acceleration + leg.deceleration)
  (speeds, unit) = (weighted_speeds(leg, ends, time, per_second), per_second * ends.scale)

  if reaches_cruise(leg) {
    // The time is (steps + (cruise - start)² / 2up + (cruise - end)² / 2down) / cruise.
    unit * (weighted_peak(leg) + rates * cruise * cruise) <= 2 * cruise * speeds
  } else {
    // The time is (peak - start) / up + (peak - end) / down.
    time >= 0 and unit * unit * rates * weighted_peak(leg) <= speeds * speeds
  }
}

// This is down * start + up * end + up * down * seconds, times `per_second` and the scale.
spec fn weighted_speeds(leg: Leg, ends: Ends, time: Int, per_second: Int) -> Int {
  (up, down) = (leg.acceleration, leg.deceleration)
  per_second * (down * ends.start + up * ends.end) + up * down * ends.scale * time
}

// The square of the speed at which the two ramps meet, times the sum of their rates.
spec fn weighted_peak(leg: Leg) -> Int {
  (up, down) = (leg.acceleration, leg.deceleration)
  down * leg.start_squared + up * leg.end_squared + 2 * up * down * leg.steps
}

spec fn reaches_cruise(leg: Leg) -> Bool {
  (leg.acceleration + leg.deceleration) * leg.cruise_speed * leg.cruise_speed <= weighted_peak(leg)
}

// These times were worked out by hand, so that a slip in `takes_at_most` can't pass unnoticed.
pub proof fn has_known_times(move: Move) {
  require move.cruise_speed == 4000, move.acceleration == 8000, move.deceleration == 16_000

  claim takes(move, 0, 10_000, 0, 2_875_000)
  claim takes(move, 2000, 10_000, 0, 2_687_500)
  claim takes(move, 0, 375, 0, 375_000)
  claim takes(move, 1600, 380, 0, 250_000)
  claim takes(move, 4000, 500, 0, 250_000)
  claim takes(move, 2000, 10_000, 2000, 2_593_750)
  claim takes(move, 1600, 255, 2000, 125_000)
  claim takes(move, 0, 250, 2000, 250_000)
}

// Whether, with these speeds and steps, the textbook's time rounds up to `microseconds`. The speeds
// are given in thirds, to try the scale too.
spec fn takes(move: Move, start_speed: u32, steps: u32, end_speed: u32, microseconds: Int) -> Bool {
  leg = Move { ..move, start_speed, steps, end_speed }.leg()
  ends = Ends { start: 3 * start_speed, end: 3 * end_speed, scale: 3 }
  takes_at_most(leg, ends, microseconds, 1_000_000)
    and not takes_at_most(leg, ends, microseconds - 1, 1_000_000)
}

pub spec fn are_intervals(leg: Leg, intervals: [u32]) -> Bool {
  intervals.size == leg.steps
    and every step, interval in intervals { leg.has_interval(step, interval) }
}

spec fn ramp_up(leg: Leg, ends: Ends) -> Ramp {
  Ramp {
    frequency: leg.timer_frequency,
    start_squared: leg.start_squared,
    rate: leg.acceleration,
    start: ends.start,
    scale: ends.scale,
  }
}

spec fn ramp_down(leg: Leg, ends: Ends) -> Ramp {
  Ramp {
    frequency: leg.timer_frequency,
    start_squared: leg.end_squared,
    rate: leg.deceleration,
    start: ends.end,
    scale: ends.scale,
  }
}

// Each ramp's whole steps take at least as long as a smooth ramp's. The steps between them take as
// long as at the top speed, plus what's lost to the rest of each ramp.
pub proof fn is_no_quicker(leg: Leg, ends: Ends, intervals: [u32]) {
  require leg.is_possible(), ends.are_rounded_up(leg), are_intervals(leg, intervals)
  claim takes_at_most(leg, ends, intervals.sum(), leg.timer_frequency)

  if intervals.is_empty() {
    no_steps_take_no_time(leg, ends)
  } else {
    from = (leg.top_energy() - leg.entry_energy(0)) / (4 * leg.acceleration)
    to = leg.steps - (leg.top_energy() - leg.exit_energy(leg.steps - 1)) / (4 * leg.deceleration)
    ramps_end_near_top(leg, from, to)
    (rising, middle, falling) = (intervals[..from], intervals[from..to], intervals[to..].reversed())

    prove every step, interval in intervals { keeps_to_ramps(leg, ends, step, interval) } by {
      step_keeps_to_ramps(leg, ends, step, interval)
    }

    ramps.is_never_ahead(ramp_up(leg, ends), rising)
    ramps.is_never_ahead(ramp_down(leg, ends), falling)

    lost = exact_losses(leg.stretch_up(from), leg.stretch_down(to - 1))
    losses_are_allowed(leg.stretch_up(from), leg.stretch_down(to - 1))
    if from < to {
      middle_is_long_enough(leg, intervals, from, to, lost)
    } else {
      ramps_meet(leg, from)
    }

    times_add_up(leg, ends, from, to, Split {
      up: rising.sum(),
      level: middle.sum(),
      down: falling.sum(),
    })
  }
}

proof fn no_steps_take_no_time(leg: Leg, ends: Ends) {
  require leg.is_possible(), ends.are_rounded_up(leg), leg.steps == 0
  claim takes_at_most(leg, ends, 0, leg.timer_frequency)

  (up, down, unit) = (leg.acceleration, leg.deceleration, leg.timer_frequency * ends.scale)
  speed = leg.timer_frequency * min(ends.start, ends.end)
  speeds = weighted_speeds(leg, ends, 0, leg.timer_frequency)
  prove weighted_peak(leg) == (up + down) * leg.start_squared
  level_speed_is_enough(unit, up + down, leg.start_squared, leg.cruise_speed, speed, speeds)
}

proof fn level_speed_is_enough(
  unit: Int,
  rates: Int,
  squared: Int,
  cruise: Int,
  speed: Int,
  speeds: Int,
) {
  require unit >= 1,
    rates >= 1,
    cruise >= 0,
    speed >= 0,
    unit * unit * squared <= speed * speed,
    rates * speed <= speeds
  claim unit * unit * rates * rates * squared <= speeds * speeds
  claim if squared == cruise * cruise { unit * rates * squared <= cruise * speeds }

  product_grows(rates * speed, rates * speed, speeds, speeds)
  if squared == cruise * cruise { mul_monotonic(unit * cruise * rates, speeds, cruise) }
}

spec fn keeps_to_ramps(leg: Leg, ends: Ends, step: Int, interval: Int) -> Bool {
  ramp_up(leg, ends).allows_interval(step, interval)
    and ramp_down(leg, ends).allows_interval(leg.steps - 1 - step, interval)
}

proof fn step_keeps_to_ramps(leg: Leg, ends: Ends, step: Int, interval: Int) {
  require leg.is_possible(), 0 <= step < leg.steps, leg.has_interval(step, interval)
  claim keeps_to_ramps(leg, ends, step, interval)

  legs.is_bounded(leg, step, interval)
  mul_monotonic(leg.energy(step), leg.rising_energy(step), interval * interval)
}

proof fn top_is_below_crossing(leg: Leg) {
  require leg.is_possible(), leg.steps >= 1
  claim max(2, leg.entry_energy(0)) <= leg.top_energy() <= leg.cruise_energy()
  claim leg.exit_energy(leg.steps - 1) <= leg.top_energy()
  claim leg.crossing() == 2 * weighted_peak(leg)
  claim leg.top_energy() * (leg.acceleration + leg.deceleration) <= leg.crossing()
  claim reaches_cruise(leg) == (leg.top_energy() == leg.cruise_energy())
  claim reaches_cruise(leg)
    or (leg.top_energy() + 1) * (leg.acceleration + leg.deceleration) > leg.crossing()
}

// Whether the steps before `from` and from `to` on are all the whole steps of the two ramps.
spec fn is_middle(leg: Leg, from: Int, to: Int) -> Bool {
  0 <= from <= to <= leg.steps
    and leg.entry_energy(from) <= leg.top_energy() < leg.entry_energy(from + 1)
    and leg.exit_energy(to - 1) <= leg.top_energy() < leg.exit_energy(to - 2)
}

proof fn ramps_end_near_top(leg: Leg, from: Int, to: Int) {
  require leg.is_possible(), leg.steps >= 1
  require from == (leg.top_energy() - leg.entry_energy(0)) / (4 * leg.acceleration)
  require to
    == leg.steps - (leg.top_energy() - leg.exit_energy(leg.steps - 1)) / (4 * leg.deceleration)
  claim is_middle(leg, from, to) and leg.top_energy() >= 2

  (up, down) = (leg.acceleration, leg.deceleration)
  top_is_below_crossing(leg)
  mul_monotonic(leg.entry_energy(from), leg.top_energy(), down)
  mul_monotonic(leg.exit_energy(to - 1), leg.top_energy(), up)
}

proof fn ramps_meet(leg: Leg, at: Int) {
  require leg.is_possible(), leg.steps >= 1, is_middle(leg, at, at)
  claim leg.entry_energy(at) == leg.top_energy() and leg.exit_energy(at - 1) == leg.top_energy()

  (entry, exit) = (leg.entry_energy(at), leg.exit_energy(at - 1))
  prove leg.crossing() == leg.deceleration * entry + leg.acceleration * exit
}

// The steps that are lost to the rest of each ramp, times `scale`.
spec data Lost { up: Int, down: Int, scale: Int }

spec fn exact_losses(up: Stretch, down: Stretch) -> Lost {
  (up_divisor, down_divisor) =
    (up.rate * (up.top + 3 * up.energy), down.rate * (down.top + 3 * down.energy))
  Lost {
    up: up.gap() * up.gap() * down_divisor,
    down: down.gap() * down.gap() * up_divisor,
    scale: 4 * up_divisor * down_divisor,
  }
}

spec fn Lost.is_allowed(self, up: Stretch, down: Stretch) -> Bool {
  @scale >= 1 and up.allows(@up, @scale) and down.allows(@down, @scale)
}

proof fn losses_are_allowed(up: Stretch, down: Stretch) {
  require up.is_valid(), down.is_valid()
  claim exact_losses(up, down).is_allowed(up, down)
}

spec fn Lost.is_covered(self, top: Int, frequency: Int, steps: Int, ticks: Int) -> Bool {
  losses.travels(top, @scale * ticks, frequency * (@scale * steps + @up + @down))
}

proof fn middle_is_long_enough(leg: Leg, intervals: [u32], from: Int, to: Int, lost: Lost) {
  require leg.is_possible(), are_intervals(leg, intervals), 0 <= from < to <= leg.steps
  require leg.top_energy() < min(leg.entry_energy(from + 1), leg.exit_energy(to - 2))
  require lost.is_allowed(leg.stretch_up(from), leg.stretch_down(to - 1))
  claim lost.is_covered(leg.top_energy(), leg.timer_frequency, to - from, intervals[from..to].sum())
  decreases to - from

  last = to - 1
  if last == from {
    step_is_long_enough(leg, last, intervals[last], lost)
  } else {
    (before, after) = (Lost { ..lost, down: 0 }, Lost { ..lost, up: 0 })
    middle_is_long_enough(leg, intervals, from, last, before)
    step_is_long_enough(leg, last, intervals[last], after)
    losses.travels_add(
      leg.top_energy(),
      lost.scale * intervals[from..last].sum(),
      leg.timer_frequency * (lost.scale * (last - from) + lost.up),
      lost.scale * intervals[last],
      leg.timer_frequency * (lost.scale + lost.down),
    )
  }
}

proof fn step_is_long_enough(leg: Leg, step: Int, interval: Int, lost: Lost) {
  require leg.is_possible(), 0 <= step < leg.steps, leg.has_interval(step, interval)
  require leg.top_energy() < min(leg.entry_energy(step + 1), leg.exit_energy(step - 1))
  require lost.is_allowed(leg.stretch_up(step), leg.stretch_down(step))
  claim lost.is_covered(leg.top_energy(), leg.timer_frequency, 1, interval)

  (up, down, top) = (leg.stretch_up(step), leg.stretch_down(step), leg.top_energy())
  (frequency, whole) = (leg.timer_frequency, lost.scale + lost.up + lost.down)
  middle_step_is_at_top(leg, step)
  losses.length_is_enough(up, frequency, lost.up, lost.scale)
  losses.length_is_enough(down, frequency, lost.down, lost.scale)
  if not leg.is_corner(step) {
    prove lost.up == 0 and lost.down == 0
  } else if leg.keeps_to(leg.slow_end_energy(step), interval) {
    legs.top_is_in_corner(leg, step)
    losses.slow_end_is_enough(up, down, lost.up, lost.down, lost.scale)
    speed_is_low_enough(frequency, top, leg.slow_end_energy(step), interval, whole, lost.scale)
  } else {
    losses.covering_is_enough(top, interval, leg.corner_length(step), lost.scale, frequency * whole)
  }
}

proof fn speed_is_low_enough(
  frequency: Int,
  top: Int,
  energy: Int,
  ticks: Int,
  whole: Int,
  scale: Int,
) {
  require frequency >= 1, ticks >= 0, whole >= 0, scale >= 0
  require 2 * frequency * frequency <= ticks * ticks * energy,
    whole * whole * energy <= scale * scale * top
  claim losses.travels(top, scale * ticks, frequency * whole)

  mul_monotonic(2 * frequency * frequency, ticks * ticks * energy, whole * whole)
}

proof fn middle_step_is_at_top(leg: Leg, step: Int) {
  require leg.is_possible(), 0 <= step < leg.steps
  require leg.top_energy() < min(leg.entry_energy(step + 1), leg.exit_energy(step - 1))
  claim leg.stretch_up(step).is_valid() and leg.stretch_down(step).is_valid()
  claim leg.is_corner(step) or (leg.cruises_at(step) and leg.top_energy() == leg.cruise_energy())

  (up, down) = (leg.acceleration, leg.deceleration)
  (entry, exit) = (leg.entry_energy(step), leg.exit_energy(step))
  reached = max(min(entry + 4 * up, exit), min(entry, exit + 4 * down))
  prove leg.crossing() == down * (entry + 4 * up) + up * exit
  prove reached * (up + down) <= leg.crossing()
  prove leg.top_energy() >= min(reached, leg.cruise_energy())
}

// A number for each phase.
spec data Split { up: Int, level: Int, down: Int }

proof fn times_add_up(leg: Leg, ends: Ends, from: Int, to: Int, ticks: Split) {
  require leg.is_possible(), ends.are_rounded_up(leg), leg.steps >= 1, is_middle(leg, from, to)
  require ticks.up >= 0, ticks.level >= 0, ticks.down >= 0
  require ramp_up(leg, ends).covers(from, ticks.up),
    ramp_down(leg, ends).covers(leg.steps - to, ticks.down)
  require exact_losses(leg.stretch_up(from), leg.stretch_down(to - 1))
    .is_covered(leg.top_energy(), leg.timer_frequency, to - from, ticks.level)
  claim takes_at_most(leg, ends, ticks.up + ticks.level + ticks.down, leg.timer_frequency)

  (up, down) = (leg.stretch_up(from), leg.stretch_down(to - 1))
  up_speed = ramp_up(leg, ends).speed_after(ticks.up, leg.timer_frequency)
  down_speed = ramp_down(leg, ends).speed_after(ticks.down, leg.timer_frequency)
  (total, level) = (ticks.up + ticks.level + ticks.down, ends.scale * ticks.level)
  top_is_below_crossing(leg)
  stays_covered(
    exact_losses(up, down),
    up.top,
    leg.timer_frequency,
    to - from,
    ticks.level,
    ends.scale,
  )
  losses_cancel(up, down, leg.timer_frequency * ends.scale, to - from, level, up_speed, down_speed)
  prove down.rate * up.energy + up.rate * down.energy + 4 * up.rate * down.rate * (to - from)
    == leg.crossing()
  prove down.rate * up_speed + up.rate * down_speed + up.rate * down.rate * level
    == weighted_speeds(leg, ends, total, leg.timer_frequency)
  leveling_off_is_no_quicker(leg, ends, total)
}

proof fn stays_covered(lost: Lost, top: Int, frequency: Int, steps: Int, ticks: Int, scale: Int) {
  require lost.is_covered(top, frequency, steps, ticks), scale >= 1
  claim lost.is_covered(top, frequency * scale, steps, scale * ticks)

  losses.travels_scale(
    top,
    lost.scale * ticks,
    frequency * (lost.scale * steps + lost.up + lost.down),
    scale,
  )
}

// What a corner is given for a ramp makes up for that ramp's stopping short of the top speed.
proof fn losses_cancel(
  up: Stretch,
  down: Stretch,
  frequency: Int,
  steps: Int,
  ticks: Int,
  up_speed: Int,
  down_speed: Int,
) {
  require up.is_valid(), down.is_valid(), up.top == down.top, frequency >= 1
  require up.energy <= up.top, down.energy <= up.top, up_speed >= 0, down_speed >= 0
  require frequency * frequency * up.energy <= 2 * up_speed * up_speed
  require frequency * frequency * down.energy <= 2 * down_speed * down_speed
  require exact_losses(up, down).is_covered(up.top, frequency, steps, ticks)
  claim losses.travels(
    up.top,
    4 * (down.rate * up_speed + up.rate * down_speed + up.rate * down.rate * ticks),
    frequency * (
      down.rate * (up.top + up.energy) + up.rate * (up.top + down.energy)
        + 4 * up.rate * down.rate * steps
    ),
  )

  (top, lost) = (up.top, exact_losses(up, down))
  (up_weight, down_weight) = (top + 3 * up.energy, top + 3 * down.energy)
  (up_time, down_time) = (2 * up_weight * up_speed, 2 * down_weight * down_speed)
  up_distance = frequency * up.energy * (3 * top + up.energy)
  down_distance = frequency * down.energy * (3 * top + down.energy)
  losses.estimate_is_safe(top, up.energy, frequency, up_speed)
  losses.estimate_is_safe(top, down.energy, frequency, down_speed)

  // The three parts are put over one denominator, and added.
  (up_factor, down_factor) = (2 * down.rate * down_weight, 2 * up.rate * up_weight)
  losses.travels_scale(top, up_time, up_distance, up_factor)
  losses.travels_scale(top, down_time, down_distance, down_factor)
  losses.travels_add(
    top,
    up_factor * up_time,
    up_factor * up_distance,
    down_factor * down_time,
    down_factor * down_distance,
  )
  ramp_time = up_factor * up_time + down_factor * down_time
  ramp_distance = up_factor * up_distance + down_factor * down_distance
  middle_distance = frequency * (lost.scale * steps + lost.up + lost.down)
  losses.travels_add(top, ramp_time, ramp_distance, lost.scale * ticks, middle_distance)

  time = 4 * (down.rate * up_speed + up.rate * down_speed + up.rate * down.rate * ticks)
  distance = frequency * (
    down.rate * (top + up.energy) + up.rate * (top + down.energy) + 4 * up.rate * down.rate * steps
  )
  prove ramp_time + lost.scale * ticks == up_weight * down_weight * time
  prove ramp_distance + middle_distance == up_weight * down_weight * distance
  losses.travels_cancel(top, time, distance, up_weight * down_weight)
}

// A smooth motor that levels off at the top speed is no quicker than the textbook's.
proof fn leveling_off_is_no_quicker(leg: Leg, ends: Ends, ticks: Int) {
  require leg.is_possible(), ends.are_rounded_up(leg), leg.steps >= 1, ticks >= 0
  require losses.travels(
    leg.top_energy(),
    4 * weighted_speeds(leg, ends, ticks, leg.timer_frequency),
    leg.timer_frequency * ends.scale
      * ((leg.acceleration + leg.deceleration) * leg.top_energy() + leg.crossing()),
  )
  claim takes_at_most(leg, ends, ticks, leg.timer_frequency)

  top_is_below_crossing(leg)
  any_top_is_no_quicker(
    leg.top_energy(),
    leg.cruise_speed,
    leg.timer_frequency * ends.scale,
    leg.acceleration + leg.deceleration,
    weighted_peak(leg),
    weighted_speeds(leg, ends, ticks, leg.timer_frequency),
  )
}

proof fn any_top_is_no_quicker(
  top: Int,
  cruise: Int,
  unit: Int,
  rates: Int,
  peak: Int,
  speeds: Int,
) {
  require top >= 1, cruise >= 0, losses.travels(top, 4 * speeds, unit * (rates * top + 2 * peak))
  claim unit * unit * rates * peak <= speeds * speeds
  claim if top == 2 * cruise * cruise {
    unit * (peak + rates * cruise * cruise) <= 2 * cruise * speeds
  }

  arithmetic.square_is_nonnegative(unit * (rates * top - 2 * peak))
  if top == 2 * cruise * cruise {
    arithmetic.roots_keep_order(unit * (rates * top + 2 * peak), 4 * cruise * speeds)
  }
}

// Each phase is compared with a smooth motor's over the same steps.
pub proof fn is_not_much_slower(
  leg: Leg,
  ends: Ends,
  intervals: [u32],
  cruise_from: Int,
  brake_from: Int,
) {
  require leg.is_possible(),
    ends.are_rounded_down(leg),
    are_intervals(leg, intervals),
    intervals.size >= 1
  require leg.has_phases(cruise_from, brake_from)
  claim not takes_at_most(
    leg,
    ends,
    3 * (intervals.sum() - leg.steps) - intervals[0] - intervals[leg.steps - 1],
    3 * leg.timer_frequency,
  )

  time = 3 * (intervals.sum() - leg.steps) - intervals[0] - intervals[leg.steps - 1]
  if leg.steps == 1 {
    only_step_keeps_up(leg, ends, intervals[0], time)
  } else {
    (rising, falling) = (intervals[..cruise_from], intervals[brake_from..].reversed())
    cruising = intervals[cruise_from..brake_from]
    rising_keeps_up(leg, ends, intervals, cruise_from, brake_from)
    falling_keeps_up(leg, ends, intervals, cruise_from, brake_from)

    prove every step, interval in cruising {
      (interval - 1) * leg.cruise_speed <= leg.timer_frequency
    } by {
      follows_cruise(leg, cruise_from + step, interval)
    }

    cruise_keeps_up(leg, cruising)
    if not cruising.is_empty() { cruising_needs_room(leg, cruise_from) }
    if cruise_from == brake_from and leg.is_corner(cruise_from - 1) and leg.is_corner(brake_from) {
      two_corners_need_room(leg, brake_from)
    }

    steps = Split { up: rising.size, level: cruising.size, down: falling.size }
    thirds = Split {
      up: ramps.trimmed_time(rising),
      level: 3 * (cruising.sum() - cruising.size),
      down: ramps.trimmed_time(falling),
    }

    if reaches_cruise(leg) {
      trapezoid_keeps_up(leg, ends, steps, thirds, time)
    } else {
      triangle_keeps_up(leg, ends, steps, thirds, time)
    }
  }
}

// What's known of a ramp's trimmed time. One without a corner is a quarter of a step ahead of a
// smooth ramp, and one that's only a corner may be compared with the top speed instead.
spec fn is_on_time(leg: Leg, ramp: Ramp, steps: Int, thirds: Int, has_corner: Bool) -> Bool {
  if steps == 0 or not has_corner {
    ramp.covers_at_most(max(4 * steps - 1, 0), thirds)
  } else {
    ramp.covers_at_most(4 * steps, thirds)
      or (steps == 1 and thirds >= 0 and ramp.is_level(leg.top_energy(), thirds))
  }
}

proof fn rising_keeps_up(
  leg: Leg,
  ends: Ends,
  intervals: [u32],
  cruise_from: Int,
  brake_from: Int,
) {
  require leg.is_possible(),
    ends.are_rounded_down(leg),
    are_intervals(leg, intervals),
    intervals.size >= 2
  require leg.has_phases(cruise_from, brake_from)
  claim is_on_time(
    leg,
    ramp_up(leg, ends),
    cruise_from,
    ramps.trimmed_time(intervals[..cruise_from]),
    leg.is_corner(cruise_from - 1),
  )

  (rising, last) = (intervals[..cruise_from], cruise_from - 1)
  prove every step, interval in rising {
    if step < last or not leg.is_corner(last) { ramp_up(leg, ends).is_followed(step, interval) }
  } by {
    prove leg.accelerates_at(step) and (step == last or leg.accelerates_at(step + 1))
  }

  if cruise_from == 0 or not leg.is_corner(last) {
    ramps.keeps_up(ramp_up(leg, ends), rising)
  } else if last == 0 {
    first_corner_keeps_up(leg, ends, rising[0])
  } else {
    follows_its_ramp(leg, ends, last, rising[last])
    ramps.corner_keeps_up(ramp_up(leg, ends), rising)
  }
}

proof fn falling_keeps_up(
  leg: Leg,
  ends: Ends,
  intervals: [u32],
  cruise_from: Int,
  brake_from: Int,
) {
  require leg.is_possible(),
    ends.are_rounded_down(leg),
    are_intervals(leg, intervals),
    intervals.size >= 2
  require leg.has_phases(cruise_from, brake_from)
  claim is_on_time(
    leg,
    ramp_down(leg, ends),
    leg.steps - brake_from,
    ramps.trimmed_time(intervals[brake_from..].reversed()),
    leg.is_corner(brake_from),
  )

  (falling, last) = (intervals[brake_from..].reversed(), leg.steps - 1 - brake_from)
  prove every step, interval in falling {
    if step < last or not leg.is_corner(brake_from) {
      ramp_down(leg, ends).is_followed(step, interval)
    }
  } by {
    prove leg.decelerates_at(leg.steps - 1 - step)
      and (step == last or leg.decelerates_at(leg.steps - 2 - step))
    follows_its_ramp(leg, ends, leg.steps - 1 - step, interval)
  }

  if falling.is_empty() or not leg.is_corner(brake_from) {
    ramps.keeps_up(ramp_down(leg, ends), falling)
  } else if last == 0 {
    last_corner_keeps_up(leg, ends, falling[0])
  } else {
    follows_its_ramp(leg, ends, brake_from, falling[last])
    ramps.corner_keeps_up(ramp_down(leg, ends), falling)
  }
}

proof fn follows_its_ramp(leg: Leg, ends: Ends, step: Int, interval: Int) {
  require leg.is_possible(), 0 <= step < leg.steps, leg.has_interval(step, interval)
  claim if leg.accelerates_at(step) {
    if leg.is_corner(step) {
      ramp_up(leg, ends).is_nearly_followed(step, interval)
    } else {
      ramp_up(leg, ends).is_followed(step, interval)
    }
  }

  claim if leg.decelerates_at(step) {
    if leg.is_corner(step) {
      ramp_down(leg, ends).is_nearly_followed(leg.steps - 1 - step, interval)
    } else {
      ramp_down(leg, ends).is_followed(leg.steps - 1 - step, interval)
    }
  }

  legs.is_bounded(leg, step, interval)
}

proof fn first_corner_keeps_up(leg: Leg, ends: Ends, interval: Int) {
  require leg.is_possible(),
    ends.are_rounded_down(leg),
    leg.steps >= 2,
    leg.is_corner(0),
    leg.accelerates_at(0)
  require leg.has_interval(0, interval)
  claim is_on_time(leg, ramp_up(leg, ends), 1, 2 * (interval - 1), true)

  legs.top_is_in_corner(leg, 0)
  mul_monotonic(1, leg.steps - 1, leg.deceleration)
  end_keeps_up(
    ramp_up(leg, ends),
    leg.stretch_up(0),
    leg.stretch_down(0),
    leg.energy(0),
    interval - 1,
  )
}

proof fn last_corner_keeps_up(leg: Leg, ends: Ends, interval: Int) {
  require leg.is_possible(),
    ends.are_rounded_down(leg),
    leg.steps >= 2,
    leg.is_corner(leg.steps - 1)
  require leg.has_interval(leg.steps - 1, interval)
  claim is_on_time(leg, ramp_down(leg, ends), 1, 2 * (interval - 1), true)

  last = leg.steps - 1
  legs.top_is_in_corner(leg, last)
  mul_monotonic(1, last, leg.acceleration)
  end_keeps_up(
    ramp_down(leg, ends),
    leg.stretch_down(last),
    leg.stretch_up(last),
    leg.energy(last),
    interval - 1,
  )
}

// `ticks` are too few for a corner at one end of the move, whose ramp is the `near` one.
proof fn end_keeps_up(ramp: Ramp, near: Stretch, far: Stretch, energy: Int, ticks: Int) {
  require ramp.is_rounded_down(), ticks >= 0, losses.share_a_step(near, far)
  require near.energy + near.rate == ramp.energy(0), near.energy <= near.top
  require far.energy >= 4 * far.rate, far.top <= far.energy + 4 * far.rate
  require energy >= min(min(ramp.energy(0), far.energy), near.top)
  require ticks * ticks * energy < 2 * ramp.frequency * ramp.frequency
    or not corners.covers(
      ticks,
      near.top,
      64 * ramp.frequency + near.length(ramp.frequency) + far.length(ramp.frequency),
    )
  claim ramp.covers_at_most(4, 2 * ticks) or ramp.is_level(near.top, 2 * ticks)

  frequency = ramp.frequency
  length = 64 * frequency + near.length(frequency) + far.length(frequency)
  losses.length_is_at_most_two_steps(near, far, frequency)
  if ticks * ticks * energy < 2 * frequency * frequency {
    if energy >= ramp.energy(0) { ramps.first_corner_keeps_up(ramp, 2 * ticks) }
  } else if length > 96 * frequency {
    losses.long_end_is_mostly_ramp(near, far, frequency, length)
    mul_monotonic(2048 * ticks * ticks * near.top, length * length, ramp.energy(0))
    arithmetic.cancel(8 * ticks * ticks * ramp.energy(0), 27 * frequency * frequency, near.top)

    // A shorter corner is within the allowance at the top speed, and this one is within the ramp's.
    ramps.first_corner_keeps_up(ramp, 2 * ticks)
  }
}

// A move's only step is trimmed twice, which leaves a third of it.
proof fn only_step_keeps_up(leg: Leg, ends: Ends, interval: Int, time: Int) {
  require leg.is_possible(),
    ends.are_rounded_down(leg),
    leg.steps == 1,
    leg.has_interval(0, interval),
    time == interval - 3
  claim not takes_at_most(leg, ends, time, 3 * leg.timer_frequency)

  ticks = interval - 1
  only_step_is_short(leg, interval)
  ramps.starts_in_place(ramp_up(leg, ends))
  ramps.starts_in_place(ramp_down(leg, ends))
  if leg.energy(0) == leg.rising_energy(0) {
    ramps.first_corner_keeps_up(ramp_up(leg, ends), ticks)
    phases_add_up(
      leg,
      ends,
      Split { up: 1, level: 0, down: 0 },
      Split { up: ticks, level: 0, down: 0 },
      time,
    )
  } else if leg.energy(0) == leg.falling_energy(0) {
    // This is the case above, run backward.
    ramps.first_corner_keeps_up(ramp_down(leg, ends), ticks)
    phases_add_up(
      leg,
      ends,
      Split { up: 0, level: 0, down: 1 },
      Split { up: 0, level: 0, down: ticks },
      time,
    )
  } else {
    arithmetic.roots_keep_order(ticks * leg.cruise_speed, 3 * leg.timer_frequency)
    phases_add_up(
      leg,
      ends,
      Split { up: 0, level: 1, down: 0 },
      Split { up: 0, level: ticks, down: 0 },
      time,
    )
  }
}

proof fn only_step_is_short(leg: Leg, interval: Int) {
  require leg.is_possible(), leg.steps == 1, leg.has_interval(0, interval)
  claim interval >= 1
  claim 2 * (interval - 1) * (interval - 1) * leg.energy(0)
    <= 27 * leg.timer_frequency * leg.timer_frequency

  (frequency, ticks) = (leg.timer_frequency, interval - 1)
  if leg.is_corner(0) and leg.keeps_to(leg.energy(0), ticks) {
    legs.top_is_in_corner(leg, 0)
    energy_is_below_top(leg, 0)
    losses.length_is_at_most_two_steps(leg.stretch_up(0), leg.stretch_down(0), frequency)
    product_grows(leg.corner_length(0), leg.corner_length(0), 130 * frequency, 130 * frequency)
    mul_monotonic(leg.energy(0), leg.top_energy(), ticks * ticks)
  }
}

proof fn energy_is_below_top(leg: Leg, step: Int) {
  require leg.is_possible(), 0 <= step < leg.steps
  claim leg.energy(step) <= leg.top_energy()

  mul_monotonic(leg.energy(step), leg.rising_energy(step), leg.deceleration)
  mul_monotonic(leg.energy(step), leg.falling_energy(step), leg.acceleration)
}

proof fn two_corners_need_room(leg: Leg, step: Int) {
  require leg.is_possible(), leg.is_corner(step - 1), leg.is_corner(step)
  claim reaches_cruise(leg)
}

spec fn are_on_time(leg: Leg, ends: Ends, steps: Split, thirds: Split) -> Bool {
  steps.up >= 0
    and steps.down >= 0
    and steps.up + steps.level + steps.down == leg.steps
    and is_on_time(leg, ramp_up(leg, ends), steps.up, thirds.up, leg.is_corner(steps.up - 1))
    and is_on_time(
      leg,
      ramp_down(leg, ends),
      steps.down,
      thirds.down,
      leg.is_corner(leg.steps - steps.down),
    )
    and thirds.level * leg.cruise_speed <= 3 * steps.level * leg.timer_frequency
}

// A corner that's compared with the top speed counts as cruising.
proof fn trapezoid_keeps_up(leg: Leg, ends: Ends, steps: Split, thirds: Split, time: Int) {
  require leg.is_possible(),
    ends.are_rounded_down(leg),
    leg.steps >= 2,
    reaches_cruise(leg),
    are_on_time(leg, ends, steps, thirds)
  require time < thirds.up + thirds.level + thirds.down
  claim not takes_at_most(leg, ends, time, 3 * leg.timer_frequency)

  top_is_below_crossing(leg)
  ramps.starts_in_place(ramp_up(leg, ends))
  ramps.starts_in_place(ramp_down(leg, ends))
  is_up = ramp_up(leg, ends).covers_at_most(4 * steps.up, thirds.up)
  is_down = ramp_down(leg, ends).covers_at_most(4 * steps.down, thirds.down)
  if not is_up {
    arithmetic.roots_keep_order(thirds.up * leg.cruise_speed, 3 * leg.timer_frequency)
  }

  if not is_down {
    arithmetic.roots_keep_order(thirds.down * leg.cruise_speed, 3 * leg.timer_frequency)
  }

  trapezoid_adds_up(leg, ends, steps.moved(is_up, is_down), thirds.moved(is_up, is_down), time)
}

spec fn Split.moved(self, keeps_up: Bool, keeps_down: Bool) -> Split {
  (up, down) = (if keeps_up { @up } else { 0 }, if keeps_down { @down } else { 0 })
  Split { up, level: @up + @level + @down - up - down, down }
}

// A corner that's compared with the top speed counts as part of the other ramp.
proof fn triangle_keeps_up(leg: Leg, ends: Ends, steps: Split, thirds: Split, time: Int) {
  require leg.is_possible(),
    ends.are_rounded_down(leg),
    leg.steps >= 2,
    not reaches_cruise(leg),
    are_on_time(leg, ends, steps, thirds)
  require steps.level == 0, not (leg.is_corner(steps.up - 1) and leg.is_corner(steps.up))
  require time < thirds.up + thirds.level + thirds.down
  claim not takes_at_most(leg, ends, time, 3 * leg.timer_frequency)

  (top, both) = (leg.top_energy(), thirds.up + thirds.down)
  top_is_below_crossing(leg)
  ramps.starts_in_place(ramp_up(leg, ends))
  ramps.starts_in_place(ramp_down(leg, ends))
  if not ramp_up(leg, ends).covers_at_most(4 * steps.up, thirds.up) {
    legs.top_is_in_corner(leg, 0)
    ramps.level_step_keeps_up(ramp_down(leg, ends), steps.down, thirds.down, top, thirds.up)
    phases_add_up(
      leg,
      ends,
      Split { up: 0, level: 0, down: leg.steps },
      Split { up: 0, level: 0, down: both },
      time,
    )
  } else if not ramp_down(leg, ends).covers_at_most(4 * steps.down, thirds.down) {
    legs.top_is_in_corner(leg, steps.up)
    ramps.level_step_keeps_up(ramp_up(leg, ends), steps.up, thirds.up, top, thirds.down)
    phases_add_up(
      leg,
      ends,
      Split { up: leg.steps, level: 0, down: 0 },
      Split { up: both, level: 0, down: 0 },
      time,
    )
  } else {
    phases_add_up(leg, ends, steps, thirds, time)
  }
}

proof fn follows_cruise(leg: Leg, step: Int, interval: Int) {
  require leg.is_possible(), leg.has_interval(step, interval), leg.cruises_at(step)
  claim (interval - 1) * leg.cruise_speed <= leg.timer_frequency
}

proof fn cruise_keeps_up(leg: Leg, intervals: [u32]) {
  require every interval in intervals { (interval - 1) * leg.cruise_speed <= leg.timer_frequency }
  claim (intervals.sum() - intervals.size) * leg.cruise_speed
    <= intervals.size * leg.timer_frequency
}

proof fn cruising_needs_room(leg: Leg, step: Int) {
  require leg.is_possible(), leg.cruises_at(step)
  claim reaches_cruise(leg)

  // Both ramps have reached the cruise speed within this step, so they can't overlap.
  mul_monotonic(leg.cruise_energy(), leg.falling_energy(step), leg.acceleration)
}

proof fn phases_add_up(leg: Leg, ends: Ends, steps: Split, thirds: Split, time: Int) {
  require leg.is_possible(),
    ends.are_rounded_down(leg),
    steps.up + steps.level + steps.down == leg.steps
  require steps.up >= 0, steps.down >= 0, reaches_cruise(leg) or steps.level == 0
  require ramp_up(leg, ends).covers_at_most(4 * steps.up, thirds.up)
  require ramp_down(leg, ends).covers_at_most(4 * steps.down, thirds.down)
  require thirds.level * leg.cruise_speed <= 3 * steps.level * leg.timer_frequency
  require time < thirds.up + thirds.level + thirds.down
  claim not takes_at_most(leg, ends, time, 3 * leg.timer_frequency)

  if reaches_cruise(leg) {
    trapezoid_adds_up(leg, ends, steps, thirds, time)
  } else if time >= 0 {
    triangle_adds_up(leg, ends, steps, thirds, time)
  }
}

proof fn trapezoid_adds_up(leg: Leg, ends: Ends, steps: Split, thirds: Split, time: Int) {
  require leg.is_possible(),
    ends.are_rounded_down(leg),
    reaches_cruise(leg),
    steps.up + steps.level + steps.down == leg.steps
  require ramp_up(leg, ends).covers_at_most(4 * steps.up, thirds.up)
  require ramp_down(leg, ends).covers_at_most(4 * steps.down, thirds.down)
  require thirds.level * leg.cruise_speed <= 3 * steps.level * leg.timer_frequency
  require time < thirds.up + thirds.level + thirds.down
  claim not takes_at_most(leg, ends, time, 3 * leg.timer_frequency)

  (up, down, cruise) = (leg.acceleration, leg.deceleration, leg.cruise_speed)
  (per_second, unit) = (3 * leg.timer_frequency, 3 * leg.timer_frequency * ends.scale)
  ramps.loses_at_most(ramp_up(leg, ends), steps.up, thirds.up, cruise)
  ramps.loses_at_most(ramp_down(leg, ends), steps.down, thirds.down, cruise)
  mul_monotonic(
    2 * cruise * ramp_up(leg, ends).speed_after(thirds.up, per_second),
    unit * (cruise * cruise + leg.start_squared + 2 * up * steps.up),
    down,
  )
  mul_monotonic(
    2 * cruise * ramp_down(leg, ends).speed_after(thirds.down, per_second),
    unit * (cruise * cruise + leg.end_squared + 2 * down * steps.down),
    up,
  )
  mul_monotonic(thirds.level * cruise, per_second * steps.level, up * down * ends.scale)
  mul_monotonic(time + 1, thirds.up + thirds.level + thirds.down, up * down * cruise * ends.scale)
}

proof fn triangle_adds_up(leg: Leg, ends: Ends, steps: Split, thirds: Split, time: Int) {
  require leg.is_possible(),
    ends.are_rounded_down(leg),
    not reaches_cruise(leg),
    steps.up + steps.down == leg.steps
  require ramp_up(leg, ends).covers_at_most(4 * steps.up, thirds.up)
  require ramp_down(leg, ends).covers_at_most(4 * steps.down, thirds.down)
  require 0 <= time < thirds.up + thirds.down
  claim not takes_at_most(leg, ends, time, 3 * leg.timer_frequency)

  (up, down) = (leg.acceleration, leg.deceleration)
  (per_second, unit) = (3 * leg.timer_frequency, 3 * leg.timer_frequency * ends.scale)
  up_speed = ramp_up(leg, ends).speed_after(thirds.up, per_second)
  down_speed = ramp_down(leg, ends).speed_after(thirds.down, per_second)
  mul_monotonic(up_speed * up_speed, unit * unit * (leg.start_squared + 2 * up * steps.up), down)
  mul_monotonic(
    down_speed * down_speed,
    unit * unit * (leg.end_squared + 2 * down * steps.down),
    up,
  )
  mul_monotonic(time + 1, thirds.up + thirds.down, up * down * ends.scale)
  one_peak_is_quickest(
    up,
    down,
    up_speed,
    down_speed,
    weighted_speeds(leg, ends, time, per_second),
    unit * unit * weighted_peak(leg),
  )
}

// Two ramps cover the most in a given time when they end at the same speed.
proof fn one_peak_is_quickest(
  up: Int,
  down: Int,
  up_speed: Int,
  down_speed: Int,
  speeds: Int,
  reach: Int,
) {
  require up >= 1, down >= 1, 0 <= speeds < down * up_speed + up * down_speed
  require down * up_speed * up_speed + up * down_speed * down_speed <= reach
  claim speeds * speeds < (up + down) * reach

  whole = down * up_speed + up * down_speed
  product_grows(speeds + 1, speeds + 1, whole, whole)
  mul_nonnegative(up * down, (up_speed - down_speed) * (up_speed - down_speed))
}
