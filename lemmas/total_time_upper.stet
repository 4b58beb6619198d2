// Shows that a leg takes little more than the textbook's time.
part of total_time

// Each phase is compared with a smooth motor's over the same steps.
pub proof fn is_not_much_slower(
  leg: Leg,
  ends: Ends,
  intervals: [u32],
  cruise_from: Int,
  brake_from: Int,
) {
  require leg.is_possible(), ends.are_rounded_down(leg), leg.has_intervals(intervals)
  require leg.has_phases(cruise_from, brake_from)
  claim textbook.is_within_allowance(leg, ends, intervals, leg.timer_frequency)

  time = textbook.thirds_less_allowance(intervals)
  if leg.steps == 1 {
    only_step_keeps_up(leg, ends, intervals[0], time)
  } else if leg.steps > 1 {
    (rising, falling) = (intervals[..cruise_from], intervals[brake_from..].reversed())
    cruising = intervals[cruise_from..brake_from]
    rising_keeps_up(leg, ends, intervals, cruise_from, brake_from)
    falling_keeps_up(leg, ends, intervals, cruise_from, brake_from)

    prove every step, interval in cruising {
      (interval - 1) * leg.cruise_speed <= leg.timer_frequency
    } by {
      leg_limits.cruising_step(leg, cruise_from + step, interval)
    }

    cruise_keeps_up(leg, cruising)
    if not cruising.is_empty() { cruising_needs_room(leg, cruise_from) }
    if cruise_from == brake_from and leg.is_corner(cruise_from - 1) and leg.is_corner(brake_from) {
      two_corners_need_room(leg, brake_from)
    }

    steps = Split { up: rising.size, level: cruising.size, down: falling.size }
    thirds = Split {
      up: ramps.trimmed_time(rising),
      level: 3 * (cruising.sum() - cruising.size),
      down: ramps.trimmed_time(falling),
    }

    if reaches_cruise(leg) {
      trapezoid_keeps_up(leg, ends, steps, thirds, time)
    } else {
      triangle_keeps_up(leg, ends, steps, thirds, time)
    }
  }
}

// What's known of a ramp's trimmed time. One without a corner is a quarter of a step ahead of a
// smooth ramp, and one that's only a corner may be compared with the top speed instead.
spec fn is_on_time(leg: Leg, ramp: Ramp, steps: Int, thirds: Int, has_corner: Bool) -> Bool {
  if steps == 0 or not has_corner {
    ramp.covers_at_most(max(4 * steps - 1, 0), thirds)
  } else {
    ramp.covers_at_most(4 * steps, thirds)
      or (steps == 1 and thirds >= 0 and ramp.is_level(leg.top_energy(), thirds))
  }
}

proof fn rising_keeps_up(
  leg: Leg,
  ends: Ends,
  intervals: [u32],
  cruise_from: Int,
  brake_from: Int,
) {
  require leg.is_possible(),
    ends.are_rounded_down(leg),
    leg.has_intervals(intervals),
    intervals.size >= 2
  require leg.has_phases(cruise_from, brake_from)
  claim is_on_time(
    leg,
    ramp_up(leg, ends),
    cruise_from,
    ramps.trimmed_time(intervals[..cruise_from]),
    leg.is_corner(cruise_from - 1),
  )

  (rising, last) = (intervals[..cruise_from], cruise_from - 1)
  prove every step, interval in rising {
    if step < last or not leg.is_corner(last) { ramp_up(leg, ends).is_followed(step, interval) }
  } by {
    prove leg.accelerates_at(step) and (step == last or leg.accelerates_at(step + 1))
  }

  if cruise_from == 0 or not leg.is_corner(last) {
    ramps.keeps_up(ramp_up(leg, ends), rising)
  } else if last == 0 {
    first_corner_keeps_up(leg, ends, rising[0])
  } else {
    follows_its_ramp(leg, ends, last, rising[last])
    ramps.corner_keeps_up(ramp_up(leg, ends), rising)
  }
}

proof fn falling_keeps_up(
  leg: Leg,
  ends: Ends,
  intervals: [u32],
  cruise_from: Int,
  brake_from: Int,
) {
  require leg.is_possible(),
    ends.are_rounded_down(leg),
    leg.has_intervals(intervals),
    intervals.size >= 2
  require leg.has_phases(cruise_from, brake_from)
  claim is_on_time(
    leg,
    ramp_down(leg, ends),
    leg.steps - brake_from,
    ramps.trimmed_time(intervals[brake_from..].reversed()),
    leg.is_corner(brake_from),
  )

  (falling, last) = (intervals[brake_from..].reversed(), leg.steps - 1 - brake_from)
  prove every step, interval in falling {
    if step < last or not leg.is_corner(brake_from) {
      ramp_down(leg, ends).is_followed(step, interval)
    }
  } by {
    prove leg.decelerates_at(leg.steps - 1 - step)
      and (step == last or leg.decelerates_at(leg.steps - 2 - step))
    follows_its_ramp(leg, ends, leg.steps - 1 - step, interval)
  }

  if falling.is_empty() or not leg.is_corner(brake_from) {
    ramps.keeps_up(ramp_down(leg, ends), falling)
  } else if last == 0 {
    last_corner_keeps_up(leg, ends, falling[0])
  } else {
    follows_its_ramp(leg, ends, brake_from, falling[last])
    ramps.corner_keeps_up(ramp_down(leg, ends), falling)
  }
}

proof fn follows_its_ramp(leg: Leg, ends: Ends, step: Int, interval: Int) {
  require leg.is_possible(), 0 <= step < leg.steps, leg.has_interval(step, interval)
  claim if leg.accelerates_at(step) {
    if leg.is_corner(step) {
      ramp_up(leg, ends).is_nearly_followed(step, interval)
    } else {
      ramp_up(leg, ends).is_followed(step, interval)
    }
  }

  claim if leg.decelerates_at(step) {
    if leg.is_corner(step) {
      ramp_down(leg, ends).is_nearly_followed(leg.steps - 1 - step, interval)
    } else {
      ramp_down(leg, ends).is_followed(leg.steps - 1 - step, interval)
    }
  }

  legs.is_bounded(leg, step, interval)
}

proof fn first_corner_keeps_up(leg: Leg, ends: Ends, interval: Int) {
  require leg.is_possible(),
    ends.are_rounded_down(leg),
    leg.steps >= 2,
    leg.is_corner(0),
    leg.accelerates_at(0)
  require leg.has_interval(0, interval)
  claim is_on_time(leg, ramp_up(leg, ends), 1, 2 * (interval - 1), true)

  legs.top_is_in_corner(leg, 0)
  mul_monotonic(1, leg.steps - 1, leg.deceleration)
  end_keeps_up(
    ramp_up(leg, ends),
    leg.stretch_up(0),
    leg.stretch_down(0),
    leg.energy(0),
    interval - 1,
  )
}

proof fn last_corner_keeps_up(leg: Leg, ends: Ends, interval: Int) {
  require leg.is_possible(),
    ends.are_rounded_down(leg),
    leg.steps >= 2,
    leg.is_corner(leg.steps - 1)
  require leg.has_interval(leg.steps - 1, interval)
  claim is_on_time(leg, ramp_down(leg, ends), 1, 2 * (interval - 1), true)

  last = leg.steps - 1
  legs.top_is_in_corner(leg, last)
  mul_monotonic(1, last, leg.acceleration)
  end_keeps_up(
    ramp_down(leg, ends),
    leg.stretch_down(last),
    leg.stretch_up(last),
    leg.energy(last),
    interval - 1,
  )
}

// `ticks` are too few for a corner at one end of the move, whose ramp is the `near` one.
proof fn end_keeps_up(ramp: Ramp, near: Stretch, far: Stretch, energy: Int, ticks: Int) {
  require ramp.is_rounded_down(), ticks >= 0, losses.share_a_step(near, far)
  require near.energy + near.rate == ramp.energy(0), near.energy <= near.top
  require far.energy >= 4 * far.rate, far.top <= far.energy + 4 * far.rate
  require energy >= min(min(ramp.energy(0), far.energy), near.top)
  require ticks * ticks * energy < 2 * ramp.frequency * ramp.frequency
    or not corners.covers(
      ticks,
      near.top,
      64 * ramp.frequency + near.length(ramp.frequency) + far.length(ramp.frequency),
    )
  claim ramp.covers_at_most(4, 2 * ticks) or ramp.is_level(near.top, 2 * ticks)

  frequency = ramp.frequency
  length = 64 * frequency + near.length(frequency) + far.length(frequency)
  losses.length_is_at_most_two_steps(near, far, frequency)
  if ticks * ticks * energy < 2 * frequency * frequency {
    if energy >= ramp.energy(0) { ramps.first_corner_keeps_up(ramp, 2 * ticks) }
  } else if length > 96 * frequency {
    losses.long_end_is_mostly_ramp(near, far, frequency, length)
    mul_monotonic(2048 * ticks * ticks * near.top, length * length, ramp.energy(0))
    arithmetic.cancel(8 * ticks * ticks * ramp.energy(0), 27 * frequency * frequency, near.top)

    // A shorter corner is within the allowance at the top speed, and this one is within the ramp's.
    ramps.first_corner_keeps_up(ramp, 2 * ticks)
  }
}

// A move's only step is trimmed twice, which leaves a third of it.
proof fn only_step_keeps_up(leg: Leg, ends: Ends, interval: Int, time: Int) {
  require leg.is_possible(),
    ends.are_rounded_down(leg),
    leg.steps == 1,
    leg.has_interval(0, interval),
    time == interval - 3
  claim not takes_at_most(leg, ends, time, 3 * leg.timer_frequency)

  ticks = interval - 1
  only_step_is_short(leg, interval)
  ramps.starts_in_place(ramp_up(leg, ends))
  ramps.starts_in_place(ramp_down(leg, ends))
  if leg.energy(0) == leg.rising_energy(0) {
    ramps.first_corner_keeps_up(ramp_up(leg, ends), ticks)
    phases_add_up(
      leg,
      ends,
      Split { up: 1, level: 0, down: 0 },
      Split { up: ticks, level: 0, down: 0 },
      time,
    )
  } else if leg.energy(0) == leg.falling_energy(0) {
    // This is the case above, run backward.
    ramps.first_corner_keeps_up(ramp_down(leg, ends), ticks)
    phases_add_up(
      leg,
      ends,
      Split { up: 0, level: 0, down: 1 },
      Split { up: 0, level: 0, down: ticks },
      time,
    )
  } else {
    arithmetic.roots_keep_order(ticks * leg.cruise_speed, 3 * leg.timer_frequency)
    phases_add_up(
      leg,
      ends,
      Split { up: 0, level: 1, down: 0 },
      Split { up: 0, level: ticks, down: 0 },
      time,
    )
  }
}

proof fn only_step_is_short(leg: Leg, interval: Int) {
  require leg.is_possible(), leg.steps == 1, leg.has_interval(0, interval)
  claim interval >= 1
  claim 2 * (interval - 1) * (interval - 1) * leg.energy(0)
    <= 27 * leg.timer_frequency * leg.timer_frequency

  (frequency, ticks) = (leg.timer_frequency, interval - 1)
  if leg.is_corner(0) and leg.keeps_to(leg.energy(0), ticks) {
    legs.top_is_in_corner(leg, 0)
    energy_is_below_top(leg, 0)
    losses.length_is_at_most_two_steps(leg.stretch_up(0), leg.stretch_down(0), frequency)
    product_grows(leg.corner_length(0), leg.corner_length(0), 130 * frequency, 130 * frequency)
    mul_monotonic(leg.energy(0), leg.top_energy(), ticks * ticks)
  }
}

proof fn energy_is_below_top(leg: Leg, step: Int) {
  require leg.is_possible(), 0 <= step < leg.steps
  claim leg.energy(step) <= leg.top_energy()

  mul_monotonic(leg.energy(step), leg.rising_energy(step), leg.deceleration)
  mul_monotonic(leg.energy(step), leg.falling_energy(step), leg.acceleration)
}

proof fn two_corners_need_room(leg: Leg, step: Int) {
  require leg.is_possible(), leg.is_corner(step - 1), leg.is_corner(step)
  claim reaches_cruise(leg)
}

spec fn are_on_time(leg: Leg, ends: Ends, steps: Split, thirds: Split) -> Bool {
  steps.up >= 0
    and steps.down >= 0
    and steps.up + steps.level + steps.down == leg.steps
    and is_on_time(leg, ramp_up(leg, ends), steps.up, thirds.up, leg.is_corner(steps.up - 1))
    and is_on_time(
      leg,
      ramp_down(leg, ends),
      steps.down,
      thirds.down,
      leg.is_corner(leg.steps - steps.down),
    )
    and thirds.level * leg.cruise_speed <= 3 * steps.level * leg.timer_frequency
}

// A corner that's compared with the top speed counts as cruising.
proof fn trapezoid_keeps_up(leg: Leg, ends: Ends, steps: Split, thirds: Split, time: Int) {
  require leg.is_possible(),
    ends.are_rounded_down(leg),
    leg.steps >= 2,
    reaches_cruise(leg),
    are_on_time(leg, ends, steps, thirds)
  require time < thirds.up + thirds.level + thirds.down
  claim not takes_at_most(leg, ends, time, 3 * leg.timer_frequency)

  top_is_below_crossing(leg)
  ramps.starts_in_place(ramp_up(leg, ends))
  ramps.starts_in_place(ramp_down(leg, ends))
  is_up = ramp_up(leg, ends).covers_at_most(4 * steps.up, thirds.up)
  is_down = ramp_down(leg, ends).covers_at_most(4 * steps.down, thirds.down)
  if not is_up {
    arithmetic.roots_keep_order(thirds.up * leg.cruise_speed, 3 * leg.timer_frequency)
  }

  if not is_down {
    arithmetic.roots_keep_order(thirds.down * leg.cruise_speed, 3 * leg.timer_frequency)
  }

  trapezoid_adds_up(leg, ends, steps.moved(is_up, is_down), thirds.moved(is_up, is_down), time)
}

spec fn Split.moved(self, keeps_up: Bool, keeps_down: Bool) -> Split {
  (up, down) = (if keeps_up { @up } else { 0 }, if keeps_down { @down } else { 0 })
  Split { up, level: @up + @level + @down - up - down, down }
}

// A corner that's compared with the top speed counts as part of the other ramp.
proof fn triangle_keeps_up(leg: Leg, ends: Ends, steps: Split, thirds: Split, time: Int) {
  require leg.is_possible(),
    ends.are_rounded_down(leg),
    leg.steps >= 2,
    not reaches_cruise(leg),
    are_on_time(leg, ends, steps, thirds)
  require steps.level == 0, not (leg.is_corner(steps.up - 1) and leg.is_corner(steps.up))
  require time < thirds.up + thirds.level + thirds.down
  claim not takes_at_most(leg, ends, time, 3 * leg.timer_frequency)

  // No step cruises. Without this, each case below is slow to prove.
  prove thirds.level <= 0

  (top, both) = (leg.top_energy(), thirds.up + thirds.down)
  top_is_below_crossing(leg)
  ramps.starts_in_place(ramp_up(leg, ends))
  ramps.starts_in_place(ramp_down(leg, ends))
  if not ramp_up(leg, ends).covers_at_most(4 * steps.up, thirds.up) {
    legs.top_is_in_corner(leg, 0)
    ramps.level_step_keeps_up(ramp_down(leg, ends), steps.down, thirds.down, top, thirds.up)
    phases_add_up(
      leg,
      ends,
      Split { up: 0, level: 0, down: leg.steps },
      Split { up: 0, level: 0, down: both },
      time,
    )
  } else if not ramp_down(leg, ends).covers_at_most(4 * steps.down, thirds.down) {
    legs.top_is_in_corner(leg, steps.up)
    ramps.level_step_keeps_up(ramp_up(leg, ends), steps.up, thirds.up, top, thirds.down)
    phases_add_up(
      leg,
      ends,
      Split { up: leg.steps, level: 0, down: 0 },
      Split { up: both, level: 0, down: 0 },
      time,
    )
  } else {
    phases_add_up(leg, ends, steps, thirds, time)
  }
}

proof fn cruise_keeps_up(leg: Leg, intervals: [u32]) {
  require every interval in intervals { (interval - 1) * leg.cruise_speed <= leg.timer_frequency }
  claim (intervals.sum() - intervals.size) * leg.cruise_speed
    <= intervals.size * leg.timer_frequency
}

proof fn cruising_needs_room(leg: Leg, step: Int) {
  require leg.is_possible(), leg.cruises_at(step)
  claim reaches_cruise(leg)

  // Both ramps have reached the cruise speed within this step, so they can't overlap.
  mul_monotonic(leg.cruise_energy(), leg.falling_energy(step), leg.acceleration)
}

proof fn phases_add_up(leg: Leg, ends: Ends, steps: Split, thirds: Split, time: Int) {
  require leg.is_possible(),
    ends.are_rounded_down(leg),
    steps.up + steps.level + steps.down == leg.steps
  require steps.up >= 0, steps.down >= 0, reaches_cruise(leg) or steps.level == 0
  require ramp_up(leg, ends).covers_at_most(4 * steps.up, thirds.up)
  require ramp_down(leg, ends).covers_at_most(4 * steps.down, thirds.down)
  require thirds.level * leg.cruise_speed <= 3 * steps.level * leg.timer_frequency
  require time < thirds.up + thirds.level + thirds.down
  claim not takes_at_most(leg, ends, time, 3 * leg.timer_frequency)

  if reaches_cruise(leg) {
    trapezoid_adds_up(leg, ends, steps, thirds, time)
  } else if time >= 0 {
    triangle_adds_up(leg, ends, steps, thirds, time)
  }
}

proof fn trapezoid_adds_up(leg: Leg, ends: Ends, steps: Split, thirds: Split, time: Int) {
  require leg.is_possible(),
    ends.are_rounded_down(leg),
    reaches_cruise(leg),
    steps.up + steps.level + steps.down == leg.steps
  require ramp_up(leg, ends).covers_at_most(4 * steps.up, thirds.up)
  require ramp_down(leg, ends).covers_at_most(4 * steps.down, thirds.down)
  require thirds.level * leg.cruise_speed <= 3 * steps.level * leg.timer_frequency
  require time < thirds.up + thirds.level + thirds.down
  claim not takes_at_most(leg, ends, time, 3 * leg.timer_frequency)

  (up, down, cruise) = (leg.acceleration, leg.deceleration, leg.cruise_speed)
  (per_second, unit) = (3 * leg.timer_frequency, 3 * leg.timer_frequency * ends.scale)
  ramps.loses_at_most(ramp_up(leg, ends), steps.up, thirds.up, cruise)
  ramps.loses_at_most(ramp_down(leg, ends), steps.down, thirds.down, cruise)
  mul_monotonic(
    2 * cruise * ramp_up(leg, ends).speed_after(thirds.up, per_second),
    unit * (cruise * cruise + leg.start_squared + 2 * up * steps.up),
    down,
  )
  mul_monotonic(
    2 * cruise * ramp_down(leg, ends).speed_after(thirds.down, per_second),
    unit * (cruise * cruise + leg.end_squared + 2 * down * steps.down),
    up,
  )
  mul_monotonic(thirds.level * cruise, per_second * steps.level, up * down * ends.scale)
  mul_monotonic(time + 1, thirds.up + thirds.level + thirds.down, up * down * cruise * ends.scale)
}

proof fn triangle_adds_up(leg: Leg, ends: Ends, steps: Split, thirds: Split, time: Int) {
  require leg.is_possible(),
    ends.are_rounded_down(leg),
    not reaches_cruise(leg),
    steps.up + steps.down == leg.steps
  require ramp_up(leg, ends).covers_at_most(4 * steps.up, thirds.up)
  require ramp_down(leg, ends).covers_at_most(4 * steps.down, thirds.down)
  require 0 <= time < thirds.up + thirds.down
  claim not takes_at_most(leg, ends, time, 3 * leg.timer_frequency)

  (up, down) = (leg.acceleration, leg.deceleration)
  (per_second, unit) = (3 * leg.timer_frequency, 3 * leg.timer_frequency * ends.scale)
  up_speed = ramp_up(leg, ends).speed_after(thirds.up, per_second)
  down_speed = ramp_down(leg, ends).speed_after(thirds.down, per_second)
  mul_monotonic(up_speed * up_speed, unit * unit * (leg.start_squared + 2 * up * steps.up), down)
  mul_monotonic(
    down_speed * down_speed,
    unit * unit * (leg.end_squared + 2 * down * steps.down),
    up,
  )
  mul_monotonic(time + 1, thirds.up + thirds.down, up * down * ends.scale)
  one_peak_is_quickest(
    up,
    down,
    up_speed,
    down_speed,
    weighted_speeds(leg, ends, time, per_second),
    unit * unit * weighted_peak(leg),
  )
}

// Two ramps cover the most in a given time when they end at the same speed.
proof fn one_peak_is_quickest(
  up: Int,
  down: Int,
  up_speed: Int,
  down_speed: Int,
  speeds: Int,
  reach: Int,
) {
  require up >= 1, down >= 1, 0 <= speeds < down * up_speed + up * down_speed
  require down * up_speed * up_speed + up * down_speed * down_speed <= reach
  claim speeds * speeds < (up + down) * reach

  whole = down * up_speed + up * down_speed
  product_grows(speeds + 1, speeds + 1, whole, whole)
  mul_nonnegative(up * down, (up_speed - down_speed) * (up_speed - down_speed))
}
