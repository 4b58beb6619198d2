// Compares a whole move's time with the textbook's. The textbook's motor moves smoothly, and is
// always at one of its limits, so no motor that keeps to them can be quicker. This file is only
// here for the proofs in proved.stet.
import ./corners
import ./losses { Stretch }
import ./ramps { Ramp }
import ./stepper { Move }

// Whether the textbook's move takes at most `time / per_second` seconds.
pub spec fn takes_at_most(move: Move, time: Int, per_second: Int) -> Bool {
  (start, cruise) = (move.start_speed, move.cruise_speed)
  (up, down) = (move.acceleration, move.deceleration)

  if reaches_cruise(move) {
    // The time is (steps + (cruise - start)² / 2up + cruise² / 2down) / cruise.
    lost = down * (cruise - start) * (cruise - start) + up * cruise * cruise
    per_second * (2 * up * down * move.steps + lost) <= 2 * up * down * cruise * time
  } else {
    // The time is (peak - start) / up + peak / down, where
    // peak² = down * (start² + 2up * steps) / (up + down).
    speed = start * per_second + up * time
    time >= 0
      and per_second * per_second * (up + down) * (start * start + 2 * up * move.steps)
        <= down * speed * speed
  }
}

// (cruise² - start²) / 2up + cruise² / 2down <= steps, multiplied out.
spec fn reaches_cruise(move: Move) -> Bool {
  (start, cruise) = (move.start_speed, move.cruise_speed)
  (up, down) = (move.acceleration, move.deceleration)
  down * (cruise * cruise - start * start) + up * cruise * cruise <= 2 * up * down * move.steps
}

// These times were worked out by hand, so that a slip in `takes_at_most` can't pass unnoticed.
pub proof fn has_known_times(move: Move) {
  require move.cruise_speed == 4000, move.acceleration == 8000, move.deceleration == 16_000

  claim if move.start_speed == 0 and move.steps == 10_000 { takes(move, 2_875_000) }
  claim if move.start_speed == 2000 and move.steps == 10_000 { takes(move, 2_687_500) }
  claim if move.start_speed == 0 and move.steps == 375 { takes(move, 375_000) }
  claim if move.start_speed == 1600 and move.steps == 380 { takes(move, 250_000) }
  claim if move.start_speed == 4000 and move.steps == 500 { takes(move, 250_000) }
}

// Whether the textbook's time rounds up to this.
spec fn takes(move: Move, microseconds: Int) -> Bool {
  takes_at_most(move, microseconds, 1_000_000)
    and not takes_at_most(move, microseconds - 1, 1_000_000)
}

pub spec fn are_intervals(move: Move, intervals: [u32]) -> Bool {
  intervals.size == move.steps
    and every step, interval in intervals { move.has_interval(step, interval) }
}

spec fn ramp_up(move: Move) -> Ramp {
  Ramp { frequency: move.timer_frequency, start: move.start_speed, rate: move.acceleration }
}

spec fn ramp_down(move: Move) -> Ramp {
  Ramp { frequency: move.timer_frequency, start: 0, rate: move.deceleration }
}

// Each ramp's whole steps take at least as long as a smooth ramp's. The steps between them take as
// long as at the top speed, plus what's lost to the rest of each ramp.
pub proof fn is_no_quicker(move: Move, intervals: [u32]) {
  require move.is_possible(), are_intervals(move, intervals)
  claim takes_at_most(move, intervals.sum(), move.timer_frequency)

  if intervals.is_empty() {
    no_steps_take_no_time(move)
  } else {
    from = (move.top_energy() - move.entry_energy(0)) / (4 * move.acceleration)
    to = move.steps - move.top_energy() / (4 * move.deceleration)
    ramps_end_near_top(move, from, to)
    (rising, middle, falling) = (intervals[..from], intervals[from..to], intervals[to..].reversed())

    prove every step, interval in intervals { keeps_to_ramps(move, step, interval) } by {
      step_keeps_to_ramps(move, step, interval)
    }

    ramps.is_never_ahead(ramp_up(move), rising)
    ramps.is_never_ahead(ramp_down(move), falling)

    lost = exact_losses(move.stretch_up(from), move.stretch_down(to - 1))
    losses_are_allowed(move.stretch_up(from), move.stretch_down(to - 1))
    if from < to {
      middle_is_long_enough(move, intervals, from, to, lost)
    } else {
      ramps_meet(move, from)
    }

    times_add_up(move, from, to, Split {
      up: rising.sum(),
      level: middle.sum(),
      down: falling.sum(),
    })
  }
}

proof fn no_steps_take_no_time(move: Move) {
  require move.is_possible(), move.steps == 0
  claim takes_at_most(move, 0, move.timer_frequency)
}

spec fn keeps_to_ramps(move: Move, step: Int, interval: Int) -> Bool {
  ramp_up(move).allows_interval(step, interval)
    and ramp_down(move).allows_interval(move.steps - 1 - step, interval)
}

proof fn step_keeps_to_ramps(move: Move, step: Int, interval: Int) {
  require move.is_possible(), 0 <= step < move.steps, move.has_interval(step, interval)
  claim keeps_to_ramps(move, step, interval)

  stepper.is_bounded(move, step, interval)
  mul_monotonic(move.energy(step), move.rising_energy(step), interval * interval)
  mul_monotonic(move.energy(step), move.falling_energy(step), interval * interval)
}

proof fn top_is_below_crossing(move: Move) {
  require move.is_possible(), move.steps >= 1
  claim max(2, move.entry_energy(0)) <= move.top_energy() <= move.cruise_energy()
  claim move.top_energy() * (move.acceleration + move.deceleration) <= move.crossing()
  claim reaches_cruise(move) == (move.top_energy() == move.cruise_energy())
  claim reaches_cruise(move)
    or (move.top_energy() + 1) * (move.acceleration + move.deceleration) > move.crossing()
}

// Whether the steps before `from` and from `to` on are all the whole steps of the two ramps.
spec fn is_middle(move: Move, from: Int, to: Int) -> Bool {
  0 <= from <= to <= move.steps
    and move.entry_energy(from) <= move.top_energy() < move.entry_energy(from + 1)
    and move.exit_energy(to - 1) <= move.top_energy() < move.exit_energy(to - 2)
}

proof fn ramps_end_near_top(move: Move, from: Int, to: Int) {
  require move.is_possible(), move.steps >= 1
  require from == (move.top_energy() - move.entry_energy(0)) / (4 * move.acceleration)
  require to == move.steps - move.top_energy() / (4 * move.deceleration)
  claim is_middle(move, from, to) and move.top_energy() >= 2

  (up, down) = (move.acceleration, move.deceleration)
  top_is_below_crossing(move)
  mul_monotonic(move.entry_energy(from), move.top_energy(), down)
  mul_monotonic(move.exit_energy(to - 1), move.top_energy(), up)
}

proof fn ramps_meet(move: Move, at: Int) {
  require move.is_possible(), move.steps >= 1, is_middle(move, at, at)
  claim move.entry_energy(at) == move.top_energy() and move.exit_energy(at - 1) == move.top_energy()

  (entry, exit) = (move.entry_energy(at), move.exit_energy(at - 1))
  prove move.crossing() == move.deceleration * entry + move.acceleration * exit
}

// The steps that are lost to the rest of each ramp, times `scale`.
spec data Lost { up: Int, down: Int, scale: Int }

spec fn exact_losses(up: Stretch, down: Stretch) -> Lost {
  (up_divisor, down_divisor) =
    (up.rate * (up.top + 3 * up.energy), down.rate * (down.top + 3 * down.energy))
  Lost {
    up: up.gap() * up.gap() * down_divisor,
    down: down.gap() * down.gap() * up_divisor,
    scale: 4 * up_divisor * down_divisor,
  }
}

spec fn Lost.is_allowed(self, up: Stretch, down: Stretch) -> Bool {
  @scale >= 1 and up.allows(@up, @scale) and down.allows(@down, @scale)
}

proof fn losses_are_allowed(up: Stretch, down: Stretch) {
  require up.is_valid(), down.is_valid()
  claim exact_losses(up, down).is_allowed(up, down)
}

spec fn Lost.is_covered(self, top: Int, frequency: Int, steps: Int, ticks: Int) -> Bool {
  losses.travels(top, @scale * ticks, frequency * (@scale * steps + @up + @down))
}

proof fn middle_is_long_enough(move: Move, intervals: [u32], from: Int, to: Int, lost: Lost) {
  require move.is_possible(), are_intervals(move, intervals), 0 <= from < to <= move.steps
  require move.top_energy() < min(move.entry_energy(from + 1), move.exit_energy(to - 2))
  require lost.is_allowed(move.stretch_up(from), move.stretch_down(to - 1))
  claim lost.is_covered(
    move.top_energy(),
    move.timer_frequency,
    to - from,
    intervals[from..to].sum(),
  )
  decreases to - from

  last = to - 1
  if last == from {
    step_is_long_enough(move, last, intervals[last], lost)
  } else {
    (before, after) = (Lost { ..lost, down: 0 }, Lost { ..lost, up: 0 })
    middle_is_long_enough(move, intervals, from, last, before)
    step_is_long_enough(move, last, intervals[last], after)
    losses.travels_add(
      move.top_energy(),
      lost.scale * intervals[from..last].sum(),
      move.timer_frequency * (lost.scale * (last - from) + lost.up),
      lost.scale * intervals[last],
      move.timer_frequency * (lost.scale + lost.down),
    )
  }
}

proof fn step_is_long_enough(move: Move, step: Int, interval: Int, lost: Lost) {
  require move.is_possible(), 0 <= step < move.steps, move.has_interval(step, interval)
  require move.top_energy() < min(move.entry_energy(step + 1), move.exit_energy(step - 1))
  require lost.is_allowed(move.stretch_up(step), move.stretch_down(step))
  claim lost.is_covered(move.top_energy(), move.timer_frequency, 1, interval)

  (up, down, top) = (move.stretch_up(step), move.stretch_down(step), move.top_energy())
  (frequency, whole) = (move.timer_frequency, lost.scale + lost.up + lost.down)
  middle_step_is_at_top(move, step)
  losses.length_is_enough(up, frequency, lost.up, lost.scale)
  losses.length_is_enough(down, frequency, lost.down, lost.scale)
  if not move.is_corner(step) {
    prove lost.up == 0 and lost.down == 0
    speed_is_low_enough(frequency, top, top, interval, whole, lost.scale)
  } else if move.keeps_to(move.slow_end_energy(step), interval) {
    stepper.top_is_in_corner(move, step)
    losses.slow_end_is_enough(up, down, lost.up, lost.down, lost.scale)
    speed_is_low_enough(frequency, top, move.slow_end_energy(step), interval, whole, lost.scale)
  } else {
    losses.covering_is_enough(
      top,
      interval,
      move.corner_length(step),
      lost.scale,
      frequency * whole,
    )
  }
}

proof fn speed_is_low_enough(
  frequency: Int,
  top: Int,
  energy: Int,
  ticks: Int,
  whole: Int,
  scale: Int,
) {
  require frequency >= 1, ticks >= 0, whole >= 0, scale >= 0
  require 2 * frequency * frequency <= ticks * ticks * energy,
    whole * whole * energy <= scale * scale * top
  claim losses.travels(top, scale * ticks, frequency * whole)

  mul_monotonic(2 * frequency * frequency, ticks * ticks * energy, whole * whole)
}

proof fn middle_step_is_at_top(move: Move, step: Int) {
  require move.is_possible(), 0 <= step < move.steps
  require move.top_energy() < min(move.entry_energy(step + 1), move.exit_energy(step - 1))
  claim move.stretch_up(step).is_valid() and move.stretch_down(step).is_valid()
  claim move.is_corner(step)
    or (move.cruises_at(step) and move.top_energy() == move.cruise_energy())

  (up, down) = (move.acceleration, move.deceleration)
  (entry, exit) = (move.entry_energy(step), move.exit_energy(step))
  reached = max(min(entry + 4 * up, exit), min(entry, exit + 4 * down))
  prove move.crossing() == down * (entry + 4 * up) + up * exit
  prove reached * (up + down) <= move.crossing()
  prove move.top_energy() >= min(reached, move.cruise_energy())
}

// A number for each phase.
spec data Split { up: Int, level: Int, down: Int }

proof fn times_add_up(move: Move, from: Int, to: Int, ticks: Split) {
  require move.is_possible(), move.steps >= 1, is_middle(move, from, to)
  require ticks.up >= 0, ticks.level >= 0, ticks.down >= 0
  require ramp_up(move).covers(from, ticks.up), ramp_down(move).covers(move.steps - to, ticks.down)
  require exact_losses(move.stretch_up(from), move.stretch_down(to - 1))
    .is_covered(move.top_energy(), move.timer_frequency, to - from, ticks.level)
  claim takes_at_most(move, ticks.up + ticks.level + ticks.down, move.timer_frequency)

  (up, down) = (move.stretch_up(from), move.stretch_down(to - 1))
  (up_speed, down_speed) =
    (ramp_up(move).speed_after(ticks.up), ramp_down(move).speed_after(ticks.down))
  total = ticks.up + ticks.level + ticks.down
  top_is_below_crossing(move)
  losses_cancel(up, down, move.timer_frequency, to - from, ticks.level, up_speed, down_speed)
  prove down.rate * up.energy + up.rate * down.energy + 4 * up.rate * down.rate * (to - from)
    == move.crossing()
  prove down.rate * up_speed + up.rate * down_speed + up.rate * down.rate * ticks.level
    == move.deceleration * ramp_up(move).speed_after(total)
  leveling_off_is_no_quicker(move, total)
}

// What a corner is given for a ramp makes up for that ramp's stopping short of the top speed.
proof fn losses_cancel(
  up: Stretch,
  down: Stretch,
  frequency: Int,
  steps: Int,
  ticks: Int,
  up_speed: Int,
  down_speed: Int,
) {
  require up.is_valid(), down.is_valid(), up.top == down.top, frequency >= 1
  require up.energy <= up.top, down.energy <= up.top, up_speed >= 0, down_speed >= 0
  require frequency * frequency * up.energy <= 2 * up_speed * up_speed
  require frequency * frequency * down.energy <= 2 * down_speed * down_speed
  require exact_losses(up, down).is_covered(up.top, frequency, steps, ticks)
  claim losses.travels(
    up.top,
    4 * (down.rate * up_speed + up.rate * down_speed + up.rate * down.rate * ticks),
    frequency * (
      down.rate * (up.top + up.energy) + up.rate * (up.top + down.energy)
        + 4 * up.rate * down.rate * steps
    ),
  )

  (top, lost) = (up.top, exact_losses(up, down))
  (up_weight, down_weight) = (top + 3 * up.energy, top + 3 * down.energy)
  (up_time, down_time) = (2 * up_weight * up_speed, 2 * down_weight * down_speed)
  up_distance = frequency * up.energy * (3 * top + up.energy)
  down_distance = frequency * down.energy * (3 * top + down.energy)
  losses.estimate_is_safe(top, up.energy, frequency, up_speed)
  losses.estimate_is_safe(top, down.energy, frequency, down_speed)

  // The three parts are put over one denominator, and added.
  (up_factor, down_factor) = (2 * down.rate * down_weight, 2 * up.rate * up_weight)
  losses.travels_scale(top, up_time, up_distance, up_factor)
  losses.travels_scale(top, down_time, down_distance, down_factor)
  losses.travels_add(
    top,
    up_factor * up_time,
    up_factor * up_distance,
    down_factor * down_time,
    down_factor * down_distance,
  )
  ramp_time = up_factor * up_time + down_factor * down_time
  ramp_distance = up_factor * up_distance + down_factor * down_distance
  middle_distance = frequency * (lost.scale * steps + lost.up + lost.down)
  losses.travels_add(top, ramp_time, ramp_distance, lost.scale * ticks, middle_distance)

  time = 4 * (down.rate * up_speed + up.rate * down_speed + up.rate * down.rate * ticks)
  distance = frequency * (
    down.rate * (top + up.energy) + up.rate * (top + down.energy) + 4 * up.rate * down.rate * steps
  )
  prove ramp_time + lost.scale * ticks == up_weight * down_weight * time
  prove ramp_distance + middle_distance == up_weight * down_weight * distance
  losses.travels_cancel(top, time, distance, up_weight * down_weight)
}

// A smooth motor that levels off at the top speed is no quicker than the textbook's.
proof fn leveling_off_is_no_quicker(move: Move, ticks: Int) {
  require move.is_possible(), move.steps >= 1, ticks >= 0
  require losses.travels(
    move.top_energy(),
    4 * move.deceleration * ramp_up(move).speed_after(ticks),
    move.timer_frequency
      * ((move.acceleration + move.deceleration) * move.top_energy() + move.crossing()),
  )
  claim takes_at_most(move, ticks, move.timer_frequency)

  (top, frequency, down) = (move.top_energy(), move.timer_frequency, move.deceleration)
  (rates, speed) = (move.acceleration + down, ramp_up(move).speed_after(ticks))
  distance = frequency * (rates * top + move.crossing())
  top_is_below_crossing(move)
  if reaches_cruise(move) {
    losses.roots_keep_order(distance, 4 * move.cruise_speed * down * speed)
  } else {
    ramps.square_is_nonnegative(frequency * (rates * top - move.crossing()))
    ramps.cancel(
      frequency * frequency * rates * move.crossing(),
      2 * down * down * speed * speed,
      top,
    )
    ramps.cancel(
      frequency * frequency * rates * move.entry_energy(move.steps),
      2 * down * speed * speed,
      down,
    )
  }
}

// Each phase is compared with a smooth motor's over the same steps.
pub proof fn is_not_much_slower(move: Move, intervals: [u32], cruise_from: Int, brake_from: Int) {
  require move.is_possible(), are_intervals(move, intervals), intervals.size >= 1
  require move.has_phases(cruise_from, brake_from)
  claim not takes_at_most(
    move,
    3 * (intervals.sum() - move.steps) - intervals[0] - intervals[move.steps - 1],
    3 * move.timer_frequency,
  )

  time = 3 * (intervals.sum() - move.steps) - intervals[0] - intervals[move.steps - 1]
  if move.steps == 1 {
    only_step_keeps_up(move, intervals[0], time)
  } else {
    (rising, falling) = (intervals[..cruise_from], intervals[brake_from..].reversed())
    cruising = intervals[cruise_from..brake_from]
    rising_keeps_up(move, intervals, cruise_from, brake_from)
    falling_keeps_up(move, intervals, cruise_from, brake_from)

    prove every step, interval in cruising {
      (interval - 1) * move.cruise_speed <= move.timer_frequency
    } by {
      follows_cruise(move, cruise_from + step, interval)
    }

    cruise_keeps_up(move, cruising)
    if not cruising.is_empty() { cruising_needs_room(move, cruise_from) }
    if cruise_from == brake_from
        and move.is_corner(cruise_from - 1)
        and move.is_corner(brake_from) {
      two_corners_need_room(move, brake_from)
    }

    steps = Split { up: rising.size, level: cruising.size, down: falling.size }
    thirds = Split {
      up: ramps.trimmed_time(rising),
      level: 3 * (cruising.sum() - cruising.size),
      down: ramps.trimmed_time(falling),
    }

    prove not move.accelerates_at(move.steps - 1) and not move.cruises_at(move.steps - 1)
    if reaches_cruise(move) {
      trapezoid_keeps_up(move, steps, thirds, time)
    } else {
      triangle_keeps_up(move, steps, thirds, time)
    }
  }
}

// What's known of a ramp's trimmed time. One without a corner is a quarter of a step ahead of a
// smooth ramp, and one that's only a corner may be compared with the top speed instead.
spec fn is_on_time(move: Move, ramp: Ramp, steps: Int, thirds: Int, has_corner: Bool) -> Bool {
  if steps == 0 or not has_corner {
    ramp.covers_at_most(max(4 * steps - 1, 0), thirds)
  } else {
    ramp.covers_at_most(4 * steps, thirds)
      or (steps == 1 and thirds >= 0 and ramp.is_level(move.top_energy(), thirds))
  }
}

proof fn rising_keeps_up(move: Move, intervals: [u32], cruise_from: Int, brake_from: Int) {
  require move.is_possible(), are_intervals(move, intervals), intervals.size >= 2
  require move.has_phases(cruise_from, brake_from)
  claim is_on_time(
    move,
    ramp_up(move),
    cruise_from,
    ramps.trimmed_time(intervals[..cruise_from]),
    move.is_corner(cruise_from - 1),
  )

  (rising, last) = (intervals[..cruise_from], cruise_from - 1)
  prove every step, interval in rising {
    if step < last or not move.is_corner(last) { ramp_up(move).is_followed(step, interval) }
  } by {
    prove move.accelerates_at(step) and (step == last or move.accelerates_at(step + 1))
  }

  if cruise_from == 0 or not move.is_corner(last) {
    ramps.keeps_up(ramp_up(move), rising)
  } else if last == 0 {
    first_corner_keeps_up(move, rising[0])
  } else {
    follows_its_ramp(move, last, rising[last])
    ramps.corner_keeps_up(ramp_up(move), rising)
  }
}

proof fn falling_keeps_up(move: Move, intervals: [u32], cruise_from: Int, brake_from: Int) {
  require move.is_possible(), are_intervals(move, intervals), intervals.size >= 2
  require move.has_phases(cruise_from, brake_from)
  claim is_on_time(
    move,
    ramp_down(move),
    move.steps - brake_from,
    ramps.trimmed_time(intervals[brake_from..].reversed()),
    move.is_corner(brake_from),
  )

  (falling, last) = (intervals[brake_from..].reversed(), move.steps - 1 - brake_from)
  prove every step, interval in falling {
    if step < last or not move.is_corner(brake_from) { ramp_down(move).is_followed(step, interval) }
  } by {
    prove move.decelerates_at(move.steps - 1 - step)
      and (step == last or move.decelerates_at(move.steps - 2 - step))
    follows_its_ramp(move, move.steps - 1 - step, interval)
  }

  if falling.is_empty() or not move.is_corner(brake_from) {
    ramps.keeps_up(ramp_down(move), falling)
  } else if last == 0 {
    last_corner_keeps_up(move, falling[0])
  } else {
    follows_its_ramp(move, brake_from, falling[last])
    ramps.corner_keeps_up(ramp_down(move), falling)
  }
}

proof fn follows_its_ramp(move: Move, step: Int, interval: Int) {
  require move.is_possible(), 0 <= step < move.steps, move.has_interval(step, interval)
  claim if move.accelerates_at(step) {
    if move.is_corner(step) {
      ramp_up(move).is_nearly_followed(step, interval)
    } else {
      ramp_up(move).is_followed(step, interval)
    }
  }

  claim if move.decelerates_at(step) {
    if move.is_corner(step) {
      ramp_down(move).is_nearly_followed(move.steps - 1 - step, interval)
    } else {
      ramp_down(move).is_followed(move.steps - 1 - step, interval)
    }
  }

  stepper.is_bounded(move, step, interval)
}

proof fn first_corner_keeps_up(move: Move, interval: Int) {
  require move.is_possible(), move.steps >= 2, move.is_corner(0), move.accelerates_at(0)
  require move.has_interval(0, interval)
  claim is_on_time(move, ramp_up(move), 1, 2 * (interval - 1), true)

  stepper.top_is_in_corner(move, 0)
  mul_monotonic(1, move.steps - 1, move.deceleration)
  end_keeps_up(
    ramp_up(move),
    move.stretch_up(0),
    move.stretch_down(0),
    move.energy(0),
    interval - 1,
  )
}

proof fn last_corner_keeps_up(move: Move, interval: Int) {
  require move.is_possible(), move.steps >= 2, move.is_corner(move.steps - 1)
  require move.has_interval(move.steps - 1, interval)
  claim is_on_time(move, ramp_down(move), 1, 2 * (interval - 1), true)

  last = move.steps - 1
  stepper.top_is_in_corner(move, last)
  mul_monotonic(1, last, move.acceleration)
  end_keeps_up(
    ramp_down(move),
    move.stretch_down(last),
    move.stretch_up(last),
    move.energy(last),
    interval - 1,
  )
}

// `ticks` are too few for a corner at one end of the move, whose ramp is the `near` one.
proof fn end_keeps_up(ramp: Ramp, near: Stretch, far: Stretch, energy: Int, ticks: Int) {
  require ramp.is_valid(), ticks >= 0, losses.share_a_step(near, far)
  require near.energy + near.rate == ramp.energy(0), near.energy <= near.top
  require far.energy >= 4 * far.rate, far.top <= far.energy + 4 * far.rate
  require energy >= min(min(ramp.energy(0), far.energy), near.top)
  require ticks * ticks * energy < 2 * ramp.frequency * ramp.frequency
    or not corners.covers(
      ticks,
      near.top,
      64 * ramp.frequency + near.length(ramp.frequency) + far.length(ramp.frequency),
    )
  claim ramp.covers_at_most(4, 2 * ticks) or ramp.is_level(near.top, 2 * ticks)

  frequency = ramp.frequency
  length = 64 * frequency + near.length(frequency) + far.length(frequency)
  losses.length_is_at_most_two_steps(near, far, frequency)
  if ticks * ticks * energy < 2 * frequency * frequency {
    if energy >= ramp.energy(0) {
      ramps.first_corner_keeps_up(ramp, 2 * ticks)
    } else {
      mul_monotonic(near.top, 2 * energy, ticks * ticks)
    }
  } else if length > 96 * frequency {
    losses.long_end_is_mostly_ramp(near, far, frequency, length)
    mul_monotonic(2048 * ticks * ticks * near.top, length * length, ramp.energy(0))
    ramps.cancel(8 * ticks * ticks * ramp.energy(0), 27 * frequency * frequency, near.top)

    // A shorter corner is within the allowance at the top speed, and this one is within the ramp's.
    ramps.first_corner_keeps_up(ramp, 2 * ticks)
  }
}

// A move's only step is trimmed twice, which leaves a third of it.
proof fn only_step_keeps_up(move: Move, interval: Int, time: Int) {
  require move.is_possible(), move.steps == 1, move.has_interval(0, interval), time == interval - 3
  claim not takes_at_most(move, time, 3 * move.timer_frequency)

  ticks = interval - 1
  only_step_is_short(move, interval)
  if move.energy(0) == move.rising_energy(0) {
    ramps.first_corner_keeps_up(ramp_up(move), ticks)
    phases_add_up(
      move,
      Split { up: 1, level: 0, down: 0 },
      Split { up: ticks, level: 0, down: 0 },
      time,
    )
  } else if move.energy(0) == move.falling_energy(0) {
    // This is the case above, run backward.
    ramps.first_corner_keeps_up(ramp_down(move), ticks)
    phases_add_up(
      move,
      Split { up: 0, level: 0, down: 1 },
      Split { up: 0, level: 0, down: ticks },
      time,
    )
  } else {
    energy_is_below_top(move, 0)
    top_is_below_crossing(move)
    losses.roots_keep_order(ticks * move.cruise_speed, 3 * move.timer_frequency)
    phases_add_up(
      move,
      Split { up: 0, level: 1, down: 0 },
      Split { up: 0, level: ticks, down: 0 },
      time,
    )
  }
}

proof fn only_step_is_short(move: Move, interval: Int) {
  require move.is_possible(), move.steps == 1, move.has_interval(0, interval)
  claim interval >= 1
  claim 2 * (interval - 1) * (interval - 1) * move.energy(0)
    <= 27 * move.timer_frequency * move.timer_frequency

  (frequency, ticks) = (move.timer_frequency, interval - 1)
  if move.is_corner(0) and move.keeps_to(move.energy(0), ticks) {
    stepper.top_is_in_corner(move, 0)
    energy_is_below_top(move, 0)
    losses.length_is_at_most_two_steps(move.stretch_up(0), move.stretch_down(0), frequency)
    product_grows(move.corner_length(0), move.corner_length(0), 130 * frequency, 130 * frequency)
    mul_monotonic(move.energy(0), move.top_energy(), ticks * ticks)
  }
}

proof fn energy_is_below_top(move: Move, step: Int) {
  require move.is_possible(), 0 <= step < move.steps
  claim move.energy(step) <= move.top_energy()

  mul_monotonic(move.energy(step), move.rising_energy(step), move.deceleration)
  mul_monotonic(move.energy(step), move.falling_energy(step), move.acceleration)
}

proof fn two_corners_need_room(move: Move, step: Int) {
  require move.is_possible(), move.is_corner(step - 1), move.is_corner(step)
  claim reaches_cruise(move)

  mul_monotonic(move.cruise_energy(), move.entry_energy(step), move.deceleration)
}

spec fn are_on_time(move: Move, steps: Split, thirds: Split) -> Bool {
  steps.up >= 0
    and steps.down >= 1
    and steps.up + steps.level + steps.down == move.steps
    and is_on_time(move, ramp_up(move), steps.up, thirds.up, move.is_corner(steps.up - 1))
    and is_on_time(
      move,
      ramp_down(move),
      steps.down,
      thirds.down,
      move.is_corner(move.steps - steps.down),
    )
    and thirds.level * move.cruise_speed <= 3 * steps.level * move.timer_frequency
}

// A corner that's compared with the top speed counts as cruising.
proof fn trapezoid_keeps_up(move: Move, steps: Split, thirds: Split, time: Int) {
  require move.is_possible(),
    move.steps >= 2,
    reaches_cruise(move),
    are_on_time(move, steps, thirds)
  require time < thirds.up + thirds.level + thirds.down
  claim not takes_at_most(move, time, 3 * move.timer_frequency)

  top_is_below_crossing(move)
  is_up = ramp_up(move).covers_at_most(4 * steps.up, thirds.up)
  is_down = ramp_down(move).covers_at_most(4 * steps.down, thirds.down)
  if not is_up {
    losses.roots_keep_order(thirds.up * move.cruise_speed, 3 * move.timer_frequency)
  }

  if not is_down {
    losses.roots_keep_order(thirds.down * move.cruise_speed, 3 * move.timer_frequency)
  }

  trapezoid_adds_up(move, steps.moved(is_up, is_down), thirds.moved(is_up, is_down), time)
}

spec fn Split.moved(self, keeps_up: Bool, keeps_down: Bool) -> Split {
  (up, down) = (if keeps_up { @up } else { 0 }, if keeps_down { @down } else { 0 })
  Split { up, level: @up + @level + @down - up - down, down }
}

// A corner that's compared with the top speed counts as part of the other ramp.
proof fn triangle_keeps_up(move: Move, steps: Split, thirds: Split, time: Int) {
  require move.is_possible(),
    move.steps >= 2,
    not reaches_cruise(move),
    are_on_time(move, steps, thirds)
  require steps.level == 0, not (move.is_corner(steps.up - 1) and move.is_corner(steps.up))
  require time < thirds.up + thirds.level + thirds.down
  claim not takes_at_most(move, time, 3 * move.timer_frequency)

  (top, both) = (move.top_energy(), thirds.up + thirds.down)
  top_is_below_crossing(move)
  if not ramp_up(move).covers_at_most(4 * steps.up, thirds.up) {
    stepper.top_is_in_corner(move, 0)
    ramps.level_step_keeps_up(ramp_down(move), steps.down, thirds.down, top, thirds.up)
    phases_add_up(
      move,
      Split { up: 0, level: 0, down: move.steps },
      Split { up: 0, level: 0, down: both },
      time,
    )
  } else if not ramp_down(move).covers_at_most(4 * steps.down, thirds.down) {
    stepper.top_is_in_corner(move, steps.up)
    ramps.level_step_keeps_up(ramp_up(move), steps.up, thirds.up, top, thirds.down)
    phases_add_up(
      move,
      Split { up: move.steps, level: 0, down: 0 },
      Split { up: both, level: 0, down: 0 },
      time,
    )
  } else {
    phases_add_up(move, steps, thirds, time)
  }
}

proof fn follows_cruise(move: Move, step: Int, interval: Int) {
  require move.is_possible(), move.has_interval(step, interval), move.cruises_at(step)
  claim (interval - 1) * move.cruise_speed <= move.timer_frequency
}

proof fn cruise_keeps_up(move: Move, intervals: [u32]) {
  require every interval in intervals { (interval - 1) * move.cruise_speed <= move.timer_frequency }
  claim (intervals.sum() - intervals.size) * move.cruise_speed
    <= intervals.size * move.timer_frequency
}

proof fn cruising_needs_room(move: Move, step: Int) {
  require move.is_possible(), move.cruises_at(step)
  claim reaches_cruise(move)

  mul_monotonic(move.cruise_energy(), move.rising_energy(step), move.deceleration)

  // Both ramps have reached the cruise speed within this step, so they can't overlap.
  mul_monotonic(move.cruise_energy(), move.falling_energy(step), move.acceleration)
}

proof fn phases_add_up(move: Move, steps: Split, thirds: Split, time: Int) {
  require move.is_possible(), steps.up + steps.level + steps.down == move.steps
  require steps.up >= 0, steps.down >= 0, reaches_cruise(move) or steps.level == 0
  require ramp_up(move).covers_at_most(4 * steps.up, thirds.up)
  require ramp_down(move).covers_at_most(4 * steps.down, thirds.down)
  require thirds.level * move.cruise_speed <= 3 * steps.level * move.timer_frequency
  require time < thirds.up + thirds.level + thirds.down
  claim not takes_at_most(move, time, 3 * move.timer_frequency)

  if reaches_cruise(move) {
    trapezoid_adds_up(move, steps, thirds, time)
  } else if time >= 0 {
    triangle_adds_up(move, steps, thirds, time)
  }
}

proof fn trapezoid_adds_up(move: Move, steps: Split, thirds: Split, time: Int) {
  require move.is_possible(),
    reaches_cruise(move),
    steps.up + steps.level + steps.down == move.steps
  require ramp_up(move).covers_at_most(4 * steps.up, thirds.up)
  require ramp_down(move).covers_at_most(4 * steps.down, thirds.down)
  require thirds.level * move.cruise_speed <= 3 * steps.level * move.timer_frequency
  require time < thirds.up + thirds.level + thirds.down
  claim not takes_at_most(move, time, 3 * move.timer_frequency)

  (up, down, cruise) = (move.acceleration, move.deceleration, move.cruise_speed)
  (gain, per_second) = (cruise - move.start_speed, 3 * move.timer_frequency)
  ramps.loses_at_most(ramp_up(move), steps.up, thirds.up, cruise)
  ramps.loses_at_most(ramp_down(move), steps.down, thirds.down, cruise)
  mul_monotonic(2 * up * cruise * thirds.up, per_second * (gain * gain + 2 * up * steps.up), down)
  mul_monotonic(
    2 * down * cruise * thirds.down,
    per_second * (cruise * cruise + 2 * down * steps.down),
    up,
  )
  mul_monotonic(thirds.level * cruise, per_second * steps.level, up * down)
  mul_monotonic(time + 1, thirds.up + thirds.level + thirds.down, up * down * cruise)
}

proof fn triangle_adds_up(move: Move, steps: Split, thirds: Split, time: Int) {
  require move.is_possible(), not reaches_cruise(move), steps.up + steps.down == move.steps
  require ramp_up(move).covers_at_most(4 * steps.up, thirds.up)
  require ramp_down(move).covers_at_most(4 * steps.down, thirds.down)
  require 0 <= time < thirds.up + thirds.down
  claim not takes_at_most(move, time, 3 * move.timer_frequency)

  (up, down) = (move.acceleration, move.deceleration)
  (start, per_second) = (move.start_speed, 3 * move.timer_frequency)
  peak = start * per_second + up * thirds.up
  reach = per_second * per_second * (start * start + 2 * up * move.steps)
  ramps.cancel(down * thirds.down * thirds.down, 2 * per_second * per_second * steps.down, down)
  one_peak_is_quickest(up, down, peak, thirds.down, start * per_second + up * time, reach)
}

// Two ramps cover the most in a given time when they end at the same speed.
proof fn one_peak_is_quickest(up: Int, down: Int, peak: Int, braking: Int, speed: Int, reach: Int) {
  require up >= 1, down >= 1, 0 <= speed < peak + up * braking
  require peak * peak + up * down * braking * braking <= reach
  claim down * speed * speed < (up + down) * reach

  whole = peak + up * braking
  product_grows(speed + 1, speed + 1, whole, whole)
  mul_nonnegative(up, (peak - down * braking) * (peak - down * braking))
}
