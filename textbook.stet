// Compares a whole move's time with the textbook's. The textbook's motor moves smoothly, and is
// always at one of its limits, so no motor that keeps to them can be quicker. This file is only
// here for the proofs in proved.stet.
import ./ramps { Ramp, Speed }
import ./stepper { Move }

// Whether the textbook's move takes at most `time / per_second` seconds.
pub spec fn takes_at_most(move: Move, time: Int, per_second: Int) -> Bool {
  (start, cruise) = (move.start_speed, move.cruise_speed)
  (up, down) = (move.acceleration, move.deceleration)

  if reaches_cruise(move) {
    // The time is (steps + (cruise - start)² / 2up + cruise² / 2down) / cruise.
    lost = down * (cruise - start) * (cruise - start) + up * cruise * cruise
    per_second * (2 * up * down * move.steps + lost) <= 2 * up * down * cruise * time
  } else {
    // The time is (peak - start) / up + peak / down, where
    // peak² = down * (start² + 2up * steps) / (up + down).
    speed = start * per_second + up * time
    time >= 0
      and per_second * per_second * (up + down) * (start * start + 2 * up * move.steps)
        <= down * speed * speed
  }
}

// (cruise² - start²) / 2up + cruise² / 2down <= steps, multiplied out.
spec fn reaches_cruise(move: Move) -> Bool {
  (start, cruise) = (move.start_speed, move.cruise_speed)
  (up, down) = (move.acceleration, move.deceleration)
  down * (cruise * cruise - start * start) + up * cruise * cruise <= 2 * up * down * move.steps
}

// These times were worked out by hand, so that a slip in `takes_at_most` can't pass unnoticed.
pub proof fn has_known_times(move: Move) {
  require move.cruise_speed == 4000, move.acceleration == 8000, move.deceleration == 16_000

  claim if move.start_speed == 0 and move.steps == 10_000 { takes(move, 2_875_000) }
  claim if move.start_speed == 2000 and move.steps == 10_000 { takes(move, 2_687_500) }
  claim if move.start_speed == 0 and move.steps == 375 { takes(move, 375_000) }
  claim if move.start_speed == 1600 and move.steps == 380 { takes(move, 250_000) }
  claim if move.start_speed == 4000 and move.steps == 500 { takes(move, 250_000) }
}

// Whether the textbook's time rounds up to this.
spec fn takes(move: Move, microseconds: Int) -> Bool {
  takes_at_most(move, microseconds, 1_000_000)
    and not takes_at_most(move, microseconds - 1, 1_000_000)
}

pub spec fn are_intervals(move: Move, intervals: [u32]) -> Bool {
  intervals.size == move.steps
    and every step, interval in intervals { move.has_interval(step, interval) }
}

spec fn ramp_up(move: Move) -> Ramp {
  Ramp { frequency: move.timer_frequency, start: move.start_speed, rate: move.acceleration }
}

spec fn ramp_down(move: Move) -> Ramp {
  Ramp { frequency: move.timer_frequency, start: 0, rate: move.deceleration }
}

// A smooth motor that levels off at the speed of the move's fastest step is no quicker than the
// textbook's. The move gets at most a quarter of a step ahead of that motor on each ramp.
pub proof fn is_not_much_quicker(move: Move, intervals: [u32], fastest: Int) {
  require move.is_possible(), are_intervals(move, intervals), 0 <= fastest < intervals.size
  require every interval in intervals { intervals[fastest] <= interval }
  require intervals[fastest] * move.cruise_speed >= move.timer_frequency
  claim takes_at_most(move, 2 * intervals.sum() + intervals[fastest], 2 * move.timer_frequency)

  // Rounding can leave every step slower than the start speed, and then there's no ramp up.
  shortest = intervals[fastest]
  top = Speed { steps: max(move.timer_frequency, move.start_speed * shortest), seconds: shortest }
  split = if top.steps == move.timer_frequency { fastest } else { 0 }
  (rising, falling) = (intervals[..split], intervals[split..].reversed())

  prove every step, interval in intervals { keeps_to_ramps(move, step, interval) } by {
    step_keeps_to_ramps(move, step, interval)
  }

  reaches_top(move, fastest, top, split)
  ramps.loses_enough(ramp_up(move), top, rising)
  ramps.loses_enough(ramp_down(move), top, falling)
  losses_add_up(move, top, split, rising.sum(), falling.sum())
}

spec fn keeps_to_ramps(move: Move, step: Int, interval: Int) -> Bool {
  ramp_up(move).allows_interval(step, interval)
    and ramp_down(move).allows_interval(move.steps - 1 - step, interval)
}

proof fn step_keeps_to_ramps(move: Move, step: Int, interval: Int) {
  require move.has_interval(step, interval)
  claim keeps_to_ramps(move, step, interval)
}

proof fn reaches_top(move: Move, fastest: Int, top: Speed, split: Int) {
  require move.is_possible(), keeps_to_ramps(move, fastest, top.seconds)
  require (top.steps == move.timer_frequency and split == fastest)
    or (top.steps == move.start_speed * top.seconds and split == 0)
  claim ramp_up(move).allows(split, top) and ramp_down(move).allows(move.steps - split, top)

  scale = top.seconds * top.seconds
  mul_nonnegative(move.acceleration, scale)
}

proof fn losses_add_up(move: Move, top: Speed, split: Int, up_ticks: Int, down_ticks: Int) {
  require move.is_possible(), top.seconds >= 1, up_ticks >= 0, down_ticks >= 0
  require move.timer_frequency <= top.steps <= move.cruise_speed * top.seconds
  require ramp_up(move).has_lost(top, split, up_ticks)
  require ramp_down(move).has_lost(top, move.steps - split, down_ticks)
  claim takes_at_most(move, 2 * (up_ticks + down_ticks) + top.seconds, 2 * move.timer_frequency)

  (frequency, up, down) = (move.timer_frequency, move.acceleration, move.deceleration)
  gain = top.steps - move.start_speed * top.seconds
  up_lag = 4 * top.steps * up_ticks - frequency * top.seconds * (4 * split - 1)
  down_lag = 4 * top.steps * down_ticks - frequency * top.seconds * (4 * (move.steps - split) - 1)
  mul_monotonic(2 * frequency * gain * gain, up * top.seconds * up_lag, down)
  mul_monotonic(2 * frequency * top.steps * top.steps, down * top.seconds * down_lag, up)
  mul_monotonic(frequency, top.steps, up * down * top.seconds * top.seconds)
  leveling_off_is_no_quicker(move, top, 2 * (up_ticks + down_ticks) + top.seconds, 2 * frequency)
}

// A smooth motor that levels off at speed v has time to finish if
// `square * v² + constant <= 2 * linear * v`.
spec data Quadratic { square: Int, linear: Int, constant: Int }

spec fn deadline(move: Move, time: Int, per_second: Int) -> Quadratic {
  (start, up, down) = (move.start_speed, move.acceleration, move.deceleration)
  Quadratic {
    square: per_second * (up + down),
    linear: down * (start * per_second + up * time),
    constant: per_second * down * (start * start + 2 * up * move.steps),
  }
}

spec fn Quadratic.is_met_at(self, speed: Speed) -> Bool {
  @square * speed.steps * speed.steps + @constant * speed.seconds * speed.seconds
    <= 2 * @linear * speed.steps * speed.seconds
}

proof fn leveling_off_is_no_quicker(move: Move, top: Speed, time: Int, per_second: Int) {
  require move.is_possible(), per_second >= 1, time >= 0
  require top.seconds >= 1, 1 <= top.steps <= move.cruise_speed * top.seconds
  require deadline(move, time, per_second).is_met_at(top)
  claim takes_at_most(move, time, per_second)

  (start, cruise) = (move.start_speed, move.cruise_speed)
  (up, down) = (move.acceleration, move.deceleration)
  reach = start * start + 2 * up * move.steps
  if reaches_cruise(move) {
    mul_monotonic((up + down) * cruise * cruise, down * reach, per_second)
    is_met_at_cruise(deadline(move, time, per_second), top, cruise)
  } else {
    has_a_root(deadline(move, time, per_second), top)
    speed = start * per_second + up * time
    ramps.cancel(per_second * per_second * (up + down) * reach, down * speed * speed, down)
  }
}

proof fn is_met_at_cruise(limit: Quadratic, top: Speed, cruise: Int) {
  require limit.square >= 1, limit.square * cruise * cruise <= limit.constant, limit.is_met_at(top)
  require top.seconds >= 1, cruise >= 1, 1 <= top.steps <= cruise * top.seconds
  claim limit.is_met_at(Speed { steps: cruise, seconds: 1 })

  (square, linear, constant) = (limit.square, limit.linear, limit.constant)
  (steps, seconds) = (top.steps, top.seconds)
  mul_monotonic(steps, cruise * seconds, square * cruise)
  mul_nonnegative(cruise * seconds - steps, constant * seconds - square * cruise * steps)
  needed = square * steps * steps + constant * seconds * seconds
  mul_monotonic(needed, 2 * linear * steps * seconds, cruise)
}

proof fn has_a_root(limit: Quadratic, top: Speed) {
  require limit.square >= 1, top.seconds >= 1, limit.is_met_at(top)
  claim limit.square * limit.constant <= limit.linear * limit.linear

  (square, linear, constant) = (limit.square, limit.linear, limit.constant)
  (steps, seconds) = (top.steps, top.seconds)
  needed = square * steps * steps + constant * seconds * seconds
  mul_monotonic(needed, 2 * linear * steps * seconds, square)

  // This completes the square.
  ramps.square_is_nonnegative(linear * seconds - square * steps)
}

// Each phase is compared with a smooth motor's over the same steps.
pub proof fn is_not_much_slower(move: Move, intervals: [u32], cruise_from: Int, brake_from: Int) {
  require move.is_possible(), are_intervals(move, intervals), intervals.size >= 1
  require move.has_phases(cruise_from, brake_from)
  claim not takes_at_most(
    move,
    3 * (intervals.sum() - move.steps) - intervals[0] - intervals[move.steps - 1],
    3 * move.timer_frequency,
  )

  (rising, falling) = (intervals[..cruise_from], intervals[brake_from..].reversed())
  cruising = intervals[cruise_from..brake_from]

  // Each step is within a tick of the limit that its phase follows.
  prove every step, interval in rising { ramp_up(move).is_followed(step, interval) } by {
    follows_its_ramp(move, step, interval)
  }

  prove every step, interval in falling { ramp_down(move).is_followed(step, interval) } by {
    follows_its_ramp(move, move.steps - 1 - step, interval)
  }

  prove every step, interval in cruising {
    (interval - 1) * move.cruise_speed <= move.timer_frequency
  } by {
    follows_cruise(move, cruise_from + step, interval)
  }

  ramps.keeps_up(ramp_up(move), rising)
  ramps.keeps_up(ramp_down(move), falling)
  cruise_keeps_up(move, cruising)
  if not cruising.is_empty() { cruising_needs_room(move, cruise_from) }

  steps = Split { up: rising.size, level: cruising.size, down: falling.size }
  thirds = Split {
    up: ramps.trimmed_time(rising),
    level: 3 * (cruising.sum() - cruising.size),
    down: ramps.trimmed_time(falling),
  }

  time = 3 * (intervals.sum() - move.steps) - intervals[0] - intervals[move.steps - 1]
  phases_add_up(move, steps, thirds, time)
}

proof fn follows_its_ramp(move: Move, step: Int, interval: Int) {
  require move.has_interval(step, interval)
  claim if move.accelerates_at(step) { ramp_up(move).is_followed(step, interval) }
  claim if move.decelerates_at(step) {
    ramp_down(move).is_followed(move.steps - 1 - step, interval)
  }
}

proof fn follows_cruise(move: Move, step: Int, interval: Int) {
  require move.has_interval(step, interval), move.cruises_at(step)
  claim (interval - 1) * move.cruise_speed <= move.timer_frequency
}

proof fn cruise_keeps_up(move: Move, intervals: [u32]) {
  require every interval in intervals { (interval - 1) * move.cruise_speed <= move.timer_frequency }
  claim (intervals.sum() - intervals.size) * move.cruise_speed
    <= intervals.size * move.timer_frequency
}

proof fn cruising_needs_room(move: Move, step: Int) {
  require move.is_possible(), move.cruises_at(step)
  claim reaches_cruise(move)

  mul_monotonic(move.cruise_energy(), move.rising_energy(step), move.deceleration)

  // Both ramps have reached the cruise speed within this step, so they can't overlap.
  mul_monotonic(move.cruise_energy(), move.falling_energy(step), move.acceleration)
}

// A number for each phase.
spec data Split { up: Int, level: Int, down: Int }

proof fn phases_add_up(move: Move, steps: Split, thirds: Split, time: Int) {
  require move.is_possible(), steps.up + steps.level + steps.down == move.steps
  require steps.up >= 0, steps.down >= 0, reaches_cruise(move) or steps.level == 0
  require ramp_up(move).covers_at_most(max(4 * steps.up - 1, 0), thirds.up)
  require ramp_down(move).covers_at_most(max(4 * steps.down - 1, 0), thirds.down)
  require thirds.level * move.cruise_speed <= 3 * steps.level * move.timer_frequency
  require time < thirds.up + thirds.level + thirds.down
  claim not takes_at_most(move, time, 3 * move.timer_frequency)

  if reaches_cruise(move) {
    trapezoid_adds_up(move, steps, thirds, time)
  } else if time >= 0 {
    triangle_adds_up(move, steps, thirds, time)
  }
}

proof fn trapezoid_adds_up(move: Move, steps: Split, thirds: Split, time: Int) {
  require move.is_possible(),
    reaches_cruise(move),
    steps.up + steps.level + steps.down == move.steps
  require ramp_up(move).covers_at_most(4 * steps.up, thirds.up)
  require ramp_down(move).covers_at_most(4 * steps.down, thirds.down)
  require thirds.level * move.cruise_speed <= 3 * steps.level * move.timer_frequency
  require time < thirds.up + thirds.level + thirds.down
  claim not takes_at_most(move, time, 3 * move.timer_frequency)

  (up, down, cruise) = (move.acceleration, move.deceleration, move.cruise_speed)
  (gain, per_second) = (cruise - move.start_speed, 3 * move.timer_frequency)
  ramps.loses_at_most(ramp_up(move), steps.up, thirds.up, cruise)
  ramps.loses_at_most(ramp_down(move), steps.down, thirds.down, cruise)
  mul_monotonic(2 * up * cruise * thirds.up, per_second * (gain * gain + 2 * up * steps.up), down)
  mul_monotonic(
    2 * down * cruise * thirds.down,
    per_second * (cruise * cruise + 2 * down * steps.down),
    up,
  )
  mul_monotonic(thirds.level * cruise, per_second * steps.level, up * down)
  mul_monotonic(time + 1, thirds.up + thirds.level + thirds.down, up * down * cruise)
}

proof fn triangle_adds_up(move: Move, steps: Split, thirds: Split, time: Int) {
  require move.is_possible(), not reaches_cruise(move), steps.up + steps.down == move.steps
  require ramp_up(move).covers_at_most(4 * steps.up, thirds.up)
  require ramp_down(move).covers_at_most(4 * steps.down, thirds.down)
  require 0 <= time < thirds.up + thirds.down
  claim not takes_at_most(move, time, 3 * move.timer_frequency)

  (up, down) = (move.acceleration, move.deceleration)
  (start, per_second) = (move.start_speed, 3 * move.timer_frequency)
  peak = start * per_second + up * thirds.up
  reach = per_second * per_second * (start * start + 2 * up * move.steps)
  ramps.cancel(down * thirds.down * thirds.down, 2 * per_second * per_second * steps.down, down)
  one_peak_is_quickest(up, down, peak, thirds.down, start * per_second + up * time, reach)
}

// Two ramps cover the most in a given time when they end at the same speed.
proof fn one_peak_is_quickest(up: Int, down: Int, peak: Int, braking: Int, speed: Int, reach: Int) {
  require up >= 1, down >= 1, 0 <= speed < peak + up * braking
  require peak * peak + up * down * braking * braking <= reach
  claim down * speed * speed < (up + down) * reach

  whole = peak + up * braking
  product_grows(speed + 1, speed + 1, whole, whole)
  mul_nonnegative(up, (peak - down * braking) * (peak - down * braking))
}
