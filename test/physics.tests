// Checks intervals against the textbook's formulas for a smooth motor. These are written apart from
// the terms in promises/, so that one slip can't change both.
import ../legs { Leg }
import ../stepper { Move, Path, plan }
import ./helpers { total }
import ./model { squares_of }

data Fraction { over: i128, under: i128 }

// The steps that the textbook's motor takes to speed up, and to brake. Each ramp ends at the cruise
// speed or where it meets the other one, whichever is less.
fn ramp_limits(leg: Leg) -> ([Fraction; 2], [Fraction; 2]) {
  (start, cruise, end) = squares_of(leg)
  (up, down) = (2 * i128(leg.acceleration), 2 * i128(leg.deceleration))
  rising = [
    Fraction { over: cruise - start, under: up },
    Fraction { over: down * leg.steps + end - start, under: up + down },
  ]

  falling = [
    Fraction { over: cruise - end, under: down },
    Fraction { over: up * leg.steps + start - end, under: up + down },
  ]

  (rising, falling)
}

fn least(limits: [Fraction; 2]) -> F64 {
  min(F64(limits[0].over) / F64(limits[0].under), F64(limits[1].over) / F64(limits[1].under))
}

fn textbook_ramps(leg: Leg) -> (F64, F64) {
  (rising, falling) = ramp_limits(leg)
  (least(rising), least(falling))
}

// A count can be nearer to a whole step off than a float could tell, so this is exact.
fn is_near_least(count: Int, limits: [Fraction; 2]) -> Bool {
  limits.all(limit => (count - 1) * limit.under < limit.over)
    and limits.any(limit => limit.over < (count + 1) * limit.under)
}

pub fn check_ramp_lengths(move: Move) {
  phases = plan(move).phases()
  (rising, falling) = ramp_limits(move.leg())
  expect is_near_least(phases.accelerating, rising)
  expect is_near_least(phases.decelerating, falling)
}

// Adds up the textbook's three phases, with none of the algebra that the claims use.
pub fn textbook_ticks(leg: Leg) -> F64 {
  (rising, falling) = textbook_ramps(leg)
  (start, end) = (F64(leg.start_squared).sqrt(), F64(leg.end_squared).sqrt())
  peak = (F64(leg.end_squared) + 2.0 * F64(leg.deceleration) * falling).sqrt()
  cruising = F64(leg.steps) - rising - falling
  seconds = 2.0 * rising / (start + peak) + cruising / peak + 2.0 * falling / (end + peak)
  seconds * F64(leg.timer_frequency)
}

// This leaves room for the floats' own rounding, since the lower limit can be met exactly.
const float_error = 1e-9

pub fn check_total_time(leg: Leg, intervals: [u32]) {
  ticks = F64(total(intervals))
  expect textbook_ticks(leg) * (1.0 - float_error) <= ticks

  ends = F64(intervals[0]) + F64(intervals[intervals.size - 1])
  expect ticks < textbook_ticks(leg) + F64(leg.steps) + ends / 3.0
}

// The time that the textbook's motor takes over one step: on each ramp, and level between them.
fn textbook_step_ticks(leg: Leg, step: Int) -> F64 {
  (rising, falling) = textbook_ramps(leg)
  (up, down) = (F64(leg.acceleration), F64(leg.deceleration))
  (before, after) = (F64(step), F64(leg.steps - 1 - step))
  (up_part, down_part) = ((rising - before).clamp(0.0, 1.0), (falling - after).clamp(0.0, 1.0))
  entry = (F64(leg.start_squared) + 2.0 * up * before).sqrt()
  exit = (F64(leg.end_squared) + 2.0 * down * after).sqrt()
  peak = (F64(leg.end_squared) + 2.0 * down * falling).sqrt()
  seconds = ramp_seconds(entry, up, up_part)
    + (1.0 - up_part - down_part) / peak
    + ramp_seconds(exit, down, down_part)

  seconds * F64(leg.timer_frequency)
}

fn ramp_seconds(speed: F64, rate: F64, steps: F64) -> F64 {
  if steps == 0.0 {
    0.0
  } else {
    2.0 * steps / (speed + (speed * speed + 2.0 * rate * steps).sqrt())
  }
}

// The slowest, at 2 / sqrt(3) times the textbook's, is a first step that triples its start speed.
pub fn check_step_times(leg: Leg, intervals: [u32]) {
  for step, interval in intervals {
    needed = textbook_step_ticks(leg, step)
    expect needed * (1.0 - float_error) <= F64(interval) <= needed * 1.155 + 2.0
  }
}

pub fn check_rates(move: Move, intervals: [u32]) {
  for step in 1..intervals.size {
    (earlier, later) = (Int(intervals[step - 1]), Int(intervals[step]))
    expect gains_in_time(move, earlier - 1, later, move.acceleration)
    expect gains_in_time(move, later - 1, earlier, move.deceleration)
  }
}

// Whether f / fast - f / slow <= rate * (slow + fast) / 2f, which is the time between the middles
// of the two steps.
fn gains_in_time(move: Move, slow: Int, fast: Int, rate: u32) -> Bool {
  if slow <= fast { return true }
  frequency = i128(move.timer_frequency)
  speed_gain = 2 * frequency * frequency * (slow - fast)
  speed_gain <= i128(rate) * slow * fast * (slow + fast)
}

// Whether (f / fast)² - (f / slow)² <= 2 * rate * steps. The right side may be too large to hold.
pub fn gains_at_most(path: Path, slow: u32, fast: u32, rate: u32, steps: Int) -> Bool {
  if slow <= fast { return true }
  (frequency, slow_squared, fast_squared) =
    (i128(path.timer_frequency), i128(slow) * slow, i128(fast) * fast)
  gain = frequency * frequency * (slow_squared - fast_squared)
  (gain - 1) / slow_squared / fast_squared < 2 * i128(rate) * steps
}

pub fn has_time_to_brake(path: Path, interval: u32, speed: u32) -> Bool {
  seconds = ramp_seconds(F64(speed), F64(path.deceleration), 1.0)
  seconds * F64(path.timer_frequency) * (1.0 - float_error) <= F64(interval)
}
