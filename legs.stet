// Works out the intervals of a *leg*, which is a move whose start and end speeds needn't be whole
// numbers.
//
// The arithmetic works on a step's *energy*, which is twice the square of its speed. Under constant
// acceleration that changes by the same whole number at every step.

must not panic

import ./corners
import ./lemmas/losses { Stretch }
import ./stepper { max_timer_frequency }
import ./ticks

part lemmas/legs, lemmas/changes

pub data Leg {
  steps: u32,
  start_squared: u64,  // The square of the start speed.
  cruise_speed: u32,
  end_squared: u64,
  acceleration: u32,
  deceleration: u32,
  timer_frequency: u32,
}

// What's worked out ahead for a leg. It doesn't hold the leg, so that a profile stays small.
pub type Schedule {
  pub readonly cruise_from: u32,
  pub readonly brake_from: u32,
  pub readonly cruise_interval: u32,

  // Only these two steps can be corners, which are slow to work out. Each is zero if its phase has
  // no steps.
  last_accelerating_interval: u32,
  first_braking_interval: u32,
}

// A `proved require` uses this, so it mustn't call an ordinary function such as `tick_energy`. If
// it did, a program that says `must not panic` couldn't be released (see the top of stepper.stet).
pub spec fn Schedule.fits(self, leg: Leg) -> Bool {
  leg.is_possible()
    and leg.has_phases(@cruise_from, @brake_from)
    and ticks.is_interval(@cruise_interval, leg.spec_tick_energy(), leg.cruise_energy())
    and (@cruise_from == 0 or leg.has_interval(@cruise_from - 1, @last_accelerating_interval))
    and (@brake_from == leg.steps or leg.has_interval(@brake_from, @first_braking_interval))
}

pub fn Leg.schedule(self) -> Schedule {
  proved require @is_possible()
  claim result.fits(self)

  (cruise_from, brake_from) = @phase_boundaries()
  Schedule {
    cruise_from,
    brake_from,
    cruise_interval: ticks.interval(@tick_energy(), energy_at(@cruise_speed)),
    last_accelerating_interval: if cruise_from > 0 { @interval(cruise_from - 1) } else { 0 },
    first_braking_interval: if brake_from < @steps { @interval(brake_from) } else { 0 },
  }
}

pub fn Schedule.longest_interval(self, leg: Leg) -> u32 {
  proved require @fits(leg), leg.steps >= 1
  claim leg.keeps_within(result) and leg.has_at_an_end(result)

  (first, last) = (@interval_at(leg, 0), @interval_at(leg, leg.steps - 1))
  prove every step in 0..leg.steps { leg.is_at_most(step, max(first, last)) } by {
    ends_are_slowest(leg, first, last, step)
  }

  max(first, last)
}

pub fn Schedule.is_cruising(self, step: u32) -> Bool { @cruise_from <= step < @brake_from }

pub fn Schedule.interval_at(self, leg: Leg, step: u32) -> u32 {
  proved require @fits(leg), step < leg.steps
  claim leg.has_interval(step, result)

  if @is_cruising(step) { return @cruise_interval }
  if step + 1 == @cruise_from { return @last_accelerating_interval }
  if step == @brake_from { return @first_braking_interval }
  energy = if step < @cruise_from {
    @accelerating_energy(leg, step)
  } else {
    @braking_energy(leg, step)
  }

  ticks.interval(leg.tick_energy(), energy)
}

// Writes the intervals that start at `position`, a phase at a time.
pub fn Schedule.write_intervals(self, leg: Leg, position: u32, edit out: [u32]) {
  proved require @fits(leg), position + out.size <= leg.steps
  claim every at, interval in out { leg.has_interval(position + at, interval) }

  last_accelerating_at = (Int(@cruise_from) - 1 - position).clamp(0, out.size)
  cruise_at = (Int(@cruise_from) - position).clamp(0, out.size)
  brake_at = (Int(@brake_from) - position).clamp(0, out.size)
  second_braking_at = (Int(@brake_from) + 1 - position).clamp(0, out.size)

  if last_accelerating_at > 0 {
    energy = @accelerating_energy(leg, position)
    slope = 4 * Int(leg.acceleration)
    ticks.fill_ramp(leg.tick_energy(), energy, slope, edit out[..last_accelerating_at])
    prove every at in 0..last_accelerating_at { leg.has_interval(position + at, out[at]) } by {
      prove leg.accelerates_at(position + at + 1)
    }
  }

  out[last_accelerating_at..cruise_at].fill(@last_accelerating_interval)
  out[cruise_at..brake_at].fill(@cruise_interval)
  out[brake_at..second_braking_at].fill(@first_braking_interval)

  if second_braking_at < out.size {
    energy = @braking_energy(leg, u32(position + second_braking_at))
    slope = -4 * Int(leg.deceleration)
    ticks.fill_ramp(leg.tick_energy(), energy, slope, edit out[second_braking_at..])
  }
}

fn Schedule.accelerating_energy(self, leg: Leg, step: u32) -> Int {
  proved require @fits(leg), step + 1 < @cruise_from
  claim result == leg.energy(step) and leg.rises_throughout(step)

  prove leg.accelerates_at(step + 1)
  leg.start_energy() + leg.acceleration * (4 * Int(step) + 1)
}

fn Schedule.braking_energy(self, leg: Leg, step: u32) -> Int {
  proved require @fits(leg), @brake_from < step < leg.steps
  claim result == leg.energy(step) and leg.falls_throughout(step)

  // The energy is below the cruise speed's, so it fits. Without this step, that's slow to prove.
  prove 0 <= leg.exit_energy(step) < leg.cruise_energy() <= Int.max_value()
  leg.end_energy() + leg.deceleration * (4 * Int(leg.steps - step) - 3)
}

// Works out any step's interval, even a corner's, without knowing its phase.
fn Leg.interval(self, step: u32) -> u32 {
  proved require @is_possible(), step < @steps
  claim @has_interval(step, result)

  (up, down) = (i128(@acceleration), i128(@deceleration))
  entry = @start_energy() + 4 * up * step
  exit = @end_energy() + 4 * down * (Int(@steps) - 1 - step)
  cruise = i128(energy_at(@cruise_speed))
  plain = ticks.interval(@tick_energy(), Int(min(min(entry + up, exit + down), cruise)))

  is_rising = entry + 4 * up <= min(exit, cruise)
  is_falling = exit + 4 * down <= min(entry, cruise)
  if is_rising or is_falling or min(entry, exit) >= cruise { return plain }

  // The ramps' time is overestimated, but no step needs longer than it takes at its slow end's
  // speed.
  ramped = @ramped_interval(step, entry, exit)
  slow_end = Int(min(entry, exit))
  slowest = if slow_end > 0 { ticks.interval(@tick_energy(), slow_end) } else { u32.max_value() }
  proof corner_takes_both(self, step, plain, ramped, slowest)
  max(plain, min(ramped, slowest))
}

// Returns the time for a corner at the top speed, plus what its ramps lose.
fn Leg.ramped_interval(self, step: u32, entry: i128, exit: i128) -> u32 {
  proved require @is_possible(), step < @steps, @is_corner(step)
  proved require entry == @entry_energy(step), exit == @exit_energy(step)
  claim corners.is_interval(result, @top_energy(), @corner_length(step))

  proof top_is_in_corner(self, step)
  (up, down) = (i128(@acceleration), i128(@deceleration))
  crossing = (down * (@start_energy() + 4 * up * @steps) + up * @end_energy()) / (up + down)
  top = Int(min(crossing, energy_at(@cruise_speed)))

  up_loss = corners.loss(@timer_frequency, top, entry, @acceleration)
  down_loss = corners.loss(@timer_frequency, top, exit, @deceleration)
  proof losses.length_is_at_most_two_steps(@stretch_up(step), @stretch_down(step), @timer_frequency)
  corners.interval(top, 64 * Int(@timer_frequency) + up_loss + down_loss)
}

// Returns the first step after the acceleration, and the first step of the deceleration.
fn Leg.phase_boundaries(self) -> (u32, u32) {
  proved require @is_possible()
  claim @has_phases(result.0, result.1)

  (steps, up, down) = (i128(@steps), i128(@acceleration), i128(@deceleration))
  (start_energy, end_energy) = (i128(@start_energy()), i128(@end_energy()))
  cruise_energy = energy_at(@cruise_speed)

  rising_steps = steps_to_gain(cruise_energy - start_energy, 4 * up)
  falling_steps = steps_to_gain(cruise_energy - end_energy, 4 * down)
  if rising_steps + falling_steps <= steps {
    return (u32(rising_steps), u32(steps - falling_steps))
  }

  // No whole step is taken at the cruise speed, so the move is a triangle.
  peak = u32(steps_to_gain(end_energy + 4 * down * (steps - 1) - start_energy, 4 * (up + down)))
  (peak, peak)
}

// Returns the fewest steps that gain at least this much energy.
fn steps_to_gain(energy: i128, gain_per_step: i128) -> i128 {
  proved require gain_per_step > 0
  claim result >= 0 and result * gain_per_step >= energy
  claim result == 0 or (result - 1) * gain_per_step < energy

  if energy <= 0 { 0 } else { (energy - 1) / gain_per_step + 1 }
}

fn Leg.tick_energy(self) -> Int {
  proved require @is_possible()

  energy_at(@timer_frequency)
}

fn energy_at(speed: u32) -> Int {
  proved require speed <= max_timer_frequency

  2 * Int(speed) * speed
}

// Nothing wraps in these two. The operators only keep two guards out of every step on a ramp.
fn Leg.start_energy(self) -> Int {
  proved require @is_possible()
  claim result == 2 * @start_squared

  2 *% Int.wrap(@start_squared)
}

fn Leg.end_energy(self) -> Int {
  proved require @is_possible()
  claim result == 2 * @end_squared

  2 *% Int.wrap(@end_squared)
}

// The rest of this file defines the terms that the claims use.

pub spec fn Leg.is_possible(self) -> Bool {
  1 <= @cruise_speed <= @timer_frequency <= max_timer_frequency
    and @acceleration >= 1
    and @deceleration >= 1
    and max(@start_squared, @end_squared) <= @cruise_speed * @cruise_speed
    and @start_squared <= @end_squared + 2 * @deceleration * @steps
    and @end_squared <= @start_squared + 2 * @acceleration * @steps
}

pub spec fn Leg.has_interval(self, step: Int, interval: Int) -> Bool {
  if @is_corner(step) {
    @has_corner_interval(step, interval)
  } else {
    ticks.is_interval(interval, @spec_tick_energy(), @energy(step))
  }
}

// Whether these are all of the leg's intervals.
pub spec fn Leg.has_intervals(self, intervals: [u32]) -> Bool {
  intervals.size == @steps and @has_first_intervals(intervals)
}

// Whether these are its intervals so far, however many that is.
pub spec fn Leg.has_first_intervals(self, intervals: [u32]) -> Bool {
  every step, interval in intervals { @has_interval(step, interval) }
}

// Whether the two legs have the same first `count` intervals.
pub spec fn Leg.starts_like(self, other: Leg, count: Int) -> Bool {
  @agrees_between(other, 0, count)
}

pub spec fn Leg.agrees_between(self, other: Leg, from: Int, to: Int) -> Bool {
  every step in from..to { @agrees_at(other, step) }
}

pub spec fn Leg.agrees_at(self, other: Leg, step: Int) -> Bool {
  every interval: u32 {
    @has_interval(step, interval) == other.has_interval(step, interval)
  }
}

// Whether this is the other leg with fewer steps.
pub spec fn Leg.is_shortened(self, other: Leg) -> Bool {
  @is_possible()
    and other.is_possible()
    and @steps < other.steps
    and self == Leg { ..other, steps: @steps }
}

pub spec fn Leg.keeps_within(self, limit: Int) -> Bool {
  every step in 0..@steps { @is_at_most(step, limit) }
}

pub spec fn Leg.has_at_an_end(self, interval: Int) -> Bool {
  @steps >= 1 and (@has_interval(0, interval) or @has_interval(@steps - 1, interval))
}

pub spec fn Leg.is_at_most(self, step: Int, limit: Int) -> Bool {
  every interval: u32 {
    if @has_interval(step, interval) { interval <= limit }
  }
}

spec fn Leg.is_at_least(self, step: Int, limit: Int) -> Bool {
  every interval: u32 {
    if @has_interval(step, interval) { interval >= limit }
  }
}

// Whether this is the shortest interval of the steps from `first` to `last`.
pub spec fn Leg.has_quickest(self, first: Int, last: Int, interval: Int) -> Bool {
  (every step in first..last + 1 { @is_at_least(step, interval) })
    and (any step in first..last + 1 { @has_interval(step, interval) })
}

pub spec fn Leg.has_corner_interval(self, step: Int, interval: Int) -> Bool {
  opaque
  interval >= 1 and @is_long_enough(step, interval) and not @is_long_enough(step, interval - 1)
}

// A corner keeps to its energy like any step, and also has time for the ramps that end in it.
pub spec fn Leg.is_long_enough(self, step: Int, interval: Int) -> Bool {
  @keeps_to(@energy(step), interval)
    and (@keeps_to(@slow_end_energy(step), interval)
      or corners.covers(interval, @top_energy(), @corner_length(step)))
}

// Whether a step with this interval has at most this energy.
pub spec fn Leg.keeps_to(self, energy: Int, interval: Int) -> Bool {
  @spec_tick_energy() <= interval * interval * energy
}

// The energy of a step, counted from 0, is the lowest that the two ramps and the cruise speed
// allow.
pub spec fn Leg.energy(self, step: Int) -> Int {
  min(min(@rising_energy(step), @falling_energy(step)), @cruise_energy())
}

// A ramp's step is taken at the speed that's reached a quarter of the way from its slow end. That's
// exactly the mean speed of a step from rest or to rest, and just under that of any other.
pub spec fn Leg.rising_energy(self, step: Int) -> Int { @entry_energy(step) + @acceleration }

pub spec fn Leg.falling_energy(self, step: Int) -> Int { @exit_energy(step) + @deceleration }

pub spec fn Leg.cruise_energy(self) -> Int { 2 * @cruise_speed * @cruise_speed }

// The energy of a step that takes one tick. Claims use this, and the code uses `tick_energy`.
pub spec fn Leg.spec_tick_energy(self) -> Int { 2 * @timer_frequency * @timer_frequency }

// The most that the acceleration allows as a step begins.
pub spec fn Leg.entry_energy(self, step: Int) -> Int {
  2 * @start_squared + 4 * @acceleration * step
}

// The most that the deceleration allows as a step ends.
pub spec fn Leg.exit_energy(self, step: Int) -> Int {
  2 * @end_squared + 4 * @deceleration * (@steps - 1 - step)
}

pub spec fn Leg.slow_end_energy(self, step: Int) -> Int {
  min(@entry_energy(step), @exit_energy(step))
}

// This is where the ramps cross, rounded down, if that's below the cruise speed.
pub spec fn Leg.top_energy(self) -> Int {
  min(@crossing() / max(@acceleration + @deceleration, 1), @cruise_energy())
}

// Where the ramps cross, the energy is this divided by the sum of their rates.
pub spec fn Leg.crossing(self) -> Int {
  @deceleration * @entry_energy(@steps) + @acceleration * @exit_energy(@steps - 1)
}

// Whether a ramp ends partway through this step.
pub spec fn Leg.is_corner(self, step: Int) -> Bool {
  not (@rises_throughout(step) or @cruises_at(step) or @falls_throughout(step))
}

pub spec fn Leg.rises_throughout(self, step: Int) -> Bool {
  @entry_energy(step) + 4 * @acceleration <= min(@exit_energy(step), @cruise_energy())
}

pub spec fn Leg.falls_throughout(self, step: Int) -> Bool {
  @exit_energy(step) + 4 * @deceleration <= min(@entry_energy(step), @cruise_energy())
}

pub spec fn Leg.corner_length(self, step: Int) -> Int {
  64 * @timer_frequency
    + corners.lost_length(@timer_frequency, @top_energy(), @entry_energy(step), @acceleration)
    + corners.lost_length(@timer_frequency, @top_energy(), @exit_energy(step), @deceleration)
}

// A corner may be taken with less than its energy, but never with less than this.
pub spec fn Leg.least_energy(self, step: Int) -> Int {
  if @is_corner(step) { @slow_end_energy(step) } else { @energy(step) }
}

// A step's phase is the limit on its slow end. The ties are settled too, so only one pair of
// boundaries fits a move.
pub spec fn Leg.has_phases(self, cruise_from: Int, brake_from: Int) -> Bool {
  0 <= cruise_from <= brake_from <= @steps
    and (every step in 0..cruise_from { @accelerates_at(step) })
    and (every step in cruise_from..brake_from { @cruises_at(step) })
    and (every step in brake_from..@steps { @decelerates_at(step) })
}

pub spec fn Leg.accelerates_at(self, step: Int) -> Bool {
  @entry_energy(step) < min(@exit_energy(step), @cruise_energy())
}

pub spec fn Leg.cruises_at(self, step: Int) -> Bool { @slow_end_energy(step) >= @cruise_energy() }

pub spec fn Leg.decelerates_at(self, step: Int) -> Bool {
  @exit_energy(step) <= @entry_energy(step) and @exit_energy(step) < @cruise_energy()
}
