// Plans a stepper motor's move, and gives the interval before each of its pulses in timer ticks.
//
// The arithmetic works on a step's *energy*, which is twice the square of its speed. Under constant
// acceleration that changes by the same whole number at every step.

pub module

must not panic

import ./corners
import ./losses { Stretch }
import ./ticks

part stepper_lemmas

// The highest frequency whose energy, at one step for each tick, fits in an Int. At this frequency
// the longest possible interval still fits in a u32.
pub const max_timer_frequency = 2_147_483_647

pub data Move {
  steps: u32,
  start_speed: u32 = 0,  // In steps per second.
  cruise_speed: u32,     // In steps per second.
  end_speed: u32 = 0,    // In steps per second.
  acceleration: u32,     // In steps per second squared.
  deceleration: u32,     // In steps per second squared.
  timer_frequency: u32,  // In ticks per second.
}

pub type PlanError =
  | zero_cruise_speed
  | zero_acceleration
  | zero_deceleration
  | timer_too_fast
  | timer_too_slow
  | start_above_cruise
  | end_above_cruise
  | cannot_stop(u32)   // Holds the highest start speed from which the move could slow in time.
  | cannot_reach(u32)  // Holds the highest end speed that the move could reach.

PlanError is Shown {
  fn text(self) -> Text {
    match self {
      :zero_cruise_speed => "the cruise speed is zero"
      :zero_acceleration => "the acceleration is zero"
      :zero_deceleration => "the deceleration is zero"
      :timer_too_fast => "the timer frequency is above {max_timer_frequency} Hz"
      :timer_too_slow => "the timer frequency is below the cruise speed"
      :start_above_cruise => "the start speed is above the cruise speed"
      :end_above_cruise => "the end speed is above the cruise speed"
      :cannot_stop(speed) => "the move is too short to stop from above {speed} steps per second"
      :cannot_reach(speed) => "the move is too short to end at above {speed} steps per second"
    }
  }
}

// How many of a move's steps are in each phase. A triangular move has no cruising steps.
pub data Phases { accelerating: u32, cruising: u32, decelerating: u32 }

// A planned move, and how far it has got. It's a plain value, so a copy can be run ahead to preview
// the move.
pub type Profile {
  pub readonly move: Move,
  pub readonly position: u32,  // The number of intervals that have been given out.
  cruise_from: u32,
  brake_from: u32,
  cruise_interval: u32,

  // Only these two steps can be corners, which are slow to work out. Each is zero if its phase has
  // no steps.
  last_accelerating_interval: u32,
  first_braking_interval: u32,
}
  claim @move.is_possible()
  claim @position <= @move.steps
  claim @move.has_phases(@cruise_from, @brake_from)
  claim @cruise_interval == ticks.interval(@move.tick_energy(), energy_at(@move.cruise_speed))
  claim @cruise_from == 0 or @move.has_interval(@cruise_from - 1, @last_accelerating_interval)
  claim @brake_from == @move.steps or @move.has_interval(@brake_from, @first_braking_interval)

// Checks a move, and divides it into phases.
pub fn plan(move: Move) -> Profile fails PlanError {
  claim succeeds == move.is_possible()
  claim if succeeds { result.move == move and result.position == 0 }
  claim if fails PlanError(reason) { move.has_fault(reason) }

  if move.cruise_speed == 0 { fail :zero_cruise_speed }
  if move.acceleration == 0 { fail :zero_acceleration }
  if move.deceleration == 0 { fail :zero_deceleration }
  if move.timer_frequency > max_timer_frequency { fail :timer_too_fast }
  if move.timer_frequency < move.cruise_speed { fail :timer_too_slow }
  if move.start_speed > move.cruise_speed { fail :start_above_cruise }
  if move.end_speed > move.cruise_speed { fail :end_above_cruise }

  start_squared = Int(move.start_speed) * move.start_speed
  end_squared = Int(move.end_speed) * move.end_speed
  stoppable = end_squared + 2 * i128(move.deceleration) * move.steps
  reachable = start_squared + 2 * i128(move.acceleration) * move.steps
  if start_squared > stoppable { fail :cannot_stop(u32(Int(stoppable).isqrt())) }
  if end_squared > reachable { fail :cannot_reach(u32(Int(reachable).isqrt())) }

  (cruise_from, brake_from) = move.phase_boundaries()
  Profile {
    move,
    position: 0,
    cruise_from,
    brake_from,
    cruise_interval: ticks.interval(move.tick_energy(), energy_at(move.cruise_speed)),
    last_accelerating_interval: if cruise_from > 0 { move.interval(cruise_from - 1) } else { 0 },
    first_braking_interval: if brake_from < move.steps { move.interval(brake_from) } else { 0 },
  }
}

pub fn Profile.phases(self) -> Phases {
  claim result.accelerating + result.cruising + result.decelerating == @move.steps
  claim @move.has_phases(result.accelerating, result.accelerating + result.cruising)

  Phases {
    accelerating: @cruise_from,
    cruising: @brake_from - @cruise_from,
    decelerating: @move.steps - @brake_from,
  }
}

pub fn Profile.remaining_steps(self) -> u32 {
  claim @position + result == @move.steps

  @move.steps - @position
}

pub Profile is Iterator {
  // Returns the ticks to wait before the next pulse, or none once the move is over.
  fn next(edit self) -> u32? {
    claim never allocates
    claim never frees
    claim terminates
    claim (result is none) == (old @position == @move.steps)
    claim if result is some(interval) { @move.has_interval(old @position, interval) }
    claim @position == min(old @position + 1, @move.steps)
    claim result is none or old @position < @position <= @move.steps  // So a caller's loop ends.
    claim @move == old @move
    claim self == Profile { ..old self, position: @position }

    step = @position
    if step == @move.steps { return none }
    @position += 1
    @interval_at(step)
  }
}

// Writes the next intervals to the start of `out`, and returns how many there are. That's less than
// `out.size` only when the move ends, and the rest of `out` is then left as it was.
pub fn Profile.fill(edit self, edit out: [u32]) -> Size {
  claim same as Profile.plain_fill
  claim result == min(out.size, (old self).remaining_steps())
  claim @position == old @position + result and @move == old @move
  claim never allocates
  claim never frees
  claim terminates

  count = min(out.size, @remaining_steps())
  @write_intervals(edit out[..count])

  // After each pass, the plain loop has moved one step on, and written the same interval.
  prove every at in 0..count + 1 {
    Profile.plain_fill.after(at).self == Profile { ..self, position: u32(@position + at) }
  }

  prove every at in 0..count { @move.has_interval(@position + at, out[at]) }
  prove every at in 0..count {
    @move.has_interval(@position + at, Profile.plain_fill.after(at + 1).out[at])
  }

  prove every at in 0..count { Profile.plain_fill.after(at + 1).out[at] == out[at] } by {
    interval_is_unique(@move, @position + at, Profile.plain_fill.after(at + 1).out[at], out[at])
  }

  prove every at in 0..count + 1 {
    Profile.plain_fill.after(at).out == out[..at] + (old out)[at..]
  }

  @position += u32(count)
  count
}

// Says what `fill` has to do.
fn Profile.plain_fill(edit self, edit out: [u32]) -> Size {
  for at in 0..out.size { out[at] = @next() else return at }
  out.size
}

// Returns the longest interval in the whole move, or none if it has no steps. Check this before
// driving a timer that's narrower than 32 bits.
pub fn Profile.longest_interval(self) -> u32? {
  claim (result is none) == (@move.steps == 0)
  claim if result is some(longest) {
    every step in 0..@move.steps { @move.is_at_most(step, longest) }
  }

  claim if result is some(longest) {
    @move.has_interval(0, longest) or @move.has_interval(@move.steps - 1, longest)
  }

  if @move.steps == 0 { return none }
  (first, last) = (@interval_at(0), @interval_at(@move.steps - 1))
  prove every step in 0..@move.steps { @move.is_at_most(step, max(first, last)) } by {
    ends_are_slowest(@move, first, last, step)
  }

  max(first, last)
}

fn Profile.interval_at(self, step: u32) -> u32 {
  proved require step < @move.steps
  claim @move.has_interval(step, result)

  if @cruise_from <= step < @brake_from { return @cruise_interval }
  if step + 1 == @cruise_from { return @last_accelerating_interval }
  if step == @brake_from { return @first_braking_interval }
  energy = if step < @cruise_from { @accelerating_energy(step) } else { @braking_energy(step) }
  ticks.interval(@move.tick_energy(), energy)
}

// Writes the intervals that start at the current position, a phase at a time.
fn Profile.write_intervals(self, edit out: [u32]) {
  proved require @position + out.size <= @move.steps
  claim every at, interval in out { @move.has_interval(@position + at, interval) }

  last_accelerating_at = (Int(@cruise_from) - 1 - @position).clamp(0, out.size)
  cruise_at = (Int(@cruise_from) - @position).clamp(0, out.size)
  brake_at = (Int(@brake_from) - @position).clamp(0, out.size)
  second_braking_at = (Int(@brake_from) + 1 - @position).clamp(0, out.size)

  if last_accelerating_at > 0 {
    energy = @accelerating_energy(@position)
    slope = 4 * Int(@move.acceleration)
    ticks.fill_ramp(@move.tick_energy(), energy, slope, edit out[..last_accelerating_at])
    prove every at in 0..last_accelerating_at { @move.has_interval(@position + at, out[at]) } by {
      prove @move.accelerates_at(@position + at + 1)
    }
  }

  out[last_accelerating_at..cruise_at].fill(@last_accelerating_interval)
  out[cruise_at..brake_at].fill(@cruise_interval)
  out[brake_at..second_braking_at].fill(@first_braking_interval)
  prove every at in cruise_at..brake_at { @move.has_interval(@position + at, out[at]) }

  if second_braking_at < out.size {
    energy = @braking_energy(u32(@position + second_braking_at))
    slope = -4 * Int(@move.deceleration)
    ticks.fill_ramp(@move.tick_energy(), energy, slope, edit out[second_braking_at..])
    prove every at in second_braking_at..out.size {
      @move.has_interval(@position + at, out[at])
    } by {
      prove @move.decelerates_at(@position + at - 1)
    }
  }
}

fn Profile.accelerating_energy(self, step: u32) -> Int {
  proved require step + 1 < @cruise_from
  claim result == @move.energy(step) and @move.rises_throughout(step)

  prove @move.accelerates_at(step + 1)
  energy_at(@move.start_speed) + @move.acceleration * (4 * Int(step) + 1)
}

fn Profile.braking_energy(self, step: u32) -> Int {
  proved require @brake_from < step < @move.steps
  claim result == @move.energy(step) and @move.falls_throughout(step)

  energy_at(@move.end_speed) + @move.deceleration * (4 * Int(@move.steps - step) - 3)
}

// Works out any step's interval, even a corner's, without knowing its phase.
fn Move.interval(self, step: u32) -> u32 {
  proved require @is_possible(), step < @steps
  claim @has_interval(step, result)

  (up, down) = (i128(@acceleration), i128(@deceleration))
  entry = energy_at(@start_speed) + 4 * up * step
  exit = energy_at(@end_speed) + 4 * down * (Int(@steps) - 1 - step)
  cruise = i128(energy_at(@cruise_speed))
  plain = ticks.interval(@tick_energy(), Int(min(min(entry + up, exit + down), cruise)))

  is_rising = entry + 4 * up <= min(exit, cruise)
  is_falling = exit + 4 * down <= min(entry, cruise)
  if is_rising or is_falling or min(entry, exit) >= cruise { return plain }

  // The ramps' time is overestimated, but no step needs longer than it takes at its slow end's
  // speed.
  ramped = @ramped_interval(step, entry, exit)
  slow_end = Int(min(entry, exit))
  slowest = if slow_end > 0 { ticks.interval(@tick_energy(), slow_end) } else { u32.max_value() }
  proof corner_takes_both(self, step, plain, ramped, slowest)
  max(plain, min(ramped, slowest))
}

// Returns the time for a corner at the top speed, plus what its ramps lose.
fn Move.ramped_interval(self, step: u32, entry: i128, exit: i128) -> u32 {
  proved require @is_possible(), step < @steps, @is_corner(step)
  proved require entry == @entry_energy(step), exit == @exit_energy(step)
  claim corners.is_interval(result, @top_energy(), @corner_length(step))

  proof top_is_in_corner(self, step)
  (up, down) = (i128(@acceleration), i128(@deceleration))
  crossing =
    (down * (energy_at(@start_speed) + 4 * up * @steps) + up * energy_at(@end_speed)) / (up + down)
  prove min(crossing, energy_at(@cruise_speed)) == @top_energy()
  top = Int(min(crossing, energy_at(@cruise_speed)))

  up_loss = corners.loss(@timer_frequency, top, entry, @acceleration)
  down_loss = corners.loss(@timer_frequency, top, exit, @deceleration)
  proof losses.length_is_at_most_two_steps(@stretch_up(step), @stretch_down(step), @timer_frequency)
  corners.interval(top, 64 * Int(@timer_frequency) + up_loss + down_loss)
}

// Returns the first step after the acceleration, and the first step of the deceleration.
fn Move.phase_boundaries(self) -> (u32, u32) {
  proved require @is_possible()
  claim @has_phases(result.0, result.1)

  (steps, up, down) = (i128(@steps), i128(@acceleration), i128(@deceleration))
  (start_energy, end_energy) = (i128(energy_at(@start_speed)), i128(energy_at(@end_speed)))
  cruise_energy = energy_at(@cruise_speed)

  rising_steps = steps_to_gain(cruise_energy - start_energy, 4 * up)
  falling_steps = steps_to_gain(cruise_energy - end_energy, 4 * down)
  if rising_steps + falling_steps <= steps {
    return (u32(rising_steps), u32(steps - falling_steps))
  }

  // No whole step is taken at the cruise speed, so the move is a triangle.
  peak = u32(steps_to_gain(end_energy + 4 * down * (steps - 1) - start_energy, 4 * (up + down)))
  (peak, peak)
}

// Returns the fewest steps that gain at least this much energy.
fn steps_to_gain(energy: i128, gain_per_step: i128) -> i128 {
  proved require gain_per_step > 0
  claim result >= 0 and result * gain_per_step >= energy
  claim result == 0 or (result - 1) * gain_per_step < energy

  if energy <= 0 { 0 } else { (energy - 1) / gain_per_step + 1 }
}

fn Move.tick_energy(self) -> Int {
  proved require @is_possible()

  energy_at(@timer_frequency)
}

fn energy_at(speed: u32) -> Int {
  proved require speed <= max_timer_frequency

  2 * Int(speed) * speed
}

// The rest of this file defines the terms that the claims use.

pub spec fn Move.is_possible(self) -> Bool {
  1 <= @cruise_speed <= @timer_frequency <= max_timer_frequency
    and @acceleration >= 1
    and @deceleration >= 1
    and @start_speed <= @cruise_speed
    and @end_speed <= @cruise_speed
    and @can_stop(@start_speed, @end_speed)
    and @can_reach(@start_speed, @end_speed)
}

pub spec fn Move.has_fault(self, reason: PlanError) -> Bool {
  match reason {
    :zero_cruise_speed => @cruise_speed == 0
    :zero_acceleration => @acceleration == 0
    :zero_deceleration => @deceleration == 0
    :timer_too_fast => @timer_frequency > max_timer_frequency
    :timer_too_slow => @timer_frequency < @cruise_speed
    :start_above_cruise => @start_speed > @cruise_speed
    :end_above_cruise => @end_speed > @cruise_speed
    :cannot_stop(highest) => highest < @start_speed and every start_speed: u32 {
      Move { ..self, start_speed }.is_possible()
        == (start_speed <= highest and @can_reach(start_speed, @end_speed))
    }
    :cannot_reach(highest) => highest < @end_speed and every end_speed: u32 {
      Move { ..self, end_speed }.is_possible()
        == (end_speed <= highest and @can_stop(@start_speed, end_speed))
    }
  }
}

pub spec fn Move.can_stop(self, start_speed: Int, end_speed: Int) -> Bool {
  start_speed * start_speed <= end_speed * end_speed + 2 * @deceleration * @steps
}

pub spec fn Move.can_reach(self, start_speed: Int, end_speed: Int) -> Bool {
  end_speed * end_speed <= start_speed * start_speed + 2 * @acceleration * @steps
}

pub spec fn Move.has_interval(self, step: Int, interval: Int) -> Bool {
  if @is_corner(step) {
    @has_corner_interval(step, interval)
  } else {
    ticks.is_interval(interval, 2 * @timer_frequency * @timer_frequency, @energy(step))
  }
}

pub spec fn Move.is_at_most(self, step: Int, limit: Int) -> Bool {
  every interval: u32 {
    if @has_interval(step, interval) { interval <= limit }
  }
}

pub spec fn Move.has_corner_interval(self, step: Int, interval: Int) -> Bool {
  opaque
  interval >= 1 and @is_long_enough(step, interval) and not @is_long_enough(step, interval - 1)
}

// A corner keeps to its energy like any step, and also has time for the ramps that end in it.
pub spec fn Move.is_long_enough(self, step: Int, interval: Int) -> Bool {
  @keeps_to(@energy(step), interval)
    and (@keeps_to(@slow_end_energy(step), interval)
      or corners.covers(interval, @top_energy(), @corner_length(step)))
}

// Whether a step with this interval has at most this energy.
pub spec fn Move.keeps_to(self, energy: Int, interval: Int) -> Bool {
  2 * @timer_frequency * @timer_frequency <= interval * interval * energy
}

// The energy of a step, counted from 0, is the lowest that the two ramps and the cruise speed
// allow.
pub spec fn Move.energy(self, step: Int) -> Int {
  min(min(@rising_energy(step), @falling_energy(step)), @cruise_energy())
}

// A ramp's step is taken at the speed that's reached a quarter of the way from its slow end. That's
// exactly the mean speed of a step from rest or to rest, and just under that of any other.
pub spec fn Move.rising_energy(self, step: Int) -> Int { @entry_energy(step) + @acceleration }

pub spec fn Move.falling_energy(self, step: Int) -> Int { @exit_energy(step) + @deceleration }

pub spec fn Move.cruise_energy(self) -> Int { 2 * @cruise_speed * @cruise_speed }

// The most that the acceleration allows as a step begins.
pub spec fn Move.entry_energy(self, step: Int) -> Int {
  2 * @start_speed * @start_speed + 4 * @acceleration * step
}

// The most that the deceleration allows as a step ends.
pub spec fn Move.exit_energy(self, step: Int) -> Int {
  2 * @end_speed * @end_speed + 4 * @deceleration * (@steps - 1 - step)
}

pub spec fn Move.slow_end_energy(self, step: Int) -> Int {
  min(@entry_energy(step), @exit_energy(step))
}

// This is where the ramps cross, rounded down, if that's below the cruise speed.
pub spec fn Move.top_energy(self) -> Int {
  min(@crossing() / max(@acceleration + @deceleration, 1), @cruise_energy())
}

// Where the ramps cross, the energy is this divided by the sum of their rates.
pub spec fn Move.crossing(self) -> Int {
  @deceleration * @entry_energy(@steps) + @acceleration * @exit_energy(@steps - 1)
}

// Whether a ramp ends partway through this step.
pub spec fn Move.is_corner(self, step: Int) -> Bool {
  not (@rises_throughout(step) or @cruises_at(step) or @falls_throughout(step))
}

pub spec fn Move.rises_throughout(self, step: Int) -> Bool {
  @entry_energy(step) + 4 * @acceleration <= min(@exit_energy(step), @cruise_energy())
}

pub spec fn Move.falls_throughout(self, step: Int) -> Bool {
  @exit_energy(step) + 4 * @deceleration <= min(@entry_energy(step), @cruise_energy())
}

pub spec fn Move.corner_length(self, step: Int) -> Int {
  64 * @timer_frequency
    + corners.lost_length(@timer_frequency, @top_energy(), @entry_energy(step), @acceleration)
    + corners.lost_length(@timer_frequency, @top_energy(), @exit_energy(step), @deceleration)
}

// A corner may be taken with less than its energy, but never with less than this.
pub spec fn Move.least_energy(self, step: Int) -> Int {
  if @is_corner(step) { @slow_end_energy(step) } else { @energy(step) }
}

// A step's phase is the limit on its slow end. The ties are settled too, so only one pair of
// boundaries fits a move.
pub spec fn Move.has_phases(self, cruise_from: Int, brake_from: Int) -> Bool {
  0 <= cruise_from <= brake_from <= @steps
    and (every step in 0..cruise_from { @accelerates_at(step) })
    and (every step in cruise_from..brake_from { @cruises_at(step) })
    and (every step in brake_from..@steps { @decelerates_at(step) })
}

pub spec fn Move.accelerates_at(self, step: Int) -> Bool {
  @entry_energy(step) < min(@exit_energy(step), @cruise_energy())
}

pub spec fn Move.cruises_at(self, step: Int) -> Bool { @slow_end_energy(step) >= @cruise_energy() }

pub spec fn Move.decelerates_at(self, step: Int) -> Bool {
  @exit_energy(step) <= @entry_energy(step) and @exit_energy(step) < @cruise_energy()
}
