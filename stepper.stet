// Plans a stepper motor's move, and gives the interval before each of its pulses in timer ticks.

pub module

// A `proved require` in this package mustn't call an ordinary function, even through a spec
// function and even `u32.max_value()`. If one does, the proofs still pass here, but a program that
// says this line too is told that every call may panic. test/strict.sh checks for that.
must not panic

import ./legs { Leg, Schedule }

part changes, paths, lemmas/paths

// The highest frequency whose energy (see legs.stet), at one step for each tick, fits in an Int. At
// this frequency the longest possible interval still fits in a u32.
pub const max_timer_frequency = 2_147_483_647

pub data Move {
  steps: u32,
  start_speed: u32 = 0,  // In steps per second.
  cruise_speed: u32,     // In steps per second.
  end_speed: u32 = 0,    // In steps per second.
  acceleration: u32,     // In steps per second squared.
  deceleration: u32,     // In steps per second squared.
  timer_frequency: u32,  // In ticks per second.
}

pub type PlanError =
  | zero_cruise_speed
  | zero_acceleration
  | zero_deceleration
  | timer_too_fast
  | timer_too_slow
  | start_above_cruise
  | end_above_cruise
  | cannot_stop(u32)   // Holds the highest start speed from which the move could slow in time.
  | cannot_reach(u32)  // Holds the highest end speed that the move could reach.

PlanError is Shown {
  fn text(self) -> Text {
    match self {
      :zero_cruise_speed => "the cruise speed is zero"
      :zero_acceleration => "the acceleration is zero"
      :zero_deceleration => "the deceleration is zero"
      :timer_too_fast => "the timer frequency is above {max_timer_frequency} Hz"
      :timer_too_slow => "the timer frequency is below the cruise speed"
      :start_above_cruise => "the start speed is above the cruise speed"
      :end_above_cruise => "the end speed is above the cruise speed"
      :cannot_stop(speed) => "the move is too short to stop from above {speed} steps per second"
      :cannot_reach(speed) => "the move is too short to end at above {speed} steps per second"
    }
  }
}

// How many of a move's steps are in each phase. A triangular move has no cruising steps.
pub data Phases { accelerating: u32, cruising: u32, decelerating: u32 }

// A planned move, and how far it has got. It's a plain value, so a copy can be run ahead to preview
// the move.
pub type Profile {
  pub readonly move: Move,
  pub readonly position: u32,  // The number of intervals that have been given out.
  schedule: Schedule,
}
  claim @move.is_possible()
  claim @position <= @move.steps
  claim @schedule.fits(@move.leg())

// Checks a move, and divides it into phases.
pub fn plan(move: Move) -> Profile fails PlanError {
  claim succeeds == move.is_possible()
  claim if succeeds { result.move == move and result.position == 0 }
  claim if fails PlanError(reason) { move.has_fault(reason) }

  if move.cruise_speed == 0 { fail :zero_cruise_speed }
  if move.acceleration == 0 { fail :zero_acceleration }
  if move.deceleration == 0 { fail :zero_deceleration }
  if move.timer_frequency > max_timer_frequency { fail :timer_too_fast }
  if move.timer_frequency < move.cruise_speed { fail :timer_too_slow }
  if move.start_speed > move.cruise_speed { fail :start_above_cruise }
  if move.end_speed > move.cruise_speed { fail :end_above_cruise }

  (start_squared, end_squared) = (squared(move.start_speed), squared(move.end_speed))
  stoppable_squared = end_squared + 2 * i128(move.deceleration) * move.steps
  reachable_squared = start_squared + 2 * i128(move.acceleration) * move.steps
  if start_squared > stoppable_squared { fail :cannot_stop(u32(Int(stoppable_squared).isqrt())) }
  if end_squared > reachable_squared { fail :cannot_reach(u32(Int(reachable_squared).isqrt())) }

  Profile { move, position: 0, schedule: move.leg().schedule() }
}

pub fn Profile.phases(self) -> Phases {
  claim result.accelerating + result.cruising + result.decelerating == @move.steps
  claim @move.leg().has_phases(result.accelerating, result.accelerating + result.cruising)

  Phases {
    accelerating: @schedule.cruise_from,
    cruising: @schedule.brake_from - @schedule.cruise_from,
    decelerating: @move.steps - @schedule.brake_from,
  }
}

pub fn Profile.remaining_steps(self) -> u32 {
  claim @position + result == @move.steps

  @move.steps - @position
}

pub Profile is Iterator {
  // Returns the ticks to wait before the next pulse, or none if no steps are left.
  fn next(edit self) -> u32? {
    claim never allocates
    claim never frees
    claim terminates
    claim (result is none) == (old @position == @move.steps)
    claim if result is some(interval) { @move.has_interval(old @position, interval) }
    claim @position == min(old @position + 1, @move.steps)
    claim result is none or old @position < @position <= @move.steps  // So a caller's loop ends.
    claim @move == old @move
    claim self == Profile { ..old self, position: @position }

    step = @position
    if step == @move.steps { return none }
    @position += 1

    // Making the leg first would slow a cruising step by about a fifth.
    if @schedule.is_cruising(step) { return @schedule.cruise_interval }
    @schedule.interval_at(@move.leg(), step)
  }
}

// Writes the next intervals to the start of `out`, and returns how many there are. That's less than
// `out.size` only if the steps run out, and the rest of `out` is then left as it was.
pub fn Profile.fill(edit self, edit out: [u32]) -> Size {
  claim same as Profile.plain_fill
  claim result == min(out.size, (old self).remaining_steps())
  claim @position == old @position + result and @move == old @move
  claim never allocates
  claim never frees
  claim terminates

  count = min(out.size, @remaining_steps())
  @schedule.write_intervals(@move.leg(), @position, edit out[..count])

  // After each pass, the plain loop has moved one step on, and written the same interval.
  prove every at in 0..count + 1 {
    Profile.plain_fill.after(at).self == Profile { ..self, position: u32(@position + at) }
  }

  prove every at in 0..count { Profile.plain_fill.after(at + 1).out[at] == out[at] } by {
    legs.interval_is_unique(
      @move.leg(),
      @position + at,
      Profile.plain_fill.after(at + 1).out[at],
      out[at],
    )
  }

  prove every at in 0..count + 1 {
    Profile.plain_fill.after(at).out == out[..at] + (old out)[at..]
  }

  @position += u32(count)
  count
}

// Says what `fill` has to do.
fn Profile.plain_fill(edit self, edit out: [u32]) -> Size {
  for at in 0..out.size { out[at] = @next() else return at }
  out.size
}

// Returns the longest interval in the whole move, or none if it has no steps. Check this before
// driving a timer that's narrower than 32 bits.
pub fn Profile.longest_interval(self) -> u32? {
  claim (result is none) == (@move.steps == 0)
  claim if result is some(longest) {
    every step in 0..@move.steps { @move.leg().is_at_most(step, longest) }
  }

  claim if result is some(longest) {
    @move.has_interval(0, longest) or @move.has_interval(@move.steps - 1, longest)
  }

  if @move.steps == 0 { return none }
  @schedule.longest_interval(@move.leg())
}

internal fn Move.leg(self) -> Leg {
  Leg {
    steps: @steps,
    start_squared: squared(@start_speed),
    cruise_speed: @cruise_speed,
    end_squared: squared(@end_speed),
    acceleration: @acceleration,
    deceleration: @deceleration,
    timer_frequency: @timer_frequency,
  }
}

fn squared(speed: u32) -> u64 { u64(speed) * speed }

// The rest of this file defines the terms that the claims use.

pub spec fn Move.is_possible(self) -> Bool {
  1 <= @cruise_speed <= @timer_frequency <= max_timer_frequency
    and @acceleration >= 1
    and @deceleration >= 1
    and @start_speed <= @cruise_speed
    and @end_speed <= @cruise_speed
    and @can_stop(@start_speed, @end_speed)
    and @can_reach(@start_speed, @end_speed)
}

pub spec fn Move.has_fault(self, reason: PlanError) -> Bool {
  match reason {
    :zero_cruise_speed => @cruise_speed == 0
    :zero_acceleration => @acceleration == 0
    :zero_deceleration => @deceleration == 0
    :timer_too_fast => @timer_frequency > max_timer_frequency
    :timer_too_slow => @timer_frequency < @cruise_speed
    :start_above_cruise => @start_speed > @cruise_speed
    :end_above_cruise => @end_speed > @cruise_speed
    :cannot_stop(highest) => highest < @start_speed and every start_speed: u32 {
      Move { ..self, start_speed }.is_possible()
        == (start_speed <= highest and @can_reach(start_speed, @end_speed))
    }
    :cannot_reach(highest) => highest < @end_speed and every end_speed: u32 {
      Move { ..self, end_speed }.is_possible()
        == (end_speed <= highest and @can_stop(@start_speed, end_speed))
    }
  }
}

pub spec fn Move.can_stop(self, start_speed: Int, end_speed: Int) -> Bool {
  start_speed * start_speed <= end_speed * end_speed + 2 * @deceleration * @steps
}

pub spec fn Move.can_reach(self, start_speed: Int, end_speed: Int) -> Bool {
  end_speed * end_speed <= start_speed * start_speed + 2 * @acceleration * @steps
}

pub spec fn Move.has_interval(self, step: Int, interval: Int) -> Bool {
  @leg().has_interval(step, interval)
}
