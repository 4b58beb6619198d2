// Defines what it is for intervals to keep to a motor's limits, in ticks and speeds. The promises
// are stated in these terms, so a reader has to trust this file.
import ../legs { Leg }
import ../stepper { Move, Path }

// How fast the motor's speed may change, and the timer that its intervals are counted on.
pub spec data Rates { acceleration: Int, deceleration: Int, frequency: Int }

pub spec fn move_rates(move: Move) -> Rates {
  Rates {
    acceleration: move.acceleration,
    deceleration: move.deceleration,
    frequency: move.timer_frequency,
  }
}

pub spec fn path_rates(path: Path) -> Rates {
  Rates {
    acceleration: path.acceleration,
    deceleration: path.deceleration,
    frequency: path.timer_frequency,
  }
}

pub spec fn leg_rates(leg: Leg) -> Rates {
  Rates {
    acceleration: leg.acceleration,
    deceleration: leg.deceleration,
    frequency: leg.timer_frequency,
  }
}

// Whether the motor can get from one interval to another in `distance` steps, given that the slower
// of the two may have been rounded up by a tick.
pub spec fn follows(rates: Rates, earlier: Int, later: Int, distance: Int) -> Bool {
  gains_at_most(rates.frequency, earlier - 1, later, 2 * rates.acceleration * distance)
    and gains_at_most(rates.frequency, later - 1, earlier, 2 * rates.deceleration * distance)
}

// (frequency / fast)² - (frequency / slow)² <= gain, multiplied out.
pub spec fn gains_at_most(frequency: Int, slow: Int, fast: Int, gain: Int) -> Bool {
  frequency * frequency * (slow * slow - fast * fast) <= gain * slow * slow * fast * fast
}

// Whether the motor can get from one interval to the next, in the time between their middles.
pub spec fn follows_in_time(rates: Rates, earlier: Int, later: Int) -> Bool {
  gains_in_time(rates.frequency, earlier - 1, later, rates.acceleration)
    and gains_in_time(rates.frequency, later - 1, earlier, rates.deceleration)
}

// frequency / fast - frequency / slow <= rate * (slow + fast) / (2 * frequency), multiplied out.
pub spec fn gains_in_time(frequency: Int, slow: Int, fast: Int, rate: Int) -> Bool {
  2 * frequency * frequency * (slow - fast) <= rate * slow * fast * (slow + fast)
}

// Whether the motor can get from the start speed to an interval in `distance` steps.
pub spec fn follows_start(rates: Rates, start_squared: Int, interval: Int, distance: Int) -> Bool {
  highest_speed_squared = start_squared + 2 * rates.acceleration * distance
  lowest_speed_squared = start_squared - 2 * rates.deceleration * distance
  frequency_squared = rates.frequency * rates.frequency

  frequency_squared <= interval * interval * highest_speed_squared
    and frequency_squared >= (interval - 1) * (interval - 1) * lowest_speed_squared
}

// Whether a smooth ramp from `speed` covers a step in this interval, by x = ut + at² / 2. Braking
// to that speed is the same, run backward.
pub spec fn has_time_for_ramp(frequency: Int, interval: Int, speed: Int, rate: Int) -> Bool {
  2 * speed * interval * frequency + rate * interval * interval >= 2 * frequency * frequency
}

// Whether this is the shortest interval that keeps to the cruise speed.
pub spec fn is_cruise_interval(frequency: Int, interval: Int, cruise_speed: Int) -> Bool {
  (interval - 1) * cruise_speed < frequency <= interval * cruise_speed
}
