// The promise that a path keeps to its acceleration and deceleration, even across joints.
part of proved

// Runs a path, and compares its steps as `run` does a move's.
pub fn run_against_rates(path: Path) -> List<u32> {
  spec rates = limits.path_rates(path)
  spec start_squared = path.start_speed * path.start_speed

  claim succeeds == path.is_possible()
  claim if succeeds {
    every step, interval in result {
      limits.follows_start(rates, start_squared, interval, step + 1)
    }
  }

  claim if succeeds {
    every late in 0..result.size {
      every early in 0..late {
        limits.follows(rates, result[early], result[late], late - early)
      }
    }
  }

  claim if succeeds {
    every step in 1..result.size {
      limits.follows_in_time(rates, result[step - 1], result[step])
    }
  }

  intervals = run_path(path)
  prove every step, interval in intervals {
    limits.follows_start(rates, start_squared, interval, step + 1)
  } by {
    one_path_step(path, step, interval)
  }

  // Any two steps are compared directly, so the tick of slack can't add up from joint to joint.
  prove every late in 0..intervals.size {
    every early in 0..late {
      limits.follows(rates, intervals[early], intervals[late], late - early)
    }
  } by {
    // This has the cases for steps in one segment, and in different ones.
    two_path_steps(path, early, intervals[early], late, intervals[late])
  }

  prove every step in 1..intervals.size {
    limits.follows_in_time(rates, intervals[step - 1], intervals[step])
  } by {
    two_path_steps(path, step - 1, intervals[step - 1], step, intervals[step])
    leg_limits.distance_is_stricter(
      path.timer_frequency,
      intervals[step - 1] - 1,
      intervals[step],
      path.acceleration,
    )
  }

  intervals
}
