// A user's program that forbids panics, which test/strict.sh releases in a project of its own. It
// makes every public call, since a release only proves the code that it reaches.

must not panic

import stepper { Move, Path, Segment }

const plotter = Move {
  steps: 10_000,
  cruise_speed: 4000,
  acceleration: 8000,
  deceleration: 16_000,
  timer_frequency: 1_000_000,
}

fn run_move() {
  var profile = stepper.plan(plotter), buffer = [u32(0); 4]
  if profile.next() is some(ticks) { Console.print("{ticks}") }
  count = profile.fill(edit buffer)
  Console.print("{buffer[..count]}")
  profile.change_steps(10_040)
  Console.print("{profile.remaining_steps()} left of {profile.phases()}")
  if profile.longest_interval() is some(ticks) { Console.print("at most {ticks}") }
  profile.change_steps(4) catch reason { Console.print("{reason}") }
}

fn run_path() {
  var profile = stepper.plan_path(Path {
    segments: [
      Segment { steps: 2000, cruise_speed: 4000 },
      Segment { steps: 500, cruise_speed: 1000, end_limit: 300 },
      Segment { steps: 2000, cruise_speed: 4000 },
    ],
    acceleration: 10_000,
    deceleration: 10_000,
    timer_frequency: 1_000_000,
  })

  var buffer = [u32(0); 4]
  if profile.next() is some(ticks) { Console.print("{ticks}") }
  count = profile.fill(edit buffer)
  Console.print("{buffer[..count]}")
  if profile.current_segment() is some(segment) {
    Console.print("{profile.remaining_steps()} left, in {segment}")
  }

  if profile.longest_interval() is some(ticks) { Console.print("at most {ticks}") }
}

fn main() {
  run_move() catch reason { Console.print("{reason}") }
  run_path() catch reason { Console.print("{reason}") }
}
