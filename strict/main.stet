// A user's program that forbids panics, which test/strict.sh releases in a project of its own.

must not panic

import stepper { Move, Path, Segment }

const plotter = Move {
  steps: 10_000,
  cruise_speed: 4000,
  acceleration: 8000,
  deceleration: 16_000,
  timer_frequency: 1_000_000,
}

fn run_move() {
  var profile = stepper.plan(plotter), buffer = [u32(0); 4]
  if profile.next() is some(ticks) { Console.print("{ticks}") }
  count = profile.fill(edit buffer)
  Console.print("{buffer[..count]}")
  profile.change_steps(10_040)
}

fn run_path() {
  var profile = stepper.plan_path(Path {
    segments: [
      Segment { steps: 2000, cruise_speed: 4000 },
      Segment { steps: 500, cruise_speed: 1000, end_limit: 300 },
      Segment { steps: 2000, cruise_speed: 4000 },
    ],
    acceleration: 10_000,
    deceleration: 10_000,
    timer_frequency: 1_000_000,
  })

  var buffer = [u32(0); 4]
  if profile.next() is some(ticks) { Console.print("{ticks}") }
  count = profile.fill(edit buffer)
  Console.print("{buffer[..count]}")
}

fn main() {
  run_move() catch reason { Console.print("{reason}") }
  run_path() catch reason { Console.print("{reason}") }
}
