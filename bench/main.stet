// Times single calls and batches, on a move that's all ramps and on one that mostly cruises.
import stepper { Move, Profile }

type BatchSize = u16 where it >= 1

const batch_sizes: List<BatchSize> = [4, 8, 16, 64, 1024]

// The sum of the intervals is returned so that the work can't be optimized away.
fn run_singly(profile: Profile) -> Int {
  var total = 0
  for interval in copy profile { total += interval }
  total
}

fn run_in_batches(planned: Profile, size: BatchSize) -> Int {
  var profile = planned, total = 0, buffer = List.filled(size, u32(0))
  while profile.remaining_steps() > 0 {
    decreases profile.remaining_steps()

    count = profile.fill(edit buffer)
    total += sum(buffer[..count])
  }

  total
}

fn sum(intervals: [u32]) -> Int {
  var total = 0
  for interval in intervals { total +%= Int(interval) }
  total
}

fn time(name: Str, move: Move, run: fn(Profile) -> Int) {
  start = Clock.monotonic()
  ticks = run(stepper.plan(move))
  nanoseconds = (Clock.monotonic() - start).float_seconds() * 1e9 / F64(move.steps)
  Console.print(
    "  {name.pad_end(15)} {nanoseconds.to_fixed(2).pad_start(6)} ns a step, {ticks} ticks"
  )
}

fn requested_steps() -> u32? {
  match Env.args() {
    [] => 50_000_000
    [count] if count.to_int() is some(steps) and steps > 0 => u32.of(steps)
    else => none
  }
}

fn main() -> u8 {
  steps = requested_steps() else {
    Log.line("usage: bench [STEPS]")
    return 2
  }

  triangle = Move {
    steps,
    cruise_speed: 500_000,
    acceleration: 50,
    deceleration: 50,
    timer_frequency: 168_000_000,
  }

  trapezoid = Move { ..triangle, acceleration: 1_000_000, deceleration: 1_000_000 }
  for (name, move) in [("Triangle", triangle), ("Trapezoid", trapezoid)] {
    Console.print("{name} of {steps} steps")
    time("single calls", move, profile => run_singly(profile))
    for size in batch_sizes {
      time("batches of {size}", move, profile => run_in_batches(profile, size))
    }
  }

  0
}
