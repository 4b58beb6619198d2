// Runs moves of the most steps that there can be, for test/largest.sh. The claims cover the source,
// and this covers the optimized vector code that's made from it.
import stepper { Move, Profile }

// Single calls are slower, so only one batch in this many is compared with them.
const batches_per_comparison = 64

data Mismatch { position: u32 }
data WrongEnd { steps: Int, ticks: Int }

fn compare(before: Profile, batch: [u32]) {
  var single = before
  for interval in batch {
    if single.next() != interval { fail Mismatch { position: single.position } }
  }
}

// A batch's total can't wrap. The operator only lets the loop be vectorized.
fn sum(batch: [u32]) -> Int {
  var total = 0
  for interval in batch { total +%= Int(interval) }
  total
}

// The total has to be within the limits that README.md gives around the textbook's time.
fn check(move: Move, textbook_seconds: F64) {
  var profile = stepper.plan(move), buffer = [u32(0); 1000], batches = 0, steps = 0, ticks = 0
  longest = profile.longest_interval() else panic("the move has steps")
  loop {
    before = copy profile
    count = profile.fill(edit buffer)
    if count == 0 { break }
    if batches % batches_per_comparison == 0 or count < buffer.size {
      compare(before, buffer[..count])
    }

    batches += 1
    steps += count
    ticks += sum(buffer[..count])
  }

  excess = F64(ticks) - textbook_seconds * F64(move.timer_frequency)
  is_on_time = 0.0 <= excess <= F64(steps) + F64(longest) * 2.0 / 3.0
  if steps != move.steps or profile.next() is not none or not is_on_time {
    fail WrongEnd { steps, ticks }
  }
}

fn main() {
  triangle = Move {
    steps: u32.max_value(),
    cruise_speed: 500_000,
    acceleration: 50,
    deceleration: 50,
    timer_frequency: 168_000_000,
  }

  check(triangle, 2.0 * (F64(triangle.steps) / 50.0).sqrt())

  // Each ramp takes 500 seconds, and so loses 250.
  trapezoid = Move {
    ..triangle,
    acceleration: 1000,
    deceleration: 1000,
    timer_frequency: 72_000_000,
  }

  check(trapezoid, F64(trapezoid.steps) / 500_000.0 + 500.0)
}
