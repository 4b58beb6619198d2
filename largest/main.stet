// Runs moves of the most steps that there can be, and long paths, for test/largest.sh. The claims
// cover the source, and this covers the optimized vector code that's made from it.
import stepper { Move, Path, Profile, Segment }

// Single calls are slower, so only one batch in this many is compared with them.
const batches_per_comparison = 64

data Mismatch { position: u32 }
data WrongEnd { steps: Int, ticks: Int }
data WrongLastStep { steps: Int, interval: Int }
data TooSlow { took: Duration }

fn compare(before: Profile, batch: [u32]) {
  var single = before
  for interval in batch {
    if single.next() != interval { fail Mismatch { position: single.position } }
  }
}

// A batch's total can't wrap. The operator only lets the loop be vectorized.
fn sum(batch: [u32]) -> Int {
  var total = 0
  for interval in batch { total +%= Int(interval) }
  total
}

// The total has to be within the limits that README.md gives around the textbook's time.
fn check(move: Move, textbook_seconds: F64) {
  var profile = stepper.plan(move), buffer = [u32(0); 1000], batches = 0, steps = 0, ticks = 0
  longest = profile.longest_interval() else panic("the move has steps")
  loop {
    before = copy profile
    count = profile.fill(edit buffer)
    if count == 0 { break }
    if batches % batches_per_comparison == 0 or count < buffer.size {
      compare(before, buffer[..count])
    }

    batches += 1
    steps += count
    ticks += sum(buffer[..count])
  }

  excess = F64(ticks) - textbook_seconds * F64(move.timer_frequency)
  is_on_time = 0.0 <= excess <= F64(steps) + F64(longest) * 2.0 / 3.0
  if steps != move.steps or profile.next() is not none or not is_on_time {
    fail WrongEnd { steps, ticks }
  }
}

fn path_of(take segments: List<Segment>) -> Path {
  Path { segments, acceleration: 8000, deceleration: 8000, timer_frequency: 1_000_000 }
}

// Returns a path's steps and ticks, once it has been run in batches.
fn run_path(path: Path) -> (Int, Int) {
  var profile = stepper.plan_path(path), buffer = [u32(0); 1000], steps = 0, ticks = 0
  loop {
    count = profile.fill(edit buffer)
    steps += count
    ticks += sum(buffer[..count])
    if count < buffer.size { return (steps, ticks) }
  }
}

// The path takes as long as its two ramps do in a short move, and 250 ticks for each other step.
fn check_longest_segments() {
  (_, ramp_ticks) = run_path(path_of([Segment { steps: 2000, cruise_speed: 4000 }]))
  longest = Segment { steps: u32.max_value(), cruise_speed: 4000 }
  (steps, ticks) = run_path(path_of([longest, longest]))
  if steps != 8_589_934_590 or ticks != ramp_ticks + 250 * (steps - 2000) {
    fail WrongEnd { steps, ticks }
  }
}

// Planning and running this path take about 20 ms together, so the limit has room for a slow
// machine.
fn check_many_segments() {
  var segments = List.filled_by(100_000, at => Segment {
    steps: 5,
    cruise_speed: u32(200 + at % 300),
    end_limit: u32(at % 250),
  })

  segments.grow_by(100_000, Segment { steps: 0, cruise_speed: 4000 })
  segments.push(Segment { steps: 1, cruise_speed: 4000 })
  path = path_of(segments)

  start = Clock.monotonic()
  var profile = stepper.plan_path(path), steps = 0, ticks = 0
  while profile.current_segment() is not none {
    decreases profile.remaining_steps()

    ticks += profile.next() else panic("a segment has steps left")
    steps += 1
  }

  took = Clock.monotonic() - start
  if took > 1s { fail TooSlow { took } }
  if steps != 500_001 or run_path(path) != (steps, ticks) { fail WrongEnd { steps, ticks } }
}

// Two ticks are the interval at every speed down to half of the cruise speed, so this move can be
// changed more than a billion steps into its braking. Comparing each of those would take seconds.
fn check_changes() {
  move = Move {
    steps: u32.max_value() - 1000,
    cruise_speed: 99_999,
    acceleration: 1_000_000,
    deceleration: 2,
    timer_frequency: 100_000,
  }

  var profile = stepper.plan(move), buffer = [u32(0); 1000], steps = 0
  for _ in 0..3_000_000 { steps += profile.fill(edit buffer) }

  start = Clock.monotonic()
  for change in 1..=1000 { profile.change_steps(move.steps + u32(change)) }
  took = Clock.monotonic() - start
  if took > 1s { fail TooSlow { took } }

  // The last step brakes to rest, which takes a second.
  var last = 0
  while profile.remaining_steps() > 0 {
    decreases profile.remaining_steps()

    count = profile.fill(edit buffer)
    steps += count
    last = buffer[count - 1]
  }

  if steps != u32.max_value() or last != 100_000 { fail WrongLastStep { steps, interval: last } }
}

fn main() {
  check_changes()
  check_many_segments()
  check_longest_segments()

  triangle = Move {
    steps: u32.max_value(),
    cruise_speed: 500_000,
    acceleration: 50,
    deceleration: 50,
    timer_frequency: 168_000_000,
  }

  check(triangle, 2.0 * (F64(triangle.steps) / 50.0).sqrt())

  // Each ramp takes 500 seconds, and so loses 250.
  trapezoid = Move {
    ..triangle,
    acceleration: 1000,
    deceleration: 1000,
    timer_frequency: 72_000_000,
  }

  check(trapezoid, F64(trapezoid.steps) / 500_000.0 + 500.0)
}
