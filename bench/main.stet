// Times single calls, batches and changes of step count, on a move that's all ramps and on one that
// mostly cruises, and times each of them cut into a path.
import stepper { Move, Path, PathProfile, Profile, Segment }

type BatchSize = u16 where it >= 1

const batch_sizes: List<BatchSize> = [4, 8, 16, 64, 1024]
const path_segments = 100_000
const timed_changes = 1_000_000

// The sum of the intervals is returned so that the work can't be optimized away.
fn run_singly(profile: Profile) -> Int {
  var total = 0
  for interval in copy profile { total += interval }
  total
}

fn run_in_batches(planned: Profile, size: BatchSize) -> Int {
  var profile = planned, total = 0, buffer = List.filled(size, u32(0))
  while profile.remaining_steps() > 0 {
    decreases profile.remaining_steps()

    count = profile.fill(edit buffer)
    total += sum(buffer[..count])
  }

  total
}

fn run_path_singly(edit profile: PathProfile) -> Int {
  var total = 0
  while profile.next() is some(interval) { total += interval }
  total
}

fn run_path_in_batches(edit profile: PathProfile) -> Int {
  var total = 0, buffer = [u32(0); 64]
  while profile.remaining_steps() > 0 {
    decreases profile.remaining_steps()

    count = profile.fill(edit buffer)
    total += sum(buffer[..count])
  }

  total
}

// A batch's total can't wrap. The operator only lets the loop be vectorized, so that adding up the
// intervals takes little of the time that's measured.
fn sum(intervals: [u32]) -> Int {
  var total = 0
  for interval in intervals { total +%= Int(interval) }
  total
}

fn time(name: Str, move: Move, run: fn() -> Int) {
  start = Clock.monotonic()
  ticks = run()
  nanoseconds = (Clock.monotonic() - start).float_seconds() * 1e9 / F64(move.steps)
  Console.print(
    "  {name.pad_end(15)} {nanoseconds.to_fixed(2).pad_start(6)} ns a step, {ticks} ticks"
  )
}

fn time_path(move: Move) {
  path = Path {
    segments: List.filled_by(path_segments, at => Segment {
      steps: u32((move.steps + at) / path_segments),
      cruise_speed: move.cruise_speed,
    }),
    acceleration: move.acceleration,
    deceleration: move.deceleration,
    timer_frequency: move.timer_frequency,
  }

  start = Clock.monotonic()
  var singly = stepper.plan_path(path)
  Console.print("  as {path_segments} segments, planned in {(Clock.monotonic() - start).ms()} ms")

  var in_batches = copy singly
  time("single calls", move, () => run_path_singly(edit singly))
  time("batches of 64", move, () => run_path_in_batches(edit in_batches))
}

// Each count is the move's own or a little more, and is given before the first step.
fn time_changes(planned: Profile) {
  var profile = planned
  start = Clock.monotonic()
  for change in 0..timed_changes {
    profile.change_steps(planned.move.steps.saturating_add(u32(change)))
  }

  nanoseconds = (Clock.monotonic() - start).float_seconds() * 1e9 / F64(timed_changes)
  Console.print("  changed to {profile.move.steps} steps, in {nanoseconds.to_fixed(0)} ns a change")
}

fn requested_steps() -> u32? {
  match Env.args() {
    [] => 50_000_000
    [count] if count.to_int() is some(steps) and steps > 0 => u32.of(steps)
    else => none
  }
}

fn main() -> u8 {
  steps = requested_steps() else {
    Log.line("usage: bench [STEPS]")
    return 2
  }

  triangle = Move {
    steps,
    cruise_speed: 500_000,
    acceleration: 50,
    deceleration: 50,
    timer_frequency: 168_000_000,
  }

  trapezoid = Move { ..triangle, acceleration: 1_000_000, deceleration: 1_000_000 }
  for (name, move) in [("Triangle", triangle), ("Trapezoid", trapezoid)] {
    Console.print("{name} of {steps} steps")
    profile = stepper.plan(move)
    time("single calls", move, () => run_singly(profile))
    for size in batch_sizes {
      time("batches of {size}", move, () => run_in_batches(profile, size))
    }

    time_changes(profile)
    time_path(move)
  }

  0
}
