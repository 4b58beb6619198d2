// Moves a plotter's axis in both of the ways that the package offers, and draws its speed.
import stepper { Move, Profile }

const axis = Move {
  steps: 0,
  cruise_speed: 4000,
  acceleration: 16_000,
  deceleration: 32_000,
  timer_frequency: 1_000_000,
}

// Stands in for a timer's interrupt handler, which runs once for each pulse.
fn run_by_interrupts(edit profile: Profile) {
  while profile.next() is some(interval) {
    // A real handler would load `interval` into its timer here, and pulse when that runs out.
    draw(profile.position, interval)
  }
}

// Stands in for a DMA handler, which runs whenever the timer has used up a buffer.
fn run_by_dma(edit profile: Profile) {
  var buffer = [u32(0); 64]
  while profile.remaining_steps() > 0 {
    decreases profile.remaining_steps()

    count = profile.fill(edit buffer)

    // A real handler would start a transfer of `buffer[..count]` here.
    draw(profile.position, buffer[count - 1])
  }
}

fn draw(position: u32, interval: u32) {
  bar = "#".repeat(axis.timer_frequency / interval / 100)
  Console.print("  step {"{position}".pad_start(4)} {"{interval}".pad_start(6)} ticks  {bar}")
}

fn describe(profile: Profile) {
  phases = profile.phases()
  parts = "{phases.accelerating} up, {phases.cruising} cruising, {phases.decelerating} down"
  Console.print("{profile.move.steps} steps: {parts}")
}

fn main() {
  var short = stepper.plan(Move { ..axis, steps: 9 })
  describe(short)
  run_by_interrupts(edit short)

  var long = stepper.plan(Move { ..axis, steps: 1100 })
  describe(long)
  run_by_dma(edit long)
}
