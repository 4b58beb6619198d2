# stepper
Plans a stepper motor's move, and gives the gap before each of its pulses in timer ticks. The motor speeds up, cruises, and brakes to rest on its last step. A move that's too short to reach its cruise speed becomes a triangle with a lower peak.

Add the package with `stet add DIR motion/stepper`, where DIR is this folder.

```stet
import motion/stepper { Move }

fn main() {
  var profile = stepper.plan(Move {
    steps: 10_000,
    start_speed: 0,  // Steps per second.
    cruise_speed: 4000,
    acceleration: 8000,  // Steps per second squared.
    deceleration: 16_000,
    timer_frequency: 1_000_000,  // Ticks per second.
  })

  // In a timer's interrupt handler: wait this long, and then pulse.
  if profile.next() is some(ticks) { Console.print("{ticks}") }  // 15812

  // For a timer that's fed by DMA: send only the first `count` intervals.
  var buffer = [u32(0); 4]
  count = profile.fill(edit buffer)
  Console.print("{buffer[..count]}")  // [7072, 5271, 4386, 3835]
}
```

| Call | What it does |
|-|-|
| `plan(move)` | Returns a `Profile`, a plain record of 52 bytes, or fails with a `PlanError`. |
| `profile.next()` | Returns the next interval, or none once the move is over. |
| `profile.fill(edit out)` | Writes the next intervals, and returns how many. The rest of `out` is left alone. |
| `profile.position`, `profile.remaining_steps()` | The number of intervals that have been given out, and that are left. |
| `profile.phases()` | The number of steps that accelerate, cruise and decelerate. |
| `profile.longest_interval()` | The move's longest interval. Check it if your timer has fewer than 32 bits. |

Every number is a u32, and the direction pin is yours to set. `plan` refuses a move unless:
- The cruise speed, the acceleration and the deceleration are above zero.
- `start_speed <= cruise_speed <= timer_frequency <= 2,147,483,647`. The last limit keeps the arithmetic of `next` and `fill` within 64 bits and every interval within 32.
- The move is at least as long as the braking distance from its start speed. If it isn't, `:cannot_stop` holds the highest start speed that would do.

Each interval is worked out from its step's number, so errors don't build up, and is rounded up to a whole tick. So a coarse timer runs slow: 3,000 steps per second is 334 ticks at 1 MHz, or 2,994 steps per second, and 2 ticks at 4 kHz, or only 2,000. A step in which a ramp ends is given time for that part of the ramp, so even a move of one step speeds up and then brakes.

`next` uses floating-point registers and `fill` uses vector registers too, so your interrupt entry has to save those.

demo/main.stet drives an axis both ways and draws its speed. Build it with `stet build demo/main.stet -o tmp/demo`.

## What's proved
`plan` accepts exactly the moves described above, and the reason that it gives for a refusal is true. After `:cannot_stop`, the same move is accepted from every start speed up to the one reported, and from none above it.

These hold for every move that `plan` accepts.
- A move gives exactly its step count of intervals.
- It ends at rest: the last step always decelerates, and takes at least as long as braking to a stop over one step. From rest, the first takes at least as long as accelerating over one.
- No step is faster than the cruise speed.
- Between any two steps, and between the start speed and any step, the speed changes no faster than the acceleration or deceleration allows, once the slower step is allowed to be one tick shorter. NOTES.md gives the formula. Between neighboring steps, that also holds when the change is measured over time and not distance.
- Each interval is its step's time on the planned speed curve (`Move.energy` in stepper.stet), rounded up. Only a step in which a ramp ends may be longer.
- No move is quicker than the textbook's, which is the quickest that a smoothly moving motor could make within the same limits. It's slower by at most a tick for each step, plus a third of its first and last intervals.
- `phases()` counts each step by the rule in NOTES.md. Intervals never grow while the move accelerates or shrink while it decelerates, and every cruising one is the cruise speed's, rounded up.
- A batch gives the same intervals as single calls, and leaves the profile in the same state.
- `next` and `fill` never allocate or free, and always return. No call panics.
- `longest_interval()` is the longest interval that the move gives.

The proofs stop at the intervals, so they say nothing of your timer's latency or of whether the motor keeps up. The limits on a change of speed compare whole steps, and the start speed counts as a step before the first (see NOTES.md). The textbook's time is taken from its formula (`takes_at_most` in textbook.stet), and that no smooth motor is quicker is assumed. The compiler checks that nothing allocates or frees in this package's own native builds, and not again in yours or in JavaScript.

## What's only tested
- That each ramp is within a step of its textbook length.
- That each single step takes at least the textbook's time for it, and at most 15.5% and two ticks more.
- That the vector code's estimates are right on ordinary ramps. A wrong one is caught on every call and worked out again, so it only costs time.
- The optimized machine code, on two moves of 4,294,967,295 steps (test/largest.sh).
- The wording of a refusal, and that a `Profile` takes 52 bytes.

Nothing has been tried on a real motor.

## Speed
bench/main.stet gave these times for each step on a Xeon server.

| | On a ramp | Cruising |
|-|-|-|
| `next` | 8 ns | 1.5 ns |
| `fill`, 64 at a time | 3 ns, or 5 without AVX-512 | 0.3 ns |
