# stepper
A stepper motor turns one step for each pulse that it's sent, so its speed is set by the time between pulses. This Stet package works out those times. It's for people who write motion controllers, such as those of plotters, pick-and-place rigs and camera sliders.

You describe a *move* by its step count, its speeds, and how hard the motor may speed up and brake. The package then gives you each *interval*, which is the number of your timer's ticks to wait before the next pulse. The motor speeds up, cruises, and brakes to its end speed, which is zero unless you give one. A move that's too short to reach its cruise speed becomes a triangle with a lower peak. You can change a move's step count while it runs, or join many segments into a *path* that doesn't stop between them.

**It can't be built for a microcontroller,** such as a Cortex-M, since Stet has no target yet for one, or for any 32-bit processor. [Where it runs](#where-it-runs) lists what it can be built for. Nothing has been tried on a real motor.

## Run a move
In an empty folder, create a program and add the package. `$STEPPER` stands for the folder that this README is in.

```sh
stet new . tool empty
stet add "$STEPPER" motion/stepper
```

Replace src/main.stet with this.

```stet
import motion/stepper { Move }

fn main() {
  var profile = stepper.plan(Move {
    steps: 10_000,
    start_speed: 0,  // Steps per second.
    cruise_speed: 4000,
    end_speed: 0,
    acceleration: 8000,  // Steps per second squared.
    deceleration: 16_000,
    timer_frequency: 1_000_000,  // Ticks per second.
  })

  // In a timer's interrupt handler: wait this long, and then pulse.
  if profile.next() is some(ticks) { Console.print("{ticks}") }

  // For a timer that's fed by DMA: send only the first `count` intervals.
  var buffer = [u32(0); 4]
  count = profile.fill(edit buffer)
  Console.print("{buffer[..count]}")
}
```

Then `stet run` prints the move's first interval, and a batch of the next four.

```text
15812
[7072, 5271, 4386, 3835]
```

For a longer example, demo/main.stet drives an axis by single calls and by batches, and draws its speed. Run it from the package's folder with `stet run demo/main.stet`.

## Moves
| Call | What it does |
|-|-|
| `plan(move)` | Returns a `Profile`, a plain record of 52 bytes, or fails with a `PlanError`. |
| `profile.next()` | Returns the next interval, or none if no steps are left. |
| `profile.fill(edit out)` | Writes the next intervals, and returns how many. The rest of `out` is left alone. |
| `profile.position`, `profile.remaining_steps()` | The number of intervals that have been given out, and that are left. |
| `profile.phases()` | The number of steps that accelerate, cruise and decelerate. |
| `profile.longest_interval()` | The move's longest interval. Check it if your timer has fewer than 32 bits. |
| `profile.change_steps(steps)` | Gives the move a new step count, or fails with a `ChangeError`. |

Every number is a u32, and the direction pin is yours to set. If your motor can start and stop dead at a pull-in speed, give that as both the start and the end speed. `plan` refuses a move unless:
- The cruise speed, the acceleration and the deceleration are above zero.
- `cruise_speed <= timer_frequency <= 2,147,483,647`. The last limit keeps the arithmetic of `next` and `fill` within 64 bits and every interval within 32.
- The start and end speeds are at most the cruise speed.
- The move is long enough to slow to its end speed. If it isn't, `:cannot_stop` holds the highest start speed that would do.
- It's long enough to speed up to its end speed. If it isn't, `:cannot_reach` holds the highest end speed that would do.

Each interval is worked out from its step's number, so errors don't build up, and is rounded up to a whole tick. So a coarse timer runs slow: 3,000 steps per second is 334 ticks at 1 MHz, or 2,994 steps per second, and 2 ticks at 4 kHz, or only 2,000. A *ramp* is a stretch of speeding up or of braking. A step in which a ramp ends is given time for that part of the ramp, so even a move of one step speeds up and then brakes.

`next` and `change_steps` use floating-point registers and `fill` uses vector registers too, so your interrupt entry has to save those.

## Changing the step count
```stet
// The camera has seen the part, which is 40 steps further on.
profile.change_steps(10_040) catch reason {
  Console.print("finish this move, and then make another: {reason}")
}
```

The count is the whole move's, from its first step. You can change it between any two calls, as often as you like, and in your interrupt handler, though showing a refusal as text allocates. The move carries on from its `position` as if it had been planned with the new count, so check `longest_interval()` again if your timer is narrow. Intervals that `fill` has written count as given, even if the timer hasn't sent them yet.

The count that the move already has is always accepted. Any other is refused for the first of these reasons that applies, and the move is then left as it was.

| Refusal | Why |
|-|-|
| `:below_position` | More steps than that have been given. |
| `:cannot_plan(reason)` | `plan` refuses that count, with this `PlanError`. |
| `:too_late_to_shorten` | The new move would already have begun to brake, and the motor hasn't slowed for it. |
| `:too_late_to_lengthen` | This move has begun to brake, and is slower than the new one would be. Or it has ended. |

A change is too late unless the intervals already given are the new move's too. That goes by whole ticks, so braking doesn't stop a change until it has lengthened an interval. After that, even a small change may be refused. A change is always in time if the next step comes before the shorter of the two moves decelerates. After 5,000 steps, the move above can be cut to 5,500 and no fewer, and it can be lengthened until it has given 9,500.

A move has *ended* once it has given at least one interval and has none left, whether by single calls, by a batch, or by being cut to the steps already given. Its motor may have stopped by then, so every higher count is refused as `:too_late_to_lengthen`, whatever its speeds. The last batch ends a move even if the timer hasn't sent it yet. A move that has given no intervals hasn't ended, even if it has no steps.

## Paths
```stet
import motion/stepper { Path, Segment }

fn main() {
  var profile = stepper.plan_path(Path {
    segments: [
      Segment { steps: 2000, cruise_speed: 4000 },
      Segment { steps: 500, cruise_speed: 1000, end_limit: 300 },  // A sharp bend follows.
      Segment { steps: 2000, cruise_speed: 4000 },
    ],
    acceleration: 10_000,
    deceleration: 10_000,
    timer_frequency: 1_000_000,
  })

  if profile.next() is some(ticks) { Console.print("{ticks}") }  // 14143
  Console.print("{profile.remaining_steps()}")  // 4499
}
```

A *joint* is where two segments meet, and a segment's `end_limit` is the highest speed at which it may be left. Each joint is passed at the highest speed that's within its limit and both neighbors' cruise speeds, that can be reached from the start, and from which every later joint and the end can still be met. Each segment then runs as a move between its two speeds, which needn't be whole numbers. An `end_limit` of zero is a full stop. A segment of no steps gives no intervals, but its cruise speed and its limit still apply.

| Call | What it does |
|-|-|
| `plan_path(path)` | Returns a `PathProfile`, or fails with a `PathError`. |
| `profile.next()`, `profile.fill(edit out)` | As for a move, straight across joints. A batch is short only if the steps run out. |
| `profile.remaining_steps()` | The steps that are left in the whole path, as an i128. |
| `profile.current_segment()` | The `index` of the next step's segment, counted from 0, and its `remaining_steps`. It's none if no steps are left. |
| `profile.longest_interval()` | The path's longest interval. |

A `PathProfile` owns about 100 bytes of heap for each segment that has steps, so plan, copy and drop it outside your interrupt handler.

`plan_path` refuses a path with no segments, and others for a move's reasons. `:zero_cruise_speed` and `:timer_too_slow` hold the first segment at fault. A path has a `start_speed` and an `end_speed` too, which are checked against the first and last segments' cruise speeds and are never lowered. So the speeds in `:cannot_stop` and `:cannot_reach` allow for every segment and limit, the last included.

## What's proved
Stet's compiler proves these promises for every move and path that the package accepts.

1. **The motor stops where it was sent.** A move or a segment gives exactly its step count of intervals. If a move's count was changed, that's the last count accepted.
2. **It never runs too fast.** A step's speed is the timer frequency divided by its interval, and that's never above the cruise speed of its move or segment.
3. **It slows in time.** The last step takes at least as long as braking to the end speed over one step, and the step before each of a path's limits does the same for that limit.
4. **It keeps to its acceleration and deceleration, within a tick.** That holds between any two steps, even in different segments, and between the start speed and any step, once the slower step is allowed to be one tick shorter. NOTES.md gives the formula.
5. **It takes close to the least possible time.** The *textbook's time* is the least that a smoothly moving motor needs within the same limits. A move, or a segment between its joints' speeds, takes at least that long. It takes longer by at most a tick for each step, plus a third of its first and last intervals.
6. **Batches and single calls agree.** A batch gives the same intervals as single calls, and leaves the profile in the same state.
7. **An interrupt handler can make the calls.** `next`, `fill` and `change_steps` never allocate or free, and always return. No call panics.

### What the proofs leave out
- They stop at the intervals, so they say nothing of your timer's latency or of whether the motor keeps up.
- A tick of rounding is a lot when intervals are short. At 1 MHz, going from 21 ticks to 20 is a leap of 2,381 steps per second, however low the acceleration is.
- The limits on a change of speed compare whole steps, and the start speed counts as a step before the first.
- The textbook's time comes from a formula (`takes_at_most` in promises/textbook.stet). It's assumed that no smooth motor is quicker.
- The compiler checks that the calls never allocate or free in this package's own native builds, and not again in yours or in JavaScript.

### The finer points that are proved
**Planning.** `plan` accepts exactly the moves described above. `plan_path` accepts a path exactly when it has a segment, its cruise speeds, rates and timer would do for a move, and the motor can get from its start speed to its end speed within every limit. The reason that either gives for a refusal is true.

**Trying again.** `:cannot_stop` holds the highest start speed that can slow in time, and `:cannot_reach` the highest end speed that can be reached. After `:cannot_stop`, a move is accepted from every start speed between its end speed and the one reported, and from none above it. The same goes for `:cannot_reach`, with the two ends swapped. A path can have both faults, so one that's retried at the reported start speed may then be refused for its end speed.

**Single steps.** Each interval is its step's time by this package's own formula (`Leg.energy` in legs.stet), rounded up. Only a step in which a ramp ends may be longer. A move's first step takes at least as long as accelerating from the start speed over one step. Between neighboring steps, the fourth promise also holds when the change of speed is measured over time and not distance.

**What a profile reports.** `remaining_steps()`, `current_segment()` and `longest_interval()` are right, and `phases()` counts each step by the rule in NOTES.md. Intervals never grow while a move accelerates or shrink while it decelerates, and every cruising one is the cruise speed's, rounded up. The last step of a move to rest always decelerates.

**Changes.** `change_steps` accepts a count exactly when it's at least the position, `plan` accepts it, the new move begins with the intervals already given, and it doesn't lengthen a move that has ended. A change is never too late if the next step comes before the shorter of the two moves decelerates. An accepted change alters only the step count, and not the position, and the profile then reports on the new move. A refusal gives the first reason that applies, and any speed in it is the one that `plan` reports. It leaves the move exactly as it was, and so does giving the count that the move already has.

**Changed moves.** After any mix of single calls, batches and changes, a move has given exactly the intervals of one that was planned with the last count accepted, so it keeps all of the promises above. A move that has ended never gives another interval, whatever calls follow.

**Paths.** No joint could be passed faster within the limits, and each segment gives the intervals that a move between its joints' speeds would. Cutting a move into segments with its cruise speed and no limits changes none of its intervals.

## What's only tested
Tests check these on chosen and random inputs, but nothing proves them.
- Each ramp is within a step of its textbook length.
- Each single step takes at least the textbook's time for it, and at most 15.5% and two ticks more.
- `fill` estimates a ramp's intervals with vector code, and the estimates are right on ordinary ramps. A wrong one is caught on every call and worked out again, so it only costs time.
- When a move or a path has several faults, only tests say which reason is given. A path is accepted once it takes the speed from `:cannot_stop`, and then the one from any `:cannot_reach`.
- The optimized machine code runs two moves of 4,294,967,295 steps and a path of twice as many. It plans and runs a path of 200,001 segments within a second (test/largest.sh).
- A change's work doesn't grow with the steps already given. It compares at most seven intervals, and test/largest.sh makes 1,000 changes within a second, 3,000,000,000 steps into a move.
- A program that says `must not panic` can add the package and be released. test/strict.sh releases one that makes every call.
- The first example runs as it's shown here (test/readme.sh).
- Each refusal has the expected wording, and a `Profile` takes 52 bytes.

The work for one of a path's intervals doesn't grow with the number of segments, since empty ones are dropped in planning. That follows from the code, and has no proof or test of its own.

## Where it runs
Today the package builds for Linux on x86-64 and Arm64, for Wasm and JavaScript, and for Stet's unsupported Linux target on 64-bit RISC-V. On x86-64 and Arm64, a library of yours that runs moves can also be built as freestanding C, for firmware. It builds into libraries for iOS and Android too. Stet can also target Arm Macs and x86-64 Windows, which haven't been tried. The package's own tests have only been run on x86-64 Linux.

Your program can say `must not panic`, and its release then proves that of the package's code too.

## Speed
bench/main.stet gave these times for each step on a Xeon server.

| | On a ramp | Cruising |
|-|-|-|
| `next` | 8 ns | 1.5 ns |
| `fill`, 64 at a time | 3 ns, or 5 without AVX-512 | 0.3 ns |

A path's steps take about as long, and planning 100,000 segments takes 6 to 15 ms. A change of step count takes 0.1 to 0.25 µs.

## Working on the package
| Where | What's there |
|-|-|
| stepper.stet, changes.stet, paths.stet | The calls for moves, for changes of step count and for paths, with the claims about each call. |
| legs.stet, corners.stet, ticks.stet | The arithmetic behind those calls. No other code runs in a user's program. |
| promises/ | The claims about whole runs, which proved.stet gathers. limits.stet and textbook.stet define their terms, so you have to trust those two. |
| lemmas/ | The steps of the proofs. The compiler checks them, so you needn't read them to know what's promised. |
| The .tests files at the top | The tests, each named for the file that it covers. |
| test/ | The tests' helpers, random inputs, plain versions and textbook formulas, and the scripts that try built programs. |
| demo/, bench/, largest/, strict/ | The demo, the benchmark, and the programs that two of those scripts build. |
| SPEC.md, NOTES.md | What the package is meant to do, and the rules that a change has to keep. |

Run `stet test` as you work. Before a change lands, run these, which take a few minutes.

```sh
stet prove --thorough
stet test --thorough --scripts
```
