# Reviews

## 2027-01-07, at 6206205
**No bug was found.**

A caller outside the package was checked against a separate model, which works out a smooth motor's times to 70 digits.
- About 90,000 accepted moves and 49,000 accepted paths, and 60,000 that were refused. They had speeds, rates and timers from 1 up to their limits, empty segments, full stops and mixed batch sizes. The checks were step counts, refusals' speeds, rates, ramp lengths, and each step's time and the total.
- About two million changes of step count, each compared with a move that was planned with that count.
- Those ran in four builds: optimized with and without AVX-512, development, and JavaScript.
- Five moves of 4,294,967,295 steps at extreme rates, checked at each end and each change of phase. A path of a million segments was read and planned in under 0.3 seconds.
- The demo and the benchmark, whose times are near those in README.md, or better.

### For the owner to decide
These are deliberate, and README.md or NOTES.md names each one, but they could hurt a user. The timer runs at 1 MHz.
1. **A correction is refused from the first braking step on.** The ticket's move of 10,000 steps takes a change to 10,040 after 9,500 steps, and refuses it after 9,501, when its interval has only gone from 250 to 251. The head then needs the second move of 125 ms that the ticket set out to avoid. The ticket lists no such refusal. See the open questions in NOTES.md.
2. **One tick of rounding is a large jump when intervals are short.** Take 400,000 steps, a cruise speed of 50,000 and both rates 10,000. After 125,000 steps the interval falls from 21 to 20, so the speed leaps from 47,619 to 50,000 in one step, where the acceleration allows about 0.2. SPEC.md permits that, but a real motor may stall. README.md now says so, among the gaps in the proofs.
3. **Rounding can also halve the speed, with no refusal.** On a timer of 4,001 Hz, a move whose start, cruise and end speeds are all 4,000 runs at about 2,000 from its first step.
4. **An accepted change can outgrow a narrow timer.** Take 3 steps, a cruise speed of 4,000, an acceleration of 500 and a deceleration of 1,000. The longest interval is 63,246, which fits in 16 bits. A change to 1 step is accepted, and gives 77,460. Only a caller that checks `longest_interval()` again will notice.

## 2027-01-07, second review, at cad6ed9
**No bug was found.** This one looked at the package as a user gets it, at ties, and at how one answer compares with another.

- It was added to a new project with `stet add`. README.md's three examples run and print what they say. A caller can't forge a profile, set its position, or advance a copy by mistake. `stet release` passes for the package.
- Every combination in a grid of small numbers, where ties are common: 6.3 million accepted moves of up to 10 steps, with each step checked against a smooth motor's time, and 478 million changes of step count, at every position.
- 2.3 million drawn moves were run backward, with their speeds and rates swapped, and gave the same intervals in reverse. Raising one limit can make a move slower, but by at most 1.6% beyond rounding. That was in a move of one step, and is within README.md's bounds.
- 300,000 paths gave the same intervals when they were run backward or cut up differently. Those with a full stop at every joint matched their separate moves.
- In a caller's own C library, `next`, `fill` and `change_steps` made no call to the allocator, and `fill` stayed inside buffers that touched unreadable pages. Valgrind found nothing in a shorter run. A Wasm build gave the same intervals on 22,000 moves. Arm64 and freestanding libraries build, but weren't run.
- On timers from 1 MHz to 2.1 GHz, `fill` took 3 to 12 ns for a step on a ramp. A path of 100 segments or more held 88 to 180 bytes of heap for each.

### For the owner to decide
The four above still stand.
1. **A program that says `must not panic` can't be released with this package.** Add the package with `stet add`, put that line above a `main` that calls `plan` and `next`, and run `stet release`. It fails with "`plan` may panic", and the same for `next`. A caller of `fill`, `change_steps` or `plan_path` is refused too. No panic was seen, and the package's own proof that there's none passes. The same program is released from inside this folder, and so is a caller of a small trial package with the same kinds of claim, so the fault may be the toolchain's. `must only panic explicitly` works, and so does `claim never panics` on a handler that calls `next`. README.md says "No call panics", and doesn't warn of this.
2. **A move that has finished can start again at full speed.** Take 10,000 steps from rest to rest at 1 MHz, with a cruise speed of 3,000, an acceleration of 8,000, and a deceleration of 4,294,967,295 for a motor that can stop dead. Run it until `next` gives none. A change to 10,040 is then accepted, and the next interval is 334, where a start from rest needs 15,812. With a cruise and end speed of 4,000 and an ordinary deceleration, it's 250. NOTES.md allows this, and it's right if the change comes at once. But if the camera answers after the motor has stopped, it may stall and lose those steps.
3. **It can't be built for a microcontroller.** `--target thumbv7em-none-eabihf` is refused, since Stet has no target yet for one, or for any 32-bit processor. README.md speaks of interrupt handlers, DMA and narrow timers, and doesn't say so.

## Since these reviews
The owner has decided all seven points. The first review's four stay as the program has them. The second's three are mended: a program that says `must not panic` is released, a move that has ended can't be lengthened, and README.md says what the package can be built for.
