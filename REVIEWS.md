# Reviews

## 2027-01-07, at 6206205
**No bug was found.**

A caller outside the package was checked against a separate model, which works out a smooth motor's times to 70 digits.
- About 90,000 accepted moves and 49,000 accepted paths, and 60,000 that were refused. They had speeds, rates and timers from 1 up to their limits, empty segments, full stops and mixed batch sizes. The checks were step counts, refusals' speeds, rates, ramp lengths, and each step's time and the total.
- About two million changes of step count, each compared with a move that was planned with that count.
- Those ran in four builds: optimized with and without AVX-512, development, and JavaScript.
- Five moves of 4,294,967,295 steps at extreme rates, checked at each end and each change of phase. A path of a million segments was read and planned in under 0.3 seconds.
- The demo and the benchmark, whose times are near those in README.md, or better.

### For the owner to decide
These are deliberate, and README.md or NOTES.md names each one, but they could hurt a user. The timer runs at 1 MHz.
1. **A correction is refused from the first braking step on.** The ticket's move of 10,000 steps takes a change to 10,040 after 9,500 steps, and refuses it after 9,501, when its interval has only gone from 250 to 251. The head then needs the second move of 125 ms that the ticket set out to avoid. The ticket lists no such refusal. See the open questions in NOTES.md.
2. **One tick of rounding is a large jump when intervals are short.** Take 400,000 steps, a cruise speed of 50,000 and both rates 10,000. After 125,000 steps the interval falls from 21 to 20, so the speed leaps from 47,619 to 50,000 in one step, where the acceleration allows about 0.2. SPEC.md permits that, but a real motor may stall. README.md now says so, among the gaps in the proofs.
3. **Rounding can also halve the speed, with no refusal.** On a timer of 4,001 Hz, a move whose start, cruise and end speeds are all 4,000 runs at about 2,000 from its first step.
4. **An accepted change can outgrow a narrow timer.** Take 3 steps, a cruise speed of 4,000, an acceleration of 500 and a deceleration of 1,000. The longest interval is 63,246, which fits in 16 bits. A change to 1 step is accepted, and gives 77,460. Only a caller that checks `longest_interval()` again will notice.
