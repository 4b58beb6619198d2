# Notes

## Open questions
- **What should happen to a move that starts too fast to stop?** SPEC.md lowers the peak of a short move, but doesn't mention its start. The motor may really be moving at that speed, so `plan` refuses a move that's shorter than its braking distance, `start_speed² / (2 × deceleration)`, and reports the highest start speed that it would accept. So 10 steps from 200 steps per second, with a deceleration of 1,000, are refused with `:cannot_stop(141)`. If the start speed is only the motor's pull-in speed, `plan` could lower it instead, as a caller has to today.
- **Does "at rest" mean the start speed, or zero?** It's taken as zero, whatever the move started at. A motor that can stop dead from its start speed would finish sooner the other way.
- **How is a change of speed measured?** A step's speed is the timer frequency divided by its interval. Over n steps, the square of the speed may rise by 2 × acceleration × n, or fall by 2 × deceleration × n, once the slower step is allowed to be one tick shorter. The start speed counts as the speed of the step before the first. If it's meant as the speed at the instant that the move begins, then a move that brakes from its first step asks for about one and a half times the deceleration during that step: 20 steps from 800 steps per second, with a deceleration of 16,000 at 1 MHz, begin with 1,275 ticks where smooth braking takes 1,266. Keeping to that reading would take a smooth motor's exact times, which would change nearly every ramp's intervals and break the measure above.

## Rules that must always hold
1. A move gives exactly as many intervals as it has steps, so the motor stops where it was sent.
2. A move ends at rest: its last step takes at least as long as braking to a stop over one step.
3. The motor never runs faster than the cruise speed.
4. The motor never speeds up or slows down harder than it's allowed to, within one tick of rounding.
5. Batches give the same intervals as single calls, however the two are mixed.
6. Asking for an interval or a batch never allocates, frees, panics or hangs.
7. A move never takes less than the least time that its limits allow a smooth motor, so even one step has time to speed up and to stop. It never exceeds that time by more than a tick for each step, plus a third of its first and last intervals.

## Other rules
- A cruise speed above the timer frequency is refused, and not lowered, since a step can't take less than one tick.
- A start speed above the cruise speed is refused, and not lowered.
- A move of no steps is accepted if it starts at rest, and gives no intervals.
- A step counts as cruising only if a smooth motor would take all of it at the cruise speed. Any other counts as accelerating if that motor would leave it faster than it entered, and otherwise as decelerating. So a move's last step always decelerates.
