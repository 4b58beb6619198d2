# Notes

## Open questions
- **May a move finish sooner than a smoothly moving motor could?** Today it may, by up to half of its shortest interval. Each step has one speed, and the limits are kept between steps, so the step in which a ramp ends is given no time for the change. That only shows when a ramp is a few steps long or less. One step from rest to rest, with both rates 8,000 at 1 MHz, takes 15,812 ticks where a smooth motor needs 22,361. SPEC.md limits each phase's change of speed and gives no rule for the total, so this is accepted. If the load can't follow that, the one or two steps at the corners need longer intervals of their own, and a `Profile` would have to hold them.
- **What should happen to a move that starts too fast to stop?** SPEC.md lowers the peak of a short move, but doesn't mention its start. The motor may really be moving at that speed, so `plan` refuses a move that's shorter than its braking distance, `start_speed² / (2 × deceleration)`, and reports the highest start speed that it would accept. A caller whose start speed is only the motor's pull-in speed can plan again with that.
- **Does "at rest" mean the start speed, or zero?** It's taken as zero, whatever the move started at.
- **How is a change of speed measured?** A step's speed is the timer frequency divided by its interval. Over n steps, the square of the speed may rise by 2 × acceleration × n, or fall by 2 × deceleration × n, once the slower step is allowed to be one tick shorter. The start speed counts as the speed of the step before the first.

## Rules that must always hold
1. A move gives exactly as many intervals as it has steps, so the motor stops where it was sent.
2. A move ends at rest: its last step takes at least as long as braking to a stop over one step.
3. The motor never runs faster than the cruise speed.
4. The motor never speeds up or slows down harder than it's allowed to, within one tick of rounding.
5. Batches give the same intervals as single calls, however the two are mixed.
6. Asking for an interval or a batch never allocates, frees, panics or hangs.
7. A move never beats the least time that its limits allow a smooth motor by more than half of its shortest interval. It never exceeds that time by more than a tick for each step, plus a third of its first and last intervals.

## Other rules
- A cruise speed above the timer frequency is refused, and not lowered, since a step can't take less than one tick.
- A start speed above the cruise speed is refused, and not lowered.
- A move of no steps is accepted if it starts at rest, and gives no intervals.
- A step counts as cruising if both ramps allow at least the cruise speed. Any other belongs to the ramp that allows less, and a tie counts as decelerating.
