# Notes

## Open questions
None.

## Rules that must always hold
1. A move or a path gives exactly as many intervals as it has steps, so the motor stops where it was sent. A move's steps are the last count that was accepted.
2. The motor always slows in time: the step before a limit, or the end, takes at least as long as braking to that speed over one step. The end speed is zero unless it's given.
3. The motor never runs faster than the cruise speed of the move, or of the segment that it's in.
4. The motor never speeds up or slows down harder than it's allowed to, within one tick of rounding, even across a path's joints or a change of step count.
5. Batches give the same intervals as single calls, however the two are mixed.
6. Asking for an interval, a batch or a change of step count never allocates, frees, panics or hangs. The work for one interval doesn't grow with the number of segments, even empty ones.
7. A move, or a segment between its two speeds, never takes less than the least time that its limits allow a smooth motor, so even one step has time to speed up and to stop. It never exceeds that time by more than a tick for each step, plus a third of its first and last intervals.
8. Cutting a move into segments with its cruise speed and no limits changes none of its intervals.
9. A change of step count is refused only for a reason that README.md gives, and the refusal leaves the move exactly as it was.
10. A move that has ended never gives another interval, whatever calls are made on it. It has ended once it has given at least one interval and has none left.
11. A program that says `must not panic` can be released with the package, whichever calls it makes.

## Other rules
- A step's speed is the timer frequency divided by its interval. Over n steps, the square of the speed may rise by 2 × acceleration × n, or fall by 2 × deceleration × n, once the slower step is allowed to be one tick shorter. The start speed counts as the speed of the step before the first.
- A cruise speed above the timer frequency is refused, and not lowered, since a step can't take less than one tick.
- A start or end speed is never lowered. One that's above the cruise speed, or that the move is too short for, is refused.
- A path that can't slow in time for a limit on its last segment is refused for its start speed, even if its end speed is above that limit too.
- A move or a path of no steps is accepted only if its start and end speeds are the same, and gives no intervals.
- A step counts as cruising only if a smooth motor would take all of it at the cruise speed. Any other counts as accelerating if that motor would leave it faster than it entered, and otherwise as decelerating. So the last step of a move that ends at rest always decelerates.
- A new step count is refused for the first of these: it's below the steps already given, planning would refuse it, or it's too late. The count that a move already has is always accepted.
- Until a move has ended, whether a change is too late goes by the intervals in whole ticks, and not by the phases. So one whose braking hasn't yet lengthened an interval can still be changed. Once it has lengthened one, the move needn't take even a small change.
