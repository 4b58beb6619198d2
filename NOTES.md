# Notes

## Open questions
None.

## Rules that must always hold
1. A move or a path gives exactly as many intervals as it has steps, so the motor stops where it was sent. A move's steps are the last count that was accepted. Once a move has ended, by giving at least one interval and having none left, no call gets another from it.
2. The motor always slows in time: the step before a limit, or the end, takes at least as long as braking to that speed over one step.
3. The motor never runs faster than the cruise speed of the move, or of the segment that it's in.
4. The motor never speeds up or slows down harder than it's allowed to, even across a path's joints or a change of step count. A step's speed is the timer frequency divided by its interval. Over n steps, the square of the speed may rise by 2 × acceleration × n, or fall by 2 × deceleration × n, once the slower step is allowed to be one tick shorter. The start speed counts as the speed of the step before the first.
5. A move, or a segment between its two speeds, never takes less than the least time that its limits allow a smooth motor, so even one step has time to speed up and to stop. It never exceeds that time by more than a tick for each step, plus a third of its first and last intervals.
6. Batches give the same intervals as single calls, however the two are mixed.
7. Cutting a move into segments with its cruise speed and no limits changes none of its intervals.
8. A change of step count is refused only for a reason that README.md gives, and a refused change has no effect.
9. Asking for an interval, a batch or a change of step count never allocates, frees, panics or hangs. The work for one interval doesn't grow with the number of segments, even empty ones.
10. A program that says `must not panic` can be released with the package, whichever calls it makes.

## Other rules
- A move or a path of no steps is accepted only if its start and end speeds are the same.
- A path that can't slow in time for a limit on its last segment is refused for its start speed, even if its end speed is above that limit too.
- A step counts as cruising only if a smooth motor would take all of it at the cruise speed. Any other counts as accelerating if that motor would leave it faster than it entered, and otherwise as decelerating.
