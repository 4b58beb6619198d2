// Finds a path's step in its segment, so that what's known of a leg can be used on it.
part of proved

// One of a path's steps, counted from the start of its segment.
spec data Step { segment: Int, at: Int, interval: Int }

spec fn Step.is_in(self, path: Path) -> Bool {
  0 <= @segment < path.segments.size
    and 0 <= @at < path.leg(@segment).steps
    and path.leg(@segment).is_possible()
    and path.leg(@segment).has_interval(@at, @interval)
}

spec fn Step.position(self, path: Path) -> Int { path.steps_before(@segment) + @at }

spec fn step_at(path: Path, position: Int, interval: Int) -> Step {
  segment = path.segment_of(position, path.segments.size)
  Step { segment, at: position - path.steps_before(segment), interval }
}

proof fn step_is_found(path: Path, position: Int, interval: Int) {
  require path.is_possible(), 0 <= position < path.steps(), path.has_interval(position, interval)
  claim step_at(path, position, interval).is_in(path)

  segment = path.segment_of(position, path.segments.size)
  stepper.leg_is_possible(path, segment)
}
