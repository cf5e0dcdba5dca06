// Times how long the runners of running jobs have been away. This goes by the monotonic clock, so
// setting the date has no effect. It isn't saved, so every grace starts again after a restart.
import ./runners { Attempt, RunnerName }

pub type Graces {
  pub readonly attempts: List<Attempt> = [],  // As the farm last listed them.

  // A connected runner's entry means nothing, and is replaced when it leaves.
  starts: Map<RunnerName, MonotonicTime> = Map(),
}
  claim every attempt in @attempts { @starts.has(attempt.runner) }

pub fn Graces.new() -> Graces { Graces {} }

// When the runner's grace began, if it's being timed.
pub spec fn Graces.start_of(self, name: RunnerName) -> MonotonicTime? { @starts.get(name) }

pub fn Graces.start(edit self, name: RunnerName, now: MonotonicTime) {
  claim @start_of(name) == now
  claim every other: RunnerName {
    other == name or @start_of(other) == (old self).start_of(other)
  }

  @starts[name] = now
}

// Takes all the tries that are in progress. A grace that has begun goes on, and any other begins
// now.
pub fn Graces.track(edit self, take attempts: List<Attempt>, now: MonotonicTime) {
  claim @attempts == old attempts
  claim every attempt in @attempts {
    @start_of(attempt.runner) == ((old self).start_of(attempt.runner) else now)
  }

  var starts = Map<RunnerName, MonotonicTime>()
  for attempt in attempts {
    starts[attempt.runner] = @starts.get(attempt.runner) else now
  }

  @starts = starts
  @attempts = attempts
}

pub fn Graces.has_run_out(self, attempt: Attempt, now: MonotonicTime) -> Bool {
  start = @starts.get(attempt.runner) else return false
  now - start >= Duration.from_seconds(attempt.grace_seconds)
}
