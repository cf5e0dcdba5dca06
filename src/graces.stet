// Times how long the runners of running jobs have been away. This goes by the monotonic clock, so
// setting the date has no effect. It isn't saved, so every grace starts again after a restart.
import ./runners { Attempt, RunnerName }

pub type Graces {
  pub readonly attempts: List<Attempt> = [],  // As the farm last listed them.

  // A connected runner's entry means nothing, and is replaced when it leaves.
  starts: Map<RunnerName, MonotonicTime> = Map(),

  // The runners whose loss couldn't be saved. They can't sign in until the disk has room, so their
  // graces wait for that.
  pub readonly suspended: Set<RunnerName> = Set(),
}
  claim every attempt in @attempts { @starts.has(attempt.runner) }

pub fn Graces.new() -> Graces { Graces {} }

// When the runner's grace began, if it's being timed.
pub spec fn Graces.start_of(self, name: RunnerName) -> MonotonicTime? { @starts.get(name) }

pub fn Graces.start(edit self, name: RunnerName, now: MonotonicTime) {
  claim @start_of(name) == now
  claim every other: RunnerName {
    other == name or @start_of(other) == (old self).start_of(other)
  }

  @starts[name] = now
}

// Takes all the tries that are in progress. A grace that has begun goes on, and any other begins
// now.
pub fn Graces.track(edit self, take attempts: List<Attempt>, now: MonotonicTime) {
  claim @attempts == old attempts
  claim every attempt in @attempts {
    @start_of(attempt.runner) == ((old self).start_of(attempt.runner) else now)
  }

  var starts = Map<RunnerName, MonotonicTime>()
  for attempt in attempts {
    starts[attempt.runner] = @starts.get(attempt.runner) else now
  }

  @starts = starts
  @attempts = attempts
}

pub fn Graces.suspend(edit self, attempts: [Attempt]) {
  claim every attempt in attempts { @suspended.has(attempt.runner) }

  for attempt in attempts { @suspended.add(attempt.runner) }
}

// Starts each suspended grace again.
pub fn Graces.resume(edit self, now: MonotonicTime) {
  claim @suspended.is_empty()
  claim every name: RunnerName {
    @start_of(name) == if (old @suspended).has(name) { now } else { (old self).start_of(name) }
  }

  for name in @suspended { @starts[name] = now }
  @suspended.clear()
}

pub fn Graces.has_run_out(self, attempt: Attempt, now: MonotonicTime) -> Bool {
  if @suspended.has(attempt.runner) { return false }
  start = @starts.get(attempt.runner) else return false
  now - start >= Duration.from_seconds(attempt.grace_seconds)
}
