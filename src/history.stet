// How the latest jobs ended, so that a pipeline can ask.
import ./jobs { JobId, Outcome }

const max_remembered = 100_000

pub type History {
  pub readonly outcomes: Map<JobId, Outcome> = Map(),
  pub readonly order: Deque<JobId> = Deque(),  // The job that ended first is at the front.
}

pub fn History.new() -> History { History {} }

pub fn History.record(edit self, id: JobId, outcome: Outcome) {
  if @order.size >= max_remembered and @order.pop_front() is some(oldest) {
    @outcomes.swap_remove(oldest)
  }

  @outcomes[id] = outcome
  @order.push_back(id)
}

test "the job that ended first is forgotten first, whatever its id" {
  var history = History.new()
  for id in reverse 0..=100_000 { history.record(id, :succeeded) }
  expect history.outcomes.size == 100_000
  expect not history.outcomes.has(100_000) and history.outcomes.has(99_999)
}
