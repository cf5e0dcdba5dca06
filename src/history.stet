// How the latest jobs ended, so that a pipeline can ask.
import ./jobs { JobId, Outcome }

const max_remembered = 100_000

pub type History {
  pub readonly outcomes: Map<JobId, Outcome> = Map(),
  pub readonly order: Deque<JobId> = Deque(),  // The job that ended first is at the front.
}
  // `order` has each job of `outcomes` once, and no other.
  claim @order.size <= max_remembered and @order.items().all_distinct(id => id)
  claim every id in @order.items() { @outcomes.has(id) }
  claim every id, _ in @outcomes { @order.items().has(id) }

pub fn History.new() -> History { History {} }

pub fn History.record(edit self, id: JobId, outcome: Outcome) {
  proved require not @outcomes.has(id)

  // A job is only forgotten once 100,000 others have ended after it.
  spec before = (old @order).items()
  spec is_full = before.size == 100_000
  claim @order.items() == (if is_full { before[1..] } else { before }) + [id]
  claim @outcomes.get(id) == outcome
  claim every other: JobId {
    other == id
      or @outcomes.get(other)
        == if is_full and other == before[0] { none } else { (old @outcomes).get(other) }
  }

  if @order.size >= max_remembered and @order.pop_front() is some(oldest) {
    @outcomes.swap_remove(oldest)
  }

  @outcomes[id] = outcome
  @order.push_back(id)
}

test "the job that ended first is forgotten first, whatever its id" {
  var history = History.new()
  for id in reverse 0..=100_000 { history.record(id, :succeeded) }
  expect history.outcomes.size == 100_000
  expect not history.outcomes.has(100_000) and history.outcomes.has(99_999)
}
