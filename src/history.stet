// How the latest jobs ended, so that a pipeline can ask.
import ./jobs { Allowance, Ending, JobId, Tries }

const max_remembered = 100_000

pub type History {
  pub readonly endings: Map<JobId, Ending> = Map(),
  pub readonly order: Deque<JobId> = Deque(),  // The job that ended first is at the front.
}
  // `order` has each job of `endings` once, and no other.
  claim @order.size <= max_remembered and @order.items().all_distinct(id => id)
  claim every id in @order.items() { @endings.has(id) }
  claim every id, _ in @endings { @order.items().has(id) }

pub fn History.new() -> History { History {} }

pub fn History.record(edit self, id: JobId, ending: Ending) {
  proved require not @endings.has(id)

  // A job is only forgotten once 100,000 others have ended after it.
  spec before = (old @order).items()
  spec is_full = before.size == 100_000
  claim @order.items() == (if is_full { before[1..] } else { before }) + [id]
  claim @endings.get(id) == ending
  claim every other: JobId {
    other == id
      or @endings.get(other)
        == if is_full and other == before[0] { none } else { (old @endings).get(other) }
  }

  if @order.size >= max_remembered and @order.pop_front() is some(oldest) {
    @endings.swap_remove(oldest)
  }

  @endings[id] = ending
  @order.push_back(id)
}

test "the job that ended first is forgotten first, whatever its id" {
  var history = History.new()
  ending = Ending { outcome: :canceled, tries: Tries { used: 0, allowance: Allowance {} } }
  for id in reverse 0..=100_000 { history.record(id, ending) }
  expect history.endings.size == 100_000
  expect not history.endings.has(100_000) and history.endings.has(99_999)
}
