// How the latest jobs ended, so that a pipeline can ask. A job's end can't be refused when memory
// is short, so nothing here may grow at one stroke, as a full Map or Deque would.
import sorted { SortedMap }
import ./jobs { Allowance, Ending, JobId, Tries }

const max_remembered = 100_000

pub type History {
  pub readonly endings: SortedMap<JobId, Ending> = SortedMap.new(),
  pub readonly order: Deque<JobId> = Deque(),  // The job that ended first is at the front.
}
  claim @endings.is_valid() and @endings.size == @order.size

  // `order` has each job of `endings` once, and no other.
  claim @order.size <= max_remembered and @order.items().all_distinct(id => id)
  claim every id in @order.items() { @endings.has(id) }
  claim every id: JobId {
    if @endings.has(id) { @order.items().has(id) }
  }

pub fn History.new() -> History {
  var history = History {}
  history.order.reserve(max_remembered)
  history
}

pub fn History.record(edit self, id: JobId, ending: Ending) {
  proved require not @endings.has(id)
  require @endings.size <= max_remembered  // So the SortedMap has room.
  claim never panics

  // A job is only forgotten once 100,000 others have ended after it.
  spec before = (old @order).items()
  spec is_full = before.size == 100_000
  claim @order.items() == (if is_full { before[1..] } else { before }) + [id]
  claim @endings.get(id) == ending
  claim every other: JobId {
    other == id
      or @endings.get(other)
        == if is_full and other == before[0] { none } else { (old @endings).get(other) }
  }

  if @order.size >= max_remembered and @order.pop_front() is some(oldest) {
    _ = @endings.remove(oldest)
  }

  _ = @endings.put(id, ending)
  @order.push_back(id)
}

test "the job that ended first is forgotten first, whatever its id" {
  var history = History.new()
  ending = Ending { outcome: :canceled, tries: Tries { used: 0, allowance: Allowance {} } }
  for id in reverse 0..=100_000 { history.record(id, ending) }
  expect history.endings.size == 100_000
  expect not history.endings.has(100_000) and history.endings.has(99_999)
}
