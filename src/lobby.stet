// Decides which waiting runners to wake. This isn't saved, and upkeep.stet keeps it in step with
// the farm's queues.
//
// A runner waits on one key for each known label set that it satisfies, so a new job wakes one
// runner and not all of them. It also waits on a key of its own, which tells it to look again, as
// when a label set turns up that it didn't know to wait on, or it's drained. The lobby only decides
// who wakes up. Which job a runner gets is always decided by the farm.
import server/waiters { Waiters }
import ./engine { Command }
import ./labels { Labels }
import ./line { QueueSize }
import ./memory
import ./runners { RunnerName }

// An empty queue stays known, so that runners are already waiting on it when its next job comes.
const max_empty_queues = 256

pub shared port Lobby = Room {
  enter,
  leave,
  set_labels,
  keys_to_wait_on,
  update_queues,
  nudge,
  answer_waiter,
}

pub type WaitKey = List<u8>

// A waiting runner has its own copy of hundreds of these, which have to fit in the memory that
// memory.stet allows a connection, however long the labels are.
type QueueKey = WaitKey where it.size <= 8

data Guest { labels: Labels, should_look_again: Bool = false }

pub type Room {
  guests: Map<WaitKey, Guest> = Map(),  // Each connected runner, by its own key.
  queues: Map<Labels, QueueKey> = Map(),
  sizes: Map<WaitKey, Size> = Map(),  // Only the queues that have jobs.
  queues_added: u64 = 0,
  waiting: Waiters = Waiters.new(),
}

pub fn Room.new() -> Room { Room {} }

// A queue's key is a count, which begins with a zero byte, so it can't be one of these.
pub fn own_key(name: RunnerName) -> WaitKey { concat(["|", name]) }

// ## Guests

fn Room.enter(edit self, name: RunnerName, labels: Labels) {
  @guests[own_key(name)] = Guest { labels }
}

fn Room.leave(edit self, name: RunnerName) { @guests.swap_remove(own_key(name)) }

// Call this with each command of a client's that the farm has accepted.
pub fn note_command(command: Command) {
  match command {
    :set_labels(name, labels) => Lobby.set_labels(name, labels)
    :set_drained(name, true) => Lobby.nudge(name)  // So that it learns that it's drained.
    else => {}  // What the others do to the queues comes by `update_queues`.
  }
}

// A runner makes one request at a time, so it isn't waiting, and its next wait goes by these.
fn Room.set_labels(edit self, name: RunnerName, labels: Labels) {
  edit guest = @guests.get(own_key(name)) else panic("a runner is served only while it has a seat")
  guest.labels = labels
}

// ## Waiting

// Call this before asking the farm for a job. Whatever happens after that then ends the wait.
fn Room.keys_to_wait_on(edit self, name: RunnerName) -> List<WaitKey> {
  // No new job is accepted while memory is short, so there's none to spend on waiting for one.
  if memory.is_short() { @forget_empty_queues() }

  var keys: List<WaitKey> = [own_key(name)]
  edit guest = @guests.get(own_key(name)) else panic("a runner waits only while it has a seat")
  guest.should_look_again = false
  for required, key in @queues {
    if guest.labels.satisfies(required) { keys.push(key) }
  }

  keys
}

// Takes the sizes of all the queues that have jobs, and wakes the runners that can serve them.
fn Room.update_queues(edit self, sizes: [QueueSize]) {
  @sizes.clear()
  for queue in sizes {
    key = @queues.get(queue.required) else @add_queue(queue.required)
    @sizes[key] = queue.size
    @waiting.wake(key, queue.size)
  }

  if @queues.size > sizes.size + max_empty_queues { @forget_empty_queues() }
}

fn Room.forget_empty_queues(edit self) { @queues.retain((_, key) => @sizes.has(key)) }

// A runner may still be waiting on the key of a queue that was forgotten, so none is used twice.
fn Room.add_queue(edit self, required: Labels) -> QueueKey {
  @queues_added += 1
  key: QueueKey = copy @queues_added.be_bytes()[..]
  @queues[required] = key
  @announce(required)
  key
}

fn Room.announce(edit self, required: Labels) {
  for key, edit guest in @guests {
    if not guest.should_look_again and guest.labels.satisfies(required) {
      guest.should_look_again = true
      @waiting.wake(key, 1)
    }
  }
}

// Has the runner ask the farm again, if it's waiting.
fn Room.nudge(edit self, name: RunnerName) {
  edit guest = @guests.get(own_key(name)) else return
  guest.should_look_again = true
  @waiting.wake(own_key(name), 1)
}

fn Room.answer_waiter(edit self, query: waiters.Query) -> waiters.Reply {
  @waiting.answer(query, key => {
    if @guests.get(key) is some(guest) and guest.should_look_again { return 1 }
    @sizes.get(key) else 0
  })
}
