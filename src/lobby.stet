// The runners that are connected right now, those of them that are waiting for a job, and how
// long the others have been away. This isn't saved, and upkeep.stet keeps it in step with the farm.
//
// A runner waits on one key for each known label set that it satisfies, so a new job wakes one
// runner and not all of them. It also waits on a key of its own, which tells it to look again, as
// when a label set turns up that it didn't know to wait on, or it's drained. The lobby only decides
// who wakes up. Which job a runner gets is always decided by the farm.
import tasks
import server/waiters { Waiters }
import ./graces { Graces }
import ./labels { Labels }
import ./line { QueueSize }
import ./memory
import ./runners { Attempt, RunnerName, Summary }

// An empty queue stays known, so that runners are already waiting on it when its next job comes.
const max_empty_queues = 256

// How long a loss may wait for a server that's behind with its sign-ins.
const max_postponement = 1m

pub const runner_left = tasks.Notify.new()

pub shared port Lobby = Room {
  enter,
  leave,
  has,
  set_labels,
  set_is_farm_behind,
  may_have_left_unsaved,
  track_attempts,
  has_absentees,
  overdue_attempts,
  suspend_graces,
  has_suspended_graces,
  resume_graces,
  keys_to_wait_on,
  update_queues,
  nudge,
  answer_waiter,
}

pub type WaitKey = List<u8>

// A waiting runner has its own copy of hundreds of these, which have to fit in the memory that
// `talk.options` allows a connection, however long the labels are.
type QueueKey = WaitKey where it.size <= 8

data Guest { labels: Labels, should_look_again: Bool = false }

pub type Room {
  guests: Map<WaitKey, Guest> = Map(),
  queues: Map<Labels, QueueKey> = Map(),
  sizes: Map<WaitKey, Size> = Map(),  // Only the queues that have jobs.
  queues_added: u64 = 0,
  waiting: Waiters = Waiters.new(),
  is_farm_behind: Bool = false,  // Whether the last try at saving who has left failed.
  graces: Graces = Graces.new(),
}

pub fn Room.new() -> Room { Room {} }

// A queue's key is a count, which begins with a zero byte, so it can't be one of these.
pub fn own_key(name: RunnerName) -> WaitKey { concat(["|", name]) }

// ## Connecting

// However a runner's connection ends, even in a panic, its Seat is dropped and the cleanup runs.
pub unique type Seat { pub readonly name: RunnerName } cleanup Lobby.leave(name)

// A runner that reconnects at once may arrive before its old connection's end has been noticed, so
// this waits a moment for the name to be free.
pub fn take_seat(name: RunnerName, labels: Labels) -> Seat? {
  _ = runner_left.wait_until(2s, () => not Lobby.has(name))
  Lobby.enter(name, labels)
}

// Returns none if another connection has this name.
fn Room.enter(edit self, name: RunnerName, labels: Labels) -> Seat? {
  if @has(name) { return none }
  @guests[own_key(name)] = Guest { labels }
  Seat { name }
}

fn Room.leave(edit self, name: RunnerName) {
  @guests.swap_remove(own_key(name))
  @graces.start(name, Clock.monotonic())
  runner_left.wake_all()
}

fn Room.has(self, name: RunnerName) -> Bool { @guests.has(own_key(name)) }

// A runner makes one request at a time, so it isn't waiting, and its next wait goes by these.
fn Room.set_labels(edit self, name: RunnerName, labels: Labels) {
  edit guest = @guests.get(own_key(name)) else panic("a runner is served only while it has a seat")
  guest.labels = labels
}

fn Room.set_is_farm_behind(edit self, is_behind: Bool) { @is_farm_behind = is_behind }

fn Room.may_have_left_unsaved(self, name: RunnerName) -> Bool { @is_farm_behind and not @has(name) }

// While the disk is full, the farm takes runners that have left to be still connected. At other
// times its word stands, so that a runner that's listed as having left can be forgotten at once.
pub fn corrected(runner: Summary) -> Summary {
  has_left = runner.seen is :connected and Lobby.may_have_left_unsaved(runner.name)
  if has_left { Summary { ..runner, seen: :recent } } else { runner }
}

// ## Graces

fn Room.track_attempts(edit self, take attempts: List<Attempt>, now: MonotonicTime) {
  @graces.track(attempts, now)
}

fn Room.has_absentees(self) -> Bool { @graces.attempts.any(attempt => not @has(attempt.runner)) }

// Whether the runner is away, and its grace had run out by this time.
spec fn Room.is_overdue(self, attempt: Attempt, time: MonotonicTime) -> Bool {
  not @has(attempt.runner)
    and not @graces.suspended.has(attempt.runner)
    and @graces.start_of(attempt.runner) is some(start)
    and time - start >= 1s * attempt.grace_seconds
}

// Every sign-in that reached this machine before `heard_until` has been read. A runner that has a
// seat is in time, even if its sign-in hasn't reached the farm yet.
fn Room.overdue_attempts(self, now: MonotonicTime, heard_until: MonotonicTime) -> List<Attempt> {
  // No try is lost while a sign-in from within its grace may be unread, unless that's a minute old.
  claim every attempt in result {
    @graces.attempts.has(attempt)
      and (@is_overdue(attempt, heard_until) or @is_overdue(attempt, now - 60s))
  }

  // However far behind the server is, that puts off a loss by a minute at most.
  claim every attempt in @graces.attempts {
    if @is_overdue(attempt, heard_until) or @is_overdue(attempt, now - 60s) { result.has(attempt) }
  }

  time = max(heard_until, now - max_postponement)
  @graces.attempts.filter(
    attempt => @graces.has_run_out(attempt, time) and not @has(attempt.runner)
  )
}

fn Room.suspend_graces(edit self, attempts: [Attempt]) { @graces.suspend(attempts) }

fn Room.has_suspended_graces(self) -> Bool { not @graces.suspended.is_empty() }

fn Room.resume_graces(edit self, now: MonotonicTime) { @graces.resume(now) }

// ## Waiting

// Call this before asking the farm for a job. Whatever happens after that then ends the wait.
fn Room.keys_to_wait_on(edit self, name: RunnerName) -> List<WaitKey> {
  // No new job is accepted while memory is short, so there's none to spend on waiting for one.
  if memory.is_short() { @forget_empty_queues() }

  var keys: List<WaitKey> = [own_key(name)]
  edit guest = @guests.get(own_key(name)) else panic("a runner waits only while it has a seat")
  guest.should_look_again = false
  for required, key in @queues {
    if guest.labels.satisfies(required) { keys.push(key) }
  }

  keys
}

// Takes the sizes of all the queues that have jobs, and wakes the runners that can serve them.
fn Room.update_queues(edit self, sizes: [QueueSize]) {
  @sizes.clear()
  for queue in sizes {
    key = @queues.get(queue.required) else @add_queue(queue.required)
    @sizes[key] = queue.size
    @waiting.wake(key, queue.size)
  }

  if @queues.size > sizes.size + max_empty_queues { @forget_empty_queues() }
}

fn Room.forget_empty_queues(edit self) { @queues.retain((_, key) => @sizes.has(key)) }

// A runner may still be waiting on the key of a queue that was forgotten, so none is used twice.
fn Room.add_queue(edit self, required: Labels) -> QueueKey {
  @queues_added += 1
  key: QueueKey = copy @queues_added.be_bytes()[..]
  @queues[required] = key
  @announce(required)
  key
}

fn Room.announce(edit self, required: Labels) {
  for key, edit guest in @guests {
    if not guest.should_look_again and guest.labels.satisfies(required) {
      guest.should_look_again = true
      @waiting.wake(key, 1)
    }
  }
}

// Has the runner ask the farm again, if it's waiting.
fn Room.nudge(edit self, name: RunnerName) {
  edit guest = @guests.get(own_key(name)) else return
  guest.should_look_again = true
  @waiting.wake(own_key(name), 1)
}

fn Room.answer_waiter(edit self, query: waiters.Query) -> waiters.Reply {
  @waiting.answer(query, key => {
    if @guests.get(key) is some(guest) and guest.should_look_again { return 1 }
    @sizes.get(key) else 0
  })
}
