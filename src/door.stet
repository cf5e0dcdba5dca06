// Lets callers in, and keeps track of how far behind the server is with their sign-ins. A sign-in
// that has reached this machine may still be in the system's queue of connections, or unread on one
// that has been accepted. Its runner is in time all the same, so graces go by `heard_until`.
import net
import sockets { Sockets }
import tasks

// Only an accept that times out shows that the system's queue is empty. The short wait does that
// between callers that come in a steady stream, and the long one spaces the checks out.
const check_wait = 1ms
const check_interval = 250ms

// TCP tries again after a second, and then waits twice as long each time, up to about a minute.
const first_retry = 1s
const longest_retry = 1m

pub shared port Door = Arrivals { add, remove, note_empty_queue, heard_until }

pub type Arrivals {
  accepted_until: MonotonicTime,  // Every caller that came before this has been accepted.
  drops: Int = 0,                 // How often the system's queue has had no room for a caller.
  retries_end: MonotonicTime,     // By then, those callers will have tried again.

  // The accepted connections whose first line hasn't been read, and for each a time when it had
  // nothing unread.
  callers: Map<net.ConnId, MonotonicTime> = Map(),
  sweep_at: Size = 0,
}

pub fn Arrivals.new(now: MonotonicTime) -> Arrivals {
  Arrivals { accepted_until: now, retries_end: now }
}

// Waits for the next caller, as `Net.accept` does.
pub fn accept(socket: net.Conn) -> Net.accept {
  loop {
    asked_at = Clock.monotonic()
    var outcome = tasks.limit_waits(check_wait, () => Net.accept(socket))
    if outcome is :timed_out and not tasks.is_canceled() {
      Door.note_empty_queue(asked_at, count_drops(socket))
      outcome = tasks.limit_waits(check_interval, () => Net.accept(socket))
    }

    if outcome is :ok(connection) { Door.add(connection.id()) }
    if outcome is not :timed_out or tasks.is_canceled() { return outcome }
  }
}

// Returns none if the system doesn't say.
fn count_drops(socket: net.Conn) -> Int? {
  if Sockets.get_option(socket, :dropped) is :ok(:number(count)) { count } else { none }
}

// A caller that the system dropped comes again within a second more than it has been trying for.
fn Arrivals.note_empty_queue(edit self, at: MonotonicTime, drops: Int?) {
  if drops is some(count) and count != @drops {
    @drops = count
    @retries_end = at + min(at - @accepted_until + first_retry, longest_retry)
  }

  if at >= @retries_end { @accepted_until = at }
}

fn Arrivals.add(edit self, socket: net.ConnId) {
  @callers[socket] = @accepted_until

  // A caller may leave, or be turned away by the listener, with no line read.
  if @callers.size > @sweep_at {
    @forget_closed()
    @sweep_at = 2 * @callers.size
  }
}

fn Arrivals.remove(edit self, socket: net.ConnId) { @callers.swap_remove(socket) }

fn Arrivals.forget_closed(edit self) { @callers.retain((socket, _) => Net.is_open(socket)) }

// Returns a time such that every sign-in that reached this machine before it has been read. A
// caller that's silent, or has sent only a part of its line, doesn't hold that back.
fn Arrivals.heard_until(edit self) -> MonotonicTime {
  now = Clock.monotonic()
  @forget_closed()
  var earliest = @accepted_until
  for socket, edit quiet_at in @callers {
    if Net.peek(socket) is :quiet { quiet_at = now }
    earliest = min(earliest, quiet_at)
  }

  earliest
}
