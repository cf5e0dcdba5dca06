// Decides when a try is lost because its runner has stayed away. It goes like this:
//
// 1. A runner's grace starts when its connection ends, and its Seat is dropped.
// 2. `watch` keeps asking the farm which tries are in progress. A grace that hasn't started by
//    then, as after a restart, starts at once.
// 3. A try is overdue if its runner isn't connected, and its grace has run out. That goes by the
//    time up to which the door has read every sign-in, so the server's own delays don't count.
// 4. The farm loses each overdue try, unless its runner has signed in since the farm listed it.
// 5. If the disk keeps a loss from being saved, that grace starts again once there's room.
//
// Graces go by the monotonic clock, so setting the date has no effect. They aren't saved.
import tasks
import server/listener
import ./door { Door }
import ./engine { Command }
import ./roster { Roster }
import ./runners { Attempt, RunnerName }

const check_interval = 250ms  // A loss has to take effect within two seconds.

// How long a loss may wait for a server that's behind with its sign-ins.
const max_postponement = 1m

// ## Losing tries

// Each check goes through all the running jobs, so however many runners leave, they're spaced out.
pub fn watch() {
  while not tasks.is_canceled() {
    roster.runner_left.watch(departures => {
      resume_graces()

      // This comes before the wait for the farm, in which a sign-in that has just been read gets
      // its seat.
      heard_until = Door.heard_until()
      is_up_to_date = track_attempts()
      expire_attempts(heard_until)
      _ = tasks.sleep(check_interval)
      if is_up_to_date and not GraceTimers.has_absentees(Roster.connected()) {
        _ = departures.wait()
      }
    })
  }
}

// Starts the graces that were waiting for the disk, if it has room again.
fn resume_graces() {
  if GraceTimers.has_suspended() and engine.execute_all([:check_disk]) {
    GraceTimers.resume(Clock.monotonic())
  }
}

// Tells the timers which tries are in progress. Returns false if the farm didn't answer.
fn track_attempts() -> Bool {
  answer = engine.look_up(:attempts) catch _ { return false }
  :attempts(attempts) = answer else panic("that's the answer to :attempts")
  GraceTimers.track(attempts, Clock.monotonic())
  true
}

// Loses each try whose runner has been away for its whole grace.
fn expire_attempts(heard_until: MonotonicTime) {
  // The timers are told who is connected at that moment.
  claim before GraceTimers.overdue(connected, _, _) {
    last Roster.connected returned names and connected == names
  }

  if listener.is_stopping() { return }  // No runner can sign in any more.
  overdue = GraceTimers.overdue(Roster.connected(), Clock.monotonic(), heard_until)
  if overdue.is_empty() { return }
  is_saved = engine.execute_all(overdue.map(attempt => Command.expire(attempt)))
  if not is_saved { GraceTimers.suspend(overdue) }
}

// ## Timing graces

pub shared port GraceTimers = Graces {
  start,
  track,
  has_absentees,
  overdue,
  suspend,
  has_suspended,
  resume,
}

pub type Graces {
  attempts: List<Attempt> = [],  // As the farm last listed them.

  // A connected runner's entry means nothing, and is replaced when it leaves.
  starts: Map<RunnerName, MonotonicTime> = Map(),

  // The runners whose loss couldn't be saved. They can't sign in until the disk has room, so their
  // graces wait for that.
  suspended: Set<RunnerName> = Set(),
}
  claim every attempt in @attempts { @starts.has(attempt.runner) }

pub fn Graces.new() -> Graces { Graces {} }

// When the runner's grace began, if it's being timed.
spec fn Graces.start_of(self, name: RunnerName) -> MonotonicTime? { @starts.get(name) }

fn Graces.start(edit self, name: RunnerName, now: MonotonicTime) {
  claim @start_of(name) == now
  claim every other: RunnerName {
    other == name or @start_of(other) == (old self).start_of(other)
  }

  @starts[name] = now
}

// Takes all the tries that are in progress. A grace that has begun goes on, and any other begins
// now.
fn Graces.track(edit self, take attempts: List<Attempt>, now: MonotonicTime) {
  claim @attempts == old attempts
  claim every attempt in @attempts {
    @start_of(attempt.runner) == ((old self).start_of(attempt.runner) else now)
  }

  var starts = Map<RunnerName, MonotonicTime>()
  for attempt in attempts {
    starts[attempt.runner] = @starts.get(attempt.runner) else now
  }

  @starts = starts
  @attempts = attempts
}

fn Graces.has_absentees(self, connected: Set<RunnerName>) -> Bool {
  @attempts.any(attempt => not connected.has(attempt.runner))
}

// Whether the runner is away, and its grace had run out by this time.
spec fn Graces.is_overdue(
  self,
  connected: Set<RunnerName>,
  attempt: Attempt,
  time: MonotonicTime,
) -> Bool {
  not connected.has(attempt.runner)
    and not @suspended.has(attempt.runner)
    and @start_of(attempt.runner) is some(start)
    and time - start >= 1s * attempt.grace_seconds
}

// Every sign-in that reached this machine before `heard_until` has been read. A runner that's
// connected is in time, even if its sign-in hasn't reached the farm yet.
fn Graces.overdue(
  self,
  connected: Set<RunnerName>,
  now: MonotonicTime,
  heard_until: MonotonicTime,
) -> List<Attempt> {
  // No try is lost while a sign-in from within its grace may be unread, unless that's a minute old.
  claim every attempt in result {
    @attempts.has(attempt)
      and (@is_overdue(connected, attempt, heard_until)
        or @is_overdue(connected, attempt, now - 60s))
  }

  // However far behind the server is, that puts off a loss by a minute at most.
  claim every attempt in @attempts {
    if @is_overdue(connected, attempt, heard_until) or @is_overdue(connected, attempt, now - 60s) {
      result.has(attempt)
    }
  }

  time = max(heard_until, now - max_postponement)
  @attempts.filter(attempt => @has_run_out(attempt, time) and not connected.has(attempt.runner))
}

fn Graces.has_run_out(self, attempt: Attempt, now: MonotonicTime) -> Bool {
  if @suspended.has(attempt.runner) { return false }
  start = @starts.get(attempt.runner) else return false
  now - start >= Duration.from_seconds(attempt.grace_seconds)
}

fn Graces.suspend(edit self, attempts: [Attempt]) {
  claim every attempt in attempts { @suspended.has(attempt.runner) }

  for attempt in attempts { @suspended.add(attempt.runner) }
}

fn Graces.has_suspended(self) -> Bool { not @suspended.is_empty() }

// Starts each suspended grace again.
fn Graces.resume(edit self, now: MonotonicTime) {
  claim @suspended.is_empty()
  claim every name: RunnerName {
    @start_of(name) == if (old @suspended).has(name) { now } else { (old self).start_of(name) }
  }

  for name in @suspended { @starts[name] = now }
  @suspended.clear()
}
