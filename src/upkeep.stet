// Background work that keeps the saved farm and the lobby in step. Each pass compares the two, so
// it makes up for any earlier pass that failed, and for a crash.
import tasks
import server/listener
import server/state_machine
import ./door { Door }
import ./engine { Command }
import ./lobby { Lobby }

const retry_delay = 1s
const grace_check_interval = 250ms  // A loss has to take effect within two seconds.

pub fn run() {
  _ = tasks.all(
    () => repeat_on(lobby.runner_left, record_departures),
    () => repeat_on(state_machine.on_change(), publish_queue_sizes),
    watch_graces,
  )
}

// Tells the farm about each runner whose connection has ended. Returns false if that wasn't saved.
pub fn record_departures() -> Bool {
  answer = engine.look_up(:sessions) catch _ { return false }
  :sessions(sessions) = answer else panic("that's the answer to :sessions")
  now = Clock.now()
  gone = sessions.filter(((name, _)) => not Lobby.has(name))
  is_saved = gone.is_empty()
    or engine.execute_all(gone.map(((name, session)) => Command.leave(name, session, now)))
  Lobby.set_is_farm_behind(not is_saved)
  is_saved
}

// Tells the lobby how many jobs each queue has. Returns false if the farm didn't answer.
fn publish_queue_sizes() -> Bool {
  answer = engine.look_up(:queue_sizes) catch _ { return false }
  :queue_sizes(sizes) = answer else panic("that's the answer to :queue_sizes")
  Lobby.update_queues(sizes)
  true
}

// Each check goes through all the running jobs, so however many runners leave, they're spaced out.
fn watch_graces() {
  while not tasks.is_canceled() {
    lobby.runner_left.watch(watch => {
      resume_graces()

      // This comes before the wait for the farm, in which a sign-in that has just been read gets
      // its seat.
      heard_until = Door.heard_until()
      is_up_to_date = track_attempts()
      expire_attempts(heard_until)
      _ = tasks.sleep(grace_check_interval)
      if is_up_to_date and not Lobby.has_absentees() { _ = watch.wait() }
    })
  }
}

// Starts the graces that were waiting for the disk, if it has room again.
fn resume_graces() {
  if Lobby.has_suspended_graces() and engine.execute_all([:check_disk]) {
    Lobby.resume_graces(Clock.monotonic())
  }
}

// Tells the lobby which tries are in progress. Returns false if the farm didn't answer.
fn track_attempts() -> Bool {
  answer = engine.look_up(:attempts) catch _ { return false }
  :attempts(attempts) = answer else panic("that's the answer to :attempts")
  Lobby.track_attempts(attempts, Clock.monotonic())
  true
}

// Loses each try whose runner has been away for its whole grace.
fn expire_attempts(heard_until: MonotonicTime) {
  if listener.is_stopping() { return }  // No runner can sign in any more.
  overdue = Lobby.overdue_attempts(Clock.monotonic(), heard_until)
  if overdue.is_empty() { return }
  is_saved = engine.execute_all(overdue.map(attempt => Command.expire(attempt)))
  if not is_saved { Lobby.suspend_graces(overdue) }
}

// Runs `pass` now, after each wake of `key`, and a little while after each time that it fails.
fn repeat_on(key: tasks.Notify, pass: fn() -> Bool) {
  while not tasks.is_canceled() {
    key.watch(watch => {
      _ = if pass() { watch.wait() } else { tasks.sleep(retry_delay) }
    })
  }
}
