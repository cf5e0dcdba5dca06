// The server's background work. It keeps the saved farm in step with the roster, and the lobby with
// the farm. Each pass compares the two, so it makes up for any earlier pass that failed, and for a
// crash.
import tasks
import server/state_machine
import ./engine { Command }
import ./graces
import ./lobby { Lobby }
import ./roster { Roster }

const retry_delay = 1s

pub fn run() {
  _ = tasks.all(
    () => repeat_on(roster.runner_left, record_departures),
    () => repeat_on(state_machine.on_change(), publish_queue_sizes),
    graces.watch,
  )
}

// Tells the farm about each runner whose connection has ended. Returns false if that wasn't saved.
pub fn record_departures() -> Bool {
  answer = engine.look_up(:sessions) catch _ { return false }
  :sessions(sessions) = answer else panic("that's the answer to :sessions")
  now = Clock.now()
  gone = sessions.filter(((name, _)) => not Roster.has(name))
  is_saved = gone.is_empty()
    or engine.execute_all(gone.map(((name, session)) => Command.leave(name, session, now)))
  Roster.set_has_unsaved_departures(not is_saved)
  is_saved
}

// Tells the lobby how many jobs each queue has. Returns false if the farm didn't answer.
fn publish_queue_sizes() -> Bool {
  answer = engine.look_up(:queue_sizes) catch _ { return false }
  :queue_sizes(sizes) = answer else panic("that's the answer to :queue_sizes")
  Lobby.update_queues(sizes)
  true
}

// Runs `pass` now, after each wake of `key`, and a little while after each time that it fails.
fn repeat_on(key: tasks.Notify, pass: fn() -> Bool) {
  while not tasks.is_canceled() {
    key.watch(watch => {
      _ = if pass() { watch.wait() } else { tasks.sleep(retry_delay) }
    })
  }
}
