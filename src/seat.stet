// A runner's connection has a Seat for as long as it lasts. That keeps the runner on the roster and
// in the lobby, and giving it up starts the runner's grace.
import ./graces { GraceTimers }
import ./labels { Labels }
import ./lobby { Lobby }
import ./roster { Roster }
import ./runners { RunnerName }

// However the connection ends, even in a panic, its Seat is dropped and the cleanup runs.
pub unique type Seat { pub readonly name: RunnerName } cleanup vacate(name)

// Returns none if another connection has this name. A runner that reconnects at once may arrive
// before its old connection's end has been noticed, so this waits a moment for the name to be free.
pub fn take_seat(name: RunnerName, labels: Labels) -> Seat? {
  _ = roster.runner_left.wait_until(2s, () => not Roster.has(name))
  if Roster.has(name) { return none }

  // The Seat comes first, so that the rest is undone if this task is stopped partway.
  seat = Seat { name }
  Roster.add(name)
  Lobby.enter(name, labels)
  seat
}

// This runs again if it's interrupted, so the name is freed last.
fn vacate(name: RunnerName) {
  Lobby.leave(name)
  GraceTimers.start(name, Clock.monotonic())
  Roster.remove(name)
}
