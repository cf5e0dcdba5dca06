// The runners that are connected right now. This isn't saved, and upkeep.stet keeps the farm in
// step with it.
import tasks
import ./runners { RunnerName }

pub const runner_left = tasks.Notify.new()

pub shared port Lobby = Room { enter, leave, has }

pub type Room { present: Set<RunnerName> = Set() }

pub fn Room.new() -> Room { Room {} }

// However a runner's connection ends, even in a panic, its Seat is dropped and the cleanup runs.
pub unique type Seat { pub readonly name: RunnerName } cleanup Lobby.leave(name)

// Returns none if another connection has this name.
fn Room.enter(edit self, name: RunnerName) -> Seat? {
  if @present.add(name) { Seat { name } } else { none }
}

fn Room.leave(edit self, name: RunnerName) {
  @present.swap_remove(name)
  runner_left.wake_all()
}

fn Room.has(self, name: RunnerName) -> Bool { @present.has(name) }

// A runner that reconnects at once may arrive before its old connection's end has been noticed, so
// this waits a moment for the name to be free.
pub fn take_seat(name: RunnerName) -> Seat? {
  _ = runner_left.wait_until(2s, () => not Lobby.has(name))
  Lobby.enter(name)
}
