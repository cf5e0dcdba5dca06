// Who is connected right now. This isn't saved, and upkeep.stet tells the farm who has left.
import tasks
import ./runners { RunnerName, Summary }

pub const runner_left = tasks.Notify.new()

pub shared port Roster = Attendance {
  add,
  remove,
  has,
  connected,
  set_has_unsaved_departures,
  may_have_left_unsaved,
}

pub type Attendance {
  names: Frozen<Set<RunnerName>> = Frozen.of(Set()),  // So that `connected` copies none of them.
  has_unsaved_departures: Bool = false,  // Whether the last try at saving who has left failed.
}

pub fn Attendance.new() -> Attendance { Attendance {} }

fn Attendance.add(edit self, name: RunnerName) { _ = @names.edit_value(names => names.add(name)) }

fn Attendance.remove(edit self, name: RunnerName) {
  _ = @names.edit_value(names => names.swap_remove(name))
  runner_left.wake_all()
}

fn Attendance.has(self, name: RunnerName) -> Bool { @names.has(name) }

fn Attendance.connected(self) -> Frozen<Set<RunnerName>> { @names }

fn Attendance.set_has_unsaved_departures(edit self, has_any: Bool) {
  @has_unsaved_departures = has_any
}

fn Attendance.may_have_left_unsaved(self, name: RunnerName) -> Bool {
  @has_unsaved_departures and not @has(name)
}

// While the disk is full, the farm takes runners that have left to be still connected. At other
// times its word stands, so that a runner that's listed as having left can be forgotten at once.
pub fn corrected(runner: Summary) -> Summary {
  has_left = runner.seen is :connected and Roster.may_have_left_unsaved(runner.name)
  if has_left { Summary { ..runner, seen: :recent } } else { runner }
}
