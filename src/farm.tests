fn labels_of(text: Str) -> Labels { Labels.parse(text) else panic("bad labels") }

test "with the most label sets queued, only a job that needs another is refused" {
  var farm = Farm.new()
  for i in 0..1_000 { _ = farm.submit(labels_of("host-{i}"), "make") }
  expect farm.submit(labels_of("linux"), "make") fails :full
  expect farm.submit(labels_of("host-7"), "make") == 1_001
}

test "late news that an old connection ended doesn't affect the new one" {
  var farm = Farm.new()
  id = farm.submit(labels_of(""), "make")
  _ = farm.join("ann", labels_of(""))
  [(_, old_session)] = farm.sessions() else panic("ann is connected")
  _ = farm.join("ann", labels_of(""))
  _ = farm.offer("ann")
  farm.leave("ann", old_session, Moment.epoch())
  expect farm.status(id) == :offered("ann")
}

test "stuck jobs are listed a thousand at a time" {
  var farm = Farm.new()
  for i in 0..1_001 { _ = farm.submit(labels_of("host-{i % 3}"), "make") }
  expect farm.stuck_jobs(0, Moment.epoch()).map(((id, _)) => id)
    == List.filled_by(1_000, i => i + 1)
  expect farm.stuck_jobs(1_000, Moment.epoch()) == [(1_001, labels_of("host-1"))]
}
