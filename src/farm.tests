import sim
import tasks
import ./fixtures { labels_of }

test "with 1,000 label sets queued and no runner, only a job that needs another is refused" {
  var farm = Farm.new()
  for i in 0..1_000 {
    _ = farm.enqueue(labels_of("host-{i}"), "make", Moment.epoch())
  }

  expect farm.enqueue(labels_of("linux"), "make", Moment.epoch()) fails :full
  expect farm.enqueue(labels_of("host-7"), "make", Moment.epoch()) == 1_001
}

test "a job that has lost a try returns to a line that's at both of its limits" {
  var farm = Farm.new()
  start = Moment.epoch()
  _ = farm.sign_in("ann", labels_of("gpu"), start)
  id = farm.enqueue(labels_of("gpu"), "train", start, Allowance { tries: 2 })
  _ = farm.offer("ann")
  farm.acknowledge("ann", id)
  label_sets = List.filled_by(1_200, i => labels_of("host-{i}"))
  for i in 0..100_000 {
    farm.restore(:queued(Job { id: -i, labels: label_sets[i % 1_200], payload: "make" }))
  }

  farm.abandon("ann", id)
  expect farm.line.jobs.size == 100_001 and farm.line.queue_count() == 1_201
  expect farm.offer("ann").id == id
}

test "late news that an old connection ended doesn't affect the new one" {
  var farm = Farm.new()
  id = farm.enqueue(labels_of(""), "make", Moment.epoch())
  _ = farm.sign_in("ann", labels_of(""), Moment.epoch())
  [(_, old_session)] = farm.sessions() else panic("ann is connected")
  _ = farm.sign_in("ann", labels_of(""), Moment.epoch())
  _ = farm.offer("ann")
  farm.leave("ann", old_session, Moment.epoch())
  expect farm.status(id) == :offered("ann")
}

test "late news that a grace has run out doesn't affect a runner that has been back since" {
  var farm = Farm.new()
  start = Moment.epoch()
  id = farm.enqueue(labels_of(""), "make", start)
  _ = farm.sign_in("ann", labels_of(""), start)
  _ = farm.offer("ann")
  farm.acknowledge("ann", id)
  farm.leave("ann", farm.last_session, start)
  [attempt] = farm.attempts() else panic("ann has started a job")

  _ = farm.sign_in("ann", labels_of(""), start + 10m)
  if each(false, true) { farm.leave("ann", farm.last_session, start + 10m) }
  farm.expire(attempt)
  expect farm.status(id) == :running("ann")
}

test "stuck jobs are listed a thousand at a time" {
  var farm = Farm.new()
  for i in 0..1_001 {
    _ = farm.enqueue(labels_of("host-{i % 3}"), "make", Moment.epoch())
  }

  expect farm.stuck_jobs(0, Moment.epoch()).map(((id, _)) => id)
    == List.filled_by(1_000, i => i + 1)
  expect farm.stuck_jobs(1_000, Moment.epoch()) == [(1_001, labels_of("host-1"))]
}

test "runners are listed a thousand at a time" {
  var farm = Farm.new()
  start = Moment.epoch()
  for i in reverse 0..1_001 { _ = farm.sign_in(i.zero_pad(4), labels_of(""), start) }
  expect farm.list_runners("", start).map(runner => runner.name)
    == List.filled_by(1_000, i => i.zero_pad(4))
  expect farm.list_runners("0999", start).map(runner => runner.name) == ["1000"]
}

test "with the most runners known, one that has gone makes room unless it's drained or working" {
  var farm = Farm.new()
  start = Moment.epoch()
  for i in 0..10_000 { _ = farm.sign_in("runner-{i}", labels_of(""), start) }
  id = farm.enqueue(labels_of(""), "make", Moment.epoch())
  _ = farm.offer("runner-0")
  farm.acknowledge("runner-0", id)
  farm.set_drained("runner-1", true)
  for (name, session) in farm.sessions().first_items(3) { farm.leave(name, session, start) }

  expect farm.sign_in("ann", labels_of(""), start + 10m) fails :full
  expect farm.sign_in("ann", labels_of(""), start + 11m) is none
  expect farm.sign_in("bo", labels_of(""), start + 11m) fails :full
  expect farm.sign_in("runner-0", labels_of(""), start + 11m) == id
  expect farm.sign_in("runner-1", labels_of(""), start + 11m) is none
  expect farm.offer("runner-1") fails :drained
}

test "a farm that has more runners than its quota serves them, and forgets those that have gone" {
  var farm = Farm.new()
  start = Moment.epoch()
  for name in ["ann", "bo", "cy"] { _ = farm.sign_in(name, labels_of(""), start) }
  expect farm.sign_in("ann", labels_of(""), start, quota: 2) is none
  expect farm.sign_in("di", labels_of(""), start, quota: 2) fails :full

  for (name, session) in farm.sessions().last_items(2) { farm.leave(name, session, start) }
  expect farm.sign_in("di", labels_of(""), start + 11m, quota: 2) is none
  expect farm.runners.keys() == ["ann", "di"]
}

test "a refused sign-in forgets nobody, even if a snapshot had more than the most runners" {
  var farm = Farm.new()
  start = Moment.epoch()
  farm.restore(:runner("gone", Runner { labels: labels_of(""), presence: :left_at(start) }))
  for i in 0..10_000 {
    farm.restore(:runner("runner-{i}", Runner { labels: labels_of(""), presence: :connected(i) }))
  }

  expect farm.sign_in("ann", labels_of(""), start + 1h) fails :full
  expect farm.runners.has("gone")
}

test "a runner that signs in again loses its offer, and is judged by its new labels" {
  var farm = Farm.new()
  gpu_job = farm.enqueue(labels_of("gpu"), "train", Moment.epoch())
  mac_job = farm.enqueue(labels_of("mac"), "sign", Moment.epoch())
  _ = farm.sign_in("ann", labels_of("gpu"), Moment.epoch())
  expect farm.offer("ann").id == gpu_job
  expect farm.sign_in("ann", labels_of("mac"), Moment.epoch()) is none
  expect farm.offer("ann") == Job { id: mac_job, labels: labels_of("mac"), payload: "sign" }

  _ = farm.sign_in("bo", labels_of("gpu"), Moment.epoch())
  expect farm.offer("bo") == Job { id: gpu_job, labels: labels_of("gpu"), payload: "train" }
}

test "a runner that changes its labels keeps its offer only if it can still run the job" {
  var farm = Farm.new()
  id = farm.enqueue(labels_of("gpu"), "train", Moment.epoch())
  _ = farm.sign_in("ann", labels_of("gpu,linux"), Moment.epoch())
  _ = farm.offer("ann")
  farm.set_labels("ann", labels_of("gpu,mac"))
  expect farm.status(id) == :offered("ann")

  farm.set_labels("ann", labels_of("mac"))
  expect farm.status(id) == :queued
  expect farm.acknowledge("ann", id) fails :not_yours
}

fn can_load(rows: [SavedRow]) -> Bool {
  tasks.isolated(() => {
    var farm = Farm.new()
    for row in rows { farm.restore(row) }
    true
  }) catch _ {
    false
  }
}

test "a snapshot that breaks a rule isn't loaded" {
  gpu_job = Job { id: 1, labels: labels_of("gpu"), payload: "make" }
  ann = Runner { labels: labels_of("gpu"), presence: :connected(1), work: :offered(gpu_job) }
  [first, second] = each<List<SavedRow>>(
    [:queued(gpu_job), :queued(gpu_job)],
    [:queued(gpu_job), :runner("ann", ann)],
    [:queued(gpu_job), :ended(1, :failed)],
    [:runner("ann", ann), :runner("bo", ann)],
    [:runner("ann", ann), :runner("ann", Runner { ..ann, work: :idle })],
    [:ended(1, :failed), :ended(1, :succeeded)],
    [:queued(gpu_job), :remembered(1, Ending { outcome: :failed, tries: gpu_job.tries(true) })],
    [:ended(2, :failed), :queued(Job { ..gpu_job, id: 3 })],
    [:ended(2, :failed), :runner("ann", Runner { ..ann, labels: labels_of("mac") })],
    [:ended(2, :failed), :runner("ann", Runner { ..ann, presence: :left_at(Moment.epoch()) })],
    [:ended(2, :failed), :counters(1, 1)],
  ) else panic("two rows")

  expect can_load([:counters(2, 1), first])
  sim.allow_panics(1)
  expect not can_load([:counters(2, 1), first, second])
}
