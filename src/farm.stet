// The saved state of the build farm, and the rules for changing it. Nothing is rolled back after a
// refusal, so each method makes all of its checks before its first edit.
import bytes { Bytes }
import server/state_machine
import ./history { History }
import ./jobs { Job, JobId, Outcome, Payload, Status }
import ./labels { Labels }
import ./line { Line, QueueSize }
import ./refusal { Refusal }
import ./runners { Runner, RunnerName, Session }

const max_queued_jobs = 100_000
const max_label_sets = 1_000  // Each search for a job looks at all of them.
const max_runners = 10_000
const max_listed_jobs = 1_000

pub type Farm {
  line: Line = Line.new(),
  runners: Map<RunnerName, Runner> = Map(),
  holders: Map<JobId, RunnerName> = Map(),  // An index of the jobs that runners hold.
  history: History = History.new(),
  last_id: JobId = 0,
  last_session: Session = 0,
}

pub fn Farm.new() -> Farm { Farm {} }

// ## Pipelines

pub fn Farm.submit(edit self, labels: Labels, payload: Payload) -> JobId {
  if @line.jobs.size >= max_queued_jobs { fail Refusal.full }
  if @line.queue_count() >= max_label_sets and not @line.has_queue(labels) { fail Refusal.full }
  @last_id += 1
  @line.add(Job { id: @last_id, labels, payload })
  @last_id
}

pub fn Farm.status(self, id: JobId) -> Status? {
  if @line.jobs.has(id) { return :queued }
  name = @holders.get(id) else return :ended(try @history.outcomes.get(id))
  if @runners[name].work is :running(_) { :running(name) } else { :offered(name) }
}

// ## Runners

// Starts a new session, in place of any earlier one of that name. Returns the job that the runner
// acknowledged earlier, if it hasn't ended.
pub fn Farm.join(edit self, name: RunnerName, labels: Labels, now: Moment) -> JobId? {
  if not @runners.has(name) { @make_room_for_runner(now) }
  @take_back_offer(name)
  @last_session += 1
  arrival = Runner { labels, presence: :connected(@last_session) }
  edit runner = @runners.get_or_insert(name, arrival)
  runner.labels = labels
  runner.presence = arrival.presence
  runner.work.job_id()
}

// A farm whose machines come and go sees ever more names, so it forgets those that no longer
// matter.
fn Farm.make_room_for_runner(edit self, now: Moment) {
  if @runners.size < max_runners { return }
  @runners.retain(
    (_, runner) => runner.is_around(now) or runner.is_drained or runner.work is not :idle
  )
  if @runners.size >= max_runners { fail Refusal.full }
}

// Ends a session, unless it has already ended. A job that has started stays with its runner, which
// may still be working on it.
pub fn Farm.leave(edit self, name: RunnerName, session: Session, now: Moment) {
  if @runners.get(name)?.presence != :connected(session) { return }
  @take_back_offer(name)
  @runners[name].presence = :left_at(now)
}

fn Farm.take_back_offer(edit self, name: RunnerName) {
  edit runner = @runners.get(name) else return
  :offered(job) = runner.work else return
  @holders.swap_remove(job.id)
  @line.add(job)
  runner.work = :idle
}

pub fn Farm.sessions(self) -> List<(RunnerName, Session)> {
  @runners.filter_map((name, runner) => {
    if runner.presence is :connected(session) { (name, session) } else { none }
  })
}

pub fn Farm.queue_sizes(self) -> List<QueueSize> { @line.queue_sizes() }

// Returns the job that `offer` would give this runner.
pub fn Farm.next_for(self, name: RunnerName) -> JobId {
  runner = @runners.get(name) else fail Refusal.no_such_runner
  if runner.presence is not :connected(_) { fail Refusal.no_such_runner }
  if runner.is_drained { fail Refusal.drained }
  if runner.work is not :idle { fail Refusal.busy }
  @line.oldest_for(runner.labels) else fail Refusal.no_job
}

// Gives the runner the oldest job that it can run, to hold until it acknowledges it or leaves.
pub fn Farm.offer(edit self, name: RunnerName) -> Job {
  job = @line.remove(@next_for(name)) else panic("the next job is in line")
  @holders[job.id] = name
  @runners[name].work = :offered(job)
  job
}

// Repeating this does no harm.
pub fn Farm.acknowledge(edit self, name: RunnerName, id: JobId) {
  @check_holder(name, id)
  edit runner = @runners[name]
  if runner.work is :offered(job) { runner.work = :running(job) }
}

pub fn Farm.finish(edit self, name: RunnerName, id: JobId, outcome: Outcome) {
  @check_holder(name, id)
  if @runners[name].work is not :running(_) { fail Refusal.not_started }
  @end_held_job(name, id, outcome)
}

fn Farm.check_holder(self, name: RunnerName, id: JobId) {
  if @holders.get(id) == name { return }
  fail if @history.outcomes.get(id) is some(:canceled) {
    Refusal.canceled
  } else {
    Refusal.not_yours
  }
}

fn Farm.end_held_job(edit self, name: RunnerName, id: JobId, outcome: Outcome) {
  @runners[name].work = :idle
  @holders.swap_remove(id)
  @history.record(id, outcome)
}

// ## Administrators

// Returns one page of the queued jobs that no runner is around to take, oldest first.
pub fn Farm.stuck_jobs(self, after: JobId, now: Moment) -> List<(JobId, Labels)> {
  runner_labels = @runners.filter_map((_, runner) => {
    if runner.is_around(now) and not runner.is_drained { runner.labels } else { none }
  })

  ids = @line.unservable(runner_labels, after)
  ids.first_items(max_listed_jobs).map(id => (id, @line.jobs[id].labels))
}

// A runner that holds the job finds out when it next mentions it.
pub fn Farm.cancel(edit self, id: JobId) {
  status = @status(id) else fail Refusal.no_such_job
  match status {
    :queued => {
      _ = @line.remove(id)
      @history.record(id, :canceled)
    }
    :offered(name) | :running(name) => @end_held_job(name, id, :canceled)
    :ended(_) => fail Refusal.already_ended
  }
}

// A drained runner keeps the job that it holds.
pub fn Farm.set_drained(edit self, name: RunnerName, is_drained: Bool) {
  edit runner = @runners.get(name) else fail Refusal.no_such_runner
  runner.is_drained = is_drained
}

// ## Snapshots

pub type SavedRow =
  | counters(last_id: JobId, last_session: Session)
  | queued(Job)
  | runner(name: RunnerName, runner: Runner)
  | ended(id: JobId, outcome: Outcome)

pub SavedRow is Bytes

pub Farm is state_machine.InRows {
  Row = SavedRow

  fn each_row(self, save: fn(take SavedRow)) {
    save(:counters(@last_id, @last_session))
    for _, job in @line.jobs { save(:queued(job)) }
    for name, runner in @runners { save(:runner(name, runner)) }
    for id in @history.order { save(:ended(id, @history.outcomes[id])) }
  }

  fn restore(edit self, row: SavedRow) {
    match row {
      :counters(last_id, last_session) => {
        @last_id = last_id
        @last_session = last_session
      }
      :queued(job) => @line.add(job)
      :runner(name, runner) => {
        if runner.work.job_id() is some(id) { @holders[id] = name }
        @runners[name] = runner
      }
      :ended(id, outcome) => @history.record(id, outcome)
    }
  }
}
