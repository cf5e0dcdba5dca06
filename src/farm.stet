// The saved state of the build farm, and the rules for changing it. Nothing is rolled back after a
// refusal, so each method makes all of its checks before its first edit.
import bytes { Bytes }
import server/state_machine
import ./history { History }
import ./jobs { Allowance, Ending, Job, JobId, Outcome, Payload, Status, Tries }
import ./labels { Labels }
import ./line { Line, QueueSize }
import ./refusal { Refusal }
import ./runners { Attempt, Runner, RunnerName, Session, Summary }

part snapshot_proof

const max_queued_jobs = 100_000
const max_label_sets = 1_200      // Each search for a job looks at all of them.
const crowded_label_sets = 1_000  // The places after these are kept for jobs that aren't stuck.
const max_listed_jobs = 1_000
const max_listed_runners = 1_000

pub type Farm {
  line: Line = Line.new(),
  runners: Map<RunnerName, Runner> = Map(),
  holders: Map<JobId, RunnerName> = Map(),  // An index of the jobs that runners hold.
  history: History = History.new(),
  last_id: JobId = 0,
  last_session: Session = 0,
}
  // No job is held by two runners at once, or is in line while it's held.
  claim every name, runner in @runners {
    if runner.work.job_id() is some(id) { @holders.get(id) == name and not @line.jobs.has(id) }
  }
  claim every id, name in @holders {
    @runners.get(name) is some(runner) and runner.work.job_id() == id
  }

  // No runner has an offer that it can't run, or keeps one once it has left.
  claim every _, runner in @runners {
    if runner.work is :offered(job) {
      runner.labels.includes(job.labels) and runner.presence is :connected(_)
    }
  }

  // No id is used twice.
  claim @last_id >= 0
  claim every id: JobId {
    if @is_open(id) { id <= @last_id }
  }
  claim every id: JobId {
    if @history.endings.has(id) { id <= @last_id and not @is_open(id) }
  }

  // A refused request changes nothing.
  claim every pub method {
    if fails { identical(self, old self) }
  }

  // A job doesn't vanish, and one that has ended or been canceled never comes back.
  claim every pub method except [finish, cancel, abandon, expire, abandon_as_admin] {
    every id: JobId {
      if (old self).is_open(id) { @is_open(id) }
    }
  }
  claim every pub method except [restore] {
    @last_id >= old @last_id and every id: JobId {
      if id <= old @last_id and @is_open(id) { (old self).is_open(id) }
    }
  }

  // How a job ended never changes.
  claim every pub method {
    every id: JobId {
      if (old @history).endings.get(id) is some(was) and @history.endings.get(id) is some(ending) {
        ending == was
      }
    }
  }
  claim every pub method except [finish, cancel, abandon, expire, abandon_as_admin, restore] {
    identical(@history, old @history)
  }

  // Only `enqueue` makes a job, and it keeps its labels and payload wherever it goes.
  claim every pub method except [enqueue, restore] { @last_id == old @last_id }
  claim every pub method {
    every id: JobId {
      if (old self).is_open(id) and @is_open(id) {
        (old self).job(id) is some(was)
          and @job(id) is some(job)
          and job.id == was.id
          and job.labels == was.labels
          and job.payload == was.payload
      }
    }
  }

  // A job uses a try each time that it's started, and at no other time. Its allowance never
  // changes, and the type Tries keeps the count within it.
  claim every pub method {
    every id: JobId {
      if (old self).tries(id) is some(before) and @tries(id) is some(after) {
        has_started = @is_running(id) and not (old self).is_running(id)
        after.allowance == before.allowance
          and after.used == before.used + if has_started { 1 } else { 0 }
      }
    }
  }

  // Only `sign_in` adds a runner, only it and `set_labels` change its labels, and only it and
  // `forget` remove one.
  claim every pub method except [sign_in, set_labels, forget, restore] {
    every name: RunnerName {
      @runners.get(name)?.labels == (old @runners).get(name)?.labels
    }
  }

  // Only `sign_in` and `leave` change when a runner was last seen, and only `set_drained` drains
  // one.
  claim every pub method except [sign_in, leave, forget, restore] {
    every name, was in old @runners { @runners.get(name)?.presence == was.presence }
  }
  claim every pub method except [set_drained, restore] {
    every name, runner in @runners {
      if runner.is_drained { (old @runners).get(name)?.is_drained == true }
    }
  }

  // Only `offer` gives a runner a job, and a job that has started stays with it until it ends or
  // the try is lost.
  claim every pub method except [offer, restore] {
    every id, name in @holders { (old @holders).get(id) == name }
  }
  claim every pub method except [abandon, expire, abandon_as_admin] {
    every name, was in old @runners {
      if was.work is :running(job) and @is_open(job.id) { @runners.get(name)?.work == was.work }
    }
  }

  // Only `acknowledge` starts a job, after which a disconnect no longer returns it.
  claim every pub method except [acknowledge, restore] {
    every name, runner in @runners {
      if runner.work is :running(_) { (old @runners).get(name)?.work == runner.work }
    }
  }

  // An offer is only taken back when its own runner leaves, signs in again or can no longer run it.
  claim every pub method except [sign_in, leave, set_labels] {
    every id, name in old @holders {
      if @is_open(id) and not (old self).is_running(id) { @holders.get(id) == name }
    }
  }

  // A runner stays drained until it's resumed or forgotten, and meanwhile gets no new job.
  claim every pub method except [set_drained, forget, restore] {
    every name, was in old @runners {
      if was.is_drained {
        @runners.get(name) is some(runner)
          and runner.is_drained
          and (runner.work is :idle or runner.work.job_id() == was.work.job_id())
      }
    }
  }

// Whether the job is queued or held.
pub spec fn Farm.is_open(self, id: JobId) -> Bool { @line.jobs.has(id) or @holders.has(id) }

pub spec fn Farm.is_running(self, id: JobId) -> Bool {
  @holders.get(id) is some(name) and @runners.get(name)?.work is some(:running(_))
}

// The job with this id, if it's queued or held.
pub spec fn Farm.job(self, id: JobId) -> Job? {
  name = @holders.get(id) else return @line.jobs.get(id)
  match @runners.get(name)?.work {
    some(:offered(job)) | some(:running(job)) => job
    some(:idle) | none => none
  }
}

// Whether the runner's offer, if it had one in `before`, is now in line under its old id.
spec fn Farm.has_requeued_offer(self, before: Farm, name: RunnerName) -> Bool {
  if before.runners.get(name)?.work is some(:offered(job)) { @line.jobs.get(job.id) == job }
}

spec fn Farm.is_current(self, attempt: Attempt) -> Bool {
  @runners.get(attempt.runner) is some(runner)
    and runner.presence == attempt.presence
    and runner.work is :running(job)
    and job.id == attempt.id
    and job.allowance.grace_seconds == attempt.grace_seconds
}

// Whether this is `before`, but for the loss of the try that this runner was on. The runner is
// idle, and its job is in line under its old id, or is `lost` if that was its last try.
spec fn Farm.has_lost_try(self, before: Farm, name: RunnerName) -> Bool {
  was = before.runners.get(name) else return false
  :running(job) = was.work else return false
  tries = before.tries(job.id) else return false
  @runners.get(name) == Runner { ..was, work: :idle }
    and @status(job.id)
      == (if tries.used < tries.allowance.tries { :queued } else { :ended(:lost) })
    and (every other: RunnerName {
      other == name or @runners.get(other) == before.runners.get(other)
    })
    and (every other: JobId { other == job.id or @is_open(other) == before.is_open(other) })
}

pub fn Farm.new() -> Farm { Farm {} }

// ## Pipelines

pub fn Farm.enqueue(
  edit self,
  labels: Labels,
  payload: Payload,
  now: Moment,
  allowance: Allowance = Allowance {},
) -> JobId {
  // The job joins the back of the line, and no other job appears.
  claim if succeeds {
    result == old @last_id + 1
      and @last_id == result
      and @line.jobs.get(result) == Job { id: result, labels, payload, allowance }
      and @tries(result) == Tries { used: 0, allowance }
  }

  // It's refused only at the quota on jobs, or at one of the two on label sets.
  spec queued = old @line.jobs
  spec label_sets = (old @line).label_set_count()
  spec has_room_for_labels = label_sets < 1_000
    or (label_sets < 1_200 and not (old self).has_nobody_for(labels, now))
    or any id: JobId { queued.get(id)?.labels == labels }
  claim succeeds == (queued.size < 100_000 and has_room_for_labels)

  // Whatever else is in line, a job that a connected runner could take finds room below 1,200 sets.
  claim if queued.size < 100_000 and label_sets < 1_200 {
    every _, runner in old @runners {
      if runner.presence is :connected(_) and runner.labels.includes(labels) {
        runner.is_drained or succeeds
      }
    }
  }

  if @line.jobs.size >= max_queued_jobs { fail Refusal.full }
  if @is_crowded_for(labels) {
    if @line.queue_count() >= max_label_sets { fail Refusal.full }
    if not @has_runner_for(labels, now) { fail Refusal.full }
  }

  @last_id += 1
  @line.add(Job { id: @last_id, labels, payload, allowance })
  @last_id
}

// Returns whether these labels need a new queue, when there are too many to give one to any job.
pub fn Farm.is_crowded_for(self, labels: Labels) -> Bool {
  @line.queue_count() >= crowded_label_sets and not @line.has_queue(labels)
}

fn Farm.has_runner_for(self, labels: Labels, now: Moment) -> Bool {
  @runners.any((_, runner) => runner.is_in_service(now) and runner.labels.satisfies(labels))
}

// Returns whether every job has ended.
pub fn Farm.is_idle(self) -> Bool {
  claim result == every id: JobId { not @is_open(id) }

  prove if not @line.jobs.is_empty() { @is_open(@line.jobs.entries()[0].key) }
  @line.jobs.is_empty() and @holders.is_empty()
}

pub fn Farm.status(self, id: JobId) -> Status? {
  claim (result is some(:queued)) == @line.jobs.has(id)
  claim every name: RunnerName {
    work = @runners.get(name)?.work
    (result == :offered(name)) == (work is some(:offered(job)) and job.id == id)
      and (result == :running(name)) == (work is some(:running(job)) and job.id == id)
  }

  claim every outcome: Outcome {
    (result == :ended(outcome)) == (@history.endings.get(id)?.outcome == outcome)
  }

  if @line.jobs.has(id) { return :queued }
  name = @holders.get(id) else return :ended(try @history.endings.get(id)?.outcome)
  if @runners[name].work is :running(_) { :running(name) } else { :offered(name) }
}

pub fn Farm.tries(self, id: JobId) -> Tries? {
  claim (result is none) == (@status(id) is none)

  if @line.jobs.get(id) is some(job) { return job.tries(is_running: false) }
  name = @holders.get(id) else return @history.endings.get(id)?.tries
  @runners[name].work.tries()
}

// ## Runners

// Starts a new session, in place of any earlier one of that name. Returns the job that the runner
// acknowledged earlier, if it hasn't ended.
pub fn Farm.sign_in(
  edit self,
  name: RunnerName,
  labels: Labels,
  now: Moment,
  quota: Int = runners.max_runners,
) -> JobId? {
  claim @has_requeued_offer(old self, name)

  // It's refused only if it's new, and the quota is taken up by runners that can't be forgotten.
  claim fails
    == (not (old @runners).has(name)
      and (old @runners).count((_, runner) => not runner.may_be_forgotten(now)) >= quota)

  // A new runner never takes the farm past the quota.
  claim @runners.size <= max(old @runners.size, quota)

  // The runner is connected, with the labels that it gave, in a session that's new.
  claim if succeeds {
    @runners.get(name) is some(runner)
      and runner.labels == labels
      and runner.presence == :connected(@last_session)
      and @last_session > old @last_session
  }

  // It's told of the job that it has started, and holds no other.
  claim if succeeds {
    match @runners[name].work {
      :idle => result is none
      :offered(_) => false
      :running(job) => result == job.id
    }
  }

  // Every other runner is as it was, unless it has long gone and is forgotten.
  claim every other: RunnerName {
    other == name
      or @runners.get(other) == (old @runners).get(other)
      or (not @runners.has(other) and (old @runners)[other].may_be_forgotten(now))
  }

  if not @runners.has(name) { @make_room_for_runner(now, quota) }
  @take_back_offer(name)
  @last_session += 1
  arrival = Runner { labels, presence: :connected(@last_session) }
  edit runner = @runners.get_or_insert(name, arrival)
  runner.labels = labels
  runner.presence = arrival.presence
  runner.work.job_id()
}

// A farm whose machines come and go sees ever more names, so it forgets those that no longer
// matter.
fn Farm.make_room_for_runner(edit self, now: Moment, quota: Int) {
  if @runners.size < quota { return }
  if @runners.count((_, runner) => runner.matters(now)) >= quota { fail Refusal.full }
  @runners.retain((_, runner) => runner.matters(now))
}

// Replaces all of a connected runner's labels.
pub fn Farm.set_labels(edit self, name: RunnerName, labels: Labels) {
  spec was = (old @runners)[name]
  claim succeeds == ((old @runners).has(name) and was.presence is :connected(_))

  // An offer that the runner can no longer run is back in line. Otherwise only its labels change.
  claim if succeeds {
    if was.work is :offered(job) and not labels.includes(job.labels) {
      @runners.get(name) == Runner { ..was, labels, work: :idle }
        and @has_requeued_offer(old self, name)
    } else {
      @runners.get(name) == Runner { ..was, labels }
    }
  }

  claim every other: RunnerName {
    other == name or @runners.get(other) == (old @runners).get(other)
  }

  runner = @runners.get(name) else fail Refusal.no_such_runner
  if runner.presence is not :connected(_) { fail Refusal.no_such_runner }
  if runner.work is :offered(job) and not labels.satisfies(job.labels) { @take_back_offer(name) }
  @runners[name].labels = labels
}

// Ends a session, unless it has already ended. A job that has started stays with its runner, which
// may still be working on it.
pub fn Farm.leave(edit self, name: RunnerName, session: Session, now: Moment) {
  claim if (old @runners).get(name)?.presence == :connected(session) {
    @has_requeued_offer(old self, name) and @runners[name].presence == :left_at(now)
  } else {
    identical(self, old self)
  }

  claim every other: RunnerName {
    other == name or @runners.get(other) == (old @runners).get(other)
  }

  if @runners.get(name)?.presence != :connected(session) { return }
  @take_back_offer(name)
  @runners[name].presence = :left_at(now)
}

fn Farm.take_back_offer(edit self, name: RunnerName) {
  edit runner = @runners.get(name) else return
  :offered(job) = runner.work else return
  @holders.swap_remove(job.id)
  @line.add(job)
  runner.work = :idle
}

pub fn Farm.sessions(self) -> List<(RunnerName, Session)> {
  // A session that's left out here would never be ended.
  claim every name, runner in @runners {
    if runner.presence is :connected(session) { result.has((name, session)) }
  }

  @runners.filter_map((name, runner) => {
    if runner.presence is :connected(session) { (name, session) } else { none }
  })
}

pub fn Farm.queue_sizes(self) -> List<QueueSize> { @line.queue_sizes() }

// Returns the job that `offer` would give this runner.
pub fn Farm.next_for(self, name: RunnerName) -> JobId {
  runner = @runners.get(name) else fail Refusal.no_such_runner
  if runner.presence is not :connected(_) { fail Refusal.no_such_runner }
  if runner.is_drained { fail Refusal.drained }
  if runner.work is not :idle { fail Refusal.busy }
  @line.oldest_for(runner.labels) else fail Refusal.no_job
}

// Gives the runner the oldest job that it can run, to hold until it acknowledges it or leaves.
pub fn Farm.offer(edit self, name: RunnerName) -> Job {
  spec runner = (old @runners)[name]
  spec queued = old @line.jobs

  // It's a queued job that the runner can run, and no such job is older.
  claim if succeeds {
    queued.get(result.id) == result and runner.labels.includes(result.labels) and every id: JobId {
      if queued.get(id) is some(job) and runner.labels.includes(job.labels) { result.id <= id }
    }
  }

  // Nobody else had it, and now this runner does.
  claim if succeeds {
    @runners[name].work == :offered(result)
      and every _, other in old @runners { other.work.job_id() != result.id }
  }

  // A connected, idle runner that isn't drained gets a job whenever there's one for it.
  claim if (old @runners).has(name) and runner.presence is :connected(_) and runner.work is :idle {
    succeeds
      == (not runner.is_drained and any id: JobId {
        queued.get(id) is some(job) and runner.labels.includes(job.labels)
      })
  }

  job = @line.remove(@next_for(name)) else panic("the next job is in line")
  @holders[job.id] = name
  @runners[name].work = :offered(job)
  job
}

// Repeating this does no harm.
pub fn Farm.acknowledge(edit self, name: RunnerName, id: JobId) {
  claim succeeds == ((old @holders).get(id) == name)
  claim if succeeds { @runners[name].work is :running(job) and job.id == id }
  claim every other: RunnerName {
    other == name or @runners.get(other) == (old @runners).get(other)
  }

  @check_holder(name, id)
  edit runner = @runners[name]
  if runner.work is :offered(job) { runner.work = :running(job) }
}

pub fn Farm.finish(edit self, name: RunnerName, id: JobId, outcome: Outcome) {
  // A runner can end the job that it has acknowledged, and no other. It's then free.
  claim succeeds == ((old @runners).get(name)?.work is some(:running(job)) and job.id == id)
  claim if succeeds {
    @runners[name].work is :idle and @status(id) == :ended(outcome)
  }

  claim every other: JobId {
    @is_open(other) == ((old self).is_open(other) and (fails or other != id))
  }

  @check_running(name, id)
  prove @holders.get(id) == name and not @line.jobs.has(id) and not @history.endings.has(id)
  @end_held_job(id, outcome)
  prove @runners[name].work is :idle
  prove not @holders.has(id)
  prove not @line.jobs.has(id)
  prove @history.endings.get(id)?.outcome == outcome
}

// Gives up the runner's own try.
pub fn Farm.abandon(edit self, name: RunnerName, id: JobId) {
  claim succeeds == ((old @runners).get(name)?.work is some(:running(job)) and job.id == id)
  claim if succeeds { @has_lost_try(old self, name) }

  @check_running(name, id)
  @lose_try(name)
}

pub fn Farm.attempts(self) -> List<Attempt> {
  claim every attempt in result { @is_current(attempt) }

  // A try that's left out here would never be lost.
  claim every name, runner in @runners {
    if runner.work is :running(_) {
      any attempt in result { attempt.runner == name }
    }
  }

  @holders.filter_map((_, name) => @attempt_of(name))
}

fn Farm.attempt_of(self, name: RunnerName) -> Attempt? {
  runner = try @runners.get(name)
  :running(job) = runner.work else return none
  grace_seconds = job.allowance.grace_seconds
  Attempt { runner: name, presence: runner.presence, id: job.id, grace_seconds }
}

// Loses a try whose grace has run out. The news may be late, so this does nothing if the runner has
// been back since the try was listed.
pub fn Farm.expire(edit self, attempt: Attempt) {
  claim if (old self).is_current(attempt) and attempt.presence is :left_at(_) {
    @has_lost_try(old self, attempt.runner)
  } else {
    identical(self, old self)
  }

  if attempt.presence is :connected(_) or @attempt_of(attempt.runner) != attempt { return }
  @lose_try(attempt.runner)
}

// The job was accepted once, so no quota keeps it out of the line.
fn Farm.lose_try(edit self, name: RunnerName) {
  :running(job) = @runners[name].work else panic("the runner has started a job")
  lost_tries = job.lost_tries + 1
  if lost_tries == job.allowance.tries { return @end_held_job(job.id, :lost) }
  @holders.swap_remove(job.id)
  @line.add(Job { ..job, lost_tries })
  @runners[name].work = :idle
}

fn Farm.check_running(self, name: RunnerName, id: JobId) {
  @check_holder(name, id)
  if @runners[name].work is not :running(_) { fail Refusal.not_started }
}

fn Farm.check_holder(self, name: RunnerName, id: JobId) {
  if @holders.get(id) == name { return }
  fail if @history.endings.get(id)?.outcome is some(:canceled) {
    Refusal.canceled
  } else {
    Refusal.not_yours
  }
}

fn Farm.end_held_job(edit self, id: JobId, outcome: Outcome) {
  name = @holders.swap_remove(id) else panic("the job is held")
  tries = @runners[name].work.tries() else panic("its holder has it")
  @runners[name].work = :idle
  @history.record(id, Ending { outcome, tries })
}

// ## Administrators

// Whether every runner that has these labels is drained or has long gone.
spec fn Farm.has_nobody_for(self, labels: Labels, now: Moment) -> Bool {
  every _, runner in @runners {
    if runner.labels.includes(labels) { runner.is_drained or runner.is_long_gone(now) }
  }
}

spec fn Farm.is_stuck(self, id: JobId, now: Moment) -> Bool {
  @line.jobs.get(id) is some(job) and @has_nobody_for(job.labels, now)
}

// Returns one page of the queued jobs that no runner is around to take, oldest first.
pub fn Farm.stuck_jobs(self, after: JobId, now: Moment) -> List<(JobId, Labels)> {
  claim result.size <= 1_000
  claim every i in 1..result.size { result[i - 1].0 < result[i].0 }
  claim every listed in result {
    listed.0 > after and @is_stuck(listed.0, now) and listed.1 == @line.jobs.get(listed.0)?.labels
  }

  // A stuck job is only left out if it belongs on a later page.
  claim every id: JobId {
    if id > after and @is_stuck(id, now) {
      result.any(listed => listed.0 == id) or (result.size == 1_000 and result[999].0 < id)
    }
  }

  runner_labels = @runners.filter_map((_, runner) => {
    if runner.is_in_service(now) { runner.labels } else { none }
  })

  ids = @line.unservable(runner_labels, after)
  ids.first_items(max_listed_jobs)
    .map(id => (id, @line.jobs.get(id)?.labels else panic("a stuck job is in line")))
}

// Returns one page of the known runners, in byte order of name. Every name comes after "".
pub fn Farm.list_runners(self, after: Str, now: Moment) -> List<Summary> {
  claim result.size <= 1_000
  claim every i in 1..result.size { result[i - 1].name < result[i].name }
  claim every listed in result {
    listed.name > after
      and @runners.get(listed.name) is some(runner)
      and listed.is_true_of(runner, now)
  }

  // A runner is only left out if it belongs on a later page.
  claim every name, _ in @runners {
    if name > after {
      result.any(listed => listed.name == name)
        or (result.size == 1_000 and result[999].name < name)
    }
  }

  var names = @runners.keys()
  names.retain(name => name > after)
  names.sort()
  names.first_items(max_listed_runners).map(name => @runners[name].summary(name, now))
}

// A runner that holds the job finds out when it next mentions it.
pub fn Farm.cancel(edit self, id: JobId) {
  claim succeeds == (old self).is_open(id)
  claim if succeeds { @status(id) == :ended(:canceled) }
  claim every other: JobId {
    @is_open(other) == ((old self).is_open(other) and other != id)
  }

  status = @status(id) else fail Refusal.no_such_job
  match status {
    :queued => {
      job = @line.remove(id) else panic("a queued job is in line")
      @history.record(id, Ending { outcome: :canceled, tries: job.tries(is_running: false) })
    }
    :offered(_) | :running(_) => @end_held_job(id, :canceled)
    :ended(_) => fail Refusal.already_ended
  }
}

// An administrator's ABANDON. It gives up the try of a runner that has left, without waiting for
// its grace to run out.
pub fn Farm.abandon_as_admin(edit self, id: JobId) {
  spec name = (old @holders)[id]
  claim succeeds == ((old self).is_running(id) and (old @runners)[name].presence is :left_at(_))
  claim if succeeds { @has_lost_try(old self, name) }

  status = @status(id) else fail Refusal.no_such_job
  match status {
    :queued | :offered(_) => fail Refusal.not_started
    :running(holder) => {
      if @runners[holder].presence is :connected(_) { fail Refusal.busy }
      @lose_try(holder)
    }
    :ended(_) => fail Refusal.already_ended
  }
}

// A drained runner keeps the job that it holds.
pub fn Farm.set_drained(edit self, name: RunnerName, is_drained: Bool) {
  claim if (old @runners).has(name) { succeeds and @runners[name].is_drained == is_drained }
  claim every other: RunnerName {
    other == name or @runners.get(other) == (old @runners).get(other)
  }

  edit runner = @runners.get(name) else fail Refusal.no_such_runner
  runner.is_drained = is_drained
}

// Removes a runner and its drain. If its name signs in again, that's a new runner.
pub fn Farm.forget(edit self, name: RunnerName) {
  // Any runner that has left and holds no job can be forgotten, and its place is free at once.
  claim succeeds
    == ((old @runners).get(name) is some(runner)
      and runner.presence is :left_at(_)
      and runner.work is :idle)
  claim if succeeds {
    not @runners.has(name) and @runners.size == old @runners.size - 1
  }

  // No job and no other runner is touched.
  claim identical(self, Farm { ..old self, runners: @runners })
  claim every other: RunnerName {
    other == name or @runners.get(other) == (old @runners).get(other)
  }

  runner = @runners.get(name) else fail Refusal.no_such_runner
  if runner.presence is :connected(_) or runner.work is not :idle { fail Refusal.busy }
  @runners.swap_remove(name)
}

// ## Snapshots

pub type SavedRow =
  | counters(last_id: JobId, last_session: Session)
  | queued(Job)
  | runner(name: RunnerName, runner: Runner)
  | ended(id: JobId, outcome: Outcome)  // Only older builds' snapshots have this.
  | remembered(id: JobId, ending: Ending)

pub SavedRow is Bytes

pub Farm is state_machine.InRows {
  Row = SavedRow

  fn each_row(self, save: fn(take SavedRow)) {
    save(:counters(@last_id, @last_session))
    for entry in @line.jobs.iter() { save(:queued(entry.value)) }
    for name, runner in @runners { save(:runner(name, runner)) }
    for id in @history.order {
      save(:remembered(id, @history.endings.get(id) else panic("each has an ending")))
    }
  }

  fn restore(edit self, row: SavedRow) {
    // A row only adds to its own part of the farm.
    claim row is :queued(_) or identical(@line, old @line)
    claim row is :runner(_, _) or identical(@runners, old @runners)
    claim row is :ended(_, _) | :remembered(_, _) or identical(@history, old @history)

    match row {
      :counters(last_id, last_session) => {
        if last_id < @last_id { panic("a snapshot begins with its counters") }
        @last_id = last_id
        @last_session = last_session
      }
      :queued(job) => {
        @check_restored_id(job.id)
        @line.add(job)
      }
      :runner(name, runner) => {
        if @runners.has(name) { panic("a snapshot has each runner once") }
        check_restored_offer(runner)
        if runner.work.job_id() is some(id) {
          @check_restored_id(id)
          @holders[id] = name
        }

        @runners[name] = runner
      }
      :ended(id, outcome) => {
        @check_restored_id(id)
        @history.record(id, Ending { outcome, tries: Tries { used: 1, allowance: Allowance {} } })
      }
      :remembered(id, ending) => {
        @check_restored_id(id)
        @history.record(id, ending)
      }
    }
  }
}

inline fn Farm.check_restored_id(self, id: JobId) {
  if id > @last_id or @line.jobs.has(id) or @holders.has(id) or @history.endings.has(id) {
    panic("a snapshot has each job once, after its counters")
  }
}

inline fn check_restored_offer(runner: Runner) {
  :offered(job) = runner.work else return
  if runner.presence is not :connected(_) or not runner.labels.satisfies(job.labels) {
    panic("a snapshot's offers are to connected runners that can run them")
  }
}
