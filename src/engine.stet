// Runs commands on the Farm one at a time, and saves each before its caller gets the answer.
import bytes { Bytes }
import error
import semaphore
import tasks
import server/state_machine
import ./farm { Farm }
import ./jobs { Allowance, Job, JobId, Outcome, Payload, Status, Tries }
import ./labels { Labels }
import ./line { QueueSize }
import ./memory
import ./refusal { Refusal }
import ./runners { Attempt, RunnerName, Session, Summary }

// A change to the farm. `apply` hands each to the Farm's method that it's named for.
//
// The log saves a command as its case's name and then its values, by position. So cases may be
// reordered, but the values in a case may not, and a case that's renamed needs its old name below.
pub type Command =
  // What a pipeline asks for.
  | enqueue(labels: Labels, payload: Payload, now: Moment)
  | enqueue_retry(labels: Labels, payload: Payload, now: Moment, allowance: Allowance)
  // What a runner asks for, from its sign-in on.
  | sign_in(runner: RunnerName, labels: Labels, now: Moment, quota: Int)
  | set_labels(runner: RunnerName, labels: Labels)
  | offer(runner: RunnerName)
  | acknowledge(runner: RunnerName, id: JobId)
  | finish(runner: RunnerName, id: JobId, outcome: Outcome)
  | abandon(runner: RunnerName, id: JobId)
  // What an administrator asks for.
  | cancel(id: JobId)
  | abandon_as_admin(id: JobId)
  | set_drained(runner: RunnerName, is_drained: Bool)
  | forget(runner: RunnerName)
  // What the server does by itself.
  | leave(runner: RunnerName, session: Session, now: Moment)
  | expire(Attempt)
  | check_disk  // It changes nothing, but has to be saved like any other.
  // What only older builds' logs have.
  | legacy_enqueue(labels: Labels, payload: Payload)
  | legacy_sign_in(runner: RunnerName, labels: Labels, now: Moment)

// The names that are in the log, where they differ from those above.
pub Command is Bytes {
  abandon_as_admin as "take_back"
  legacy_enqueue as "submit"
  legacy_sign_in as "join"
}

pub type Query =
  | status(JobId)
  | tries(JobId)
  | stuck_jobs(after: JobId, now: Moment)
  | runners(after: Text, now: Moment)
  | sessions
  | attempts
  | queue_sizes
  | is_idle

pub type Answer =
  | done
  | submitted(JobId)
  | signed_in(running: JobId?)
  | offered(Job)
  | status(Status?)
  | tries(Tries?)
  | stuck_jobs(List<(JobId, Labels)>)
  | runners(List<Summary>)
  | sessions(List<(RunnerName, Session)>)
  | attempts(List<Attempt>)
  | queue_sizes(List<QueueSize>)
  | is_idle(Bool)

pub shared port Engine = state_machine.Machine<Farm, Command, Query, Answer, Refusal, Answer>

// A page of STUCK can take seconds, and all else waits for it, including the loss of a try. So
// those who want one take turns.
pub shared port StuckTurn = semaphore.Semaphore

// Loads the farm from `folder`, and answers calls for as long as `serve` runs.
pub fn run(folder: Path, serve: concurrent fn() fails error.Error) {
  state_machine.run(
    Engine,
    folder,
    Farm.new,
    config: state_machine.Config<Command> { may_grow: adds_job },
    execute: apply,
    look_up: answer,
    serve: serve,
    precheck: precheck,
  )
}

// When memory is short only new jobs are refused, so that runners can still empty the queues.
// A sign-in or a change of labels adds to the farm too, and `memory.runner_quota` bounds that.
fn adds_job(command: Command) -> Bool {
  command is :enqueue(_, _, _) | :enqueue_retry(_, _, _, _) | :legacy_enqueue(_, _)
}

// After an `error.Error`, the command may or may not have been saved.
pub fn execute(command: Command) -> Answer {
  claim before state_machine.execute<Farm, Command>(_, sent) { sent == command }

  if adds_job(command) and not has_room_for_job() { fail Refusal.full }
  state_machine.execute(Engine, command) catch error.Error { status: 507, .. } { fail Refusal.full }
}

// Once every job has ended, nothing more would free any memory, so there's always room for one.
fn has_room_for_job() -> Bool {
  not memory.is_short() or state_machine.look_up(Engine, :is_idle) is :is_idle(true)
}

// Runs the commands with one wait for the disk, and returns whether all of them were saved.
pub fn execute_all(commands: [Command]) -> Bool {
  calls = commands.map(command => state_machine.Call<Command, Query>.execute(command))
  state_machine.call_all(Engine, calls).all(reply => reply is :answered(_))
}

pub fn look_up(query: Query) -> Answer {
  if query is not :stuck_jobs(_, _) { return state_machine.look_up(Engine, query) }
  semaphore.with_permit(
    StuckTurn,
    () => state_machine.look_up(Engine, query),
  ) catch tasks.CancelReason(_) {
    fail error.new(503, "the server is stopping")
  }
}

// Runners often ask when there's nothing for them, and a command that's refused here isn't logged.
fn precheck(farm: Farm, command: Command) {
  // It only refuses what `apply` would.
  claim if applied(farm, command) returns some(_) { succeeds }

  if command is :offer(name) { _ = farm.next_for(name) }
}

fn apply(edit farm: Farm, command: Command) -> Answer {
  // The engine rolls nothing back, so this has to hold for a command that calls several methods
  // too.
  claim if fails { identical(farm, old farm) }

  // The farm is given the labels, tries and grace that the client sent.
  claim before Farm.enqueue(_, labels, payload, now, allowance) {
    command == :enqueue_retry(labels, payload, now, allowance)
      or ((command == :enqueue(labels, payload, now) or command == :legacy_enqueue(labels, payload))
        and allowance == Allowance { tries: 1, grace_seconds: 600 })
  }

  claim before Farm.sign_in(_, name, labels, now, quota) {
    command == :sign_in(name, labels, now, quota)
      or (command == :legacy_sign_in(name, labels, now) and quota == 10_000)
  }

  claim before Farm.set_labels(_, name, labels) { command == :set_labels(name, labels) }

  // No other command ends a drain.
  claim before Farm.set_drained(_, name, is_drained) { command == :set_drained(name, is_drained) }
  claim before Farm.forget(_, name) { command == :forget(name) }

  // No other command takes a job from the runner that has started it.
  claim before Farm.finish(_, name, id, outcome) { command == :finish(name, id, outcome) }
  claim before Farm.cancel(_, id) { command == :cancel(id) }
  claim before Farm.abandon(_, name, id) { command == :abandon(name, id) }
  claim before Farm.abandon_as_admin(_, id) { command == :abandon_as_admin(id) }
  claim before Farm.expire(_, attempt) { command == :expire(attempt) }

  match command {
    :enqueue(labels, payload, now) => return :submitted(farm.enqueue(labels, payload, now))
    :enqueue_retry(labels, payload, now, allowance) => {
      return :submitted(farm.enqueue(labels, payload, now, allowance))
    }
    :sign_in(name, labels, now, quota) => return :signed_in(farm.sign_in(name, labels, now, quota))
    :set_labels(name, labels) => farm.set_labels(name, labels)
    :offer(name) => return :offered(farm.offer(name))
    :acknowledge(name, id) => farm.acknowledge(name, id)
    :finish(name, id, outcome) => farm.finish(name, id, outcome)
    :abandon(name, id) => farm.abandon(name, id)
    :cancel(id) => farm.cancel(id)
    :abandon_as_admin(id) => farm.abandon_as_admin(id)
    :set_drained(name, is_drained) => farm.set_drained(name, is_drained)
    :forget(name) => farm.forget(name)
    :leave(name, session, now) => farm.leave(name, session, now)
    :expire(attempt) => farm.expire(attempt)
    :check_disk => {}
    :legacy_enqueue(labels, payload) => {
      // The build that logged this refused it here, so accepting it would shift every later id.
      // Any other job is accepted whatever the time is.
      if farm.is_crowded_for(labels) { fail Refusal.full }
      return :submitted(farm.enqueue(labels, payload, Moment.epoch()))
    }
    :legacy_sign_in(name, labels, now) => return :signed_in(farm.sign_in(name, labels, now))
  }

  :done
}

fn answer(farm: Farm, query: Query) -> Answer {
  match query {
    :status(id) => :status(farm.status(id))
    :tries(id) => :tries(farm.tries(id))
    :stuck_jobs(after, now) => :stuck_jobs(farm.stuck_jobs(after, now))
    :runners(after, now) => :runners(farm.list_runners(after, now))
    :sessions => :sessions(farm.sessions())
    :attempts => :attempts(farm.attempts())
    :queue_sizes => :queue_sizes(farm.queue_sizes())
    :is_idle => :is_idle(farm.is_idle())
  }
}

// For precheck's claim. Returns the command's answer, or none if it would be refused.
fn applied(farm: Farm, command: Command) -> Answer? {
  var draft = copy farm
  apply(edit draft, command) catch _ { none }
}
