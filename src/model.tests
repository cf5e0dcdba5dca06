// Compares the Farm with a slow model, which is written from SPEC.md and NOTES.md and calls none of
// the Farm's code.
import bytes
import ./farm { Farm, SavedRow }
import ./fixtures { labels_of }
import ./jobs { Allowance, Job, Outcome, Status, Tries }
import ./labels { Labels }
import ./refusal { Refusal }
import ./runners { Activity, Seen, Summary }

// With so few of each, random steps often meet.
type Who = ann | bo | cy
type Label = gpu | linux
type Id = Int where 1 <= it <= 6
type FewTries = u8 where 1 <= it <= 3

type Step =
  | submit(List<Label>)
  | submit_retry(List<Label>, FewTries)
  | join(Who, List<Label>)
  | set_labels(Who, List<Label>)
  | leave(Who)
  | offer(Who)
  | acknowledge(Who, Id)
  | finish(Who, Id)
  | abandon(Who, Id)
  | abandon_as_admin(Id)
  | grace_runs_out(Who)
  | cancel(Id)
  | set_drained(Who, Bool)
  | forget(Who)
  | six_minutes_pass
  | clock_is_put_back
  | snapshot

data ModelJob {
  id: Int,
  needs: List<Label>,
  status: Status = :queued,
  allowed: FewTries = 1,
  grace: u16 = 600,
  used: u8 = 0,
}

data ModelRunner { has: List<Label> = [], left_at: Moment? = none, is_drained: Bool = false }

type Model {
  other_label_sets: Int,  // Those of older jobs, which nobody can run and no step names.
  jobs: List<ModelJob> = [],
  runners: Map<Who, ModelRunner> = Map(),
}

fn ModelRunner.can_run(self, job: ModelJob) -> Bool { job.needs.all(label => @has.has(label)) }

fn ModelJob.lose_try(edit self) {
  @status = if @used < @allowed { :queued } else { :ended(:lost) }
}

fn Model.is_connected(self, name: Str) -> Bool {
  @runners.any((who, runner) => who.name == name and runner.left_at is none)
}

fn Model.requeue_offer(edit self, who: Who) {
  for edit job in @jobs {
    if job.status == :offered(who.name) { job.status = :queued }
  }
}

fn Model.job_of(self, who: Who) -> Int? {
  @jobs.first_where(job => job.status == :offered(who.name) or job.status == :running(who.name))?.id
}

fn Model.check_holder(self, who: Who, id: Id) {
  if @jobs.get(id - 1)?.status == :ended(:canceled) { fail Refusal.canceled }
  if @job_of(who) != id { fail Refusal.not_yours }
}

fn Model.is_stuck(self, job: ModelJob, now: Moment) -> Bool {
  around = @runners.values().filter(runner => now - 10m <= (runner.left_at else now) <= now + 10m)
  around.all(runner => runner.is_drained or not runner.can_run(job))
}

fn ModelJob.label_set(self) -> (Bool, Bool) { (@needs.has(:gpu), @needs.has(:linux)) }

fn Model.has_room_for(self, job: ModelJob, now: Moment) -> Bool {
  in_line = Set.of(@jobs.filter(other => other.status is :queued).map(other => other.label_set()))
  if in_line.has(job.label_set()) { return true }
  match in_line.size + @other_label_sets {
    0..=999 => true
    1_000..=1_199 => not @is_stuck(job, now)
    else => false
  }
}

fn Model.submit(edit self, job: ModelJob, now: Moment) -> Int {
  if not @has_room_for(job, now) { fail Refusal.full }
  @jobs.push(job)
  job.id
}

// Both versions return the job that the step's reply names, if there is one.
fn Model.take_step(edit self, step: Step, now: Moment) -> Int? {
  match step {
    :submit(needs) => return @submit(ModelJob { id: @jobs.size + 1, needs }, now)
    :submit_retry(needs, allowed) => {
      return @submit(ModelJob { id: @jobs.size + 1, needs, allowed, grace: 5 }, now)
    }
    :join(who, has) => {
      @requeue_offer(who)
      @runners[who] = ModelRunner { has, is_drained: @runners.get(who)?.is_drained else false }
      return @job_of(who)
    }
    :set_labels(who, has) => {
      if not @is_connected(who.name) { fail Refusal.no_such_runner }
      @runners[who].has = has
      if @job_of(who) is some(id) and not @runners[who].can_run(@jobs[id - 1]) {
        @requeue_offer(who)
      }
    }
    :leave(who) => {
      @requeue_offer(who)
      if edit @runners.get(who) is some(runner) { runner.left_at = runner.left_at else now }
    }
    :offer(who) => {
      runner = @runners.get(who) else fail Refusal.no_such_runner
      if runner.left_at is not none { fail Refusal.no_such_runner }
      if runner.is_drained { fail Refusal.drained }
      if @job_of(who) is not none { fail Refusal.busy }
      edit next = @jobs.first_where(job => job.status is :queued and runner.can_run(job))
        else fail Refusal.no_job
      next.status = :offered(who.name)
      return next.id
    }
    :acknowledge(who, id) => {
      @check_holder(who, id)
      if @jobs[id - 1].status is :offered(_) { @jobs[id - 1].used += 1 }
      @jobs[id - 1].status = :running(who.name)
    }
    :finish(who, id) => {
      @check_holder(who, id)
      if @jobs[id - 1].status is :offered(_) { fail Refusal.not_started }
      @jobs[id - 1].status = :ended(:succeeded)
    }
    :abandon(who, id) => {
      @check_holder(who, id)
      if @jobs[id - 1].status is :offered(_) { fail Refusal.not_started }
      @jobs[id - 1].lose_try()
    }
    :abandon_as_admin(id) => {
      job = @jobs.get(id - 1) else fail Refusal.no_such_job
      if job.status is :ended(_) { fail Refusal.already_ended }
      :running(name) = job.status else fail Refusal.not_started
      if @is_connected(name) { fail Refusal.busy }
      @jobs[id - 1].lose_try()
    }
    :grace_runs_out(who) => for edit job in @jobs {
      if job.status == :running(who.name) and @runners[who].left_at is not none { job.lose_try() }
    }
    :cancel(id) => {
      edit job = @jobs.get(id - 1) else fail Refusal.no_such_job
      if job.status is :ended(_) { fail Refusal.already_ended }
      job.status = :ended(:canceled)
    }
    :set_drained(who, is_drained) => {
      edit runner = @runners.get(who) else fail Refusal.no_such_runner
      runner.is_drained = is_drained
    }
    :forget(who) => {
      runner = @runners.get(who) else fail Refusal.no_such_runner
      if runner.left_at is none or @job_of(who) is not none { fail Refusal.busy }
      @runners.swap_remove(who)
    }
    :six_minutes_pass | :clock_is_put_back | :snapshot => {}
  }

  none
}

fn Model.stuck_ids(self, now: Moment) -> List<Int> {
  @jobs.filter(job => job.status is :queued and @is_stuck(job, now)).map(job => job.id)
}

fn Model.list_runners(self, now: Moment) -> List<Summary> {
  Who.all.filter_map(who => {
    runner = try @runners.get(who)
    seen: Seen = match runner.left_at {
      none => :connected
      some(time) => if now - 10m <= time <= now + 10m { :recent } else { :gone }
    }

    activity: Activity = match @job_of(who) {
      none => :idle
      some(id) => if @jobs[id - 1].status is :running(_) { :running(id) } else { :offered(id) }
    }

    labels = labels_from(runner.has)
    Summary { name: who.name, seen, is_drained: runner.is_drained, activity, labels }
  })
}

fn labels_from(labels: [Label]) -> Labels { labels_of(labels.map(label => label.name).join(",")) }

fn take_step(edit real: Farm, step: Step, now: Moment) -> Int? {
  match step {
    :submit(needs) => return real.enqueue(labels_from(needs), "make", now)
    :submit_retry(needs, tries) => {
      return real.enqueue(labels_from(needs), "make", now, Allowance { tries, grace_seconds: 5 })
    }
    :join(who, has) => return real.sign_in(who.name, labels_from(has), now)
    :set_labels(who, has) => real.set_labels(who.name, labels_from(has))
    :leave(who) => for (name, session) in real.sessions() {
      if name == who.name { real.leave(name, session, now) }
    }
    :offer(who) => return real.offer(who.name).id
    :acknowledge(who, id) => real.acknowledge(who.name, id)
    :finish(who, id) => real.finish(who.name, id, :succeeded)
    :abandon(who, id) => real.abandon(who.name, id)
    :abandon_as_admin(id) => real.abandon_as_admin(id)
    :grace_runs_out(who) => for attempt in real.attempts() {
      if attempt.runner == who.name { real.expire(attempt) }
    }
    :cancel(id) => real.cancel(id)
    :set_drained(who, is_drained) => real.set_drained(who.name, is_drained)
    :forget(who) => real.forget(who.name)
    :six_minutes_pass | :clock_is_put_back => {}
    :snapshot => {
      var restored = Farm.new()
      real.each_row(row => {
        restored.restore(bytes.try_decode<SavedRow>(bytes.encode(row)) else panic("a bad row"))
      })

      real = restored
    }
  }

  none
}

type Reply = accepted(Int?) | refused(Refusal)

fn compare(steps: [Step], other_label_sets: Int = 0) {
  var real = Farm.new(), model = Model { other_label_sets }, now = Moment.epoch()
  for i in 0..other_label_sets {
    labels = labels_of("run-{i}")
    real.restore(:queued(Job { id: -i, labels, payload: "make" }))
  }

  for step in steps {
    if step is :six_minutes_pass { now += 6m }
    if step is :clock_is_put_back { now -= 8m }
    reply = Reply.accepted(take_step(edit real, step, now)) catch why { Reply.refused(why) }
    expected = Reply.accepted(model.take_step(step, now)) catch why { Reply.refused(why) }
    expect reply == expected
    for job in model.jobs {
      expect real.status(job.id) == job.status
      allowance = Allowance { tries: job.allowed, grace_seconds: job.grace }
      expect real.tries(job.id) == Tries { used: job.used, allowance }
    }

    expect real.stuck_jobs(0, now).map(((id, _)) => id) == model.stuck_ids(now)
    expect real.list_runners("", now) == model.list_runners(now)
  }
}

test "a new farm agrees with the model" (steps: List<Step>) { compare(steps) }

test "a farm in mid-flight agrees with the model" (steps: List<Step>) {
  var opening: List<Step> = [:submit([:gpu]), :submit([]), :submit([:linux]), :submit([:gpu])]
  opening.extend([:join(:ann, [:gpu, :linux]), :join(:bo, [:linux]), :join(:cy, [:gpu])])
  opening.extend([:offer(:ann), :offer(:bo), :acknowledge(:bo, 2)])
  compare(opening + steps)
}

// Random steps seldom start one job twice, so this has runners take jobs up between them.
test "a farm whose jobs are tried again and again agrees with the model" (
  turns: List<(Who, Step)>,
) {
  opening: List<Step> = [:submit_retry([], 3), :submit_retry([], 2), :submit([])]
  compare(
    opening + turns.flat_map(((who, step)) => {
      acknowledgments = List.filled_by(3, i => Step.acknowledge(who, i + 1))
      [Step.join(who, []), :offer(who)] + acknowledgments + [:leave(who), step]
    })
  )
}

test "a farm that's near a limit on label sets agrees with the model" (steps: [Step; 12]) {
  opening: List<Step> = [:join(:ann, [:gpu]), :join(:bo, [:linux]), :leave(:bo), :six_minutes_pass]
  compare(opening + steps, other_label_sets: each(999, 1_198))
}
