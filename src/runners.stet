// What the farm knows about a runner.
import ./jobs { GraceSeconds, Job, JobId, Tries }
import ./labels { Labels }

const max_name_size = 128
const recent = 10m

pub const max_runners = 10_000

pub type RunnerName = Text
  where 1 <= it.size <= max_name_size and it.bytes.all(byte => byte is '!'..='~')

// Each connection of a runner gets a new number, so late news of one can't affect the next.
pub type Session = Int

pub type Presence = connected(Session) | left_at(Moment)

// A runner holds at most one job.
pub type Work = idle | offered(Job) | running(Job)

pub fn Work.job_id(self) -> JobId? {
  match self {
    :idle => none
    :offered(job) | :running(job) => job.id
  }
}

pub fn Work.tries(self) -> Tries? {
  match self {
    :idle => none
    :offered(job) => job.tries(is_running: false)
    :running(job) => job.tries(is_running: true)
  }
}

pub data Runner { labels: Labels, presence: Presence, work: Work = :idle, is_drained: Bool = false }

// Returns whether the runner is connected, or was a short while ago. The time that it left is in
// the future if the clock has been put back since.
pub fn Runner.is_around(self, now: Moment) -> Bool {
  match @presence {
    :connected(_) => true
    :left_at(time) => (now - time).abs() <= recent
  }
}

// However the clock is set, a runner that has left only counts for one short stretch of it.
claim every runner: Runner, early: Moment, late: Moment {
  if runner.presence is :left_at(_) and runner.is_around(early) and runner.is_around(late) {
    late - early <= 20m
  }
}

// Returns whether the runner keeps the jobs that it can run from being stuck.
pub fn Runner.is_in_service(self, now: Moment) -> Bool { @is_around(now) and not @is_drained }

// Returns false if the farm may forget the runner.
pub fn Runner.matters(self, now: Moment) -> Bool {
  @is_around(now) or @is_drained or @work is not :idle
}

// A try that's in progress.
pub data Attempt { runner: RunnerName, presence: Presence, id: JobId, grace_seconds: GraceSeconds }

pub type Seen = connected | recent | gone

// A runner's Work without the job's payload, which a page of runners has no memory to spare for.
pub type Activity = idle | offered(JobId) | running(JobId)

// What an administrator is told about a runner.
pub data Summary {
  name: RunnerName,
  seen: Seen,
  is_drained: Bool,
  activity: Activity,
  labels: Labels,
}

pub fn Runner.summary(self, name: RunnerName, now: Moment) -> Summary {
  seen: Seen = match @presence {
    :connected(_) => :connected
    :left_at(_) => if @is_around(now) { :recent } else { :gone }
  }

  activity: Activity = match @work {
    :idle => :idle
    :offered(job) => :offered(job.id)
    :running(job) => :running(job.id)
  }

  Summary { name, seen, is_drained: @is_drained, activity, labels: @labels }
}

// These give the rules as NOTES.md does. They're for claims, so they share nothing with the
// code above.
pub spec fn Runner.is_long_gone(self, now: Moment) -> Bool {
  @presence is :left_at(time) and (now - time > 10m or time - now > 10m)
}

pub spec fn Runner.may_be_forgotten(self, now: Moment) -> Bool {
  @is_long_gone(now) and not @is_drained and @work is :idle
}

pub spec fn Summary.is_true_of(self, runner: Runner, now: Moment) -> Bool {
  (@seen is :connected) == (runner.presence is :connected(_))
    and (@seen is :gone) == runner.is_long_gone(now)
    and @is_drained == runner.is_drained
    and @labels == runner.labels
    and match @activity {
      :idle => runner.work is :idle
      :offered(id) => runner.work is :offered(job) and job.id == id
      :running(id) => runner.work is :running(job) and job.id == id
    }
}
