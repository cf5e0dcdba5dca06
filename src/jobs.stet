// What a job is.
import ./labels { Labels }
import ./runners { RunnerName }

const max_payload_size = 4_096
const max_tries = 10
const max_grace_seconds = 3_600

// Ids count up from 1 in the order of submission, so a job's id is also its place in line.
pub type JobId = Int

// What the runner is to do. The server passes it on without looking inside.
pub type Payload = Text where 1 <= it.size <= max_payload_size

pub type TryLimit = u8 where 1 <= it <= max_tries
pub type GraceSeconds = u16 where 1 <= it <= max_grace_seconds

// How often a job may be started, and how long its runner may be away. The defaults are for
// `SUBMIT`, and for the jobs that older builds saved.
pub data Allowance { tries: TryLimit = 1, grace_seconds: GraceSeconds = 600 }

pub data Tries { used: u8, allowance: Allowance } where used <= allowance.tries

// A job that loses its last try ends, so any other has one left, or is using it.
pub data Job {
  id: JobId,
  labels: Labels,
  payload: Payload,
  allowance: Allowance = Allowance {},
  lost_tries: u8 = 0,
} where lost_tries < allowance.tries

pub fn Job.tries(self, is_running: Bool) -> Tries {
  Tries { used: @lost_tries + if is_running { 1 } else { 0 }, allowance: @allowance }
}

pub type Outcome = succeeded | failed | canceled | lost

// What's remembered of a job that has ended.
pub data Ending { outcome: Outcome, tries: Tries }

pub type Status =
  | queued
  | offered(runner: RunnerName)
  | running(runner: RunnerName)
  | ended(Outcome)
