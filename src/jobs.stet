// What a job is.
import ./labels { Labels }
import ./runners { RunnerName }

const max_payload_size = 4_096

// Ids count up from 1 in the order of submission, so a job's id is also its place in line.
pub type JobId = Int

// What the runner is to do. The server passes it on without looking inside.
pub type Payload = Text where 1 <= it.size <= max_payload_size

pub data Job { id: JobId, labels: Labels, payload: Payload }

pub type Outcome = succeeded | failed | canceled

pub type Status =
  | queued
  | offered(runner: RunnerName)
  | running(runner: RunnerName)
  | ended(Outcome)
