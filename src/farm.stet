// The saved state of the build farm, and the rules for changing it. Nothing is rolled back after a
// refusal, so each method makes all of its checks before its first edit.
import bytes { Bytes }
import server/state_machine
import ./jobs { Job, JobId, Payload, Status }
import ./labels { Labels }
import ./line { Line }
import ./refusal { Refusal }

const max_queued_jobs = 100_000
const max_label_sets = 1_000  // Each search for a job looks at all of them.

pub type Farm { line: Line = Line.new(), last_id: JobId = 0 }

pub fn Farm.new() -> Farm { Farm {} }

pub fn Farm.submit(edit self, labels: Labels, payload: Payload) -> JobId {
  if @line.jobs.size >= max_queued_jobs { fail Refusal.full }
  if @line.queue_count() >= max_label_sets and not @line.has_queue(labels) { fail Refusal.full }
  @last_id += 1
  @line.add(Job { id: @last_id, labels, payload })
  @last_id
}

pub fn Farm.status(self, id: JobId) -> Status? {
  if @line.jobs.has(id) { :queued } else { none }
}

// ## Snapshots

pub type SavedRow = last_id(JobId) | queued(Job)

pub SavedRow is Bytes

pub Farm is state_machine.InRows {
  Row = SavedRow

  fn each_row(self, save: fn(take SavedRow)) {
    save(:last_id(@last_id))
    for _, job in @line.jobs { save(:queued(job)) }
  }

  fn restore(edit self, row: SavedRow) {
    match row {
      :last_id(id) => @last_id = id
      :queued(job) => @line.add(job)
    }
  }
}
