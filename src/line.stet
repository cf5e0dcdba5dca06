// The jobs that are waiting for a runner. Those that require the same labels share a queue, so a
// search only looks at the front of each queue, however many jobs there are.
//
// Jobs are kept in SortedMaps, which take memory and give it back a block at a time. A Map would
// double whether or not there was room, and keep all of that once the line had emptied.
import sorted { SortedMap }
import ./jobs { Job, JobId }
import ./labels { Labels }

pub type Line {
  pub readonly jobs: SortedMap<JobId, Job> = SortedMap.new(),
  queues: Map<Labels, SortedMap<JobId, ()>> = Map(),
}
  // Each job is in the queue for its labels, and the queues have nothing else. None is empty, so
  // there are as many queues as there are label sets in line.
  claim @jobs.is_valid()
  claim every id: JobId {
    if @jobs.get(id) is some(job) {
      job.id == id and @queues.get(job.labels) is some(queue) and queue.has(id)
    }
  }
  claim every _, queue in @queues { queue.is_valid() and not queue.is_empty() }
  claim every required, queue in @queues {
    every entry in queue.entries() { @jobs.get(entry.key) is some(job) and job.labels == required }
  }

pub fn Line.new() -> Line {
  claim result.jobs.is_empty()

  Line {}
}

// A job's place depends only on its id, so one that comes back is where it was before.
pub fn Line.add(edit self, take job: Job) {
  proved require not @jobs.has(job.id)
  require @jobs.size < 1 << 48  // A SortedMap holds no more.
  claim never panics
  claim @jobs.size == old @jobs.size + 1
  claim @jobs.get(old job.id) == old job
  claim every other: JobId {
    other == old job.id or @jobs.get(other) == (old @jobs).get(other)
  }

  // So the job's queue has room too.
  prove every _, queue in @queues { queue.size <= @jobs.size } by {
    queue.size_counts_entries()
    @jobs.size_counts_entries()
    queue.is_ascending_when_valid()
    pigeonhole(queue.entries(), entry => entry.key, @jobs.entries().map(entry => entry.key))
  }

  at = @queues.position_or_insert(job.labels, SortedMap.new())
  _ = @queues.value_at(at).put(job.id, ())

  // The job shares its queue's labels. The runtime doesn't give back all of the memory that many
  // thousands of small lists have taken.
  job.labels = @queues.key_at(at)
  _ = @jobs.put(job.id, job)
}

pub fn Line.remove(edit self, id: JobId) -> Job? {
  claim result == (old @jobs).get(id) and not @jobs.has(id)
  claim every other: JobId { other == id or @jobs.get(other) == (old @jobs).get(other) }

  job = try @jobs.remove(id)
  edit queue = @queues.get(job.labels) else panic("every job is in a queue")
  _ = queue.remove(id)
  if queue.is_empty() { @queues.swap_remove(job.labels) }
  job
}

// Returns the oldest job that a runner with these labels can run.
pub fn Line.oldest_for(self, runner_labels: Labels) -> JobId? {
  claim if result is some(id) {
    @jobs.get(id) is some(job) and runner_labels.includes(job.labels)
  }

  claim every id: JobId {
    if @jobs.get(id) is some(job) and runner_labels.includes(job.labels) {
      result is some(oldest) and oldest <= id
    }
  }

  var oldest: JobId? = none
  for required, queue in @queues {
    invariant every id: JobId {
      if @jobs.get(id) is some(job)
          and not _rest.has(job.labels)
          and runner_labels.includes(job.labels) {
        oldest is some(so_far) and so_far <= id
      }
    }

    front = queue.first() else continue
    if oldest is some(id) and id < front.key { continue }
    if runner_labels.satisfies(required) { oldest = front.key }
  }

  oldest
}

pub spec fn Line.is_unservable(self, id: JobId, runner_labels: [Labels]) -> Bool {
  @jobs.get(id) is some(job) and every labels in runner_labels { not labels.includes(job.labels) }
}

// Returns the jobs after this id that none of these runners can run, oldest first.
pub fn Line.unservable(self, runner_labels: [Labels], after: JobId) -> List<JobId> {
  claim result.strictly_sorted((a, b) => a < b)
  claim every id in result { id > after and @is_unservable(id, runner_labels) }
  claim every id: JobId {
    if id > after and @is_unservable(id, runner_labels) { result.has(id) }
  }

  var ids = List<JobId>()
  for required, queue in @queues {
    invariant ids.all_distinct(id => id)
    invariant every id in ids {
      id > after
        and @is_unservable(id, runner_labels)
        and @jobs.get(id) is some(job)
        and not _rest.has(job.labels)
    }

    invariant every id: JobId {
      if @jobs.get(id) is some(job)
          and id > after
          and @is_unservable(id, runner_labels)
          and not _rest.has(job.labels) {
        ids.has(id)
      }
    }

    if runner_labels.any(labels => labels.satisfies(required)) { continue }
    ids.append(ids_after(queue, after))
  }

  ids.sorted()
}

fn ids_after(queue: SortedMap<JobId, ()>, after: JobId) -> List<JobId> {
  proved require queue.is_valid()
  claim result.all_distinct(id => id)
  claim every id in result { id > after and queue.has(id) }
  claim every entry in queue.entries() {
    if entry.key > after { result.has(entry.key) }
  }

  queue.iter().greater_than(after).map((id, _) => id)
}

pub data QueueSize { required: Labels, size: Size }

pub fn Line.queue_sizes(self) -> List<QueueSize> {
  // A label set that's left out here would wake no runner.
  claim every id: JobId {
    if @jobs.get(id) is some(job) {
      any queue in result { queue.required == job.labels and queue.size > 0 }
    }
  }

  @queues.map((required, queue) => QueueSize { required, size: queue.size })
}

// For claims, so that they don't rest on the code's count. Line's own claims say why it's right.
pub spec fn Line.label_set_count(self) -> Size { @queues.size }

pub fn Line.queue_count(self) -> Size { @queues.size }

pub fn Line.has_queue(self, required: Labels) -> Bool {
  claim result == any id: JobId { @jobs.get(id)?.labels == required }

  @queues.has(required)
}
