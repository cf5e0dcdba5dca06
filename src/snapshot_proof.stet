// Proves that a restored snapshot is the farm that was saved. The program calls none of this. It
// does what the engine does: it collects the rows, and restores them in order into a new farm.
part of farm

pub fn Farm.through_snapshot(self) -> Farm {
  // So the checks in `restore` never keep the server from loading a snapshot that it wrote.
  claim never panics

  claim result.last_id == @last_id and result.last_session == @last_session
  claim every id: JobId { result.line.jobs.get(id) == @line.jobs.get(id) }
  claim every name: RunnerName { result.runners.get(name) == @runners.get(name) }
  claim every id: JobId { result.holders.get(id) == @holders.get(id) }
  claim every id: JobId { result.history.endings.get(id) == @history.endings.get(id) }
  claim result.history.order.items() == @history.order.items()

  spec queued = @line.jobs.entries()
  proof @line.jobs.size_counts_entries()
  proof @line.jobs.is_ascending_when_valid()
  prove every j in 0..queued.size {
    every i in 0..j { queued[i].key < queued[j].key }
  }

  prove every entry in queued {
    @line.jobs.get(entry.key) == entry.value and entry.value.id == entry.key
  }

  var restored = Farm.new()
  for at, row in @rows() {
    invariant restored.has_first_rows_of(self, at)

    // The row is a part of the saved farm that hasn't been restored yet, so it passes the checks.
    prove @is_row_at(at, row)
    prove if row is :queued(job) {
      1 <= at <= queued.size and queued[at - 1].key == job.id and queued[at - 1].value == job
    }

    prove every name, runner in restored.runners { @runners.get(name) == runner }
    prove every name, _ in restored.runners {
      @runners.position(name) is some(i) and @first_runner_row() + i < at
    }

    prove if row is :queued(job) {
      @line.jobs.get(job.id) == job
        and not restored.line.jobs.has(job.id)
        and restored.runners.is_empty()
    }

    prove if row is :runner(name, runner) {
      @runners.get(name) == runner and not restored.runners.has(name)
    }

    prove every id, name in restored.holders { @holders.get(id) == name }
    prove if row is :runner(name, runner) and runner.work.job_id() is some(id) {
      @holders.get(id) == name and id <= @last_id and not restored.holders.has(id)
    }

    prove if row is :remembered(id, _) { not restored.history.endings.has(id) and not @is_open(id) }
    prove restored.history.endings.size <= 100_000
    prove if row is :queued(_) { restored.line.jobs.size < 1 << 48 }
    prove if row is :queued(job) { restored.is_new_id(job.id) }
    prove if row is :runner(_, runner) and runner.work.job_id() is some(id) {
      restored.is_new_id(id)
    }

    prove if row is :remembered(id, _) { restored.is_new_id(id) }
    prove if row is :runner(_, runner) and runner.work is :offered(job) {
      runner.presence is :connected(_) and runner.labels.includes(job.labels)
    }

    restored.restore(row)
  }

  restored
}

fn Farm.rows(self) -> List<SavedRow> {
  claim result.size == @first_ended_row() + @history.order.size
  claim every at, row in result { @is_row_at(at, row) }

  var rows = List<SavedRow>()
  @each_row(row => {
    invariant every at, earlier in rows { @is_row_at(at, earlier) }

    rows.push(row)
  })

  rows
}

spec fn Farm.is_new_id(self, id: JobId) -> Bool {
  id <= @last_id and not @is_open(id) and not @history.endings.has(id)
}

spec fn Farm.first_runner_row(self) -> Int { 1 + @line.jobs.size }

spec fn Farm.first_ended_row(self) -> Int { @first_runner_row() + @runners.size }

spec fn Farm.is_row_at(self, at: Int, row: SavedRow) -> Bool {
  match row {
    :counters(last_id, last_session) => {
      at == 0 and last_id == @last_id and last_session == @last_session
    }
    :queued(job) => @line.jobs.entries().get(at - 1)?.value == job
    :runner(name, runner) => {
      @runners.entry_list().get(at - @first_runner_row()) is some(entry)
        and entry.key == name
        and entry.value == runner
    }
    :ended(_, _) => false
    :remembered(id, ending) => {
      @history.order.items().get(at - @first_ended_row()) == id
        and @history.endings.get(id) == ending
    }
  }
}

// Whether this farm has just what the first `count` rows of the other's snapshot hold.
spec fn Farm.has_first_rows_of(self, saved: Farm, count: Int) -> Bool {
  (if count == 0 {
    @last_id == 0
  } else {
    @last_id == saved.last_id and @last_session == saved.last_session
  })
    and (every id: JobId {
      if @line.jobs.has(id) { saved.line.jobs.has(id) }
    })
    and @line.jobs.size == min(max(count - 1, 0), saved.line.jobs.size)
    and (every i, entry in saved.line.jobs.entries() {
      @line.jobs.get(entry.key) == if 1 + i < count { entry.value } else { none }
    })
    and (every name, _ in @runners { saved.runners.has(name) })
    and (every i, entry in saved.runners.entry_list() {
      @runners.get(entry.key)
        == if saved.first_runner_row() + i < count { entry.value } else { none }
    })
    and @history.order.items()
      == saved.history.order.items().first_items(max(count - saved.first_ended_row(), 0))
    and (every id: JobId {
      if @history.endings.get(id) is some(ending) { saved.history.endings.get(id) == ending }
    })
}
