// Proves that a restored snapshot is the farm that was saved. The program calls none of this. It
// does what the engine does: it collects the rows, and restores them in order into a new farm.
part of farm

pub fn Farm.through_snapshot(self) -> Farm {
  // So the checks in `restore` never keep the server from loading a snapshot that it wrote.
  claim never panics

  claim result.last_id == @last_id and result.last_session == @last_session
  claim every id: JobId { result.line.jobs.get(id) == @line.jobs.get(id) }
  claim every name: RunnerName { result.runners.get(name) == @runners.get(name) }
  claim every id: JobId { result.holders.get(id) == @holders.get(id) }
  claim every id: JobId { result.history.endings.get(id) == @history.endings.get(id) }
  claim result.history.order.items() == @history.order.items()

  var restored = Farm.new()
  for at, row in @rows() {
    invariant restored.has_first_rows_of(self, at)

    // The row is a part of the saved farm that hasn't been restored yet, so it passes the checks.
    prove @is_row_at(at, row)
    prove if row is :queued(job) {
      @line.jobs.get(job.id) == job
        and not restored.line.jobs.has(job.id)
        and restored.runners.is_empty()
    }

    prove if row is :runner(name, runner) {
      @runners.get(name) == runner and not restored.runners.has(name)
    }

    prove every name, runner in restored.runners { @runners.get(name) == runner }
    prove every id, name in restored.holders { @holders.get(id) == name }
    prove if row is :runner(name, runner) and runner.work.job_id() is some(id) {
      @holders.get(id) == name and id <= @last_id and not restored.holders.has(id)
    }

    prove if row is :remembered(id, _) { not restored.history.endings.has(id) and not @is_open(id) }
    restored.restore(row)
  }

  restored
}

fn Farm.rows(self) -> List<SavedRow> {
  claim result.size == @first_ended_row() + @history.order.size
  claim every at, row in result { @is_row_at(at, row) }

  var rows = List<SavedRow>()
  @each_row(row => rows.push(row))
  rows
}

spec fn Farm.first_runner_row(self) -> Int { 1 + @line.jobs.size }

spec fn Farm.first_ended_row(self) -> Int { @first_runner_row() + @runners.size }

spec fn Farm.is_row_at(self, at: Int, row: SavedRow) -> Bool {
  match row {
    :counters(last_id, last_session) => {
      at == 0 and last_id == @last_id and last_session == @last_session
    }
    :queued(job) => @line.jobs.entry_list().get(at - 1)?.value == job
    :runner(name, runner) => {
      @runners.entry_list().get(at - @first_runner_row()) is some(entry)
        and entry.key == name
        and entry.value == runner
    }
    :ended(_, _) => false
    :remembered(id, ending) => {
      @history.order.items().get(at - @first_ended_row()) == id
        and @history.endings.get(id) == ending
    }
  }
}

// Whether this farm has just what the first `count` rows of the other's snapshot hold.
spec fn Farm.has_first_rows_of(self, saved: Farm, count: Int) -> Bool {
  (if count == 0 {
    @last_id == 0
  } else {
    @last_id == saved.last_id and @last_session == saved.last_session
  })
    and (every id, _ in @line.jobs { saved.line.jobs.has(id) })
    and (every i, entry in saved.line.jobs.entry_list() {
      @line.jobs.get(entry.key) == if 1 + i < count { entry.value } else { none }
    })
    and (every name, _ in @runners { saved.runners.has(name) })
    and (every i, entry in saved.runners.entry_list() {
      @runners.get(entry.key)
        == if saved.first_runner_row() + i < count { entry.value } else { none }
    })
    and @history.order.items()
      == saved.history.order.items().first_items(max(count - saved.first_ended_row(), 0))
    and (every id, ending in @history.endings { saved.history.endings.get(id) == ending })
}
