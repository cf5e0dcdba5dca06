// Decides when the server has no more memory for jobs.
import server/config
import ./talk

// A connection takes about 32 KB. The library's own margin doesn't cover that for all that the
// listener may admit, so jobs leave this much more for each.
const reserve_per_connection = 24 << 10

pub fn is_short() -> Bool {
  connections = talk.options.effective_max_connections()
  not config.has_memory_for_growth(connections * reserve_per_connection)
}
