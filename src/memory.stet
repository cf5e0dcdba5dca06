// How much memory the server has, and when it has no more for jobs.
import runtime
import server/config
import ./talk

// A connection takes about 32 KB. The library's own margin doesn't cover that for all that the
// listener may admit, so jobs leave this much more for each.
const reserve_per_connection = 24 << 10

// A session's claims name this, since the listener and the lobby call `runtime.read` too.
pub fn limit() -> Int? {
  claim last runtime.read(:memory_limit) returned bytes and result == bytes

  runtime.read(:memory_limit)
}

pub fn is_short() -> Bool {
  connections = talk.options.effective_max_connections()
  not config.has_memory_for_growth(connections * reserve_per_connection)
}
