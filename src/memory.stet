// How much memory the server has, and when it has no more for jobs.
import runtime
import server/config
import ./talk

// A connection takes about 32 KB. The library's own margin doesn't cover that for all that the
// listener may admit, so jobs leave this much more for each. With any more, they'd be refused
// whenever a snapshot is written, since that may fill half of the limit.
const reserve_per_connection = 24 << 10

// A session's claims name this, since the listener and the lobby call `runtime.read` too.
pub fn limit() -> Int? {
  claim last runtime.read(:memory_limit) returned bytes and result == bytes

  runtime.read(:memory_limit)
}

// The program's own code and buffers take a few MB, which leaves a server of under 32 MB too little
// for all the connections that the listener would admit. Returns none for a larger one.
pub fn max_connections(memory_limit: Int?) -> Int? {
  megabytes = (try memory_limit) >> 20
  if megabytes < 32 { 64 + 12 * (megabytes - 16) } else { none }
}

expect max_connections(16 << 20) == 64 and max_connections(31 << 20) == 244
expect max_connections(32 << 20) is none and max_connections(none) is none

pub fn is_short() -> Bool {
  connections = talk.options.effective_max_connections()
  not config.has_memory_for_growth(connections * reserve_per_connection)
}
