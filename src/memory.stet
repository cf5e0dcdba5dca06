// The budget for memory. Connections get a number of places and runners get a quota, which both
// follow from the process's limit. Jobs get the rest, and are refused once memory is short.
import runtime
import server/config
import server/listener
import ./runners

// A session's claims name this, since the listener and the lobby call `runtime.read` too.
pub fn limit() -> Int? {
  claim last runtime.read(:memory_limit) returned bytes and result == bytes

  runtime.read(:memory_limit)
}

// ## Connections

// The listener fits connections of this size into half of the limit.
const usual_places: listener.Options = listener.Options {
  memory_per_connection: 64 << 10,
  files_per_connection: 0,
}

// The program's own code and buffers take a few MB, which leaves a small server too little for the
// usual number of places. Its places rise evenly from the least limit, up to where it has them all.
const least_megabytes = 16
const least_places = 64
const places_per_megabyte = 12
const megabytes_for_usual_places = 32

// Returns options that give a listener as many places as this server has memory for.
pub fn places() -> listener.Options {
  listener.Options { ..usual_places, max_connections: small_server_places(limit()) }
}

// Returns none if the server isn't small.
fn small_server_places(memory_limit: Int?) -> Int? {
  megabytes = (try memory_limit) >> 20
  if megabytes >= megabytes_for_usual_places { return none }
  least_places + places_per_megabyte * (megabytes - least_megabytes)
}

expect small_server_places(16 << 20) == 64 and small_server_places(31 << 20) == 244
expect small_server_places(32 << 20) is none and small_server_places(none) is none

// ## Runners

// A runner's name and labels take up to 3.5 KB, so at this rate runners get a 20th of the memory.
// That fits in the room that jobs have to leave.
const memory_per_runner = 64 << 10

// The quota as NOTES.md gives it. It's for claims, so it shares nothing with the code.
pub spec fn promised_quota(memory_limit: Int?) -> Int {
  if memory_limit is some(bytes) and bytes < 625 * 1_024 * 1_024 { bytes / 65_536 } else { 10_000 }
}

// Returns how many runners a server with this memory limit may know.
pub fn runner_quota(memory_limit: Int?) -> Int {
  claim result == promised_quota(memory_limit)

  bytes = memory_limit else return runners.max_runners
  min(bytes / memory_per_runner, runners.max_runners)
}

expect runner_quota(32 << 20) == 512 and runner_quota(625 << 20) == 10_000
expect runner_quota(1 << 40) == 10_000 and runner_quota(none) == 10_000

// ## Jobs

// A connection takes about 32 KB. The library's own margin doesn't cover that for all that the
// listener may admit, so jobs leave this much more for each. With any more, they'd be refused
// whenever a snapshot is written, since that may fill half of the limit.
const reserve_per_connection = 24 << 10

// This reserves for the usual number of places, even on a small server. The share of those that it
// goes without is what pays for its code and buffers, so jobs mustn't have that.
pub fn is_short() -> Bool {
  connections = usual_places.effective_max_connections()
  not config.has_memory_for_growth(connections * reserve_per_connection)
}
