test "after the system has dropped callers, the server is behind until they've had time to retry" {
  start = Clock.monotonic()
  var arrivals = Arrivals.new(start)
  arrivals.note_empty_queue(start + 10s, drops: 0)

  // Someone who first tried just after 10 s is back at 11, 13 and 17 s.
  for second in 14..=17 {
    arrivals.note_empty_queue(start + 1s * second, drops: 7)
    expect arrivals.heard_until() == start + 10s
  }

  arrivals.note_empty_queue(start + 19s, drops: 7)
  expect arrivals.heard_until() == start + 19s
}
