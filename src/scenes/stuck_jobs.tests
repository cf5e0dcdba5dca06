// The jobs that no runner can take, and the room that they leave for other label sets.
import server/scenarios { kill, move_clock, start }
import ./steps {
  Stop, disconnect, join, receive, reconnect_staff, restart, send, start_job, start_waiting, submit,
  submit_a_thousand_stuck_jobs, submit_batch, with_server,
}

with scenarios

// ## Listing them

test "a job is stuck unless a single runner has all of its labels" {
  with_server(() => {
    submit(["mac", "linux", "gpu,linux", "gpu", "mac"])
    join("ann", "linux")
    join("bo", "gpu")
    start_job("ann", 2)
    submit(["linux"])
    expect send("admin", "STUCK") == "OK 3\n1 mac\n3 gpu,linux\n5 mac"
    expect send("admin", "STUCK 3") == "OK 1\n5 mac"
    expect send("admin", "DRAIN bo\nSTUCK 3") == "OK\nOK 2\n4 gpu\n5 mac"
  })
}

test "a runner counts while it's connected and for ten minutes after, even across a restart" {
  with_server(() => {
    submit(["linux"])
    join("ann", "linux")
    move_clock(1h)
    expect send("admin", "STUCK") == "OK 0"

    disconnect("ann")
    restart(each(Stop.all))
    move_clock(9m)
    expect send("admin", "STUCK") == "OK 0"
    move_clock(50s)
    expect send("admin", "STUCK") == "OK 0"
    move_clock(10s)
    expect send("admin", "STUCK") == "OK 1\n1 linux"
  })
}

test "a runner that left while the clock was a year fast doesn't count for that year" {
  with_server(() => {
    submit(["linux"])
    join("ann", "linux")
    move_clock(24h * 365)
    disconnect("ann")
    move_clock(-24h * 365)
    move_clock(24h)
    expect send("admin", "STUCK") == "OK 1\n1 linux"
  })
}

// ## Many label sets in line

test "a thousand stuck label sets don't block a job that a runner is waiting for" {
  with_server(() => {
    submit_a_thousand_stuck_jobs()
    join("ann", "linux")
    start_waiting("ann")
    expect send("ci", "SUBMIT linux | make") == "OK 1001"
    expect receive("ann") == "JOB 1001 linux|make"
    expect send("ci", "SUBMIT linux, run-1001 | make") == "ERR full"
    expect send("ci", "SUBMIT linux, run-7 | make") == "OK 1002"
  })
}

test "a drained runner makes no room for a job, and one that got in stays in after a restart" {
  with_server(() => {
    submit_a_thousand_stuck_jobs()
    join("ann", "linux")
    expect send("admin", "DRAIN ann") == "OK"
    expect send("ci", "SUBMIT linux | make") == "ERR full"
    expect send("admin", "RESUME ann") == "OK"
    expect send("ci", "SUBMIT linux | make") == "OK 1001"

    kill()
    move_clock(11m)
    start([])
    reconnect_staff()
    expect send("ci", "STATUS 1001\nSTATUS 1002") == "OK queued\nERR no_such_job"
  })
}

test "a runner makes room for a job until ten minutes after it has left" {
  with_server(() => {
    submit_a_thousand_stuck_jobs()
    join("ann", "linux, mac")
    disconnect("ann")
    move_clock(9m)
    expect send("ci", "SUBMIT linux | make") == "OK 1001"
    move_clock(1m)
    expect send("ci", "SUBMIT mac | make") == "ERR full"
  })
}

test "with 1,200 label sets in line, no job may add another" {
  with_server(() => {
    submit_a_thousand_stuck_jobs()
    join("big", "a,b,c,d,e,f,g,h")
    var subsets: List<Text> = ["a"]
    for label in ["b", "c", "d", "e", "f", "g", "h"] {
      subsets += subsets.map(subset => "{subset},{label}") + [label]
    }

    submit_batch(subsets[..200], first_id: 1_001)
    expect send("ci", "SUBMIT {subsets[200]} | make") == "ERR full"
    expect send("admin", "CANCEL 1") == "OK"
    expect send("ci", "SUBMIT {subsets[200]} | make") == "OK 1201"
  })
}
