// Canceling a job, and draining a runner.
import tasks
import server/scenarios { close }
import ./steps {
  Stop, disconnect, join, receive, restart, send, start_job, start_waiting, submit, with_server,
}

with scenarios

test "a canceled job leaves the line" {
  with_server(() => {
    submit(["linux", "linux"])
    expect send("admin", "CANCEL 1") == "OK"
    expect send("admin", "CANCEL 1") == "ERR already_ended"
    expect send("admin", "CANCEL 3") == "ERR no_such_job"
    expect send("ci", "STATUS 1") == "OK canceled"
    join("ann", "linux")
    start_job("ann", 2)
  })
}

test "a runner is told when its job has been canceled, and the job doesn't come back" {
  with_server(() => {
    submit(["linux"])
    join("ann", "linux")
    expect send("ann", "NEXT") == "JOB 1 linux|make"
    if each(false, true) { expect send("ann", "ACK 1") == "OK" }
    expect send("ann", "DONE 1 canceled") == "ERR bad_argument"
    expect send("admin", "CANCEL 1") == "OK"
    expect send("ann", "STATUS 1") == "OK canceled"
    expect send("ann", "ACK 1\nDONE 1 succeeded") == "ERR canceled\nERR canceled"
    close("ann")
    join("ann", "linux")
    expect send("ann", "NEXT 0") == "NONE"
  })
}

test "when a job is canceled just as it ends, only one of the two succeeds" {
  with_server(() => {
    submit(["linux"])
    join("ann", "linux")
    start_job("ann", 1)
    (canceled, done) = simulate(only: [], () => {
      tasks.all(() => send("admin", "CANCEL 1"), () => send("ann", "DONE 1 succeeded"))
    })

    expect (canceled, done, send("ci", "STATUS 1")) is ("OK", "ERR canceled", "OK canceled")
      | ("ERR already_ended", "OK", "OK succeeded")
  })
}

test "a drained runner finishes its job, and takes nothing new until it's resumed" {
  with_server(() => {
    submit(["linux", "linux"])
    join("ann", "linux")
    expect send("ann", "NEXT") == "JOB 1 linux|make"
    expect send("admin", "DRAIN ann\nDRAIN bo") == "OK\nERR no_such_runner"
    expect send("ann", "ACK 1\nDONE 1 succeeded\nNEXT") == "OK\nOK\nERR drained"

    restart(each(Stop.all))
    close("ann")
    join("ann", "linux")
    expect send("ann", "NEXT") == "ERR drained"
    expect send("admin", "RESUME ann") == "OK"
    start_job("ann", 2)
  })
}

test "names that differ in case are drained apart, and a drain is reported ahead of a held job" {
  with_server(() => {
    for name in ["ann", "Ann"] { join(name, "linux") }
    expect send("ci", "SUBMIT linux | x") == "OK 1"
    start_job("ann", 1)
    expect send("admin", "DRAIN ann\nDRAIN ann") == "OK\nOK"
    expect send("admin", "RESUME Ann\nRESUME ANN") == "OK\nERR no_such_runner"
    expect send("ann", "NEXT 0") == "ERR drained"
    expect send("Ann", "NEXT 0") == "NONE"
    expect send("admin", "RESUME ann") == "OK"
    expect send("ann", "NEXT 0") == "ERR busy"
  })
}

test "a runner can be drained while it's away" {
  with_server(() => {
    submit(["linux"])
    join("ann", "linux")
    disconnect("ann")
    expect send("admin", "DRAIN ann") == "OK"
    join("ann", "linux")
    expect send("ann", "NEXT") == "ERR drained"
  })
}

test "draining a runner ends its wait" {
  with_server(() => {
    for name in ["ann", "bo"] {
      join(name, "linux")
      start_waiting(name)
    }

    expect send("admin", "DRAIN ann") == "OK"
    expect receive("ann") == "ERR drained"
    submit(["linux"])
    expect receive("bo") == "JOB 1 linux|make"
  })
}
