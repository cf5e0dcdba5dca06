// How a job's tries are counted, and given up.
import tasks
import server/scenarios { close, wait }
import ./steps {
  Stop, disconnect, join, restart, send, sign_in_runner, start_job, submit, with_server,
}

with scenarios

// ## Counting tries

test "a job's tries and grace have to be in range, and only SUBMIT_RETRY gives them" {
  with_server(() => {
    for allowance in [
      "0 5", "11 5", "2 0", "2 3601", "2", "", "257 5", "2 65537", "-1 5", "2 1.5",
    ] {
      expect send("ci", "SUBMIT_RETRY {allowance} linux | make") == "ERR bad_argument"
    }

    expect send("ci", "SUBMIT_RETRY 10 3600 a,,b | make") == "ERR bad_labels"
    expect send("ci", "SUBMIT_RETRY 10 3600 a | make") == "OK 1"
    expect send("ci", "SUBMIT 2 5 linux | make") == "OK 2"
    expect send("admin", "STUCK 1") == "OK 1\n2 2 5 linux"
    expect send("admin", "TRIES 1\nTRIES 2") == "OK 0 10 3600\nOK 0 1 600"
    expect send("ci", "TRIES 3\nTRIES x") == "ERR no_such_job\nERR bad_argument"
  })
}

test "only an offer's first ACK uses a try, and the count outlasts the job and a restart" {
  with_server(() => {
    for id in 1..=3 {
      expect send("ci", "SUBMIT_RETRY 3 60 linux | make") == "OK {id}"
    }

    join("ann", "linux")
    expect send("ann", "NEXT\nTRIES 1") == "JOB 1 linux|make\nOK 0 3 60"
    expect send("ann", "ACK 1\nACK 1\nTRIES 1") == "OK\nOK\nOK 1 3 60"
    expect send("ann", "DONE 1 failed") == "OK"
    start_job("ann", 2)
    expect send("admin", "CANCEL 3") == "OK"

    restart(each(Stop.all))
    expect send("ci", "TRIES 1\nTRIES 2\nTRIES 3") == "OK 1 3 60\nOK 1 3 60\nOK 0 3 60"
  })
}

// ## Abandoning a try

test "a runner may abandon its own try, and an administrator that of a runner that has left" {
  with_server(() => {
    expect send("ci", "SUBMIT_RETRY 2 600 linux | make") == "OK 1"
    for name in ["ann", "bo"] { join(name, "linux") }
    expect send("admin", "ABANDON 1\nABANDON 3") == "ERR not_started\nERR no_such_job"
    expect send("ann", "NEXT") == "JOB 1 linux|make"
    for sender in ["ann", "admin"] {
      expect send(sender, "ABANDON 1\nABANDON x") == "ERR not_started\nERR bad_argument"
    }

    expect send("ann", "ACK 1") == "OK"
    expect send("admin", "DRAIN ann") == "OK"
    expect send("bo", "ABANDON 1") == "ERR not_yours"
    expect send("admin", "ABANDON 1") == "ERR busy"
    expect send("ci", "ABANDON 1") == "ERR unknown_command"
    expect send("ann", "ABANDON 1\nABANDON 1\nNEXT 0") == "OK\nERR not_yours\nERR drained"

    start_job("bo", 1)
    close("bo")
    wait(1s)
    expect send("admin", "ABANDON 1\nABANDON 1") == "OK\nERR already_ended"
    expect send("admin", "STATUS 1\nTRIES 1") == "OK lost\nOK 2 2 600"
  })
}

test "a rebooted runner can abandon its job and take it again, ahead of newer ones" {
  with_server(() => {
    expect send("ci", "SUBMIT_RETRY 2 600 linux | make") == "OK 1"
    submit(["linux"])
    join("ann", "linux")
    start_job("ann", 1)
    disconnect("ann")
    expect sign_in_runner("ann", "linux") == "OK running 1"
    expect send("ann", "ABANDON 1") == "OK"

    restart(each(Stop.all))
    close("ann")
    join("ann", "linux")
    start_job("ann", 1)
    expect send("admin", "CANCEL 1\nTRIES 1") == "OK\nOK 2 2 600"
    expect send("ann", "ABANDON 1") == "ERR canceled"
  })
}

test "a runner that signs in just as its job is abandoned for it is told who won" {
  with_server(() => {
    submit(["linux"])
    join("ann", "linux")
    start_job("ann", 1)
    disconnect("ann")
    (abandoned, greeting) = simulate(only: [], () => {
      tasks.all(() => send("admin", "ABANDON 1"), () => sign_in_runner("ann", "linux"))
    })

    expect (abandoned, greeting, send("ci", "STATUS 1")) is ("OK", "OK idle", "OK lost")
      | ("ERR busy", "OK running 1", "OK running ann")
  })
}
