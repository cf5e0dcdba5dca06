// A job's way from its pipeline to its end.
import tasks
import server/scenarios { close, wait }
import ../fixtures { pipeline_token }
import ./steps {
  disconnect, join, reconnect_staff, send, sign_in_runner, start_job, start_waiting, submit,
  with_server,
}

with scenarios

// ## Submitting

test "a submitted job is queued" {
  with_server(() => {
    expect send("ci", "SUBMIT linux, x64 | make test") == "OK 1"
    expect send("ci", "SUBMIT | ls | wc") == "OK 2"
    expect send("ci", "STATUS 2") == "OK queued"
    expect send("ci", "STATUS 3") == "ERR no_such_job"
  })
}

test "pipelines that submit at once each get a different id" {
  with_server(() => {
    for i in 0..3 { expect send("ci-{i}", "PIPELINE {pipeline_token}") == "OK" }

    replies = simulate(only: [], () => tasks.map_index(3, i => send("ci-{i}", "SUBMIT | make")))
    expect replies.sorted() == ["OK 1", "OK 2", "OK 3"]
  })
}

// ## Taking jobs

test "a runner takes the oldest job whose labels it has" {
  with_server(() => {
    submit(["Linux, GPU", "mac", "x64, linux, x64", "linux"])
    join("ann", " X64 ,linux, large disk")
    join("bo", "gpu")
    expect send("ann", "NEXT") == "JOB 3 linux,x64|make"
    expect send("ann", "NEXT") == "ERR busy"
    expect send("bo", "NEXT 0") == "NONE"
    expect send("ci", "STATUS 3") == "OK offered ann"
  })
}

test "a job returns to its place when its runner disconnects without acknowledging it" {
  with_server(() => {
    submit(["linux", "linux", "linux"])
    for name in ["ann", "bo", "cy"] { join(name, "linux") }
    expect send("ann", "NEXT") == "JOB 1 linux|make"
    expect send("bo", "NEXT") == "JOB 2 linux|make"
    disconnect("bo")
    expect send("ci", "STATUS 2") == "OK queued"
    expect send("cy", "NEXT") == "JOB 2 linux|make"
  })
}

test "an offer has no deadline, and its job's grace doesn't apply to it" {
  with_server(() => {
    expect send("ci", "SUBMIT_RETRY 1 1 linux | x") == "OK 1"
    for name in ["ann", "bo"] { join(name, "linux") }
    expect send("ann", "NEXT") == "JOB 1 linux|x"
    for _ in 0..3 {
      wait(30s)
      expect send("ann", "STATUS 1") == "OK offered ann"
      expect send("bo", "NEXT 0") == "NONE"
    }

    expect send("ann", "TRIES 1\nACK 1") == "OK 0 1 1\nOK"
  })
}

test "a runner that goes silent loses its offer after a minute" {
  with_server(() => {
    submit(["linux"])
    join("ann", "linux")
    expect send("ann", "NEXT") == "JOB 1 linux|make"
    wait(55s)
    expect send("ci", "STATUS 1") == "OK offered ann"
    wait(10s)
    expect send("ci", "STATUS 1") == "OK queued"
  })
}

test "a runner that goes silent while it waits is noticed within two minutes" {
  with_server(() => {
    join("ann", "linux")
    start_waiting("ann")
    for (time, reply) in [(115s, "ERR busy"), (6s, "OK")] {
      wait(time)
      reconnect_staff()
      expect send("admin", "FORGET ann") == reply
    }
  })
}

test "spaces inside a label count, and those around it don't" {
  with_server(() => {
    submit(["big  disk", " big disk "])
    join("ann", "big disk")
    expect send("ann", "NEXT") == "JOB 2 big disk|make"
  })
}

test "runners that ask at once each get a different job" {
  with_server(() => {
    submit(["linux", "linux"])
    names = ["ann", "bo", "cy"]
    for name in names { join(name, "linux") }
    replies = simulate(only: [], () => tasks.map(names, name => send(name, "NEXT 0")))
    expect replies.sorted() == ["JOB 1 linux|make", "JOB 2 linux|make", "NONE"]
  })
}

// ## Running jobs

test "a runner acknowledges its job, reports its end, and can then take another" {
  with_server(() => {
    submit(["linux", "linux"])
    join("ann", "linux")
    expect send("ann", "NEXT") == "JOB 1 linux|make"
    expect send("ann", "DONE 1 succeeded") == "ERR not_started"
    expect send("ann", "ACK 1\nACK 1") == "OK\nOK"
    expect send("ci", "STATUS 1") == "OK running ann"
    expect send("ann", "NEXT") == "ERR busy"
    for word in ["maybe", "lost"] { expect send("ann", "DONE 1 {word}") == "ERR bad_argument" }

    outcome = each("succeeded", "failed")
    expect send("ann", "DONE 1 {outcome}") == "OK"
    expect send("ci", "STATUS 1") == "OK {outcome}"
    expect send("ann", "NEXT") == "JOB 2 linux|make"
  })
}

test "a job that a runner has ended is no longer its own" {
  with_server(() => {
    submit(["linux"])
    join("ann", "linux")
    start_job("ann", 1)
    expect send("ann", "DONE 1") == "ERR bad_argument"
    expect send("ann", "DONE 1 succeeded") == "OK"
    for request in ["DONE 1 failed", "ACK 1", "ABANDON 1", "ACK 9"] {
      expect send("ann", request) == "ERR not_yours"
    }

    expect send("ann", "STATUS 1") == "OK succeeded"
  })
}

test "a runner can't acknowledge or end a job that it has lost to another" {
  with_server(() => {
    submit(["linux"])
    for name in ["ann", "bo"] { join(name, "linux") }
    expect send("ann", "NEXT") == "JOB 1 linux|make"
    close("ann")
    join("ann", "linux")
    expect send("ann", "ACK 1") == "ERR not_yours"
    start_job("bo", 1)
    expect send("ann", "ACK 1") == "ERR not_yours"
    expect send("ann", "DONE 1 failed") == "ERR not_yours"
    expect send("ci", "STATUS 1") == "OK running bo"
  })
}

test "an acknowledged job stays with its runner through a disconnect" {
  with_server(() => {
    submit(["linux"])
    for name in ["ann", "bo"] { join(name, "linux") }
    start_job("ann", 1)
    close("ann")
    wait(10s)
    expect send("bo", "NEXT 0") == "NONE"
    expect sign_in_runner("ann", "linux") == "OK running 1"
    expect send("ann", "DONE 1 succeeded") == "OK"
  })
}
