// A runner's wait for its next job.
import server/scenarios { close, count_writes_containing, wait }
import ./steps { join, receive, send, start_job, start_waiting, submit, with_server }

with scenarios

test "a waiting runner is woken by a job with any of the label sets that it satisfies" {
  with_server(() => {
    join("ann", "gpu, linux")

    // The second time around, the server has seen each label set before.
    var id = 0
    for labels in ["linux", "gpu", "gpu,linux", "", "linux", "gpu", "gpu,linux", ""] {
      start_waiting("ann")
      submit(["mac"])
      expect receive("ann") == ""
      submit([labels])
      id += 2
      expect receive("ann") == "JOB {id} {labels}|make"
      expect send("ann", "ACK {id}\nDONE {id} succeeded") == "OK\nOK"
    }
  })
}

test "a wait ends when its time runs out" {
  with_server(() => {
    join("ann", "linux")
    expect send("ann", "NEXT 61") == "ERR bad_argument"
    expect send("ann", "NEXT 3") == ""
    wait(1900ms)
    expect receive("ann") == ""
    wait(100ms)
    expect receive("ann") == "NONE"
  })
}

test "asking for a job when there's none writes nothing to the disk" {
  with_server(() => {
    join("idle-runner", "linux")
    writes = count_writes_containing("idle-runner")
    expect send("idle-runner", "NEXT 0") == "NONE"
    expect writes > 0 and count_writes_containing("idle-runner") == writes
  })
}

test "time spent waiting doesn't count as silence" {
  with_server(() => {
    join("ann", "linux")
    start_waiting("ann")
    wait(55s)
    submit(["linux"])
    expect receive("ann") == "JOB 1 linux|make"
    wait(55s)
    expect send("ann", "ACK 1\nDONE 1 failed\nNEXT") == "OK\nOK"
    wait(90s)
    expect receive("ann") == "NONE"
    expect send("ann", "NEXT 0") == "NONE"
  })
}

test "a job that comes back goes to a runner that's waiting, and not to one that has gone" {
  with_server(() => {
    submit(["linux"])
    for name in ["ann", "bo", "cy"] { join(name, "linux") }
    expect send("ann", "NEXT") == "JOB 1 linux|make"
    for name in ["bo", "cy"] { start_waiting(name) }
    for name in ["bo", "ann"] { close(name) }
    expect receive("cy") == "JOB 1 linux|make"
  })
}

test "a runner that takes an older job leaves the other to the next in line" {
  with_server(() => {
    join("ann", "gpu, linux")
    join("bo", "linux")
    for name in ["ann", "bo"] { start_waiting(name) }
    simulate(only: [], () => {
      expect send("ci", "SUBMIT gpu | make\nSUBMIT linux | make").starts_with("OK 1")
      wait(500ms)
    })

    expect receive("ann") == "JOB 1 gpu|make"
    expect receive("bo") == "JOB 2 linux|make"
  })
}

test "a waiting runner is woken by a label set that the lobby has forgotten" {
  with_server(() => {
    submit(["linux"])
    join("ann", "linux")
    start_job("ann", 1)
    expect send("ann", "DONE 1 succeeded") == "OK"
    start_waiting("ann")

    // More queues fill and empty than the lobby remembers.
    for host in 0..10 {
      labels = List.filled_by(30, i => "label-{host}-{i}")
      join("host-{host}", labels.join(","))
      ids = List.filled_by(30, i => 2 + host * 30 + i)
      _ = send("ci", labels.map(label => "SUBMIT {label} | make").join("\n"))
      replies = send("host-{host}", ids.map(id => "NEXT\nACK {id}\nDONE {id} failed").join("\n"))
      expect replies.count("OK") == 60
    }

    submit(["linux"])
    expect receive("ann") == "JOB 302 linux|make"
  })
}
