// These tests run the real main on a simulated network, disk and clock.
import tasks
import server/scenarios { close, kill, move_clock, start, wait, write_bytes }
import ./fixtures { runner_token }
import ./scenes/steps {
  Stop, disconnect, join, post, receive, reconnect_staff, restart, retire, send, sign_in_runner,
  start_job, start_waiting, submit, submit_a_thousand_stuck_jobs, submit_batch, with_server,
}

with scenarios

// ## Canceling and draining

test "a canceled job leaves the line" {
  with_server(() => {
    submit(["linux", "linux"])
    expect send("admin", "CANCEL 1") == "OK"
    expect send("admin", "CANCEL 1") == "ERR already_ended"
    expect send("admin", "CANCEL 3") == "ERR no_such_job"
    expect send("ci", "STATUS 1") == "OK canceled"
    join("ann", "linux")
    start_job("ann", 2)
  })
}

test "a runner is told when its job has been canceled, and the job doesn't come back" {
  with_server(() => {
    submit(["linux"])
    join("ann", "linux")
    expect send("ann", "NEXT") == "JOB 1 linux|make"
    if each(false, true) { expect send("ann", "ACK 1") == "OK" }
    expect send("ann", "DONE 1 canceled") == "ERR bad_argument"
    expect send("admin", "CANCEL 1") == "OK"
    expect send("ann", "STATUS 1") == "OK canceled"
    expect send("ann", "ACK 1\nDONE 1 succeeded") == "ERR canceled\nERR canceled"
    close("ann")
    join("ann", "linux")
    expect send("ann", "NEXT 0") == "NONE"
  })
}

test "when a job is canceled just as it ends, only one of the two succeeds" {
  with_server(() => {
    submit(["linux"])
    join("ann", "linux")
    start_job("ann", 1)
    (canceled, done) = simulate(only: [], () => {
      tasks.all(() => send("admin", "CANCEL 1"), () => send("ann", "DONE 1 succeeded"))
    })

    expect (canceled, done, send("ci", "STATUS 1")) is ("OK", "ERR canceled", "OK canceled")
      | ("ERR already_ended", "OK", "OK succeeded")
  })
}

test "a drained runner finishes its job, and takes nothing new until it's resumed" {
  with_server(() => {
    submit(["linux", "linux"])
    join("ann", "linux")
    expect send("ann", "NEXT") == "JOB 1 linux|make"
    expect send("admin", "DRAIN ann\nDRAIN bo") == "OK\nERR no_such_runner"
    expect send("ann", "ACK 1\nDONE 1 succeeded\nNEXT") == "OK\nOK\nERR drained"

    restart(each(Stop.all))
    close("ann")
    join("ann", "linux")
    expect send("ann", "NEXT") == "ERR drained"
    expect send("admin", "RESUME ann") == "OK"
    start_job("ann", 2)
  })
}

test "names that differ in case are drained apart, and a drain is reported ahead of a held job" {
  with_server(() => {
    for name in ["ann", "Ann"] { join(name, "linux") }
    expect send("ci", "SUBMIT linux | x") == "OK 1"
    start_job("ann", 1)
    expect send("admin", "DRAIN ann\nDRAIN ann") == "OK\nOK"
    expect send("admin", "RESUME Ann\nRESUME ANN") == "OK\nERR no_such_runner"
    expect send("ann", "NEXT 0") == "ERR drained"
    expect send("Ann", "NEXT 0") == "NONE"
    expect send("admin", "RESUME ann") == "OK"
    expect send("ann", "NEXT 0") == "ERR busy"
  })
}

test "a runner can be drained while it's away" {
  with_server(() => {
    submit(["linux"])
    join("ann", "linux")
    disconnect("ann")
    expect send("admin", "DRAIN ann") == "OK"
    join("ann", "linux")
    expect send("ann", "NEXT") == "ERR drained"
  })
}

test "draining a runner ends its wait" {
  with_server(() => {
    for name in ["ann", "bo"] {
      join(name, "linux")
      start_waiting(name)
    }

    expect send("admin", "DRAIN ann") == "OK"
    expect receive("ann") == "ERR drained"
    submit(["linux"])
    expect receive("bo") == "JOB 1 linux|make"
  })
}

// ## Stuck jobs

test "a job is stuck unless a single runner has all of its labels" {
  with_server(() => {
    submit(["mac", "linux", "gpu,linux", "gpu", "mac"])
    join("ann", "linux")
    join("bo", "gpu")
    start_job("ann", 2)
    submit(["linux"])
    expect send("admin", "STUCK") == "OK 3\n1 mac\n3 gpu,linux\n5 mac"
    expect send("admin", "STUCK 3") == "OK 1\n5 mac"
    expect send("admin", "DRAIN bo\nSTUCK 3") == "OK\nOK 2\n4 gpu\n5 mac"
  })
}

test "a runner counts while it's connected and for ten minutes after, even across a restart" {
  with_server(() => {
    submit(["linux"])
    join("ann", "linux")
    move_clock(1h)
    expect send("admin", "STUCK") == "OK 0"

    disconnect("ann")
    restart(each(Stop.all))
    move_clock(9m)
    expect send("admin", "STUCK") == "OK 0"
    move_clock(50s)
    expect send("admin", "STUCK") == "OK 0"
    move_clock(10s)
    expect send("admin", "STUCK") == "OK 1\n1 linux"
  })
}

test "a runner that left while the clock was a year fast doesn't count for that year" {
  with_server(() => {
    submit(["linux"])
    join("ann", "linux")
    move_clock(24h * 365)
    disconnect("ann")
    move_clock(-24h * 365)
    move_clock(24h)
    expect send("admin", "STUCK") == "OK 1\n1 linux"
  })
}

// ## Many label sets in line

test "a thousand stuck label sets don't block a job that a runner is waiting for" {
  with_server(() => {
    submit_a_thousand_stuck_jobs()
    join("ann", "linux")
    start_waiting("ann")
    expect send("ci", "SUBMIT linux | make") == "OK 1001"
    expect receive("ann") == "JOB 1001 linux|make"
    expect send("ci", "SUBMIT linux, run-1001 | make") == "ERR full"
    expect send("ci", "SUBMIT linux, run-7 | make") == "OK 1002"
  })
}

test "a drained runner makes no room for a job, and one that got in stays in after a restart" {
  with_server(() => {
    submit_a_thousand_stuck_jobs()
    join("ann", "linux")
    expect send("admin", "DRAIN ann") == "OK"
    expect send("ci", "SUBMIT linux | make") == "ERR full"
    expect send("admin", "RESUME ann") == "OK"
    expect send("ci", "SUBMIT linux | make") == "OK 1001"

    kill()
    move_clock(11m)
    start([])
    reconnect_staff()
    expect send("ci", "STATUS 1001\nSTATUS 1002") == "OK queued\nERR no_such_job"
  })
}

test "a runner makes room for a job until ten minutes after it has left" {
  with_server(() => {
    submit_a_thousand_stuck_jobs()
    join("ann", "linux, mac")
    disconnect("ann")
    move_clock(9m)
    expect send("ci", "SUBMIT linux | make") == "OK 1001"
    move_clock(1m)
    expect send("ci", "SUBMIT mac | make") == "ERR full"
  })
}

test "with 1,200 label sets in line, no job may add another" {
  with_server(() => {
    submit_a_thousand_stuck_jobs()
    join("big", "a,b,c,d,e,f,g,h")
    var subsets: List<Text> = ["a"]
    for label in ["b", "c", "d", "e", "f", "g", "h"] {
      subsets += subsets.map(subset => "{subset},{label}") + [label]
    }

    submit_batch(subsets[..200], first_id: 1_001)
    expect send("ci", "SUBMIT {subsets[200]} | make") == "ERR full"
    expect send("admin", "CANCEL 1") == "OK"
    expect send("ci", "SUBMIT {subsets[200]} | make") == "OK 1201"
  })
}

// ## Listing and retiring runners

// bo is drained and running job 1, ann has been offered job 2, and Zed left five seconds ago.
fn set_up_three_runners() {
  submit(["linux", "linux"])
  join("bo", "Linux, GPU")
  start_job("bo", 1)
  expect send("admin", "DRAIN bo") == "OK"
  join("ann", "linux")
  expect send("ann", "NEXT") == "JOB 2 linux|make"
  join("Zed", "mac")
  close("Zed")
  wait(5s)
}

test "runners are listed in byte order of name, with what each is doing" {
  with_server(() => {
    expect send("admin", "RUNNERS") == "OK 0"
    set_up_three_runners()
    ann = "ann connected active offered:2 linux"
    bo = "bo connected drained running:1 gpu,linux"
    expect send("admin", "RUNNERS") == "OK 3\nZed recent active idle mac\n{ann}\n{bo}"
    expect send("admin", "RUNNERS b") == "OK 1\n{bo}"
    expect send("admin", "RUNNERS bo") == "OK 0"

    move_clock(11m)
    expect send("admin", "RUNNERS") == "OK 3\nZed gone active idle mac\n{ann}\n{bo}"
  })
}

test "a runner with no labels still has five fields in the list" {
  with_server(() => {
    join("ann", "")
    reply = write_bytes("admin", "RUNNERS\n", 1s)
    expect reply.bytes().utf8_lossy() == "OK 1\nann connected active idle \n"
  })
}

test "an administrator's request with a malformed name is refused" {
  with_server(() => {
    name = each("ann bo", "jörg", "n".repeat(129))
    expect send("admin", "RUNNERS {name}") == "ERR bad_argument"
    expect send("admin", "FORGET {name}") == "ERR bad_argument"
  })
}

test "a runner that has been forgotten no longer keeps a job from being stuck" {
  with_server(() => {
    set_up_three_runners()
    expect send("ci", "SUBMIT mac | make") == "OK 3"
    expect send("admin", "STUCK") == "OK 0"
    expect send("admin", "FORGET Zed") == "OK"
    expect send("admin", "STUCK") == "OK 1\n3 mac"
    expect send("admin", "FORGET Zed") == "ERR no_such_runner"
    expect send("admin", "FORGET") == "ERR bad_argument"
  })
}

test "a runner can be forgotten once it has left and holds no job, and comes back as a new one" {
  with_server(() => {
    set_up_three_runners()
    submit(["mac"])
    expect send("admin", "FORGET Zed") == "OK"
    expect send("admin", "FORGET ann") == "ERR busy"
    disconnect("bo")
    expect send("admin", "FORGET bo\nSTATUS 1") == "ERR busy\nOK running bo"
    expect send("admin", "CANCEL 1\nFORGET bo") == "OK\nOK"

    restart(each(Stop.all))
    expect send("admin", "RUNNERS") == "OK 1\nann recent active idle linux"
    join("bo", "linux")
    expect send("bo", "NEXT 0") == "JOB 2 linux|make"
  })
}

test "a runner that signs in just as it's forgotten is either new, or still known and drained" {
  with_server(() => {
    submit(["linux"])
    retire("ann")
    (forgotten, greeting) = simulate(only: [], () => {
      tasks.all(() => send("admin", "FORGET ann"), () => sign_in_runner("ann", "linux"))
    })

    expect greeting == "OK idle"
    expect (forgotten, send("ann", "NEXT 0")) is ("OK", "JOB 1 linux|make")
      | ("ERR busy", "ERR drained")
  })
}

// ## Changing labels

test "a runner is judged by its new labels, and keeps the job that it has acknowledged" {
  with_server(() => {
    join("ann", "linux")
    expect send("ci", "SUBMIT linux, big disk | link\nSUBMIT linux | lint") == "OK 1\nOK 2"
    expect send("admin", "STUCK") == "OK 1\n1 big disk,linux"
    expect send("ann", "LABELS Linux, Big Disk ,linux") == "OK"
    expect send("admin", "RUNNERS") == "OK 1\nann connected active idle big disk,linux"
    expect send("admin", "STUCK") == "OK 0"
    expect send("ann", "NEXT 0") == "JOB 1 big disk,linux|link"

    expect send("ann", "ACK 1") == "OK"
    expect send("ci", "SUBMIT big disk | pack") == "OK 3"
    expect send("ann", "LABELS linux") == "OK"
    expect send("ci", "STATUS 1\nTRIES 1") == "OK running ann\nOK 1 1 600"
    expect send("admin", "STUCK") == "OK 1\n3 big disk"
    expect send("ann", "DONE 1 succeeded\nNEXT 0") == "OK\nJOB 2 linux|lint"
  })
}

test "a runner that drops a label and abandons its job leaves it to another" {
  with_server(() => {
    expect send("ci", "SUBMIT_RETRY 2 600 gpu | train") == "OK 1"
    join("ann", "gpu,linux")
    start_job("ann", 1)
    expect send("ann", "LABELS linux\nABANDON 1\nNEXT 0") == "OK\nOK\nNONE"
    join("bo", "gpu")
    expect send("bo", "NEXT 0") == "JOB 1 gpu|train"
  })
}

test "a drained runner stays drained, and its new labels last until it signs in again" {
  with_server(() => {
    join("ann", "linux")
    expect send("admin", "DRAIN ann") == "OK"
    expect send("ann", "LABELS gpu\nNEXT 0") == "OK\nERR drained"
    restart(each(Stop.all))
    expect send("admin", "RUNNERS") == "OK 1\nann recent drained idle gpu"
    close("ann")
    join("ann", "linux")
    expect send("admin", "RUNNERS") == "OK 1\nann connected drained idle linux"
  })
}

test "a bad list, another role or another connection with its name leaves a runner's labels alone" {
  with_server(() => {
    join("ann", "linux")
    for labels in ["a,,b", "a|b", List.filled_by(33, i => "{i}").join(","), "x".repeat(65), "ö"] {
      expect send("ann", "LABELS {labels}") == "ERR bad_labels"
    }

    for sender in ["ci", "admin"] { expect send(sender, "LABELS gpu") == "ERR unknown_command" }
    _ = send("twin", "RUNNER {runner_token} ann mac\nLABELS gpu")
    wait(2s)
    expect receive("twin") == "ERR name_taken"
    reconnect_staff()
    expect send("admin", "RUNNERS") == "OK 1\nann connected active idle linux"
  })
}

test "an empty list leaves a runner with no labels" {
  with_server(() => {
    join("ann", "linux")
    expect send("ci", "SUBMIT linux | make\nSUBMIT | sweep") == "OK 1\nOK 2"
    expect send("ann", "LABELS\nLABELS\nNEXT 0") == "OK\nOK\nJOB 2 |sweep"
    expect send("admin", "STUCK") == "OK 1\n1 linux"
  })
}

test "a runner is woken by a job for its new labels, and doesn't hold up one for its old" {
  with_server(() => {
    for name in ["ann", "bo"] { join(name, "linux") }
    expect send("ann", "LABELS gpu") == "OK"

    // The second time around, the server has seen each label set before.
    for id in [1, 3] {
      for name in ["ann", "bo"] { start_waiting(name) }
      submit(["linux"])
      expect receive("bo") == "JOB {id} linux|make"
      submit(["gpu"])
      expect receive("ann") == "JOB {id + 1} gpu|make"
      expect send("admin", "CANCEL {id}\nCANCEL {id + 1}") == "OK\nOK"
    }
  })
}

test "an offer that its runner can no longer run goes to a waiting runner, with no try used" {
  with_server(() => {
    submit(["gpu"])
    for name in ["ann", "bo"] { join(name, "gpu,linux") }
    expect send("ann", "NEXT") == "JOB 1 gpu|make"
    start_waiting("bo")
    expect send("ann", "LABELS gpu\nSTATUS 1") == "OK\nOK offered ann"
    expect write_bytes("ann", "LABELS linux\n", 10ms).bytes().utf8_lossy() == "OK\n"
    expect receive("bo") == "JOB 1 gpu|make"
    expect send("ann", "ACK 1\nTRIES 1") == "ERR not_yours\nOK 0 1 600"
  })
}

test "labels that are sent during a wait take effect after it, and its offer returns to its place" {
  with_server(() => {
    join("ann", "gpu")
    start_waiting("ann")
    expect send("ann", "LABELS linux") == ""
    submit(["gpu", "gpu"])
    expect receive("ann") == "JOB 1 gpu|make\nOK"
    if each(false, true) { restart(each(Stop.all)) }
    join("bo", "gpu")
    expect send("bo", "NEXT 0") == "JOB 1 gpu|make"
  })
}

test "the limit on label sets goes by a runner's new labels" {
  with_server(() => {
    submit_a_thousand_stuck_jobs()
    join("ann", "mac")
    expect send("ann", "LABELS gpu") == "OK"
    expect send("ci", "SUBMIT mac | make\nSUBMIT gpu | make") == "ERR full\nOK 1001"
  })
}

test "runners that swap labels just as jobs arrive each get the job for their new ones" {
  with_server(() => {
    join("ann", "linux")
    join("bo", "gpu")
    simulate(only: [], () => {
      _ = tasks.all(
        () => post("ann", "LABELS gpu\nNEXT\n"),
        () => post("bo", "LABELS linux\nNEXT\n"),
        () => submit(["linux", "gpu"]),
      )
      wait(500ms)
    })

    expect receive("ann") == "OK\nJOB 2 gpu|make"
    expect receive("bo") == "OK\nJOB 1 linux|make"
  })
}

test "a runner that changes its labels and reconnects at once has those of its sign-in" {
  with_server(() => {
    join("ann", "linux")
    simulate(only: [], () => {
      post("ann", "LABELS gpu\n")
      close("ann")
      join("ann", "mac")
    })

    wait(5s)
    expect send("admin", "RUNNERS") == "OK 1\nann connected active idle mac"
  })
}
