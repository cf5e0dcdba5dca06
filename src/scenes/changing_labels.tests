// A runner that replaces its labels with LABELS.
import tasks
import server/scenarios { close, wait, write_bytes }
import ../fixtures { runner_token }
import ./steps {
  Stop, join, post, receive, reconnect_staff, restart, send, start_job, start_waiting, submit,
  submit_a_thousand_stuck_jobs, with_server,
}

with scenarios

test "a runner is judged by its new labels, and keeps the job that it has acknowledged" {
  with_server(() => {
    join("ann", "linux")
    expect send("ci", "SUBMIT linux, big disk | link\nSUBMIT linux | lint") == "OK 1\nOK 2"
    expect send("admin", "STUCK") == "OK 1\n1 big disk,linux"
    expect send("ann", "LABELS Linux, Big Disk ,linux") == "OK"
    expect send("admin", "RUNNERS") == "OK 1\nann connected active idle big disk,linux"
    expect send("admin", "STUCK") == "OK 0"
    expect send("ann", "NEXT 0") == "JOB 1 big disk,linux|link"

    expect send("ann", "ACK 1") == "OK"
    expect send("ci", "SUBMIT big disk | pack") == "OK 3"
    expect send("ann", "LABELS linux") == "OK"
    expect send("ci", "STATUS 1\nTRIES 1") == "OK running ann\nOK 1 1 600"
    expect send("admin", "STUCK") == "OK 1\n3 big disk"
    expect send("ann", "DONE 1 succeeded\nNEXT 0") == "OK\nJOB 2 linux|lint"
  })
}

test "a runner that drops a label and abandons its job leaves it to another" {
  with_server(() => {
    expect send("ci", "SUBMIT_RETRY 2 600 gpu | train") == "OK 1"
    join("ann", "gpu,linux")
    start_job("ann", 1)
    expect send("ann", "LABELS linux\nABANDON 1\nNEXT 0") == "OK\nOK\nNONE"
    join("bo", "gpu")
    expect send("bo", "NEXT 0") == "JOB 1 gpu|train"
  })
}

test "a drained runner stays drained, and its new labels last until it signs in again" {
  with_server(() => {
    join("ann", "linux")
    expect send("admin", "DRAIN ann") == "OK"
    expect send("ann", "LABELS gpu\nNEXT 0") == "OK\nERR drained"
    restart(each(Stop.all))
    expect send("admin", "RUNNERS") == "OK 1\nann recent drained idle gpu"
    close("ann")
    join("ann", "linux")
    expect send("admin", "RUNNERS") == "OK 1\nann connected drained idle linux"
  })
}

test "a bad list, another role or another connection with its name leaves a runner's labels alone" {
  with_server(() => {
    join("ann", "linux")
    for labels in ["a,,b", "a|b", List.filled_by(33, i => "{i}").join(","), "x".repeat(65), "ö"] {
      expect send("ann", "LABELS {labels}") == "ERR bad_labels"
    }

    for sender in ["ci", "admin"] { expect send(sender, "LABELS gpu") == "ERR unknown_command" }
    _ = send("twin", "RUNNER {runner_token} ann mac\nLABELS gpu")
    wait(2s)
    expect receive("twin") == "ERR name_taken"
    reconnect_staff()
    expect send("admin", "RUNNERS") == "OK 1\nann connected active idle linux"
  })
}

test "an empty list leaves a runner with no labels" {
  with_server(() => {
    join("ann", "linux")
    expect send("ci", "SUBMIT linux | make\nSUBMIT | sweep") == "OK 1\nOK 2"
    expect send("ann", "LABELS\nLABELS\nNEXT 0") == "OK\nOK\nJOB 2 |sweep"
    expect send("admin", "STUCK") == "OK 1\n1 linux"
  })
}

test "a runner is woken by a job for its new labels, and doesn't hold up one for its old" {
  with_server(() => {
    for name in ["ann", "bo"] { join(name, "linux") }
    expect send("ann", "LABELS gpu") == "OK"

    // The second time around, the server has seen each label set before.
    for id in [1, 3] {
      for name in ["ann", "bo"] { start_waiting(name) }
      submit(["linux"])
      expect receive("bo") == "JOB {id} linux|make"
      submit(["gpu"])
      expect receive("ann") == "JOB {id + 1} gpu|make"
      expect send("admin", "CANCEL {id}\nCANCEL {id + 1}") == "OK\nOK"
    }
  })
}

test "an offer that its runner can no longer run goes to a waiting runner, with no try used" {
  with_server(() => {
    submit(["gpu"])
    for name in ["ann", "bo"] { join(name, "gpu,linux") }
    expect send("ann", "NEXT") == "JOB 1 gpu|make"
    start_waiting("bo")
    expect send("ann", "LABELS gpu\nSTATUS 1") == "OK\nOK offered ann"
    expect write_bytes("ann", "LABELS linux\n", 10ms).bytes().utf8_lossy() == "OK\n"
    expect receive("bo") == "JOB 1 gpu|make"
    expect send("ann", "ACK 1\nTRIES 1") == "ERR not_yours\nOK 0 1 600"
  })
}

test "labels that are sent during a wait take effect after it, and its offer returns to its place" {
  with_server(() => {
    join("ann", "gpu")
    start_waiting("ann")
    expect send("ann", "LABELS linux") == ""
    submit(["gpu", "gpu"])
    expect receive("ann") == "JOB 1 gpu|make\nOK"
    if each(false, true) { restart(each(Stop.all)) }
    join("bo", "gpu")
    expect send("bo", "NEXT 0") == "JOB 1 gpu|make"
  })
}

test "the limit on label sets goes by a runner's new labels" {
  with_server(() => {
    submit_a_thousand_stuck_jobs()
    join("ann", "mac")
    expect send("ann", "LABELS gpu") == "OK"
    expect send("ci", "SUBMIT mac | make\nSUBMIT gpu | make") == "ERR full\nOK 1001"
  })
}

test "runners that swap labels just as jobs arrive each get the job for their new ones" {
  with_server(() => {
    join("ann", "linux")
    join("bo", "gpu")
    simulate(only: [], () => {
      _ = tasks.all(
        () => post("ann", "LABELS gpu\nNEXT\n"),
        () => post("bo", "LABELS linux\nNEXT\n"),
        () => submit(["linux", "gpu"]),
      )
      wait(500ms)
    })

    expect receive("ann") == "OK\nJOB 2 gpu|make"
    expect receive("bo") == "OK\nJOB 1 linux|make"
  })
}

test "a runner that changes its labels and reconnects at once has those of its sign-in" {
  with_server(() => {
    join("ann", "linux")
    simulate(only: [], () => {
      post("ann", "LABELS gpu\n")
      close("ann")
      join("ann", "mac")
    })

    wait(5s)
    expect send("admin", "RUNNERS") == "OK 1\nann connected active idle mac"
  })
}
