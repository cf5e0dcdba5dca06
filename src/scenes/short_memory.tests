// What still works when memory is short. The scripts in test/ fill real memory.
import runtime
import server/scenarios { close }
import ./steps {
  disconnect, join, receive, retire, send, start_job, start_waiting, submit, with_server,
}

with scenarios

test "only a pipeline may send SUBMIT_RETRY, and not while memory is short" {
  with_server(() => {
    join("ann", "linux")
    expect send(each("ann", "admin"), "SUBMIT_RETRY 2 5 | make") == "ERR unknown_command"
    expect send("ci", "SUBMIT_RETRY 1 1 | make") == "OK 1"
    runtime.simulate_memory_shortage(true)
    expect send("ci", "SUBMIT_RETRY 1 1 | make\nTRIES 1") == "ERR full\nOK 0 1 1"
  })
}

test "when memory is short, a job that comes back still wakes a waiting runner" {
  with_server(() => {
    submit(["linux"])
    for (name, labels) in [("ann", "linux"), ("bo", "linux"), ("cy", "mac")] { join(name, labels) }
    expect send("ann", "NEXT") == "JOB 1 linux|make"
    start_waiting("bo")
    runtime.simulate_memory_shortage(true)
    expect send("ci", "SUBMIT linux | make") == "ERR full"
    start_waiting("cy")  // The lobby now forgets the empty queue that bo is waiting on.

    close("ann")
    expect receive("bo") == "JOB 1 linux|make"
  })
}

test "an abandoned job goes to a waiting runner at once, even when memory is short" {
  with_server(() => {
    expect send("ci", "SUBMIT_RETRY 2 600 linux | make") == "OK 1"
    for name in ["ann", "bo"] { join(name, "linux") }
    start_job("ann", 1)
    runtime.simulate_memory_shortage(true)
    start_waiting("bo")
    sender = each("ann", "admin")
    if sender == "admin" { disconnect("ann") }
    expect send(sender, "ABANDON 1") == "OK"
    expect receive("bo") == "JOB 1 linux|make"
  })
}

test "runners can be listed and forgotten when memory is short" {
  with_server(() => {
    retire("ann")
    runtime.simulate_memory_shortage(true)
    expect send("ci", "SUBMIT linux | make") == "ERR full"
    expect send("admin", "RUNNERS") == "OK 1\nann recent drained idle linux"
    expect send("admin", "FORGET ann\nRUNNERS") == "OK\nOK 0"
  })
}
