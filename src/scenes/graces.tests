// When a runner that's away loses its try. disk.tests and restarts.tests have more on that.
import runtime
import tasks
import server/scenarios { close, main_host, move_clock, wait, write_bytes }
import ../fixtures { runner_token }
import ./steps {
  Stop, disconnect, expect_loss_after, join, post, receive, reconnect_staff, restart, send,
  sign_in_runner, start_first_job, start_job, start_waiting, submit_batch, with_server,
}

with scenarios

// ## Running out of grace

test "a job whose runner stays away goes to another, and is lost with its last try" {
  with_server(() => {
    expect send("ci", "SUBMIT_RETRY 2 2 Linux | make\nSUBMIT linux | later") == "OK 1\nOK 2"
    expect send("ci", "TRIES 1\nTRIES 2") == "OK 0 2 2\nOK 0 1 600"
    join("ann", "linux")
    start_job("ann", 1)
    expect send("ann", "ACK 1") == "OK"
    close("ann")
    wait(1s)
    expect send("ci", "STATUS 1\nTRIES 1") == "OK running ann\nOK 1 2 2"
    wait(4s)
    expect send("admin", "STATUS 1\nRUNNERS") == "OK queued\nOK 1\nann recent active idle linux"
    join("bo", "linux")
    expect send("bo", "NEXT 0\nACK 1") == "JOB 1 linux|make\nOK"

    join("ann", "linux")
    expect send("ann", "ACK 1\nDONE 1 succeeded") == "ERR not_yours\nERR not_yours"
    expect send("ci", "STATUS 1") == "OK running bo"
    close("bo")
    wait(5s)
    expect send("ci", "STATUS 1\nTRIES 1") == "OK lost\nOK 2 2 2"
    expect send("admin", "CANCEL 1\nFORGET bo") == "ERR already_ended\nOK"
    restart(each(Stop.all))
    expect send("ci", "STATUS 1\nTRIES 1") == "OK lost\nOK 2 2 2"
  })
}

test "a runner that's back in time keeps its job, and each absence gets a whole grace" {
  with_server(() => {
    expect send("ci", "SUBMIT_RETRY 3 3 | make") == "OK 1"
    join("ann", "linux")
    expect send("ann", "NEXT") == "JOB 1 |make"
    disconnect("ann")
    expect send("ci", "TRIES 1") == "OK 0 3 3"
    join("ann", "linux")
    start_job("ann", 1)
    for _ in 0..3 {
      close("ann")
      wait(each(2s, 2990ms))
      expect sign_in_runner("ann", "linux") == "OK running 1"
    }

    wait(10s)
    expect send("ann", "DONE 1 failed\nSTATUS 1\nTRIES 1") == "OK\nOK failed\nOK 1 3 3"
    expect send("ann", "NEXT 0") == "NONE"
  })
}

test "a job that's canceled during its grace stays canceled, and a plain one has ten minutes" {
  with_server(() => {
    start_first_job(tries: 3, grace: 2)
    close("ann")
    expect send("admin", "CANCEL 1") == "OK"
    wait(5s)
    expect send("ci", "STATUS 1\nTRIES 1") == "OK canceled\nOK 1 3 2"
    join("bo", "linux")
    expect send("bo", "NEXT 0") == "NONE"

    expect send("ci", "SUBMIT linux | deploy") == "OK 2"
    start_job("bo", 2)
    close("bo")
    for (time, status) in [(9m, "running bo"), (59s, "running bo"), (2s, "lost")] {
      wait(time)
      reconnect_staff()
      expect send("ci", "STATUS 2") == "OK {status}"
    }
  })
}

test "a job that loses a try is back in line though its label set has no room, and the drain stays" {
  with_server(() => {
    expect send("ci", "SUBMIT_RETRY 2 1 gpu | train") == "OK 1"
    join("ann", "gpu")
    start_job("ann", 1)
    expect send("admin", "DRAIN ann") == "OK"
    submit_batch(List.filled_by(1_000, i => "run-{i + 1}"), first_id: 2)
    expect send("ci", "SUBMIT_RETRY 2 1 gpu | again") == "ERR full"
    runtime.simulate_memory_shortage(each(false, true))
    close("ann")
    wait(4s)
    expect send("ci", "STATUS 1") == "OK queued"
    expect send("admin", "RUNNERS") == "OK 1\nann recent drained idle gpu"
    expect send("admin", "STUCK").lines()[1] == "1 gpu"
  })
}

test "changing the clock neither shortens nor lengthens a grace" {
  with_server(() => {
    start_first_job(tries: 1, grace: 5)
    close("ann")
    wait(1s)
    move_clock(each(1h, -1h))
    expect_loss_after(4s, "lost")
  })
}

test "a runner that goes silent has its grace once the server has closed its connection" {
  with_server(() => {
    start_first_job(tries: 1, grace: 5)
    wait(55s)
    reconnect_staff()
    expect_loss_after(9s, "lost")
  })
}

test "a runner that signs in just as its grace runs out either keeps its job or is told it hasn't" {
  with_server(() => {
    start_first_job(tries: 2, grace: 1)
    join("bo", "linux")
    start_waiting("bo")
    close("ann")
    wait(1s + 1ms * each(-1, 0, 1, 2, 5, 250))
    greeting = simulate(only: [], () => sign_in_runner("ann", "linux"))
    wait(3s)
    expect (greeting, receive("bo"), send("ann", "DONE 1 succeeded")) is ("OK running 1", "", "OK")
      | ("OK idle", "JOB 1 linux|make", "ERR not_yours")
  })
}

// Has a runner wait for job 1 and start it, and then die. Returns whether it got the job.
fn start_and_die(name: Str) -> Bool {
  offer = write_bytes(name, "NEXT 9\n", 10s).bytes().utf8_lossy()
  if offer == "NONE\n" { return false }
  expect offer == "JOB 1 linux|make\n" and send(name, "ACK 1") == "OK"
  if name == "bo" { expect send(name, "ABANDON 1") == "OK" }
  close(name)
  true
}

test "runners that compete for a job and die start it just as often as its tries allow" {
  with_server(() => {
    names = ["ann", "bo", "cy", "di"]
    for name in names { join(name, "linux") }
    expect send("ci", "SUBMIT_RETRY 3 1 linux | make") == "OK 1"
    starts = simulate(only: [], () => tasks.map(names, name => start_and_die(name)))
    expect starts.count(has_started => has_started) == 3
    expect send("ci", "STATUS 1\nTRIES 1") == "OK lost\nOK 3 3 1"
  })
}

// ## A server that's frozen or kept busy

// What a runner does in a grace that the server sleeps through.
type Absence = returns | connects_and_then_returns | dies | connects_and_dies

type StrangerCount = Int where 0 <= it <= 20
type HeldSeconds = Int where 3 <= it <= 50  // Any longer, and the pipeline would be closed as idle.

test "however the server is held up, a runner that's in time keeps its job, and a dead one doesn't" (
  absences: [Absence; 3],
  strangers: StrangerCount,
  held_seconds: HeldSeconds,
) {
  with_server(() => {
    names = ["ann", "bo", "cy"]
    for i, name in names {
      expect send("ci", "SUBMIT_RETRY 1 2 | make") == "OK {i + 1}"
      join(name, "")
      start_job(name, i + 1)
    }

    for name in names { close(name) }
    for i, name in names {
      if absences[i] is :connects_and_then_returns | :connects_and_dies { post(name, "RUNNER ") }
    }

    wait(100ms)
    main_host().pause(1s * held_seconds)
    for i in 0..strangers { post("stranger-{i}", "R".repeat(i % 2)) }
    wait(1800ms)
    for i, name in names {
      if absences[i] is :returns { post(name, "RUNNER ") }
      if absences[i] is :returns | :connects_and_then_returns {
        post(name, "{runner_token} {name}\n")
      }
    }

    wait(1s * held_seconds)
    for i, name in names {
      if absences[i] is :returns | :connects_and_then_returns {
        expect receive(name) == "OK running {i + 1}"
      } else {
        expect send("ci", "STATUS {i + 1}") == "OK lost"
      }
    }
  })
}

test "strangers don't put off a loss while the server keeps up with them" {
  with_server(() => {
    start_first_job(tries: 1, grace: 1)
    close("ann")
    opening = each("", "RUNNER ", "RUNNER guess ann\n")
    for i in 0..140 {
      post("stranger-{i}", opening)
      post("dawdler", "x")
      wait(20ms)
    }

    expect send("ci", "STATUS 1") == "OK lost"
  })
}
