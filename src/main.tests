// These tests run the real main on a simulated network, disk and clock.
import runtime
import tasks
import server/scenarios { close, kill, main_host, move_clock, start, wait, write_bytes }
import ./fixtures { runner_token }
import ./scenes/steps {
  Stop, disconnect, expect_loss_after, join, post, receive, reconnect_staff, restart, retire, send,
  sign_in_runner, start_first_job, start_job, start_waiting, submit, submit_a_thousand_stuck_jobs,
  submit_batch, with_server,
}

with scenarios

// ## Counting tries

test "a job's tries and grace have to be in range, and only SUBMIT_RETRY gives them" {
  with_server(() => {
    for allowance in [
      "0 5", "11 5", "2 0", "2 3601", "2", "", "257 5", "2 65537", "-1 5", "2 1.5",
    ] {
      expect send("ci", "SUBMIT_RETRY {allowance} linux | make") == "ERR bad_argument"
    }

    expect send("ci", "SUBMIT_RETRY 10 3600 a,,b | make") == "ERR bad_labels"
    expect send("ci", "SUBMIT_RETRY 10 3600 a | make") == "OK 1"
    expect send("ci", "SUBMIT 2 5 linux | make") == "OK 2"
    expect send("admin", "STUCK 1") == "OK 1\n2 2 5 linux"
    expect send("admin", "TRIES 1\nTRIES 2") == "OK 0 10 3600\nOK 0 1 600"
    expect send("ci", "TRIES 3\nTRIES x") == "ERR no_such_job\nERR bad_argument"
  })
}

test "only an offer's first ACK uses a try, and the count outlasts the job and a restart" {
  with_server(() => {
    for id in 1..=3 {
      expect send("ci", "SUBMIT_RETRY 3 60 linux | make") == "OK {id}"
    }

    join("ann", "linux")
    expect send("ann", "NEXT\nTRIES 1") == "JOB 1 linux|make\nOK 0 3 60"
    expect send("ann", "ACK 1\nACK 1\nTRIES 1") == "OK\nOK\nOK 1 3 60"
    expect send("ann", "DONE 1 failed") == "OK"
    start_job("ann", 2)
    expect send("admin", "CANCEL 3") == "OK"

    restart(each(Stop.all))
    expect send("ci", "TRIES 1\nTRIES 2\nTRIES 3") == "OK 1 3 60\nOK 1 3 60\nOK 0 3 60"
  })
}

// ## Abandoning a try

test "a runner may abandon its own try, and an administrator that of a runner that has left" {
  with_server(() => {
    expect send("ci", "SUBMIT_RETRY 2 600 linux | make") == "OK 1"
    for name in ["ann", "bo"] { join(name, "linux") }
    expect send("admin", "ABANDON 1\nABANDON 3") == "ERR not_started\nERR no_such_job"
    expect send("ann", "NEXT") == "JOB 1 linux|make"
    for sender in ["ann", "admin"] {
      expect send(sender, "ABANDON 1\nABANDON x") == "ERR not_started\nERR bad_argument"
    }

    expect send("ann", "ACK 1") == "OK"
    expect send("admin", "DRAIN ann") == "OK"
    expect send("bo", "ABANDON 1") == "ERR not_yours"
    expect send("admin", "ABANDON 1") == "ERR busy"
    expect send("ci", "ABANDON 1") == "ERR unknown_command"
    expect send("ann", "ABANDON 1\nABANDON 1\nNEXT 0") == "OK\nERR not_yours\nERR drained"

    start_job("bo", 1)
    close("bo")
    wait(1s)
    expect send("admin", "ABANDON 1\nABANDON 1") == "OK\nERR already_ended"
    expect send("admin", "STATUS 1\nTRIES 1") == "OK lost\nOK 2 2 600"
  })
}

test "a rebooted runner can abandon its job and take it again, ahead of newer ones" {
  with_server(() => {
    expect send("ci", "SUBMIT_RETRY 2 600 linux | make") == "OK 1"
    submit(["linux"])
    join("ann", "linux")
    start_job("ann", 1)
    disconnect("ann")
    expect sign_in_runner("ann", "linux") == "OK running 1"
    expect send("ann", "ABANDON 1") == "OK"

    restart(each(Stop.all))
    close("ann")
    join("ann", "linux")
    start_job("ann", 1)
    expect send("admin", "CANCEL 1\nTRIES 1") == "OK\nOK 2 2 600"
    expect send("ann", "ABANDON 1") == "ERR canceled"
  })
}

test "a runner that signs in just as its job is abandoned for it is told who won" {
  with_server(() => {
    submit(["linux"])
    join("ann", "linux")
    start_job("ann", 1)
    disconnect("ann")
    (abandoned, greeting) = simulate(only: [], () => {
      tasks.all(() => send("admin", "ABANDON 1"), () => sign_in_runner("ann", "linux"))
    })

    expect (abandoned, greeting, send("ci", "STATUS 1")) is ("OK", "OK idle", "OK lost")
      | ("ERR busy", "OK running 1", "OK running ann")
  })
}

// ## Running out of grace

test "a job whose runner stays away goes to another, and is lost with its last try" {
  with_server(() => {
    expect send("ci", "SUBMIT_RETRY 2 2 Linux | make\nSUBMIT linux | later") == "OK 1\nOK 2"
    expect send("ci", "TRIES 1\nTRIES 2") == "OK 0 2 2\nOK 0 1 600"
    join("ann", "linux")
    start_job("ann", 1)
    expect send("ann", "ACK 1") == "OK"
    close("ann")
    wait(1s)
    expect send("ci", "STATUS 1\nTRIES 1") == "OK running ann\nOK 1 2 2"
    wait(4s)
    expect send("admin", "STATUS 1\nRUNNERS") == "OK queued\nOK 1\nann recent active idle linux"
    join("bo", "linux")
    expect send("bo", "NEXT 0\nACK 1") == "JOB 1 linux|make\nOK"

    join("ann", "linux")
    expect send("ann", "ACK 1\nDONE 1 succeeded") == "ERR not_yours\nERR not_yours"
    expect send("ci", "STATUS 1") == "OK running bo"
    close("bo")
    wait(5s)
    expect send("ci", "STATUS 1\nTRIES 1") == "OK lost\nOK 2 2 2"
    expect send("admin", "CANCEL 1\nFORGET bo") == "ERR already_ended\nOK"
    restart(each(Stop.all))
    expect send("ci", "STATUS 1\nTRIES 1") == "OK lost\nOK 2 2 2"
  })
}

test "a runner that's back in time keeps its job, and each absence gets a whole grace" {
  with_server(() => {
    expect send("ci", "SUBMIT_RETRY 3 3 | make") == "OK 1"
    join("ann", "linux")
    expect send("ann", "NEXT") == "JOB 1 |make"
    disconnect("ann")
    expect send("ci", "TRIES 1") == "OK 0 3 3"
    join("ann", "linux")
    start_job("ann", 1)
    for _ in 0..3 {
      close("ann")
      wait(each(2s, 2990ms))
      expect sign_in_runner("ann", "linux") == "OK running 1"
    }

    wait(10s)
    expect send("ann", "DONE 1 failed\nSTATUS 1\nTRIES 1") == "OK\nOK failed\nOK 1 3 3"
    expect send("ann", "NEXT 0") == "NONE"
  })
}

test "a job that's canceled during its grace stays canceled, and a plain one has ten minutes" {
  with_server(() => {
    start_first_job(tries: 3, grace: 2)
    close("ann")
    expect send("admin", "CANCEL 1") == "OK"
    wait(5s)
    expect send("ci", "STATUS 1\nTRIES 1") == "OK canceled\nOK 1 3 2"
    join("bo", "linux")
    expect send("bo", "NEXT 0") == "NONE"

    expect send("ci", "SUBMIT linux | deploy") == "OK 2"
    start_job("bo", 2)
    close("bo")
    for (time, status) in [(9m, "running bo"), (59s, "running bo"), (2s, "lost")] {
      wait(time)
      reconnect_staff()
      expect send("ci", "STATUS 2") == "OK {status}"
    }
  })
}

test "a job that loses a try is back in line though its label set has no room, and the drain stays" {
  with_server(() => {
    expect send("ci", "SUBMIT_RETRY 2 1 gpu | train") == "OK 1"
    join("ann", "gpu")
    start_job("ann", 1)
    expect send("admin", "DRAIN ann") == "OK"
    submit_batch(List.filled_by(1_000, i => "run-{i + 1}"), first_id: 2)
    expect send("ci", "SUBMIT_RETRY 2 1 gpu | again") == "ERR full"
    runtime.simulate_memory_shortage(each(false, true))
    close("ann")
    wait(4s)
    expect send("ci", "STATUS 1") == "OK queued"
    expect send("admin", "RUNNERS") == "OK 1\nann recent drained idle gpu"
    expect send("admin", "STUCK").lines()[1] == "1 gpu"
  })
}

test "changing the clock neither shortens nor lengthens a grace" {
  with_server(() => {
    start_first_job(tries: 1, grace: 5)
    close("ann")
    wait(1s)
    move_clock(each(1h, -1h))
    expect_loss_after(4s, "lost")
  })
}

test "a runner that goes silent has its grace once the server has closed its connection" {
  with_server(() => {
    start_first_job(tries: 1, grace: 5)
    wait(55s)
    reconnect_staff()
    expect_loss_after(9s, "lost")
  })
}

test "a runner that signs in just as its grace runs out either keeps its job or is told it hasn't" {
  with_server(() => {
    start_first_job(tries: 2, grace: 1)
    join("bo", "linux")
    start_waiting("bo")
    close("ann")
    wait(1s + 1ms * each(-1, 0, 1, 2, 5, 250))
    greeting = simulate(only: [], () => sign_in_runner("ann", "linux"))
    wait(3s)
    expect (greeting, receive("bo"), send("ann", "DONE 1 succeeded")) is ("OK running 1", "", "OK")
      | ("OK idle", "JOB 1 linux|make", "ERR not_yours")
  })
}

// Has a runner wait for job 1 and start it, and then die. Returns whether it got the job.
fn start_and_die(name: Str) -> Bool {
  offer = write_bytes(name, "NEXT 9\n", 10s).bytes().utf8_lossy()
  if offer == "NONE\n" { return false }
  expect offer == "JOB 1 linux|make\n" and send(name, "ACK 1") == "OK"
  if name == "bo" { expect send(name, "ABANDON 1") == "OK" }
  close(name)
  true
}

test "runners that compete for a job and die start it just as often as its tries allow" {
  with_server(() => {
    names = ["ann", "bo", "cy", "di"]
    for name in names { join(name, "linux") }
    expect send("ci", "SUBMIT_RETRY 3 1 linux | make") == "OK 1"
    starts = simulate(only: [], () => tasks.map(names, name => start_and_die(name)))
    expect starts.count(has_started => has_started) == 3
    expect send("ci", "STATUS 1\nTRIES 1") == "OK lost\nOK 3 3 1"
  })
}

// ## Our own trouble

// What a runner does in a grace that the server sleeps through.
type Absence = returns | connects_and_then_returns | dies | connects_and_dies

type StrangerCount = Int where 0 <= it <= 20
type HeldSeconds = Int where 3 <= it <= 50  // Any longer, and the pipeline would be closed as idle.

test "however the server is held up, a runner that's in time keeps its job, and a dead one doesn't" (
  absences: [Absence; 3],
  strangers: StrangerCount,
  held_seconds: HeldSeconds,
) {
  with_server(() => {
    names = ["ann", "bo", "cy"]
    for i, name in names {
      expect send("ci", "SUBMIT_RETRY 1 2 | make") == "OK {i + 1}"
      join(name, "")
      start_job(name, i + 1)
    }

    for name in names { close(name) }
    for i, name in names {
      if absences[i] is :connects_and_then_returns | :connects_and_dies { post(name, "RUNNER ") }
    }

    wait(100ms)
    main_host().pause(1s * held_seconds)
    for i in 0..strangers { post("stranger-{i}", "R".repeat(i % 2)) }
    wait(1800ms)
    for i, name in names {
      if absences[i] is :returns { post(name, "RUNNER ") }
      if absences[i] is :returns | :connects_and_then_returns {
        post(name, "{runner_token} {name}\n")
      }
    }

    wait(1s * held_seconds)
    for i, name in names {
      if absences[i] is :returns | :connects_and_then_returns {
        expect receive(name) == "OK running {i + 1}"
      } else {
        expect send("ci", "STATUS {i + 1}") == "OK lost"
      }
    }
  })
}

test "strangers don't put off a loss while the server keeps up with them" {
  with_server(() => {
    start_first_job(tries: 1, grace: 1)
    close("ann")
    opening = each("", "RUNNER ", "RUNNER guess ann\n")
    for i in 0..140 {
      post("stranger-{i}", opening)
      post("dawdler", "x")
      wait(20ms)
    }

    expect send("ci", "STATUS 1") == "OK lost"
  })
}

// ## Canceling and draining

test "a canceled job leaves the line" {
  with_server(() => {
    submit(["linux", "linux"])
    expect send("admin", "CANCEL 1") == "OK"
    expect send("admin", "CANCEL 1") == "ERR already_ended"
    expect send("admin", "CANCEL 3") == "ERR no_such_job"
    expect send("ci", "STATUS 1") == "OK canceled"
    join("ann", "linux")
    start_job("ann", 2)
  })
}

test "a runner is told when its job has been canceled, and the job doesn't come back" {
  with_server(() => {
    submit(["linux"])
    join("ann", "linux")
    expect send("ann", "NEXT") == "JOB 1 linux|make"
    if each(false, true) { expect send("ann", "ACK 1") == "OK" }
    expect send("ann", "DONE 1 canceled") == "ERR bad_argument"
    expect send("admin", "CANCEL 1") == "OK"
    expect send("ann", "STATUS 1") == "OK canceled"
    expect send("ann", "ACK 1\nDONE 1 succeeded") == "ERR canceled\nERR canceled"
    close("ann")
    join("ann", "linux")
    expect send("ann", "NEXT 0") == "NONE"
  })
}

test "when a job is canceled just as it ends, only one of the two succeeds" {
  with_server(() => {
    submit(["linux"])
    join("ann", "linux")
    start_job("ann", 1)
    (canceled, done) = simulate(only: [], () => {
      tasks.all(() => send("admin", "CANCEL 1"), () => send("ann", "DONE 1 succeeded"))
    })

    expect (canceled, done, send("ci", "STATUS 1")) is ("OK", "ERR canceled", "OK canceled")
      | ("ERR already_ended", "OK", "OK succeeded")
  })
}

test "a drained runner finishes its job, and takes nothing new until it's resumed" {
  with_server(() => {
    submit(["linux", "linux"])
    join("ann", "linux")
    expect send("ann", "NEXT") == "JOB 1 linux|make"
    expect send("admin", "DRAIN ann\nDRAIN bo") == "OK\nERR no_such_runner"
    expect send("ann", "ACK 1\nDONE 1 succeeded\nNEXT") == "OK\nOK\nERR drained"

    restart(each(Stop.all))
    close("ann")
    join("ann", "linux")
    expect send("ann", "NEXT") == "ERR drained"
    expect send("admin", "RESUME ann") == "OK"
    start_job("ann", 2)
  })
}

test "names that differ in case are drained apart, and a drain is reported ahead of a held job" {
  with_server(() => {
    for name in ["ann", "Ann"] { join(name, "linux") }
    expect send("ci", "SUBMIT linux | x") == "OK 1"
    start_job("ann", 1)
    expect send("admin", "DRAIN ann\nDRAIN ann") == "OK\nOK"
    expect send("admin", "RESUME Ann\nRESUME ANN") == "OK\nERR no_such_runner"
    expect send("ann", "NEXT 0") == "ERR drained"
    expect send("Ann", "NEXT 0") == "NONE"
    expect send("admin", "RESUME ann") == "OK"
    expect send("ann", "NEXT 0") == "ERR busy"
  })
}

test "a runner can be drained while it's away" {
  with_server(() => {
    submit(["linux"])
    join("ann", "linux")
    disconnect("ann")
    expect send("admin", "DRAIN ann") == "OK"
    join("ann", "linux")
    expect send("ann", "NEXT") == "ERR drained"
  })
}

test "draining a runner ends its wait" {
  with_server(() => {
    for name in ["ann", "bo"] {
      join(name, "linux")
      start_waiting(name)
    }

    expect send("admin", "DRAIN ann") == "OK"
    expect receive("ann") == "ERR drained"
    submit(["linux"])
    expect receive("bo") == "JOB 1 linux|make"
  })
}

// ## Stuck jobs

test "a job is stuck unless a single runner has all of its labels" {
  with_server(() => {
    submit(["mac", "linux", "gpu,linux", "gpu", "mac"])
    join("ann", "linux")
    join("bo", "gpu")
    start_job("ann", 2)
    submit(["linux"])
    expect send("admin", "STUCK") == "OK 3\n1 mac\n3 gpu,linux\n5 mac"
    expect send("admin", "STUCK 3") == "OK 1\n5 mac"
    expect send("admin", "DRAIN bo\nSTUCK 3") == "OK\nOK 2\n4 gpu\n5 mac"
  })
}

test "a runner counts while it's connected and for ten minutes after, even across a restart" {
  with_server(() => {
    submit(["linux"])
    join("ann", "linux")
    move_clock(1h)
    expect send("admin", "STUCK") == "OK 0"

    disconnect("ann")
    restart(each(Stop.all))
    move_clock(9m)
    expect send("admin", "STUCK") == "OK 0"
    move_clock(50s)
    expect send("admin", "STUCK") == "OK 0"
    move_clock(10s)
    expect send("admin", "STUCK") == "OK 1\n1 linux"
  })
}

test "a runner that left while the clock was a year fast doesn't count for that year" {
  with_server(() => {
    submit(["linux"])
    join("ann", "linux")
    move_clock(24h * 365)
    disconnect("ann")
    move_clock(-24h * 365)
    move_clock(24h)
    expect send("admin", "STUCK") == "OK 1\n1 linux"
  })
}

// ## Many label sets in line

test "a thousand stuck label sets don't block a job that a runner is waiting for" {
  with_server(() => {
    submit_a_thousand_stuck_jobs()
    join("ann", "linux")
    start_waiting("ann")
    expect send("ci", "SUBMIT linux | make") == "OK 1001"
    expect receive("ann") == "JOB 1001 linux|make"
    expect send("ci", "SUBMIT linux, run-1001 | make") == "ERR full"
    expect send("ci", "SUBMIT linux, run-7 | make") == "OK 1002"
  })
}

test "a drained runner makes no room for a job, and one that got in stays in after a restart" {
  with_server(() => {
    submit_a_thousand_stuck_jobs()
    join("ann", "linux")
    expect send("admin", "DRAIN ann") == "OK"
    expect send("ci", "SUBMIT linux | make") == "ERR full"
    expect send("admin", "RESUME ann") == "OK"
    expect send("ci", "SUBMIT linux | make") == "OK 1001"

    kill()
    move_clock(11m)
    start([])
    reconnect_staff()
    expect send("ci", "STATUS 1001\nSTATUS 1002") == "OK queued\nERR no_such_job"
  })
}

test "a runner makes room for a job until ten minutes after it has left" {
  with_server(() => {
    submit_a_thousand_stuck_jobs()
    join("ann", "linux, mac")
    disconnect("ann")
    move_clock(9m)
    expect send("ci", "SUBMIT linux | make") == "OK 1001"
    move_clock(1m)
    expect send("ci", "SUBMIT mac | make") == "ERR full"
  })
}

test "with 1,200 label sets in line, no job may add another" {
  with_server(() => {
    submit_a_thousand_stuck_jobs()
    join("big", "a,b,c,d,e,f,g,h")
    var subsets: List<Text> = ["a"]
    for label in ["b", "c", "d", "e", "f", "g", "h"] {
      subsets += subsets.map(subset => "{subset},{label}") + [label]
    }

    submit_batch(subsets[..200], first_id: 1_001)
    expect send("ci", "SUBMIT {subsets[200]} | make") == "ERR full"
    expect send("admin", "CANCEL 1") == "OK"
    expect send("ci", "SUBMIT {subsets[200]} | make") == "OK 1201"
  })
}

// ## Listing and retiring runners

// bo is drained and running job 1, ann has been offered job 2, and Zed left five seconds ago.
fn set_up_three_runners() {
  submit(["linux", "linux"])
  join("bo", "Linux, GPU")
  start_job("bo", 1)
  expect send("admin", "DRAIN bo") == "OK"
  join("ann", "linux")
  expect send("ann", "NEXT") == "JOB 2 linux|make"
  join("Zed", "mac")
  close("Zed")
  wait(5s)
}

test "runners are listed in byte order of name, with what each is doing" {
  with_server(() => {
    expect send("admin", "RUNNERS") == "OK 0"
    set_up_three_runners()
    ann = "ann connected active offered:2 linux"
    bo = "bo connected drained running:1 gpu,linux"
    expect send("admin", "RUNNERS") == "OK 3\nZed recent active idle mac\n{ann}\n{bo}"
    expect send("admin", "RUNNERS b") == "OK 1\n{bo}"
    expect send("admin", "RUNNERS bo") == "OK 0"

    move_clock(11m)
    expect send("admin", "RUNNERS") == "OK 3\nZed gone active idle mac\n{ann}\n{bo}"
  })
}

test "a runner with no labels still has five fields in the list" {
  with_server(() => {
    join("ann", "")
    reply = write_bytes("admin", "RUNNERS\n", 1s)
    expect reply.bytes().utf8_lossy() == "OK 1\nann connected active idle \n"
  })
}

test "an administrator's request with a malformed name is refused" {
  with_server(() => {
    name = each("ann bo", "jörg", "n".repeat(129))
    expect send("admin", "RUNNERS {name}") == "ERR bad_argument"
    expect send("admin", "FORGET {name}") == "ERR bad_argument"
  })
}

test "a runner that has been forgotten no longer keeps a job from being stuck" {
  with_server(() => {
    set_up_three_runners()
    expect send("ci", "SUBMIT mac | make") == "OK 3"
    expect send("admin", "STUCK") == "OK 0"
    expect send("admin", "FORGET Zed") == "OK"
    expect send("admin", "STUCK") == "OK 1\n3 mac"
    expect send("admin", "FORGET Zed") == "ERR no_such_runner"
    expect send("admin", "FORGET") == "ERR bad_argument"
  })
}

test "a runner can be forgotten once it has left and holds no job, and comes back as a new one" {
  with_server(() => {
    set_up_three_runners()
    submit(["mac"])
    expect send("admin", "FORGET Zed") == "OK"
    expect send("admin", "FORGET ann") == "ERR busy"
    disconnect("bo")
    expect send("admin", "FORGET bo\nSTATUS 1") == "ERR busy\nOK running bo"
    expect send("admin", "CANCEL 1\nFORGET bo") == "OK\nOK"

    restart(each(Stop.all))
    expect send("admin", "RUNNERS") == "OK 1\nann recent active idle linux"
    join("bo", "linux")
    expect send("bo", "NEXT 0") == "JOB 2 linux|make"
  })
}

test "a runner that signs in just as it's forgotten is either new, or still known and drained" {
  with_server(() => {
    submit(["linux"])
    retire("ann")
    (forgotten, greeting) = simulate(only: [], () => {
      tasks.all(() => send("admin", "FORGET ann"), () => sign_in_runner("ann", "linux"))
    })

    expect greeting == "OK idle"
    expect (forgotten, send("ann", "NEXT 0")) is ("OK", "JOB 1 linux|make")
      | ("ERR busy", "ERR drained")
  })
}

// ## Changing labels

test "a runner is judged by its new labels, and keeps the job that it has acknowledged" {
  with_server(() => {
    join("ann", "linux")
    expect send("ci", "SUBMIT linux, big disk | link\nSUBMIT linux | lint") == "OK 1\nOK 2"
    expect send("admin", "STUCK") == "OK 1\n1 big disk,linux"
    expect send("ann", "LABELS Linux, Big Disk ,linux") == "OK"
    expect send("admin", "RUNNERS") == "OK 1\nann connected active idle big disk,linux"
    expect send("admin", "STUCK") == "OK 0"
    expect send("ann", "NEXT 0") == "JOB 1 big disk,linux|link"

    expect send("ann", "ACK 1") == "OK"
    expect send("ci", "SUBMIT big disk | pack") == "OK 3"
    expect send("ann", "LABELS linux") == "OK"
    expect send("ci", "STATUS 1\nTRIES 1") == "OK running ann\nOK 1 1 600"
    expect send("admin", "STUCK") == "OK 1\n3 big disk"
    expect send("ann", "DONE 1 succeeded\nNEXT 0") == "OK\nJOB 2 linux|lint"
  })
}

test "a runner that drops a label and abandons its job leaves it to another" {
  with_server(() => {
    expect send("ci", "SUBMIT_RETRY 2 600 gpu | train") == "OK 1"
    join("ann", "gpu,linux")
    start_job("ann", 1)
    expect send("ann", "LABELS linux\nABANDON 1\nNEXT 0") == "OK\nOK\nNONE"
    join("bo", "gpu")
    expect send("bo", "NEXT 0") == "JOB 1 gpu|train"
  })
}

test "a drained runner stays drained, and its new labels last until it signs in again" {
  with_server(() => {
    join("ann", "linux")
    expect send("admin", "DRAIN ann") == "OK"
    expect send("ann", "LABELS gpu\nNEXT 0") == "OK\nERR drained"
    restart(each(Stop.all))
    expect send("admin", "RUNNERS") == "OK 1\nann recent drained idle gpu"
    close("ann")
    join("ann", "linux")
    expect send("admin", "RUNNERS") == "OK 1\nann connected drained idle linux"
  })
}

test "a bad list, another role or another connection with its name leaves a runner's labels alone" {
  with_server(() => {
    join("ann", "linux")
    for labels in ["a,,b", "a|b", List.filled_by(33, i => "{i}").join(","), "x".repeat(65), "ö"] {
      expect send("ann", "LABELS {labels}") == "ERR bad_labels"
    }

    for sender in ["ci", "admin"] { expect send(sender, "LABELS gpu") == "ERR unknown_command" }
    _ = send("twin", "RUNNER {runner_token} ann mac\nLABELS gpu")
    wait(2s)
    expect receive("twin") == "ERR name_taken"
    reconnect_staff()
    expect send("admin", "RUNNERS") == "OK 1\nann connected active idle linux"
  })
}

test "an empty list leaves a runner with no labels" {
  with_server(() => {
    join("ann", "linux")
    expect send("ci", "SUBMIT linux | make\nSUBMIT | sweep") == "OK 1\nOK 2"
    expect send("ann", "LABELS\nLABELS\nNEXT 0") == "OK\nOK\nJOB 2 |sweep"
    expect send("admin", "STUCK") == "OK 1\n1 linux"
  })
}

test "a runner is woken by a job for its new labels, and doesn't hold up one for its old" {
  with_server(() => {
    for name in ["ann", "bo"] { join(name, "linux") }
    expect send("ann", "LABELS gpu") == "OK"

    // The second time around, the server has seen each label set before.
    for id in [1, 3] {
      for name in ["ann", "bo"] { start_waiting(name) }
      submit(["linux"])
      expect receive("bo") == "JOB {id} linux|make"
      submit(["gpu"])
      expect receive("ann") == "JOB {id + 1} gpu|make"
      expect send("admin", "CANCEL {id}\nCANCEL {id + 1}") == "OK\nOK"
    }
  })
}

test "an offer that its runner can no longer run goes to a waiting runner, with no try used" {
  with_server(() => {
    submit(["gpu"])
    for name in ["ann", "bo"] { join(name, "gpu,linux") }
    expect send("ann", "NEXT") == "JOB 1 gpu|make"
    start_waiting("bo")
    expect send("ann", "LABELS gpu\nSTATUS 1") == "OK\nOK offered ann"
    expect write_bytes("ann", "LABELS linux\n", 10ms).bytes().utf8_lossy() == "OK\n"
    expect receive("bo") == "JOB 1 gpu|make"
    expect send("ann", "ACK 1\nTRIES 1") == "ERR not_yours\nOK 0 1 600"
  })
}

test "labels that are sent during a wait take effect after it, and its offer returns to its place" {
  with_server(() => {
    join("ann", "gpu")
    start_waiting("ann")
    expect send("ann", "LABELS linux") == ""
    submit(["gpu", "gpu"])
    expect receive("ann") == "JOB 1 gpu|make\nOK"
    if each(false, true) { restart(each(Stop.all)) }
    join("bo", "gpu")
    expect send("bo", "NEXT 0") == "JOB 1 gpu|make"
  })
}

test "the limit on label sets goes by a runner's new labels" {
  with_server(() => {
    submit_a_thousand_stuck_jobs()
    join("ann", "mac")
    expect send("ann", "LABELS gpu") == "OK"
    expect send("ci", "SUBMIT mac | make\nSUBMIT gpu | make") == "ERR full\nOK 1001"
  })
}

test "runners that swap labels just as jobs arrive each get the job for their new ones" {
  with_server(() => {
    join("ann", "linux")
    join("bo", "gpu")
    simulate(only: [], () => {
      _ = tasks.all(
        () => post("ann", "LABELS gpu\nNEXT\n"),
        () => post("bo", "LABELS linux\nNEXT\n"),
        () => submit(["linux", "gpu"]),
      )
      wait(500ms)
    })

    expect receive("ann") == "OK\nJOB 2 gpu|make"
    expect receive("bo") == "OK\nJOB 1 linux|make"
  })
}

test "a runner that changes its labels and reconnects at once has those of its sign-in" {
  with_server(() => {
    join("ann", "linux")
    simulate(only: [], () => {
      post("ann", "LABELS gpu\n")
      close("ann")
      join("ann", "mac")
    })

    wait(5s)
    expect send("admin", "RUNNERS") == "OK 1\nann connected active idle mac"
  })
}
