// Listing the runners that the server knows, and forgetting them.
import tasks
import server/scenarios { close, move_clock, wait, write_bytes }
import ./steps {
  Stop, disconnect, join, restart, retire, send, sign_in_runner, start_job, submit, with_server,
}

with scenarios

// bo is drained and running job 1, ann has been offered job 2, and Zed left five seconds ago.
fn set_up_three_runners() {
  submit(["linux", "linux"])
  join("bo", "Linux, GPU")
  start_job("bo", 1)
  expect send("admin", "DRAIN bo") == "OK"
  join("ann", "linux")
  expect send("ann", "NEXT") == "JOB 2 linux|make"
  join("Zed", "mac")
  close("Zed")
  wait(5s)
}

test "runners are listed in byte order of name, with what each is doing" {
  with_server(() => {
    expect send("admin", "RUNNERS") == "OK 0"
    set_up_three_runners()
    ann = "ann connected active offered:2 linux"
    bo = "bo connected drained running:1 gpu,linux"
    expect send("admin", "RUNNERS") == "OK 3\nZed recent active idle mac\n{ann}\n{bo}"
    expect send("admin", "RUNNERS b") == "OK 1\n{bo}"
    expect send("admin", "RUNNERS bo") == "OK 0"

    move_clock(11m)
    expect send("admin", "RUNNERS") == "OK 3\nZed gone active idle mac\n{ann}\n{bo}"
  })
}

test "a runner with no labels still has five fields in the list" {
  with_server(() => {
    join("ann", "")
    reply = write_bytes("admin", "RUNNERS\n", 1s)
    expect reply.bytes().utf8_lossy() == "OK 1\nann connected active idle \n"
  })
}

test "an administrator's request with a malformed name is refused" {
  with_server(() => {
    name = each("ann bo", "jörg", "n".repeat(129))
    expect send("admin", "RUNNERS {name}") == "ERR bad_argument"
    expect send("admin", "FORGET {name}") == "ERR bad_argument"
  })
}

test "a runner that has been forgotten no longer keeps a job from being stuck" {
  with_server(() => {
    set_up_three_runners()
    expect send("ci", "SUBMIT mac | make") == "OK 3"
    expect send("admin", "STUCK") == "OK 0"
    expect send("admin", "FORGET Zed") == "OK"
    expect send("admin", "STUCK") == "OK 1\n3 mac"
    expect send("admin", "FORGET Zed") == "ERR no_such_runner"
    expect send("admin", "FORGET") == "ERR bad_argument"
  })
}

test "a runner can be forgotten once it has left and holds no job, and comes back as a new one" {
  with_server(() => {
    set_up_three_runners()
    submit(["mac"])
    expect send("admin", "FORGET Zed") == "OK"
    expect send("admin", "FORGET ann") == "ERR busy"
    disconnect("bo")
    expect send("admin", "FORGET bo\nSTATUS 1") == "ERR busy\nOK running bo"
    expect send("admin", "CANCEL 1\nFORGET bo") == "OK\nOK"

    restart(each(Stop.all))
    expect send("admin", "RUNNERS") == "OK 1\nann recent active idle linux"
    join("bo", "linux")
    expect send("bo", "NEXT 0") == "JOB 2 linux|make"
  })
}

test "a runner that signs in just as it's forgotten is either new, or still known and drained" {
  with_server(() => {
    submit(["linux"])
    retire("ann")
    (forgotten, greeting) = simulate(only: [], () => {
      tasks.all(() => send("admin", "FORGET ann"), () => sign_in_runner("ann", "linux"))
    })

    expect greeting == "OK idle"
    expect (forgotten, send("ann", "NEXT 0")) is ("OK", "JOB 1 linux|make")
      | ("ERR busy", "ERR drained")
  })
}
