// A disk that's full or failing.
import runtime
import server/scenarios { close, set_disk_fault, wait, write_bytes }
import ./steps {
  disconnect, expect_loss_after, join, receive, restart, send, sign_in_runner, start_first_job,
  start_waiting, submit, with_server,
}

with scenarios

// ## Requests

test "a job that can't be saved is refused" {
  with_server(() => {
    set_disk_fault(:full)
    expect send("ci", "SUBMIT | make") == "ERR full"
    expect send("ci", "STATUS 1") == "ERR no_such_job"
  })
}

test "on a failing disk nothing is confirmed, and the job is still in line afterward" {
  with_server(() => {
    submit(["linux"])
    join("ann", "linux")
    set_disk_fault(:error)
    reply = write_bytes("ann", "NEXT\n", 1m)
    expect reply.bytes().utf8_lossy() == "ERR down\n" and reply.is_closed()

    set_disk_fault(:ok)
    restart(:kill)
    join("bo", "linux")
    expect send("bo", "NEXT") == "JOB 1 linux|make"
  })
}

test "labels can be changed when memory is short, but not while the disk is full" {
  with_server(() => {
    join("ann", "linux")
    runtime.simulate_memory_shortage(true)
    expect send("ann", "LABELS gpu") == "OK"
    runtime.simulate_memory_shortage(false)

    set_disk_fault(:full)
    expect send("ann", "LABELS mac") == "ERR full"
    expect send("admin", "RUNNERS") == "OK 1\nann connected active idle gpu"
    set_disk_fault(:ok)
    wait(5s)
    start_waiting("ann")
    submit(["gpu"])
    expect receive("ann") == "JOB 1 gpu|make"
  })
}

// ## Runners that leave

test "a job whose runner left while the disk was full returns once there's room" {
  with_server(() => {
    submit(["linux"])
    join("ann", "linux")
    expect send("ann", "NEXT") == "JOB 1 linux|make"
    set_disk_fault(:full)
    close("ann")
    wait(10s)
    expect send("ci", "STATUS 1") == "OK offered ann"
    set_disk_fault(:ok)
    wait(5s)
    expect send("ci", "STATUS 1") == "OK queued"
  })
}

test "a runner that left while the disk was full isn't listed as connected" {
  with_server(() => {
    submit(["linux"])
    for name in ["ann", "bo"] { join(name, "linux") }
    expect send("ann", "NEXT") == "JOB 1 linux|make"
    set_disk_fault(:full)
    close("ann")
    wait(10s)
    ann = "ann recent active offered:1 linux"
    expect send("admin", "RUNNERS") == "OK 2\n{ann}\nbo connected active idle linux"

    restart(:kill)
    expect send("admin", "RUNNERS") == "OK 2\n{ann}\nbo recent active idle linux"
    expect send("admin", "FORGET bo") == "ERR full"
    set_disk_fault(:ok)
    wait(5s)
    expect send("admin", "FORGET bo\nRUNNERS") == "OK\nOK 1\nann recent active idle linux"
  })
}

// ## Graces

test "if a full disk keeps a loss from being saved, the grace starts again once there's room" {
  with_server(() => {
    start_first_job(tries: 2, grace: 5)
    is_departure_saved = each(true, false)
    if is_departure_saved { disconnect("ann") }
    set_disk_fault(:full)
    if not is_departure_saved { disconnect("ann") }
    if each(false, true) { restart(:kill) }

    wait(each(6s, 9s, 13s))
    expect send("ci", "STATUS 1") == "OK running ann"
    if each(false, true) { expect sign_in_runner("ann", "linux") == "ERR full" }
    wait(3s)
    set_disk_fault(:ok)
    expect_loss_after(5s, "queued")
  })
}

test "a runner whose loss couldn't be saved keeps its job if it's back in its new grace" {
  with_server(() => {
    start_first_job(tries: 1, grace: 3)
    disconnect("ann")
    set_disk_fault(:full)
    wait(10s)
    expect send("admin", "ABANDON 1") == "ERR full"
    set_disk_fault(:ok)
    wait(2900ms)
    expect sign_in_runner("ann", "linux") == "OK running 1"
    wait(10s)
    close("ann")
    expect_loss_after(3s, "lost")
  })
}

test "a disk that's only full for a part of a grace doesn't lengthen it" {
  with_server(() => {
    start_first_job(tries: 1, grace: 10)
    set_disk_fault(:full)
    close("ann")
    wait(6s)
    set_disk_fault(:ok)
    expect_loss_after(4s, "lost")
  })
}

test "a runner that's back in time, and is turned away by a full disk, gets a new grace" {
  with_server(() => {
    start_first_job(tries: 1, grace: 10)
    disconnect("ann")
    set_disk_fault(:full)
    wait(6s)
    expect sign_in_runner("ann", "linux") == "ERR full"
    set_disk_fault(:ok)
    expect_loss_after(10s, "lost")
  })
}
