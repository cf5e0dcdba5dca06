// Rules that have to hold through any mix of faults.
import server/scenarios { close, move_clock, set_disk_fault, wait }
import ./steps {
  join, reconnect_staff, restart, retire, send, sign_in_runner, start_first_job, start_job, submit,
  with_server,
}

with scenarios

// ## Faults that the simulation picks

test "whatever fails, a confirmed job is kept" {
  with_server(() => {
    reply = simulate(() => send("ci", "SUBMIT | make"))
    reconnect_staff()
    if reply == "OK 1" { expect send("ci", "STATUS 1") == "OK queued" }
  })
}

test "whatever fails, a job is either its runner's or back in line, and the runner can tell which" {
  with_server(() => {
    submit(["linux"])
    join("ann", "linux")
    replies = simulate(() => send("ann", "NEXT\nACK 1"))
    close("ann")
    greeting = sign_in_runner("ann", "linux")
    join("bo", "linux")
    if greeting == "OK running 1" {
      expect send("bo", "NEXT 0") == "NONE"
    } else {
      expect greeting == "OK idle" and not replies.ends_with("OK")
      expect send("bo", "NEXT") == "JOB 1 linux|make"
    }
  })
}

test "whatever fails, a job whose end was confirmed stays ended, and any other is still running" {
  with_server(() => {
    submit(["linux"])
    join("ann", "linux")
    start_job("ann", 1)
    reply = simulate(() => send("ann", "DONE 1 failed"))
    reconnect_staff()
    status = send("ci", "STATUS 1")
    expect status == "OK failed" or (status == "OK running ann" and reply != "OK")
  })
}

test "whatever fails, a try is lost only once, and a loss that anyone was told of holds" {
  with_server(() => {
    start_first_job(tries: 2, grace: 1)
    status = simulate(() => {
      close("ann")
      wait(1500ms)
      send("ci", "STATUS 1")
    })

    reconnect_staff()
    if status != "OK queued" { wait(3s) }
    expect send("ci", "STATUS 1\nTRIES 1") == "OK queued\nOK 1 2 1"
  })
}

test "whatever fails, a confirmed cancel or drain holds" {
  with_server(() => {
    submit(["linux", "linux"])
    join("ann", "linux")
    (canceled, drained) = simulate(() => (send("admin", "CANCEL 1"), send("admin", "DRAIN ann")))
    close("ann")
    for name in ["ann", "bo"] { join(name, "linux") }
    if drained == "OK" { expect send("ann", "NEXT") == "ERR drained" }
    if canceled == "OK" { expect send("bo", "NEXT") == "JOB 2 linux|make" }
  })
}

test "whatever fails, a runner is either forgotten or still drained, and an OK means the first" {
  with_server(() => {
    retire("ann")
    reply = simulate(() => send("admin", "FORGET ann"))
    reconnect_staff()
    listed = send("admin", "RUNNERS")
    expect listed == "OK 0" or (listed == "OK 1\nann recent drained idle linux" and reply != "OK")
  })
}

test "whatever fails, confirmed labels hold, and their runner keeps its drain, job and tries" {
  with_server(() => {
    start_first_job(tries: 2, grace: 600)
    expect send("admin", "DRAIN ann") == "OK"
    reply = simulate(() => send("ann", "LABELS gpu"))
    close("ann")
    restart(:sigterm)
    listed = send("admin", "RUNNERS").trim_prefix("OK 1\nann recent drained running:1 ")
    expect listed == "gpu" or (listed == "linux" and reply != "OK")
    expect send("ci", "TRIES 1") == "OK 1 2 600"
  })
}

// ## Generated series of mishaps

type Mishap = ann_drops | disk_fills | disk_has_room | server_is_killed | clock_jumps

test "whatever goes wrong here, a runner that keeps coming back keeps its job until it stops" (
  mishaps: [Mishap; 6],
) {
  with_server(() => {
    start_first_job(tries: 1, grace: 3)
    var is_connected = true
    for mishap in mishaps {
      match mishap {
        :ann_drops | :server_is_killed => {
          if replace(edit is_connected, false) { close("ann") }
          if mishap is :server_is_killed { restart(:kill) }
        }
        :disk_fills => set_disk_fault(:full, optional: true)
        :disk_has_room => set_disk_fault(:ok)
        :clock_jumps => move_clock(1h)
      }

      wait(2s)
      if is_connected { continue }
      greeting = sign_in_runner("ann", "linux")
      expect greeting is "OK running 1" | "ERR full"
      if greeting == "ERR full" { close("ann") } else { is_connected = true }
    }

    set_disk_fault(:ok)
    expect send("ci", "STATUS 1") == "OK running ann"
    if is_connected { close("ann") }
    wait(5s)
    expect send("ci", "STATUS 1") == "OK lost"
  })
}

type Event = ann_comes_or_goes | bo_comes_or_goes | disk_fills | disk_has_room | server_is_killed

test "whatever happens, the runners listed as connected are those that are" (events: [Event; 5]) {
  with_server(() => {
    var connected = Set.of<Text>(["ann", "bo"])
    for name in connected { join(name, "linux") }
    for event in events {
      match event {
        :ann_comes_or_goes | :bo_comes_or_goes => {
          name = event.name.cut('_').0
          if not connected.swap_remove(name) and sign_in_runner(name, "linux") == "OK idle" {
            connected.add(name)
          } else {
            close(name)
          }
        }
        :disk_fills => set_disk_fault(:full)
        :disk_has_room => set_disk_fault(:ok)
        :server_is_killed => {
          restart(:kill)
          for name in connected { close(name) }
          connected.clear()
        }
      }

      wait(2s)
      listed = send("admin", "RUNNERS")
      for name in ["ann", "bo"] {
        expect listed.contains("{name} {if connected.has(name) { "connected" } else { "recent" }}")
      }
    }
  })
}
