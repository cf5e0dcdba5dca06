// What outlasts a restart, how the server shuts down, and what it makes of data from an older
// build.
import codec
import server/scenarios { checkpoint, close, kill, send_sigterm, start, wait, write_bytes }
import ../main
import ./steps {
  Stop, join, post, receive, reconnect_staff, restart, send, server_settings, sign_in_runner,
  sign_in_staff, start_first_job, start_job, start_waiting, submit, submit_batch, with_server,
}

with scenarios

// ## Restarts

test "the queues survive a restart" {
  with_server(() => {
    expect send("ci", "SUBMIT linux | make") == "OK 1"
    restart(each(Stop.all))
    expect send("ci", "STATUS 1") == "OK queued"
    expect send("ci", "SUBMIT linux | make") == "OK 2"
  })
}

test "a job that wasn't acknowledged is first in line after a restart" {
  with_server(() => {
    submit(["linux", "linux"])
    join("ann", "linux")
    expect send("ann", "NEXT") == "JOB 1 linux|make"
    restart(each(Stop.all))
    join("bo", "linux")
    expect send("bo", "NEXT") == "JOB 1 linux|make"
  })
}

test "running and ended jobs survive a restart" {
  with_server(() => {
    submit(["linux", "linux"])
    join("ann", "linux")
    start_job("ann", 1)
    expect send("ann", "DONE 1 failed") == "OK"
    start_job("ann", 2)
    restart(each(Stop.all))
    expect send("ci", "STATUS 1\nSTATUS 2") == "OK failed\nOK running ann"
    close("ann")
    expect sign_in_runner("ann", "linux") == "OK running 2"
    expect send("ann", "DONE 2 succeeded") == "OK"
  })
}

test "after a restart a grace starts again, and runs out with no request" {
  with_server(() => {
    start_first_job(tries: 2, grace: 3)
    close("ann")
    wait(1s)
    if each(true, false) { kill() } else { send_sigterm() }
    wait(1h)
    start([])
    started_at = checkpoint().at
    join("bo", "linux")
    expect write_bytes("bo", "NEXT 9\n", 9s).bytes().utf8_lossy() == "JOB 1 linux|make\n"
    expect 3_000 <= checkpoint().at - started_at <= 5_000
  })
}

// ## Shutting down

test "a shutdown doesn't wait for an idle client" {
  with_server(() => {
    expect send("ci", "SUBMIT | make") == "OK 1"
    since = checkpoint()
    send_sigterm()
    expect since.exit_codes() == [0]
    expect checkpoint().at - since.at < 1000
  })
}

test "a shutdown ends a runner's wait" {
  with_server(() => {
    join("ann", "linux")
    start_waiting("ann")
    since = checkpoint()
    send_sigterm()
    expect since.exit_codes() == [0]
    expect checkpoint().at - since.at < 2000  // A waiter checks for a shutdown once a second.
    expect receive("ann") == "NONE"
  })
}

test "a grace doesn't run out during a slow shutdown, when its runner can't sign in" {
  with_server(() => {
    start_first_job(tries: 1, grace: 1)
    submit_batch(List.filled_by(100, i => "{"x".repeat(60)}{i}"), first_id: 2)

    // The server waits for this client, which doesn't read its replies.
    post("admin", "STUCK\n".repeat(100))
    wait(100ms)
    close("ann")
    since = checkpoint()
    send_sigterm()
    expect checkpoint().at - since.at > 2_000
    start([])
    expect sign_in_runner("ann", "linux") == "OK running 1"
  })
}

// ## Upgrades

// What the last build without tries left after SIGTERM, in base64. Job 1 failed, 2 was canceled
// while it was queued, ann is running 3, and 4 and 5 are queued.
const snapshot_without_tries: List<Text> = [
  "CgoKCgoKCgoKCgoKCgoKCgoKCgoKCgoKCgoKCgoKCgoKCgoKCgoKCgoKCgoKCgoKMjc3MTk3OTAgIzIgMjcwCgoyNj",
  "M1NjU4Nzc0IDAgUsLRAwUCwWRag6pE2F1QqURtYWtlBYH2CWFFbGludXjBZFqDqkTYXVCpRG1ha2UEgfYJYUVsaW51",
  "eMIZYUNhbm6E+IlQqVfDuMfBMqODqkTYXVCpRG1ha2UDgfYJYUVsaW51eIH2CWFFbGludXjBwhweKYdm/XtkBgDCGW",
  "FCYm+E+IlQqVfDuMfAkgyB9glhRWxpbnV4wcIcHimHZv17ZAYAwgulAcAYL8ILpQLAdCUKCjIxODQyMTM0OTYgMSAK",
]

// Starts the server on that snapshot.
fn with_upgraded_server(scenario: fn()) {
  snapshot = codec.from_base64(snapshot_without_tries.join("")) else panic("bad base64")
  retired = "\n{"-".repeat(62)}\n"
  scenarios.run(
    main.main,
    settings: server_settings.map(setting => setting[..]),
    files: [("data/state_machine.0", retired.bytes), ("data/state_machine.1", snapshot[..])],
    () => {
      sign_in_staff()
      scenario()
    },
  )
}

test "a job that an older build saved has one try, which is used if it's running or has ended" {
  with_upgraded_server(() => {
    if each(false, true) { restart(:sigterm) }
    for i, status in ["failed", "canceled", "running ann", "queued", "queued"] {
      expect send("ci", "STATUS {i + 1}") == "OK {status}"
      expect send("ci", "TRIES {i + 1}")
        == if status == "queued" { "OK 0 1 600" } else { "OK 1 1 600" }
    }
  })
}

test "a job that an older build saved as running is lost ten minutes after the upgrade" {
  with_upgraded_server(() => {
    for (time, status) in [(599s, "running ann"), (2s, "lost")] {
      wait(time)
      reconnect_staff()
      expect send("ci", "STATUS 3") == "OK {status}"
    }
  })
}
