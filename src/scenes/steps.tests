// A scene runs the real main on a simulated network, disk and clock. This folder has a file of them
// for each subject, and these are the steps that they share.
import server/scenarios {
  close, kill, power_loss, send_sigterm, start, wait, write_bytes, write_bytes_until,
}
import ../fixtures { admin_token, pipeline_token, port, runner_token }
import ../main

// ## The server

pub const server_settings: List<Text> = [
  "--listen",
  "127.0.0.1:{port}",
  "PIPELINE_TOKEN={pipeline_token}",
  "RUNNER_TOKEN={runner_token}",
  "ADMIN_TOKEN={admin_token}",
]

// Starts the server, and signs in a pipeline as "ci" and an administrator as "admin".
pub fn with_server(scenario: fn()) {
  scenarios.run(main.main, settings: server_settings.map(setting => setting[..]), () => {
    sign_in_staff()
    scenario()
  })
}

pub fn sign_in_staff() {
  expect send("ci", "PIPELINE {pipeline_token}") == "OK"
  expect send("admin", "ADMIN {admin_token}") == "OK"
}

pub fn reconnect_staff() {
  for connection in ["ci", "admin"] { close(connection) }
  sign_in_staff()
}

pub type Stop = sigterm | kill | power_loss

pub fn restart(stop: Stop) {
  match stop {
    :sigterm => send_sigterm()
    :kill => kill()
    :power_loss => power_loss()
  }

  start([])
  reconnect_staff()
}

// ## Connections

// Sends a request on the named connection, which stays open. Returns what arrives within a second.
pub fn send(connection: Str, request: Str) -> Text {
  write_bytes(connection, "{request}\n", 1s).bytes().utf8_lossy().trim_end()
}

// Sends this on the named connection, and doesn't wait for a reply.
pub fn post(connection: Str, text: Str) { _ = write_bytes(connection, text, 0s) }

// Returns what has arrived on a connection, or does within 10 ms. A runner that isn't woken looks
// again by itself after a second, and this is too short to hide that.
pub fn receive(connection: Str) -> Text {
  write_bytes(connection, "", 10ms).bytes().utf8_lossy().trim_end()
}

// Closes a connection, and gives the server time to save that.
pub fn disconnect(name: Str) {
  close(name)
  wait(10ms)
}

// ## Pipelines

// Submits a job for each list of labels.
pub fn submit(requirements: [Str]) {
  for labels in requirements {
    expect send("ci", "SUBMIT {labels} | make").starts_with("OK ")
  }
}

// Submits a job for each list of labels, without waiting for the replies in between.
pub fn submit_batch(requirements: [Text], first_id: Int) {
  requests = requirements.map(labels => "SUBMIT {labels} | make\n").join("")
  expected = List.filled_by(requirements.size, i => "OK {first_id + i}\n").join("")
  replies = write_bytes_until("ci", requests, 10s, reply => reply.bytes().size >= expected.size)
  expect replies.bytes().utf8_lossy() == expected
}

pub fn submit_a_thousand_stuck_jobs() {
  submit_batch(List.filled_by(1_000, i => "linux, run-{i + 1}"), first_id: 1)
}

// ## Runners

// Signs in a runner, on a connection that has its name, and returns the reply.
pub fn sign_in_runner(name: Str, labels: Str) -> Text {
  send(name, "RUNNER {runner_token} {name} {labels}")
}

pub fn join(name: Str, labels: Str) { expect sign_in_runner(name, labels) == "OK idle" }

// Has a runner ask for a job, when there's none for it.
pub fn start_waiting(name: Str) { expect write_bytes(name, "NEXT\n", 10ms).bytes().is_empty() }

// Has a runner take the next job, which has to be this one, and acknowledge it.
pub fn start_job(name: Str, id: Int) {
  expect send(name, "NEXT").starts_with("JOB {id} ")
  expect send(name, "ACK {id}") == "OK"
}

// Has ann start job 1, which gets these tries and seconds of grace.
pub fn start_first_job(tries: Int, grace: Int) {
  expect send("ci", "SUBMIT_RETRY {tries} {grace} linux | make") == "OK 1"
  join("ann", "linux")
  start_job("ann", 1)
}

// Expects ann's try at job 1 to last for this much longer, and to be lost within two seconds after.
pub fn expect_loss_after(grace: Duration, status: Str) {
  wait(grace - 100ms)
  expect send("ci", "STATUS 1") == "OK running ann"
  wait(1900ms)
  expect send("ci", "STATUS 1") == "OK {status}"
}

// Has a runner sign in, be drained and leave.
pub fn retire(name: Str) {
  join(name, "linux")
  expect send("admin", "DRAIN {name}") == "OK"
  disconnect(name)
}
