// How a line is read and taken apart.
import server/scenarios { send_sigterm, start, wait, write_bytes }
import ../fixtures { admin_token, pipeline_token, runner_token }
import ./steps { join, post, receive, reconnect_staff, send, start_job, submit, with_server }

with scenarios

// ## Size and time

test "a line may have 8,192 bytes, and a payload may have a tab" {
  with_server(() => {
    expect send("ci", "SUBMIT | a\tb".pad_end(8_192)) == "OK 1"
    expect send("ci", "SUBMIT | a\tb".pad_end(8_193)) == "ERR too_long"
    join("ann", "")
    expect send("ann", "NEXT") == "JOB 1 |a\tb"
  })
}

test "a line may end in CR LF, which doesn't count toward its size, and may come in pieces" {
  with_server(() => {
    line = "{"SUBMIT | make".pad_end(8_192)}\r\n"
    cut_at = each(0, 3, 8_192, 8_193)
    post("ci", line[..cut_at])
    wait(1s)
    expect send("ci", "{line[cut_at..]}STATUS 1\r") == "OK 1\nOK queued"

    // One that's too long is refused without waiting for its end.
    post("ci", "x".repeat(8_193))
    expect receive("ci") == "ERR too_long"
  })
}

test "a sign-in may have 8,192 bytes, end in CR LF and come in pieces too" {
  with_server(() => {
    line = "{"PIPELINE {pipeline_token}".pad_end(8_192)}\r\n"
    cut_at = each(0, 3, 8_192, 8_193)
    post("other", line[..cut_at])
    wait(1s)
    expect send("other", "{line[cut_at..]}SUBMIT | make") == "OK\nOK 1"

    // One that's too long is refused without waiting for its end, but a byte later than a request.
    post("stranger", "x".repeat(8_193))
    expect receive("stranger") == ""
    post("stranger", "x")
    expect receive("stranger") == "ERR too_long"
  })
}

test "a client that takes over 30 seconds to send a line is closed" {
  with_server(() => {
    client = each("ci", "stranger")
    for _ in 0..3 { expect not write_bytes(client, "S", 9s).is_closed() }
    expect write_bytes(client, "S", 9s).is_closed()
  })
}

// ## Malformed lines

test "a sign-in that looks like an HTTP request is closed with no reply" {
  with_server(() => {
    line = each("GET / HTTP/1.1", "RUNNER {runner_token} HTTP/1.1")
    reply = write_bytes("browser", "{line}\r\n", 1s)
    expect reply.bytes().is_empty() and reply.is_closed()
  })
}

test "a bad argument is refused, and the connection stays open" {
  with_server(() => {
    too_large = "SUBMIT | {"x".repeat(4_097)}"
    for request in ["SUBMIT linux", "SUBMIT linux |", "SUBMIT | a\rb", too_large, "STATUS -1"] {
      expect send("ci", request) == "ERR bad_argument"
    }

    expect send("ci", "SUBMIT linux,,x64 | make") == "ERR bad_labels"
    expect send("ci", "SUBMIT | {"x".repeat(4_096)}") == "OK 1"
  })
}

test "a line that isn't a command closes the connection, and the lines after it aren't run" {
  with_server(() => {
    expect send("ci", "HELLO\nSUBMIT | make") == "ERR unknown_command"
    reconnect_staff()
    expect send("ci", "SUBMIT | {"x".repeat(9_000)}\nSUBMIT | make") == "ERR too_long"
    expect send("admin", "STATUS 1") == "ERR no_such_job"
  })
}

test "spaces and zeros may pad a request, but a command in lower case or an empty line isn't one" {
  with_server(() => {
    expect send("ci", "SUBMIT linux | x") == "OK 1"
    expect send("ci", "  STATUS   001  ") == "OK queued"
    for request in ["STATUS", "STATUS 1 1", "STATUS +1"] {
      expect send("ci", request) == "ERR bad_argument"
    }

    expect send("ci", "STATUS 0") == "ERR no_such_job"
    expect send("other", "PIPELINE {pipeline_token}") == "OK"
    for (pipeline, line) in [("ci", "status 1\n"), ("other", "\n")] {
      reply = write_bytes(pipeline, line, 1s)
      expect reply.bytes().utf8_lossy() == "ERR unknown_command\n" and reply.is_closed()
    }
  })
}

test "a line with two things wrong is always refused for the same one" {
  with_server(() => {
    expect send("ci", "SUBMIT a,,b") == "ERR bad_argument"
    expect send("ci", "SUBMIT a,,b |") == "ERR bad_labels"
    expect send("ci", "SUBMIT_RETRY 0 5 a,,b | x") == "ERR bad_argument"
    expect send("ci", "SUBMIT a | x") == "OK 1"
    reply = write_bytes("stranger", "RUNNER wrong ann a,,b\n", 1s)
    expect reply.bytes().utf8_lossy() == "ERR bad_labels\n" and reply.is_closed()
  })
}

// ## Bytes that aren't UTF-8

// Sends a request with é as one byte, which isn't UTF-8. Returns the reply, and whether the
// connection was then closed.
fn send_latin_1(connection: Str, request: Str) -> (Text, Bool) {
  reply = write_bytes(connection, "{request}\n".bytes.replace("é", [0xe9]), 1s)
  (reply.bytes().utf8_lossy().trim_end(), reply.is_closed())
}

test "a byte that isn't UTF-8 is refused like any bad character, and the connection stays open" {
  with_server(() => {
    submit(["linux"])
    join("ann", "linux")
    start_job("ann", 1)
    expect send_latin_1("ann", "LABELS café") == ("ERR bad_labels", false)
    expect send("ann", "DONE 1 succeeded") == "OK"

    expect send_latin_1("ci", "SUBMIT café | x") == ("ERR bad_labels", false)
    for request in ["SUBMIT linux | café", "SUBMIT_RETRY 2 5 linux | café", "STATUS é"] {
      expect send_latin_1("ci", request) == ("ERR bad_argument", false)
    }

    expect send("ci", "SUBMIT linux | x") == "OK 2"
    expect send_latin_1("ci", "SUBMéT linux | x") == ("ERR unknown_command", true)
    expect send_latin_1("admin", "DRAIN café") == ("ERR bad_argument", false)
    expect send_latin_1("admin", "SUBMIT | café") == ("ERR unknown_command", true)
  })
}

test "a sign-in with a byte that isn't UTF-8 is refused for the part that has it, and is closed" {
  with_server(() => {
    (line, refusal) = each(
      ("RUNNER {runner_token} bo café", "bad_labels"),
      ("RUNNER {runner_token} zoé linux", "bad_argument"),
      ("ADMIN {admin_token}é", "bad_token"),
      ("SUBMIT | café", "unknown_command"),
    )
    expect send_latin_1("stranger", line) == ("ERR {refusal}", true)
  })
}

test "a byte that isn't UTF-8 doesn't pass for the replacement character in a token" {
  with_server(() => {
    send_sigterm()
    start(["ADMIN_TOKEN={admin_token}\u{fffd}"])
    expect send_latin_1("stranger", "ADMIN {admin_token}é") == ("ERR bad_token", true)
    expect send("friend", "ADMIN {admin_token}\u{fffd}") == "OK"
  })
}
