// Tokens, roles and runners' names.
import server/scenarios {
  checkpoint, close, count_writes_containing, send_sigterm, start, wait, write_bytes,
}
import ../fixtures { admin_token, pipeline_token, runner_token }
import ../main
import ./steps {
  join, receive, restart, send, server_settings, sign_in_runner, start_job, with_server,
}

with scenarios

// ## Tokens and roles

test "a client without its role's token is turned away" {
  with_server(() => {
    first_line = each(
      "PIPELINE",
      "PIPELINE guess",
      "PIPELINE {admin_token}",
      "PIPELINE {runner_token}",
      "ADMIN {pipeline_token}",
      "ADMIN {runner_token}",
      "RUNNER {pipeline_token} ann linux",
      "RUNNER {admin_token} ann linux",
    )
    expect send("stranger", "{first_line}\nSTATUS 1") == "ERR bad_token"
  })
}

test "a client has to sign in first, and only has its role's commands" {
  with_server(() => {
    expect send("stranger", "SUBMIT | make") == "ERR unknown_command"
    expect send("admin", "SUBMIT | make") == "ERR unknown_command"
    expect send("ci", "STATUS 1") == "ERR no_such_job"

    join("ann", "linux")
    request = each("STUCK", "CANCEL 1", "DRAIN ann", "RESUME ann", "RUNNERS", "FORGET ann")
    expect send(each("ci", "ann"), request) == "ERR unknown_command"
  })
}

test "a wrong token gets the same reply however close it is" {
  with_server(() => {
    guess = each(
      "x",
      "x".repeat(admin_token.size),
      admin_token[..admin_token.size - 1],
      "{admin_token[..admin_token.size - 1]}x",
      "{admin_token}x",
      admin_token.upper_ascii(),
    )
    reply = write_bytes("stranger", "ADMIN {guess}\n", 1s)
    expect reply.bytes().utf8_lossy() == "ERR bad_token\n" and reply.is_closed()
  })
}

test "no token is logged, printed or saved, even when it's sent in the wrong place" {
  with_server(() => {
    since = checkpoint()
    expect send("a", "PIPELINE {admin_token}") == "ERR bad_token"
    expect send("b", "RUNNER {runner_token}") == "ERR bad_argument"
    expect send("c", "{pipeline_token} PIPELINE") == "ERR unknown_command"
    expect send("ci", "SUBMIT linux | make the-payload") == "OK 1"
    join("ann", "linux")
    start_job("ann", 1)
    restart(:sigterm)

    expect count_writes_containing("the-payload") > 0  // So this does see what's saved.
    expect since.places_reached("the-payload").is_empty()
    for token in [pipeline_token, runner_token, admin_token] {
      expect since.places_reached(token).is_empty() and not since.output().contains(token)
      expect count_writes_containing(token) == 0
    }
  })
}

// ## Tokens that the server starts with

test "the server doesn't start if a token is missing or has a tab, and it names the variable" {
  variable = each("PIPELINE_TOKEN", "RUNNER_TOKEN", "ADMIN_TOKEN")
  var settings = server_settings.filter(setting => not setting.starts_with(variable))
  if each(false, true) { settings.push("{variable}=0123456789\tabcdef") }
  scenarios.run(main.main, autostart: false, () => {
    since = checkpoint()
    start(settings)
    expect since.exit_codes() == [2] and since.was_logged(variable)
  })
}

test "the server doesn't start if two roles share a token" {
  with_server(() => {
    send_sigterm()
    since = checkpoint()
    start([
      each(
        "ADMIN_TOKEN={pipeline_token}",
        "ADMIN_TOKEN={runner_token}",
        "RUNNER_TOKEN={pipeline_token}",
      ),
    ])
    expect since.exit_codes() == [2]
  })
}

test "the server doesn't start if the runners' token has a space, which would end it at sign-in" {
  with_server(() => {
    send_sigterm()
    since = checkpoint()
    start(["RUNNER_TOKEN=correct horse battery staple"])
    expect since.exit_codes() == [2]
  })
}

test "if the server starts with a token, its role can sign in with it" {
  with_server(() => {
    role = each("PIPELINE", "RUNNER", "ADMIN")
    token = each(
      "0123456789 abcdef",
      "0123456789\tabcdef",
      "\t0123456789abcdef",
      "0123456789abcdef\t",
      "/0123,456|789+abcdef==",
      "größe-0123456789abcdef",
      "x".repeat(4_096),
      "x".repeat(6_000),
      "x".repeat(9_000),
    )
    send_sigterm()
    since = checkpoint()
    start(["{role}_TOKEN={token}"])
    if since.exit_codes() == [2] {
      expect token.size > 4_096 or token.has('\t') or (role == "RUNNER" and token.has(' '))
      return
    }

    longest_labels = List.filled_by(32, i => i.zero_pad(64)).join(",")
    description = if role == "RUNNER" { "{"n".repeat(128)} {longest_labels}" } else { "" }
    expect send("client", "{role} {token} {description}").starts_with("OK")
  })
}

// ## Names

test "a runner with a bad name or bad labels is turned away" {
  with_server(() => {
    name = each("", "jörg", "n".repeat(129))
    expect send("stranger", "RUNNER {runner_token} {name}") == "ERR bad_argument"
    expect sign_in_runner("ann", "linux,,x64") == "ERR bad_labels"
    expect send("admin", "DRAIN ann") == "ERR no_such_runner"
  })
}

test "a name can't be used by two connections, but is free once its connection ends" {
  with_server(() => {
    join("ann", "linux")
    _ = send("twin", "RUNNER {runner_token} ann linux")
    wait(2s)
    expect receive("twin") == "ERR name_taken"
    close("ann")
    join("ann", "mac")
  })
}

test "a runner gets its name if its old connection ends within two seconds" {
  with_server(() => {
    join("ann", "linux")
    expect send("twin", "RUNNER {runner_token} ann linux") == ""
    wait(900ms)
    close("ann")
    wait(50ms)
    expect receive("twin") == "OK idle"
  })
}
