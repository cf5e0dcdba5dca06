// Handles one connection: it reads each line, parses it, and sends the reply.
import error
import net
import server/listener
import ./access { Role, Tokens }
import ./door { Door }
import ./engine { Answer }
import ./lobby
import ./memory
import ./protocol { Request, SignIn }
import ./reading { take_line, wait_for_line }
import ./refusal { Refusal }
import ./roster
import ./seat { Seat, take_seat }
import ./waiting

// A sign-in that's one byte too long isn't refused until another byte follows.
const sign_in_slack = 1

pub fn options() -> listener.Options {
  listener.Options {
    ..memory.places(),
    request_read_timeout: 30s,
    shutdown_timeout: 4s,

    // A caller may be a runner whose grace is running, so none is kept in line while others sign
    // in, or turned away for having waited.
    queues_new_callers: false,
    accept_queue_timeout: forever,
  }
}

pub fn handle_connection(edit connection: listener.Connection, tokens: Tokens) {
  run_session(edit connection, tokens) catch e {
    match e {
      listener.EndReason(reason) => fail reason
      Refusal(refusal) => connection.send(protocol.format_refusal(refusal))
      error.Error(failure) => {
        Log.line("can't answer a request: {failure}")
        connection.send("ERR down\n")
      }
    }
  }
}

// Any failure that leaves this function ends the connection.
fn run_session(edit connection: listener.Connection, tokens: Tokens) {
  // Nobody is served until their token has been accepted for the role that they're served in.
  claim before serve_requests(_, role) { Tokens.verify(role: role) returned _ }
  claim before engine.execute(_) { Tokens.verify returned _ }

  // The farm is given the labels that a runner signed in with, and the present time.
  claim before engine.execute(command) {
    if command is :sign_in(_, labels, now, _) {
      (last protocol.parse_sign_in returned sent and sent.labels == labels)
        and (last Clock.now returned time and time == now)
    }
  }

  // The farm is given the whole quota of runners for the process's memory limit.
  claim before engine.execute(command) {
    if command is :sign_in(_, _, _, quota) {
      last memory.limit returned limit and quota == memory.promised_quota(limit)
    }
  }

  (role, _seat) = admit(edit connection, tokens)
  serve_requests(edit connection, role)
}

// Answers the first line, and keeps nothing else of it. A runner has its seat until that's dropped.
fn admit(edit connection: listener.Connection, tokens: Tokens) -> (Role, Seat?) {
  sign_in = read_sign_in(edit connection)
  tokens.verify(connection, sign_in.role, sign_in.token)
  :runner(name) = sign_in.role else {
    send_answer(edit connection, :done)
    return (sign_in.role, none)
  }

  seat = take_seat(name, sign_in.labels) else fail Refusal.name_taken
  quota = memory.runner_quota(memory.limit())
  greeting = engine.execute(:sign_in(seat.name, sign_in.labels, Clock.now(), quota))
  send_answer(edit connection, greeting)
  (sign_in.role, seat)
}

fn serve_requests(edit connection: listener.Connection, role: Role) {
  // Each line is parsed for the role that signed in, and the farm is only asked for what it meant.
  claim before protocol.parse_request(asker, _, _) { asker == role }
  claim before engine.execute(command) {
    last protocol.parse_request returned request
      and (request == :execute(command)
        or (request is :next_job(name, _) and command == :offer(name)))
  }

  claim before engine.look_up(query) {
    last protocol.parse_request returned request and request == :look_up(query)
  }

  loop {
    answer = respond(edit connection, role) catch Refusal(refusal) {
      // The client may be speaking another protocol, so its later lines mustn't run as commands.
      if refusal is :unknown_command { fail refusal }
      connection.send(protocol.format_refusal(refusal))
      continue
    }

    send_answer(edit connection, answer)
  }
}

fn send_answer(edit connection: listener.Connection, answer: Answer) {
  protocol.write_answer(answer, roster.corrected, line => connection.send(line))
}

fn read_sign_in(edit connection: listener.Connection) -> SignIn {
  connection.mark_idle()
  size = wait_for_line(edit connection, sign_in_slack) catch :idle {
    // If the server was held up, the wait can run out though the line arrived in time.
    if Net.peek(connection.socket) is not :has_input { fail listener.EndReason.idle }
    wait_for_line(edit connection, sign_in_slack)
  }

  Door.remove(connection.socket)
  take_line(edit connection, size, protocol.parse_sign_in)
}

fn read_request(edit connection: listener.Connection, role: Role) -> Request {
  connection.mark_idle()  // A shutdown doesn't wait for a connection that is between requests.
  size = wait_for_line(edit connection)
  take_line(edit connection, size, line => protocol.parse_request(role, line, Clock.now()))
}

fn respond(edit connection: listener.Connection, role: Role) -> Answer {
  match read_request(edit connection, role) {
    :execute(command) => {
      answer = engine.execute(command)
      lobby.note_command(command)
      answer
    }
    :look_up(query) => engine.look_up(query)
    :next_job(name, timeout) => waiting.next_job(edit connection, name, timeout)
  }
}

// The listener calls this whenever a connection ends, unless handle_connection returned normally.
pub fn send_goodbye(socket: net.Conn, reason: listener.EndReason) {
  match reason {
    :full => _ = Net.write(socket, protocol.format_refusal(:full))
    :too_long => _ = Net.write(socket, "ERR too_long\n")
    :draining | :idle | :stopped(_) | :closed | :aborted => {}
  }
}
