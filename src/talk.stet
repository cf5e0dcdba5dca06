// Handles one connection: it reads each line, parses it, and sends the reply.
import error
import net
import tasks
import server/listener
import ./engine { Answer }
import ./protocol
import ./refusal { Refusal }

const max_line_size = 8_192

pub const options: listener.Options = listener.Options {
  files_per_connection: 0,
  memory_per_connection: 64 << 10,
  request_read_timeout: 30s,
  shutdown_timeout: 4s,
}

pub fn handle_connection(edit connection: listener.Connection) {
  loop {
    connection.mark_idle()  // A shutdown doesn't wait for a connection that is between requests.
    line = connection.read_line(max_line_size)
    reply = protocol.format_answer(respond(line)) catch e {
      match e {
        // The client may be speaking another protocol, so its later lines mustn't run as commands.
        Refusal(:unknown_command) =>
          return connection.send(protocol.format_refusal(:unknown_command))
        Refusal(refusal) => protocol.format_refusal(refusal)
        error.Error { status: 507, .. } => protocol.format_refusal(:full)
        error.Error(failure) => {
          Log.line("can't answer a request: {failure}")
          return connection.send("ERR down\n")
        }
      }
    }

    connection.send(reply)
  }
}

fn respond(line: [u8]) -> Answer {
  match protocol.parse_request(line) {
    :execute(command) => engine.execute(command)
    :look_up(query) => engine.look_up(query)
  }
}

// The listener calls this whenever a connection ends, unless handle_connection returned normally.
pub fn send_goodbye(socket: net.Conn, reason: listener.EndReason) {
  match reason {
    :full => _ = Net.write(socket, protocol.format_refusal(:full))
    :too_long => _ = Net.write(socket, "ERR too_long\n")
    :draining | :idle | :stopped(_) | :closed | :aborted => {}
  }
}
