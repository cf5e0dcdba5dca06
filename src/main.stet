// dispatch --listen HOST:PORT [--data DIR]
//
// Hands build jobs to the runners whose labels match. README.md describes the protocol.

import cli
import net
import semaphore
import serving
import sockets { Sockets }
import system
import server/config
import server/listener
import server/state_machine
import ./access { Tokens }
import ./door { Arrivals, Door }
import ./engine { Engine, StuckTurn }
import ./graces { GraceTimers, Graces }
import ./lobby { Lobby, Room }
import ./roster { Attendance, Roster }
import ./talk
import ./upkeep

data Options is cli.Cli {
  listen: net.Address,  // where clients connect
  data: cli.File?,      // the folder that holds the queues (data by default)
}

fn serve(address: net.Address, tokens: Tokens) {
  claim before listener.serve_on { upkeep.record_departures called }

  // The last run's connections have all ended, so their offers go back in line before any new one
  // is made. If the disk is full, the background work tries again.
  _ = upkeep.record_departures()

  _serving = serving.begin()
  socket = net.listen(address.host, address.port)
  bound = Sockets.local_address(socket)?.endpoint() else panic("it listens on an IP address")
  Console.line("listening on {address.line_with_port(bound.port)}")
  listener.serve_on(
    socket,
    talk.options(),
    () => door.accept(socket),
    connection => talk.handle_connection(edit connection, tokens),
    talk.send_goodbye,
    background: upkeep.run,
  )
}

fn main() {
  system.private_file_modes()  // so that this machine's other users can't read the payloads
  options = cli.read<Options>("dispatch")
  folder: Path = options.data?.path() else "data"
  tokens = Tokens.from_env()
  config.reserve_port(options.listen.host, options.listen.port)
  with Engine = state_machine.new(),
      StuckTurn = semaphore.Semaphore.new(1),
      Roster = Attendance.new(),
      Lobby = Room.new(),
      GraceTimers = Graces.new(),
      Door = Arrivals.new(Clock.monotonic()) {
    engine.run(folder, () => serve(options.listen, tokens))
  }
}
