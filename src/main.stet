// dispatch --listen HOST:PORT [--data DIR]
//
// Hands build jobs to the runners whose labels match. README.md describes the protocol.

import cli
import net
import system
import tasks
import server/config
import server/listener
import server/state_machine
import ./access { Tokens }
import ./engine { Engine }
import ./lobby { Lobby, Room }
import ./talk
import ./upkeep

data Options is cli.Cli {
  listen: net.Address,  // where clients connect
  data: cli.File?,      // the folder that holds the queues (data by default)
}

fn serve(address: net.Address, tokens: Tokens) {
  claim before listener.serve { upkeep.record_departures called }

  // The last run's connections have all ended, so their offers go back in line before any new one
  // is made. If the disk is full, the background work tries again.
  _ = upkeep.record_departures()

  has_listened = listener.serve(
    address.host,
    address.port,
    talk.options,
    port => Console.line("listening on {address.line_with_port(port)}"),
    connection => talk.handle_connection(edit connection, tokens),
    talk.send_goodbye,
    background: upkeep.run,
  )
  if not has_listened { tasks.quit(1) }
}

fn main() {
  system.private_file_modes()  // so that this machine's other users can't read the payloads
  options = cli.read<Options>("dispatch")
  folder: Path = options.data?.path() else "data"
  tokens = Tokens.from_env()
  config.reserve_port(options.listen.host, options.listen.port)
  with Engine = state_machine.new(), Lobby = Room.new() {
    engine.run(folder, () => serve(options.listen, tokens))
  }
}
