// Only a public address is throttled, and a scene's clients don't have one. So this runs the real
// main against scripted peers.
import fake_net
import system { FakeDisk }
import test_peers { Client, Step, with_peers }
import server/fakes { FakeSignal }
import ./fixtures { admin_token, environment, port }
import ./main

with fake_net,
  Env = environment(),
  Fs, Disk, FileInfo, FileControl = FakeDisk.new(),
  Signal = FakeSignal { at_ms: 10_000 }

fn visitor(name: Str, address: Str, token: Str, at_ms: Int) -> Client {
  steps: List<Step> = [
    Step { after_ms: at_ms, action: :set_source(address), peer: name },
    Step { after_ms: 0, action: :dial(port), peer: name },
    Step { after_ms: 0, action: :send(concat(["ADMIN ", token, "\n"])), peer: name },
  ]

  Client { name, steps }
}

test "an address that keeps guessing is held off for a while, but not if it has the right token" {
  guessers = List.filled_by(31, i => visitor("guess-{i}", "8.8.8.8", "guess", 1_000 + 10 * i))
  others = [
    visitor("admin", "8.8.8.8", admin_token, 1_500),
    visitor("elsewhere", "9.9.9.9", "guess", 1_500),
    visitor("later", "8.8.8.8", "guess", 4_000),
  ]

  var replies = Map<Text, Text>()
  _ = with_peers(30s, [], guessers + others, (event, received) => {
    line = test_peers.read_line(edit received) else return []
    replies[event.peer] = line.utf8_lossy()
    [Step { after_ms: 0, action: :close, peer: event.peer }]
  }, main.main)

  expect replies["guess-29"] == "ERR bad_token" and replies["guess-30"] == "ERR try_later"
  expect replies["admin"] == "OK"
  expect replies["elsewhere"] == "ERR bad_token" and replies["later"] == "ERR bad_token"
}
