// Runs the real main against scripted runners, which take jobs, drop their connections at awkward
// moments, and reconnect. At every step, ledger.tests checks the rules from their side.
import fake_net
import sim
import system { FakeDisk, FakeEnv }
import test_peers { Action, Client, PeerEvent, Step, with_peers }
import ./ledger { Facts, Ledger, payload_of, requirements, runner_labels }
import ./main

const port = 8090
const pipeline_token = "pipeline-0123456789"
const runner_token = "runner-0123456789ab"

fn environment() -> FakeEnv {
  var env = FakeEnv.new()
  env.arguments = ["--listen", "127.0.0.1:{port}"]
  env.trusts_arguments = true
  env.vars["PIPELINE_TOKEN"] = pipeline_token
  env.vars["RUNNER_TOKEN"] = runner_token
  env.vars["ADMIN_TOKEN"] = "admin-0123456789abc"
  env
}

with fake_net,
  Env = environment(),
  Fs, Disk, FileInfo, FileControl = FakeDisk.new(),
  Ledger = Facts.new()

// What a runner does with an offer.
type Conduct = finish | close_before_ack | reset_before_ack | close_just_after_ack

type Fleet {
  script: Deque<Conduct>,  // For each offer in turn, whoever gets it. After that, runners finish.
  dials: Map<Text, Int> = Map(),
}

// A peer's dial would cut off what it's still sending, so each connection is a peer of its own.
fn Fleet.peer_of(self, client: Str) -> Text { "{client}/{@dials[client]}" }

fn Fleet.act(self, client: Str, action: Action, after_ms: Int = 0) -> List<Step> {
  [Step { after_ms, action, peer: @peer_of(client) }]
}

fn Fleet.send(self, client: Str, request: Str, after_ms: Int = 0) -> List<Step> {
  Ledger.send(client, request)
  @act(client, :send(concat([request, "\n"])), after_ms)
}

fn Fleet.connect(edit self, client: Str, after_ms: Int) -> List<Step> {
  Ledger.hang_up(client)
  @dials.increment(client)
  sign_in = match client {
    "pipeline" => "PIPELINE {pipeline_token}"
    else => "RUNNER {runner_token} {client} {runner_labels[client]}"
  }

  @act(client, :dial(port), after_ms) + @send(client, sign_in)
}

fn Fleet.drop_and_reconnect(edit self, runner: Str, drop: Action) -> List<Step> {
  @act(runner, drop) + @connect(runner, Sim.below(3))
}

fn Fleet.submit(self, id: Int) -> List<Step> {
  labels = requirements.get(id - 1) else return []
  @send("pipeline", "SUBMIT {labels} | {payload_of(id)}", after_ms: 10)
}

fn Fleet.take_offer(edit self, runner: Str, id: Str) -> List<Step> {
  match @script.pop_front() else Conduct.finish {
    :finish => @send(runner, "ACK {id}")
    :close_before_ack => @drop_and_reconnect(runner, :close)
    :reset_before_ack => @drop_and_reconnect(runner, :reset)
    :close_just_after_ack => @send(runner, "ACK {id}") + @drop_and_reconnect(runner, :close)
  }
}

fn Fleet.hear_line(edit self, client: Str, reply: Str) -> List<Step> {
  request = Ledger.hear(client, reply)
  match (request.cut(' ').0, reply.words().list()[..]) {
    ("PIPELINE", _) => @submit(1)
    ("SUBMIT", [_, id]) => @submit((id.to_int() else panic("bad id")) + 1)
    ("RUNNER", ["OK", "idle"]) => @send(client, "NEXT")
    ("NEXT", ["JOB", id, ..]) => @take_offer(client, id)

    // The runner works for a while, and reports the end when its timer goes off.
    ("RUNNER", _) | ("ACK", _) => @act(client, :wake, after_ms: 20 + Sim.below(50))
    else => []
  }
}

fn Fleet.hear(edit self, event: PeerEvent, edit received: List<u8>) -> List<Step> {
  client = event.peer.cut('/').0
  if event.peer != @peer_of(client) { return [] }  // The client has dropped that connection.
  if event.kind is :timer {
    id = Ledger.job_of(client) else panic("{client} has no job")
    return @send(client, "DONE {id} succeeded") + @send(client, "NEXT")
  }

  var steps = List<Step>()
  while test_peers.read_line(edit received) is some(line) {
    steps.append(@hear_line(client, line.utf8_lossy()))
  }

  steps
}

fn Fleet.run_server(edit self) {
  var clients = List<Client>()
  for name in runner_labels.keys() + ["pipeline"] {
    clients.push(Client { name, steps: @connect(name, 1_000) })
  }

  outcome =
    with_peers(10s, [], clients, (event, received) => @hear(event, edit received), main.main)
  expect outcome.unfinished_steps.is_empty()
}

fn run_fleet(conduct: [Conduct]) {
  var fleet = Fleet { script: Deque.of(conduct) }
  always(() => Ledger.broken_rule() is none, () => fleet.run_server())
  expect Ledger.finished_ids() == [1, 2, 3, 4, 5, 6]
}

test "however runners drop, the rules hold, and each job is finished once" (conduct: [Conduct; 8]) {
  run_fleet(conduct)
}

test "whatever the order of the server's tasks, the rules hold" {
  simulate(only: [], () => {
    run_fleet([
      :close_before_ack,
      :finish,
      :reset_before_ack,
      :close_just_after_ack,
      :close_before_ack,
    ])
  })
}
