// Runs the real main against scripted runners, which take jobs, drop their connections at awkward
// moments, and reconnect, while an administrator cancels their jobs and drains them. At every step,
// ledger.tests checks the rules from their side.
import fake_net
import sim
import system { FakeDisk, FakeEnv }
import test_peers { Action, Client, PeerEvent, Step, with_peers }
import ./ledger { Facts, Ledger, number, payload_of, requirements, runner_labels }
import ./main

const port = 8090
const pipeline_token = "pipeline-0123456789"
const runner_token = "runner-0123456789ab"
const admin_token = "admin-0123456789abc"

fn environment() -> FakeEnv {
  var env = FakeEnv.new()
  env.arguments = ["--listen", "127.0.0.1:{port}"]
  env.trusts_arguments = true
  env.vars["PIPELINE_TOKEN"] = pipeline_token
  env.vars["RUNNER_TOKEN"] = runner_token
  env.vars["ADMIN_TOKEN"] = admin_token
  env
}

with fake_net,
  Env = environment(),
  Fs, Disk, FileInfo, FileControl = FakeDisk.new(),
  Ledger = Facts.new()

// What happens once a runner has an offer. Unless it drops its connection, it goes on with the job.
type Conduct =
  | finish
  | close_before_ack
  | reset_before_ack
  | close_just_after_ack
  | cancel_during_ack
  | cancel_during_close
  | cancel_during_work
  | cancel_the_newest_job
  | drain_the_runner
  | drain_everyone

type Fleet {
  script: Deque<Conduct>,  // For each offer in turn, whoever gets it. After that, runners finish.
  dials: Map<Text, Int> = Map(),
  submitted: Int = 0,  // The last id that the pipeline was given.
  cancel_after_ack: Set<Int> = Set(),
}

// A peer's dial would cut off what it's still sending, so each connection is a peer of its own.
fn Fleet.peer_of(self, client: Str) -> Text { "{client}/{@dials[client]}" }

fn Fleet.act(self, client: Str, action: Action, after_ms: Int = 0) -> List<Step> {
  [Step { after_ms, action, peer: @peer_of(client) }]
}

fn Fleet.send(self, client: Str, request: Str, after_ms: Int = 0) -> List<Step> {
  Ledger.send(client, request)
  @act(client, :send(concat([request, "\n"])), after_ms)
}

fn Fleet.connect(edit self, client: Str, after_ms: Int) -> List<Step> {
  Ledger.hang_up(client)
  @dials.increment(client)
  sign_in = match client {
    "pipeline" => "PIPELINE {pipeline_token}"
    "admin" => "ADMIN {admin_token}"
    else => "RUNNER {runner_token} {client} {runner_labels[client]}"
  }

  @act(client, :dial(port), after_ms) + @send(client, sign_in)
}

fn Fleet.drop_and_reconnect(edit self, runner: Str, drop: Action) -> List<Step> {
  @act(runner, drop) + @connect(runner, Sim.below(3))
}

fn Fleet.submit_next(self) -> List<Step> {
  id = @submitted + 1
  labels = requirements.get(id - 1) else return []
  @send("pipeline", "SUBMIT {labels} | {payload_of(id)}", after_ms: 10)
}

fn Fleet.take_offer(edit self, runner: Str, id: Int) -> List<Step> {
  match @script.pop_front() else Conduct.finish {
    :finish => @send(runner, "ACK {id}")
    :close_before_ack => @drop_and_reconnect(runner, :close)
    :reset_before_ack => @drop_and_reconnect(runner, :reset)
    :close_just_after_ack => @send(runner, "ACK {id}") + @drop_and_reconnect(runner, :close)
    :cancel_during_ack => @send("admin", "CANCEL {id}") + @send(runner, "ACK {id}", Sim.below(2))
    :cancel_during_close => @send("admin", "CANCEL {id}") + @drop_and_reconnect(runner, :close)
    :cancel_during_work => {
      @cancel_after_ack.add(id)
      @send(runner, "ACK {id}")
    }
    :cancel_the_newest_job => {
      @send("admin", "CANCEL {max(id, @submitted)}") + @send(runner, "ACK {id}")
    }
    :drain_the_runner => @send("admin", "DRAIN {runner}") + @send(runner, "ACK {id}")
    :drain_everyone => {
      drains = runner_labels.keys().flat_map(name => @send("admin", "DRAIN {name}"))
      drains + @drop_and_reconnect(runner, :close)
    }
  }
}

// The runner works for a while, and reports the end when its timer goes off.
fn Fleet.start_work(edit self, runner: Str) -> List<Step> {
  id = Ledger.job_of(runner) else panic("{runner} has no job")
  cancel = if @cancel_after_ack.swap_remove(id) { @send("admin", "CANCEL {id}") } else { [] }
  cancel + @act(runner, :wake, after_ms: 20 + Sim.below(50))
}

fn Fleet.hear_line(edit self, client: Str, reply: Str) -> List<Step> {
  request = Ledger.hear(client, reply)
  match (request.cut(' ').0, reply.words().list()[..]) {
    ("PIPELINE", _) => @submit_next()
    ("SUBMIT", [_, id]) => {
      @submitted = number(id)
      @submit_next()
    }
    ("RUNNER", ["OK", "idle"]) | ("ACK", ["ERR", "canceled"]) => @send(client, "NEXT")
    ("RUNNER", _) | ("ACK", _) => @start_work(client)
    ("NEXT", ["JOB", id, ..]) => @take_offer(client, number(id))

    // A drain lasts until the runner has met it.
    ("NEXT", ["ERR", "drained"]) => @send("admin", "RESUME {client}") + @send(client, "NEXT", 30)
    else => []
  }
}

fn Fleet.hear(edit self, event: PeerEvent, edit received: List<u8>) -> List<Step> {
  client = event.peer.cut('/').0
  if event.peer != @peer_of(client) { return [] }  // The client has dropped that connection.
  if event.kind is :timer {
    id = Ledger.job_of(client) else panic("{client} has no job")
    return @send(client, "DONE {id} succeeded") + @send(client, "NEXT")
  }

  var steps = List<Step>()
  while test_peers.read_line(edit received) is some(line) {
    steps.append(@hear_line(client, line.utf8_lossy()))
  }

  steps
}

fn Fleet.run_server(edit self) {
  var clients = List<Client>()
  for name in runner_labels.keys() + ["pipeline", "admin"] {
    clients.push(Client { name, steps: @connect(name, 1_000) })
  }

  outcome =
    with_peers(10s, [], clients, (event, received) => @hear(event, edit received), main.main)
  expect outcome.unfinished_steps.is_empty()
}

fn run_fleet(conduct: [Conduct]) {
  var fleet = Fleet { script: Deque.of(conduct) }
  always(() => Ledger.broken_rule() is none, () => fleet.run_server())
  Ledger.check_ending()
}

// With no cancels, every job has to be finished.
type Drop = Conduct
  where it is :finish | :close_before_ack | :reset_before_ack | :close_just_after_ack

test "however runners drop, the rules hold, and each job is finished once" (drops: [Drop; 8]) {
  run_fleet(drops.map(drop => drop))
}

test "whatever else happens to them, the rules hold, and each job ends once" (
  conduct: [Conduct; 8],
) {
  run_fleet(conduct)
}

test "whatever the order of the server's tasks, the rules hold" {
  simulate(only: [], () => {
    run_fleet([
      :close_before_ack,
      :finish,
      :reset_before_ack,
      :close_just_after_ack,
      :close_before_ack,
    ])
  })
}

test "whatever the order of the server's tasks, cancels and drains keep the rules" {
  simulate(only: [], () => {
    run_fleet([
      :cancel_during_ack,
      :drain_the_runner,
      :cancel_during_close,
      :drain_everyone,
      :cancel_the_newest_job,
      :cancel_during_work,
    ])
  })
}
