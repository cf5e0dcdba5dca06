// Runs the real main against scripted runners, which take jobs, drop their connections at awkward
// moments, and reconnect. The rules are checked from the runners' side of the network.
import fake_net
import sim
import system { FakeDisk, FakeEnv }
import test_peers { Action, Client, PeerEvent, Step, with_peers }
import ./main

const port = 8090
const pipeline_token = "pipeline-0123456789"
const runner_token = "runner-0123456789ab"

// The job with the id n requires the labels at index n - 1.
const requirements: List<Text> = ["linux", "gpu,linux", "", "linux", "gpu", ""]

const runner_labels: Map<Text, Text> =
  Map.of_pairs([("ann", "gpu,linux"), ("bo", "linux"), ("cy", "gpu,linux,x64")])

fn environment() -> FakeEnv {
  var env = FakeEnv.new()
  env.arguments = ["--listen", "127.0.0.1:{port}"]
  env.trusts_arguments = true
  env.vars["PIPELINE_TOKEN"] = pipeline_token
  env.vars["RUNNER_TOKEN"] = runner_token
  env.vars["ADMIN_TOKEN"] = "admin-0123456789abc"
  env
}

// What the runners themselves believe. A runner stops work when it drops its connection.
type Beliefs { held: Map<Text, Int> = Map(), finished: List<Int> = [] }

shared port Fleet = Beliefs { hold, release, finish, job_of, finished_ids, has_double_hold }

fn Beliefs.hold(edit self, runner: Str, id: Int) { @held[runner] = id }

fn Beliefs.release(edit self, runner: Str) { @held.swap_remove(runner) }

fn Beliefs.finish(edit self, runner: Str) {
  @finished.push(@held.swap_remove(runner) else panic("{runner} has no job"))
}

fn Beliefs.job_of(self, runner: Str) -> Int? { @held.get(runner) }

fn Beliefs.finished_ids(self) -> List<Int> { @finished.sorted() }

fn Beliefs.has_double_hold(self) -> Bool { Set.of(@held.values()).size < @held.size }

with fake_net,
  Env = environment(),
  Fs, Disk, FileInfo, FileControl = FakeDisk.new(),
  Fleet = Beliefs {}

// What a runner does with an offer.
type Conduct = finish | close_before_ack | reset_before_ack | close_just_after_ack

// A peer's dial would cut off what it's still sending, so each connection is a peer of its own. Its
// name is the runner's, with a `+` for each earlier connection.
fn runner_of(peer: Str) -> Str { peer.trim_chars("+") }

fn connect(peer: Str, after_ms: Int) -> List<Step> {
  runner = runner_of(peer)
  sign_in = "RUNNER {runner_token} {runner} {runner_labels[runner]}\n"
  [Step { after_ms, action: :dial(port), peer }, Step { ..test_peers.send(0, sign_in), peer }]
}

fn drop_and_reconnect(peer: Str, drop: Action) -> List<Step> {
  Fleet.release(runner_of(peer))
  [Step { action: drop }] + connect("{peer}+", Sim.below(3))
}

// The runner holds its job for a while, and reports the end when its timer goes off.
fn work_for_a_while() -> List<Step> { [Step { after_ms: 20 + Sim.below(50), action: :wake }] }

// `script` has the conduct for each offer in turn, whoever gets it. After that, runners finish.
fn hear_line(peer: Str, line: Str, edit script: List<Conduct>) -> List<Step> {
  runner = runner_of(peer)
  match line.cut('|').0.words().list() {
    ["OK", "idle"] | ["NONE"] => [test_peers.send(0, "NEXT\n")]
    ["OK", "running", id] => {
      Fleet.hold(runner, id.to_int() else panic("bad id"))
      work_for_a_while()
    }
    ["JOB", word, ..] => {
      id = word.to_int() else panic("bad id")
      has = runner_labels[runner].split(',').list()
      expect requirements[id - 1].split(',').all(label => label == "" or has.has(label))
      Fleet.hold(runner, id)
      acknowledge: List<Step> = [test_peers.send(0, "ACK {id}\n")]
      match script.pop() else Conduct.finish {
        :finish => acknowledge + work_for_a_while()
        :close_before_ack => drop_and_reconnect(peer, :close)
        :reset_before_ack => drop_and_reconnect(peer, :reset)
        :close_just_after_ack => acknowledge + drop_and_reconnect(peer, :close)
      }
    }
    ["OK"] => []
    else => panic("{runner} didn't expect {line}")
  }
}

fn hear(event: PeerEvent, edit received: List<u8>, edit script: List<Conduct>) -> List<Step> {
  if event.peer == "pipeline" { return [] }
  if event.kind is :timer {
    id = Fleet.job_of(runner_of(event.peer)) else panic("{event.peer} has no job")
    Fleet.finish(runner_of(event.peer))
    return [test_peers.send(0, "DONE {id} succeeded\nNEXT\n")]
  }

  var steps = List<Step>()
  while test_peers.read_line(edit received) is some(line) {
    steps.append(hear_line(event.peer, line.utf8_lossy(), edit script))
  }

  steps
}

fn clients() -> List<Client> {
  var pipeline: List<Step> = [
    Step { after_ms: 1_000, action: :dial(port) },
    test_peers.send(0, "PIPELINE {pipeline_token}\n"),
  ]
  for labels in requirements {
    pipeline.push(test_peers.send(10, "SUBMIT {labels} | make\n"))
  }

  var all = runner_labels.keys().map(name => Client { name, steps: connect(name, 1_000) })
  all.push(Client { name: "pipeline", steps: pipeline })
  all
}

fn run_fleet(conduct: [Conduct]) {
  var script = conduct.reversed()
  outcome = always(
    () => not Fleet.has_double_hold(),
    () => {
      with_peers(
        10s,
        [],
        clients(),
        (event, received) => hear(event, edit received, edit script),
        main.main,
      )
    },
  )
  expect outcome.unfinished_steps.is_empty()
  expect Fleet.finished_ids() == [1, 2, 3, 4, 5, 6]
}

test "however runners drop, no job is held twice, and each is finished once" (
  conduct: [Conduct; 8],
) {
  run_fleet(conduct)
}

test "whatever the order of the server's tasks, no job is held twice" {
  simulate(only: [], () => {
    run_fleet([
      :close_before_ack,
      :finish,
      :reset_before_ack,
      :close_just_after_ack,
      :close_before_ack,
    ])
  })
}
