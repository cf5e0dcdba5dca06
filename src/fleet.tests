// Runs the real main against scripted runners, which take jobs, drop their connections at awkward
// moments, and reconnect, while an administrator cancels their jobs and drains them, and the server
// is stopped. At every step, ledger.tests checks the rules from the clients' side.
import fake_net
import sim
import system { FakeDisk }
import test_peers { Action, Client, PeerEvent, Step, with_peers }
import server/fakes { FakeSignal, reset_process }
import ./fixtures { admin_token, environment, pipeline_token, port, runner_token }
import ./ledger { Facts, Ledger, number, payload_of, requirements, runner_labels }
import ./main

const run_time = 10s  // The clients have long gone quiet by then.

with fake_net,
  Env = environment(),
  Fs, Disk, FileInfo, FileControl = FakeDisk.new(),
  Ledger = Facts.new()

// What happens once a runner has an offer. Unless it drops its connection, it goes on with the job.
type Conduct =
  | finish
  | close_before_ack
  | reset_before_ack
  | close_just_after_ack
  | cancel_during_ack
  | cancel_during_close
  | cancel_during_work
  | cancel_the_newest_job
  | drain_the_runner
  | drain_everyone
  | kill_before_ack
  | kill_soon_after_ack
  | lose_power_soon_after_ack

type Stop = kill | power_loss

type Fleet {
  script: Deque<Conduct>,  // For each offer in turn, whoever gets it. After that, runners finish.
  began: MonotonicTime,
  dials: Map<Text, Int> = Map(),
  submitted: Int = 0,  // The last id that the pipeline was given.
  cancel_after_ack: Set<Int> = Set(),
  known_runners: Set<Text> = Set(),
  admin_backlog: List<Text>? = none,  // What the administrator will send once it has signed in.
  stop: Stop? = none,                 // What's about to happen to the server.
  may_crash: Bool = false,            // Whether the server may also stop when no script says so.
  has_crashed: Bool = false,
}

// A peer's dial would cut off what it's still sending, so each connection is a peer of its own.
fn Fleet.peer_of(self, client: Str) -> Text { "{client}/{@dials[client]}" }

fn Fleet.act(self, client: Str, action: Action, after_ms: Int = 0) -> List<Step> {
  [Step { after_ms, action, peer: @peer_of(client) }]
}

fn Fleet.send(self, client: Str, request: Str, after_ms: Int = 0) -> List<Step> {
  Ledger.send(client, request)
  @act(client, :send(concat([request, "\n"])), after_ms)
}

fn Fleet.hang_up(edit self, client: Str) {
  unanswered = Ledger.hang_up(client)
  if client == "admin" and @admin_backlog is none {
    @admin_backlog = unanswered  // They can all be repeated.
  }
}

fn Fleet.connect(edit self, client: Str, after_ms: Int) -> List<Step> {
  @hang_up(client)
  @dials.increment(client)
  sign_in = match client {
    "pipeline" => "PIPELINE {pipeline_token}"
    "admin" | "auditor" => "ADMIN {admin_token}"
    else => "RUNNER {runner_token} {client} {runner_labels[client]}"
  }

  @act(client, :dial(port), after_ms) + @send(client, sign_in)
}

fn Fleet.order(edit self, request: Str) -> List<Step> {
  edit backlog = @admin_backlog else return @send("admin", request)
  backlog.push(request)
  []
}

fn Fleet.stop_server(edit self, runner: Str, stop: Stop, after_ms: Int) -> List<Step> {
  @stop = stop
  @act(runner, :kill, after_ms)
}

// Sometimes the ACK isn't saved yet, sometimes the job is running, and sometimes it's ending.
fn soon() -> Int { sim.one_of([0, 1, 2, 20 + Sim.below(50)]) }

fn Fleet.drop_and_reconnect(edit self, runner: Str, drop: Action) -> List<Step> {
  @act(runner, drop) + @connect(runner, Sim.below(3))
}

fn Fleet.submit_next(self) -> List<Step> {
  id = @submitted + 1
  labels = requirements.get(id - 1) else return []
  @send("pipeline", "SUBMIT {labels} | {payload_of(id)}", after_ms: 10)
}

fn Fleet.take_offer(edit self, runner: Str, id: Int) -> List<Step> {
  match @script.pop_front() else Conduct.finish {
    :finish => @send(runner, "ACK {id}")
    :close_before_ack => @drop_and_reconnect(runner, :close)
    :reset_before_ack => @drop_and_reconnect(runner, :reset)
    :close_just_after_ack => @send(runner, "ACK {id}") + @drop_and_reconnect(runner, :close)
    :cancel_during_ack => @order("CANCEL {id}") + @send(runner, "ACK {id}", Sim.below(2))
    :cancel_during_close => @order("CANCEL {id}") + @drop_and_reconnect(runner, :close)
    :cancel_during_work => {
      @cancel_after_ack.add(id)
      @send(runner, "ACK {id}")
    }
    :cancel_the_newest_job => {
      @order("CANCEL {max(id, @submitted)}") + @send(runner, "ACK {id}")
    }
    :drain_the_runner => @order("DRAIN {runner}") + @send(runner, "ACK {id}")
    :drain_everyone => {
      drains = @known_runners.keys().flat_map(name => @order("DRAIN {name}"))
      drains + @drop_and_reconnect(runner, :close)
    }
    :kill_before_ack => @stop_server(runner, :kill, 0)
    :kill_soon_after_ack => @send(runner, "ACK {id}") + @stop_server(runner, :kill, soon())
    :lose_power_soon_after_ack => {
      @send(runner, "ACK {id}") + @stop_server(runner, :power_loss, soon())
    }
  }
}

// The runner works for a while, and reports the end when its timer goes off.
fn Fleet.start_work(edit self, runner: Str) -> List<Step> {
  id = Ledger.job_of(runner) else panic("{runner} has no job")
  cancel = if @cancel_after_ack.swap_remove(id) { @order("CANCEL {id}") } else { [] }
  cancel + @act(runner, :wake, after_ms: 20 + Sim.below(50))
}

fn Fleet.hear_line(edit self, client: Str, reply: Str) -> List<Step> {
  request = Ledger.hear(client, reply)
  if request.starts_with("RUNNER") { @known_runners.add(client) }
  match (request.cut(' ').0, reply.words().list()[..]) {
    // A SUBMIT can't be repeated, so the pipeline first asks whether its last one was saved.
    ("PIPELINE", _) => @send(client, "STATUS {@submitted + 1}")
    ("STATUS", ["ERR", "no_such_job"]) => @submit_next()
    ("STATUS" | "SUBMIT", _) if client == "pipeline" => {
      @submitted += 1
      @submit_next()
    }
    ("ADMIN", _) if client == "admin" => {
      (@admin_backlog.take() else []).flat_map(order => @send(client, order))
    }
    ("ADMIN", _) => {
      List.filled_by(requirements.size, i => @send(client, "STATUS {i + 1}")).join([])
    }
    ("RUNNER", ["OK", "idle"]) | ("ACK", ["ERR", "canceled"]) => @send(client, "NEXT")
    ("RUNNER", _) | ("ACK", _) => @start_work(client)
    ("NEXT", ["JOB", id, ..]) => @take_offer(client, number(id))

    // A drain lasts until the runner has met it.
    ("NEXT", ["ERR", "drained"]) => @order("RESUME {client}") + @send(client, "NEXT", 30)
    else => []
  }
}

fn Fleet.hear(edit self, event: PeerEvent, edit received: List<u8>) -> List<Step> {
  client = event.peer.cut('/').0
  if event.peer != @peer_of(client) { return [] }  // The client has dropped that connection.
  if event.kind is :ended | :reset | :refused {
    @hang_up(client)
    if not @may_crash or event.at_ms >= run_time.ms() { return [] }
    @has_crashed = true
    return @act(client, :close) + @connect(client, 100)
  }

  if event.kind is :timer {
    id = Ledger.job_of(client) else panic("{client} has no job")
    return @send(client, "DONE {id} succeeded") + @send(client, "NEXT")
  }

  var steps = List<Step>()
  while test_peers.read_line(edit received) is some(line) {
    steps.append(@hear_line(client, line.utf8_lossy()))
  }

  steps
}

// Starts the server on whatever the disk has. Unless it's killed first, it gets SIGTERM after this
// time, and saves a snapshot.
fn Fleet.run_server(edit self, names: [Text], time: Duration) -> List<Step> {
  reset_process()  // Otherwise the new server would take itself to be still shutting down.
  clients = names.map(name => Client { name, steps: @connect(name, 1_000) })
  with Signal = FakeSignal { at_ms: (Clock.monotonic() - @began + time).ms() } {
    with_peers(
      time + 30s,
      [],
      clients,
      (event, received) => @hear(event, edit received),
      () => sim.with_crashes(main.main),
    ).unfinished_steps
  }
}

// Runs the script to its end, through every kill, and then asks a new server how each job ended.
fn Fleet.run(edit self, first_sigterm: Duration?) {
  everyone = runner_labels.keys() + ["pipeline", "admin"]
  var early_sigterm = first_sigterm
  loop {
    is_cut_short = early_sigterm is not none
    unfinished = @run_server(everyone, early_sigterm.take() else run_time)
    stop = @stop.take()
    if stop is some(:power_loss) { Disk.restart(Sim.below(9)) }
    if stop is none and not is_cut_short {
      expect unfinished.is_empty() or @has_crashed
      break
    }
  }

  _ = @run_server(["auditor"], run_time)
}

fn run_fleet(conduct: [Conduct], first_sigterm: Duration? = none, may_crash: Bool = false) {
  var fleet = Fleet { script: Deque.of(conduct), began: Clock.monotonic(), may_crash }
  always(() => Ledger.broken_rule() is none, () => fleet.run(first_sigterm))
  Ledger.check_ending()
}

// With no cancels, every job has to be finished.
type Drop = Conduct
  where it is :finish | :close_before_ack | :reset_before_ack | :close_just_after_ack

test "however runners drop, the rules hold, and each job is finished once" (drops: [Drop; 8]) {
  run_fleet(drops.map(drop => drop))
}

test "whatever else happens to them, the rules hold, and each job ends once" (
  conduct: [Conduct; 8],
) {
  run_fleet(conduct)
}

test "whatever the order of the server's tasks, the rules hold" {
  simulate(only: [], () => {
    run_fleet([
      :close_before_ack,
      :finish,
      :reset_before_ack,
      :close_just_after_ack,
      :close_before_ack,
    ])
  })
}

test "whatever the order of the server's tasks, cancels and drains keep the rules" {
  simulate(only: [], () => {
    run_fleet([
      :cancel_during_ack,
      :drain_the_runner,
      :cancel_during_close,
      :drain_everyone,
      :cancel_the_newest_job,
      :cancel_during_work,
    ])
  })
}

test "a job is neither lost nor run twice when the server is killed around a cancel or a drain" {
  simulate(only: [], () => {
    run_fleet([
      :drain_the_runner,
      :kill_before_ack,
      :cancel_during_work,
      :kill_soon_after_ack,
      :close_before_ack,
      :lose_power_soon_after_ack,
    ])
  })
}

test "wherever the server crashes, the rules hold, and each job ends once" {
  simulate(only: [:crash], () => {
    run_fleet([:close_before_ack, :drain_the_runner, :cancel_during_work], may_crash: true)
  })
}

// The clients connect after a second, and are busy for about this long.
type BusyMs = Int where 0 <= it <= 250

test "the rules hold across a shutdown in mid-flight, which the server resumes from a snapshot" (
  conduct: [Conduct; 8],
  busy_ms: BusyMs,
) {
  run_fleet(conduct, first_sigterm: 1s + 1ms * busy_ms)
}

test "a shutdown that closes a runner's connection just after its offer passes the job on" {
  run_fleet([], first_sigterm: 1s + 1ms * each(15..35))
}
