// What the scripted clients of fleet.tests can be sure of, from the lines that they've sent and
// heard. It calls none of the server's code.
//
// Replies on different connections can overtake each other. So a rule only holds a fact against an
// offer if that fact was confirmed before the runner asked.

// The job with the id n requires the labels at index n - 1.
pub const requirements: List<Text> = ["linux", "gpu,linux", "", "linux", "gpu", ""]

pub const runner_labels: Map<Text, Text> =
  Map.of_pairs([("ann", "gpu,linux"), ("bo", "linux"), ("cy", "gpu,linux,x64")])

pub fn payload_of(id: Int) -> Text { "make part-{id}" }

fn can_run(runner: Str, id: Int) -> Bool {
  has = runner_labels[runner].split(',').list()
  requirements[id - 1].split(',').all(label => label == "" or has.has(label))
}

pub fn number(word: Str) -> Int { word.to_int() else panic("{word} isn't a number") }

// Counts the lines that have been sent and heard, which puts them in order.
type Tick = Int

data Hold { id: Int, asked_at: Tick, is_acknowledged: Bool = false, is_finished: Bool = false }

pub type Facts {
  now: Tick = 0,
  unanswered: Map<Text, Deque<Text>> = Map(),  // Each client's requests, oldest first.
  asking_since: Map<Text, Tick> = Map(),
  held: Map<Text, Hold> = Map(),
  dropped_by: Map<Int, Text> = Map(),  // Offers that the server may not have taken back yet.

  // An older job was in line before any newer one was offered, so each starts at 0.
  queued_since: Map<Int, Tick> = Map.of_pairs(List.filled_by(requirements.size, i => (i + 1, 0))),
  ended_at: Map<Int, Tick> = Map(),
  outcomes: Map<Int, Text> = Map(),
  cancels_sent: Set<Int> = Set(),
  drained_at: Map<Text, Tick> = Map(),  // A runner leaves this as soon as its RESUME is sent.
  drains_sent: Set<Text> = Set(),
  finished: List<Int> = [],
}

pub fn Facts.new() -> Facts { Facts {} }

pub shared port Ledger = Facts { send, hear, hang_up, job_of, broken_rule, check_ending }

// ## The rules

pub type Rule = held_once | has_labels | oldest_first | ended_stays_ended | drained_gets_nothing

fn Facts.broken_rule(self) -> Rule? {
  Rule.all.first_where(rule => not @held.all((runner, hold) => @keeps(rule, runner, hold)))
}

fn Facts.keeps(self, rule: Rule, runner: Str, hold: Hold) -> Bool {
  match rule {
    :held_once => @held.count((_, other) => other.id == hold.id) == 1
    :has_labels => can_run(runner, hold.id)
    :oldest_first => not @queued_since.any((id, since) => {
      id < hold.id and since < hold.asked_at and can_run(runner, id) and not @may_be_on_its_way(id)
    })
    :ended_stays_ended => not (@ended_at.get(hold.id) is some(at) and at < hold.asked_at)
    :drained_gets_nothing => not (@drained_at.get(runner) is some(at) and at < hold.asked_at)
  }
}

fn Facts.may_be_on_its_way(self, id: Int) -> Bool {
  @asking_since.any((runner, _) => can_run(runner, id))
}

// Once the fleet has gone quiet, each job has been finished once, unless it was canceled.
fn Facts.check_ending(self) {
  expect @held.is_empty()
  expect @unanswered.all((client, requests) => runner_labels.has(client) or requests.is_empty())
  for id in 1..=requirements.size {
    times = @finished.count(finished => finished == id)
    if @outcomes.get(id) == "canceled" {
      expect times <= 1
    } else {
      expect times == 1 and @outcomes.get(id) == "succeeded"
    }
  }
}

// ## What the clients do

fn Facts.send(edit self, client: Str, request: Str) {
  @now += 1
  @unanswered.get_or_insert(client, Deque()).push_back(request)
  match request.words().list() {
    ["NEXT"] => @asking_since[client] = @now
    ["DONE", id, _] => if not replace(edit @held[client].is_finished, true) {
      @finished.push(number(id))
    }
    ["CANCEL", id] => {
      @cancels_sent.add(number(id))
      @queued_since.swap_remove(number(id))
    }
    ["DRAIN", runner] => _ = @drains_sent.add(runner)
    ["RESUME", runner] => _ = @drained_at.swap_remove(runner)
    else => {}
  }
}

// Returns the request that this answers. The test fails if it's not a reply that the client can
// get.
fn Facts.hear(edit self, client: Str, reply: Str) -> Text {
  @now += 1
  request = @unanswered[client].pop_front() else panic("{client} didn't ask for {reply}")
  match (request.words().list()[..], reply.words().list()[..]) {
    (["PIPELINE" | "ADMIN" | "RESUME", _], ["OK"]) => {}
    (["SUBMIT", ..], ["OK", id]) => expect request.ends_with(payload_of(number(id)))
    (["STATUS", id], ["OK", "succeeded" | "canceled"]) => @end(number(id), reply.cut(' ').1 else "")
    (["STATUS", _], _) if client == "pipeline" => {}  // It's asking whether its SUBMIT was saved.
    (["RUNNER", ..], ["OK", "idle"]) => @sign_in(client, none)
    (["RUNNER", ..], ["OK", "running", id]) => @sign_in(client, number(id))
    (["NEXT"], ["JOB", id, ..]) => @take_offer(client, number(id), reply)
    (["ACK", _], ["OK"]) => @held[client].is_acknowledged = true
    (["DONE", id, _], ["OK"]) => @end_hold(client, number(id), "succeeded")
    (["ACK" | "DONE", id, ..], ["ERR", "canceled"]) => @end_hold(client, number(id), "canceled")
    (["CANCEL", id], ["OK"]) => @end(number(id), "canceled")
    (["CANCEL", id], ["ERR", "already_ended"]) => @ended_at[number(id)] = @now
    (["DRAIN", runner], ["OK"]) => if not @unanswered[client].has("RESUME {runner}") {
      @drained_at[runner] = @now
    }
    (["NEXT"], ["NONE"]) => _ = @asking_since.swap_remove(client)  // The server is shutting down.
    (["NEXT"], ["ERR", "drained"]) => {
      expect @drains_sent.has(client)
      @asking_since.swap_remove(client)
    }
    else => panic("{client} sent {request}, and didn't expect {reply}")
  }

  request
}

fn Facts.take_offer(edit self, runner: Str, id: Int, reply: Str) {
  expect reply == "JOB {id} {requirements[id - 1]}|{payload_of(id)}"
  expect not @held.has(runner)
  @held[runner] = Hold { id, asked_at: @asking_since.swap_remove(runner) else panic("it asked") }
  @queued_since.swap_remove(id)
  @dropped_by.swap_remove(id)
}

fn Facts.end_hold(edit self, runner: Str, id: Int, outcome: Str) {
  @held.swap_remove(runner)
  @end(id, outcome)
}

// Everyone has to be told the same outcome.
fn Facts.end(edit self, id: Int, outcome: Str) {
  expect @outcomes.get_or_insert(id, outcome) == outcome
  expect if outcome == "canceled" { @cancels_sent.has(id) } else { @finished.has(id) }
  _ = @ended_at.get_or_insert(id, @now)
}

// As README.md says, a runner stops its job if it didn't hear that it was acknowledged.
// Returns the requests that will never be answered.
fn Facts.hang_up(edit self, client: Str) -> List<Text> {
  if @held.get(client) is some(hold) and not hold.is_acknowledged {
    @dropped_by[hold.id] = client
    @held.swap_remove(client)
  }

  (@unanswered.swap_remove(client) else Deque()).into_list()
}

fn Facts.sign_in(edit self, runner: Str, running: Int?) {
  // The server may have stopped with a job on its way to this runner, which is only now surely
  // back.
  if @asking_since.swap_remove(runner) is not none {
    for id, edit since in @queued_since {
      if can_run(runner, id) { since = @now }
    }
  }

  // An acknowledged job is still the runner's, unless it may have ended.
  if @held.get(runner) is some(hold) {
    if running == hold.id { return }
    expect running is none and (hold.is_finished or @cancels_sent.has(hold.id))
    @held.swap_remove(runner)
    return
  }

  dropped = @dropped_by.filter_map((id, name) => if name == runner { id } else { none }).first()
  @dropped_by.retain((_, name) => name != runner)
  if running is some(id) {
    expect id == dropped  // The server got its ACK after all.
    @held[runner] = Hold { id, asked_at: 0, is_acknowledged: true }
  } else if dropped is some(id) and not @cancels_sent.has(id) {
    @queued_since[id] = @now
  }
}

fn Facts.job_of(self, runner: Str) -> Int? { @held.get(runner)?.id }
