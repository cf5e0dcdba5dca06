// Reads requests and writes replies. README.md describes both. A line is taken apart as bytes, so
// one that isn't UTF-8 is refused by the part that it's in.
import ./access { Role }
import ./engine { Answer, Command, Query }
import ./jobs { Allowance, GraceSeconds, Outcome, Payload, Status, TryLimit }
import ./labels { Labels }
import ./refusal { Refusal }
import ./runners { RunnerName, Summary }

// A waiting runner sends nothing, so this adds to how long a dead one goes unnoticed.
const max_wait_seconds = 60

// A connection's first line. Only a runner's has labels.
pub data SignIn { role: Role, token: List<u8>, labels: Labels = Labels.empty() }

pub type Request =
  | execute(Command)
  | look_up(Query)
  | next_job(runner: RunnerName, timeout: Duration)

pub fn parse_sign_in(line: [u8]) -> SignIn {
  (command, rest) = first_word(line)
  match command {
    "PIPELINE" => SignIn { role: :pipeline, token: rest }
    "RUNNER" => {
      (token, description) = first_word(rest)
      (name, labels) = first_word(description)
      SignIn { role: :runner(parse_name(name)), token, labels: parse_labels(labels) }
    }
    "ADMIN" => SignIn { role: :admin, token: rest }
    else => fail Refusal.unknown_command
  }
}

// What README.md lets each role ask for. A runner only speaks for itself, and can't cancel a job.
spec fn may_ask(role: Role, request: Request) -> Bool {
  match request {
    :look_up(:status(_) | :tries(_)) => true
    :execute(:enqueue(_, _, _) | :enqueue_retry(_, _, _, _)) => role is :pipeline
    :next_job(runner, _) | :execute(:acknowledge(runner, _)) => is_runner(role, runner)
    :execute(:finish(runner, _, outcome)) =>
      is_runner(role, runner) and outcome is :succeeded | :failed
    :execute(:abandon(runner, _) | :set_labels(runner, _)) => is_runner(role, runner)
    :look_up(:stuck_jobs(_, _) | :runners(_, _)) => role is :admin
    :execute(:cancel(_) | :set_drained(_, _) | :forget(_) | :abandon_as_admin(_)) => role is :admin
    :execute(:sign_in(_, _, _, _) | :offer(_) | :leave(_, _, _) | :expire(_) | :check_disk) => false
    :execute(:legacy_enqueue(_, _) | :legacy_sign_in(_, _, _)) => false
    :look_up(:sessions | :attempts | :queue_sizes | :is_idle) => false
  }
}

spec fn is_runner(role: Role, runner: RunnerName) -> Bool {
  role is :runner(name) and name == runner
}

// This is the one place that decides what each role may ask for.
pub fn parse_request(role: Role, line: [u8], now: Moment) -> Request {
  claim if succeeds { may_ask(role, result) }

  (command, rest) = first_word(line)
  match (role, command) {
    (_, "STATUS") => :look_up(:status(parse_number(rest)))
    (_, "TRIES") => :look_up(:tries(parse_number(rest)))
    (:pipeline, "SUBMIT") => {
      (labels, payload) = parse_job(rest)
      :execute(:enqueue(labels, payload, now))
    }
    (:pipeline, "SUBMIT_RETRY") => {
      (allowance, job) = parse_allowance(rest)
      (labels, payload) = parse_job(job)
      :execute(:enqueue_retry(labels, payload, now, allowance))
    }
    (:runner(name), "NEXT") => :next_job(name, parse_timeout(rest))
    (:runner(name), "ACK") => :execute(:acknowledge(name, parse_number(rest)))
    (:runner(name), "DONE") => {
      (id, outcome) = first_word(rest)
      :execute(:finish(name, parse_number(id), parse_outcome(outcome)))
    }
    (:runner(name), "ABANDON") => :execute(:abandon(name, parse_number(rest)))
    (:runner(name), "LABELS") => :execute(:set_labels(name, parse_labels(rest)))
    (:admin, "ABANDON") => :execute(:abandon_as_admin(parse_number(rest)))
    (:admin, "STUCK") => :look_up(:stuck_jobs(if rest == "" { 0 } else { parse_number(rest) }, now))
    (:admin, "RUNNERS") => :look_up(:runners(if rest == "" { "" } else { parse_name(rest) }, now))
    (:admin, "CANCEL") => :execute(:cancel(parse_number(rest)))
    (:admin, "DRAIN") => :execute(:set_drained(parse_name(rest), true))
    (:admin, "RESUME") => :execute(:set_drained(parse_name(rest), false))
    (:admin, "FORGET") => :execute(:forget(parse_name(rest)))
    else => fail Refusal.unknown_command
  }
}

// Returns the first word and the rest of the text.
fn first_word(text: [u8]) -> ([u8], [u8]) {
  (word, rest) = text.trim().cut(' ')
  (word, (rest else "").trim())
}

// Returns the allowance that the text begins with, and the rest of the text.
fn parse_allowance(text: [u8]) -> (Allowance, [u8]) {
  (tries, after_tries) = first_word(text)
  (grace, rest) = first_word(after_tries)
  allowance = Allowance {
    tries: TryLimit.of(parse_number(tries)) else fail Refusal.bad_argument,
    grace_seconds: GraceSeconds.of(parse_number(grace)) else fail Refusal.bad_argument,
  }

  (allowance, rest)
}

fn parse_job(text: [u8]) -> (Labels, Payload) {
  (labels, rest) = text.cut('|')
  payload = parse_text(rest else fail Refusal.bad_argument).trim()

  // With a control character, such as CR, a payload could pass for another line to its runner.
  if payload.bytes.any(byte => byte < ' ' and byte != '\t') { fail Refusal.bad_argument }
  (parse_labels(labels), Payload.of(payload) else fail Refusal.bad_argument)
}

fn parse_text(text: [u8]) -> Str { text.utf8() else fail Refusal.bad_argument }

fn parse_labels(text: [u8]) -> Labels {
  Labels.parse(text.utf8() else fail Refusal.bad_labels) else fail Refusal.bad_labels
}

fn parse_name(word: [u8]) -> RunnerName {
  RunnerName.of(parse_text(word)) else fail Refusal.bad_argument
}

fn parse_number(word: [u8]) -> Int { word.parse_digits(10) else fail Refusal.bad_argument }

fn parse_timeout(word: [u8]) -> Duration {
  seconds = if word == "" { max_wait_seconds } else { parse_number(word) }
  if seconds > max_wait_seconds { fail Refusal.bad_argument }
  Duration.from_seconds(seconds)
}

fn parse_outcome(word: [u8]) -> Outcome {
  match word {
    "succeeded" => :succeeded
    "failed" => :failed
    else => fail Refusal.bad_argument
  }
}

// Passes each line of the reply to `send`, since a page can be 2 MB of text, which is too much to
// hold at once. Each runner in a list goes through `correct` as its line is written.
pub fn write_answer<E>(answer: Answer, correct: fn(Summary) -> Summary, send: fn(Str) fails E) {
  match answer {
    :done => send("OK\n")
    :submitted(id) => send("OK {id}\n")
    :signed_in(none) => send("OK idle\n")
    :signed_in(some(id)) => send("OK running {id}\n")
    :offered(job) => send("JOB {job.id} {job.labels.text()}|{job.payload}\n")
    :status(some(status)) => send("OK {format_status(status)}\n")
    :tries(some(tries)) =>
      send("OK {tries.used} {tries.allowance.tries} {tries.allowance.grace_seconds}\n")
    :status(none) | :tries(none) => send(format_refusal(:no_such_job))
    :stuck_jobs(listed) => {
      send("OK {listed.size}\n")
      for (id, labels) in listed { send("{id} {labels.text()}\n") }
    }
    :runners(listed) => {
      send("OK {listed.size}\n")
      for runner in listed { send(format_runner(correct(runner))) }
    }
    :sessions(_) | :attempts(_) | :queue_sizes(_) | :is_idle(_) => panic("no request asks for this")
  }
}

fn format_runner(runner: Summary) -> Text {
  drain = if runner.is_drained { "drained" } else { "active" }
  activity = match runner.activity {
    :idle => "idle"
    :offered(id) => "offered:{id}"
    :running(id) => "running:{id}"
  }

  "{runner.name} {runner.seen.name} {drain} {activity} {runner.labels.text()}\n"
}

pub fn format_refusal(refusal: Refusal) -> Text {
  if refusal is :no_job { "NONE\n" } else { "ERR {refusal.name}\n" }
}

fn format_status(status: Status) -> Text {
  match status {
    :queued => "queued"
    :offered(runner) => "offered {runner}"
    :running(runner) => "running {runner}"
    :ended(outcome) => outcome.name
  }
}
