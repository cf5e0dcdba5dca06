// Runs commands on the Farm one at a time, and saves each before its caller gets the answer.
import bytes { Bytes }
import error
import server/state_machine
import ./farm { Farm }
import ./jobs { JobId, Payload, Status }
import ./labels { Labels }
import ./refusal { Refusal }

pub type Command = submit(labels: Labels, payload: Payload)

pub Command is Bytes

pub type Query = status(JobId)

pub type Answer = submitted(JobId) | status(Status?)

pub shared port Engine = state_machine.Machine<Farm, Command, Query, Answer, Refusal, Answer>

// Loads the farm from `folder`, and answers calls for as long as `serve` runs.
pub fn run(folder: Path, serve: concurrent fn() fails error.Error) {
  state_machine.run(Engine, folder, Farm.new, execute: apply, look_up: answer, serve: serve)
}

// After an `error.Error`, the command may or may not have been saved.
pub fn execute(command: Command) -> Answer {
  state_machine.execute(Engine, command) catch error.Error { status: 507, .. } { fail Refusal.full }
}

pub fn look_up(query: Query) -> Answer { state_machine.look_up(Engine, query) }

fn apply(edit farm: Farm, command: Command) -> Answer {
  match command {
    :submit(labels, payload) => :submitted(farm.submit(labels, payload))
  }
}

fn answer(farm: Farm, query: Query) -> Answer {
  match query {
    :status(id) => :status(farm.status(id))
  }
}
