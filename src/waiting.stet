// A runner's wait for its next job.
import error
import server/listener
import server/waiters
import ./engine { Answer }
import ./lobby { Lobby }
import ./refusal { Refusal }
import ./runners { RunnerName }

type Turn = offered(Answer) | look_again | refused(Refusal) | failed(error.Error)

// Fails with `:no_job` if the time runs out, or the server is stopping.
pub fn next_job(
  edit connection: listener.Connection,
  name: RunnerName,
  timeout: Duration,
) -> Answer {
  deadline = Clock.monotonic() + timeout
  loop {
    keys = Lobby.keys_to_wait_on(name)

    // The lobby hears of a job a moment after its pipeline does, so ask the farm first.
    turn = ask_farm(name) else wait_for_turn(edit connection, name, keys, deadline)
    match turn {
      :offered(answer) => return answer
      :look_again => {}
      :refused(refusal) => fail refusal
      :failed(failure) => fail failure
    }
  }
}

fn wait_for_turn(
  edit connection: listener.Connection,
  name: RunnerName,
  keys: [lobby.WaitKey],
  deadline: MonotonicTime,
) -> Turn {
  time_left = deadline - Clock.monotonic()
  if time_left <= 0s { return :refused(:no_job) }

  connection.flush()
  waiters.wait_in_queue(
    edit connection,
    keys.map(key => key[..]),
    time_left,
    waiters.WaitOptions { max_keys: keys.size },
    query => Lobby.answer_waiter(query),
    key => if key == lobby.own_key(name) { Turn.look_again } else { ask_farm(name) },
  ) else :refused(:no_job)
}

// Returns none if the runner should go on waiting.
fn ask_farm(name: RunnerName) -> Turn? {
  :offered(engine.execute(:offer(name))) catch e {
    match e {
      Refusal(:no_job) => none
      Refusal(refusal) => :refused(refusal)
      error.Error(failure) => :failed(failure)
    }
  }
}
