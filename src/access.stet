// Who may sign in. Each role has one token, which comes from the environment.
import error
import settings
import server/auth_throttle
import server/config
import server/listener
import ./refusal { Refusal }
import ./runners { RunnerName }

const max_token_size = 4_096  // That leaves room in a line for a runner's name and labels.

pub type Role = pipeline | runner(name: RunnerName) | admin

pub type Tokens { pipeline: config.Tokens, runner: config.Tokens, admin: config.Tokens }

pub fn Tokens.from_env() -> Tokens {
  pipeline = read_token("PIPELINE_TOKEN", is_last_in_line: true)
  runner = read_token("RUNNER_TOKEN", is_last_in_line: false)
  admin = read_token("ADMIN_TOKEN", is_last_in_line: true)
  if runner.overlaps(pipeline) { fail shared_token("RUNNER_TOKEN") }
  if admin.overlaps(pipeline) or admin.overlaps(runner) { fail shared_token("ADMIN_TOKEN") }
  Tokens { pipeline, runner, admin }
}

// Refuses a token that a client couldn't send in its first line.
fn read_token(setting: Literal, is_last_in_line: Bool) -> config.Tokens {
  tokens = config.token_from_env(setting, "client")
  token = settings.secret(setting) else panic("that fails if it isn't set")
  if token.expose().size > max_token_size {
    fail config.invalid(setting, "it's over {max_token_size} bytes")
  }

  // The library refuses a tab too, but doesn't promise to, and `token_text` relies on this.
  if token.expose().has('\t') { fail config.invalid(setting, "it can't have a tab") }

  if token.expose().has(' ') and not is_last_in_line {
    fail config.invalid(setting, "it can't have a space")
  }

  tokens
}

fn shared_token(setting: Literal) -> error.Error {
  config.invalid(setting, "another role has the same token")
}

pub fn Tokens.verify(self, connection: listener.Connection, role: Role, token: [u8]) {
  accepted = match role {
    :pipeline => @pipeline
    :runner(_) => @runner
    :admin => @admin
  }

  match auth_throttle.verify_token_text(connection.socket, token_text(token), accepted) {
    :valid(_) => {}
    :invalid => fail Refusal.bad_token
    :try_later => fail Refusal.try_later
  }
}

// A token that isn't UTF-8 counts as a wrong guess like any other. The tab keeps it from matching a
// role's token, since `read_token` allows none there.
fn token_text(token: [u8]) -> Text { token.utf8() else "{token.utf8_lossy()}\t" }
