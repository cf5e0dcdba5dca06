// Who may sign in. Each role has one token, which comes from the environment.
import error
import server/auth_throttle
import server/config
import server/listener
import ./labels { Labels }
import ./refusal { Refusal }
import ./runners { RunnerName }

pub type Role = pipeline | runner(name: RunnerName, labels: Labels) | admin

pub type Tokens { pipeline: config.Tokens, runner: config.Tokens, admin: config.Tokens }

pub fn Tokens.from_env() -> Tokens {
  pipeline = config.token_from_env("PIPELINE_TOKEN", "pipeline")
  runner = config.token_from_env("RUNNER_TOKEN", "runner")
  admin = config.token_from_env("ADMIN_TOKEN", "admin")
  if runner.overlaps(pipeline) { fail shared_token("RUNNER_TOKEN") }
  if admin.overlaps(pipeline) or admin.overlaps(runner) { fail shared_token("ADMIN_TOKEN") }
  Tokens { pipeline, runner, admin }
}

fn shared_token(setting: Literal) -> error.Error {
  config.invalid(setting, "another role has the same token")
}

pub fn Tokens.verify(self, connection: listener.Connection, role: Role, token: Str) {
  accepted = match role {
    :pipeline => @pipeline
    :runner(_, _) => @runner
    :admin => @admin
  }

  match auth_throttle.verify_token_text(connection.socket, token, accepted) {
    :valid(_) => {}
    :invalid => fail Refusal.bad_token
    :try_later => fail Refusal.try_later
  }
}
