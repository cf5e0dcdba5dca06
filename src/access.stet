// Who may sign in. Each role has one token, which comes from the environment.
import server/auth_throttle
import server/config
import server/listener
import ./refusal { Refusal }

pub type Role = pipeline | admin

pub type Tokens { pipeline: config.Tokens, admin: config.Tokens }

pub fn Tokens.from_env() -> Tokens {
  pipeline = config.token_from_env("PIPELINE_TOKEN", "pipeline")
  admin = config.token_from_env("ADMIN_TOKEN", "admin")
  if admin.overlaps(pipeline) {
    fail config.invalid("ADMIN_TOKEN", "another role has the same token")
  }

  Tokens { pipeline, admin }
}

pub fn Tokens.verify(self, connection: listener.Connection, role: Role, token: Str) {
  accepted = match role {
    :pipeline => @pipeline
    :admin => @admin
  }

  match auth_throttle.verify_token_text(connection.socket, token, accepted) {
    :valid(_) => {}
    :invalid => fail Refusal.bad_token
    :try_later => fail Refusal.try_later
  }
}
