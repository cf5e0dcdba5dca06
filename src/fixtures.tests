// What the tests of several modules share.
import system { FakeEnv }
import ./labels { Labels }

pub const port = 8090
pub const pipeline_token = "pipeline-0123456789"
pub const runner_token = "runner-0123456789ab"
pub const admin_token = "admin-0123456789abc"

// For a test that runs main against scripted peers.
pub fn environment() -> FakeEnv {
  var env = FakeEnv.new()
  env.arguments = ["--listen", "127.0.0.1:{port}"]
  env.trusts_arguments = true
  env.vars["PIPELINE_TOKEN"] = pipeline_token
  env.vars["RUNNER_TOKEN"] = runner_token
  env.vars["ADMIN_TOKEN"] = admin_token
  env
}

pub fn labels_of(text: Str) -> Labels { Labels.parse(text) else panic("bad labels") }
