// Why a request was refused. The client gets `ERR` and the case's name, and nothing has changed.
pub type Refusal =
  | unknown_command  // It isn't a command of the role that the client signed in with.
  | bad_token
  | try_later  // The client's address has sent too many wrong tokens.
  | bad_argument
  | bad_labels
  | no_such_job
  | no_such_runner
  | name_taken  // Another connection has that runner's name.
  | busy        // The runner holds a job, or is still connected.
  | drained
  | not_yours    // The runner doesn't hold that job.
  | not_started  // A job has to be acknowledged before it's reported done or abandoned.
  | canceled
  | already_ended
  | no_job  // Nothing is queued that the runner can run. The client gets `NONE`.
  | full    // A quota has been reached, or the server is short of disk or memory.
