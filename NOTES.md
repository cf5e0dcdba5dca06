# Notes

## Rules that must always hold

1. A job only goes to a runner that has every label it requires.
2. A runner gets the oldest queued job that it can run, and isn't left waiting while there is one.
3. No job is held by two runners at once.
4. An offer returns to its original place in line, with no try used, if its runner disconnects or sends `LABELS` without one of the job's labels. The runner's `ACK` then gets `ERR not_yours`. An offer that the new labels cover stands.
5. What the server has confirmed survives a restart.
6. A job never vanishes before it has ended, and keeps the labels and payload that it was submitted with. Forgetting a runner never loses or changes one, and a canceled one is never handed out.
7. A drained runner gets nothing new, and its drain ends only by `RESUME` or `FORGET`.
8. The case, order and repetition of labels make no difference, and nor do spaces around them. Spaces inside a label count.
9. A refused request changes nothing.
10. `STUCK` lists exactly the queued jobs that no undrained runner, connected or recently seen, could run, whether or not it's busy.
11. Below 1,200 label sets in line, a job that isn't stuck is never refused for its label set.
12. `RUNNERS` tells the truth about every runner that the server knows, and its pages skip none.
13. A job is never started more often than its tries allow, and only the runner that holds it now can report its end.
14. Only `DONE`, `CANCEL` or `ABANDON` takes a running job from a runner that's connected or still within its grace. One that's back within its grace keeps its job, unless the server is over a minute behind.
15. While the server can save, no job stays `running` more than two seconds after its grace has run out, or a minute more if the server is behind.
16. A runner's labels are those of its latest accepted sign-in or `LABELS`, even after a restart, and nobody else can change them. Changing them never uses a try, or takes away a job that the runner has acknowledged.
17. While each connection has one request under way, short memory never cuts off a runner, or refuses a job once all jobs have ended. The exception is a server that's restarted with too little memory for its known runners.

## Other rules

### What a line may hold

- A line has up to 8,192 bytes. A payload is trimmed, and is 1 to 4,096 bytes of UTF-8 with no byte below a space except tab.
- A list has up to 32 labels once it's normalised. Each is 1 to 64 printable ASCII characters, with no comma or `|`. Any other list gets `ERR bad_labels`.
- A runner's name is 1 to 128 printable ASCII characters with no space, and its case matters.
- Bytes that aren't UTF-8 are refused like any other bad character in their place: with `bad_labels` in a list, `bad_token` in a token, `unknown_command` in the command, and otherwise `bad_argument`.

### Signing in

- The server doesn't start unless all three tokens are set, differ, and have at most 4,096 bytes and no tab. The runners' can't have a space.
- A second connection with a runner's name waits up to two seconds for the first to end, and then gets `ERR name_taken`.
- A sign-in that looks like an HTTP request, as with the name `HTTP/1.1`, is closed with no reply.

### Jobs and tries

- `ACK` can be repeated, and only the first uses a try. A submission can't: sending it again after a lost reply may queue a second job.
- Any job that hasn't ended can be canceled, which frees its runner at once. The runner's `ACK` or `DONE` then gets `ERR canceled`.
- A runner's `ABANDON` is refused just as `DONE` would be. An administrator's gets `ERR not_started` for a queued or offered job, and `ERR already_ended` for one that has ended.
- A lost try leaves its runner idle, and its `ACK`, `DONE` or `ABANDON` is refused like that of any runner that doesn't hold the job. A job with tries left returns whatever the limits on jobs, label sets and memory, and any runner with its labels may take it.
- Changing the clock doesn't affect a grace, and none runs out while the server is shutting down.
- The server is behind while a connection or a first line that has reached its machine is still waiting for it, whoever sent that, or while callers come less than a millisecond apart. If the system's queue of 4,096 connections has overflowed, it's behind until those that were dropped have had time to try again. A connection that's silent doesn't count. A loss also waits for any slow request that's under way.
- `STATUS` and `TRIES` remember the last 100,000 jobs to end, and give `ERR no_such_job` for earlier ones.
- A job that was saved before there were tries has one try and 600 seconds. It has used that try if it was running or had ended, even if it was canceled while queued.

### Runners

- A drained runner may still acknowledge and finish the job that it holds. Its `NEXT` gets `ERR drained`, even one that's already waiting.
- `DRAIN`, `RESUME` and `FORGET` get `ERR no_such_runner` for a name that the server doesn't know. `FORGET` frees the runner's place at once, and it no longer counts for `STUCK`.
- Until a runner's disconnect has been saved, `FORGET` and an administrator's `ABANDON` get `ERR busy`, and it's listed as `connected` unless the disk is full.
- "Recently seen" is ten minutes from the end of the runner's connection. If the server was stopped or its disk was full before it could save that, they start when it can. If the clock is put back, a runner counts while the clock is within ten minutes of when it left.
- `STUCK` lists up to 1,000 jobs at a time, and `RUNNERS` up to 1,000 runners. The name that `RUNNERS` starts after has to be well formed, but needn't be known.

### When there's no room

- A new job gets `ERR full` once 100,000 are queued, or if memory is short. That's at about half of the limit on a small server, and up to 70% on a large one. Writing a snapshot can make memory short for a moment.
- The room that a job took comes back when it ends, apart from what `STATUS` and `TRIES` remember, which takes up to about 4 MB in all.
- A job whose label set isn't yet in line also gets `ERR full` if 1,200 sets are, or if 1,000 are and `STUCK` would list it at that moment. A job that has been accepted stays, even if it then becomes stuck.
- The server knows up to 10,000 runners, or one for each 64 KB of its memory limit if that's under 625 MB. To make room, it forgets those that aren't recently seen, drained or holding a job. If there's still no room, a new name gets `ERR full`.
- A server that's restarted with less memory keeps the runners that it knew, so it may take several `FORGET`s to get under its new quota. Until then it may have no room for a job, or for all of its connections.
- A connection gets `ERR full` when all places are taken. There's a place for each 128 KB of the memory limit, up to three quarters of the limit on open files. A server with under 32 MB has fewer: 64 at 16 MB, and 12 more for each further MB.
- Any change gets `ERR full` while the disk is full, including a runner's sign-in. A runner that leaves meanwhile starts its grace, and is listed as `recent`. Its offer returns up to a second after the disk has room again.
