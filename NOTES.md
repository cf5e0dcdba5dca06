# Notes

## Rules that must always hold

1. A job only goes to a runner that has every label it requires.
2. A runner gets the oldest queued job that it can run, and isn't left waiting while there is one.
3. No job is held by two runners at once.
4. A job whose runner disconnects before acknowledging it is back at its original place in line.
5. What the server has confirmed survives a restart, and a job never vanishes before it has ended.
6. A canceled job is never handed out, and a drained runner gets nothing new.
7. The case, order and repetition of labels make no difference, and nor do spaces around them. Spaces inside a label count.
8. A job keeps the labels and payload that it was submitted with.
9. A refused request changes nothing.
10. `STUCK` lists exactly the queued jobs that no undrained runner, connected or recently seen, could run.
11. Below 1,200 label sets in line, a job that isn't stuck is never refused for its label set.
12. `RUNNERS` tells the truth about every runner that the server knows, and its pages skip none.
13. A drain ends only by `RESUME` or `FORGET`, and forgetting a runner never loses or changes a job.
14. A job is never started more often than its tries allow, and only the runner that holds it now can report its end.
15. Only `DONE`, `CANCEL` or `ABANDON` takes a running job from a runner that's connected or still within its grace. One that's back within its grace keeps its job, unless the server is over a minute behind.
16. While the server can save, no job stays `running` more than two seconds after its grace has run out, or a minute more if the server is behind.
17. A runner's labels are those of its latest accepted sign-in or `LABELS`, even after a restart, and nobody else can change them.
18. Changing labels never ends a drain, uses a try, or takes away a job that the runner has acknowledged.
19. While each connection has one request under way, short memory never cuts off a runner, or refuses a job once all jobs have ended. The exception is a server that's restarted with too little memory for its known runners.
20. After `LABELS`, an offer that hasn't been acknowledged stands if the new labels cover the job. Otherwise it's back at its original place with no try used, and the runner's `ACK` gets `ERR not_yours`.

## Other rules

- A list has up to 32 labels once it's normalised. Each is 1 to 64 printable ASCII characters, with no comma or `|`.
- A payload is trimmed, and is 1 to 4,096 bytes of UTF-8 with no byte below a space except tab. A line has up to 8,192 bytes.
- Bytes that aren't UTF-8 are refused like any other bad character in their place: with `bad_labels` in a list, `bad_token` in a token, `unknown_command` in the command, and otherwise `bad_argument`.
- A runner's name is 1 to 128 printable ASCII characters with no space, and its case matters. A second connection with that name waits up to two seconds for the first to end, and then gets `ERR name_taken`. A sign-in that looks like an HTTP request, as with the name `HTTP/1.1`, is closed with no reply.
- A runner may sign in again with other labels, or replace them all with `LABELS`, even if it's drained. Either way it keeps its acknowledged job.
- The list in `LABELS` is read as at sign-in, and may be empty. A bad one gets `ERR bad_labels`, and the connection stays open. Once the change is saved, `NEXT`, `RUNNERS`, `STUCK` and the limit on label sets go by the new labels.
- There's no limit on requests that are sent ahead of their replies.
- A connection's requests are answered in order, so a `LABELS` that's sent during `NEXT` takes effect once that wait has ended.
- Runners share a token, so any of them can sign in with a name that isn't connected, and take over its job. Each machine needs a name of its own.
- A runner holds one job. A machine with several slots connects under several names.
- The first `ACK` of each offer uses a try, and an offer that's never acknowledged uses none, however often it's dropped. Only `CANCEL` ends a job that no runner will acknowledge. `DONE` and `CANCEL` end a job whatever tries it has left.
- A try is lost when it's abandoned, or once its runner has been disconnected for the job's whole grace without a break. The runner becomes idle, and keeps any drain. If tries remain, the job is back at its original place, whatever the limits on jobs, label sets and memory, and any runner with its labels may take it. Otherwise it ends as `lost`.
- A grace runs from when the server sees the connection end, even if a full disk keeps that from being saved. Changing the clock doesn't affect it.
- A runner that goes silent is noticed after a minute, or after up to two if it was in `NEXT`.
- A runner is back in time if its whole sign-in reaches the server's machine within its grace, and is then accepted, however slowly the server gets to it.
- The server is behind while a connection or a first line that has reached its machine is still waiting for it, whoever sent that, or while callers come less than a millisecond apart. If the system's queue of 4,096 connections has overflowed, it's behind until those that were dropped have had time to try again. A connection that's silent doesn't count. A loss also waits for any slow request that's under way, such as a page of `STUCK` on a very large farm.
- A sign-in that's refused because the disk is full ends the runner's absence, so its grace starts again.
- After a restart every grace starts again, and none runs out while the server is shutting down. If the disk keeps a loss from being saved, that grace starts again once the server can save.
- A runner that returns too late gets `OK idle`, and its `ACK`, `DONE` or `ABANDON` is refused like that of any runner that doesn't hold the job.
- A runner's `ABANDON` is refused just as `DONE` would be. An administrator's gets `ERR busy` until the runner's disconnect has been saved, `ERR not_started` for a queued or offered job, and `ERR already_ended` for one that has ended.
- `TRIES`, `ABANDON` and `LABELS` work when memory is short.
- A job that was saved before there were tries has one try and 600 seconds. It has used that try if it was running or had ended, even if it was canceled while queued.
- `SUBMIT_RETRY` is like `SUBMIT` in every other rule here.
- "Recently seen" is ten minutes from the end of the runner's connection. If the server was stopped or its disk was full before it could save that, they start when it can. If the clock is put back, a runner counts while the clock is within ten minutes of when it left.
- A drained runner doesn't count for `STUCK`, so that shows the jobs that a drain has stranded. A busy runner does count, for as long as it's connected or recently seen.
- An offer has no deadline of its own. Unless `LABELS` drops a label that the job requires, it lasts as long as the runner's connection, so a restart ends it. The job is back in line once the disconnect has been saved, and until then a newer job can be handed out. That's a moment, or up to a second after a full disk has room again.
- `ACK` can be repeated. `SUBMIT` can't: sending it again after a lost reply may queue a second job.
- Any job that hasn't ended can be canceled, which frees its runner at once. The runner's `ACK` or `DONE` then gets `ERR canceled`.
- A drained runner may still acknowledge and finish the job that it holds. Its `NEXT` gets `ERR drained`, even one that's already waiting, and reconnecting doesn't undo that. Only a runner that the server knows can be drained. A drain never expires.
- `SUBMIT` gets `ERR full` once 100,000 jobs are queued, or if memory is short. That's at about half of the limit on a small server, and up to 70% on a large one, so that there's room for every connection. Any change gets it while the disk is full, including a runner's sign-in.
- The room that a job took comes back when it ends, apart from what `STATUS` and `TRIES` remember, which takes up to about 4 MB in all. Writing a snapshot can make memory short for a moment.
- Stuck jobs count toward those limits like any others, and can take all the room.
- A job whose label set isn't yet in line also gets `ERR full` if 1,200 sets are, or if 1,000 are and `STUCK` would list it at that moment. A job that has been accepted stays, even if it then becomes stuck.
- The server knows up to 10,000 runners, or one for each 64 KB of its memory limit if that's under 625 MB. To make room, it forgets those that aren't recently seen, drained or holding a job. If there's still no room, a new name gets `ERR full`. A server that's restarted with less memory keeps the runners that it knew, so it may take several `FORGET`s to get under its new quota. Until then it may have no room for a job, or for all of its connections.
- `FORGET` frees a runner's place at once, and it no longer counts for `STUCK`. An unknown name gets `ERR no_such_runner`. `FORGET` and `RUNNERS` both work when memory is short.
- A runner is listed as `connected`, and can't be forgotten, until its disconnect has been saved. If a full disk prevents that, it's listed as `recent`, with any offer that isn't back in line yet.
- `STATUS` and `TRIES` remember the last 100,000 jobs to end, and give `ERR no_such_job` for earlier ones.
- `STUCK` lists up to 1,000 jobs at a time, and `RUNNERS` up to 1,000 runners. The name that `RUNNERS` starts after has to be well formed, but needn't be known.
- A connection gets `ERR full` when all places are taken, even an administrator's, since none is kept back. A runner that's turned away like this is still away, and its grace runs on. There's a place for each 128 KB of the memory limit, up to three quarters of the limit on open files. A server with under 32 MB has fewer: 64 at 16 MB, which is the least that it starts with, and 12 more for each further MB.
- The server doesn't start unless all three tokens are set, differ and have at most 4,096 bytes. The runners' can't have a space.
