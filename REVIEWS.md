# Reviews

## 2027-01-07, at e5df858

Two bugs, both seen in the built server.

### Bugs

**1. Runners that come back well within their grace lose their jobs, if an administrator is paging through `STUCK` on a large farm.**

Input, where L is the 31 labels `0000000000` to `0000000030`:
1. 9,000 runners each sign in as `r<i>` with `L,h<i>`, and leave.
2. Submit 3,000 jobs as `SUBMIT L,x<i mod 990> | m`. They're all stuck, and a page of `STUCK` takes about 2.5 s.
3. 300 more runners, with the label `solo`, each take and acknowledge a `SUBMIT_RETRY 1 5 solo | deploy`.
4. Those 300 all disconnect, as in a network blip. After 0.3 s, an administrator starts to ask for each page of `STUCK` in turn. By 0.6 s, all 300 have connected again and sent their sign-ins.

Right answer: each gets `OK running id`. It was away for 0.6 s of a 5 s grace, and rule 15 in NOTES.md says that it keeps its job. README.md said that a try is never lost sooner than its grace, and that the delays only make it later.

What it did: 217 of the 300 got `OK idle` (226 on a second run). Their jobs were `lost`, and their `DONE` got `ERR not_yours`. With a 10 s grace, 113 were lost. With just 20 runners and a 2 s grace, 10 and 15 were. Without the `STUCK`, none was, even at 2 s. A runner that came back alone always kept its job.

**2. A small server that has worked off a full backlog refuses every new job until it's restarted, though it's empty.**

Input: start with `STET_MEMORY=24M` and no data. From 20 pipelines, send `SUBMIT linux | make test` until it gets `ERR full`, which is after 65,542 jobs. Have 20 runners take, acknowledge and finish them all, and leave. Then submit one more.

Right answer: `OK 65543`. No job is queued or held, no runner is connected, and nobody has a request left that would free anything. The same data, under the same limit, accepts that job straight after a restart.

What it did: `ERR full`, and the same 130 s later, while `STUCK` got `OK 0` and a runner's `NEXT 0` got `NONE`. It's the same at 16M and 28M, at 20M after the third backlog, and at 32M if 200 runners with 31 labels of ten characters have signed in first. I didn't see it at 40M or 64M.

### For the owner to decide

README.md or NOTES.md names each of these, or it looks deliberate. I tried each one.

- **Should an offer have a deadline?** A runner that never sent `ACK`, but sent `STATUS` every 10 s, still had its offer after 140 s. An idle runner with the same labels got `NONE`, and `STUCK` didn't list the job.
- **May a newer job overtake one whose runner has just dropped?** When a second runner sent `NEXT 0` straight after the first disconnected, it got the newer job 92 times in 200.
- **Should a runner's name be protected?** All runners share a token. So a second machine that signed in as `ann` while she was away replaced her labels, was told `OK running 2`, and ended that job as `succeeded`. Two machines that are given one name by mistake could do this.
- **Are the delays on a very large farm acceptable?** Every other client waits through them. With 10,000 runners, 990 stuck label sets and the longest labels, each page of `STUCK` took 5 to 6 s, where README.md says "over 2 s". With 9,000 runners waiting, 20 jobs with new label sets took 65 s to submit.
- **Should stuck jobs be able to take all the room?** At 32M, 3,664 jobs of 4 KB with a mistyped label made the server refuse one that a runner was waiting for.
- **Should a place be kept for an administrator?** At 32M, with 256 pipelines connected, an administrator got `ERR full`.
- **Should a `LABELS` line that isn't UTF-8 close the connection?** `LABELS café` in Latin-1 got `ERR unknown_command` and was cut off, which starts the runner's grace. The ticket and NOTES.md say that a bad list gets `ERR bad_labels` and stays open.
- **Should spaces inside a label count?** A job for `big  disk`, with two spaces, is stuck beside a runner with `big disk`. That fits SPEC.md, which only trims, but rule 7 in NOTES.md says that spacing makes no difference.
- **Is two minutes soon enough to notice a silent runner?** One that went silent in `NEXT` stayed `connected` for that long, so it can't be forgotten or sign in again meanwhile. README.md says "about a minute".

### What else I tried, and found right

- 30,000 random steps against a model of my own, over real sockets, with every command, kills and clean stops. `STATUS`, `TRIES`, `STUCK` and `RUNNERS` were compared as it went.
- 32,000 offers to 30 waiting runners that dropped and changed their labels. None was left waiting beside a job that it could run.
- The edges of labels, names, payloads, numbers and lines, lines that were cut off, half-closed connections, and wrong tokens.
- 99,980 of the largest jobs, through all the pages of `STUCK`, a kill and a clean stop. Small servers with their memory full and nearly every connection taken.
- A full disk (by a limit on file size) during a grace, an offer and a shutdown.
- Data that was damaged, cut short, removed while in use, reached through a link, opened by a second server, or saved by the build before there were tries. A log that's cut short after a kill loads up to the cut, with a warning. The other damage stops the server from starting.

I didn't try changing the clock, or a power loss.
