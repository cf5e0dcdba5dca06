# Reviews

The four bugs below have been fixed, and the owner has answered the questions. NOTES.md has the rules as they are now.

## 2027-01-07, at e5df858

Two bugs, both seen in the built server.

### Bugs

**1. Runners that come back well within their grace lose their jobs, if an administrator is paging through `STUCK` on a large farm.**

Input, where L is the 31 labels `0000000000` to `0000000030`:
1. 9,000 runners each sign in as `r<i>` with `L,h<i>`, and leave.
2. Submit 3,000 jobs as `SUBMIT L,x<i mod 990> | m`. They're all stuck, and a page of `STUCK` takes about 2.5 s.
3. 300 more runners, with the label `solo`, each take and acknowledge a `SUBMIT_RETRY 1 5 solo | deploy`.
4. Those 300 all disconnect, as in a network blip. After 0.3 s, an administrator starts to ask for each page of `STUCK` in turn. By 0.6 s, all 300 have connected again and sent their sign-ins.

Right answer: each gets `OK running id`. It was away for 0.6 s of a 5 s grace, and rule 15 in NOTES.md says that it keeps its job. README.md said that a try is never lost sooner than its grace, and that the delays only make it later.

What it did: 217 of the 300 got `OK idle` (226 on a second run). Their jobs were `lost`, and their `DONE` got `ERR not_yours`. With a 10 s grace, 113 were lost. With just 20 runners and a 2 s grace, 10 and 15 were. Without the `STUCK`, none was, even at 2 s. A runner that came back alone always kept its job.

**2. A small server that has worked off a full backlog refuses every new job until it's restarted, though it's empty.**

Input: start with `STET_MEMORY=24M` and no data. From 20 pipelines, send `SUBMIT linux | make test` until it gets `ERR full`, which is after 65,542 jobs. Have 20 runners take, acknowledge and finish them all, and leave. Then submit one more.

Right answer: `OK 65543`. No job is queued or held, no runner is connected, and nobody has a request left that would free anything. The same data, under the same limit, accepts that job straight after a restart.

What it did: `ERR full`, and the same 130 s later, while `STUCK` got `OK 0` and a runner's `NEXT 0` got `NONE`. It's the same at 16M and 28M, at 20M after the third backlog, and at 32M if 200 runners with 31 labels of ten characters have signed in first. I didn't see it at 40M or 64M.

### For the owner to decide

README.md or NOTES.md names each of these, or it looks deliberate. I tried each one.

- **Should an offer have a deadline?** A runner that never sent `ACK`, but sent `STATUS` every 10 s, still had its offer after 140 s. An idle runner with the same labels got `NONE`, and `STUCK` didn't list the job.
- **May a newer job overtake one whose runner has just dropped?** When a second runner sent `NEXT 0` straight after the first disconnected, it got the newer job 92 times in 200.
- **Should a runner's name be protected?** All runners share a token. So a second machine that signed in as `ann` while she was away replaced her labels, was told `OK running 2`, and ended that job as `succeeded`. Two machines that are given one name by mistake could do this.
- **Are the delays on a very large farm acceptable?** Every other client waits through them. With 10,000 runners, 990 stuck label sets and the longest labels, each page of `STUCK` took 5 to 6 s, where README.md says "over 2 s". With 9,000 runners waiting, 20 jobs with new label sets took 65 s to submit.
- **Should stuck jobs be able to take all the room?** At 32M, 3,664 jobs of 4 KB with a mistyped label made the server refuse one that a runner was waiting for.
- **Should a place be kept for an administrator?** At 32M, with 256 pipelines connected, an administrator got `ERR full`.
- **Should a `LABELS` line that isn't UTF-8 close the connection?** `LABELS café` in Latin-1 got `ERR unknown_command` and was cut off, which starts the runner's grace. The ticket and NOTES.md say that a bad list gets `ERR bad_labels` and stays open.
- **Should spaces inside a label count?** A job for `big  disk`, with two spaces, is stuck beside a runner with `big disk`. That fits SPEC.md, which only trims, but rule 7 in NOTES.md says that spacing makes no difference.
- **Is two minutes soon enough to notice a silent runner?** One that went silent in `NEXT` stayed `connected` for that long, so it can't be forgotten or sign in again meanwhile. README.md says "about a minute".

### What else I tried, and found right

- 30,000 random steps against a model of my own, over real sockets, with every command, kills and clean stops. `STATUS`, `TRIES`, `STUCK` and `RUNNERS` were compared as it went.
- 32,000 offers to 30 waiting runners that dropped and changed their labels. None was left waiting beside a job that it could run.
- The edges of labels, names, payloads, numbers and lines, lines that were cut off, half-closed connections, and wrong tokens.
- 99,980 of the largest jobs, through all the pages of `STUCK`, a kill and a clean stop. Small servers with their memory full and nearly every connection taken.
- A full disk (by a limit on file size) during a grace, an offer and a shutdown.
- Data that was damaged, cut short, removed while in use, reached through a link, opened by a second server, or saved by the build before there were tries. A log that's cut short after a kill loads up to the cut, with a warning. The other damage stops the server from starting.

I didn't try changing the clock, or a power loss.

## 2027-01-07, second review, at 1917cef

The code is the same as above, so those two bugs stand. I looked where that review didn't, and saw two more in the built server.

### Bugs

**3. When many runners reconnect at once, as after any restart, those at the back lose their jobs though they came back in time.** It breaks the same rule as bug 1, but needs no administrator, no stuck job and no long labels, and the server's processor is mostly idle.

Input, with no memory limit set:
1. Submit `SUBMIT_RETRY 1 5 linux | x` 9,000 times.
2. 9,000 runners sign in as `r<i>` with `linux`, and each takes and acknowledges a job.
3. Stop the server with SIGTERM, and start it again.
4. As soon as it says that it's listening, all 9,000 connect and send their sign-ins. That takes 0.3 s.

Right answer: each gets `OK running id`. Every grace starts again after a restart, each runner was back 0.3 s into its 5 s, and rule 15 in NOTES.md says that it keeps its job. The ticket that added graces says "Our own trouble doesn't count against a runner". Letting callers in slowly is fine, but taking their jobs meanwhile isn't.

What it did: it took 8.8 s to answer them all, and 5,236 got `OK idle`, so their only try was gone. Other runs:

| Runners | Grace | What happened | All had sent their sign-ins in | Got `OK idle` |
|-|-|-|-|-|
| 9,000 | 5 s | a kill and a start | 0.3 s | 5,212 |
| 9,000 | 10 s | SIGTERM and a start | 0.3 s | 0 |
| 3,000 | 3 s | SIGTERM and a start | 0.1 s | 899 |
| 1,000 | 1 s | SIGTERM and a start | 0.04 s | 308 |
| 3,000 | 2 s | all dropped and reconnected, with no restart | 0.1 s | 712 |

**A stranger with no token can do it to a lone runner.** `ann` acknowledges a `SUBMIT_RETRY 1 2 linux | deploy`, and disconnects. The stranger opens 4,000 connections and sends nothing. ann connects and sends her sign-in 0.11 s after she left. It was answered over 3 s later with `OK idle`, and the job was `lost`, in both of two runs.

**4. A very small server whose memory is full cuts off runners as they report their jobs' ends.** This is minor, since it takes the longest labels and nearly every connection.

Input: start with `STET_MEMORY=16M` and no data.
1. Submit and cancel `SUBMIT linux | x` 65,530 times.
2. Submit `linux` jobs with 4,096-byte payloads until one gets `ERR full`, which is after about 1,100.
3. 120 runners sign in, each with `linux` and the same 31 labels of 64 characters. There are 128 places.
4. All send `NEXT 0`, then all send `ACK`, and then all send `DONE id succeeded`.

Right answer: every `DONE` gets `OK`. README.md says that when memory is short, runners are still served, and NOTES.md says that jobs leave room for every connection.

What it did: 52 to 74 of the connections were reset with no reply, in each of four runs, and the log had `task stopped: Memory`. In the three runs where I looked, all but one of their jobs stayed `running`. With runners working at their own pace, I also saw it once at 16M after 32,760 ended jobs, and once at 20M with 154 runners. I didn't see it at 24M, 32M, 40M, 48M or 64M, with labels of ten characters, or before any job had ended.

### For the owner to decide

NOTES.md allows both of these. I tried each.

- **Should a job that keeps killing its runner before `ACK` ever end?** An offer that isn't acknowledged uses no try, and the job returns to the front. Three runners that dropped on being offered job 1 got it 300 times in 300, and never reached job 2. `TRIES 1` said `OK 0 1 600`, and `STUCK` listed nothing. Nor can a runner turn down a job that it can't start: `ABANDON` and `DONE 1 failed` get `ERR not_started`.
- **Should a runner that's turned away for lack of a place lose its job?** At 32M, pipelines took every place while `ann` was away. She tried to sign in each second of her 5 s grace, got `ERR full` each time, and her job was `lost`. The same reply for a full disk starts her grace again, and she can't tell the two apart.

### What else I tried, and found right

- The server's date moved by ten minutes, an hour and a year either way, to 1970, and 200 years ahead, by tracing its system calls. Graces, waits, the order of jobs, `RUNNERS` and `STUCK` followed NOTES.md.
- Writes and syncs that failed with `EIO` or `ENOSPC`, always or now and then, and syncs that took 6 s, during graces, an offer and a stream of jobs. After a kill, every confirmed job was there under its id, and none that got `ERR full` was.
- Servers of 32M, 64M and 200M, filled with five shapes of job and a full quota of runners, with and without 100,000 ended jobs. Each loaded again under the same limit after a kill, a stop and a full disk.
- Hundreds of pipelines submitting in bursts to a small server, 8,000 waiting runners, and 490,000 jobs with ever new runner names and label sets at 40M, where memory stayed level.
- 99,000 jobs of 4 KB in steady use for 150 s, while runners with a 1 s grace died or came back. No loss was early or late.
- Upgrades from four earlier builds, back to 6069e44, and a rollback from `LABELS`. The three builds from before tries refuse today's data and leave it unharmed.
- Payloads and labels that look like HTTP, payloads with Unicode spaces and line breaks, odd tokens, and strangers holding every place, who gave way to a runner.

I didn't try a power loss.
