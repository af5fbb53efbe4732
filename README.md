# Bank file exchange mailbox

A payments company and its banks exchange settlement files every day, and processing one twice or out
of turn moves money wrongly. This HTTP service stands between them. It hands files over in order,
decides who wins when a recall races a pickup, and tells operations staff why any exchange is stuck.
It never looks inside a file.

## How it works

The company and each bank are **parties**, and the operations staff are **operators**. An operator
opens a **channel**, which carries files one way, from a sender to a receiver.

The sender **deposits** each file under a number, so `payouts:2` is file 2 of the channel `payouts`.
The receiver **picks up** the file whose turn it is, downloads it, and accepts or rejects it. It's
never given two of a channel's files at once. A file may name **prerequisites**, which are other files
that have to be accepted before it goes. It may also have a **cut-off**, and it **expires** if it
hasn't been picked up by then.

A file's first bytes are its **revision** 1. The sender adds another revision by **correcting** the file
with new bytes, or by **reoffering** bytes that came to nothing. It can also **recall** a revision. That
works at once before the pickup, and needs the receiver's agreement afterward.

| Word | What it means |
|-|-|
| Waiting | The revision is still to be picked up. |
| Out | The receiver has picked the revision up, and hasn't settled it. |
| Settled | The revision was accepted, rejected, recalled or replaced, or it expired. A file is settled when all its revisions are. |
| Pending | The file has a revision that's waiting or out. |
| Void | The file is settled, and none of its revisions was accepted. |
| Action | This is an acceptance, a rejection, a recall or the answer to a recall. |

NOTES.md has the rules that must always hold, the choices that SPEC.md left open, and the known limits.

## Running it

Build the server, and start it with one operator, ada.

    stet build
    OPERATOR_TOKENS=ada:a-long-random-operator-token tmp/main

`OPERATOR_TOKENS` lists the operators, as `name:token,name:token`. The server listens on `HOST`
(127.0.0.1) and `PORT` (8080), and keeps everything in the folder `DATA` (data). It speaks plain HTTP,
so put it behind a proxy that has TLS, and list its public names in `HOSTS`.

Run this example in another shell, against a server that has no data yet. It needs curl, and jq to pick
out the parts of a long reply that matter. Each line that starts with `$` is a command, and its reply
follows it. First, ada registers the company paylo and the bank zenith, opens a channel between them,
and issues a key to each.

```console
$ api() { token=$1 route=$2; shift 2; curl -s "127.0.0.1:8080$route" -H "Authorization: Bearer $token" "$@"; echo; }
$ ada=a-long-random-operator-token
$ api $ada /parties --json '{"name": "paylo"}'
{"name":"paylo"}
$ api $ada /parties --json '{"name": "zenith"}'
{"name":"zenith"}
$ api $ada /channels --json '{"name": "payouts", "sender": "paylo", "receiver": "zenith"}'
{"name":"payouts","sender":"paylo","receiver":"zenith"}
$ paylo=$(api $ada /parties/paylo/keys -X POST | jq -r .token)
$ zenith=$(api $ada /parties/zenith/keys -X POST | jq -r .token)
```

paylo deposits Tuesday's file before Monday's. The channel is blocked, and ada can see why.

```console
$ printf Tuesday | api $paylo /channels/payouts/files/2 -T - | jq -c '{outcome, status: .file.status}'
{"outcome":"deposited","status":"waiting"}
$ api $ada /channels/payouts | jq -c '{state, message: .why[0].message}'
{"state":"blocked","message":"payouts:2 comes after payouts:1, which paylo hasn't deposited."}
```

Once Monday's file is there, zenith picks that up first, downloads it and accepts it.

```console
$ printf Monday | api $paylo /channels/payouts/files/1 -T - | jq -c '{outcome, status: .file.status}'
{"outcome":"deposited","status":"waiting"}
$ api $zenith /channels/payouts/pickup -X POST | jq -c '.file | {number, revision, status, kind}'
{"number":1,"revision":1,"status":"collected","kind":"original"}
$ api $zenith /channels/payouts/files/1/revisions/1/content
Monday
$ api $zenith /channels/payouts/files/1/revisions/1/accept -X POST | jq -c '{number, revision, status}'
{"number":1,"revision":1,"status":"accepted"}
```

Sending the same bytes again changes nothing, and other bytes under the same number are refused.

```console
$ printf Monday | api $paylo /channels/payouts/files/1 -T - | jq -c '{outcome, status: .file.status}'
{"outcome":"unchanged","status":"accepted"}
$ printf 'Monday, mended' | api $paylo /channels/payouts/files/1 -T -
{"error":"different_bytes","message":"that number has other bytes, so send a correction"}
```

So paylo corrects both files. zenith never saw Tuesday's, which is silently replaced. But it has
accepted Monday's, so that correction comes next, marked as a reversal of revision 1.

```console
$ printf 'Tuesday, mended' | api $paylo /channels/payouts/files/2/revisions/2 -T - | jq -c '{outcome}'
{"outcome":"replaced"}
$ printf 'Monday, mended' | api $paylo /channels/payouts/files/1/revisions/2 -T - | jq -c '{outcome}'
{"outcome":"reversal"}
$ api $zenith /channels/payouts/pickup -X POST | jq -c '.file | {number, revision, kind, reverses}'
{"number":1,"revision":2,"kind":"reversal","reverses":1}
```

## Routes

FILE stands for `/channels/:channel/files/:number`, and REVISION for `FILE/revisions/:revision`. Both
count from 1. A refusal is `{"error": CODE, "message": …}`. A list takes `limit`, and `from`, which is
the `next` of the page before. A parameter that it doesn't take gets 400 `bad_query`, whose message
names those that it does.

| Who | Route | What it does |
|-|-|-|
| Operator | `POST /parties` `{name}`, `GET /parties` | Registers and lists companies and banks |
| Operator | `POST /parties/:party/keys`, `DELETE /parties/:party/keys/:id` | Issues a key, whose `token` is shown once, or revokes one |
| Operator | `POST /channels` `{name, sender, receiver}` | Opens a channel between two different parties |
| Sender | `PUT FILE?after=CHANNEL:NUMBER` | Deposits the body. `after` is optional, and may be repeated |
| Sender | `PUT REVISION` | Corrects a file, by sending its next revision |
| Sender | `POST REVISION/recall` `{reason}` | Recalls it |
| Sender | `POST REVISION/reoffer` `{reason}` | Offers its bytes again, as the next revision |
| Receiver | `POST /channels/:channel/pickup` | Takes the file whose turn it is, or gets 204 |
| Receiver | `POST REVISION/accept`, `POST REVISION/reject` `{reason}` | Settles it |
| Receiver | `POST REVISION/agree-recall`, `POST REVISION/refuse-recall` | Answers a request to recall it |
| Either end | `GET REVISION/content` | Downloads it. The receiver has to have picked it up |
| All three | `GET /channels/:channel/files`, `GET FILE` | Shows files, with each revision's history |
| All three | `GET /channels?state=blocked`, `GET /channels/:channel` | Shows channels as `idle`, `ready` or `blocked`, and `why` |
| All three | `GET /cutoffs?since=TIME&until=TIME` | Lists the `revisions` that have a cut-off |
| Anyone | `GET /healthz` | Says that the server is up |

### Deposits

A new file gets 201. A resend, which has the same bytes under the same number, gets 200 `unchanged`.
Other bytes under a used number get 409 `different_bytes`, and the same bytes with another `after` get
409 `different_prerequisites`. If several revisions have the bytes, a resent deposit is about the
earliest, and a resent correction about the one that it names.

### Cut-offs

A deposit, a correction or a reoffer may have `cutoff=TIME` in its query, in RFC 3339 with `Z` or an
offset, as in `2099-01-01T15:00:00%2B01:00`. The revision shows it in UTC. A correction that gives
none keeps that of a waiting revision which it replaces. A new revision whose cut-off isn't in the
future gets 409 `cutoff_passed`. A resend or a repeat may give the stored cut-off or none, and gets
409 `different_cutoff` for another. A cut-off can't be changed, so to move one, recall the revision
and reoffer it.

Give the cut-off again with a correction. If the revision that it's meant to replace expires first,
even during the upload, there's no cut-off left to keep, so the correction goes out late with none.
One that gives the cut-off gets `cutoff_passed` instead.

A revision that's still waiting at its cut-off is `expired` as of then, even if the server was down,
and counts as a withdrawn one does. One that was picked up in time carries on. A reply shows every
expiry that was due when its call was made, and isn't kept waiting by cut-offs that go on passing.

`GET /cutoffs` goes by cut-off, channel, number and revision. It leaves out `replaced` revisions, and
those that the caller may not see. Its bounds are optional, and include `since` but not `until`.

### Prerequisites

A prerequisite may be in any channel that the sender is an end of, and needn't exist yet. It's met
while it has an accepted revision and no unsettled one. A file that would end up waiting for itself
gets 409 `circular_wait`. That counts the correction that a prerequisite needs if it's void, or would
need if it's out and then rejected. A file's prerequisites can't be changed, so to drop one, recall
the file and use a new number.

### Pickups

Until the receiver settles a file, each pickup returns it again with `is_repeat` true. So
record a file's channel, number and revision when you process it, and on a repeat, look there first.

### Recalls

An action that comes too late gets 409, whose code is the revision's status. A recall that the
receiver has refused can't be asked for again.

| The revision is | A recall gets |
|-|-|
| `waiting` | 200 `withdrawn`. The receiver never gets it |
| `collected` | 202 `recall_requested`, which the receiver sees on a pickup or in `GET FILE`. It agrees (`recalled`), refuses (`recall_refused`), or accepts or rejects the file anyway |
| `accepted`, `rejected`, `replaced`, `expired` or `recall_refused` | 409 |

### Corrections

The reply's `outcome` says what the service decided.

| Earlier revisions | `outcome` | The `kind` that the receiver sees |
|-|-|-|
| None was picked up, was recalled or expired | `replaced` | `original` |
| One is accepted, or picked up and unanswered | `reversal` | `reversal`: to accept it, undo the revision in `reverses`, and then process this one |
| Otherwise, one was rejected, was recalled or expired | `resubmission` | `resubmission`: there's nothing to undo |

If the unanswered revision is then rejected or recalled, it's no longer reversed. If the reversal
itself is rejected, is recalled or expires, its original stands. It then counts as a met
prerequisite, and the next correction reverses it again. So check a reversal before you undo anything.

### Reoffers

A file's latest revision can be reoffered if it's `expired`, `withdrawn`, `rejected` or
`recalled`. That's a correction with the same bytes, and the reason in its first event. A repeat gets
200 `unchanged`, with the revision that it made. Otherwise another status gets 409 with that status as
its code, and failing that, an earlier revision gets 409 `wrong_revision`.

### Explanations

A channel is `idle` if all its files are settled, `ready` if a pickup would get a new file, and
otherwise `blocked`. Its `why` is a list of steps. Each step has a `cause`, a `message`, the `file` at
the front and `since` when, any file that it `needs`, and the party that it's `waiting_on`. The causes
are `awaiting_pickup`, `awaiting_answer`, `awaiting_recall_answer`, `missing_file`,
`prerequisite_missing`, `prerequisite_void` and `prerequisite_pending`. After the last of those,
operators also get the prerequisite's own channel, and so on down to the party that has to act. A
receiver gets no step about a prerequisite, and no `since` until it has picked the file up. Only a
file's first unmet prerequisite is explained, in order of channel and number.

A `prerequisite_void` step also has `ended`, about the latest revision of the file that it needs. That
has its `revision`, its `status` (`expired`, `withdrawn`, `rejected` or `recalled`), `at` when it got
that status, and the `reason` that the receiver gave to reject it or the sender gave to recall it. An
expiry has no reason. The `message` says the same, without the reason, and names the ways out: a
correction or a reoffer while the prerequisite has revisions left, or a recall of the file that waits.

A void prerequisite that has revisions left may be unable to go again until higher numbers in its
channel are accepted. An operator's message then names the highest of them, and says that it has to be
accepted first.

| That file is | The operator's step |
|-|-|
| Pending | Has no `waiting_on`, and the explanation goes on with that channel |
| Missing or void | Is waiting on its sender, to deposit it, or to correct or reoffer it |
| Void, with no revisions left | Is waiting on the sender of the file that waits, to recall that |

If a party's file waits for one that the party itself receives, its `ended` and `message` are about
the latest revision that it picked up. If it picked up none, it gets no `ended`.

### Limits

A file may have 256 MiB, 32 prerequisites and 100 revisions, and a reason 1,000 bytes. A
sender may store 1 TiB in a million revisions, and a reoffer counts in full. A name is
1 to 64 of `a-z`, `0-9` and `-`.

### A full server

New revisions get 507 once data takes 71% of the memory limit (`STET_MEMORY`), and
uploads do once the disk has less free than twice the store's size. Recalls, answers to recalls,
rejections, acceptances and pickups still get their usual replies. The room for them lasts for at least
a hundred with the longest reasons, on files of one revision, given a limit of 64M or more. All parties
share it. Once it's used up, a recall can get 507 while the pickup of that file still works, so add
memory or disk when deposits are first refused.

- In memory, it runs to 77% of the limit. That's 4 MB at 64M, and an action takes a little more than its
  reason. Expiries use it too, and took up to two thirds of it when every file expired.
- If something else fills the disk to the last byte, about 600 KB is left. Each action, pickup or expiry
  then writes its whole file, which for one revision is 0.2 to 5 KB, so many expiries can use that up.

## What's proved and what's tested

These promises are proved, so they hold for every sequence of requests, and not just those that a test
tried.

1. **No file goes out of turn.** A revision's first pickup comes after every lower number is settled and
   its prerequisites are accepted, and before its cut-off.
2. **A recall and a pickup never both win.** The receiver can't pick up or download a revision that was
   withdrawn. Once it has picked one up, the sender can't take that back without its agreement.
3. **The same bytes are never accepted twice under one number.** A resend adds nothing, and a settled
   revision is never handed out again. One that's still out is handed out again only as a marked repeat.
4. **Bytes are never swapped.** Other bytes get in only as a new revision, and one that follows an
   accepted revision is marked as a reversal.
5. **Only a channel's two ends can download its files.** The receiver can do so only after its pickup.
6. **A history is never rewritten.** Each event stays as it was recorded.

A bank will also ask about some things that are only tested. Those are that what was confirmed
survives a crash, that each request runs as the party whose key it has, that recalls still work on a
full server, and that an explanation is worded rightly.

The proofs take the server library's word for storage, uploads, JSON and sign-in, and say nothing of a
request that panics, or that runs out of time, memory or disk. `stet prove --thorough` checks them,
and `stet test --thorough --scripts` runs the tests. The rest of this page has the full account.

### Proved of the stored data

These are proved for every route, including any that's added later.

- A revision is first picked up only when every lower number is settled, its prerequisites are
  accepted, and no other file of its channel is out. A settled revision is never picked up.
- Only the sender adds or recalls a revision, and only the receiver picks one up. From then on, only
  the receiver can settle it. A settled revision stays so. No revision is removed, or has its bytes,
  its cut-off or its prerequisites changed.
- No revision is added, first picked up, withdrawn or replaced at or after its cut-off. Only one
  that's still waiting then expires, and it's never picked up afterward.
- Under one number, the same bytes are never accepted twice. They come again only in the very next
  revision, with a reason, after they've expired or been withdrawn, rejected or recalled.
- A revision that's `replaced` has a later one.
- A history only grows, by one event that has the time of its change, or the cut-off for an expiry.
  It ends with the status.
- Files never wait for each other in a circle, through any number of channels, or through the
  correction of a void prerequisite. A file waits only for files in its sender's own channels.
- Only operators set up parties, keys and channels. A channel's two ends differ, and never change.

The proofs about lower numbers and circles start from an empty store. The server doesn't check those
two rules against the data that it starts with. If data from an older build has a circle through a
void prerequisite, recall the file that waits for it.

### Proved of requests

These are proved of the functions that the routes call. They're about what's stored,
and leave out the quota.

- A new deposit stores its bytes, its cut-off, and exactly the prerequisites in `after`. If it has
  no prerequisites, it's never refused as a circle.
- A deposit under a used number changes nothing. It succeeds exactly if its bytes, its prerequisites
  and any cut-off that it gives are already there.
- A correction that names the next revision and has new bytes is stored, with the `outcome` in the
  table above. It's refused only at 100 revisions, for a cut-off that has passed, or as a circle. It
  inherits a cut-off only as described above. Bytes that are already there change nothing.
- A reversal names the latest earlier revision that's accepted or still out.
- A reoffer adds one revision with the same bytes, its reason and its own cut-off. It has to name the
  latest revision, which has to be expired, withdrawn, rejected or recalled. Beyond that, it's refused
  only as a correction is. A repeat changes nothing.
- Recording an expiry adds one event to that revision, and changes nothing else in the file.
- A recall gets 200 exactly if its revision is then stored as `withdrawn` or `recalled`, and withdraws
  it exactly if it was still waiting. Each action succeeds exactly if it's in time or is a retry,
  records its reason, and leaves every other revision alone.
- Each action's handler passes on its own action, revision and reason. A pickup changes only the
  revision that it hands out, and a correction changes no earlier one but to replace one that's waiting.
- The reply to a deposit, a correction, a reoffer, a pickup or an action shows its revision as it's
  stored.
- A download is allowed exactly to the sender, and to the receiver once its pickup is recorded. What
  the route sends is the revision that was allowed.
- A pickup gets nothing only if all files are settled, or the first unsettled one has a missing number
  before it or a prerequisite that isn't accepted.
- The explanation that operators get is empty only if all files are settled. Each step names the file
  at the front, and one file that holds it up, if any does.
- The last step names the receiver of a file that's ready or out, or the sender of one that's missing or
  void. If a void one has used all its revisions, it names the sender of the file that waits.
- An operator's step about a void prerequisite with revisions left goes by the highest number in its
  channel that it waits for, if there is one. Correcting or reoffering the void file that the last step
  goes by isn't refused as a circle. That the message names that same file is only tested.
- Only a `prerequisite_void` step has `ended`. Operators and the prerequisite's sender always get it,
  for the latest revision. Its status is `expired`, `withdrawn`, `rejected` or `recalled`. Its status,
  time and reason are those of the last event in that revision's history, except that a `recalled` one
  has the reason of the request to recall it.

### Proved of secrets

These are proved of those functions too. NOTES.md lists what a receiver may work out.

- What a receiver gets when it views a file, asks to download it, or is refused an action or a reoffer
  tells it nothing of the file's prerequisites, or of revisions that it didn't pick up. Nor does an
  item of `GET /cutoffs`. The exceptions are whether the file is pending, and the numbers and kinds of
  the revisions that it did pick up.
- In those same cases, a party that's neither end is answered as if the channel didn't exist.
- A party gets only the step about its own channel. The channel's receiver gets no step about a
  prerequisite, and gets `since` only while a file is out.
- If a party's own file waits for one that it receives, its `ended` is about the latest revision that
  it picked up. That step, message included, tells it nothing of the revisions that it didn't pick up,
  apart from the exceptions above and whether the file has used all its revisions.

### Only tested

No proof covers the following, so they rest on the tests.

- That a key signs in as its own party, that each path has the right handler, and that a handler
  passes on its caller and sends the answer. The proofs of when a change succeeds start after the
  caller and the query are checked, so it's only tested that a good request gets that far.
- That every call from a cut-off on is told that the revision has expired, that an expiry is on disk
  before it's shown, and that ten thousand, at once or in turn, make no call fail.
- What works on a full server.
- That a list refuses other parameters.
- Which forms of a time are accepted, and that a cut-off is read as the right moment, offset included.
- That a resend may give its prerequisites in another order.
- The quota.
- That `circular_wait` is given only for a real circle, other than to a void file.
- An explanation's wording and `since`, that its message agrees with `ended`, which answer it says is
  awaited, and that making it never panics for a reason other than a circle.
- Which rows a list has, and that lists, cursors, headers, pickups, uploads and the other steps'
  messages give no secret away. Nothing checks what a reply's timing tells.
- That a change doesn't walk its channel's backlog, other than the files with prerequisites that the
  search for a circle needs.
- Revoking keys, and what survives a crash.

The tests compare random histories and their explanations with a plain model, play scenes twice with
different secrets, race recalls, corrections and cut-offs against pickups, set the clock back, crash
the server at each write, fill its disk and its memory, and send the largest file and ten thousand
expiries through the built program. The scripts in slow/, which are run by hand, fill a sender's quota
of revisions, and have files expire while memory is full, or on a disk that strace makes slow.
