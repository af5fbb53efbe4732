# Notes

README.md explains the words that are used here.

## Rules that must always hold
1. No file is handed out before every lower number in its channel is settled and every file that it
   waits for is accepted.
2. Once the receiver may have seen a byte of a file, the sender can't take it back or swap it without
   the receiver's agreement. That's from its pickup, even if nothing has been downloaded.
3. A recall that's in time stops its revision, which is then never served. That holds even when
   deposits are refused because the server is full, within the limit that README.md gives.
4. Nothing is processed twice. Under one number, the same bytes are never accepted twice, and get a
   new revision only by their sender's reoffer. A revision that's settled is never handed out again.
5. Different bytes get in under a used number only as an explicit correction, and the receiver is
   told when it has to reverse what it accepted.
6. A revision that's still waiting at its cut-off expires. From then on it can't be picked up, and
   it's expired in the reply to every call that's made. One that anybody was shown as expired is never
   served, and one that was picked up never expires.
7. While the server has room and a working disk, ten thousand uncorrected files that expire, together
   or in turn, make no call fail.
8. Only a channel's sender sends, only its receiver answers, and no other party sees its files.
9. Both ends of a channel can see that a number is pending, but its receiver is never shown the
   file's prerequisites, or anything of a revision that it didn't pick up, not even its time.
10. Files never wait for each other in a circle, even through the correction or reoffer that a void
    prerequisite needs.
11. A channel that's stuck always has an explanation, which tells staff who has to act. The party that
    an operator's explanation ends on can do what it's asked, without `circular_wait`.
12. A revision's history is never rewritten or backdated, and ends with the status that it has now.
    An expiry is dated at its cut-off, whenever it's saved. What an explanation says of how a revision
    ended agrees with that history.
13. Whatever the service has confirmed survives a crash.

## Other rules
- A read shows the saved data as it stood at one moment, with every expiry that was due when the call
  was made. So one that had to wait can show a file as waiting whose cut-off passed meanwhile, beside
  an event that's dated a little after that cut-off.
- A rejected or expired file doesn't stop its channel. A file that mustn't go without it should name
  it as a prerequisite.
- A number that's skipped by mistake blocks its channel until a file is deposited under it.
- A reversal or a resubmission keeps its number, so it goes ahead of every higher number that hasn't
  been picked up.
- A recall is about one revision. A correction that's waiting behind it still goes out.
- A repeated reoffer keeps its first reason, whatever the repeat gives. The receiver sees that reason
  once it has picked the revision up.
- The same bytes under two numbers are two files, since two days' files may well be equal.
- Replaced bytes can't go again under their number.
- A file may be empty, so a `PUT` whose body was forgotten is deposited and handed out.
- A cut-off is kept to the microsecond, and takes effect from the start of its millisecond.
- A time's `T` and `Z` may be in lower case, and one that's empty or given twice gets 400.
- The `idempotency-key` header counts only on the operators' routes. The others are safe to repeat,
  and always answer as things stand.

## Limits
These are the places where the mailbox falls short. README.md gives the largest inputs, and what a
full server does.

**Faults**
- If an expiry can't be saved, as on a failed disk, the calls that depend on it get a 5xx until it is.
  A read gets that after waiting for 25 s.
- With memory full, one very large file that can't expire can hold up other channels.
- A history's times follow the server's clock, even backward.
- An upload's checksum headers aren't checked, and a resend doesn't mend stored bytes that are damaged.

**Timing**
- A correction can get `circular_wait` for a while, if its prerequisites wait for a higher number in
  its channel. It gets in once that number is accepted. Only operators are told which, so a party's
  own step may advise a correction or a reoffer that has to wait.
- An upload that began before a cut-off, and ends just after, can still get `circular_wait` for a
  circle through the file that expired. Sent again, it gets in.
- A download that has begun may go on for 30 seconds after its key is revoked.

**Size and speed**
- Nothing deletes a file, a channel or a party, so a sender that has used its quota can't send or
  reoffer again, even what an explanation asks of it.
- Only its quota limits what one party costs the others. A million revisions take 0.4 GB of memory,
  and 2 GB or more with the longest reasons.
- Deposits slow down behind a long chain of waiting prerequisites. Ten thousand that each name the one
  before take about a minute.
- A deposit that waits behind some 3 million prerequisites in all gets 422 `over_cpu`. That can come
  at about 300,000 waiting files that have a prerequisite each.
- An operator's step about a void prerequisite searches the waiting files ahead of that, at about 0.1 s
  for 150,000 with prerequisites. A page that needs over 10 s of that can fail, so lower its `limit`.

**What a receiver may work out,** though it isn't shown it
- Whether a number is missing, pending or settled, and so when a file was withdrawn or expired.
- From a revision that it has picked up: how many came before it, for a resubmission that one came
  to nothing, and for a reoffer that the one before had the same bytes.
- From a channel that's `blocked` with no reason given: that its next file has an unmet
  prerequisite, and later that it's met.
- From `circular_wait` on a file of its own: that a file which it named waits for that one, perhaps
  through other banks' channels. By trying numbers in turn, it can find exactly which is waited for.
- From the explanation of a file of its own that waits for a void one: whether that has used all
  its revisions.
- From how long its channel takes to show: roughly how many channels its next file waits through,
  and whether a file on the way has just expired.
