# Notes

## Open questions
SPEC.md is silent on these. Each has the answer that the program gives today.

- **How much may one party cost the others?** Only its quota limits that, and a small machine runs
  out first. A million revisions take 0.4 GB of memory, and 2 GB or more with the longest reasons.
  Once memory or the disk is full, everyone's deposits get 507. And a deposit that waits behind some
  3 million prerequisites in all gets 422 `over_cpu`, after holding up other writers for 250 ms. The
  alternative is a lower quota, which needs the real volumes.
- **How much may a receiver work out about what it isn't shown?** These are known:
  - Whether a number is missing, pending or settled, so it can tell that a file was withdrawn.
  - From a revision's number and kind, once it has picked that up: how many came before it, and for
    a resubmission, that one was recalled or rejected.
  - From a channel that's `blocked` with no reason given: that its next file has an unmet
    prerequisite, and later that it's met.
  - From `circular_wait` on a file of its own: that a file which it named waits for that one, perhaps
    through other banks' channels. A refusal stores nothing, so by trying numbers in turn it can find
    exactly which of its own files is waited for. Hiding this would mean letting the circle in.
  - From the explanation of a file of its own that waits for a void one: whether that has used all
    its revisions. Hiding this would leave it waiting for a correction that can't come.
  - From how long its channel takes to show: roughly how many channels its next file waits through,
    at about a microsecond each.
- **Does a rejected file stop its channel?** No. It's settled, so the next number goes ahead. A file
  that mustn't go without it should name it as a prerequisite, which only acceptance meets.
- **When does a file count as served?** From its pickup, which is saved before any byte can be
  downloaded. So a recall between the pickup and the first byte needs the receiver's agreement too.
- **Can an accepted file be recalled if the receiver agrees?** No. Other files may have gone ahead
  because of that acceptance. The sender corrects it, and the correction follows as a reversal.
- **Does a file count as accepted once its reversal is rejected?** Yes, since the original stands.
  So files that wait for it go ahead, though its sender has tried to correct it.
- **Where does a reversal go in the order?** It keeps its original's number, so it goes ahead of
  every higher number that hasn't been picked up yet.
- **Is the correction of a rejected file a reversal?** No, since the receiver would undo something
  that it never did. It follows as a resubmission. So does the correction of a recalled file, since
  higher numbers may have gone ahead of it.
- **Can bytes that were rejected, recalled or replaced be sent again?** Not under the same number,
  since identical bytes change nothing. They need a new one.
- **May a file be empty?** Yes, so a `PUT` whose body was forgotten is deposited and handed out.
- **How long are files kept?** Forever. Nothing deletes a file, a channel or a party, so a sender
  that has used its quota can't send again, even what an explanation asks of it.

## Rules that must always hold
1. No file is handed out before every lower number in its channel is settled and every file that it
   waits for is accepted.
2. Once the receiver may have seen a byte of a file, the sender can't take it back or swap it without
   the receiver's agreement. A file that was taken back in time is never served.
3. Nothing is processed twice. Sending the same bytes under the same number changes nothing, and a
   file that's settled is never handed out again.
4. Different bytes get in under a used number only as an explicit correction, and the receiver is
   told when it has to reverse what it accepted.
5. Only a channel's sender sends, only its receiver answers, and no other party sees its files.
6. A channel that's stuck always has an explanation, and files never wait for each other in a circle,
   even through the correction that a void prerequisite needs.
7. Whatever the service has confirmed survives a crash.
8. Both ends of a channel can see that a number is pending, but its receiver is never shown the
   file's prerequisites, or anything of a revision that it didn't pick up, not even its time.
9. A revision's history is never rewritten or backdated, and ends with the status that it has now.

## Other rules
- The same bytes under two numbers are two files, since two days' files may well be equal.
- A correction can get `circular_wait` for a while, if its prerequisites wait for a higher number in
  its channel. It gets in once that number is accepted.
- A download that has begun may go on for 30 seconds after its key is revoked.
- A number that's skipped by mistake blocks its channel until a file is deposited under it.
- A file's prerequisites can't be changed. To drop one, recall the file and use a new number.
- A recall is about one revision. A correction that's waiting behind it still goes out.
- A recall that the receiver has refused can't be asked for again.
- The `idempotency-key` header counts only on the operators' routes. The others are safe to repeat,
  and always answer as things stand.
- A channel's sender and receiver are different parties, and never change.
