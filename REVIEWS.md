# Reviews

## 2027-01-08, of cd3c351

One bug, in an explanation. No file went out of turn, twice, after its withdrawal or to a stranger.

### What was tried
All of it went through the built server.

- About 100,000 random calls against a model written from README.md, with real cut-offs and 460 kills
  and restarts. It compared outcomes, circles, downloads, `GET /cutoffs`, and each kind of reader's
  `why` and `ended`.
- 600 races of a pickup, a recall, a correction and a read at a cut-off, and kills under six senders.
- Strangers, repeats, another caller's cursors, and odd times, numbers, reasons and headers.
- Uploads that were cut short, uploads and downloads that took 140 s, a file of 256 MiB, 100 revisions
  with the longest reasons, a chain of 1,500 channels, and a backlog of 800,000 files.
- Stored bytes that were cut short, altered, removed or replaced by a link, a log that was cut short,
  a second server on the same data, full memory, and writes that fail.

### Bug
**An explanation can say that it's waiting on a party that can do nothing.**

paylo sends to gtb on `pay` and `fund`, and gtb sends to paylo on `statement`. Each of these succeeds:

1. paylo deposits pay:1 after fund:1, and recalls it as "too early".
2. paylo deposits pay:2, and then fund:1 after pay:2.
3. gtb deposits statement:1 after pay:1.

An operator now calls `GET /channels/statement`.

- **The right answer** tells staff that gtb has to act, by picking up and accepting pay:2. Rule 6 of
  NOTES.md and the ticket both say that a stuck channel's explanation tells staff who has to act.
- **The program** gives one step, `prerequisite_void` with `waiting_on` paylo, which says "so paylo has
  to correct or reoffer that, or gtb has to recall statement:1". But paylo's correction and its reoffer
  of pay:1 both get 409 `circular_wait`, and its recall of statement:1 gets 403. Neither the step nor
  the refusals mention pay:2, so the only advice that works is to give up a good file. Once gtb has
  accepted pay:2, the same reoffer gets 201.

NOTES.md allows the refusal ("for a while"), but not the explanation. The random calls also reached
steps that advise a reoffer which the model says would close a circle.

### For the owner to decide
Each of these was seen, and could hurt a user. The first two go further than NOTES.md says.

1. **With memory full, a recall can be refused while the pickup works.** NOTES.md says only that
   deposits get 507. With `STET_MEMORY=64M`, zenith deposited until it got 507 (12,600 files of 32
   prerequisites), and recalled 28 of them with long reasons. paylo's recall of a waiting file to gtb,
   with a reason of 60 bytes, then got 507, and gtb picked the file up and downloaded it. gtb's
   rejection got 507 too, but its acceptance got 200. A recall with a reason of 30 bytes still worked.
   Should a recall and a rejection always get in, and should one bank be able to fill the server?
2. **`over_cpu` can come at a tenth of the 3 million prerequisites in NOTES.md.** With each pay:n
   waiting after its own fund:n, a deposit after pay:300000 got 422 once in three tries, and one after
   pay:400000 got it every time. Also, 10,000 waiting files that each name the one before took 64 s to
   deposit, against 8 s with no `after`, and each took longer than the last.
3. **A correction that just misses its original's cut-off goes out with none,** unless it gives the
   cut-off again. This is settled, and README.md warns of it.
4. **A prerequisite's receiver can be told an ending that's out of date.** gtb rejected revision 1, and
   the reoffer expired. gtb's own waiting file says "revision 1 was rejected", while staff read
   "revision 2 expired". This is the open question in NOTES.md.
5. **A sender can't go back to bytes that it has replaced.** After A is silently corrected to B, A as
   revision 3 gets `same_bytes`, and its reoffer gets `replaced`, though the bank never saw it. A
   resent deposit of A gets 200 `unchanged`, with status `replaced`, and B is still the one waiting.
6. **Stored bytes that are damaged can't be mended by sending them again.** The download fails, as it
   should. But a resend gets `unchanged`, a correction gets `same_bytes`, and a reoffer gets 201 and
   is picked up, and then its download gets 503 too.
7. **Only the first unmet prerequisite is explained.** If a file waits for one that's pending and a
   later one that's void, staff are told to wait for the bank, and hear nothing yet of the void one.
8. **Three rules in NOTES.md let a wrong file through.** A file goes ahead once its prerequisite's
   reversal is rejected, though the sender has said that the original is wrong. The same bytes under a
   second number get in with no warning. A `PUT` with no body, or no length, deposits an empty file.
9. **A receiver can find which of its own files a payout waits for,** by trying deposits until one gets
   `circular_wait`, as NOTES.md says.
10. **A log that's cut short after a crash opens without its last changes,** with only a line in the
    server's output. An accepted file was `collected` again, as it could be after a bad copy of the
    folder. After a clean stop, the server refuses such a log.
