# Reviews

## 2027-01-08, of cd3c351

One bug, in an explanation. No file went out of turn, twice, after its withdrawal or to a stranger.

### What was tried
All of it went through the built server.

- About 100,000 random calls against a model written from README.md, with real cut-offs and 460 kills
  and restarts. It compared outcomes, circles, downloads, `GET /cutoffs`, and each kind of reader's
  `why` and `ended`.
- 600 races of a pickup, a recall, a correction and a read at a cut-off, and kills under six senders.
- Strangers, repeats, another caller's cursors, and odd times, numbers, reasons and headers.
- Uploads that were cut short, uploads and downloads that took 140 s, a file of 256 MiB, 100 revisions
  with the longest reasons, a chain of 1,500 channels, and a backlog of 800,000 files.
- Stored bytes that were cut short, altered, removed or replaced by a link, a log that was cut short,
  a second server on the same data, full memory, and writes that fail.

### Bug
**An explanation can say that it's waiting on a party that can do nothing.**

paylo sends to gtb on `pay` and `fund`, and gtb sends to paylo on `statement`. Each of these succeeds:

1. paylo deposits pay:1 after fund:1, and recalls it as "too early".
2. paylo deposits pay:2, and then fund:1 after pay:2.
3. gtb deposits statement:1 after pay:1.

An operator now calls `GET /channels/statement`.

- **The right answer** tells staff that gtb has to act, by picking up and accepting pay:2. Rule 6 of
  NOTES.md and the ticket both say that a stuck channel's explanation tells staff who has to act.
- **The program** gives one step, `prerequisite_void` with `waiting_on` paylo, which says "so paylo has
  to correct or reoffer that, or gtb has to recall statement:1". But paylo's correction and its reoffer
  of pay:1 both get 409 `circular_wait`, and its recall of statement:1 gets 403. Neither the step nor
  the refusals mention pay:2, so the only advice that works is to give up a good file. Once gtb has
  accepted pay:2, the same reoffer gets 201.

NOTES.md allows the refusal ("for a while"), but not the explanation. The random calls also reached
steps that advise a reoffer which the model says would close a circle.

### For the owner to decide
Each of these was seen, and could hurt a user. The first two go further than NOTES.md says.

1. **With memory full, a recall can be refused while the pickup works.** NOTES.md says only that
   deposits get 507. With `STET_MEMORY=64M`, zenith deposited until it got 507 (12,600 files of 32
   prerequisites), and recalled 28 of them with long reasons. paylo's recall of a waiting file to gtb,
   with a reason of 60 bytes, then got 507, and gtb picked the file up and downloaded it. gtb's
   rejection got 507 too, but its acceptance got 200. A recall with a reason of 30 bytes still worked.
   Should a recall and a rejection always get in, and should one bank be able to fill the server?
2. **`over_cpu` can come at a tenth of the 3 million prerequisites in NOTES.md.** With each pay:n
   waiting after its own fund:n, a deposit after pay:300000 got 422 once in three tries, and one after
   pay:400000 got it every time. Also, 10,000 waiting files that each name the one before took 64 s to
   deposit, against 8 s with no `after`, and each took longer than the last.
3. **A correction that just misses its original's cut-off goes out with none,** unless it gives the
   cut-off again. This is settled, and README.md warns of it.
4. **A prerequisite's receiver can be told an ending that's out of date.** gtb rejected revision 1, and
   the reoffer expired. gtb's own waiting file says "revision 1 was rejected", while staff read
   "revision 2 expired". This is the open question in NOTES.md.
5. **A sender can't go back to bytes that it has replaced.** After A is silently corrected to B, A as
   revision 3 gets `same_bytes`, and its reoffer gets `replaced`, though the bank never saw it. A
   resent deposit of A gets 200 `unchanged`, with status `replaced`, and B is still the one waiting.
6. **Stored bytes that are damaged can't be mended by sending them again.** The download fails, as it
   should. But a resend gets `unchanged`, a correction gets `same_bytes`, and a reoffer gets 201 and
   is picked up, and then its download gets 503 too.
7. **Only the first unmet prerequisite is explained.** If a file waits for one that's pending and a
   later one that's void, staff are told to wait for the bank, and hear nothing yet of the void one.
8. **Three rules in NOTES.md let a wrong file through.** A file goes ahead once its prerequisite's
   reversal is rejected, though the sender has said that the original is wrong. The same bytes under a
   second number get in with no warning. A `PUT` with no body, or no length, deposits an empty file.
9. **A receiver can find which of its own files a payout waits for,** by trying deposits until one gets
   `circular_wait`, as NOTES.md says.
10. **A log that's cut short after a crash opens without its last changes,** with only a line in the
    server's output. An accepted file was `collected` again, as it could be after a bad copy of the
    folder. After a clean stop, the server refuses such a log.

## 2027-01-08, a second review, of b587818

Three bugs, each of which makes calls fail while files expire. None lost data or let a wrong file out.
The code hasn't changed since the first review, so its bug and its questions are still open.

### What was tried
All but the clock went through the built server. A slow disk was made by delaying each sync, with
`strace -f -e trace=fsync,fdatasync -e inject=fsync,fdatasync:delay_exit=MICROSECONDS`. The first two
bugs need that: they didn't show on the review's own disk, where a write takes 0.3 ms.

- Cut-offs that fall together or close behind each other, on slow disks and with memory full.
- Repeats, refusals and downloads during a sync of 1 s. None got ahead of the disk.
- Data from the build before cut-offs (0075eb9), and going back to that build, which refuses newer
  data and leaves it whole.
- Compressed, partial, multipart and broken chunked uploads, ranged and conditional downloads, 900
  stalled uploads, and 5,000 resends by 64 callers.
- Issuing and revoking keys, with idempotency keys and with memory full, an operator who has a party's
  name, 60,000 channels, cursors across a restart, leap seconds and the year 9999.
- A clock that's set back, in a simulated server.

### Bugs
**1. Staff can't list the channels while one channel's cut-offs come close behind each other.**

Syncs take 5 ms longer. paylo deposits pay:1 to pay:10000 to gtb, with no prerequisites, and pay:n has
the cut-off T + n × 5 ms. Nothing is picked up. At T + 0.5 s, an operator calls `GET /channels`, and
gtb calls `GET /channels/pay`.

- **The right answer** is 200 for both, with pay as `ready`. The ticket on cut-offs (56157dd) says "Ten
  thousand expiring together mustn't make any call fail", and these are less work at any one time.
  NOTES.md allows a 5xx only if an expiry can't be saved, and all of these were being saved.
- **The program** gave both 504 after 30 s, in each of two runs, while other reads took 2 ms. With one
  cut-off for all, the same calls took 2 s on a disk that was twice as slow.

It also happened with syncs only 1 ms longer, and 40,000 cut-offs 1 ms apart. A sender gets such
cut-offs by giving each file of a batch the same time to live. With 10,000 of those, and syncs 2 ms
longer, the calls hung until the last had expired, which was for as long as the deposits had taken.

**2. Ten thousand files that expire together can make calls fail, if they have many prerequisites.**

Syncs take 50 ms longer, as in the project's own test of a slow disk. paylo deposits pay:1 to pay:10000,
each with the cut-off T and after other:1 to other:32, and then pay:10001 with neither. Just after T,
gtb picks up from pay. In another run, an operator calls `GET /channels`, and gtb `GET /channels/pay`.

- **The right answer** is 200, with pay:10001 for the pickup, by the same sentence of that ticket.
  README.md also lists "ten thousand at once make no call fail" as tested.
- **The program** gave the pickup 500 `unsure` after 30 s, and a retry got the file at T + 39 s. Both
  reads got 504 after 30 s. With no prerequisites, the reads took 4 s.

With syncs 10 or 30 ms longer, the pickup took 27 to 29 s in three runs, and got the 500 in two.

**3. With memory full, one large file that can't expire stops other channels too.**

Run with `STET_MEMORY=64M`. paylo sends to gtb on `big` and `small`.

1. paylo deposits big:1. Then, 99 times, gtb picks it up, paylo asks to recall it, gtb rejects it, and
   paylo reoffers it. Each reason has 1,000 bytes, and the last reoffer has the cut-off T.
2. paylo deposits small:1 with the cut-off T + 1 s, and small:2 with none.
3. zenith deposits files of 32 prerequisites on a channel of its own until it gets 507 (about 12,000).
4. At T + 2 s, gtb picks up from small.

- **The right answer** is 200 with small:2, and `expired` for a `GET` of small:1, by rule 11. NOTES.md
  lets only the calls that depend on an unsaved expiry fail, and nothing in small depends on big:1.
- **The program** gave the pickup 507. paylo's `GET` of small:1, and an operator's `GET /channels` and
  `GET /cutoffs`, each got 503 after 25 s. It was the same after a restart, and ended only with a
  restart at 128M. That happened in each of two runs.

This one is narrow. All those calls worked if big:1 had 50 revisions or short reasons, and at 256M.

### For the owner to decide
Each of these was seen, and could hurt a user.

1. **A history can run backward.** A file was deposited while the clock was two hours fast, and picked
   up once it was put right. Its history has `waiting` at 11:00 and then `collected` at 09:00, with
   only a warning in the server's output. Rule 9 says that a history is never backdated. Should an
   event be dated no earlier than the one before it?
2. **A checksum that a sender gives isn't checked.** An upload with a wrong `Content-Digest` and
   `Content-MD5` gets 201, and is stored. A sender can only compare the reply's `sha256`, and by then
   the bank may have picked the file up.
3. **The lists ignore a misspelled filter,** though a deposit refuses a misspelled name.
   `GET /cutoffs?untill=…` lists every day's cut-offs, with no warning.
