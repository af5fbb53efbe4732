// What senders and receivers do to the stored files. Who may do each is up to access.stet.
import error
import server/attachments
import ./access
import ./circles
import ./cutoff_list
import ./expiry
import ./names { FileId, Name, Number }
import ./overdue
import ./revisions { Action, Event, Reason, Revision, Status }
import ./state { State }
import ./stored_files { File }
import ./turns

pub type Outcome = deposited | unchanged | replaced | reversal | resubmission

pub data Receipt { outcome: Outcome, revision: Number }

pub fn Receipt.is_new_revision(self) -> Bool { @outcome is not :unchanged }

pub spec fn revision_at(state: State, id: FileId, revision: Int) -> Revision? {
  state.files.row(id)?.revisions.get(revision - 1)
}

spec fn has_bytes(file: File, content: attachments.File) -> Bool {
  any each in file.revisions { each.content.sha256 == content.sha256 }
}

// Whether a request with these bytes and this cut-off is one that the revision has already met.
spec fn is_resend(stored: Revision?, content: attachments.File, cutoff: Moment?) -> Bool {
  stored?.content.sha256 == content.sha256 and (cutoff is none or cutoff == stored?.cutoff)
}

pub fn deposit(
  edit state: State,
  id: FileId,
  content: attachments.File,
  prerequisites: [FileId],
  now: Moment,
  cutoff: Moment? = none,
) -> Receipt {
  // A deposit under a used number changes nothing, and succeeds exactly if it's a resend of the
  // earliest revision that has its bytes.
  claim if (old state).files.row(id) is some(file) {
    identical(state, old state)
      and succeeds
        == (file.find_bytes(content.sha256) is some(same)
          and is_resend(revision_at(state, id, same), content, cutoff)
          and file.prerequisites == prerequisites)
      and if succeeds {
        result.outcome is :unchanged and file.find_bytes(content.sha256) == result.revision
      }
  }

  // A new file has the bytes, the cut-off and all the prerequisites that it was given.
  claim if succeeds and (old state).files.row(id) is none {
    result == Receipt { outcome: :deposited, revision: 1 }
      and state.files.row(id) is some(file)
      and file.prerequisites == prerequisites
      and file.revisions is [only]
      and only.content == content
      and only.cutoff == cutoff
      and only.status is :waiting
  }

  // Only its prerequisites or a cut-off that has passed can get a new file refused.
  claim if (old state).files.row(id) is none and prerequisites.is_empty() {
    fails == revisions.has_passed(cutoff, now)
  }

  claim state.files.differs_only_at(old state.files, id)
  claim if fails { identical(state, old state) }
  claim if circles.has_no_circle(old state.files) { circles.has_no_circle(state.files) }

  if state.files.get(id) is some(file) {
    revision = file.find_bytes(content.sha256) else fail error.conflict(
      "that number has other bytes, so send a correction",
      code: "different_bytes",
    )

    // Otherwise the sender would believe that the file waits for something that it doesn't.
    if file.prerequisites != prerequisites {
      fail error.conflict("that file has other prerequisites", code: "different_prerequisites")
    }

    return resend(file, revision, cutoff)
  }

  refuse_passed(cutoff, now)
  refuse_circle(state, id, prerequisites)
  state.files.insert(id, File(content, prerequisites, now, cutoff))
  proof circles.searched_wait_closes_none(old state.files, state.files, id)
  close_gap(edit state, id.channel)
  cutoff_list.relist(edit state, id, 1)
  Receipt { outcome: :deposited, revision: 1 }
}

// Another cut-off is refused, or the sender would believe that it had moved this one.
fn resend(file: File, revision: Number, cutoff: Moment?) -> Receipt {
  if cutoff is not none and cutoff != file.revisions[revision - 1].cutoff {
    fail error.conflict("revision {revision} doesn't have that cut-off", code: "different_cutoff")
  }

  Receipt { outcome: :unchanged, revision }
}

fn refuse_passed(cutoff: Moment?, now: Moment) {
  if revisions.has_passed(cutoff, now) {
    fail error.conflict("that cut-off has passed", code: "cutoff_passed")
  }
}

fn refuse_circle(state: State, id: FileId, prerequisites: [FileId]) {
  if circles.would_wait_for_itself(state, id, prerequisites) {
    fail error.conflict("that file would end up waiting for itself", code: "circular_wait")
  }
}

fn close_gap(edit state: State, name: Name) {
  var channel = state.stored_channel(name)
  channel.first_gap = next_gap(state, name, channel.first_gap)
  state.channels.put(name, channel)
}

const gap_stride = 1_000

// Returns the lowest number from `start` on that has no file. A million files may be waiting behind
// the gap that was just closed, so it passes them a stride at a time.
fn next_gap(state: State, channel: Name, start: Number) -> Number {
  claim result >= start and state.files.row(FileId { channel, number: result }) is none
  claim every id: FileId {
    if id.channel == channel and start <= id.number < result { state.files.row(id) is not none }
  }

  var number = start
  while has_all(state, channel, number, number + gap_stride) { number += gap_stride }
  while state.files.has(FileId { channel, number }) { number += 1 }

  number
}

// Returns whether each number in `start..end` has a file. A count doesn't visit the rows.
fn has_all(state: State, channel: Name, start: Number, end: Number) -> Bool {
  require start <= end

  claim if result {
    every id: FileId {
      if id.channel == channel and start <= id.number < end { state.files.row(id) is not none }
    }
  }

  (first, past) = (FileId { channel, number: start }, FileId { channel, number: end })
  rows = state.files.all().from(first).before(past)
  spec found = rows.rows_left().keys()
  prove found.all_distinct(id => id)
  prove every id in found { first <= id < past }
  prove every id in found { id.channel == channel and state.files.row(id) is not none }
  proof pigeonhole_in_range(found, id => id.number, start, end)
  rows.count() == end - start
}

pub const max_revisions = 100

// Whether new bytes can still be sent under this number.
pub spec fn has_revisions_left(state: State, id: FileId) -> Bool {
  file = state.files.row(id) else return true
  file.revisions.size < 100
}

spec fn outcome_of_correcting(file: File) -> Outcome {
  if every each in file.revisions { each.status is :waiting | :replaced } { return :replaced }
  may_be_booked = any each in file.revisions {
    each.status is :accepted | :collected | :recall_requested | :recall_refused
  }

  if may_be_booked { :reversal } else { :resubmission }
}

// The sender names the revision that it's adding, so it can't overwrite a correction that it hasn't
// seen, and a late retry can't undo a newer one.
pub fn correct(
  edit state: State,
  id: FileId,
  revision: Number,
  content: attachments.File,
  now: Moment,
  cutoff: Moment? = none,
) -> Receipt {
  require not expiry.is_overdue(state, id, now)

  // Bytes that are already under this number change nothing, and succeed exactly if it's a retry.
  claim if (old state).files.row(id) is some(was) and has_bytes(was, content) {
    identical(state, old state)
      and succeeds == is_resend(revision_at(state, id, revision), content, cutoff)
      and if succeeds { result == Receipt { outcome: :unchanged, revision } }
  }

  // Other bytes are stored as the next revision, and the outcome says what that means for the
  // receiver. With no cut-off of its own, it keeps that of a revision which it replaces.
  claim if succeeds and (old state).files.row(id) is some(was) and not has_bytes(was, content) {
    result == Receipt { outcome: outcome_of_correcting(was), revision }
      and revision == was.revisions.size + 1
      and state.files.row(id)?.revisions.size == revision
      and revision_at(state, id, revision) is some(added)
      and added.content == content
      and added.status is :waiting
      and added.cutoff
        == if cutoff is none and was.is_waiting() { was.latest().cutoff } else { cutoff }
  }

  // It leaves the earlier revisions alone, apart from replacing one that's waiting.
  claim every earlier: Number {
    if revision_at(old state, id, earlier) is some(was) {
      revision_at(state, id, earlier) is some(kept)
        and (kept == was or (was.status is :waiting and kept.status is :replaced))
    }
  }

  // New bytes for the next revision are refused only at the limit, too late, or for a circle.
  claim if (old state).files.row(id) is some(was) and not has_bytes(was, content) {
    succeeds
      == (revision == was.revisions.size + 1
        and has_revisions_left(old state, id)
        and not revisions.has_passed(cutoff, now)
        and not circles.would_wait_for_itself(old state, id, was.prerequisites))
  }

  claim if (old state).files.row(id) is none { fails }
  claim state.files.differs_only_at(old state.files, id)
  claim if fails { identical(state, old state) }
  claim if circles.has_no_circle(old state.files) { circles.has_no_circle(state.files) }

  var file = error.found(state.files.get(id))
  if file.revisions.get(revision - 1)?.content.sha256 == content.sha256 {
    return resend(file, revision, cutoff)
  }

  if file.find_bytes(content.sha256) is some(same) {
    fail error.conflict("those bytes were already sent as revision {same}", code: "same_bytes")
  }

  next = file.revisions.size + 1
  if revision != next {
    fail error.conflict("the next revision is {next}", code: "wrong_revision")
  }

  check_new_revision(state, id, file, cutoff, now)
  file.correct(content, now, cutoff else file.latest().expires_at())
  receipt = receipt_for_latest(file)
  state.files.put(id, file)
  proof circles.searched_wait_closes_none(old state.files, state.files, id)
  cutoff_list.relist(edit state, id, revision - 1)
  cutoff_list.relist(edit state, id, revision)
  receipt
}

fn check_new_revision(state: State, id: FileId, file: File, cutoff: Moment?, now: Moment) {
  if file.revisions.size >= max_revisions {
    fail error.conflict("a file has at most {max_revisions} revisions", code: "too_many_revisions")
  }

  refuse_passed(cutoff, now)
  refuse_circle(state, id, file.prerequisites)
}

fn receipt_for_latest(file: File) -> Receipt {
  revision = file.revisions.size
  outcome: Outcome = match file.kind_of(revision) {
    :original => :replaced
    :reversal(_) => :reversal
    :resubmission => :resubmission
  }

  Receipt { outcome, revision }
}

// The sender names the revision whose bytes are to go again, so a late retry can't send them once
// more.
pub fn reoffer(
  edit state: State,
  id: FileId,
  revision: Number,
  reason: Reason,
  now: Moment,
  cutoff: Moment? = none,
) -> Receipt {
  require not expiry.is_overdue(state, id, now)

  spec made = (old state).files.row(id)?.revisions.get(revision)
  spec is_repeat = revision_at(old state, id, revision) is some(named)
    and made?.content.sha256 == named.content.sha256

  // A repeat changes nothing, and succeeds unless it gives another cut-off.
  claim if is_repeat {
    identical(state, old state)
      and succeeds == (cutoff is none or cutoff == made?.cutoff)
      and if succeeds {
        result.outcome is :unchanged and result.revision == revision + 1
      }
  }

  // Otherwise it takes a latest revision that came to nothing, and all that a correction needs.
  claim if not is_repeat {
    succeeds
      == ((old state).files.row(id) is some(was)
        and revision == was.revisions.size
        and was.revisions[revision - 1].status is :expired | :withdrawn | :rejected | :recalled
        and has_revisions_left(old state, id)
        and not revisions.has_passed(cutoff, now)
        and not circles.would_wait_for_itself(old state, id, was.prerequisites))
  }

  // It adds one revision, with the same bytes, its reason, and no cut-off but its own.
  claim if succeeds and not is_repeat {
    (old state).files.row(id) is some(was)
      and state.files.row(id) is some(file)
      and result.outcome == outcome_of_correcting(was)
      and result.revision == revision + 1
      and file.revisions.size == revision + 1
      and file.prerequisites == was.prerequisites
      and (every at in 0..revision { file.revisions[at] == was.revisions[at] })
      and file.revisions[revision].content == was.revisions[revision - 1].content
      and file.revisions[revision].cutoff == cutoff
      and file.revisions[revision].history == [Event { status: :waiting, at: now, reason }]
  }

  claim state.files.differs_only_at(old state.files, id)
  claim if fails { identical(state, old state) }
  claim if circles.has_no_circle(old state.files) { circles.has_no_circle(state.files) }

  var file = error.found(state.files.get(id))
  offered = error.found(file.revisions.get(revision - 1))
  if file.revisions.get(revision)?.content.sha256 == offered.content.sha256 {
    return resend(file, revision + 1, cutoff)
  }

  if not offered.status.allows_reoffer() { fail refusal_for(offered.status) }
  if revision != file.revisions.size {
    fail error.conflict("the latest revision is {file.revisions.size}", code: "wrong_revision")
  }

  check_new_revision(state, id, file, cutoff, now)
  file.reoffer(reason, now, cutoff)
  receipt = receipt_for_latest(file)
  state.files.put(id, file)
  proof circles.searched_wait_closes_none(old state.files, state.files, id)
  cutoff_list.relist(edit state, id, receipt.revision)
  receipt
}

// Its code is the status that stands in the way.
fn refusal_for(status: Status) -> error.Error {
  error.conflict("that can't be done while its status is {status}", code: "{status}")
}

pub data Pickup { id: FileId, revision: Number, is_repeat: Bool }

// Hands out the file whose turn it is. One that's already out is handed out again, since the reply
// to its first pickup may have been lost.
pub fn pick_up(edit state: State, channel: Name, now: Moment) -> Pickup? {
  // What's handed out wasn't settled, is recorded as out, and is a repeat exactly if it was served
  // before.
  claim if succeeds and result is some(pickup) {
    pickup.id.channel == channel
      and revision_at(old state, pickup.id, pickup.revision) is some(was)
      and not was.status.is_settled
      and pickup.is_repeat == was.status.was_served
      and revision_at(state, pickup.id, pickup.revision) is some(sent)
      and sent.status.is_out
  }

  // A first pickup comes before the cut-off.
  claim if succeeds and result is some(pickup) and not pickup.is_repeat {
    if revision_at(old state, pickup.id, pickup.revision)?.cutoff is some(cutoff) { now < cutoff }
  }

  // It's a move that the receiver may make, in the file's turn.
  claim if succeeds and result is some(pickup) and not pickup.is_repeat {
    turns.is_in_turn(old state, state, pickup.id)
      and state.files.row(pickup.id) is some(sent)
      and stored_files.may_change((old state).files.row(pickup.id), sent, :receiver, now)
  }

  // It answers nothing for the receiver, in this channel or any other.
  claim if succeeds and result is some(pickup) {
    state.files.differs_only_at(old state.files, pickup.id) and every other: Number {
      other == pickup.revision
        or revision_at(state, pickup.id, other) == revision_at(old state, pickup.id, other)
    }
  }

  // A file whose turn it is does go out, and only a first pickup changes anything.
  claim fails == overdue.is_stale(old state, turns.turn_in(old state, channel), now)
  claim if succeeds {
    (result is not none) == (turns.turn_in(old state, channel) is :due(_) | :out(_))
  }

  claim if fails or result?.is_repeat != false { identical(state, old state) }
  claim if circles.has_no_circle(old state.files) { circles.has_no_circle(state.files) }

  turn = turns.turn_in(state, channel)
  overdue.check_turn(state, turn, now)
  (id, is_repeat) = match turn {
    :due(id) => (id, false)
    :out(id) => (id, true)
    :idle | :gap(_, _) | :held(_, _) => return none
  }

  var file = state.stored_file(id)
  revision = file.first_unsettled() else panic("a settled file has the turn")
  if not is_repeat {
    file.record(revision, Event { status: :collected, at: now })
    state.files.put(id, file)
    cutoff_list.relist(edit state, id, revision)
    proof turns.keeps_its_turn(old state, state, id)
  }

  Pickup { id, revision, is_repeat }
}

pub fn act(
  edit state: State,
  id: FileId,
  revision: Number,
  action: Action,
  reason: Reason?,
  now: Moment,
) {
  // A recall withdraws a revision exactly if that hadn't been picked up. Otherwise it only asks.
  claim if succeeds {
    revision_at(old state, id, revision) is some(was)
      and revision_at(state, id, revision) is some(done)
      and match action {
        :recall if was.status is :waiting | :withdrawn => done.status is :withdrawn
        :recall if was.status is :recalled => done.status is :recalled
        :recall => done.status is :recall_requested
        :accept => done.status is :accepted
        :reject => done.status is :rejected
        :agree_recall => done.status is :recalled
        :refuse_recall => done.status is :recall_refused
      }
  }

  // An action succeeds exactly if it comes in time, or is a retry.
  claim succeeds
    == (revision_at(old state, id, revision) is some(was) and match action {
      :recall => was.status is not :accepted | :rejected | :replaced | :recall_refused | :expired
        and not was.is_overdue(now)
      :accept => was.status.is_out or was.status is :accepted
      :reject => was.status.is_out or was.status is :rejected
      :agree_recall => was.status is :recall_requested | :recalled
      :refuse_recall => was.status is :recall_requested | :recall_refused
    })

  // A move is recorded with its reason, and a retry changes nothing.
  claim if revision_at(old state, id, revision) is some(was)
      and revision_at(state, id, revision) is some(done) {
    if done.status == was.status {
      identical(state, old state)
    } else {
      done.history == was.history + [Event { status: done.status, at: now, reason }]
    }
  }

  // It's about one revision, so a correction that's waiting behind it still goes out.
  claim every other: Number {
    other == revision or revision_at(state, id, other) == revision_at(old state, id, other)
  }

  claim state.files.differs_only_at(old state.files, id)
  claim if fails { identical(state, old state) }
  claim if circles.has_no_circle(old state.files) { circles.has_no_circle(state.files) }

  var file = error.found(state.files.get(id))
  status = error.found(file.revisions.get(revision - 1)).status
  if not access.may_know_of(action.by, status) { fail error.not_found() }
  overdue.check_revision(id, file.revisions[revision - 1], now)
  next = revisions.status_after(action, status) else fail refusal_for(status)
  if next == status { return }
  file.record(revision, Event { status: next, at: now, reason })
  state.files.put(id, file)
}
