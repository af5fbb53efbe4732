// What senders and receivers do to the stored files. Who may do each is up to access.stet.
import error
import server/attachments
import ./access
import ./circles
import ./names { FileId, Name, Number }
import ./revisions { Action, Event, Reason }
import ./state { State }
import ./stored_files { File }
import ./turns

pub type Outcome = deposited | unchanged | replaced | reversal | resubmission

pub data Receipt { outcome: Outcome, revision: Number }

pub fn deposit(
  edit state: State,
  id: FileId,
  content: attachments.File,
  prerequisites: [FileId],
  now: Moment,
) -> Receipt {
  // A deposit under a used number changes nothing, and succeeds only if its bytes are already
  // there.
  claim if (old state).files.row(id) is some(file) {
    identical(state, old state)
      and if succeeds {
        any revision in file.revisions { revision.content.sha256 == content.sha256 }
      }
  }

  if state.files.get(id) is some(file) {
    revision = file.find_bytes(content.sha256) else fail error.conflict(
      "that number has other bytes, so send a correction",
      code: "different_bytes",
    )

    // Otherwise the sender would believe that the file waits for something that it doesn't.
    if file.prerequisites != prerequisites {
      fail error.conflict("that file has other prerequisites", code: "different_prerequisites")
    }

    return Receipt { outcome: :unchanged, revision }
  }

  refuse_circle(state, id, prerequisites)
  state.files.insert(id, File(content, prerequisites, now))
  close_gap(edit state, id.channel)
  Receipt { outcome: :deposited, revision: 1 }
}

fn refuse_circle(state: State, id: FileId, prerequisites: [FileId]) {
  if circles.would_wait_for_itself(state, id, prerequisites) {
    fail error.conflict("that file would end up waiting for itself", code: "circular_wait")
  }
}

fn close_gap(edit state: State, name: Name) {
  var channel = state.stored_channel(name)
  channel.first_gap = next_gap(state, name, channel.first_gap)
  state.channels.put(name, channel)
}

// Returns the lowest number from `start` on that has no file.
fn next_gap(state: State, channel: Name, start: Number) -> Number {
  claim result >= start and state.files.row(FileId { channel, number: result }) is none
  claim every id: FileId {
    if id.channel == channel and start <= id.number < result { state.files.row(id) is not none }
  }

  var number = start
  while state.files.has(FileId { channel, number }) { number += 1 }

  number
}

const max_revisions = 100

// The sender names the revision that it's adding, so it can't overwrite a correction that it hasn't
// seen, and a late retry can't undo a newer one.
pub fn correct(
  edit state: State,
  id: FileId,
  revision: Number,
  content: attachments.File,
  now: Moment,
) -> Receipt {
  // Bytes that are already under this number change nothing.
  claim if (old state).files.row(id) is some(was)
      and was.revisions.any(each => each.content.sha256 == content.sha256) {
    identical(state, old state)
  }

  var file = error.found(state.files.get(id))
  if file.find_bytes(content.sha256) is some(same) {
    if same == revision { return Receipt { outcome: :unchanged, revision } }
    fail error.conflict("those bytes were already sent as revision {same}", code: "same_bytes")
  }

  next = file.revisions.size + 1
  if revision != next {
    fail error.conflict("the next revision is {next}", code: "wrong_revision")
  }

  if revision > max_revisions {
    fail error.conflict("a file has at most {max_revisions} revisions", code: "too_many_revisions")
  }

  refuse_circle(state, id, file.prerequisites)
  file.correct(content, now)
  outcome: Outcome = match file.kind_of(revision) {
    :original => :replaced
    :reversal(_) => :reversal
    :resubmission => :resubmission
  }

  state.files.put(id, file)
  Receipt { outcome, revision }
}

pub data Pickup { id: FileId, revision: Number, is_repeat: Bool }

// Hands out the file whose turn it is. One that's already out is handed out again, since the reply
// to its first pickup may have been lost.
pub fn pick_up(edit state: State, channel: Name, now: Moment) -> Pickup? {
  // What's handed out wasn't settled, is recorded as out, and is a repeat exactly if it was served
  // before.
  claim if result is some(pickup) {
    (old state).files.row(pickup.id)?.revisions.get(pickup.revision - 1) is some(was)
      and not was.status.is_settled
      and pickup.is_repeat == was.status.was_served
      and state.files.row(pickup.id)?.revisions.get(pickup.revision - 1) is some(sent)
      and sent.status.is_out
  }

  (id, is_repeat) = match turns.turn_in(state, channel) {
    :due(id) => (id, false)
    :out(id) => (id, true)
    :idle | :gap(_, _) | :held(_, _) => return none
  }

  var file = state.stored_file(id)
  revision = file.first_unsettled() else panic("a settled file has the turn")
  if not is_repeat {
    file.record(revision, Event { status: :collected, at: now })
    state.files.put(id, file)
  }

  Pickup { id, revision, is_repeat }
}

// A refusal's code is the status that stands in the way.
pub fn act(
  edit state: State,
  id: FileId,
  revision: Number,
  action: Action,
  reason: Reason?,
  now: Moment,
) {
  var file = error.found(state.files.get(id))
  status = error.found(file.revisions.get(revision - 1)).status
  if not access.may_know_of(action.by, status) { fail error.not_found() }
  next = revisions.status_after(action, status)
    else fail error.conflict("that can't be done while its status is {status}", code: "{status}")

  if next == status { return }
  file.record(revision, Event { status: next, at: now, reason })
  state.files.put(id, file)
}
