// Proves that a party's requests about a file tell it nothing that it may not know. Nothing calls
// this code.
import error
import server/http { SignedIn }
import server/saved_state { Tx }
import ./access { Reader }
import ./actions
import ./admission { Admission }
import ./cutoff_list
import ./endings
import ./explanations
import ./holdups
import ./mailbox
import ./names { FileId, Number }
import ./overdue { Overdue }
import ./reading
import ./revisions { Action, Reason, Revision }
import ./sending
import ./state { ListingKey, State }
import ./stored_files { File }
import ./turns { Turn }
import ./views

spec fn picked_up(file: File, revision: Number) -> Revision? {
  found = try file.revisions.get(revision - 1)
  if found.status is :waiting | :withdrawn | :replaced | :expired { none } else { found }
}

// They agree in all that their receiver may know: whether the number is pending, and each revision
// that it has picked up, with its kind. Their prerequisites and other revisions may be anything.
spec fn look_alike(one: File, other: File) -> Bool {
  one.is_settled() == other.is_settled() and every revision: Number {
    picked_up(one, revision) == picked_up(other, revision)
      and (picked_up(one, revision) is none or one.kind_of(revision) == other.kind_of(revision))
  }
}

spec fn is_stranger(state: State, user_id: Str, id: FileId) -> Bool {
  ends = state.channels.row(id.channel) else return true
  access.part_of_user(ends, user_id, 0) is none
}

spec fn is_receiver(state: State, user_id: Str, id: FileId) -> Bool {
  state.channels.row(id.channel) is some(ends)
    and access.part_of_user(ends, user_id, 0) is some(:receiver)
}

// The two states differ only in what this party may not know about the file. A stranger may know
// nothing, not even that its channel exists.
spec fn differ_in_secret(one: State, other: State, user_id: Str, id: FileId) -> Bool {
  if is_stranger(one, user_id, id) { return is_stranger(other, user_id, id) }
  is_receiver(one, user_id, id)
    and is_receiver(other, user_id, id)
    and match (one.files.row(id), other.files.row(id)) {
      (some(file), some(other_file)) => look_alike(file, other_file)
      (none, none) => true
      else => false
    }
}

type Outcome<T> = replied(T) | refused(error.Error) | put_off

fn outcome<T>(ask: fn() -> T fails error.Error | Overdue) -> Outcome<T> {
  :replied(ask() catch failure {
    return match failure {
      error.Error(refusal) => :refused(refusal)
      Overdue(_) => :put_off
    }
  })
}

pub fn showing_keeps_secrets(
  one: State,
  other: State,
  caller: SignedIn<Text>,
  id: FileId,
) -> ProofOnly<Bool> fails nothing {
  claim if caller.role == 0 and differ_in_secret(one, other, caller.id, id) { result }

  first = outcome(() => reading.file_for_caller(one, caller, id))
  second = outcome(() => reading.file_for_caller(other, caller, id))
  if (one.files.get(id), other.files.get(id)) is (some(file), some(other_file)) {
    proof listing_keeps_secrets(id, file, other_file)
  }

  proof_only(identical(first, second))
}

// This is one item of the list of cut-offs, whatever rows its table has.
pub fn listing_cutoffs_keeps_secrets(
  one: State,
  other: State,
  caller: SignedIn<Text>,
  key: ListingKey,
  now: Moment,
) -> ProofOnly<Bool> fails nothing {
  claim if caller.role == 0
      and differ_in_secret(one, other, caller.id, FileId { channel: key.1, number: key.2 }) {
    result
  }

  first = outcome(() => cutoff_list.listed_revision(one, caller, key, now))
  second = outcome(() => cutoff_list.listed_revision(other, caller, key, now))
  proof_only(identical(first, second))
}

pub fn downloading_keeps_secrets(
  one: State,
  other: State,
  caller: SignedIn<Text>,
  id: FileId,
  revision: Number,
) -> ProofOnly<Bool> fails nothing {
  claim if caller.role == 0 and differ_in_secret(one, other, caller.id, id) { result }

  first = outcome(() => access.content(one, caller, id, revision))
  second = outcome(() => access.content(other, caller, id, revision))
  proof_only(identical(first, second))
}

// This leaves out the reply to an action that succeeds, which shows a revision that was picked up.
pub fn refusing_keeps_secrets(
  edit one: State,
  edit other: State,
  tx: Tx,
  id: FileId,
  revision: Number,
  action: Action,
  reason: Reason?,
) -> ProofOnly<Bool> fails nothing {
  claim if tx.role == 0 and differ_in_secret(old one, old other, tx.user_id, id) { result }

  first = outcome(() => actions.act_and_reply(edit one, tx, id, revision, action, reason))
  second = outcome(() => actions.act_and_reply(edit other, tx, id, revision, action, reason))
  proof_only((first, second) is (:replied(_), :replied(_)) or identical(first, second))
}

pub fn reoffering_keeps_secrets(
  edit one: State,
  edit other: State,
  tx: Tx,
  admission: Admission,
  id: FileId,
  revision: Number,
  reason: Reason,
  cutoff: Moment?,
) -> ProofOnly<Bool> fails nothing {
  claim if tx.role == 0 and differ_in_secret(old one, old other, tx.user_id, id) { result }

  first =
    outcome(() => sending.reoffer_and_reply(edit one, tx, admission, id, revision, reason, cutoff))
  second = outcome(
    () => sending.reoffer_and_reply(edit other, tx, admission, id, revision, reason, cutoff)
  )
  proof_only(identical(first, second))
}

// This is the step for a file of the party's own, `id`, that waits for one which it receives. It
// may tell whether that has used all its revisions.
pub fn explaining_keeps_secrets(
  one: State,
  other: State,
  reader: Reader,
  id: FileId,
  needed: FileId,
) -> ProofOnly<Bool> {
  claim if reader.role == 0
      and is_receiver(one, reader.user_id, needed)
      and differ_in_secret(one, other, reader.user_id, needed)
      and mailbox.has_revisions_left(one, needed) == mailbox.has_revisions_left(other, needed)
      and identical(one.channels, other.channels)
      and one.files.row(id) == other.files.row(id) {
    result
  }

  turn = Turn.held(id, needed)
  first = explanations.explain_holdup(one, holdups.holdup_at(one, turn, reader), reader)
  second = explanations.explain_holdup(other, holdups.holdup_at(other, turn, reader), reader)
  if (one.files.get(needed), other.files.get(needed)) is (some(file), some(other_file)) {
    proof ending_keeps_secrets(file, other_file)
  }

  proof_only(first == second)
}

proof fn ending_keeps_secrets(one: File, other: File) {
  claim if look_alike(one, other) {
    endings.latest_known(one, some(:receiver)) == endings.latest_known(other, some(:receiver))
  }
}

// This is one item of a channel's list of files.
pub proof fn listing_keeps_secrets(id: FileId, one: File, other: File) {
  claim if look_alike(one, other) {
    views.file_view(id, one, :receiver) == views.file_view(id, other, :receiver)
  }

  if not look_alike(one, other) { return }

  known = views.known_revisions(one, :receiver)

  // This list has just the revisions that were picked up, in order.
  prove every revision: Number {
    known.has(revision) == (picked_up(one, revision) is not none)
  }

  // So does the other, and so the two are the same.
  prove every revision: Number {
    views.known_revisions(other, :receiver).has(revision)
      == (picked_up(other, revision) is not none)
  }

  same_members_sorted(known, views.known_revisions(other, :receiver), (a, b) => a < b)
}
