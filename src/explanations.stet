// Says why a channel isn't moving, and who has to act.
import json { Json }
import ./access { Reader }
import ./endings { Ending }
import ./holdups { Holdup }
import ./mailbox
import ./names { FileId, Name }
import ./revisions { Event }
import ./state { State }
import ./turns { Turn }

pub table Cause          | is_about_prerequisite: Bool {
  awaiting_pickup        | false
  awaiting_answer        | false
  awaiting_recall_answer | false
  missing_file           | false
  prerequisite_missing   | true
  prerequisite_pending   | true
  prerequisite_void      | true
}

// `file` is the one at the front of the channel, which has had its status `since` then. `needs` is
// the file that it's waiting for, if any. `waiting_on` is the party that has to act, unless the
// next explanation tells that. `ended` is how a void prerequisite came to be so.
pub data Explanation is Json {
  cause: Cause,
  file: Text,
  since: Moment?,
  needs: Text?,
  waiting_on: Text?,
  ended: Ending? = none,
  message: Text,
}

// Returns a channel's explanation, and then those of the channels that it's waiting for, down to
// the one where somebody has to act. It's empty only for a channel whose files are all settled.
pub fn explain(state: State, channel: Name, reader: Reader) -> List<Explanation> {
  spec chain = holdups.follow_waits(state, channel, reader)
  claim result.size == chain.size and every at, each in result { explains(state, chain[at], each) }
  claim every at, each in result { tells_ending(state, chain[at].turn, reader, each) }
  claim every each in result {
    if each.ended is some(ending) {
      ending.status is :expired | :withdrawn | :rejected | :recalled
    }
  }

  claim result.is_empty() == (turns.turn_in(state, channel) is :idle)
  claim if result.last() is some(last) { last.waiting_on is not none }

  holdups.follow_waits(state, channel, reader).map(holdup => explain_holdup(state, holdup, reader))
}

// Whether it gives the turn's true cause, its files, and the party that can end the wait.
pub spec fn explains(state: State, holdup: Holdup, given: Explanation) -> Bool {
  turn = holdup.turn
  match turn {
    :idle => false
    :due(id) | :out(id) => given.file == id.text()
      and given.needs is none
      and state.channels.row(id.channel) is some(ends)
      and given.waiting_on == ends.receiver
      and if turn is :due(_) {
        given.cause is :awaiting_pickup
      } else {
        given.cause is :awaiting_answer | :awaiting_recall_answer
      }
    :gap(id, needed) | :held(id, needed) => given.file == id.text()
      and given.needs == needed.text()
      and given.cause
        == (if turn is :gap(_, _) {
          Cause.missing_file
        } else {
          cause_of_waiting_for(state, needed)
        })
      and if holdups.leads_on(state, holdup) {
        given.waiting_on is none
      } else {
        // If what it needs can never be sent, only its own recall ends the wait.
        is_final = given.cause is :prerequisite_void
          and not mailbox.has_revisions_left(state, holdup.higher else needed)
        channel = if is_final { id.channel } else { needed.channel }
        state.channels.row(channel) is some(ends) and given.waiting_on == ends.sender
      }
  }
}

// Whether it says how a void prerequisite ended, as far as its reader may know, and no other
// ending.
spec fn tells_ending(state: State, turn: Turn, reader: Reader, given: Explanation) -> Bool {
  if given.cause is not :prerequisite_void { return given.ended is none }
  turn is :held(_, needed)
    and state.files.row(needed) is some(file)
    and state.channels.row(needed.channel) is some(ends)
    and endings.is_latest_known(
      file,
      access.part_of_user(ends, reader.user_id, reader.role),
      given.ended,
    )
}

pub spec fn cause_of_waiting_for(state: State, needed: FileId) -> Cause {
  if state.files.row(needed) is none { return :prerequisite_missing }
  if turns.is_settled(state, needed) { :prerequisite_void } else { :prerequisite_pending }
}

pub fn explain_holdup(state: State, holdup: Holdup, reader: Reader) -> Explanation {
  claim if holdups.names_true_blocker(state, holdup, reader) { explains(state, holdup, result) }
  claim tells_ending(state, holdup.turn, reader, result)

  match holdup.turn {
    :idle => panic("an idle channel has nothing to explain")
    :due(id) => {
      receiver = state.stored_channel(id.channel).receiver
      about(state, id, :awaiting_pickup, none, receiver, "is ready for {receiver} to pick up")
    }
    :out(id) => explain_out(state, id)
    :gap(id, missing) => {
      sender = state.stored_channel(missing.channel).sender
      words = "comes after {missing.text()}, which {sender} hasn't deposited"
      about(state, id, :missing_file, missing, sender, words)
    }
    :held(id, needed) => explain_held(state, id, needed, holdup.higher, reader)
  }
}

fn explain_out(state: State, id: FileId) -> Explanation {
  receiver = state.stored_channel(id.channel).receiver
  if latest_event(state, id).status is :recall_requested {
    words = "was picked up, and {receiver} hasn't answered the request to recall it"
    return about(state, id, :awaiting_recall_answer, none, receiver, words)
  }

  words = "was picked up, and {receiver} hasn't accepted or rejected it"
  about(state, id, :awaiting_answer, none, receiver, words)
}

fn explain_held(
  state: State,
  id: FileId,
  needed: FileId,
  higher: FileId?,
  reader: Reader,
) -> Explanation {
  ends = state.stored_channel(needed.channel)
  supplier = ends.sender
  prerequisite = state.files.get(needed) else {
    words = "waits for {needed.text()}, which {supplier} hasn't deposited"
    return about(state, id, :prerequisite_missing, needed, supplier, words)
  }

  if not prerequisite.is_settled() {
    words = "waits for {needed.text()}, which isn't settled"
    return about(state, id, :prerequisite_pending, needed, none, words)
  }

  ended = endings.latest_known(prerequisite, access.part_of_reader(ends, reader))
  (waiting_on, advice) = way_out(state, id, needed, higher)
  words = "waits for {needed.text()}, {ended?.words() else "which came to nothing"}, {advice}"
  about(state, id, :prerequisite_void, needed, waiting_on, words, ended)
}

// Returns who can end a file's wait for a void one, unless the next explanation tells that, and
// how.
fn way_out(state: State, id: FileId, needed: FileId, higher: FileId?) -> (Text?, Text) {
  sender = state.stored_channel(id.channel).sender
  supplier = state.stored_channel(needed.channel).sender
  recall = "{sender} has to recall {id.text()}"
  first = higher else {
    if state.stored_file(needed).revisions.size >= mailbox.max_revisions {
      return (sender, "and can't be corrected again, so {recall}")
    }

    return (supplier, "so {supplier} has to correct or reoffer that, or {recall}")
  }

  problem = "and can't go again yet: {first.text()} has to be accepted first"
  file = state.files.get(first)
    else return (supplier, "{problem}, so {supplier} has to deposit {first.text()}, or {recall}")
  if not file.is_settled() { return (none, problem) }
  if file.revisions.size >= mailbox.max_revisions {
    return (sender, "{problem}, but has no revisions left, so {recall}")
  }

  (supplier, "{problem}, so {supplier} has to correct or reoffer {first.text()}, or {recall}")
}

fn about(
  state: State,
  id: FileId,
  cause: Cause,
  needs: FileId?,
  waiting_on: Text?,
  words: Str,
  ended: Ending? = none,
) -> Explanation {
  Explanation {
    cause,
    file: id.text(),
    since: latest_event(state, id).at,
    needs: needs?.text(),
    waiting_on,
    ended,
    message: "{id.text()} {words}.",
  }
}

fn latest_event(state: State, id: FileId) -> Event {
  file = state.stored_file(id)
  revision = file.first_unsettled() else panic("a settled file has the turn")
  file.revisions[revision - 1].history.last() else panic("a revision has no history")
}
