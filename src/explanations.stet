// Says why a channel isn't moving, and who has to act.
import json { Json }
import ./names { FileId, Name }
import ./revisions { Event }
import ./state { State }
import ./turns

pub table Cause          | is_about_prerequisite: Bool {
  awaiting_pickup        | false
  awaiting_answer        | false
  awaiting_recall_answer | false
  missing_file           | false
  prerequisite_missing   | true
  prerequisite_pending   | true
  prerequisite_void      | true
}

// `file` is the one at the front of the channel, which has had its status `since` then. `needs` is
// the file that it's waiting for, if any. `waiting_on` is the party that has to act, unless the
// next explanation tells that.
pub data Explanation is Json {
  cause: Cause,
  file: Text,
  since: Moment,
  needs: Text?,
  waiting_on: Text?,
  message: Text,
}

// Returns a channel's explanation, and then those of the channels that it's waiting for, down to
// the one where somebody has to act. It's empty only for a channel whose files are all settled.
pub fn explain(state: State, channel: Name) -> List<Explanation> {
  var chain = List<Explanation>(), at = channel
  loop {
    turn = turns.turn_in(state, at)
    explanation = explain_turn(state, turn) else return chain
    chain.push(explanation)
    if explanation.cause is not :prerequisite_pending { return chain }
    if chain.size > state.channels.size() { panic("files wait for each other in a circle") }
    :held(_, needed) = turn else panic("only a held file has a pending prerequisite")
    at = needed.channel
  }
}

fn explain_turn(state: State, turn: turns.Turn) -> Explanation? {
  match turn {
    :idle => none
    :due(id) => {
      receiver = state.stored_channel(id.channel).receiver
      about(state, id, :awaiting_pickup, none, receiver, "is ready for {receiver} to pick up")
    }
    :out(id) => explain_out(state, id)
    :gap(id, missing) => {
      sender = state.stored_channel(id.channel).sender
      words = "comes after {missing.text()}, which {sender} hasn't deposited"
      about(state, id, :missing_file, missing, sender, words)
    }
    :held(id, needed) => explain_held(state, id, needed)
  }
}

fn explain_out(state: State, id: FileId) -> Explanation {
  receiver = state.stored_channel(id.channel).receiver
  if latest_event(state, id).status is :recall_requested {
    words = "was picked up, and {receiver} hasn't answered the request to recall it"
    return about(state, id, :awaiting_recall_answer, none, receiver, words)
  }

  words = "was picked up, and {receiver} hasn't accepted or rejected it"
  about(state, id, :awaiting_answer, none, receiver, words)
}

fn explain_held(state: State, id: FileId, needed: FileId) -> Explanation {
  supplier = state.stored_channel(needed.channel).sender
  prerequisite = state.files.get(needed) else {
    words = "waits for {needed.text()}, which {supplier} hasn't deposited"
    return about(state, id, :prerequisite_missing, needed, supplier, words)
  }

  if not prerequisite.is_settled() {
    words = "waits for {needed.text()}, which isn't settled"
    return about(state, id, :prerequisite_pending, needed, none, words)
  }

  sender = state.stored_channel(id.channel).sender
  words = "waits for {needed.text()}, which was rejected or recalled, so {supplier} has to correct "
    + "that, or {sender} has to recall {id.text()}"
  about(state, id, :prerequisite_void, needed, supplier, words)
}

fn about(
  state: State,
  id: FileId,
  cause: Cause,
  needs: FileId?,
  waiting_on: Text?,
  words: Str,
) -> Explanation {
  Explanation {
    cause,
    file: id.text(),
    since: latest_event(state, id).at,
    needs: needs?.text(),
    waiting_on,
    message: "{id.text()} {words}.",
  }
}

fn latest_event(state: State, id: FileId) -> Event {
  file = state.stored_file(id)
  revision = file.first_unsettled() else panic("a settled file has the turn")
  file.revisions[revision - 1].history.last() else panic("a revision has no history")
}
