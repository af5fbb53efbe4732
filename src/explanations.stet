// Says why a channel isn't moving, and who has to act.
import json { Json }
import ./access { Reader }
import ./circles
import ./endings { Ending }
import ./expiry
import ./mailbox
import ./names { FileId, Name }
import ./revisions { Event }
import ./state { State }
import ./turns { Turn }

pub table Cause          | is_about_prerequisite: Bool {
  awaiting_pickup        | false
  awaiting_answer        | false
  awaiting_recall_answer | false
  missing_file           | false
  prerequisite_missing   | true
  prerequisite_pending   | true
  prerequisite_void      | true
}

// `file` is the one at the front of the channel, which has had its status `since` then. `needs` is
// the file that it's waiting for, if any. `waiting_on` is the party that has to act, unless the
// next explanation tells that. `ended` is how a void prerequisite came to be so.
pub data Explanation is Json {
  cause: Cause,
  file: Text,
  since: Moment?,
  needs: Text?,
  waiting_on: Text?,
  ended: Ending? = none,
  message: Text,
}

// Returns a channel's explanation, and then those of the channels that it's waiting for, down to
// the one where somebody has to act. It's empty only for a channel whose files are all settled.
pub fn explain(state: State, channel: Name, reader: Reader) -> List<Explanation> {
  spec chain = follow_waits(state, channel)
  claim result.size == chain.size and every at, each in result { explains(state, chain[at], each) }
  claim every at, each in result { tells_ending(state, chain[at], reader, each) }
  claim every each in result {
    if each.ended is some(ending) {
      ending.status is :expired | :withdrawn | :rejected | :recalled
    }
  }

  claim result.is_empty() == (turns.turn_in(state, channel) is :idle)
  claim if result.last() is some(last) { last.waiting_on is not none }

  follow_waits(state, channel).map(turn => explain_turn(state, turn, reader))
}

// Fails if an expiry that isn't saved yet would change the channel's explanation.
pub fn check_current(state: State, channel: Name, now: Moment) {
  if expiry.last_overdue(state, now) is none { return }
  for turn in follow_waits(state, channel) { expiry.check_turn(state, turn, now) }
}

// Whether it gives the turn's true cause, its files, and the party that can end the wait.
pub spec fn explains(state: State, turn: Turn, given: Explanation) -> Bool {
  match turn {
    :idle => false
    :due(id) | :out(id) => given.file == id.text()
      and given.needs is none
      and state.channels.row(id.channel) is some(ends)
      and given.waiting_on == ends.receiver
      and if turn is :due(_) {
        given.cause is :awaiting_pickup
      } else {
        given.cause is :awaiting_answer | :awaiting_recall_answer
      }
    :gap(id, needed) | :held(id, needed) => given.file == id.text()
      and given.needs == needed.text()
      and given.cause
        == (if turn is :gap(_, _) {
          Cause.missing_file
        } else {
          cause_of_waiting_for(state, needed)
        })
      and if given.cause is :prerequisite_pending {
        given.waiting_on is none
      } else {
        // If what it needs can never be sent, only its own recall ends the wait.
        is_final = given.cause is :prerequisite_void and not mailbox.has_room(state, needed)
        channel = if is_final { id.channel } else { needed.channel }
        state.channels.row(channel) is some(ends) and given.waiting_on == ends.sender
      }
  }
}

// Whether it says how a void prerequisite ended, as far as its reader may know, and no other
// ending.
spec fn tells_ending(state: State, turn: Turn, reader: Reader, given: Explanation) -> Bool {
  if given.cause is not :prerequisite_void { return given.ended is none }
  turn is :held(_, needed)
    and state.files.row(needed) is some(file)
    and state.channels.row(needed.channel) is some(ends)
    and endings.is_right_for(file, access.part_in(ends, reader.user_id, reader.role), given.ended)
}

spec fn cause_of_waiting_for(state: State, needed: FileId) -> Cause {
  if state.files.row(needed) is none { return :prerequisite_missing }
  if turns.is_settled(state, needed) { :prerequisite_void } else { :prerequisite_pending }
}

spec fn leads_on(state: State, turn: Turn) -> Bool {
  turn is :held(_, needed) and cause_of_waiting_for(state, needed) is :prerequisite_pending
}

spec fn leads_to(state: State, turn: Turn, next: Turn) -> Bool {
  leads_on(state, turn)
    and turn is :held(_, needed)
    and next == turns.turn_in(state, needed.channel)
}

fn follow_waits(state: State, channel: Name) -> List<Turn> {
  // It starts at this channel, and follows pending prerequisites for as long as there is one.
  claim (result.first() else Turn.idle) == turns.turn_in(state, channel)
  claim every turn in result { turn is not :idle }
  claim every at in 1..result.size { leads_to(state, result[at - 1], result[at]) }
  claim if result.last() is some(last) { not leads_on(state, last) }

  // It meets a circle only if there is one, which `State.rules` rules out.
  claim before panic_at_circle() { not circles.has_no_circle(state.files) }

  var chain = List<Turn>(), turn = turns.turn_in(state, channel)
  spec var passed = List<FileId>()
  while turn is not :idle {
    invariant every at in 1..chain.size { leads_to(state, chain[at - 1], chain[at]) }
    invariant if chain.last() is some(last) { leads_to(state, last, turn) and turn is not :idle }
    invariant every earlier in chain {
      earlier is :held(front, needed) and passed.has(front) and passed.has(needed)
    }

    // So if this turn has come before, the files that were passed are a deadlock.
    invariant if turn is :held(front, needed) {
      circles.waits_for(state.files, front, needed)
        and circles.all_lead_to(state.files, passed, front)
    }

    if chain.has(turn) {
      proof circles.deadlock_is_circle(state.files, passed)
      panic_at_circle()
    }

    chain.push(turn)
    :held(_front, needed) = turn else break
    if state.files.get(needed)?.is_settled() != false { break }
    spec passed = passed + [_front, needed]
    turn = turns.turn_in(state, needed.channel)
  }

  chain
}

fn panic_at_circle() -> never { panic("files wait for each other in a circle") }

pub fn explain_turn(state: State, turn: Turn, reader: Reader) -> Explanation {
  claim explains(state, turn, result) and tells_ending(state, turn, reader, result)

  match turn {
    :idle => panic("an idle channel has nothing to explain")
    :due(id) => {
      receiver = state.stored_channel(id.channel).receiver
      about(state, id, :awaiting_pickup, none, receiver, "is ready for {receiver} to pick up")
    }
    :out(id) => explain_out(state, id)
    :gap(id, missing) => {
      sender = state.stored_channel(missing.channel).sender
      words = "comes after {missing.text()}, which {sender} hasn't deposited"
      about(state, id, :missing_file, missing, sender, words)
    }
    :held(id, needed) => explain_held(state, id, needed, reader)
  }
}

fn explain_out(state: State, id: FileId) -> Explanation {
  receiver = state.stored_channel(id.channel).receiver
  if latest_event(state, id).status is :recall_requested {
    words = "was picked up, and {receiver} hasn't answered the request to recall it"
    return about(state, id, :awaiting_recall_answer, none, receiver, words)
  }

  words = "was picked up, and {receiver} hasn't accepted or rejected it"
  about(state, id, :awaiting_answer, none, receiver, words)
}

fn explain_held(state: State, id: FileId, needed: FileId, reader: Reader) -> Explanation {
  ends = state.stored_channel(needed.channel)
  supplier = ends.sender
  prerequisite = state.files.get(needed) else {
    words = "waits for {needed.text()}, which {supplier} hasn't deposited"
    return about(state, id, :prerequisite_missing, needed, supplier, words)
  }

  if not prerequisite.is_settled() {
    words = "waits for {needed.text()}, which isn't settled"
    return about(state, id, :prerequisite_pending, needed, none, words)
  }

  sender = state.stored_channel(id.channel).sender
  ended = endings.latest_known(prerequisite, reader.part_in(ends))
  problem = "waits for {needed.text()}, {ended?.words() else "which came to nothing"}"
  if prerequisite.revisions.size >= mailbox.max_revisions {
    words = "{problem}, and can't be corrected again, so {sender} has to recall {id.text()}"
    return about(state, id, :prerequisite_void, needed, sender, words, ended)
  }

  words = "{problem}, so {supplier} has to correct or reoffer that, "
    + "or {sender} has to recall {id.text()}"
  about(state, id, :prerequisite_void, needed, supplier, words, ended)
}

fn about(
  state: State,
  id: FileId,
  cause: Cause,
  needs: FileId?,
  waiting_on: Text?,
  words: Str,
  ended: Ending? = none,
) -> Explanation {
  Explanation {
    cause,
    file: id.text(),
    since: latest_event(state, id).at,
    needs: needs?.text(),
    waiting_on,
    ended,
    message: "{id.text()} {words}.",
  }
}

fn latest_event(state: State, id: FileId) -> Event {
  file = state.stored_file(id)
  revision = file.first_unsettled() else panic("a settled file has the turn")
  file.revisions[revision - 1].history.last() else panic("a revision has no history")
}
