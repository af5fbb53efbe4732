// Says why a channel isn't moving, and who has to act, from what holdups.stet finds.
import json { Json }
import ./access { Reader }
import ./endings { Ending }
import ./holdups { Holdup }
import ./mailbox
import ./names { FileId, Name }
import ./revisions { Event, Status }
import ./state { Channel, State }
import ./turns { Turn }

pub table Cause          | is_about_prerequisite: Bool {
  awaiting_pickup        | false
  awaiting_answer        | false
  awaiting_recall_answer | false
  missing_file           | false
  prerequisite_missing   | true
  prerequisite_pending   | true
  prerequisite_void      | true
}

// `file` is the one at the front of the channel, which has had its status `since` then. `needs` is
// the file that it's waiting for, if any. `waiting_on` is the party that has to act, unless the
// next explanation tells that. `ended` is how a void prerequisite came to be so.
pub data Explanation is Json {
  cause: Cause,
  file: Text,
  since: Moment?,
  needs: Text?,
  waiting_on: Text?,
  ended: Ending? = none,
  message: Text,
}

// Whether it gives the turn's true cause, its files, and the party that can end the wait.
pub spec fn explains(state: State, holdup: Holdup, given: Explanation) -> Bool {
  turn = holdup.turn
  match turn {
    :idle => false
    :due(id) | :out(id) => given.file == id.text()
      and given.needs is none
      and state.channels.row(id.channel) is some(ends)
      and given.waiting_on == ends.receiver
      and if turn is :due(_) {
        given.cause is :awaiting_pickup
      } else {
        given.cause is :awaiting_answer | :awaiting_recall_answer
      }
    :gap(id, needed) | :held(id, needed) => given.file == id.text()
      and given.needs == needed.text()
      and given.cause
        == (if turn is :gap(_, _) {
          Cause.missing_file
        } else {
          cause_of_waiting_for(state, needed)
        })
      and if holdups.leads_on(state, holdup) {
        given.waiting_on is none
      } else {
        // If what it needs can never be sent, only its own recall ends the wait.
        is_final = given.cause is :prerequisite_void
          and not mailbox.has_revisions_left(state, holdup.blocker)
        channel = if is_final { id.channel } else { needed.channel }
        state.channels.row(channel) is some(ends) and given.waiting_on == ends.sender
      }
  }
}

// Whether it says how a void prerequisite ended, as far as its reader may know, and no other
// ending.
spec fn tells_ending(state: State, turn: Turn, reader: Reader, given: Explanation) -> Bool {
  if given.cause is not :prerequisite_void { return given.ended is none }
  turn is :held(_, needed)
    and state.files.row(needed) is some(file)
    and state.channels.row(needed.channel) is some(ends)
    and endings.is_latest_known(
      file,
      access.part_of_user(ends, reader.user_id, reader.role),
      given.ended,
    )
}

spec fn cause_of_waiting_for(state: State, needed: FileId) -> Cause {
  if state.files.row(needed) is none { return :prerequisite_missing }
  if turns.is_settled(state, needed) { :prerequisite_void } else { :prerequisite_pending }
}

// Returns a channel's explanation, and then those of the channels that it's waiting for, down to
// the one where somebody has to act. It's empty only for a channel whose files are all settled.
pub fn explain(state: State, channel: Name, reader: Reader) -> List<Explanation> {
  spec chain = holdups.follow_waits(state, channel, reader)
  claim result.size == chain.size and every at, each in result { explains(state, chain[at], each) }
  claim every at, each in result { tells_ending(state, chain[at].turn, reader, each) }
  claim every each in result {
    if each.ended is some(ending) {
      ending.status is :expired | :withdrawn | :rejected | :recalled
    }
  }

  claim result.is_empty() == (turns.turn_in(state, channel) is :idle)
  claim if result.last() is some(last) { last.waiting_on is not none }

  holdups.follow_waits(state, channel, reader).map(holdup => explain_holdup(state, holdup, reader))
}

pub fn explain_holdup(state: State, holdup: Holdup, reader: Reader) -> Explanation {
  claim if holdups.names_true_blocker(state, holdup, reader) { explains(state, holdup, result) }
  claim tells_ending(state, holdup.turn, reader, result)

  (front, needs) = (holdup.turn.front(), holdup.turn.needs())
  ends = state.stored_channel(holdup.blocker.channel)
  event = latest_event(state, front)
  cause = cause_of(holdup, event.status)
  ended = if cause is :prerequisite_void and needs is some(needed) {
    ending_for(state, needed, reader)
  } else {
    none
  }

  Explanation {
    cause,
    file: front.text(),
    since: event.at,
    needs: needs?.text(),
    waiting_on: holdups.party_to_act(state, holdup, ends),
    message: message_for(state, holdup, ends, cause, ended),
    ended,
  }
}

// `status` is that of the file at the front.
fn cause_of(holdup: Holdup, status: Status) -> Cause {
  match holdup.turn {
    :idle => panic("an idle channel has nothing to explain")
    :due(_) => :awaiting_pickup
    :out(_) if status is :recall_requested => :awaiting_recall_answer
    :out(_) => :awaiting_answer
    :gap(_, _) => :missing_file
    :held(_, needed) if holdup.blocker != needed => :prerequisite_void
    :held(_, _) => match holdup.standing {
      :missing => :prerequisite_missing
      :pending => :prerequisite_pending
      :correctable | :out_of_revisions => :prerequisite_void
      :accepted => panic("an accepted file holds nothing up")
    }
  }
}

fn ending_for(state: State, void: FileId, reader: Reader) -> Ending? {
  part = access.part_of_reader(state.stored_channel(void.channel), reader)
  endings.latest_known(state.stored_file(void), part)
}

fn latest_event(state: State, id: FileId) -> Event {
  file = state.stored_file(id)
  revision = file.first_unsettled() else panic("a settled file has the turn")
  file.revisions[revision - 1].history.last() else panic("a revision has no history")
}

// `ends` are those of the blocker's channel.
fn message_for(state: State, holdup: Holdup, ends: Channel, cause: Cause, ended: Ending?) -> Text {
  (file, blocker) = (holdup.turn.front().text(), holdup.blocker.text())
  Channel { sender, receiver, .. } = ends
  match cause {
    :awaiting_pickup => "{file} is ready for {receiver} to pick up."
    :awaiting_answer => "{file} was picked up, and {receiver} hasn't accepted or rejected it."
    :awaiting_recall_answer =>
      "{file} was picked up, and {receiver} hasn't answered the request to recall it."
    :missing_file => "{file} comes after {blocker}, which {sender} hasn't deposited."
    :prerequisite_missing => "{file} waits for {blocker}, which {sender} hasn't deposited."
    :prerequisite_pending => "{file} waits for {blocker}, which isn't settled."
    :prerequisite_void => void_message(state, holdup, sender, ended)
  }
}

// `supplier` is the void file's sender.
fn void_message(state: State, holdup: Holdup, supplier: Str, ended: Ending?) -> Text {
  :held(id, needed) = holdup.turn else panic("only a held file waits for a void one")
  blocker = holdup.blocker.text()
  how_it_ended = ended?.words() else "which came to nothing"
  waits = "{id.text()} waits for {needed.text()}, {how_it_ended}"
  recall = "{state.stored_channel(id.channel).sender} has to recall {id.text()}"
  if holdup.blocker == needed {
    return if holdup.standing is :out_of_revisions {
      "{waits}, and can't be corrected again, so {recall}."
    } else {
      "{waits}, so {supplier} has to correct or reoffer that, or {recall}."
    }
  }

  stuck = "{waits}, and can't go again yet: {blocker} has to be accepted first"
  match holdup.standing {
    :pending => "{stuck}."
    :missing => "{stuck}, so {supplier} has to deposit {blocker}, or {recall}."
    :correctable => "{stuck}, so {supplier} has to correct or reoffer {blocker}, or {recall}."
    :out_of_revisions => "{stuck}, but has no revisions left, so {recall}."
    :accepted => panic("an accepted file holds nothing up")
  }
}
