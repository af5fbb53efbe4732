// Says why a channel isn't moving, and who has to act.
import json { Json }
import ./access { Reader }
import ./circles
import ./endings { Ending }
import ./expiry
import ./mailbox
import ./names { FileId, Name }
import ./overdue
import ./revisions { Event }
import ./state { State }
import ./turns { Turn }

pub table Cause          | is_about_prerequisite: Bool {
  awaiting_pickup        | false
  awaiting_answer        | false
  awaiting_recall_answer | false
  missing_file           | false
  prerequisite_missing   | true
  prerequisite_pending   | true
  prerequisite_void      | true
}

// `file` is the one at the front of the channel, which has had its status `since` then. `needs` is
// the file that it's waiting for, if any. `waiting_on` is the party that has to act, unless the
// next explanation tells that. `ended` is how a void prerequisite came to be so.
pub data Explanation is Json {
  cause: Cause,
  file: Text,
  since: Moment?,
  needs: Text?,
  waiting_on: Text?,
  ended: Ending? = none,
  message: Text,
}

// What one explanation is about. If the turn is held by a void prerequisite, `higher` is the
// highest number in that file's channel which has to be accepted before it can go again.
pub data Holdup { turn: Turn, higher: FileId? = none }

// Returns a channel's explanation, and then those of the channels that it's waiting for, down to
// the one where somebody has to act. It's empty only for a channel whose files are all settled.
pub fn explain(state: State, channel: Name, reader: Reader) -> List<Explanation> {
  spec chain = follow_waits(state, channel, reader)
  claim result.size == chain.size and every at, each in result { explains(state, chain[at], each) }
  claim every at, each in result { tells_ending(state, chain[at].turn, reader, each) }
  claim every each in result {
    if each.ended is some(ending) {
      ending.status is :expired | :withdrawn | :rejected | :recalled
    }
  }

  claim result.is_empty() == (turns.turn_in(state, channel) is :idle)
  claim if result.last() is some(last) { last.waiting_on is not none }

  follow_waits(state, channel, reader).map(holdup => explain_holdup(state, holdup, reader))
}

// Fails if an expiry that isn't saved yet would change the channel's explanation.
pub fn check_current(state: State, channel: Name, reader: Reader, now: Moment) {
  if not expiry.is_any_overdue(state, now) { return }  // This saves a second search.
  for holdup in follow_waits(state, channel, reader) {
    overdue.check_turn(state, holdup.turn, now)

    // The wait for a higher number may run through any file, and an expiry can only end it.
    if holdup.higher is not none { overdue.check_every_file(state, now) }
  }
}

// Whether it gives the turn's true cause, its files, and the party that can end the wait.
pub spec fn explains(state: State, holdup: Holdup, given: Explanation) -> Bool {
  turn = holdup.turn
  match turn {
    :idle => false
    :due(id) | :out(id) => given.file == id.text()
      and given.needs is none
      and state.channels.row(id.channel) is some(ends)
      and given.waiting_on == ends.receiver
      and if turn is :due(_) {
        given.cause is :awaiting_pickup
      } else {
        given.cause is :awaiting_answer | :awaiting_recall_answer
      }
    :gap(id, needed) | :held(id, needed) => given.file == id.text()
      and given.needs == needed.text()
      and given.cause
        == (if turn is :gap(_, _) {
          Cause.missing_file
        } else {
          cause_of_waiting_for(state, needed)
        })
      and if leads_on(state, holdup) {
        given.waiting_on is none
      } else {
        // If what it needs can never be sent, only its own recall ends the wait.
        is_final = given.cause is :prerequisite_void
          and not mailbox.has_revisions_left(state, holdup.higher else needed)
        channel = if is_final { id.channel } else { needed.channel }
        state.channels.row(channel) is some(ends) and given.waiting_on == ends.sender
      }
  }
}

// Whether it says how a void prerequisite ended, as far as its reader may know, and no other
// ending.
spec fn tells_ending(state: State, turn: Turn, reader: Reader, given: Explanation) -> Bool {
  if given.cause is not :prerequisite_void { return given.ended is none }
  turn is :held(_, needed)
    and state.files.row(needed) is some(file)
    and state.channels.row(needed.channel) is some(ends)
    and endings.is_latest_known(
      file,
      access.part_of_user(ends, reader.user_id, reader.role),
      given.ended,
    )
}

spec fn cause_of_waiting_for(state: State, needed: FileId) -> Cause {
  if state.files.row(needed) is none { return :prerequisite_missing }
  if turns.is_settled(state, needed) { :prerequisite_void } else { :prerequisite_pending }
}

spec fn leads_on(state: State, holdup: Holdup) -> Bool {
  :held(_, needed) = holdup.turn else return false
  cause_of_waiting_for(state, holdup.higher else needed) is :prerequisite_pending
}

spec fn leads_to(state: State, holdup: Holdup, next: Turn) -> Bool {
  leads_on(state, holdup)
    and holdup.turn is :held(_, needed)
    and next == turns.turn_in(state, needed.channel)
}

fn follow_waits(state: State, channel: Name, reader: Reader) -> List<Holdup> {
  // It starts at this channel, and goes on for as long as the file that's awaited is pending.
  claim (result.first()?.turn else Turn.idle) == turns.turn_in(state, channel)
  claim every holdup in result {
    holdup.turn is not :idle and names_true_blocker(state, holdup, reader)
  }

  claim every at in 1..result.size { leads_to(state, result[at - 1], result[at].turn) }
  claim if result.last() is some(last) { not leads_on(state, last) }

  // It meets a circle only if there is one, which `State.rules` rules out.
  claim before panic_at_circle() { not circles.has_no_circle(state.files) }

  proof circles.waits_add_up(state.files)
  proof circles.way_back_is_circle(state.files)
  var chain = List<Holdup>(), turn = turns.turn_in(state, channel)
  while turn is not :idle {
    invariant if chain.last() is some(last) { leads_to(state, last, turn) and turn is not :idle }
    invariant if turn is :held(front, needed) { circles.waits_for(state.files, front, needed) }

    // So if this turn has come before, its file waits for itself.
    invariant every earlier in chain {
      earlier.turn is :held(passed, _)
        and if turn is :held(front, _) { circles.awaits(state.files, passed, front) }
    }

    if chain.any(earlier => earlier.turn == turn) { panic_at_circle() }
    holdup = holdup_at(state, turn, reader)
    chain.push(holdup)
    :held(_, needed) = turn else break
    if state.files.get(holdup.higher else needed)?.is_settled() != false { break }
    next = turns.turn_in(state, needed.channel)
    proof next_front_is_awaited(state, holdup, reader, next)
    turn = next
  }

  chain
}

// A pending file is at the front of its channel, or waits for the one that is.
proof fn next_front_is_awaited(state: State, holdup: Holdup, reader: Reader, next: Turn) {
  require names_true_blocker(state, holdup, reader), leads_to(state, holdup, next)
  require holdup.turn is :held(id, needed) and circles.waits_for(state.files, id, needed)

  claim if (holdup.turn, next) is (:held(id, _), :held(front, _)) {
    circles.awaits(state.files, id, front)
  }

  (:held(id, needed), :held(front, _)) = (holdup.turn, next) else return
  circles.waits_add_up(state.files)
  awaited = holdup.higher else needed
  prove front == awaited or circles.waits_for(state.files, awaited, front)
}

// Only an operator is told of a higher number, which a void prerequisite really waits for.
// Whichever of the two an operator is told to have sent again, that closes no circle.
spec fn names_true_blocker(state: State, holdup: Holdup, reader: Reader) -> Bool {
  :held(_, needed) = holdup.turn else return holdup.higher is none
  if reader.role < 1
      or not circles.is_void(state.files, needed)
      or not mailbox.has_revisions_left(state, needed) {
    return holdup.higher is none
  }

  circles.is_highest_awaited(state.files, needed, holdup.higher)
    and if circles.has_no_circle(state.files) {
      circles.may_go_again(state.files, holdup.higher else needed)
    }
}

pub fn holdup_at(state: State, turn: Turn, reader: Reader) -> Holdup {
  claim result.turn == turn and names_true_blocker(state, result, reader)

  :held(_, needed) = turn else return Holdup { turn }
  if not reader.may_follow_waits() { return Holdup { turn } }
  may_be_corrected = state.files.read(needed, file => {
    file.progress() is :void and file.revisions.size < mailbox.max_revisions
  })

  if may_be_corrected != true { return Holdup { turn } }
  Holdup { turn, higher: circles.highest_awaited(state, needed) }
}

fn panic_at_circle() -> never { panic("files wait for each other in a circle") }

pub fn explain_holdup(state: State, holdup: Holdup, reader: Reader) -> Explanation {
  claim if names_true_blocker(state, holdup, reader) { explains(state, holdup, result) }
  claim tells_ending(state, holdup.turn, reader, result)

  match holdup.turn {
    :idle => panic("an idle channel has nothing to explain")
    :due(id) => {
      receiver = state.stored_channel(id.channel).receiver
      about(state, id, :awaiting_pickup, none, receiver, "is ready for {receiver} to pick up")
    }
    :out(id) => explain_out(state, id)
    :gap(id, missing) => {
      sender = state.stored_channel(missing.channel).sender
      words = "comes after {missing.text()}, which {sender} hasn't deposited"
      about(state, id, :missing_file, missing, sender, words)
    }
    :held(id, needed) => explain_held(state, id, needed, holdup.higher, reader)
  }
}

fn explain_out(state: State, id: FileId) -> Explanation {
  receiver = state.stored_channel(id.channel).receiver
  if latest_event(state, id).status is :recall_requested {
    words = "was picked up, and {receiver} hasn't answered the request to recall it"
    return about(state, id, :awaiting_recall_answer, none, receiver, words)
  }

  words = "was picked up, and {receiver} hasn't accepted or rejected it"
  about(state, id, :awaiting_answer, none, receiver, words)
}

fn explain_held(
  state: State,
  id: FileId,
  needed: FileId,
  higher: FileId?,
  reader: Reader,
) -> Explanation {
  ends = state.stored_channel(needed.channel)
  supplier = ends.sender
  prerequisite = state.files.get(needed) else {
    words = "waits for {needed.text()}, which {supplier} hasn't deposited"
    return about(state, id, :prerequisite_missing, needed, supplier, words)
  }

  if not prerequisite.is_settled() {
    words = "waits for {needed.text()}, which isn't settled"
    return about(state, id, :prerequisite_pending, needed, none, words)
  }

  ended = endings.latest_known(prerequisite, access.part_of_reader(ends, reader))
  (waiting_on, advice) = way_out(state, id, needed, higher)
  words = "waits for {needed.text()}, {ended?.words() else "which came to nothing"}, {advice}"
  about(state, id, :prerequisite_void, needed, waiting_on, words, ended)
}

// Returns who can end a file's wait for a void one, unless the next explanation tells that, and
// how.
fn way_out(state: State, id: FileId, needed: FileId, higher: FileId?) -> (Text?, Text) {
  sender = state.stored_channel(id.channel).sender
  supplier = state.stored_channel(needed.channel).sender
  recall = "{sender} has to recall {id.text()}"
  first = higher else {
    if state.stored_file(needed).revisions.size >= mailbox.max_revisions {
      return (sender, "and can't be corrected again, so {recall}")
    }

    return (supplier, "so {supplier} has to correct or reoffer that, or {recall}")
  }

  problem = "and can't go again yet: {first.text()} has to be accepted first"
  file = state.files.get(first)
    else return (supplier, "{problem}, so {supplier} has to deposit {first.text()}, or {recall}")
  if not file.is_settled() { return (none, problem) }
  if file.revisions.size >= mailbox.max_revisions {
    return (sender, "{problem}, but has no revisions left, so {recall}")
  }

  (supplier, "{problem}, so {supplier} has to correct or reoffer {first.text()}, or {recall}")
}

fn about(
  state: State,
  id: FileId,
  cause: Cause,
  needs: FileId?,
  waiting_on: Text?,
  words: Str,
  ended: Ending? = none,
) -> Explanation {
  Explanation {
    cause,
    file: id.text(),
    since: latest_event(state, id).at,
    needs: needs?.text(),
    waiting_on,
    ended,
    message: "{id.text()} {words}.",
  }
}

fn latest_event(state: State, id: FileId) -> Event {
  file = state.stored_file(id)
  revision = file.first_unsettled() else panic("a settled file has the turn")
  file.revisions[revision - 1].history.last() else panic("a revision has no history")
}
