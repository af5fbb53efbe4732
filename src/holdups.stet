// Finds what holds a channel up. explanations.stet puts that into words.
part proofs/holdups

import ./access { Reader }
import ./circles
import ./expiry
import ./explanations { cause_of_waiting_for }
import ./mailbox
import ./names { FileId, Name }
import ./overdue
import ./state { State }
import ./turns { Turn }

// What one explanation is about. If the turn is held by a void prerequisite, `higher` is the
// highest number in that file's channel which has to be accepted before it can go again.
pub data Holdup { turn: Turn, higher: FileId? = none }

// Only an operator is told of a higher number, which a void prerequisite really waits for.
// Whichever of the two an operator is told to have sent again, that closes no circle.
pub spec fn names_true_blocker(state: State, holdup: Holdup, reader: Reader) -> Bool {
  :held(_, needed) = holdup.turn else return holdup.higher is none
  if reader.role < 1
      or not circles.is_void(state.files, needed)
      or not mailbox.has_revisions_left(state, needed) {
    return holdup.higher is none
  }

  circles.is_highest_awaited(state.files, needed, holdup.higher)
    and if circles.has_no_circle(state.files) {
      circles.may_go_again(state.files, holdup.higher else needed)
    }
}

pub spec fn leads_on(state: State, holdup: Holdup) -> Bool {
  :held(_, needed) = holdup.turn else return false
  cause_of_waiting_for(state, holdup.higher else needed) is :prerequisite_pending
}

spec fn leads_to(state: State, holdup: Holdup, next: Turn) -> Bool {
  leads_on(state, holdup)
    and holdup.turn is :held(_, needed)
    and next == turns.turn_in(state, needed.channel)
}

pub fn follow_waits(state: State, channel: Name, reader: Reader) -> List<Holdup> {
  // It starts at this channel, and goes on for as long as the file that's awaited is pending.
  claim (result.first()?.turn else Turn.idle) == turns.turn_in(state, channel)
  claim every holdup in result {
    holdup.turn is not :idle and names_true_blocker(state, holdup, reader)
  }

  claim every at in 1..result.size { leads_to(state, result[at - 1], result[at].turn) }
  claim if result.last() is some(last) { not leads_on(state, last) }

  // It meets a circle only if there is one, which `State.rules` rules out.
  claim before panic_at_circle() { not circles.has_no_circle(state.files) }

  proof circles.waits_add_up(state.files)
  proof circles.way_back_is_circle(state.files)
  var chain = List<Holdup>(), turn = turns.turn_in(state, channel)
  while turn is not :idle {
    invariant if chain.last() is some(last) { leads_to(state, last, turn) and turn is not :idle }
    invariant if turn is :held(front, needed) { circles.waits_for(state.files, front, needed) }

    // So if this turn has come before, its file waits for itself.
    invariant every earlier in chain {
      earlier.turn is :held(passed, _)
        and if turn is :held(front, _) { circles.awaits(state.files, passed, front) }
    }

    if chain.any(earlier => earlier.turn == turn) { panic_at_circle() }
    holdup = holdup_at(state, turn, reader)
    chain.push(holdup)
    :held(_, needed) = turn else break
    if state.files.get(holdup.higher else needed)?.is_settled() != false { break }
    next = turns.turn_in(state, needed.channel)
    proof next_front_is_awaited(state, holdup, reader, next)
    turn = next
  }

  chain
}

pub fn holdup_at(state: State, turn: Turn, reader: Reader) -> Holdup {
  claim result.turn == turn and names_true_blocker(state, result, reader)

  :held(_, needed) = turn else return Holdup { turn }
  if not reader.may_follow_waits() { return Holdup { turn } }
  may_be_corrected = state.files.read(needed, file => {
    file.progress() is :void and file.revisions.size < mailbox.max_revisions
  })

  if may_be_corrected != true { return Holdup { turn } }
  Holdup { turn, higher: circles.highest_awaited(state, needed) }
}

fn panic_at_circle() -> never { panic("files wait for each other in a circle") }

// Fails if an expiry that isn't saved yet would change the channel's explanation.
pub fn check_current(state: State, channel: Name, reader: Reader, now: Moment) {
  if not expiry.is_any_overdue(state, now) { return }  // This saves a second search.
  for holdup in follow_waits(state, channel, reader) {
    overdue.check_turn(state, holdup.turn, now)

    // The wait for a higher number may run through any file, and an expiry can only end it.
    if holdup.higher is not none { overdue.check_every_file(state, now) }
  }
}
