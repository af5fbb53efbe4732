// Finds what holds a channel up, and who has to act. explanations.stet puts that into words.
part proofs/holdups

import ./access { Reader }
import ./circles
import ./expiry
import ./mailbox
import ./names { FileId, Name }
import ./overdue
import ./state { Channel, State }
import ./turns { Turn }

// How a file stands, for one that waits for it. The last two are both void, but only the first of
// them can be corrected or reoffered.
pub type Standing = missing | pending | accepted | correctable | out_of_revisions

// What one step of an explanation is about. `blocker` is the file that has to move first, and
// `standing` is how that stands. For a held turn it's usually the prerequisite. But a void one may
// be unable to go again until a higher number in its channel is accepted, and then it's that file.
pub data Holdup { turn: Turn, blocker: FileId, standing: Standing }

// These four are for claims, and don't share the code's own tests.
pub spec fn true_standing(state: State, id: FileId) -> Standing {
  if state.files.row(id) is none { return :missing }
  if not turns.is_settled(state, id) { return :pending }
  if not circles.is_void(state.files, id) { return :accepted }
  if mailbox.has_revisions_left(state, id) { :correctable } else { :out_of_revisions }
}

// Only an operator is told of a higher number, which a void prerequisite really waits for.
// Whichever of the two an operator is told to have sent again, that closes no circle.
pub spec fn names_true_blocker(state: State, holdup: Holdup, reader: Reader) -> Bool {
  Holdup { turn, blocker, standing } = holdup
  match turn {
    :idle => false
    :due(id) | :out(id) | :gap(_, id) => blocker == id
    :held(_, needed) => standing == true_standing(state, blocker)
      and if reader.role >= 1 and true_standing(state, needed) is :correctable {
        circles.is_highest_awaited(state.files, needed, blocker)
          and if circles.has_no_circle(state.files) { circles.may_go_again(state.files, blocker) }
      } else {
        blocker == needed
      }
  }
}

pub spec fn leads_on(state: State, holdup: Holdup) -> Bool {
  holdup.turn is :held(_, _) and true_standing(state, holdup.blocker) is :pending
}

spec fn leads_to(state: State, holdup: Holdup, next: Turn) -> Bool {
  leads_on(state, holdup)
    and holdup.turn is :held(_, needed)
    and next == turns.turn_in(state, needed.channel)
}

// Returns a channel's holdup, and then those of the channels that it's waiting for.
pub fn follow_waits(state: State, channel: Name, reader: Reader) -> List<Holdup> {
  // It starts at this channel, and goes on for as long as the file that's awaited is pending.
  claim (result.first()?.turn else Turn.idle) == turns.turn_in(state, channel)
  claim every holdup in result {
    holdup.turn is not :idle and names_true_blocker(state, holdup, reader)
  }

  claim every at in 1..result.size { leads_to(state, result[at - 1], result[at].turn) }
  claim if result.last() is some(last) { not leads_on(state, last) }

  // It meets a circle only if there is one, which `State.rules` rules out.
  claim before panic_at_circle() { not circles.has_no_circle(state.files) }

  proof circles.waits_add_up(state.files)
  proof circles.way_back_is_circle(state.files)
  var chain = List<Holdup>(), turn = turns.turn_in(state, channel)
  while turn is not :idle {
    invariant if chain.last() is some(last) { leads_to(state, last, turn) and turn is not :idle }
    invariant if turn is :held(front, needed) { circles.waits_for(state.files, front, needed) }

    // So if this turn has come before, its file waits for itself.
    invariant every earlier in chain {
      earlier.turn is :held(passed, _)
        and if turn is :held(front, _) { circles.awaits(state.files, passed, front) }
    }

    if chain.any(earlier => earlier.turn == turn) { panic_at_circle() }
    holdup = holdup_at(state, turn, reader)
    chain.push(holdup)
    if not holdup.is_up_to_next_step() { break }
    next = turns.turn_in(state, holdup.blocker.channel)
    proof next_front_is_awaited(state, holdup, reader, next)
    turn = next
  }

  chain
}

fn panic_at_circle() -> never { panic("files wait for each other in a circle") }

pub fn holdup_at(state: State, turn: Turn, reader: Reader) -> Holdup {
  claim result.turn == turn and names_true_blocker(state, result, reader)

  match turn {
    :idle => panic("nothing holds an idle channel up")
    :due(id) | :out(id) => Holdup { turn, blocker: id, standing: :pending }
    :gap(_, missing) => Holdup { turn, blocker: missing, standing: :missing }
    :held(_, needed) => {
      standing = standing_of(state, needed)
      if standing is :correctable and reader.may_follow_waits() {
        highest = circles.highest_awaited(state, needed)
        return Holdup { turn, blocker: highest, standing: standing_of(state, highest) }
      }

      Holdup { turn, blocker: needed, standing }
    }
  }
}

fn standing_of(state: State, id: FileId) -> Standing {
  claim result == true_standing(state, id)

  found: Standing? = state.files.read(id, file => match file.progress() {
    :pending => Standing.pending
    :accepted => :accepted
    :void if file.revisions.size < mailbox.max_revisions => :correctable
    :void => :out_of_revisions
  })

  found else :missing
}

// A pending blocker moves when its own channel does.
fn Holdup.is_up_to_next_step(self) -> Bool { @turn is :held(_, _) and @standing is :pending }

// Returns the party that can end a holdup, unless that's up to the next step. `ends` are those of
// the blocker's channel.
pub fn party_to_act(state: State, holdup: Holdup, ends: Channel) -> Text? {
  if holdup.is_up_to_next_step() { return none }
  match holdup.turn {
    :idle => none
    :due(_) | :out(_) => ends.receiver
    // If what it needs can never be sent, only its own recall ends the wait.
    :held(id, _) if holdup.standing is :out_of_revisions => state.stored_channel(id.channel).sender
    :gap(_, _) | :held(_, _) => ends.sender
  }
}

// Fails if an expiry that isn't saved yet would change the channel's holdups.
pub fn check_current(state: State, channel: Name, reader: Reader, now: Moment) {
  if not expiry.is_any_overdue(state, now) { return }  // This saves a second search.
  for holdup in follow_waits(state, channel, reader) {
    overdue.check_turn(state, holdup.turn, now)

    // The wait for a higher number may run through any file, and an expiry can only end it.
    if holdup.turn is :held(_, needed) and holdup.blocker != needed {
      overdue.check_every_file(state, now)
    }
  }
}
