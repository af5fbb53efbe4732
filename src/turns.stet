// Whose turn it is in a channel. Pickups and explanations both come from this one answer.
import ./names { FileId, Name, Number }
import ./state { State }

pub type Turn =
  | idle                  // Every file is settled.
  | due(FileId)           // The next pickup gets this file.
  | out(FileId)           // The receiver has this file, and hasn't answered.
  | gap(FileId, FileId)   // The first is waiting, but the second, before it, hasn't been deposited.
  | held(FileId, FileId)  // The first is next, but its prerequisite, the second, isn't accepted.

pub fn Turn.front(self) -> FileId {
  match self {
    :idle => panic("an idle channel has no file at its front")
    :due(id) | :out(id) | :gap(id, _) | :held(id, _) => id
  }
}

// Returns the file that the one at the front is waiting for.
pub fn Turn.needs(self) -> FileId? {
  match self {
    :idle | :due(_) | :out(_) => none
    :gap(_, needed) | :held(_, needed) => needed
  }
}

// These are for claims, and don't share the code's own tests.
pub spec fn is_settled(state: State, id: FileId) -> Bool {
  state.files.row(id) is some(file) and every each in file.revisions {
    each.status is :accepted | :rejected | :withdrawn | :recalled | :replaced | :expired
  }
}

spec fn is_accepted(state: State, id: FileId) -> Bool {
  is_settled(state, id)
    and state.files.row(id) is some(file)
    and any each in file.revisions { each.status is :accepted }
}

spec fn is_first_unsettled(state: State, channel: Name, id: FileId) -> Bool {
  id.channel == channel
    and state.files.row(id) is not none
    and not is_settled(state, id)
    and every earlier: FileId {
      if earlier.channel == channel and earlier.number < id.number {
        state.files.row(earlier) is none or is_settled(state, earlier)
      }
    }
}

// It's pending, every lower number is settled, and its prerequisites are accepted.
spec fn is_clear_to_go(state: State, id: FileId) -> Bool {
  state.files.row(id) is some(file)
    and not is_settled(state, id)
    and (every needed in file.prerequisites { is_accepted(state, needed) })
    and if state.has_true_gaps() {
      every earlier: FileId {
        if earlier.channel == id.channel and earlier.number < id.number {
          is_settled(state, earlier)
        }
      }
    }
}

spec fn is_next(state: State, id: FileId) -> Bool {
  is_first_unsettled(state, id.channel, id)
    and state.channels.row(id.channel) is some(channel)
    and id.number <= channel.first_gap
    and state.files.row(id) is some(file)
    and every needed in file.prerequisites { is_accepted(state, needed) }
}

spec fn has_none_out(state: State, channel: Name) -> Bool {
  every id: FileId {
    if id.channel == channel and state.files.row(id) is some(file) { not file.is_out() }
  }
}

pub spec fn is_in_turn(before: State, after: State, id: FileId) -> Bool {
  has_none_out(before, id.channel) and is_next(after, id)
}

pub fn turn_in(state: State, channel: Name) -> Turn {
  claim if result is :due(id) { id.channel == channel and is_clear_to_go(state, id) }

  // The receiver never has two files at once.
  claim if result is not :out(_) { has_none_out(state, channel) }

  // Nothing is held back without a true reason.
  claim match result {
    :idle => every id: FileId {
      if id.channel == channel and state.files.row(id) is not none { is_settled(state, id) }
    }
    :due(_) => true
    :out(id) => id.channel == channel and state.files.row(id) is some(file) and file.is_out()
    :gap(id, missing) => is_first_unsettled(state, channel, id)
      and missing.channel == channel
      and missing.number < id.number
      and (if state.has_true_gaps() { state.files.row(missing) is none })
    :held(id, needed) => is_first_unsettled(state, channel, id)
      and state.files.row(id) is some(file)
      and file.prerequisites.has(needed)
      and not is_accepted(state, needed)
  }

  if state.files.find(it => it.out, channel) is some((id, _)) { return :out(id) }
  next_in(state, channel)
}

// Returns whether a change may pick this file up. It may also save the expiries that give the file
// its turn, so the other files are judged as it leaves them.
pub fn may_go(before: State, after: State, id: FileId) -> Bool {
  claim result == is_in_turn(before, after, id)
  claim if result { is_clear_to_go(after, id) }

  before.files.find(it => it.out, id.channel) is none and next_in(after, id.channel) == :due(id)
}

// A file keeps its turn through a change that leaves it pending, as its pickup does.
pub proof fn keeps_its_turn(before: State, after: State, id: FileId) {
  require turn_in(before, id.channel) == :due(id), identical(after.channels, before.channels)
  require after.files.differs_only_at(before.files, id), not is_settled(after, id)
  require after.files.row(id)?.prerequisites == before.files.row(id)?.prerequisites

  claim is_in_turn(before, after, id)
}

// The turn of the first unsettled file, whether or not any file is out.
fn next_in(state: State, channel: Name) -> Turn {
  claim every id: FileId {
    (result == :due(id)) == (id.channel == channel and is_next(state, id))
  }

  [next] = state.files.all_with_key(it => it.pending, channel).limit(1).keys() else return :idle

  // The index goes by number. Saying so here keeps the proofs short.
  prove is_first_unsettled(state, channel, next)
  first_gap = state.stored_channel(channel).first_gap
  if first_gap < next.number { return :gap(next, FileId { channel, number: first_gap }) }
  for needed in state.stored_file(next).prerequisites {
    if state.files.get(needed)?.progress() != some(:accepted) { return :held(next, needed) }
  }

  :due(next)
}
