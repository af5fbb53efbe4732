// Whose turn it is in a channel. Pickups and explanations both come from this one answer.
import ./names { FileId, Name, Number }
import ./state { State }

pub type Turn =
  | idle                  // Every file is settled.
  | due(FileId)           // The next pickup gets this file.
  | out(FileId)           // The receiver has this file, and hasn't answered.
  | gap(FileId, FileId)   // The first is waiting, but the second, before it, hasn't been deposited.
  | held(FileId, FileId)  // The first is next, but its prerequisite, the second, isn't accepted.

pub fn turn_in(state: State, channel: Name) -> Turn {
  if state.files.find(it => it.out, channel) is some((id, _)) { return :out(id) }
  [next] = state.files.all_with_key(it => it.pending, channel).limit(1).keys() else return :idle
  first_gap = state.stored_channel(channel).first_gap
  if first_gap < next.number { return :gap(next, FileId { channel, number: first_gap }) }
  for needed in state.stored_file(next).prerequisites {
    if state.files.get(needed)?.progress() != some(:accepted) { return :held(next, needed) }
  }

  :due(next)
}
