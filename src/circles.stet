// Finds files that would wait for each other forever.
import ./names { FileId, Name }
import ./state { State }

// Returns whether a waiting file at `id` with these prerequisites would wait for itself.
//
// A waiting file waits for its prerequisites, and for every lower number in its channel. So once
// the search reaches a file, it has reached a whole stretch of that channel, and it only has to
// look at the files there that have prerequisites of their own.
pub fn would_wait_for_itself(state: State, id: FileId, prerequisites: [FileId]) -> Bool {
  claim if state.files.row(id) is none and prerequisites.is_empty() { not result }

  var reached = Map<Name, Int>(), to_follow: List<FileId> = copy prerequisites

  // Earlier searches took a missing or waiting file to wait for those before it, so that's only
  // news for one that was out or settled.
  if not needs_its_turn(state, id) { reach(state, id, edit reached, edit to_follow) }
  while to_follow.pop() is some(needed) {
    invariant if state.files.row(id) is none and prerequisites.is_empty() { to_follow.is_empty() }

    if needed == id { return true }
    if not needs_its_turn(state, needed) { continue }
    if needed.channel == id.channel and needed.number > id.number { return true }
    reach(state, needed, edit reached, edit to_follow)
  }

  false
}

// A file that's settled, or only needs its answer, doesn't wait for any other. One that hasn't been
// deposited will.
fn needs_its_turn(state: State, id: FileId) -> Bool {
  file = state.files.get(id) else return true
  file.is_waiting()
}

// Extends what's reached of a channel as far as `last`, and adds the prerequisites on the way.
fn reach(state: State, last: FileId, edit reached: Map<Name, Int>, edit to_follow: List<FileId>) {
  done = reached.get(last.channel) else 0
  if last.number <= done { return }
  reached[last.channel] = last.number
  first = FileId { channel: last.channel, number: done + 1 }
  for row in state.files.all_with_key(it => it.dependent, last.channel).from(first).through(last) {
    to_follow.extend(row.value().prerequisites)
  }
}
