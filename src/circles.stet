// Finds files that would wait for each other forever. The definitions that its claims rest on come
// first, and then the searches. Their invariants and lemmas are in proofs/.
part proofs/awaiting, proofs/circles

import server/store
import ./names { FileId, Name }
import ./state { FileIndexes, State }
import ./stored_files { File }

pub type Files = store.Table<FileId, File, store.InMemory, FileIndexes>

// A file that hasn't been deposited counts, since it'll have to wait for its turn too.
pub spec fn is_to_come(files: Files, id: FileId) -> Bool {
  file = files.row(id) else return true
  any each in file.revisions { each.status is :waiting }
}

// Whether it may take another turn for this file to be accepted. A void one has to be corrected,
// and so does one that's out, if it's then rejected or recalled.
spec fn may_need_turn(files: Files, id: FileId) -> Bool {
  file = files.row(id) else return true
  is_to_come(files, id) or every each in file.revisions { each.status is not :accepted }
}

pub spec fn waits_for(files: Files, id: FileId, other: FileId) -> Bool {
  may_need_turn(files, id)
    and ((other.channel == id.channel and other.number < id.number and is_to_come(files, other))
      or (files.row(id) is some(file) and file.prerequisites.has(other)))
}

// Each of these files waits for one of them, so none can ever go. That's true of any circle.
pub spec fn is_deadlock(files: Files, ids: [FileId]) -> Bool {
  ids.size > 0 and every id in ids {
    any other in ids { waits_for(files, id, other) }
  }
}

// Unlike a list in code, it may be of any size.
spec data Group { ids: List<FileId> }

pub spec fn has_no_circle(files: Files) -> Bool {
  opaque
  every group: Group { not is_deadlock(files, group.ids) }
}

spec fn is_way(files: Files, ids: [FileId], start: FileId, end: FileId) -> Bool {
  ids.has(start) and every id in ids {
    waits_for(files, id, end) or any other in ids { waits_for(files, id, other) }
  }
}

// Whether one or more waits lead from `start` to `end`, or else into a circle.
pub spec fn awaits(files: Files, start: FileId, end: FileId) -> Bool {
  opaque
  any group: Group { is_way(files, group.ids, start, end) }
}

pub spec fn is_void(files: Files, id: FileId) -> Bool {
  files.row(id) is some(file) and every each in file.revisions {
    each.status is :rejected | :withdrawn | :recalled | :replaced | :expired
  }
}

// Whether a new revision of `id` would hold `other` up.
spec fn would_hold_up(files: Files, id: FileId, other: FileId) -> Bool {
  other.channel == id.channel and other.number >= id.number and may_need_turn(files, other)
}

// Whether a new revision of this void file would close no circle.
pub spec fn may_go_again(files: Files, id: FileId) -> Bool {
  every other: FileId {
    not (awaits(files, id, other) and would_hold_up(files, id, other))
  }
}

// Whether `found` is the highest number that a void file both waits for and would hold up, or the
// file itself if there's none.
pub spec fn is_highest_awaited(files: Files, id: FileId, found: FileId) -> Bool {
  (found == id or (would_hold_up(files, id, found) and awaits(files, id, found)))
    and every other: FileId {
      if has_no_circle(files) and awaits(files, id, other) and would_hold_up(files, id, other) {
        found != id and other.number <= found.number
      }
    }
}

// Returns whether a waiting file at `id` with these prerequisites would wait for itself.
//
// A waiting file waits for its prerequisites, and for every lower number in its channel. So once
// the search reaches a file, it has reached a whole stretch of that channel, and it only has to
// look at the files there that have prerequisites of their own. A void file doesn't hold up
// higher numbers, so its prerequisites only count if it's a prerequisite itself.
pub fn would_wait_for_itself(state: State, id: FileId, prerequisites: [FileId]) -> Bool {
  claim if state.files.row(id) is none and prerequisites.is_empty() { not result }
  claim if not result { may_wait(state.files, id, prerequisites) }

  // A void file's correction or reoffer is refused only for a real circle.
  spec is_sent_again = is_void(state.files, id)
    and state.files.row(id) is some(file)
    and file.prerequisites == prerequisites
  claim if result and is_sent_again { not may_go_again(state.files, id) }

  proof waits_add_up(state.files)
  var reached = Map<Name, Int>(), seen = Set<FileId>(), to_follow: List<FileId> = copy prerequisites

  // Earlier searches took a missing or waiting file to wait for those before it, so that's only
  // news for one that was out or settled.
  if not is_missing_or_waiting(state, id) { reach(state, id, edit reached, edit to_follow) }
  while to_follow.pop() is some(needed) {
    invariant if state.files.row(id) is none and prerequisites.is_empty() { to_follow.is_empty() }
    invariant is_search(state.files, id, prerequisites, reached, seen, to_follow)
    invariant if is_sent_again {
      every other in to_follow { awaits(state.files, id, other) }
    }

    if needed == id { return true }
    if not visit(state, needed, edit seen, edit to_follow) { continue }
    if needed.channel == id.channel and needed.number > id.number { return true }
    reach(state, needed, edit reached, edit to_follow)
  }

  prove is_search(state.files, id, prerequisites, reached, seen, [])
  false
}

// Returns the highest number above a void file in its channel that its next revision would wait
// for, or else the file itself. That revision would go ahead of them all, so it's refused as a
// circle until they're accepted.
pub fn highest_awaited(state: State, id: FileId) -> FileId {
  claim is_highest_awaited(state.files, id, result)
  claim if has_no_circle(state.files) { may_go_again(state.files, result) }

  proof waits_add_up(state.files)
  proof way_back_is_circle(state.files)
  var reached = Map<Name, Int>(), seen = Set<FileId>(), to_follow: List<FileId> = [id], highest = id
  while to_follow.pop() is some(needed) {
    invariant is_full_search(state.files, reached, seen, to_follow)
    invariant (to_follow == [id] and not seen.has(id))
      or every other in to_follow { awaits(state.files, id, other) }
    invariant to_follow.has(id) or is_covered(state.files, reached, seen, id)
    invariant extent(reached, id.channel) <= highest.number
    invariant highest == id
      or (would_hold_up(state.files, id, highest)
        and awaits(state.files, id, highest)
        and is_covered(state.files, reached, seen, highest))

    // An older build's data may have a circle, which no acceptance would end.
    if needed == id and seen.has(id) { return id }
    if not visit(state, needed, edit seen, edit to_follow) { continue }
    if needed.channel == id.channel and needed.number > highest.number { highest = needed }
    reach(state, needed, edit reached, edit to_follow)
  }

  proof all_awaited_is_covered(state.files, reached, seen, id)
  proof all_awaited_is_covered(state.files, reached, seen, highest)
  highest
}

// Returns whether a search has to go on to the files before this one, and adds its prerequisites if
// `reach` won't. A file may be large, and many may wait for it, so each is only looked at once.
fn visit(state: State, id: FileId, edit seen: Set<FileId>, edit to_follow: List<FileId>) -> Bool {
  if seen.has(id) { return false }
  file = state.files.get(id) else return true
  seen.add(id)
  if file.is_waiting() { return true }
  if file.has_accepted_revision() { return false }
  to_follow.extend(file.prerequisites)  // Its correction would wait for these.
  true
}

// A file that's settled, or only needs its answer, has had its turn. One that hasn't been deposited
// will need it.
fn is_missing_or_waiting(state: State, id: FileId) -> Bool {
  claim result == is_to_come(state.files, id)

  file = state.files.get(id) else return true
  file.is_waiting()
}

// Extends what's reached of a channel as far as `last`, and adds the prerequisites on the way.
fn reach(state: State, last: FileId, edit reached: Map<Name, Int>, edit to_follow: List<FileId>) {
  claim every channel: Name {
    extent(reached, channel)
      == if channel == last.channel {
        max(extent(old reached, channel), last.number)
      } else {
        extent(old reached, channel)
      }
  }

  claim every needed: FileId {
    if (old to_follow).has(needed) { to_follow.has(needed) }
  }

  claim every id: FileId, needed: FileId {
    if is_reached(reached, id)
        and not is_reached(old reached, id)
        and depends_on(state.files, id, needed) {
      to_follow.has(needed)
    }
  }

  claim if may_need_turn(state.files, last) {
    every needed in to_follow {
      (old to_follow).has(needed) or awaits(state.files, last, needed)
    }
  }

  proof waits_add_up(state.files)
  done = reached.get(last.channel) else 0
  if last.number <= done { return }
  reached[last.channel] = last.number
  dependents = dependents_between(state, last.channel, done + 1, last.number)
  prove every id: FileId {
    if id.channel == last.channel
        and done < id.number <= last.number
        and is_dependent(state.files, id) {
      dependents.has(id)
    }
  } by {
    index_has_dependent(state, id, done + 1, last.number)
  }

  prove every id in dependents {
    id.channel == last.channel and id.number <= last.number and is_to_come(state.files, id)
  }

  for at, id in dependents {
    invariant if may_need_turn(state.files, last) {
      every needed in to_follow {
        (old to_follow).has(needed) or awaits(state.files, last, needed)
      }
    }

    invariant every earlier in 0..at, needed: FileId {
      if depends_on(state.files, dependents[earlier], needed) { to_follow.has(needed) }
    }

    to_follow.extend(state.stored_file(id).prerequisites)
  }
}

fn dependents_between(state: State, channel: Text, first: Int, last: Int) -> List<FileId> {
  state.files.all_by(it => it.dependent).from((channel, first)).through((channel, last)).keys()
}
