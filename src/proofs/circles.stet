// Why the search misses no circle. When it ends, the files that it has cleared wait only for each
// other, and the new file isn't one of them. So the cleared part of any deadlock was a deadlock
// already. If no part of it is cleared, it uses no new wait, and all of it was one.
part of circles

spec fn depends_on(files: Files, id: FileId, needed: FileId) -> Bool {
  is_to_come(files, id) and files.row(id) is some(file) and file.prerequisites.has(needed)
}

spec fn may_depend_on(files: Files, id: FileId, needed: FileId) -> Bool {
  may_need_turn(files, id) and files.row(id) is some(file) and file.prerequisites.has(needed)
}

spec fn is_dependent(files: Files, id: FileId) -> Bool {
  files.row(id) is some(file) and file.is_waiting() and file.prerequisites.size > 0
}

proof fn index_has_dependent(state: State, id: FileId, first: Int, last: Int) {
  require is_dependent(state.files, id), first <= id.number <= last

  claim dependents_between(state, id.channel, first, last).has(id)
}

spec fn extent(reached: Map<Name, Int>, channel: Name) -> Int { reached.get(channel) else 0 }

spec fn is_reached(reached: Map<Name, Int>, id: FileId) -> Bool {
  id.number <= extent(reached, id.channel)
}

spec fn is_covered(files: Files, reached: Map<Name, Int>, seen: Set<FileId>, id: FileId) -> Bool {
  not may_need_turn(files, id)
    or (is_reached(reached, id) and (is_to_come(files, id) or seen.has(id)))
}

spec fn is_cleared(
  files: Files,
  start: FileId,
  reached: Map<Name, Int>,
  seen: Set<FileId>,
  id: FileId,
) -> Bool {
  id != start and is_covered(files, reached, seen, id)
}

// What's true at each step of a search from `start`.
spec fn is_search(
  files: Files,
  start: FileId,
  prerequisites: [FileId],
  reached: Map<Name, Int>,
  seen: Set<FileId>,
  to_follow: [FileId],
) -> Bool {
  extent(reached, start.channel) <= start.number
    and (is_to_come(files, start) or is_reached(reached, start))
    and (every needed: FileId {
      if prerequisites.has(needed) {
        to_follow.has(needed) or is_cleared(files, start, reached, seen, needed)
      }
    })
    and (every id: FileId {
      if seen.has(id) { is_cleared(files, start, reached, seen, id) }
    })
    and every id: FileId, needed: FileId {
      if (is_reached(reached, id) and depends_on(files, id, needed))
          or (seen.has(id) and may_depend_on(files, id, needed)) {
        to_follow.has(needed) or is_cleared(files, start, reached, seen, needed)
      }
    }
}

// A search from `start` has ended with nothing left to follow.
pub spec fn may_wait(files: Files, start: FileId, prerequisites: [FileId]) -> Bool {
  opaque
  any reached: Map<Name, Int>, seen: Set<FileId> {
    is_search(files, start, prerequisites, reached, seen, [])
  }
}

pub proof fn searched_wait_closes_none(before: Files, after: Files, start: FileId) {
  require after.differs_only_at(before, start)
  require after.row(start) is some(file) and may_wait(before, start, file.prerequisites)

  claim if has_no_circle(before) { has_no_circle(after) }

  prerequisites = after.row(start)?.prerequisites else return
  if has_no_circle(before) {
    prove every reached: Map<Name, Int>, seen: Set<FileId> {
      if is_search(before, start, prerequisites, reached, seen, []) { has_no_circle(after) }
    } by {
      prove every group: Group { not is_deadlock(after, group.ids) } by {
        is_no_deadlock(before, after, start, prerequisites, reached, seen, group.ids)
      }
    }
  }
}

proof fn is_no_deadlock(
  before: Files,
  after: Files,
  start: FileId,
  prerequisites: [FileId],
  reached: Map<Name, Int>,
  seen: Set<FileId>,
  ids: [FileId],
) {
  require has_no_circle(before), is_search(before, start, prerequisites, reached, seen, [])
  require after.differs_only_at(before, start)
  require after.row(start) is some(file) and file.prerequisites == prerequisites

  claim not is_deadlock(after, ids)

  if not is_deadlock(after, ids) { return }
  cleared = ids.filter(id => is_cleared(before, start, reached, seen, id))
  if cleared.size > 0 {
    // A cleared file waits as it did before, and only for others that are cleared.
    prove is_deadlock(before, cleared)
  } else {
    // Each new wait is for a cleared file, so none of these uses one.
    deadlock_is_circle(before, ids)
  }
}

proof fn deadlock_is_circle(files: Files, ids: [FileId]) {
  require is_deadlock(files, ids)

  claim not has_no_circle(files)
}

// With no files, the lowest number of any group waits for none of the others.
pub proof fn new_state_has_no_circle() {
  claim has_no_circle(State {}.files)

  prove every group: Group { not is_deadlock(State {}.files, group.ids) } by {
    if group.ids.size > 0 {
      prove every other in group.ids { not waits_for(State {}.files, lowest(group.ids), other) }
    }
  }
}

spec fn lowest(ids: [FileId]) -> FileId {
  require ids.size > 0

  claim ids.has(result) and every id in ids { result.number <= id.number }

  last = ids[ids.size - 1]
  if ids.size == 1 { return last }
  earlier = lowest(ids[..ids.size - 1])
  if earlier.number < last.number { earlier } else { last }
}
