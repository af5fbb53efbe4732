// Why a search finds only real waits, and why the highest number that it finds can go again. All
// that a finished search has covered waits only for what it has covered, and none of that is
// higher.
part of circles

proof fn one_wait_leads(files: Files, start: FileId, end: FileId) {
  require waits_for(files, start, end)

  claim awaits(files, start, end)

  group = Group { ids: [start] }
  prove is_way(files, group.ids, start, end)
}

proof fn ways_join(files: Files, start: FileId, middle: FileId, end: FileId) {
  require awaits(files, start, middle), awaits(files, middle, end)

  claim awaits(files, start, end)

  prove every one: Group, other: Group {
    if is_way(files, one.ids, start, middle) and is_way(files, other.ids, middle, end) {
      awaits(files, start, end)
    }
  } by {
    prove is_way(files, Group { ids: one.ids + other.ids }.ids, start, end)
  }
}

pub proof fn waits_add_up(files: Files) {
  claim every start: FileId, end: FileId {
    if waits_for(files, start, end) { awaits(files, start, end) }
  } by {
    one_wait_leads(files, start, end)
  }

  claim every start: FileId, middle: FileId, end: FileId {
    if awaits(files, start, middle) and awaits(files, middle, end) { awaits(files, start, end) }
  } by {
    ways_join(files, start, middle, end)
  }
}

pub proof fn way_back_is_circle(files: Files) {
  claim every id: FileId {
    if awaits(files, id, id) { not has_no_circle(files) }
  }
}

// What's true at each step of a search that doesn't stop early.
spec fn is_full_search(
  files: Files,
  reached: Map<Name, Int>,
  seen: Set<FileId>,
  to_follow: [FileId],
) -> Bool {
  (every id: FileId {
    if seen.has(id) { is_covered(files, reached, seen, id) }
  })
    and every id: FileId, needed: FileId {
      if (is_reached(reached, id) and depends_on(files, id, needed))
          or (seen.has(id) and may_depend_on(files, id, needed)) {
        to_follow.has(needed) or is_covered(files, reached, seen, needed)
      }
    }
}

proof fn way_stays_covered(
  files: Files,
  reached: Map<Name, Int>,
  seen: Set<FileId>,
  ids: [FileId],
  start: FileId,
  end: FileId,
) {
  require has_no_circle(files), is_full_search(files, reached, seen, [])
  require is_covered(files, reached, seen, start), is_way(files, ids, start, end)

  claim is_covered(files, reached, seen, end)

  prove every id: FileId, other: FileId {
    if is_covered(files, reached, seen, id) and waits_for(files, id, other) {
      is_covered(files, reached, seen, other)
    }
  }

  if not is_covered(files, reached, seen, end) {
    deadlock_is_circle(files, ids.filter(id => is_covered(files, reached, seen, id)))
  }
}

proof fn all_awaited_is_covered(
  files: Files,
  reached: Map<Name, Int>,
  seen: Set<FileId>,
  id: FileId,
) {
  require is_full_search(files, reached, seen, []), is_covered(files, reached, seen, id)

  claim if has_no_circle(files) {
    every other: FileId {
      if awaits(files, id, other) { other != id and is_covered(files, reached, seen, other) }
    }
  }

  if not has_no_circle(files) { return }
  prove every other: FileId, group: Group {
    if is_way(files, group.ids, id, other) { is_covered(files, reached, seen, other) }
  } by {
    way_stays_covered(files, reached, seen, group.ids, id, other)
  }
}
