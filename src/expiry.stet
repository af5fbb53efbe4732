// Saves the expiry of each revision that was still waiting at its cut-off. Until then it's overdue.
// The job here saves them all, and overdue.stet has what a request does if it meets one first.
import server/http
import server/jobs
import server/saved_state { Tx }
import ./circles
import ./memory
import ./names { FileId }
import ./revisions { Event }
import ./state { database, State }

pub fn add_job(edit router: http.Router<Text>) {
  router.background(() => {
    size = memory.expiry_batch_size()
    jobs.when_due(
      database,
      state => state.files.times(it => it.expires),
      (state, tx, id) => save_batch(edit state, edit tx, id, size),
    )
  })
}

// Saves this file's expiry, and a batch of the earliest others, so that they share a sync.
// `size` counts their revisions.
pub fn save_batch(edit state: State, edit tx: Tx, id: FileId, size: Int) {
  tx.allow_when_full()  // Reads wait for this.
  earliest = state.files.all_by(it => it.expires.index).through(tx.now).limit(size).keys()
  expire_batch(edit state, [id] + earliest, tx.now, size)
}

fn expire_batch(edit state: State, ids: [FileId], now: Moment, size: Int) {
  claim every id: FileId {
    state.files.row(id) == (old state).files.row(id)
      or (is_overdue(old state, id, now) and has_expired(old state, state, id))
  }

  claim if circles.has_no_circle(old state.files) { circles.has_no_circle(state.files) }

  var written = 0
  for id in ids {
    expire(edit state, id, now)
    written += state.stored_file(id).revisions.size
    if written >= size { break }
  }
}

// Does nothing unless there's such a file, and it's overdue.
pub fn expire(edit state: State, id: FileId, now: Moment) {
  claim not is_overdue(state, id, now)
  claim if is_overdue(old state, id, now) {
    has_expired(old state, state, id)
  } else {
    identical(state, old state)
  }

  claim state.files.differs_only_at(old state.files, id)
  claim if circles.has_no_circle(old state.files) { circles.has_no_circle(state.files) }

  if not is_overdue(state, id, now) { return }
  var file = state.stored_file(id)
  cutoff = file.latest().cutoff else panic("an overdue revision has no cut-off")
  file.record(file.revisions.size, Event { status: :expired, at: cutoff })
  state.files.put(id, file)
}

// Its latest revision has gained one event, dated at its cut-off, and nothing else has changed.
spec fn has_expired(before: State, after: State, id: FileId) -> Bool {
  (some(was), some(file)) = (before.files.row(id), after.files.row(id)) else return false
  last = was.revisions.size - 1
  file.prerequisites == was.prerequisites
    and file.revisions.size == was.revisions.size
    and (every at in 0..last { file.revisions[at] == was.revisions[at] })
    and was.revisions[last].cutoff is some(cutoff)
    and file.revisions[last].cutoff == cutoff
    and file.revisions[last].content == was.revisions[last].content
    and file.revisions[last].status is :expired
    and file.revisions[last].history
      == was.revisions[last].history + [Event { status: :expired, at: cutoff }]
}

pub fn is_overdue(state: State, id: FileId, now: Moment) -> Bool {
  state.files.read(id, file => file.is_overdue(now)) == true
}

pub fn is_any_overdue(state: State, now: Moment) -> Bool { last_overdue(state, now) is not none }

// Returns the overdue file that the job will come to last.
pub fn last_overdue(state: State, now: Moment) -> FileId? {
  state.files.all_by(it => it.expires.index).through(now).reversed().limit(1).keys().first()
}
