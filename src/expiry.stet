// Saves the expiry of each revision that was still waiting at its cut-off. Until then it's overdue.
//
// No reply rests on an expiry that isn't saved. A pickup that came just in time may still be on its
// way to the disk, and the clock may be set back, so the time alone doesn't decide it. A job saves
// them all, however many there are, and a request only stops for those that it meets.
import error
import runtime
import server/http { Request, Response, SignedIn }
import server/jobs
import server/rules
import server/saved_state { Tx }
import server/store
import ./circles
import ./names { FileId }
import ./revisions { Event }
import ./state { database, State }
import ./turns { Turn }

pub fn add_job(edit router: http.Router<Text>) {
  router.background(() => {
    size = batch_size()
    jobs.when_due(
      database,
      state => state.files.times(it => it.expires),
      (state, tx, id) => save(edit state, edit tx, id, size),
    )
  })
}

const largest_batch = 500  // Other writers wait for a batch.

// This counts revisions, since a change writes the whole of each file. Once memory is full, a
// change gets about a hundredth of the limit. One revision for each MiB fits in that, with
// prerequisites.
fn batch_size() -> Int {
  memory = runtime.read(:memory_limit) else return largest_batch
  min(memory >> 20, largest_batch)
}

// Saves this file's expiry, and a batch of the earliest others, so that they share a sync.
fn save(edit state: State, edit tx: Tx, id: FileId, size: Int) {
  tx.allow_when_full()  // Reads wait for this.
  earliest = state.files.all_by(it => it.expires.index).through(tx.now).limit(size).keys()
  expire_batch(edit state, [id] + earliest, tx.now, size)
}

fn expire_batch(edit state: State, ids: [FileId], now: Moment, size: Int) {
  claim every id: FileId {
    state.files.row(id) == (old state).files.row(id)
      or (is_overdue(old state, id, now) and has_expired(old state, state, id))
  }

  claim if circles.has_no_circle(old state.files) { circles.has_no_circle(state.files) }

  var written = 0
  for id in ids {
    expire(edit state, id, now)
    written += state.stored_file(id).revisions.size
    if written >= size { break }
  }
}

// Does nothing unless there's such a file, and it's overdue.
pub fn expire(edit state: State, id: FileId, now: Moment) {
  claim not is_overdue(state, id, now)
  claim if is_overdue(old state, id, now) {
    has_expired(old state, state, id)
  } else {
    identical(state, old state)
  }

  claim state.files.differs_only_at(old state.files, id)
  claim if circles.has_no_circle(old state.files) { circles.has_no_circle(state.files) }

  if not is_overdue(state, id, now) { return }
  var file = state.stored_file(id)
  cutoff = file.latest().cutoff else panic("an overdue revision has no cut-off")
  file.record(file.revisions.size, Event { status: :expired, at: cutoff })
  state.files.put(id, file)
}

// Its latest revision has gained one event, dated at its cut-off, and nothing else has changed.
spec fn has_expired(before: State, after: State, id: FileId) -> Bool {
  (some(was), some(file)) = (before.files.row(id), after.files.row(id)) else return false
  last = was.revisions.size - 1
  file.prerequisites == was.prerequisites
    and file.revisions.size == was.revisions.size
    and (every at in 0..last { file.revisions[at] == was.revisions[at] })
    and was.revisions[last].cutoff is some(cutoff)
    and file.revisions[last].cutoff == cutoff
    and file.revisions[last].content == was.revisions[last].content
    and file.revisions[last].status is :expired
    and file.revisions[last].history
      == was.revisions[last].history + [Event { status: :expired, at: cutoff }]
}

pub fn is_overdue(state: State, id: FileId, now: Moment) -> Bool {
  state.files.read(id, file => file.is_overdue(now)) == true
}

// Returns the overdue file that the job will come to last.
pub fn last_overdue(state: State, now: Moment) -> FileId? {
  state.files.all_by(it => it.expires.index).through(now).reversed().limit(1).keys().first()
}

// The request can't be answered until this file's expiry is saved.
pub data Overdue { id: FileId }

pub fn check_file(state: State, id: FileId, now: Moment) {
  if is_overdue(state, id, now) { fail Overdue { id } }
}

// An expiry only settles a waiting revision, so it can't change a turn that doesn't name its file.
pub fn check_turn(state: State, turn: Turn, now: Moment) {
  claim fails == is_stale(state, turn, now)

  match turn {
    :idle | :out(_) => {}
    :due(id) | :gap(id, _) => check_file(state, id, now)
    :held(id, needed) => {
      check_file(state, id, now)
      check_file(state, needed, now)
    }
  }
}

pub spec fn is_stale(state: State, turn: Turn, now: Moment) -> Bool {
  match turn {
    :idle | :out(_) => false
    :due(id) | :gap(id, _) => is_overdue(state, id, now)
    :held(id, needed) => is_overdue(state, id, now) or is_overdue(state, needed, now)
  }
}

// Makes a request's change, after saving each expiry that it meets. Those take changes of their
// own, since a refusal such as `expired` saves nothing.
//
// This and the next function use `database.change`, which ignores an idempotency key. Their
// requests are safe to repeat, and a stored reply could offer a file that has been settled since,
// or hide how a recall has ended.
pub fn write(
  caller: SignedIn<Text>,
  change: saved_state.Edit<State, Response, Overdue>,
) -> Response {
  loop {
    return database.change(caller, change) catch Overdue(overdue) {
      size = batch_size()
      database.change(rules.no_caller(), (state, tx) => save(edit state, edit tx, overdue.id, size))
      continue
    }
  }
}

// Like `write`, but the last of those expiries are saved in the request's own change. A pickup
// needs that, or the next file's cut-off could pass during each sync. `change` mustn't edit before
// it fails.
pub fn write_with_expiries(
  caller: SignedIn<Text>,
  change: saved_state.Edit<State, Response, Overdue>,
) -> Response {
  size = batch_size()
  loop {
    reply: Response? = database.change(caller, (state, tx) => {
      some(change(edit state, edit tx)) catch Overdue(overdue) {
        save(edit state, edit tx, overdue.id, size)
        some(change(edit state, edit tx)) catch Overdue(_) { none }
      }
    })

    return reply else continue
  }
}

const longest_wait = 25s  // This is within a request's own time limit.

// Reads the saved state. A read can't save, so it waits for the job to save each expiry that it
// meets. That's only for those that were due when it was asked, since later ones may never stop
// coming.
pub fn read<T: Copy + Owned>(
  request: Request,
  view: pure fn(State, Moment) -> T fails error.Error | Overdue,
) -> T {
  asked_at = Clock.now()
  loop {
    now = unless_set_back(asked_at)
    return database.read(request, state => view(state, now)) catch Overdue(overdue) {
      is_saved = store.on_sync.wait_until(
        longest_wait,
        () => not is_overdue(database.state(), overdue.id, unless_set_back(asked_at)),
      )
      if not is_saved { fail error.new(503, "an expiry hasn't been saved") }
      continue
    }
  }
}

// If the clock has been set back past a cut-off, the job won't save that expiry.
fn unless_set_back(time: Moment) -> Moment { min(time, Clock.now()) }
