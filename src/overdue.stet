// What a request does about an expiry that isn't saved yet.
//
// No reply rests on one. A pickup that came just in time may still be on its way to the disk, and
// the clock may be set back, so the time alone doesn't decide it. So a request goes like this:
// 1. Its handler passes its work to `wait_then_read`, `save_then_write` or `save_within_write`.
// 2. That work calls a `check_` function for each file that its reply rests on, which fails with
//    Overdue if the file is.
// 3. The function from step 1 catches that, gets the expiry saved, and runs the work again.
import error
import server/http { Request, Response, SignedIn }
import server/rules
import server/saved_state { Tx }
import server/store
import ./expiry { is_overdue }
import ./memory
import ./names { FileId }
import ./revisions { Revision }
import ./state { database, State }
import ./turns { Turn }

// The request can't be answered until this file's expiry is saved. Only this module can make one.
pub type Overdue { pub readonly id: FileId }

pub fn check_file(state: State, id: FileId, now: Moment) {
  if is_overdue(state, id, now) { fail Overdue { id } }
}

// This is for a reply that rests on just one of the file's revisions.
pub fn check_revision(id: FileId, revision: Revision, now: Moment) {
  if revision.is_overdue(now) { fail Overdue { id } }
}

pub spec fn is_stale(state: State, turn: Turn, now: Moment) -> Bool {
  match turn {
    :idle | :out(_) => false
    :due(id) | :gap(id, _) => is_overdue(state, id, now)
    :held(id, needed) => is_overdue(state, id, now) or is_overdue(state, needed, now)
  }
}

// An expiry only settles a waiting revision, so it can't change a turn that doesn't name its file.
pub fn check_turn(state: State, turn: Turn, now: Moment) {
  claim fails == is_stale(state, turn, now)

  match turn {
    :idle | :out(_) => {}
    :due(id) | :gap(id, _) => check_file(state, id, now)
    :held(id, needed) => {
      check_file(state, id, now)
      check_file(state, needed, now)
    }
  }
}

// This is for a read that rests on a search, which may have run through any file. It has the read
// wait for them all, by naming the one that the job saves last, however unrelated that is.
pub fn check_every_file(state: State, now: Moment) {
  if expiry.last_overdue(state, now) is some(id) { fail Overdue { id } }
}

const longest_wait = 25s  // This is within a request's own time limit.

// Reads the saved state. A read can't save, so it waits for the job to save each expiry that it
// meets. That's only for those that were due when it was asked, since later ones may never stop
// coming.
pub fn wait_then_read<T: Copy + Owned>(
  request: Request,
  view: pure fn(State, Moment) -> T fails error.Error | Overdue,
) -> T {
  asked_at = Clock.now()
  loop {
    now = unless_set_back(asked_at)
    return database.read(request, state => view(state, now)) catch Overdue(met) {
      is_saved = store.on_sync.wait_until(
        longest_wait,
        () => not is_overdue(database.state(), met.id, unless_set_back(asked_at)),
      )
      if not is_saved { fail error.new(503, "an expiry hasn't been saved") }
      continue
    }
  }
}

// If the clock has been set back past a cut-off, the job won't save that expiry.
fn unless_set_back(time: Moment) -> Moment { min(time, Clock.now()) }

// A request's change. Both ways to make one use `database.change`, which ignores an idempotency
// key. These requests are safe to repeat, and a stored reply could offer a file that has been
// settled since, or hide how a recall has ended.
pub type Change = saved_state.Edit<State, Response, Overdue>

// Makes a change, after saving each expiry that it meets. Those take changes of their own, since a
// refusal such as `expired` saves nothing.
pub fn save_then_write(caller: SignedIn<Text>, change: Change) -> Response {
  loop {
    return database.change(caller, change) catch Overdue(met) {
      size = memory.expiry_batch_size()
      database.change(rules.no_caller(), (state, tx) => {
        expiry.save_batch(edit state, edit tx, met.id, size)
      })

      continue
    }
  }
}

// Makes a change, and saves the last of the expiries that it meets in the same sync. A pickup needs
// that, or the next file's cut-off could pass during each sync. `change` mustn't edit before it
// fails with Overdue, since nothing undoes that.
pub fn save_within_write(caller: SignedIn<Text>, change: Change) -> Response {
  size = memory.expiry_batch_size()
  loop {
    // If one batch isn't enough, this still succeeds, so that the batch is kept for the next round.
    outcome = database.change(caller, (state, tx) => {
      first = attempt(edit state, edit tx, change)
      :stopped_at(id) = first else return first
      expiry.save_batch(edit state, edit tx, id, size)
      attempt(edit state, edit tx, change)
    })

    if outcome is :answered(reply) { return reply }
  }
}

type Attempt = answered(Response) | stopped_at(FileId)

fn attempt(edit state: State, edit tx: Tx, change: Change) -> Attempt {
  reply = change(edit state, edit tx) catch Overdue(met) { return :stopped_at(met.id) }
  :answered(reply)
}
