// What a deposit, a correction and a reoffer all go through, besides the rules in mailbox.stet. A
// route calls `Admission.begin` before its change, and `finish` at the end of it.
import error
import server/http { Request, SignedIn }
import server/saved_state { Tx }
import ./access
import ./circles
import ./expiry
import ./mailbox { Receipt }
import ./memory
import ./names { FileId }
import ./overdue
import ./quotas
import ./state { State }

// A deposit names its prerequisites. A correction or a reoffer keeps those that are stored.
pub type Prerequisites = named([FileId]) | stored

// A change can't ask about memory, so that's measured before it.
pub type Admission { is_memory_full: Bool }

// A circle may run through more overdue files than one change can save, and an upload's change
// can't be tried again. So this waits beforehand, for those that were overdue when it was asked.
pub fn Admission.begin(
  caller: SignedIn<Text>,
  request: Request,
  id: FileId,
  prerequisites: Prerequisites,
) -> Admission {
  overdue.wait_then_read(request, (state, now) => {
    if access.may_send(state, caller, id.channel, prerequisites) {
      check_circle_is_current(state, id, prerequisites, now)
    }
  })

  Admission { is_memory_full: memory.is_full_for_revisions() }
}

// If a new revision would be refused for a circle, this has the request wait for every overdue
// file, since the expiry of any of them may have broken that circle.
pub fn check_circle_is_current(
  state: State,
  id: FileId,
  prerequisites: Prerequisites,
  now: Moment,
) {
  if not expiry.is_any_overdue(state, now) { return }  // This saves a second search.
  waits: List<FileId> = state.files.get(id)?.prerequisites else match prerequisites {
    :named(ids) => copy ids
    :stored => return  // There's no file to correct or reoffer.
  }

  if circles.would_wait_for_itself(state, id, waits) { overdue.check_every_file(state, now) }
}

// Fails the change if it has added a revision that doesn't fit its sender's quota or the server's
// memory. `uploaded` is how many bytes came with the request.
pub fn Admission.finish(self, state: State, tx: Tx, receipt: Receipt, uploaded: Int) {
  if not receipt.is_new_revision() { return }
  quotas.check(state, tx, uploaded)
  if @is_memory_full { fail error.new(507, "memory is full", code: "memory") }
}
