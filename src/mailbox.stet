// What senders and receivers do to the stored files. Who may do each is up to access.stet.
import error
import server/attachments
import ./file { File }
import ./names { FileId, Number }
import ./state { State }

pub type Outcome = deposited | unchanged

pub data Receipt { outcome: Outcome, revision: Number }

pub fn deposit(edit state: State, id: FileId, content: attachments.File, now: Moment) -> Receipt {
  // A deposit under a used number changes nothing, and succeeds only if its bytes are already
  // there.
  claim if (old state).files.row(id) is some(file) {
    identical(state, old state)
      and if succeeds {
        any revision in file.revisions { revision.content.sha256 == content.sha256 }
      }
  }

  if state.files.get(id) is some(file) {
    revision = file.find_bytes(content.sha256) else fail error.conflict(
      "that number has other bytes, so send a correction",
      code: "different_bytes",
    )

    return Receipt { outcome: :unchanged, revision }
  }

  state.files.insert(id, File(content, now))
  Receipt { outcome: :deposited, revision: 1 }
}
