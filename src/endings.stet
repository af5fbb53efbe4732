// How a void file ended, for the explanation of a file that waits for it.
import json { Json }
import ./access { Part }
import ./names { Number }
import ./revisions { Reason, Status }
import ./stored_files { File }
import ./views

// A revision got this status `at` that time.
pub data Ending is Json { revision: Number, status: Status, at: Moment, reason: Reason? }

// A reason is one party's free text, so it stays out of the service's own words.
pub fn Ending.words(self) -> Text {
  verb = if @status is :expired { "expired" } else { "was {@status}" }
  "whose revision {@revision} {verb} at {@at}"
}

// Whether it's what that revision's history says.
spec fn agrees_with_history(file: File, ending: Ending) -> Bool {
  stored = file.revisions.get(ending.revision - 1) else return false
  last = stored.history.last() else return false
  ending.status == stored.status
    and ending.status == last.status
    and ending.at == last.at
    and if ending.status is not :recalled {
      ending.reason == last.reason
    } else if any event in stored.history { event.status is :recall_requested } {
      any event in stored.history {
        event.status is :recall_requested and ending.reason == event.reason
      }
    } else {
      ending.reason is none
    }
}

// Whether it's a true account of the latest revision, or for a receiver, of the latest that it
// picked up.
pub spec fn is_latest_known(file: File, part: Part?, told: Ending?) -> Bool {
  (if told is some(ending) { agrees_with_history(file, ending) }) and match part {
    none => told is none
    some(:operator) | some(:sender) =>
      told is some(ending) and ending.revision == file.revisions.size
    some(:receiver) => (if told is some(ending) { ending.status.was_served })
      and every at in 0..file.revisions.size {
        if file.revisions[at].status.was_served { told is some(ending) and at < ending.revision }
      }
  }
}

// Returns how the latest revision that `part` may know of ended. So a receiver gets the last one
// that it picked up, and can't tell whether others followed.
pub fn latest_known(file: File, part: Part?) -> Ending? {
  claim is_latest_known(file, part, result)

  revision = try views.known_revisions(file, try part).last()
  history = file.revisions[revision - 1].history
  last = history[history.size - 1]

  // The sender gave its reason when it asked, and the receiver gives none to agree.
  reason = if last.status is :recalled {
    history.last_where(event => event.status is :recall_requested)?.reason
  } else {
    last.reason
  }

  Ending { revision, status: last.status, at: last.at, reason }
}
