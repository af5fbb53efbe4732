// How a void file ended, for the explanation of a file that waits for it.
import json { Json }
import ./access { Part }
import ./names { Number }
import ./revisions { Reason, Status }
import ./stored_files { File }
import ./views

// A revision got this status `at` that time.
pub data Ending is Json { revision: Number, status: Status, at: Moment, reason: Reason? }

// A reason is one party's free text, so it stays out of the service's own words.
pub fn Ending.words(self) -> Text {
  verb = if @status is :expired { "expired" } else { "was {@status}" }
  "whose revision {@revision} {verb} at {@at}"
}

// Returns how the latest revision that `part` may know of ended. So a receiver gets the last one
// that it picked up, and can't tell whether others followed.
pub fn latest_known(file: File, part: Part?) -> Ending? {
  revision = try views.known_revisions(file, try part).last()
  history = file.revisions[revision - 1].history
  last = history[history.size - 1]

  // The sender gave its reason when it asked, and the receiver gives none to agree.
  reason = if last.status is :recalled {
    history.last_where(event => event.status is :recall_requested)?.reason
  } else {
    last.reason
  }

  Ending { revision, status: last.status, at: last.at, reason }
}
