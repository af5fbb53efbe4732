// Everything that was sent under one number of a channel.
import server/attachments
import server/store
import ./access { Part }
import ./names { Number }
import ./revisions { Event, Revision }

pub type File { pub readonly revisions: List<Revision> }
  claim @revisions.size >= 1

pub File is store.Row

pub fn File.new(content: attachments.File, now: Moment) -> File {
  File { revisions: [Revision(content, now)] }
}

// Returns the revision that has these bytes.
pub fn File.find_bytes(self, sha256: Str) -> Number? {
  1 + try @revisions.find_where(revision => revision.content.sha256 == sha256)
}

pub fn File.is_settled(self) -> Bool { @revisions.all(revision => revision.status.is_settled) }

// A settled file is void if none of its revisions was accepted.
pub type Progress = pending | accepted | void

pub fn File.progress(self) -> Progress {
  if not @is_settled() { return :pending }
  if @revisions.any(revision => revision.status is :accepted) { :accepted } else { :void }
}

pub fn File.is_out(self) -> Bool { @revisions.any(revision => revision.status.is_out) }

// Returns the revision that the receiver has, or else gets next.
pub fn File.first_unsettled(self) -> Number? {
  1 + try @revisions.find_where(revision => not revision.status.is_settled)
}

pub fn File.record(edit self, revision: Number, event: Event) {
  require revision <= @revisions.size

  @revisions[revision - 1].record(event)
}

// Returns whether `part` may turn `was` into `now`. No revision is lost or has its bytes changed,
// each status moves as `may_move` allows, and only the sender adds a revision.
pub fn may_change(was: File?, now: File, part: Part) -> Bool {
  earlier: [Revision] = if was is some(file) { file.revisions } else { [] }
  earlier.size <= now.revisions.size and every at in 0..now.revisions.size {
    if at < earlier.size {
      earlier[at].may_become(now.revisions[at], part)
    } else {
      part is :sender and now.revisions[at].status is :waiting
    }
  }
}
