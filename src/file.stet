// Everything that was sent under one number of a channel.
import server/attachments
import server/store
import ./names { Number }
import ./revision { Revision }

pub type File { pub readonly revisions: List<Revision> }
  claim @revisions.size >= 1

pub File is store.Row

pub fn File.new(content: attachments.File, now: Moment) -> File {
  File { revisions: [Revision(content, now)] }
}

// Returns the revision that has these bytes.
pub fn File.find_bytes(self, sha256: Str) -> Number? {
  1 + try @revisions.find_where(revision => revision.content.sha256 == sha256)
}
