// One set of bytes under a file's number, and what becomes of it.
import server/attachments

pub type Status = waiting

pub data Event { status: Status, at: Moment }

pub data Revision { content: attachments.File, status: Status, history: List<Event> }

pub fn Revision.new(content: attachments.File, now: Moment) -> Revision {
  Revision { content, status: :waiting, history: [Event { status: :waiting, at: now }] }
}
