// One set of bytes under a file's number, and what becomes of it.
import server/attachments
import ./access { Part }

// A revision is out from its pickup until it's settled. Once it's served, the receiver may have
// seen its bytes.
pub table Status | is_out: Bool | is_settled: Bool | was_served: Bool {
  waiting        | false        | false            | false
  collected      | true         | false            | true
  accepted       | false        | true             | true
  rejected       | false        | true             | true
}

// Every way in which a status may change, and who may change it. `State.rules` holds each change
// to this.
pub table may_move(from: Status, to: Status, by: Part) -> Bool {
  :waiting   | :collected             | :receiver => true
  :collected | :accepted or :rejected | :receiver => true
  _          | _                      | _         => false
}

// What's settled is final, so it's never handed out again.
claim every from: Status, to: Status, by: Part {
  if may_move(from, to, by) { not from.is_settled }
}

// What may be asked of a revision that's named in a request.
pub table Action | by: Part {
  accept         | :receiver
  reject         | :receiver
}

// Returns the status that an action leads to, or none if it's refused. A retry finds its action
// done, and leaves the status as it is.
pub table status_after(action: Action, status: Status) -> Status? {
  :accept | :collected or :accepted => :accepted
  :reject | :collected or :rejected => :rejected
  _       | _                       => none
}

pub type Reason = Text where 1 <= it.size <= 1_000

pub data Event { status: Status, at: Moment, reason: Reason? = none }

pub data Revision { content: attachments.File, status: Status, history: List<Event> }

pub fn Revision.new(content: attachments.File, now: Moment) -> Revision {
  Revision { content, status: :waiting, history: [Event { status: :waiting, at: now }] }
}

pub fn Revision.record(edit self, event: Event) {
  @status = event.status
  @history.push(event)
}

pub fn Revision.may_become(self, next: Revision, by: Part) -> Bool {
  next == self or (next.content == @content and may_move(@status, next.status, by))
}
