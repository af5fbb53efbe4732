// One set of bytes under a file's number, and what becomes of it.
import server/attachments
import server/store
import ./access { Part }

// A revision is out from its pickup until it's settled. Once it's served, the receiver may have
// seen its bytes.
pub table Status   | is_out: Bool | is_settled: Bool | was_served: Bool {
  waiting          | false        | false            | false
  withdrawn        | false        | true             | false  // It was recalled before its pickup.
  replaced         | false        | true             | false  // It was corrected before its pickup.
  collected        | true         | false            | true
  recall_requested | true         | false            | true
  recall_refused   | true         | false            | true
  recalled         | false        | true             | true  // The receiver agreed to its recall.
  accepted         | false        | true             | true
  rejected         | false        | true             | true
  expired          | false        | true             | false  // It was waiting at its cut-off.
}

// The rules and the code both read those columns, so a slip in one would pass every other claim.
claim every status: Status {
  status.was_served == (status is not :waiting | :withdrawn | :replaced | :expired)
    and status.is_out == (status is :collected | :recall_requested | :recall_refused)
    and status.is_settled == (status is not :waiting and not status.is_out)
}

// Whether its bytes came to nothing, and its sender hasn't put others in their place.
pub fn Status.allows_reoffer(self) -> Bool { self is :expired | :withdrawn | :rejected | :recalled }

// Every way in which a status may change, other than by expiring, and who may change it.
// `State.rules` holds each change to this.
pub table may_move(from: Status, to: Status, by: Part) -> Bool {
  :waiting          | :withdrawn or :replaced      | :sender   => true
  :waiting          | :collected                   | :receiver => true
  :collected        | :recall_requested            | :sender   => true
  :recall_requested | :recalled or :recall_refused | :receiver => true
  _                 | :accepted or :rejected       | :receiver => from.is_out
  _                 | _                            | _         => false
}

claim every from: Status, to: Status, by: Part {
  if may_move(from, to, by) {
    // What's settled is final, so it's never handed out again.
    not from.is_settled
      // What was served is never forgotten to be, and only its receiver settles it.
      and (if from.was_served { to.was_served and (by is :receiver or to.is_out) })
      // Nothing is answered before its pickup, and only the receiver picks up.
      and (if to.was_served and not from.was_served { to is :collected and by is :receiver })
      // Only the sender takes a revision back, and it asks only once.
      and (if not to.was_served { by is :sender })
      and (if to is :recall_requested { from is :collected and by is :sender })
      and (if to is :recalled { from is :recall_requested })
  }
}

// What may be asked of a revision that's named in a request.
pub table Action | by: Part {
  accept         | :receiver
  reject         | :receiver
  recall         | :sender
  agree_recall   | :receiver
  refuse_recall  | :receiver
}

// Returns the status that an action leads to, or none if it's refused. A retry finds its action
// done, and leaves the status as it is.
//
// An answer overtakes a request to recall, since the receiver may have moved the money already.
pub table status_after(action: Action, status: Status) -> Status? {
  :accept        | :collected or :recall_requested or :recall_refused or :accepted => :accepted
  :reject        | :collected or :recall_requested or :recall_refused or :rejected => :rejected
  :recall        | :waiting or :withdrawn               => :withdrawn
  :recall        | :collected or :recall_requested      => :recall_requested
  :recall        | :recalled                            => :recalled
  :agree_recall  | :recall_requested or :recalled       => :recalled
  :refuse_recall | :recall_requested or :recall_refused => :recall_refused
  _              | _                                    => none
}

pub type Reason = Text where 1 <= it.size <= 1_000

pub data Event { status: Status, at: Moment, reason: Reason? = none }

// A change's time is in whole milliseconds, so a cut-off within that millisecond may be past.
pub fn has_passed(cutoff: Moment?, now: Moment) -> Bool {
  claim if cutoff is some(time) and time <= now { result }
  claim if result {
    cutoff is some(time) and time.micros() < now.micros() + 1_000
  }

  cutoff is some(time) and time.round_down(1ms) <= now
}

pub type Revision {
  pub readonly content: attachments.File,
  pub readonly status: Status,
  pub readonly history: List<Event>,
  pub readonly cutoff: Moment? = none,
}
  // The history starts with the revision's arrival, and ends with the status that it has now.
  claim @history.size >= 1 and @history[0].status is :waiting
  claim @history[@history.size - 1].status == @status

pub Revision is store.Row

pub fn Revision.new(
  content: attachments.File,
  now: Moment,
  cutoff: Moment?,
  reason: Reason? = none,
) -> Revision {
  Revision {
    content,
    status: :waiting,
    history: [Event { status: :waiting, at: now, reason }],
    cutoff,
  }
}

// Only a reoffer gives a reason for its arrival.
pub fn Revision.is_reoffer(self) -> Bool { @history[0].reason is not none }

pub fn Revision.expires_at(self) -> Moment? {
  if @status is :waiting { @cutoff } else { none }
}

// Returns whether it has expired, though that isn't recorded yet.
pub fn Revision.is_overdue(self, now: Moment) -> Bool { has_passed(@expires_at(), now) }

pub fn Revision.record(edit self, event: Event) {
  @status = event.status
  @history.push(event)
}

// Returns whether a change that's made at `now` may turn this into `next`. A move adds one event to
// the history, with the time of the change. But one that's overdue can only expire, as of its
// cut-off, and a change by anyone or by nobody may record that.
pub fn Revision.may_become(self, next: Revision, by: Part?, now: Moment) -> Bool {
  // Both sides rely on the history in a dispute, so nobody rewrites it or backdates an event.
  claim if result { @history.is_prefix_of(next.history) }
  claim if result {
    every at in @history.size..next.history.size {
      next.history[at].at == if next.status is :expired { @cutoff } else { some(now) }
    }
  }

  // Nothing is first picked up at or after its cut-off.
  claim if result and next.status.was_served and not @status.was_served {
    if @cutoff is some(cutoff) { now < cutoff }
  }

  // An expiry is final, and only befalls a revision that was waiting at its cut-off.
  claim if result and @status is :expired { next == self }
  claim if result and next.status is :expired and next != self {
    @status is :waiting and has_passed(@cutoff, now)
  }

  if next == self { return true }
  (is_allowed, time) = if @is_overdue(now) {
    (next.status is :expired, @cutoff)
  } else {
    (by is some(part) and may_move(@status, next.status, part), some(now))
  }

  next.content == @content
    and next.cutoff == @cutoff
    and is_allowed
    and next.history.size == @history.size + 1
    and next.history[..@history.size] == @history
    and next.history[@history.size].at == time
}

// Returns whether nothing has happened to it but its arrival, at `now` and before its cut-off.
pub fn Revision.is_new(self, now: Moment) -> Bool {
  @history.size == 1 and @history[0].at == now and not has_passed(@cutoff, now)
}
