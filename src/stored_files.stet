// Everything that was sent under one number of a channel.
import server/attachments
import server/store
import ./access { Part }
import ./names { FileId, Number }
import ./revisions { Event, Reason, Revision }

// Its prerequisites have to be accepted before any of its revisions is handed out.
pub type File { pub readonly prerequisites: List<FileId>, pub readonly revisions: List<Revision> }
  claim @revisions.size >= 1
  // Only the latest revision can be waiting, so the receiver is never handed a stale one.
  claim every at in 0..@revisions.size - 1 { @revisions[at].status is not :waiting }
  // What's replaced has a replacement, so a silent correction never settles its number.
  claim @revisions[@revisions.size - 1].status is not :replaced
  // The same bytes come again only by a reoffer, straight after they've come to nothing.
  // allow(slow-guard): mailbox.stet keeps a file to 100 revisions.
  claim every later in 0..@revisions.size, at in 0..later {
    @revisions[at].content.sha256 != @revisions[later].content.sha256
      or (@revisions[at].status.allows_reoffer()
        and @revisions[later].is_reoffer()
        and @revisions[later - 1].content.sha256 == @revisions[later].content.sha256)
  }

pub File is store.Row

pub proof fn no_bytes_are_accepted_twice(file: File) {
  claim every later in 0..file.revisions.size, at in 0..later {
    if file.revisions[at].status is :accepted and file.revisions[later].status is :accepted {
      file.revisions[at].content.sha256 != file.revisions[later].content.sha256
    }
  }
}

pub fn File.new(
  content: attachments.File,
  prerequisites: [FileId],
  now: Moment,
  cutoff: Moment? = none,
) -> File {
  File { prerequisites, revisions: [Revision(content, now, cutoff)] }
}

pub fn File.latest(self) -> read Revision { @revisions[@revisions.size - 1] }

// Returns the earliest revision that has these bytes.
pub fn File.find_bytes(self, sha256: Str) -> Number? {
  claim if result is some(found) { @revisions.get(found - 1)?.content.sha256 == sha256 }
  claim every at in 0..@revisions.size {
    if @revisions[at].content.sha256 == sha256 { result is some(found) and found <= at + 1 }
  }

  1 + try @revisions.find_where(revision => revision.content.sha256 == sha256)
}

pub fn File.is_settled(self) -> Bool { @revisions.all(revision => revision.status.is_settled) }

// A settled file is void if none of its revisions was accepted.
pub type Progress = pending | accepted | void

pub fn File.progress(self) -> Progress {
  if not @is_settled() { return :pending }
  if @has_accepted_revision() { :accepted } else { :void }
}

pub fn File.has_accepted_revision(self) -> Bool {
  @revisions.any(revision => revision.status is :accepted)
}

pub fn File.is_waiting(self) -> Bool { @revisions.any(revision => revision.status is :waiting) }

pub fn File.is_out(self) -> Bool { @revisions.any(revision => revision.status.is_out) }

// Returns the revision that the receiver has, or else gets next.
pub fn File.first_unsettled(self) -> Number? {
  1 + try @revisions.find_where(revision => not revision.status.is_settled)
}

pub fn File.record(edit self, revision: Number, event: Event) {
  require revision <= @revisions.size, event.status is not :waiting | :replaced
  require revision == @revisions.size or not @revisions[revision - 1].status.is_settled

  @revisions[revision - 1].record(event)
}

pub fn File.is_overdue(self, now: Moment) -> Bool {
  claim result == any each in @revisions {
    each.status is :waiting and revisions.has_passed(each.cutoff, now)
  }

  @latest().is_overdue(now)
}

// Adds a revision, in place of one that's still waiting.
pub fn File.correct(edit self, content: attachments.File, now: Moment, cutoff: Moment? = none) {
  require @find_bytes(content.sha256) is none

  // Higher numbers may have gone ahead of a settled file, so its correction is never an original.
  claim if (old self).is_settled() { @kind_of(@revisions.size) is not :original }

  latest = @revisions.size - 1
  if @revisions[latest].status is :waiting {
    @revisions[latest].record(Event { status: :replaced, at: now })
  }

  @revisions.push(Revision(content, now, cutoff))
}

// Adds a revision that has the latest one's bytes.
pub fn File.reoffer(edit self, reason: Reason, now: Moment, cutoff: Moment?) {
  require @latest().status.allows_reoffer()

  @revisions.push(Revision(@latest().content, now, cutoff, reason))
}

pub fn File.reoffered_bytes(self) -> Size {
  @revisions.sum(revision => if revision.is_reoffer() { revision.content.blob.size } else { 0 })
}

// What a revision is to the receiver. An original comes in its number's first turn. A reversal
// takes the place of the revision that it holds. A resubmission reopens a number that expired, or
// was rejected or recalled, so there's nothing to undo, but higher numbers may have gone ahead.
pub type Kind = original | reversal(Number) | resubmission

// A revision that's out may yet be accepted, so what follows it counts as a reversal. That's final
// by its own pickup, since all before it are settled then.
pub fn File.kind_of(self, revision: Number) -> Kind {
  require revision <= @revisions.size

  // A correction is silent exactly when nothing before it was served, was recalled or expired.
  claim (result is :original) == every at in 0..revision - 1 { @revisions[at].status is :replaced }

  // Whatever is accepted or out is reversed, or else was reversed by a later one.
  claim every at in 0..revision - 1 {
    if @revisions[at].status is :accepted or @revisions[at].status.is_out {
      result is :reversal(undone) and undone > at
    }
  }

  // Nobody is told to undo what they rejected, gave back or never saw.
  claim if result is :reversal(undone) {
    undone < revision
      and (@revisions[undone - 1].status is :accepted or @revisions[undone - 1].status.is_out)
  }

  earlier = @revisions[..revision - 1]
  if earlier.find_last_where(each => each.status is :accepted or each.status.is_out) is some(at) {
    return :reversal(at + 1)
  }

  if earlier.all(each => each.status is :replaced) { :original } else { :resubmission }
}

// Returns whether the change from `was` to `now` serves a revision for the first time.
pub fn is_pickup(was: File, now: File) -> Bool {
  any at in 0..was.revisions.size {
    not was.revisions[at].status.was_served and now.revisions.get(at)?.status.was_served == true
  }
}

// Returns whether `part` may turn `was` into `next` at `now`. The prerequisites stay, no revision
// is lost, each changes only as `may_become` allows, and only the sender adds one.
pub fn may_change(was: File?, next: File, part: Part?, now: Moment) -> Bool {
  if was is some(file) and file.prerequisites != next.prerequisites { return false }
  earlier: [Revision] = if was is some(file) { file.revisions } else { [] }
  earlier.size <= next.revisions.size and every at in 0..next.revisions.size {
    if at < earlier.size {
      earlier[at].may_become(next.revisions[at], part, now)
    } else {
      part is some(:sender) and next.revisions[at].is_new(now)
    }
  }
}
