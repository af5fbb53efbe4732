// A slow, plain model of the mailbox, written from SPEC.md and NOTES.md. It imports two plain
// types, and calls none of the mailbox's code. agreement.tests compares the two.
import ./names { FileId }
import ./revisions { Action }

pub const channels: List<Text> = ["a", "b", "c"]
pub const highest = 5

pub fn sender_of(channel: Str) -> Text { "{channel}-sender" }
pub fn receiver_of(channel: Str) -> Text { "{channel}-receiver" }

// One revision. The model is a list of these, in the order that they were sent.
pub data Sent {
  id: FileId,
  bytes: Int,
  after: List<FileId>,
  since: Moment,
  cutoff: Moment? = none,
  status: Text = "waiting",
  recall_reason: Text? = none,
  reject_reason: Text? = none,
}

pub fn Sent.is_out(self) -> Bool {
  @status is "collected" | "recall_requested" | "recall_refused"
}

pub fn Sent.is_open(self) -> Bool { @status == "waiting" or @is_out() }

pub fn Sent.was_seen(self) -> Bool {
  @status is not "waiting" | "withdrawn" | "replaced" | "expired"
}

fn Sent.is_late(self, now: Moment) -> Bool { @cutoff is some(cutoff) and now >= cutoff }

fn Sent.resend(self, cutoff: Moment?) -> Text {
  if cutoff is none or cutoff == @cutoff { "unchanged" } else { "different_cutoff" }
}

pub fn model_expire(edit model: List<Sent>, now: Moment) {
  for edit sent in model {
    if sent.status == "waiting" and sent.is_late(now) {
      (sent.status, sent.since) = ("expired", sent.cutoff else panic("it has no cut-off"))
    }
  }
}

pub fn under(model: [Sent], id: FileId) -> List<Sent> { model.filter(sent => sent.id == id) }

fn lower_than(id: FileId) -> List<FileId> {
  List.filled_by(id.number - 1, at => FileId { channel: id.channel, number: at + 1 })
}

fn is_settled(model: [Sent], id: FileId) -> Bool {
  not under(model, id).is_empty() and not under(model, id).any(sent => sent.is_open())
}

fn is_accepted(model: [Sent], id: FileId) -> Bool {
  is_settled(model, id) and under(model, id).any(sent => sent.status == "accepted")
}

pub fn find_out(model: [Sent], channel: Str) -> Int? {
  model.find_where(sent => sent.id.channel == channel and sent.is_out())
}

pub fn find_due(model: [Sent], channel: Str) -> Int? {
  if find_out(model, channel) is not none { return none }
  model.find_where(
    sent => sent.id.channel == channel
      and sent.status == "waiting"
      and lower_than(sent.id).all(id => is_settled(model, id))
      and sent.after.all(id => is_accepted(model, id))
  )
}

// Returns the files that have yet to go, if all that's out is rejected, every missing file arrives,
// and every void one is corrected.
fn yet_to_go(model: [Sent]) -> List<Sent> {
  var left = List<Sent>()
  for channel in channels {
    for number in 1..=highest {
      id = FileId { channel, number }
      earlier = under(model, id)
      latest = earlier.last() else Sent { id, bytes: 0, after: [], since: Moment.epoch() }
      was_accepted = earlier.any(sent => sent.status == "accepted")
      if latest.status == "waiting" or not was_accepted { left.push(latest) }
    }
  }

  left
}

// Plays the future in which each of those that can go does. Returns whether any is left that can't.
pub fn is_deadlocked(model: [Sent]) -> Bool {
  var left = yet_to_go(model)
  while left.find_where(sent => not left.any(other => holds_up(other, sent))) is some(at) {
    left.remove(at)
  }

  not left.is_empty()
}

fn holds_up(first: Sent, second: Sent) -> Bool {
  second.after.has(first.id) or (first.status == "waiting" and lower_than(second.id).has(first.id))
}

fn add_unless_deadlocked(edit model: List<Sent>, sent: Sent, outcome: Str) -> Text {
  if sent.is_late(sent.since) { return "cutoff_passed" }
  var added = model
  for edit earlier in added {
    if earlier.id == sent.id and earlier.status == "waiting" { earlier.status = "replaced" }
  }

  added.push(sent)
  if is_deadlocked(added) { return "circular_wait" }
  model = added
  outcome
}

pub fn model_deposit(edit model: List<Sent>, sent: Sent) -> Text {
  earlier = under(model, sent.id)
  if earlier.is_empty() { return add_unless_deadlocked(edit model, sent, "deposited") }
  same = earlier.first_where(each => each.bytes == sent.bytes) else return "different_bytes"
  if same.after == sent.after { same.resend(sent.cutoff) } else { "different_prerequisites" }
}

pub fn model_correct(
  edit model: List<Sent>,
  id: FileId,
  revision: Int,
  bytes: Int,
  cutoff: Moment?,
  now: Moment,
) -> Text {
  earlier = under(model, id)
  if earlier.is_empty() { return "404" }
  if earlier.get(revision - 1)?.bytes == bytes { return earlier[revision - 1].resend(cutoff) }
  if earlier.any(each => each.bytes == bytes) { return "same_bytes" }
  if revision != earlier.size + 1 { return "wrong_revision" }
  model_add(edit model, id, bytes, cutoff, now)
}

pub fn model_reoffer(
  edit model: List<Sent>,
  id: FileId,
  revision: Int,
  cutoff: Moment?,
  now: Moment,
) -> Text {
  earlier = under(model, id)
  named = earlier.get(revision - 1) else return "404"
  if earlier.get(revision) is some(next) and next.bytes == named.bytes {
    return next.resend(cutoff)
  }

  if named.status is not "expired" | "withdrawn" | "rejected" | "recalled" { return named.status }
  if revision != earlier.size { return "wrong_revision" }
  model_add(edit model, id, named.bytes, cutoff, now)
}

fn model_add(edit model: List<Sent>, id: FileId, bytes: Int, cutoff: Moment?, now: Moment) -> Text {
  earlier = under(model, id)
  outcome = if earlier.any(each => each.status == "accepted" or each.is_out()) {
    "reversal"
  } else if earlier.any(each => each.status is "rejected" | "recalled" | "withdrawn" | "expired") {
    "resubmission"
  } else {
    "replaced"
  }

  replaced = earlier.first_where(each => each.status == "waiting")
  add_unless_deadlocked(
    edit model,
    Sent { id, bytes, after: earlier[0].after, since: now, cutoff: cutoff else replaced?.cutoff },
    outcome,
  )
}

// Returns "done", or else why not.
pub fn model_act(edit sent: Sent, action: Action, reason: Text?, now: Moment) -> Text {
  if action is not :recall and not sent.was_seen() { return "404" }
  (may_change, result) = match action {
    :accept => (sent.is_out(), "accepted")
    :reject => (sent.is_out(), "rejected")
    :recall if not sent.was_seen() => (sent.status == "waiting", "withdrawn")
    :recall if sent.status == "recalled" => (false, "recalled")
    :recall => (sent.status == "collected", "recall_requested")
    :agree_recall => (sent.status == "recall_requested", "recalled")
    :refuse_recall => (sent.status == "recall_requested", "recall_refused")
  }

  if may_change { (sent.status, sent.since) = (result, now) }
  if may_change and action is :recall { sent.recall_reason = reason }
  if may_change and action is :reject { sent.reject_reason = reason }
  if sent.status == result { "done" } else { sent.status }
}

pub fn revision_of(model: [Sent], at: Int) -> Int { under(model[..=at], model[at].id).size }

pub data Why { cause: Text, file: Text, since: Moment?, needs: Text?, waiting_on: Text? }

fn name_of(id: FileId) -> Text { "{id.channel}:{id.number}" }

fn why(front: Sent, cause: Str, needs: FileId?, waiting_on: Text?) -> List<Why> {
  [
    Why {
      cause,
      file: name_of(front.id),
      since: front.since,
      needs: needs.map(name_of),
      waiting_on,
    },
  ]
}

pub fn model_explain(model: [Sent], channel: Str) -> List<Why> {
  if find_out(model, channel) is some(at) {
    is_asked_back = model[at].status == "recall_requested"
    cause = if is_asked_back { "awaiting_recall_answer" } else { "awaiting_answer" }
    return why(model[at], cause, none, receiver_of(channel))
  }

  open = model.filter(sent => sent.id.channel == channel and sent.is_open())
  front = open.min_by(sent => sent.id.number) else return []
  lower = lower_than(front.id)
  if lower.first_where(id => under(model, id).is_empty()) is some(missing) {
    return why(front, "missing_file", missing, sender_of(channel))
  }

  needed = front.after.first_where(id => not is_accepted(model, id))
    else return why(front, "awaiting_pickup", none, receiver_of(channel))

  if under(model, needed).any(sent => sent.is_open()) {
    return why(front, "prerequisite_pending", needed, none) + model_explain(model, needed.channel)
  }

  cause = if is_settled(model, needed) { "prerequisite_void" } else { "prerequisite_missing" }
  if under(model, highest_ahead_of(model, needed)).any(sent => sent.is_open()) {
    return why(front, cause, needed, none) + model_explain(model, needed.channel)
  }

  why(front, cause, needed, sender_of(needed.channel))
}

// Returns the highest number in the file's channel that has to go before it, or else the file
// itself.
pub fn highest_ahead_of(model: [Sent], id: FileId) -> FileId {
  var left = yet_to_go(model), ahead = left.filter(sent => sent.id == id)
  while left.find_where(first => ahead.any(second => holds_up(first, second))) is some(at) {
    ahead.push(left.remove(at))
  }

  ahead.map(sent => sent.id).filter(other => other.channel == id.channel).max()
    else panic("it has been accepted")
}

// A revision's number, its status, when it got that, and why.
pub type Ended = (Int, Text, Moment, Text?)

pub fn model_ended(model: [Sent], needed: FileId, is_for_receiver: Bool) -> Ended? {
  sent = under(model, needed)
  at = try sent.find_last_where(each => each.was_seen() or not is_for_receiver)
  reason = match sent[at].status {
    "rejected" => sent[at].reject_reason
    "withdrawn" | "recalled" => sent[at].recall_reason
    else => none
  }

  (at + 1, sent[at].status, sent[at].since, reason)
}
