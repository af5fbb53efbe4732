// Compares the mailbox with a slow, plain model, which is written from SPEC.md and NOTES.md and
// calls none of the mailbox's code.
import error
import random
import server/attachments { fake_file }
import ./access { Reader }
import ./endings { Ending }
import ./expiry { Overdue }
import ./explanations { Explanation }
import ./mailbox
import ./names { FileId, Number }
import ./revisions { Action, Reason }
import ./state { Channel, ListingKey, State }
import ./views

const channels: List<Text> = ["a", "b", "c"]
const highest = 5

fn sender_of(channel: Str) -> Text { "{channel}-sender" }
fn receiver_of(channel: Str) -> Text { "{channel}-receiver" }

// One revision. The model is a list of these, in the order that they were sent.
data Sent {
  id: FileId,
  bytes: Int,
  after: List<FileId>,
  since: Moment,
  cutoff: Moment? = none,
  status: Text = "waiting",
  recall_reason: Text? = none,
  reject_reason: Text? = none,
}

fn Sent.is_out(self) -> Bool {
  @status is "collected" | "recall_requested" | "recall_refused"
}

fn Sent.is_open(self) -> Bool { @status == "waiting" or @is_out() }

fn Sent.was_seen(self) -> Bool {
  @status is not "waiting" | "withdrawn" | "replaced" | "expired"
}

fn Sent.is_late(self, now: Moment) -> Bool { @cutoff is some(cutoff) and now >= cutoff }

fn Sent.resend(self, cutoff: Moment?) -> Text {
  if cutoff is none or cutoff == @cutoff { "unchanged" } else { "different_cutoff" }
}

fn model_expire(edit model: List<Sent>, now: Moment) {
  for edit sent in model {
    if sent.status == "waiting" and sent.is_late(now) {
      (sent.status, sent.since) = ("expired", sent.cutoff else panic("it has no cut-off"))
    }
  }
}

fn under(model: [Sent], id: FileId) -> List<Sent> { model.filter(sent => sent.id == id) }

fn lower_than(id: FileId) -> List<FileId> {
  List.filled_by(id.number - 1, at => FileId { channel: id.channel, number: at + 1 })
}

fn is_settled(model: [Sent], id: FileId) -> Bool {
  not under(model, id).is_empty() and not under(model, id).any(sent => sent.is_open())
}

fn is_accepted(model: [Sent], id: FileId) -> Bool {
  is_settled(model, id) and under(model, id).any(sent => sent.status == "accepted")
}

fn find_out(model: [Sent], channel: Str) -> Int? {
  model.find_where(sent => sent.id.channel == channel and sent.is_out())
}

fn find_due(model: [Sent], channel: Str) -> Int? {
  if find_out(model, channel) is not none { return none }
  model.find_where(
    sent => sent.id.channel == channel
      and sent.status == "waiting"
      and lower_than(sent.id).all(id => is_settled(model, id))
      and sent.after.all(id => is_accepted(model, id))
  )
}

// Returns the files that have yet to go, if all that's out is rejected, every missing file arrives,
// and every void one is corrected.
fn yet_to_go(model: [Sent]) -> List<Sent> {
  var left = List<Sent>()
  for channel in channels {
    for number in 1..=highest {
      id = FileId { channel, number }
      earlier = under(model, id)
      latest = earlier.last() else Sent { id, bytes: 0, after: [], since: Moment.epoch() }
      was_accepted = earlier.any(sent => sent.status == "accepted")
      if latest.status == "waiting" or not was_accepted { left.push(latest) }
    }
  }

  left
}

// Plays the future in which each of those that can go does. Returns whether any is left that can't.
fn is_deadlocked(model: [Sent]) -> Bool {
  var left = yet_to_go(model)
  while left.find_where(sent => not left.any(other => holds_up(other, sent))) is some(at) {
    left.remove(at)
  }

  not left.is_empty()
}

fn holds_up(first: Sent, second: Sent) -> Bool {
  second.after.has(first.id) or (first.status == "waiting" and lower_than(second.id).has(first.id))
}

fn add_unless_deadlocked(edit model: List<Sent>, sent: Sent, outcome: Str) -> Text {
  if sent.is_late(sent.since) { return "cutoff_passed" }
  var added = model
  for edit earlier in added {
    if earlier.id == sent.id and earlier.status == "waiting" { earlier.status = "replaced" }
  }

  added.push(sent)
  if is_deadlocked(added) { return "circular_wait" }
  model = added
  outcome
}

fn model_deposit(edit model: List<Sent>, sent: Sent) -> Text {
  earlier = under(model, sent.id)
  if earlier.is_empty() { return add_unless_deadlocked(edit model, sent, "deposited") }
  same = earlier.first_where(each => each.bytes == sent.bytes) else return "different_bytes"
  if same.after == sent.after { same.resend(sent.cutoff) } else { "different_prerequisites" }
}

fn model_correct(
  edit model: List<Sent>,
  id: FileId,
  revision: Int,
  bytes: Int,
  cutoff: Moment?,
  now: Moment,
) -> Text {
  earlier = under(model, id)
  if earlier.is_empty() { return "404" }
  if earlier.get(revision - 1)?.bytes == bytes { return earlier[revision - 1].resend(cutoff) }
  if earlier.any(each => each.bytes == bytes) { return "same_bytes" }
  if revision != earlier.size + 1 { return "wrong_revision" }
  model_add(edit model, id, bytes, cutoff, now)
}

fn model_reoffer(
  edit model: List<Sent>,
  id: FileId,
  revision: Int,
  cutoff: Moment?,
  now: Moment,
) -> Text {
  earlier = under(model, id)
  named = earlier.get(revision - 1) else return "404"
  if earlier.get(revision) is some(next) and next.bytes == named.bytes {
    return next.resend(cutoff)
  }

  if named.status is not "expired" | "withdrawn" | "rejected" | "recalled" { return named.status }
  if revision != earlier.size { return "wrong_revision" }
  model_add(edit model, id, named.bytes, cutoff, now)
}

fn model_add(edit model: List<Sent>, id: FileId, bytes: Int, cutoff: Moment?, now: Moment) -> Text {
  earlier = under(model, id)
  outcome = if earlier.any(each => each.status == "accepted" or each.is_out()) {
    "reversal"
  } else if earlier.any(each => each.status is "rejected" | "recalled" | "withdrawn" | "expired") {
    "resubmission"
  } else {
    "replaced"
  }

  replaced = earlier.first_where(each => each.status == "waiting")
  add_unless_deadlocked(
    edit model,
    Sent { id, bytes, after: earlier[0].after, since: now, cutoff: cutoff else replaced?.cutoff },
    outcome,
  )
}

// Returns "done", or else why not.
fn model_act(edit sent: Sent, action: Action, reason: Text?, now: Moment) -> Text {
  if action is not :recall and not sent.was_seen() { return "404" }
  (may_change, result) = match action {
    :accept => (sent.is_out(), "accepted")
    :reject => (sent.is_out(), "rejected")
    :recall if not sent.was_seen() => (sent.status == "waiting", "withdrawn")
    :recall if sent.status == "recalled" => (false, "recalled")
    :recall => (sent.status == "collected", "recall_requested")
    :agree_recall => (sent.status == "recall_requested", "recalled")
    :refuse_recall => (sent.status == "recall_requested", "recall_refused")
  }

  if may_change { (sent.status, sent.since) = (result, now) }
  if may_change and action is :recall { sent.recall_reason = reason }
  if may_change and action is :reject { sent.reject_reason = reason }
  if sent.status == result { "done" } else { sent.status }
}

fn revision_of(model: [Sent], at: Int) -> Number { under(model[..=at], model[at].id).size }

fn refusal(e: error.Error) -> Text {
  if e.status == 404 { "404" } else { e.code }
}

// Does what a request does when it meets an expiry that the job hasn't saved.
fn caught_up<T>(
  edit state: State,
  now: Moment,
  ask: fn(edit State) -> T fails Overdue | error.Error,
) -> T {
  loop {
    return ask(edit state) catch Overdue(overdue) {
      expect expiry.is_overdue(state, overdue.id, now)
      expiry.expire(edit state, overdue.id, now)
      continue
    }
  }
}

fn prepare_to_send(edit state: State, id: FileId, after: [FileId], now: Moment) {
  caught_up(edit state, now, current => mailbox.check_circle_is_current(current, id, after, now))
  expiry.expire(edit state, id, now)
}

fn draw_id(edit rng: random.Rng) -> FileId {
  FileId { channel: channels[rng.below(channels.size)], number: 1 + rng.below(highest) }
}

// Cut-offs fall on every tenth second, so that several often share one.
fn draw_cutoff(edit rng: random.Rng, now: Moment) -> Moment? {
  if rng.below(2) == 0 { none } else { now.round_down(10s) + 10s * rng.below(6) }
}

fn step_pickup(edit state: State, edit model: List<Sent>, channel: Text, now: Moment) {
  pickup = caught_up(edit state, now, current => mailbox.pick_up(edit current, channel, now))
  at = find_out(model, channel) else find_due(model, channel) else {
    expect pickup is none
    return
  }

  (id, revision) = (model[at].id, revision_of(model, at))
  expect pickup == mailbox.Pickup { id, revision, is_repeat: model[at].is_out() }
  if not model[at].is_out() {
    model[at] = Sent { ..model[at], status: "collected", since: now }
  }

  // The receiver undoes the last thing that it accepted under this number, and nothing else.
  view = views.revision_view(id, state.stored_file(id), revision)
  booked = under(model, id).find_last_where(sent => sent.status == "accepted")
  expect view.reverses == booked.map(found => found + 1)

  // A file that comes after a higher number never passes for an original.
  is_late =
    model.any(sent => sent.id.channel == channel and sent.id.number > id.number and sent.was_seen())
  if is_late { expect view.kind != "original" }
}

fn step(edit state: State, edit model: List<Sent>, edit rng: random.Rng, now: Moment) {
  (id, bytes) = (draw_id(edit rng), rng.below(6))
  content = fake_file("{bytes}")
  cutoff = draw_cutoff(edit rng, now)
  match rng.below(11) {
    0 | 1 => {
      after = List.filled_by(rng.below(3), _ => draw_id(edit rng))
      prepare_to_send(edit state, id, after, now)
      outcome = "{mailbox.deposit(edit state, id, content, after, now, cutoff).outcome}" catch e {
        refusal(e)
      }

      expect outcome == model_deposit(edit model, Sent { id, bytes, after, since: now, cutoff })
    }
    2 => {
      revision = max(1, under(model, id).size + [1, 1, 1, 0, 2][rng.below(5)])
      prepare_to_send(edit state, id, [], now)
      outcome = "{mailbox.correct(edit state, id, revision, content, now, cutoff).outcome}" catch e {
        refusal(e)
      }

      expect outcome == model_correct(edit model, id, revision, bytes, cutoff, now)
    }
    3 | 4 | 5 => step_pickup(edit state, edit model, id.channel, now)
    6 => {
      revision = max(1, under(model, id).size + [0, 0, 0, -1, 1][rng.below(5)])
      prepare_to_send(edit state, id, [], now)
      outcome = "{mailbox.reoffer(edit state, id, revision, "again", now, cutoff).outcome}" catch e {
        refusal(e)
      }

      expect outcome == model_reoffer(edit model, id, revision, cutoff, now)
    }
    else => {
      if model.is_empty() { return }
      at = find_out(model, id.channel) else rng.below(model.size)
      action = Action.all[rng.below(Action.all.size)]
      reason: Reason? = if action is :recall | :reject { "{action} at {now}" } else { none }
      outcome = {
        caught_up(edit state, now, current => {
          mailbox.act(edit current, model[at].id, revision_of(model, at), action, reason, now)
        })

        "done"
      } catch error.Error(e) {
        refusal(e)
      }

      expect outcome == model_act(edit model[at], action, reason, now)
    }
  }
}

data Why { cause: Text, file: Text, since: Moment?, needs: Text?, waiting_on: Text? }

fn why(front: Sent, cause: Str, needs: FileId?, waiting_on: Text?) -> List<Why> {
  [Why { cause, file: front.id.text(), since: front.since, needs: needs?.text(), waiting_on }]
}

fn model_explain(model: [Sent], channel: Str) -> List<Why> {
  if find_out(model, channel) is some(at) {
    is_asked_back = model[at].status == "recall_requested"
    cause = if is_asked_back { "awaiting_recall_answer" } else { "awaiting_answer" }
    return why(model[at], cause, none, receiver_of(channel))
  }

  open = model.filter(sent => sent.id.channel == channel and sent.is_open())
  front = open.min_by(sent => sent.id.number) else return []
  lower = lower_than(front.id)
  if lower.first_where(id => under(model, id).is_empty()) is some(missing) {
    return why(front, "missing_file", missing, sender_of(channel))
  }

  needed = front.after.first_where(id => not is_accepted(model, id))
    else return why(front, "awaiting_pickup", none, receiver_of(channel))

  if under(model, needed).any(sent => sent.is_open()) {
    return why(front, "prerequisite_pending", needed, none) + model_explain(model, needed.channel)
  }

  cause = if is_settled(model, needed) { "prerequisite_void" } else { "prerequisite_missing" }
  if under(model, highest_ahead_of(model, needed)).any(sent => sent.is_open()) {
    return why(front, cause, needed, none) + model_explain(model, needed.channel)
  }

  why(front, cause, needed, sender_of(needed.channel))
}

// Returns the highest number in the file's channel that has to go before it, or else the file
// itself.
fn highest_ahead_of(model: [Sent], id: FileId) -> FileId {
  var left = yet_to_go(model), ahead = left.filter(sent => sent.id == id)
  while left.find_where(first => ahead.any(second => holds_up(first, second))) is some(at) {
    ahead.push(left.remove(at))
  }

  ahead.map(sent => sent.id).filter(other => other.channel == id.channel).max()
    else panic("it has been accepted")
}

// A revision's number, its status, when it got that, and why.
type Ended = (Int, Text, Moment, Text?)

fn model_ended(model: [Sent], needed: FileId, is_for_receiver: Bool) -> Ended? {
  sent = under(model, needed)
  at = try sent.find_last_where(each => each.was_seen() or not is_for_receiver)
  reason = match sent[at].status {
    "rejected" => sent[at].reject_reason
    "withdrawn" | "recalled" => sent[at].recall_reason
    else => none
  }

  (at + 1, sent[at].status, sent[at].since, reason)
}

fn Ending.plain(self) -> Ended { (@revision, @status.name, @at, @reason) }

const staff = Reader { user_id: "ops", role: 1 }

// The first step of the channel's explanation is about a void prerequisite, which is `needed`.
fn expect_ended(state: State, model: [Sent], channel: Text, needed: FileId) {
  ahead = highest_ahead_of(model, needed)
  sender = Reader { user_id: "party:{sender_of(needed.channel)}", role: 0 }
  receiver = Reader { user_id: "party:{receiver_of(needed.channel)}", role: 0 }
  for reader in [staff, sender, receiver] {
    first = explanations.explain(state, channel, reader).first() else panic("it has no step")
    expected = model_ended(model, needed, reader == receiver)
    expect first.ended?.plain() == expected
    for status in ["expired", "withdrawn", "rejected", "recalled"] {
      expect first.message.contains(status) == (expected is some(ended) and ended.1 == status)
    }

    if reader == staff and ahead != needed {
      expect first.message.contains("{ahead.text()} has to be accepted first")
    } else {
      expect first.waiting_on == sender_of(needed.channel) and not first.message.contains("first")
    }
  }
}

// Does what the last step of an explanation asks, on a copy of the state.
fn expect_advice_works(state: State, last: Explanation, now: Moment) {
  var tried = copy state
  named = last.message.cut_text("has to deposit ").1 else last.message.cut_text("or reoffer ").1
  id = FileId.parse((named else "").cut(',').0)
    else FileId.parse(last.needs else last.file)
    else panic("it isn't a file's id")
  if last.needs is none {
    expect last.waiting_on == receiver_of(id.channel)
    expect mailbox.pick_up(edit tried, id.channel, now)?.id == id
    return
  }

  expect last.waiting_on == sender_of(id.channel)
  prepare_to_send(edit tried, id, [], now)
  if tried.files.get(id) is some(file) {
    expect mailbox.reoffer(edit tried, id, file.revisions.size, "as asked", now) succeeds
  } else {
    expect mailbox.deposit(edit tried, id, fake_file("as asked"), [], now) succeeds
  }
}

// Every channel with an unsettled file is explained, down to a party that can act.
fn expect_explained(state: State, model: [Sent], channel: Text, now: Moment) {
  var shown = copy state
  caught_up(edit shown, now, current => explanations.check_current(current, channel, staff, now))
  chain = explanations.explain(shown, channel, staff)
  if chain.last() is some(last) { expect_advice_works(shown, last, now) }
  expect model_explain(model, channel) == chain.map(each => Why {
    cause: each.cause.name,
    file: each.file,
    since: each.since,
    needs: each.needs,
    waiting_on: each.waiting_on,
  })

  expect chain.is_empty() == not model.any(sent => sent.id.channel == channel and sent.is_open())
  expect (chain.first()?.cause == some(:awaiting_pickup)) == (find_due(model, channel) is not none)
  for at, each in chain {
    expect (each.waiting_on is not none) == (at == chain.size - 1)
    expect (each.ended is not none) == (each.cause is :prerequisite_void)
    id = FileId.parse(each.needs else continue) else panic("it isn't a file's id")
    if each.cause is :prerequisite_void { expect_ended(shown, model, each.file.cut(':').0, id) }
    needed = under(model, id)
    expect needed.is_empty() == (each.cause is :missing_file | :prerequisite_missing)
    expect needed.any(sent => sent.is_open()) == (each.cause is :prerequisite_pending)
  }
}

// No job runs here, so an expiry is only saved if a request asks for it.
test "the mailbox agrees with a plain list of what was sent" (seed: Int) {
  var rng = random.new(seed), state = State {}, model = List<Sent>()
  for name in channels {
    state.channels.insert(name, Channel { sender: sender_of(name), receiver: receiver_of(name) })
  }

  for second in 0..300 {
    now = Moment.from_seconds(second)
    model_expire(edit model, now)
    step(edit state, edit model, edit rng, now)
    expect not is_deadlocked(model)
    for channel in channels { expect_explained(state, model, channel, now) }
  }

  for at, sent in model {
    expiry.expire(edit state, sent.id, Moment.from_seconds(299))
    expect state.stored_file(sent.id).revisions[revision_of(model, at) - 1].status.name
      == sent.status
  }

  var listed = List<ListingKey>(), seen = List<ListingKey>()
  for at, sent in model {
    key: ListingKey =
      (sent.cutoff else continue, sent.id.channel, sent.id.number, revision_of(model, at))
    if sent.status != "replaced" { listed.push(key) }
    if sent.was_seen() and sent.id.channel == "a" { seen.push(key) }
  }

  expect state.cutoffs.all().keys() == listed.sorted()
  expect state.cutoffs.all_with_key(it => it.user, "party:a-receiver").keys() == seen.sorted()
}
