// Plays random histories on the mailbox and on the plain model in model.tests, and compares them.
import error
import random
import server/attachments { fake_file }
import ./access { Reader }
import ./admission { Prerequisites }
import ./endings { Ending }
import ./expiry
import ./explanations { Explanation }
import ./holdups
import ./mailbox
import ./model {
  channels, Ended, find_due, find_out, highest, highest_ahead_of, is_deadlocked, model_act,
  model_correct, model_deposit, model_ended, model_expire, model_explain, model_reoffer,
  receiver_of, revision_of, sender_of, Sent, under, Why,
}
import ./names { FileId }
import ./overdue { Overdue }
import ./revisions { Action, Reason }
import ./state { Channel, ListingKey, State }
import ./views

fn refusal(e: error.Error) -> Text {
  if e.status == 404 { "404" } else { e.code }
}

// Does what a request does when it meets an expiry that the job hasn't saved.
fn caught_up<T>(
  edit state: State,
  now: Moment,
  ask: fn(edit State) -> T fails Overdue | error.Error,
) -> T {
  loop {
    return ask(edit state) catch Overdue(overdue) {
      expect expiry.is_overdue(state, overdue.id, now)
      expiry.expire(edit state, overdue.id, now)
      continue
    }
  }
}

fn prepare_to_send(edit state: State, id: FileId, after: Prerequisites, now: Moment) {
  caught_up(edit state, now, current => admission.check_circle_is_current(current, id, after, now))
  expiry.expire(edit state, id, now)
}

fn draw_id(edit rng: random.Rng) -> FileId {
  FileId { channel: channels[rng.below(channels.size)], number: 1 + rng.below(highest) }
}

// Cut-offs fall on every tenth second, so that several often share one.
fn draw_cutoff(edit rng: random.Rng, now: Moment) -> Moment? {
  if rng.below(2) == 0 { none } else { now.round_down(10s) + 10s * rng.below(6) }
}

fn step_pickup(edit state: State, edit model: List<Sent>, channel: Text, now: Moment) {
  pickup = caught_up(edit state, now, current => mailbox.pick_up(edit current, channel, now))
  at = find_out(model, channel) else find_due(model, channel) else {
    expect pickup is none
    return
  }

  (id, revision) = (model[at].id, revision_of(model, at))
  expect pickup == mailbox.Pickup { id, revision, is_repeat: model[at].is_out() }
  if not model[at].is_out() {
    model[at] = Sent { ..model[at], status: "collected", since: now }
  }

  // The receiver undoes the last thing that it accepted under this number, and nothing else.
  view = views.revision_view(id, state.stored_file(id), revision)
  booked = under(model, id).find_last_where(sent => sent.status == "accepted")
  expect view.reverses == booked.map(found => found + 1)

  // A file that comes after a higher number never passes for an original.
  is_late =
    model.any(sent => sent.id.channel == channel and sent.id.number > id.number and sent.was_seen())
  if is_late { expect view.kind != "original" }
}

fn step(edit state: State, edit model: List<Sent>, edit rng: random.Rng, now: Moment) {
  (id, bytes) = (draw_id(edit rng), rng.below(6))
  content = fake_file("{bytes}")
  cutoff = draw_cutoff(edit rng, now)
  match rng.below(11) {
    0 | 1 => {
      after = List.filled_by(rng.below(3), _ => draw_id(edit rng))
      prepare_to_send(edit state, id, :named(after), now)
      outcome = "{mailbox.deposit(edit state, id, content, after, now, cutoff).outcome}" catch e {
        refusal(e)
      }

      expect outcome == model_deposit(edit model, Sent { id, bytes, after, since: now, cutoff })
    }
    2 => {
      revision = max(1, under(model, id).size + [1, 1, 1, 0, 2][rng.below(5)])
      prepare_to_send(edit state, id, :stored, now)
      outcome = "{mailbox.correct(edit state, id, revision, content, now, cutoff).outcome}" catch e {
        refusal(e)
      }

      expect outcome == model_correct(edit model, id, revision, bytes, cutoff, now)
    }
    3 | 4 | 5 => step_pickup(edit state, edit model, id.channel, now)
    6 => {
      revision = max(1, under(model, id).size + [0, 0, 0, -1, 1][rng.below(5)])
      prepare_to_send(edit state, id, :stored, now)
      outcome = "{mailbox.reoffer(edit state, id, revision, "again", now, cutoff).outcome}" catch e {
        refusal(e)
      }

      expect outcome == model_reoffer(edit model, id, revision, cutoff, now)
    }
    else => {
      if model.is_empty() { return }
      at = find_out(model, id.channel) else rng.below(model.size)
      action = Action.all[rng.below(Action.all.size)]
      reason: Reason? = if action is :recall | :reject { "{action} at {now}" } else { none }
      outcome = {
        caught_up(edit state, now, current => {
          mailbox.act(edit current, model[at].id, revision_of(model, at), action, reason, now)
        })

        "done"
      } catch error.Error(e) {
        refusal(e)
      }

      expect outcome == model_act(edit model[at], action, reason, now)
    }
  }
}

fn Ending.plain(self) -> Ended { (@revision, @status.name, @at, @reason) }

const staff = Reader { user_id: "ops", role: 1 }

// The first step of the channel's explanation is about a void prerequisite, which is `needed`.
fn expect_ended(state: State, model: [Sent], channel: Text, needed: FileId) {
  ahead = highest_ahead_of(model, needed)
  sender = Reader { user_id: "party:{sender_of(needed.channel)}", role: 0 }
  receiver = Reader { user_id: "party:{receiver_of(needed.channel)}", role: 0 }
  for reader in [staff, sender, receiver] {
    first = explanations.explain(state, channel, reader).first() else panic("it has no step")
    expected = model_ended(model, needed, reader == receiver)
    expect first.ended?.plain() == expected
    for status in ["expired", "withdrawn", "rejected", "recalled"] {
      expect first.message.contains(status) == (expected is some(ended) and ended.1 == status)
    }

    if reader == staff and ahead != needed {
      expect first.message.contains("{ahead.text()} has to be accepted first")
    } else {
      expect first.waiting_on == sender_of(needed.channel) and not first.message.contains("first")
    }
  }
}

// Does what the last step of an explanation asks, on a copy of the state.
fn expect_advice_works(state: State, last: Explanation, now: Moment) {
  var tried = copy state
  named = last.message.cut_text("has to deposit ").1 else last.message.cut_text("or reoffer ").1
  id = FileId.parse((named else "").cut(',').0)
    else FileId.parse(last.needs else last.file)
    else panic("it isn't a file's id")
  if last.needs is none {
    expect last.waiting_on == receiver_of(id.channel)
    expect mailbox.pick_up(edit tried, id.channel, now)?.id == id
    return
  }

  expect last.waiting_on == sender_of(id.channel)
  prepare_to_send(edit tried, id, :stored, now)
  if tried.files.get(id) is some(file) {
    expect mailbox.reoffer(edit tried, id, file.revisions.size, "as asked", now) succeeds
  } else {
    expect mailbox.deposit(edit tried, id, fake_file("as asked"), [], now) succeeds
  }
}

// Every channel with an unsettled file is explained, down to a party that can act.
fn expect_explained(state: State, model: [Sent], channel: Text, now: Moment) {
  var shown = copy state
  caught_up(edit shown, now, current => holdups.check_current(current, channel, staff, now))
  chain = explanations.explain(shown, channel, staff)
  if chain.last() is some(last) { expect_advice_works(shown, last, now) }
  expect model_explain(model, channel) == chain.map(each => Why {
    cause: each.cause.name,
    file: each.file,
    since: each.since,
    needs: each.needs,
    waiting_on: each.waiting_on,
  })

  expect chain.is_empty() == not model.any(sent => sent.id.channel == channel and sent.is_open())
  expect (chain.first()?.cause == some(:awaiting_pickup)) == (find_due(model, channel) is not none)
  for at, each in chain {
    expect (each.waiting_on is not none) == (at == chain.size - 1)
    expect (each.ended is not none) == (each.cause is :prerequisite_void)
    id = FileId.parse(each.needs else continue) else panic("it isn't a file's id")
    if each.cause is :prerequisite_void { expect_ended(shown, model, each.file.cut(':').0, id) }
    needed = under(model, id)
    expect needed.is_empty() == (each.cause is :missing_file | :prerequisite_missing)
    expect needed.any(sent => sent.is_open()) == (each.cause is :prerequisite_pending)
  }
}

// No job runs here, so an expiry is only saved if a request asks for it.
test "the mailbox agrees with a plain list of what was sent" (seed: Int) {
  var rng = random.new(seed), state = State {}, model = List<Sent>()
  for name in channels {
    state.channels.insert(name, Channel { sender: sender_of(name), receiver: receiver_of(name) })
  }

  for second in 0..300 {
    now = Moment.from_seconds(second)
    model_expire(edit model, now)
    step(edit state, edit model, edit rng, now)
    expect not is_deadlocked(model)
    for channel in channels { expect_explained(state, model, channel, now) }
  }

  for at, sent in model {
    expiry.expire(edit state, sent.id, Moment.from_seconds(299))
    expect state.stored_file(sent.id).revisions[revision_of(model, at) - 1].status.name
      == sent.status
  }

  var listed = List<ListingKey>(), seen = List<ListingKey>()
  for at, sent in model {
    key: ListingKey =
      (sent.cutoff else continue, sent.id.channel, sent.id.number, revision_of(model, at))
    if sent.status != "replaced" { listed.push(key) }
    if sent.was_seen() and sent.id.channel == "a" { seen.push(key) }
  }

  expect state.cutoffs.all().keys() == listed.sorted()
  expect state.cutoffs.all_with_key(it => it.user, "party:a-receiver").keys() == seen.sorted()
}
