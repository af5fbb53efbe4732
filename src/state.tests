// These tests break each rule in `State.rules` on purpose. The routes never do, so nothing else
// would notice if a rule were weakened or removed.
import server/attachments { fake_file }
import ./mailbox
import ./revisions { Event, Status }

const sender = "party:paylo"
const receiver = "party:bank"

fn payout(number: Number) -> FileId { FileId { channel: "payouts", number } }

// Files 1 and 2 are waiting in "payouts".
fn two_waiting() -> State {
  var state = State {}
  state.channels.insert("payouts", Channel { sender: "paylo", receiver: "bank" })
  for number in [1, 2] {
    _ = mailbox.deposit(edit state, payout(number), fake_file("{number}"), [], Moment.epoch())
  }

  state
}

fn is_allowed(before: State, user_id: Str, make_edit: fn(edit State)) -> Bool {
  role = if user_id == "ops" { access.operator_role } else { 0 }
  var after = copy before, tx = saved_state.fake_tx(user_id, Moment.epoch(), role)
  make_edit(edit after)
  saved_state.run_rules(before, after, edit tx)
  tx.broken_rule is none
}

fn record(edit state: State, number: Number, event: Event) {
  expect state.files.update(payout(number), file => file.record(1, event))
}

fn set_status(edit state: State, number: Number, status: Status) {
  record(edit state, number, Event { status, at: Moment.epoch() })
}

fn put_file(edit state: State, number: Number, bytes: Str, prerequisites: [FileId] = []) {
  state.files.put(payout(number), File(fake_file(bytes), prerequisites, Moment.epoch()))
}

test "only operators set up parties, keys and channels" {
  (user_id, now) = (each("ops", sender), Moment.epoch())
  expect (user_id == "ops") == is_allowed(State {}, user_id, state => match each(0..3) {
    0 => state.parties.put("bank", Party { added_at: now })
    1 => state.keys.put(("bank", "1"), ApiKey { hash: "00", issued_at: now })
    else => state.channels.put("fees", Channel { sender: "paylo", receiver: "bank" })
  })
}

test "a channel keeps its sender and its receiver" {
  expect not is_allowed(two_waiting(), "ops", state => state.channels.remove("payouts"))
  expect not is_allowed(two_waiting(), "ops", state => {
    state.channels.put("payouts", Channel { sender: "paylo", receiver: "rival" })
  })
}

test "nobody sends to itself" {
  to = each("bank", "paylo")
  expect (to == "bank") == is_allowed(State {}, "ops", state => {
    state.channels.put("fees", Channel { sender: "paylo", receiver: to })
  })
}

test "a file waits only in its sender's channels" {
  var before = two_waiting()
  before.channels.insert("statements", Channel { sender: "bank", receiver: "paylo" })
  before.channels.insert("interbank", Channel { sender: "bank", receiver: "rival" })
  channel = each("statements", "interbank", "nowhere")
  expect (channel == "statements") == is_allowed(before, sender, state => {
    put_file(edit state, 3, "3", [payout(1), FileId { channel, number: 1 }])
  })
}

test "only the sender adds a file, and nobody swaps or removes one" {
  user_id = each(sender, receiver, "party:rival", "ops", "")
  expect is_allowed(two_waiting(), user_id, state => put_file(edit state, 3, "3"))
    == (user_id == sender)
  expect not is_allowed(two_waiting(), user_id, state => put_file(edit state, 1, "other bytes"))
  expect not is_allowed(two_waiting(), user_id, state => put_file(edit state, 2, "2", [payout(1)]))
  expect not is_allowed(two_waiting(), user_id, state => state.files.remove(payout(1)))
}

test "the sender can't settle a file that was picked up" {
  var out = two_waiting()
  set_status(edit out, 1, :collected)
  status: Status = each(:withdrawn, :recalled, :accepted, :rejected)
  expect not is_allowed(out, sender, state => set_status(edit state, 1, status))

  var replaced = two_waiting().stored_file(payout(1))
  replaced.correct(fake_file("other bytes"), Moment.epoch())
  expect not is_allowed(out, sender, state => state.files.put(payout(1), replaced))
}

test "a file goes out only in its turn" {
  expect is_allowed(two_waiting(), receiver, state => set_status(edit state, 1, :collected))
  expect not is_allowed(two_waiting(), receiver, state => set_status(edit state, 2, :collected))
}

test "an event has the time of its change" {
  at = Moment.epoch() + each(-1s, 0s, 1s)
  is_on_time = at == Moment.epoch()
  expect is_on_time == is_allowed(two_waiting(), sender, state => {
    record(edit state, 1, Event { status: :withdrawn, at })
  })

  expect is_on_time == is_allowed(two_waiting(), sender, state => {
    state.files.put(payout(3), File(fake_file("3"), [], at))
  })
}

test "an answer adds one event to the history, and leaves the rest as it was" {
  at = Moment.epoch()
  collected = Event { status: :collected, at }
  requested = Event { status: :recall_requested, at, reason: "wrong day" }
  accepted = Event { status: :accepted, at }
  var disputed = two_waiting()
  for event in [collected, requested] { record(edit disputed, 1, event) }

  in_between: List<Event> = each(
    [requested],
    [],
    [Event { ..requested, reason: "never mind" }],
    [requested, Event { status: :recall_refused, at }],
  )

  expect (in_between == [requested]) == is_allowed(disputed, receiver, state => {
    put_file(edit state, 1, "1")
    for event in [collected] + in_between + [accepted] { record(edit state, 1, event) }
  })
}

// File 1 is waiting in "payouts", with its cut-off this long after the time of the change.
fn cut_off_after(delay: Duration) -> State {
  var state = two_waiting()
  state.files.put(payout(1), File(fake_file("1"), [], Moment.epoch() - 1h, Moment.epoch() + delay))
  state
}

test "from its cut-off on, a waiting revision can only expire, as of that time" {
  delay = each(-1ms, 0s, 1ms)
  before = cut_off_after(delay)
  expect (delay > 0s)
    == is_allowed(before, receiver, state => set_status(edit state, 1, :collected))
  expect (delay > 0s) == is_allowed(before, sender, state => set_status(edit state, 1, :withdrawn))
  expect (delay == 0s) == is_allowed(before, "", state => set_status(edit state, 1, :expired))
  expect (delay <= 0s) == is_allowed(before, "", state => {
    record(edit state, 1, Event { status: :expired, at: Moment.epoch() + delay })
  })
}

test "a pickup may save the expiry in front of it, but can't pass or answer that file" {
  saves_expiry = each(true, false)
  expect saves_expiry == is_allowed(cut_off_after(0s), receiver, state => {
    if saves_expiry { set_status(edit state, 1, :expired) }
    set_status(edit state, 2, :collected)
  })

  var out = two_waiting()
  set_status(edit out, 1, :collected)
  expect not is_allowed(out, receiver, state => {
    set_status(edit state, 1, :accepted)
    set_status(edit state, 2, :collected)
  })
}

test "what was picked up never expires, and what has expired is never picked up" {
  (first, second): (Status, Status) = each((:collected, :expired), (:expired, :collected))
  var before = cut_off_after(0s)
  set_status(edit before, 1, first)
  expect not is_allowed(
    before,
    each(sender, receiver, ""),
    state => set_status(edit state, 1, second),
  )
}

test "a cut-off starts in the future, and never moves" {
  expect not is_allowed(two_waiting(), sender, state => {
    state.files.put(payout(3), File(fake_file("3"), [], Moment.epoch(), Moment.epoch()))
  })

  delay = each(1s, 2s)
  expect (delay == 1s) == is_allowed(cut_off_after(1s), receiver, state => {
    state.files.put(payout(1), cut_off_after(delay).stored_file(payout(1)))
    set_status(edit state, 1, :collected)
  })
}

test "only the sender reoffers" {
  var before = two_waiting()
  set_status(edit before, 1, :withdrawn)
  user_id = each(sender, receiver, "ops", "")
  expect (user_id == sender) == is_allowed(before, user_id, state => {
    _ = mailbox.reoffer(edit state, payout(1), 1, "again", Moment.epoch())
  })
}

test "nothing is picked up in its cut-off's millisecond, since a change's time is no finer" {
  expect not is_allowed(
    cut_off_after(500us),
    receiver,
    state => set_status(edit state, 1, :collected),
  )
}
