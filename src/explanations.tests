import server/attachments { fake_file }
import server/scenarios { TestClient, move_clock, wait }
import ./scenes {
  accept, collect, correct, correct_up_to, open_channel, operator, recall, register, reject,
  reoffer, send, send_after, set_up, set_up_two_banks, time_in, upload, with_server,
}
import ./state { Channel }
import ./stored_files { File }

// Returns the channel's state, and its first explanation's message.
fn standing(channel: Str) -> (Text, Text) {
  reply = operator().get("/channels/{channel}")
  (reply.text_at("state"), reply.text_at("why.0.message"))
}

fn ended_at() -> Text {
  operator().get("/channels/payouts").text_at("why.0.ended.at")
}

test "a channel is explained at each step of a file's way" with scenarios {
  with_server(() => {
    (paylo, bank) = set_up()
    send(paylo, "payouts", 2)
    expect standing("payouts")
      == ("blocked", "payouts:2 comes after payouts:1, which paylo hasn't deposited.")
    expect operator().get("/channels?state=blocked").int_at("channels.size") == 1

    send(paylo, "payouts", 1)
    expect standing("payouts") == ("ready", "payouts:1 is ready for bank to pick up.")
    expect operator().get("/channels?state=blocked").int_at("channels.size") == 0

    wait(1m)
    picked_up_at = bank.post("/channels/payouts/pickup", "").text_at("file.history.1.at")
    wait(1m)
    expect standing("payouts")
      == ("blocked", "payouts:1 was picked up, and bank hasn't accepted or rejected it.")
    expect bank.get("/channels/payouts").text_at("why.0.since") == picked_up_at

    expect recall(paylo, "payouts", 1).status() == 202
    expect standing("payouts").1
      == "payouts:1 was picked up, and bank hasn't answered the request to recall it."

    expect accept(bank, "payouts", 1).status() == 200
      and recall(paylo, "payouts", 2).status() == 200
    idle = operator().get("/channels/payouts")
    expect idle.text_at("state") == "idle" and idle.int_at("why.size") == 0
  })
}

test "a prerequisite that's missing or void says who can mend it" with scenarios {
  with_server(() => {
    (paylo, bank) = set_up()
    send_after(paylo, "payouts", 1, "statements:1")
    expect standing("payouts").1 == "payouts:1 waits for statements:1, which bank hasn't deposited."

    send(bank, "statements", 1)
    expect collect(paylo, "statements") == (1, 1) and reject(paylo, "statements", 1).status() == 200
    expect standing("payouts").1
      == "payouts:1 waits for statements:1, whose revision 1 was rejected at {ended_at()}, "
        + "so bank has to correct or reoffer that, or paylo has to recall payouts:1."
  })
}

test "nobody is asked to correct a prerequisite that has no revision left" with scenarios {
  with_server(() => {
    (paylo, bank) = set_up()
    send_after(paylo, "payouts", 1, "statements:1")
    send(bank, "statements", 1)
    correct_up_to(bank, "statements", 1, 99)
    expect recall(bank, "statements", 1, 99).status() == 200
    expect operator().get("/channels/payouts").text_at("why.0.waiting_on") == "bank"

    expect correct(bank, "statements", 1, 100).status() == 201
    expect recall(bank, "statements", 1, 100).status() == 200
    expect operator().get("/channels/payouts").text_at("why.0.waiting_on") == "paylo"
    expect standing("payouts").1
      == "payouts:1 waits for statements:1, whose revision 100 was withdrawn at {ended_at()}, "
        + "and can't be corrected again, so paylo has to recall payouts:1."

    // It's the receiver of statements:1, and picked up none of its revisions.
    expect paylo.get("/channels/payouts").text_at("why.0.message")
      == "payouts:1 waits for statements:1, which came to nothing, "
        + "and can't be corrected again, so paylo has to recall payouts:1."
  })
}

test "operators follow a wait across channels, and parties see only their own part" with scenarios {
  with_server(() => {
    (paylo, bank) = set_up()
    rival = register("rival")
    expect open_channel("interbank", "rival", "bank").status() == 201
    expect open_channel("fees", "paylo", "rival").status() == 201
    send_after(paylo, "fees", 1, "statements:1")
    send_after(bank, "statements", 1, "interbank:1")
    send(rival, "interbank", 1)

    whole = operator().get("/channels/fees")
    expect whole.int_at("why.size") == 3 and whole.text_at("why.1.needs") == "interbank:1"
    expect whole.text_at("why.2.cause") == "awaiting_pickup"
    expect whole.text_at("why.2.waiting_on") == "bank"

    for path in ["/channels/fees", "/channels"] {
      expect paylo.get(path).contains("statements:1") and not paylo.get(path).contains("interbank")
      expect rival.get(path).contains("blocked") and not rival.get(path).contains("statements")
    }
  })
}

test "a receiver isn't told since when a file has been waiting" with scenarios {
  with_server(() => {
    (paylo, bank) = set_up()
    send(paylo, "payouts", each(1, 2))
    shown = bank.get("/channels/payouts")
    expect shown.int_at("why.size") == 1 and not shown.contains("since")
    for client in [paylo, operator()] { expect client.get("/channels/payouts").contains("since") }
  })
}

// statements:1 waits for payouts:1, which is void and has this prerequisite. fund:1 has the query.
fn with_void_behind(query: Str, prerequisite: Str = "fund:1") -> (TestClient, TestClient) {
  (paylo, bank) = set_up()
  expect open_channel("fund", "paylo", "bank").status() == 201
  send_after(paylo, "payouts", 1, prerequisite)
  expect recall(paylo, "payouts", 1).status() == 200
  send(paylo, "payouts", 2)
  expect upload(paylo, "fund/files/1?{query}", "").status() == 201
  send_after(bank, "statements", 1, "payouts:1")
  (paylo, bank)
}

// Returns the cause and the file of each step that staff get for "statements", and who has to act.
fn statement_steps() -> (List<Text>, Text) {
  shown = operator().get("/channels/statements")
  expect operator().get("/channels").json_at("channels.2") == shown.body
  expect shown.text_at("why.0.needs") == "payouts:1"
  expect shown.text_at("why.0.ended.reason") == "wrong day" and shown.body.count("waiting_on") == 1
  steps = List.filled_by(shown.int_at("why.size"), at => {
    "{shown.text_at("why.{at}.cause")} {shown.text_at("why.{at}.file")}"
  })

  (steps, shown.text_at("why.{steps.size - 1}.waiting_on"))
}

// Returns what the first of those steps says after how payouts:1 ended.
fn advice() -> Text {
  shown = operator().get("/channels/statements")
  shown.text_at("why.0.message").cut_text("{shown.text_at("why.0.ended.at")}, ").1
    else panic("it doesn't say when")
}

const void_step = "prerequisite_void statements:1"

test "staff are told of the higher number that has to go before a void prerequisite can"
    with scenarios {
  with_server(() => {
    (paylo, bank) = with_void_behind("after=payouts:2")
    expect reoffer(paylo, "payouts", 1).text_at("error") == "circular_wait"
    expect statement_steps() == ([void_step, "awaiting_pickup payouts:2"], "bank")
    expect advice() == "and can't go again yet: payouts:2 has to be accepted first."

    own = bank.get("/channels/statements")
    expect own.int_at("why.size") == 1 and own.text_at("why.0.waiting_on") == "paylo"
    expect not own.contains("payouts:2") and not own.contains("fund")

    expect collect(bank, "payouts") == (2, 1)
    expect statement_steps() == ([void_step, "awaiting_answer payouts:2"], "bank")

    expect reject(bank, "payouts", 2).status() == 200
    expect statement_steps() == ([void_step], "paylo")
    expect advice()
      == "and can't go again yet: payouts:2 has to be accepted first, "
        + "so paylo has to correct or reoffer payouts:2, or bank has to recall statements:1."

    expect reoffer(paylo, "payouts", 2).status() == 201
    expect collect(bank, "payouts") == (2, 2) and accept(bank, "payouts", 2, 2).status() == 200
    expect statement_steps() == ([void_step], "paylo")
    expect advice()
      == "so paylo has to correct or reoffer that, or bank has to recall statements:1."
    expect reoffer(paylo, "payouts", 1).status() == 201
  })
}

test "the highest of those numbers is named, even if it's missing" with scenarios {
  with_server(() => {
    (paylo, _) = with_void_behind("after=payouts:2&after=payouts:3")
    expect statement_steps() == ([void_step], "paylo")
    expect advice()
      == "and can't go again yet: payouts:3 has to be accepted first, "
        + "so paylo has to deposit payouts:3, or bank has to recall statements:1."

    send(paylo, "payouts", 3)
    expect statement_steps() == ([void_step, "awaiting_pickup payouts:2"], "bank")
    expect advice() == "and can't go again yet: payouts:3 has to be accepted first."
  })
}

test "if that number is void with no revisions left, the waiting file has to be recalled"
    with scenarios {
  with_server(() => {
    (paylo, _) = with_void_behind("after=payouts:2")
    correct_up_to(paylo, "payouts", 2, 100)
    expect recall(paylo, "payouts", 2, 100).status() == 200
    expect statement_steps() == ([void_step], "bank")
    expect advice()
      == "and can't go again yet: payouts:2 has to be accepted first, "
        + "but has no revisions left, so bank has to recall statements:1."
  })
}

// The job takes a while to notice that the clock has moved, so the read comes before it.
test "an expiry on the way to that number frees the void prerequisite at once" with scenarios {
  with_server(() => {
    _ = with_void_behind("after=payouts:2&cutoff={time_in(1h)}", prerequisite: "fund:2")
    expect statement_steps().1 == "bank"
    move_clock(2h)
    expect statement_steps() == ([void_step], "paylo")
  })
}

test "no higher number is named for a prerequisite that has no revisions left" with scenarios {
  with_server(() => {
    (paylo, gtb, _) = set_up_two_banks()
    send_after(paylo, "pay", 1, "fund:1")
    correct_up_to(paylo, "pay", 1, 100)
    expect recall(paylo, "pay", 1, 100).status() == 200
    send(paylo, "pay", 2)
    send_after(paylo, "fund", 1, "pay:2")
    send_after(gtb, "statement", 1, "pay:1")

    shown = operator().get("/channels/statement")
    expect shown.int_at("why.size") == 1 and shown.text_at("why.0.cause") == "prerequisite_void"
    expect shown.text_at("why.0.waiting_on") == "gtb" and not shown.contains("pay:2")
    message = shown.text_at("why.0.message")
    expect message.ends_with("and can't be corrected again, so gtb has to recall statement:1.")
  })
}

test "only staff follow a higher number on to the gap in front of it" with scenarios {
  with_server(() => {
    (paylo, _, zenith) = set_up_two_banks()
    expect open_channel("fees", "paylo", "zenith").status() == 201
    send_after(paylo, "pay", 1, "fund:1")
    expect recall(paylo, "pay", 1).status() == 200
    send(paylo, "pay", 3)
    send_after(paylo, "fund", 1, "pay:3")
    send_after(paylo, "fees", 1, "pay:1")

    whole = operator().get("/channels/fees")
    expect whole.int_at("why.size") == 2 and whole.text_at("why.0.cause") == "prerequisite_void"
    expect not whole.json_at("why.0").contains("waiting_on")
    expect whole.text_at("why.0.message").contains("pay:3")
    expect whole.text_at("why.1.cause") == "missing_file" and whole.text_at("why.1.file") == "pay:3"
    expect whole.text_at("why.1.needs") == "pay:2" and whole.text_at("why.1.waiting_on") == "paylo"

    own = paylo.get("/channels/fees")
    expect own.int_at("why.size") == 1 and own.text_at("why.0.cause") == "prerequisite_void"
    expect own.text_at("why.0.waiting_on") == "paylo" and not own.contains("pay:3")
    expect zenith.get("/channels/fees").int_at("why.size") == 0
  })
}

test "an older build's circle through a void prerequisite is still explained" {
  var state = State {}
  state.channels.insert("payouts", Channel { sender: "paylo", receiver: "bank", first_gap: 3 })
  (first, second) =
    (FileId { channel: "payouts", number: 1 }, FileId { channel: "payouts", number: 2 })
  state.files.insert(first, File(fake_file("1"), [second], Moment.epoch()))
  mailbox.act(edit state, first, 1, :recall, "too early", Moment.epoch())
  state.files.insert(second, File(fake_file("2"), [first], Moment.epoch()))

  expect explain(state, "payouts", Reader { user_id: "ops", role: access.operator_role }) is [step]
    and step.message.ends_with("paylo has to recall payouts:2.")
}
