import server/scenarios { wait }
import ./scenes {
  accept, collect, correct, open_channel, operator, recall, register, reject, send, send_after,
  set_up, with_server,
}

// Returns the channel's state, and its first explanation's message.
fn standing(channel: Str) -> (Text, Text) {
  reply = operator().get("/channels/{channel}")
  (reply.text_at("state"), reply.text_at("why.0.message"))
}

fn ended_at() -> Text {
  operator().get("/channels/payouts").text_at("why.0.ended.at")
}

test "a channel is explained at each step of a file's way" with scenarios {
  with_server(() => {
    (paylo, bank) = set_up()
    send(paylo, "payouts", 2)
    expect standing("payouts")
      == ("blocked", "payouts:2 comes after payouts:1, which paylo hasn't deposited.")
    expect operator().get("/channels?state=blocked").int_at("channels.size") == 1

    send(paylo, "payouts", 1)
    expect standing("payouts") == ("ready", "payouts:1 is ready for bank to pick up.")
    expect operator().get("/channels?state=blocked").int_at("channels.size") == 0

    wait(1m)
    picked_up_at = bank.post("/channels/payouts/pickup", "").text_at("file.history.1.at")
    wait(1m)
    expect standing("payouts")
      == ("blocked", "payouts:1 was picked up, and bank hasn't accepted or rejected it.")
    expect bank.get("/channels/payouts").text_at("why.0.since") == picked_up_at

    expect recall(paylo, "payouts", 1).status() == 202
    expect standing("payouts").1
      == "payouts:1 was picked up, and bank hasn't answered the request to recall it."

    expect accept(bank, "payouts", 1).status() == 200
      and recall(paylo, "payouts", 2).status() == 200
    idle = operator().get("/channels/payouts")
    expect idle.text_at("state") == "idle" and idle.int_at("why.size") == 0
  })
}

test "a prerequisite that's missing or void says who can mend it" with scenarios {
  with_server(() => {
    (paylo, bank) = set_up()
    expect send_after(paylo, "payouts", 1, "statements:1").status() == 201
    expect standing("payouts").1 == "payouts:1 waits for statements:1, which bank hasn't deposited."

    send(bank, "statements", 1)
    expect collect(paylo, "statements") == (1, 1) and reject(paylo, "statements", 1).status() == 200
    expect standing("payouts").1
      == "payouts:1 waits for statements:1, whose revision 1 was rejected at {ended_at()}, "
        + "so bank has to correct or reoffer that, or paylo has to recall payouts:1."
  })
}

test "nobody is asked to correct a prerequisite that has no revision left" with scenarios {
  with_server(() => {
    (paylo, bank) = set_up()
    expect send_after(paylo, "payouts", 1, "statements:1").status() == 201
    send(bank, "statements", 1)
    for revision in 2..=99 {
      expect correct(bank, "statements", 1, revision).status() == 201
    }

    expect recall(bank, "statements", 1, 99).status() == 200
    expect operator().get("/channels/payouts").text_at("why.0.waiting_on") == "bank"

    expect correct(bank, "statements", 1, 100).status() == 201
    expect recall(bank, "statements", 1, 100).status() == 200
    expect operator().get("/channels/payouts").text_at("why.0.waiting_on") == "paylo"
    expect standing("payouts").1
      == "payouts:1 waits for statements:1, whose revision 100 was withdrawn at {ended_at()}, "
        + "and can't be corrected again, so paylo has to recall payouts:1."

    // It's the receiver of statements:1, and picked up none of its revisions.
    expect paylo.get("/channels/payouts").text_at("why.0.message")
      == "payouts:1 waits for statements:1, which came to nothing, "
        + "and can't be corrected again, so paylo has to recall payouts:1."
  })
}

test "operators follow a wait across channels, and parties see only their own part" with scenarios {
  with_server(() => {
    (paylo, bank) = set_up()
    rival = register("rival")
    expect open_channel("interbank", "rival", "bank").status() == 201
    expect open_channel("fees", "paylo", "rival").status() == 201
    expect send_after(paylo, "fees", 1, "statements:1").status() == 201
    expect send_after(bank, "statements", 1, "interbank:1").status() == 201
    send(rival, "interbank", 1)

    whole = operator().get("/channels/fees")
    expect whole.int_at("why.size") == 3 and whole.text_at("why.1.needs") == "interbank:1"
    expect whole.text_at("why.2.cause") == "awaiting_pickup"
    expect whole.text_at("why.2.waiting_on") == "bank"

    for path in ["/channels/fees", "/channels"] {
      expect paylo.get(path).contains("statements:1") and not paylo.get(path).contains("interbank")
      expect rival.get(path).contains("blocked") and not rival.get(path).contains("statements")
    }
  })
}

test "a receiver isn't told since when a file has been waiting" with scenarios {
  with_server(() => {
    (paylo, bank) = set_up()
    send(paylo, "payouts", each(1, 2))
    shown = bank.get("/channels/payouts")
    expect shown.int_at("why.size") == 1 and not shown.contains("since")
    for client in [paylo, operator()] { expect client.get("/channels/payouts").contains("since") }
  })
}
