import server/scenarios
import ./scenes {
  accept, collect, correct, has_nothing_due, open_channel, operator, recall, register, reject, send,
  send_after, set_up, set_up_two_banks, try_send_after, upload, with_server,
}

test "a file and those behind it wait until its prerequisite is accepted" with scenarios {
  with_server(() => {
    (paylo, bank) = set_up()
    send_after(paylo, "payouts", 1, "statements:1")
    send(paylo, "payouts", 2)
    expect has_nothing_due(bank, "payouts")

    send(bank, "statements", 1)
    expect collect(paylo, "statements") == (1, 1)
    expect has_nothing_due(bank, "payouts")
    expect reject(paylo, "statements", 1).status() == 200
    expect has_nothing_due(bank, "payouts")

    expect correct(bank, "statements", 1, 2).status() == 201
    expect collect(paylo, "statements") == (1, 2)
    expect accept(paylo, "statements", 1, 2).status() == 200
    expect collect(bank, "payouts") == (1, 1)
  })
}

test "an accepted prerequisite doesn't count while its reversal is unsettled" with scenarios {
  with_server(() => {
    (paylo, bank) = set_up()
    send(bank, "statements", 1)
    expect collect(paylo, "statements") == (1, 1) and accept(paylo, "statements", 1).status() == 200
    expect correct(bank, "statements", 1, 2).status() == 201

    // A correction waits for what its original did.
    send_after(paylo, "payouts", 1, "statements:1")
    expect correct(paylo, "payouts", 1, 2).status() == 201
    expect has_nothing_due(bank, "payouts")

    expect recall(bank, "statements", 1, 2).status() == 200
    expect collect(bank, "payouts") == (1, 2)
  })
}

test "a resend names the same prerequisites, in any order" with scenarios {
  with_server(() => {
    (paylo, bank) = set_up()
    send_after(paylo, "payouts", 1, "statements:2&after=statements:1")
    expect try_send_after(paylo, "payouts", 1, "statements%3A1&after=statements:2").status() == 200
    expect try_send_after(paylo, "payouts", 1, "statements:1").text_at("error")
      == "different_prerequisites"
    expect paylo.get("/channels/payouts/files/1").json_at("after")
      == `["statements:1","statements:2"]`
    expect not bank.get("/channels/payouts/files/1").contains("statements")
  })
}

test "a prerequisite that can't be read is refused, and never dropped" with scenarios {
  with_server(() => {
    (paylo, _) = set_up()
    too_many = "after=statements:1&".repeat(33)
    for query in [
      "afer=statements:1",
      "after=",
      "after",
      "after=statements",
      "after=statements:0",
      "after=%ff:1",
      "after=%zz",
      "after=statements:1;after=statements:2",
      "after=statements:99999999999999999999",
      too_many,
    ] {
      expect upload(paylo, "payouts/files/1?{query}", "a").status() == 400
    }

    send(paylo, "payouts", 1)
    expect upload(paylo, "payouts/files/1/revisions/2?after=statements:1", "b").status() == 400
  })
}

test "someone else's channel can't be waited for, or told from one that doesn't exist"
    with scenarios {
  with_server(() => {
    (paylo, _) = set_up()
    _ = register("rival")
    expect open_channel("interbank", "bank", "rival").status() == 201
    refused = try_send_after(paylo, "payouts", 1, "interbank:1")
    expect refused.text_at("error") == "unknown_channel"
    expect try_send_after(paylo, "payouts", 1, "nowhere:1").body == refused.body
  })
}

test "prerequisites go by channel and number, and only the first unmet one is explained"
    with scenarios {
  with_server(() => {
    (paylo, gtb, _) = set_up_two_banks()
    each_once = "statement:1&after=fund:10&after=fund:9"
    send_after(paylo, "pay", 1, "{each_once}&after=fund:9")
    expect paylo.get("/channels/pay/files/1").json_at("after")
      == `["fund:9","fund:10","statement:1"]`
    resent = try_send_after(paylo, "pay", 1, each_once)
    expect resent.status() == 200 and resent.text_at("outcome") == "unchanged"

    send(gtb, "statement", 1)
    expect recall(gtb, "statement", 1).status() == 200
    shown = operator().get("/channels/pay")
    expect shown.int_at("why.size") == 1 and shown.text_at("why.0.cause") == "prerequisite_missing"
    expect shown.text_at("why.0.needs") == "fund:9"
  })
}
