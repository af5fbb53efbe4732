import server/scenarios { day, kill, start, wait }
import ./scenes {
  accept, collect, correct, correct_by, fetch, has_nothing_due, open_channel, operator, recall,
  send, send_after, send_by, set_up, time_in, upload, with_server,
}

test "a file expires while the server is down, and the next goes ahead" with scenarios {
  with_server(() => {
    (paylo, bank) = set_up()
    cutoff = time_in(1m)
    expect send_by(paylo, "payouts", 1, cutoff).status() == 201
    send(paylo, "payouts", 2)
    kill()
    wait(2m)
    start([])

    shown = paylo.get("/channels/payouts/files/1")
    expect shown.text_at("progress") == "void" and shown.int_at("revisions.0.history.size") == 2
    expect shown.json_at("revisions.0.history.1")
      == `{"status":"expired","at":"` + "{cutoff}" + `"}`
    expect bank.get("/channels/payouts/files/1").body
      == `{"number":1,"progress":"void","revisions":[]}`
    expect fetch(bank, "payouts", 1).status() == 404 and accept(bank, "payouts", 1).status() == 404
    expect collect(bank, "payouts") == (2, 1)

    for resent in [
      send_by(paylo, "payouts", 1, cutoff),
      upload(paylo, "payouts/files/1", "payouts 1"),
    ] {
      expect resent.text_at("outcome") == "unchanged" and resent.text_at("file.status") == "expired"
    }

    expect send_by(paylo, "payouts", 1, cutoff + day).text_at("error") == "different_cutoff"
    expect recall(paylo, "payouts", 1).text_at("error") == "expired"
  })
}

test "a file that was picked up in time carries on" with scenarios {
  with_server(() => {
    (paylo, bank) = set_up()
    cutoff = time_in(1m)
    expect send_by(paylo, "payouts", 1, cutoff).status() == 201
    expect collect(bank, "payouts") == (1, 1)
    wait(2m)

    again = bank.post("/channels/payouts/pickup", "")
    expect again.json_at("is_repeat") == "true" and again.text_at("file.cutoff") == "{cutoff}"
    expect fetch(bank, "payouts", 1).body == "payouts 1"
    expect recall(paylo, "payouts", 1).status() == 202
      and accept(bank, "payouts", 1).status() == 200
  })
}

test "an expired prerequisite is void until it's corrected" with scenarios {
  with_server(() => {
    (paylo, _) = set_up()
    expect open_channel("fees", "paylo", "bank").status() == 201
    expect send_by(paylo, "payouts", 1, time_in(1m)).status() == 201
    expect send_after(paylo, "fees", 1, "payouts:1").status() == 201
    expect correct(paylo, "payouts", 1, 2).text_at("outcome") == "replaced"
    wait(2m)

    shown = paylo.get("/channels/payouts/files/1")
    expect shown.text_at("revisions.0.status") == "replaced"
    expect shown.text_at("revisions.1.status") == "expired"
    fees = operator().get("/channels/fees")
    expect fees.text_at("state") == "blocked" and fees.text_at("why.0.cause") == "prerequisite_void"
    expect fees.text_at("why.0.waiting_on") == "paylo"

    corrected = correct(paylo, "payouts", 1, 3)
    expect corrected.text_at("outcome") == "resubmission" and not corrected.contains("cutoff")
  })
}

test "an expired reversal leaves its original accepted" with scenarios {
  with_server(() => {
    (paylo, bank) = set_up()
    send(paylo, "payouts", 1)
    expect collect(bank, "payouts") == (1, 1) and accept(bank, "payouts", 1).status() == 200
    cutoff = time_in(1m)
    expect correct_by(paylo, "payouts", 1, 2, cutoff).text_at("outcome") == "reversal"
    expect send_after(bank, "statements", 1, "payouts:1").status() == 201
    expect has_nothing_due(paylo, "statements")
    wait(2m)

    expect paylo.get("/channels/payouts/files/1").text_at("progress") == "accepted"
    expect collect(paylo, "statements") == (1, 1)
  })
}
