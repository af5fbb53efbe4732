import server/scenarios { kill, start }
import ./scenes { accept, collect, has_nothing_due, reject, send, set_up, with_server }

test "files go out one at a time and in order, however they came in" with scenarios {
  with_server(() => {
    (paylo, bank) = set_up()
    for number in [3, 2] { send(paylo, "payouts", number) }
    expect has_nothing_due(bank, "payouts")

    send(paylo, "payouts", 1)
    expect collect(bank, "payouts") == (1, 1)
    expect accept(bank, "payouts", 1).text_at("status") == "accepted"
    expect collect(bank, "payouts") == (2, 1)
    expect reject(bank, "payouts", 2).text_at("history.2.reason") == "bad totals"
    expect collect(bank, "payouts") == (3, 1)
    expect accept(bank, "payouts", 3).status() == 200
    expect has_nothing_due(bank, "payouts")
  })
}

test "a file that's out is handed out again, marked as a repeat, until it's answered"
    with scenarios {
  with_server(() => {
    (paylo, bank) = set_up()
    for number in [1, 2] { send(paylo, "payouts", number) }
    expect collect(bank, "payouts") == (1, 1)

    kill()
    start([])
    again = bank.post("/channels/payouts/pickup", "")
    expect again.int_at("file.number") == 1 and again.json_at("is_repeat") == "true"
  })
}

test "an answer needs a pickup, may be repeated, and can't be changed" with scenarios {
  with_server(() => {
    (paylo, bank) = set_up()
    send(paylo, "payouts", 1)
    expect accept(bank, "payouts", 1).status() == 404
    expect paylo.post("/channels/payouts/pickup", "").status() == 403

    expect collect(bank, "payouts") == (1, 1)
    expect accept(paylo, "payouts", 1).status() == 403
    expect accept(bank, "payouts", 1, revision: 2).status() == 404
    first = accept(bank, "payouts", 1)
    expect accept(bank, "payouts", 1).body == first.body
    expect reject(bank, "payouts", 1).text_at("error") == "accepted"
  })
}

test "a reused idempotency key doesn't hand out a settled file again" with scenarios {
  with_server(() => {
    (paylo, bank) = set_up()
    send(paylo, "payouts", 1)
    retrying = bank.with_header("idempotency-key", "k")
    expect collect(retrying, "payouts") == (1, 1) and accept(bank, "payouts", 1).status() == 200
    expect has_nothing_due(retrying, "payouts")
  })
}
