import server/scenarios
import ./scenes { accept, collect, fetch, operator, register, send, set_up, upload, with_server }

test "the receiver gets a file's exact bytes, and only after its pickup" with scenarios {
  with_server(() => {
    (paylo, bank) = set_up()
    bytes = List.filled_by(70_000, at => u8.wrap(at * 7))
    expect upload(paylo, "payouts/files/1", bytes).status() == 201
    expect fetch(bank, "payouts", 1).status() == 404
    expect fetch(paylo, "payouts", 1).bytes() == bytes

    expect collect(bank, "payouts") == (1, 1)
    expect fetch(bank, "payouts", 1).bytes() == bytes
    expect fetch(operator(), "payouts", 1).status() == 403
    expect fetch(register("rival"), "payouts", 1).status() == 404
  })
}

test "a list shows the receiver only the revisions that it has picked up" with scenarios {
  with_server(() => {
    (paylo, bank) = set_up()
    for number in [1, 2] { send(paylo, "payouts", number) }
    send(bank, "statements", 1)
    expect collect(bank, "payouts") == (1, 1)
    expect accept(bank, "payouts", 1).status() == 200

    listed = bank.get("/channels/payouts/files")
    expect listed.int_at("files.size") == 2
    expect listed.json_at("files.0") == `{"number":2,"progress":"pending","revisions":[]}`
    expect listed.text_at("files.1.progress") == "accepted"
    for client in [paylo, operator()] {
      expect client.get("/channels/payouts/files/2").text_at("revisions.0.status") == "waiting"
    }
  })
}

test "a list comes in pages, and another channel's cursor can't lead out of it" with scenarios {
  with_server(() => {
    (paylo, bank) = set_up()
    for number in [1, 2, 3] { send(bank, "statements", number) }
    cursor = paylo.get("/channels/statements/files?limit=1").text_at("next")
    expect paylo.get("/channels/statements/files?from={cursor}").int_at("files.0.number") == 2
    expect paylo.get("/channels/payouts/files?from={cursor}").int_at("files.size") == 0
  })
}
