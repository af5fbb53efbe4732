import tasks
import server/scenarios { anonymous, count_writes_containing, kill, start, wait }
import ./scenes {
  has_nothing_due, key_path, operator, register, set_up, set_up_two_banks, upload, with_server,
}

test "an operator registers a party once, and it survives a crash" with scenarios {
  with_server(() => {
    expect anonymous().post("/parties", `{"name":"paylo"}`).status() == 401
    expect operator().post("/parties", `{"name":"Pay Lo"}`).status() == 400
    expect operator().post("/parties", `{"name":"paylo"}`).status() == 201

    kill()
    start([])
    expect operator().post("/parties", `{"name":"paylo"}`).text_at("error") == "taken"
  })
}

test "parties are listed by name, a page at a time" with scenarios {
  with_server(() => {
    _ = set_up_two_banks()
    first = operator().get("/parties?limit=2")
    expect first.int_at("parties.size") == 2
    expect first.text_at("parties.0.name") == "gtb" and first.text_at("parties.1.name") == "paylo"

    last = operator().get("/parties?limit=2&from={first.text_at("next")}")
    expect last.int_at("parties.size") == 1 and last.text_at("parties.0.name") == "zenith"
    expect not last.contains(`"next"`)
  })
}

test "a key signs its party in until it's revoked, and never as an operator" with scenarios {
  with_server(() => {
    namesake = register("ops")
    expect namesake.get("/parties").status() == 403
    expect namesake.post("/parties/ops/keys", "").status() == 403

    id = operator().get("/parties").text_at("parties.0.keys.0.id")
    expect operator().delete("/parties/ops/keys/{id}").status() == 204
    expect operator().delete("/parties/ops/keys/{id}").status() == 404
    expect namesake.get("/parties").status() == 401
  })
}

test "a key is only for a registered party, and its token isn't stored" with scenarios {
  with_server(() => {
    expect operator().post("/parties/paylo/keys", "").status() == 404
    _ = register("paylo")
    issued = operator().post("/parties/paylo/keys", "")
    expect count_writes_containing(issued.text_at("id")) > 0
    expect count_writes_containing(issued.text_at("token")) == 0
  })
}

test "an upload is refused if its key is revoked while the bytes arrive" with scenarios {
  with_server(() => {
    (paylo, bank) = set_up()
    (deposit, revocation) = tasks.all(
      () => upload(paylo.with_slow_body(10s), "payouts/files/1", "sent with a stolen key"),
      () => {
        wait(5s)
        operator().delete(key_path("paylo"))
      },
    )

    expect revocation.status() == 204 and deposit.text_at("error") == "key_revoked"
    expect has_nothing_due(bank, "payouts")
  })
}
