import server/scenarios
import ./scenes { open_channel, operator, refusal, register, set_up, set_up_two_banks, with_server }

test "an operator opens a channel between two registered parties" with scenarios {
  with_server(() => {
    (paylo, _) = set_up()
    expect open_channel("payouts", "bank", "paylo").text_at("error") == "taken"
    expect open_channel("fees", "paylo", "nobody").text_at("error") == "unknown_party"
    expect open_channel("fees", "paylo", "paylo").text_at("error") == "same_party"
    body = `{"name":"fees","sender":"paylo","receiver":"bank"}`
    expect paylo.post("/channels", body).status() == 403
    expect paylo.get("/channels/payouts").text_at("receiver") == "bank"
  })
}

test "a party sees only its own channels, a page at a time" with scenarios {
  with_server(() => {
    (paylo, _) = set_up()
    rival = register("rival")
    expect open_channel("fees", "paylo", "rival").status() == 201

    expect operator().get("/channels").int_at("channels.size") == 3
    expect rival.get("/channels").int_at("channels.size") == 1
    expect rival.get("/channels/payouts").status() == 404

    cursor = paylo.get("/channels?limit=2").text_at("next")
    expect paylo.get("/channels?from={cursor}").text_at("channels.0.name") == "statements"
  })
}

test "an operator's idempotency key repeats the first reply" with scenarios {
  with_server(() => {
    _ = set_up_two_banks()
    retrying = operator().with_header("idempotency-key", "k")
    body = `{"name":"fees","sender":"paylo","receiver":"zenith"}`
    (first, second) = (retrying.post("/channels", body), retrying.post("/channels", body))
    expect first.status() == 201 and second.status() == 201 and second.body == first.body
    expect refusal(operator().post("/channels", body)) == (409, "taken")
  })
}
