import server/scenarios { count_files_containing, kill, start }
import ./scenes {
  correct_up_to, operator, refusal, register, send, set_up, set_up_two_banks, upload, with_server,
}

test "the same bytes under the same number change nothing, and others are refused" with scenarios {
  with_server(() => {
    (paylo, _) = set_up()
    first = upload(paylo, "payouts/files/1", "abc")
    expect first.status() == 201 and first.text_at("outcome") == "deposited"
    expect first.text_at("file.sha256").starts_with("ba7816bf8f01cfea")

    kill()
    start([])
    again = upload(paylo, "payouts/files/1", "abc")
    expect again.status() == 200 and again.text_at("outcome") == "unchanged"
    expect again.json_at("file") == first.json_at("file")
    expect upload(paylo, "payouts/files/1", "abd").text_at("error") == "different_bytes"
    expect count_files_containing("abd") == 0
  })
}

test "a reused idempotency key doesn't hide that the bytes differ" with scenarios {
  with_server(() => {
    paylo = set_up().0.with_header("idempotency-key", "k")
    expect upload(paylo, "payouts/files/1", "abc").status() == 201
    expect upload(paylo, "payouts/files/1", "abd").text_at("error") == "different_bytes"
  })
}

test "only a channel's sender deposits, and numbers start at 1" with scenarios {
  with_server(() => {
    (paylo, bank) = set_up()
    expect upload(bank, "payouts/files/1", "a").status() == 403
    expect upload(operator(), "payouts/files/1", "a").status() == 403
    expect upload(register("rival"), "payouts/files/1", "a").status() == 404
    expect upload(paylo, "payouts/files/0", "a").status() == 404
    expect upload(paylo, "payouts/files/1", "").status() == 201
  })
}

test "a new revision with several faults is refused for the first" with scenarios {
  with_server(() => {
    (paylo, gtb, _) = set_up_two_banks()
    past = "cutoff=2020-01-01T00:00:00Z"
    after_nowhere = "pay/files/1?after=nowhere:1&{past}"
    expect refusal(upload(gtb, after_nowhere, "a")) == (403, "not_allowed")
    expect refusal(upload(paylo, after_nowhere, "a")) == (400, "unknown_channel")
    expect refusal(upload(paylo, "pay/files/1?after=pay:2&{past}", "a")) == (409, "cutoff_passed")

    send(paylo, "pay", 1)
    correct_up_to(paylo, "pay", 1, 100)
    expect refusal(upload(paylo, "pay/files/1/revisions/101?{past}", "new"))
      == (409, "too_many_revisions")
  })
}
