import tasks
import server/scenarios
import ./scenes {
  accept, collect, correct, correct_up_to, fetch, has_nothing_due, recall, reject, send, set_up,
  upload, with_server,
}

test "a correction before the pickup replaces its original silently" with scenarios {
  with_server(() => {
    (paylo, bank) = set_up()
    send(paylo, "payouts", 1)
    expect correct(paylo, "payouts", 1, 2).text_at("outcome") == "replaced"
    expect recall(paylo, "payouts", 1).text_at("error") == "replaced"

    expect collect(bank, "payouts") == (1, 2)
    seen = bank.get("/channels/payouts/files/1")
    expect seen.int_at("revisions.size") == 1 and seen.text_at("revisions.0.kind") == "original"
    expect fetch(bank, "payouts", 1).status() == 404
    expect fetch(bank, "payouts", 1, 2).body == "payouts 1 revision 2"
  })
}

test "a reversal waits for the file that's out, and goes ahead of the rest" with scenarios {
  with_server(() => {
    (paylo, bank) = set_up()
    for number in 1..=3 { send(paylo, "payouts", number) }
    expect collect(bank, "payouts") == (1, 1) and accept(bank, "payouts", 1).status() == 200
    expect collect(bank, "payouts") == (2, 1)

    // The second of these replaces the first, and still reverses what was accepted.
    for revision in [2, 3] {
      reply = correct(paylo, "payouts", 1, revision)
      expect reply.text_at("outcome") == "reversal" and reply.int_at("file.reverses") == 1
    }

    expect bank.post("/channels/payouts/pickup", "").int_at("file.number") == 2
    expect accept(bank, "payouts", 2).status() == 200
    expect collect(bank, "payouts") == (1, 3) and accept(bank, "payouts", 1, 3).status() == 200
    expect correct(paylo, "payouts", 1, 4).int_at("file.reverses") == 3
  })
}

test "the receiver isn't told to reverse a file that it rejected" with scenarios {
  with_server(() => {
    (paylo, bank) = set_up()
    send(paylo, "payouts", 1)
    expect collect(bank, "payouts") == (1, 1)
    expect correct(paylo, "payouts", 1, 2).text_at("outcome") == "reversal"
    expect reject(bank, "payouts", 1).status() == 200

    offered = bank.post("/channels/payouts/pickup", "")
    expect offered.text_at("file.kind") == "resubmission" and not offered.contains("reverses")
  })
}

test "a rejected reversal leaves its original accepted, and still to be reversed" with scenarios {
  with_server(() => {
    (paylo, bank) = set_up()
    send(paylo, "payouts", 1)
    expect collect(bank, "payouts") == (1, 1) and accept(bank, "payouts", 1).status() == 200
    expect correct(paylo, "payouts", 1, 2).status() == 201
    expect collect(bank, "payouts") == (1, 2) and reject(bank, "payouts", 1, 2).status() == 200

    expect bank.get("/channels/payouts/files/1").text_at("progress") == "accepted"
    expect correct(paylo, "payouts", 1, 3).int_at("file.reverses") == 1
  })
}

test "a withdrawn number that comes back after later ones doesn't pass for an original"
    with scenarios {
  with_server(() => {
    (paylo, bank) = set_up()
    for number in [1, 2] { send(paylo, "payouts", number) }
    expect recall(paylo, "payouts", 1).status() == 200
    expect collect(bank, "payouts") == (2, 1) and accept(bank, "payouts", 2).status() == 200
    expect correct(paylo, "payouts", 1, 2).text_at("outcome") == "resubmission"
    expect bank.post("/channels/payouts/pickup", "").text_at("file.kind") == "resubmission"
  })
}

test "late retries and stale corrections change nothing" with scenarios {
  with_server(() => {
    (paylo, bank) = set_up()
    expect correct(paylo, "payouts", 1, 2).status() == 404
    send(paylo, "payouts", 1)
    for revision in [2, 3] {
      expect correct(paylo, "payouts", 1, revision).status() == 201
    }

    expect collect(bank, "payouts") == (1, 3) and accept(bank, "payouts", 1, 3).status() == 200

    expect upload(paylo, "payouts/files/1", "payouts 1").text_at("file.status") == "replaced"
    expect correct(paylo, "payouts", 1, 2).text_at("outcome") == "unchanged"
    expect upload(paylo, "payouts/files/1/revisions/4", "payouts 1").text_at("error")
      == "same_bytes"
    expect upload(paylo, "payouts/files/1/revisions/3", "new").text_at("error") == "wrong_revision"
    expect correct(paylo, "payouts", 1, 5).text_at("error") == "wrong_revision"
    expect has_nothing_due(bank, "payouts")
  })
}

test "a file has at most 100 revisions" with scenarios {
  with_server(() => {
    (paylo, _) = set_up()
    send(paylo, "payouts", 1)
    correct_up_to(paylo, "payouts", 1, 100)
    expect correct(paylo, "payouts", 1, 101).text_at("error") == "too_many_revisions"
  })
}

test "a correction that races a pickup is silent only if it won" with scenarios {
  with_server(() => {
    (paylo, bank) = set_up()
    send(paylo, "payouts", 1)
    (corrected, (_, revision)) = simulate(only: [], () => {
      tasks.all(() => correct(paylo, "payouts", 1, 2), () => collect(bank, "payouts"))
    })

    expect corrected.text_at("outcome") == if revision == 2 { "replaced" } else { "reversal" }
  })
}
