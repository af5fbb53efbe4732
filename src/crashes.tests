// Each of these runs many times, with a crash, a power loss, a full disk or a failed sync at each
// write in turn.
import tasks
import server/scenarios { move_clock, power_loss, start }
import ./scenes {
  accept, collect, correct, fetch, has_nothing_due, key_path, open_channel, operator, recall,
  reject, send, send_after, send_by, set_up, time_in, try_send_after, upload, with_server,
}

test "whatever fails, a confirmed deposit is kept whole, and a retry doesn't add to it"
    with scenarios {
  with_server(() => {
    (paylo, bank) = set_up()
    first = simulate(() => upload(paylo, "payouts/files/1", "the bytes"))
    retry = upload(paylo, "payouts/files/1", "the bytes")
    expect retry.int_at("file.revision") == 1
    if first.end is :status(201) { expect retry.text_at("outcome") == "unchanged" }

    power_loss()
    start([])
    expect collect(bank, "payouts") == (1, 1) and fetch(bank, "payouts", 1).body == "the bytes"
  })
}

test "whatever fails, a file that was served is never withdrawn, or the reverse" with scenarios {
  with_server(() => {
    (paylo, bank) = set_up()
    send(paylo, "payouts", 1)
    (first_recall, was_served) = simulate(
      () => tasks.all(
        () => recall(paylo, "payouts", 1),
        () => {
          pickup = bank.post("/channels/payouts/pickup", "")
          download = fetch(bank, "payouts", 1)
          pickup.end is :status(200) or download.end is :status(200)
        },
      )
    )

    status = recall(paylo, "payouts", 1).text_at("status")
    if was_served or first_recall.end is :status(202) { expect status == "recall_requested" }
    if first_recall.end is :status(200) { expect status == "withdrawn" }
  })
}

test "whatever fails, an accepted file isn't handed out again, and is reversed once"
    with scenarios {
  with_server(() => {
    (paylo, bank) = set_up()
    send(paylo, "payouts", 1)
    expect collect(bank, "payouts") == (1, 1)
    (answer, _) = simulate(() => (accept(bank, "payouts", 1), correct(paylo, "payouts", 1, 2)))
    if answer.end is not :status(200) { expect accept(bank, "payouts", 1).status() == 200 }
    expect correct(paylo, "payouts", 1, 2).int_at("file.reverses") == 1
    expect collect(bank, "payouts") == (1, 2)
  })
}

test "whatever fails, a revoked key stays revoked, and an opened channel stays open"
    with scenarios {
  with_server(() => {
    (paylo, bank) = set_up()
    key = key_path("paylo")
    (revoked, opened) =
      simulate(() => (operator().delete(key), open_channel("fees", "paylo", "bank")))

    power_loss()
    start([])
    if revoked.end is :status(204) { expect paylo.get("/channels").status() == 401 }
    if opened.end is :status(201) { expect bank.get("/channels/fees").status() == 200 }
  })
}

test "after a power loss, files keep their histories and their waits" with scenarios {
  with_server(() => {
    (paylo, bank) = set_up()
    send(bank, "statements", 1)
    expect collect(paylo, "statements") == (1, 1)
    history = reject(paylo, "statements", 1).json_at("history")
    send_after(paylo, "payouts", 1, "statements:2")

    power_loss()
    start([])
    expect bank.get("/channels/statements/files/1").json_at("revisions.0.history") == history
    expect has_nothing_due(bank, "payouts")
    expect try_send_after(bank, "statements", 2, "payouts:1").text_at("error") == "circular_wait"
  })
}

test "whatever fails, a file that was shown as expired is never served" with scenarios {
  with_server(() => {
    (paylo, bank) = set_up()
    send_by(paylo, "payouts", 1, time_in(5h))
    (shown, refused) = simulate(() => {
      move_clock(6h)
      tasks.all(() => paylo.get("/channels/payouts/files/1"), () => recall(paylo, "payouts", 1))
    })

    power_loss()
    move_clock(-6h)
    start([])
    if shown.end is :status(200) or refused.end is :status(409) {
      expect has_nothing_due(bank, "payouts") and fetch(bank, "payouts", 1).status() == 404
    }
  })
}
