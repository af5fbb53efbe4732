import tasks
import server/scenarios { move_clock, power_loss, start, wait }
import ./scenes {
  accept, collect, correct, correct_by, fetch, has_nothing_due, open_channel, operator, post_action,
  recall, register, reject, reoffer, revision_path, send, send_after, send_by, set_up,
  set_up_two_banks, time_in, upload, with_server,
}

with scenarios

test "a rejected file goes again unaltered, once, and frees what waits for it" {
  with_server(() => {
    (paylo, bank) = set_up()
    gtb = register("gtb")
    expect open_channel("funding", "paylo", "gtb").status() == 201
    send(paylo, "funding", 1)
    send_after(paylo, "payouts", 1, "funding:1")
    expect collect(gtb, "funding") == (1, 1)
    sha256 = reject(gtb, "funding", 1).text_at("sha256")

    for client in [gtb, operator()] { expect reoffer(client, "funding", 1).status() == 403 }
    expect reoffer(bank, "funding", 1).status() == 404
    again = reoffer(paylo, "funding", 1)
    expect again.status() == 201 and again.text_at("outcome") == "resubmission"
    expect again.int_at("file.revision") == 2 and again.text_at("file.sha256") == sha256
    expect again.text_at("file.history.0.reason") == "funded now"

    power_loss()
    start([])
    expect has_nothing_due(bank, "payouts")
    expect collect(gtb, "funding") == (1, 2) and fetch(gtb, "funding", 1, 2).body == "funding 1"
    expect accept(gtb, "funding", 1, 2).status() == 200 and collect(bank, "payouts") == (1, 1)

    repeat = reoffer(paylo, "funding", 1)
    expect repeat.status() == 200 and repeat.text_at("outcome") == "unchanged"
    expect repeat.int_at("file.revision") == 2 and repeat.text_at("file.status") == "accepted"
    expect reoffer(paylo, "funding", 1, 2).text_at("error") == "accepted"

    resent = upload(paylo, "funding/files/1", "funding 1")
    expect resent.text_at("outcome") == "unchanged" and resent.int_at("file.revision") == 1
    expect upload(paylo, "funding/files/1/revisions/2", "funding 1").body == repeat.body
    expect upload(paylo, "funding/files/1/revisions/3", "funding 1").text_at("error")
      == "same_bytes"
    expect has_nothing_due(gtb, "funding")
  })
}

test "a reoffer is refused for its revision's status, or else because there's a later one" {
  with_server(() => {
    (paylo, bank) = set_up()
    expect reoffer(paylo, "payouts", 1).status() == 404
    for number in [1, 2] { send_by(paylo, "payouts", number, time_in(1m)) }

    expect reoffer(paylo, "payouts", 1).text_at("error") == "waiting"
    expect reoffer(paylo, "payouts", 1, Int.max_value()).status() == 404
    expect collect(bank, "payouts") == (1, 1) and correct(paylo, "payouts", 2, 2).status() == 201
    wait(2m)

    expect reoffer(paylo, "payouts", 1).text_at("error") == "collected"
    expect recall(paylo, "payouts", 1).status() == 202
    expect reoffer(paylo, "payouts", 1).text_at("error") == "recall_requested"
    expect post_action(bank, :agree_recall, "payouts", 1).status() == 200
    expect paylo.post("{revision_path("payouts", 1)}/reoffer", `{}`).status() == 400
    expect reoffer(paylo, "payouts", 1).status() == 201

    expect correct(paylo, "payouts", 2, 3).status() == 201
    expect reoffer(paylo, "payouts", 2, 1).text_at("error") == "replaced"
    expect reoffer(paylo, "payouts", 2, 2).text_at("error") == "wrong_revision"
  })
}

test "an expired reversal goes again as a reversal, with a cut-off of its own" {
  with_server(() => {
    (paylo, bank) = set_up()
    send(paylo, "payouts", 1)
    expect collect(bank, "payouts") == (1, 1) and accept(bank, "payouts", 1).status() == 200
    missed = time_in(1h)
    expect correct_by(paylo, "payouts", 1, 2, missed).status() == 201
    move_clock(2h)

    expect reoffer(paylo, "payouts", 1, 2, "?cutoff={missed}").text_at("error") == "cutoff_passed"
    for query in ["?cutoff=tomorrow", "?cutoff=2099-01-01T15:00:00", "?after=payouts:2"] {
      expect reoffer(paylo, "payouts", 1, 2, query).status() == 400
    }

    again = reoffer(paylo, "payouts", 1, 2, "?cutoff=2099-01-01T15:00:00%2B01:00")
    expect again.status() == 201 and again.text_at("outcome") == "reversal"
    expect again.int_at("file.revision") == 3 and again.int_at("file.reverses") == 1
    expect again.text_at("file.cutoff") == "2099-01-01T14:00:00.000Z"

    for query in ["", "?cutoff=2099-01-01T14:00:00Z"] {
      expect reoffer(paylo, "payouts", 1, 2, query).text_at("outcome") == "unchanged"
    }

    expect reoffer(paylo, "payouts", 1, 2, "?cutoff={missed}").text_at("error")
      == "different_cutoff"
  })
}

test "a reoffer inherits no cut-off, and a late repeat doesn't send the bytes a third time" {
  with_server(() => {
    (paylo, bank) = set_up()
    send_by(paylo, "payouts", 1, time_in(1h))
    expect recall(paylo, "payouts", 1).status() == 200
    again = reoffer(paylo, "payouts", 1)
    expect again.status() == 201 and not again.contains("cutoff")

    expect collect(bank, "payouts") == (1, 2) and reject(bank, "payouts", 1, 2).status() == 200
    expect reoffer(paylo, "payouts", 1).text_at("file.status") == "rejected"
    expect has_nothing_due(bank, "payouts")
  })
}

test "a repeat keeps a reoffer's first reason, which the receiver sees from its pickup" {
  with_server(() => {
    (paylo, gtb, _) = set_up_two_banks()
    send(paylo, "pay", 1)
    expect recall(paylo, "pay", 1).status() == 200
    first = reoffer(paylo, "pay", 1, reason: "funded")
    expect first.status() == 201 and first.text_at("outcome") == "resubmission"
    repeat = reoffer(paylo, "pay", 1, reason: "second try")
    expect repeat.status() == 200 and repeat.text_at("outcome") == "unchanged"
    expect repeat.text_at("file.history.0.reason") == "funded"

    expect gtb.get("/channels/pay/files/1").int_at("revisions.size") == 0
    expect collect(gtb, "pay") == (1, 2)
    shown = gtb.get("/channels/pay/files/1")
    expect shown.int_at("revisions.size") == 1 and shown.int_at("revisions.0.revision") == 2
    expect shown.text_at("revisions.0.history.0.reason") == "funded"
  })
}

test "a reoffer can't close a circle" {
  with_server(() => {
    (paylo, bank) = set_up()
    send_after(paylo, "payouts", 1, "statements:1")
    expect recall(paylo, "payouts", 1).status() == 200
    send_after(bank, "statements", 1, "payouts:2")
    expect reoffer(paylo, "payouts", 1).text_at("error") == "circular_wait"
    expect paylo.get("/channels/payouts/files/1").int_at("revisions.size") == 1
  })
}

test "reoffers count toward a file's 100 revisions" {
  with_server(() => {
    (paylo, _) = set_up()
    send(paylo, "payouts", 1)
    for revision in 1..=100 {
      expect recall(paylo, "payouts", 1, revision).status() == 200
      if revision < 100 {
        expect reoffer(paylo, "payouts", 1, revision).status() == 201
      }
    }

    expect reoffer(paylo, "payouts", 1, 100).text_at("error") == "too_many_revisions"
    expect reoffer(paylo, "payouts", 1, 99).status() == 200
  })
}

test "two reoffers and a correction that race add one revision between them" {
  with_server(() => {
    (paylo, _) = set_up()
    send_by(paylo, "payouts", 1, time_in(1h))
    move_clock(2h)
    statuses = simulate(
      only: [],
      () => tasks.all(
        () => reoffer(paylo, "payouts", 1).status(),
        () => reoffer(paylo, "payouts", 1).status(),
        () => correct(paylo, "payouts", 1, 2).status(),
      ),
    )

    expect statuses is (201, 200, 409) | (200, 201, 409) | (409, 409, 201)
    expect paylo.get("/channels/payouts/files/1").int_at("revisions.size") == 2
  })
}
