// Each scene is played twice, with a different secret, and the bank has to get the same replies
// from every route. NOTES.md lists what it may learn.
import server/scenarios { TestClient, wait }
import server/two_worlds
import ./scenes {
  collect, correct, fetch, open_channel, post_action, recall, register, reject, reoffer, send,
  send_after, send_by, set_up, time_in, try_send_after, upload, with_server,
}

with scenarios

const reads: List<Text> = [
  "/channels?limit=1",
  "/channels?state=blocked",
  "/channels?state=ready&limit=1",
  "/channels/payouts",
  "/channels/payouts/files?limit=1",
  "/channels/payouts/files/1",
  "/channels/payouts/files/2",
  "/channels/payouts/files/1/revisions/1/content",
  "/channels/payouts/files/1/revisions/2/content",
  "/channels/payouts/files/1/revisions/3/content",
  "/channels/statements",
  "/cutoffs",
  "/cutoffs?limit=1",
  "/channels/fees",
  "/channels/fees/files/1",
  "/channels/fees/files/1/revisions/1/content",
]

// The bank can't answer this revision, or tell it from one that doesn't exist.
fn expect_hidden(bank: TestClient, channel: Str, number: Int, revision: Int = 1) {
  for answer in [Action.accept, :reject, :agree_recall, :refuse_recall] {
    expect post_action(bank, answer, channel, number, revision, "bad totals").status() == 404
  }
}

test "a receiver can't tell that a waiting file was corrected, until its pickup" {
  set_time_limit(10m)
  (number, is_out) = each((1, false), (1, true), (2, false))
  two_worlds.run(
    with_server,
    worlds => {
      (paylo, bank) = set_up()
      send(paylo, "payouts", number)
      if is_out { expect collect(bank, "payouts") == (1, 1) }
      expect correct(paylo, "payouts", number, 2).status() == 201
      wait(1m)
      _ = worlds.secretly(
        owner: paylo,
        outsiders: [bank],
        () => correct(paylo, "payouts", number, 3),
      )
      for revision in [2, 3] { expect_hidden(bank, "payouts", number, revision) }

      send_after(bank, "statements", 1, "payouts:{number}")
      worlds.also_get(reads)
    },
    except: ["POST /channels/:channel/pickup"],
  )
}

test "a receiver can't tell what was in a withdrawn file, or why it was withdrawn" {
  set_time_limit(10m)
  two_worlds.run(with_server, worlds => {
    (paylo, bank) = set_up()
    _ = worlds.secretly_either(
      owner: paylo,
      outsiders: [bank],
      () => {
        send(paylo, "payouts", 1)
        recall(paylo, "payouts", 1)
      },
      () => {
        expect upload(paylo, "payouts/files/1?after=statements:1", "other").status() == 201
        expect correct(paylo, "payouts", 1, 2).status() == 201
        post_action(paylo, :recall, "payouts", 1, 2, "fraud")
      },
    )

    send(paylo, "payouts", 2)
    expect collect(bank, "payouts") == (2, 1) and fetch(bank, "payouts", 2).status() == 200
    for revision in [1, 2] { expect_hidden(bank, "payouts", 1, revision) }
    expect correct(bank, "payouts", 1, 2).status() == 403
    expect reoffer(bank, "payouts", 1, 2).status() == 403
    worlds.also_get(reads)
  })
}

test "a receiver can't tell an expired file from a withdrawn one, or that it was reoffered" {
  set_time_limit(10m)
  two_worlds.run(with_server, worlds => {
    (paylo, bank) = set_up()
    send_by(paylo, "payouts", 1, time_in(30s))
    expect collect(bank, "payouts") == (1, 1) and reject(bank, "payouts", 1).status() == 200
    send(paylo, "payouts", 2)
    expect recall(paylo, "payouts", 2).status() == 200
    send_after(bank, "statements", 1, "payouts:2")
    _ = worlds.secretly(owner: paylo, outsiders: [bank], () => {
      again = reoffer(paylo, "payouts", 2, 1, "?cutoff={time_in(1s)}")
      wait(2s)
      again
    })

    expect_hidden(bank, "payouts", 2, 2)
    expect correct(bank, "payouts", 2, 2).status() == 403
    expect reoffer(bank, "payouts", 2, 2).status() == 403
    worlds.also_get(reads)
  })
}

test "a receiver whose own file waits for one that it rejected isn't told of a later revision" {
  set_time_limit(10m)
  two_worlds.run(with_server, worlds => {
    (paylo, bank) = set_up()
    send(paylo, "payouts", 1)
    expect collect(bank, "payouts") == (1, 1) and reject(bank, "payouts", 1).status() == 200
    send_after(bank, "statements", 1, "payouts:1")
    _ = worlds.secretly(owner: paylo, outsiders: [bank], () => {
      expect correct(paylo, "payouts", 1, 2).status() == 201
      recall(paylo, "payouts", 1, 2)
    })

    expect bank.get("/channels/statements").int_at("why.0.ended.revision") == 1
    expect_hidden(bank, "payouts", 1, 2)
    expect correct(bank, "payouts", 1, 2).status() == 403
    expect reoffer(bank, "payouts", 1, 2).status() == 403
    worlds.also_get(reads)
  })
}

test "a receiver can't tell what a file waits for, or how that stands" {
  set_time_limit(10m)
  two_worlds.run(with_server, worlds => {
    (paylo, bank) = set_up()
    _ = register("rival")
    expect open_channel("fees", "paylo", "rival").status() == 201
    send(paylo, "fees", 1)
    _ = worlds.secretly_either(
      owner: paylo,
      outsiders: [bank],
      () => try_send_after(paylo, "payouts", 1, "fees:1"),
      () => try_send_after(paylo, "payouts", 1, "fees:2"),
    )

    expect_hidden(bank, "payouts", 1)
    expect correct(bank, "payouts", 1, 2).status() == 403
    worlds.also_get(reads)
  })
}

test "a receiver can't tell that a prerequisite has arrived, or become void" {
  with_server(() => {
    (paylo, bank) = set_up()
    rival = register("rival")
    expect open_channel("fees", "paylo", "rival").status() == 201
    send_after(paylo, "payouts", 1, "fees:1")
    shown = reads.map(path => bank.get(path).body)

    send(paylo, "fees", 1)
    expect reads.map(path => bank.get(path).body) == shown
    expect collect(rival, "fees") == (1, 1) and reject(rival, "fees", 1).status() == 200
    expect reads.map(path => bank.get(path).body) == shown
  })
}

test "a bank can't tell that its sender has a channel with another" {
  set_time_limit(10m)
  two_worlds.run(with_server, worlds => {
    (paylo, bank) = set_up()
    rival = register("rival")

    // A server's first upload takes a few ms longer, which would show in the times that follow.
    send(bank, "statements", 2)
    _ = worlds.secretly(owner: paylo, outsiders: [bank], () => {
      expect open_channel("fees", "paylo", "rival").status() == 201
      expect upload(paylo, "fees/files/1?cutoff=2099-01-01T00:00:00Z", "payouts 1").status() == 201
      expect collect(rival, "fees") == (1, 1)
      try_send_after(paylo, "fees", 2, "statements:1")
    })

    send(paylo, "payouts", 1)
    expect collect(bank, "payouts") == (1, 1)
    expect try_send_after(bank, "statements", 1, "fees:2").text_at("error") == "unknown_channel"
    expect_hidden(bank, "fees", 1)
    expect correct(bank, "fees", 1, 2).status() == 404 and reoffer(bank, "fees", 1).status() == 404
    worlds.also_get(reads)
  })
}
