import tasks
import time
import server/scenarios { Reply, day, kill, move_clock, power_loss, set_disk_fault, start, wait }
import ./scenes {
  accept, collect, correct, correct_by, fetch, has_nothing_due, open_channel, operator, recall,
  send, send_after, send_by, set_up, time_in, try_send_after, try_send_by, upload, with_server,
}

test "a file expires while the server is down, and the next goes ahead" with scenarios {
  with_server(() => {
    (paylo, bank) = set_up()
    cutoff = time_in(1m)
    send_by(paylo, "payouts", 1, cutoff)
    send(paylo, "payouts", 2)
    kill()
    wait(2m)
    start([])

    shown = paylo.get("/channels/payouts/files/1")
    expect shown.text_at("progress") == "void" and shown.int_at("revisions.0.history.size") == 2
    expect shown.json_at("revisions.0.history.1")
      == `{"status":"expired","at":"` + "{cutoff}" + `"}`
    expect bank.get("/channels/payouts/files/1").body
      == `{"number":1,"progress":"void","revisions":[]}`
    expect fetch(bank, "payouts", 1).status() == 404 and accept(bank, "payouts", 1).status() == 404
    expect collect(bank, "payouts") == (2, 1)

    for resent in [
      try_send_by(paylo, "payouts", 1, cutoff),
      upload(paylo, "payouts/files/1", "payouts 1"),
    ] {
      expect resent.text_at("outcome") == "unchanged" and resent.text_at("file.status") == "expired"
    }

    expect try_send_by(paylo, "payouts", 1, cutoff + day).text_at("error") == "different_cutoff"
    expect recall(paylo, "payouts", 1).text_at("error") == "expired"
  })
}

test "a file that was picked up in time carries on" with scenarios {
  with_server(() => {
    (paylo, bank) = set_up()
    cutoff = time_in(1m)
    send_by(paylo, "payouts", 1, cutoff)
    expect collect(bank, "payouts") == (1, 1)
    wait(2m)

    again = bank.post("/channels/payouts/pickup", "")
    expect again.json_at("is_repeat") == "true" and again.text_at("file.cutoff") == "{cutoff}"
    expect fetch(bank, "payouts", 1).body == "payouts 1"
    expect recall(paylo, "payouts", 1).status() == 202
      and accept(bank, "payouts", 1).status() == 200
  })
}

test "an expired prerequisite is void until it's corrected" with scenarios {
  with_server(() => {
    (paylo, _) = set_up()
    expect open_channel("fees", "paylo", "bank").status() == 201
    send_by(paylo, "payouts", 1, time_in(1m))
    send_after(paylo, "fees", 1, "payouts:1")
    expect correct(paylo, "payouts", 1, 2).text_at("outcome") == "replaced"
    wait(2m)

    shown = paylo.get("/channels/payouts/files/1")
    expect shown.text_at("revisions.0.status") == "replaced"
    expect shown.text_at("revisions.1.status") == "expired"
    fees = operator().get("/channels/fees")
    expect fees.text_at("state") == "blocked" and fees.text_at("why.0.cause") == "prerequisite_void"
    expect fees.text_at("why.0.waiting_on") == "paylo"

    corrected = correct(paylo, "payouts", 1, 3)
    expect corrected.text_at("outcome") == "resubmission" and not corrected.contains("cutoff")
  })
}

test "an expired reversal leaves its original accepted" with scenarios {
  with_server(() => {
    (paylo, bank) = set_up()
    send(paylo, "payouts", 1)
    expect collect(bank, "payouts") == (1, 1) and accept(bank, "payouts", 1).status() == 200
    cutoff = time_in(1m)
    expect correct_by(paylo, "payouts", 1, 2, cutoff).text_at("outcome") == "reversal"
    send_after(bank, "statements", 1, "payouts:1")
    expect has_nothing_due(paylo, "statements")
    wait(2m)

    expect paylo.get("/channels/payouts/files/1").text_at("progress") == "accepted"
    expect collect(paylo, "statements") == (1, 1)
  })
}

// The job takes a while to notice that the clock has moved, so each of these calls comes before it.
test "the first reply after a cut-off agrees, and setting the clock back doesn't undo it"
    with scenarios {
  with_server(() => {
    (paylo, bank) = set_up()
    send_by(paylo, "payouts", 1, time_in(1h))
    send_after(bank, "statements", 1, "payouts:1")
    move_clock(2h)
    expect match each(0..11) {
      0 => paylo.get("/channels/payouts/files/1").text_at("revisions.0.status") == "expired"
      1 => bank.get("/channels/payouts/files").text_at("files.0.progress") == "void"
      2 => bank.get("/channels/payouts").text_at("state") == "idle"
      3 => operator().get("/channels?state=idle").int_at("channels.size") == 1
      4 => operator().get("/channels?state=ready").int_at("channels.size") == 0
      5 => bank.get("/channels/statements").text_at("why.0.cause") == "prerequisite_void"
      6 => has_nothing_due(bank, "payouts")
      7 => recall(paylo, "payouts", 1).text_at("error") == "expired"
      8 => upload(paylo, "payouts/files/1", "payouts 1").text_at("file.status") == "expired"
      9 => operator().get("/cutoffs").text_at("revisions.0.status") == "expired"
      else => correct(paylo, "payouts", 1, 2).text_at("outcome") == "resubmission"
    }

    move_clock(-2h)
    power_loss()
    start([])
    expect bank.post("/channels/payouts/pickup", "").contains(`"revision":1`) == false
    expect recall(paylo, "payouts", 1).text_at("error") == "expired"
  })
}

test "a pickup that races a cut-off, a read and a recall has one outcome for all" with scenarios {
  with_server(() => {
    (paylo, bank) = set_up()
    cutoff = time_in(1s)
    send_by(paylo, "payouts", 1, cutoff)

    // So a pickup that's in time reaches the disk after the cut-off.
    set_disk_fault(:slow(200ms))
    lead = each(100ms, 2ms, 0s)
    wait(cutoff - time_in(lead))
    (pickup, shown, recalled) = simulate(
      only: [],
      () => tasks.all(
        () => bank.post("/channels/payouts/pickup", "").status(),
        () => {
          wait(lead)
          paylo.get("/channels/payouts/files/1").text_at("revisions.0.history.1.status")
        },
        () => {
          wait(lead)
          recall(paylo, "payouts", 1).status()
        },
      ),
    )

    expect (pickup, shown, recalled) is (200, "collected", 202) | (204, "expired", 409)
    if lead == 0s { expect pickup == 204 }
  })
}

test "a correction whose upload outlasts the cut-off replaces nothing" with scenarios {
  with_server(() => {
    (paylo, _) = set_up()
    cutoff = time_in(2s)
    send_by(paylo, "payouts", 1, cutoff)
    slow = paylo.with_slow_body(4s)
    if each(false, true) {
      expect correct_by(slow, "payouts", 1, 2, cutoff).text_at("error") == "cutoff_passed"
    } else {
      expect correct(slow, "payouts", 1, 2).text_at("outcome") == "resubmission"
    }
  })
}

// This disk refuses every write, even those that the store keeps a reserve for.
test "an expiry that can't be saved holds up only the calls that depend on it" with scenarios {
  with_server(() => {
    (paylo, bank) = set_up()
    send_by(paylo, "payouts", 1, time_in(1m))
    send(bank, "statements", 1)
    set_disk_fault(:full)
    wait(2m)
    expect paylo.get("/channels/statements").text_at("state") == "ready"
    expect fetch(paylo, "payouts", 1).status() == 200
    expect paylo.get("/channels/payouts/files/1").status() == 503
    expect bank.post("/channels/payouts/pickup", "").status() == 507

    set_disk_fault(:ok)
    expect paylo.get("/channels/payouts/files/1").text_at("progress") == "void"
  })
}

test "an expiry breaks a circle at once" with scenarios {
  with_server(() => {
    (paylo, bank) = set_up()
    expect upload(paylo, "payouts/files/1?after=statements:1&cutoff={time_in(1h)}", "1").status()
      == 201
    expect try_send_after(bank, "statements", 1, "payouts:2").text_at("error") == "circular_wait"
    move_clock(2h)
    send_after(bank, "statements", 1, "payouts:2")
  })
}

// Returns the end of a query that names this many prerequisites, which nobody has deposited.
fn after_missing(count: Size) -> Text {
  List.filled_by(count, at => "&after=statements:{at + 1}").join("")
}

// Ten thousand are 25 times as many, and a read waits for 25 s.
test "many expiries share a sync, so a slow disk saves them in time" with scenarios {
  with_server(() => {
    (paylo, bank) = set_up()
    (cutoff, after) = (time_in(1m), after_missing(each(0, 8, 32)))
    for number in 1..=400 {
      expect upload(paylo, "payouts/files/{number}?cutoff={cutoff}{after}", "").status() == 201
    }

    set_disk_fault(:slow(50ms))
    wait(cutoff - time_in(0s))
    expect match each(0..3) {
      0 => bank.get("/channels/payouts").text_at("state") == "idle"
      1 => paylo.get("/channels/payouts/files").text_at("files.0.progress") == "void"
      else => has_nothing_due(bank, "payouts")
    }

    expect time_in(0s) - cutoff < 1s
  })
}

// Each sync outlasts several cut-offs, so there's always an expiry that isn't saved yet.
test "no call is kept waiting by cut-offs that pass after it was made" with scenarios {
  with_server(() => {
    (paylo, bank) = set_up()
    (first, apart, sync) = (time_in(1m), each(5ms, 20ms), each(30ms, 100ms))
    for number in 1..=400 { send_by(paylo, "payouts", number, first + apart * number) }

    send_after(bank, "statements", 1, "payouts:400")
    set_disk_fault(:slow(sync))

    // The first few slow syncs hold up the simulated core, and so every call, whatever it's about.
    wait(first + sync * 8 - time_in(0s))
    asked_at = time_in(0s)
    fronts = tasks.map_index(5, at => match at {
      0 => number_in(bank.get("/channels/payouts").text_at("why.0.file"))
      1 => number_in(paylo.get("/channels?state=ready").text_at("channels.0.why.0.file"))
      2 => number_in(operator().get("/channels/statements").text_at("why.1.file"))
      3 => first_waiting(operator().get("/cutoffs?since={asked_at - sync}&limit=100"))
      else => number_in(operator().get("/channels").text_at("channels.0.why.0.file"))
    })

    expect time_in(0s) - asked_at < sync * 4
    expect fronts.all(number => first + apart * number > asked_at)

    picked_from = time_in(0s)
    pickups = tasks.map_index(2, _ => bank.post("/channels/payouts/pickup", ""))
    expect time_in(0s) - picked_from < sync * 4
    expect pickups.count(pickup => pickup.json_at("is_repeat") == "false") == 1
    picked = pickups[0].int_at("file.number")
    expect pickups[1].int_at("file.number") == picked
    expect time.parse(pickups[0].text_at("file.history.1.at")) is some(collected_at)
      and first + apart * (picked - 1) <= collected_at < first + apart * picked

    power_loss()
    set_disk_fault(:ok)
    move_clock(-1h)
    start([])
    for number in 1..picked {
      expect paylo.get("/channels/payouts/files/{number}").text_at("revisions.0.status")
        == "expired"
    }
  })
}

fn number_in(file: Str) -> Int {
  FileId.parse(file)?.number else panic("it isn't a file's id")
}

fn first_waiting(listed: Reply) -> Int {
  var at = 0
  while listed.text_at("revisions.{at}.status") == "expired" { at += 1 }
  listed.int_at("revisions.{at}.number")
}
