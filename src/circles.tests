import tasks
import server/scenarios
import ./scenes {
  accept, collect, correct, recall, reject, send, send_after, set_up, try_send_after, with_server,
}

test "a file can't wait for itself, or for one behind it" with scenarios {
  with_server(() => {
    (paylo, _) = set_up()
    for prerequisite in ["payouts:2", "payouts:3"] {
      expect try_send_after(paylo, "payouts", 2, prerequisite).text_at("error") == "circular_wait"
    }

    send_after(paylo, "payouts", 2, "payouts:1")
  })
}

test "a circle is found through the order of files that aren't there yet" with scenarios {
  with_server(() => {
    (paylo, bank) = set_up()
    send_after(paylo, "payouts", 2, "statements:5")
    expect try_send_after(bank, "statements", 3, "payouts:7").text_at("error") == "circular_wait"
    send_after(bank, "statements", 3, "payouts:1")
    send_after(bank, "statements", 6, "payouts:7")
  })
}

test "a recall breaks a wait, and a correction can't close a circle by restoring it"
    with scenarios {
  with_server(() => {
    (paylo, bank) = set_up()
    send_after(paylo, "payouts", 1, "statements:1")
    send(paylo, "payouts", 2)
    expect recall(paylo, "payouts", 1).status() == 200
    send_after(bank, "statements", 1, "payouts:2")
    expect correct(paylo, "payouts", 1, 2).text_at("error") == "circular_wait"

    // File 2 may need another turn, behind file 1, until it's accepted.
    expect collect(bank, "payouts") == (2, 1)
    expect correct(paylo, "payouts", 1, 2).text_at("error") == "circular_wait"
    expect accept(bank, "payouts", 2).status() == 200
    expect correct(paylo, "payouts", 1, 2).status() == 201
    expect correct(paylo, "payouts", 2, 2).text_at("error") == "circular_wait"
  })
}

test "a file can't wait for a withdrawn one whose correction would wait for it" with scenarios {
  with_server(() => {
    (paylo, bank) = set_up()
    send_after(paylo, "payouts", 2, "statements:1")
    expect recall(paylo, "payouts", 2).status() == 200
    expect try_send_after(bank, "statements", 1, "payouts:2").text_at("error") == "circular_wait"
    expect try_send_after(paylo, "payouts", 1, "payouts:2").text_at("error") == "circular_wait"

    send_after(bank, "statements", 2, "payouts:2")
    expect correct(paylo, "payouts", 2, 2).status() == 201
  })
}

test "a rejection can't leave files waiting for each other" with scenarios {
  with_server(() => {
    (paylo, bank) = set_up()
    send_after(paylo, "payouts", 1, "statements:1")
    expect recall(paylo, "payouts", 1).status() == 200
    send(paylo, "payouts", 2)
    expect collect(bank, "payouts") == (2, 1)
    expect correct(paylo, "payouts", 1, 2).status() == 201

    // If file 2 is rejected, its correction goes behind file 1, which waits for this one.
    expect try_send_after(bank, "statements", 1, "payouts:2").text_at("error") == "circular_wait"
    expect reject(bank, "payouts", 2).status() == 200
    expect correct(paylo, "payouts", 2, 2).status() == 201
  })
}

test "of two deposits at once that would wait for each other, one is refused" with scenarios {
  with_server(() => {
    (paylo, bank) = set_up()
    (one, other) = simulate(
      only: [],
      () => tasks.all(
        () => try_send_after(paylo, "payouts", 1, "statements:1").status(),
        () => try_send_after(bank, "statements", 1, "payouts:1").status(),
      ),
    )

    expect [one, other].sorted() == [201, 409]
  })
}
