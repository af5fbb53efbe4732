import server/scenarios { wait }
import ./scenes {
  collect, correct, correct_by, recall, send, send_by, set_up, time_in, try_send_by, upload,
  with_server,
}

test "a new revision's cut-off has to be in the future" with scenarios {
  with_server(() => {
    (paylo, _) = set_up()
    expect try_send_by(paylo, "payouts", 1, time_in(0s)).text_at("error") == "cutoff_passed"
    send(paylo, "payouts", 1)
    expect correct_by(paylo, "payouts", 1, 2, time_in(0s)).text_at("error") == "cutoff_passed"
    expect paylo.get("/channels/payouts/files/1").int_at("revisions.size") == 1
  })
}

test "a resend gives its revision's cut-off or none, however late" with scenarios {
  with_server(() => {
    (paylo, _) = set_up()
    (first, second) = (time_in(1m), time_in(2m))
    send_by(paylo, "payouts", 1, first)
    expect correct_by(paylo, "payouts", 1, 2, second).status() == 201
    send(paylo, "payouts", 2)
    wait(each(1s, 3m))

    expect try_send_by(paylo, "payouts", 1, first).status() == 200
    expect upload(paylo, "payouts/files/1", "payouts 1").text_at("file.cutoff") == "{first}"
    expect correct_by(paylo, "payouts", 1, 2, second).status() == 200
    expect correct(paylo, "payouts", 1, 2).text_at("file.cutoff") == "{second}"
    expect try_send_by(paylo, "payouts", 1, second).text_at("error") == "different_cutoff"
    expect correct_by(paylo, "payouts", 1, 2, first).text_at("error") == "different_cutoff"
    expect try_send_by(paylo, "payouts", 2, first).text_at("error") == "different_cutoff"
  })
}

test "a correction inherits a cut-off only from a revision that it replaces" with scenarios {
  with_server(() => {
    (paylo, bank) = set_up()
    cutoff = time_in(1m)
    for number in 1..=3 { send_by(paylo, "payouts", number, cutoff) }

    expect collect(bank, "payouts") == (1, 1) and recall(paylo, "payouts", 2).status() == 200

    for number in [1, 2] {
      corrected = correct(paylo, "payouts", number, 2)
      expect corrected.status() == 201 and not corrected.contains("cutoff")
    }

    expect correct(paylo, "payouts", 3, 2).text_at("file.cutoff") == "{cutoff}"
  })
}
