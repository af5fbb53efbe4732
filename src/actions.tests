import tasks
import server/scenarios { Reply, TestClient }
import ./scenes { accept, collect, fetch, post_action, recall, send, set_up, with_server }

// Deposits files 1 and 2 in "payouts", and returns the sender and the receiver.
fn with_two_files() -> (TestClient, TestClient) {
  (paylo, bank) = set_up()
  for number in [1, 2] { send(paylo, "payouts", number) }
  (paylo, bank)
}

test "a recall before the pickup works at once, and the file is never served" with scenarios {
  with_server(() => {
    (paylo, bank) = with_two_files()
    expect recall(bank, "payouts", 1).status() == 403
    for _ in 0..2 {
      reply = recall(paylo, "payouts", 1)
      expect reply.status() == 200 and reply.text_at("status") == "withdrawn"
    }

    expect collect(bank, "payouts") == (2, 1)
    expect fetch(bank, "payouts", 1).status() == 404
    expect bank.get("/channels/payouts/files/1").text_at("progress") == "void"
  })
}

test "a recall after the pickup holds the channel until the receiver agrees" with scenarios {
  with_server(() => {
    (paylo, bank) = with_two_files()
    expect collect(bank, "payouts") == (1, 1)
    expect post_action(bank, :agree_recall, "payouts", 1).text_at("error") == "collected"
    for _ in 0..2 { expect recall(paylo, "payouts", 1).status() == 202 }

    asked = bank.post("/channels/payouts/pickup", "")
    expect asked.text_at("file.status") == "recall_requested"
    expect asked.text_at("file.history.2.reason") == "wrong day"

    expect post_action(paylo, :agree_recall, "payouts", 1).status() == 403
    expect post_action(bank, :agree_recall, "payouts", 1).text_at("status") == "recalled"
    expect recall(paylo, "payouts", 1).text_at("status") == "recalled"
    expect accept(bank, "payouts", 1).text_at("error") == "recalled"
    expect collect(bank, "payouts") == (2, 1)
  })
}

test "a refused recall can't be asked for again, and the file still needs its answer"
    with scenarios {
  with_server(() => {
    (paylo, bank) = with_two_files()
    expect collect(bank, "payouts") == (1, 1)
    expect recall(paylo, "payouts", 1).status() == 202
    expect post_action(bank, :refuse_recall, "payouts", 1).text_at("status") == "recall_refused"
    expect recall(paylo, "payouts", 1).text_at("error") == "recall_refused"
    expect bank.post("/channels/payouts/pickup", "").int_at("file.number") == 1
    expect accept(bank, "payouts", 1).status() == 200
  })
}

test "an acceptance overtakes a request to recall" with scenarios {
  with_server(() => {
    (paylo, bank) = with_two_files()
    retrying = paylo.with_header("idempotency-key", "k")
    expect collect(bank, "payouts") == (1, 1)
    expect recall(retrying, "payouts", 1).status() == 202
    expect accept(bank, "payouts", 1).status() == 200
    expect recall(retrying, "payouts", 1).text_at("error") == "accepted"
  })
}

test "when a recall races a pickup, both sides are told the same winner" with scenarios {
  with_server(() => {
    (paylo, bank) = with_two_files()
    (recalled, (number, _), bytes) = simulate(
      only: [],
      () => tasks.all(
        () => recall(paylo, "payouts", 1),
        () => collect(bank, "payouts"),
        () => fetch(bank, "payouts", 1),
      ),
    )

    if recalled.text_at("status") == "withdrawn" {
      expect number == 2 and bytes.status() == 404
    } else {
      expect number == 1 and recalled.text_at("status") == "recall_requested"
    }
  })
}

test "of several pickups at once, only one isn't a repeat" with scenarios {
  with_server(() => {
    (_, bank) = with_two_files()
    replies =
      simulate(only: [], () => tasks.map_index(3, _ => bank.post("/channels/payouts/pickup", "")))
    expect replies.all(reply => reply.int_at("file.number") == 1)
    expect replies.count(reply => reply.json_at("is_repeat") == "false") == 1
  })
}
