// What still works once deposits are refused for lack of room. A scene's shortage of memory leaves
// none for actions, so test/full_server.py tries those.
import runtime
import server/scenarios { Reply, TestClient, main_host, power_loss, start }
import ./revisions { Action }
import ./scenes {
  accept, collect, open_channel, post_action, reoffer, send, set_up, upload, with_server,
}

const longest_reason = "x".repeat(1_000)

// Returns a query that makes a file as large to store as it can be, and doesn't hold it up.
fn largest_query(paylo: TestClient, bank: TestClient) -> Text {
  funding = "f".repeat(64)
  expect open_channel(funding, "paylo", "bank").status() == 201
  var query = "cutoff=2099-01-01T00:00:00Z"
  for number in 1..=32 {
    send(paylo, funding, number)
    expect collect(bank, funding) == (number, 1) and accept(bank, funding, number).status() == 200
    query.add("&after={funding}:{number}")
  }

  query
}

// The store's log takes space ahead of its needs, so the bank's reoffers use that up too.
fn fill_disk(bank: TestClient, query: Str) {
  for number in 1..=120 {
    expect upload(bank, "statements/files/{number}?{query}", "").status() == 201
    expect post_action(bank, :recall, "statements", number, reason: longest_reason).status() == 200
  }

  main_host().edit_disk(disk => disk.free_bytes = 0)
  expect upload(bank, "statements/files/121", "").status() == 507
  var number = 1
  while reoffer(bank, "statements", number).status() == 201 { number += 1 }
  expect reoffer(bank, "statements", number).status() == 507
}

test "a full server has room for a hundred actions, of any kind" with scenarios {
  set_time_limit(120s)
  with_server(() => {
    (paylo, bank) = set_up()
    query = largest_query(paylo, bank)
    tried = each(Action.all)
    (actions, status): (List<Action>, Str) = match tried {
      :recall => ([tried], "withdrawn")
      :accept => ([tried], "accepted")
      :reject => ([tried], "rejected")
      :agree_recall => ([:recall, tried], "recalled")
      :refuse_recall => ([:recall, tried, :reject], "rejected")
    }

    count = 100.ceil_div(actions.size)
    for number in 1..=count {
      expect upload(paylo, "payouts/files/{number}?{query}", "").status() == 201
    }

    fill_disk(bank, query)
    for number in 1..=count {
      if tried is not :recall { expect collect(bank, "payouts") == (number, 1) }
      for action in actions {
        client = if action.by is :sender { paylo } else { bank }
        reply = post_action(client, action, "payouts", number, reason: longest_reason)
        expect reply.status() == if action is :recall and tried is not :recall { 202 } else { 200 }
      }
    }

    power_loss()
    start([])
    listed = paylo.get("/channels/payouts/files?limit=100")
    for at in 0..count {
      expect listed.text_at("files.{at}.revisions.0.status") == status
    }
  })
}

test "with memory full, a new revision is refused, but a resend isn't" with scenarios {
  with_server(() => {
    (paylo, _) = set_up()
    send(paylo, "payouts", 1)
    expect post_action(paylo, :recall, "payouts", 1, reason: longest_reason).status() == 200
    runtime.simulate_memory_shortage(true)
    for refused in [
      upload(paylo, "payouts/files/2", "new"),
      upload(paylo, "payouts/files/1/revisions/2", "new"),
      reoffer(paylo, "payouts", 1),
    ] {
      expect refused.status() == 507 and refused.text_at("error") == "memory"
    }

    expect upload(paylo, "payouts/files/1", "payouts 1").text_at("outcome") == "unchanged"
  })
}
