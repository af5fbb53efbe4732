import server/scenarios { Reply, TestClient, kill, start }
import ./scenes {
  collect, correct, open_channel, operator, recall, register, send, set_up, upload, with_server,
}

with scenarios

fn send_for(sender: TestClient, path: Str, hour: Int) {
  expect upload(sender, "{path}?cutoff=2098-06-01T{hour}:00:00Z", path).status() == 201
}

// Returns a page's revisions, as in "x:2/1 y:1/1".
fn listed(page: Reply) -> Text {
  List
    .filled_by(page.int_at("revisions.size"), at => {
      item = "revisions.{at}"
      file = "{page.text_at("{item}.channel")}:{page.int_at("{item}.number")}"
      "{file}/{page.int_at("{item}.revision")}"
    })
    .join(" ")
}

test "the day's list is in order of cut-off, and has what its caller may see" {
  with_server(() => {
    (paylo, zenith, gtb) = (register("paylo"), register("zenith"), register("gtb"))
    expect open_channel("x", "paylo", "zenith").status() == 201
    expect open_channel("y", "paylo", "gtb").status() == 201
    for at, hour in [15, 12, 16] { send_for(paylo, "x/files/{at + 1}", hour) }
    send(paylo, "x", 4)
    send_for(paylo, "y/files/1", 12)
    expect correct(paylo, "x", 2, 2).status() == 201 and collect(zenith, "x") == (1, 1)
    kill()
    start([])

    path = "/cutoffs?since=2098-06-01T12:00:00Z&until=2098-06-01T16:00:00Z"
    for client in [operator(), paylo] {
      expect listed(client.get(path)) == "x:2/2 y:1/1 x:1/1"
      expect listed(client.get("/cutoffs")) == "x:2/2 y:1/1 x:1/1 x:3/1"
      next = client.get("{path}&limit=2").text_at("next")
      expect listed(client.get("{path}&limit=2&from={next}")) == "x:1/1"
    }

    expect listed(zenith.get(path)) == "x:1/1" and listed(gtb.get(path)) == ""
    expect not zenith.get("/cutoffs?limit=1").contains("next")
    expect zenith.get(path).json_at("revisions")
      == zenith.get("/channels/x/files/1").json_at("revisions")
  })
}

test "ties go by channel, number and revision, and a page can end between any two" {
  with_server(() => {
    (paylo, _) = set_up()
    expect open_channel("payouts-2", "paylo", "bank").status() == 201
    for path in ["payouts-2/files/1", "payouts/files/10", "payouts/files/9"] {
      send_for(paylo, path, 12)
    }

    expect recall(paylo, "payouts", 9).status() == 200
    send_for(paylo, "payouts/files/9/revisions/2", 12)

    var page = paylo.get("/cutoffs?limit=1")
    for expected in ["payouts:9/1", "payouts:9/2", "payouts:10/1"] {
      expect listed(page) == expected
      page = paylo.get("/cutoffs?limit=1&from={page.text_at("next")}")
    }

    expect listed(page) == "payouts-2:1/1" and not page.contains("next")
  })
}

test "the bounds are times, and may leave nothing between them" {
  with_server(() => {
    (paylo, _) = set_up()
    send_for(paylo, "payouts/files/1", 12)
    for query in ["since=today", "since=", "until=2098-06-01T12:00:00"] {
      expect paylo.get("/cutoffs?{query}").status() == 400
    }

    expect paylo.get("/cutoffs?since=%ff").body == paylo.get("/cutoffs?since=today").body
    expect paylo.get("/cutoffs?since=today&limit=0").text_at("field") == "limit"

    expect listed(paylo.get("/cutoffs?since=2099-01-01T00:00:00Z&until=2098-01-01T00:00:00Z")) == ""
    expect listed(paylo.get("/cutoffs?since=0000-01-01T00:00:00Z&until=9999-12-31T23:59:59Z"))
      == "payouts:1/1"
  })
}
