import server/scenarios
import ./scenes { operator, refusal, register, send, set_up, set_up_two_banks, upload, with_server }

test "a time is in RFC 3339, with Z or an offset" {
  text = each(
    "2099-01-01T14:00:00Z",
    "2099-01-01t14:00:00.000z",
    "2099-01-01T15:00:00+01:00",
    "2098-12-31T23:30:00-14:30",
  )
  expect parse_time(text) == Moment.from_seconds(4_070_959_200)
}

test "a time has no other form" {
  text = each(
    "",
    "tomorrow",
    "4070959200",
    "2099-01-01",
    "2099-01-01T15:00Z",
    "2099-01-01T15:00:00",
    "2099-01-01 15:00:00Z",
    "2099-01-01T15:00:00+01",
    "2099-01-01T15:00:00+0100",
    "2099-01-01T15:00:00 01:00",
    "2099-02-29T15:00:00Z",
  )
  expect parse_time(text) is none
}

test "a cut-off that's malformed, misspelled or given twice stores nothing" with scenarios {
  with_server(() => {
    (paylo, _) = set_up()
    send(paylo, "payouts", 1)
    good = "2099-01-01T15:00:00%2B01:00"
    for path in ["payouts/files/2", "payouts/files/1/revisions/2"] {
      queries: List<Text> = [
        "cutoff=",
        "cutoff=tomorrow",
        "cut-off={good}",
        "cutoff={good}&cutoff={good}",
      ]
      for query in queries {
        expect upload(paylo, "{path}?{query}", "new").status() == 400
      }

      stored = upload(paylo, "{path}?cutoff={good}", "new")
      expect stored.status() == 201 and stored.text_at("file.cutoff") == "2099-01-01T14:00:00.000Z"
    }
  })
}

test "a list refuses a misspelled filter" with scenarios {
  with_server(() => {
    (paylo, _) = set_up()
    for path in [
      "/cutoffs?untill=2099-01-01T00:00:00Z",
      "/channels?stat=blocked",
      "/channels/payouts/files?status=accepted",
    ] {
      for client in [operator(), paylo] { expect client.get(path).text_at("error") == "bad_query" }
    }

    expect operator().get("/parties?name=bank").text_at("error") == "bad_query"
    expect paylo.get("/parties?name=bank").status() == 403
    expect operator().get("/channels?state=blocked&limit=1").status() == 200
    expect operator().get("/cutoffs?until=2099-01-01T00:00:00Z&limit=1").status() == 200

    rival = register("rival")
    expect rival.get("/channels/payouts/files?status=accepted").body
      == rival.get("/channels/nowhere/files?status=accepted").body
  })
}

test "an unknown parameter is refused with the names that are taken" with scenarios {
  with_server(() => {
    (paylo, _, _) = set_up_two_banks()
    for (reply, message) in [
      (upload(paylo, "pay/files/1?x=1&after=bad", "a"), "the only parameters are after and cutoff"),
      (
        upload(paylo, "pay/files/1/revisions/2?x=1", "a"),
        "the only parameter is cutoff, since a file keeps its prerequisites",
      ),
      (paylo.get("/channels?x=1"), "the only parameters are state, from, limit"),
      (paylo.get("/cutoffs?x=1"), "the only parameters are since, until, from, limit"),
    ] {
      expect refusal(reply) == (400, "bad_query") and reply.text_at("message") == message
    }

    malformed_first = upload(paylo, "pay/files/1?after=bad&x=1", "a")
    expect refusal(malformed_first) == (400, "bad_request")
    expect malformed_first.text_at("field") == "after"
  })
}

table filters_of(route: Str) -> Str {
  "/channels" => "state"
  "/cutoffs"  => "since until"
  else        => ""
}

table good_value_of(name: Str) -> Str {
  "limit"            => "1"
  "state"            => "idle"
  "since" or "until" => "2099-01-01T00:00:00Z"
  else               => ""
}

// A list is a route that refuses a limit of 0, so this finds any that's added later.
test "every list takes just its own parameters, and names them to refuse another" with scenarios {
  with_server(() => {
    _ = set_up()
    var list_count = 0
    for (method, route) in scenarios.served_routes() {
      path = route.replace(":channel", "payouts")
      if method != "GET" or operator().get("{path}?limit=0").status() != 400 { continue }
      list_count += 1
      taken: List<Text> = "from limit {filters_of(route)}".words().map(word => copy word)
      for name in [
        "from", "limit", "state", "since", "until", "after", "Limit", "limit%5B%5D", "",
      ] {
        reply = operator().get("{path}?{name}={good_value_of(name)}&")
        expect reply.status() == if taken.has(name) { 200 } else { 400 }
      }

      for query in ["other", "other=", "limit=1&other=1", "other=1&limit=0"] {
        refused = operator().get("{path}?{query}")
        expect refused.status() == 400 and refused.text_at("error") == "bad_query"
        expect taken.all(name => refused.text_at("message").contains(name))
      }
    }

    expect list_count >= 4
  })
}
