import json
import server/scenarios { TestClient, kill, move_clock, start, wait }
import ./revisions { Action }
import ./scenes {
  collect, correct, correct_up_to, open_channel, operator, post_action, register, reoffer,
  send_after, time_in, upload, with_server,
}

with scenarios

// Returns paylo, gtb and zenith. paylo has sent fund:1 to gtb, and pay:1 to zenith, after fund:1.
fn set_up_funding(cutoff: Duration? = none) -> (TestClient, TestClient, TestClient) {
  (paylo, gtb, zenith) = (register("paylo"), register("gtb"), register("zenith"))
  expect open_channel("fund", "paylo", "gtb").status() == 201
  expect open_channel("pay", "paylo", "zenith").status() == 201
  query = if cutoff is some(delay) { "?cutoff={time_in(delay)}" } else { "" }
  expect upload(paylo, "fund/files/1{query}", "funding").status() == 201
  send_after(paylo, "pay", 1, "fund:1")
  (paylo, gtb, zenith)
}

// Acts on fund:1 after a minute, so that no two of its events have the same time.
fn act_later(client: TestClient, action: Action, reason: Str = "", revision: Int = 1) -> Int {
  wait(1m)
  post_action(client, action, "fund", 1, revision, reason).status()
}

// Returns a field of pay's first step as JSON, which an operator and paylo have to get alike.
fn step(paylo: TestClient, field: Str) -> Text {
  (own, whole) = (paylo.get("/channels/pay"), operator().get("/channels/pay"))
  expect own.json_at("why.0") == whole.json_at("why.0")
  own.json_at("why.0.{field}")
}

fn is_pending(paylo: TestClient) -> Bool {
  step(paylo, "cause") == `"prerequisite_pending"`
    and not operator().get("/channels/pay").contains(`"ended"`)
}

fn ending(revision: Int, status: Str, at: Str, reason: Str? = none) -> Text {
  fields = json.object().put("revision", revision).put("status", status).put("at", at)
  if reason is some(text) { fields.put("reason", text).finish() } else { fields.finish() }
}

// The whole message of pay's step, while fund:1 has revisions left.
fn expect_message(paylo: TestClient, how_it_ended: Str) {
  at = paylo.get("/channels/pay").text_at("why.0.ended.at")
  message = "pay:1 waits for fund:1, whose {how_it_ended} at {at}, "
    + "so paylo has to correct or reoffer that, or paylo has to recall pay:1."
  expect step(paylo, "message") == json.quote(message)
}

// Returns a field of one of fund:1's revisions.
fn stored(revision: Int, field: Str) -> Text {
  operator().get("/channels/fund/files/1").text_at("revisions.{revision - 1}.{field}")
}

test "an expired prerequisite ended at its cut-off, for no reason" {
  with_server(() => {
    (paylo, _, zenith) = set_up_funding(1h)
    expect is_pending(paylo)

    move_clock(2h)
    expect step(paylo, "ended") == ending(1, "expired", stored(1, "cutoff"))
    expect step(paylo, "cause") == `"prerequisite_void"` and step(paylo, "waiting_on") == `"paylo"`
    expect_message(paylo, "revision 1 expired")
    shown = zenith.get("/channels/pay")
    expect shown.text_at("state") == "blocked" and shown.int_at("why.size") == 0
  })
}

test "a rejection's reason is in the list of channels, and in an operator's later steps" {
  with_server(() => {
    (paylo, gtb, _) = set_up_funding()
    expect collect(gtb, "fund") == (1, 1) and act_later(gtb, :reject, "account not funded") == 200
    expect step(paylo, "ended")
      == ending(1, "rejected", stored(1, "history.2.at"), "account not funded")
    expect_message(paylo, "revision 1 was rejected")

    void = operator().get("/channels/pay").json_at("why.0")
    for client in [paylo, operator()] {
      expect client.get("/channels?state=blocked").json_at("channels.0.why.0") == void
    }

    expect open_channel("fees", "paylo", "zenith").status() == 201
    send_after(paylo, "fees", 1, "pay:1")
    whole = operator().get("/channels/fees")
    expect whole.int_at("why.size") == 2 and whole.json_at("why.1") == void
    expect whole.text_at("why.0.cause") == "prerequisite_pending"
    expect not whole.json_at("why.0").contains("ended")
    expect paylo.get("/channels/fees").json_at("why") == "[{whole.json_at("why.0")}]"
  })
}

test "an expired reoffer has neither its own reason nor that of the rejection before it" {
  with_server(() => {
    (paylo, gtb, _) = set_up_funding()
    expect collect(gtb, "fund") == (1, 1) and act_later(gtb, :reject, "account not funded") == 200
    cutoff = time_in(1m)
    expect reoffer(paylo, "fund", 1, 1, "?cutoff={cutoff}").status() == 201 and is_pending(paylo)

    wait(2m)
    expect step(paylo, "ended") == ending(2, "expired", "{cutoff}")
  })
}

test "a withdrawn correction has its sender's reason, even after a restart" {
  with_server(() => {
    (paylo, _, _) = set_up_funding()
    expect correct(paylo, "fund", 1, 2).status() == 201
    expect act_later(paylo, :recall, "wrong account", 2) == 200
    withdrawn = ending(2, "withdrawn", stored(2, "history.1.at"), "wrong account")
    expect step(paylo, "ended") == withdrawn
    expect_message(paylo, "revision 2 was withdrawn")

    kill()
    start([])
    expect step(paylo, "ended") == withdrawn
  })
}

test "a recall has the sender's first reason, and the time at which the receiver agreed" {
  with_server(() => {
    (paylo, gtb, _) = set_up_funding()
    expect collect(gtb, "fund") == (1, 1) and act_later(paylo, :recall, "sent twice") == 202
    expect act_later(paylo, :recall, "a retry") == 202 and act_later(gtb, :agree_recall) == 200
    expect step(paylo, "ended") == ending(1, "recalled", stored(1, "history.3.at"), "sent twice")
    expect_message(paylo, "revision 1 was recalled")
  })
}

test "a rejection after a refused recall has the receiver's reason" {
  with_server(() => {
    (paylo, gtb, _) = set_up_funding()
    expect collect(gtb, "fund") == (1, 1) and act_later(paylo, :recall, "sent twice") == 202
    expect act_later(gtb, :refuse_recall) == 200 and act_later(gtb, :reject, "bad checksum") == 200
    expect step(paylo, "ended") == ending(1, "rejected", stored(1, "history.4.at"), "bad checksum")
  })
}

test "the latest revision counts, even if an earlier one ended after it" {
  with_server(() => {
    (paylo, gtb, _) = set_up_funding()
    expect collect(gtb, "fund") == (1, 1) and correct(paylo, "fund", 1, 2).status() == 201
    expect act_later(paylo, :recall, "wrong account", 2) == 200 and is_pending(paylo)
    expect act_later(gtb, :reject, "bad checksum") == 200
    expect step(paylo, "ended")
      == ending(2, "withdrawn", stored(2, "history.1.at"), "wrong account")
  })
}

test "a prerequisite that has used all its revisions still says how it ended" {
  with_server(() => {
    (paylo, _, _) = set_up_funding()
    correct_up_to(paylo, "fund", 1, 100)
    expect act_later(paylo, :recall, "giving up", 100) == 200
    expect step(paylo, "ended")
      == ending(100, "withdrawn", stored(100, "history.1.at"), "giving up")
    message = step(paylo, "message")
    expect message.contains("withdrawn") and message.contains("paylo has to recall pay:1")
    expect not message.contains("reoffer")
  })
}

test "a prerequisite's receiver is told only how the revisions that it picked up ended" {
  with_server(() => {
    (paylo, gtb, _) = set_up_funding()
    expect open_channel("advice", "gtb", "paylo").status() == 201
    send_after(gtb, "advice", 1, "fund:1")
    expect act_later(paylo, :recall, "suspected fraud") == 200
    expect operator().get("/channels/advice").text_at("why.0.ended.reason") == "suspected fraud"
    for path in ["/channels/advice", "/channels"] {
      expect gtb.get(path).contains("prerequisite_void") and not gtb.get(path).contains("ended")
    }

    expect gtb.get("/channels/advice").text_at("why.0.message")
      == "advice:1 waits for fund:1, which came to nothing, "
        + "so paylo has to correct or reoffer that, or gtb has to recall advice:1."

    expect correct(paylo, "fund", 1, 2).status() == 201 and collect(gtb, "fund") == (1, 2)
    expect act_later(gtb, :reject, "bad checksum", 2) == 200
    rejected = gtb.get("/channels/advice")
    expect rejected.body == operator().get("/channels/advice").body
    expect rejected.json_at("why.0.ended")
      == ending(2, "rejected", stored(2, "history.2.at"), "bad checksum")

    expect reoffer(paylo, "fund", 1, 2, "?cutoff={time_in(1m)}").status() == 201
    wait(2m)
    expect operator().get("/channels/advice").text_at("why.0.ended.status") == "expired"
    expect gtb.get("/channels/advice").body == rejected.body
  })
}
