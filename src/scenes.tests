// Helpers for the tests that run the real server on a simulated network, disk and clock.
import json
import server/scenarios { Reply, TestClient, as_user, checkpoint }
import ./main
import ./revisions { Action }

const operator_token = "an-operator-token-for-tests"

pub fn with_server(scene: fn()) {
  scenarios.run(main.main, settings: ["OPERATOR_TOKENS=ops:{operator_token}"], scene)
}

pub fn operator() -> TestClient {
  as_user("ops").with_header("authorization", "Bearer {operator_token}")
}

// Registers a party, and returns a client that has its key.
pub fn register(name: Str) -> TestClient {
  expect operator().post("/parties", json.object().put("name", name).finish()).status() == 201
  as_user(name).with_login(operator().post("/parties/{name}/keys", ""))
}

// Returns the path of a party's first key.
pub fn key_path(party: Str) -> Text {
  listed = operator().get("/parties")
  for at in 0..listed.int_at("parties.size") {
    if listed.text_at("parties.{at}.name") == party {
      return "/parties/{party}/keys/{listed.text_at("parties.{at}.keys.0.id")}"
    }
  }

  panic("there's no such party")
}

pub fn open_channel(name: Str, sender: Str, receiver: Str) -> Reply {
  body = json.object().put("name", name).put("sender", sender).put("receiver", receiver)
  operator().post("/channels", body.finish())
}

// Returns the company and its bank. The channel "payouts" goes to the bank, and "statements" comes
// back.
pub fn set_up() -> (TestClient, TestClient) {
  clients = (register("paylo"), register("bank"))
  expect open_channel("payouts", "paylo", "bank").status() == 201
  expect open_channel("statements", "bank", "paylo").status() == 201
  clients
}

// Returns paylo, gtb and zenith. paylo sends to gtb on "pay" and "fund", and "statement" comes
// back.
pub fn set_up_two_banks() -> (TestClient, TestClient, TestClient) {
  clients = (register("paylo"), register("gtb"), register("zenith"))
  for name in ["pay", "fund"] { expect open_channel(name, "paylo", "gtb").status() == 201 }
  expect open_channel("statement", "gtb", "paylo").status() == 201
  clients
}

// `path` is what follows /channels/.
pub fn upload(sender: TestClient, path: Str, bytes: [u8]) -> Reply {
  sender.call_with_bytes("PUT", "/channels/{path}", bytes)
}

// Deposits a new file whose bytes are its channel and number, and expects it to get in.
pub fn send(sender: TestClient, channel: Str, number: Int) {
  expect upload(sender, "{channel}/files/{number}", "{channel} {number}").status() == 201
}

// Like `send`, for a file that waits for another, such as "statements:1".
pub fn send_after(sender: TestClient, channel: Str, number: Int, prerequisite: Str) {
  expect try_send_after(sender, channel, number, prerequisite).status() == 201
}

// Like `send`, for a file that has a cut-off.
pub fn send_by(sender: TestClient, channel: Str, number: Int, cutoff: Moment) {
  expect try_send_by(sender, channel, number, cutoff).status() == 201
}

// These two make the same deposits, and leave the reply for the test to check.
pub fn try_send_after(sender: TestClient, channel: Str, number: Int, prerequisite: Str) -> Reply {
  upload(sender, "{channel}/files/{number}?after={prerequisite}", "{channel} {number}")
}

pub fn try_send_by(sender: TestClient, channel: Str, number: Int, cutoff: Moment) -> Reply {
  upload(sender, "{channel}/files/{number}?cutoff={cutoff}", "{channel} {number}")
}

// Picks up a file that's due, and returns its number and revision.
pub fn collect(receiver: TestClient, channel: Str) -> (Int, Int) {
  reply = receiver.post("/channels/{channel}/pickup", "")
  expect reply.json_at("is_repeat") == "false"
  (reply.int_at("file.number"), reply.int_at("file.revision"))
}

pub fn has_nothing_due(receiver: TestClient, channel: Str) -> Bool {
  receiver.post("/channels/{channel}/pickup", "").status() == 204
}

pub fn revision_path(channel: Str, number: Int, revision: Int = 1) -> Text {
  "/channels/{channel}/files/{number}/revisions/{revision}"
}

pub fn fetch(client: TestClient, channel: Str, number: Int, revision: Int = 1) -> Reply {
  client.get("{revision_path(channel, number, revision)}/content")
}

// Posts an action. Only a recall and a rejection send the reason.
pub fn post_action(
  client: TestClient,
  action: Action,
  channel: Str,
  number: Int,
  revision: Int = 1,
  reason: Str = "",
) -> Reply {
  body = if action is :recall | :reject { json.object().put("reason", reason).finish() } else { "" }
  client.post("{revision_path(channel, number, revision)}/{action.name.replace("_", "-")}", body)
}

pub fn accept(receiver: TestClient, channel: Str, number: Int, revision: Int = 1) -> Reply {
  post_action(receiver, :accept, channel, number, revision)
}

pub fn reject(receiver: TestClient, channel: Str, number: Int, revision: Int = 1) -> Reply {
  post_action(receiver, :reject, channel, number, revision, "bad totals")
}

pub fn recall(sender: TestClient, channel: Str, number: Int, revision: Int = 1) -> Reply {
  post_action(sender, :recall, channel, number, revision, "wrong day")
}

// Sends a correction whose bytes are its channel, number and revision.
pub fn correct(sender: TestClient, channel: Str, number: Int, revision: Int) -> Reply {
  path = "{channel}/files/{number}/revisions/{revision}"
  upload(sender, path, "{channel} {number} revision {revision}")
}

// Corrects a file that has one revision, again and again until it has this many.
pub fn correct_up_to(sender: TestClient, channel: Str, number: Int, last: Int) {
  for revision in 2..=last {
    expect correct(sender, channel, number, revision).status() == 201
  }
}

// Returns a time this far ahead of the server's clock.
pub fn time_in(delay: Duration) -> Moment { Moment.from_ms(checkpoint().at) + delay }

// Like `correct`, for a revision that has a cut-off.
pub fn correct_by(
  sender: TestClient,
  channel: Str,
  number: Int,
  revision: Int,
  cutoff: Moment,
) -> Reply {
  path = "{channel}/files/{number}/revisions/{revision}?cutoff={cutoff}"
  upload(sender, path, "{channel} {number} revision {revision}")
}

pub fn reoffer(
  sender: TestClient,
  channel: Str,
  number: Int,
  revision: Int = 1,
  query: Str = "",
  reason: Str = "funded now",
) -> Reply {
  body = json.object().put("reason", reason).finish()
  sender.post("{revision_path(channel, number, revision)}/reoffer{query}", body)
}

// Returns a refusal's status and code.
pub fn refusal(reply: Reply) -> (Int, Text) { (reply.status(), reply.text_at("error")) }
