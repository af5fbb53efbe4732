// Helpers for the tests that run the real server on a simulated network, disk and clock.
import json
import server/scenarios { Reply, TestClient, as_user }
import ./main

const operator_token = "an-operator-token-for-tests"

pub fn with_server(scene: fn()) {
  scenarios.run(main.main, settings: ["OPERATOR_TOKENS=ops:{operator_token}"], scene)
}

pub fn operator() -> TestClient {
  as_user("ops").with_header("authorization", "Bearer {operator_token}")
}

// Registers a party, and returns a client that has its key.
pub fn register(name: Str) -> TestClient {
  expect operator().post("/parties", json.object().put("name", name).finish()).status() == 201
  as_user(name).with_login(operator().post("/parties/{name}/keys", ""))
}

pub fn open_channel(name: Str, sender: Str, receiver: Str) -> Reply {
  body = json.object().put("name", name).put("sender", sender).put("receiver", receiver)
  operator().post("/channels", body.finish())
}

// Returns the company and its bank. The channel "payouts" goes to the bank, and "statements" comes
// back.
pub fn set_up() -> (TestClient, TestClient) {
  clients = (register("paylo"), register("bank"))
  expect open_channel("payouts", "paylo", "bank").status() == 201
  expect open_channel("statements", "bank", "paylo").status() == 201
  clients
}

// `path` is what follows /channels/.
pub fn upload(sender: TestClient, path: Str, bytes: [u8]) -> Reply {
  sender.call_with_bytes("PUT", "/channels/{path}", bytes)
}
