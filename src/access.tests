// These tests find each route by themselves, including any that's added later.
import server/access_test { Customer }
import server/request_search
import server/scenarios { as_user }
import ./scenes {
  accept, collect, correct, fetch, open_channel, operator, post_action, recall, register, reject,
  reoffer, send, send_after, with_server,
}

// A customer is a company and its bank, whose channel has files at several stages.
fn set_up_customer(name: Str) -> Customer {
  (company, bank) = (register("{name}-co"), register("{name}-bank"))
  channel = "{name}-payouts"
  expect open_channel(channel, "{name}-co", "{name}-bank").status() == 201
  for number in 1..=3 { send(company, channel, number) }
  send_after(company, channel, 4, "{channel}:1")
  expect correct(company, channel, 4, 2).status() == 201

  expect collect(bank, channel) == (1, 1) and fetch(bank, channel, 1).status() == 200
  expect recall(company, channel, 1).status() == 202
  expect post_action(bank, :refuse_recall, channel, 1).status() == 200
  expect accept(bank, channel, 1).status() == 200
  expect collect(bank, channel) == (2, 1) and reject(bank, channel, 2).status() == 200
  expect collect(bank, channel) == (3, 1) and recall(company, channel, 3).status() == 202
  expect post_action(bank, :agree_recall, channel, 3).status() == 200
  expect reoffer(company, channel, 3, 1, "?cutoff=2099-01-01T00:00:00Z").status() == 201

  spare_key = operator().post("/parties/{name}-co/keys", "")
  revoke = operator().new_request("DELETE", "/parties/{name}-co/keys/{spare_key.text_at("id")}", "")
  Customer {
    people: [company, bank],
    staff: [operator()],
    staff_only: ["/parties/*", "POST /channels"],
    leavers: [(as_user("{name}-spare").with_login(spare_key), revoke)],
  }
}

test "each route keeps one company and its bank from another's files" with scenarios {
  set_time_limit(5m)
  access_test.run(with_server, set_up_customer)
}

test "no sequence of requests breaks a rule" (seed: request_search.Seed) with scenarios {
  request_search.run(with_server, seed, set_up_customer)
}
