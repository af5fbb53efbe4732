import server/scenarios { anonymous, kill, start }
import ./scenes { operator, with_server }

test "an operator registers a party once, and it survives a crash" with scenarios {
  with_server(() => {
    expect anonymous().post("/parties", `{"name":"paylo"}`).status() == 401
    expect operator().post("/parties", `{"name":"Pay Lo"}`).status() == 400
    expect operator().post("/parties", `{"name":"paylo"}`).status() == 201

    kill()
    start([])
    expect operator().post("/parties", `{"name":"paylo"}`).text_at("error") == "taken"
  })
}
