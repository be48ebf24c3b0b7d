// These tests run the real server on a simulated network, disk and clock.
import server/scenarios { TestClient, anonymous, as_user, kill, start }

fn token_list(names: [Str]) -> Text {
  names.map(name => "{name}:{name}-0123456789abcdef").join(",")
}

fn with_server(scene: fn()) {
  staff_settings: List<Text> = [
    "RECEPTION_TOKENS={token_list(["rei"])}",
    "CLERK_TOKENS={token_list(["aoki", "baba", "chiba"])}",
  ]
  scenarios.run(main, settings: staff_settings, scene)
}

fn staff(name: Str) -> TestClient {
  as_user(name).with_header("authorization", "Bearer {name}-0123456789abcdef")
}

fn front_desk() -> TestClient { staff("rei") }

test "tickets are given out in order, even across a crash" with scenarios {
  with_server(() => {
    expect front_desk().post("/visits", `{"name":"Sato"}`).int_at("ticket") == 1
    kill()
    start([])
    expect front_desk().post("/visits", `{"name":"Ito"}`).int_at("ticket") == 2
  })
}

test "only reception opens a visit" with scenarios {
  with_server(() => {
    expect anonymous().post("/visits", `{"name":"Sato"}`).status() == 401
    expect staff("aoki").post("/visits", `{"name":"Sato"}`).status() == 403
  })
}
