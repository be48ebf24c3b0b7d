// These tests run the real server on a simulated network, disk and clock.
import server/scenarios { Reply, TestClient, anonymous, as_user, kill, start }

fn token_list(names: [Str]) -> Text {
  names.map(name => "{name}:{name}-0123456789abcdef").join(",")
}

fn with_server(scene: fn()) {
  staff_settings: List<Text> = [
    "RECEPTION_TOKENS={token_list(["rei"])}",
    "CLERK_TOKENS={token_list(["aoki", "baba", "chiba"])}",
  ]
  scenarios.run(main, settings: staff_settings, scene)
}

fn staff(name: Str) -> TestClient {
  as_user(name).with_header("authorization", "Bearer {name}-0123456789abcdef")
}

fn front_desk() -> TestClient { staff("rei") }

// One field of each item of a list in the reply.
fn column(reply: Reply, list: Str, field: Str) -> List<Text> {
  List.filled_by(reply.int_at("{list}.size"), at => reply.text_at("{list}.{at}.{field}"))
}

// This household can start at either of two windows: residents and animals.
const dog_owner = `{"name":"Sato","household":{"origin":"abroad","ages":[30],"circumstances":["has_dog"]},"brought":["photo_id","passports","dog_papers"]}`

test "tickets are given out in order, even across a crash" with scenarios {
  with_server(() => {
    expect front_desk().post("/visits", dog_owner).int_at("ticket") == 1
    kill()
    start([])
    expect front_desk().post("/visits", dog_owner).int_at("ticket") == 2
  })
}

test "only reception opens a visit" with scenarios {
  with_server(() => {
    expect anonymous().post("/visits", dog_owner).status() == 401
    expect staff("aoki").post("/visits", dog_owner).status() == 403
  })
}

test "reception sees which documents to ask for" with scenarios {
  with_server(() => {
    plan = front_desk().post("/plan", `{"origin":"abroad","ages":[30],"circumstances":["has_dog"]}`)
    expect column(plan, "errands", "errand") == ["file_move_in", "enter_register", "register_dog"]
    expect column(plan, "bring", "document") == ["photo_id", "passports", "dog_papers"]
    expect front_desk().post("/plan", `{"origin":"abroad","ages":[]}`).status() == 400
    expect front_desk().post("/plan", `{"origin":"abroad","ages":[-1]}`).status() == 400
  })
}

test "a document that the town issues can't be handed in" with scenarios {
  with_server(() => {
    forged = dog_owner.replace("passports", "resident_record")
    expect front_desk().post("/visits", forged).status() == 400
  })
}
