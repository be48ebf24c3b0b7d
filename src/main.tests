// These tests run the real server on a simulated network, disk and clock.
import tasks
import server/scenarios { Reply, TestClient, anonymous, as_user, kill, start }

fn token_list(names: [Str]) -> Text {
  names.map(name => "{name}:{name}-0123456789abcdef").join(",")
}

fn with_server(scene: fn()) {
  staff_settings: List<Text> = [
    "RECEPTION_TOKENS={token_list(["rei"])}",
    "CLERK_TOKENS={token_list(["aoki", "baba", "chiba"])}",
  ]
  scenarios.run(main, settings: staff_settings, scene)
}

fn staff(name: Str) -> TestClient {
  as_user(name).with_header("authorization", "Bearer {name}-0123456789abcdef")
}

fn front_desk() -> TestClient { staff("rei") }

// One field of each item of a list in the reply.
fn column(reply: Reply, list: Str, field: Str) -> List<Text> {
  List.filled_by(reply.int_at("{list}.size"), at => reply.text_at("{list}.{at}.{field}"))
}

fn call(clerk: Str, desk: Str) -> Reply { staff(clerk).post("/desks/{desk}/call", "") }

// Ends the errand that `call` replied with, as by "stamp" or "release".
fn end_job(clerk: Str, job: Reply, action: Str) -> Reply {
  staff(clerk).post("/visits/{job.int_at("ticket")}/errands/{job.text_at("errand")}/{action}", "")
}

fn open_visits(count: Int, body: Str) {
  for _ in 0..count { expect front_desk().post("/visits", body).status() == 201 }
}

// This household can start at either of two windows: residents and animals.
const dog_owner = `{"name":"Sato","household":{"origin":"abroad","ages":[30],"circumstances":["has_dog"]},"brought":["photo_id","passports","dog_papers"]}`

test "tickets are given out in order, even across a crash" with scenarios {
  with_server(() => {
    expect front_desk().post("/visits", dog_owner).int_at("ticket") == 1
    kill()
    start([])
    expect front_desk().post("/visits", dog_owner).int_at("ticket") == 2
  })
}

test "only reception opens a visit" with scenarios {
  with_server(() => {
    expect anonymous().post("/visits", dog_owner).status() == 401
    expect staff("aoki").post("/visits", dog_owner).status() == 403
  })
}

test "reception sees which documents to ask for" with scenarios {
  with_server(() => {
    plan = front_desk().post("/plan", `{"origin":"abroad","ages":[30],"circumstances":["has_dog"]}`)
    expect column(plan, "errands", "errand") == ["file_move_in", "enter_register", "register_dog"]
    expect column(plan, "bring", "document") == ["photo_id", "passports", "dog_papers"]
    expect front_desk().post("/plan", `{"origin":"abroad","ages":[]}`).status() == 400
    expect front_desk().post("/plan", `{"origin":"abroad","ages":[-1]}`).status() == 400
  })
}

test "a document that the town issues can't be handed in" with scenarios {
  with_server(() => {
    forged = dog_owner.replace("passports", "resident_record")
    expect front_desk().post("/visits", forged).status() == 400
  })
}

test "a clerk takes one errand at a time, and stamps it once" with scenarios {
  with_server(() => {
    open_visits(2, dog_owner)
    expect call("baba", "back_office").status() == 204
    expect call("baba", "canteen").status() == 404

    job = call("aoki", "residents")
    expect job.int_at("ticket") == 1 and job.text_at("errand") == "file_move_in"
    expect call("aoki", "animals").text_at("error") == "already_working"
    expect staff("aoki").get("/work").body == job.body

    expect end_job("aoki", job, "stamp").text_at("errands.0.stamp.clerk") == "aoki"
    expect end_job("aoki", job, "stamp").text_at("error") == "not_started"
    expect end_job("rei", job, "release").text_at("error") == "not_started"
    expect staff("aoki").get("/work").status() == 204
    expect call("baba", "back_office").text_at("errand") == "enter_register"
  })
}

test "only its clerk stamps an errand, but reception can release it" with scenarios {
  with_server(() => {
    open_visits(2, dog_owner)
    job = call("aoki", "residents")
    expect end_job("baba", job, "stamp").status() == 403
    expect end_job("baba", job, "release").status() == 403
    expect end_job("rei", job, "stamp").status() == 403
    expect end_job("rei", job, "release").status() == 200
    expect call("baba", "residents").int_at("ticket") == 1
    expect end_job("aoki", job, "stamp").status() == 403
  })
}

test "when three clerks call at once, each of two residents goes to one of them" with scenarios {
  with_server(() => {
    open_visits(2, dog_owner)
    callers = [("aoki", "residents"), ("baba", "animals"), ("chiba", "residents")]
    replies = simulate(only: [], () => tasks.map_index(3, i => call(callers[i].0, callers[i].1)))
    called = replies.filter(reply => reply.status() == 200).map(reply => reply.int_at("ticket"))
    expect called.sorted() == [1, 2] and replies.any(reply => reply.status() == 204)
  })
}
