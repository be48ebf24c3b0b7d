// Who may see and do what (rule 7). generated.tests also tries every route as every caller.
import server/scenarios { Reply, anonymous, as_user }
import server/two_worlds
import ../main { with_server }
import ./helpers/bodies { dog_owner, extra_at, waiver_body }
import ./helpers/clients {
  arrive, call, call_and_stamp, correct, end_job, front_desk, resident, slip_of, staff, waive,
}

// Opens tickets 2 to 6. The last has a circumstance that no queue shows until it has registered.
fn open_five_visits(name: Str, circumstance: Str) -> Reply {
  household = dog_owner.named(name)
  for _ in 0..4 { arrive(household) }
  front_desk().post("/visits", household.having([circumstance]).visit_body())
}

// Leaves those five finished, gone home, with the back office, at a window and waiting.
fn spread_around_the_hall() {
  for desk in ["residents", "back_office", "animals"] {
    expect call_and_stamp("baba", desk).int_at("ticket") == 2
  }

  expect end_job("baba", call("baba", "residents"), "no-show").int_at("ticket") == 3
  expect call_and_stamp("baba", "residents").int_at("ticket") == 4
  expect call("chiba", "back_office").int_at("ticket") == 4
  expect call("baba", "residents").int_at("ticket") == 5
}

test "only reception opens a visit" with scenarios {
  with_server(() => {
    expect anonymous().post("/visits", dog_owner.visit_body()).status() == 401
    expect staff("aoki").post("/visits", dog_owner.visit_body()).status() == 403
  })
}

test "a clerk can't do reception's other jobs" with scenarios {
  with_server(() => {
    arrive(dog_owner)
    expect staff("aoki").post("/plan", `{"origin":"abroad","ages":[30]}`).status() == 403
    expect staff("aoki").post("/visits/1/return", `{"brought":[]}`).status() == 403
    expect staff("aoki").post("/visits/1/token", "").status() == 403
  })
}

test "a token shows one resident's slip, until it's replaced" with scenarios {
  with_server(() => {
    for _ in 0..2 { arrive(dog_owner) }
    (first, second) = (resident("first", 1), resident("second", 2))
    expect first.get("/slip").body == slip_of(1).body
    expect second.get("/slip").int_at("ticket") == 2
    expect second.get("/visits/1").status() == 403
    expect second.post("/desks/residents/call", "").status() == 403
    for action in ["stamp", "stamp-and-next", "release", "no-show"] {
      expect second.post("/visits/2/errands/file_move_in/{action}", "").status() == 403
    }

    expect second.post("/visits/2/errands", extra_at("welfare")).status() == 403
    expect second.put("/visits/2/errands/register_dog/waiver", waiver_body("Not needed")).status()
      == 403
    expect second.delete("/visits/2/errands/register_dog/waiver").status() == 403
    expect anonymous().get("/slip").status() == 401
    expect front_desk().get("/slip").status() == 403

    expect resident("first", 1).get("/slip").int_at("ticket") == 1
    expect first.get("/slip").status() == 401
  })
}

// In one world the five share a name with the residents around them, so a match would show too.
test "no reply to the public or a resident depends on another household's name" with scenarios {
  set_time_limit(5m)
  two_worlds.run(with_server, worlds => {
    arrive(dog_owner)
    expect call("aoki", "residents").int_at("ticket") == 1

    // This resident can't have a token yet. What they're sent once they do is compared by name.
    behind = as_user("behind").with_header("authorization", "Bearer none-yet")
    _ = worlds.secretly_either(
      owner: front_desk(),
      outsiders: [resident("ahead", 1), behind, anonymous()],
      () => open_five_visits("Sato", "pregnant"),
      () => open_five_visits("安倍 Hanako", "wants_seal"),
    )
    arrive(dog_owner)
    spread_around_the_hall()
    expect resident("behind", 7).get("/slip").int_at("queues.0.ahead") == 1

    // The outsiders copy these two requests, which the test can't make up by itself.
    expect correct("rei", 1, dog_owner).status() == 200
    expect waive("rei", 1, "register_dog").status() == 200
  })
}
