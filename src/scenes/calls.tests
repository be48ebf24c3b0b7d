// Calling, stamping and releasing errands, and who can be called when (rules 1 to 3).
import tasks
import server/scenarios { anonymous }
import ../main { with_server }
import ./helpers/bodies { TestHousehold, dog_owner }
import ./helpers/clients { arrive, call, correct, end_job, front_desk, register, slip_of, staff }

test "a clerk takes one errand at a time, and stamps it once" with scenarios {
  with_server(() => {
    for _ in 0..2 { arrive(dog_owner) }
    expect call("baba", "back_office").status() == 204
    expect call("baba", "canteen").status() == 404

    job = call("aoki", "residents")
    expect job.int_at("ticket") == 1 and job.text_at("errand") == "file_move_in"
    expect call("aoki", "animals").text_at("error") == "already_working"
    expect staff("aoki").get("/work").body == job.body

    expect end_job("aoki", job, "stamp").text_at("errands.0.stamp.clerk") == "aoki"
    expect end_job("aoki", job, "stamp").text_at("error") == "not_started"
    expect end_job("rei", job, "release").text_at("error") == "not_started"
    expect staff("aoki").get("/work").status() == 204
    expect call("baba", "back_office").text_at("errand") == "enter_register"
  })
}

test "only its clerk stamps an errand, but reception can release it" with scenarios {
  with_server(() => {
    for _ in 0..2 { arrive(dog_owner) }
    job = call("aoki", "residents")
    expect end_job("baba", job, "stamp").status() == 403
    expect end_job("baba", job, "release").status() == 403
    expect end_job("baba", job, "no-show").status() == 403
    expect end_job("rei", job, "stamp").status() == 403
    expect end_job("rei", job, "release").status() == 200
    expect call("baba", "residents").int_at("ticket") == 1
    expect end_job("aoki", job, "stamp").status() == 403
  })
}

test "the back office goes on while the resident is away, and the windows don't" with scenarios {
  with_server(() => {
    arrive(dog_owner)
    job = call("aoki", "residents")
    expect front_desk().post("/visits/1/leave", "").text_at("error") == "at_window"
    expect end_job("aoki", job, "stamp").status() == 200
    expect front_desk().post("/visits/1/leave", "").json_at("is_present") == "false"
    expect call("baba", "animals").status() == 204

    task = call("chiba", "back_office")
    expect end_job("chiba", task, "no-show").text_at("error") == "not_a_window"

    // This time the photo ID was left at home.
    expect front_desk().post("/visits/1/return", `{"brought":["dog_papers"]}`).status() == 200
    expect call("baba", "animals").status() == 204
    expect staff("baba").put("/visits/1/documents/photo_id", "").status() == 200
    expect call("baba", "animals").int_at("ticket") == 1
    expect end_job("chiba", task, "stamp").status() == 200
  })
}

test "a resident who misses a call is skipped, and keeps their place on return" with scenarios {
  with_server(() => {
    for _ in 0..3 { arrive(dog_owner) }
    expect end_job("aoki", call("aoki", "residents"), "no-show").status() == 200
    expect call("baba", "animals").int_at("ticket") == 2
    expect front_desk().post("/visits/1/return", `{"brought":["photo_id","passports"]}`).status()
      == 200
    expect call("aoki", "residents").int_at("ticket") == 1
  })
}

test "two back-office tasks go on while the resident is at a window" with scenarios {
  with_server(() => {
    arrive(TestHousehold { ..dog_owner, ages: [30, 8] })
    register()
    expect call("aoki", "animals").text_at("errand") == "register_dog"
    income = call("baba", "back_office")
    expect income.text_at("errand") == "check_income"
    expect call("chiba", "back_office").text_at("errand") == "assign_school"
    expect anonymous().get("/board").json_at("desks.7.serving") == "[1]"
    expect end_job("baba", income, "stamp").text_at("next.desk") == "animals"
    expect slip_of(1).text_at("next.message") == "Please go to Window 7: Animals."
    expect anonymous().get("/board").json_at("desks.7.serving") == "[1]"
  })
}

test "when three clerks call at once, each of two residents goes to one of them" with scenarios {
  with_server(() => {
    for _ in 0..2 { arrive(dog_owner) }
    callers = [("aoki", "residents"), ("baba", "animals"), ("chiba", "residents")]
    replies = simulate(only: [], () => tasks.map_index(3, i => call(callers[i].0, callers[i].1)))
    called = replies.filter(reply => reply.status() == 200).map(reply => reply.int_at("ticket"))
    expect called.sorted() == [1, 2] and replies.any(reply => reply.status() == 204)
  })
}

test "when a call races a change that rules it out, just one of them happens" with scenarios {
  rival = each("leave", "mark missing", "correct", "delete")
  with_server(() => {
    arrive(dog_owner)
    replies = simulate(only: [], () => tasks.map_index(2, i => match (i, rival) {
      (0, _) => call("aoki", "animals")
      (_, "leave") => front_desk().post("/visits/1/leave", "")
      (_, "mark missing") => front_desk().delete("/visits/1/documents/dog_papers")
      (_, "correct") => correct("aoki", 1, dog_owner.not_having("has_dog"), drop: ["register_dog"])
      else => front_desk().delete("/visits/1")
    }))

    statuses = replies.map(reply => reply.status())
    changed = if rival == "delete" { 204 } else { 200 }
    expect statuses == [200, 409] or statuses == [204, changed]
    expect staff("aoki").get("/work").status() == statuses[0]
  })
}
