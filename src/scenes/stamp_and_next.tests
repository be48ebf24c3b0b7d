// Stamping an errand and starting the visit's next one in the same step (rules 2 and 13).
import tasks
import server/scenarios { Reply, anonymous, kill, start }
import ../main { with_server }
import ./helpers/bodies { TestHousehold, extra_at, family, school_family, solo }
import ./helpers/clients {
  add_extra, arrive, call, call_and_stamp, column, end_job, errands_with, front_desk, next_action,
  register, resident, slip_of, staff, stamp_and_next, waive,
}

// The household also has a seal to register at that window, and an errand ready at `my_number`.
fn call_for_certificate() -> Reply {
  household = solo.having(["wants_certificate", "wants_seal", "has_my_number_cards"])
  arrive(household.bringing(["seal", "my_number_cards"]))
  register()
  job = call("aoki", "residents")
  expect job.text_at("errand") == "get_certificate"
  job
}

// Baba calls ticket 1 for its only errand at `desk`, and Aoki calls ticket 2 for the first of two.
// Returns Baba's job.
fn call_senior_and_junior(desk: Str) -> Reply {
  for ticket in 1..=2 {
    arrive(solo)
    for _ in 0..ticket {
      expect add_extra("baba", ticket, extra_at(desk)).status() == 201
    }
  }

  senior = call("baba", desk)
  expect senior.int_at("ticket") == 1 and call("aoki", desk).int_at("ticket") == 2
  senior
}

fn stamp_and_next_with_key(errand: Str) -> Reply {
  clerk = staff("aoki").with_header("idempotency-key", "key-{errand}")
  clerk.post("/visits/1/errands/{errand}/stamp-and-next", "")
}

test "a clerk goes on to the household's next errand, and never to another visit's" with scenarios {
  with_server(() => {
    _ = call_for_certificate()
    job = stamp_and_next("aoki")
    expect job.status() == 200 and staff("aoki").get("/work").body == job.body
    expect job.int_at("ticket") == 1 and job.text_at("errand") == "register_seal"
    seen = slip_of(1)
    expect column(seen, "errands", "status")[2..] == ["done", "in_progress", "ready"]
    expect seen.text_at("errands.2.stamp.clerk") == "aoki"
    expect seen.text_at("errands.3.started.clerk") == "aoki"
    expect seen.text_at("next.action") == "go_to" and seen.text_at("next.desk") == "residents"
    expect call("baba", "my_number").status() == 204

    arrive(TestHousehold { ages: [30] })
    expect stamp_and_next("aoki").status() == 204 and staff("aoki").get("/work").status() == 204
    expect errands_with(slip_of(1), "done").has("register_seal")
    expect errands_with(slip_of(2), "ready") == ["file_move_in"]
    expect call("baba", "my_number").int_at("ticket") == 1
  })
}

test "stamp-and-next skips what's waived or blocked, and goes back for what's now ready"
    with scenarios {
  with_server(() => {
    arrive(family.having(["pregnant"]).bringing(["bank_details", "proof_of_pregnancy"]))
    register()
    _ = call_and_stamp("aoki", "back_office")
    expect waive("aoki", 1, "get_checkup_vouchers").status() == 200
    expect add_extra("baba", 1, extra_at("children")).status() == 201
    expect call("aoki", "children").text_at("errand") == "claim_child_allowance"
    expect stamp_and_next("aoki").text_at("errand") == "extra_1"
    expect staff("aoki").put("/visits/1/documents/employer_insurance", "").status() == 200
    expect stamp_and_next("aoki").text_at("errand") == "get_child_medical_card"
    expect stamp_and_next("aoki").status() == 204 and next_action(1) == "finished"
  })
}

test "the back office goes on to what its stamp made ready, with the resident away" with scenarios {
  with_server(() => {
    arrive(school_family)
    _ = call_and_stamp("aoki", "residents")
    expect front_desk().post("/visits/1/leave", "").status() == 200
    expect call("aoki", "back_office").text_at("errand") == "enter_register"
    expect stamp_and_next("aoki").text_at("errand") == "check_income"
    expect stamp_and_next("aoki").text_at("errand") == "assign_school"
    expect stamp_and_next("aoki").status() == 204 and slip_of(1).json_at("is_present") == "false"
  })
}

test "stamp-and-next never starts an errand at another desk" with scenarios {
  with_server(() => {
    arrive(solo.having(["no_employer_insurance"]).bringing(["pension_number"]))
    register()
    expect call("aoki", "insurance").text_at("errand") == "join_insurance"
    expect stamp_and_next("aoki").text_at("errand") == "join_pension"
    expect stamp_and_next("aoki").status() == 204
    expect errands_with(slip_of(1), "ready") == ["prepare_insurance"]
    expect errands_with(slip_of(1), "pending") == ["collect_insurance"]
    expect next_action(1) == "wait_for_back_office"
  })
}

test "stamp-and-next is refused just as a stamp is, and a plain stamp starts nothing"
    with scenarios {
  with_server(() => {
    job = call_for_certificate()
    before = slip_of(1)
    refusals = [
      (staff("baba"), "1/errands/get_certificate", 403),
      (front_desk(), "1/errands/get_certificate", 403),
      (resident("sato", 1), "1/errands/get_certificate", 403),
      (anonymous(), "1/errands/get_certificate", 401),
      (staff("aoki"), "1/errands/register_seal", 409),
      (staff("aoki"), "1/errands/file_move_in", 409),
      (staff("aoki"), "1/errands/extra_1", 404),
      (staff("aoki"), "2/errands/get_certificate", 404),
    ]
    for (caller, path, status) in refusals {
      reply = caller.post("/visits/{path}/stamp-and-next", "")
      expect reply.status() == status and reply.body == caller.post("/visits/{path}/stamp", "").body
      if status == 409 { expect reply.text_at("error") == "not_started" }
      expect slip_of(1).body == before.body
    }

    stamped = end_job("aoki", job, "stamp")
    expect stamped.body == slip_of(1).body
    expect errands_with(stamped, "ready") == ["register_seal", "update_my_number"]
  })
}

test "stamp-and-next only stamps if the desk could call an earlier ticket" with scenarios {
  desk = each("welfare", "back_office")
  with_server(() => {
    expect end_job("baba", call_senior_and_junior(desk), "release").status() == 200
    before = slip_of(1)
    expect stamp_and_next("aoki").status() == 204 and slip_of(1).body == before.body
    expect column(slip_of(2), "errands", "status")[2..] == ["done", "ready"]
    expect call("aoki", desk).int_at("ticket") == 1
  })
}

test "stamp-and-next doesn't wait for an earlier ticket that the desk can't call" with scenarios {
  senior_is = each("busy", "away", "only in another queue")
  with_server(() => {
    expect end_job("baba", call_senior_and_junior("welfare"), "release").status() == 200
    change = match senior_is {
      "busy" => call("baba", "residents")
      "away" => front_desk().post("/visits/1/leave", "")
      else => waive("baba", 1, "extra_1")
    }

    expect change.int_at("ticket") == 1
    job = stamp_and_next("aoki")
    expect job.int_at("ticket") == 2 and job.text_at("errand") == "extra_2"
  })
}

test "no other window calls a resident while their clerk goes on" with scenarios {
  with_server(() => {
    job = call_for_certificate()
    replies = simulate(only: [], () => tasks.map_index(3, i => match i {
      0 => end_job("aoki", job, "stamp-and-next")
      1 => call("baba", "my_number")
      else => call("chiba", "residents")
    }))

    expect replies.map(reply => reply.status()) == [200, 204, 204]
    expect errands_with(slip_of(1), "in_progress") == ["register_seal"]
  })
}

test "stamp-and-next twice at once, with no key, stamps and starts only one errand" with scenarios {
  with_server(() => {
    job = call_for_certificate()
    replies = simulate(only: [], () => {
      tasks.map_index(2, _ => end_job("aoki", job, "stamp-and-next"))
    })

    expect replies.map(reply => reply.status()).sorted() == [200, 409]
    expect column(slip_of(1), "errands", "status")[2..] == ["done", "in_progress", "ready"]
  })
}

test "the errand that a clerk went on to is held through a retry and a restart" with scenarios {
  with_server(() => {
    _ = call_for_certificate()
    job = stamp_and_next_with_key("get_certificate")
    expect job.text_at("errand") == "register_seal"
    expect stamp_and_next_with_key("get_certificate").body == job.body

    kill()
    start([])
    expect staff("aoki").get("/work").body == job.body
    released = end_job("aoki", job, "release")
    expect column(released, "errands", "status")[2..] == ["done", "ready", "ready"]
    expect stamp_and_next_with_key("get_certificate").body == job.body
    expect slip_of(1).body == released.body
  })
}

test "a retry after a 204 doesn't start an errand that has become ready since" with scenarios {
  with_server(() => {
    _ = call_for_certificate()
    expect stamp_and_next("aoki").status() == 200
      and stamp_and_next_with_key("register_seal").status() == 204
    added = add_extra("baba", 1, extra_at("residents"))
    expect stamp_and_next_with_key("register_seal").status() == 204
      and slip_of(1).body == added.body
  })
}

test "whatever fails, the stamp and the next errand's start are saved together" with scenarios {
  with_server(() => {
    _ = call_for_certificate()
    before = slip_of(1)
    reply = simulate(() => stamp_and_next_with_key("get_certificate"))
    saved = slip_of(1)

    expect stamp_and_next_with_key("get_certificate").text_at("errand") == "register_seal"
    after = slip_of(1)
    expect column(after, "errands", "status")[2..] == ["done", "in_progress", "ready"]
    expect saved.body == after.body or (saved.body == before.body and reply.end is not :status(200))
  })
}
