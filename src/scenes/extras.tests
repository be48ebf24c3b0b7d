// Errands that a clerk adds to one slip, and what a correction does to them (rule 10).
import tasks
import server/scenarios { anonymous }
import ../main { with_server }
import ./helpers/bodies { TestHousehold, extra_at, insurance_errands, solo }
import ./helpers/clients {
  add_extra, arrive, call, call_and_stamp, call_uninsured_family, column, correct, end_job,
  errands_with, expect_refused, front_desk, next_action, register, restore, slip_of, waive,
}

test "an extra is queued under its visit's ticket, like any other errand" with scenarios {
  with_server(() => {
    arrive(solo)
    arrive(TestHousehold { ages: [70] })
    for _ in 0..2 { register() }
    expect next_action(1) == "finished"
    expect slip_of(2).json_at("queues") == `[{"desk":"welfare","ahead":0}]`

    expect add_extra("baba", 1, extra_at("welfare")).status() == 201
    expect add_extra("baba", 1, extra_at("animals")).json_at("errands.3")
      == `{"errand":"extra_2","title":"Ask about parking","desk":"animals","needs":[],"produces":[],"status":"ready","blocked_by":[]}`
    expect slip_of(2).json_at("queues") == `[{"desk":"welfare","ahead":1}]`

    job = call("aoki", "welfare")
    expect job.int_at("ticket") == 1 and job.text_at("errand") == "extra_1"
    expect call("baba", "animals").status() == 204
    shown = anonymous().get("/board")
    expect shown.json_at("desks.5.serving") == "[1]" and not shown.contains("parking")
    expect end_job("aoki", job, "no-show").text_at("next.action") == "return_to_reception"
  })
}

test "a slip takes twenty extras, each with a title and a desk" with scenarios {
  with_server(() => {
    expect add_extra("baba", 1, extra_at("welfare")).status() == 404
    arrive(solo)
    for title in ["", " ", "題".repeat(201)] {
      expect add_extra("baba", 1, extra_at("welfare", title: title)).status() == 400
    }

    expect add_extra("baba", 1, extra_at("canteen")).status() == 400
    expect add_extra("baba", 1, extra_at("welfare", needs: ["library_card"])).status() == 400
    for number in 1..=20 {
      expect add_extra("baba", 1, extra_at("welfare")).text_at("errands.{number + 1}.errand")
        == "extra_{number}"
    }

    for unknown in ["extra_0", "extra_01", "extra_21"] {
      expect waive("aoki", 1, unknown).status() == 404
    }

    expect waive("aoki", 1, "extra_20").status() == 200
    expect_refused("too_many_errands", () => add_extra("baba", 1, extra_at("welfare")))
  })
}

test "neither adding nor restoring brings back someone who has left" with scenarios {
  with_server(() => {
    arrive(solo)
    expect front_desk().post("/visits/1/leave", "").status() == 200
    expect add_extra("baba", 1, extra_at("welfare")).json_at("is_present") == "false"
    expect waive("aoki", 1, "extra_1").status() == 200
    expect restore("chiba", 1, "extra_1").json_at("is_present") == "false"
    expect call("aoki", "welfare").status() == 204
  })
}

test "an extra can't need what no unwaived errand will issue" with scenarios {
  with_server(() => {
    call_uninsured_family()
    needs_card = extra_at("welfare", needs: ["seal_card"])
    expect_refused("never_issued", () => add_extra("baba", 1, needs_card))
    needs_certificate = extra_at("welfare", needs: ["insurance_certificate"])
    expect add_extra("baba", 1, needs_certificate).text_at("errands.9.status") == "pending"
    expect waive("aoki", 1, "join_insurance").text_at("message").ends_with("card, extra_1.")
    expect errands_with(waive("aoki", 1, "join_insurance", with_dependents: true), "waived")
      == insurance_errands + ["extra_1"]
    expect_refused("never_issued", () => add_extra("baba", 1, needs_certificate))
  })
}

test "a correction can't drop the errand that an extra waits for" with scenarios {
  with_server(() => {
    arrive(solo.having(["wants_seal"]))
    added = add_extra("baba", 1, extra_at("residents", needs: ["seal_card"]))
    expect added.json_at("errands.3.blocked_by") == `["seal"]`
    expect_refused("never_issued", () => correct("aoki", 1, solo))
    expect_refused("never_issued", () => correct("aoki", 1, solo, drop: ["register_seal"]))

    expect waive("aoki", 1, "extra_1").status() == 200
    corrected = correct("aoki", 1, solo, drop: ["register_seal"])
    expect column(corrected, "errands", "errand") == ["file_move_in", "enter_register", "extra_1"]
    expect errands_with(corrected, "waived") == ["extra_1"]
    expect_refused("never_issued", () => restore("chiba", 1, "extra_1"))

    expect correct("aoki", 1, solo.having(["wants_seal"])).status() == 200
    expect restore("chiba", 1, "extra_1").json_at("errands.3.blocked_by") == `["seal"]`
    expect call("aoki", "residents").status() == 200
    from_abroad = TestHousehold { ..solo, origin: "abroad" }
    expect_refused("errand_under_way", () => correct("aoki", 1, from_abroad))
  })
}

test "a correction keeps every extra, and those that haven't started stay last" with scenarios {
  with_server(() => {
    arrive(solo)
    for desk in ["schools", "welfare", "animals"] { _ = add_extra("baba", 1, extra_at(desk)) }
    _ = call_and_stamp("aoki", "welfare")
    job = call("aoki", "animals")
    expect column(correct("aoki", 1, solo.having(["has_dog"])), "errands", "errand")
      == ["extra_2", "extra_3", "file_move_in", "enter_register", "register_dog", "extra_1"]
    expect end_job("aoki", job, "stamp").status() == 200
    expect add_extra("baba", 1, extra_at("schools")).text_at("errands.6.errand") == "extra_4"
  })
}

test "extras that are added at once get their own numbers, and share a paper" with scenarios {
  with_server(() => {
    arrive(solo)
    replies = simulate(only: [], () => tasks.map_index(3, i => {
      add_extra(["aoki", "baba", "rei"][i], 1, extra_at("welfare", papers: ["Lease", "Form {i}"]))
    }))

    expect replies.all(reply => reply.status() == 201)
    expect errands_with(slip_of(1), "blocked") == ["extra_1", "extra_2", "extra_3"]
    expect column(slip_of(1), "missing", "title").sorted()
      == ["Form 0", "Form 1", "Form 2", "Lease"]
  })
}
