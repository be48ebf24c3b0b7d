// Correcting a household (rules 6 and 14). waivers.tests and extras.tests have what that does to
// waivers and extras.
import tasks
import server/scenarios { Reply }
import ../main { with_server }
import ./helpers/bodies {
  TestHousehold, dog_owner, extra_at, has_every_errand, solo, uninsured_family,
}
import ./helpers/clients {
  add_extra, arrive, call, call_and_stamp, column, correct, end_job, errands_with, expect_refused,
  front_desk, register, slip_of, staff,
}

fn expect_would_drop(errands: Str, correction: fn() -> Reply) {
  expect_refused("drops_errands", correction)
  expect correction().text_at("message").ends_with(": {errands}.")
}

test "correcting a household keeps its stamps and its place" with scenarios {
  with_server(() => {
    for _ in 0..2 { arrive(dog_owner) }
    register()
    no_dog = dog_owner.not_having("has_dog").having(["wants_certificate"])
    job = call("baba", "animals")
    expect correct("baba", 1, no_dog, drop: ["register_dog"]).text_at("error") == "errand_under_way"
    _ = end_job("baba", job, "release")

    corrected = correct("baba", 1, no_dog, drop: ["register_dog"])
    expect column(corrected, "errands", "errand")
      == ["file_move_in", "enter_register", "get_certificate"]
    expect column(corrected, "errands", "status") == ["done", "done", "ready"]
    expect call("aoki", "residents").int_at("ticket") == 1
  })
}

test "adding someone after the register doesn't reopen it" with scenarios {
  with_server(() => {
    arrive(solo)
    register()
    before = slip_of(1)
    corrected = correct("aoki", 1, TestHousehold { ages: [40, 70] })
    expect corrected.status() == 200
    for at in 0..2 {
      expect corrected.json_at("errands.{at}") == before.json_at("errands.{at}")
    }

    expect column(corrected, "errands", "errand")[2..] == ["join_care_insurance"]
    expect errands_with(corrected, "ready") == ["join_care_insurance"]
  })
}

test "fixing an age doesn't drop the errands of circumstances that were left out" with scenarios {
  with_server(() => {
    entered = uninsured_family.having(["pregnant", "has_dog"])
    arrive(entered)
    register()
    stamped = call_and_stamp("aoki", "insurance")
    expect errands_with(stamped, "done").has("join_insurance")
    expect_would_drop(
      "register_dog, prepare_insurance, collect_insurance, join_pension, get_checkup_vouchers",
      () => correct("aoki", 1, TestHousehold { ages: [35, 6] }),
    )

    corrected = correct("aoki", 1, TestHousehold { ..entered, ages: [35, 6] })
    expect column(corrected, "errands", "errand").sorted()
      == (column(stamped, "errands", "errand") + ["assign_school", "enroll_in_school"]).sorted()
  })
}

test "a correction only drops the waiting errands that it lists" with scenarios {
  with_server(() => {
    arrive(solo.having(["pregnant"]).bringing(["dog_papers"]))
    has_dog = solo.having(["has_dog"])
    expect_would_drop("get_checkup_vouchers", () => correct("aoki", 1, has_dog))
    another: List<Text> = ["register_seal"]
    expect_would_drop("get_checkup_vouchers", () => correct("aoki", 1, has_dog, drop: another))
    for _ in 0..2 {
      corrected = correct("aoki", 1, has_dog, drop: ["get_checkup_vouchers", "file_move_in"])
      expect column(corrected, "errands", "errand")
        == ["file_move_in", "enter_register", "register_dog"]
    }

    expect call("baba", "animals").text_at("errand") == "register_dog"
    expect_refused("errand_under_way", () => correct("aoki", 1, solo))
    expect_refused("errand_under_way", () => correct("aoki", 1, solo, drop: ["register_dog"]))
  })
}

test "a refused correction names every errand that it would drop, however many" with scenarios {
  with_server(() => {
    arrive(has_every_errand)
    optional = column(slip_of(1), "errands", "errand")[2..].join(", ")
    expect_would_drop(optional, () => correct("aoki", 1, solo))
  })
}

test "`drop` takes errands' ids, in a correction alone, and never removes an extra" with scenarios {
  with_server(() => {
    arrive(solo)
    added = add_extra("baba", 1, extra_at("welfare"))
    expect correct("aoki", 1, solo, drop: ["extra_1", "extra_2"]).body == added.body
    expect correct("aoki", 1, solo, drop: ["buy_stamps"]).status() == 400
    unknown_field = `{"origin":"another_town","ages":[40],"pets":1}`
    expect staff("aoki").put("/visits/1/household", unknown_field).status() == 400
    expect front_desk().post("/plan", solo.body(drop: ["register_dog"])).status() == 400
  })
}

test "of two clerks who each add a circumstance at once, the second is told" with scenarios {
  with_server(() => {
    arrive(solo)
    replies = simulate(only: [], () => tasks.map_index(2, i => {
      (clerk, circumstance) = [("aoki", "pregnant"), ("baba", "has_dog")][i]
      correct(clerk, 1, solo.having([circumstance]))
    }))

    expect replies.map(reply => reply.status()).sorted() == [200, 409]
    expect replies.any(reply => reply.body == slip_of(1).body)
  })
}

test "a stamp, a correction and a document that come at once are all kept" with scenarios {
  with_server(() => {
    arrive(dog_owner)
    job = call("aoki", "residents")
    wants_seal = dog_owner.not_having("has_dog").having(["wants_seal"])
    replies = simulate(only: [], () => tasks.map_index(3, i => match i {
      0 => end_job("aoki", job, "stamp")
      1 => correct("baba", 1, wants_seal, drop: ["register_dog"])
      else => staff("chiba").put("/visits/1/documents/seal", "")
    }))

    expect replies.all(reply => reply.status() == 200)
    saved = slip_of(1)
    expect column(saved, "errands", "errand") == ["file_move_in", "enter_register", "register_seal"]
    expect column(saved, "errands", "status") == ["done", "ready", "pending"]
  })
}
