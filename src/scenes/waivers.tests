// Waiving and restoring errands, and what a correction does to a waiver (rules 10 and 11).
import tasks
import server/scenarios
import ../main { with_server }
import ./helpers/bodies {
  TestHousehold, extra_at, family, insurance_errands, school_family, solo, uninsured_family,
}
import ./helpers/clients {
  add_extra, arrive, call, call_and_stamp, call_uninsured_family, column, correct, do_all_work,
  errands_with, expect_refused, front_desk, register, resident, restore, slip_of, staff, waive,
}

test "a civil servant finishes without the child allowance" with scenarios {
  with_server(() => {
    arrive(family.bringing(["employer_insurance"]))
    do_all_work()
    expect slip_of(1).json_at("errands.3.blocked_by") == `["bank_details"]`

    waived = waive("baba", 1, "claim_child_allowance", reason: "Paid by the employer")
    expect waived.status() == 200 and errands_with(waived, "waived") == ["claim_child_allowance"]
    expect waived.text_at("errands.3.waiver.clerk") == "baba"
    expect waived.text_at("errands.3.waiver.reason") == "Paid by the employer"
    expect waived.text_at("errands.3.waiver.at") >= waived.text_at("opened")
    expect waived.json_at("errands.3.blocked_by") == "[]"
    expect not waived.json_at("errands.3").contains("stamp")
    expect waived.text_at("next.action") == "finished"
    expect waived.int_at("missing.size") == 0 and waived.int_at("bring_again.size") == 0
    expect column(front_desk().get("/visits"), "visits", "errands_left") == ["0"]
    expect resident("sato", 1).get("/slip").body == waived.body
    expect waive("aoki", 1, "claim_child_allowance").body == waived.body

    expect staff("aoki").put("/visits/1/documents/bank_details", "").status() == 200
    expect call("aoki", "children").status() == 204
    expect_refused(
      "not_started",
      () => staff("baba").post("/visits/1/errands/claim_child_allowance/stamp", ""),
    )

    restored = restore("chiba", 1, "claim_child_allowance")
    expect restored.text_at("errands.3.status") == "ready" and not restored.contains("waiver")
    expect call("aoki", "children").text_at("errand") == "claim_child_allowance"
  })
}

test "an errand that others wait for is only waived along with them" with scenarios {
  with_server(() => {
    call_uninsured_family()
    expect_refused("errand_under_way", () => waive(each("baba", "rei"), 1, "join_insurance"))
    expect_refused("needed_by_others", () => waive("aoki", 1, "join_insurance"))
    expect waive("aoki", 1, "join_insurance").text_at("message")
      == "What that errand would issue is needed by {insurance_errands[1..].join(", ")}."
    expect staff("aoki").get("/work").text_at("errand") == "join_insurance"

    waived = waive("aoki", 1, "join_insurance", with_dependents: true)
    expect errands_with(waived, "waived") == insurance_errands
    for at in [3, 4, 8] {
      expect waived.json_at("errands.{at}.waiver") == waived.json_at("errands.2.waiver")
    }

    expect staff("aoki").get("/work").status() == 204
    expect errands_with(waived, "ready") == ["join_pension", "check_income"]
    expect waived.int_at("missing.size") == 0
    expect column(waived, "bring_again", "document") == ["pension_number", "bank_details"]
  })
}

test "a waiver leaves alone what its errand waits for, and earlier waivers" with scenarios {
  with_server(() => {
    call_uninsured_family()
    first = waive("baba", 1, "collect_insurance")
    second = waive("chiba", 1, "prepare_insurance", with_dependents: true)
    expect errands_with(second, "waived") == insurance_errands[1..]
    expect second.json_at("errands.4") == first.json_at("errands.4")
    expect errands_with(second, "in_progress") == ["join_insurance"]
    expect errands_with(waive("aoki", 1, "join_insurance"), "waived") == insurance_errands
  })
}

test "a required or stamped errand can't be waived, nor one that the slip lacks" with scenarios {
  with_server(() => {
    arrive(family)
    expect_refused(
      "required_errand",
      () => waive("aoki", 1, "enter_register", with_dependents: true),
    )
    register()
    expect_refused("required_errand", () => waive("aoki", 1, "file_move_in"))
    _ = call_and_stamp("aoki", "back_office")
    expect_refused("already_stamped", () => waive("aoki", 1, "check_income"))
    expect waive("aoki", 1, "register_dog").status() == 404
    expect waive("aoki", 1, "buy_stamps").status() == 404
    for reason in ["", " \u{3000}", "理".repeat(201)] {
      expect waive("aoki", 1, "claim_child_allowance", reason).status() == 400
    }

    expect waive("aoki", 1, "claim_child_allowance", reason: "理".repeat(200)).status() == 200
  })
}

test "an errand is restored by itself, once those that it waits for are" with scenarios {
  with_server(() => {
    call_uninsured_family()
    _ = waive("aoki", 1, "join_insurance", with_dependents: true)
    expect_refused("never_issued", () => restore("chiba", 1, "collect_insurance"))
    expect errands_with(correct("aoki", 1, uninsured_family), "waived") == insurance_errands

    restored = restore("chiba", 1, "join_insurance")
    expect restored.text_at("errands.2.status") == "ready"
    expect errands_with(restored, "waived") == insurance_errands[1..]
    expect_refused("never_issued", () => restore("chiba", 1, "collect_insurance"))

    expect correct("aoki", 1, family, drop: ["join_insurance", "join_pension"]).status() == 200
    expect errands_with(waive("aoki", 1, "get_child_medical_card"), "waived")
      == ["get_child_medical_card"]
    expect restore("chiba", 1, "join_insurance").status() == 404
    blocked = restore("chiba", 1, "get_child_medical_card")
    expect errands_with(blocked, "blocked") == ["get_child_medical_card"]
    expect blocked.json_at("errands.4.blocked_by") == `["employer_insurance"]`
  })
}

test "restoring an errand that isn't waived changes nothing" with scenarios {
  with_server(() => {
    call_uninsured_family()
    before = slip_of(1)
    for errand in column(before, "errands", "errand") {
      expect restore("chiba", 1, errand).body == before.body
    }
  })
}

test "a correction keeps the waivers of the errands that it leaves as they were" with scenarios {
  with_server(() => {
    call_uninsured_family()
    waived = waive("aoki", 1, "join_insurance", with_dependents: true)
    expect correct("aoki", 1, uninsured_family).body == waived.body

    corrected = correct("aoki", 1, family, drop: ["join_pension"])
    expect column(corrected, "errands", "status") == ["done", "done", "ready", "pending", "blocked"]
    expect corrected.text_at("errands.4.errand") == "get_child_medical_card"
    expect corrected.json_at("errands.4.needs") == `["resident_record","employer_insurance"]`
    expect errands_with(correct("aoki", 1, uninsured_family), "waived") == []
  })
}

test "a waiver ends when a correction changes what its errand needs" with scenarios {
  with_server(() => {
    insured = TestHousehold { ages: [61, 3], circumstances: ["has_dog"] }
    mistaken = insured.having(["no_employer_insurance"])
    arrive(mistaken.bringing(["bank_details", "employer_insurance"]))
    register()
    expect waive("aoki", 1, "register_dog").status() == 200
    waived =
      waive("aoki", 1, "join_insurance", reason: "Insured by employer", with_dependents: true)
    expect errands_with(waived, "waived") == ["register_dog"] + insurance_errands

    corrected = correct("aoki", 1, insured)
    expect column(corrected, "errands", "errand")[2..]
      == ["register_dog", "check_income", "claim_child_allowance", "get_child_medical_card"]
    expect column(corrected, "errands", "status")[2..] == ["waived", "ready", "pending", "ready"]
    expect not corrected.json_at("errands.5").contains("waiver")
    expect corrected.json_at("errands.2") == waived.json_at("errands.2")
  })
}

test "a correction can't end the waiver of an errand that waits for a waived one" with scenarios {
  with_server(() => {
    arrive(school_family)
    waived = waive("aoki", 1, "assign_school", with_dependents: true)
    expect errands_with(waived, "waived") == ["assign_school", "enroll_in_school"]

    // Enrolling would no longer need a school's certificate, but would still need the assignment.
    from_abroad = TestHousehold { ..school_family, origin: "abroad" }
    expect_refused("never_issued", () => correct("aoki", 1, from_abroad))
    expect restore("chiba", 1, "assign_school").status() == 200
    corrected = correct("aoki", 1, from_abroad)
    expect corrected.status() == 200 and errands_with(corrected, "waived") == []
  })
}

test "a correction can't add an errand that waits for a waived one" with scenarios {
  with_server(() => {
    arrive(solo.having(["no_employer_insurance"]))
    expect waive("aoki", 1, "join_insurance", with_dependents: true).status() == 200
    expect_refused("never_issued", () => correct("aoki", 1, uninsured_family))
  })
}

test "when a waiver races a change that rules it out, just one of them happens" with scenarios {
  rival = each("call", "add", "restore")
  with_server(() => {
    arrive(solo.having(["wants_seal"]).bringing(["seal"]))
    register()
    needs_card = extra_at("welfare", needs: ["seal_card"])
    expect add_extra("baba", 1, needs_card).status() == 201
      and waive("aoki", 1, "extra_1").status() == 200
    replies = simulate(only: [], () => tasks.map_index(2, i => match (i, rival) {
      (0, _) => waive("rei", 1, "register_seal")
      (_, "call") => call("aoki", "residents")
      (_, "add") => add_extra("baba", 1, needs_card)
      else => restore("chiba", 1, "extra_1")
    }))

    statuses = replies.map(reply => reply.status())
    (won, lost) = (if rival == "add" { 201 } else { 200 }, if rival == "call" { 204 } else { 409 })
    expect statuses == [409, won] or statuses == [200, lost]
    expect errands_with(slip_of(1), "waived").has("register_seal") == (statuses[0] == 200)
  })
}
