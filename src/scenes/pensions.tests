// A household from abroad isn't asked for a pension number (rule 8).
import server/scenarios { Reply }
import ../errand { catalog_errand, from_catalog }
import ../main { real_main, save_old_visit, usual_staff, with_server }
import ../slip { Slip }
import ./helpers/bodies { TestHousehold, extra_at, insurance_errands, newcomer, solo }
import ./helpers/clients {
  add_extra, arrive, call_and_stamp, column, correct, do_all_work, expect_refused, front_desk,
  register, restore, slip_of, staff, waive,
}

fn expect_only_lacks_pension_number(seen: Reply) {
  expect column(seen, "errands", "status") == ["done", "done", "done", "done", "done", "blocked"]
  expect seen.text_at("errands.5.errand") == "join_pension"
  expect seen.json_at("errands.5.needs") == `["resident_record","pension_number"]`
  expect seen.json_at("errands.5.blocked_by") == `["pension_number"]`
  expect column(seen, "missing", "document") == ["pension_number"]
  expect seen.text_at("next.action") == "fetch_documents"
}

// Saves a newcomer's visit, as from a release that asked everyone for a pension number.
fn main_with_old_pension() -> u8 {
  errands = [
    catalog_errand(:file_move_in, [:photo_id, :passports], [:accepted_notice]),
    catalog_errand(:enter_register, [:accepted_notice], [:resident_record]),
    catalog_errand(:join_insurance, [:resident_record, :photo_id], [:insurance_application]),
    catalog_errand(:prepare_insurance, [:insurance_application], [:insurance_certificate]),
    catalog_errand(:collect_insurance, [:insurance_certificate, :photo_id], []),
    catalog_errand(:join_pension, [:resident_record, :pension_number], []),
  ]

  save_old_visit("An", Slip(errands, from_catalog([:photo_id, :passports])), stamps: 5)
  real_main()
}

test "a newcomer from abroad is asked for passports, and not a pension number" with scenarios {
  with_server(() => {
    plan = front_desk().post("/plan", newcomer.body())
    expect plan.text_at("errands.5.errand") == "join_pension"
    expect plan.json_at("errands.5.needs") == `["resident_record","passports"]`
    expect column(plan, "bring", "document") == ["photo_id", "passports"]
  })
}

test "a newcomer from abroad finishes with a photo ID and passports" with scenarios {
  with_server(() => {
    arrive(newcomer)
    do_all_work()
    seen = slip_of(1)
    expect column(seen, "errands", "status") == ["done", "done", "done", "done", "done", "done"]
    expect seen.text_at("next.action") == "finished"
    expect seen.int_at("missing.size") == 0 and seen.int_at("bring_again.size") == 0
  })
}

test "passports that go missing after the register hold up only the pension" with scenarios {
  with_server(() => {
    arrive(newcomer)
    register()
    seen = staff("aoki").delete("/visits/1/documents/passports")
    expect column(seen, "errands", "errand")[2..]
      == ["join_insurance", "prepare_insurance", "collect_insurance", "join_pension"]
    expect column(seen, "errands", "status")[2..] == ["ready", "pending", "pending", "blocked"]
    expect seen.json_at("errands.5.blocked_by") == `["passports"]`
    expect column(seen, "missing", "document") == ["passports"]
    expect column(seen, "bring_again", "document") == ["photo_id"]
  })
}

test "a newcomer from another town has to fetch their pension number" with scenarios {
  with_server(() => {
    arrive(TestHousehold { ages: [24], circumstances: ["no_employer_insurance"] })
    do_all_work()
    expect_only_lacks_pension_number(slip_of(1))
  })
}

test "no extra asks a household from abroad for a pension number" with scenarios {
  with_server(() => {
    arrive(solo)
    register()
    needs_number = extra_at("insurance", needs: ["pension_number"])
    expect add_extra("baba", 1, needs_number).status() == 201
    expect_refused("no_pension_number", () => correct("aoki", 1, newcomer))

    expect waive("aoki", 1, "extra_1").status() == 200
    expect correct("aoki", 1, newcomer).status() == 200
    expect_refused("no_pension_number", () => restore("chiba", 1, "extra_1"))
    expect_refused("no_pension_number", () => add_extra("baba", 1, needs_number))
    expect correct("aoki", 1, solo, drop: insurance_errands + ["join_pension"]).status() == 200
    expect restore("chiba", 1, "extra_1").status() == 200

    arrive(newcomer)
    expect add_extra("aoki", 2, needs_number).text_at("error") == "no_pension_number"
  })
}

test "a saved slip asks for a pension number until its household is entered again" with scenarios {
  scenarios.run(main_with_old_pension, settings: usual_staff, () => {
    before = slip_of(1)
    expect_only_lacks_pension_number(before)

    corrected = correct("baba", 1, newcomer)
    expect corrected.int_at("ticket") == 1
    for at in 0..5 {
      expect corrected.json_at("errands.{at}") == before.json_at("errands.{at}")
    }

    expect corrected.text_at("errands.5.status") == "ready"
    expect corrected.int_at("missing.size") == 0
    expect column(corrected, "bring_again", "document") == ["passports"]
    expect call_and_stamp("baba", "insurance").text_at("next.action") == "finished"
  })
}

test "an old slip from abroad that asks for a pension number can still be fitted" with scenarios {
  scenarios.run(main_with_old_pension, settings: usual_staff, () => {
    expect add_extra("baba", 1, extra_at("welfare")).status() == 201
    expect waive("aoki", 1, "join_pension").int_at("missing.size") == 0
  })
}
