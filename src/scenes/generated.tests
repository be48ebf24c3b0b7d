// Scenes whose requests are generated, to reach what nobody thought to write.
import server/access_test { Customer }
import server/request_search
import server/scenarios
import ../catalog { CatalogErrand }
import ../main { with_server }
import ../random_day
import ./helpers/bodies { TestHousehold, dog_owner, extra_at, family, has_every_errand }
import ./helpers/clients {
  add_extra, call, call_and_stamp, correct, end_job, front_desk, resident, restore, staff, waive,
}

// Takes a visit through each kind of change, so that the generators have requests to vary.
fn set_up_customer(name: Str) -> Customer {
  ticket = front_desk().post("/visits", dog_owner.named(name).visit_body()).int_at("ticket")
  customer = resident(name, ticket)
  _ = end_job("rei", call("rei", "animals"), "release")
  _ = end_job("rei", call("rei", "residents"), "no-show")
  _ = front_desk().post("/visits/{ticket}/return", `{"brought":["photo_id","passports"]}`)
  _ = call_and_stamp("rei", "residents")
  _ = end_job("rei", call("rei", "back_office"), "stamp-and-next")
  _ = front_desk().put("/visits/{ticket}/documents/dog_papers", "")
  _ = front_desk().delete("/visits/{ticket}/documents/passports")
  _ = correct("rei", ticket, TestHousehold { ..dog_owner, ages: [30, 8] })
  school_errands: List<Text> = ["assign_school", "enroll_in_school"]
  _ = correct("rei", ticket, family.having(["has_dog"]), drop: school_errands)
  extra =
    extra_at("welfare", needs: ["income_statement", "pension_number"], title: "Ask about {name}")
  _ = add_extra("rei", ticket, extra)
  _ = add_extra("rei", ticket, extra_at("welfare", papers: ["Lease of {name}"]))
  _ = front_desk().put("/visits/{ticket}/documents/paper_1", "")
  _ = waive("rei", ticket, "check_income", with_dependents: true)
  _ = restore("rei", ticket, "check_income")
  _ = waive("rei", ticket, "check_income", reason: "Not {name}")
  Customer {
    people: [customer],
    staff: [front_desk(), staff("aoki")],
    staff_only: ["/* except /slip /board /healthz"],
    refused: [(staff("aoki"), "POST /plan /visits /visits/:ticket/return /visits/:ticket/token")],
  }
}

// The access test can't make up a correction that drops errands, so this shows it one for each
// circumstance. They would make the search of request sequences several times slower.
fn set_up_corrected_customer(name: Str) -> Customer {
  customer = set_up_customer(name)
  ticket = customer.people[0].get("/slip").int_at("ticket")
  _ = correct("rei", ticket, has_every_errand)
  every_errand = CatalogErrand.all.map(kind => "{kind.name}")
  for circumstance in [
    "no_employer_insurance", "pregnant", "wants_seal", "wants_certificate", "has_dog",
  ] {
    _ = correct("rei", ticket, family.having([circumstance]), drop: every_errand)
  }

  customer
}

// This notes that the board has nothing of one customer's, and that a document which the town
// issues is never accepted. Both are as they should be, and each has a scene of its own.
test "each route keeps residents apart" with scenarios {
  set_time_limit(5m)
  access_test.run(with_server, set_up_corrected_customer)
}

test "no sequence of requests breaks a rule or panics" (seed: request_search.Seed) with scenarios {
  set_time_limit(120s)
  request_search.run(with_server, seed, set_up_customer)
}

test "every call, slip and board of a random day is what paper slips would give" with scenarios {
  set_time_limit(120s)
  seed = each(0..8)
  with_server(() => random_day.run(seed))
}
