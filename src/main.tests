// These tests run the real server on a simulated network, disk and clock.
import server/access_test { Customer }
import server/request_search
import server/rules
import server/scenarios { Reply, anonymous, as_user }
import server/two_worlds
import ./catalog { CatalogErrand }
import ./random_day
import ./slip { Mark, Slip }
import ./state { Name, Visit }
import ./scenes/helpers/bodies {
  TestHousehold, dog_owner, extra_at, family, has_every_errand, solo, waiver_body,
}
import ./scenes/helpers/clients {
  add_extra, arrive, call, call_and_stamp, column, correct, end_job, front_desk, resident, restore,
  slip_of, staff, waive,
}

fn token_list(names: [Str]) -> Text {
  names.map(name => "{name}:{name}-0123456789abcdef").join(",")
}

pub const usual_staff: List<Text> = [
  "RECEPTION_TOKENS={token_list(["rei"])}",
  "CLERK_TOKENS={token_list(["aoki", "baba", "chiba"])}",
]

pub fn with_server(scene: fn()) { scenarios.run(main, settings: usual_staff, scene) }

// The server starts on files that an earlier release wrote.
pub fn with_server_on(files: [(Str, [u8])], scene: fn()) {
  scenarios.run(main, settings: usual_staff, files: files, scene)
}

// A scene's own main calls this once it has saved its old visits.
pub fn real_main() -> u8 { main() }

test "only reception opens a visit" with scenarios {
  with_server(() => {
    expect anonymous().post("/visits", dog_owner.visit_body()).status() == 401
    expect staff("aoki").post("/visits", dog_owner.visit_body()).status() == 403
  })
}

test "a clerk can't do reception's other jobs" with scenarios {
  with_server(() => {
    arrive(dog_owner)
    expect staff("aoki").post("/plan", `{"origin":"abroad","ages":[30]}`).status() == 403
    expect staff("aoki").post("/visits/1/return", `{"brought":[]}`).status() == 403
    expect staff("aoki").post("/visits/1/token", "").status() == 403
  })
}

test "the server won't start if a clerk could be taken for reception" with scenarios {
  // The first has reception's token, and the second has reception's name.
  clash = each("aoki:rei-0123456789abcdef", "rei:aoki-0123456789abcdef")
  staff_settings: List<Text> = [
    "RECEPTION_TOKENS={token_list(["endo", "rei"])}",
    "CLERK_TOKENS={token_list(["baba"])},{clash}",
  ]
  scenarios.run(main, autostart: false, settings: staff_settings, () => {
    ended = scenarios.run_command("")
    expect ended.exit_code == 2 and ended.stderr.contains("is also in RECEPTION_TOKENS")
    expect not ended.stderr.contains("0123456789abcdef")
  })
}

// Saves a visit before the server starts, with its first errands stamped.
pub fn save_old_visit(name: Name, unstamped: Slip, stamps: Size) {
  {
    with saved_state.Store = database.open() {
      database.change(rules.no_caller(), (state, tx) => {
        var slip = copy unstamped
        for at in 0..stamps {
          slip.start(at, Mark { clerk: "aoki", at: tx.now })
          slip.stamp(at, Mark { clerk: "aoki", at: tx.now })
        }

        _ = state.add_visit(Visit { name, opened: tx.now, slip })
      })
    }
  } catch _ {
    panic("the old visit couldn't be saved")
  }
}

// Returns how many of the three were acknowledged.
fn add_waive_and_restore() -> Int {
  for at in 0..3 {
    clerk = staff("aoki").with_header("idempotency-key", "key-{at}")
    reply = match at {
      0 => clerk.post("/visits/1/errands", extra_at("welfare", papers: ["Lease"]))
      1 => clerk.put("/visits/1/errands/extra_1/waiver", waiver_body("Not needed"))
      else => clerk.delete("/visits/1/errands/extra_1/waiver")
    }

    if reply.end is not (:status(200) | :status(201)) { return at }
  }

  3
}

test "whatever fails, an addition, a waiver and a restoration each happen once" with scenarios {
  with_server(() => {
    arrive(solo)
    acknowledged = simulate(add_waive_and_restore)
    if acknowledged >= 1 { expect slip_of(1).text_at("errands.2.errand") == "extra_1" }
    expect add_waive_and_restore() == 3
    expect column(slip_of(1), "errands", "status") == ["ready", "pending", "blocked"]

    // A late retry doesn't undo what has been done since.
    waived = waive("baba", 1, "extra_1", with_dependents: true)
    expect add_waive_and_restore() == 3 and slip_of(1).body == waived.body
  })
}

test "a token shows one resident's slip, until it's replaced" with scenarios {
  with_server(() => {
    for _ in 0..2 { arrive(dog_owner) }
    (first, second) = (resident("first", 1), resident("second", 2))
    expect first.get("/slip").body == slip_of(1).body
    expect second.get("/slip").int_at("ticket") == 2
    expect second.get("/visits/1").status() == 403
    expect second.post("/desks/residents/call", "").status() == 403
    for action in ["stamp", "stamp-and-next", "release", "no-show"] {
      expect second.post("/visits/2/errands/file_move_in/{action}", "").status() == 403
    }

    expect second.post("/visits/2/errands", extra_at("welfare")).status() == 403
    expect second.put("/visits/2/errands/register_dog/waiver", waiver_body("Not needed")).status()
      == 403
    expect second.delete("/visits/2/errands/register_dog/waiver").status() == 403
    expect anonymous().get("/slip").status() == 401
    expect front_desk().get("/slip").status() == 403

    expect resident("first", 1).get("/slip").int_at("ticket") == 1
    expect first.get("/slip").status() == 401
  })
}

// Opens tickets 2 to 6. The last has a circumstance that no queue shows until it has registered.
fn open_five_visits(name: Str, circumstance: Str) -> Reply {
  household = dog_owner.named(name)
  for _ in 0..4 { arrive(household) }
  front_desk().post("/visits", household.having([circumstance]).visit_body())
}

// Leaves those five finished, gone home, with the back office, at a window and waiting.
fn spread_around_the_hall() {
  for desk in ["residents", "back_office", "animals"] {
    expect call_and_stamp("baba", desk).int_at("ticket") == 2
  }

  expect end_job("baba", call("baba", "residents"), "no-show").int_at("ticket") == 3
  expect call_and_stamp("baba", "residents").int_at("ticket") == 4
  expect call("chiba", "back_office").int_at("ticket") == 4
  expect call("baba", "residents").int_at("ticket") == 5
}

// In one world the five share a name with the residents around them, so a match would show too.
test "no reply to the public or a resident depends on another household's name" with scenarios {
  set_time_limit(5m)
  two_worlds.run(with_server, worlds => {
    arrive(dog_owner)
    expect call("aoki", "residents").int_at("ticket") == 1

    // This resident can't have a token yet. What they're sent once they do is compared by name.
    behind = as_user("behind").with_header("authorization", "Bearer none-yet")
    _ = worlds.secretly_either(
      owner: front_desk(),
      outsiders: [resident("ahead", 1), behind, anonymous()],
      () => open_five_visits("Sato", "pregnant"),
      () => open_five_visits("安倍 Hanako", "wants_seal"),
    )
    arrive(dog_owner)
    spread_around_the_hall()
    expect resident("behind", 7).get("/slip").int_at("queues.0.ahead") == 1

    // The outsiders copy these two requests, which the test can't make up by itself.
    expect correct("rei", 1, dog_owner).status() == 200
    expect waive("rei", 1, "register_dog").status() == 200
  })
}

// Takes a visit through each kind of change, so that the next two tests have requests to vary.
fn set_up_customer(name: Str) -> Customer {
  ticket = front_desk().post("/visits", dog_owner.named(name).visit_body()).int_at("ticket")
  customer = resident(name, ticket)
  _ = end_job("rei", call("rei", "animals"), "release")
  _ = end_job("rei", call("rei", "residents"), "no-show")
  _ = front_desk().post("/visits/{ticket}/return", `{"brought":["photo_id","passports"]}`)
  _ = call_and_stamp("rei", "residents")
  _ = end_job("rei", call("rei", "back_office"), "stamp-and-next")
  _ = front_desk().put("/visits/{ticket}/documents/dog_papers", "")
  _ = front_desk().delete("/visits/{ticket}/documents/passports")
  _ = correct("rei", ticket, TestHousehold { ..dog_owner, ages: [30, 8] })
  school_errands: List<Text> = ["assign_school", "enroll_in_school"]
  _ = correct("rei", ticket, family.having(["has_dog"]), drop: school_errands)
  extra =
    extra_at("welfare", needs: ["income_statement", "pension_number"], title: "Ask about {name}")
  _ = add_extra("rei", ticket, extra)
  _ = add_extra("rei", ticket, extra_at("welfare", papers: ["Lease of {name}"]))
  _ = front_desk().put("/visits/{ticket}/documents/paper_1", "")
  _ = waive("rei", ticket, "check_income", with_dependents: true)
  _ = restore("rei", ticket, "check_income")
  _ = waive("rei", ticket, "check_income", reason: "Not {name}")
  Customer {
    people: [customer],
    staff: [front_desk(), staff("aoki")],
    staff_only: ["/* except /slip /board /healthz"],
    refused: [(staff("aoki"), "POST /plan /visits /visits/:ticket/return /visits/:ticket/token")],
  }
}

// The access test can't make up a correction that drops errands, so this shows it one for each
// circumstance. They would make the search after it several times slower.
fn set_up_corrected_customer(name: Str) -> Customer {
  customer = set_up_customer(name)
  ticket = customer.people[0].get("/slip").int_at("ticket")
  _ = correct("rei", ticket, has_every_errand)
  every_errand = CatalogErrand.all.map(kind => "{kind.name}")
  for circumstance in [
    "no_employer_insurance", "pregnant", "wants_seal", "wants_certificate", "has_dog",
  ] {
    _ = correct("rei", ticket, family.having([circumstance]), drop: every_errand)
  }

  customer
}

// This notes that the board has nothing of one customer's, and that a document which the town
// issues is never accepted. Both are as they should be, and each has a test of its own above.
test "each route keeps residents apart" with scenarios {
  set_time_limit(5m)
  access_test.run(with_server, set_up_corrected_customer)
}

test "no sequence of requests breaks a rule or panics" (seed: request_search.Seed) with scenarios {
  set_time_limit(120s)
  request_search.run(with_server, seed, set_up_customer)
}

test "every call, slip and board of a random day is what paper slips would give" with scenarios {
  set_time_limit(120s)
  seed = each(0..8)
  with_server(() => random_day.run(seed))
}

// Returns how many of the three were acknowledged.
fn open_call_and_stamp() -> Int {
  requests = [
    ("/visits", dog_owner.visit_body()),
    ("/desks/residents/call", ""),
    ("/visits/1/errands/file_move_in/stamp", ""),
  ]
  for at, (path, body) in requests {
    reply = front_desk().with_header("idempotency-key", "key-{at}").post(path, body)
    if reply.end is not (:status(200) | :status(201)) { return at }
  }

  requests.size
}

test "whatever fails, acknowledged work is kept and a retry doesn't repeat it" with scenarios {
  with_server(() => {
    acknowledged = simulate(open_call_and_stamp)
    saved = slip_of(1)
    if acknowledged >= 1 { expect saved.status() == 200 }
    if acknowledged >= 2 { expect saved.text_at("errands.0.status") != "ready" }
    if acknowledged == 3 { expect saved.text_at("errands.0.status") == "done" }

    expect open_call_and_stamp() == 3
    expect column(front_desk().get("/visits"), "visits", "errands_left") == ["2"]
  })
}
