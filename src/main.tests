// These tests run the real server on a simulated network, disk and clock.
import tasks
import server/access_test { Customer }
import server/request_search
import server/rules
import server/scenarios { Reply, anonymous, as_user, kill, start }
import server/two_worlds
import ./catalog { CatalogErrand, Desk }
import ./random_day
import ./slip { Mark, Slip }
import ./state { Name, Visit }
import ./scenes/helpers/bodies {
  TestHousehold, dog_owner, extra_at, family, has_every_errand, school_family, solo, waiver_body,
}
import ./scenes/helpers/clients {
  add_extra, arrive, call, call_and_stamp, call_skipping, column, correct, end_job, errands_with,
  front_desk, next_action, register, resident, restore, slip_of, staff, waive,
}

fn token_list(names: [Str]) -> Text {
  names.map(name => "{name}:{name}-0123456789abcdef").join(",")
}

pub const usual_staff: List<Text> = [
  "RECEPTION_TOKENS={token_list(["rei"])}",
  "CLERK_TOKENS={token_list(["aoki", "baba", "chiba"])}",
]

pub fn with_server(scene: fn()) { scenarios.run(main, settings: usual_staff, scene) }

// The server starts on files that an earlier release wrote.
pub fn with_server_on(files: [(Str, [u8])], scene: fn()) {
  scenarios.run(main, settings: usual_staff, files: files, scene)
}

// A scene's own main calls this once it has saved its old visits.
pub fn real_main() -> u8 { main() }

test "only reception opens a visit" with scenarios {
  with_server(() => {
    expect anonymous().post("/visits", dog_owner.visit_body()).status() == 401
    expect staff("aoki").post("/visits", dog_owner.visit_body()).status() == 403
  })
}

test "a clerk can't do reception's other jobs" with scenarios {
  with_server(() => {
    arrive(dog_owner)
    expect staff("aoki").post("/plan", `{"origin":"abroad","ages":[30]}`).status() == 403
    expect staff("aoki").post("/visits/1/return", `{"brought":[]}`).status() == 403
    expect staff("aoki").post("/visits/1/token", "").status() == 403
  })
}

test "the server won't start if a clerk could be taken for reception" with scenarios {
  // The first has reception's token, and the second has reception's name.
  clash = each("aoki:rei-0123456789abcdef", "rei:aoki-0123456789abcdef")
  staff_settings: List<Text> = [
    "RECEPTION_TOKENS={token_list(["endo", "rei"])}",
    "CLERK_TOKENS={token_list(["baba"])},{clash}",
  ]
  scenarios.run(main, autostart: false, settings: staff_settings, () => {
    ended = scenarios.run_command("")
    expect ended.exit_code == 2 and ended.stderr.contains("is also in RECEPTION_TOKENS")
    expect not ended.stderr.contains("0123456789abcdef")
  })
}

// Saves a visit before the server starts, with its first errands stamped.
pub fn save_old_visit(name: Name, unstamped: Slip, stamps: Size) {
  {
    with saved_state.Store = database.open() {
      database.change(rules.no_caller(), (state, tx) => {
        var slip = copy unstamped
        for at in 0..stamps {
          slip.start(at, Mark { clerk: "aoki", at: tx.now })
          slip.stamp(at, Mark { clerk: "aoki", at: tx.now })
        }

        _ = state.add_visit(Visit { name, opened: tx.now, slip })
      })
    }
  } catch _ {
    panic("the old visit couldn't be saved")
  }
}

// Returns how many of the three were acknowledged.
fn add_waive_and_restore() -> Int {
  for at in 0..3 {
    clerk = staff("aoki").with_header("idempotency-key", "key-{at}")
    reply = match at {
      0 => clerk.post("/visits/1/errands", extra_at("welfare", papers: ["Lease"]))
      1 => clerk.put("/visits/1/errands/extra_1/waiver", waiver_body("Not needed"))
      else => clerk.delete("/visits/1/errands/extra_1/waiver")
    }

    if reply.end is not (:status(200) | :status(201)) { return at }
  }

  3
}

test "whatever fails, an addition, a waiver and a restoration each happen once" with scenarios {
  with_server(() => {
    arrive(solo)
    acknowledged = simulate(add_waive_and_restore)
    if acknowledged >= 1 { expect slip_of(1).text_at("errands.2.errand") == "extra_1" }
    expect add_waive_and_restore() == 3
    expect column(slip_of(1), "errands", "status") == ["ready", "pending", "blocked"]

    // A late retry doesn't undo what has been done since.
    waived = waive("baba", 1, "extra_1", with_dependents: true)
    expect add_waive_and_restore() == 3 and slip_of(1).body == waived.body
  })
}

// Sends `stamp-and-next` for the errand that the clerk holds.
fn go_on(clerk: Str) -> Reply { end_job(clerk, staff(clerk).get("/work"), "stamp-and-next") }

// The household also has a seal to register at that window, and an errand ready at `my_number`.
fn call_for_certificate() -> Reply {
  household = solo.having(["wants_certificate", "wants_seal", "has_my_number_cards"])
  arrive(household.bringing(["seal", "my_number_cards"]))
  register()
  job = call("aoki", "residents")
  expect job.text_at("errand") == "get_certificate"
  job
}

test "a clerk goes on to the household's next errand, and never to another visit's" with scenarios {
  with_server(() => {
    _ = call_for_certificate()
    job = go_on("aoki")
    expect job.status() == 200 and staff("aoki").get("/work").body == job.body
    expect job.int_at("ticket") == 1 and job.text_at("errand") == "register_seal"
    seen = slip_of(1)
    expect column(seen, "errands", "status")[2..] == ["done", "in_progress", "ready"]
    expect seen.text_at("errands.2.stamp.clerk") == "aoki"
    expect seen.text_at("errands.3.started.clerk") == "aoki"
    expect seen.text_at("next.action") == "go_to" and seen.text_at("next.desk") == "residents"
    expect call("baba", "my_number").status() == 204

    arrive(TestHousehold { ages: [30] })
    expect go_on("aoki").status() == 204 and staff("aoki").get("/work").status() == 204
    expect errands_with(slip_of(1), "done").has("register_seal")
    expect errands_with(slip_of(2), "ready") == ["file_move_in"]
    expect call("baba", "my_number").int_at("ticket") == 1
  })
}

test "going on skips what's waived or blocked, and goes back for what's now ready" with scenarios {
  with_server(() => {
    arrive(family.having(["pregnant"]).bringing(["bank_details", "proof_of_pregnancy"]))
    register()
    _ = call_and_stamp("aoki", "back_office")
    expect waive("aoki", 1, "get_checkup_vouchers").status() == 200
    expect add_extra("baba", 1, extra_at("children")).status() == 201
    expect call("aoki", "children").text_at("errand") == "claim_child_allowance"
    expect go_on("aoki").text_at("errand") == "extra_1"
    expect staff("aoki").put("/visits/1/documents/employer_insurance", "").status() == 200
    expect go_on("aoki").text_at("errand") == "get_child_medical_card"
    expect go_on("aoki").status() == 204 and next_action(1) == "finished"
  })
}

test "the back office goes on to what its stamp made ready, with the resident away" with scenarios {
  with_server(() => {
    arrive(school_family)
    _ = call_and_stamp("aoki", "residents")
    expect front_desk().post("/visits/1/leave", "").status() == 200
    expect call("aoki", "back_office").text_at("errand") == "enter_register"
    expect go_on("aoki").text_at("errand") == "check_income"
    expect go_on("aoki").text_at("errand") == "assign_school"
    expect go_on("aoki").status() == 204 and slip_of(1).json_at("is_present") == "false"
  })
}

test "going on never starts an errand at another desk" with scenarios {
  with_server(() => {
    arrive(solo.having(["no_employer_insurance"]).bringing(["pension_number"]))
    register()
    expect call("aoki", "insurance").text_at("errand") == "join_insurance"
    expect go_on("aoki").text_at("errand") == "join_pension"
    expect go_on("aoki").status() == 204
    expect errands_with(slip_of(1), "ready") == ["prepare_insurance"]
    expect errands_with(slip_of(1), "pending") == ["collect_insurance"]
    expect next_action(1) == "wait_for_back_office"
  })
}

test "going on is refused just as a stamp is, and a plain stamp starts nothing" with scenarios {
  with_server(() => {
    job = call_for_certificate()
    before = slip_of(1)
    refusals = [
      (staff("baba"), "1/errands/get_certificate", 403),
      (front_desk(), "1/errands/get_certificate", 403),
      (resident("sato", 1), "1/errands/get_certificate", 403),
      (anonymous(), "1/errands/get_certificate", 401),
      (staff("aoki"), "1/errands/register_seal", 409),
      (staff("aoki"), "1/errands/file_move_in", 409),
      (staff("aoki"), "1/errands/extra_1", 404),
      (staff("aoki"), "2/errands/get_certificate", 404),
    ]
    for (caller, path, status) in refusals {
      reply = caller.post("/visits/{path}/stamp-and-next", "")
      expect reply.status() == status and reply.body == caller.post("/visits/{path}/stamp", "").body
      if status == 409 { expect reply.text_at("error") == "not_started" }
      expect slip_of(1).body == before.body
    }

    stamped = end_job("aoki", job, "stamp")
    expect stamped.body == slip_of(1).body
    expect errands_with(stamped, "ready") == ["register_seal", "update_my_number"]
  })
}

// Baba calls ticket 1 for its only errand at `desk`, and Aoki calls ticket 2 for the first of two.
// Returns Baba's job.
fn call_senior_and_junior(desk: Str) -> Reply {
  for ticket in 1..=2 {
    arrive(solo)
    for _ in 0..ticket {
      expect add_extra("baba", ticket, extra_at(desk)).status() == 201
    }
  }

  senior = call("baba", desk)
  expect senior.int_at("ticket") == 1 and call("aoki", desk).int_at("ticket") == 2
  senior
}

test "going on only stamps if the desk could call an earlier ticket" with scenarios {
  desk = each("welfare", "back_office")
  with_server(() => {
    expect end_job("baba", call_senior_and_junior(desk), "release").status() == 200
    before = slip_of(1)
    expect go_on("aoki").status() == 204 and slip_of(1).body == before.body
    expect column(slip_of(2), "errands", "status")[2..] == ["done", "ready"]
    expect call("aoki", desk).int_at("ticket") == 1
  })
}

test "going on doesn't wait for an earlier ticket that the desk can't call" with scenarios {
  senior_is = each("busy", "away", "only in another queue")
  with_server(() => {
    expect end_job("baba", call_senior_and_junior("welfare"), "release").status() == 200
    change = match senior_is {
      "busy" => call("baba", "residents")
      "away" => front_desk().post("/visits/1/leave", "")
      else => waive("baba", 1, "extra_1")
    }

    expect change.int_at("ticket") == 1
    job = go_on("aoki")
    expect job.int_at("ticket") == 2 and job.text_at("errand") == "extra_2"
  })
}

test "no other window calls a resident while their clerk goes on" with scenarios {
  with_server(() => {
    job = call_for_certificate()
    replies = simulate(only: [], () => tasks.map_index(3, i => match i {
      0 => end_job("aoki", job, "stamp-and-next")
      1 => call("baba", "my_number")
      else => call("chiba", "residents")
    }))

    expect replies.map(reply => reply.status()) == [200, 204, 204]
    expect errands_with(slip_of(1), "in_progress") == ["register_seal"]
  })
}

test "going on twice at once, with no key, stamps and starts only one errand" with scenarios {
  with_server(() => {
    job = call_for_certificate()
    replies = simulate(only: [], () => {
      tasks.map_index(2, _ => end_job("aoki", job, "stamp-and-next"))
    })

    expect replies.map(reply => reply.status()).sorted() == [200, 409]
    expect column(slip_of(1), "errands", "status")[2..] == ["done", "in_progress", "ready"]
  })
}

fn go_on_with_key(errand: Str) -> Reply {
  clerk = staff("aoki").with_header("idempotency-key", "key-{errand}")
  clerk.post("/visits/1/errands/{errand}/stamp-and-next", "")
}

test "the errand that a clerk went on to is held through a retry and a restart" with scenarios {
  with_server(() => {
    _ = call_for_certificate()
    job = go_on_with_key("get_certificate")
    expect job.text_at("errand") == "register_seal"
    expect go_on_with_key("get_certificate").body == job.body

    kill()
    start([])
    expect staff("aoki").get("/work").body == job.body
    released = end_job("aoki", job, "release")
    expect column(released, "errands", "status")[2..] == ["done", "ready", "ready"]
    expect go_on_with_key("get_certificate").body == job.body
    expect slip_of(1).body == released.body
  })
}

test "a retry after a 204 doesn't start an errand that has become ready since" with scenarios {
  with_server(() => {
    _ = call_for_certificate()
    expect go_on("aoki").status() == 200 and go_on_with_key("register_seal").status() == 204
    added = add_extra("baba", 1, extra_at("residents"))
    expect go_on_with_key("register_seal").status() == 204 and slip_of(1).body == added.body
  })
}

test "whatever fails, the stamp and the next errand's start are saved together" with scenarios {
  with_server(() => {
    _ = call_for_certificate()
    before = slip_of(1)
    reply = simulate(() => go_on_with_key("get_certificate"))
    saved = slip_of(1)

    expect go_on_with_key("get_certificate").text_at("errand") == "register_seal"
    after = slip_of(1)
    expect column(after, "errands", "status")[2..] == ["done", "in_progress", "ready"]
    expect saved.body == after.body or (saved.body == before.body and reply.end is not :status(200))
  })
}

// Tickets 1 to `count` then each have `enter_register` ready.
fn file_notices(count: Int) {
  for _ in 0..count {
    arrive(solo)
    _ = call_and_stamp("aoki", "residents")
  }
}

test "the back office can pass over a register entry that it can't finish" with scenarios {
  with_server(() => {
    file_notices(3)
    stuck = call("aoki", "back_office")
    expect stuck.int_at("ticket") == 1 and end_job("aoki", stuck, "release").status() == 200

    job = call_skipping("aoki", "back_office", "1")
    expect job.int_at("ticket") == 2 and job.text_at("errand") == "enter_register"
    expect end_job("aoki", job, "stamp").status() == 200
    expect call_skipping("aoki", "back_office", "1,3,99").status() == 204
    expect anonymous().get("/board").int_at("desks.7.waiting") == 2

    expect call_skipping("aoki", "back_office", "x").status() == 400
    expect call_skipping("aoki", "residents", "1").status() == 400
    expect call("aoki", "back_office").int_at("ticket") == 1
  })
}

test "a skip is up to twenty whole numbers, and a refused one starts nothing" with scenarios {
  with_server(() => {
    file_notices(21)
    arrive(solo)
    twenty = List.filled_by(20, at => "{20 - at}").join(",")
    for skip in ["{twenty},21", "{twenty},1", "-1", "%2B1", "1.0", "1,", ",", "1,%202"] {
      expect call_skipping("aoki", "back_office", skip).status() == 400
    }

    expect call_skipping("aoki", "back_office", "1&skip=2").status() == 400
    for desk in Desk.all.filter(desk => desk.is_window()) {
      expect call_skipping("aoki", desk.name, "99").status() == 400
    }

    expect call_skipping("aoki", "back_office", twenty).int_at("ticket") == 21
    expect call_skipping("aoki", "back_office", "1").text_at("error") == "already_working"
    expect call_skipping("baba", "back_office", "0,01,{"9".repeat(30)}").int_at("ticket") == 2
    expect call_skipping("chiba", "back_office", "").int_at("ticket") == 1
  })
}

test "a skip affects no other call, even one at the same moment" with scenarios {
  with_server(() => {
    file_notices(3)
    replies = simulate(only: [], () => tasks.map_index(2, i => match i {
      0 => call_skipping("aoki", "back_office", "1")
      else => call("baba", "back_office")
    }))

    expect replies.map(reply => reply.int_at("ticket")) == [2, 1]
  })
}

test "going on gives way to an earlier ticket, even one that the call skipped" with scenarios {
  with_server(() => {
    file_notices(2)
    expect add_extra("baba", 2, extra_at("back_office")).status() == 201
    expect call_skipping("aoki", "back_office", "1").int_at("ticket") == 2
    expect go_on("aoki").status() == 204
    expect errands_with(slip_of(2), "ready") == ["extra_1"]
    expect call("aoki", "back_office").int_at("ticket") == 1
  })
}

test "a token shows one resident's slip, until it's replaced" with scenarios {
  with_server(() => {
    for _ in 0..2 { arrive(dog_owner) }
    (first, second) = (resident("first", 1), resident("second", 2))
    expect first.get("/slip").body == slip_of(1).body
    expect second.get("/slip").int_at("ticket") == 2
    expect second.get("/visits/1").status() == 403
    expect second.post("/desks/residents/call", "").status() == 403
    for action in ["stamp", "stamp-and-next", "release", "no-show"] {
      expect second.post("/visits/2/errands/file_move_in/{action}", "").status() == 403
    }

    expect second.post("/visits/2/errands", extra_at("welfare")).status() == 403
    expect second.put("/visits/2/errands/register_dog/waiver", waiver_body("Not needed")).status()
      == 403
    expect second.delete("/visits/2/errands/register_dog/waiver").status() == 403
    expect anonymous().get("/slip").status() == 401
    expect front_desk().get("/slip").status() == 403

    expect resident("first", 1).get("/slip").int_at("ticket") == 1
    expect first.get("/slip").status() == 401
  })
}

// Opens tickets 2 to 6. The last has a circumstance that no queue shows until it has registered.
fn open_five_visits(name: Str, circumstance: Str) -> Reply {
  household = dog_owner.named(name)
  for _ in 0..4 { arrive(household) }
  front_desk().post("/visits", household.having([circumstance]).visit_body())
}

// Leaves those five finished, gone home, with the back office, at a window and waiting.
fn spread_around_the_hall() {
  for desk in ["residents", "back_office", "animals"] {
    expect call_and_stamp("baba", desk).int_at("ticket") == 2
  }

  expect end_job("baba", call("baba", "residents"), "no-show").int_at("ticket") == 3
  expect call_and_stamp("baba", "residents").int_at("ticket") == 4
  expect call("chiba", "back_office").int_at("ticket") == 4
  expect call("baba", "residents").int_at("ticket") == 5
}

// In one world the five share a name with the residents around them, so a match would show too.
test "no reply to the public or a resident depends on another household's name" with scenarios {
  set_time_limit(5m)
  two_worlds.run(with_server, worlds => {
    arrive(dog_owner)
    expect call("aoki", "residents").int_at("ticket") == 1

    // This resident can't have a token yet. What they're sent once they do is compared by name.
    behind = as_user("behind").with_header("authorization", "Bearer none-yet")
    _ = worlds.secretly_either(
      owner: front_desk(),
      outsiders: [resident("ahead", 1), behind, anonymous()],
      () => open_five_visits("Sato", "pregnant"),
      () => open_five_visits("安倍 Hanako", "wants_seal"),
    )
    arrive(dog_owner)
    spread_around_the_hall()
    expect resident("behind", 7).get("/slip").int_at("queues.0.ahead") == 1

    // The outsiders copy these two requests, which the test can't make up by itself.
    expect correct("rei", 1, dog_owner).status() == 200
    expect waive("rei", 1, "register_dog").status() == 200
  })
}

// Takes a visit through each kind of change, so that the next two tests have requests to vary.
fn set_up_customer(name: Str) -> Customer {
  ticket = front_desk().post("/visits", dog_owner.named(name).visit_body()).int_at("ticket")
  customer = resident(name, ticket)
  _ = end_job("rei", call("rei", "animals"), "release")
  _ = end_job("rei", call("rei", "residents"), "no-show")
  _ = front_desk().post("/visits/{ticket}/return", `{"brought":["photo_id","passports"]}`)
  _ = call_and_stamp("rei", "residents")
  _ = end_job("rei", call("rei", "back_office"), "stamp-and-next")
  _ = front_desk().put("/visits/{ticket}/documents/dog_papers", "")
  _ = front_desk().delete("/visits/{ticket}/documents/passports")
  _ = correct("rei", ticket, TestHousehold { ..dog_owner, ages: [30, 8] })
  school_errands: List<Text> = ["assign_school", "enroll_in_school"]
  _ = correct("rei", ticket, family.having(["has_dog"]), drop: school_errands)
  extra =
    extra_at("welfare", needs: ["income_statement", "pension_number"], title: "Ask about {name}")
  _ = add_extra("rei", ticket, extra)
  _ = add_extra("rei", ticket, extra_at("welfare", papers: ["Lease of {name}"]))
  _ = front_desk().put("/visits/{ticket}/documents/paper_1", "")
  _ = waive("rei", ticket, "check_income", with_dependents: true)
  _ = restore("rei", ticket, "check_income")
  _ = waive("rei", ticket, "check_income", reason: "Not {name}")
  Customer {
    people: [customer],
    staff: [front_desk(), staff("aoki")],
    staff_only: ["/* except /slip /board /healthz"],
    refused: [(staff("aoki"), "POST /plan /visits /visits/:ticket/return /visits/:ticket/token")],
  }
}

// The access test can't make up a correction that drops errands, so this shows it one for each
// circumstance. They would make the search after it several times slower.
fn set_up_corrected_customer(name: Str) -> Customer {
  customer = set_up_customer(name)
  ticket = customer.people[0].get("/slip").int_at("ticket")
  _ = correct("rei", ticket, has_every_errand)
  every_errand = CatalogErrand.all.map(kind => "{kind.name}")
  for circumstance in [
    "no_employer_insurance", "pregnant", "wants_seal", "wants_certificate", "has_dog",
  ] {
    _ = correct("rei", ticket, family.having([circumstance]), drop: every_errand)
  }

  customer
}

// This notes that the board has nothing of one customer's, and that a document which the town
// issues is never accepted. Both are as they should be, and each has a test of its own above.
test "each route keeps residents apart" with scenarios {
  set_time_limit(5m)
  access_test.run(with_server, set_up_corrected_customer)
}

test "no sequence of requests breaks a rule or panics" (seed: request_search.Seed) with scenarios {
  set_time_limit(120s)
  request_search.run(with_server, seed, set_up_customer)
}

test "every call, slip and board of a random day is what paper slips would give" with scenarios {
  set_time_limit(120s)
  seed = each(0..8)
  with_server(() => random_day.run(seed))
}

// Returns how many of the three were acknowledged.
fn open_call_and_stamp() -> Int {
  requests = [
    ("/visits", dog_owner.visit_body()),
    ("/desks/residents/call", ""),
    ("/visits/1/errands/file_move_in/stamp", ""),
  ]
  for at, (path, body) in requests {
    reply = front_desk().with_header("idempotency-key", "key-{at}").post(path, body)
    if reply.end is not (:status(200) | :status(201)) { return at }
  }

  requests.size
}

test "whatever fails, acknowledged work is kept and a retry doesn't repeat it" with scenarios {
  with_server(() => {
    acknowledged = simulate(open_call_and_stamp)
    saved = slip_of(1)
    if acknowledged >= 1 { expect saved.status() == 200 }
    if acknowledged >= 2 { expect saved.text_at("errands.0.status") != "ready" }
    if acknowledged == 3 { expect saved.text_at("errands.0.status") == "done" }

    expect open_call_and_stamp() == 3
    expect column(front_desk().get("/visits"), "visits", "errands_left") == ["2"]
  })
}
