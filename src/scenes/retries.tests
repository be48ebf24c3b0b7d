// Writes that are sent again under an idempotency key, through crashes and disk faults (rule 6).
import server/scenarios { as_user }
import ../main { with_server }
import ./helpers/bodies { dog_owner, extra_at, solo, waiver_body }
import ./helpers/clients {
  arrive, call, column, end_job, expect_refused, front_desk, slip_of, staff, waive,
}

// Returns how many of the three were acknowledged.
fn open_call_and_stamp() -> Int {
  requests = [
    ("/visits", dog_owner.visit_body()),
    ("/desks/residents/call", ""),
    ("/visits/1/errands/file_move_in/stamp", ""),
  ]
  for at, (path, body) in requests {
    reply = front_desk().with_header("idempotency-key", "key-{at}").post(path, body)
    if reply.end is not (:status(200) | :status(201)) { return at }
  }

  requests.size
}

// Returns how many of the three were acknowledged.
fn add_waive_and_restore() -> Int {
  for at in 0..3 {
    clerk = staff("aoki").with_header("idempotency-key", "key-{at}")
    reply = match at {
      0 => clerk.post("/visits/1/errands", extra_at("welfare", papers: ["Lease"]))
      1 => clerk.put("/visits/1/errands/extra_1/waiver", waiver_body("Not needed"))
      else => clerk.delete("/visits/1/errands/extra_1/waiver")
    }

    if reply.end is not (:status(200) | :status(201)) { return at }
  }

  3
}

test "whatever fails, acknowledged work is kept and a retry doesn't repeat it" with scenarios {
  with_server(() => {
    acknowledged = simulate(open_call_and_stamp)
    saved = slip_of(1)
    if acknowledged >= 1 { expect saved.status() == 200 }
    if acknowledged >= 2 { expect saved.text_at("errands.0.status") != "ready" }
    if acknowledged == 3 { expect saved.text_at("errands.0.status") == "done" }

    expect open_call_and_stamp() == 3
    expect column(front_desk().get("/visits"), "visits", "errands_left") == ["2"]
  })
}

test "whatever fails, an addition, a waiver and a restoration each happen once" with scenarios {
  with_server(() => {
    arrive(solo)
    acknowledged = simulate(add_waive_and_restore)
    if acknowledged >= 1 { expect slip_of(1).text_at("errands.2.errand") == "extra_1" }
    expect add_waive_and_restore() == 3
    expect column(slip_of(1), "errands", "status") == ["ready", "pending", "blocked"]

    // A late retry doesn't undo what has been done since.
    waived = waive("baba", 1, "extra_1", with_dependents: true)
    expect add_waive_and_restore() == 3 and slip_of(1).body == waived.body
  })
}

test "the retry of a refused write is tried afresh" with scenarios {
  with_server(() => {
    arrive(solo.having(["wants_certificate"]))
    job = call("aoki", "residents")
    keyed = front_desk().with_header("idempotency-key", "k1")
    expect_refused("at_window", () => keyed.post("/visits/1/leave", ""))

    expect end_job("aoki", job, "stamp").status() == 200
    left = keyed.post("/visits/1/leave", "")
    expect left.status() == 200 and left.json_at("is_present") == "false"
  })
}

test "a token isn't shown twice, and its key can't be used for another request" with scenarios {
  with_server(() => {
    arrive(solo)
    keyed = front_desk().with_header("idempotency-key", "k1")
    issued = keyed.post("/visits/1/token", "")
    expect issued.status() == 201
    expect_refused("already_done", () => keyed.post("/visits/1/token", ""))
    sato = as_user("sato").with_header("authorization", "Bearer {issued.text_at("token")}")
    expect sato.get("/slip").body == slip_of(1).body

    expect_refused("key_reused", () => keyed.post("/visits/1/leave", ""))
    expect slip_of(1).json_at("is_present") == "true"
  })
}
