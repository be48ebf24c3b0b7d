// The people who call the server in a scene, the requests that they send most, and ways to read the
// replies.
import json
import server/scenarios { Reply, TestClient, as_user }
import ./bodies { TestHousehold, uninsured_family, waiver_body }
import ../../catalog { Desk }
import ../../paper_views { SeenSlip }

pub fn staff(name: Str) -> TestClient {
  as_user(name).with_header("authorization", "Bearer {name}-0123456789abcdef")
}

pub fn front_desk() -> TestClient { staff("rei") }

pub fn resident(name: Str, ticket: Int) -> TestClient {
  token = front_desk().post("/visits/{ticket}/token", "").text_at("token")
  as_user(name).with_header("authorization", "Bearer {token}")
}

// Reception opens a visit, which gets the next ticket.
pub fn arrive(household: TestHousehold) {
  expect front_desk().post("/visits", household.visit_body()).status() == 201
}

pub fn call(clerk: Str, desk: Str) -> Reply { staff(clerk).post("/desks/{desk}/call", "") }

pub fn call_skipping(clerk: Str, desk: Str, skip: Str) -> Reply {
  staff(clerk).post("/desks/{desk}/call?skip={skip}", "")
}

// Ends the errand that `call` replied with, as by "stamp" or "release".
pub fn end_job(clerk: Str, job: Reply, action: Str) -> Reply {
  staff(clerk).post("/visits/{job.int_at("ticket")}/errands/{job.text_at("errand")}/{action}", "")
}

// Sends `stamp-and-next` for the errand that the clerk holds.
pub fn stamp_and_next(clerk: Str) -> Reply {
  end_job(clerk, staff(clerk).get("/work"), "stamp-and-next")
}

// Calls the desk's next errand, and stamps it. Returns the slip.
pub fn call_and_stamp(clerk: Str, desk: Str) -> Reply {
  stamped = end_job(clerk, call(clerk, desk), "stamp")
  expect stamped.status() == 200
  stamped
}

// Stamps the first two errands of the most senior visit that has them to do.
pub fn register() {
  for desk in ["residents", "back_office"] { _ = call_and_stamp("aoki", desk) }
}

// The family arrives and is registered, and Aoki calls it for `join_insurance`.
pub fn call_uninsured_family() {
  arrive(uninsured_family.bringing(["pension_number", "bank_details"]))
  register()
  expect call("aoki", "insurance").text_at("errand") == "join_insurance"
}

// Calls and stamps until no desk has work.
pub fn do_all_work() {
  loop {
    var is_idle = true
    for desk in Desk.all {
      job = call("aoki", desk.name)
      if job.status() == 204 { continue }
      expect end_job("aoki", job, "stamp").status() == 200
      is_idle = false
    }

    if is_idle { return }
  }
}

pub fn correct(clerk: Str, ticket: Int, household: TestHousehold, drop: [Text] = []) -> Reply {
  staff(clerk).put("/visits/{ticket}/household", household.body(drop))
}

pub fn add_extra(clerk: Str, ticket: Int, extra: Str) -> Reply {
  staff(clerk).post("/visits/{ticket}/errands", extra)
}

pub fn waive(
  clerk: Str,
  ticket: Int,
  errand: Str,
  reason: Str = "Not needed",
  with_dependents: Bool = false,
) -> Reply {
  body = waiver_body(reason, with_dependents)
  staff(clerk).put("/visits/{ticket}/errands/{errand}/waiver", body)
}

pub fn restore(clerk: Str, ticket: Int, errand: Str) -> Reply {
  staff(clerk).delete("/visits/{ticket}/errands/{errand}/waiver")
}

pub fn slip_of(ticket: Int) -> Reply { front_desk().get("/visits/{ticket}") }

pub fn next_action(ticket: Int) -> Text { slip_of(ticket).text_at("next.action") }

// One field of each item of a list in the reply.
pub fn column(reply: Reply, list: Str, field: Str) -> List<Text> {
  List.filled_by(reply.int_at("{list}.size"), at => reply.text_at("{list}.{at}.{field}"))
}

pub fn errands_with(slip: Reply, status: Str) -> List<Text> {
  errands = json.decode<SeenSlip>(slip.body).errands
  errands.filter(errand => errand.status == status).map(errand => errand.errand)
}

// The request gets a 409 with this code, and leaves every slip as it was.
pub fn expect_refused(code: Str, request: fn() -> Reply) {
  before = all_slips()
  reply = request()
  expect reply.status() == 409 and reply.text_at("error") == code
  expect all_slips() == before
}

fn all_slips() -> List<Text> {
  tickets = column(front_desk().get("/visits"), "visits", "ticket")
  tickets.map(ticket => front_desk().get("/visits/{ticket}").body)
}
