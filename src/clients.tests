// The people who call the server in a scene, and the requests that they send most.
import server/scenarios { Reply, TestClient, as_user }
import ./bodies { TestHousehold, waiver_body }

pub fn staff(name: Str) -> TestClient {
  as_user(name).with_header("authorization", "Bearer {name}-0123456789abcdef")
}

pub fn front_desk() -> TestClient { staff("rei") }

// One field of each item of a list in the reply.
pub fn column(reply: Reply, list: Str, field: Str) -> List<Text> {
  List.filled_by(reply.int_at("{list}.size"), at => reply.text_at("{list}.{at}.{field}"))
}

// Reception opens a visit, which gets the next ticket.
pub fn arrive(household: TestHousehold) {
  expect front_desk().post("/visits", household.visit_body()).status() == 201
}

pub fn call(clerk: Str, desk: Str) -> Reply { staff(clerk).post("/desks/{desk}/call", "") }

pub fn call_skipping(clerk: Str, desk: Str, skip: Str) -> Reply {
  staff(clerk).post("/desks/{desk}/call?skip={skip}", "")
}

// Ends the errand that `call` replied with, as by "stamp" or "release".
pub fn end_job(clerk: Str, job: Reply, action: Str) -> Reply {
  staff(clerk).post("/visits/{job.int_at("ticket")}/errands/{job.text_at("errand")}/{action}", "")
}

pub fn correct(clerk: Str, ticket: Int, household: TestHousehold, drop: [Text] = []) -> Reply {
  staff(clerk).put("/visits/{ticket}/household", household.body(drop))
}

pub fn add_extra(clerk: Str, ticket: Int, extra: Str) -> Reply {
  staff(clerk).post("/visits/{ticket}/errands", extra)
}

pub fn waive(
  clerk: Str,
  ticket: Int,
  errand: Str,
  reason: Str = "Not needed",
  with_dependents: Bool = false,
) -> Reply {
  body = waiver_body(reason, with_dependents)
  staff(clerk).put("/visits/{ticket}/errands/{errand}/waiver", body)
}

pub fn restore(clerk: Str, ticket: Int, errand: Str) -> Reply {
  staff(clerk).delete("/visits/{ticket}/errands/{errand}/waiver")
}

pub fn resident(name: Str, ticket: Int) -> TestClient {
  token = front_desk().post("/visits/{ticket}/token", "").text_at("token")
  as_user(name).with_header("authorization", "Bearer {token}")
}
