// Tries the built server, with real sockets and files. It's run in an empty folder, with the
// program's path in PROGRAM, a free port in PORT, and its address in URL.
import exec
import json { Json }
import settings
import tasks
import web

data Place is Json { ahead: Int }
data Visit is Json { ticket: Int, queues: List<Place> }
data Document is Json { document: Text }
data Slip is Json { bring_again: List<Document> }
data Summary is Json { ticket: Int }
data Found is Json { visits: List<Summary> }
data Job is Json { ticket: Int, errand: Text }

// Far more households than a hall holds at once.
const crowd = 2_000
const max_body = 65_536
const reception_token = "rei-0123456789abcdef"

// Starts the server, and waits until it says that it's ready.
fn start() -> exec.Child {
  program = settings.program("PROGRAM") else panic("PROGRAM isn't set")
  tokens: List<exec.EnvVar> = [
    exec.EnvVar { name: "RECEPTION_TOKENS", value: "rei:rei-0123456789abcdef" },
    exec.EnvVar { name: "CLERK_TOKENS", value: "aoki:aoki-0123456789abcdef" },
  ]
  options = exec.Start {
    output: :pipe,
    error: :inherit,
    overrides: exec.any_environment(),
    settings: tokens,
  }

  :started(server) = exec.start(program, options) else panic("the server didn't start")
  if Exec.stream(server, :output)?.next() is none { panic("the server didn't start") }
  server
}

const circumstances: List<Text> = [
  "has_my_number_cards", "no_employer_insurance", "pregnant", "has_dog", "wants_seal",
  "wants_certificate",
]

// A household that has every errand, and the longest name.
fn new_visit(children: Size) -> Text {
  ages: List<Int> = [80, 40]
  brought: List<Text> = ["photo_id", "passports", "dog_papers"]
  household = json.object()
    .put("origin", "abroad")
    .put("ages", ages + List.filled(children, 8))
    .put("circumstances", circumstances)
  json.object()
    .put("name", "佐".repeat(200))
    .object("household", household)
    .put("brought", brought)
    .finish()
}

// Gives a slip every extra and paper that it can take, and then changes it in each way.
fn fill_slip(api: web.Client, ticket: Int) {
  issued: List<Text> = [
    "accepted_notice", "resident_record", "residence_certificate", "seal_card",
    "insurance_application", "insurance_certificate", "income_statement", "child_medical_card",
    "checkup_vouchers", "school_assignment", "admission_notice", "care_insurance_card",
  ]
  for number in 0..20 {
    extra = json.object()
      .put("title", "題".repeat(200))
      .put("desk", "welfare")
      .put("needs", List.filled_by(3000, at => issued[at % issued.size]))
      .put("papers", List.filled_by(5, at => "紙".repeat(197) + "{100 + number * 5 + at}"))
    _ = api.post_json<Slip>("/visits/{ticket}/errands", extra.finish())
  }

  every_paper = json.object().put("brought", List.filled_by(5500, at => "paper_{at % 100 + 1}"))
  slip = api.post_json<Slip>("/visits/{ticket}/return", every_paper.finish())
  if slip.bring_again.size != 100 { panic("a paper isn't listed") }

  waiver = json.object().put("reason", "理".repeat(200)).put("with_dependents", true).finish()
  path: Url = "/visits/{ticket}/errands/join_insurance/waiver"
  waived = api.request(path, web.Request { method: "PUT", body: :json(waiver) })
  if json.decode<Slip>(waived.body).bring_again.size != 0 { panic("an extra isn't waived") }
  _ = api.request(path, web.Request { method: "DELETE" })
}

// Ticket 1's move-in notice is under way, and nothing else is ready for it at that window.
fn register_by_stamp_and_next(api: web.Client) {
  post = web.Request { method: "POST" }
  filed = api.request("/visits/1/errands/file_move_in/stamp-and-next", post)
  if filed.status != 204 { panic("the clerk went on to another visit or desk") }

  fill_slip(api, 1)
  _ = api.request("/desks/back_office/call", post)
  entered = api.request("/visits/1/errands/enter_register/stamp-and-next", post)
  if json.decode<Job>(entered.body) != (Job { ticket: 1, errand: "check_income" }) {
    panic("the back office didn't go on")
  }
}

// Ticket 1's slip is full, and its `check_income` is under way.
fn skip_and_correct(api: web.Client) {
  post = web.Request { method: "POST" }
  _ = api.request("/visits/1/errands/check_income/release", post)
  skip = List.filled_by(20, at => "{at + 1}").join(",")
  if api.request("/desks/back_office/call?skip={skip}", post).status != 204 {
    panic("a skipped ticket was called")
  }

  // Each id adds fifteen bytes.
  correction = json.object()
    .put("origin", "abroad")
    .put("ages", [80, 40, 8])
    .put("circumstances", circumstances.filter(circumstance => circumstance != "has_dog"))
    .put("drop", List.filled(max_body / 15 - 15, "register_dog"))
  corrected = api.request("/visits/1/household", web.Request {
    method: "PUT",
    body: :json(correction.finish()),
  })

  if corrected.body.contains("register_dog") { panic("a listed errand wasn't dropped") }
}

fn search_with_selectors(api: web.Client) {
  typed = "佐\u{e0100}".repeat(200)
  if api.get_json<Found>("/visits?limit=200&name={typed}").visits.size != 200 {
    panic("a name wasn't found")
  }
}

fn main() {
  url = settings.url("URL") else panic("URL isn't set")
  api = web.Client { site: web.site(url), auth: web.bearer_from_secret(reception_token, url) }
  var server = start()
  _ = tasks.map_index(20, _ => {
    for _ in 0..crowd / 20 { _ = api.post_json<Visit>("/visits", new_visit(1)) }
  })

  // Each child adds two bytes.
  last = api.post_json<Visit>("/visits", new_visit((max_body - new_visit(0).size) / 2))
  if last.queues[0].ahead != crowd { panic("the last to arrive isn't behind everyone") }
  fill_slip(api, last.ticket)
  job = api.post_json<Job>("/desks/residents/call", `{}`)
  if job != (Job { ticket: 1, errand: "file_move_in" }) {
    panic("the first to arrive wasn't called")
  }

  // The queues and the call are really on the disk.
  before = api.get("/visits/{last.ticket}").body
  _ = exec.stop(server, :kill, 0s)
  server = start()
  if api.get("/visits/{last.ticket}").body != before { panic("a visit has changed") }
  if api.get_json<Job>("/work") != job { panic("the call is lost") }

  register_by_stamp_and_next(api)
  skip_and_correct(api)
  search_with_selectors(api)

  if exec.stop(server, :term, 10s) is not :exited(0) { panic("the server didn't stop cleanly") }
}
