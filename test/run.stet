// Tries the built server, with real sockets and files. It's run in an empty folder, with the
// program's path in PROGRAM, a free port in PORT, and its address in URL.
import exec
import json { Json }
import settings
import tasks
import web

data Place is Json { ahead: Int }
data Visit is Json { ticket: Int, queues: List<Place> }
data Job is Json { ticket: Int, errand: Text }

// Far more households than a hall holds at once.
const crowd = 2_000
const max_body = 65_536
const reception_token = "rei-0123456789abcdef"

// Starts the server, and waits until it says that it's ready.
fn start() -> exec.Child {
  program = settings.program("PROGRAM") else panic("PROGRAM isn't set")
  tokens: List<exec.EnvVar> = [
    exec.EnvVar { name: "RECEPTION_TOKENS", value: "rei:rei-0123456789abcdef" },
    exec.EnvVar { name: "CLERK_TOKENS", value: "aoki:aoki-0123456789abcdef" },
  ]
  options = exec.Start {
    output: :pipe,
    error: :inherit,
    overrides: exec.any_environment(),
    settings: tokens,
  }

  :started(server) = exec.start(program, options) else panic("the server didn't start")
  if Exec.stream(server, :output)?.next() is none { panic("the server didn't start") }
  server
}

// A household that has every errand, and the longest name.
fn new_visit(children: Size) -> Text {
  ages: List<Int> = [80, 40]
  circumstances: List<Text> = [
    "has_my_number_cards", "no_employer_insurance", "pregnant", "has_dog", "wants_seal",
    "wants_certificate",
  ]
  brought: List<Text> = ["photo_id", "passports", "dog_papers"]
  household = json.object()
    .put("origin", "abroad")
    .put("ages", ages + List.filled(children, 8))
    .put("circumstances", circumstances)
  json.object()
    .put("name", "佐".repeat(200))
    .object("household", household)
    .put("brought", brought)
    .finish()
}

fn main() {
  url = settings.url("URL") else panic("URL isn't set")
  api = web.Client { site: web.site(url), auth: web.bearer_from_secret(reception_token, url) }
  var server = start()
  _ = tasks.map_index(20, _ => {
    for _ in 0..crowd / 20 { _ = api.post_json<Visit>("/visits", new_visit(1)) }
  })

  // Each child adds two bytes.
  last = api.post_json<Visit>("/visits", new_visit((max_body - new_visit(0).size) / 2))
  if last.queues[0].ahead != crowd { panic("the last to arrive isn't behind everyone") }
  job = api.post_json<Job>("/desks/residents/call", `{}`)
  if job != (Job { ticket: 1, errand: "file_move_in" }) {
    panic("the first to arrive wasn't called")
  }

  // The queues and the call are really on the disk.
  before = api.get("/visits/{last.ticket}").body
  _ = exec.stop(server, :kill, 0s)
  server = start()
  if api.get("/visits/{last.ticket}").body != before { panic("a visit has changed") }
  if api.get_json<Job>("/work") != job { panic("the call is lost") }

  if exec.stop(server, :term, 10s) is not :exited(0) { panic("the server didn't stop cleanly") }
}
