// Tries the built server, with real sockets and files. It's run in an empty folder, with the
// program's path in PROGRAM, a free port in PORT, and its address in URL.
import exec
import json { Json }
import settings
import web

data Opened is Json { ticket: Int }

const dog_owner = `{"name":"Sato","household":{"origin":"abroad","ages":[30],"circumstances":["has_dog"]},"brought":["photo_id","passports","dog_papers"]}`
const reception_token = "rei-0123456789abcdef"

// Starts the server, and waits until it says that it's ready.
fn start() -> exec.Child {
  program = settings.program("PROGRAM") else panic("PROGRAM isn't set")
  tokens: List<exec.EnvVar> = [
    exec.EnvVar { name: "RECEPTION_TOKENS", value: "rei:rei-0123456789abcdef" },
    exec.EnvVar { name: "CLERK_TOKENS", value: "aoki:aoki-0123456789abcdef" },
  ]
  options = exec.Start {
    output: :pipe,
    error: :inherit,
    overrides: exec.any_environment(),
    settings: tokens,
  }

  :started(server) = exec.start(program, options) else panic("the server didn't start")
  if Exec.stream(server, :output)?.next() is none { panic("the server didn't start") }
  server
}

fn main() {
  url = settings.url("URL") else panic("URL isn't set")
  api = web.Client { site: web.site(url), auth: web.bearer_from_secret(reception_token, url) }
  var server = start()
  _ = api.post_json<Opened>("/visits", dog_owner)

  _ = exec.stop(server, :kill, 0s)
  server = start()
  if api.post_json<Opened>("/visits", dog_owner).ticket != 2 { panic("a visit is lost") }

  if exec.stop(server, :term, 10s) is not :exited(0) { panic("the server didn't stop cleanly") }
}
