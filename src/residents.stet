// How a resident follows their own slip, as on a phone.
import codec
import error
import json
import server/auth
import server/http { Request, Response }
import server/verbs { Verbs }
import ./access { Reception, Resident }
import ./state { database, Ticket }
import ./views { VisitView }

pub fn add_routes(edit router: http.Router<Text>) {
  router.write("POST /visits/:ticket/token", issue_token)
  router.read("GET /slip", show_slip)
}

// A visit has one token, so issuing another is how a lost one is revoked.
fn issue_token(staff: Reception, request: Request, ticket: Ticket) -> Response {
  database.write(request, staff.caller, (state, _) => {
    token = auth.new_token()
    var visit = error.found(state.visits.get(ticket))
    visit.token_hash = codec.hex(token.hash)
    state.visits.put(ticket, visit)
    http.json(201, json.object().put("ticket", ticket).finish()).with_token("token", token)
  })
}

fn show_slip(resident: Resident) -> VisitView {
  state = database.state()
  views.visit_view(state, resident.ticket, error.found(state.visits.get(resident.ticket)))
}
