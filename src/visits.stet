// How routes change a slip, and what they reply when it refuses.
import error
import server/http { Response }
import ./catalog { OwnDocument }
import ./slip { Slip }
import ./state { State, Ticket }
import ./views

// Responds with the visit as `change` leaves it, or fails with 404 if there's no such ticket.
pub fn edit_slip(
  edit state: State,
  ticket: Ticket,
  change: fn(edit Slip) fails error.Error,
) -> Response {
  var visit = error.found(state.visits.get(ticket))
  change(edit visit.slip)
  state.visits.put(ticket, visit)
  http.json_of(200, views.visit_view(state, ticket, visit))
}

pub fn leave(edit slip: Slip) {
  if not slip.leave() {
    fail error.conflict("A window has called this resident.", code: "at_window")
  }
}

pub fn set_brought(edit slip: Slip, brought: [OwnDocument]) {
  if not slip.set_brought(brought) {
    fail error.conflict("An errand that's under way needs that document.", code: "document_in_use")
  }
}
