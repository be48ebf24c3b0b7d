// The one way that routes change a slip.
import error
import server/http { Response }
import ./slip { Slip }
import ./state { State, Ticket }
import ./views

// Responds with the visit as `change` leaves it, or fails with 404 if there's no such ticket.
pub fn edit_slip(
  edit state: State,
  ticket: Ticket,
  change: fn(edit Slip) fails error.Error,
) -> Response {
  var visit = error.found(state.visits.get(ticket))
  change(edit visit.slip)
  state.visits.put(ticket, visit)
  http.json_of(200, views.visit_view(ticket, visit))
}
