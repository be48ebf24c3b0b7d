// How routes change a stored slip, and find the errands and documents that a request names.
import error
import server/http { Response }
import ./errand { ErrandId, OwnDocument, OwnDocumentId, unknown_document }
import ./slip { Slip }
import ./state { State, Ticket }
import ./views

// Responds with the visit as `change` leaves it, or fails with 404 if there's no such ticket.
pub fn edit_slip(
  edit state: State,
  ticket: Ticket,
  status: u16 = 200,
  change: fn(edit Slip) fails error.Error,
) -> Response {
  var visit = error.found(state.visits.get(ticket))
  change(edit visit.slip)
  state.visits.put(ticket, visit)
  http.json_of(status, views.visit_view(state, ticket, visit))
}

pub fn find_errand(slip: Slip, id: ErrandId) -> Size {
  error.found(slip.lines.find_where(line => line.errand.kind.id() == id))
}

pub fn find_document(slip: Slip, id: OwnDocumentId) -> OwnDocument {
  document = slip.own_documents().first_where(own => own.id() == id)
    else fail error.with_field(error.not_found(), "document")
  OwnDocument(document)
}

// The documents that a request's `brought` names. Fails with 400 if one isn't on the slip.
pub fn find_brought(slip: Slip, ids: [OwnDocumentId]) -> List<OwnDocument> {
  documents = slip.own_documents()
  known = documents.map(document => document.id())
  if ids.find_where(id => not known.has(id)) is some(at) {
    fail error.with_field(error.bad_request("{unknown_document}"), "brought[{at}]")
  }

  documents
    .filter(document => {
      id = document.id()
      ids.any(given => given == id)
    })
    .map(document => OwnDocument(document))
}
