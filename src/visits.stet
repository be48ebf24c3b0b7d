// How routes change a slip, and what they reply when it refuses.
import error
import server/http { Response }
import ./errand { ErrandId, ErrandKind, OwnDocument, OwnDocumentId }
import ./slip { Outcome, Slip }
import ./state { State, Ticket }
import ./views

// Responds with the visit as `change` leaves it, or fails with 404 if there's no such ticket.
pub fn edit_slip(
  edit state: State,
  ticket: Ticket,
  status: u16 = 200,
  change: fn(edit Slip) fails error.Error,
) -> Response {
  var visit = error.found(state.visits.get(ticket))
  change(edit visit.slip)
  state.visits.put(ticket, visit)
  http.json_of(status, views.visit_view(state, ticket, visit))
}

pub fn find_errand(slip: Slip, id: ErrandId) -> Size {
  error.found(slip.lines.find_where(line => line.errand.kind.id() == id))
}

pub fn find_document(slip: Slip, id: OwnDocumentId) -> OwnDocument {
  document = slip.own_documents().first_where(own => own.id() == id)
    else fail error.with_field(error.not_found(), "document")
  OwnDocument(document)
}

// The documents that a request's `brought` names. Fails with 400 if one isn't on the slip.
pub fn find_brought(slip: Slip, ids: [OwnDocumentId]) -> List<OwnDocument> {
  documents = slip.own_documents()
  known = documents.map(document => document.id())
  if ids.find_where(id => not known.has(id)) is some(at) {
    fail error.with_field(
      error.bad_request("isn't in the catalog or on this slip"),
      "brought[{at}]",
    )
  }

  documents
    .filter(document => {
      id = document.id()
      ids.any(given => given == id)
    })
    .map(document => OwnDocument(document))
}

pub fn leave(edit slip: Slip) {
  if not slip.leave() {
    fail error.conflict("A window has called this resident.", code: "at_window")
  }
}

pub fn set_brought(edit slip: Slip, brought: [OwnDocument]) {
  if not slip.set_brought(brought) {
    fail error.conflict("An errand that's under way needs that document.", code: "document_in_use")
  }
}

// Fails with a 409 unless the change was made.
pub fn check(outcome: Outcome) {
  claim succeeds == (outcome is :done)

  match outcome {
    :done => {}
    :errand_under_way => fail errand_under_way()
    :outdated_slip => fail error.conflict(
      "That needs a document that this slip's stamps didn't issue.",
      code: "outdated_slip",
    )
    :never_issued => fail error.conflict(
      "That would leave an errand waiting for a document that no errand on this slip will issue.",
      code: "never_issued",
    )
    :no_pension_number => fail error.conflict(
      "An extra can't ask a household from abroad for a pension number.",
      code: "no_pension_number",
    )
    :too_many_errands => fail error.conflict(
      "This slip has all the extras that it can take.",
      code: "too_many_errands",
    )
    :required_errand =>
      fail error.conflict("Every household has to do that errand.", code: "required_errand")
    :already_stamped => fail error.conflict("That errand is stamped.", code: "already_stamped")
    :needed_by_others(others) => fail error.conflict(
      naming("What that errand would issue is needed by", others),
      code: "needed_by_others",
    )
    :drops_errands(unlisted) => fail error.conflict(
      naming("That would remove waiting errands that aren't listed in drop:", unlisted),
      code: "drops_errands",
    )
  }
}

pub fn errand_under_way() -> error.Error {
  error.conflict("An errand has to be stamped or released first.", code: "errand_under_way")
}

fn naming(opening: error.Sentence, errands: [ErrandKind]) -> error.Sentence {
  var message = opening
  for at, kind in errands {
    if at > 0 { message = "{message}," }
    message = match kind {
      :catalog(listed) => "{message} {listed}"
      :extra(extra) => "{message} extra_{extra.number}"
    }
  }

  "{message}."
}
