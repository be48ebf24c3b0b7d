// Where a resident should go next.
import ./catalog { Desk }
import ./outlook
import ./queue
import ./slip { Slip }
import ./state { State, Ticket }

// `ahead` counts the more senior residents in the queue, including any who are busy elsewhere.
pub data Place { desk: Desk, ahead: Size }

pub type Direction =
  | go_to(Desk)
  | wait_at(Place)
  | wait_for_back_office
  | fetch_documents
  | return_to_reception
  | finished

// The resident's place at each window that they're queued for.
pub fn places(state: State, ticket: Ticket, slip: Slip) -> List<Place> {
  Desk.all
    .filter(desk => desk.is_window() and slip.is_queued_at(desk))
    .map(desk => Place { desk, ahead: queue.count_ahead(state, desk, ticket) })
}

pub fn next(slip: Slip, queued: [Place]) -> Direction {
  // The resident is sent to a window exactly when it has called them.
  claim every desk: Desk {
    (result == :go_to(desk))
      == any line in slip.lines { line.is_at_window() and line.errand.kind.desk == desk }
  }

  // Nobody is told that they've finished while a window still needs them.
  claim if result is :finished {
    every line in slip.lines {
      line.progress is :stamped(_) or line.errand.kind.desk == :back_office
    }
  }

  if slip.lines.first_where(line => line.is_at_window()) is some(called) {
    return :go_to(called.errand.kind.desk)
  }

  if not slip.lines.any(line => line.needs_resident()) { return :finished }
  if queued.min_by(place => place.ahead) is some(shortest) { return :wait_at(shortest) }
  if not can_make_progress(slip) { return :fetch_documents }
  if slip.is_present { :wait_for_back_office } else { :return_to_reception }
}

// Whether some window will be able to serve the resident with the documents that they have.
fn can_make_progress(slip: Slip) -> Bool {
  for at, line in slip.lines {
    if line.needs_resident() and outlook.status(slip, at) is not :blocked { return true }
  }

  false
}
