// Where a resident should go next.
import ./catalog { Desk }
import ./errand { Document }
import ./outlook
import ./queue
import ./slip { Slip }
import ./soundness { is_sound }
import ./state { State, Ticket }

// `ahead` counts the more senior residents in the queue, including any who are busy elsewhere.
pub data Place { desk: Desk, ahead: Size }

pub type Direction =
  | go_to(Desk)
  | wait_at(Place)
  | wait_for_back_office
  | fetch_documents
  | return_to_reception
  | finished

// Whether `queued` names just the windows that have an errand ready for a resident who is here.
pub spec fn are_places_of(slip: Slip, queued: [Place]) -> Bool {
  every desk: Desk {
    (any place in queued { place.desk == desk })
      == (desk != :back_office and slip.is_queued_at(desk))
  }
}

// The resident's place at each window that they're queued for.
pub fn places(state: State, ticket: Ticket, slip: Slip) -> List<Place> {
  claim are_places_of(slip, result)
  claim every place in result {
    place.ahead == min(queue.ahead_of(state, place.desk, ticket).size(), queue.most_counted)
  }

  Desk.all
    .filter(desk => desk.is_window() and slip.is_queued_at(desk))
    .map(desk => Place { desk, ahead: queue.count_ahead(state, desk, ticket) })
}

pub fn next(slip: Slip, queued: [Place]) -> Direction {
  // The resident is sent to a window exactly when it has called them.
  claim every desk: Desk {
    (result == :go_to(desk))
      == any line in slip.lines { line.is_at_window() and line.errand.kind.desk() == desk }
  }

  // They're told that they've finished exactly when no window still needs them, and the back office
  // lacks none of their documents.
  claim (result is :finished) == every line in slip.lines {
    not line.is_open()
      or (line.errand.kind.desk() == :back_office
        and every document in line.errand.needs { document.is_issued() or slip.has(document) })
  }

  // They wait at one of their own queues, and none of the others is shorter.
  claim if result is :wait_at(chosen) {
    queued.has(chosen) and every place in queued { chosen.ahead <= place.ahead }
  }

  // Nobody is sent home while some window could serve them with the documents that they have.
  claim if result is :fetch_documents {
    every at, line in slip.lines {
      not line.is_open()
        or line.errand.kind.desk() == :back_office
        or any document: Document { outlook.is_held_up_by(slip, at, document) }
    }
  }

  // Someone whom no window can serve without a missing document is always told to fetch it.
  claim if result is :wait_for_back_office | :return_to_reception {
    any at, line in slip.lines {
      line.progress is :waiting
        and line.errand.kind.desk() != :back_office
        and outlook.status(slip, at) is not :blocked
    }
  }

  // Nobody is sent away from a queue, and only someone who has left is sent to reception.
  claim queued.is_empty() or result is :go_to(_) | :wait_at(_) | :finished
  claim if result is :wait_for_back_office | :return_to_reception {
    (result is :wait_for_back_office) == slip.is_present
  }

  // Nobody is left waiting for a back office that has nothing to do for them.
  claim if result is :wait_for_back_office
      and is_sound(slip.lines)
      and are_places_of(slip, queued) {
    any line in slip.lines {
      line.errand.kind.desk() == :back_office and (line.is_under_way() or slip.can_start(line))
    }
  }

  proof outlook.something_can_move(slip, slip.lines.size)
  if slip.lines.first_where(line => line.is_at_window()) is some(called) {
    return :go_to(called.errand.kind.desk())
  }

  needs_a_window = slip.lines.any(line => line.needs_resident())
  if not needs_a_window and outlook.return_list(slip).missing.is_empty() { return :finished }
  if queued.min_by(place => place.ahead) is some(shortest) { return :wait_at(shortest) }
  if not can_make_progress(slip) { return :fetch_documents }
  if slip.is_present { :wait_for_back_office } else { :return_to_reception }
}

// Whether some window will be able to serve the resident with the documents that they have.
fn can_make_progress(slip: Slip) -> Bool {
  for at, line in slip.lines {
    if line.needs_resident() and outlook.status(slip, at) is not :blocked { return true }
  }

  false
}
