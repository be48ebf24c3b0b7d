// Proves that a household's name makes no difference to what the public or another resident is
// shown. Nothing calls this code.
import ./board
import ./catalog { Desk }
import ./directions
import ./queue
import ./state { Name, State, Ticket, Visit }
import ./views

pub fn board_hides_names(edit state: State, ticket: Ticket, other_name: Name) -> ProofOnly<Bool>
    fails nothing {
  claim result

  visit = state.visits.get(ticket) else return proof_only(true)
  spec was = state
  before = board.board_view(state)
  state.visits.put(ticket, Visit { ..visit, name: other_name })
  prove every desk: Desk {
    queue.count_waiting(state, desk) == queue.count_waiting(was, desk)
  }

  prove every desk: Desk {
    queue.being_served(state, desk) == queue.being_served(was, desk)
  } by {
    same_tickets(queue.being_served(state, desk), queue.being_served(was, desk))
  }

  after = board.board_view(state)
  proof_only(identical(before, after))
}

pub fn slip_hides_other_names(
  edit state: State,
  viewer: Ticket,
  ticket: Ticket,
  other_name: Name,
) -> ProofOnly<Bool> fails nothing {
  claim result

  if viewer == ticket { return proof_only(true) }
  own = state.visits.get(viewer) else return proof_only(true)
  visit = state.visits.get(ticket) else return proof_only(true)
  spec was = state
  before = views.visit_view(state, viewer, own)
  state.visits.put(ticket, Visit { ..visit, name: other_name })
  prove every desk: Desk {
    queue.count_ahead(state, desk, viewer) == queue.count_ahead(was, desk, viewer)
  } by {
    spec earlier = queue.ahead_of(was, desk, viewer)
    spec later = queue.ahead_of(state, desk, viewer)
    prove every other: Ticket {
      queue.in_queue(state, desk).has(other) == queue.in_queue(was, desk).has(other)
    }

    prove earlier.size() == later.size()
  }

  prove directions.places(state, viewer, own.slip) == directions.places(was, viewer, own.slip)
  after = views.visit_view(state, viewer, own)
  proof_only(identical(before, after))
}

proof fn same_tickets(first: [Ticket], second: [Ticket]) {
  require every at in 1..first.size { first[at - 1] < first[at] }
  require every at in 1..second.size { second[at - 1] < second[at] }
  require every ticket: Ticket { first.has(ticket) == second.has(ticket) }
  claim first == second

  same_members_sorted(first, second, (a, b) => a < b)
}
