// The desks' queues. None is stored: a queue is the visits that have a ready errand at its desk, in
// ticket order. So a resident has no place to lose while they're busy elsewhere.
import ./catalog { Desk }
import ./slip { Line, Mark, Slip }
import ./state { State, Ticket, Visit }

// One errand of one visit. `at` is its position on the slip.
pub data Job { ticket: Ticket, at: Size }

spec fn is_callable(state: State, desk: Desk, ticket: Ticket) -> Bool {
  state.visits.row(ticket) is some(visit) and visit.slip.can_serve(desk)
}

// Starts the errand of the most senior visit that `desk` can serve now, other than those in `skip`.
pub fn call_next(edit state: State, desk: Desk, mark: Mark, skip: [Ticket] = []) -> Job? {
  // The back office's skip is the only exception to seniority.
  proved require desk == :back_office or skip.is_empty()

  // Nobody else who could be served is passed over for a later ticket, or left while the desk is
  // idle. A skipped visit is never given, so it can't hold up the rest.
  claim every ticket: Ticket {
    if is_callable(old state, desk, ticket) and not skip.has(ticket) {
      result is some(job) and job.ticket <= ticket
    }
  }

  claim if result is some(job) { not skip.has(job.ticket) }

  claim if result is some(job) {
    (old state).visits.row(job.ticket) is some(before)
      and state.visits.row(job.ticket) is some(after)
      and before.slip.lines.get(job.at) is some(line)
      and line.errand.kind.desk() == desk
      and before.slip.can_start(line)
      and slip.only_moves(before.slip, after.slip, job.at, :started(mark))
      and state.visits.differs_only_at((old state).visits, job.ticket)
  } else {
    identical(state, old state)
  }

  ticket = try first_callable(state, desk, skip)
  var visit = state.visits.get(ticket) else panic("an index has only stored visits")
  at = visit.slip.next_at(desk) else panic("a callable visit has an errand to start")
  visit.slip.start(at, mark)
  state.visits.put(ticket, visit)
  Job { ticket, at }
}

spec fn desk_of(state: State, job: Job) -> Desk? {
  visit = try state.visits.row(job.ticket)
  line = try visit.slip.lines.get(job.at)
  line.errand.kind.desk()
}

spec fn is_ready_at(slip: Slip, line: Line, desk: Desk) -> Bool {
  line.errand.kind.desk() == desk
    and line.progress is :waiting
    and every document in line.errand.needs { slip.has(document) }
}

spec fn has_callable_senior(state: State, desk: Desk, ticket: Ticket) -> Bool {
  any senior: Ticket { senior < ticket and is_callable(state, desk, senior) }
}

// Stamps `held`, and starts that visit's next errand at the same desk, if the desk would call it
// next anyway. So this never takes a more senior visit's turn.
pub fn stamp_and_next(edit state: State, held: Job, mark: Mark) -> Job? {
  claim state.visits.differs_only_at((old state).visits, held.ticket)

  // The stamp stands whether or not an errand follows it, and no third errand changes.
  claim (old state).visits.row(held.ticket) is some(before)
    and state.visits.row(held.ticket) is some(after)
    and after.slip.brought == before.slip.brought
    and after.slip.is_present == before.slip.is_present
    and held.at < after.slip.lines.size
    and after.slip.lines.size == before.slip.lines.size
    and every at, line in before.slip.lines {
      after.slip.lines[at].errand == line.errand
        and after.slip.lines[at].progress
          == if at == held.at {
            :stamped(mark)
          } else if result is some(job) and at == job.at {
            :started(mark)
          } else {
            line.progress
          }
    }

  // What follows is the first of this visit's errands that's ready at the desk, given the stamp.
  claim if result is some(job) {
    job.ticket == held.ticket
      and (old state).visits.row(held.ticket) is some(before)
      and state.visits.row(held.ticket) is some(after)
      and desk_of(old state, held) is some(desk)
      and before.slip.lines[job.at].progress is :waiting
      and after.slip.lines[job.at].is_under_way_at(desk)
      and every line in after.slip.lines[..job.at] { not is_ready_at(after.slip, line, desk) }
  }

  // Nobody more senior whom the desk could serve is passed over.
  claim if result is not none and desk_of(old state, held) is some(desk) {
    not has_callable_senior(old state, desk, held.ticket)
  }

  // Nothing else sends a household away from a desk that has an errand ready for it.
  claim if result is none
      and desk_of(old state, held) is some(desk)
      and state.visits.row(held.ticket) is some(after)
      and any line in after.slip.lines { is_ready_at(after.slip, line, desk) } {
    has_callable_senior(old state, desk, held.ticket)
  }

  // Once a window has started the next errand, no window can call the resident.
  claim if result is not none
      and desk_of(old state, held) != :back_office
      and state.visits.row(held.ticket) is some(after) {
    every other: Desk { other == :back_office or not after.slip.can_serve(other) }
  }

  var visit = state.visits.get(held.ticket) else panic("a job is part of a stored visit")
  desk = visit.slip.lines[held.at].errand.kind.desk()
  visit.slip.stamp(held.at, mark)
  state.visits.put(held.ticket, visit)
  if first_callable(state, desk) != held.ticket { return none }
  call_next(edit state, desk, mark)
}

fn first_callable(state: State, desk: Desk, skip: [Ticket] = []) -> Ticket? {
  claim if result is some(first) { is_callable(state, desk, first) and not skip.has(first) }
  claim every ticket: Ticket {
    if is_callable(state, desk, ticket) and not skip.has(ticket) {
      result is some(first) and first <= ticket
    }
  }

  var last_skipped: Ticket? = none
  loop {
    invariant every ticket: Ticket {
      if last_skipped is some(last) and ticket <= last and is_callable(state, desk, ticket) {
        skip.has(ticket)
      }
    }

    rest = state.visits.all_with_key(it => it.callable, desk.name).after(last_skipped)
    prove every ticket: Ticket {
      rest.rows_left().has(ticket)
        == (is_callable(state, desk, ticket) and if last_skipped is some(last) { ticket > last })
    }

    first = try rest.limit(1).keys().first()
    if not skip.has(first) { return first }
    last_skipped = first
  }
}

// The errand that `clerk` has under way.
pub fn job_of(state: State, clerk: Str) -> Job? {
  (ticket, visit) = try state.visits.find(it => it.clerk, clerk)
  at = visit.slip.lines.find_where(line => line.is_held_by(clerk))
    else panic("a visit is indexed by the clerks who hold its errands")
  Job { ticket, at }
}

pub spec fn in_queue(state: State, desk: Desk) -> SpecMap<Ticket, Visit> {
  state.visits.contents().filter((_, visit) => visit.slip.is_queued_at(desk))
}

// The store stops counting here.
pub const most_counted = 1 << 50

pub spec fn ahead_of(state: State, desk: Desk, ticket: Ticket) -> SpecMap<Ticket, Visit> {
  in_queue(state, desk).filter((other, _) => other < ticket)
}

pub fn count_ahead(state: State, desk: Desk, ticket: Ticket) -> Size {
  claim result == min(ahead_of(state, desk, ticket).size(), most_counted)

  seniors = state.visits.all_with_key(it => it.queued, desk.name).before(ticket)
  prove every other: Ticket {
    seniors.rows_left().has(other)
      == (other < ticket
        and state.visits.row(other) is some(visit)
        and visit.slip.is_queued_at(desk))
  }

  prove seniors.rows_left() == ahead_of(state, desk, ticket)
  seniors.count()
}

pub fn count_waiting(state: State, desk: Desk) -> Int {
  claim result == min(in_queue(state, desk).size(), most_counted)

  state.visits.count_by(it => it.queued, desk.name)
}

pub fn being_served(state: State, desk: Desk) -> List<Ticket> {
  claim every at in 1..result.size { result[at - 1] < result[at] }
  claim every ticket: Ticket {
    result.has(ticket)
      == (state.visits.row(ticket) is some(visit)
        and any line in visit.slip.lines { line.is_under_way_at(desk) })
  }

  state.visits.all_with_key(it => it.served, desk.name).keys()
}
