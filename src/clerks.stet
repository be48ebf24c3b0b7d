// The routes by which clerks take errands and finish them, and record what they learn at a window:
// that a resident has left, or which documents they have.
import error
import server/http { Request, Response }
import server/saved_state { Tx }
import server/verbs { Verbs }
import ./access { Clerk }
import ./catalog { Desk }
import ./errand { ErrandId, OwnDocumentId }
import ./queue { Job }
import ./refusals { fail_if_refused }
import ./slip { Mark, Slip }
import ./state { database, State, Ticket }
import ./views
import ./visits

pub fn add_routes(edit router: http.Router<Text>) {
  router.write("POST /desks/:desk/call", call)
  router.read("GET /work", show_work)
  router.write("POST /visits/:ticket/errands/:errand/stamp", stamp)
  router.write("POST /visits/:ticket/errands/:errand/stamp-and-next", stamp_and_next)
  router.write("POST /visits/:ticket/errands/:errand/release", release)
  router.write("POST /visits/:ticket/errands/:errand/no-show", no_show)
  router.write("POST /visits/:ticket/leave", leave)
  router.write("PUT /visits/:ticket/documents/:document", mark_brought)
  router.write("DELETE /visits/:ticket/documents/:document", mark_missing)
}

const most_skipped = 20

type SkipList = Text
  where it.split(',').all(item => is_whole_number(item)), "must be tickets, separated by commas",
    it.split(',').count() <= most_skipped, "can have at most twenty tickets"

fn is_whole_number(text: Str) -> Bool {
  not text.is_empty() and text.bytes.all(byte => byte.is_digit())
}

data CallOptions is http.Query { skip: SkipList? }

// A number that's too large for a ticket is in no queue, so it's ignored like any other that isn't.
fn skipped_tickets(desk: Desk, options: CallOptions) -> List<Ticket> {
  listed = options.skip else return []
  if desk.is_window() {
    fail error.with_field(error.bad_request("is only for the back office"), "skip")
  }

  listed.split(',').filter_map(item => item.to_int())
}

fn call(staff: Clerk, request: Request, desk: Desk, options: CallOptions) -> Response {
  skip = skipped_tickets(desk, options)
  database.write(request, staff.caller, (state, tx) => {
    if queue.job_of(state, tx.user_id) is not none {
      fail error.conflict("Stamp or release your errand first.", code: "already_working")
    }

    job = queue.call_next(edit state, desk, Mark { clerk: tx.user_id, at: tx.now }, skip)
    job_response(state, job)
  })
}

fn show_work(staff: Clerk) -> Response {
  state = database.state()
  job_response(state, queue.job_of(state, staff.caller.id))
}

fn job_response(state: State, found: Job?) -> Response {
  job = found else return http.empty(204)
  visit = state.visits.get(job.ticket) else panic("a job is part of a stored visit")
  http.json_of(200, views.job_view(job, visit))
}

fn stamp(staff: Clerk, request: Request, ticket: Ticket, errand: ErrandId) -> Response {
  database.write(request, staff.caller, (state, tx) => {
    visits.edit_slip(edit state, ticket, slip => {
      at = find_held(tx, slip, errand)
      slip.stamp(at, Mark { clerk: tx.user_id, at: tx.now })
    })
  })
}

fn stamp_and_next(staff: Clerk, request: Request, ticket: Ticket, errand: ErrandId) -> Response {
  database.write(request, staff.caller, (state, tx) => {
    visit = error.found(state.visits.get(ticket))
    held = Job { ticket, at: find_held(tx, visit.slip, errand) }
    job = queue.stamp_and_next(edit state, held, Mark { clerk: tx.user_id, at: tx.now })
    job_response(state, job)
  })
}

fn release(staff: Clerk, request: Request, ticket: Ticket, errand: ErrandId) -> Response {
  database.write(request, staff.caller, (state, tx) => {
    visits.edit_slip(edit state, ticket, slip => {
      at = find_started(slip, errand)
      access.check_may_release(tx, slip.lines[at])
      slip.release(at)
    })
  })
}

// The resident didn't answer the call, so no window calls them until they've been to reception.
fn no_show(staff: Clerk, request: Request, ticket: Ticket, errand: ErrandId) -> Response {
  database.write(request, staff.caller, (state, tx) => {
    visits.edit_slip(edit state, ticket, slip => {
      at = find_started(slip, errand)
      access.check_may_release(tx, slip.lines[at])
      if not slip.lines[at].is_at_window() {
        fail error.conflict("The back office doesn't call residents.", code: "not_a_window")
      }

      slip.release(at)
      fail_if_refused(slip.leave())
    })
  })
}

// A resident may tell any window that they're going home.
fn leave(staff: Clerk, request: Request, ticket: Ticket) -> Response {
  database.write(request, staff.caller, (state, _) => {
    visits.edit_slip(edit state, ticket, slip => fail_if_refused(slip.leave()))
  })
}

fn mark_brought(
  staff: Clerk,
  request: Request,
  ticket: Ticket,
  document: OwnDocumentId,
) -> Response {
  database.write(request, staff.caller, (state, _) => {
    visits.edit_slip(edit state, ticket, slip => {
      found = visits.find_document(slip, document)
      if not slip.has(found) { fail_if_refused(slip.set_brought(slip.brought + [found])) }
    })
  })
}

// If the clerk's own errand needs the document, it goes back to waiting and the resident is free.
// Another window's is left alone, since the resident may be standing there.
fn mark_missing(
  staff: Clerk,
  request: Request,
  ticket: Ticket,
  document: OwnDocumentId,
) -> Response {
  database.write(request, staff.caller, (state, tx) => {
    visits.edit_slip(edit state, ticket, slip => {
      lost = visits.find_document(slip, document)
      held = slip.lines.find_where(line => line.is_held_by(tx.user_id))
      if held is some(at) and slip.lines[at].errand.needs.has(lost) { slip.release(at) }
      fail_if_refused(slip.set_brought(slip.brought.filter(own => own != lost)))
    })
  })
}

fn find_held(tx: Tx, slip: Slip, errand: ErrandId) -> Size {
  at = find_started(slip, errand)
  access.check_holds(tx, slip.lines[at])
  at
}

fn find_started(slip: Slip, errand: ErrandId) -> Size {
  at = visits.find_errand(slip, errand)
  if not slip.lines[at].is_under_way() {
    fail error.conflict("That errand isn't under way.", code: "not_started")
  }

  at
}
