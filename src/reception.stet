// The routes by which reception opens visits and looks after them.
import error
import json { Json }
import server/http { Created, Reply, Request, Response }
import server/verbs { Verbs }
import ./access { Clerk, Reception }
import ./catalog { OwnDocument }
import ./slip { Slip }
import ./household { Household }
import ./visits
import ./views { PlanView, VisitView }
import ./state { database, Name, Ticket, Visit }

pub fn add_routes(edit router: http.Router<Text>) {
  router.read("POST /plan", plan)
  router.write("POST /visits", open_visit)
  router.read("GET /visits/:ticket", show_visit)
  router.write("POST /visits/:ticket/leave", leave)
  router.write("POST /visits/:ticket/return", come_back)
}

// Tells reception which documents to ask for, before it opens the visit.
fn plan(_: Reception, household: Household) -> PlanView { views.plan_view(household.errands()) }

data NewVisit is Json { name: Name, household: Household, brought: List<OwnDocument> }

fn open_visit(staff: Reception, request: Request, new: NewVisit) -> Response {
  database.write(request, staff.caller, (state, tx) => {
    slip = Slip(new.household.errands(), new.brought)
    visit = Visit { name: new.name, opened: tx.now, slip }
    ticket = state.add_visit(visit)
    Created(views.visit_view(state, ticket, visit)).respond()
  })
}

fn show_visit(_: Clerk, ticket: Ticket) -> VisitView {
  state = database.state()
  views.visit_view(state, ticket, error.found(state.visits.get(ticket)))
}

// A resident may tell any window that they're going home.
fn leave(staff: Clerk, request: Request, ticket: Ticket) -> Response {
  database.write(
    request,
    staff.caller,
    (state, _) => visits.edit_slip(edit state, ticket, visits.leave),
  )
}

// What they brought last time may now be at home, so reception lists their documents afresh.
data Return is Json { brought: List<OwnDocument> }

fn come_back(staff: Reception, request: Request, ticket: Ticket, given: Return) -> Response {
  database.write(request, staff.caller, (state, _) => {
    visits.edit_slip(edit state, ticket, slip => {
      visits.set_brought(edit slip, given.brought)
      slip.come_back()
    })
  })
}
