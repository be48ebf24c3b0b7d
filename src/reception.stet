// The routes by which reception plans, opens and deletes a visit, and takes a resident back.
import error
import json { Json }
import server/http { Created, Reply, Request, Response }
import server/verbs { Verbs }
import ./access { Reception }
import ./catalog { OwnCatalogDocument }
import ./errand { OwnDocumentId, from_catalog }
import ./refusals { fail_if_refused }
import ./slip { Slip }
import ./household { Household }
import ./visits
import ./views { PlanView }
import ./state { database, Name, Ticket, Visit }

pub fn add_routes(edit router: http.Router<Text>) {
  router.read("POST /plan", plan)
  router.write("POST /visits", open_visit)
  router.write("DELETE /visits/:ticket", delete_visit)
  router.write("POST /visits/:ticket/return", come_back)
}

// Tells reception which documents to ask for, before it opens the visit.
fn plan(_: Reception, household: Household) -> PlanView { views.plan_view(household.errands()) }

data NewVisit is Json { name: Name, household: Household, brought: List<OwnCatalogDocument> }

fn open_visit(staff: Reception, request: Request, new: NewVisit) -> Response {
  database.write(request, staff.caller, (state, tx) => {
    slip = Slip(new.household.errands(), from_catalog(new.brought))
    visit = Visit { name: new.name, opened: tx.now, slip }
    ticket = state.add_visit(visit)
    Created(views.visit_view(state, ticket, visit)).respond()
  })
}

fn delete_visit(staff: Reception, request: Request, ticket: Ticket) -> Response {
  database.write(request, staff.caller, (state, _) => {
    visit = error.found(state.visits.get(ticket))
    if visit.slip.lines.any(line => line.is_under_way()) { fail refusals.errand_under_way() }
    state.visits.remove(ticket)
    http.empty(204)
  })
}

// What they brought last time may now be at home, so reception lists their documents afresh.
data Return is Json { brought: List<OwnDocumentId> }

fn come_back(staff: Reception, request: Request, ticket: Ticket, given: Return) -> Response {
  database.write(request, staff.caller, (state, _) => {
    visits.edit_slip(edit state, ticket, slip => {
      fail_if_refused(slip.set_brought(visits.find_brought(slip, given.brought)))
      slip.come_back()
    })
  })
}
