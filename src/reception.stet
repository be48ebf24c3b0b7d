// The routes by which reception opens visits and looks after them.
import error
import format
import json { Json }
import server/http { Created, Reply, Request, Response }
import server/verbs { Verbs }
import ./access { Clerk, Reception }
import ./catalog { OwnCatalogDocument }
import ./errand { ErrandId, OwnDocumentId, from_catalog }
import ./names { name_key }
import ./refusals { fail_if_refused }
import ./slip { Slip }
import ./household { Household }
import ./visits
import ./views { PlanView, VisitView }
import ./state { database, Name, Ticket, Visit }

pub fn add_routes(edit router: http.Router<Text>) {
  router.read("POST /plan", plan)
  router.write("POST /visits", open_visit)
  router.read("GET /visits", list_visits)
  router.read("GET /visits/:ticket", show_visit)
  router.write("DELETE /visits/:ticket", delete_visit)
  router.write("PUT /visits/:ticket/household", correct_household)
  router.write("POST /visits/:ticket/leave", leave)
  router.write("POST /visits/:ticket/return", come_back)
}

// Tells reception which documents to ask for, before it opens the visit.
fn plan(_: Reception, household: Household) -> PlanView { views.plan_view(household.errands()) }

data NewVisit is Json { name: Name, household: Household, brought: List<OwnCatalogDocument> }

fn open_visit(staff: Reception, request: Request, new: NewVisit) -> Response {
  database.write(request, staff.caller, (state, tx) => {
    slip = Slip(new.household.errands(), from_catalog(new.brought))
    visit = Visit { name: new.name, opened: tx.now, slip }
    ticket = state.add_visit(visit)
    Created(views.visit_view(state, ticket, visit)).respond()
  })
}

fn show_visit(_: Clerk, ticket: Ticket) -> VisitView {
  state = database.state()
  views.visit_view(state, ticket, error.found(state.visits.get(ticket)))
}

// A name that fits may be too long in half width, where ゴ is two characters.
type SoughtName = Text where Name.of(it) is not none or (not it.is_blank() and has_short_key(it))

// The key is empty if a name has only characters that a search ignores.
fn has_short_key(name: Str) -> Bool {
  key = name_key(name)
  key.is_empty() or Name.of(key) is not none
}

type PageSize = Int where 1 <= it <= 200
data Search is http.Query { name: SoughtName?, from: Text = "", limit: PageSize = 50 }
data Summary is Json { ticket: Ticket, name: Text, opened: Moment, errands_left: Int }
data Found is Json { visits: List<Summary>, next: Text? }

// Lists visits, newest first. Searching by name finds someone who has lost their ticket.
fn list_visits(_: Clerk, request: Request, search: Search) -> Found {
  database.read(request, state => {
    page = if search.name is some(name) {
      named = state.visits.all_with_key(it => it.name, name_key(name))
      named.reversed().page(search.from, search.limit, summarize)
    } else {
      state.visits.all().reversed().page(search.from, search.limit, summarize)
    }

    Found { visits: page.items, next: page.next }
  })
}

fn summarize(ticket: Ticket, visit: Visit) -> Summary? {
  errands_left = visit.slip.lines.count(line => line.is_open())
  Summary { ticket, name: visit.name, opened: visit.opened, errands_left }
}

fn delete_visit(staff: Reception, request: Request, ticket: Ticket) -> Response {
  database.write(request, staff.caller, (state, _) => {
    visit = error.found(state.visits.get(ticket))
    if visit.slip.lines.any(line => line.progress is :started(_)) {
      fail refusals.errand_under_way()
    }

    state.visits.remove(ticket)
    http.empty(204)
  })
}

data Correction is Json { household: format.Flat<Household>, drop: List<ErrandId> = [] }

// It's often a window that learns of a circumstance that reception missed, so any clerk may do
// this.
fn correct_household(
  staff: Clerk,
  request: Request,
  ticket: Ticket,
  correction: Correction,
) -> Response {
  database.write(request, staff.caller, (state, _) => {
    visits.edit_slip(edit state, ticket, slip => {
      fail_if_refused(slip.replan(correction.household.value.errands(), correction.drop))
    })
  })
}

// A resident may tell any window that they're going home.
fn leave(staff: Clerk, request: Request, ticket: Ticket) -> Response {
  database.write(request, staff.caller, (state, _) => {
    visits.edit_slip(edit state, ticket, slip => fail_if_refused(slip.leave()))
  })
}

// What they brought last time may now be at home, so reception lists their documents afresh.
data Return is Json { brought: List<OwnDocumentId> }

fn come_back(staff: Reception, request: Request, ticket: Ticket, given: Return) -> Response {
  database.write(request, staff.caller, (state, _) => {
    visits.edit_slip(edit state, ticket, slip => {
      fail_if_refused(slip.set_brought(visits.find_brought(slip, given.brought)))
      slip.come_back()
    })
  })
}
