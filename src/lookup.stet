// The routes by which staff look up a visit, by its ticket or its name.
import error
import json { Json }
import server/http { Request }
import server/verbs { Verbs }
import ./access { Clerk }
import ./names { SoughtName, name_key }
import ./state { database, Ticket, Visit }
import ./views { VisitView }

pub fn add_routes(edit router: http.Router<Text>) {
  router.read("GET /visits", list_visits)
  router.read("GET /visits/:ticket", show_visit)
}

type PageSize = Int where 1 <= it <= 200
data Search is http.Query { name: SoughtName?, from: Text = "", limit: PageSize = 50 }
data Summary is Json { ticket: Ticket, name: Text, opened: Moment, errands_left: Int }
data Found is Json { visits: List<Summary>, next: Text? }

// Lists visits, newest first. Searching by name finds someone who has lost their ticket.
fn list_visits(_: Clerk, request: Request, search: Search) -> Found {
  database.read(request, state => {
    page = if search.name is some(name) {
      named = state.visits.all_with_key(it => it.name, name_key(name))
      named.reversed().page(search.from, search.limit, summarize)
    } else {
      state.visits.all().reversed().page(search.from, search.limit, summarize)
    }

    Found { visits: page.items, next: page.next }
  })
}

fn summarize(ticket: Ticket, visit: Visit) -> Summary? {
  errands_left = visit.slip.lines.count(line => line.is_open())
  Summary { ticket, name: visit.name, opened: visit.opened, errands_left }
}

fn show_visit(_: Clerk, ticket: Ticket) -> VisitView {
  state = database.state()
  views.visit_view(state, ticket, error.found(state.visits.get(ticket)))
}
