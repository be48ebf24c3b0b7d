// The routes by which staff fit one slip to its household, where the catalog doesn't.
import json { Json }
import server/http { Request, Response }
import server/verbs { Verbs }
import ./access { Clerk }
import ./catalog { CatalogErrand, ShortText }
import ./slip { Mark, Waiver }
import ./state { database, Ticket }
import ./visits

pub fn add_routes(edit router: http.Router<Text>) {
  router.write("PUT /visits/:ticket/errands/:errand/waiver", waive)
  router.write("DELETE /visits/:ticket/errands/:errand/waiver", restore)
}

data NewWaiver is Json { reason: ShortText, with_dependents: Bool = false }

fn waive(
  staff: Clerk,
  request: Request,
  ticket: Ticket,
  errand: CatalogErrand,
  new: NewWaiver,
) -> Response {
  database.write(request, staff.caller, (state, tx) => {
    visits.edit_slip(edit state, ticket, slip => {
      at = visits.find_errand(slip, errand)
      waiver = Waiver { mark: Mark { clerk: tx.user_id, at: tx.now }, reason: new.reason }
      visits.check(slip.waive(at, waiver, new.with_dependents))
    })
  })
}

fn restore(staff: Clerk, request: Request, ticket: Ticket, errand: CatalogErrand) -> Response {
  database.write(request, staff.caller, (state, _) => {
    visits.edit_slip(edit state, ticket, slip => {
      at = visits.find_errand(slip, errand)
      visits.check(slip.restore(at))
    })
  })
}
