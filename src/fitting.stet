// The routes by which staff fit one slip to its household, by correcting, adding, waiving and
// restoring its errands.
import format
import json { Json }
import server/http { Request, Response }
import server/verbs { Verbs }
import ./access { Clerk }
import ./catalog { CatalogDocument, Desk, ShortText }
import ./errand { ErrandId }
import ./household { Household }
import ./refusals { fail_if_refused }
import ./slip { Mark, Waiver }
import ./state { database, Ticket }
import ./visits

pub fn add_routes(edit router: http.Router<Text>) {
  router.write("PUT /visits/:ticket/household", correct_household)
  router.write("POST /visits/:ticket/errands", add_extra)
  router.write("PUT /visits/:ticket/errands/:errand/waiver", waive)
  router.write("DELETE /visits/:ticket/errands/:errand/waiver", restore)
}

data Correction is Json { household: format.Flat<Household>, drop: List<ErrandId> = [] }

// It's often a window that learns of a circumstance that reception missed, so any clerk may do
// this.
fn correct_household(
  staff: Clerk,
  request: Request,
  ticket: Ticket,
  correction: Correction,
) -> Response {
  database.write(request, staff.caller, (state, _) => {
    visits.edit_slip(edit state, ticket, slip => {
      fail_if_refused(slip.correct(correction.household.value.errands(), correction.drop))
    })
  })
}

type PaperTitles = List<ShortText> where it.size <= 5, "can have at most five titles"

data NewExtra is Json {
  title: ShortText,
  desk: Desk,
  needs: List<CatalogDocument> = [],
  papers: PaperTitles = [],
}

fn add_extra(staff: Clerk, request: Request, ticket: Ticket, new: NewExtra) -> Response {
  database.write(request, staff.caller, (state, _) => {
    visits.edit_slip(edit state, ticket, status: 201, slip => {
      fail_if_refused(slip.add_extra(new.title, new.desk, new.needs, new.papers))
    })
  })
}

data NewWaiver is Json { reason: ShortText, with_dependents: Bool = false }

fn waive(
  staff: Clerk,
  request: Request,
  ticket: Ticket,
  errand: ErrandId,
  new: NewWaiver,
) -> Response {
  database.write(request, staff.caller, (state, tx) => {
    visits.edit_slip(edit state, ticket, slip => {
      at = visits.find_errand(slip, errand)
      waiver = Waiver { mark: Mark { clerk: tx.user_id, at: tx.now }, reason: new.reason }
      fail_if_refused(slip.waive(at, waiver, new.with_dependents))
    })
  })
}

fn restore(staff: Clerk, request: Request, ticket: Ticket, errand: ErrandId) -> Response {
  database.write(request, staff.caller, (state, _) => {
    visits.edit_slip(edit state, ticket, slip => {
      at = visits.find_errand(slip, errand)
      fail_if_refused(slip.restore(at))
    })
  })
}
