// What callers are shown. These types are apart from the stored ones, so that a new stored field
// isn't sent by accident.
import format
import json { Json }
import ./catalog { Desk }
import ./directions { Direction, Place }
import ./errand { Document, Errand, own_catalog_documents }
import ./outlook { Status }
import ./queue { Job }
import ./slip { Mark, Slip, Waiver }
import ./state { State, Ticket, Visit }

fn ids(documents: [Document]) -> List<Text> { documents.map(document => document.id()) }

pub data DocumentView is Json { document: Text, title: Text }

fn document_views(documents: [Document]) -> List<DocumentView> {
  documents.map(document => DocumentView { document: document.id(), title: document.title() })
}

pub data ErrandView is Json {
  errand: Text,
  title: Text,
  desk: Desk,
  needs: List<Text>,
  produces: List<Text>,
}

fn errand_view(errand: Errand) -> ErrandView {
  Errand { kind, needs, produces } = errand
  ErrandView {
    errand: kind.id(),
    title: kind.title(),
    desk: kind.desk(),
    needs: ids(needs),
    produces: ids(produces),
  }
}

pub data PlanView is Json { errands: List<ErrandView>, bring: List<DocumentView> }

pub fn plan_view(errands: [Errand]) -> PlanView {
  bring = own_catalog_documents.filter(own => errands.any(errand => errand.needs.has(own)))
  PlanView { errands: errands.map(errand_view), bring: document_views(bring) }
}

pub data JobView is Json { ticket: Ticket, name: Text, errand: format.Flat<ErrandView> }

pub fn job_view(job: Job, visit: Visit) -> JobView {
  errand = errand_view(visit.slip.lines[job.at].errand)
  JobView { ticket: job.ticket, name: visit.name, errand: format.Flat(errand) }
}

pub data LineView is Json {
  errand: format.Flat<ErrandView>,
  status: Status,
  blocked_by: List<Text>,
  started: MarkView?,
  stamp: MarkView?,
  waiver: WaiverView?,
}

pub data MarkView is Json { clerk: Text, at: Moment }

fn mark_view(mark: Mark) -> MarkView { MarkView { clerk: mark.clerk, at: mark.at } }

pub data WaiverView is Json { clerk: Text, at: Moment, reason: Text }

fn waiver_view(waiver: Waiver) -> WaiverView {
  WaiverView { clerk: waiver.mark.clerk, at: waiver.mark.at, reason: waiver.reason }
}

fn line_view(slip: Slip, at: Size) -> LineView {
  line = slip.lines[at]
  LineView {
    errand: format.Flat(errand_view(line.errand)),
    status: outlook.status(slip, at),
    blocked_by: ids(outlook.blockers(slip, at)),
    started: if line.progress is :started(mark) { mark_view(mark) } else { none },
    stamp: if line.progress is :stamped(mark) { mark_view(mark) } else { none },
    waiver: if line.progress is :waived(waiver) { waiver_view(waiver) } else { none },
  }
}

pub data NextView is Json { action: Text, desk: Desk? = none, message: Text }

fn next_view(direction: Direction) -> NextView {
  match direction {
    :go_to(desk) => NextView { action: "go_to", desk, message: "Please go to {desk.title}." }
    :wait_at(Place { desk, ahead }) => NextView {
      action: "wait_at",
      desk,
      message: "Please wait near {desk.title} ({ahead} ahead of you).",
    }
    :wait_for_back_office => NextView {
      action: "wait_for_back_office",
      message: "Please take a seat while we prepare your documents.",
    }
    :fetch_documents => NextView {
      action: "fetch_documents",
      message: "Please come back to reception with your ticket and the documents listed.",
    }
    :return_to_reception => NextView {
      action: "return_to_reception",
      message: "Please see reception to rejoin the queues.",
    }
    :finished => NextView { action: "finished", message: "You have no more windows to visit." }
  }
}

pub data PlaceView is Json { desk: Desk, ahead: Int }

pub data VisitView is Json {
  ticket: Ticket,
  name: Text,
  opened: Moment,
  is_present: Bool,
  next: NextView,
  queues: List<PlaceView>,
  brought: List<Text>,
  missing: List<DocumentView>,
  bring_again: List<DocumentView>,
  errands: List<LineView>,
}

// privacy.stet proves that no other household's name changes this.
pub fn visit_view(state: State, ticket: Ticket, visit: Visit) -> VisitView {
  slip = visit.slip
  places = directions.places(state, ticket, slip)
  return_list = outlook.return_list(slip)
  VisitView {
    ticket,
    name: visit.name,
    opened: visit.opened,
    is_present: slip.is_present,
    next: next_view(directions.next(slip, places)),
    queues: places.map(place => PlaceView { desk: place.desk, ahead: place.ahead }),
    brought: ids(slip.own_documents().filter(document => slip.has(document))),
    missing: document_views(return_list.missing),
    bring_again: document_views(return_list.bring_again),
    errands: List.filled_by(slip.lines.size, at => line_view(slip, at)),
  }
}
