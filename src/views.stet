// What callers are shown. These types are apart from the stored ones, so that a new stored field
// isn't sent by accident.
import format
import json { Json }
import ./catalog { Desk, Document, Errand, ErrandKind }
import ./outlook { Status }
import ./queue { Job }
import ./slip { Mark, Slip }
import ./state { Ticket, Visit }

pub data DocumentView is Json { document: Document, title: Text }

fn document_views(documents: [Document]) -> List<DocumentView> {
  documents.map(document => DocumentView { document, title: document.title })
}

pub data ErrandView is Json {
  errand: ErrandKind,
  title: Text,
  desk: Desk,
  needs: List<Document>,
  produces: List<Document>,
}

fn errand_view(errand: Errand) -> ErrandView {
  Errand { kind, needs, produces } = errand
  ErrandView { errand: kind, title: kind.title, desk: kind.desk, needs, produces }
}

pub data PlanView is Json { errands: List<ErrandView>, bring: List<DocumentView> }

pub fn plan_view(errands: [Errand]) -> PlanView {
  bring = Document.all.filter(document => {
    not document.is_issued and errands.any(errand => errand.needs.has(document))
  })

  PlanView { errands: errands.map(errand_view), bring: document_views(bring) }
}

pub data JobView is Json { ticket: Ticket, name: Text, errand: format.Flat<ErrandView> }

pub fn job_view(job: Job, visit: Visit) -> JobView {
  errand = errand_view(visit.slip.lines[job.at].errand)
  JobView { ticket: job.ticket, name: visit.name, errand: format.Flat(errand) }
}

pub data LineView is Json {
  errand: format.Flat<ErrandView>,
  status: Status,
  blocked_by: List<Document>,
  started: MarkView?,
  stamp: MarkView?,
}

pub data MarkView is Json { clerk: Text, at: Moment }

fn mark_view(mark: Mark) -> MarkView { MarkView { clerk: mark.clerk, at: mark.at } }

fn line_view(slip: Slip, at: Size) -> LineView {
  line = slip.lines[at]
  LineView {
    errand: format.Flat(errand_view(line.errand)),
    status: outlook.status(slip, at),
    blocked_by: outlook.blockers(slip, at),
    started: if line.progress is :started(mark) { mark_view(mark) } else { none },
    stamp: if line.progress is :stamped(mark) { mark_view(mark) } else { none },
  }
}

pub data VisitView is Json {
  ticket: Ticket,
  name: Text,
  opened: Moment,
  is_present: Bool,
  brought: List<Document>,
  missing: List<DocumentView>,
  bring_again: List<DocumentView>,
  errands: List<LineView>,
}

pub fn visit_view(ticket: Ticket, visit: Visit) -> VisitView {
  slip = visit.slip
  return_list = outlook.return_list(slip)
  VisitView {
    ticket,
    name: visit.name,
    opened: visit.opened,
    is_present: slip.is_present,
    brought: Document.all.filter(document => not document.is_issued and slip.has(document)),
    missing: document_views(return_list.missing),
    bring_again: document_views(return_list.bring_again),
    errands: List.filled_by(slip.lines.size, at => line_view(slip, at)),
  }
}
