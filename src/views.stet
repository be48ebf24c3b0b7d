// What callers are shown. These types are apart from the stored ones, so that a new stored field
// isn't sent by accident.
import format
import json { Json }
import ./catalog { Desk, Document, Errand, ErrandKind }
import ./queue { Job }
import ./slip { Line }
import ./state { Ticket, Visit }

pub data DocumentView is Json { document: Document, title: Text }

fn document_views(documents: [Document]) -> List<DocumentView> {
  documents.map(document => DocumentView { document, title: document.title })
}

pub data ErrandView is Json {
  errand: ErrandKind,
  title: Text,
  desk: Desk,
  needs: List<Document>,
  produces: List<Document>,
}

fn errand_view(errand: Errand) -> ErrandView {
  Errand { kind, needs, produces } = errand
  ErrandView { errand: kind, title: kind.title, desk: kind.desk, needs, produces }
}

pub data PlanView is Json { errands: List<ErrandView>, bring: List<DocumentView> }

pub fn plan_view(errands: [Errand]) -> PlanView {
  bring = Document.all.filter(document => {
    not document.is_issued and errands.any(errand => errand.needs.has(document))
  })

  PlanView { errands: errands.map(errand_view), bring: document_views(bring) }
}

pub data JobView is Json { ticket: Ticket, name: Text, errand: format.Flat<ErrandView> }

pub fn job_view(job: Job, visit: Visit) -> JobView {
  errand = errand_view(visit.slip.lines[job.at].errand)
  JobView { ticket: job.ticket, name: visit.name, errand: format.Flat(errand) }
}

pub data StampView is Json { clerk: Text, at: Moment }
pub data LineView is Json { errand: format.Flat<ErrandView>, stamp: StampView? }

fn line_view(line: Line) -> LineView {
  LineView {
    errand: format.Flat(errand_view(line.errand)),
    stamp: if line.progress is :stamped(mark) {
      StampView { clerk: mark.clerk, at: mark.at }
    } else {
      none
    },
  }
}

pub data VisitView is Json {
  ticket: Ticket,
  name: Text,
  opened: Moment,
  is_present: Bool,
  brought: List<Document>,
  errands: List<LineView>,
}

pub fn visit_view(ticket: Ticket, visit: Visit) -> VisitView {
  VisitView {
    ticket,
    name: visit.name,
    opened: visit.opened,
    is_present: visit.slip.is_present,
    brought: Document.all.filter(document => not document.is_issued and visit.slip.has(document)),
    errands: visit.slip.lines.map(line_view),
  }
}
