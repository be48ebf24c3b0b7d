// What callers are shown. These types are apart from the stored ones, so that a new stored field
// isn't sent by accident.
import json { Json }
import ./catalog { Desk, Document, Errand, ErrandKind }

pub data DocumentView is Json { document: Document, title: Text }

fn document_views(documents: [Document]) -> List<DocumentView> {
  documents.map(document => DocumentView { document, title: document.title })
}

pub data ErrandView is Json {
  errand: ErrandKind,
  title: Text,
  desk: Desk,
  needs: List<Document>,
  produces: List<Document>,
}

fn errand_view(errand: Errand) -> ErrandView {
  Errand { kind, needs, produces } = errand
  ErrandView { errand: kind, title: kind.title, desk: kind.desk, needs, produces }
}

pub data PlanView is Json { errands: List<ErrandView>, bring: List<DocumentView> }

pub fn plan_view(errands: [Errand]) -> PlanView {
  bring = Document.all.filter(document => {
    not document.is_issued and errands.any(errand => errand.needs.has(document))
  })

  PlanView { errands: errands.map(errand_view), bring: document_views(bring) }
}
