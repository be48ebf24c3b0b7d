// A slip as it was saved before it could have extras or papers. slip/upgrade.stet converts these as
// they're read, so keep this for as long as any data or backup is that old.
import server/store
import ./catalog { CatalogDocument, CatalogErrand, OwnCatalogDocument }
import ./errand { catalog_errand }
import ./slip { Line, Progress }

pub data ErrandV1 {
  kind: CatalogErrand,
  needs: List<CatalogDocument>,
  produces: List<CatalogDocument>,
}

pub data LineV1 { errand: ErrandV1, progress: Progress }

fn LineV1.is_at_window(self) -> Bool { @progress is :started(_) and @errand.kind.desk.is_window() }

pub fn LineV1.upgraded(self) -> Line {
  Line {
    errand: catalog_errand(@errand.kind, @errand.needs, @errand.produces),
    progress: @progress,
  }
}

pub type SlipV1 {
  pub readonly lines: List<LineV1>,
  pub readonly brought: List<OwnCatalogDocument>,
  pub readonly is_present: Bool,
}
  claim @is_present or every line in @lines { not line.is_at_window() }
  // allow(slow-guard): a slip has no more lines than there are kinds of errand.
  claim every i, first in @lines {
    every j, second in @lines {
      if first.is_at_window() and second.is_at_window() { i == j }
    }
  }
  // allow(slow-guard): a slip has no more lines than there are kinds of errand.
  claim every line in @lines {
    if line.progress is :started(_) {
      every document in line.errand.needs { exists(@lines, @brought, document) }
    }
  }

pub SlipV1 is store.Row

fn exists(lines: [LineV1], brought: [OwnCatalogDocument], document: CatalogDocument) -> Bool {
  brought.any(own => own == document)
    or lines.any(line => line.progress is :stamped(_) and line.errand.produces.has(document))
}
