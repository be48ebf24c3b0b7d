// The errands and documents that a slip can have: the catalog's, and those that a clerk adds to it.
import ./catalog { CatalogDocument, CatalogErrand, Desk, OwnCatalogDocument, ShortText }

// One of the household's own documents that the catalog lacks. Each slip numbers its own.
pub data Paper { number: Int, title: ShortText }

pub type Document = catalog(CatalogDocument) | paper(Paper)
pub type OwnDocument = Document where not it.is_issued()

pub fn Document.is_issued(self) -> Bool { self is :catalog(document) and document.is_issued }

// What could be the id of a household's own document on some slip.
pub type OwnDocumentId = Text
  where CatalogDocument.from_name(it) is not none or it.starts_with("paper_"),
    "isn't in the catalog or on this slip",
    CatalogDocument.from_name(it)?.is_issued != true, "is issued by the town, and can't be brought"

// A paper that the slip lacks gets the first of those messages too. A `where` can't take its
// message from a constant, so scenes/papers.tests checks that the two agree.
pub const unknown_document: Literal = "isn't in the catalog or on this slip"

// What the API calls it.
pub fn Document.id(self) -> Text {
  match self {
    :catalog(document) => document.name
    :paper(paper) => "paper_{paper.number}"
  }
}

pub fn Document.title(self) -> Text {
  match self {
    :catalog(document) => document.title
    :paper(paper) => paper.title
  }
}

// Each of `documents` once, in the catalog's order.
pub fn from_catalog(documents: [OwnCatalogDocument]) -> List<OwnDocument> {
  CatalogDocument.all
    .filter_map(listed => documents.first_where(document => document == listed))
    .map(own => OwnDocument(Document.catalog(own)))
}

pub const own_catalog_documents: List<Document> = CatalogDocument.all
  .filter(document => not document.is_issued)
  .map(document => Document.catalog(document))

// An errand that the catalog lacks. Each slip numbers its own.
pub data Extra { number: Int, title: ShortText, desk: Desk }

pub type ErrandKind = catalog(CatalogErrand) | extra(Extra)

// What could be an errand's id on some slip.
pub type ErrandId = Text where CatalogErrand.from_name(it) is not none or it.starts_with("extra_")

// What the API calls it.
pub fn ErrandKind.id(self) -> Text {
  match self {
    :catalog(kind) => kind.name
    :extra(extra) => "extra_{extra.number}"
  }
}

pub fn ErrandKind.is_among(self, ids: [ErrandId]) -> Bool {
  id = @id()
  ids.any(given => given == id)
}

pub fn ErrandKind.title(self) -> Text {
  match self {
    :catalog(kind) => kind.title
    :extra(extra) => extra.title
  }
}

pub fn ErrandKind.desk(self) -> Desk {
  match self {
    :catalog(kind) => kind.desk
    :extra(extra) => extra.desk
  }
}

// An extra's number, or 0 for an errand of the catalog.
pub fn ErrandKind.extra_number(self) -> Int {
  if self is :extra(extra) { extra.number } else { 0 }
}

// There's no move without these, so they can't be waived.
pub fn ErrandKind.is_required(self) -> Bool { self is :catalog(:file_move_in | :enter_register) }

// What an errand needs depends on the household, so it's not a column of CatalogErrand.
pub data Errand { kind: ErrandKind, needs: List<Document>, produces: List<Document> }
  where kind is :catalog(_) or produces.is_empty()

pub fn catalog_errand(
  kind: CatalogErrand,
  needs: [CatalogDocument],
  produces: [CatalogDocument] = [],
) -> Errand {
  Errand {
    kind: :catalog(kind),
    needs: needs.map(document => Document.catalog(document)),
    produces: produces.map(document => Document.catalog(document)),
  }
}
