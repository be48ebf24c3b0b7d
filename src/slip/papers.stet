// A household's own documents: the catalog's, and the papers that its extras need.
part of slip

// The papers that its extras need, by number. No extra is ever removed, so nor is a paper.
fn Slip.papers(self) -> List<Paper> {
  claim every paper: Paper {
    result.has(paper) == any line in @lines { line.errand.needs.has(:paper(paper)) }
  }

  var papers = List<Paper>()
  for at, line in @lines {
    invariant every paper: Paper {
      papers.has(paper) == any earlier in @lines[..at] { earlier.errand.needs.has(:paper(paper)) }
    }

    spec before = papers
    for done, document in line.errand.needs {
      invariant every paper: Paper {
        papers.has(paper) == (before.has(paper) or line.errand.needs[..done].has(:paper(paper)))
      }

      if document is :paper(paper) { papers.push_unique(paper) }
    }
  }

  papers.sorted_by(paper => paper.number)
}

// Every document that this household could bring, in the order that they're listed.
pub fn Slip.own_documents(self) -> List<Document> {
  claim every document: Document {
    result.has(document)
      == (not document.is_issued()
        and (document is :catalog(_) or any line in @lines { line.errand.needs.has(document) }))
  }

  prove every document: CatalogDocument {
    own_catalog_documents.has(:catalog(document)) == not document.is_issued
  }

  own_catalog_documents + @papers().map(paper => Document.paper(paper))
}
