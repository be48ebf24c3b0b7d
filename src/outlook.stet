// What holds up each errand, and what the resident has to bring if they come back.
import json { Json }
import ./catalog { Document }
import ./slip { Line, Slip }

// Whether the errand at `at` is unfinished and needs `document`, itself or through other unfinished
// errands. An errand always comes after those that it waits for.
fn depends_on(lines: [Line], at: Size, document: Document) -> Bool {
  require at < lines.size

  if lines[at].is_stamped() { return false }
  needs = lines[at].errand.needs
  if needs.has(document) { return true }
  for earlier in 0..at {
    supplies = lines[earlier].errand.produces.any(produced => needs.has(produced))

    // allow(may-not-terminate): each call is about an earlier line, and a slip has few.
    if supplies and depends_on(lines, earlier, document) { return true }
  }

  false
}

// The household's own documents that its unfinished errands need.
pub data ReturnList { missing: List<Document>, bring_again: List<Document> }

pub fn return_list(slip: Slip) -> ReturnList {
  claim every document: Document {
    result.missing.has(document) == (is_still_needed(slip, document) and not slip.has(document))
  }

  claim every document: Document {
    result.bring_again.has(document) == (is_still_needed(slip, document) and slip.has(document))
  }

  needed = Document.all.filter(document => {
    not document.is_issued
      and slip.lines.any(line => not line.is_stamped() and line.errand.needs.has(document))
  })

  ReturnList {
    missing: needed.filter(document => not slip.has(document)),
    bring_again: needed.filter(document => slip.has(document)),
  }
}

spec fn is_still_needed(slip: Slip, document: Document) -> Bool {
  not document.is_issued and any line in slip.lines {
    line.progress is not :stamped(_) and line.errand.needs.has(document)
  }
}

// The missing documents without which the errand at `at` can't be done.
pub fn blockers(slip: Slip, at: Size) -> List<Document> {
  require at < slip.lines.size

  return_list(slip).missing.filter(document => depends_on(slip.lines, at, document))
}

// A `pending` errand only waits for other errands. A `blocked` one waits for a missing document.
pub type Status = blocked | pending | ready | in_progress | done
pub Status is Json

pub fn status(slip: Slip, at: Size) -> Status {
  require at < slip.lines.size

  line = slip.lines[at]
  match line.progress {
    :stamped(_) => :done
    :started(_) => :in_progress
    :waiting if line.errand.needs.all(document => slip.has(document)) => :ready
    :waiting if blockers(slip, at).is_empty() => :pending
    :waiting => :blocked
  }
}
