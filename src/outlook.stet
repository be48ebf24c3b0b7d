// What holds up each errand, and what the resident has to bring if they come back.
import json { Json }
import ./errand { Document }
import ./slip { Line, Slip }
import ./soundness { is_sound }

// Whether the errand at `at` is open and needs `document`, itself or through other open
// errands. An errand always comes after those that it waits for, as soundness.stet shows.
pub spec fn relies_on(lines: [Line], at: Int, document: Document) -> Bool {
  decreases max(at, 0)

  line = lines.get(at) else return false
  line.is_open()
    and (line.errand.needs.has(document) or any earlier in 0..at {
      (any need in line.errand.needs { lines[earlier].errand.produces.has(need) })
        and relies_on(lines, earlier, document)
    })
}

pub spec fn is_held_up_by(slip: Slip, at: Int, document: Document) -> Bool {
  not document.is_issued() and not slip.has(document) and relies_on(slip.lines, at, document)
}

fn depends_on(lines: [Line], at: Size, document: Document) -> Bool {
  require at < lines.size
  claim result == relies_on(lines, at, document)

  if not lines[at].is_open() { return false }
  needs = lines[at].errand.needs
  if needs.has(document) { return true }
  for earlier in 0..at {
    supplies = lines[earlier].errand.produces.any(produced => needs.has(produced))

    // allow(may-not-terminate): each call is about an earlier line, and a slip has few.
    if supplies and depends_on(lines, earlier, document) { return true }
  }

  false
}

// Whether the errand at `other` is open and needs what the one at `at` would issue, directly or
// through other errands.
pub spec fn waits_on(lines: [Line], other: Int, at: Int) -> Bool {
  lines.get(at) is some(line)
    and any document in line.errand.produces { relies_on(lines, other, document) }
}

pub fn dependents(lines: [Line], at: Size) -> List<Size> {
  require at < lines.size
  claim every other: Size { result.has(other) == waits_on(lines, other, at) }

  List.filled_by(lines.size, other => Size(other)).filter(other => {
    lines[at].errand.produces.any(document => depends_on(lines, other, document))
  })
}

// The household's own documents that its open errands need.
pub data ReturnList { missing: List<Document>, bring_again: List<Document> }

pub fn return_list(slip: Slip) -> ReturnList {
  claim every document: Document {
    result.missing.has(document) == (is_still_needed(slip, document) and not slip.has(document))
  }

  claim every document: Document {
    result.bring_again.has(document) == (is_still_needed(slip, document) and slip.has(document))
  }

  needed = slip.own_documents().filter(document => {
    slip.lines.any(line => line.is_open() and line.errand.needs.has(document))
  })

  ReturnList {
    missing: needed.filter(document => not slip.has(document)),
    bring_again: needed.filter(document => slip.has(document)),
  }
}

spec fn is_still_needed(slip: Slip, document: Document) -> Bool {
  not document.is_issued()
    and any line in slip.lines { line.is_open() and line.errand.needs.has(document) }
}

// The missing documents without which the errand at `at` can't be done.
pub fn blockers(slip: Slip, at: Size) -> List<Document> {
  require at < slip.lines.size
  claim every document: Document { result.has(document) == is_held_up_by(slip, at, document) }

  proof some_errand_needs_it(slip.lines, at + 1)
  slip.own_documents()
    .filter(document => depends_on(slip.lines, at, document) and not slip.has(document))
}

proof fn some_errand_needs_it(lines: [Line], count: Int) {
  claim every at in 0..count {
    every document: Document {
      if relies_on(lines, at, document) {
        any line in lines { line.is_open() and line.errand.needs.has(document) }
      }
    }
  }

  if count > 0 { some_errand_needs_it(lines, count - 1) }
}

// A `pending` errand only waits for other errands. A `blocked` one waits for a missing document.
pub type Status = blocked | pending | ready | in_progress | done | waived
pub Status is Json

pub fn status(slip: Slip, at: Size) -> Status {
  require at < slip.lines.size
  claim match result {
    :done => slip.lines[at].progress is :stamped(_)
    :waived => slip.lines[at].progress is :waived(_)
    :in_progress => slip.lines[at].progress is :started(_)
    :ready | :pending | :blocked => slip.lines[at].progress is :waiting
  }

  claim if slip.lines[at].progress is :waiting {
    (result is :ready) == every document in slip.lines[at].errand.needs { slip.has(document) }
  }

  claim if result is :pending | :blocked {
    (result is :blocked) == any document: Document { is_held_up_by(slip, at, document) }
  }

  line = slip.lines[at]
  match line.progress {
    :stamped(_) => :done
    :waived(_) => :waived
    :started(_) => :in_progress
    :waiting if line.errand.needs.all(document => slip.has(document)) => :ready
    :waiting if blockers(slip, at).is_empty() => :pending
    :waiting => :blocked
  }
}

// If one of the first `count` errands is open and no missing document holds it up, then some
// errand is under way or has all of its documents.
pub proof fn something_can_move(slip: Slip, count: Int) {
  require count <= slip.lines.size
  claim every at in 0..count {
    if is_sound(slip.lines) and slip.lines[at].is_open() {
      (any document: Document { is_held_up_by(slip, at, document) }) or any line in slip.lines {
        line.is_open() and every document in line.errand.needs { slip.has(document) }
      }
    }
  }

  if count > 0 { something_can_move(slip, count - 1) }
}

// An errand that's under way has all of its documents, so it waits on no open errand.
pub proof fn work_under_way_waits_on_nothing(slip: Slip, at: Size) {
  require is_sound(slip.lines), at < slip.lines.size, slip.lines[at].is_open()
  claim every other, line in slip.lines {
    if line.is_under_way() { not waits_on(slip.lines, other, at) }
  }
}
