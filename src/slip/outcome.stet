// Why a slip refuses a change, and the refusals that several changes share.
part of slip

// What came of a change to a slip. All but `done` leave the slip as it was.
pub type Outcome =
  | done
  | at_window          // A resident can't leave while a window has them.
  | document_in_use    // A window's errand is under way, and would lose a document.
  | errand_under_way   // The change would alter or drop it.
  | outdated_slip      // The plan needs a document that a stamp from an older catalog didn't issue.
  | never_issued       // An open errand would need a document that no unwaived errand produces.
  | no_pension_number  // An open extra would ask a household from abroad for one.
  | too_many_errands
  | required_errand
  | already_stamped
  | needed_by_others(List<ErrandKind>)
  | drops_errands(List<ErrandKind>)

// Why the household couldn't finish these errands, if it couldn't.
fn dead_end(lines: [Line], is_from_abroad: Bool) -> Outcome? {
  if strands_an_errand(lines) { return :never_issued }
  if is_from_abroad and lines.any(line => line.asks_for_pension_number()) {
    return :no_pension_number
  }

  none
}

// Whether an open errand needs an issued document that no unwaived errand produces.
fn strands_an_errand(lines: [Line]) -> Bool {
  claim result == not soundness.has_issuers_by_slip(lines)

  unwaived = lines.filter(line => line.progress is not :waived(_))
  lines.any(line => {
    line.is_open() and line.errand.needs.any(document => lacks_source(unwaived, document))
  })
}

fn lacks_source(lines: [Line], document: Document) -> Bool {
  document.is_issued() and not lines.any(line => line.errand.produces.has(document))
}
