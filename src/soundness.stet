// What makes a slip possible to finish. Nothing here runs: claims use it.
import ./catalog { CatalogDocument, CatalogErrand }
import ./errand { Document, Errand, ErrandKind }
import ./slip { Line, Slip }

// The errand that issues a document. A correction keeps stamped errands in place of the new plan's,
// which only works because an errand produces the same for every household.
pub spec fn issuer(document: Document) -> ErrandKind? {
  :catalog(listed) = document else return none
  ErrandKind.catalog(try catalog_issuer(listed))
}

spec fn catalog_issuer(document: CatalogDocument) -> CatalogErrand? {
  match document {
    :accepted_notice => :file_move_in
    :resident_record => :enter_register
    :residence_certificate => :get_certificate
    :seal_card => :register_seal
    :insurance_application => :join_insurance
    :insurance_certificate => :prepare_insurance
    :income_statement => :check_income
    :child_medical_card => :get_child_medical_card
    :checkup_vouchers => :get_checkup_vouchers
    :school_assignment => :assign_school
    :admission_notice => :enroll_in_school
    :care_insurance_card => :join_care_insurance
    else => none
  }
}

spec fn produces_its_own(errand: Errand) -> Bool {
  every document: Document {
    errand.produces.has(document) == (issuer(document) == errand.kind)
  }
}

spec fn waits_for(errand: Errand, other: Errand) -> Bool {
  any document in errand.needs { issuer(document) == other.kind }
}

// No errand comes twice, and each comes after those that issue what it needs.
pub spec fn is_sound_plan(errands: [Errand]) -> Bool {
  (every errand in errands { errand.kind is :catalog(_) and produces_its_own(errand) })
    and (every at, errand in errands {
      every earlier in 0..at { errands[earlier].kind != errand.kind }
    })
    and every at, errand in errands {
      every document in errand.needs {
        if document.is_issued() {
          any earlier in 0..at { issuer(document) == errands[earlier].kind }
        }
      }
    }
}

// The same for a slip, where it no longer matters what a stamped errand needed or where it is.
pub spec fn is_sound(lines: [Line]) -> Bool {
  (every line in lines { produces_its_own(line.errand) })
    and has_no_repeats(lines)
    and has_issuers_by_catalog(lines)
    and is_in_order(lines)
}

// Two extras with one number would have one id, whatever their titles.
spec fn is_same(first: ErrandKind, second: ErrandKind) -> Bool {
  first == second
    or (first is :extra(one) and second is :extra(other) and one.number == other.number)
}

spec fn has_no_repeats(lines: [Line]) -> Bool {
  every at, line in lines {
    every earlier in 0..at { not is_same(lines[earlier].errand.kind, line.errand.kind) }
  }
}

// This covers waived errands too, since they may be restored.
spec fn is_in_order(lines: [Line]) -> Bool {
  every at, line in lines {
    every later in at..lines.size {
      if line.progress is not :stamped(_) and lines[later].progress is not :stamped(_) {
        not waits_for(line.errand, lines[later].errand)
      }
    }
  }
}

// The next three each say that the town will issue whatever an open errand needs from it (rule 10).
// They differ in how they find the issuer, and in whether it has to come first.

// This goes by today's catalog, in any order. It's the part of `is_sound` that every change keeps
// true, and it names the same issuers that `is_in_order` puts first.
spec fn has_issuers_by_catalog(lines: [Line]) -> Bool {
  every line in lines {
    every document in line.errand.needs {
      if document.is_issued() and line.is_open() {
        any other in lines {
          issuer(document) == other.errand.kind and other.progress is not :waived(_)
        }
      }
    }
  }
}

// This goes by what the slip says that each errand produces, in any order. It's all that the code
// tests: a change that would make it false gets `never_issued`.
pub spec fn has_issuers_by_slip(lines: [Line]) -> Bool {
  every line in lines {
    every document in line.errand.needs {
      if document.is_issued() and line.is_open() {
        any other in lines {
          other.errand.produces.has(document) and other.progress is not :waived(_)
        }
      }
    }
  }
}

// This also goes by the slip, but each issuer is stamped or comes first, so no errands wait for
// each other. A correction promises it even of a slip from an earlier catalog, which may not be
// sound.
pub spec fn can_be_finished(lines: [Line]) -> Bool {
  every at, line in lines {
    every document in line.errand.needs {
      if document.is_issued() and line.is_open() {
        any source, other in lines {
          other.errand.produces.has(document)
            and (other.progress is :stamped(_) or (other.is_open() and source < at))
        }
      }
    }
  }
}

// The rest of this file is for the proof of `Slip.corrected_lines`, whose result has these three
// parts, in this order.

spec fn kept_work(before: Slip) -> [Line] {
  before.lines.filter(line => line.is_under_way_or_stamped())
}

spec fn planned(before: Slip, errands: [Errand]) -> [Line] {
  errands
    .filter(errand => kept_work(before).all(line => line.errand.kind != errand.kind))
    .map(errand => Line { errand, progress: before.waived_or_waiting(errand) })
}

spec fn last_extras(before: Slip) -> [Line] {
  before.lines.filter(line => line.is_extra() and not line.is_under_way_or_stamped())
}

pub spec fn is_correction(before: Slip, errands: [Errand], lines: [Line]) -> Bool {
  lines == kept_work(before) + planned(before, errands) + last_extras(before)
}

proof fn planned_is_in_order(before: Slip, errands: [Errand]) {
  spec lines = planned(before, errands)

  require is_sound_plan(errands)

  claim every line in lines {
    errands.has(line.errand) and not line.is_under_way_or_stamped() and not line.is_extra()
  }

  claim every at, line in lines {
    every later in at..lines.size { not waits_for(line.errand, lines[later].errand) }
  }

  spec to_do =
    errands.filter(errand => kept_work(before).all(line => line.errand.kind != errand.kind))
  prove every at, errand in to_do {
    every later in at..to_do.size { not waits_for(errand, to_do[later]) }
  }
}

pub spec fn covers_plan(lines: [Line], errands: [Errand]) -> Bool {
  every errand in errands {
    every document in errand.needs {
      if document.is_issued() {
        any line in lines { line.errand.produces.has(document) }
      }
    }
  }
}

// Each errand of the plan has a line, which produces what the plan expects of it.
pub proof fn correction_covers_plan(before: Slip, errands: [Errand], lines: [Line]) {
  require is_sound(before.lines), is_sound_plan(errands), is_correction(before, errands, lines)
  claim every line in lines { produces_its_own(line.errand) }
  claim covers_plan(lines, errands)

  prove every errand in errands {
    any line in lines { line.errand.kind == errand.kind }
  }
}

pub proof fn correction_is_sound(before: Slip, errands: [Errand], lines: [Line]) {
  require is_sound(before.lines), is_sound_plan(errands), is_correction(before, errands, lines)
  require has_issuers_by_slip(lines)
  claim is_sound(lines)

  correction_covers_plan(before, errands, lines)
  prove has_no_repeats(lines) by { correction_has_no_repeats(before, errands, lines) }
  prove is_in_order(lines) by { correction_is_in_order(before, errands, lines) }
}

proof fn correction_has_no_repeats(before: Slip, errands: [Errand], lines: [Line]) {
  require has_no_repeats(before.lines),
    is_sound_plan(errands),
    is_correction(before, errands, lines)
  claim has_no_repeats(lines)

  prove has_no_repeats(last_extras(before))
  prove every line in kept_work(before) {
    every other in last_extras(before) { not is_same(line.errand.kind, other.errand.kind) }
  }
}

proof fn correction_is_in_order(before: Slip, errands: [Errand], lines: [Line]) {
  require is_sound(before.lines), is_sound_plan(errands), is_correction(before, errands, lines)
  require has_no_repeats(lines)
  claim is_in_order(lines)

  planned_is_in_order(before, errands)
  prove every line in lines {
    every other in last_extras(before) { not waits_for(line.errand, other.errand) }
  }

  // An errand that's under way has its documents, so whatever it waited for is stamped.
  prove every line in kept_work(before) {
    every document in line.errand.needs {
      if line.is_under_way() and issuer(document) is not none {
        any other in kept_work(before) {
          other.progress is :stamped(_) and issuer(document) == other.errand.kind
        }
      }
    }
  }

  prove every line in kept_work(before) {
    every other in lines {
      if line.is_under_way() and waits_for(line.errand, other.errand) {
        other.progress is :stamped(_)
      }
    }
  }
}

// This holds whichever release made `before`.
pub proof fn correction_can_be_finished(before: Slip, errands: [Errand], lines: [Line]) {
  require is_sound_plan(errands), is_correction(before, errands, lines), has_issuers_by_slip(lines)
  claim can_be_finished(lines)

  planned_is_in_order(before, errands)
  spec first = kept_work(before).size

  prove every at in 0..first {
    every document in lines[at].errand.needs {
      if document.is_issued() and lines[at].is_open() {
        any other in lines {
          other.progress is :stamped(_) and other.errand.produces.has(document)
        }
      }
    }
  }
}
