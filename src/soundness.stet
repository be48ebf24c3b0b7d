// What makes a slip possible to finish. Nothing here runs: claims use it.
import ./catalog { CatalogDocument, CatalogErrand }
import ./errand { Document, Errand, ErrandKind }
import ./slip { Line, Slip }

// The errand that issues a document. A correction keeps stamped errands in place of the new plan's,
// which only works because an errand produces the same for every household.
pub spec fn issuer(document: Document) -> ErrandKind? {
  :catalog(listed) = document else return none
  ErrandKind.catalog(try catalog_issuer(listed))
}

spec fn catalog_issuer(document: CatalogDocument) -> CatalogErrand? {
  match document {
    :accepted_notice => :file_move_in
    :resident_record => :enter_register
    :residence_certificate => :get_certificate
    :seal_card => :register_seal
    :insurance_application => :join_insurance
    :insurance_certificate => :prepare_insurance
    :income_statement => :check_income
    :child_medical_card => :get_child_medical_card
    :checkup_vouchers => :get_checkup_vouchers
    :school_assignment => :assign_school
    :admission_notice => :enroll_in_school
    :care_insurance_card => :join_care_insurance
    else => none
  }
}

spec fn produces_its_own(errand: Errand) -> Bool {
  every document: Document {
    errand.produces.has(document) == (issuer(document) == errand.kind)
  }
}

spec fn waits_for(errand: Errand, other: Errand) -> Bool {
  any document in errand.needs { issuer(document) == other.kind }
}

// No errand comes twice, and each comes after those that issue what it needs.
pub spec fn is_sound_plan(errands: [Errand]) -> Bool {
  (every errand in errands { produces_its_own(errand) })
    and (every at, errand in errands {
      every earlier in 0..at { errands[earlier].kind != errand.kind }
    })
    and every at, errand in errands {
      every document in errand.needs {
        if document.is_issued() {
          any earlier in 0..at { issuer(document) == errands[earlier].kind }
        }
      }
    }
}

// The same for a slip, where it no longer matters what a stamped errand needed or where it is.
pub spec fn is_sound(lines: [Line]) -> Bool {
  (every line in lines { produces_its_own(line.errand) })
    and has_no_repeats(lines)
    and has_every_issuer(lines)
    and is_in_order(lines)
}

spec fn has_no_repeats(lines: [Line]) -> Bool {
  every at, line in lines {
    every earlier in 0..at { lines[earlier].errand.kind != line.errand.kind }
  }
}

spec fn has_every_issuer(lines: [Line]) -> Bool {
  every line in lines {
    every document in line.errand.needs {
      if document.is_issued() and line.is_open() {
        any other in lines {
          issuer(document) == other.errand.kind and other.progress is not :waived(_)
        }
      }
    }
  }
}

// This covers waived errands too, since they may be restored.
spec fn is_in_order(lines: [Line]) -> Bool {
  every at, line in lines {
    every later in at..lines.size {
      if line.progress is not :stamped(_) and lines[later].progress is not :stamped(_) {
        not waits_for(line.errand, lines[later].errand)
      }
    }
  }
}

// Whatever the town has to issue for an open errand comes from one that's stamped, or is open and
// earlier. Unlike `is_sound`, this goes by the slip alone, so it can hold of one from an earlier
// catalog.
pub spec fn can_be_finished(lines: [Line]) -> Bool {
  every at, line in lines {
    every document in line.errand.needs {
      if document.is_issued() and line.is_open() {
        any source, other in lines {
          other.errand.produces.has(document)
            and (other.progress is :stamped(_) or (other.is_open() and source < at))
        }
      }
    }
  }
}

// `lines` is what `Slip.replan` makes of `before`.
pub proof fn correction_is_sound(before: Slip, errands: [Errand], lines: [Line]) {
  spec kept = before.lines.filter(line => line.progress is not :waiting)
  spec to_do = errands.filter(errand => kept.all(line => line.errand.kind != errand.kind))

  require is_sound(before.lines), is_sound_plan(errands)
  require every line in before.lines {
    line.progress is not :started(_) or errands.has(line.errand)
  }

  require lines == kept + to_do.map(errand => Line { errand, progress: :waiting })

  claim is_sound(lines)

  prove every errand in errands {
    any line in lines { line.errand.kind == errand.kind }
  }

  prove every line in lines { produces_its_own(line.errand) }
  prove has_no_repeats(lines)
  prove every line in lines { line.progress is :stamped(_) or errands.has(line.errand) }
  prove has_every_issuer(lines)
  prove every at, errand in errands {
    every later in at..errands.size { not waits_for(errand, errands[later]) }
  }

  prove every at, errand in to_do {
    every later in at..to_do.size { not waits_for(errand, to_do[later]) }
  }

  prove every line in lines {
    every other in lines {
      if line.progress is :started(_) and waits_for(line.errand, other.errand) {
        other.progress is :stamped(_)
      }
    }
  }

  prove is_in_order(lines)
}
