// Correcting a slip, when its household is entered again.
part of slip

// Replaces the catalog's errands that are waiting or waived with the rest of `plan`. It keeps every
// extra, and the waivers of errands whose needs are the same. A waiting errand is only removed if
// it's listed in `drop`.
pub fn Slip.correct(edit self, plan: [Errand], drop: [ErrandId]) -> Outcome {
  proved require every errand in plan { errand.kind is :catalog(_) }
  claim @brought == old @brought and @is_present == old @is_present
  claim result is :done or @lines == old @lines
  claim @is_from_abroad
    == if result is :done { household.is_from_abroad(plan) } else { old @is_from_abroad }

  // What becomes of the errands.
  claim keeps_work_and_extras(old @lines, @lines)
  claim drops_only(drop, old @lines, @lines)
  claim if result is :done { follows_plan(plan, old @lines, @lines) }

  // What becomes of the waivers.
  claim has_no_new_waiver(old @lines, @lines)
  claim if result is :done { reopens_only_for_new_needs(old @lines, @lines) }

  // Whichever release made the slip, nobody is left waiting for a document that will never come.
  claim if result is :done and is_sound_plan(plan) { soundness.can_be_finished(@lines) }
  claim if is_sound(old @lines) and is_sound_plan(plan) { is_sound(@lines) }

  // When it's refused.
  claim (result is :errand_under_way) == any line in old @lines {
    line.is_under_way() and not line.is_extra() and not plan.has(line.errand)
  }

  claim if result is :drops_errands(named) {
    not named.is_empty() and are_the_unlisted(named, @lines, plan, drop)
  }

  claim if is_sound(old @lines) and is_sound_plan(plan) { result is not :outdated_slip }
  claim if is_sound(old @lines) and is_sound_plan(plan) and has_no_extra_or_waiver(old @lines) {
    result is :done | :errand_under_way | :drops_errands(_)
  }

  if @has_work_outside(plan) { return :errand_under_way }
  lines = @corrected_lines(plan)
  if has_outdated_stamp(lines) { return :outdated_slip }
  is_from_abroad = household.is_from_abroad(plan)
  if dead_end(lines, is_from_abroad) is some(refusal) { return refusal }
  unlisted = @waiting_outside(plan).filter(kind => not kind.is_among(drop))
  if not unlisted.is_empty() { return :drops_errands(unlisted) }

  @lines = lines
  @is_from_abroad = is_from_abroad
  :done
}

// Whether the plan would change or drop one of the catalog's errands that's under way.
fn Slip.has_work_outside(self, plan: [Errand]) -> Bool {
  @lines.any(line => line.is_under_way() and not line.is_extra() and not plan.has(line.errand))
}

// What's under way or stamped, then the rest of the plan, and then the other extras.
fn Slip.corrected_lines(self, plan: [Errand]) -> List<Line> {
  proved require every errand in plan { errand.kind is :catalog(_) }
  claim soundness.is_correction(self, plan, result)
  claim follows_plan(plan, @lines, result)
  claim if has_no_extra_or_waiver(@lines) { has_no_extra_or_waiver(result) }
  claim if is_sound(@lines) and is_sound_plan(plan) { soundness.covers_plan(result, plan) } by {
    soundness.correction_covers_plan(self, plan, result)
  }

  claim if is_sound(@lines) and is_sound_plan(plan) and soundness.has_issuers_by_slip(result) {
    is_sound(result)
  } by {
    soundness.correction_is_sound(self, plan, result)
  }

  claim if is_sound_plan(plan) and soundness.has_issuers_by_slip(result) {
    soundness.can_be_finished(result)
  } by {
    soundness.correction_can_be_finished(self, plan, result)
  }

  kept = @lines.filter(line => line.is_under_way_or_stamped())
  to_do = plan.filter(errand => kept.all(line => line.errand.kind != errand.kind))
  planned = to_do.map(errand => Line { errand, progress: @waived_or_waiting(errand) })
  last_extras = @lines.filter(line => line.is_extra() and not line.is_under_way_or_stamped())
  kept + planned + last_extras
}

// A waiver's reason may no longer apply once its errand needs other documents.
pub fn Slip.waived_or_waiting(self, errand: Errand) -> Progress {
  waived = @lines.first_where(line => {
    line.errand.kind == errand.kind
      and line.errand.needs == errand.needs
      and line.progress is :waived(_)
  })

  waived?.progress else :waiting
}

// Whether an errand of the plan needs what none of the corrected lines issues. A plan supplies all
// of its own needs, so it takes a stamp from an older catalog to cause that.
fn has_outdated_stamp(lines: [Line]) -> Bool {
  lines.any(line => {
    is_planned = not line.is_extra() and not line.is_under_way_or_stamped()
    is_planned and line.errand.needs.any(document => lacks_source(lines, document))
  })
}

// The catalog's errands that are waiting on this slip, and aren't in the plan.
fn Slip.waiting_outside(self, plan: [Errand]) -> List<ErrandKind> {
  claim every kind: ErrandKind {
    result.has(kind)
      == (kind is :catalog(_)
        and (every errand in plan { errand.kind != kind })
        and any line in @lines { line.errand.kind == kind and line.progress is :waiting })
  }

  @lines
    .filter(line => line.progress is :waiting and not line.is_extra())
    .map(line => line.errand.kind)
    .filter(kind => plan.all(errand => errand.kind != kind))
}

// The rest of this file defines the terms of `Slip.correct`'s claims.

spec fn keeps_work_and_extras(before: [Line], after: [Line]) -> Bool {
  every line in before {
    if line.is_under_way_or_stamped() or line.is_extra() { after.has(line) }
  }
}

// No waiting errand leaves the slip unless the clerk named it.
spec fn drops_only(drop: [ErrandId], before: [Line], after: [Line]) -> Bool {
  every earlier in before {
    if earlier.progress is :waiting and not earlier.errand.kind.is_among(drop) {
      any line in after { line.errand.kind == earlier.errand.kind }
    }
  }
}

// Every errand of the plan is on the slip with its new needs, unless it was under way or stamped.
// Nothing else of the catalog is left waiting or waived, and no stamp, call or extra is made up.
spec fn follows_plan(plan: [Errand], before: [Line], after: [Line]) -> Bool {
  has_whole_plan = every errand in plan {
    (any line in after { line.errand == errand and not line.is_under_way_or_stamped() })
      or any earlier in before {
        earlier.errand.kind == errand.kind and earlier.is_under_way_or_stamped()
      }
  }

  has_whole_plan and every line in after {
    if line.is_under_way_or_stamped() or line.is_extra() {
      before.has(line)
    } else {
      plan.has(line.errand)
    }
  }
}

// No waiver is made up, or carried over to an errand whose needs have changed.
spec fn has_no_new_waiver(before: [Line], after: [Line]) -> Bool {
  every line in after {
    if line.progress is :waived(_) {
      any earlier in before {
        earlier.errand.kind == line.errand.kind
          and earlier.errand.needs == line.errand.needs
          and earlier.progress == line.progress
      }
    }
  }
}

// No work has to be done again, and nor does a waived errand with the same needs.
spec fn reopens_only_for_new_needs(before: [Line], after: [Line]) -> Bool {
  every line in after {
    every earlier in before {
      if line.progress is :waiting
          and not line.is_extra()
          and earlier.errand.kind == line.errand.kind {
        earlier.progress is :waiting
          or (earlier.progress is :waived(_) and earlier.errand.needs != line.errand.needs)
      }
    }
  }
}

// Whether `named` is just the waiting errands that would go without being listed.
spec fn are_the_unlisted(
  named: [ErrandKind],
  lines: [Line],
  plan: [Errand],
  drop: [ErrandId],
) -> Bool {
  every kind: ErrandKind {
    named.has(kind)
      == (kind is :catalog(_)
        and not kind.is_among(drop)
        and (every errand in plan { errand.kind != kind })
        and any line in lines { line.errand.kind == kind and line.progress is :waiting })
  }
}

spec fn has_no_extra_or_waiver(lines: [Line]) -> Bool {
  every line in lines { not line.is_extra() and line.progress is not :waived(_) }
}
