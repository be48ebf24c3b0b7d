// Correcting a slip, when its household is entered again.
part of slip

// Replaces the catalog's errands that are waiting or waived with the rest of `errands`. It keeps
// every extra, and the waivers of errands whose needs are the same. A waiting errand is only
// removed if it's listed in `drop`.
pub fn Slip.correct(edit self, errands: [Errand], drop: [ErrandId]) -> Outcome {
  proved require every errand in errands { errand.kind is :catalog(_) }
  claim @brought == old @brought and @is_present == old @is_present
  claim result is :done or @lines == old @lines
  claim if is_sound(old @lines) and is_sound_plan(errands) { is_sound(@lines) }
  claim @is_from_abroad
    == if result is :done { household.is_from_abroad(errands) } else { old @is_from_abroad }
  claim (result is :errand_under_way) == any line in old @lines {
    line.is_under_way() and not line.is_extra() and not errands.has(line.errand)
  }

  claim if is_sound(old @lines) and is_sound_plan(errands) { result is not :outdated_slip }

  // This refusal names just the waiting errands that would go without being listed.
  claim if result is :drops_errands(named) {
    not named.is_empty() and every kind: ErrandKind {
      named.has(kind)
        == (kind is :catalog(_)
          and not kind.is_among(drop)
          and (every errand in errands { errand.kind != kind })
          and any line in @lines { line.errand.kind == kind and line.progress is :waiting })
    }
  }

  // Nothing else stops the correction of a slip that has no extra or waiver.
  claim if is_sound(old @lines) and is_sound_plan(errands) {
    result is :done | :errand_under_way | :drops_errands(_)
      or any line in old @lines { line.is_extra() or line.progress is :waived(_) }
  }

  // Whichever release made the slip, nobody is left waiting for a document that will never come.
  claim if result is :done and is_sound_plan(errands) { soundness.can_be_finished(@lines) }

  // Every errand that's now needed is on the slip with its new needs, unless it was under way or
  // stamped.
  claim if result is :done {
    every errand in errands {
      (any line in @lines { line.errand == errand and not line.is_under_way_or_stamped() })
        or any earlier in old @lines {
          earlier.errand.kind == errand.kind and earlier.is_under_way_or_stamped()
        }
    }
  }

  // Nothing else is left waiting or waived, and no stamp, call or waiver is made up.
  claim if result is :done {
    every line in @lines {
      if line.is_under_way_or_stamped() or line.is_extra() {
        (old @lines).has(line)
      } else {
        errands.has(line.errand)
      }
    }
  }

  claim every line in @lines {
    line.progress is :waiting or any earlier in old @lines {
      earlier.errand.kind == line.errand.kind and earlier.progress == line.progress
    }
  }

  // No waiting errand leaves the slip unless the clerk named it.
  claim every earlier in old @lines {
    if earlier.progress is :waiting and not earlier.errand.kind.is_among(drop) {
      any line in @lines { line.errand.kind == earlier.errand.kind }
    }
  }

  // No waiver is carried over to an errand whose needs have changed.
  claim every line in @lines {
    if line.progress is :waived(_) {
      any earlier in old @lines {
        earlier.errand.kind == line.errand.kind
          and earlier.errand.needs == line.errand.needs
          and earlier.progress == line.progress
      }
    }
  }

  // No work is lost, and none has to be done again. Nor does a waived errand with the same needs.
  claim every line in old @lines {
    if line.is_under_way_or_stamped() or line.is_extra() { @lines.has(line) }
  }

  claim if result is :done {
    every line in @lines {
      every earlier in old @lines {
        if line.progress is :waiting
            and not line.is_extra()
            and earlier.errand.kind == line.errand.kind {
          earlier.progress is :waiting
            or (earlier.progress is :waived(_) and earlier.errand.needs != line.errand.needs)
        }
      }
    }
  }

  disturbs_work = @lines.any(line => {
    line.is_under_way() and not line.is_extra() and not errands.has(line.errand)
  })

  if disturbs_work { return :errand_under_way }

  kept = @lines.filter(line => line.is_under_way_or_stamped())
  to_do = errands.filter(errand => kept.all(line => line.errand.kind != errand.kind))
  planned = to_do.map(errand => Line { errand, progress: @waived_or_waiting(errand) })
  lines =
    kept + planned + @lines.filter(line => line.is_extra() and not line.is_under_way_or_stamped())
  prove soundness.is_correction(self, errands, lines)
  prove if is_sound(@lines) and is_sound_plan(errands) {
    every errand in errands {
      every document in errand.needs { not lacks_source(lines, document) }
    }
  } by {
    soundness.correction_covers_plan(self, errands, lines)
  }

  if to_do.any(errand => errand.needs.any(document => lacks_source(lines, document))) {
    return :outdated_slip
  }

  prove if every line in @lines { not line.is_extra() and line.progress is not :waived(_) } {
    every line in lines {
      not line.is_extra()
        and line.progress is not :waived(_)
        and (line.is_stamped() or errands.has(line.errand))
    }
  }

  is_from_abroad = household.is_from_abroad(errands)
  if dead_end(lines, is_from_abroad) is some(refusal) { return refusal }
  unlisted = @waiting_outside(errands).filter(kind => not kind.is_among(drop))
  if not unlisted.is_empty() { return :drops_errands(unlisted) }

  prove if is_sound(@lines) and is_sound_plan(errands) { is_sound(lines) } by {
    soundness.correction_is_sound(self, errands, lines)
  }

  prove if is_sound_plan(errands) { soundness.can_be_finished(lines) } by {
    soundness.correction_can_be_finished(self, errands, lines)
  }

  @lines = lines
  @is_from_abroad = is_from_abroad
  :done
}

// The catalog's errands that are waiting on this slip, and aren't in the plan.
fn Slip.waiting_outside(self, plan: [Errand]) -> List<ErrandKind> {
  claim every kind: ErrandKind {
    result.has(kind)
      == (kind is :catalog(_)
        and (every errand in plan { errand.kind != kind })
        and any line in @lines { line.errand.kind == kind and line.progress is :waiting })
  }

  @lines
    .filter(line => line.progress is :waiting and not line.is_extra())
    .map(line => line.errand.kind)
    .filter(kind => plan.all(errand => errand.kind != kind))
}

// A waiver's reason may no longer apply once its errand needs other documents.
pub fn Slip.waived_or_waiting(self, errand: Errand) -> Progress {
  waived = @lines.first_where(line => {
    line.errand.kind == errand.kind
      and line.errand.needs == errand.needs
      and line.progress is :waived(_)
  })

  waived?.progress else :waiting
}
