// Waiving errands, and restoring them.
part of slip

// Waives the errand at `at`, and with it any that wait for it, if that's allowed.
pub fn Slip.waive(edit self, at: Size, waiver: Waiver, with_dependents: Bool) -> Outcome {
  require at < @lines.size
  claim @brought == old @brought and @is_present == old @is_present
  claim result is :done or @lines == old @lines
  claim if is_sound(old @lines) { is_sound(@lines) }

  // It's refused for just these reasons, and the first that applies.
  claim (result is :required_errand)
    == ((old @lines)[at].errand.kind is :catalog(:file_move_in | :enter_register))
  claim result is :required_errand or match (old @lines)[at].progress {
    :stamped(_) => result is :already_stamped
    :started(mark) if mark.clerk != waiver.mark.clerk => result is :errand_under_way
    :waived(_) => result is :done and @lines == old @lines
    :waiting | :started(_) => if not with_dependents
        and any other in 0..@lines.size { outlook.waits_on(old @lines, other, at) } {
      result is :needed_by_others(_)
    } else {
      result is :done
    }
  }

  // The errand and those that wait on it get the waiver, and nothing else changes.
  claim if result is :done and (old @lines)[at].is_open() {
    @lines.size == (old @lines).size and every other, line in old @lines {
      @lines[other].errand == line.errand
        and @lines[other].progress
          == if other == at or outlook.waits_on(old @lines, other, at) {
            :waived(waiver)
          } else {
            line.progress
          }
    }
  }

  // No clerk loses an errand by someone else's waiver.
  claim if is_sound(old @lines) {
    every line in old @lines {
      if line.progress is :started(mark) and mark.clerk != waiver.mark.clerk { @lines.has(line) }
    }
  }

  if @lines[at].errand.kind.is_required() { return :required_errand }
  match @lines[at].progress {
    :waived(_) => return :done
    :stamped(_) => return :already_stamped
    :started(mark) => if mark.clerk != waiver.mark.clerk { return :errand_under_way }
    :waiting => {}
  }

  dependents = outlook.dependents(@lines, at)
  prove if is_sound(@lines) {
    every other, line in @lines {
      if line.is_under_way() { not outlook.waits_on(@lines, other, at) }
    }
  } by {
    outlook.work_under_way_waits_on_nothing(self, at)
  }

  if not dependents.is_empty() and not with_dependents {
    return :needed_by_others(dependents.map(other => @lines[other].errand.kind))
  }

  @lines = List.filled_by(@lines.size, other => {
    line = @lines[other]
    if other == at or dependents.has(other) {
      Line { ..line, progress: :waived(waiver) }
    } else {
      line
    }
  })

  :done
}

// Puts a waived errand back to waiting, and leaves any other alone.
pub fn Slip.restore(edit self, at: Size) -> Outcome {
  require at < @lines.size
  claim @brought == old @brought and @is_present == old @is_present
  claim if result is :done and (old @lines)[at].progress is :waived(_) {
    only_moves(old self, self, at, :waiting)
  } else {
    @lines == old @lines
  }

  claim if is_sound(old @lines) { is_sound(@lines) }

  // It's only refused as never issued for a document that this errand needs.
  claim if is_sound(old @lines) and result is :never_issued {
    any document in @lines[at].errand.needs {
      document.is_issued() and every line in @lines {
        line.progress is :waived(_) or not line.errand.produces.has(document)
      }
    }
  }

  if @lines[at].progress is not :waived(_) { return :done }
  var lines = copy @lines
  lines[at].progress = :waiting
  if dead_end(lines, @is_from_abroad) is some(refusal) { return refusal }
  @lines = lines
  :done
}
