// What a resident can count on, worded from their side. Nothing calls this code: `stet prove`
// proves it for any sound slip, and State.rules has the proof that every stored slip is sound.
import ./errand { ErrandId, OwnDocument }
import ./household { Household, is_open_to_first_arrivals }
import ./outlook
import ./slip { Progress, Slip, only_moves }
import ./soundness { is_sound }

spec fn lacks_nothing(slip: Slip) -> Bool {
  slip.is_present and every line in slip.lines {
    every document in line.errand.needs {
      not line.is_open() or document.is_issued() or slip.has(document)
    }
  }
}

// Reception takes back anyone who brings all that's on their list, and they then lack nothing.
pub fn the_list_is_enough(edit slip: Slip, bag: [OwnDocument]) -> ProofOnly<Bool> {
  claim result

  list = outlook.return_list(slip)
  has_both_parts = list.missing.all(document => bag.any(own => own == document))
    and list.bring_again.all(document => bag.any(own => own == document))
  if not has_both_parts { return proof_only(true) }

  is_accepted = slip.set_brought(bag) is :done
  slip.come_back()
  proof_only(is_accepted and lacks_nothing(slip))
}

// That stays true whichever errand is then started, released or stamped.
pub proof fn work_uses_nothing_up(before: Slip, after: Slip, at: Size, progress: Progress) {
  require at < before.lines.size and before.lines[at].is_open()
  require lacks_nothing(before), only_moves(before, after, at, progress)
  claim lacks_nothing(after)
}

// So they're never stuck: until all is stamped or waived, some errand is under way or can be
// called.
pub proof fn nobody_who_lacks_nothing_is_stuck(slip: Slip) {
  require is_sound(slip.lines), lacks_nothing(slip)
  claim (every line in slip.lines { not line.is_open() })
    or any line in slip.lines { line.is_under_way() or slip.can_start(line) }

  if slip.lines.find_where(line => line.is_open()) is some(first) {
    prove every document in slip.lines[first].errand.needs { slip.has(document) }
  }
}

spec fn suits_a_first_arrival(slip: Slip) -> Bool {
  every line in slip.lines {
    every document in line.errand.needs {
      line.progress is :stamped(_)
        or is_open_to_first_arrivals(document)
        or (line.is_extra() and (document != :catalog(:pension_number) or not line.is_open()))
    }
  }
}

// Nobody from abroad is sent home for what only a past resident has, such as a pension number. That
// goes for a new slip, and for a corrected one, whichever release made it. A clerk's extra may ask
// for anything but the pension number.
pub fn arrivals_are_asked_for_what_they_can_have(
  household: Household,
  brought: [OwnDocument],
  edit saved: Slip,
  drop: [ErrandId],
) -> ProofOnly<Bool> {
  require household.origin is :abroad
  claim result

  new = Slip(household.errands(), brought)
  is_corrected = saved.correct(household.errands(), drop) is :done
  proof_only(suits_a_first_arrival(new) and (not is_corrected or suits_a_first_arrival(saved)))
}
