// These check the forecasts against what happens when the errands are really done.
import ./catalog { OwnCatalogDocument }
import ./errand { ErrandId, OwnDocument, from_catalog, own_catalog_documents }
import ./household { Circumstance, Household }
import ./slip { mark_by, start_and_stamp }

const own_documents: List<OwnDocument> =
  own_catalog_documents.filter_map(document => OwnDocument.of(document))

fn all_but(forgotten: [OwnDocument]) -> List<OwnDocument> {
  own_documents.filter(own => not forgotten.has(own))
}

fn after_all_possible_work(take slip: Slip) -> Slip {
  while slip.lines.find_last_where(line => slip.can_start(line)) is some(at) {
    start_and_stamp(edit slip, at, "aoki")
  }

  slip
}

fn finishes_with(take slip: Slip, bag: [Document]) -> Bool {
  expect slip.set_brought(own_documents.filter(own => bag.has(own))) is :done
  after_all_possible_work(slip).lines.all(line => line.is_stamped())
}

// A missing document is named beside just the errands that can't be done if it alone is missing.
fn expect_true_blockers(slip: Slip) {
  for document in own_documents {
    var without = copy slip
    expect without.set_brought(all_but([document])) is :done
    for at, line in after_all_possible_work(without).lines {
      expect blockers(slip, at).has(document) == (not slip.has(document) and not line.is_stamped())
    }
  }
}

fn expect_true_forecasts(on_arrival: Slip) {
  expect_true_blockers(on_arrival)
  on_leaving = after_all_possible_work(on_arrival)
  for at, line in on_leaving.lines {
    expect (status(on_arrival, at) is :blocked) == not line.is_stamped()
  }

  // The list is enough, and all of it is needed, whether they leave at once or do what they can.
  for slip in [on_arrival, on_leaving] {
    list = return_list(slip)
    bag = list.missing + list.bring_again
    expect finishes_with(slip, bag)
    for left_out in bag {
      expect not finishes_with(slip, bag.filter(other => other != left_out))
    }
  }
}

test "forecasts come true for any household" (
  household: Household,
  forgotten: List<OwnCatalogDocument>,
) {
  expect_true_forecasts(Slip(household.errands(), all_but(from_catalog(forgotten))))
}

test "forecasts come true for a household with every errand, whichever two documents it forgets" {
  household = Household {
    origin: :another_town,
    ages: [80, 40, 8],
    circumstances: Circumstance.all,
  }

  forgotten: List<OwnDocument> = [each(own_documents), each(own_documents)]
  expect_true_forecasts(Slip(household.errands(), all_but(forgotten)))
}

// The household does some errands, and is then corrected. Each pick chooses one that can start.
data Correction { picks: List<u8>, household: Household }

fn expect_true_forecasts_after(
  first: Household,
  corrections: [Correction],
  forgotten: [OwnCatalogDocument],
) {
  var slip = Slip(first.errands(), own_documents)
  for Correction { picks, household } in corrections {
    expect slip.set_brought(own_documents) is :done
    for pick in picks {
      startable = slip.lines.filter(line => slip.can_start(line))
      if startable.is_empty() { break }
      at = slip.lines.find(startable[pick % startable.size]) else panic("it's on the slip")
      start_and_stamp(edit slip, at, "aoki")
    }

    every_errand = slip.lines.map(line => ErrandId(line.errand.kind.id()))
    expect slip.correct(household.errands(), drop: every_errand) is :done
      and slip.set_brought(all_but(from_catalog(forgotten))) is :done
    expect_true_forecasts(slip)

    // Once nothing is left on the slip, each errand that they really need has been done once.
    expect slip.set_brought(own_documents) is :done
    finished = after_all_possible_work(slip)
    for errand in household.errands() {
      expect finished.lines.count(line => line.is_stamped() and line.errand.kind == errand.kind)
        == 1
    }
  }
}

test "forecasts come true after any corrections" (
  first: Household,
  corrections: List<Correction>,
  forgotten: List<OwnCatalogDocument>,
) {
  expect_true_forecasts_after(first, corrections, forgotten)
}

test "forecasts come true if a circumstance is taken back at any point, and then restored" {
  whole = Household { origin: :another_town, ages: [80, 40, 8], circumstances: Circumstance.all }
  mistaken = each(Circumstance.all)
  lesser = Household {
    origin: :abroad,
    ages: [40, 8],
    circumstances: Circumstance.all.filter(other => other != mistaken),
  }

  corrections = [
    Correction { picks: List.filled(each(0..=18), u8(0)), household: lesser },
    Correction { picks: [255, 255], household: whole },
  ]
  expect_true_forecasts_after(whole, corrections, [:seal, :employer_insurance, :school_certificate])
}

test "a missing document blocks the errands downstream of it, and no others" {
  household = Household { origin: :abroad, ages: [30], circumstances: [:wants_seal, :has_dog] }
  slip = Slip(household.errands(), from_catalog([:photo_id, :dog_papers]))
  expect blockers(slip, 0) == [:catalog(:passports)]
  expect blockers(slip, 1) == [:catalog(:passports)]
  expect blockers(slip, 2) == [:catalog(:passports), :catalog(:seal)]
  expect blockers(slip, 3) == []
  expect return_list(after_all_possible_work(slip)) == ReturnList {
    missing: [:catalog(:passports), :catalog(:seal)],
    bring_again: [:catalog(:photo_id)],
  }
}

test "a document that goes missing after it was used blocks nothing downstream" {
  household = Household { origin: :abroad, ages: [30], circumstances: [:has_dog] }
  var slip = Slip(household.errands(), from_catalog([:photo_id, :passports, :dog_papers]))
  slip.start(0, mark_by("aoki"))
  expect [0, 1, 2].map(at => status(slip, at)) == [:in_progress, :pending, :ready]
  slip.stamp(0, mark_by("aoki"))
  expect slip.set_brought([:catalog(:dog_papers)]) is :done
  expect [0, 1, 2].map(at => status(slip, at)) == [:done, :ready, :blocked]
  expect blockers(slip, 1) == []
}
