// These check the forecasts against what happens when the errands are really done.
import ./catalog { OwnDocument }
import ./household { Circumstance, Household }
import ./slip { Mark }

const own_documents: List<OwnDocument> =
  Document.all.filter_map(document => OwnDocument.of(document))

fn after_all_possible_work(take slip: Slip) -> Slip {
  mark = Mark { clerk: "aoki", at: Moment.epoch() }
  while slip.lines.find_last_where(line => slip.can_start(line)) is some(at) {
    slip.start(at, mark)
    slip.stamp(at, mark)
  }

  slip
}

fn finishes_with(take slip: Slip, bag: [Document]) -> Bool {
  expect slip.set_brought(own_documents.filter(own => bag.has(own)))
  after_all_possible_work(slip).lines.all(line => line.is_stamped())
}

fn expect_true_forecasts(household: Household, forgotten: [OwnDocument]) {
  on_arrival = Slip(household.errands(), own_documents.filter(own => not forgotten.has(own)))
  on_leaving = after_all_possible_work(on_arrival)
  for at, line in on_leaving.lines {
    expect (status(on_arrival, at) is :blocked) == not line.is_stamped()
  }

  // The list is enough, and all of it is needed, whether they leave at once or do what they can.
  for slip in [on_arrival, on_leaving] {
    list = return_list(slip)
    bag = list.missing + list.bring_again
    expect finishes_with(slip, bag)
    for left_out in bag {
      expect not finishes_with(slip, bag.filter(other => other != left_out))
    }
  }
}

test "forecasts come true for any household" (household: Household, forgotten: List<OwnDocument>) {
  expect_true_forecasts(household, forgotten)
}

test "forecasts come true for a household with every errand, whichever two documents it forgets" {
  household = Household {
    origin: :another_town,
    ages: [80, 40, 8],
    circumstances: Circumstance.all,
  }

  expect_true_forecasts(household, [each(own_documents), each(own_documents)])
}

test "a missing document blocks the errands downstream of it, and no others" {
  household = Household { origin: :abroad, ages: [30], circumstances: [:wants_seal, :has_dog] }
  slip = Slip(household.errands(), [:photo_id, :dog_papers])
  expect blockers(slip, 0) == [:passports]
  expect blockers(slip, 1) == [:passports]
  expect blockers(slip, 2) == [:passports, :seal]
  expect blockers(slip, 3) == []
  expect return_list(after_all_possible_work(slip))
    == ReturnList { missing: [:passports, :seal], bring_again: [:photo_id] }
}

test "a document that goes missing after it was used blocks nothing downstream" {
  household = Household { origin: :abroad, ages: [30], circumstances: [:has_dog] }
  var slip = Slip(household.errands(), [:photo_id, :passports, :dog_papers])
  mark = Mark { clerk: "aoki", at: Moment.epoch() }
  slip.start(0, mark)
  expect [0, 1, 2].map(at => status(slip, at)) == [:in_progress, :pending, :ready]
  slip.stamp(0, mark)
  expect slip.set_brought([:dog_papers])
  expect [0, 1, 2].map(at => status(slip, at)) == [:done, :ready, :blocked]
  expect blockers(slip, 1) == []
}
