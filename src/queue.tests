import ./catalog { OwnCatalogDocument }
import ./errand { from_catalog }
import ./household { Household }
import ./slip { Slip, mark_by }

fn add_dog_owner(edit state: State, brought: [OwnCatalogDocument]) {
  errands = Household { origin: :abroad, ages: [30], circumstances: [:has_dog] }.errands()
  _ = state.add_visit(Visit {
    name: "Sato",
    opened: Moment.epoch(),
    slip: Slip(errands, from_catalog(brought)),
  })
}

test "a busy resident is skipped, and is first again once they're free" {
  var state = State()
  for _ in 0..3 {
    add_dog_owner(edit state, [:photo_id, :passports, :dog_papers])
  }

  expect call_next(edit state, :residents, mark_by("aoki")) == Job { ticket: 1, at: 0 }
  expect call_next(edit state, :animals, mark_by("baba")) == Job { ticket: 2, at: 2 }
  expect job_of(state, "baba") == Job { ticket: 2, at: 2 }

  expect state.visits.update(1, visit => visit.slip.stamp(0, mark_by("aoki")))
  expect job_of(state, "aoki") is none
  expect call_next(edit state, :animals, mark_by("chiba")) == Job { ticket: 1, at: 2 }
  expect call_next(edit state, :back_office, mark_by("aoki")) == Job { ticket: 1, at: 1 }
}

test "a resident who lacks a document doesn't hold up the queue" {
  var state = State()
  add_dog_owner(edit state, [:photo_id])
  add_dog_owner(edit state, [:photo_id, :passports])
  expect call_next(edit state, :residents, mark_by("aoki")) == Job { ticket: 2, at: 0 }
  expect call_next(edit state, :residents, mark_by("baba")) is none
}
