// These break each rule on purpose. The routes never do, so nothing else would notice if a rule
// were weakened.
import ./errand { from_catalog }
import ./household { Household }
import ./slip { mark_by, start_and_stamp }

fn new_visit() -> Visit {
  errands = Household { origin: :abroad, ages: [30] }.errands()
  Visit {
    name: "Sato",
    opened: Moment.epoch(),
    slip: Slip(errands, from_catalog([:photo_id, :passports])),
  }
}

fn visit_stamped_by(clerk: Str) -> Visit {
  var visit = new_visit()
  start_and_stamp(edit visit.slip, 0, clerk)
  visit
}

// Whether the rules allow an edit of a State in which ticket 1 has one stamp.
fn is_allowed(make_edit: fn(edit State)) -> Bool {
  var before = State()
  _ = before.add_visit(visit_stamped_by("aoki"))
  var after = copy before, tx = saved_state.fake_tx("rei", Moment.epoch())
  make_edit(edit after)
  saved_state.run_rules(before, after, edit tx)
  tx.broken_rule is none
}

test "a newcomer is behind everyone else" {
  expect is_allowed(state => { _ = state.add_visit(new_visit()) })
  expect not is_allowed(state => state.visits.insert(0, new_visit()))
  expect not is_allowed(state => state.visits.insert(9, new_visit()))
  expect not is_allowed(state => { state.last_ticket = 0 })
}

test "a stamp is never lost" {
  expect is_allowed(state => state.visits.remove(1))
  expect not is_allowed(state => state.visits.put(1, new_visit()))
  expect not is_allowed(state => state.visits.put(1, visit_stamped_by("baba")))
}

// Both back-office tasks of a family with a schoolchild are under way.
fn visit_held_by(clerks: [Str]) -> Visit {
  var slip = Slip(
    Household { origin: :abroad, ages: [30, 8] }.errands(),
    from_catalog([:photo_id, :passports]),
  )
  for at in 0..2 { start_and_stamp(edit slip, at, "aoki") }
  for clerk in clerks {
    at = slip.next_at(:back_office) else panic("the back office has two tasks")
    slip.start(at, mark_by(clerk))
  }

  Visit { ..new_visit(), slip }
}

test "a clerk holds only one of a slip's errands" {
  expect is_allowed(state => { _ = state.add_visit(visit_held_by(["aoki", "baba"])) })
  expect not is_allowed(state => { _ = state.add_visit(visit_held_by(["aoki", "aoki"])) })
}

test "a clerk can't hold errands on two slips" {
  var state = State()
  _ = state.add_visit(visit_held_by(["aoki", "baba"]))
  expect not state.visits.has_conflict(2, visit_held_by(["chiba", "rei"]))
  expect state.visits.has_conflict(2, visit_held_by(["chiba", "aoki"]))
}
