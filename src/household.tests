fn kinds(take ages: Ages, circumstances: [Circumstance] = []) -> List<ErrandKind> {
  Household { origin: :another_town, ages, circumstances }.errands().map(planned => planned.kind)
}

fn Household.needs_for(self, kind: ErrandKind) -> List<Document> {
  @errands().filter(planned => planned.kind == kind).flat_map(planned => planned.needs)
}

test "an employee who lives alone only has to register" {
  expect kinds([30]) == [:file_move_in, :enter_register]
}

test "each circumstance adds its own errands" {
  expect kinds([30], [:has_my_number_cards])[2..] == [:update_my_number]
  expect kinds([30], [:pregnant])[2..] == [:get_checkup_vouchers]
  expect kinds([30], [:has_dog, :has_dog])[2..] == [:register_dog]
  expect kinds([30], [:wants_seal])[2..] == [:register_seal]
  expect kinds([30], [:wants_certificate])[2..] == [:get_certificate]
  expect kinds([30], [:no_employer_insurance])[2..]
    == [:join_insurance, :prepare_insurance, :collect_insurance, :join_pension]
}

fn expect_ages(kind: ErrandKind, youngest: Int, oldest: Int) {
  for age in 0..=150 {
    expect kinds([age], [:no_employer_insurance]).has(kind) == (youngest <= age <= oldest)
  }
}

test "errands begin and end at the right ages" {
  expect_ages(:claim_child_allowance, 0, 18)
  expect_ages(:get_child_medical_card, 0, 18)
  expect_ages(:enroll_in_school, 6, 15)
  expect_ages(:join_pension, 20, 59)
  expect_ages(:join_insurance, 0, 74)
  expect_ages(:join_care_insurance, 65, 150)
  expect_ages(:join_elder_insurance, 75, 150)
}

test "what an errand needs depends on the household" {
  local = Household { origin: :another_town, ages: [40, 8] }
  expect local.needs_for(:file_move_in) == [:photo_id, :moving_out_certificate]
  expect local.needs_for(:enroll_in_school) == [:school_assignment, :school_certificate]
  expect local.needs_for(:get_child_medical_card) == [:resident_record, :employer_insurance]

  returning = Household { origin: :abroad, ages: [40, 8], circumstances: [:no_employer_insurance] }
  expect returning.needs_for(:file_move_in) == [:photo_id, :passports]
  expect returning.needs_for(:enroll_in_school) == [:school_assignment]
  expect returning.needs_for(:get_child_medical_card) == [:resident_record, :insurance_certificate]
}

fn subset<T: Copy + Owned>(items: [T], mask: Int) -> List<T> {
  var chosen = List<T>()
  for at, item in items {
    if ((mask >> at) & 1) == 1 { chosen.push(item) }
  }

  chosen
}

fn expect_can_be_finished(errands: [Errand]) {
  for at, planned in errands {
    issued = errands[..at].flat_map(earlier => earlier.produces)
    expect errands[..at].all(earlier => earlier.kind != planned.kind)
    expect planned.needs.all(document => issued.has(document) == document.is_issued)
    expect planned.produces.all(document => document.is_issued and not issued.has(document))

    // The back office goes on after the resident has gone home with their own documents.
    expect planned.kind.desk.is_window() or planned.needs.all(document => document.is_issued)
  }
}

test "every kind of household gets errands that can be done in order" {
  age_groups: List<Age> = [3, 10, 19, 40, 70, 80]
  for origin in Origin.all {
    for age_mask in 1..(1 << age_groups.size) {
      for mask in 0..(1 << Circumstance.all.size) {
        (ages, circumstances) = (subset(age_groups, age_mask), subset(Circumstance.all, mask))
        expect_can_be_finished(Household { origin, ages, circumstances }.errands())
      }
    }
  }
}
