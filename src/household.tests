import ./catalog { CatalogErrand }
import ./paper_rules { PaperErrand, PaperHousehold }

fn kind_of(planned: Errand) -> CatalogErrand {
  :catalog(kind) = planned.kind else panic("a plan has no extras")
  kind
}

fn in_catalog(document: Document) -> CatalogDocument {
  :catalog(listed) = document else panic("a plan has no papers")
  listed
}

fn kinds(take ages: Ages, circumstances: [Circumstance] = []) -> List<CatalogErrand> {
  Household { origin: :another_town, ages, circumstances }.errands().map(kind_of)
}

fn Household.needs_for(self, kind: CatalogErrand) -> List<CatalogDocument> {
  @errands()
    .filter(planned => kind_of(planned) == kind)
    .flat_map(planned => planned.needs)
    .map(in_catalog)
}

test "an employee who lives alone only has to register" {
  expect kinds([30]) == [:file_move_in, :enter_register]
}

test "each circumstance adds its own errands" {
  expect kinds([30], [:has_my_number_cards])[2..] == [:update_my_number]
  expect kinds([30], [:pregnant])[2..] == [:get_checkup_vouchers]
  expect kinds([30], [:has_dog, :has_dog])[2..] == [:register_dog]
  expect kinds([30], [:wants_seal])[2..] == [:register_seal]
  expect kinds([30], [:wants_certificate])[2..] == [:get_certificate]
  expect kinds([30], [:no_employer_insurance])[2..]
    == [:join_insurance, :prepare_insurance, :collect_insurance, :join_pension]
}

fn expect_ages(kind: CatalogErrand, youngest: Int, oldest: Int) {
  for age in 0..=150 {
    expect kinds([age], [:no_employer_insurance]).has(kind) == (youngest <= age <= oldest)
  }
}

test "errands begin and end at the right ages" {
  expect_ages(:claim_child_allowance, 0, 18)
  expect_ages(:get_child_medical_card, 0, 18)
  expect_ages(:enroll_in_school, 6, 15)
  expect_ages(:join_pension, 20, 59)
  expect_ages(:join_insurance, 0, 74)
  expect_ages(:join_care_insurance, 65, 150)
  expect_ages(:join_elder_insurance, 75, 150)
}

test "what an errand needs depends on the household" {
  local = Household { origin: :another_town, ages: [40, 8] }
  expect local.needs_for(:file_move_in) == [:photo_id, :moving_out_certificate]
  expect local.needs_for(:enroll_in_school) == [:school_assignment, :school_certificate]
  expect local.needs_for(:get_child_medical_card) == [:resident_record, :employer_insurance]

  returning = Household { origin: :abroad, ages: [40, 8], circumstances: [:no_employer_insurance] }
  expect returning.needs_for(:file_move_in) == [:photo_id, :passports]
  expect returning.needs_for(:enroll_in_school) == [:school_assignment]
  expect returning.needs_for(:get_child_medical_card) == [:resident_record, :insurance_certificate]
}

fn subset<T: Copy + Owned>(items: [T], mask: Int) -> List<T> {
  var chosen = List<T>()
  for at, item in items {
    if ((mask >> at) & 1) == 1 { chosen.push(item) }
  }

  chosen
}

fn expect_can_be_finished(errands: [Errand]) {
  for at, planned in errands {
    issued = errands[..at].flat_map(earlier => earlier.produces)
    expect errands[..at].all(earlier => earlier.kind != planned.kind)
    expect planned.needs.all(document => issued.has(document) == document.is_issued())
    expect planned.produces.all(document => document.is_issued() and not issued.has(document))

    // The back office goes on after the resident has gone home with their own documents.
    expect planned.kind.desk().is_window() or planned.needs.all(document => document.is_issued())
  }
}

// Every origin and set of circumstances, with every mix of the age groups that the rules tell
// apart.
fn for_each_kind_of_household(check: fn(Household)) {
  age_groups: List<Age> = [3, 10, 19, 40, 70, 80]
  for origin in Origin.all {
    for age_mask in 1..(1 << age_groups.size) {
      for mask in 0..(1 << Circumstance.all.size) {
        (ages, circumstances) = (subset(age_groups, age_mask), subset(Circumstance.all, mask))
        check(Household { origin, ages, circumstances })
      }
    }
  }
}

test "every kind of household gets errands that can be done in order" {
  for_each_kind_of_household(household => expect_can_be_finished(household.errands()))
}

fn names(documents: [Document]) -> List<Text> { documents.map(document => document.id()) }

fn expect_follows_rulebook(household: Household) {
  on_paper = household.errands().map(planned => PaperErrand {
    errand: planned.kind.id(),
    desk: planned.kind.desk().name,
    needs: names(planned.needs),
    produces: names(planned.produces),
  })

  expect on_paper == json.decode<PaperHousehold>(json.encode(household)).errands()
}

test "every kind of household gets the rulebook's errands, desks and documents" {
  for_each_kind_of_household(expect_follows_rulebook)
}

test "someone of any age gets the rulebook's errands" {
  circumstances = subset(Circumstance.all, each(0, -1))
  for age in 0..=150 {
    expect_follows_rulebook(Household { origin: :abroad, ages: [age], circumstances })
  }
}

// This doesn't go by the rulebook, so it would notice a mistake that was copied into both.
test "the town issues nothing to a household that isn't in its register" {
  for_each_kind_of_household(household => {
    var issued = List<Document>(), done = List<CatalogErrand>()
    for planned in household.errands() {
      can_be_done = planned.needs.all(document => not document.is_issued() or issued.has(document))
      if can_be_done and kind_of(planned) is not :enter_register {
        issued.extend(planned.produces)
        done.push(kind_of(planned))
      }
    }

    expect issued == [:catalog(:accepted_notice)]
    expect done.all(kind => kind is :file_move_in | :register_dog)
  })
}
