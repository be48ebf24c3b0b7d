import ./catalog { CatalogErrand, OwnCatalogDocument }
import ./household { Household }

// The tests of other modules use these two as well.
pub fn mark_by(clerk: Str) -> Mark { Mark { clerk, at: Moment.epoch() } }

pub fn start_and_stamp(edit slip: Slip, at: Size, clerk: Str) {
  slip.start(at, mark_by(clerk))
  slip.stamp(at, mark_by(clerk))
}

fn family_with(brought: [OwnCatalogDocument]) -> Slip {
  Slip(
    Household { origin: :abroad, ages: [35, 2], circumstances: [:has_dog] }.errands(),
    from_catalog(brought),
  )
}

fn Line.listed(self) -> CatalogErrand {
  :catalog(kind) = @errand.kind else panic("it's an extra")
  kind
}

fn Slip.startable(self) -> List<CatalogErrand> {
  @lines.filter(line => @can_start(line)).map(line => line.listed())
}

fn Slip.index_of(self, kind: CatalogErrand) -> Size {
  @lines.find_where(line => line.listed() == kind) else panic("the slip has no such errand")
}

fn Slip.complete(edit self, kinds: [CatalogErrand]) {
  for kind in kinds {
    at = @index_of(kind)
    start_and_stamp(edit self, at, "aoki")
  }
}

test "a document exists once its errand is stamped, and not before" {
  var slip = family_with([:photo_id, :passports])
  expect slip.startable() == [:file_move_in]
  slip.start(0, mark_by("aoki"))
  expect slip.startable() == []
  slip.stamp(0, mark_by("aoki"))
  expect slip.startable() == [:enter_register]
}

test "while the resident is at a window, only the back office can start" {
  var slip = family_with([:photo_id, :passports, :dog_papers, :employer_insurance])
  slip.complete([:file_move_in, :enter_register])
  slip.start(slip.index_of(:register_dog), mark_by("aoki"))
  expect slip.startable() == [:check_income]
  slip.release(slip.index_of(:register_dog))
  expect slip.startable() == [:register_dog, :check_income, :get_child_medical_card]
}

test "the dog can be registered without passports" {
  expect family_with([:photo_id, :dog_papers]).startable() == [:register_dog]
}

test "a correction adds new errands, changes waiting ones' needs and drops the rest" {
  var slip = family_with([:photo_id, :passports, :dog_papers])
  slip.complete([:file_move_in, :enter_register, :check_income])
  corrected = Household {
    origin: :another_town,
    ages: [78, 2],
    circumstances: [:wants_seal, :no_employer_insurance],
  }

  expect slip.correct(corrected.errands(), drop: ["register_dog"]) is :done
  expect slip.lines.map(line => line.listed()) == [
    :file_move_in,
    :enter_register,
    :check_income,
    :register_seal,
    :join_insurance,
    :prepare_insurance,
    :collect_insurance,
    :join_elder_insurance,
    :join_care_insurance,
    :claim_child_allowance,
    :get_child_medical_card,
  ]
  expect slip.lines[0].is_stamped()
    and slip.lines[0].errand.needs == [:catalog(:photo_id), :catalog(:passports)]
  expect slip.lines[slip.index_of(:get_child_medical_card)].errand.needs
    == [:catalog(:resident_record), :catalog(:insurance_certificate)]
}

test "listing an errand that's under way doesn't let a correction change it" {
  var slip = family_with([:photo_id, :passports])
  slip.start(0, mark_by("aoki"))
  before = copy slip
  drop = slip.lines.map(line => ErrandId(line.errand.kind.id()))
  from_town = Household { origin: :another_town, ages: [35] }
  expect slip.correct(from_town.errands(), drop) is :errand_under_way
  expect slip == before
  expect slip.correct(Household { ..from_town, origin: :abroad }.errands(), drop) is :done
  expect slip.lines == before.lines[..2]
}
