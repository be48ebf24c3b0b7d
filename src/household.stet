// Works out a household's errands from its circumstances.
import json { Json }
import ./catalog { CatalogDocument }
import ./errand { Document, Errand, catalog_errand }
import ./soundness

pub type Origin = another_town | abroad

pub type Circumstance =
  | has_my_number_cards
  | no_employer_insurance
  | pregnant
  | has_dog
  | wants_seal
  | wants_certificate

pub type Age = Int where 0 <= it <= 150
pub type Ages = List<Age> where not it.is_empty(), "needs the age of everyone who is moving in"

pub data Household is Json { origin: Origin, ages: Ages, circumstances: List<Circumstance> = [] }

// Whether someone who has never lived in Japan can be asked for the document. A new one that a
// household has to bring is ruled out until it's listed here.
pub spec fn is_open_to_first_arrivals(document: Document) -> Bool {
  document.is_issued()
    or document is :catalog(:photo_id | :passports | :seal | :bank_details)
    // These are only asked for if the household's circumstances say that it has them.
    or document
      is :catalog(:my_number_cards | :employer_insurance | :proof_of_pregnancy | :dog_papers)
}

// A household's errands show where it comes from, since only those from abroad need passports.
pub fn is_from_abroad(errands: [Errand]) -> Bool {
  errands.any(planned => planned.needs.has(:catalog(:passports)))
}

pub fn Household.errands(self) -> List<Errand> {
  claim is_from_abroad(result) == (@origin is :abroad)
  claim soundness.is_sound_plan(result)
  claim if @origin is :abroad {
    every planned in result {
      every document in planned.needs { is_open_to_first_arrivals(document) }
    }
  }

  @registration_errands() + @insurance_errands() + @family_errands()
}

fn Household.registration_errands(self) -> List<Errand> {
  proof_of_move: CatalogDocument = match @origin {
    :another_town => :moving_out_certificate
    :abroad => :passports
  }

  var errands: List<Errand> = [
    catalog_errand(:file_move_in, [:photo_id, proof_of_move], [:accepted_notice]),
    catalog_errand(:enter_register, [:accepted_notice], [:resident_record]),
  ]

  if @circumstances.has(:wants_certificate) {
    errands.push(
      catalog_errand(:get_certificate, [:resident_record, :photo_id], [:residence_certificate])
    )
  }

  if @circumstances.has(:wants_seal) {
    errands.push(catalog_errand(:register_seal, [:resident_record, :photo_id, :seal], [:seal_card]))
  }

  if @circumstances.has(:has_my_number_cards) {
    errands.push(catalog_errand(:update_my_number, [:resident_record, :my_number_cards]))
  }

  if @circumstances.has(:has_dog) {
    errands.push(catalog_errand(:register_dog, [:photo_id, :dog_papers]))
  }

  errands
}

fn Household.insurance_errands(self) -> List<Errand> {
  var errands = List<Errand>()
  is_uninsured = @circumstances.has(:no_employer_insurance)
  if is_uninsured and @ages.any(age => age < 75) {
    errands.push(
      catalog_errand(:join_insurance, [:resident_record, :photo_id], [:insurance_application])
    )
    errands.push(
      catalog_errand(:prepare_insurance, [:insurance_application], [:insurance_certificate])
    )
    errands.push(catalog_errand(:collect_insurance, [:insurance_certificate, :photo_id]))
  }

  if is_uninsured and @ages.any(age => 20 <= age < 60) {
    proof_for_pension: CatalogDocument = match @origin {
      :another_town => :pension_number
      :abroad => :passports
    }

    errands.push(catalog_errand(:join_pension, [:resident_record, proof_for_pension]))
  }

  if @ages.any(age => age >= 75) {
    errands.push(catalog_errand(:join_elder_insurance, [:resident_record]))
  }

  if @ages.any(age => age >= 65) {
    errands.push(catalog_errand(:join_care_insurance, [:resident_record], [:care_insurance_card]))
  }

  errands
}

fn Household.family_errands(self) -> List<Errand> {
  var errands = List<Errand>()
  if @ages.any(age => age <= 18) {
    insurance: CatalogDocument = if @circumstances.has(:no_employer_insurance) {
      :insurance_certificate
    } else {
      :employer_insurance
    }

    errands.push(catalog_errand(:check_income, [:resident_record], [:income_statement]))
    errands.push(catalog_errand(:claim_child_allowance, [:income_statement, :bank_details]))
    errands.push(
      catalog_errand(:get_child_medical_card, [:resident_record, insurance], [:child_medical_card])
    )
  }

  if @circumstances.has(:pregnant) {
    errands.push(
      catalog_errand(
        :get_checkup_vouchers,
        [:resident_record, :proof_of_pregnancy],
        [:checkup_vouchers],
      )
    )
  }

  if @ages.any(age => 6 <= age <= 15) {
    var needs: List<CatalogDocument> = [:school_assignment]
    if @origin is :another_town { needs.push(:school_certificate) }
    errands.push(catalog_errand(:assign_school, [:resident_record], [:school_assignment]))
    errands.push(catalog_errand(:enroll_in_school, needs, [:admission_notice]))
  }

  errands
}
