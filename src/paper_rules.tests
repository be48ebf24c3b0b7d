// The town's rulebook, written out apart from catalog.stet and household.stet so that a slip in
// either is noticed. When the town changes a rule, change it here too.
import json { Json }

// In the order that they go on a slip. Every household that has an errand has these needs for it.
table Rule               | desk: Str     | needs: Str                           | produces: Str {
  file_move_in           | "residents"   | "photo_id"                           | "accepted_notice"
  enter_register         | "back_office" | "accepted_notice"                    | "resident_record"
  get_certificate        | "residents"   | "resident_record photo_id"           | "residence_certificate"
  register_seal          | "residents"   | "resident_record photo_id seal"      | "seal_card"
  update_my_number       | "my_number"   | "resident_record my_number_cards"    | ""
  register_dog           | "animals"     | "photo_id dog_papers"                | ""
  join_insurance         | "insurance"   | "resident_record photo_id"           | "insurance_application"
  prepare_insurance      | "back_office" | "insurance_application"              | "insurance_certificate"
  collect_insurance      | "insurance"   | "insurance_certificate photo_id"     | ""
  join_pension           | "insurance"   | "resident_record"                    | ""
  join_elder_insurance   | "insurance"   | "resident_record"                    | ""
  join_care_insurance    | "welfare"     | "resident_record"                    | "care_insurance_card"
  check_income           | "back_office" | "resident_record"                    | "income_statement"
  claim_child_allowance  | "children"    | "income_statement bank_details"      | ""
  get_child_medical_card | "children"    | "resident_record"                    | "child_medical_card"
  get_checkup_vouchers   | "children"    | "resident_record proof_of_pregnancy" | "checkup_vouchers"
  assign_school          | "back_office" | "resident_record"                    | "school_assignment"
  enroll_in_school       | "schools"     | "school_assignment"                  | "admission_notice"
}

pub const own_documents: List<Text> = [
  "photo_id", "moving_out_certificate", "passports", "my_number_cards", "seal", "pension_number",
  "employer_insurance", "bank_details", "proof_of_pregnancy", "school_certificate", "dog_papers",
]

pub data PaperHousehold is Json { origin: Text, ages: List<Int>, circumstances: List<Text> }

pub data PaperErrand { errand: Text, desk: Text, needs: List<Text>, produces: List<Text> }

pub fn PaperErrand.is_at_window(self) -> Bool { @desk != "back_office" }

fn PaperHousehold.has_age(self, youngest: Int, oldest: Int) -> Bool {
  @ages.any(age => youngest <= age <= oldest)
}

fn PaperHousehold.falls_under(self, rule: Rule) -> Bool {
  is_uninsured = @circumstances.has("no_employer_insurance")
  match rule {
    :file_move_in | :enter_register => true
    :get_certificate => @circumstances.has("wants_certificate")
    :register_seal => @circumstances.has("wants_seal")
    :update_my_number => @circumstances.has("has_my_number_cards")
    :register_dog => @circumstances.has("has_dog")
    :join_insurance | :prepare_insurance | :collect_insurance => is_uninsured and @has_age(0, 74)
    :join_pension => is_uninsured and @has_age(20, 59)
    :join_elder_insurance => @has_age(75, 150)
    :join_care_insurance => @has_age(65, 150)
    :check_income | :claim_child_allowance | :get_child_medical_card => @has_age(0, 18)
    :get_checkup_vouchers => @circumstances.has("pregnant")
    :assign_school | :enroll_in_school => @has_age(6, 15)
  }
}

fn PaperHousehold.also_needs(self, rule: Rule) -> Str {
  match rule {
    :file_move_in if @origin == "abroad" => "passports"
    :file_move_in => "moving_out_certificate"
    :join_pension if @origin == "abroad" => "passports"
    :join_pension => "pension_number"
    :get_child_medical_card if @circumstances.has("no_employer_insurance") =>
      "insurance_certificate"
    :get_child_medical_card => "employer_insurance"
    :enroll_in_school if @origin == "another_town" => "school_certificate"
    else => ""
  }
}

fn word_list(words: Str) -> List<Text> { words.words().map(word => "{word}") }

pub fn PaperHousehold.errands(self) -> List<PaperErrand> {
  Rule.all.filter(rule => @falls_under(rule)).map(rule => PaperErrand {
    errand: rule.name,
    desk: rule.desk,
    needs: word_list(rule.needs) + word_list(@also_needs(rule)),
    produces: word_list(rule.produces),
  })
}
