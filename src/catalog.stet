// The town's desks, documents and errands. household.stet says who needs which.
import json { Json }

// A name, a title or a reason, as staff type it.
pub type ShortText = Text where not it.is_blank() and it.char_count() <= 200

pub table Desk | title: Str {
  residents    | "Window 1: Residents"
  my_number    | "Window 2: My Number"
  insurance    | "Window 3: Insurance and pensions"
  children     | "Window 4: Children"
  schools      | "Window 5: Schools"
  welfare      | "Window 6: Welfare"
  animals      | "Window 7: Animals"
  back_office  | "Back office"
}

pub Desk is Json

// A window needs the resident in front of it. The back office works without them.
pub fn Desk.is_window(self) -> Bool { self is not :back_office }

// The town issues a document by finishing an errand, and keeps it on file for the rest of the
// visit. The household has to bring the others.
pub table CatalogDocument | is_issued: Bool | title: Str {
  photo_id                | false           | "Photo ID (本人確認書類)"
  moving_out_certificate  | false           | "Moving-out certificate from your last town (転出証明書)"
  passports               | false           | "Everyone's passport, showing the date of entry (パスポート)"
  my_number_cards         | false           | "Everyone's My Number card (マイナンバーカード)"
  seal                    | false           | "The seal to be registered (登録する印鑑)"
  pension_number          | false           | "Basic pension number notice (基礎年金番号通知書)"
  employer_insurance      | false           | "Proof of your employer's health insurance (健康保険の資格情報)"
  bank_details            | false           | "Bankbook or cash card (通帳・キャッシュカード)"
  proof_of_pregnancy      | false           | "Maternity handbook or doctor's note (母子健康手帳・妊娠の証明)"
  school_certificate      | false           | "Certificate of enrollment from the last school (在学証明書)"
  dog_papers              | false           | "Dog license tag or import certificate (犬の鑑札・輸入検疫証明書)"
  accepted_notice         | true            | "Accepted move-in notice (転入届)"
  resident_record         | true            | "Resident record (住民票)"
  residence_certificate   | true            | "Certificate of residence (住民票の写し)"
  seal_card               | true            | "Seal registration card (印鑑登録証)"
  insurance_application   | true            | "Accepted health insurance application (国民健康保険加入届)"
  insurance_certificate   | true            | "National health insurance certificate (資格確認書)"
  income_statement        | true            | "Income statement (所得情報)"
  child_medical_card      | true            | "Child medical care card (子ども医療証)"
  checkup_vouchers        | true            | "Prenatal checkup vouchers (妊婦健診受診票)"
  school_assignment       | true            | "School assignment (就学校の指定)"
  admission_notice        | true            | "School admission notice (転入学通知書)"
  care_insurance_card     | true            | "Long-term care insurance card (介護保険被保険者証)"
}

pub CatalogDocument is Json

pub type OwnCatalogDocument = CatalogDocument
  where not it.is_issued, "is issued by the town, and can't be brought"

pub table CatalogErrand  | desk: Desk   | title: Str {
  file_move_in           | :residents   | "File the move-in notice"
  enter_register         | :back_office | "Enter the household in the resident register"
  get_certificate        | :residents   | "Get a certificate of residence"
  register_seal          | :residents   | "Register a seal"
  update_my_number       | :my_number   | "Update the address on My Number cards"
  join_insurance         | :insurance   | "Join national health insurance"
  prepare_insurance      | :back_office | "Prepare the health insurance certificate"
  collect_insurance      | :insurance   | "Collect the health insurance certificate"
  join_pension           | :insurance   | "Register for the national pension"
  join_elder_insurance   | :insurance   | "Join health insurance for people of 75 and over"
  join_care_insurance    | :welfare     | "Join long-term care insurance"
  check_income           | :back_office | "Look up the household's income"
  claim_child_allowance  | :children    | "Apply for child allowance"
  get_child_medical_card | :children    | "Get a child medical care card"
  get_checkup_vouchers   | :children    | "Get prenatal checkup vouchers"
  assign_school          | :back_office | "Assign a school"
  enroll_in_school       | :schools     | "Enroll in school"
  register_dog           | :animals     | "Register a dog"
}

pub CatalogErrand is Json
