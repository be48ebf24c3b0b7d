// The households that scenes use, and the bodies of their requests. A body leaves out each optional
// field that's empty, so that the server's defaults are tested too.
import json

// A household as reception meets it. These are all texts, so that a test can send a wrong one.
pub data TestHousehold {
  name: Text = "Sato",
  origin: Text = "another_town",
  ages: List<Int>,
  circumstances: List<Text> = [],
  brought: List<Text> = ["photo_id", "moving_out_certificate"],
}

pub const solo = TestHousehold { ages: [40] }
pub const family = TestHousehold { ages: [35, 3] }
pub const uninsured_family = family.having(["no_employer_insurance"])
pub const school_family = TestHousehold { ages: [35, 8] }

// The uninsured family's `join_insurance`, and its errands that wait for that.
pub const insurance_errands: List<Text> = [
  "join_insurance", "prepare_insurance", "collect_insurance", "get_child_medical_card",
]

// This household can start at either of two windows: residents and animals.
pub const dog_owner = TestHousehold {
  origin: "abroad",
  ages: [30],
  circumstances: ["has_dog"],
  brought: ["photo_id", "passports", "dog_papers"],
}

pub const newcomer = TestHousehold {
  name: "An",
  origin: "abroad",
  ages: [24],
  circumstances: ["no_employer_insurance"],
  brought: ["photo_id", "passports"],
}

pub const has_every_errand = TestHousehold {
  origin: "abroad",
  ages: [80, 40, 8],
  circumstances: [
    "has_my_number_cards", "no_employer_insurance", "pregnant", "has_dog", "wants_seal",
    "wants_certificate",
  ],
}

pub fn TestHousehold.having(self, more: [Text]) -> TestHousehold {
  TestHousehold { ..self, circumstances: @circumstances + more }
}

pub fn TestHousehold.not_having(self, circumstance: Str) -> TestHousehold {
  TestHousehold { ..self, circumstances: @circumstances.filter(other => other != circumstance) }
}

pub fn TestHousehold.bringing(self, more: [Text]) -> TestHousehold {
  TestHousehold { ..self, brought: @brought + more }
}

pub fn TestHousehold.named(self, name: Str) -> TestHousehold { TestHousehold { ..self, name } }

fn TestHousehold.fields(self) -> json.Writer {
  required = json.object().put("origin", @origin).put("ages", @ages)
  put_unless_empty(required, "circumstances", @circumstances)
}

// The body of a plan or a correction.
pub fn TestHousehold.body(self, drop: [Text] = []) -> Text {
  put_unless_empty(@fields(), "drop", drop).finish()
}

pub fn TestHousehold.visit_body(self) -> Text {
  json.object().put("name", @name).object("household", @fields()).put("brought", @brought).finish()
}

pub fn extra_at(
  desk: Str,
  needs: [Text] = [],
  papers: [Text] = [],
  title: Str = "Ask about parking",
) -> Text {
  required = json.object().put("title", title).put("desk", desk)
  put_unless_empty(put_unless_empty(required, "needs", needs), "papers", papers).finish()
}

pub fn waiver_body(reason: Str, with_dependents: Bool = false) -> Text {
  required = json.object().put("reason", reason)
  if with_dependents { required.put("with_dependents", true).finish() } else { required.finish() }
}

fn put_unless_empty(take fields: json.Writer, name: Str, items: [Text]) -> json.Writer {
  if items.is_empty() { fields } else { fields.put(name, items) }
}
