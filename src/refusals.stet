// What a route replies when a slip refuses a change. README.md lists every refusal.
import error
import ./errand { ErrandKind }
import ./slip { Outcome }

pub fn fail_if_refused(outcome: Outcome) {
  claim succeeds == (outcome is :done)

  match outcome {
    :done => {}
    :at_window => fail error.conflict("A window has called this resident.", code: "at_window")
    :document_in_use => fail error.conflict(
      "An errand that's under way needs that document.",
      code: "document_in_use",
    )
    :errand_under_way => fail errand_under_way()
    :outdated_slip => fail error.conflict(
      "That needs a document that this slip's stamps didn't issue.",
      code: "outdated_slip",
    )
    :never_issued => fail error.conflict(
      "That would leave an errand waiting for a document that no errand on this slip will issue.",
      code: "never_issued",
    )
    :no_pension_number => fail error.conflict(
      "An extra can't ask a household from abroad for a pension number.",
      code: "no_pension_number",
    )
    :too_many_errands => fail error.conflict(
      "This slip has all the extras that it can take.",
      code: "too_many_errands",
    )
    :required_errand =>
      fail error.conflict("Every household has to do that errand.", code: "required_errand")
    :already_stamped => fail error.conflict("That errand is stamped.", code: "already_stamped")
    :needed_by_others(others) => fail error.conflict(
      with_ids("What that errand would issue is needed by", others),
      code: "needed_by_others",
    )
    :drops_errands(unlisted) => fail error.conflict(
      with_ids("That would remove waiting errands that aren't listed in drop:", unlisted),
      code: "drops_errands",
    )
  }
}

pub fn errand_under_way() -> error.Error {
  error.conflict("An errand has to be stamped or released first.", code: "errand_under_way")
}

// This spells each id as `ErrandKind.id` does. It can't call that, since a Sentence takes cases and
// numbers but no Text, which keeps what people type out of the log.
fn with_ids(opening: error.Sentence, errands: [ErrandKind]) -> error.Sentence {
  var message = opening
  for at, kind in errands {
    if at > 0 { message = "{message}," }
    message = match kind {
      :catalog(listed) => "{message} {listed}"
      :extra(extra) => "{message} extra_{extra.number}"
    }
  }

  "{message}."
}
