// Slips that earlier releases saved. pensions.tests and searches.tests each have some more.
import server/scenarios { kill, start }
import ../errand { catalog_errand, from_catalog }
import ../main { real_main, save_old_visit, usual_staff, with_server_on }
import ../slip { Slip }
import ./helpers/bodies { dog_owner, extra_at }
import ./helpers/clients {
  add_extra, call, call_and_stamp, correct, end_job, errands_with, expect_refused, slip_of, staff,
  waive,
}

// The last release before extras wrote these. Ticket 1 is a family with `employer_insurance`, whose
// first two errands are stamped, and whose `check_income` is under way. `old_slip` is how it showed
// that. Ticket 2 is from abroad.
const old_files: [(Str, [u8])] = embed "../../test/saved_before_extras/"
const old_slip: Str = embed "../../test/slip_before_extras.json"

// Saves a finished visit, as from a release whose register issued no resident record.
fn main_with_old_register() -> u8 {
  errands = [
    catalog_errand(:file_move_in, [], [:accepted_notice]),
    catalog_errand(:enter_register, [:accepted_notice], []),
  ]

  save_old_visit("Sato", Slip(errands, from_catalog([:photo_id, :dog_papers])), stamps: 2)
  real_main()
}

test "a visit that was saved before extras opens as it was, and can be changed" with scenarios {
  with_server_on(old_files, () => {
    expect slip_of(1).body == old_slip.trim()
    expect waive("baba", 1, "claim_child_allowance").status() == 200
    expect add_extra("baba", 1, extra_at("back_office")).status() == 201
    job = staff("aoki").get("/work")
    expect job.text_at("errand") == "check_income"
    stamped = end_job("aoki", job, "stamp")
    expect_refused("already_stamped", () => waive("aoki", 1, "check_income"))

    kill()
    start([])
    expect slip_of(1).body == stamped.body
    expect errands_with(stamped, "waived") == ["claim_child_allowance"]
    expect call("aoki", "back_office").text_at("errand") == "extra_1"
  })
}

test "where a household comes from is worked out for a visit saved before extras" with scenarios {
  with_server_on(old_files, () => {
    needs_number = extra_at("insurance", needs: ["pension_number"])
    expect add_extra("baba", 1, needs_number).status() == 201
    expect add_extra("aoki", 2, needs_number).text_at("error") == "no_pension_number"
  })
}

test "a correction can't leave an older slip waiting for what nobody will issue" with scenarios {
  scenarios.run(main_with_old_register, settings: usual_staff, () => {
    before = slip_of(1)
    wants_certificate = dog_owner.not_having("has_dog").having(["wants_certificate"])
    refused = correct("aoki", 1, wants_certificate)
    expect refused.status() == 409 and refused.text_at("error") == "outdated_slip"
    expect slip_of(1).body == before.body

    // Registering a dog needs nothing that the old stamps didn't issue.
    expect correct("aoki", 1, dog_owner).status() == 200
    expect call_and_stamp("aoki", "animals").text_at("next.action") == "finished"
  })
}
