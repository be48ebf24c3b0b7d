// A document that goes missing while an errand is using it (rules 3 and 15).
import tasks
import server/scenarios
import ../main { with_server }
import ./helpers/bodies { dog_owner, extra_at, solo }
import ./helpers/clients {
  add_extra, arrive, call, column, end_job, errands_with, expect_refused, front_desk, register,
  slip_of, staff,
}

fn register_for_certificate() {
  arrive(solo.having(["wants_certificate"]))
  register()
}

test "a document that a clerk finds missing frees the resident for other windows" with scenarios {
  with_server(() => {
    arrive(dog_owner)
    expect call("aoki", "residents").int_at("ticket") == 1
    expect staff("baba").delete("/visits/1/documents/passports").text_at("error")
      == "document_in_use"
    expect front_desk().post("/visits/1/return", `{"brought":[]}`).text_at("error")
      == "document_in_use"
    expect staff("aoki").delete("/visits/1/documents/seal").status() == 200
    expect call("baba", "animals").status() == 204

    expect staff("aoki").delete("/visits/1/documents/passports").json_at("brought")
      == `["photo_id","dog_papers"]`
    expect call("aoki", "residents").status() == 204
    expect call("baba", "animals").int_at("ticket") == 1
  })
}

test "a return without a paper that the back office is using frees its clerk" with scenarios {
  with_server(() => {
    register_for_certificate()
    expect add_extra("baba", 1, extra_at("back_office", papers: ["Lease"])).status() == 201
    expect staff("aoki").put("/visits/1/documents/paper_1", "").status() == 200
    expect front_desk().post("/visits/1/leave", "").status() == 200
    task = call("baba", "back_office")
    expect task.text_at("errand") == "extra_1"

    back = front_desk().post("/visits/1/return", `{"brought":["photo_id"]}`)
    expect back.status() == 200 and errands_with(back, "blocked") == ["extra_1"]
    expect back.json_at("errands.3.blocked_by") == `["paper_1"]`
    expect back.text_at("next.action") == "wait_at" and back.text_at("next.desk") == "residents"
    expect staff("baba").get("/work").status() == 204
    expect_refused("not_started", () => end_job("baba", task, "stamp"))
    expect call("aoki", "residents").text_at("errand") == "get_certificate"
  })
}

test "a window can mark a document missing while the back office is using it" with scenarios {
  with_server(() => {
    register_for_certificate()
    expect add_extra("baba", 1, extra_at("back_office", needs: ["photo_id"])).status() == 201
    expect call("baba", "back_office").text_at("errand") == "extra_1"
    expect call("aoki", "residents").text_at("errand") == "get_certificate"
    for clerk in ["rei", "baba"] {
      expect_refused("document_in_use", () => staff(clerk).delete("/visits/1/documents/photo_id"))
    }

    expect_refused("document_in_use", () => front_desk().post("/visits/1/return", `{"brought":[]}`))
    expect errands_with(slip_of(1), "in_progress") == ["get_certificate", "extra_1"]

    marked = staff("aoki").delete("/visits/1/documents/photo_id")
    expect marked.status() == 200
    expect errands_with(marked, "blocked") == ["get_certificate", "extra_1"]
    for clerk in ["aoki", "baba"] { expect staff(clerk).get("/work").status() == 204 }
    expect marked.text_at("next.action") == "fetch_documents"
    expect call("aoki", "residents").status() == 204
  })
}

test "a lost document frees each back-office clerk who needs it, and no other" with scenarios {
  with_server(() => {
    arrive(solo.bringing(["seal"]))
    register()
    for (clerk, need) in [("aoki", "seal"), ("baba", "photo_id"), ("chiba", "seal")] {
      expect add_extra("baba", 1, extra_at("back_office", needs: ["{need}"])).status() == 201
      expect call(clerk, "back_office").status() == 200
    }

    marked = staff("baba").delete("/visits/1/documents/seal")
    expect column(marked, "errands", "status")[2..] == ["blocked", "in_progress", "blocked"]
  })
}

test "when the back office's stamp races a lost document, the document is recorded" with scenarios {
  with_server(() => {
    register_for_certificate()
    expect add_extra("baba", 1, extra_at("back_office", needs: ["photo_id"])).status() == 201
    task = call("baba", "back_office")
    replies = simulate(only: [], () => tasks.map_index(2, i => match i {
      0 => end_job("baba", task, "stamp")
      else => staff("aoki").delete("/visits/1/documents/photo_id")
    }))

    expect replies[1].status() == 200 and not slip_of(1).json_at("brought").contains("photo_id")
    outcome = (replies[0].status(), slip_of(1).text_at("errands.3.status"))
    expect outcome is (200, "done") | (409, "blocked")
  })
}
