// The documents that an extra needs and the catalog lacks (rule 5).
import json
import server/scenarios { Reply, kill, start }
import ../main { with_server }
import ./helpers/bodies { dog_owner, extra_at, solo }
import ./helpers/clients {
  add_extra, arrive, call, column, correct, do_all_work, end_job, errands_with, expect_refused,
  front_desk, register, slip_of, staff, waive,
}

// What comes of marking a document of the second slip, in each way.
fn refusals_of(document: Str) -> List<Reply> {
  brought: List<Text> = ["seal", document]
  [
    staff("aoki").put("/visits/2/documents/{document}", ""),
    staff("aoki").delete("/visits/2/documents/{document}"),
    front_desk().post("/visits/2/return", json.object().put("brought", brought).finish()),
  ]
}

test "a resident goes home for a paper, and finishes after a restart" with scenarios {
  with_server(() => {
    arrive(solo)
    title = "Update a disability certificate"
    extra = extra_at("welfare", needs: ["resident_record"], papers: ["障害者手帳"], title: title)
    added = add_extra("baba", 1, extra)
    expect added.status() == 201 and errands_with(added, "blocked") == ["extra_1"]
    expect added.json_at("errands.2.needs") == `["resident_record","paper_1"]`
    expect added.json_at("errands.2.blocked_by") == `["paper_1"]`

    do_all_work()
    seen = slip_of(1)
    expect seen.text_at("next.action") == "fetch_documents"
    expect seen.json_at("missing") == `[{"document":"paper_1","title":"障害者手帳"}]`
    expect seen.int_at("bring_again.size") == 0

    expect front_desk().post("/visits/1/leave", "").status() == 200
    kill()
    start([])
    expect front_desk().post("/visits/1/return", `{"brought":["paper_1"]}`).status() == 200
    job = call("aoki", "welfare")
    expect job.text_at("errand") == "extra_1"
    expect job.text_at("title") == title
    expect_refused("document_in_use", () => staff("baba").delete("/visits/1/documents/paper_1"))
    expect end_job("aoki", job, "stamp").text_at("next.action") == "finished"
  })
}

test "the same title is the same paper, on that slip alone" with scenarios {
  with_server(() => {
    for _ in 0..2 { arrive(solo) }
    repeated = add_extra("baba", 1, extra_at("welfare", papers: ["Lease", "Lease"]))
    expect repeated.json_at("errands.2.needs") == `["paper_1"]`
    added = add_extra("baba", 1, extra_at("welfare", papers: ["Car papers", "Lease"]))
    expect added.json_at("errands.3.needs") == `["paper_2","paper_1"]`
    expect column(added, "missing", "document") == ["paper_1", "paper_2"]

    expect staff("aoki").put("/visits/1/documents/paper_1", "").status() == 200
    respelled = add_extra("baba", 1, extra_at("welfare", papers: ["lease", "Lease", "Lease "]))
    expect respelled.json_at("errands.4.blocked_by") == `["paper_3","paper_4"]`
    expect waive("aoki", 2, "extra_1").status() == 404
    expect add_extra("aoki", 2, extra_at("welfare", papers: ["Car papers"])).json_at("missing")
      == `[{"document":"paper_1","title":"Car papers"}]`
  })
}

test "a paper isn't taken for the catalog's document of that name" with scenarios {
  with_server(() => {
    arrive(solo)
    register()
    added = add_extra("baba", 1, extra_at("welfare", papers: ["photo_id"]))
    expect added.status() == 201 and added.json_at("errands.2.blocked_by") == `["paper_1"]`
    expect added.text_at("next.action") == "fetch_documents"
  })
}

test "a paper that the slip lacks is refused as an unknown document is" with scenarios {
  with_server(() => {
    for _ in 0..2 { arrive(solo) }
    expect add_extra("baba", 1, extra_at("welfare", papers: ["Lease"])).status() == 201
    unknown = refusals_of("library_card")
    expect unknown.map(reply => reply.status()) == [404, 404, 400]
    for paper in ["paper_1", "paper_0", "paper_"] {
      expect refusals_of(paper).map(reply => reply.body) == unknown.map(reply => reply.body)
    }

    expect staff("aoki").put("/visits/1/documents/paper_01", "").status() == 404
    with_paper = dog_owner.bringing(["paper_1"])
    expect front_desk().post("/visits", with_paper.visit_body()).status() == 400
  })
}

test "papers are listed after the other documents, and by number" with scenarios {
  with_server(() => {
    arrive(solo)
    for first in [1, 6, 11] {
      papers = List.filled_by(5, at => "Form {99 - first - at}")
      expect add_extra("baba", 1, extra_at("welfare", papers: papers)).status() == 201
    }

    // The correction moves the last extra to the top, since it's under way.
    back = `{"brought":["paper_15","paper_14","paper_13","paper_12","paper_11","paper_2","seal"]}`
    expect front_desk().post("/visits/1/return", back).status() == 200
    expect call("aoki", "welfare").text_at("errand") == "extra_3"
    seen = correct("aoki", 1, solo.having(["wants_seal"]))
    in_hand: List<Text> = ["seal", "paper_2"] + List.filled_by(5, at => "paper_{11 + at}")
    expect seen.json_at("brought") == json.encode(in_hand)
    expect column(seen, "bring_again", "document") == in_hand
    expect column(seen, "missing", "document")[..4]
      == ["photo_id", "moving_out_certificate", "paper_1", "paper_3"]
    expect column(seen, "missing", "document").last() == "paper_10"
  })
}

test "an extra has up to five papers, each with a title" with scenarios {
  with_server(() => {
    arrive(solo)
    refused: List<List<Text>> = [
      ["A", "B", "C", "D", "E", "F"],
      List.filled(6, "Lease"),
      [" "],
      ["紙".repeat(201)],
    ]
    for papers in refused {
      expect add_extra("baba", 1, extra_at("welfare", papers: papers)).status() == 400
    }

    largest = extra_at("welfare", papers: ["A", "B", "C", "D", "紙".repeat(200)])
    expect add_extra("baba", 1, largest).status() == 201
    expect add_extra("baba", 1, extra_at("welfare", needs: ["paper_1"])).status() == 400
  })
}
