// Where a resident is sent, what they're told to bring back, and the board (rules 4, 5 and 12).
import server/scenarios { anonymous, kill, start, wait }
import ../main { with_server }
import ./helpers/bodies { TestHousehold, dog_owner, extra_at, solo }
import ./helpers/clients {
  add_extra, arrive, call, call_and_stamp, column, end_job, front_desk, next_action, register,
  slip_of, staff,
}

test "a resident is steered from arrival to the end" with scenarios {
  with_server(() => {
    arrive(dog_owner.not_having("has_dog").having(["wants_certificate", "wants_seal"]))
    expect next_action(1) == "wait_at"
    job = call("aoki", "residents")
    expect slip_of(1).text_at("next.message") == "Please go to Window 1: Residents."
    expect end_job("aoki", job, "no-show").text_at("next.action") == "return_to_reception"

    _ = front_desk().post("/visits/1/return", `{"brought":["photo_id","passports"]}`)
    _ = call_and_stamp("aoki", "residents")
    expect next_action(1) == "wait_for_back_office"
    _ = call_and_stamp("baba", "back_office")
    expect next_action(1) == "wait_at"
    _ = call_and_stamp("aoki", "residents")
    expect next_action(1) == "fetch_documents"

    _ = front_desk().post("/visits/1/return", `{"brought":["photo_id","seal"]}`)
    _ = call_and_stamp("aoki", "residents")
    expect next_action(1) == "finished"
  })
}

test "a resident waits at their shortest queue, where a busy senior still counts" with scenarios {
  with_server(() => {
    for _ in 0..3 { arrive(dog_owner) }
    expect call("baba", "animals").int_at("ticket") == 1
    third = slip_of(3)
    expect third.json_at("queues")
      == `[{"desk":"residents","ahead":2},{"desk":"animals","ahead":1}]`
    expect third.text_at("next.desk") == "animals"
    expect third.text_at("next.message") == "Please wait near Window 7: Animals (1 ahead of you)."

    shown = anonymous().get("/board")
    expect shown.json_at("desks.0.serving") == "[]" and shown.int_at("desks.0.waiting") == 3
    expect shown.json_at("desks.6")
      == `{"desk":"animals","title":"Window 7: Animals","serving":[1],"waiting":2}`
  })
}

test "a resident leaves with a list, and finishes on another day" with scenarios {
  with_server(() => {
    arrive(TestHousehold { ..dog_owner, brought: ["photo_id", "dog_papers"] })
    _ = call_and_stamp("baba", "animals")
    left = front_desk().post("/visits/1/leave", "")
    expect column(left, "errands", "status") == ["blocked", "blocked", "done"]
    expect left.json_at("errands.1.blocked_by") == `["passports"]`
    expect column(left, "missing", "document") == ["passports"]
    expect column(left, "missing", "title")
      == ["Everyone's passport, showing the date of entry (パスポート)"]
    expect column(left, "bring_again", "document") == ["photo_id"]

    kill()
    wait(72h)
    start([])
    expect slip_of(1).body == left.body
    expect front_desk().post("/visits/1/return", `{"brought":["photo_id","passports"]}`).status()
      == 200
    _ = call_and_stamp("aoki", "residents")
    finished = call_and_stamp("aoki", "back_office")
    expect column(finished, "errands", "status") == ["done", "done", "done"]
    expect finished.int_at("missing.size") == 0 and finished.int_at("bring_again.size") == 0
  })
}

test "a resident is sent for a document that only the back office lacks" with scenarios {
  with_server(() => {
    arrive(solo)
    register()
    added = add_extra("baba", 1, extra_at("back_office", needs: ["seal", "photo_id", "seal"]))
    expect added.json_at("errands.2.needs") == `["seal","photo_id"]`
    expect added.text_at("next.action") == "fetch_documents"
    expect staff("aoki").put("/visits/1/documents/seal", "").text_at("next.action") == "finished"
    expect end_job("aoki", call("aoki", "back_office"), "no-show").text_at("error")
      == "not_a_window"
  })
}
