// Planning, opening and deleting a visit, and the order of tickets (rule 2).
import server/scenarios { kill, start }
import ../main { with_server }
import ./helpers/bodies { dog_owner }
import ./helpers/clients { arrive, call, column, end_job, front_desk, resident, staff }

test "reception sees which documents to ask for" with scenarios {
  with_server(() => {
    plan = front_desk().post("/plan", dog_owner.body())
    expect column(plan, "errands", "errand") == ["file_move_in", "enter_register", "register_dog"]
    expect column(plan, "bring", "document") == ["photo_id", "passports", "dog_papers"]
    expect front_desk().post("/plan", `{"origin":"abroad","ages":[]}`).status() == 400
    expect front_desk().post("/plan", `{"origin":"abroad","ages":[-1]}`).status() == 400
  })
}

test "a document that the town issues can't be handed in" with scenarios {
  with_server(() => {
    forged = dog_owner.bringing(["resident_record"]).visit_body()
    expect front_desk().post("/visits", forged).status() == 400
    arrive(dog_owner)
    expect front_desk().put("/visits/1/documents/resident_record", "").status() == 404
    expect front_desk().post("/visits/1/return", `{"brought":["resident_record"]}`).status() == 400
  })
}

test "tickets are given out in order, even across a crash" with scenarios {
  with_server(() => {
    expect front_desk().post("/visits", dog_owner.visit_body()).int_at("ticket") == 1
    kill()
    start([])
    expect front_desk().post("/visits", dog_owner.visit_body()).int_at("ticket") == 2
  })
}

test "a deleted visit's token stops working, and its ticket isn't given out again" with scenarios {
  with_server(() => {
    arrive(dog_owner)
    sato = resident("sato", 1)
    job = call("aoki", "residents")
    expect front_desk().delete("/visits/1").text_at("error") == "errand_under_way"
    _ = end_job("aoki", job, "release")
    expect staff("aoki").delete("/visits/1").status() == 403
    expect front_desk().delete("/visits/1").status() == 204
    expect sato.get("/slip").status() == 401
    expect call("aoki", "residents").status() == 204
    expect front_desk().post("/visits", dog_owner.visit_body()).int_at("ticket") == 2
  })
}
