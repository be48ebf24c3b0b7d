// A back-office call that passes over some tickets, which is the only exception to rule 2.
import tasks
import server/scenarios { anonymous }
import ../catalog { Desk }
import ../main { with_server }
import ./helpers/bodies { extra_at, solo }
import ./helpers/clients {
  add_extra, arrive, call, call_and_stamp, call_skipping, end_job, errands_with, slip_of,
  stamp_and_next,
}

// Tickets 1 to `count` then each have `enter_register` ready.
fn file_notices(count: Int) {
  for _ in 0..count {
    arrive(solo)
    _ = call_and_stamp("aoki", "residents")
  }
}

test "the back office can pass over a register entry that it can't finish" with scenarios {
  with_server(() => {
    file_notices(3)
    stuck = call("aoki", "back_office")
    expect stuck.int_at("ticket") == 1 and end_job("aoki", stuck, "release").status() == 200

    job = call_skipping("aoki", "back_office", "1")
    expect job.int_at("ticket") == 2 and job.text_at("errand") == "enter_register"
    expect end_job("aoki", job, "stamp").status() == 200
    expect call_skipping("aoki", "back_office", "1,3,99").status() == 204
    expect anonymous().get("/board").int_at("desks.7.waiting") == 2

    expect call_skipping("aoki", "back_office", "x").status() == 400
    expect call_skipping("aoki", "residents", "1").status() == 400
    expect call("aoki", "back_office").int_at("ticket") == 1
  })
}

test "a skip is up to twenty whole numbers, and a refused one starts nothing" with scenarios {
  with_server(() => {
    file_notices(21)
    arrive(solo)
    twenty = List.filled_by(20, at => "{20 - at}").join(",")
    for skip in ["{twenty},21", "{twenty},1", "-1", "%2B1", "1.0", "1,", ",", "1,%202"] {
      expect call_skipping("aoki", "back_office", skip).status() == 400
    }

    expect call_skipping("aoki", "back_office", "1&skip=2").status() == 400
    for desk in Desk.all.filter(desk => desk.is_window()) {
      expect call_skipping("aoki", desk.name, "99").status() == 400
    }

    expect call_skipping("aoki", "back_office", twenty).int_at("ticket") == 21
    expect call_skipping("aoki", "back_office", "1").text_at("error") == "already_working"
    expect call_skipping("baba", "back_office", "0,01,{"9".repeat(30)}").int_at("ticket") == 2
    expect call_skipping("chiba", "back_office", "").int_at("ticket") == 1
  })
}

test "a skip affects no other call, even one at the same moment" with scenarios {
  with_server(() => {
    file_notices(3)
    replies = simulate(only: [], () => tasks.map_index(2, i => match i {
      0 => call_skipping("aoki", "back_office", "1")
      else => call("baba", "back_office")
    }))

    expect replies.map(reply => reply.int_at("ticket")) == [2, 1]
  })
}

test "stamp-and-next gives way to an earlier ticket, even one that the call skipped"
    with scenarios {
  with_server(() => {
    file_notices(2)
    expect add_extra("baba", 2, extra_at("back_office")).status() == 201
    expect call_skipping("aoki", "back_office", "1").int_at("ticket") == 2
    expect stamp_and_next("aoki").status() == 204
    expect errands_with(slip_of(2), "ready") == ["extra_1"]
    expect call("aoki", "back_office").int_at("ticket") == 1
  })
}
