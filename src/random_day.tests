// Plays a random day on the server and on paper slips, and compares the two after every step.
import json
import random
import server/scenarios { Reply, TestClient, anonymous, kill, start }
import ./catalog { Desk }
import ./clients { call, front_desk, resident, staff }
import ./household { Circumstance, Origin }
import ./paper_hall { PaperHall, PaperJob, PaperSlip }
import ./paper_rules { PaperHousehold }
import ./paper_views { SeenBoard, SeenSlip, own_documents }

const clerks: List<Text> = ["aoki", "baba", "chiba", "rei"]

type Day {
  rng: random.Rng,
  hall: PaperHall = PaperHall {},
  arrivals: Int = 0,
  residents: Map<Int, TestClient> = Map(),
  // What the day has reached. One on which little happened would show little.
  stamps: Int = 0,
  reached: Set<Text> = Set(),
}

fn Day.pick<T: Copy + Owned>(edit self, items: [T]) -> T { items[@rng.below(items.size)] }

fn Day.most_documents(edit self) -> List<Text> { own_documents.filter(_ => @rng.below(6) > 0) }

fn Day.some_household(edit self) -> PaperHousehold {
  PaperHousehold {
    origin: @pick(Origin.all).name,
    ages: [@rng.below(90), @rng.below(30)],
    circumstances: List.filled_by(4, _ => "{@pick(Circumstance.all).name}"),
  }
}

fn Day.expect_slip(edit self, ticket: Int, reply: Reply) {
  seen = json.decode<SeenSlip>(reply.body)
  expect seen == paper_views.slip_view(@hall, @hall.slip(ticket))
  if seen.next.action == "wait_at" {
    ahead = seen.queues.map(place => place.ahead).min() else panic("they're in no queue")
    expect reply.text_at("next.message").ends_with("({ahead} ahead of you).")
  }

  @reached.add(seen.next.action)
}

fn Day.arrive(edit self) {
  @arrivals += 1
  (ticket, household, brought) = (@arrivals, @some_household(), @most_documents())
  name = "Household {ticket}"
  body = json.object().put("name", name).put("household", household).put("brought", brought)
  @hall.slips.push(PaperSlip { ticket, name, errands: household.errands(), brought })
  @expect_slip(ticket, front_desk().post("/visits", body.finish()))
  @residents[ticket] = resident("resident {ticket}", ticket)
}

fn Day.leave(edit self, ticket: Int) {
  reply = front_desk().post("/visits/{ticket}/leave", "")
  if @hall.slip(ticket).is_busy() {
    expect reply.status() == 409
    return
  }

  @hall.slip(ticket).is_in_hall = false
  @expect_slip(ticket, reply)
}

fn Day.come_back(edit self, ticket: Int) {
  brought = @most_documents()
  body = json.object().put("brought", brought).finish()
  @hall.slip(ticket).brought = brought
  @hall.slip(ticket).is_in_hall = true
  @expect_slip(ticket, front_desk().post("/visits/{ticket}/return", body))
}

fn Day.end_job(edit self, clerk: Str, job: PaperJob) {
  action: Str = match @rng.below(10) {
    0 if job.errand.is_at_window() => "no-show"
    1 => "release"
    else => "stamp"
  }

  if action == "stamp" { @stamps += 1 }
  @hall.end_job(job, action)
  path = "/visits/{job.ticket}/errands/{job.errand.errand}/{action}"
  @expect_slip(job.ticket, staff(clerk).post(path, ""))
}

// The clerk ends their errand, or else tries the desks until one has work.
fn Day.take_turn(edit self, clerk: Str) {
  if @hall.job_of(clerk) is some(job) {
    expect_job(job, staff(clerk).get("/work"))
    return @end_job(clerk, job)
  }

  expect staff(clerk).get("/work").status() == 204
  var desks = Desk.all.map(desk => desk.name)
  @rng.shuffle(edit desks)
  for desk in desks {
    reply = call(clerk, desk)
    if @hall.call(clerk, desk) is some(job) {
      expect_job(job, reply)
      return @look_at_slip(job.ticket)
    }

    expect reply.status() == 204
  }
}

fn expect_job(job: PaperJob, reply: Reply) {
  expect reply.int_at("ticket") == job.ticket and reply.text_at("errand") == job.errand.errand
}

fn Day.look_at_slip(edit self, ticket: Int) {
  @expect_slip(ticket, @residents[ticket].get("/slip"))
}

fn Day.take_step(edit self) {
  ticket = @pick(@hall.slips.map(slip => slip.ticket))
  clerk = @pick(clerks)
  match @rng.below(100) {
    0 => {
      kill()
      start([])
    }
    1..=4 => @arrive()
    5..=12 => if @hall.slip(ticket).is_in_hall { @leave(ticket) } else { @come_back(ticket) }
    else => @take_turn(clerk)
  }

  @look_at_slip(ticket)
  expect json.decode<SeenBoard>(anonymous().get("/board").body) == paper_views.board_view(@hall)
}

pub fn run(seed: Int) {
  var day = Day { rng: random.new(seed) }
  for _ in 0..4 { day.arrive() }
  for _ in 0..400 { day.take_step() }
  for ticket in day.residents.keys() { day.look_at_slip(ticket) }

  expect day.stamps > 40
  expect day.reached.keys().sorted() == [
    "fetch_documents", "finished", "go_to", "return_to_reception", "wait_at",
    "wait_for_back_office",
  ]
}
