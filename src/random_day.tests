// Plays a random day on the server and on paper slips, and compares the two after every step. A
// method with `some` in its name draws at random what it works on.
import json
import random
import server/scenarios { Reply, TestClient, anonymous, kill, start }
import ./scenes/helpers/bodies { TestHousehold }
import ./catalog { Desk }
import ./scenes/helpers/clients { call, call_skipping, column, front_desk, resident, staff }
import ./household { Circumstance, Origin }
import ./paper_hall { PaperExtra, PaperHall, PaperJob, PaperSlip, PaperWaiver }
import ./paper_rules { PaperHousehold, own_documents }
import ./paper_views { SeenBoard, SeenSlip }

const clerks: List<Text> = ["aoki", "baba", "chiba", "rei"]

// What can happen next, and how often it does compared with the others.
table Step              | weight: Size {
  crash                 | 1
  arrive                | 4
  leave_or_come_back    | 8
  leave                 | 1
  come_back             | 2
  mark_brought          | 4
  mark_missing          | 6
  correct               | 5
  delete                | 2
  replace_token         | 1
  add_extra             | 6
  waive                 | 11
  restore               | 6
  take_from_back_office | 3
  waive_and_correct     | 3
  take_turn             | 68
}

const weighted_steps: List<Step> = Step.all.flat_map(step => List.filled(step.weight, step))

type Day {
  rng: random.Rng,
  hall: PaperHall = PaperHall {},
  arrivals: Int = 0,
  residents: Map<Int, TestClient> = Map(),
  // What the day has reached. One on which little happened would show little.
  stamps: Int = 0,
  reached: Set<Text> = Set(),
}

fn Day.pick<T: Copy + Owned>(edit self, items: [T]) -> T { items[@rng.below(items.size)] }

fn Day.most_of(edit self, documents: [Text]) -> List<Text> {
  documents.filter(_ => @rng.below(6) > 0)
}

fn Day.some_household(edit self) -> PaperHousehold {
  PaperHousehold {
    origin: @pick(Origin.all).name,
    ages: [@rng.below(90), @rng.below(30)],
    circumstances: List.filled_by(4, _ => "{@pick(Circumstance.all).name}"),
  }
}

fn Day.expect_slip(edit self, ticket: Int, reply: Reply) {
  seen = json.decode<SeenSlip>(reply.body)
  expect seen == paper_views.slip_view(@hall, @hall.slip(ticket))
  if seen.next.action == "wait_at" {
    ahead = seen.queues.map(place => place.ahead).min() else panic("they're in no queue")
    expect reply.text_at("next.message").ends_with("({ahead} ahead of you).")
  }

  @reached.add(seen.next.action)
}

fn expect_plan(household: PaperHousehold) {
  plan = front_desk().post("/plan", json.encode(household))
  needs = household.errands().flat_map(errand => errand.needs)
  expect column(plan, "errands", "errand") == household.errands().map(errand => errand.errand)
  expect column(plan, "bring", "document") == own_documents.filter(own => needs.has(own))
}

fn Day.arrive(edit self) {
  @arrivals += 1
  (ticket, household, brought) = (@arrivals, @some_household(), @most_of(own_documents))
  expect_plan(household)
  name = "Household {ticket}"
  body = json.object().put("name", name).put("household", household).put("brought", brought)
  @hall.slips.push(PaperSlip {
    ticket,
    name,
    origin: household.origin,
    errands: household.errands(),
    brought,
  })

  @expect_slip(ticket, front_desk().post("/visits", body.finish()))
  @residents[ticket] = resident("resident {ticket}", ticket)
}

// `refusal` is the code that paper slips refused the change with, if they did.
fn Day.expect_outcome(edit self, ticket: Int, reply: Reply, refusal: Text?) {
  code = refusal else return @expect_slip(ticket, reply)
  expect reply.status() == 409 and reply.text_at("error") == code
  @reached.add(code)
}

fn Day.leave(edit self, ticket: Int) {
  refusal = @hall.slip(ticket).leave()
  @expect_outcome(ticket, front_desk().post("/visits/{ticket}/leave", ""), refusal)
}

fn Day.come_back_with_some(edit self, ticket: Int) {
  @come_back_with(ticket, @most_of(@hall.slip(ticket).own_documents()))
}

fn Day.come_back_with(edit self, ticket: Int, brought: [Text]) {
  refusal = @hall.slip(ticket).set_brought(brought)
  if refusal is none { @hall.slip(ticket).is_in_hall = true }
  body = json.object().put("brought", brought).finish()
  reply = front_desk().post("/visits/{ticket}/return", body)
  @expect_outcome(ticket, reply, refusal)
}

fn Day.mark_some_brought(edit self, ticket: Int, clerk: Str) {
  document = @pick(@hall.slip(ticket).own_documents())
  @hall.slip(ticket).brought.push(document)
  @expect_slip(ticket, staff(clerk).put("/visits/{ticket}/documents/{document}", ""))
}

// Half of the time, this picks a document that's in use, if there is one.
fn Day.mark_some_missing(edit self, ticket: Int, clerk: Str) {
  under_way = @hall.slip(ticket).under_way()
  documents = @hall.slip(ticket).own_documents()
  in_use = documents.filter(own => under_way.any(errand => errand.needs.has(own)))
  document = @pick(if in_use.is_empty() or @rng.below(2) == 0 { documents } else { in_use })
  if @mark_missing(ticket, clerk, document) and in_use.has(document) {
    @reached.add("released_for_a_document")
  }
}

// Returns whether that was allowed.
fn Day.mark_missing(edit self, ticket: Int, clerk: Str, document: Str) -> Bool {
  refusal = @hall.slip(ticket).mark_missing(clerk, document)
  reply = staff(clerk).delete("/visits/{ticket}/documents/{document}")
  @expect_outcome(ticket, reply, refusal)
  refusal is none
}

// The back office seldom uses one of a household's own documents, so this has it start an extra
// that does, and then takes that document away by either route.
fn Day.take_some_from_back_office(edit self, ticket: Int, clerk: Str) {
  if @hall.job_of(clerk) is not none or @hall.slip(ticket).brought.is_empty() { return }
  document = @pick(@hall.slip(ticket).brought)
  if not own_documents.has(document) { return }
  @add_extra(ticket, clerk, PaperExtra {
    title: "Extra",
    desk: "back_office",
    needs: [document],
    papers: [],
  })

  _ = @try_desk(clerk, "back_office", @hall.queue("back_office").filter(other => other < ticket))
  was_working = @hall.job_of(clerk) is not none
  route = @pick(["return", "missing"])
  if route == "return" {
    @come_back_with(ticket, @hall.slip(ticket).brought.filter(own => own != document))
  } else {
    _ = @mark_missing(ticket, @pick(clerks.filter(other => other != clerk)), document)
  }

  if was_working and @hall.job_of(clerk) is none { @reached.add("back_office_freed_by_{route}") }
}

// Few errands' needs depend on the household, so this waives some that a correction will change.
fn Day.correct_with_some_waived(edit self, ticket: Int, clerk: Str) {
  household = @some_household()
  for errand in @hall.slip(ticket).to_do() {
    if household.errands().any(new => new.errand == errand.errand and new != errand) {
      @waive_errand(ticket, clerk, errand.errand)
    }
  }

  @correct(ticket, clerk, household)
}

// The clerk offers to drop none of the slip's errands, most of them or all of them.
fn Day.correct(edit self, ticket: Int, clerk: Str, household: PaperHousehold) {
  were_waived = @hall.slip(ticket).waived.keys()
  ids = @hall.slip(ticket).errands.map(errand => errand.errand)
  drop: List<Text> = match @rng.below(6) {
    0 => []
    1 | 2 => @most_of(ids)
    else => ids
  }

  lost = @hall.slip(ticket).lost_by(household, drop)
  refusal = @hall.slip(ticket).correct(household, drop)
  PaperHousehold { origin, ages, circumstances } = household
  reply = clients.correct(clerk, ticket, TestHousehold { origin, ages, circumstances }, drop)
  @expect_outcome(ticket, reply, refusal)
  if refusal == "drops_errands" {
    expect reply.text_at("message").ends_with(": {lost.join(", ")}.")
  }

  if refusal is not none { return }
  if not @hall.slip(ticket).stamped.is_empty() { @reached.add("corrected_midway") }
  if not @hall.slip(ticket).waived.is_empty() { @reached.add("corrected_with_a_waiver") }
  if @hall.slip(ticket).to_do().any(errand => were_waived.has(errand.errand)) {
    @reached.add("ended_a_waiver")
  }
}

// Its needs are mostly what the slip's errands issue, but some come from another household's.
fn Day.add_some_extra(edit self, ticket: Int, clerk: Str) {
  errands = if @rng.below(4) == 0 {
    @some_household().errands()
  } else {
    @hall.slip(ticket).errands
  }

  documents = errands.flat_map(errand => errand.produces) + [@pick(own_documents)]
  extra = PaperExtra {
    title: "Extra",
    desk: @pick(Desk.all).name,
    needs: List.filled_by(@rng.below(4), _ => if @rng.below(5) == 0 {
      "pension_number"
    } else {
      @pick(documents)
    }),
    papers: List.filled_by(@rng.below(3), _ => "Form {@rng.below(4)}"),
  }

  @add_extra(ticket, clerk, extra)
}

fn Day.add_extra(edit self, ticket: Int, clerk: Str, extra: PaperExtra) {
  refusal = @hall.slip(ticket).add(extra)
  reply = clients.add_extra(clerk, ticket, json.encode(extra))
  @expect_outcome(ticket, reply, refusal)
}

// This leans toward errands that are under way or still to do, since little can happen to the rest.
fn Day.waive_some_errand(edit self, ticket: Int, clerk: Str) {
  slip = copy @hall.slip(ticket)
  errand = @pick(slip.errands + slip.to_do() + slip.under_way() + slip.under_way()).errand
  @waive_errand(ticket, clerk, errand)
}

fn Day.waive_errand(edit self, ticket: Int, clerk: Str, errand: Str) {
  slip = copy @hall.slip(ticket)
  (reason, with_dependents) = ("Reason {@rng.below(1000)}", @rng.below(2) == 0)
  refusal = @hall.slip(ticket).waive(errand, PaperWaiver { clerk, reason }, with_dependents)
  body = json.object().put("reason", reason).put("with_dependents", with_dependents)
  reply = staff(clerk).put("/visits/{ticket}/errands/{errand}/waiver", body.finish())
  @expect_outcome(ticket, reply, refusal)
  if refusal == "needed_by_others" {
    expect reply.text_at("message").ends_with(" by {slip.dependents(errand).join(", ")}.")
  }

  if @hall.slip(ticket).waived.size > slip.waived.size + 1 { @reached.add("waived_several") }
}

fn Day.restore_some_errand(edit self, ticket: Int, clerk: Str) {
  errand = @pick(@hall.slip(ticket).waived.keys() + [@pick(@hall.slip(ticket).errands).errand])
  was_waived = @hall.slip(ticket).waived.has(errand)
  refusal = @hall.slip(ticket).restore(errand)
  @expect_outcome(ticket, clients.restore(clerk, ticket, errand), refusal)
  if was_waived and refusal is none { @reached.add("restored") }
}

fn Day.delete(edit self, ticket: Int) {
  reply = front_desk().delete("/visits/{ticket}")
  if @hall.delete(ticket) is some(refusal) { return @expect_outcome(ticket, reply, refusal) }
  expect reply.status() == 204
  @reached.add("deleted")
}

fn Day.replace_token(edit self, ticket: Int) {
  earlier = replace(edit @residents[ticket], resident("resident {ticket}", ticket))
  expect earlier.get("/slip").status() == 401
}

fn Day.end_job(edit self, clerk: Str, job: PaperJob) {
  action: Str = match @rng.below(10) {
    0 if job.errand.is_at_window() => "no-show"
    1 => "release"
    else => "stamp"
  }

  if action == "stamp" { @stamps += 1 }
  @hall.end_job(job, action)
  path = "/visits/{job.ticket}/errands/{job.errand.errand}/{action}"
  @expect_slip(job.ticket, staff(clerk).post(path, ""))
}

// Two visits are seldom both ready for one desk, so this sometimes gives each an extra there.
fn Day.stamp_and_next(edit self, clerk: Str, job: PaperJob) {
  if @rng.below(3) == 0 {
    extra = PaperExtra { title: "Extra", desk: job.errand.desk, needs: [], papers: [] }
    for ticket in [job.ticket, @some_ticket()] { @add_extra(ticket, clerk, extra) }
  }

  reply = staff(clerk).post("/visits/{job.ticket}/errands/{job.errand.errand}/stamp-and-next", "")
  @stamps += 1
  @hall.end_job(job, "stamp")
  if @hall.start_next(clerk, job) is some(next) {
    expect_job(next, reply)
    @reached.add("started_next")
  } else {
    expect reply.status() == 204
    if @hall.slip(job.ticket).is_in_queue(job.errand.desk) { @reached.add("gave_way_to_a_senior") }
  }

  @look_at_slip(job.ticket)
}

// Some of the back office's queue, and a few tickets that may be anywhere or nowhere.
fn Day.some_skip(edit self) -> List<Int> {
  var tickets = @hall.queue("back_office").filter(_ => @rng.below(2) == 0)
  for _ in 0..@rng.below(3) { tickets.push(@rng.below(@arrivals + 3)) }
  @rng.shuffle(edit tickets)
  tickets
}

// The clerk works on their errand, or else tries the desks until one has work.
fn Day.take_turn(edit self, clerk: Str) {
  if @hall.job_of(clerk) is some(job) {
    expect_job(job, staff(clerk).get("/work"))
    if @rng.below(8) == 0 { return @mark_some_missing(job.ticket, clerk) }
    if @rng.below(3) == 0 { return @stamp_and_next(clerk, job) }
    return @end_job(clerk, job)
  }

  expect staff(clerk).get("/work").status() == 204
  var desks = Desk.all.map(desk => desk.name)
  @rng.shuffle(edit desks)
  for desk in desks {
    skip: List<Int> = if desk == "back_office" and @rng.below(3) == 0 { @some_skip() } else { [] }
    if @try_desk(clerk, desk, skip) { return }
  }
}

// Returns whether the call started an errand.
fn Day.try_desk(edit self, clerk: Str, desk: Str, unwanted: [Int]) -> Bool {
  skip = unwanted.first_items(20)
  listed = skip.map(ticket => "{ticket}").join(",")
  reply = if skip.is_empty() { call(clerk, desk) } else { call_skipping(clerk, desk, listed) }
  job = @hall.call(clerk, desk, skip) else {
    expect reply.status() == 204
    return false
  }

  expect_job(job, reply)
  if skip.any(ticket => ticket < job.ticket and @hall.queue(desk).has(ticket)) {
    @reached.add("skipped_a_senior")
  }

  @look_at_slip(job.ticket)
  true
}

fn expect_job(job: PaperJob, reply: Reply) {
  expect reply.int_at("ticket") == job.ticket and reply.text_at("errand") == job.errand.errand
}

fn Day.look_at_slip(edit self, ticket: Int) {
  reply = @residents[ticket].get("/slip")
  if @hall.slips.any(slip => slip.ticket == ticket) { return @expect_slip(ticket, reply) }
  expect reply.status() == 401 and front_desk().get("/visits/{ticket}").status() == 404
}

// Changes go wrong most easily while an errand is under way, so this leans toward such visits.
fn Day.some_ticket(edit self) -> Int {
  if @hall.job_of(@pick(clerks)) is some(job) and @rng.below(2) == 0 { return job.ticket }
  @pick(@hall.slips.map(slip => slip.ticket))
}

fn Day.take_step(edit self) {
  if @hall.slips.is_empty() { @arrive() }
  (ticket, clerk) = (@some_ticket(), @pick(clerks))
  match @pick(weighted_steps) {
    :crash => {
      kill()
      start([])
    }
    :arrive => @arrive()
    :leave_or_come_back => if @hall.slip(ticket).is_in_hall {
      @leave(ticket)
    } else {
      @come_back_with_some(ticket)
    }
    :leave => @leave(ticket)
    :come_back => @come_back_with_some(ticket)
    :mark_brought => @mark_some_brought(ticket, clerk)
    :mark_missing => @mark_some_missing(ticket, clerk)
    :correct => @correct(ticket, clerk, @some_household())
    :delete => @delete(ticket)
    :replace_token => @replace_token(ticket)
    :add_extra => @add_some_extra(ticket, clerk)
    :waive => @waive_some_errand(ticket, clerk)
    :restore => @restore_some_errand(ticket, clerk)
    :take_from_back_office => @take_some_from_back_office(ticket, clerk)
    :waive_and_correct => @correct_with_some_waived(ticket, clerk)
    :take_turn => @take_turn(clerk)
  }

  @look_at_slip(ticket)
  expect json.decode<SeenBoard>(anonymous().get("/board").body) == paper_views.board_view(@hall)
}

const worth_reaching: List<Text> = [
  "go_to", "wait_at", "wait_for_back_office", "fetch_documents", "return_to_reception", "finished",
  "at_window", "document_in_use", "errand_under_way", "released_for_a_document", "corrected_midway",
  "deleted", "never_issued", "required_errand", "already_stamped", "needed_by_others",
  "waived_several", "restored", "corrected_with_a_waiver", "no_pension_number", "started_next",
  "gave_way_to_a_senior", "drops_errands", "skipped_a_senior", "back_office_freed_by_return",
  "back_office_freed_by_missing", "ended_a_waiver",
]

fn Day.unreached(self) -> List<Text> { worth_reaching.filter(outcome => not @reached.has(outcome)) }

pub fn run(seed: Int) {
  var day = Day { rng: random.new(seed) }
  for _ in 0..4 { day.arrive() }
  for _ in 0..1000 { day.take_step() }
  expect day.stamps > 40

  // A day that has missed one of the rarer outcomes by chance runs late.
  for _ in 0..1000 {
    if day.unreached().is_empty() { break }
    day.take_step()
  }

  for ticket in day.residents.keys() { day.look_at_slip(ticket) }
  expect day.unreached() == []
}
