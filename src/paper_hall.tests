// A slow, plain model of the town hall, written from SPEC.md and the tickets. It shares no code
// with the server.
import json { Json }
import ./paper_rules { PaperErrand, PaperHousehold, own_documents }

pub data PaperWaiver is Json { clerk: Text, reason: Text }

// `started` and `stamped` have the clerk's name under the errand's. `papers` has their titles.
pub data PaperSlip {
  ticket: Int,
  name: Text,
  origin: Text,
  errands: List<PaperErrand>,
  brought: List<Text>,
  started: Map<Text, Text> = Map(),
  stamped: Map<Text, Text> = Map(),
  waived: Map<Text, PaperWaiver> = Map(),
  papers: List<Text> = [],
  is_in_hall: Bool = true,
}

pub fn PaperSlip.to_do(self) -> List<PaperErrand> {
  @errands.filter(errand => not @stamped.has(errand.errand) and not @waived.has(errand.errand))
}

pub fn PaperSlip.own_documents(self) -> List<Text> {
  own_documents + List.filled_by(@papers.size, at => "paper_{at + 1}")
}

pub fn PaperSlip.under_way(self) -> List<PaperErrand> {
  @errands.filter(errand => @started.has(errand.errand))
}

pub fn PaperSlip.is_busy(self) -> Bool { @under_way().any(errand => errand.is_at_window()) }

pub fn PaperSlip.issued(self) -> List<Text> {
  @errands.filter(errand => @stamped.has(errand.errand)).flat_map(errand => errand.produces)
}

// The errands that would be left if the resident had just `bag`, and everything possible were done.
pub fn PaperSlip.left_undone(self, bag: [Text]) -> List<PaperErrand> {
  var folder = @issued() + bag, left = @to_do()
  while left.find_where(errand => errand.needs.all(document => folder.has(document))) is some(at) {
    folder.extend(left.remove(at).produces)
  }

  left
}

// The errands that nobody has started, and whose documents are all there.
pub fn PaperSlip.ready(self) -> List<PaperErrand> {
  folder = @brought + @issued()
  @to_do().filter(errand => {
    not @started.has(errand.errand) and errand.needs.all(document => folder.has(document))
  })
}

pub fn PaperSlip.is_in_queue(self, desk: Str) -> Bool {
  (@is_in_hall or desk == "back_office") and @ready().any(errand => errand.desk == desk)
}

pub data PaperJob { ticket: Int, errand: PaperErrand }

// The slips are in order of arrival.
pub data PaperHall { slips: List<PaperSlip> = [] }

pub fn PaperHall.slip(self, ticket: Int) -> edit PaperSlip {
  @slips.first_where(slip => slip.ticket == ticket) else panic("there's no such slip")
}

pub fn PaperHall.queue(self, desk: Str) -> List<Int> {
  @slips.filter(slip => slip.is_in_queue(desk)).map(slip => slip.ticket)
}

pub fn PaperHall.job_of(self, clerk: Str) -> PaperJob? {
  for slip in @slips {
    for errand in slip.under_way() {
      if slip.started[errand.errand] == clerk { return PaperJob { ticket: slip.ticket, errand } }
    }
  }

  none
}

pub fn PaperHall.call(edit self, clerk: Str, desk: Str, skip: [Int]) -> PaperJob? {
  for edit slip in @slips {
    if skip.has(slip.ticket) { continue }
    if desk != "back_office" and (slip.is_busy() or not slip.is_in_hall) { continue }
    for errand in slip.ready() {
      if errand.desk != desk { continue }
      slip.started[errand.errand] = clerk
      return PaperJob { ticket: slip.ticket, errand }
    }
  }

  none
}

pub fn PaperHall.end_job(edit self, job: PaperJob, action: Str) {
  edit slip = @slip(job.ticket)
  clerk = slip.started.swap_remove(job.errand.errand) else panic("the job isn't under way")
  if action == "no-show" { slip.is_in_hall = false }
  if action == "stamp" { slip.stamped[job.errand.errand] = clerk }
}

// The clerk has just stamped `done`, and keeps its slip unless it's an earlier arrival's turn.
pub fn PaperHall.start_next(edit self, clerk: Str, done: PaperJob) -> PaperJob? {
  desk = done.errand.desk
  seniors = @slips.filter(slip => slip.ticket < done.ticket and slip.is_in_queue(desk))
  if seniors.any(senior => desk == "back_office" or not senior.is_busy()) { return none }
  edit kept = @slip(done.ticket)
  errand = try kept.ready().first_where(ready => ready.desk == desk)
  kept.started[errand.errand] = clerk
  PaperJob { ticket: done.ticket, errand }
}

// If the hall would refuse one of the changes below, it returns that code and changes nothing.

pub fn PaperSlip.leave(edit self) -> Text? {
  if @is_busy() { return "at_window" }
  @is_in_hall = false
  none
}

pub fn PaperSlip.set_brought(edit self, brought: [Text]) -> Text? {
  folder = @issued() + brought
  stopped = @under_way().filter(errand => not errand.needs.all(need => folder.has(need)))
  if stopped.any(errand => errand.is_at_window()) { return "document_in_use" }
  for errand in stopped { @started.swap_remove(errand.errand) }
  @brought = brought
  none
}

// A clerk who can't go on without the document gives up their errand. Only at a window do they
// have to say so themselves.
pub fn PaperSlip.mark_missing(edit self, clerk: Str, document: Str) -> Text? {
  users = @under_way().filter(errand => errand.needs.has(document))
  if users.any(errand => errand.is_at_window() and @started[errand.errand] != clerk) {
    return "document_in_use"
  }

  for errand in users { @started.swap_remove(errand.errand) }
  @brought.retain(own => own != document)
  none
}

pub fn PaperHall.delete(edit self, ticket: Int) -> Text? {
  if not @slip(ticket).started.is_empty() { return "errand_under_way" }
  @slips.retain(slip => slip.ticket != ticket)
  none
}

fn is_extra(errand: PaperErrand) -> Bool { errand.errand.starts_with("extra_") }

// The errands that couldn't be done even with all of the household's own documents.
pub fn PaperSlip.hopeless(self) -> List<Text> {
  @left_undone(@own_documents()).map(errand => errand.errand)
}

fn PaperSlip.dead_end(self) -> Text? {
  if not @hopeless().is_empty() { return "never_issued" }
  if @origin == "abroad" and @to_do().any(errand => errand.needs.has("pension_number")) {
    return "no_pension_number"
  }

  none
}

fn PaperSlip.become(edit self, take draft: PaperSlip) -> Text? {
  if draft.dead_end() is some(refusal) { return refusal }
  self = draft
  none
}

// Crosses out the errands that nobody has started, and writes the new ones at the bottom, followed
// by the extras that it crossed out. A waiver stays if its errand is written again just as it was.
pub fn PaperSlip.correct(edit self, household: PaperHousehold, drop: [Text]) -> Text? {
  errands = household.errands()
  if not @under_way().all(errand => is_extra(errand) or errands.has(errand)) {
    return "errand_under_way"
  }

  var draft = PaperSlip { ..self, origin: household.origin }
  kept = @started.keys() + @stamped.keys()
  draft.errands.retain(errand => kept.has(errand.errand))
  for errand in errands + @errands.filter(is_extra) {
    if not kept.has(errand.errand) { draft.errands.push(errand) }
  }

  unchanged = draft.errands.filter(errand => @errands.has(errand)).map(errand => errand.errand)
  draft.waived.retain((name, _) => unchanged.has(name))
  refusal = draft.dead_end()
  if refusal is none and not @lost_by(household, drop).is_empty() { return "drops_errands" }
  @become(draft)
}

// The errands still to do that the household wouldn't have, and that the clerk hasn't named.
pub fn PaperSlip.lost_by(self, household: PaperHousehold, drop: [Text]) -> List<Text> {
  accounted_for = household.errands().map(errand => errand.errand) + drop
  @to_do()
    .filter(errand => not is_extra(errand) and not accounted_for.has(errand.errand))
    .map(errand => errand.errand)
}

pub data PaperExtra is Json { title: Text, desk: Text, needs: List<Text>, papers: List<Text> }

pub fn PaperSlip.add(edit self, extra: PaperExtra) -> Text? {
  number = @errands.count(is_extra) + 1
  if number == 21 { return "too_many_errands" }
  var draft = copy self, needs = copy extra.needs
  for title in extra.papers {
    draft.papers.push_unique(title)
    needs.push("paper_{(draft.papers.find(title) else panic("it was just added")) + 1}")
  }

  draft.errands.push(PaperErrand {
    errand: "extra_{number}",
    desk: extra.desk,
    needs: Set.of(needs).keys(),
    produces: [],
  })

  @become(draft)
}

// The errands that could no longer be done if this one weren't.
pub fn PaperSlip.dependents(self, errand: Str) -> List<Text> {
  var without = copy self
  without.errands.retain(other => other.errand != errand)
  without.hopeless()
}

pub fn PaperSlip.waive(
  edit self,
  errand: Str,
  waiver: PaperWaiver,
  with_dependents: Bool,
) -> Text? {
  if errand == "file_move_in" or errand == "enter_register" { return "required_errand" }
  if @stamped.has(errand) { return "already_stamped" }
  if @waived.has(errand) { return none }
  if @started.get(errand) is some(holder) and holder != waiver.clerk { return "errand_under_way" }
  dependents = @dependents(errand)
  if not dependents.is_empty() and not with_dependents { return "needed_by_others" }
  @started.swap_remove(errand)
  for name in dependents + ["{errand}"] { @waived[name] = waiver }
  none
}

pub fn PaperSlip.restore(edit self, errand: Str) -> Text? {
  var draft = copy self
  draft.waived.swap_remove(errand)
  @become(draft)
}
