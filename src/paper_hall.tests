// A slow, plain model of the town hall, written from SPEC.md. It shares no code with the server.
import ./paper_rules { PaperErrand }

// `started` and `stamped` have the clerk's name under the errand's.
pub data PaperSlip {
  ticket: Int,
  name: Text,
  errands: List<PaperErrand>,
  brought: List<Text>,
  started: Map<Text, Text> = Map(),
  stamped: Map<Text, Text> = Map(),
  is_in_hall: Bool = true,
}

pub fn PaperSlip.unstamped(self) -> List<PaperErrand> {
  @errands.filter(errand => not @stamped.has(errand.errand))
}

pub fn PaperSlip.under_way(self) -> List<PaperErrand> {
  @errands.filter(errand => @started.has(errand.errand))
}

pub fn PaperSlip.is_busy(self) -> Bool { @under_way().any(errand => errand.is_at_window()) }

pub fn PaperSlip.issued(self) -> List<Text> {
  @errands.filter(errand => @stamped.has(errand.errand)).flat_map(errand => errand.produces)
}

// The errands that nobody has started, and whose documents are all there.
pub fn PaperSlip.ready(self) -> List<PaperErrand> {
  folder = @brought + @issued()
  @unstamped().filter(errand => {
    not @started.has(errand.errand) and errand.needs.all(document => folder.has(document))
  })
}

pub fn PaperSlip.is_in_queue(self, desk: Str) -> Bool {
  (@is_in_hall or desk == "back_office") and @ready().any(errand => errand.desk == desk)
}

pub data PaperJob { ticket: Int, errand: PaperErrand }

// The slips are in order of arrival.
pub data PaperHall { slips: List<PaperSlip> = [] }

pub fn PaperHall.slip(self, ticket: Int) -> edit PaperSlip {
  @slips.first_where(slip => slip.ticket == ticket) else panic("there's no such slip")
}

pub fn PaperHall.job_of(self, clerk: Str) -> PaperJob? {
  for slip in @slips {
    for errand in slip.under_way() {
      if slip.started[errand.errand] == clerk { return PaperJob { ticket: slip.ticket, errand } }
    }
  }

  none
}

pub fn PaperHall.call(edit self, clerk: Str, desk: Str) -> PaperJob? {
  for edit slip in @slips {
    if desk != "back_office" and (slip.is_busy() or not slip.is_in_hall) { continue }
    for errand in slip.ready() {
      if errand.desk != desk { continue }
      slip.started[errand.errand] = clerk
      return PaperJob { ticket: slip.ticket, errand }
    }
  }

  none
}

pub fn PaperHall.end_job(edit self, job: PaperJob, action: Str) {
  edit slip = @slip(job.ticket)
  clerk = slip.started.swap_remove(job.errand.errand) else panic("the job isn't under way")
  if action == "no-show" { slip.is_in_hall = false }
  if action == "stamp" { slip.stamped[job.errand.errand] = clerk }
}

// Each of these returns false, and changes nothing, if the hall would refuse.

pub fn PaperSlip.set_brought(edit self, brought: [Text]) -> Bool {
  folder = @issued() + brought
  if not @under_way().all(errand => errand.needs.all(need => folder.has(need))) { return false }
  @brought = brought
  true
}

// A clerk who can't go on without the document gives up their errand.
pub fn PaperSlip.mark_missing(edit self, clerk: Str, document: Str) -> Bool {
  users = @under_way().filter(errand => errand.needs.has(document))
  if users.any(errand => @started[errand.errand] != clerk) { return false }
  for errand in users { @started.swap_remove(errand.errand) }
  @brought.retain(own => own != document)
  true
}

// Crosses out the errands that nobody has started, and writes the new ones at the bottom.
pub fn PaperSlip.correct(edit self, errands: [PaperErrand]) -> Bool {
  if not @under_way().all(errand => errands.has(errand)) { return false }
  begun = @started.keys() + @stamped.keys()
  @errands.retain(errand => begun.has(errand.errand))
  for errand in errands {
    if not begun.has(errand.errand) { @errands.push(errand) }
  }

  true
}

pub fn PaperHall.delete(edit self, ticket: Int) -> Bool {
  if not @slip(ticket).started.is_empty() { return false }
  @slips.retain(slip => slip.ticket != ticket)
  true
}
