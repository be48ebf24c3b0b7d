// A slow, plain model of the town hall, written from SPEC.md. It shares no code with the server.
import ./paper_rules { PaperErrand }

// The resident carries every document in one folder, whoever issued it.
pub data PaperSlip {
  ticket: Int,
  errands: List<PaperErrand>,
  folder: List<Text>,
  called: List<Text> = [],
  is_in_hall: Bool = true,
  is_busy: Bool = false,
}

pub data PaperJob { ticket: Int, errand: PaperErrand }

pub data PaperHall { slips: List<PaperSlip> = [], jobs: Map<Text, PaperJob> = Map() }

pub fn PaperHall.call(edit self, clerk: Str, desk: Str) -> PaperJob? {
  for edit slip in @slips {
    if desk != "back_office" and (slip.is_busy or not slip.is_in_hall) { continue }
    for errand in slip.errands {
      if errand.desk != desk or slip.called.has(errand.errand) { continue }
      if not errand.needs.all(document => slip.folder.has(document)) { continue }
      slip.called.push(errand.errand)
      if desk != "back_office" { slip.is_busy = true }
      job = PaperJob { ticket: slip.ticket, errand }
      @jobs[clerk] = job
      return job
    }
  }

  none
}

pub fn PaperHall.end_job(edit self, clerk: Str, action: Str) {
  job = @jobs.swap_remove(clerk) else panic("the clerk has no job")
  edit slip = @slips[job.ticket - 1]
  if job.errand.desk != "back_office" { slip.is_busy = false }
  if action == "no-show" { slip.is_in_hall = false }
  if action == "stamp" { return slip.folder.extend(job.errand.produces) }
  slip.called.retain(name => name != job.errand.errand)
}
