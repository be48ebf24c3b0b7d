// A slow, plain model of the town hall, written from SPEC.md. It shares no code with the server.
import json { Json }

pub data PaperErrand is Json {
  errand: Text,
  desk: Text,
  needs: List<Text>,
  produces: List<Text>,
  is_called: Bool = false,
}

// The resident carries every document in one folder, whoever issued it.
pub data PaperSlip is Json {
  ticket: Int,
  errands: List<PaperErrand>,
  folder: List<Text> = [],
  is_in_hall: Bool = true,
  is_busy: Bool = false,
}

pub data PaperJob { ticket: Int, errand: PaperErrand }

pub data PaperHall { slips: List<PaperSlip> = [], jobs: Map<Text, PaperJob> = Map() }

pub fn PaperHall.call(edit self, clerk: Str, desk: Str) -> PaperJob? {
  for edit slip in @slips {
    if desk != "back_office" and (slip.is_busy or not slip.is_in_hall) { continue }
    for edit errand in slip.errands {
      if errand.desk != desk or errand.is_called { continue }
      if not errand.needs.all(document => slip.folder.has(document)) { continue }
      errand.is_called = true
      if desk != "back_office" { slip.is_busy = true }
      job = PaperJob { ticket: slip.ticket, errand }
      @jobs[clerk] = job
      return job
    }
  }

  none
}

pub fn PaperHall.end_job(edit self, clerk: Str, action: Str) {
  job = @jobs.swap_remove(clerk) else panic("the clerk has no job")
  edit slip = @slips[job.ticket - 1]
  if job.errand.desk != "back_office" { slip.is_busy = false }
  if action == "no-show" { slip.is_in_hall = false }
  if action == "stamp" { return slip.folder.extend(job.errand.produces) }
  for edit errand in slip.errands {
    if errand.errand == job.errand.errand { errand.is_called = false }
  }
}
