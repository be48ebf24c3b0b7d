// What a slip and the board should show, going by the paper slips. Where the server follows what
// depends on what, this tries the errands with and without each document, and sees which get done.
import json { Json }
import ./paper_hall { PaperHall, PaperSlip, PaperWaiver }
import ./paper_rules { PaperErrand }

const windows: List<Text> = [
  "residents", "my_number", "insurance", "children", "schools", "welfare", "animals",
]

// These read the server's replies too. They leave out titles, messages and times.
pub data SeenMark is Json { clerk: Text }
pub data SeenDocument is Json { document: Text }
pub data SeenPlace is Json { desk: Text, ahead: Int }
pub data SeenNext is Json { action: Text, desk: Text? = none }

pub data SeenErrand is Json {
  errand: Text,
  desk: Text,
  needs: List<Text>,
  produces: List<Text>,
  status: Text,
  blocked_by: List<Text>,
  started: SeenMark?,
  stamp: SeenMark?,
  waiver: PaperWaiver?,
}

pub data SeenSlip is Json {
  ticket: Int,
  name: Text,
  is_present: Bool,
  next: SeenNext,
  queues: List<SeenPlace>,
  brought: List<Text>,
  missing: List<SeenDocument>,
  bring_again: List<SeenDocument>,
  errands: List<SeenErrand>,
}

pub data SeenDesk is Json { desk: Text, serving: List<Int>, waiting: Int }
pub data SeenBoard is Json { desks: List<SeenDesk> }

// A document, and the errands that couldn't be done if it were the only one missing.
data Need { document: Text, errands: List<PaperErrand> }

fn needs_of(slip: PaperSlip) -> List<Need> {
  own_documents = slip.own_documents()
  own_documents
    .map(document => Need {
      document,
      errands: slip.left_undone(own_documents.filter(other => other != document)),
    })
    .filter(need => not need.errands.is_empty())
}

fn status(slip: PaperSlip, errand: PaperErrand) -> Str {
  if slip.stamped.has(errand.errand) { return "done" }
  if slip.waived.has(errand.errand) { return "waived" }
  if slip.started.has(errand.errand) { return "in_progress" }
  if slip.ready().has(errand) { return "ready" }
  if slip.left_undone(slip.brought).has(errand) { "blocked" } else { "pending" }
}

fn seen_errand(slip: PaperSlip, errand: PaperErrand, missing: [Need]) -> SeenErrand {
  SeenErrand {
    errand: errand.errand,
    desk: errand.desk,
    needs: errand.needs,
    produces: errand.produces,
    status: status(slip, errand),
    blocked_by: missing.filter(need => need.errands.has(errand)).map(need => need.document),
    started: slip.started.get(errand.errand).map(clerk => SeenMark { clerk }),
    stamp: slip.stamped.get(errand.errand).map(clerk => SeenMark { clerk }),
    waiver: slip.waived.get(errand.errand),
  }
}

fn next(slip: PaperSlip, queues: [SeenPlace]) -> SeenNext {
  for errand in slip.under_way() {
    if errand.is_at_window() { return SeenNext { action: "go_to", desk: errand.desk } }
  }

  for place in queues {
    if queues.all(other => place.ahead <= other.ahead) {
      return SeenNext { action: "wait_at", desk: place.desk }
    }
  }

  to_visit = slip.to_do().filter(errand => errand.is_at_window())
  stuck = slip.left_undone(slip.brought)
  if to_visit.is_empty() and stuck.is_empty() { return SeenNext { action: "finished" } }
  if to_visit.all(errand => stuck.has(errand)) { return SeenNext { action: "fetch_documents" } }
  SeenNext { action: if slip.is_in_hall { "wait_for_back_office" } else { "return_to_reception" } }
}

pub fn slip_view(hall: PaperHall, slip: PaperSlip) -> SeenSlip {
  seniors = hall.slips.filter(other => other.ticket < slip.ticket)
  queues = windows
    .filter(desk => slip.is_in_queue(desk))
    .map(desk => SeenPlace { desk, ahead: seniors.count(senior => senior.is_in_queue(desk)) })
  needs = needs_of(slip)
  missing = needs.filter(need => not slip.brought.has(need.document))
  in_hand = needs.filter(need => slip.brought.has(need.document))
  SeenSlip {
    ticket: slip.ticket,
    name: slip.name,
    is_present: slip.is_in_hall,
    next: next(slip, queues),
    queues,
    brought: slip.own_documents().filter(document => slip.brought.has(document)),
    missing: missing.map(need => SeenDocument { document: need.document }),
    bring_again: in_hand.map(need => SeenDocument { document: need.document }),
    errands: slip.errands.map(errand => seen_errand(slip, errand, missing)),
  }
}

pub fn board_view(hall: PaperHall) -> SeenBoard {
  desks = (windows + ["back_office"]).map(desk => SeenDesk {
    desk,
    serving: hall.slips
      .filter(slip => slip.under_way().any(errand => errand.desk == desk))
      .map(slip => slip.ticket),
    waiting: hall.slips.count(slip => slip.is_in_queue(desk)),
  })

  SeenBoard { desks }
}
