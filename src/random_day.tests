// Plays a random day on the server and on paper slips, and compares the two.
import json
import random
import server/scenarios { kill, start }
import ./catalog { Desk, Document }
import ./clients { call, front_desk, staff }
import ./household { Circumstance, Household, Origin }
import ./paper_hall { PaperHall, PaperSlip }
import ./paper_rules { PaperHousehold }

fn pick<T: Copy + Owned>(edit rng: random.Rng, items: [T]) -> T { items[rng.below(items.size)] }

fn most_documents(edit rng: random.Rng) -> List<Text> {
  var names = List<Text>()
  for document in Document.all {
    if not document.is_issued and rng.below(6) > 0 { names.push(document.name) }
  }

  names
}

fn arrive(edit hall: PaperHall, edit rng: random.Rng) {
  var family = Household {
    origin: pick(edit rng, Origin.all),
    ages: [rng.below(90), rng.below(30)],
  }

  for _ in 0..4 { family.circumstances.push(pick(edit rng, Circumstance.all)) }
  folder = most_documents(edit rng)
  body = json.object().put("name", "Sato").put("household", family).put("brought", folder).finish()
  ticket = front_desk().post("/visits", body).int_at("ticket")
  errands = json.decode<PaperHousehold>(json.encode(family)).errands()
  hall.slips.push(PaperSlip { ticket, errands, folder })
}

fn leave_or_return(edit paper: PaperSlip, edit rng: random.Rng) {
  if paper.is_in_hall {
    status = front_desk().post("/visits/{paper.ticket}/leave", "").status()
    expect status == if paper.is_busy { 409 } else { 200 }
    paper.is_in_hall = paper.is_busy
    return
  }

  brought = most_documents(edit rng)
  body = json.object().put("brought", brought).finish()
  expect front_desk().post("/visits/{paper.ticket}/return", body).status() == 200
  issued = paper.errands.flat_map(errand => errand.produces)
  paper.folder = paper.folder.filter(document => issued.has(document)) + brought
  paper.is_in_hall = true
}

// The clerk ends their errand, or else tries the desks until one has work.
fn take_turn(edit hall: PaperHall, edit rng: random.Rng, clerk: Str) {
  if hall.jobs.get(clerk) is some(job) {
    action: Str = match rng.below(10) {
      0 if job.errand.desk != "back_office" => "no-show"
      1 => "release"
      else => "stamp"
    }

    expect staff(clerk)
        .post("/visits/{job.ticket}/errands/{job.errand.errand}/{action}", "")
        .status()
      == 200
    return hall.end_job(clerk, action)
  }

  var desks = Desk.all.map(desk => desk.name)
  rng.shuffle(edit desks)
  for desk in desks {
    reply = call(clerk, desk)
    if hall.call(clerk, desk) is some(job) {
      expect reply.int_at("ticket") == job.ticket and reply.text_at("errand") == job.errand.errand
      return
    }

    expect reply.status() == 204
  }
}

pub fn run(seed: Int) {
  var hall = PaperHall {}, rng = random.new(seed)
  for _ in 0..4 { arrive(edit hall, edit rng) }
  for _ in 0..400 {
    match rng.below(100) {
      0 => {
        kill()
        start([])
      }
      1..=4 => arrive(edit hall, edit rng)
      5..=12 => {
        at = rng.below(hall.slips.size)
        leave_or_return(edit hall.slips[at], edit rng)
      }
      else => {
        clerk = pick<Text>(edit rng, ["aoki", "baba", "chiba", "rei"])
        take_turn(edit hall, edit rng, clerk)
      }
    }
  }

  // A day on which little was called would show little.
  expect hall.slips.sum(paper => paper.called.size) > 40
}
