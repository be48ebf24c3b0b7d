// The stored data, and the rules that every change to it has to pass.
import server/saved_state { Tx }
import server/store
import ./catalog { Desk, ShortText }
import ./names { name_key }
import ./slip { Slip }
import ./soundness

// The number that a household is called by. Tickets are given out in order of arrival, so a lower
// one is more senior.
pub type Ticket = Int

pub type Name = ShortText

pub data Visit { name: Name, opened: Moment, slip: Slip, token_hash: Text? = none }

pub data VisitIndexes {
  queued: store.Index<Text>,    // by each desk whose queue it's in, even while it's busy
  callable: store.Index<Text>,  // by each desk that could start one of its errands now
  served: store.Index<Text>,    // by each desk that has one of its errands under way
  clerk: store.Index<Text>,     // by each clerk who holds one of its errands
  name: store.Index<Text>,
  token_hash: store.Index<Text>,
}

pub VisitIndexes is store.Indexes<Ticket, Visit> {
  fn add_keys(edit self, _ticket: Ticket, visit: Visit) {
    claim every desk: Desk {
      @callable.has(desk.name) == (old @callable.has(desk.name) or visit.slip.can_serve(desk))
    }

    claim every desk: Desk {
      @queued.has(desk.name) == (old @queued.has(desk.name) or visit.slip.is_queued_at(desk))
    }

    claim every desk: Desk {
      @served.has(desk.name)
        == (old @served.has(desk.name)
          or any line in visit.slip.lines { line.is_under_way_at(desk) })
    }

    @name.add(name_key(visit.name))
    if visit.token_hash is some(hash) { @token_hash.add_unique(hash) }
    for done, desk in Desk.all {
      invariant every other: Desk {
        @callable.has(other.name)
          == (old @callable.has(other.name)
            or (Desk.all[..done].has(other) and visit.slip.can_serve(other)))
      }

      invariant every other: Desk {
        @queued.has(other.name)
          == (old @queued.has(other.name)
            or (Desk.all[..done].has(other) and visit.slip.is_queued_at(other)))
      }

      if visit.slip.is_queued_at(desk) { @queued.add(desk.name) }
      if visit.slip.can_serve(desk) { @callable.add(desk.name) }
    }

    for done, line in visit.slip.lines {
      invariant every desk: Desk {
        @served.has(desk.name)
          == (old @served.has(desk.name)
            or any earlier in visit.slip.lines[..done] { earlier.is_under_way_at(desk) })
      }

      if line.progress is :started(mark) {
        @served.add(line.errand.kind.desk().name)
        @clerk.add_unique(mark.clerk)
      }
    }
  }
}

pub type State {
  pub visits: store.Table<Ticket, Visit, store.InMemory, VisitIndexes> = store.Table(),
  pub readonly last_ticket: Ticket = 0,
}

pub State is store.Tables

pub const database = saved_state.Database<State>.new()

pub fn State.new() -> State { State {} }

pub fn State.add_visit(edit self, take visit: Visit) -> Ticket {
  @last_ticket += 1
  @visits.insert(@last_ticket, visit)
  @last_ticket
}

spec fn State.has_sound_slips(self) -> Bool {
  every ticket: Ticket {
    if @visits.row(ticket) is some(visit) { soundness.is_sound(visit.slip.lines) }
  }
}

pub proof fn new_state_has_sound_slips() { claim State {}.has_sound_slips() }

pub State is saved_state.Stored {
  fn rules(before: State, after: State, edit tx: Tx) {
    // A new table won't compile until it's listed here.
    State { visits, last_ticket } = after

    joins_at_back = last_ticket >= before.last_ticket
      and visits.all_changes(before.visits, (ticket, earlier, _) => {
        earlier is not none or before.last_ticket < ticket <= last_ticket
      })

    kept_joins_at_back = tx.keeps_rule("a newcomer is behind everyone else", joins_at_back)
    proved require kept_joins_at_back

    stamps_stay = visits.all_changes(before.visits, (_, earlier, later) => match (earlier, later) {
      (some(was), some(now)) =>
        was.slip.lines.all(line => line.progress is not :stamped(_) or now.slip.lines.has(line))
      (none, _) | (_, none) => true
    })

    kept_stamps_stay = tx.keeps_rule("a stamp is never lost", stamps_stay)
    proved require kept_stamps_stay

    // The unique `clerk` index covers errands on different slips.
    one_errand_each = visits.all_changes(before.visits, (_, _, later) => {
      visit = later else return true
      visit.slip.lines.all(line => {
        :started(mark) = line.progress else return true
        visit.slip.lines.count(other => other.is_held_by(mark.clerk)) == 1
      })
    })

    tx.guard_rule("a clerk holds only one of a slip's errands", one_errand_each)

    // This isn't a claim on Slip, which is tested as a row is read: a slip has to stay readable
    // after a release that changes the catalog.
    if not tx.skips_proof {
      proved require if before.has_sound_slips() { after.has_sound_slips() }
    }
  }
}
