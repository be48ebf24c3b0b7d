// One household's routing slip: its errands, how far each has got, and which documents exist.
part slip/corrections, slip/extras, slip/outcome, slip/papers, slip/upgrade, slip/waivers

import server/store
import ./catalog { CatalogDocument, Desk, ShortText }
import ./errand {
  Document, Errand, ErrandId, ErrandKind, Extra, OwnDocument, Paper, from_catalog,
  own_catalog_documents,
}
import ./household
import ./outlook
import ./slip_v1 { SlipV1 }
import ./soundness { is_sound, is_sound_plan }

// Who did something, and when.
pub data Mark { clerk: Text, at: Moment }

pub data Waiver { mark: Mark, reason: ShortText }

// `started` is what saved slips and replies call the mark of an errand that's under way.
pub type Progress = waiting | started(Mark) | stamped(Mark) | waived(Waiver)

pub data Line { errand: Errand, progress: Progress }

pub fn Line.is_under_way(self) -> Bool {
  claim result == (@is_open() and @progress is not :waiting)

  @progress is :started(_)
}

pub fn Line.is_at_window(self) -> Bool {
  claim result == (@progress is :started(_) and @errand.kind.desk() != :back_office)

  @progress is :started(_) and @errand.kind.desk().is_window()
}

pub spec fn Line.is_under_way_at(self, desk: Desk) -> Bool {
  @is_under_way() and @errand.kind.desk() == desk
}

pub fn Line.is_stamped(self) -> Bool { @progress is :stamped(_) }

// Whether the errand still has to be finished.
pub fn Line.is_open(self) -> Bool {
  claim result == (@progress is not :stamped(_) and @progress is not :waived(_))

  @progress is :waiting | :started(_)
}

pub fn Line.is_under_way_or_stamped(self) -> Bool { @is_under_way() or @is_stamped() }

pub fn Line.is_extra(self) -> Bool { @errand.kind is :extra(_) }

// This leaves out the catalog's errands, since an old slip keeps its needs until it's corrected.
pub fn Line.asks_for_pension_number(self) -> Bool {
  @is_extra() and @is_open() and @errand.needs.has(:catalog(:pension_number))
}

pub fn Line.needs_resident(self) -> Bool { @errand.kind.desk().is_window() and @is_open() }

pub fn Line.is_held_by(self, clerk: Str) -> Bool {
  @progress is :started(mark) and mark.clerk == clerk
}

pub type Slip {
  pub readonly lines: List<Line>,
  pub readonly brought: List<OwnDocument>,
  pub readonly is_present: Bool,
  // As the household was last entered. A stamped errand may be from before that.
  pub readonly is_from_abroad: Bool,
}
  // A resident who has left is at no window.
  claim @is_present or every line in @lines { not line.is_at_window() }
  // The resident is at one window at most.
  // allow(slow-guard): a slip has a few dozen lines at most.
  claim every i, first in @lines {
    every j, second in @lines {
      if first.is_at_window() and second.is_at_window() { i == j }
    }
  }
  // An errand that's under way has all of its documents.
  // allow(slow-guard): a slip has a few dozen lines at most.
  claim every line in @lines {
    if line.progress is :started(_) {
      every document in line.errand.needs { exists(@lines, @brought, document) }
    }
  }
  // No extra that's still to be done asks a household from abroad for a pension number.
  claim not @is_from_abroad or every line in @lines { not line.asks_for_pension_number() }

pub Slip is Equal

// An issued document has no record but its errand's stamp, so the two can't disagree.
fn exists(lines: [Line], brought: [OwnDocument], document: Document) -> Bool {
  brought.any(own => own == document)
    or lines.any(line => line.progress is :stamped(_) and line.errand.produces.has(document))
}

pub fn Slip.new(errands: [Errand], take brought: List<OwnDocument>) -> Slip {
  proved require every errand in errands { errand.kind is :catalog(_) }
  claim result.brought == old brought and result.is_present
  claim result.is_from_abroad == household.is_from_abroad(errands)
  claim result.lines.size == errands.size
    and every at, line in result.lines { line.errand == errands[at] and line.progress is :waiting }
  claim if is_sound_plan(errands) { is_sound(result.lines) }

  Slip {
    lines: errands.map(errand => Line { errand, progress: :waiting }),
    brought,
    is_present: true,
    is_from_abroad: household.is_from_abroad(errands),
  }
}

pub fn Slip.has(self, document: Document) -> Bool {
  // A document exists if it was brought, or the errand that produces it has been stamped.
  claim result
    == ((any own in @brought { own == document }) or any line in @lines {
      line.progress is :stamped(_) and line.errand.produces.has(document)
    })

  exists(@lines, @brought, document)
}

pub fn Slip.is_at_window(self) -> Bool { @lines.any(line => line.is_at_window()) }

// Whether the errand has a place in its desk's queue. It keeps that while the resident is busy.
fn Slip.is_queued(self, line: Line) -> Bool {
  line.progress is :waiting
    and line.errand.needs.all(document => @has(document))
    and (@is_present or not line.errand.kind.desk().is_window())
}

pub fn Slip.is_queued_at(self, desk: Desk) -> Bool {
  // Being called to another window doesn't take a resident out of this queue.
  claim result
    == ((@is_present or desk == :back_office) and any line in @lines {
      line.errand.kind.desk() == desk
        and line.progress is :waiting
        and every document in line.errand.needs { @has(document) }
    })

  @lines.any(line => line.errand.kind.desk() == desk and @is_queued(line))
}

pub fn Slip.can_start(self, line: Line) -> Bool {
  // No document matters but the errand's own, and the back office never waits for the resident.
  claim result
    == (line.progress is :waiting
      and (every document in line.errand.needs { @has(document) })
      and (line.errand.kind.desk() == :back_office
        or (@is_present and every other in @lines { not other.is_at_window() })))

  @is_queued(line) and not (line.errand.kind.desk().is_window() and @is_at_window())
}

pub fn Slip.can_serve(self, desk: Desk) -> Bool {
  claim result == any line in @lines { line.errand.kind.desk() == desk and @can_start(line) }

  @next_at(desk) is not none
}

// The position of the errand that `desk` would start now.
pub fn Slip.next_at(self, desk: Desk) -> Size? {
  @lines.find_where(line => line.errand.kind.desk() == desk and @can_start(line))
}

// Whether `after` is `before` with one errand moved to `progress`, and no other change.
pub spec fn only_moves(before: Slip, after: Slip, at: Int, progress: Progress) -> Bool {
  after.brought == before.brought
    and after.is_present == before.is_present
    and after.lines.size == before.lines.size
    and every i, line in before.lines {
      after.lines[i].errand == line.errand
        and after.lines[i].progress == if i == at { progress } else { line.progress }
    }
}

pub fn Slip.start(edit self, at: Size, take mark: Mark) {
  proved require at < @lines.size and @can_start(@lines[at])
  claim only_moves(old self, self, at, :started(old mark))
  claim if is_sound(old @lines) { is_sound(@lines) }

  @lines[at].progress = :started(mark)
}

pub fn Slip.stamp(edit self, at: Size, take mark: Mark) {
  require at < @lines.size and @lines[at].is_under_way()
  claim only_moves(old self, self, at, :stamped(old mark))
  claim if is_sound(old @lines) { is_sound(@lines) }

  @lines[at].progress = :stamped(mark)
}

// Puts an unfinished errand back in its queue.
pub fn Slip.release(edit self, at: Size) {
  require at < @lines.size and @lines[at].is_under_way()
  claim only_moves(old self, self, at, :waiting)
  claim if is_sound(old @lines) { is_sound(@lines) }

  @lines[at].progress = :waiting
}

pub fn Slip.leave(edit self) -> Outcome {
  claim if (old self).is_at_window() { result is :at_window } else { result is :done }
  claim @is_present == (result is not :done) and @lines == old @lines and @brought == old @brought

  if @is_at_window() { return :at_window }
  @is_present = false
  :done
}

pub fn Slip.come_back(edit self) {
  claim @is_present and @lines == old @lines and @brought == old @brought

  @is_present = true
}

// Records which of their own documents the resident has now, and releases the back office's errands
// that lose one.
pub fn Slip.set_brought(edit self, brought: [OwnDocument]) -> Outcome {
  claim result is :done | :document_in_use
  claim @is_present == old @is_present
  claim if result is :done {
    @brought == brought
  } else {
    @brought == old @brought and @lines == old @lines
  }

  claim if is_sound(old @lines) { is_sound(@lines) }

  // It's only refused for taking away a document that a window is using.
  claim result is :done or any line in @lines {
    line.is_at_window() and any document in line.errand.needs {
      (any own in @brought { own == document }) and every own in brought { own != document }
    }
  }

  // No errand changes but the back office's that are under way and now lack a document.
  claim @lines.size == (old @lines).size and every at, line in old @lines {
    if line.is_under_way_at(:back_office) and not line.errand.needs.all(need => @has(need)) {
      @lines[at].errand == line.errand and @lines[at].progress is :waiting
    } else {
      @lines[at] == line
    }
  }

  if @lines.any(line => line.is_at_window() and @is_stopped_by(line, brought)) {
    return :document_in_use
  }

  @lines = @lines.map(line => {
    if @is_stopped_by(line, brought) { Line { ..line, progress: :waiting } } else { line }
  })

  @brought = brought
  :done
}

// Whether the errand is under way, and would lack a document if the resident had just `brought`.
fn Slip.is_stopped_by(self, line: Line, brought: [OwnDocument]) -> Bool {
  line.is_under_way() and not line.errand.needs.all(document => exists(@lines, brought, document))
}
