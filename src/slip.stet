// One household's routing slip: its errands, how far each has got, and which documents exist.
import server/store
import ./catalog { CatalogDocument, Desk, ShortText }
import ./errand {
  Document, Errand, ErrandId, ErrandKind, Extra, OwnDocument, Paper, from_catalog,
  own_catalog_documents,
}
import ./household
import ./outlook
import ./slip_v1 { SlipV1 }
import ./soundness { is_sound, is_sound_plan }

// Who did something, and when.
pub data Mark { clerk: Text, at: Moment }

pub data Waiver { mark: Mark, reason: ShortText }

pub type Progress = waiting | started(Mark) | stamped(Mark) | waived(Waiver)

pub data Line { errand: Errand, progress: Progress }

pub fn Line.is_at_window(self) -> Bool {
  claim result == (@progress is :started(_) and @errand.kind.desk() != :back_office)

  @progress is :started(_) and @errand.kind.desk().is_window()
}

pub spec fn Line.is_under_way_at(self, desk: Desk) -> Bool {
  @progress is :started(_) and @errand.kind.desk() == desk
}

pub fn Line.is_stamped(self) -> Bool { @progress is :stamped(_) }

// Whether the errand still has to be finished.
pub fn Line.is_open(self) -> Bool {
  claim result == (@progress is not :stamped(_) and @progress is not :waived(_))

  @progress is :waiting | :started(_)
}

pub fn Line.is_begun(self) -> Bool { @progress is :started(_) | :stamped(_) }

pub fn Line.is_extra(self) -> Bool { @errand.kind is :extra(_) }

// This leaves out the catalog's errands, since an old slip keeps its needs until it's corrected.
pub fn Line.asks_for_pension_number(self) -> Bool {
  @is_extra() and @is_open() and @errand.needs.has(:catalog(:pension_number))
}

pub fn Line.needs_resident(self) -> Bool { @errand.kind.desk().is_window() and @is_open() }

pub fn Line.is_held_by(self, clerk: Str) -> Bool {
  @progress is :started(mark) and mark.clerk == clerk
}

pub type Slip {
  pub readonly lines: List<Line>,
  pub readonly brought: List<OwnDocument>,
  pub readonly is_present: Bool,
  // As the household was last entered. A stamped errand may be from before that.
  pub readonly is_from_abroad: Bool,
}
  // A resident who has left is at no window.
  claim @is_present or every line in @lines { not line.is_at_window() }
  // The resident is at one window at most.
  // allow(slow-guard): a slip has a few dozen lines at most.
  claim every i, first in @lines {
    every j, second in @lines {
      if first.is_at_window() and second.is_at_window() { i == j }
    }
  }
  // An errand that's under way has all of its documents.
  // allow(slow-guard): a slip has a few dozen lines at most.
  claim every line in @lines {
    if line.progress is :started(_) {
      every document in line.errand.needs { exists(@lines, @brought, document) }
    }
  }
  // No extra that's still to be done asks a household from abroad for a pension number.
  claim not @is_from_abroad or every line in @lines { not line.asks_for_pension_number() }

pub Slip is store.Row {
  version = 2

  fn upgrade(take old: SlipV1) -> Slip {
    lines = old.lines.map(line => line.upgraded())
    Slip {
      is_from_abroad: household.is_from_abroad(lines.map(line => line.errand)),
      lines,
      brought: from_catalog(old.brought),
      is_present: old.is_present,
    }
  }
}

pub Slip is Equal

// An issued document has no record but its errand's stamp, so the two can't disagree.
fn exists(lines: [Line], brought: [OwnDocument], document: Document) -> Bool {
  brought.any(own => own == document)
    or lines.any(line => line.progress is :stamped(_) and line.errand.produces.has(document))
}

pub fn Slip.new(errands: [Errand], take brought: List<OwnDocument>) -> Slip {
  proved require every errand in errands { errand.kind is :catalog(_) }
  claim result.brought == old brought and result.is_present
  claim result.is_from_abroad == household.is_from_abroad(errands)
  claim result.lines.size == errands.size
    and every at, line in result.lines { line.errand == errands[at] and line.progress is :waiting }
  claim if is_sound_plan(errands) { is_sound(result.lines) }

  Slip {
    lines: errands.map(errand => Line { errand, progress: :waiting }),
    brought,
    is_present: true,
    is_from_abroad: household.is_from_abroad(errands),
  }
}

pub fn Slip.has(self, document: Document) -> Bool {
  // A document exists if it was brought, or the errand that produces it has been stamped.
  claim result
    == ((any own in @brought { own == document }) or any line in @lines {
      line.progress is :stamped(_) and line.errand.produces.has(document)
    })

  exists(@lines, @brought, document)
}

// The papers that its extras need, by number. No extra is ever removed, so nor is a paper.
fn Slip.papers(self) -> List<Paper> {
  claim every paper: Paper {
    result.has(paper) == any line in @lines { line.errand.needs.has(:paper(paper)) }
  }

  var papers = List<Paper>()
  for at, line in @lines {
    invariant every paper: Paper {
      papers.has(paper) == any earlier in @lines[..at] { earlier.errand.needs.has(:paper(paper)) }
    }

    spec before = papers
    for done, document in line.errand.needs {
      invariant every paper: Paper {
        papers.has(paper) == (before.has(paper) or line.errand.needs[..done].has(:paper(paper)))
      }

      if document is :paper(paper) { papers.push_unique(paper) }
    }
  }

  papers.sorted_by(paper => paper.number)
}

// Every document that this household could bring, in the order that they're listed.
pub fn Slip.own_documents(self) -> List<Document> {
  claim every document: Document {
    result.has(document)
      == (not document.is_issued()
        and (document is :catalog(_) or any line in @lines { line.errand.needs.has(document) }))
  }

  prove every document: CatalogDocument {
    own_catalog_documents.has(:catalog(document)) == not document.is_issued
  }

  own_catalog_documents + @papers().map(paper => Document.paper(paper))
}

pub fn Slip.is_at_window(self) -> Bool { @lines.any(line => line.is_at_window()) }

// Whether the errand has a place in its desk's queue. It keeps that while the resident is busy.
fn Slip.is_queued(self, line: Line) -> Bool {
  line.progress is :waiting
    and line.errand.needs.all(document => @has(document))
    and (@is_present or not line.errand.kind.desk().is_window())
}

pub fn Slip.is_queued_at(self, desk: Desk) -> Bool {
  // Being called to another window doesn't take a resident out of this queue.
  claim result
    == ((@is_present or desk == :back_office) and any line in @lines {
      line.errand.kind.desk() == desk
        and line.progress is :waiting
        and every document in line.errand.needs { @has(document) }
    })

  @lines.any(line => line.errand.kind.desk() == desk and @is_queued(line))
}

pub fn Slip.can_start(self, line: Line) -> Bool {
  // No document matters but the errand's own, and the back office never waits for the resident.
  claim result
    == (line.progress is :waiting
      and (every document in line.errand.needs { @has(document) })
      and (line.errand.kind.desk() == :back_office
        or (@is_present and every other in @lines { not other.is_at_window() })))

  @is_queued(line) and not (line.errand.kind.desk().is_window() and @is_at_window())
}

pub fn Slip.can_serve(self, desk: Desk) -> Bool {
  claim result == any line in @lines { line.errand.kind.desk() == desk and @can_start(line) }

  @next_at(desk) is not none
}

// The position of the errand that `desk` would start now.
pub fn Slip.next_at(self, desk: Desk) -> Size? {
  @lines.find_where(line => line.errand.kind.desk() == desk and @can_start(line))
}

// Whether `after` is `before` with one errand moved to `progress`, and no other change.
pub spec fn only_moves(before: Slip, after: Slip, at: Int, progress: Progress) -> Bool {
  after.brought == before.brought
    and after.is_present == before.is_present
    and after.lines.size == before.lines.size
    and every i, line in before.lines {
      after.lines[i].errand == line.errand
        and after.lines[i].progress == if i == at { progress } else { line.progress }
    }
}

pub fn Slip.start(edit self, at: Size, take mark: Mark) {
  proved require at < @lines.size and @can_start(@lines[at])
  claim only_moves(old self, self, at, :started(old mark))
  claim if is_sound(old @lines) { is_sound(@lines) }

  @lines[at].progress = :started(mark)
}

pub fn Slip.stamp(edit self, at: Size, take mark: Mark) {
  require at < @lines.size and @lines[at].progress is :started(_)
  claim only_moves(old self, self, at, :stamped(old mark))
  claim if is_sound(old @lines) { is_sound(@lines) }

  @lines[at].progress = :stamped(mark)
}

// Puts an unfinished errand back in its queue.
pub fn Slip.release(edit self, at: Size) {
  require at < @lines.size and @lines[at].progress is :started(_)
  claim only_moves(old self, self, at, :waiting)
  claim if is_sound(old @lines) { is_sound(@lines) }

  @lines[at].progress = :waiting
}

// Returns false, and changes nothing, if the resident is at a window.
pub fn Slip.leave(edit self) -> Bool {
  claim result == not (old self).is_at_window()
  claim @is_present == not result and @lines == old @lines and @brought == old @brought

  if @is_at_window() { return false }
  @is_present = false
  true
}

pub fn Slip.come_back(edit self) {
  claim @is_present and @lines == old @lines and @brought == old @brought

  @is_present = true
}

// Records which of their own documents the resident has now, and releases the back office's errands
// that lose one. Returns false, and changes nothing, if that would take one from a window's errand.
pub fn Slip.set_brought(edit self, brought: [OwnDocument]) -> Bool {
  claim @is_present == old @is_present
  claim if result { @brought == brought } else { @brought == old @brought and @lines == old @lines }
  claim if is_sound(old @lines) { is_sound(@lines) }

  // It's only refused for taking away a document that a window is using.
  claim result or any line in @lines {
    line.is_at_window() and any document in line.errand.needs {
      (any own in @brought { own == document }) and every own in brought { own != document }
    }
  }

  // No errand changes but the back office's that are under way and now lack a document.
  claim @lines.size == (old @lines).size and every at, line in old @lines {
    if line.is_under_way_at(:back_office) and not line.errand.needs.all(need => @has(need)) {
      @lines[at].errand == line.errand and @lines[at].progress is :waiting
    } else {
      @lines[at] == line
    }
  }

  if @lines.any(line => line.is_at_window() and @is_stopped_by(line, brought)) { return false }
  @lines = @lines.map(line => {
    if @is_stopped_by(line, brought) { Line { ..line, progress: :waiting } } else { line }
  })

  @brought = brought
  true
}

// Whether the errand is under way, and would lack a document if the resident had just `brought`.
fn Slip.is_stopped_by(self, line: Line, brought: [OwnDocument]) -> Bool {
  line.progress is :started(_)
    and not line.errand.needs.all(document => exists(@lines, brought, document))
}

// What came of a change to a slip's errands. All but `done` leave the slip as it was.
pub type Outcome =
  | done
  | errand_under_way   // The change would alter or drop it.
  | outdated_slip      // The plan needs a document that a stamp from an older catalog didn't issue.
  | never_issued       // An open errand would need a document that no unwaived errand produces.
  | no_pension_number  // An open extra would ask a household from abroad for one.
  | too_many_errands
  | required_errand
  | already_stamped
  | needed_by_others(List<ErrandKind>)
  | drops_errands(List<ErrandKind>)

const most_extras = 20

// Adds an errand that the catalog lacks, after all the others.
pub fn Slip.add_extra(
  edit self,
  title: ShortText,
  desk: Desk,
  needs: [CatalogDocument],
  paper_titles: [ShortText],
) -> Outcome {
  claim @brought == old @brought and @is_present == old @is_present
  claim result is :done or @lines == old @lines
  claim if is_sound(old @lines) { is_sound(@lines) }

  // One errand is added, and no other changes.
  claim if result is :done {
    @lines.size == (old @lines).size + 1
      and (every at, line in old @lines { @lines[at] == line })
      and @lines.last() is some(added)
      and added.progress is :waiting
      and added.errand.kind is :extra(extra)
      and extra.title == title
      and extra.desk == desk
  }

  last_number = @lines.map(line => line.errand.kind.extra_number()).max() else 0
  if last_number >= most_extras { return :too_many_errands }

  var documents = List<Document>()
  for document in needs { documents.push_unique(:catalog(document)) }
  var papers = @papers()
  for paper_title in paper_titles {
    paper = papers.first_where(known => known.title == paper_title)
      else Paper { number: papers.size + 1, title: paper_title }
    documents.push_unique(:paper(paper))
    papers.push_unique(paper)
  }

  kind = ErrandKind.extra(Extra { number: last_number + 1, title, desk })
  added = Line { errand: Errand { kind, needs: documents, produces: [] }, progress: :waiting }
  lines = @lines + [added]
  if dead_end(lines, @is_from_abroad) is some(refusal) { return refusal }
  @lines = lines
  :done
}

// Waives the errand at `at`, and with it any that wait for it, if that's allowed.
pub fn Slip.waive(edit self, at: Size, waiver: Waiver, with_dependents: Bool) -> Outcome {
  require at < @lines.size
  claim @brought == old @brought and @is_present == old @is_present
  claim result is :done or @lines == old @lines
  claim if is_sound(old @lines) { is_sound(@lines) }

  // It's refused for just these reasons, and the first that applies.
  claim (result is :required_errand)
    == ((old @lines)[at].errand.kind is :catalog(:file_move_in | :enter_register))
  claim result is :required_errand or match (old @lines)[at].progress {
    :stamped(_) => result is :already_stamped
    :started(mark) if mark.clerk != waiver.mark.clerk => result is :errand_under_way
    :waived(_) => result is :done and @lines == old @lines
    :waiting | :started(_) => if not with_dependents
        and any other in 0..@lines.size { outlook.waits_on(old @lines, other, at) } {
      result is :needed_by_others(_)
    } else {
      result is :done
    }
  }

  // The errand and those that wait on it get the waiver, and nothing else changes.
  claim if result is :done and (old @lines)[at].is_open() {
    @lines.size == (old @lines).size and every other, line in old @lines {
      @lines[other].errand == line.errand
        and @lines[other].progress
          == if other == at or outlook.waits_on(old @lines, other, at) {
            :waived(waiver)
          } else {
            line.progress
          }
    }
  }

  // No clerk loses an errand by someone else's waiver.
  claim if is_sound(old @lines) {
    every line in old @lines {
      if line.progress is :started(mark) and mark.clerk != waiver.mark.clerk { @lines.has(line) }
    }
  }

  if @lines[at].errand.kind.is_required() { return :required_errand }
  match @lines[at].progress {
    :waived(_) => return :done
    :stamped(_) => return :already_stamped
    :started(mark) => if mark.clerk != waiver.mark.clerk { return :errand_under_way }
    :waiting => {}
  }

  dependents = outlook.dependents(@lines, at)
  prove if is_sound(@lines) {
    every other, line in @lines {
      if line.progress is :started(_) { not outlook.waits_on(@lines, other, at) }
    }
  } by {
    outlook.work_under_way_waits_on_nothing(self, at)
  }

  if not dependents.is_empty() and not with_dependents {
    return :needed_by_others(dependents.map(other => @lines[other].errand.kind))
  }

  @lines = List.filled_by(@lines.size, other => {
    line = @lines[other]
    if other == at or dependents.has(other) {
      Line { ..line, progress: :waived(waiver) }
    } else {
      line
    }
  })

  :done
}

// Puts a waived errand back to waiting, and leaves any other alone.
pub fn Slip.restore(edit self, at: Size) -> Outcome {
  require at < @lines.size
  claim @brought == old @brought and @is_present == old @is_present
  claim if result is :done and (old @lines)[at].progress is :waived(_) {
    only_moves(old self, self, at, :waiting)
  } else {
    @lines == old @lines
  }

  claim if is_sound(old @lines) { is_sound(@lines) }

  // It's only refused as never issued for a document that this errand needs.
  claim if is_sound(old @lines) and result is :never_issued {
    any document in @lines[at].errand.needs {
      document.is_issued() and every line in @lines {
        line.progress is :waived(_) or not line.errand.produces.has(document)
      }
    }
  }

  if @lines[at].progress is not :waived(_) { return :done }
  var lines = copy @lines
  lines[at].progress = :waiting
  if dead_end(lines, @is_from_abroad) is some(refusal) { return refusal }
  @lines = lines
  :done
}

// Replaces the catalog's errands that haven't been begun with the rest of `errands`. It keeps every
// extra, and the waivers of errands whose needs are the same. A waiting errand is only removed if
// it's listed in `drop`.
pub fn Slip.replan(edit self, errands: [Errand], drop: [ErrandId] = []) -> Outcome {
  proved require every errand in errands { errand.kind is :catalog(_) }
  claim @brought == old @brought and @is_present == old @is_present
  claim result is :done or @lines == old @lines
  claim if is_sound(old @lines) and is_sound_plan(errands) { is_sound(@lines) }
  claim @is_from_abroad
    == if result is :done { household.is_from_abroad(errands) } else { old @is_from_abroad }
  claim (result is :errand_under_way) == any line in old @lines {
    line.progress is :started(_) and not line.is_extra() and not errands.has(line.errand)
  }

  claim if is_sound(old @lines) and is_sound_plan(errands) { result is not :outdated_slip }

  // This refusal names just the waiting errands that would go without being listed.
  claim if result is :drops_errands(named) {
    not named.is_empty() and every kind: ErrandKind {
      named.has(kind)
        == (kind is :catalog(_)
          and not kind.is_among(drop)
          and (every errand in errands { errand.kind != kind })
          and any line in @lines { line.errand.kind == kind and line.progress is :waiting })
    }
  }

  // Nothing else stops the correction of a slip that has no extra or waiver.
  claim if is_sound(old @lines) and is_sound_plan(errands) {
    result is :done | :errand_under_way | :drops_errands(_)
      or any line in old @lines { line.is_extra() or line.progress is :waived(_) }
  }

  // Whichever release made the slip, nobody is left waiting for a document that will never come.
  claim if result is :done and is_sound_plan(errands) { soundness.can_be_finished(@lines) }

  // Every errand that's now needed is on the slip with its new needs, unless it had been begun.
  claim if result is :done {
    every errand in errands {
      (any line in @lines { line.errand == errand and not line.is_begun() })
        or any earlier in old @lines { earlier.errand.kind == errand.kind and earlier.is_begun() }
    }
  }

  // Nothing else is left waiting or waived, and no stamp, call or waiver is made up.
  claim if result is :done {
    every line in @lines {
      if line.is_begun() or line.is_extra() {
        (old @lines).has(line)
      } else {
        errands.has(line.errand)
      }
    }
  }

  claim every line in @lines {
    line.progress is :waiting or any earlier in old @lines {
      earlier.errand.kind == line.errand.kind and earlier.progress == line.progress
    }
  }

  // No waiting errand leaves the slip unless the clerk named it.
  claim every earlier in old @lines {
    if earlier.progress is :waiting and not earlier.errand.kind.is_among(drop) {
      any line in @lines { line.errand.kind == earlier.errand.kind }
    }
  }

  // No waiver is carried over to an errand whose needs have changed.
  claim every line in @lines {
    if line.progress is :waived(_) {
      any earlier in old @lines {
        earlier.errand.kind == line.errand.kind
          and earlier.errand.needs == line.errand.needs
          and earlier.progress == line.progress
      }
    }
  }

  // No work is lost, and none has to be done again. Nor does a waived errand with the same needs.
  claim every line in old @lines {
    if line.is_begun() or line.is_extra() { @lines.has(line) }
  }

  claim if result is :done {
    every line in @lines {
      every earlier in old @lines {
        if line.progress is :waiting
            and not line.is_extra()
            and earlier.errand.kind == line.errand.kind {
          earlier.progress is :waiting
            or (earlier.progress is :waived(_) and earlier.errand.needs != line.errand.needs)
        }
      }
    }
  }

  disturbs_work = @lines.any(line => {
    line.progress is :started(_) and not line.is_extra() and not errands.has(line.errand)
  })

  if disturbs_work { return :errand_under_way }

  kept = @lines.filter(line => line.is_begun())
  to_do = errands.filter(errand => kept.all(line => line.errand.kind != errand.kind))
  planned = to_do.map(errand => Line { errand, progress: @waived_or_waiting(errand) })
  lines = kept + planned + @lines.filter(line => line.is_extra() and not line.is_begun())
  prove soundness.is_correction(self, errands, lines)
  prove if is_sound(@lines) and is_sound_plan(errands) {
    every errand in errands {
      every document in errand.needs { not lacks_source(lines, document) }
    }
  } by {
    soundness.correction_covers_plan(self, errands, lines)
  }

  if to_do.any(errand => errand.needs.any(document => lacks_source(lines, document))) {
    return :outdated_slip
  }

  prove if every line in @lines { not line.is_extra() and line.progress is not :waived(_) } {
    every line in lines {
      not line.is_extra()
        and line.progress is not :waived(_)
        and (line.is_stamped() or errands.has(line.errand))
    }
  }

  is_from_abroad = household.is_from_abroad(errands)
  if dead_end(lines, is_from_abroad) is some(refusal) { return refusal }
  unlisted = @waiting_outside(errands).filter(kind => not kind.is_among(drop))
  if not unlisted.is_empty() { return :drops_errands(unlisted) }

  prove if is_sound(@lines) and is_sound_plan(errands) { is_sound(lines) } by {
    soundness.correction_is_sound(self, errands, lines)
  }

  prove if is_sound_plan(errands) { soundness.can_be_finished(lines) } by {
    soundness.correction_can_be_finished(self, errands, lines)
  }

  @lines = lines
  @is_from_abroad = is_from_abroad
  :done
}

// The catalog's errands that are waiting on this slip, and aren't in the plan.
fn Slip.waiting_outside(self, plan: [Errand]) -> List<ErrandKind> {
  claim every kind: ErrandKind {
    result.has(kind)
      == (kind is :catalog(_)
        and (every errand in plan { errand.kind != kind })
        and any line in @lines { line.errand.kind == kind and line.progress is :waiting })
  }

  @lines
    .filter(line => line.progress is :waiting and not line.is_extra())
    .map(line => line.errand.kind)
    .filter(kind => plan.all(errand => errand.kind != kind))
}

// A waiver's reason may no longer apply once its errand needs other documents.
pub fn Slip.waived_or_waiting(self, errand: Errand) -> Progress {
  waived = @lines.first_where(line => {
    line.errand.kind == errand.kind
      and line.errand.needs == errand.needs
      and line.progress is :waived(_)
  })

  waived?.progress else :waiting
}

// Why the household couldn't finish these errands, if it couldn't.
fn dead_end(lines: [Line], is_from_abroad: Bool) -> Outcome? {
  if strands_an_errand(lines) { return :never_issued }
  if is_from_abroad and lines.any(line => line.asks_for_pension_number()) {
    return :no_pension_number
  }

  none
}

// Whether an open errand needs an issued document that no unwaived errand produces.
fn strands_an_errand(lines: [Line]) -> Bool {
  claim result == not soundness.has_every_source(lines)

  unwaived = lines.filter(line => line.progress is not :waived(_))
  lines.any(line => {
    line.is_open() and line.errand.needs.any(document => lacks_source(unwaived, document))
  })
}

fn lacks_source(lines: [Line], document: Document) -> Bool {
  document.is_issued() and not lines.any(line => line.errand.produces.has(document))
}
