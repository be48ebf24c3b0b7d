// Adding an errand to one slip.
part of slip

const most_extras = 20

// Adds an errand that the catalog lacks, after all the others.
pub fn Slip.add_extra(
  edit self,
  title: ShortText,
  desk: Desk,
  needs: [CatalogDocument],
  paper_titles: [ShortText],
) -> Outcome {
  claim @brought == old @brought and @is_present == old @is_present
  claim result is :done or @lines == old @lines
  claim if is_sound(old @lines) { is_sound(@lines) }

  // One errand is added, and no other changes.
  claim if result is :done {
    @lines.size == (old @lines).size + 1
      and (every at, line in old @lines { @lines[at] == line })
      and @lines.last() is some(added)
      and added.progress is :waiting
      and added.errand.kind is :extra(extra)
      and extra.title == title
      and extra.desk == desk
  }

  last_number = @lines.map(line => line.errand.kind.extra_number()).max() else 0
  if last_number >= most_extras { return :too_many_errands }

  var documents = List<Document>()
  for document in needs { documents.push_unique(:catalog(document)) }
  var papers = @papers()
  for paper_title in paper_titles {
    paper = papers.first_where(known => known.title == paper_title)
      else Paper { number: papers.size + 1, title: paper_title }
    documents.push_unique(:paper(paper))
    papers.push_unique(paper)
  }

  kind = ErrandKind.extra(Extra { number: last_number + 1, title, desk })
  added = Line { errand: Errand { kind, needs: documents, produces: [] }, progress: :waiting }
  lines = @lines + [added]
  if dead_end(lines, @is_from_abroad) is some(refusal) { return refusal }
  @lines = lines
  :done
}
