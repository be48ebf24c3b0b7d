# Notes

## Rules that must always hold
1. I'm never called to two windows at once, or to any window after I've left.
2. I keep my place in every queue while I'm busy elsewhere: once I'm free, nobody who came after me
   is called before me, unless that very call skips my ticket in the back office. If I go home, miss a
   call or am skipped, I keep my ticket and its seniority.
3. No errand of mine is called before all the documents that it needs exist.
4. A missing document holds up only the errands that depend on it.
5. If I come back with what my list says, papers included, I can finish, and the list has nothing
   that I don't need.
6. A stamp on my slip is never lost, and I never do an errand twice. A correction never reopens a
   stamped errand.
7. Only I and the staff can see my slip. The board needs no token. It may show tickets and counts by
   desk, as a waiting room's display does, and never a name or an errand.
8. If I come from abroad, a slip that's made or corrected never asks me for a pension number, and nor
   does an extra.
9. Staff find my visit whether my name is typed in full or half width, in hiragana or in katakana.
10. Whatever is added, waived, restored or corrected, I'm never left waiting for a document that the
    town won't issue.
11. A waived errand is never called, never counts as a stamp, and puts nothing on my list.
12. If only the back office is left, and it lacks one of my documents, I'm told `fetch_documents`.
13. When my clerk goes on to my next errand, no other window can call me in between.
14. My stamp stands whether or not another errand follows it, and a retry never stamps or starts a
    second one.
15. No correction takes a waiting errand off my slip unless the clerk names it.
16. Back-office work never stops staff from recording which documents I have.

## Other rules
- Every staff member can see every visit, and work at any desk. Any number can share a desk.
- Staff are told apart by their names in the two token lists, so each person needs their own. The
  server won't start if a name or a token is in both. A name that's twice in one list is one person.
- A call is for one errand. A resident with two at one window is called for each, in the slip's order,
  unless their clerk goes on with `stamp-and-next`. That starts the visit's first ready errand at the
  same desk, and never another visit's.
- `stamp-and-next` gives way to any earlier ticket that the desk could call, even one that a call has
  skipped.
- The twenty tickets of a `skip` are counted as they're sent, repeats included. Each is just digits, so
  a sign or a space gets 400, as does a second `skip`. An empty `skip=` is the same as none.
- A window never waits for a senior resident who is busy elsewhere. It calls the next who is free.
- Nothing times out. A call stands until staff end it, and a resident who slips away stays in the
  queues until they miss a call.
- The town keeps the documents that it issues on file, so they're never on a return list.
- A document that goes missing after its errand was stamped doesn't undo the stamp.
- The catalog's errands and documents are the town's own. Any staff member can add up to twenty extras
  to one slip, and waive or restore any unstamped errand but the move-in notice and the register.
- An extra is never removed, so one that was added by mistake is waived, and still counts toward the
  twenty. Its papers can still be marked as brought. A twenty-first gets `too_many_errands` whatever
  it needs.
- An extra's five papers are counted as they're sent, repeats included. A paper is never taken for a
  document of the catalog, even if it has that title.
- Reception can't waive an errand that someone else holds, but can release it first.
- Errands go by the ages that reception enters: child benefits up to 18, school from 6 to 15, the
  pension from 20 to 59, national health insurance up to 74, care insurance from 65, and insurance
  for the elderly from 75. The school year's April cutoff is left to the clerk.
- The pension needs the resident record, and passports from a household that comes from abroad, or a
  pension number from one that comes from another town. If an extra needs the pension number of
  someone who is returning to Japan, a clerk can list it as a paper.
- A slip keeps the needs that it was made with until it's corrected, even if a later release changes
  them. A correction is refused if it needs a document that an errand now issues, but didn't when it
  was stamped.
- Correcting a household keeps its stamped errands, even those that it no longer needs, and all of its
  extras. The slip then has the errands that are stamped or under way, the household's others, waived
  or not, and the other extras. A waiver goes with its errand, so one that a later correction brings
  back is waiting.
- An id in `drop` gets 400 unless it's an errand of the catalog or starts with `extra_`.
- A stamp made by mistake, or an `outdated_slip`, takes a new visit and a new ticket.
- Ticket numbers never start again, and aren't reused after a visit is deleted.
- A visit is kept until reception deletes it. For a day or two after that, it may still be in the
  store's files, or in a reply that's kept for a staff member's retry.
- Ages and circumstances aren't stored, though the errands give some of them away. The origin is. A
  slip from before extras is taken to be from abroad if any of its errands needs passports.
- A voicing mark that's typed by itself, as in コ゛, matches the voiced kana. Characters that differ by
  more than width, such as ① and 1, don't match, and nor do the rare kana beyond U+FFFF.
- A name has at most 200 characters. A search may have more, if it's within that once its spaces and
  ignored characters are dropped, and its voicing marks are joined to their kana.
- A dot above an i is ignored even if the i also has a mark below, but not if it's above another accent.
- Names that have only ignored characters all match each other.
