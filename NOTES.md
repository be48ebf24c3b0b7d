# Notes

## Rules that must always hold
1. I'm never called to two windows at once, or to any window after I've left.
2. I keep my place in every queue while I'm busy elsewhere: once I'm free, nobody who came after me
   is called before me, unless that very call skips my ticket in the back office. If I go home, miss a
   call or am skipped, I keep my ticket and its seniority.
3. No errand of mine is called before all the documents that it needs exist.
4. A missing document holds up only the errands that depend on it.
5. If I come back with what my list says, papers included, I can finish, and the list has nothing
   that I don't need.
6. A stamp on my slip is never lost, even to a correction or a document that goes missing later, and I
   never do an errand twice.
7. Only I and the staff can see my slip. The board needs no token. It may show tickets and counts by
   desk, as a waiting room's display does, and never a name or an errand.
8. If I come from abroad, a slip that's made or corrected never asks me for a pension number, and nor
   does an extra.
9. Staff find my visit whether my name is typed in full or half width, in hiragana or in katakana.
10. Whatever is added, waived, restored or corrected, I'm never left waiting for a document that the
    town won't issue.
11. A waived errand is never called, never counts as a stamp, and puts nothing on my list.
12. If only the back office is left, and it lacks one of my documents, I'm told `fetch_documents`.
13. `stamp-and-next` is one step. No other window can call me in between, my stamp stands whether or
    not another errand follows it, and a retry never stamps or starts a second one.
14. No correction takes a waiting errand off my slip unless the clerk names it.
15. Back-office work never stops staff from recording which documents I have.

## Other rules

### Who gets which errands
- Errands go by the ages that reception enters: child benefits up to 18, school from 6 to 15, the
  pension from 20 to 59, national health insurance up to 74, care insurance from 65, and insurance
  for the elderly from 75. The school year's April cutoff is left to the clerk.
- The pension needs the resident record, and passports from a household that comes from abroad, or a
  pension number from one that comes from another town. If an extra needs the pension number of
  someone who is returning to Japan, a clerk can list it as a paper.

### Tickets and calls
- Short of starting from a backup, ticket numbers never start again, and aren't reused after a visit is
  deleted.
- A visit's ready errands at one desk are called in the slip's order.
- Nothing times out. A call stands until staff end it, and a resident who slips away stays in the
  queues until they miss a call.
- A stamp made by mistake, or an `outdated_slip`, takes a new visit and a new ticket.

### Extras and corrections
- An extra is never removed, so one that was added by mistake is waived, and still counts toward the
  twenty. Its papers can still be marked as brought.
- A paper is never taken for a document of the catalog, even if it has that title.
- A corrected slip has first the errands that are stamped or under way, even stamped ones that the
  household no longer needs, then the household's others, waived or not, and then the other extras.
- A waiver goes with its errand, so one that a correction removes and a later one brings back is waiting.

### Requests
- A skip's twenty tickets and an extra's five papers are counted as they're sent, repeats included.
- A ticket in a `skip` is just digits, so a sign or a space gets 400, as does a second `skip`. An empty
  `skip=` is the same as none.
- An id in `drop` gets 400 unless it's an errand of the catalog or starts with `extra_`.

### Searches
- A voicing mark that's typed by itself, as in コ゛, matches the voiced kana. Characters that differ by
  more than width, such as ① and 1, don't match, and nor do the rare kana beyond U+FFFF.
- A search may have more than a name's 200 characters, if it's within that once its spaces and ignored
  characters are dropped, and its voicing marks are joined to their kana.
- A dot above an i is ignored even if the i also has a mark below, but not if it's above another accent.
- Names that have only ignored characters all match each other.
