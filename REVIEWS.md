# Reviews

## 2027-01-08, at 83279c7

**No bug found.** All of this was tried on the built server:
- About 44,000 random writes of every kind but tokens, with retries and kills. After each, every slip and
  the board were checked against the rules in NOTES.md.
- Six staff at once finishing 300 households through 33 kills. All 5,400 acknowledged stamps were kept,
  each by its own clerk, and nobody was seen at two windows.
- Each route as a stranger, a resident and a clerk; reused keys; malformed bodies; about 40 odd names.
- 50,000 visits, 200 of them with 20 extras and 100 papers. The slowest of five timed requests took
  6 ms, and a restart about 1 s. The retry of a 156 KB reply was exact.
- Data from the release before extras, data behind a link, and a second server on the same data. With
  each of the store's files cut short or removed, it either had every stamp or refused to start.

### For the owner to decide
Each follows from what README.md or NOTES.md says, but could hurt a resident. The worst are first.

1. **Someone who was left off the notice is told `finished`, unregistered.** Register `[40]`, and
   correct it to `[40, 38]`. The reply is 200 and `finished`, with no warning that the second person
   needs a visit of their own.
2. **A waiver can outlast its reason.** Register `[61, 3]` with `no_employer_insurance`. Waive
   `join_insurance` `with_dependents`, as "Insured by employer", and then correct the household to
   match. `get_child_medical_card` stays waived, though they brought the `employer_insurance` that it
   now needs, and they finish without the card. The other way round, a correction that drops `has_dog`
   and one that puts it back lose the dog's waiver.
3. **Going on gives way to an earlier ticket** (the open question in NOTES.md). Ticket 2 is at
   `get_certificate` with `register_seal` ready, when ticket 1 returns for a certificate.
   `stamp-and-next` gets 204, even though another clerk is free to take ticket 1. `my_number` then
   calls ticket 2, who has to walk back. The ticket for this request makes no such exception.
4. **One forgotten paper can keep a resident out of every queue,** despite rule 4. They leave, and the
   back office starts an extra that needs `paper_1`. They return with only `photo_id`, which is all
   that their `get_certificate` needs. The return gets 409 `document_in_use`, naming neither the paper
   nor the errand, and no window calls them. It works once the extra is released.
5. **A resident is told `finished` while the back office still needs their document.** Add a
   back-office extra that needs `photo_id` to a finished slip. It still says `finished`, and once they
   leave, the extra is called as if the ID were in the hall. If the clerk marks it missing, the slip
   changes to `fetch_documents`, after they've gone home.
6. **An old slip's origin can be guessed wrong,** despite rule 8. In the release before extras, stamp
   the notice of `[40]` from `another_town`, and correct it to `abroad`. After the upgrade, an extra
   that needs `pension_number` gets 201, and they're sent to fetch one. Entering the household again
   then gets `no_pension_number`. The opposite correction has such an extra wrongly refused.
7. **An extra can send a household from abroad for a `moving_out_certificate` or a
   `school_certificate`,** which it may have no way to get. Only the pension number is refused.
8. **An invisible character hides a name from a search.** `山田太郎` finds neither `山田` U+200B `太郎` nor
   one that starts with U+FEFF, as pasted text may. Yet a name of just U+200B is refused as blank.
9. **A retried call can give an errand that another clerk now holds,** if reception released it in
   between. A clerk who doesn't check `GET /work` would call that resident to a second window.

For whoever runs it: if the data folder is moved aside and a copy put in its place while the server
runs, writes still get 200, but aren't in the copy that the next start opens.
