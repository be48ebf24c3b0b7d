# Reviews

## 2027-01-08, at 83279c7

**No bug found.** All of this was tried on the built server:
- About 44,000 random writes of every kind but tokens, with retries and kills. After each, every slip and
  the board were checked against the rules in NOTES.md.
- Six staff at once finishing 300 households through 33 kills. All 5,400 acknowledged stamps were kept,
  each by its own clerk, and nobody was seen at two windows.
- Each route as a stranger, a resident and a clerk; reused keys; malformed bodies; about 40 odd names.
- 50,000 visits, 200 of them with 20 extras and 100 papers. The slowest of five timed requests took
  6 ms, and a restart about 1 s. The retry of a 156 KB reply was exact.
- Data from the release before extras, data behind a link, and a second server on the same data. With
  each of the store's files cut short or removed, it either had every stamp or refused to start.

### For the owner to decide
Each follows from what README.md or NOTES.md says, but could hurt a resident. The worst are first.

1. **Someone who was left off the notice is told `finished`, unregistered.** Register `[40]`, and
   correct it to `[40, 38]`. The reply is 200 and `finished`, with no warning that the second person
   needs a visit of their own.
2. **A waiver can outlast its reason.** Register `[61, 3]` with `no_employer_insurance`. Waive
   `join_insurance` `with_dependents`, as "Insured by employer", and then correct the household to
   match. `get_child_medical_card` stays waived, though they brought the `employer_insurance` that it
   now needs, and they finish without the card. The other way round, a correction that drops `has_dog`
   and one that puts it back lose the dog's waiver.
3. **Going on gives way to an earlier ticket** (the open question in NOTES.md). Ticket 2 is at
   `get_certificate` with `register_seal` ready, when ticket 1 returns for a certificate.
   `stamp-and-next` gets 204, even though another clerk is free to take ticket 1. `my_number` then
   calls ticket 2, who has to walk back. The ticket for this request makes no such exception.
4. **One forgotten paper can keep a resident out of every queue,** despite rule 4. They leave, and the
   back office starts an extra that needs `paper_1`. They return with only `photo_id`, which is all
   that their `get_certificate` needs. The return gets 409 `document_in_use`, naming neither the paper
   nor the errand, and no window calls them. It works once the extra is released.
5. **A resident is told `finished` while the back office still needs their document.** Add a
   back-office extra that needs `photo_id` to a finished slip. It still says `finished`, and once they
   leave, the extra is called as if the ID were in the hall. If the clerk marks it missing, the slip
   changes to `fetch_documents`, after they've gone home.
6. **An old slip's origin can be guessed wrong,** despite rule 8. In the release before extras, stamp
   the notice of `[40]` from `another_town`, and correct it to `abroad`. After the upgrade, an extra
   that needs `pension_number` gets 201, and they're sent to fetch one. Entering the household again
   then gets `no_pension_number`. The opposite correction has such an extra wrongly refused.
7. **An extra can send a household from abroad for a `moving_out_certificate` or a
   `school_certificate`,** which it may have no way to get. Only the pension number is refused.
8. **An invisible character hides a name from a search.** `山田太郎` finds neither `山田` U+200B `太郎` nor
   one that starts with U+FEFF, as pasted text may. Yet a name of just U+200B is refused as blank.
9. **A retried call can give an errand that another clerk now holds,** if reception released it in
   between. A clerk who doesn't check `GET /work` would call that resident to a second window.

For whoever runs it: if the data folder is moved aside and a copy put in its place while the server
runs, writes still get 200, but aren't in the copy that the next start opens.

## 2027-01-08, at 7c3f888

**One minor bug.** This review looked where the one above didn't. On the built server, it tried:
- The plan for each age, and for 32,640 households. Each of their 1,728 different plans was worked
  with one document missing, corrected to another at random, and finished from its return list.
- About 18,000 searches, for each character's other cases, width and decomposed form in Unicode 14,
  and paging through lists and searches, with bad cursors too.
- Residents' tokens that were replaced, mistyped or deleted with their visit; 19 odd staff lists; and
  staff renamed or demoted while holding an errand. No resident's name or token was in the log.
- 500 rounds of races: one key sent six times, tokens against a stamp, extras against each other, going
  on against a waiver, a lost document or a correction, and a deletion against a call. Also 300 writes
  that hung up, half of them partway through the body, and were retried.
- Data and retry keys from four earlier builds, back to f17ada7, and going back to two of them.
- A write that couldn't be saved, and full memory. Each got 507, and stamps still worked.

Scenes that aren't committed tried a retry after nearly a day and a power cut, and a clock set back.
A deleted name was gone from the journal in two days, even with the server idle or off each night.

### Bug
1. **A search doesn't ignore the case of a Turkish ı or İ.**
   - Input: open visits for `Yılmaz Ayşe` and `İpek Kaya`. Search `GET /visits?name=` for
     `YILMAZ AYŞE`, and for `ipek kaya`.
   - Right answer: each finds its visit. It's the same name in another case, and README.md says that a
     search ignores case, with no exception there or in NOTES.md. `NGUYỄN THỊ ĐÀO` finds `Nguyễn Thị Đào`.
   - What it did: both got 200 and `{"visits":[]}`. Reception could then give someone who has lost
     their ticket a second visit, without their stamps or place.

### For the owner to decide
Each was reproduced, and may be meant, but could hurt a resident. The worst are first.

1. **A correction silently drops whatever the clerk doesn't enter again,** and no route shows what
   was entered before. Register `[35, 3]` with `no_employer_insurance`, `pregnant` and `has_dog`, and
   stamp `join_insurance`. Correct an age with `{"origin": "another_town", "ages": [35, 6]}`. The reply
   is 200, and they end `finished` without the insurance certificate that they applied for, the
   pension, the vouchers or the dog. Likewise, if one clerk adds `pregnant` and another then adds
   `has_dog`, the vouchers go.
2. **One register entry that can't be finished stops a back office of one.** Stamp the notices of
   tickets 1 and 2, and call and release ticket 1's `enter_register`, as when it needs an inquiry.
   Every call gives it again. It can't be waived, `no-show` gets `not_a_window`, and neither leaving nor
   a missing document holds it back. Ticket 2 is reached only while someone else holds that errand,
   short of a false stamp or deleting the visit.
3. **The retry of a refused write is carried out,** though README.md says that "the retry gets the
   first reply". While a resident is at a window, `leave` gets 409 `at_window`. After the stamp, the
   same request under the same key gets 200, and no window calls them. A refused `DELETE /visits/1`
   likewise deletes the visit and its new stamp. Nothing is done twice, so only README.md may be wrong.
4. **A window can't record a missing document while the back office is using it.** This is the other
   side of case 4 above. One clerk holds a back-office extra that needs `photo_id`, and another finds at
   `get_certificate` that it's missing. They and reception both get `document_in_use`. Once released,
   the resident is called for it again, without the ID, despite rule 3.
5. **Names that look alike are missed,** as NOTES.md allows. `Ｏ’Ｂｒｉｅｎ` (U+2019) doesn't find `O'Brien`,
   nor `Ｊｅａｎ−Ｌｕｃ` (U+2212) `Jean-Luc`, though a keyboard in full width may type those marks (rule 9).
   `辻 太郎` doesn't find the same name with a variation selector, U+E0100, after the `辻`.

For whoever runs it: starting from a backup gives out again the tickets issued since it was made, so two
households can hold one number. The earlier one's token gets 401. And when memory runs low, a retry can
get 409 `already_done` in place of its reply, as it did after about 14,000 keyed visits in 128 MB.
