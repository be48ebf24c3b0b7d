# One Visit, Many Windows

An HTTP service that replaces a Japanese town hall's stamped routing slip. Reception enters a
household's circumstances, and the service works out its errands and the documents that each needs
or produces. Clerks call the next ready resident or claim back-office tasks. Each resident sees where
to go next, and what to bring if they have to come back.

## Running it

    stet build
    export RECEPTION=$(openssl rand -hex 16) CLERK=$(openssl rand -hex 16)
    RECEPTION_TOKENS=rei:$RECEPTION CLERK_TOKENS=aoki:$CLERK tmp/main &

Each list is `name:token` pairs, separated by commas. It listens on `HOST` and `PORT`
(127.0.0.1:8080), and keeps its data in the folder `DATA` (data/). It opens data from before extras
and waivers, but going back to a release from then takes a backup, so make one first.

Sato moves in with a dog, but without its papers:

    api() { curl -s -H "Authorization: Bearer $1" -X "$2" "127.0.0.1:8080$3" "${@:4}"; echo; }
    api $RECEPTION POST /visits --json '{"name": "Sato",
      "household": {"origin": "another_town", "ages": [34], "circumstances": ["has_dog"]},
      "brought": ["photo_id", "moving_out_certificate"]}'
    SATO=$(api $RECEPTION POST /visits/1/token | grep -o '[0-9a-f]\{32\}')
    api $CLERK POST /desks/residents/call
    api $SATO GET /slip    # "Please go to Window 1: Residents."
    api $CLERK POST /visits/1/errands/file_move_in/stamp
    api $CLERK POST /desks/back_office/call
    api $SATO GET /slip    # fetch_documents: dog_papers is missing, and bring photo_id again

Sato also has a disability certificate to update, and the dog turns out to be registered already:

    api $CLERK POST /visits/1/errands --json '{"title": "Update a disability certificate",
      "desk": "welfare", "needs": ["resident_record"], "papers": ["障害者手帳"]}'
    api $CLERK PUT /visits/1/errands/register_dog/waiver --json '{"reason": "Registered by microchip"}'
    api $SATO GET /slip    # extra_1 is blocked by paper_1, which is now all that's on the list

## The API

Reception may also do all that a clerk may. A write can be retried safely for a day under an
`idempotency-key` header. The retry gets the first reply, unless that was a refusal, in which case the
write is tried afresh. A call may have been released since, so check `GET /work` after retrying one. A
token isn't shown twice: its retry gets 409 `already_done`, so ask for another under a new key.

| Who | Request | What it does |
|-|-|-|
| Reception | `POST /plan` | Takes a household, and lists its errands and the documents to ask for. Saves nothing |
| Reception | `POST /visits` | Takes `name`, `household` and `brought`, and gives out the next ticket |
| Reception | `POST /visits/:ticket/token` | Gives the resident a token, in place of any earlier one |
| Reception | `POST /visits/:ticket/return` | Takes all that they've `brought` this time, and puts them back in the queues |
| Reception | `DELETE /visits/:ticket` | Deletes a visit that has nothing under way |
| Clerk | `POST /desks/:desk/call` | Starts the most senior ready errand, or replies 204. A clerk holds one at a time |
| Clerk | `POST /desks/back_office/call?skip=1,4` | The same, but passes over those tickets. See below |
| Clerk | `GET /work` | The errand that the clerk holds, or 204 |
| Clerk | `POST /visits/:ticket/errands/:errand/stamp` | Finishes that errand |
| Clerk | `POST /visits/:ticket/errands/:errand/stamp-and-next` | Stamps it, and starts that visit's next errand at the same desk, or replies 204. See below |
| Clerk | `POST /visits/:ticket/errands/:errand/release` | Puts it back in its queue. Reception may do this to anyone's |
| Clerk | `POST /visits/:ticket/errands/:errand/no-show` | Releases it, and records that the resident has left |
| Clerk | `DELETE /visits/:ticket/documents/:document` | Marks a document missing, and releases the clerk's errand if that needs it. See below |
| Clerk | `PUT /visits/:ticket/documents/:document` | Marks it as brought |
| Clerk | `POST /visits/:ticket/leave` | Stops the windows calling them. The back office carries on |
| Clerk | `PUT /visits/:ticket/household` | Corrects the household, and keeps its ticket, stamps and extras. See below |
| Clerk | `POST /visits/:ticket/errands` | Adds an extra with a `title`, a `desk`, and any `needs` and `papers` |
| Clerk | `PUT /visits/:ticket/errands/:errand/waiver` | Waives an errand for a `reason`, and `with_dependents` those that wait for it |
| Clerk | `DELETE /visits/:ticket/errands/:errand/waiver` | Puts that one errand back to waiting |
| Clerk | `GET /visits/:ticket` | A slip |
| Clerk | `GET /visits?name=&from=&limit=` | Visits, newest first. Each parameter can be left out, and `from` is the last page's `next` |
| Resident | `GET /slip` | Their own slip |
| Anyone | `GET /board` | The tickets that each desk is serving, and how many are waiting |
| Anyone | `GET /healthz` | Whether the server is up |

**A household** has an `origin` (`another_town` or `abroad`), everyone's `ages`, and any of these
`circumstances`: `has_my_number_cards`, `no_employer_insurance`, `pregnant`, `has_dog`, `wants_seal`
and `wants_certificate`. src/catalog.stet lists the desks, documents and errands, and
src/household.stet says who needs which.

**A saved slip keeps its needs until it's corrected.** If one from an earlier release asks a household
from abroad for a pension number, enter the same household again, and it asks for passports instead.

**A correction** is the whole household again, with all of its circumstances. Beside `ages`, it may
have `drop`, a list of errand ids. If nothing else refuses it, but it would remove a waiting errand
that `drop` doesn't list, it gets 409 `drops_errands`, whose message names each one. A waived errand
needn't be listed, and listing one that wouldn't be removed does nothing.

**A correction gets `never_issued`** if ending a waiver would leave that errand waiting for another
that's waived, so the clerk restores the other first.

**A correction never reopens a stamped errand.** So someone who was left off a stamped move-in notice
needs a visit of their own. A correction won't register them, even though it adds their other errands.

**A document that's now missing,** after a return or because it's marked so, puts each back-office
errand that's using it back to waiting, and frees its clerk. If a window is using it, the reply is 409
`document_in_use` and nothing is released, unless it's that window's clerk who marks it missing.

**A skip** gets the back office past an errand that it can't finish yet. It affects that call alone, so
a skipped visit keeps its place. Tickets that aren't in the queue are ignored. More than twenty, one
that isn't a whole number, or `skip` at a window gets 400. This is the only exception to seniority.

**Going on** with `stamp-and-next` takes no body, and is refused just as `stamp` is. In the same step
as the stamp, it starts that visit's first ready errand at the same desk, and replies with it as a
call does. It works in the back office too, even if the resident has left. If no errand is ready
there, **or the desk could call an earlier ticket now**, the reply is 204: the stamp stands, and the
clerk is free. An earlier ticket that a window can't call, being busy or away, doesn't stop it, but one
that a call has skipped does.

**An extra** is an errand that the catalog lacks. It goes last, as `extra_1` and so on up to
`extra_20`, and produces nothing. Its `needs` are documents of the catalog. Its `papers` are up to five
titles of the household's own documents that the catalog lacks, which become `paper_1` and so on, on
that slip alone. The same title, letter for letter, is the same paper. A new one starts as missing,
and is marked and brought back like any other document. A title, like a name or a reason, isn't blank
and has at most 200 characters.

**A waived errand** stays on the slip, and issues nothing. Queues, directions, the return list and
`errands_left` ignore it. A correction keeps it waived if the household still has it with the same
needs. If the documents that it needs change, the waiver ends and the errand is waiting. A waiver is
refused with the first that applies of `required_errand` (the move-in notice and the register),
`already_stamped`, `errand_under_way` (someone else holds it) and `needed_by_others`, whose message
names them. An addition, restoration or correction gets `never_issued` if it would leave an errand
waiting for a document that no unwaived errand produces, or `no_pension_number` if it would leave an
extra asking a household from abroad for one.

**A search** by `name` has to match the whole name. It ignores case, spaces, character width and the
difference between hiragana and katakana, so `ｺﾞﾄｳ` and `ごとう` both find `ゴトウ`. Voicing marks and
small kana count. In names and searches alike:
- I, i, İ and ı are one letter, whether İ is typed as one character or two. Other accents count.
- Control characters, variation selectors, U+00AD, U+200B to U+200F, U+2060 and U+FEFF are ignored.
- U+2018 and U+2019 match `'`. U+2010 to U+2015 and U+2212 match `-`, but the long vowel mark `ー` doesn't.

No other look-alikes match. A search doesn't guess at kanji variants or readings: neither `斉藤` nor
`さいとう` finds `斎藤`. A name is always shown as it was entered.

**A slip** has:
- `next`, with a `message` and an `action`: `go_to` or `wait_at` a `desk`, `wait_for_back_office`,
  `fetch_documents`, `return_to_reception` or `finished`. `wait_at` names the window with the fewest
  ahead, and `queues` has the count for each.
- `missing` and `bring_again`, which together are the list for a return.
- `errands`, each with a `status`: `blocked` (by the documents in `blocked_by`), `pending` (on other
  errands), `ready`, `in_progress`, `done` or `waived`. A waived one has a `waiver`, with its `clerk`,
  `at` and `reason`, which the resident sees too.

A refusal is `{"error": code, "message": …}`. Besides those above, the service's own 409s are
`already_working`, `not_started`, `not_a_window`, `at_window`, `outdated_slip` and `too_many_errands`.

## What's proved, and what isn't

These are proved, taking the store's word for how its tables and indexes work. The numbers are the
rules in NOTES.md. An errand is *open* if it's neither stamped nor waived. A sentence with a † is proved
only of slips made with today's catalog, and not of one that a release with another catalog saved.

**Of every stored slip, whichever route changes it:**
- It never has a resident at two windows, or at one after they've left (1).
- An errand that's under way has all of the documents that the slip lists for it, each brought or
  produced by a stamped errand (3).
- No stamp is removed or changed, short of deleting the whole visit (6).
- No errand is on it twice (6).†
- Each document that the town has to issue for an open errand comes from an errand that's stamped, or
  open and earlier on the slip (10).†
- If it's recorded as from abroad, no open extra needs a pension number (8). For a slip from before
  extras, that record is a guess, which can be wrong if its origin was corrected.
- A new visit's ticket is higher than any given out before (2).

**Of the functions that the routes call:**
- A waiting errand can start exactly when the documents that it needs exist and, for a window, the
  resident is here and free. No other document holds it up (4). A waived errand can't start, is in no
  queue and issues nothing (11).
- A desk's call takes the lowest ticket that it doesn't skip with an errand that can start there, finds
  nobody only if there's none, and changes no other visit. No window's call skips a ticket (2).
  package.stet lets only the queue's code start an errand. Reading `skip` is only tested.
- Going on stamps the errand whether or not another follows (14). It starts the visit's first ready
  errand at that desk, unless there's none or the desk could call a lower ticket (2). It changes no
  other errand or visit. If it starts one at a window, no window can call that resident while that
  errand is under way (13).
- An errand's `blocked_by` is exactly the missing documents that it needs, itself or through other
  open errands. A waiting errand that isn't ready is `blocked` if there are any, or else `pending` (4).
- The return list is exactly the household's own documents, papers included, that its open errands
  need (11). Someone who brings them all is taken back (5). From then until they're done, one of their
  errands is always under way or able to start, unless they leave, lose a document or have their
  errands changed.†
- A change to what was brought is only refused for taking away a document that a window is using (16),
  and then changes nothing. Otherwise it releases exactly the back-office errands that now lack one.
  That a window's clerk first releases their own errand is only tested.
- A correction keeps every extra, and every errand that's stamped or under way, as it was (6). The rest
  become exactly the household's other errands, with their new needs. Each keeps any waiver that it had
  exactly if its needs are the same. It leaves no errand waiting for a document that the town won't
  issue (10). On a slip with no extra or waiver, it's refused only for `drops_errands`, or if it would
  change or drop an errand that's under way.†
- A correction removes no waiting errand that `drop` doesn't list (15). It only gets `drops_errands` if
  it would, and the refusal lists exactly those errands. Matching an errand to its id is only tested.
- An addition puts one waiting extra last, with its title and desk, and changes no other errand.
- A waiver is refused for just the four reasons above, in that order. Otherwise it waives the errand
  and exactly the open ones that wait for it, unless it was waived already. It never takes an errand
  from another clerk.†
- A restoration changes only its own errand. It gets `never_issued` only for a document that this
  errand needs.†
- Adding, waiving and restoring change neither what was brought nor whether the resident is here, and
  a refused one changes no errand.
- No unstamped errand of the catalog, on a new or corrected slip, asks a household from abroad for a
  pension number, a moving-out certificate or a school's certificate (8). An extra may ask for the
  last two.
- A resident is given the first of these directions that applies:
  - `go_to`, if a window has called them.
  - `finished`, if no window needs them and the back office lacks none of their own documents. It may
    still have work to do with one that they brought.
  - `wait_at` their shortest queue, if they're in one.
  - `fetch_documents`, if every errand that's left at a window is blocked, or none is left (12).
  - `return_to_reception`, if they've left.
  - `wait_for_back_office`. The back office then has work for them.†
- A place in a window's queue counts the lower tickets that have a ready errand there, busy or not, and
  leaves out those who have left. The board has each queue's length, and the tickets being served.
- Changing a household's name changes neither the board nor anyone else's slip (7). That doesn't
  cover the rest of a visit, signing in, refusals or timing.

**Checked on every change:** a clerk holds only one errand.

**Only tested:**
- Which errands a household gets, at which desks, and what each needs. They're compared with a second
  copy of the rules in src/paper_rules.tests, which notices a slip but not a rule that's wrong in both.
- That each route makes the right change, and replies with what was worked out. Random days of calls,
  skips, going on, corrections, extras, waivers, lost documents, deletions and crashes compare the
  calls, slips and board with a paper model's.
- What an extra needs, and how extras and papers are numbered and ordered.
- That no addition or restoration is refused without cause, nor any correction of a slip that has
  extras or waivers. That `drops_errands` comes after a correction's other refusals.
- That data from before extras opens as it was, and where its households are taken to come from.
- That a search finds a name however it's typed, and no other name (9), in saved visits too.
- Who may see and do what, including that a token shows only its own slip, and that no refusal
  depends on another household's name (7).
- That nothing is lost or done twice under races, crashes and disk faults. That includes that nothing
  comes between a stamp and the errand that follows it (13), and that a retry repeats neither (14).
