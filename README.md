# One Visit, Many Windows

Moving into a Japanese town can mean visiting several windows of the town hall, with a paper slip that
each clerk stamps. This HTTP service replaces that slip. Reception enters a household's circumstances,
and the service works out what the household has to do. Clerks call whoever is ready next, and each
resident sees where to go, and what to bring if they have to come back.

Each household's **visit** has a **ticket** and a **slip**. Tickets are numbered in order of arrival,
and the lowest goes first in every queue. The slip lists the visit's **errands**. An errand is done at
one **desk**, which is either a window or the back office, where clerks work without the resident. It
needs some **documents**, which the household brings or the town issues. An errand is *waiting* until a
clerk calls it, *under way* while that clerk holds it, and then *stamped*, which issues whatever it
produces.

## Try it

You need `stet`, `curl`, `jq` and `openssl`. Run these blocks in order, in one Bash shell in this folder.
The first builds the server and starts it on empty data, with one receptionist and one clerk.

```bash
stet build
RECEPTION=$(openssl rand -hex 16) CLERK=$(openssl rand -hex 16)
DATA=$(mktemp -d) RECEPTION_TOKENS=rei:$RECEPTION CLERK_TOKENS=aoki:$CLERK tmp/main &> server.log &
SERVER=$!
curl -s -o /dev/null --retry 5 --retry-connrefused 127.0.0.1:8080/healthz
api() { curl -s -H "Authorization: Bearer $1" -X "$2" "127.0.0.1:8080$3" "${@:4}"; }
```

Sato moves in with a dog, but without its papers. Reception opens a visit, and gives Sato a token with
which to follow the slip. Each comment shows what the command above it prints.

```bash
api $RECEPTION POST /visits --json '{"name": "Sato",
  "household": {"origin": "another_town", "ages": [34], "circumstances": ["has_dog"]},
  "brought": ["photo_id", "moving_out_certificate"]}' | jq -c '[.ticket, .errands[].errand]'
# [1,"file_move_in","enter_register","register_dog"]
SATO=$(api $RECEPTION POST /visits/1/token | jq -r .token)
```

A clerk calls Sato for the move-in notice, and stamps it. The back office then enters the household in
the register.

```bash
api $CLERK POST /desks/residents/call | jq -r .errand
# file_move_in
api $SATO GET /slip | jq -r .next.message
# Please go to Window 1: Residents.
api $CLERK POST /visits/1/errands/file_move_in/stamp > /dev/null
api $CLERK POST /desks/back_office/call | jq -r .errand
# enter_register
api $CLERK POST /visits/1/errands/enter_register/stamp > /dev/null
```

Only the dog is left, so Sato goes home with a list: fetch its papers, and bring the photo ID again.

```bash
api $SATO GET /slip | jq -c '[.next.action, .missing[].document, .bring_again[].document]'
# ["fetch_documents","dog_papers","photo_id"]
api $CLERK POST /visits/1/leave > /dev/null
```

Sato comes back with both, under the same ticket, and finishes.

```bash
api $RECEPTION POST /visits/1/return --json '{"brought": ["photo_id", "dog_papers"]}' > /dev/null
api $CLERK POST /desks/animals/call | jq -r .errand
# register_dog
api $CLERK POST /visits/1/errands/register_dog/stamp | jq -r .next.message
# You have no more windows to visit.
kill $SERVER
```

## A visit, from arrival to finish

Callers sign in with a bearer token. Every staff member can see every visit and work at any desk, and
any number can share a desk. Reception may also do all that a clerk may.

### Arriving

| Who | Request | What it does |
|-|-|-|
| Reception | `POST /plan` | Takes a household, and lists its errands and the documents to ask for. Saves nothing |
| Reception | `POST /visits` | Takes `name`, `household` and `brought`, and gives out the next ticket |
| Reception | `POST /visits/:ticket/token` | Gives the resident a token, in place of any earlier one |

A household has an `origin` (`another_town` or `abroad`), everyone's `ages`, and any of these
`circumstances`: `has_my_number_cards`, `no_employer_insurance`, `pregnant`, `has_dog`, `wants_seal`
and `wants_certificate`. The town's *catalog* of desks, documents and errands is in src/catalog.stet,
and src/household.stet says who needs which.

### Seeing where to go

| Who | Request | What it does |
|-|-|-|
| Resident | `GET /slip` | Shows their own slip |
| Anyone | `GET /board` | Shows the tickets that each desk is serving, and how many are waiting |

A slip's `next` has a `message` and an `action`, which is the first of these that applies:

| Action | When it's given |
|-|-|
| `go_to` | A window has called them. `desk` says which |
| `finished` | No window needs them, and the back office lacks none of their own documents. It may still have work to do with one that they brought |
| `wait_at` | They're in a window's queue. `desk` is the one with the fewest ahead, and `queues` has the count for each |
| `fetch_documents` | Every errand that's left at a window is blocked by a missing document, or none is left there |
| `return_to_reception` | They've left |
| `wait_for_back_office` | None of the above applies |

Each of the slip's `errands` has a `status`. A waiting one is `ready`, `pending` on other errands, or
`blocked` by the documents in `blocked_by`. The others are `in_progress`, `done` or `waived`.

### Being called

| Who | Request | What it does |
|-|-|-|
| Clerk | `POST /desks/:desk/call` | Starts the ready errand with the lowest ticket, or replies 204 |
| Clerk | `POST /desks/back_office/call?skip=1,4` | Does the same, but passes over those tickets |
| Clerk | `GET /work` | Shows the errand that the clerk holds, or replies 204 |
| Clerk | `POST /visits/:ticket/errands/:errand/stamp` | Finishes that errand |
| Clerk | `POST /visits/:ticket/errands/:errand/stamp-and-next` | Stamps it, and starts that visit's next errand at the same desk, or replies 204 |
| Clerk | `POST /visits/:ticket/errands/:errand/release` | Puts it back in its queue. Reception may do this to anyone's |
| Clerk | `POST /visits/:ticket/errands/:errand/no-show` | Releases it, and records that the resident has left |

A call is for one errand, and a clerk holds one at a time. A window doesn't wait for a resident who is
busy at another. It calls the next who is free, and the busy one keeps their place.

**`stamp-and-next`** saves a resident with two errands at one desk from being called for each. It takes
no body, and is refused just as `stamp` is. In the same step as the stamp, it starts that visit's first
ready errand at the desk, and replies with it as a call does. It works in the back office too, even if
the resident has left. If no errand is ready there, or the desk could call an earlier ticket now, the
reply is 204: the stamp stands, and the clerk is free. An earlier ticket that a window can't call, being
busy or away, doesn't stop it, but one that a call has skipped does.

**A skip** gets the back office past an errand that it can't finish yet, and is the only exception to
the order of tickets. It lists up to twenty, and any that aren't in the queue are ignored. It affects
that call alone, so a skipped visit keeps its place.

### Going home for a document

| Who | Request | What it does |
|-|-|-|
| Clerk | `DELETE /visits/:ticket/documents/:document` | Marks a document missing, and releases the clerk's errand if that needs it |
| Clerk | `PUT /visits/:ticket/documents/:document` | Marks it as brought |
| Clerk | `POST /visits/:ticket/leave` | Stops the windows calling the resident. The back office carries on |
| Reception | `POST /visits/:ticket/return` | Takes all that they've `brought` this time, and puts them back in the queues |

A slip's `missing` and `bring_again` are together the list for a return. The town keeps the documents
that it issues on file, so they're never on that list.

A document that's now missing, after a return or because it's marked so, puts each back-office errand
that's using it back to waiting, and frees its clerk. If a window is using it, only that window's clerk
can mark it missing.

### Changing the errands

| Who | Request | What it does |
|-|-|-|
| Clerk | `PUT /visits/:ticket/household` | Corrects the household, and keeps its ticket, stamps and extras |
| Clerk | `POST /visits/:ticket/errands` | Adds an extra with a `title`, a `desk`, and any `needs` and `papers` |
| Clerk | `PUT /visits/:ticket/errands/:errand/waiver` | Waives an errand for a `reason`, and `with_dependents` those that wait for it |
| Clerk | `DELETE /visits/:ticket/errands/:errand/waiver` | Restores that one errand, so that it's waiting again |

#### Extras

An extra is an errand that the catalog lacks, such as this one:

```json
{"title": "Update a disability certificate", "desk": "welfare",
  "needs": ["resident_record"], "papers": ["障害者手帳"]}
```

It goes last, as `extra_1` and so on up to `extra_20`, and produces nothing. Its `needs` are documents
of the catalog. Its `papers` are up to five titles of the household's own documents that the catalog
lacks, which become `paper_1` and so on, on that slip alone. The same title, letter for letter, is the
same paper. A new one starts as missing, and is marked and brought back like any other document.

#### Waivers

Staff can waive any unstamped errand but the move-in notice and the register. It stays on the slip with
a `waiver`, whose `clerk`, `at` and `reason` the resident sees too. It issues nothing, and the queues,
the directions, the return list and `errands_left` ignore it.

#### Corrections

A correction is the whole household again, with all of its circumstances. So that nothing is lost by
accident, it only removes a waiting errand if its id is in `drop`, a list that goes beside `ages`. A
waived errand needn't be listed, and listing one that wouldn't be removed does nothing.

A correction never reopens a stamped errand. So **someone who was left off a stamped move-in notice
needs a visit of their own.** A correction won't register them, even though it adds their other errands.

An errand stays waived if the household still has it with the same needs. If the documents that it needs
change, the waiver ends and the errand is waiting. A correction gets `never_issued` if ending a waiver
would leave that errand waiting for another that's waived, so the clerk restores the other first.

### Finding and deleting a visit

| Who | Request | What it does |
|-|-|-|
| Clerk | `GET /visits/:ticket` | Shows a slip |
| Clerk | `GET /visits?name=&from=&limit=` | Lists visits, newest first, each with its `errands_left` |
| Reception | `DELETE /visits/:ticket` | Deletes a visit that has nothing under way |

Each of the list's parameters can be left out. `limit` is from 1 to 200, and 50 by default. If there are
more visits, the reply has a `next`, which you send as `from` to get them.

A search by `name` has to match the whole name. It ignores case, spaces, character width and the
difference between hiragana and katakana, so `ｺﾞﾄｳ` and `ごとう` both find `ゴトウ`. Voicing marks and
small kana count. In names and searches alike:
- I, i, İ and ı are one letter, whether İ is typed as one character or two. Other accents count.
- Control characters, variation selectors, U+00AD, U+200B to U+200F, U+2060 and U+FEFF are ignored.
- U+2018 and U+2019 match `'`. U+2010 to U+2015 and U+2212 match `-`, but the long vowel mark `ー` doesn't.

No other look-alikes match. A search doesn't guess at kanji variants or readings: neither `斉藤` nor
`さいとう` finds `斎藤`. A name is always shown as it was entered.

## Retries

A write can be retried safely for a day under an `idempotency-key` header. The retry gets the first
reply, unless that was a refusal, in which case the write is tried afresh. A call may have been released
since, so check `GET /work` after retrying one.

## Refusals

A refusal is `{"error": code, "message": …}`, and changes nothing.

| Status | When it's given |
|-|-|
| 400 | The body or the query isn't valid. For example, a name, title or reason is blank or has over 200 characters, or a `skip` is sent to a window or isn't up to twenty whole numbers |
| 401 | The token is missing or unknown |
| 403 | The route isn't for this caller, or they may not end that errand because another clerk holds it |
| 404 | The route, desk, visit, errand or document in the path doesn't exist |
| 413 | The body is over 64 KiB |
| 409 | The request can't be carried out now, and its code is one of those below |

| Code | Given to | Why |
|-|-|-|
| `already_working` | A call | The clerk already holds an errand |
| `not_started` | A stamp, release or no-show | The errand isn't under way |
| `not_a_window` | A no-show | The errand is in the back office |
| `at_window` | Leaving | A window has called the resident |
| `document_in_use` | A return, or marking a document missing | A window is using a document that would be lost |
| `too_many_errands` | An extra | The slip already has twenty |
| `required_errand` | A waiver | The errand is the move-in notice or the register |
| `already_stamped` | A waiver | The errand is stamped |
| `errand_under_way` | A waiver | Someone else holds the errand. Reception can release it first |
| `errand_under_way` | A correction or a deletion | It would change or remove an errand that's under way |
| `needed_by_others` | A waiver without `with_dependents` | Other errands wait for this one, and the message names them |
| `outdated_slip` | A correction | It needs a document that an errand now issues, but didn't when it was stamped |
| `never_issued` | An extra, a restoration or a correction | It would leave an errand waiting for a document that no unwaived errand produces |
| `no_pension_number` | An extra, a restoration or a correction | It would leave an extra asking a household from abroad for a pension number |
| `drops_errands` | A correction | It would remove waiting errands that `drop` doesn't list, and the message names them |
| `already_done` | A retry | The write was done, but its reply wasn't kept. A token isn't shown twice, so ask for another under a new key |
| `key_reused` | Any write | The caller has already used its `idempotency-key` for a different request |

A waiver, an extra or a correction that has several faults gets the first of its codes in this table.

## What's proved, and what's only tested

What's proved (by `stet prove`) holds for every input, while a test (`stet test --scripts`) only tries
some. The proofs take the store's word for how its tables and indexes work. The numbers in brackets
are the rules in NOTES.md. An errand is *open* if it's neither stamped nor waived. A sentence with a † is
proved only of slips made with today's catalog, and not of one that a release with another catalog saved.

### Proved of every stored slip

These hold whichever route changes the slip, including any that's added later.
- A resident is never at two windows, or at one after they've left (1).
- A new visit's ticket is higher than any that the stored data has given out before (2).
- An errand that's under way has all of the documents that the slip lists for it, each brought or
  produced by a stamped errand (3).
- No stamp is removed or changed, short of deleting the whole visit (6). No errand is on a slip twice.†
- If a household is recorded as from abroad, no open extra needs a pension number (8). For a slip from
  before extras, that record is a guess (see Upgrades).
- Each document that the town has to issue for an open errand comes from an errand that's stamped, or
  open and earlier on the slip (10).†

### Proved of each step

These are proved of the functions that the routes call. That a route calls them rightly is only tested.

**Residents are called in turn.**
- A waiting errand can start exactly when the documents that it needs exist and, for a window, the
  resident is here and free. No other document holds it up (4). A waived errand can't start, is in no
  queue and issues nothing (11).
- Of the tickets that a desk can serve and doesn't skip, a call takes the lowest. It finds nobody only
  if there's none, and changes no other visit. No window's call skips a ticket (2), and package.stet
  lets only the queue's code start an errand. Reading `skip` is only tested.
- `stamp-and-next` stamps the errand whether or not another follows (13). It starts the visit's first
  ready errand at that desk, unless there's none or the desk could call a lower ticket (2). It changes no
  other errand or visit. If it starts one at a window, no window can call that resident while that
  errand is under way (13).

**Residents get the right directions and lists.**
- The `action` is the one that the table of actions gives (12). If it's `wait_for_back_office`, the back
  office has work for that resident.†
- A place in a window's queue counts the lower tickets that have a ready errand there, busy or not, and
  leaves out those who have left. The board has each queue's length, and the tickets being served.
- An errand's `blocked_by` is exactly the missing documents that it needs, itself or through other
  open errands. A waiting errand that isn't ready is `blocked` if there are any, or else `pending` (4).
- The return list is exactly the household's own documents, papers included, that its open errands
  need (11). Someone who brings them all is taken back (5). From then until they're done, one of their
  errands is always under way or able to start, unless they leave, lose a document or have their
  errands changed.†

**A missing document stops only what it has to.**
- A change to what was brought is only refused for taking away a document that a window is using (15),
  and then changes nothing. Otherwise it releases exactly the back-office errands that now lack one.
  That a window's clerk first releases their own errand is only tested.

**A correction loses no work.**
- It keeps every extra, and every errand that's stamped or under way, as it was (6). The rest become
  exactly the household's other errands, with their new needs. Each keeps any waiver that it had exactly
  if its needs are the same.
- It leaves no errand waiting for a document that the town won't issue (10).
- It removes no waiting errand that `drop` doesn't list (14). It only gets `drops_errands` if it would,
  and the refusal lists exactly those errands. Matching an errand to its id is only tested.
- On a slip with no extra or waiver, it's refused only for `drops_errands`, or if it would change or
  drop an errand that's under way.†

**Extras and waivers change only what they're meant to.**
- An addition puts one waiting extra last, with its title and desk, and changes no other errand.
- A waiver is refused for just the four reasons in the table of refusals, in that order. Otherwise it
  waives the errand and exactly the open ones that wait for it, unless it was waived already. It never
  takes an errand from another clerk.†
- A restoration changes only its own errand. It gets `never_issued` only for a document that this
  errand needs.†
- None of the three changes what was brought or whether the resident is here, and a refused one changes
  no errand.

**Newcomers from abroad are asked for what they can have.**
- No unstamped errand of the catalog, on a new or corrected slip, asks a household from abroad for a
  pension number, a moving-out certificate or a school's certificate (8). An extra may ask for the
  last two.

**The board and other people's slips don't give a name away.**
- Changing a household's name changes neither the board nor anyone else's slip (7). That doesn't
  cover the rest of a visit, signing in, refusals or timing.

### Checked on every change

The server won't save a change that leaves a clerk holding two errands.

### Only tested

- Which errands a household gets, at which desks, and what each needs are compared with a second copy
  of the rules in src/paper_rules.tests. That notices a mistake in one copy, but not one that's in both.
- Each route makes the right change, and replies with what was worked out. Random days of calls, skips,
  `stamp-and-next`, corrections, extras, waivers, lost documents, deletions and crashes compare the
  calls, slips and board with a plain model of paper slips.
- An extra needs what the clerk listed, and extras and papers are numbered and ordered as described.
- No addition or restoration is refused without cause, nor any correction of a slip that has extras or
  waivers. `drops_errands` comes after a correction's other refusals.
- Data from before extras opens as it was, and its households' origins are guessed as described below.
- A search finds a name however it's typed, and no other name (9), in saved visits too.
- Each caller can see and do only what's listed above. A token shows only its own slip, and no refusal
  depends on another household's name (7).
- Nothing is lost or done twice under races, crashes and disk faults. In particular, nothing comes
  between a stamp and the errand that follows it, and a retry repeats neither (13).

## Running and upgrading the server

The server reads its settings from the environment.

| Variable | What it sets |
|-|-|
| `RECEPTION_TOKENS`, `CLERK_TOKENS` | The staff, as `name:token` pairs that are separated by commas |
| `HOST`, `PORT` | Where it listens, which is 127.0.0.1:8080 by default |
| `DATA` | The folder for its data, which is data/ by default |

Staff are told apart by their names, so each person needs their own. A name that's twice in one list is
one person with two tokens. The server won't start if a name or a token is in both lists. If its memory
runs low, a retry may get `already_done` in place of the first reply.

### What's stored

A household's ages and circumstances aren't stored, though its errands give some of them away. Its
origin is. A visit is kept until reception deletes it. For a day or two after that, it may still be in
the store's files, or in a reply that's kept for a staff member's retry.

### Backups

To make a backup, stop the server and copy the data folder. Stop it before you put a copy back, too, or
it will go on accepting writes that the next start won't see.

**Starting from a backup gives out again the tickets issued since it was made,** so two households can
hold the same number. The earlier one's visit is gone, and its token gets 401.

### Upgrades

The server opens data from earlier releases. Going back to a release from before extras and waivers
takes a backup, so make one before you upgrade.

A slip from before extras is taken to be from abroad if any of its errands needs passports. That guess
can be wrong if its origin had been corrected.

A saved slip keeps the needs that it was made with until it's corrected, even if a later release changes
them. So if an old slip asks a household from abroad for a pension number, enter the same household
again, and it asks for passports instead.
