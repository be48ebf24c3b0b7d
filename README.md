# One Visit, Many Windows

An HTTP service that replaces a Japanese town hall's stamped routing slip. Reception enters a
household's circumstances, and the service works out its errands and the documents that each needs
or produces. Clerks call the next ready resident or claim back-office tasks. Each resident sees where
to go next, and what to bring if they have to come back.

## Running it

    stet build
    export RECEPTION=$(openssl rand -hex 16) CLERK=$(openssl rand -hex 16)
    RECEPTION_TOKENS=rei:$RECEPTION CLERK_TOKENS=aoki:$CLERK tmp/main &

Each list is `name:token` pairs, separated by commas. It listens on `HOST` and `PORT`
(127.0.0.1:8080), and keeps its data in the folder `DATA` (data/).

Sato moves in with a dog, but without its papers:

    api() { curl -s -H "Authorization: Bearer $1" -X "$2" "127.0.0.1:8080$3" "${@:4}"; echo; }
    api $RECEPTION POST /visits --json '{"name": "Sato",
      "household": {"origin": "another_town", "ages": [34], "circumstances": ["has_dog"]},
      "brought": ["photo_id", "moving_out_certificate"]}'
    SATO=$(api $RECEPTION POST /visits/1/token | grep -o '[0-9a-f]\{32\}')
    api $CLERK POST /desks/residents/call
    api $SATO GET /slip    # "Please go to Window 1: Residents."
    api $CLERK POST /visits/1/errands/file_move_in/stamp
    api $CLERK POST /desks/back_office/call
    api $SATO GET /slip    # fetch_documents: dog_papers is missing, and bring photo_id again

## The API

Reception may also do all that a clerk may. A write can be retried safely under an `idempotency-key`
header.

| Who | Request | What it does |
|-|-|-|
| Reception | `POST /plan` | Takes a household, and lists its errands and the documents to ask for. Saves nothing |
| Reception | `POST /visits` | Takes `name`, `household` and `brought`, and gives out the next ticket |
| Reception | `POST /visits/:ticket/token` | Gives the resident a token, in place of any earlier one |
| Reception | `POST /visits/:ticket/return` | Takes all that they've `brought` this time, and puts them back in the queues |
| Reception | `DELETE /visits/:ticket` | Deletes a visit that has nothing under way |
| Clerk | `POST /desks/:desk/call` | Starts the most senior ready errand, or replies 204. A clerk holds one at a time |
| Clerk | `GET /work` | The errand that the clerk holds, or 204 |
| Clerk | `POST /visits/:ticket/errands/:errand/stamp` | Finishes that errand |
| Clerk | `POST /visits/:ticket/errands/:errand/release` | Puts it back in its queue. Reception may do this to anyone's |
| Clerk | `POST /visits/:ticket/errands/:errand/no-show` | Releases it, and records that the resident has left |
| Clerk | `DELETE /visits/:ticket/documents/:document` | Marks a document missing, and releases the clerk's errand if that needs it |
| Clerk | `PUT /visits/:ticket/documents/:document` | Marks it as brought |
| Clerk | `POST /visits/:ticket/leave` | Stops the windows calling them. The back office carries on |
| Clerk | `PUT /visits/:ticket/household` | Corrects the household, and keeps its ticket and stamps |
| Clerk | `GET /visits/:ticket` | A slip |
| Clerk | `GET /visits?name=&from=&limit=` | Visits, newest first. Each parameter can be left out, and `from` is the last page's `next` |
| Resident | `GET /slip` | Their own slip |
| Anyone | `GET /board` | The tickets that each desk is serving, and how many are waiting |
| Anyone | `GET /healthz` | Whether the server is up |

**A household** has an `origin` (`another_town` or `abroad`), everyone's `ages`, and any of these
`circumstances`: `has_my_number_cards`, `no_employer_insurance`, `pregnant`, `has_dog`, `wants_seal`
and `wants_certificate`. src/catalog.stet lists the desks, documents and errands, and
src/household.stet says who needs which.

**A slip** has:
- `next`, with a `message` and an `action`: `go_to` or `wait_at` a `desk`, `wait_for_back_office`,
  `fetch_documents`, `return_to_reception` or `finished`. `wait_at` names the window with the fewest
  ahead, and `queues` has the count for each.
- `missing` and `bring_again`, which together are the list for a return.
- `errands`, each with a `status`: `blocked` (by the documents in `blocked_by`), `pending` (on other
  errands), `ready`, `in_progress` or `done`.

A refusal is `{"error": code, "message": …}`. The service's own 409s are `already_working`,
`not_started`, `not_a_window`, `at_window`, `document_in_use` and `errand_under_way`.

## What's proved, and what isn't

These are proved, taking the store's word for how its tables and indexes work:
- No slip has a resident at two windows, or at one after they've left.
- An errand that's under way has all of its documents, each brought or produced by a stamped errand.
- A waiting errand can start whenever its own documents exist and, for a window, the resident is
  here and free. No other document holds it up.
- A desk's call takes the lowest ticket that it can serve, finds nobody only if there's none, and
  changes no other visit. A new visit's ticket is higher than any given out before.
- No route removes or changes a stamp, short of deleting the whole visit. Correcting a household
  doesn't add an errand that's already been done.
- The return list is exactly the household's own documents that its unstamped errands need.
- A resident is directed to go to a window exactly when it has called them, and isn't told that
  they've finished while a window still needs them.

The store checks on every change that a clerk holds only one errand.

These are only tested: which errands a household gets, and that they can all be finished; that the
return list is enough to finish them; which errands are shown as blocked; places in queues and the
other directions; that routes make the right change and reply with what was worked out; who may see
and do what; and that nothing is lost or done twice under races, crashes and disk faults.
