// Who may do what. A handler names one of the callers here as its first parameter.
import codec
import error
import settings
import server/auth
import server/config
import server/http
import server/saved_state { Tx }
import server/verbs
import ./slip { Line }
import ./state { database, Ticket }

// A higher role includes the lower ones, so reception can also work at a window.
const resident_role = 0
const clerk_role = 1
const reception_role = 2

pub type Clerk = verbs.HasRole<Text, clerk_role>
pub type Reception = verbs.HasRole<Text, reception_role>

// Someone who holds a visit's token. The ticket comes from that, and never from the request.
pub check Resident { pub readonly ticket: Ticket }

const resident_prefix = "ticket:"

pub Resident is verbs.Caller<Text> {
  checks = ["resident"]

  fn admit(take by: http.SignedIn<Text>, _given: (), edit _tx: verbs.NoDatabase) -> Resident {
    if by.role != resident_role { fail error.forbidden("Only a resident has a slip.") }
    ticket = by.id.strip_prefix(resident_prefix)?.to_int()
      else panic("sign_in names a resident by their ticket")
    Resident { ticket }
  }
}

pub type StaffTokens { clerks: config.Tokens, reception: config.Tokens }

pub fn StaffTokens.from_env() -> StaffTokens {
  clerks = config.tokens_from_env("CLERK_TOKENS")
  reception = config.tokens_from_env("RECEPTION_TOKENS")
  if clerks.overlaps(reception) {
    fail settings.invalid("CLERK_TOKENS", "one of its tokens is also in RECEPTION_TOKENS")
  }

  // An errand is held by a name, so two people who shared one could stamp each other's.
  if clerks.names().any(name => reception.has(name)) {
    fail settings.invalid("CLERK_TOKENS", "one of its names is also in RECEPTION_TOKENS")
  }

  StaffTokens { clerks, reception }
}

pub fn sign_in(staff: StaffTokens, request: http.SignInRequest) -> auth.SignIn<Text> {
  if auth.verify_token(request.bearer(), staff.reception) is some(proof) {
    return auth.by_proof(proof, reception_role)
  }

  if auth.verify_token(request.bearer(), staff.clerks) is some(proof) {
    return auth.by_proof(proof, clerk_role)
  }

  // allow(refused): residents only read, so there is no change of theirs to check.
  auth.by_hash(request.bearer(), hash => {
    (ticket, _) =
      database.state().visits.find(it => it.token_hash, codec.hex(hash)) else return :unknown
    :found("{resident_prefix}{ticket}", resident_role)
  })
}

pub fn check_holds(tx: Tx, line: Line) {
  if not line.is_held_by(tx.user_id) { fail error.forbidden("Another clerk has that errand.") }
}

// Reception may release anyone's errand, so a clerk who has gone home can't strand a resident.
pub fn check_may_release(tx: Tx, line: Line) {
  if tx.role < reception_role { check_holds(tx, line) }
}
