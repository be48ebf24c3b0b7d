// Who may do what. A handler names one of the callers here as its first parameter.
import error
import server/auth
import server/config
import server/http
import server/saved_state { Tx }
import server/verbs
import ./slip { Line }

// A higher role includes the lower ones, so reception can also work at a window.
const clerk_role = 1
const reception_role = 2

pub type Clerk = verbs.HasRole<Text, clerk_role>
pub type Reception = verbs.HasRole<Text, reception_role>

pub type StaffTokens { clerks: config.Tokens, reception: config.Tokens }

pub fn StaffTokens.from_env() -> StaffTokens {
  StaffTokens {
    clerks: config.tokens_from_env("CLERK_TOKENS"),
    reception: config.tokens_from_env("RECEPTION_TOKENS"),
  }
}

pub fn sign_in(staff: StaffTokens, request: http.SignInRequest) -> auth.SignIn<Text> {
  if auth.verify_token(request.bearer(), staff.reception) is some(proof) {
    return auth.by_proof(proof, reception_role)
  }

  auth.by_proof(auth.verify_token(request.bearer(), staff.clerks), clerk_role)
}

pub fn check_holds(tx: Tx, line: Line) {
  if not line.is_held_by(tx.user_id) { fail error.forbidden("Another clerk has that errand.") }
}

// Reception may release anyone's errand, so a clerk who has gone home can't strand a resident.
pub fn check_may_release(tx: Tx, line: Line) {
  if tx.role < reception_role { check_holds(tx, line) }
}
