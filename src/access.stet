// Who may do what. A handler names one of the callers here as its first parameter.
import server/auth
import server/config
import server/http
import server/verbs

// A higher role includes the lower ones, so reception can also work at a window.
const clerk_role = 1
const reception_role = 2

pub type Reception = verbs.HasRole<Text, reception_role>

pub type StaffTokens { clerks: config.Tokens, reception: config.Tokens }

pub fn StaffTokens.from_env() -> StaffTokens {
  StaffTokens {
    clerks: config.tokens_from_env("CLERK_TOKENS"),
    reception: config.tokens_from_env("RECEPTION_TOKENS"),
  }
}

pub fn sign_in(staff: StaffTokens, request: http.SignInRequest) -> auth.SignIn<Text> {
  if auth.verify_token(request.bearer(), staff.reception) is some(proof) {
    return auth.by_proof(proof, reception_role)
  }

  auth.by_proof(auth.verify_token(request.bearer(), staff.clerks), clerk_role)
}
