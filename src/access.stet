// Who is calling. The roles aren't ranks: each kind of caller admits exactly the roles it names.
import error
import server/auth
import server/config
import server/http { SignedIn }
import server/verbs { NoDatabase }

const coach_role = 2

pub type StaffTokens { coaches: config.Tokens }

pub fn read_staff_tokens() -> StaffTokens {
  StaffTokens { coaches: config.tokens_from_env("COACH_TOKENS") }
}

pub fn sign_in(staff: StaffTokens, request: http.SignInRequest) -> auth.SignIn<Text> {
  proof = auth.verify_token(request.bearer(), staff.coaches)
  auth.by_proof_lookup(proof, coach => :found("coach:{coach.subject}", coach_role))
}

pub check Coach { pub caller: SignedIn<Text> }

pub Coach is verbs.Caller<Text> {
  checks = ["coach"]
  fn admit(take by: SignedIn<Text>, _given: (), edit _tx: NoDatabase) -> Coach {
    if by.role != coach_role { fail error.forbidden("Only a coach may do this.") }
    Coach { caller: by }
  }
}
