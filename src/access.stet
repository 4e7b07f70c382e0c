// Who is calling. The roles aren't ranks: each kind of caller admits exactly the roles it names.
import codec
import error
import settings
import server/auth
import server/config
import server/http { SignedIn }
import server/verbs { NoDatabase }
import ./machine { max_workstations }
import ./state { database }

const workstation_role = 0
pub const judge_role = 1
const coach_role = 2

// How many calls may be open at once, so that no contestant can fill the server's memory.
pub const calls_per_workstation = 8

pub type StaffTokens { coaches: config.Tokens, judges: config.Tokens }

pub fn read_staff_tokens() -> StaffTokens {
  coaches = config.tokens_from_env("COACH_TOKENS")
  judges = config.tokens_from_env("JUDGE_TOKENS")
  if judges.overlaps(coaches) { fail settings.invalid("JUDGE_TOKENS", "has a coach's token") }
  StaffTokens { coaches, judges }
}

// A caller's id is "coach:NAME", "judge:NAME" or a workstation's name. Each member of staff may
// have as many calls open as a whole room.
pub fn sign_in(staff: StaffTokens, request: http.SignInRequest) -> auth.SignIn<Text> {
  if auth.verify_token(request.bearer(), staff.coaches) is some(proof) {
    return auth
      .by_proof_lookup(proof, coach => :found("coach:{coach.subject}", coach_role))
      .with_tenant_size(_ => max_workstations)
  }

  if auth.verify_token(request.bearer(), staff.judges) is some(proof) {
    return auth
      .by_proof_lookup(proof, judge => :found("judge:{judge.subject}", judge_role))
      .with_tenant_size(_ => max_workstations)
  }

  auth.by_hash(request.bearer(), hash => {
    found = database.state().workstations.find(it => it.token_hash, codec.hex(hash))
    (name, _) = found else return :unknown
    :found(name, workstation_role)
  })
}

pub check Coach { pub caller: SignedIn<Text> }

pub Coach is verbs.Caller<Text> {
  checks = ["coach"]
  fn admit(take by: SignedIn<Text>, _given: (), edit _tx: NoDatabase) -> Coach {
    if by.role != coach_role { fail error.forbidden("Only a coach may do this.") }
    Coach { caller: by }
  }
}

pub check Judge { pub caller: SignedIn<Text> }

pub Judge is verbs.Caller<Text> {
  checks = ["judge"]
  fn admit(take by: SignedIn<Text>, _given: (), edit _tx: NoDatabase) -> Judge {
    if by.role != judge_role { fail error.forbidden("Only a judge may do this.") }
    Judge { caller: by }
  }
}

pub fn is_official(caller: SignedIn<Text>) -> Bool {
  caller.role == coach_role or caller.role == judge_role
}

// A coach or a judge.
pub check Official { pub caller: SignedIn<Text> }

pub Official is verbs.Caller<Text> {
  checks = ["official"]
  fn admit(take by: SignedIn<Text>, _given: (), edit _tx: NoDatabase) -> Official {
    if not is_official(by) { fail error.forbidden("Only a coach or a judge may do this.") }

    Official { caller: by }
  }
}

pub check Machine { pub caller: SignedIn<Text> }

pub Machine is verbs.Caller<Text> {
  checks = ["workstation"]
  fn admit(take by: SignedIn<Text>, _given: (), edit _tx: NoDatabase) -> Machine {
    if by.role != workstation_role { fail error.forbidden("Only a workstation may do this.") }
    Machine { caller: by }
  }
}
