// Who is calling. The roles aren't ranks: each kind of caller admits exactly the roles it names.
import codec
import error
import json
import settings
import server/auth
import server/config
import server/http { SignedIn }
import server/verbs { NoDatabase }
import ./state { database }
import ./workstation { max_workstations }

pub const workstation_role = 0
pub const judge_role = 1
pub const coach_role = 2

// How many calls may be open at once, so that no contestant can fill the server's memory.
pub const calls_per_workstation = 8

pub type StaffTokens { coaches: config.Tokens, judges: config.Tokens }

const min_token_bytes = 16

// Takes a list that the library has accepted, as name:token pairs or as JSON from token to name.
fn has_short_token(list: Str) -> Bool {
  if list.trim().starts_with("\{") {
    names = json.try_decode<Map<Text, Text>>(list) else panic("the library has read it as JSON")
    return names.any((token, _) => token.size < min_token_bytes)
  }

  list.split(',')
    .any(pair => not (pair.cut(':').1 is some(token) and token.size >= min_token_bytes))
}

// The library only warns of a token that can be guessed, and keeps nothing but its hash.
fn read_tokens(setting: Literal) -> config.Tokens {
  tokens = config.tokens_from_env(setting)
  list = settings.secret(setting) else panic("the library refuses a list that isn't set")
  if has_short_token(list.expose()) {
    fail settings.invalid(setting, "has a token under {min_token_bytes} bytes")
  }

  tokens
}

pub fn read_staff_tokens() -> StaffTokens {
  coaches = read_tokens("COACH_TOKENS")
  judges = read_tokens("JUDGE_TOKENS")
  if judges.overlaps(coaches) { fail settings.invalid("JUDGE_TOKENS", "has a coach's token") }
  StaffTokens { coaches, judges }
}

// A caller's id is "coach:NAME", "judge:NAME" or a workstation's name. Each member of staff may
// have as many calls open as a whole room.
pub fn sign_in(staff: StaffTokens, request: http.SignInRequest) -> auth.SignIn<Text> {
  if auth.verify_token(request.bearer(), staff.coaches) is some(proof) {
    return auth
      .by_proof_lookup(proof, coach => :found("coach:{coach.subject}", coach_role))
      .with_tenant_size(_ => max_workstations)
  }

  if auth.verify_token(request.bearer(), staff.judges) is some(proof) {
    return auth
      .by_proof_lookup(proof, judge => :found("judge:{judge.subject}", judge_role))
      .with_tenant_size(_ => max_workstations)
  }

  auth.by_hash(request.bearer(), hash => {
    found = database.state().workstations.find(it => it.token_hash, codec.hex(hash))
    (name, _) = found else return :unknown
    :found(name, workstation_role)
  })
}

pub check Coach { pub caller: SignedIn<Text> }

pub Coach is verbs.Caller<Text> {
  checks = ["coach"]
  fn admit(take by: SignedIn<Text>, _given: (), edit _tx: NoDatabase) -> Coach {
    if by.role != coach_role { fail error.forbidden("Only a coach may do this.") }
    Coach { caller: by }
  }
}

pub check Judge { pub caller: SignedIn<Text> }

pub Judge is verbs.Caller<Text> {
  checks = ["judge"]
  fn admit(take by: SignedIn<Text>, _given: (), edit _tx: NoDatabase) -> Judge {
    if by.role != judge_role { fail error.forbidden("Only a judge may do this.") }
    Judge { caller: by }
  }
}

pub fn is_official(caller: SignedIn<Text>) -> Bool {
  caller.role == coach_role or caller.role == judge_role
}

// A coach or a judge.
pub check Official { pub caller: SignedIn<Text> }

pub Official is verbs.Caller<Text> {
  checks = ["official"]
  fn admit(take by: SignedIn<Text>, _given: (), edit _tx: NoDatabase) -> Official {
    if not is_official(by) { fail error.forbidden("Only a coach or a judge may do this.") }

    Official { caller: by }
  }
}

pub check WorkstationCaller { pub caller: SignedIn<Text> }

pub WorkstationCaller is verbs.Caller<Text> {
  checks = ["workstation"]
  fn admit(take by: SignedIn<Text>, _given: (), edit _tx: NoDatabase) -> WorkstationCaller {
    if by.role != workstation_role { fail error.forbidden("Only a workstation may do this.") }
    WorkstationCaller { caller: by }
  }
}
