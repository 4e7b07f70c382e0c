// Helpers for the tests that run the whole server on a simulated network, disk and clock.
import json
import time
import server/scenarios { Reply, TestClient, as_user, checkpoint, move_clock, wait }
import ./main
import ./work { Revision, Snapshot }
import ./workstation { Setup }

const coach_token = "coach-token-0123456789"
const judge_token = "judge-token-0123456789"

pub fn with_server(scene: fn()) {
  tokens: List<Text> = ["COACH_TOKENS=anna:{coach_token}", "JUDGE_TOKENS=piotr:{judge_token}"]
  scenarios.run(main.main, settings: tokens, scene)
}

pub fn with_token(name: Str, token: Str) -> TestClient {
  as_user(name).with_header("authorization", "Bearer {token}")
}

pub fn coach() -> TestClient { with_token("coach", coach_token) }
pub fn judge() -> TestClient { with_token("judge", judge_token) }

pub fn add_workstation(name: Str) -> Reply {
  coach().post("/workstations", json.object().put("name", name).finish())
}

// Returns a refusal as its status and code, such as "409 name_taken".
pub fn refusal(reply: Reply) -> Text { "{reply.status()} {reply.text_at("error")}" }

pub const polish = Setup { image: "oi-2027", keyboard: "pl" }
pub const american = Setup { ..polish, keyboard: "us" }
pub const upgraded = Setup { ..polish, image: "oi-2028" }
pub const rescue = Setup { image: "rescue", keyboard: "us" }

pub fn check_in(pc: TestClient, setup: Setup = polish) -> Reply {
  pc.post("/check-in", json.object().put("setup", setup).finish())
}

// Returns a workstation that has been enrolled and has checked in.
pub fn add_machine(name: Str, setup: Setup = polish) -> TestClient {
  pc = with_token(name, add_workstation(name).text_at("token"))
  expect check_in(pc, setup).status() == 200
  pc
}

pub const problems = "Zadanie: Żabka"
pub const solutions = "Rozwiązanie: dwa wskaźniki"

pub fn plan(
  seconds: Int,
  asked: Str = problems,
  answered: Str = solutions,
  title: Str = "Day 1",
) -> Text {
  json.object()
    .put("title", title)
    .put("duration_seconds", seconds)
    .put("problems", asked)
    .put("solutions", answered)
    .finish()
}

pub fn add_contest(seconds: Int = 600, answered: Str = solutions) -> Reply {
  coach().post("/contests", plan(seconds, answered: answered))
}

pub fn sit(contestant: Str, workstation: Str, contest: Int = 1) -> Reply {
  body = json.object().put("name", "Uczeń {contestant}").put("workstation", workstation).finish()
  coach().put("/contests/{contest}/contestants/{contestant}", body)
}

pub fn begin(in_seconds: Int, contest: Int = 1) -> Reply {
  coach().post("/contests/{contest}/start", json.object().put("in_seconds", in_seconds).finish())
}

// Returns what a workstation is told when it checks in, such as "wait before_start".
pub fn told(pc: TestClient) -> Text {
  reply = check_in(pc)
  "{reply.text_at("instruction")} {reply.text_at("status")}"
}

// The machines pc-1, pc-2 and pc-3, named for who has them unless a test seats others.
pub data Room { zofia: TestClient, jan: TestClient, spare: TestClient }

pub fn Room.machines(self) -> [TestClient; 3] { [@zofia, @jan, @spare] }

// Adds contest 1, and seats its contestants in order from pc-1. The other machines are spares.
pub fn seated_room(seconds: Int = 600, contestants: [Str] = ["zofia", "jan"]) -> Room {
  room = Room { zofia: add_machine("pc-1"), jan: add_machine("pc-2"), spare: add_machine("pc-3") }
  expect add_contest(seconds).status() == 201
  for i, contestant in contestants { expect sit(contestant, "pc-{i + 1}").status() == 200 }
  room
}

// The same, with the start set for 09:00:00, which is `countdown` seconds away.
pub fn started_room(
  seconds: Int = 600,
  contestants: [Str] = ["zofia", "jan"],
  countdown: Int = 0,
) -> Room {
  move_clock(Duration.from_seconds(-countdown))
  room = seated_room(seconds, contestants)
  expect begin(countdown).text_at("starts_at") == "2027-03-01T09:00:00Z"
  room
}

pub fn time_of_day(second: Int) -> Text {
  "09:{(second / 60).zero_pad(2)}:{(second % 60).zero_pad(2)}"
}

fn moment_of(date: Str) -> Moment { time.parse(date) else panic("dates are RFC 3339") }
fn nine() -> Moment { moment_of("2027-03-01T09:00:00Z") }
fn ms_since_nine() -> Int { checkpoint().at - nine().ms() }

// Lets time pass until this many seconds after 09:00:00. These machines check in every five
// seconds, and at the end. The others are silent.
pub fn run_until(second: Int, pcs: [TestClient]) {
  while ms_since_nine() < second * 1000 {
    next = min((ms_since_nine() + 1).round_up(5000), second * 1000)
    wait(Duration.from_ms(next - ms_since_nine()))
    for pc in pcs { expect check_in(pc).status() == 200 }
  }
}

pub fn assignment_of(pc: TestClient) -> Text { check_in(pc).text_at("assignment") }

pub fn snapshot_report(
  assignment: Str,
  revision: Revision,
  content: Str,
  setup: Setup = polish,
) -> Text {
  json.object()
    .put("setup", setup)
    .put("snapshot", Snapshot { assignment, revision, content })
    .finish()
}

pub fn with_fault(report: Str, fault: Str = "Smoke") -> Text {
  report.replace_first(`"setup"`, "\"fault\":{json.quote(fault)},\"setup\"")
}

// Checks in with a snapshot, and returns what became of it.
pub fn offer(
  pc: TestClient,
  assignment: Str,
  revision: Revision,
  content: Str,
  setup: Setup = polish,
) -> Text {
  pc.post("/check-in", snapshot_report(assignment, revision, content, setup)).text_at("snapshot")
}

// Returns a contestant's revision and content, such as "2 int main".
pub fn saved_work(contestant: Str, contest: Int = 1) -> Text {
  reply = judge().get("/contests/{contest}/contestants/{contestant}/work")
  "{reply.int_at("revision")} {reply.text_at("content")}"
}

pub fn pause_room(contest: Int = 1) -> Reply {
  judge().post("/contests/{contest}/pause", `{"reason":"Fire alarm"}`)
}

pub fn resume_room(contest: Int = 1) -> Reply { judge().post("/contests/{contest}/resume", "") }

// Credits a contestant, or with none the whole room, for the time between two times of day.
pub fn credit(contestant: Str?, from: Str, to: Str, contest: Int = 1) -> Reply {
  whose = if contestant is some(id) { "/contestants/{id}" } else { "" }
  body = json.object().put("from", "2027-03-01T{from}Z").put("to", "2027-03-01T{to}Z")
  judge().post("/contests/{contest}{whose}/credits", body.put("reason", "Noise").finish())
}

fn path_to(contestant: Str, contest: Reply) -> Text {
  paths = List.filled_by(contest.int_at("contestants.size"), i => "contestants.{i}")
  paths.first_where(path => contest.text_at("{path}.id") == contestant) else panic("not seated")
}

// Returns a field of a contestant, as staff see it.
pub fn shown_for(contestant: Str, field: Str) -> Text {
  shown = judge().get("/contests/1")
  shown.json_at("{path_to(contestant, shown)}.{field}").replace(`"`, "")
}

// Returns a time of day, such as "09:10:00".
pub fn finish_of(contestant: Str) -> Text {
  shown_for(contestant, "finishes_at").trim_prefix("2027-03-01T").trim_suffix("Z")
}

// Returns such texts as "working, 3 left, 0 pending", in seconds.
pub fn clock_of(who: Str) -> Text {
  (left, pending) = (shown_for(who, "seconds_left"), shown_for(who, "pending_seconds"))
  "{shown_for(who, "status")}, {left} left, {pending} pending"
}

// Returns such texts as "Smoke 10 to 90" or "Smoke 10 onward", in seconds after 09:00:00.
pub fn interruptions_of(contestant: Str) -> List<Text> {
  shown = judge().get("/contests/1")
  path = "{path_to(contestant, shown)}.interruptions"
  List.filled_by(shown.int_at("{path}.size"), i => {
    reason = shown.text_at("{path}.{i}.reason")
    from = second_at(shown, "{path}.{i}.from")
    if not shown.json_at("{path}.{i}").contains("restored_at") { return "{reason} {from} onward" }
    "{reason} {from} to {second_at(shown, "{path}.{i}.restored_at")}"
  })
}

fn second_at(reply: Reply, path: Str) -> Int { (moment_of(reply.text_at(path)) - nine()).seconds() }

pub fn report_own_fault(pc: TestClient, setup: Setup = polish, fault: Str = "Smoke") -> Reply {
  pc.post("/check-in", with_fault(json.object().put("setup", setup).finish(), fault))
}

pub fn report_failure(workstation: Str) -> Reply {
  coach().post("/workstations/{workstation}/failure", `{"reason":"No picture"}`)
}

pub fn repair(workstation: Str) -> Reply { coach().post("/workstations/{workstation}/repair", "") }

// Has a spare load the work that it's sent, and returns what became of its snapshot.
pub fn restore(spare: TestClient, setup: Setup = polish) -> Text {
  orders = check_in(spare, setup)
  revision = orders.int_at("restore.revision")
  offer(spare, orders.text_at("assignment"), revision, orders.text_at("restore.content"), setup)
}

// Rules on a contestant's first interruption, unless another is named.
pub fn decide(contestant: Str, decision: Str, number: Int = 1, contest: Int = 1) -> Reply {
  path = "/contests/{contest}/contestants/{contestant}/interruptions/{number}/ruling"
  judge().post(path, json.object().put("decision", decision).finish())
}

// Has Zofia's machine fail now, and her work come back on the spare after this long. Jan's
// machine goes on checking in.
pub fn interrupt_zofia(pcs: Room, lost: Duration) {
  _ = check_in(pcs.zofia)
  _ = report_failure("pc-1")
  run_until(ms_since_nine() / 1000 + lost.seconds(), [pcs.jan])
  expect restore(pcs.spare) == "restored"
}

pub fn move_to(
  contestant: Str,
  workstation: Str,
  accepted: Setup? = none,
  contest: Int = 1,
) -> Reply {
  var body = json.object().put("workstation", workstation).put("reason", "Leak")
  if accepted is some(setup) { body = body.put("accept_setup", setup) }
  judge().post("/contests/{contest}/contestants/{contestant}/move", body.finish())
}

pub fn admit_at(contestant: Str, workstation: Str, contest: Int = 1) -> Reply {
  body = json.object().put("name", "Uczeń {contestant}").put("workstation", workstation)
  judge().post(
    "/contests/{contest}/contestants/{contestant}/admit",
    body.put("reason", "Late bus").finish(),
  )
}

// Returns such texts as "pc-3 at 22 with pl", which ends with the machine's keyboard.
pub fn placings_of(contestant: Str) -> List<Text> {
  shown = judge().get("/contests/1")
  path = "{path_to(contestant, shown)}.placings"
  List.filled_by(shown.int_at("{path}.size"), i => {
    workstation = shown.text_at("{path}.{i}.workstation")
    keyboard = shown.text_at("{path}.{i}.setup.keyboard")
    "{workstation} at {second_at(shown, "{path}.{i}.at")} with {keyboard}"
  })
}

pub fn release_contest(contest: Int = 1) -> Reply {
  coach().post("/contests/{contest}/release", "")
}
