// The routes with which staff look after the room's machines.
import codec
import error
import json { Json }
import time { Timestamp }
import server/auth
import server/http { Created, Request, Response }
import server/verbs { Verbs }
import ./access { Coach, Official }
import ./clock { Second, second_of, timestamp }
import ./names { Handle, Label }
import ./room
import ./state { State, database, transfers_add_up, transfers_keep_interruptions }
import ./status { Status }
import ./transfers
import ./workstation { Setup, Workstation, max_workstations }

pub fn add_routes(edit router: http.Router<Text>) {
  router.read("GET /workstations", list)
  router.write("POST /workstations", enroll)
  router.write("POST /workstations/:name/token", replace_token)
  router.write("POST /workstations/:name/failure", record_failure)
  router.write("POST /workstations/:name/repair", record_repair)
}

data Named is Json { name: Handle }

fn enroll(coach: Coach, request: Request, new: Named) -> Response {
  token = auth.new_token()
  database.write(request, coach.caller, (state, _) => {
    if state.workstations.has(new.name) {
      fail error.conflict("A workstation has that name.", code: "name_taken")
    }

    if state.workstations.size() >= max_workstations {
      fail error.conflict("The room can't have more workstations.", code: "room_full")
    }

    state.workstations.insert(new.name, Workstation { token_hash: codec.hex(token.hash) })
    Created(copy new).respond().with_token("token", token)
  })
}

fn replace_token(coach: Coach, request: Request, name: Handle) -> Response {
  token = auth.new_token()
  database.write(request, coach.caller, (state, _) => {
    var workstation = error.found(state.workstations.get(name))
    workstation.token_hash = codec.hex(token.hash)
    state.workstations.put(name, workstation)
    http.json_of(200, Named { name }).with_token("token", token)
  })
}

data Failure is Json { reason: Label }

fn record_failure(
  official: Official,
  request: Request,
  name: Handle,
  failure: Failure,
) -> Response {
  database.write(request, official.caller, (state, tx) => {
    now = second_of(tx.now)
    spec at_first = state
    transfers.take_out_of_service(edit state, name, failure.reason, now)
    spec reported = state
    transfers.assign_spares(edit state, edit tx)
    proof transfers_add_up(at_first, reported, state, now)
    proof transfers_keep_interruptions(at_first, state, now)
    http.json_of(200, view(state, name, now))
  })
}

// The machine becomes a spare, and its next check-in offers it to anyone who's waiting.
fn record_repair(official: Official, request: Request, name: Handle) -> Response {
  database.write(request, official.caller, (state, tx) => {
    _ = state.workstations.update(name, workstation => { workstation.fault = none })
    http.json_of(200, view(state, name, second_of(tx.now)))
  })
}

data WorkstationView is Json {
  name: Text,
  status: Status,
  fault: Text?,
  setup: Setup?,
  last_check_in: Timestamp?,
  is_silent: Bool,
}

data Listing is Json { workstations: List<WorkstationView> }

fn view(state: State, name: Str, now: Second) -> WorkstationView {
  workstation = error.found(state.workstations.get(name))
  WorkstationView {
    name,
    status: room.status_of(state, name, now),
    fault: workstation.fault,
    setup: workstation.last_contact?.setup,
    last_check_in: workstation.last_contact.map(contact => timestamp(contact.at)),
    is_silent: workstation.is_listed_as_silent(now),
  }
}

fn list(_: Official, request: Request) -> Listing {
  now = second_of(Clock.now())
  database.read(request, state => {
    Listing { workstations: state.workstations.all().keys().map(name => view(state, name, now)) }
  })
}
