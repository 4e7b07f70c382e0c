// The routes with which staff look after the room's machines.
import codec
import error
import json { Json }
import server/auth
import server/http { Created, Request, Response }
import server/verbs { Verbs }
import ./access { Coach }
import ./names { Handle }
import ./state { database, Workstation }

pub fn add_routes(edit router: http.Router<Text>) { router.write("POST /workstations", enroll) }

const max_workstations = 1000

data Named is Json { name: Handle }

fn enroll(coach: Coach, request: Request, new: Named) -> Response {
  token = auth.new_token()
  database.write(request, coach.caller, (state, _) => {
    if state.workstations.has(new.name) {
      fail error.conflict("A workstation has that name.", code: "name_taken")
    }

    if state.workstations.size() >= max_workstations {
      fail error.conflict("The room can't have more workstations.", code: "room_full")
    }

    state.workstations.insert(new.name, Workstation { token_hash: codec.hex(token.hash) })
    Created(copy new).respond().with_token("token", token)
  })
}
