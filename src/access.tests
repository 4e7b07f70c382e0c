import server/scenarios { anonymous }
import ./scene { coach, judge, started_room, with_server, with_token }

with scenarios

// Every route but GET /solutions, which is for everyone who is signed in, and who may call it.
const routes: List<(Text, Text)> = [
  ("POST /check-in", "machine"),
  ("GET /problems", "machine"),
  ("GET /workstations", "coach judge"),
  ("POST /workstations", "coach"),
  ("POST /workstations/pc-9/token", "coach"),
  ("POST /workstations/pc-9/failure", "coach judge"),
  ("POST /workstations/pc-9/repair", "coach judge"),
  ("GET /contests", "coach judge"),
  ("POST /contests", "coach"),
  ("GET /contests/1", "coach judge"),
  ("PUT /contests/1", "coach"),
  ("PUT /contests/1/contestants/jan", "coach"),
  ("DELETE /contests/1/contestants/jan", "coach"),
  ("GET /contests/1/contestants/jan/work", "coach judge"),
  ("POST /contests/1/start", "coach"),
  ("POST /contests/1/release", "coach"),
  ("POST /contests/1/pause", "judge"),
  ("POST /contests/1/resume", "judge"),
  ("POST /contests/1/credits", "judge"),
  ("POST /contests/1/contestants/jan/credits", "judge"),
  ("POST /contests/1/contestants/jan/interruptions/1/ruling", "judge"),
]

test "each route admits only its own callers" {
  with_server(() => {
    callers = [("machine", started_room().zofia), ("coach", coach()), ("judge", judge())]
    for (route, allowed) in routes {
      [method, path] = route.split(' ').list() else panic("a route is a method and a path")
      expect anonymous().call(method, path, "").status() == 401
      expect with_token("stranger", "never-issued-0123456789").call(method, path, "").status()
        == 401
      for (kind, client) in callers {
        expect (client.call(method, path, "").status() != 403) == allowed.contains(kind)
      }
    }

    expect anonymous().get("/solutions").status() == 401
  })
}
