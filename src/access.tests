import server/scenarios { anonymous, served_routes }
import ./scene { coach, judge, started_room, with_server, with_token }

with scenarios

// Every route but GET /solutions, which is for everyone who is signed in, and who may call it.
const routes: List<(Text, Text)> = [
  ("POST /check-in", "machine"),
  ("GET /problems", "machine"),
  ("GET /workstations", "coach judge"),
  ("POST /workstations", "coach"),
  ("POST /workstations/:name/token", "coach"),
  ("POST /workstations/:name/failure", "coach judge"),
  ("POST /workstations/:name/repair", "coach judge"),
  ("GET /contests", "coach judge"),
  ("POST /contests", "coach"),
  ("GET /contests/:id", "coach judge"),
  ("PUT /contests/:id", "coach"),
  ("PUT /contests/:id/contestants/:contestant", "coach"),
  ("DELETE /contests/:id/contestants/:contestant", "coach"),
  ("GET /contests/:id/contestants/:contestant/work", "coach judge"),
  ("POST /contests/:id/start", "coach"),
  ("POST /contests/:id/release", "coach"),
  ("POST /contests/:id/pause", "judge"),
  ("POST /contests/:id/resume", "judge"),
  ("POST /contests/:id/credits", "judge"),
  ("POST /contests/:id/contestants/:contestant/credits", "judge"),
  ("POST /contests/:id/contestants/:contestant/interruptions/:number/ruling", "judge"),
]

test "each route admits only its own callers" {
  with_server(() => {
    callers = [("machine", started_room().zofia), ("coach", coach()), ("judge", judge())]
    for (route, allowed) in routes {
      [method, pattern] = route.split(' ').list() else panic("a route is a method and a path")
      path = pattern
        .replace(":name", "pc-9")
        .replace(":id", "1")
        .replace(":contestant", "jan")
        .replace(":number", "1")
      expect anonymous().call(method, path, "").status() == 401
      expect with_token("stranger", "never-issued-0123456789").call(method, path, "").status()
        == 401
      for (kind, client) in callers {
        expect (client.call(method, path, "").status() != 403) == allowed.contains(kind)
      }
    }

    expect anonymous().get("/solutions").status() == 401
  })
}

test "no route is missing from the list" {
  with_server(() => {
    served = served_routes().map(((method, path)) => "{method} {path}")
    unlisted = served.filter(route => not routes.any(((listed, _)) => listed == route))
    expect unlisted == ["GET /solutions"]
  })
}
