import json
import tasks
import server/scenarios { TestClient, anonymous, main_host, served_routes, start_command, wait }
import ./main
import ./scene {
  assignment_of, check_in, coach, judge, polish, snapshot_report, started_room, told, with_server,
  with_token,
}

with scenarios

// Every route and who may call it, but for the solutions, which are for everyone who is signed in.
const routes: List<(Text, Text)> = [
  ("POST /check-in", "machine"),
  ("GET /problems", "machine"),
  ("GET /workstations", "coach judge"),
  ("POST /workstations", "coach"),
  ("POST /workstations/:name/token", "coach"),
  ("POST /workstations/:name/failure", "coach judge"),
  ("POST /workstations/:name/repair", "coach judge"),
  ("GET /contests", "coach judge"),
  ("POST /contests", "coach"),
  ("GET /contests/:id", "coach judge"),
  ("PUT /contests/:id", "coach"),
  ("PUT /contests/:id/contestants/:contestant", "coach"),
  ("DELETE /contests/:id/contestants/:contestant", "coach"),
  ("GET /contests/:id/contestants/:contestant/work", "coach judge"),
  ("POST /contests/:id/start", "coach"),
  ("POST /contests/:id/release", "coach"),
  ("POST /contests/:id/pause", "judge"),
  ("POST /contests/:id/resume", "judge"),
  ("POST /contests/:id/credits", "judge"),
  ("POST /contests/:id/contestants/:contestant/credits", "judge"),
  ("POST /contests/:id/contestants/:contestant/interruptions/:number/ruling", "judge"),
  ("POST /contests/:id/contestants/:contestant/move", "judge"),
  ("POST /contests/:id/contestants/:contestant/admit", "judge"),
]

test "each route admits only its own callers" {
  with_server(() => {
    callers = [("machine", started_room().zofia), ("coach", coach()), ("judge", judge())]
    for (route, allowed) in routes {
      [method, pattern] = route.split(' ').list() else panic("a route is a method and a path")
      path = pattern
        .replace(":name", "pc-9")
        .replace(":id", "1")
        .replace(":contestant", "jan")
        .replace(":number", "1")
      expect anonymous().call(method, path, "").status() == 401
      expect with_token("stranger", "never-issued-0123456789").call(method, path, "").status()
        == 401
      for (kind, client) in callers {
        expect (client.call(method, path, "").status() != 403) == allowed.contains(kind)
      }
    }

    for path in ["/solutions", "/contests/1/solutions"] {
      expect anonymous().get(path).status() == 401
    }
  })
}

test "no route is missing from the list" {
  with_server(() => {
    served = served_routes().map(((method, path)) => "{method} {path}")
    unlisted = served.filter(route => not routes.any(((listed, _)) => listed == route))
    expect unlisted == ["GET /solutions", "GET /contests/:id/solutions"]
  })
}

// Sends these calls at once, with bodies that take a while, and returns their statuses.
fn post_slowly(client: TestClient, count: Int, path: Str, body: Str) -> List<Int> {
  tasks.map_index(count, _ => client.with_slow_body(10s).post(path, body).status())
}

test "a workstation with eight calls open gets no more on any route, and nobody else is held up" {
  with_server(() => {
    pcs = started_room()
    report = snapshot_report(assignment_of(pcs.zofia), 1, "int main")
    (held, _) = tasks.all(
      () => post_slowly(pcs.zofia, 8, "/check-in", report),
      () => {
        wait(1s)
        expect check_in(pcs.zofia).status() == 429
        for path in ["/problems", "/solutions", "/contests/1/solutions"] {
          expect pcs.zofia.get(path).status() == 429
        }

        expect told(pcs.jan) == "open working" and judge().get("/contests/1").status() == 200
      },
    )

    expect held == List.filled(8, 200) and told(pcs.zofia) == "open working"
  })
}

test "staff may have many more calls open than a workstation" {
  with_server(() => {
    _ = started_room()
    for official in [coach(), judge()] {
      statuses = post_slowly(official, 40, "/workstations/pc-1/failure", `{"reason":"Smoke"}`)
      expect statuses == List.filled(40, 200)
    }
  })
}

// A token is one character over and over, and then its place in the list.
type Filler = letter | colon | polish
type TokenSize = Int where 13 <= it <= 18
type TokenList = List<(Filler, TokenSize)> where 1 <= it.size <= 3

fn token_of(filler: Filler, bytes: Int, place: Int) -> Text {
  body = match filler {
    :letter => "q".repeat(bytes - 1)
    :colon => ":".repeat(bytes - 1)
    :polish => "ż".repeat((bytes - 1) / 2) + "q".repeat((bytes - 1) % 2)
  }

  "{body}{place}"
}

test "the server starts only if every staff token has at least 16 bytes" (drawn: TokenList) {
  setting = each("COACH_TOKENS", "JUDGE_TOKENS")
  tokens = List.filled_by(drawn.size, i => token_of(drawn[i].0, drawn[i].1, i))
  name = "a-name-that-is-longer-than-any-token"
  value = each(
    tokens.map(token => "{name}:{token}").join(","),
    " " + json.encode(Map.of(tokens, token => (copy token, copy name))).replace("q", `\u0071`),
  )

  other = if setting == "COACH_TOKENS" { "JUDGE_TOKENS" } else { "COACH_TOKENS" }
  settings: List<Text> = ["{setting}={value}", "{other}=\{}", "PORT=8090", "DATA=unmade"]
  scenarios.run(main.main, autostart: false, settings, () => {
    server = start_command("")
    if drawn.all(((_, bytes)) => bytes >= 16) {
      expect server.wait_for_exit(10s) is none
      expect main_host().edit_disk(disk => disk.is_folder("unmade"))
      for token in tokens {
        expect with_token("staff", token).get("/contests").status() == 200
      }
    } else {
      expect server.wait_for_exit(10s) == 2 and server.stderr().contains(setting)
      expect not tokens.any(token => (server.stdout() + server.stderr()).contains(token))
      expect not main_host().edit_disk(disk => disk.is_folder("unmade"))
    }
  })
}
