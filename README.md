# Contest Workstation Clocks

An HTTP service that moves olympiad workstations through a contest, transfers contestants from
failed machines and works out the time each is owed. [NOTES.md](NOTES.md) has the rules that it
keeps, and the choices that it makes where [SPEC.md](SPEC.md) is silent.

## Running it

    stet build
    COACH=$(openssl rand -hex 16) JUDGE=$(openssl rand -hex 16)
    COACH_TOKENS=anna:$COACH JUDGE_TOKENS=piotr:$JUDGE tmp/main &

Each list of tokens is `name:token` pairs with commas between them. The server listens on `HOST` and
`PORT` (127.0.0.1:8080), and keeps its data in `DATA` (data/). It speaks plain HTTP, so put a TLS
proxy in front of it on a network that contestants can watch.

This starts a contest, has a machine fail, and restores the work on a spare:

    api() { curl -s "127.0.0.1:8080$2" -X "${METHOD:-POST}" -H "authorization: Bearer $1" --json "$3"; echo; }
    field() { python3 -c "import json, sys; print(json.load(sys.stdin)['$1'])"; }
    SETUP='"setup": {"image": "oi-2027", "keyboard": "pl"}'

    PC1=$(api $COACH /workstations '{"name": "pc-1"}' | field token)
    PC2=$(api $COACH /workstations '{"name": "pc-2"}' | field token)
    api $PC1 /check-in "{$SETUP}"    # wait
    api $COACH /contests '{"title": "Day 1", "duration_seconds": 18000, "problems": "…", "solutions": "…"}'
    METHOD=PUT api $COACH /contests/1/contestants/zofia '{"name": "Zofia Żółć", "workstation": "pc-1"}'
    api $COACH /contests/1/start '{"in_seconds": 0}'

    save() {
      assignment=$(api $1 /check-in "{$SETUP}" | field assignment)
      api $1 /check-in "{$SETUP, \"snapshot\": {\"assignment\": \"$assignment\", \"revision\": 1, \"content\": \"int main\"}}"
    }
    save $PC1                        # open, saved
    api $JUDGE /workstations/pc-1/failure '{"reason": "No picture"}'
    sleep 3; save $PC2               # open, restored
    api $JUDGE /contests/1/contestants/zofia/interruptions/1/ruling '{"decision": "approve"}'

## What a workstation does

Every 5 seconds, and whenever its contestant saves, it sends `POST /check-in` with:

- `setup`: its `image` and `keyboard`.
- `snapshot`, if it has a contestant: the `assignment` that it was given, a `revision` that rises
  with each save, and the `content`, which is any text of up to 1 MiB. A larger one gets the whole
  check-in a 400, so the machine should then check in without it.
- `fault`, to report its own failure.

The reply has an `instruction`, the `status` behind it, and the contestant's clock.

| `instruction` | `status` |
|-|-|
| `wait` | `spare`, `before_start`, `paused`, `restoring`, `awaiting_ruling` |
| `open` | `working`. It may now `GET /problems` |
| `lock` | `finished`, `out_of_service` |

A machine that's `restoring` is sent the saved work as `restore`. It loads that, and sends it back as
its snapshot under the new `assignment`, which ends the interruption. Once `has_solutions` is true,
anyone with a token may `GET /solutions`.

The reply's `snapshot` says what became of the one that was sent: `saved`, `already_saved`,
`outdated`, `not_open` or `wrong_assignment`, or on a spare `restored`, `not_the_saved_work` or
`wrong_setup`.

## What staff do

| Who | Route | Body, or what it does |
|-|-|-|
| Coach | `POST /workstations` | `name`. The reply has its `token`, shown only once |
| Coach | `POST /workstations/:name/token` | Replaces the token |
| Either | `GET /workstations` | Shows each one's status and setup, and whether it `is_silent` |
| Either | `POST /workstations/:name/failure` | `reason`. Moves its contestant to a spare |
| Either | `POST /workstations/:name/repair` | Makes a failed machine a spare |
| Coach | `POST /contests`, `PUT /contests/:id` | `title`, `duration_seconds`, `problems`, `solutions` |
| Coach | `PUT /contests/:id/contestants/:who` | `name`, `workstation`. `DELETE` unseats them |
| Coach | `POST /contests/:id/start` | `in_seconds` |
| Either | `GET /contests`, `GET /contests/:id` | The second shows every clock, interruption and credit |
| Either | `GET /contests/:id/contestants/:who/work` | Returns their latest saved work |
| Judge | `POST /contests/:id/pause`, `…/resume` | `reason`, for the pause |
| Judge | `POST /contests/:id/credits` | `from`, `to`, `reason`. Gives the room back time that has passed |
| Judge | `POST /contests/:id/contestants/:who/credits` | The same, for one contestant |
| Judge | `POST /contests/:id/contestants/:who/interruptions/:number/ruling` | `decision`: `approve` or `reject` |
| Coach | `POST /contests/:id/release` | Releases the solutions, and closes the contest for good |

Times are RFC 3339. A contestant's `finishes_at` and `seconds_left` count what has been approved, and
`pending_seconds` is what approving the rest would add. One who has no machine is `needs_spare`. A
refusal looks like `{"error": "time_remaining", "message": "…"}`.

## What's proved

- The finish and the time left are what counting second by second gives, where a second is left out
  once if any pause or credit covers it.
- An approval or a credit adds to the time left exactly the seconds in it that the contestant had
  been charged for, even if it comes after their finish.
- Whatever the route, a contestant's work changes only at the request of the one workstation that's
  assigned to them, only while their clock is running and their work is restored, and only to a
  later revision. No two contestants share a workstation.
- A snapshot ends an interruption only if it equals the saved work.
- `GET /solutions` answers only once the latest contest is released. Whatever the route, a contest
  is released only when nobody has time left or would gain any from a pending interruption. It never
  changes after that, and the next can't be created before it.
- `GET /problems` answers only a workstation whose contestant may work.

The proofs take the store library on trust, and cover what's decided and saved, not how it's written
as JSON.

## What's checked at run time, or only tested

Two rules are checked on every change to the data: only a judge moves a finish, and a contestant is
moved only to a working spare that matches.

The rest is only tested. That includes when an interruption or a pause begins and ends, that a failed
machine loses its contestant, who gets which spare, that a silent machine holds up the release, and
who may call each route. The tests compare generated contests with a model that counts each second,
try races, crashes and disk faults, and run the built server with 1,000 machines.
