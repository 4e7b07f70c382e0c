# Contest Workstation Clocks

This HTTP service runs timed programming contests in a room of unreliable computers. It tells each
workstation when to wait, open the problems and lock, and it stores each contestant's latest work.
When a machine fails, it moves the contestant to a matching spare and works out the time that they're
owed. It keeps the solutions back until nobody has time left.

Coaches set up, start and release a contest, and judges give back lost time. The service doesn't come
with a program for the workstations, but [What a workstation does](#what-a-workstation-does) says what
one has to send. [SPEC.md](SPEC.md) is the owner's brief, and [NOTES.md](NOTES.md) has the rules that
must always hold, along with some finer points.

## Terms

- A *workstation*, or machine, calls the service every 5 seconds, which is a *check-in*. It's *silent*
  once it hasn't checked in for over 30 seconds.
- A machine's *setup* is its `image` and its `keyboard`. A *spare* is a working machine that has no
  contestant, and it *matches* a contestant if it has the setup that they need.
- An *assignment* is one contestant's turn at one machine, and a *snapshot* is the work that the
  machine sends during it.
- A contestant is *charged* for each second that comes off their time. A judge's *credit* gives such
  seconds back, once each, however many credits and pauses cover them.
- An *interruption* records time that a contestant may have lost. It's *open* until their work is
  restored on a machine. It's *pending* until a judge approves or rejects it, which is a *ruling*.
- A *placing* records that a judge moved a contestant or admitted a latecomer.
- A contest's *papers* are its problems and its solutions. Its *release* closes it for good, and lets
  everyone read the solutions.

## Running a contest

Run this example in bash, from the project's folder. It needs openssl, python3 and curl 7.82 or later.
The first part builds the server and starts it, with its log in server.log. Its data goes in a
temporary folder here, so choose a lasting one for a real contest.

    stet build
    COACH=$(openssl rand -hex 16) JUDGE=$(openssl rand -hex 16)
    COACH_TOKENS=anna:$COACH JUDGE_TOKENS=piotr:$JUDGE PORT=8080 DATA=$(mktemp -d) tmp/main 2>server.log &
    SERVER=$!
    curl -s -o /dev/null --retry 5 --retry-connrefused 127.0.0.1:8080

    api() { curl -s "127.0.0.1:8080$3" -X "$2" -H "authorization: Bearer $1" ${4:+--json "$4"}; echo; }
    field() { python3 -c "import json, sys; print(json.load(sys.stdin)['$1'])"; }
    check_in() { api $1 POST /check-in '{"setup": {"image": "oi-2027", "keyboard": "pl"}'"$2}"; }
    save() {
      id=$(check_in $1 | field assignment)
      check_in $1 ', "snapshot": {"assignment": "'$id'", "revision": 1, "content": "int main"}'
    }

The coach enrolls two machines, creates a contest that lasts ten seconds, seats Zofia and starts it.

    PC1=$(api $COACH POST /workstations '{"name": "pc-1"}' | field token)
    PC2=$(api $COACH POST /workstations '{"name": "pc-2"}' | field token)
    check_in $PC1 | field instruction    # wait
    api $COACH POST /contests '{"title": "Day 1", "duration_seconds": 10, "problems": "Frogs", "solutions": "Greedy"}'
    api $COACH PUT /contests/1/contestants/zofia '{"name": "Zofia Żółć", "workstation": "pc-1"}'
    api $COACH POST /contests/1/start '{"in_seconds": 0}'

She saves her work, and then her machine fails. The spare restores that work three seconds later, and
the judge gives her the time back.

    api $PC1 GET /problems               # {"problems":"Frogs"}
    save $PC1 | field snapshot           # saved
    api $JUDGE POST /workstations/pc-1/failure '{"reason": "No picture"}'
    sleep 3
    save $PC2 | field snapshot           # restored
    api $JUDGE POST /contests/1/contestants/zofia/interruptions/1/ruling '{"decision": "approve"}'

Once her time is up and her machine has locked, the coach releases the solutions.

    sleep 11
    check_in $PC2 | field instruction    # lock
    api $COACH POST /contests/1/release
    api $PC2 GET /solutions              # {"solutions":"Greedy"}
    kill $SERVER

## Settings

`COACH_TOKENS` and `JUDGE_TOKENS` each hold `name:token` pairs with commas between them. **A token
needs at least 16 bytes,** and should be random. Neither role can act as the other. If a token is too
short, or a coach and a judge share one, the server names the setting and exits with status 2, without
touching the data.

The server listens on `HOST` and `PORT`, which default to 127.0.0.1 and 8080. It speaks plain HTTP, so
put a TLS proxy in front of it on a network that contestants can watch. It keeps its data in the folder
`DATA`, which defaults to data/. Back that up before an upgrade, since an earlier version may refuse
what a later one has written.

## Limits

- Time that's given after a contestant's finish runs at once, up to 5 seconds before their machine
  hears of it.
- A broken machine that still checks in is owed nothing, since lost time counts from its last check-in.
  A judge has to credit that time before the release.
- A contest can't be called off. The room holds one at a time, and the next can be created only after
  the release.
- Old contests can't be removed, and stay in memory. With 512 MB, and 30 MiB of work in each contest,
  saves failed in the twelfth.
- Eight stalled uploads shut their machine out for a minute, which becomes an interruption.
- After the release, a report and a repair leave a contestant's machine `finished`, and not `spare`.
  It becomes a spare when the next contest is created.
- A gap of 30 seconds or less between a machine's check-ins isn't noticed.
- Setting the server's clock back can hide a longer gap, which is measured between the dates of the two
  check-ins. There's then no interruption and the release doesn't wait, so a judge has to credit the
  time by hand.

## What staff do

Every call carries the header `authorization: Bearer TOKEN`. Bodies are JSON, and times are RFC 3339. A
refusal looks like `{"error": "time_remaining", "message": "…"}`.

| Who | Route | Body, or what it does |
|-|-|-|
| Coach | `POST /workstations` | `name`. The reply has its `token`, shown only once |
| Coach | `POST /workstations/:name/token` | Replaces the token |
| Either | `GET /workstations` | Shows each one's status and setup, and whether it `is_silent` |
| Either | `POST /workstations/:name/failure` | `reason`. Moves its contestant to a spare |
| Either | `POST /workstations/:name/repair` | Makes a failed machine a spare |
| Coach | `POST /contests`, `PUT /contests/:id` | `title`, `duration_seconds`, `problems`, `solutions` |
| Coach | `PUT /contests/:id/contestants/:who` | `name`, `workstation`. `DELETE` unseats them |
| Coach | `POST /contests/:id/start` | `in_seconds` |
| Either | `GET /contests`, `GET /contests/:id` | The second shows every clock, interruption and credit |
| Either | `GET /contests/:id/contestants/:who/work` | Returns their latest saved work |
| Judge | `POST /contests/:id/pause`, `…/resume` | `reason`, for the pause |
| Judge | `POST /contests/:id/credits` | `from`, `to`, `reason`. Gives the room back time that has passed |
| Judge | `POST /contests/:id/contestants/:who/credits` | The same, for one contestant |
| Judge | `POST /contests/:id/contestants/:who/interruptions/:number/ruling` | `decision`: `approve` or `reject` |
| Judge | `POST /contests/:id/contestants/:who/move` | `workstation`, `reason`, and optionally `accept_setup` |
| Judge | `POST /contests/:id/contestants/:who/admit` | `name`, `workstation`, `reason` |
| Coach | `POST /contests/:id/release` | Releases the solutions, and closes the contest for good |

### Setting the start

A coach can revise a contest and reseat its contestants until its start is set. A machine has to have
checked in before anyone is seated at it.

Setting the start fixes the setup that each contestant needs for the whole contest, which is the one
that their machine last reported. So it gets 409 `silent_workstation`, and changes nothing, unless
every contestant's machine has a last check-in dated in the past 30 seconds. Of those that don't, the
message gives the first by name. The refusals `already_started` and `no_contestants` come before that
one. Silent spares, and contestants who have no machine, don't hold up the start.

Someone whose machine was reported before the start keeps the setup that they were waiting for, however
old it is. **If the room has a new image, reseat them before you set the start.**

### Giving back lost time

When staff or the machine itself report a failure, the machine goes out of service, and its contestant
is interrupted from its last check-in before the report. They get a spare that matches and isn't
silent, and their status is `needs_spare` until there is one.

A contestant's `finishes_at` and `seconds_left` count what has been approved, and `pending_seconds` is
what approving the rest would add. If their time runs out while a ruling could give them more, they're
`awaiting_ruling`, and can't work. A judge can approve an interruption once the work is restored, and
can reject one at any time after the start is set. A ruling is final. To give a different amount,
credit that and then reject the interruption. A credit has to lie between the start and now.

**Reject an open interruption only for someone who has gone home.** That waives all of it, including
whatever they lose from then until their work is restored, even if a spare fails too. None of that
time holds up the release. A judge can still credit the time afterward. The contestant keeps a
machine that they already have, but get no spare automatically, even if nobody else is waiting. So
without one they're `needs_spare` until they finish or a judge moves them. Once their work is
restored, a later failure is treated like anyone's.

Silence alone moves nobody, and takes no machine out of service. But a contestant's machine that checks
in over 30 seconds after its previous check-in gives them an interruption for that gap, if they were
charged for any of it. Time when the server was down counts too. That interruption has the reason
`silent` and is never open, and a judge rules on it like any other.

After a room-wide outage, each contestant has a `silent` interruption. One room credit can settle
them all, since an interruption that would add no time doesn't hold up the release. Machines check in
at different moments, so credit from the earliest `from` to the latest `restored_at`. If the outage
began in the countdown, credit from the start.

### Moving a contestant, or admitting a latecomer

From when the start is set until the release, even during a pause, a judge can put someone at a chosen
machine, whoever else is waiting for it. The reply is the contest.

**Have a contestant save before they're moved,** and before any pause, since no work is accepted
during one. They carry on from what the server has saved, and their old machine can send no more.

A **move** takes the machine that they leave out of service, as a report with that `reason` would. So
an interruption begins at its last check-in, unless one is open, which goes on with its ruling
unchanged. The new machine is `restoring` until it sends back the saved work.

That machine's last reported setup has to be the one that they need, or equal `accept_setup`, which
has an `image` and a `keyboard`. It may restore with either, and with no other. An acceptance lasts for
that assignment alone: what they need doesn't change, and automatic transfers still match it exactly.

An **admission** adds a latecomer, who needs the setup that this machine last reported, for the whole
contest. Their clock counts from the start, leaving out all of the room's pauses and credits. Their
interruption 1 runs from the start, or from now if that's earlier, until the machine sends back
revision 0 with empty content. Approving it gives them the full length.

Each contestant's `placings` lists these, oldest first, with `at`, `judge`, `workstation`, `reason`
and the `setup` that the machine had last reported. Automatic transfers and a coach's seating add none.

A refusal changes nothing. Bad fields get 400, and an unknown contest, or moving an unknown
contestant, gets 404. Otherwise it's 409, with the first of these that applies:

1. `not_started` or `released`.
2. `finished`, for moving someone with that status, or `already_seated`, for admitting an id that's
   in the contest.
3. `unknown_workstation`, if no such machine has checked in.
4. `out_of_service`.
5. `workstation_taken`, even by this contestant or one who has finished.
6. `silent_workstation`, unless its last check-in is dated in the past 30 seconds.
7. `wrong_setup`, for a move.

### Releasing the solutions

The release is refused with 409 while the room is `paused`, or while anyone has time left or would gain
some from a ruling (`time_remaining`). It's also refused while a contestant's machine hasn't checked in
since their finish (`not_locked`). If that machine failed, report it and rule on the interruption. If
it was only switched off, switch it on.

## What a workstation does

Every 5 seconds, and whenever its contestant saves, a workstation sends `POST /check-in` with the token
that it was enrolled with. The body has these fields:

- `setup` has its `image` and `keyboard`.
- `snapshot` is sent if it has a contestant. It has the `assignment` that the machine was given, a
  `revision` that starts at 1 and rises with each save, and the `content`, which is any text of up to
  1 MiB. A larger one gets the whole check-in a 400, so the machine should then check in without it.
- `fault` reports the machine's own failure. Only its first 200 characters are kept.

**A 400 records nothing of the check-in:** not the work, the fault or that the machine was heard. An
empty `fault` gets one, and so does a body that isn't UTF-8. A body over 8 MiB gets 413, and records
nothing either. That leaves nearly 2 MiB for a `fault` beside the largest work.

The reply has an `instruction`, the `status` behind it, and the contestant's clock.

| `instruction` | `status` |
|-|-|
| `wait` | `spare`, `before_start`, `paused`, `restoring`, `awaiting_ruling` |
| `open` | `working`. It may now `GET /problems` |
| `lock` | `finished`, `out_of_service` |

A machine that's `restoring` is sent the saved work as `restore`. It loads that, and sends it back as
its snapshot under the new `assignment`, which ends the interruption.

The reply's `snapshot` says what became of the one that was sent: `saved`, `already_saved`,
`outdated`, `not_open` or `wrong_assignment`, or on a spare `restored`, `not_the_saved_work` or
`wrong_setup`.

A reply that says `outdated` also has the saved work as `restore`. The server can't tell lost files
from a late message, so the rest is up to the machine:

- One that has no files sends revision 0 with empty content.
- It loads this `restore` only if the outdated snapshot was its latest work.
- One that ignores it can still overwrite the saved work, once its own revision is higher.

## Reading the solutions

Once the latest contest is released, a check-in's `has_solutions` is true, and `GET /solutions` sends
`{"solutions": "…"}`. `GET /contests/:id/solutions` sends any released contest's in the same form. Both
are for anyone with a token, including a spare and a machine that's out of service. A call without a
valid token gets 401, and an unknown contest gets 404. One that hasn't been released gets 403
`not_released`, even for staff.

**During a later contest, every workstation gets 403 `time_remaining`,** since no machine gets
solutions while someone has time left. That begins when the coach sets its start, and holds while
anyone has time left or would gain some from a ruling, or their machine hasn't checked in since their
finish. Creating a contest and seating its contestants hold nothing back. Staff can read earlier
solutions throughout.

## What's proved

`stet prove --thorough` checks the proofs.

**These hold whatever the route,** including any that's added later. They're the store's rules, which
begin at `State.rules` in src/state.stet:

- A contestant's work changes only at the request of the one workstation that's assigned to them,
  and only to a later revision. The contest has to have begun and not be paused, and they have to
  have time left and their work restored. No two contestants share a workstation.
- A workstation's last check-in changes only at its own request, and is dated by the server's clock.
- If two check-ins in a row from a contestant's machine are dated over 30 seconds apart, the gap
  becomes a pending interruption, unless they were interrupted already or weren't charged for any of
  it, or the machine was out of service.
- An interruption begins no later than it's reported.
- Only a judge adds a placing. It has their name, the time, the machine that they have just given and
  the setup that it had last reported.
- Someone whose open interruption is rejected is given a machine only with a new placing.
- The start is set only while each contestant who has a machine has one whose last check-in is dated
  in the past 30 seconds.
- A contest is released only when nobody has time left or would gain any from a pending
  interruption, and the last check-in of each contestant's machine is dated between their finish
  and now. It never changes after that, and the next can't be created before it.
- Once the start is set:
  - The papers, the title, the length and the start don't change, and nobody is removed or renamed.
  - Nobody joins without a placing. A latecomer needs the setup that it records, and begins with one
    open, pending interruption from the start, or from their admission if that's earlier.
  - No placing is changed or removed.
  - Only a judge moves a finish or rules on an interruption. Nobody can drop an interruption, change
    a ruling or take back a credit, and a pause that ends is credited in full.
  - The setup that a contestant needs on a spare never changes. It's the one that their machine had
    last reported when the start was set, or that they were then waiting for, or that they were
    admitted with. This doesn't cover those seated in a contest that an older version started without
    storing their setups.
  - A contestant is moved only during an interruption, and only to a spare that hasn't failed, and
    whose last check-in is dated in the past 30 seconds. Either it matches, or its setup is accepted
    for that assignment and a new placing records it.

**These are proved of the functions that make each decision:**

- The finish and the time left are what counting second by second gives, where a second is left out
  once if any pause or credit covers it. The wait between a finish and a later credit or approval is
  left out too. `pending_seconds` counts the charged seconds that a pending interruption covers.
- An approval or a credit adds to the time left exactly the seconds in it that the contestant had
  been charged for, even if it comes after their finish.
- A personal credit or a ruling changes nobody else's seat, and none of the room's pauses or credits.
- A failure takes away the contestant's machine, and interrupts them from its last check-in or from
  now, whichever is earlier, unless they're interrupted already. A snapshot ends the interruption
  only if it equals the saved work, and comes with the needed or the accepted setup.
- A move gives the contestant the chosen machine and one placing, and changes no saved work and nobody
  else. The machine that they leave goes out of service, and they're interrupted as by a failure.
- When a latecomer is admitted, their time left and their pending seconds add up to the full length.
- A move or an admission is refused exactly when the contest or the contestant to move is unknown, or
  one of the seven reasons listed for them applies. Which one the reply names is only tested.
- A snapshot that's answered `saved` is stored exactly, and the answer `outdated` comes with its
  contestant's saved work. The choice among answers other than `saved` and `restored` is only tested,
  so it isn't proved that work answered `already_saved` is really stored.
- The queue for spares has each interrupted contestant who needs one, unless that interruption is
  rejected, with the longest wait first. If a free machine matches, one is picked, and none that
  matches has checked in later.
- Setting the start is refused exactly when the contest is unknown, has a start already, has no
  contestants, or has one whose machine's last check-in isn't dated in the past 30 seconds. Which
  reason and which machine the reply names is only tested.
- A workstation gets the problems only while its contestant may work, and anyone gets a contest's
  solutions only once it's released. Each is the text that's stored for that contest.
- Staff always get a released contest's solutions by id. So does a workstation, except between the
  setting of a later contest's start and its release. Then it's refused exactly while someone has
  time left, would gain some from a pending interruption, or has a machine whose last check-in isn't
  dated between their finish and now.
- What a workstation is told when it checks in or asks for the papers doesn't depend on unreleased
  solutions, on problems that aren't open to it, or on another contestant's work (src/secrets.stet).
- A valid snapshot, restore, pause, resume, credit, ruling, release or request for the papers isn't
  refused.
- A check-in that's still waiting when its workstation's token is replaced is refused. That it gets
  401 is only tested.

**Where the proofs stop.** They take the store library on trust, and start from the caller and the
time that they're given. A workstation is whoever has its token, so two computers that share one
count as one. A check-in that a fast clock dated counts again once the corrected clock reaches that
date. The proofs say nothing of a call that panics or passes one of the server's limits, of how long
a reply takes, or of how it's written as JSON. That each route passes the right values to the
functions in the second list, and saves or sends what they return, is only tested.

## What's checked at run time

The rules in the first list are checked on every route's change as well. One more is checked there and
isn't proved: once the start is set, only the contestant's own machine ends an interruption.

As the server starts, it upgrades data from the versions that stored seats inside their contests. That
change has two rules in place of all the others. It's proved and checked to leave the work, the papers
and the workstations alone, and it's checked to do nothing to contests and seats but move the seats to
their own table.

## What's only tested

`stet test --thorough --scripts` runs the tests. Whatever isn't listed above is only tested, including
that:

- Each route admits only its own callers, and a short or shared staff token is refused.
- The papers are stored as the coach sent them, and no reply to staff gives them away before the
  release.
- Spares are handed out in the queue's order, as soon as there is one.
- A silence takes away nobody's machine, and no other gap becomes an interruption.
- A machine is sent the right instruction and saved work, and staff are shown the right clocks.
- Asking for solutions changes nothing. The compiler also checks that those routes save nothing.
- A long fault is cut short, and the work that came with it is saved.
- A check-in saves no bystander's seat, so it stays quick in a full room.
- An earlier version's data opens.

The tests compare generated contests with a model that counts each second, and compare the replies in
two worlds that differ in a secret. They search for a request that panics, and try races, crashes,
disk faults and a clock that's set back. Scripts run the built server with 1,000 machines, half of
which fail, with the largest texts, with a workstation that never reads its replies, with short tokens
and with an earlier version's data. Two in slow/, which are run by hand, take 1,000 contestants through
outages of the server. One of them checks that no check-in waits over 10 seconds after any of seven.
