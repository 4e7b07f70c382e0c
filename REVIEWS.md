# Reviews

The owner has decided every question below. The first review's 1 and 2 and the second's 2, 3 and 4 were
mended, and the rest stay as the program behaves. NOTES.md and README.md have today's rules.

## 2027-01-08, at 97d9f2c

**No new bug was found.** The gaps below can hurt a contestant, and are for the owner to decide.

Tried on the built server:

- Time: a failure, a pause, a credit and a restart that overlap; an approval after the finish; gaps of
  30 and 31 seconds; a pause in the countdown; latecomers in a pause and after everyone's finish.
- Callers: strangers and each role, repeated writes, eight approvals at once, and 30 machines saving
  while each is reported twice, followed by a crash. Every spare was sent the last work that was saved.
- Solutions by id, before, during and after a later contest, across a restart, and amid check-ins.
- Input: odd text, ids and dates, 8 MiB papers, and 1,000 contestants with 400 pauses or with 1 MiB of
  work each. README.md's example works.
- Data: behind a link, opened by a second server, and cut short. The second server is refused. A cut
  file is refused, or opens at its last whole record with a line in the log.

### For the owner to decide

Each was seen, the one about the clock in a simulation and the rest on the built server.

1. **Someone who has gone home takes the spare from someone who is waiting.** Report `pc-0` and reject
   the open interruption, as README.md advises. Two seconds later report `pc-1`, and then have one spare
   check in. It goes to the absent contestant, and a move there gets `workstation_taken`. After a report
   and a repair it goes back to them, unless a judge's move beats its next check-in. This follows
   NOTES.md's longest wait first. Should one whose interruption was rejected go last, or get no spare?
2. **A full room doesn't recover from repeated outages.** With 1,000 machines checking in every 5
   seconds, stop the server for 32 seconds, six times. Check-ins then took 32 to 43 seconds, and kept
   adding `silent` interruptions for machines that were only waiting for a reply. It was no better after
   three minutes. README.md warns of this, from about the seventh. With 100 machines, two outages caused
   no delay. Should it be mended, or the room's limit lowered?
3. **Workstations can't read earlier solutions during a later contest,** though TICKET.md gives them to
   anyone with a token. They get 403 `time_remaining`, as SPEC.md asks. It's NOTES.md's first question.
4. **Time given after the finish runs before the machine hears of it.** A late approval of 4 seconds
   fell between two check-ins 5 seconds apart. The machine went from `awaiting_ruling` to `finished`,
   and was never opened. Should late time have a countdown, as the start does?
5. **README.md's one credit for an outage is refused if the outage began in the countdown.** The
   earliest `from` is then before the start, so it gets 400 `bad_span`. The judge has to use the start.

These are settled in NOTES.md or README.md, and behave as they say:

- A gap of 30 seconds isn't noticed. Nor was one of 120, when the clock was then set back by 130.
- Rejecting an open interruption waives time lost later to a failed spare, and the release goes ahead.
- A machine that ignores `restore` replaces real work with empty work, once its revision is higher.
- A machine that fails during a pause has its last snapshot refused, so the spare gets older work.
- A contest started with 180,000 seconds for 18,000 can't be corrected or replaced for 50 hours.

## 2027-01-08, again, at fd7247e

**One bug was seen, by a test after the review, and it's mended.** Store 8 MiB of U+0001 as a contest's
papers, and ask for `GET /problems`, `GET /solutions` or `GET /contests/:id/solutions` on a slow or busy
machine. NOTES.md allows that size, so the text should come back, but some requests got 500 `over_cpu`.
It wasn't seen with plain text. Since it could fail the gate, those routes were given more CPU time.

The review itself found no new bug. It looked where the one above didn't, all on the built server:

- Time as the machines see it: twelve random contests in real time, with failures, repairs, pauses,
  moves, latecomers, new tokens and crashes, and every interruption approved. Each of the 41 contestants
  was told `open` for exactly the contest's 40 seconds, and every restore had their last saved work.
- Upgrades: data written by 88ce07b, d647dc3 and 30bf3ac, in the middle of a transfer and a pause, with
  8 MiB of solutions already released. All of it carried over. A version that would drop placings or
  setups refuses newer data.
- Storage: a limit on file size, the log or its folder replaced while in use, and 25 kills amid 1 MiB
  saves. A save that couldn't be kept was refused, and no kill lost one that was answered `saved`.
  After twenty contests and a restart, each earlier one still had its own solutions.
- Callers: idempotency keys shared by two judges and reused after a restart, `HEAD` and `Range` on the
  papers, work that isn't UTF-8, a save whose body arrives after the finish, and a server frozen past
  the finish. Machines that stall uploads, flood saves or post 96 MiB to a coach's route held up nobody.
- Load: 900 of 1,000 machines fetch 8 MiB of problems at once, save 1 MiB, report a fault and are
  repaired. Everyone was restored, with no false interruption.

### For the owner to decide

1. **A broken machine that still checks in is owed nothing, and doesn't hold up the release.** Let `pc-1`
   check in for the whole contest, as one with a dead screen or keyboard would, and report it after the
   finish. Its interruption is pending with 0 seconds, and the release goes ahead without a ruling.
   This follows NOTES.md, so a judge has to credit the time by hand first. Should a report be able to
   say when the failure began?
2. **The start can fix yesterday's setup.** Seat `ala` at `pc-1`, which is silent, give the room a new
   image, and set the start. `pc-1` checks in during the countdown with the new image, and opens. When
   it fails, `ala` is `needs_spare` beside a free spare with that same image. This follows NOTES.md, and
   a judge can move her with `accept_setup`. Should the start be refused while a seated machine is silent?
3. **A staff token may be short enough to guess.** The server starts with `JUDGE_TOKENS=piotr:4711`, and
   trying all 10,000 such tokens took 3 seconds, with no limit. README.md's example makes long ones, but
   doesn't say that they have to be. Should a short one be refused?
4. **A machine's own failure isn't recorded if its `fault` is empty or over 200 characters.** The whole
   check-in gets 400, as it does for work that isn't UTF-8, such as a file in ISO-8859-2. README.md warns
   of that only for work over 1 MiB. Should a long fault be cut short instead?
5. **Old contests stay in memory, and can't be removed.** With `STET_MEMORY=512M` and 30 contestants who
   each save 1 MiB, the twelfth contest started, and then a save got 503 while the machine was `working`.
   With 20 KB each, twenty contests took 23 MB. Should README.md say how much memory to allow?
6. **Eight stalled uploads shut their own machine out for a minute.** Send the start of eight check-ins
   and no more, as a bad cable might. New check-ins got 429 for 60 seconds. This follows NOTES.md's
   limit, and the time became an interruption, so it was owed. Should stalled calls be dropped sooner?

One harmless mismatch: README.md and NOTES.md say that a report and a repair make a machine a spare.
After the release it stays `finished`, with its contestant, since a released contest never changes.
