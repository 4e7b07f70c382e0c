# Reviews

## 2027-01-08, at 97d9f2c

**No new bug was found.** The gaps below can hurt a contestant, and are for the owner to decide.

Tried on the built server:

- Time: a failure, a pause, a credit and a restart that overlap; an approval after the finish; gaps of
  30 and 31 seconds; a pause in the countdown; latecomers in a pause and after everyone's finish.
- Callers: strangers and each role, repeated writes, eight approvals at once, and 30 machines saving
  while each is reported twice, followed by a crash. Every spare was sent the last work that was saved.
- Solutions by id, before, during and after a later contest, across a restart, and amid check-ins.
- Input: odd text, ids and dates, 8 MiB papers, and 1,000 contestants with 400 pauses or with 1 MiB of
  work each. README.md's example works.
- Data: behind a link, opened by a second server, and cut short. The second server is refused. A cut
  file is refused, or opens at its last whole record with a line in the log.

### For the owner to decide

Each was seen, the one about the clock in a simulation and the rest on the built server.

1. **Someone who has gone home takes the spare from someone who is waiting.** Report `pc-0` and reject
   the open interruption, as README.md advises. Two seconds later report `pc-1`, and then have one spare
   check in. It goes to the absent contestant, and a move there gets `workstation_taken`. After a report
   and a repair it goes back to them, unless a judge's move beats its next check-in. This follows
   NOTES.md's longest wait first. Should one whose interruption was rejected go last, or get no spare?
2. **A full room doesn't recover from repeated outages.** With 1,000 machines checking in every 5
   seconds, stop the server for 32 seconds, six times. Check-ins then took 32 to 43 seconds, and kept
   adding `silent` interruptions for machines that were only waiting for a reply. It was no better after
   three minutes. README.md warns of this, from about the seventh. With 100 machines, two outages caused
   no delay. Should it be mended, or the room's limit lowered?
3. **Workstations can't read earlier solutions during a later contest,** though TICKET.md gives them to
   anyone with a token. They get 403 `time_remaining`, as SPEC.md asks. It's NOTES.md's first question.
4. **Time given after the finish runs before the machine hears of it.** A late approval of 4 seconds
   fell between two check-ins 5 seconds apart. The machine went from `awaiting_ruling` to `finished`,
   and was never opened. Should late time have a countdown, as the start does?
5. **README.md's one credit for an outage is refused if the outage began in the countdown.** The
   earliest `from` is then before the start, so it gets 400 `bad_span`. The judge has to use the start.

These are settled in NOTES.md or README.md, and behave as they say:

- A gap of 30 seconds isn't noticed. Nor was one of 120, when the clock was then set back by 130.
- Rejecting an open interruption waives time lost later to a failed spare, and the release goes ahead.
- A machine that ignores `restore` replaces real work with empty work, once its revision is higher.
- A machine that fails during a pause has its last snapshot refused, so the spare gets older work.
- A contest started with 180,000 seconds for 18,000 can't be corrected or replaced for 50 hours.
