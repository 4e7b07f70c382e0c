# Notes

## Rules that must always hold

1. Every second that a judge credits is given back once, however many interruptions and pauses
   cover it, and however late the ruling comes.
2. A contestant's work is accepted from only one workstation at a time, and only while they may work.
3. No machine gets the solutions while anyone has time left or may be owed some, whether their
   machine was reported or was only silent for over 30 seconds, or while anyone's machine hasn't
   checked in since their finish. A silence counts only as far as the server's clock shows it.
   Once a contest's start is set, this goes for every earlier contest's solutions too.
4. Saved work is never lost or replaced by older work, and a contestant who is moved carries on
   from exactly what was saved. A fault's length never costs them the work that came with it, so long
   as the whole check-in fits in 8 MiB.
5. No two contestants share a workstation. One is moved only to a working spare that matches, or whose
   setup a judge accepts for that one assignment. Nobody is given a spare automatically while their
   open interruption stands rejected.
6. Only a judge moves anyone's finish or rules on an interruption. Once the start is set, no
   interruption, ruling or credit is taken back.
7. A workstation gets the problems only while its contestant may work, and learns nothing of another
   contestant's work.
8. A contest's papers, details and contestants are fixed once its start is set, except that a judge
   may admit a latecomer.
9. Every admission and every accepted setup has a judge's placing on record, for that machine and the
   setup that it had last reported. No placing is ever changed or removed.
10. Setting the start fixes the setup that each contestant needs, and nothing that a machine reports
    later changes it. It's the one that they were then waiting for, or else their machine's, which
    mustn't be silent.
11. The solutions sent for a contest's id are exactly the text that was stored for that contest, and
    asking for them changes nothing.

## Other rules

These are the ones that neither SPEC.md nor README.md gives.

### Spares

- Of the spares that match, the one that checked in last is picked, or the first by name of those
  in the same second.
- Contestants who have waited equally long are served in the order of their seating or admission, in
  which the last to be seated takes the place of anyone who is unseated. One who has finished isn't
  given a spare.
- Until the start is set, a spare has to match the failed machine's last check-in before the report.
  That also goes, in spite of rule 10, for a contest whose start was set by a version without it.
  Even there, what a contestant needs doesn't change while they're under a judge's acceptance.
- A machine stays with its contestant until its failure is reported or a judge moves them, even if
  they have finished, or it's a spare that has gone silent or changed its setup. To free one before
  the release, report it and then repair it.

### Interruptions and credits

- If a spare fails before the work is restored, the same interruption goes on. If it restores the
  work and reports a fault in one check-in, a new interruption begins at that second.
- A gap that ends with a check-in that reports a fault is part of that failure's interruption, and
  adds no `silent` one.
- If a room credit came after the others' finish, their wait for it isn't left out of the clock of
  someone who is admitted later.
- Fractions of a second are dropped from a credit's ends.

### Work

- There is no grace period: a snapshot that arrives during a pause or after the finish is refused.
- A reply that says `outdated` carries the saved work even if that check-in reported a fault. A machine
  that isn't open is told `not_open`, and gets the work only once it's open again.

### The server's clock

- Time is the server's clock, which keeps running while the server is down. Setting it changes the
  time left, but never reopens a released contest.
- After a step back of up to a minute, check-ins and other changes keep the earlier reading until the
  clock catches up, while reads follow it at once. So just after the start, a machine that's `open`
  may be refused the problems for that long.
- If the clock is set back, a machine's last check-in may be dated in the future. It's listed as silent
  only if that date is over a minute ahead.

### Sizes

- A workstation may have 8 calls open at once, and a member of staff 8,000. One more gets 429.
- A room has at most 1,000 workstations. A contest lasts at most 7 days, its countdown at most an
  hour, and its problems and solutions take at most 8 MiB each.
- The name of a workstation, and the id of a contestant, is 1 to 40 lower-case letters, digits or
  hyphens. Titles, people's names, reasons and the parts of a setup are 1 to 200 characters.
