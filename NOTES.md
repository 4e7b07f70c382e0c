# Notes

## Rules that must always hold

1. Every second that a judge credits is given back once, however many interruptions and pauses
   cover it, and however late the ruling comes.
2. A contestant's work is accepted from only one workstation at a time, and only while they may work.
3. No machine gets the solutions while anyone has time left or may be owed some, whether their
   machine was reported or was only silent for over 30 seconds, or while anyone's machine hasn't
   checked in since their finish. A silence counts only as far as the server's clock shows it.
   Once a contest's start is set, this goes for every earlier contest's solutions too.
4. Saved work is never lost or replaced by older work, and a contestant who is moved carries on
   from exactly what was saved.
5. A contestant is moved only to a working spare that matches, or whose setup a judge accepts for
   that one assignment. No two share a workstation.
6. Only a judge moves anyone's finish or rules on an interruption. Once the start is set, no
   interruption, ruling or credit is taken back.
7. A workstation gets the problems only while its contestant may work.
8. A contest's papers, details and contestants are fixed once its start is set, except that a judge
   may admit a latecomer.
9. A workstation learns nothing of another contestant's work.
10. Once the start is set, nothing that a machine reports changes the setup that a contestant needs.
11. Once the start is set, nobody joins, or is given a machine that doesn't match, without a judge's
    placing on record for that machine and setup. No placing is ever changed or removed.
12. The solutions sent for a contest's id are exactly the text that was stored for that contest.
13. Asking for solutions changes nothing.
14. Nobody is given a spare automatically while their open interruption stands rejected.
15. A fault's length never costs a contestant the work that came with it, so long as the whole
    check-in fits in 8 MiB.
16. The start fixes no setup from a contestant's machine that's silent. Someone whose machine was
    reported before the start keeps the setup that they were waiting for, however old it is.

## Other rules

- A workstation is silent once it hasn't checked in for over 30 seconds, and isn't picked as a spare.
- Silence alone never moves anyone or takes a machine out of service. A person, or the machine
  itself, reports a failure, and the lost time counts from its last check-in before the report.
  So if a broken machine went on checking in, a judge has to credit the earlier time by hand.
- Between the start and the release, a gap of over 30 seconds between two check-ins of a
  contestant's machine becomes their next interruption, if they were charged for a second of it.
  None is added if they're interrupted already, or if the later check-in reports a fault.
- A spare matches if it has the image and keyboard that the contestant's machine had last reported
  when the coach set the start. One who was interrupted then keeps the setup that they were waiting
  for. If no spare matches, the contestant waits, unless a judge moves them and accepts its setup.
- Until the start is set, a spare has to match the failed machine's last check-in before the report.
  That also goes, in spite of rule 10, for a contest whose start was set by a version without it.
  Even there, what a contestant needs doesn't change while they're under a judge's acceptance.
- Of the spares that match, the one that checked in last is picked, or the first by name of those
  in the same second. The contestant who has waited longest is served first, and one who has
  finished isn't given a spare. Equal waits go in the order of seating, in which the last to be seated
  takes the place of anyone who is unseated.
- A machine stays with its contestant until its failure is reported or a judge moves them, even if
  they have finished, or it's a spare that has gone silent or changed its setup. To free one, report
  it and then repair it.
- From when the start is set until the release, a judge may move anyone who hasn't finished, or admit
  a latecomer, to a free machine that's in service and isn't silent, whoever else is waiting for it.
- A move counts as a report of the machine that's left. The new one may restore with the setup that's
  needed or the one that the judge accepted. Later automatic transfers match only the one that's needed.
- A placing shows only the setup that the machine had last reported, even if the judge accepted
  another that the move didn't need, and the machine then restores with that one.
- A latecomer needs the setup that their machine had last reported. Their clock counts from the start,
  without the room's pauses and credits, and they have a pending interruption from the start, or from
  their admission if that's earlier, until the machine restores empty work.
- If a room credit came after the others' finish, their wait for it isn't left out of the clock of
  someone who is admitted later. Approving the latecomer's interruption still gives the full length.
- If a spare fails before the work is restored, the same interruption goes on. If it restores the
  work and reports a fault in one check-in, a new interruption begins at that second.
- An interruption can be approved only once the work is restored, but can be rejected at any time
  after the start is set. A ruling is final. To give a different amount, a judge credits that and
  then rejects the interruption.
- Rejecting an open interruption waives all of it, until the work is restored. It's meant for
  someone who has gone home, and a judge can still credit the time.
- An approval that comes after the contestant's finish gives them the lost seconds from the moment
  of the ruling. There's no countdown, so they run before the machine next checks in.
- A contestant whose time runs out while a ruling could give them more waits, and can't work.
- A credit has to lie between the start and now. Fractions of a second are dropped from its ends.
- Every reply that says `outdated` carries the saved work, even if that check-in reported a fault.
  A machine that isn't open is told `not_open`, and gets the work only once it's open again.
- There is no grace period: a snapshot that arrives during a pause or after the finish is refused.
- The release is refused while the room is paused, or while a contestant's machine hasn't checked in
  since their finish (`not_locked`). If it failed, report that and rule on it. If its contestant
  just switched it off, switch it on.
- Staff can't read a contest's solutions before its release either. After it, they always can by the
  contest's id. So can any workstation, except while rule 3 forbids it (403 `time_remaining`).
- There's one contest at a time, and the next can be created only once the last one's solutions are
  released. A contest can't be called off, and no credit is taken back. Old contests and their work
  can't be removed, and stay in memory.
- A coach can't reseat anyone once the start is set. A machine has to have checked in before anyone
  is seated at it.
- During a later contest, a workstation gets no earlier contest's solutions. That refusal doesn't
  cover staff, and doesn't begin before the later contest's start is set.
- A check-in that's still waiting when its workstation's token is replaced gets 401.
- A workstation may have 8 calls open at once, and a member of staff 8,000. One more gets 429. A
  stalled upload counts as open for a minute.
- A coach can't act as a judge, or a judge as a coach. The server won't start if they share a token.
- Time is the server's clock, which keeps running while the server is down. Setting it changes the
  time left, but never reopens a released contest. After a step back of up to a minute, check-ins
  and other changes keep the earlier reading until the clock catches up, while reads follow it at
  once. So just after the start, a machine that's `open` may be refused the problems for that long.
- If the clock is set back, a machine's last check-in may be dated in the future. While it is, the
  machine isn't picked as a spare and holds up the start and the release, and a failure counts from
  its report. It's shown as silent if the date is over a minute ahead.
- A gap during which the clock was set back is noticed only as far as the dates show it. If the
  earlier check-in is still dated in the future when the machine is back, there's no interruption and
  the release doesn't wait, so a judge has to credit the time by hand.
- A room has at most 1,000 workstations. A contest lasts at most 7 days, its countdown at most an
  hour, and its problems and solutions take at most 8 MiB each.
- The name of a workstation, and the id of a contestant, is 1 to 40 lower-case letters, digits or
  hyphens. Titles, people's names, reasons and the parts of a setup are 1 to 200 characters.
