# Notes

## Open questions

SPEC.md is silent on these. Each has the answer that the program gives today.

- **Is a silent workstation a failed one?** No. A network fault would silence the whole room, and
  move everyone for nothing. A person, or the machine itself, reports a failure, and the lost time
  counts from the machine's last check-in.
- **What is a matching spare?** One with the same system image and keyboard layout. If there is
  none, the contestant waits for one.
- **What if a judge approves lost time after the contestant's finish?** The time that they spent
  locked out is credited too, so they get the lost seconds from the moment of the ruling.
- **Can two contests overlap?** No. There is one room, and the next contest can be set up only once
  the last one's solutions are released.

## Rules that must always hold

1. Every second that a judge credits is given back once, however many interruptions and pauses
   cover it, and however late the ruling comes.
2. A contestant's work is accepted from only one workstation at a time, and only while they may work.
3. No machine gets the solutions while anyone has time left, or may still be owed some.
4. Saved work is never lost or replaced by older work, and a contestant who is moved carries on
   from exactly what was saved.
5. A contestant is moved only to a working spare that matches, and no two share a workstation.
6. Only a judge moves anyone's finish.
7. A workstation gets the problems only while its contestant may work.
