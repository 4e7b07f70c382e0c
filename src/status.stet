// What a workstation is told to do, and why.

// A machine that waits may be opened later. One that locks is done with its contestant.
pub type Instruction = wait | open | lock

pub table Status | instruction: Instruction {
  spare          | :wait
  before_start   | :wait
  working        | :open
  paused         | :wait
  finished       | :lock
}
