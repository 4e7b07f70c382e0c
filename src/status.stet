// Where a workstation or a contestant stands, and what the machine is therefore told to do.

// A machine that waits may be opened later. One that locks is done with its contestant.
pub type Instruction = wait | open | lock

pub table Status  | instruction: Instruction {
  spare           | :wait
  before_start    | :wait
  working         | :open
  paused          | :wait
  needs_spare     | :wait
  restoring       | :wait
  awaiting_ruling | :wait
  out_of_service  | :lock
  finished        | :lock
}
