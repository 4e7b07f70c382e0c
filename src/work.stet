// A contestant's saved work. The service never looks inside it.
import json { Json }
import ./names { Label }

pub type Revision = Int where 0 <= it < 1 << 53  // Any JSON reader holds these exactly.
pub type Content = Text where it.size <= 1 << 20

// A contestant who has saved nothing has the defaults.
pub data Work is Json { revision: Revision = 0, content: Content = "" }

// The latest work on a machine, and the assignment under which the machine holds it.
pub data Snapshot is Json { assignment: Label, revision: Revision, content: Content }

pub fn Snapshot.work(self) -> Work {
  claim result.revision == @revision and result.content == @content

  Work { revision: @revision, content: @content }
}

// What became of a snapshot.
pub type Receipt =
  | saved
  | already_saved
  | outdated
  | not_open
  | wrong_assignment
  | restored
  | not_the_saved_work
  | wrong_setup

// A receipt, with the saved work if the machine may have lost it.
pub data Outcome { receipt: Receipt, restore: Work? = none }
