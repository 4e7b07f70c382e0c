// What the service knows about one workstation.
import json { Json }
import ./clock { Second }
import ./names { Label }

// What a contestant needs to find unchanged on another machine.
pub data Setup is Json { image: Label, keyboard: Label }

pub data Contact { at: Second, setup: Setup }

pub data Workstation {
  token_hash: Text,
  last_contact: Contact? = none,
  fault: Label? = none,  // why it's out of service
}

pub const max_workstations = 1000
pub const check_in_seconds = 5
pub const silent_after_seconds = 30

// Both ends count. A check-in can be dated after now, if the server's clock has been set back.
pub fn Workstation.was_last_heard_between(self, from: Int, to: Int) -> Bool {
  @last_contact is some(contact) and from <= contact.at <= to
}

// Whether a change may rely on the machine: to set the start, to place someone, or as a spare.
pub fn Workstation.has_recent_check_in(self, now: Second) -> Bool {
  @was_last_heard_between(now - silent_after_seconds, now)
}

pub fn Workstation.can_stand_in(self, needs: Setup, now: Second) -> Bool {
  claim result
    == (@fault is none
      and @last_contact is some(last)
      and last.setup == needs
      and now - 30 <= last.at <= now)

  @fault is none and @has_recent_check_in(now) and @last_contact?.setup == needs
}

// The store's time stands still through a step back of up to a minute, and a read's doesn't.
const max_read_lag_seconds = 60

// This is only for the staff's list. Unlike a change, it excuses a check-in that's dated a little
// after now.
pub fn Workstation.is_listed_as_silent(self, now: Second) -> Bool {
  not @was_last_heard_between(now - silent_after_seconds, now + max_read_lag_seconds)
}
