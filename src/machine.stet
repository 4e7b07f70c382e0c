// What the service knows about one workstation.
import json { Json }
import ./clock { Second }
import ./names { Label }

// What a contestant needs to find unchanged on another machine.
pub data Setup is Json { image: Label, keyboard: Label }

pub data Contact { at: Second, setup: Setup }

pub data Workstation {
  token_hash: Text,
  last_contact: Contact? = none,
  fault: Label? = none,  // why it's out of service
}

pub const check_in_seconds = 5
const silent_after_seconds = 30

pub fn Workstation.is_silent(self, now: Second) -> Bool {
  contact = @last_contact else return true
  now - contact.at > silent_after_seconds
}

pub fn Workstation.can_stand_in(self, needs: Setup, now: Second) -> Bool {
  claim result
    == (@fault is none
      and @last_contact is some(last)
      and last.setup == needs
      and now - 30 <= last.at <= now)

  @fault is none and not @is_silent(now) and @last_contact?.setup == needs
}
