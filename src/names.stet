// The short texts that people type in, and that machines report.

const handle_bytes = ascii_set_where(c => c is 'a'..='z' | '0'..='9' | '-')

// Names a workstation or a contestant in a path. It has one spelling, and never has the colon that
// staff ids do.
pub type Handle = Text
  where 1 <= it.size <= 40 and it.bytes.all(c => handle_bytes.has(c)),
    "must be 1 to 40 lower-case letters, digits or hyphens"

pub type Label = Text where 1 <= it.char_count() <= 200

// A machine's account of its own failure. It may be of any length, since refusing it would lose the
// work that comes with it.
pub type Fault = Text where not it.is_empty(), "can't be empty"

pub fn label_of(fault: Fault) -> Label { fault.first_chars(200) }
