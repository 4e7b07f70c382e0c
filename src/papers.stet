// A contest's problems and solutions. The solutions are private, so that this module alone
// decides when they may be read.
import error
import server/store
import ./contest { Contest }

pub const max_document_bytes = 8 << 20

// The CPU time for a reply that holds a document. JSON may spell each byte in six, and writing all
// of that can take over the usual 250 ms.
pub const document_reply_cpu = 2s

pub type Document = Text where 1 <= it.size <= max_document_bytes

pub type Papers { pub readonly problems: Document, solutions: Document }
pub Papers is store.Row

pub fn Papers.new(problems: Document, solutions: Document) -> Papers {
  Papers { problems, solutions }
}

// Lets a claim name the solutions. Code can't call it.
pub spec fn Papers.has_solutions(self, text: Str) -> Bool { @solutions == text }

pub fn Papers.solutions_after(self, contest: Contest) -> Text {
  if contest.released_at is none {
    fail error.forbidden("The solutions haven't been released.", code: "not_released")
  }

  @solutions
}
