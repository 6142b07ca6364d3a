// Why a request was refused. A refused request changes nothing.
import ./units { Revision }

pub type Refusal =
  | malformed               // An argument is missing, unreadable or out of range.
  | future                  // The day hasn't come yet.
  | stale(saved: Revision)  // Something else is saved under this revision or a higher one.
