// Why a request was refused. A refused request changes nothing.
import ./units { Day, Liters, Revision }

pub type Refusal =
  | malformed                // An argument is missing, unreadable or out of range.
  | unknown_block            // The orchard has no such block.
  | not_started              // The block's first day hasn't come yet.
  | future                   // The day hasn't come yet.
  | past                     // The day is over.
  | planned(liters: Liters)  // The ration is less than valves have already been told to deliver.
  | wrong_day(today: Day)    // The valve's calendar is wrong, or its request is an old one.
  | stale(saved: Revision)   // Something else is saved under this revision or a higher one.
