// The names and times that a request may send.
import time
import ./state { Name }

// A stored `Name` may have DEL or a C1 control, and still has to be read.
pub type NewName = Name where not it.has_controls(), "must have no control characters"

// Replies are in RFC 3339 and UTC, which can't write any other time.
pub type NewTime = Moment
  where time.min_millis <= it.ms() <= time.max_millis, "must be in the years 0 to 9999, in UTC"
