// The times that a caller may have saved, which are those that RFC 3339 can write in UTC. An offset
// can take a time out of that range. Stored rows have plain Moments, since older ones may be too.
import time

pub type SentTime = Moment
  where time.min_millis <= it.ms() <= time.max_millis, "must be in the years 0000 to 9999, in UTC"
