// Times that come from outside: those that callers send, and the clock's.
import error
import time

// A time that RFC 3339 can write in UTC. An offset can take one out of that range. Stored rows have
// plain Moments, since older ones may be out of it too.
pub type SentTime = Moment
  where time.min_millis <= it.ms() <= time.max_millis, "must be in the years 0000 to 9999, in UTC"

// Holds a time to the same limit when it's read as part of a stored type, somewhere inside `field`.
// Both messages have to be written out, so change them together.
pub fn check_sent(field: Literal, at: Moment?) {
  sent = SentTime.of(at else return)
  _ = error.check_field(field, sent, "must have times in the years 0000 to 9999, in UTC")
}

// Histories and flags run until the end of the clock's millisecond, so that they include terms that
// were posted in it.
pub fn end_of_millisecond(now: Moment) -> Moment { now.round_down(1ms) + 1ms }

expect end_of_millisecond(Moment.from_ms(7)) == Moment.from_ms(8)
expect end_of_millisecond(Moment.from_ms(7) + 999us) == Moment.from_ms(8)
