// Sizes and times. Forecasts count in whole bytes and whole seconds.
import time { Timestamp }

// A petabyte, which is still exact as a JSON number in any client.
pub const max_bytes = 1_000_000_000_000_000
pub const max_rate = 1_000_000_000_000
pub const max_duration = 30 * 86_400
pub const max_retention = 365 * 86_400
pub const last_second = 253_402_300_799  // the end of the year 9999

pub type Bytes = Int where 0 <= it <= max_bytes
pub type Rate = Int where 1 <= it <= max_rate  // in bytes a second
pub type Seconds = Int where 1 <= it <= max_duration
pub type Retention = Int where 1 <= it <= max_retention  // in seconds
pub type Second = Int where 0 <= it <= last_second       // since the start of 1970

// The second that this moment falls in.
pub fn second_of(moment: Moment) -> Second {
  Second.of(moment.seconds()) else panic("the time is between the years 1970 and 9999")
}

pub fn timestamp(second: Second) -> Timestamp {
  claim result.moment().seconds() == second

  Timestamp.of(Moment.from_seconds(second))
}

// A start that's left out, or that has already passed, means now.
pub fn start_from(wanted: Timestamp?, now: Moment) -> Second {
  claim result == max(wanted?.moment().seconds() else now.seconds(), now.seconds())

  second_of(max(wanted?.moment() else now, now))
}
