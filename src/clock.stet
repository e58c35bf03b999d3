// Times and lengths as people write them, and which day a clock time falls on.
import time
import ./turnaround { Minutes, OutTime }

const day = 24 * 60

// What a clock shows, in minutes since midnight.
pub type ClockTime = Int where 0 <= it < 24 * 60

// A planned general call, which is one of tomorrow's quarter hours.
pub type Plan = Int where 24 * 60 <= it < 48 * 60 and it % 15 == 0

// Reads 19:07, 1907 or 7:07pm. Hours from 24 to 47 name the next day, as in 25:30.
pub fn parse_time(text: Str) -> OutTime? {
  lower = text.lower_ascii()
  if lower.strip_suffix("am") is some(digits) { return parse_half_day(digits) }
  if lower.strip_suffix("pm") is some(digits) { return try parse_half_day(digits) + 12 * 60 }
  parse_digits(lower)
}

fn parse_half_day(text: Str) -> ClockTime? {
  minutes = try parse_digits(if text.size <= 2 { "{text}:00" } else { text })
  if 60 <= minutes < 13 * 60 { minutes % (12 * 60) } else { none }
}

fn parse_digits(text: Str) -> OutTime? {
  (hours, minutes) = match text.cut(':') {
    (before, some(after)) => (before, after)
    (_, none) if text.size == 4 and text.is_ascii() => (text[..2], text[2..])
    else => return none
  }

  if hours.size > 2 or minutes.size != 2 { return none }
  hour = try hours.parse_digits(10)
  minute = try minutes.parse_digits(10)
  if hour < 48 and minute < 60 { Int(hour) * 60 + Int(minute) } else { none }
}

// Reads a whole number of minutes, written with its units, such as 11h, 10h30m or 15m.
pub fn parse_length(text: Str) -> Minutes? {
  length = try time.parse_duration(text)
  minutes = try Minutes.of(length.seconds() / 60)
  if length == 1m * minutes { minutes } else { none }
}

// Nobody wraps before the day's first call, so a time that isn't after it is on the next day.
pub fn place_in_day(typed: OutTime, first_call: ClockTime) -> OutTime {
  claim result % (24 * 60) == typed % (24 * 60)
  claim if typed < 24 * 60 { first_call < result <= first_call + 24 * 60 } else { result == typed }

  if typed <= first_call { typed + day } else { typed }
}

// Going by the clock, a wrap that runs past midnight keeps its order for a whole day.
pub proof fn midnight_keeps_the_order(first_call: ClockTime, sooner: OutTime, later: OutTime) {
  require first_call < sooner < later <= first_call + 24 * 60

  claim place_in_day(sooner % (24 * 60), first_call) < place_in_day(later % (24 * 60), first_call)
}

// A plan is always tomorrow, so 01:30 and 25:30 agree. Returns none off the quarter hour.
pub fn plan_at(typed: OutTime) -> Plan? {
  claim (result is none) == (typed % 15 != 0)
  claim if result is some(plan) { plan % (24 * 60) == typed % (24 * 60) }

  Plan.of(typed % day + day)
}

// Shows a time as 19:07 on the shooting day, and with its day after that.
pub fn time_text(minute: Int) -> Text {
  require minute >= 0

  face = "{(minute % day / 60).zero_pad(2)}:{(minute % 60).zero_pad(2)}"
  match minute / day {
    0 => face
    1 => "{face} tomorrow"
    days => "{face} in {days} days"
  }
}

// A call always names its day, since one without would be taken for tomorrow's.
pub fn call_text(minute: Int) -> Text {
  require minute >= 0

  if minute < day { "{time_text(minute)} today" } else { time_text(minute) }
}

pub fn length_text(length: Int) -> Text {
  require length >= 0

  match (length / 60, length % 60) {
    (0, minutes) => "{minutes}m"
    (hours, 0) => "{hours}h"
    (hours, minutes) => "{hours}h{minutes}m"
  }
}
