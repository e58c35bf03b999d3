test "every minute of the day reads back in each way of writing it" {
  for hour in 0..24 {
    for minute in 0..60 {
      expected = hour * 60 + minute
      digits = minute.zero_pad(2)
      half_day_hour = if hour % 12 == 0 { 12 } else { hour % 12 }
      half = if hour < 12 { "am" } else { "PM" }
      expect parse_time("{hour}:{digits}") == expected
      expect parse_time("{hour.zero_pad(2)}{digits}") == expected
      expect parse_time("{half_day_hour}:{digits}{half}") == expected
      expect parse_time("{hour + 24}:{digits}") == expected + 24 * 60
      expect time_text(expected) == "{hour.zero_pad(2)}:{digits}"
    }
  }
}

expect parse_time("7pm") == 19 * 60
expect parse_time("12am") == 0

test "what isn't a time is refused" {
  text = each(
    "",
    "7",
    "730",
    "19:7",
    "19:60",
    "48:00",
    ":30",
    "-1:30",
    "+1:30",
    "019:30",
    "19:30:00",
    "19.30",
    "13:00pm",
    "0:30am",
    "pm",
    "1é1",
  )
  expect parse_time(text) is none
}

test "no other hour or minute is a time" {
  for hour in 0..100 {
    for minute in 0..100 {
      digits = minute.zero_pad(2)
      is_time = hour <= 47 and minute <= 59
      expect (parse_time("{hour}:{digits}") is not none) == is_time
      expect (parse_time("{hour.zero_pad(2)}{digits}") is not none) == is_time
      for half in ["am", "pm"] {
        is_half_day_time = 1 <= hour <= 12 and minute <= 59
        expect (parse_time("{hour}:{digits}{half}") is not none) == is_half_day_time
      }
    }
  }
}

test "no text makes a reader panic" (text: Text) {
  _ = parse_time(text)
  _ = parse_length(text)
}

test "a length reads back" (length: Minutes) { expect parse_length(length_text(length)) == length }

expect parse_length("10h30m") == 630
expect parse_length("10.5h") == 630

test "a length needs its units, and whole minutes" {
  expect parse_length(each("", "11", "90s", "-1h", "-1s", "1m1ms", "99999999h")) is none
}

test "an out time after midnight is on the next day" {
  expect place_in_day(23 * 60 + 59, first_call: 7 * 60) == 23 * 60 + 59
  expect place_in_day(0, first_call: 7 * 60) == 24 * 60
  expect place_in_day(7 * 60, first_call: 7 * 60) == 31 * 60
  expect place_in_day(8 * 60, first_call: 18 * 60) == 32 * 60
}

expect call_text(22 * 60) == "22:00 today"
expect call_text(24 * 60) == "00:00 tomorrow"
expect call_text(54 * 60 + 15) == "06:15 in 2 days"
