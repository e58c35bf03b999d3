// A slow model of a wrap, written from the spec's words. It calls none of the program's code.

// Few people and departments, so that entries often overlap. Ann and Bob are in Art.
table Name | written: Str | covers: [Int] {
  ann      | "Ann"        | [0]
  bob      | "Bob"        | [1]
  cyd      | "Cyd"        | [2]
  art      | "Art"        | [0, 1]
  set      | "Set"        | [2]
}

type ClockMinute = Int where 0 <= it < 1440
type GraceMinutes = Int where 0 <= it <= 14
type RestMinutes = Int where 0 <= it <= 3600
type WalkMinutes = Int where 0 <= it <= 120

data Department { rest: RestMinutes, walk: WalkMinutes }
data Entry { name: Name, clock: ClockMinute, is_walking: Bool, says_yes: Bool }

pub data Day {
  first_call: ClockMinute,
  grace: GraceMinutes,
  art: Department,
  set: Department,
  entries: List<Entry>,
}

pub fn Day.crew_file(self) -> Text {
  """
    first call: {face(@first_call)}
    grace: {@grace}m
    Art: rest {@art.rest}m, walk {@art.walk}m
      Ann
      Bob
    Set: rest {@set.rest}m, walk {@set.walk}m
      Cyd
    """
}

// Returns what's typed, each person's call at the end, and the whole crew's.
pub fn Day.play(self) -> (Text, List<Text?>, Text?) {
  var typed = "", calls: List<Int?> = [none, none, none]
  for entry in @entries {
    typed.add(
      "{entry.name.written} {face(entry.clock)}{if entry.is_walking { " walk" } else { "" }}\n"
    )
    if entry.name.covers.any(person => calls[person] is not none) {
      typed.add(if entry.says_yes { "y\n" } else { "n\n" })
    }

    for person in entry.name.covers {
      if entry.says_yes or calls[person] is none {
        calls[person] = @call(entry, if person < 2 { @art } else { @set })
      }
    }
  }

  crew_call = calls.filter_map(call => call).max()
  (
    typed,
    calls.map(call => call.map(minute => spoken(minute))),
    crew_call.map(minute => spoken(minute)),
  )
}

// Steps through the day a minute at a time.
fn Day.call(self, entry: Entry, department: Department) -> Int {
  var left: Int = @first_call + 1
  while left % 1440 != entry.clock { left += 1 }
  if entry.is_walking { left += department.walk }

  var effective = left
  while effective % 15 != 0 { effective += 1 }
  for minutes_back in 0..=@grace {
    if (left - minutes_back) % 15 == 0 { effective = left - minutes_back }
  }

  var call = 0
  while call < effective + department.rest or call < left { call += 15 }
  call
}

fn face(minute: Int) -> Text {
  "{(minute / 60 % 24).zero_pad(2)}:{(minute % 60).zero_pad(2)}"
}

fn spoken(minute: Int) -> Text {
  days = minute / 1440
  "{face(minute)} {["today", "tomorrow"].get(days) else "in {days} days"}"
}
