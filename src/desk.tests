import ./samples { outs, settings }
import ./turnaround { OutTime }

fn new_desk() -> Desk { Desk.new(samples.small_crew()) }

fn Desk.question_for(edit self, line: Str) -> Question {
  :ask(question) = @respond(line) else panic("it should have asked")
  question
}

test "an entry is answered with the person's call and the crew's" {
  var desk = new_desk()
  reply = Reply.say("""
      Ana Ruiz  out 19:07  counts as 19:15  call 06:15 tomorrow
    Whole crew: earliest call 06:15 tomorrow so far, with 3 not out.
    """)
  expect desk.respond("ana 19:07") == reply
  expect desk.respond("ruiz") == reply
}

test "a name that's unknown or unclear enters nothing" {
  var desk = new_desk()
  expect desk.respond("an 19:07") == :say("Nothing entered: \"an\" could be Ana Ruiz or Andy Bell.")
  expect desk.respond("ana 19:77")
    == :say("Nothing entered: \"ana 19:77\" isn't on the list. Type NAME TIME, or help.")
  expect desk.respond("\u{1b}c 19:07")
    == :say("Nothing entered: \"\u{fffd}c\" isn't on the list. Type NAME TIME, or help.")
  expect outs(desk.sheet) == [none, none, none, none]
}

test "a department with nobody in it isn't taken for the start of someone's name" {
  var desk = Desk.new(samples.crew_in("{samples.crew_file}\n  Arthur\nArt: rest 10h, walk 0m"))
  reply = desk.respond("art 19:00")
  expect outs(desk.sheet) == [none, none, none, none, none]
  expect reply == :say("Art has nobody in it.\nWhole crew: nobody is out yet.")
}

// Names that begin alike, so that one is easily taken for another.
table Department | written: Str {
  art            | "Art"
  art_unit       | "Art Unit"
  stunts         | "Stunts"
}

table Member | written: Str {
  arthur     | "Arthur Stu"
  stu        | "Stu"
  stuart     | "Stuart Unitas"
}

// Each member's department, or none if they aren't working today. Any department may be empty.
data Roster { departments: [Department?; 3] }

fn Roster.members_of(self, department: Department) -> List<Text> {
  Member.all.filter(member => @departments[Int(member)] == department).map(member => member.written)
}

fn Roster.crew_file(self) -> Text {
  var text = "{settings}Office: rest 10h, walk 0m\n  Pip\n"
  for department in Department.all {
    text.add("{department.written}: rest 10h, walk 0m\n")
    for member in @members_of(department) { text.add("  {member}\n") }
  }

  text
}

// Each name in the file, with the people whom it covers.
fn Roster.names(self) -> Map<Text, List<Text>> {
  var names = Map<Text, List<Text>>()
  for department in Department.all {
    names[department.written] = @members_of(department)
    for member in @members_of(department) { names[member] = [member] }
  }

  names
}

// A whole name means itself, and a part means the one name in the file that it fits.
fn Roster.meant_by(self, typed: Str) -> List<Text> {
  names = @names()
  if names.get(typed) is some(covered) { return covered }
  fits = names.filter_map((name, covered) => {
    if " {name}".contains(" {typed}") { covered } else { none }
  })

  if fits is [covered] { covered } else { [] }
}

test "a name in the crew file, or the start of one, marks out only who is meant" (roster: Roster) {
  crew = samples.crew_in(roster.crew_file())
  for name, _ in roster.names() {
    for size in 1..=name.size {
      typed = name[..size].trim()
      var desk = Desk.new(crew)
      _ = desk.respond("{typed} 19:00")
      out = desk.sheet.rows.filter(row => row.wrap is not none).map(row => row.person.name)
      expect (typed, out) == (typed, roster.meant_by(typed))
    }
  }
}

// Words that mean something in a line, and that a name may have too.
table Word    | written: Str {
  four_digits | "1900"
  hour        | "7"
  half_day    | "7pm"
  pm          | "PM"
  walk        | "Walk"
  w           | "W"
  clear       | "Clear"
  push        | "Push"
  unpush      | "Unpush"
  plain       | "Driver"
}

test "only a time that's typed after a whole name marks it out" (first: Word, rest: List<Word>) {
  name = ([first] + rest.first_items(3)).map(word => word.written).join(" ")
  crew = samples.crew_in("{settings}Office: rest 10h, walk 0m\n  {name}")
  times: List<(Str, OutTime?)> = [("", none), ("21:30", 1290), ("9:30 pm", 1290)]
  for (time, out) in times {
    for walk in ["", "walk", "walking", "w"] {
      line = "{name} {time} {walk}"
      var desk = Desk.new(crew)
      _ = desk.respond(line)
      expected = out.map(minute => Wrap { out: minute, is_walking: walk != "" })
      expect (line, desk.sheet.rows[0].wrap) == (line, expected)
    }
  }
}

table Verb | written: Str {
  push     | "Push"
  unpush   | "Unpush"
  clear    | "Clear"
}

// How a name can have a verb in it.
table Likeness | before: Str | after: Str {
  whole        | ""          | ""
  longer       | ""          | "pa Rao"
  first_word   | ""          | " Pin"
  surname      | "Jo "       | ""
  hyphenated   | "Jo Li-"    | "man"
}

test "a verb and a time only mark out someone whose whole name is that verb" (
  verb: Verb,
  likeness: Likeness,
  is_department: Bool,
  has_plan: Bool,
) {
  name = "{likeness.before}{verb.written}{likeness.after}"
  (department, person) = if is_department { (name, "Al") } else { ("Office", name) }
  crew = samples.crew_in("{settings}{department}: rest 10h, walk 0m\n  {person}")
  word = verb.written.lower_ascii()
  for typed in [word, word.upper_ascii()] {
    for time in ["20:00", "2000", "8pm", "8:00 PM"] {
      for walk in ["", "walk", "walking", "W"] {
        var desk = Desk.new(crew)
        if has_plan { _ = desk.respond("plan 07:00") }
        before = desk.sheet
        reply = desk.respond("{typed} {time} {walk}")
        if likeness is :whole {
          expect outs(desk.sheet) == [1200]
        } else {
          expect desk.sheet == before
          expect reply == :say("Nothing entered: {word} takes a name, not a time.")
        }
      }
    }
  }
}

test "it asks before overwriting a person's time" {
  var desk = new_desk()
  _ = desk.respond("ana 19:07 walk")
  question = desk.question_for("ana 00:30")
  expect question.text
    == "Ana Ruiz is already out at 19:07 + 20m walk.\nOverwrite with 00:30 tomorrow?"

  is_yes = each(false, true)
  _ = desk.settle(question, is_yes)
  expect outs(desk.sheet) == [if is_yes { 1470 } else { 1147 }, none, none, none]
}

test "the rest of a department is marked out after a yes or a no" {
  var desk = new_desk()
  _ = desk.respond("andy 19:00")
  question = desk.question_for("grip 20:00 walk")
  expect question.text == """
    Andy Bell is already out at 19:00.
    The rest of Grip will be marked out either way.
    Overwrite with 20:00 walking?
    """
  expect outs(desk.sheet) == [none, none, 1140, none]

  is_yes = each(false, true)
  _ = desk.settle(question, is_yes)
  expect outs(desk.sheet) == [none, none, if is_yes { 1200 } else { 1140 }, 1200]
}

test "a time that was entered by mistake can be cleared, after a yes" {
  var desk = new_desk()
  expect desk.respond("clear grip") == :say("Grip has no time to clear.")
  _ = desk.respond("ana 19:00")
  _ = desk.respond("andy 23:00")
  question = desk.question_for("clear grip")
  expect question.text == "Andy Bell is already out at 23:00.\nClear this time?"

  is_yes = each(false, true)
  reply = desk.settle(question, is_yes)
  expect outs(desk.sheet) == [1140, none, if is_yes { none } else { 1380 }, none]
  expect reply.contains("earliest call {if is_yes { "06:00" } else { "09:00" }} tomorrow")
}

test "an out by that's over 24 hours after the first call can be entered" {
  var desk = new_desk()
  expect desk.respond("plan 20:00") is :say(report)
    and report.contains("Grip: out by 10:05 tomorrow, or 09:35 tomorrow walking")
  expect desk.respond("andy 34:05") is :say(in_time) and in_time.contains(" 0 forced")
  expect desk.respond("li 34:06") is :say(late) and late.contains("FORCED by 15m")
}

const own_rests = settings + """
  Camera: rest 11h, walk 20m, precall 30m
    Ana Ruiz, rest 12h
    Ben Okafor
    Cy Dunn, rest 11h
    Di Marsh, rest 24h
  Cast: rest 12h, walk 0m
    Tom Hardin, rest 14h10m
  """

fn Desk.out_by_lines(edit self) -> List<Text> {
  :say(report) = @respond("plan 07:00") else panic("it should have reported")
  report.lines().filter_map(line => if line.starts_with("  ") { Text(line.trim()) } else { none })
}

test "someone with their own rest has their own out by, until they're out" {
  var desk = Desk.new(samples.crew_in(own_rests))
  camera = "Camera: out by 19:35, or 19:15 walking"
  ana = "Ana Ruiz: out by 18:35, or 18:15 walking"
  di = "Di Marsh: forced at any out time"
  tom = "Tom Hardin: out by 16:50, or 16:50 walking"
  expect desk.out_by_lines() == [camera, ana, di, tom]

  for line in ["ben 19:00", "tom 16:00"] { _ = desk.respond(line) }
  expect desk.out_by_lines() == [camera, ana, di]

  // The department's time would now force everyone who is left in it.
  _ = desk.respond("cy 19:00")
  expect desk.out_by_lines() == [ana, di]
}

test "leaving at their own out by doesn't force someone, and a minute later does" {
  (entry, ending) = each(
    ("ana 18:35", "due 06:30 tomorrow"),
    ("ana 18:36", "FORCED by 15m"),
    ("ana 18:15 walk", "due 06:30 tomorrow"),
    ("ana 18:16 walk", "FORCED by 15m"),
    ("ben 19:35", "due 06:30 tomorrow"),
    ("ben 19:36", "FORCED by 15m"),
  )
  var desk = Desk.new(samples.crew_in(own_rests))
  _ = desk.respond("plan 07:00")
  expect desk.respond(entry) is :say(reply) and reply.lines()[1].ends_with(ending)
}

test "someone can be forced by more than the longest length in a crew file" {
  longest = "Stunts: rest 1000000000m, walk 1000000000m\n  Pip"
  var desk = Desk.new(samples.crew_in("{samples.crew_file}\n{longest}"))
  _ = desk.respond("plan 00:00")
  expect desk.respond("pip 24:00 walk") is :say(text) and text.contains("FORCED by 33333333h30m")
}

test "help lists the commands" {
  var desk = new_desk()
  expect desk.respond("help") == :say(help)
  for command in ["plan TIME", "push NAME", "unpush NAME"] { expect help.contains("\n{command} ") }
}
