import ./samples { settings }

const camera = "Camera: rest 11h, walk 20m\n"

test "each person gets their department's terms" {
  crew = parse(
    "\u{feff}# Day 12\r\nGrace: 5m\r\nfirst call: 6:30am\r\n\r\n{camera}  Ana   Ruiz \n  # Bo is away\n"
      + "Stunts: rest 12h, walk 0m\nGrip: Rest 10h30m,walk 45m\n\tGrip #2"
  )
  expect crew.first_call == 6 * 60 + 30
  expect crew.departments.map(department => department.value) == [
    Department { name: "Camera", terms: Terms { rest: 660, allowance: 20, grace: 5 } },
    Department { name: "Stunts", terms: Terms { rest: 720, allowance: 0, grace: 5 } },
    Department { name: "Grip", terms: Terms { rest: 630, allowance: 45, grace: 5 } },
  ]
  expect crew.people == [
    Person { name: "Ana Ruiz", department: crew.departments[0] },
    Person { name: "Grip #2", department: crew.departments[2] },
  ]
  expect crew.people.all(person => person.terms() == person.department.terms)
}

fn expect_refused(text: Str, line_number: Int, problem: Problem) {
  _ = parse(text) catch e {
    expect e == BadCrewFile { line_number, problem }
    return
  }

  panic("the file was accepted")
}

test "a mistake in the settings is reported with its line" {
  expect_refused("first call: 24:00", 1, :bad_first_call)
  expect_refused("first call: dawn", 1, :bad_first_call)
  expect_refused("grace: 15m", 1, :bad_grace)
  expect_refused("grace: 5", 1, :bad_grace)
  expect_refused("{settings}grace: 6m", 3, :repeated_setting)
  expect_refused("{settings}first call: 08:00", 3, :repeated_setting)
  expect_refused("grace: 5m\n{camera}", 2, :missing_settings)
  expect_refused("first call: 07:00\n{camera}", 2, :missing_settings)
}

test "a mistake in the crew is reported with its line" {
  expect_refused("", 1, :nobody)
  expect_refused("{settings}{camera}", 3, :nobody)
  expect_refused("{settings}  Ana", 3, :no_department)
  expect_refused("{settings}{camera}Ana", 4, :unknown_line)
  expect_refused("{settings}Grip: rest 10h", 3, :bad_department)
  expect_refused("{settings}Grip: rest 10, walk 5m", 3, :bad_department)
  expect_refused("{settings}Grip: walk 5m, rest 10h", 3, :bad_department)
  expect_refused("{settings}: rest 10h, walk 5m", 3, :bad_name)
  expect_refused("{settings}{camera}  Grip: rest 10h, walk 5m", 4, :rest_in_name)
  expect_refused("{settings}{camera}  Grip:", 4, :bad_name)
  expect_refused("{settings}{camera}  Ana\u{1b}[2J", 4, :bad_name)
  expect_refused("{settings}{camera}  Zoë Li\n  ZOE\u{308}  li", 5, :repeated_name)
  expect_refused("{settings}{camera}  Pat O'Brien\n  Pat O’Brien", 5, :repeated_name)
  expect_refused("{settings}{camera}  camera", 4, :repeated_name)
  expect_refused("{settings}{camera}  Ana\n{camera}", 5, :repeated_name)
}

test "a line that's out of place or repeats a name is refused for that, before its figures" {
  expect_refused("{settings}first call: dawn", 3, :repeated_setting)
  expect_refused("{settings}grace: 15m", 3, :repeated_setting)
  expect_refused("Grip: rest 10", 1, :missing_settings)
  expect_refused("{settings}  Ana (rest 12h)", 3, :no_department)
  expect_refused("{settings}{camera}  Camera, rest soon", 4, :repeated_name)
}

const hair = "{settings}Hair: rest 10h, walk 15m"

test "a precall is whole quarter hours, from 0m to 12h" {
  for minutes in 0..=13 * 60 {
    text = "{hair}, precall {minutes}m\n  Mia Cole"
    if minutes % 15 == 0 and minutes <= 720 {
      expect parse(text).people[0].terms()
        == Terms { rest: 600, allowance: 15, grace: 5, precall: minutes }
    } else {
      expect_refused(text, 3, :bad_precall)
    }
  }
}

test "a precall covers only its own department" {
  crew = parse("{hair},Precall 1h30m \n  Mia Cole\n{camera}  Ana Ruiz")
  expect crew.people.map(person => person.terms().precall) == [90, 0]
}

test "a precall that can't be read is refused as one" {
  length = each("", "30", "-15m", "15m30s", "1,5h", "soon", "99999999h", "30m, precall 30m")
  expect_refused("{hair}, precall {length}", 3, :bad_precall)
}

test "nothing else may follow the walking allowance" {
  expect_refused("{hair},{each("", " 30m", " lunch 30m")}", 3, :bad_department)
}

fn person_on(line: Str) -> Person { parse("{settings}{camera}  {line}").people[0] }

test "a person's own rest changes only their rest, and nobody else's" {
  crew = parse("{hair}, precall 1h\n  Al\n  Mia, rest 12h\n  Jo\n{camera}  Ana")
  terms = Terms { rest: 600, allowance: 15, grace: 5, precall: 60 }
  expect crew.people.map(person => (person.name, person.department.name, person.terms())) == [
    ("Al", "Hair", terms),
    ("Mia", "Hair", Terms { ..terms, rest: 720 }),
    ("Jo", "Hair", terms),
    ("Ana", "Camera", Terms { rest: 660, allowance: 20, grace: 5 }),
  ]
  expect crew.people[1].department.terms == terms
}

test "a person's rest is read in any case and spacing" {
  person = person_on(
    each(
      "Ana Ruiz, rest 12h30m",
      "Ana  Ruiz ,REST   12H 30M ",
      "Ana Ruiz,\tRest\t750m",
      "Ana Ruiz,rest12h30m",
      "Ana Ruiz,\u{a0}rest\u{a0}12h30m",
    )
  )
  expect (person.name, person.terms().rest) == ("Ana Ruiz", 750)
}

test "other commas stay in the name, with a rest or without" {
  name = each(
    "Sam Park, Jr.",
    "Jo, Restrepo",
    "Jo, Rest-Smith",
    "Jo, Resté",
    "Jo, at rest",
    "Jo,",
    "Rest",
    "Jo, 12h",
  )
  (ending, rest) = each(("", 660), (", rest 13h", 780))
  person = person_on("{name}{ending}")
  expect (person.name, person.terms().rest) == (name, rest)
}

test "a person's rest is at least their department's, and an equal one is the same as none" {
  for minutes in 0..=13 * 60 {
    line = "Ana, rest {minutes}m"
    if minutes < 660 {
      expect_refused("{settings}{camera}  {line}", 4, :short_rest)
    } else {
      expect person_on(line).terms().rest == minutes
    }
  }

  expect person_on("Ana, rest 11h") == person_on("Ana")
}

test "a person's rest that's missing or can't be read is refused as one" {
  length = each("", " 12", "12", " 12:00", " -12h", " 12h30s", " soon", " 12h Jr.", " 99999999h")
  expect_refused("{settings}{camera}  Ana, rest{length}", 4, :bad_rest)
}

// The parts of a line that lists someone with 12 hours' rest, as people might write it.
table Opening | written: Str {
  comma       | ", "
  space       | " "
  bracket     | " ("
  dash        | "-"
  semicolon   | "; "
  remark      | ", needs "
}

table Link   | written: Str {
  space      | " "
  nothing    | ""
  colon      | ": "
  equals     | "="
  underscore | "_"
  word       | " of "
}

table Length | written: Str {
  hours      | "12h"
  minutes    | "720m"
  no_unit    | "12"
  decimal    | "12,0h"
  clock      | "12:00"
  wide       | "１２h"
}

table Ending | written: Str {
  nothing    | ""
  bracket    | ")"
  comma      | ","
  walk       | ", walk 10m"
  suffix     | ", Jr."
  other_rest | ", rest 11h"
}

test "someone listed with a rest gets it, or the file is refused with the right form" (
  opening: Opening,
  link: Link,
  length: Length,
  ending: Ending,
) {
  word = each("rest", "Rest", "REST")
  rest = each("{word}{link.written}{length.written}", "{length.written} {word}")
  person = parse(
    "{settings}{camera}  Ana{opening.written}{rest}{ending.written}"
  ).people[0] catch e {
    expect e.line_number == 4 and e.problem.message.contains("Ana Ruiz, rest 12h")
    return
  }

  expect (person.name, person.terms().rest) == ("Ana", 720)
}

test "a name with a digit and the word rest is refused, with a rest or without" {
  name = each("Rest 12h", "Jo, rest 12h, Jr.", "Jo Rest-Smith 2")
  expect_refused("{settings}{camera}  {name}{each("", ", rest 13h")}", 4, :rest_in_name)
}

test "rest inside a longer word is part of a name, even beside a digit" {
  name = each("Forrest 2", "2nd Restrepo", "Resté 2", "Érest 2", "E\u{301}rest 2", "Rest\u{30c} 2")
  expect person_on(name).name == name
}

test "a rest isn't part of the name" {
  expect_refused(
    "{settings}{camera}  Ana, rest 12h\n  ana{each("", ", rest 13h")}",
    5,
    :repeated_name,
  )
  expect_refused("{settings}{camera}  Camera, rest 12h", 4, :repeated_name)
  expect_refused("{settings}{camera}  , rest 12h", 4, :bad_name)
  expect_refused("{settings}{camera}  Grip: walk 5m, rest 12h", 4, :bad_name)
}

test "a commented-out heading ends the department above, even if it has the same name" {
  old_terms = "# Camera: rest 12h, walk 20m\n"
  expect_refused("{settings}{camera}{old_terms}  Ana", 5, :commented_out)
  expect_refused("{settings}{old_terms}  Ana", 4, :no_department)
  expect parse("{old_terms}{settings}{old_terms}{camera}  Ana").people[0].terms().rest == 660
}

test "a line that begins with # and a digit has to make sense" {
  expect_refused("{settings}{camera}#1 on the list", 4, :unknown_line)
}

// Each way to begin a line that leaves it out for the day.
table Comment | written: Str {
  spaced      | "# "
  tight       | "#"
  doubled     | "##"
  banner      | "# # #\t"
  indented    | "  # "
}

// Comments that aren't a department's line, though some come close.
table Remark  | written: Str {
  empty       | "#"
  note        | "# Note: 2 are on loan"
  setting     | "# grace: 10m"
  not_heading | "# Grace: rest 10h, walk 0m"
  no_name     | "# : rest 10h, walk 0m"
  no_walk     | "# Camera: rest 12h"
}

type CrewLine =
  | heading(is_numbered: Bool, has_precall: Bool, Comment?)
  | person(is_numbered: Bool)
  | absent(Comment)
  | remark(Remark)

test "everyone listed is read under their own heading, or the file is refused" (
  lines: List<CrewLine>,
) {
  var text = "{settings}{camera}  Ana\n", listed: List<(Text, Text, Int)> = [("Ana", "Camera", 660)]
  var heading: (Text, Int)? = ("Camera", 660)
  for index, line in lines {
    match line {
      :heading(is_numbered, has_precall, comment) => {
        name = if is_numbered { "#{index} Unit" } else { "Unit {index}" }
        precall = if has_precall { ", precall 1h" } else { "" }
        text.add("{comment?.written else ""}{name}: rest {index}m, walk 0m{precall}\n")
        heading = if comment is none { (name, index) } else { none }
      }
      :person(is_numbered) => {
        name = if is_numbered { "#{index} Jo" } else { "Jo {index}" }
        if heading is some((department, rest)) {
          text.add("  {name}\n")
          listed.push((name, department, rest))
        } else {
          expect parse("{text}  {name}\n") fails BadCrewFile { .. }
        }
      }
      :absent(comment) => text.add("{comment.written}Bo, rest 14h\n")
      :remark(remark) => text.add("{remark.written}\n")
    }
  }

  expect parse(text).people
      .map(person => (person.name, person.department.name, Int(person.terms().rest)))
    == listed
}

test "no text makes the reader panic" (text: Text) {
  start = each(
    "",
    settings,
    settings + camera,
    "{hair}, precall",
    "{hair}\n  Mia,",
    "{hair}\n  Mia, rest",
  )
  _ = parse(start + text) catch _ { return }
}
