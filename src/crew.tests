const settings = "first call: 07:00\ngrace: 5m\n"
const camera = "Camera: rest 11h, walk 20m\n"

test "each person gets their department's terms" {
  crew = parse(
    "\u{feff}# Day 12\r\nGrace: 5m\r\nfirst call: 6:30am\r\n\r\n{camera}  Ana   Ruiz \n  # Bo is away\n"
      + "Stunts: rest 12h, walk 0m\nGrip: Rest 10h30m,walk 45m\n\tGrip #2"
  )
  expect crew.first_call == 6 * 60 + 30
  expect crew.departments == ["Camera", "Stunts", "Grip"]
  expect crew.people == [
    Person {
      name: "Ana Ruiz",
      department: "Camera",
      terms: Terms { rest: 660, allowance: 20, grace: 5 },
    },
    Person {
      name: "Grip #2",
      department: "Grip",
      terms: Terms { rest: 630, allowance: 45, grace: 5 },
    },
  ]
}

fn expect_refused(text: Str, line_number: Int, problem: Problem) {
  _ = parse(text) catch e {
    expect e == BadCrewFile { line_number, problem }
    return
  }

  panic("the file was accepted")
}

test "a mistake in the settings is reported with its line" {
  expect_refused("first call: 24:00", 1, :bad_first_call)
  expect_refused("first call: dawn", 1, :bad_first_call)
  expect_refused("grace: 15m", 1, :bad_grace)
  expect_refused("grace: 5", 1, :bad_grace)
  expect_refused("{settings}grace: 6m", 3, :repeated_setting)
  expect_refused("{settings}first call: 08:00", 3, :repeated_setting)
  expect_refused("grace: 5m\n{camera}", 2, :missing_settings)
  expect_refused("first call: 07:00\n{camera}", 2, :missing_settings)
}

test "a mistake in the crew is reported with its line" {
  expect_refused("", 1, :nobody)
  expect_refused("{settings}{camera}", 3, :nobody)
  expect_refused("{settings}  Ana", 3, :no_department)
  expect_refused("{settings}{camera}Ana", 4, :unknown_line)
  expect_refused("{settings}Grip: rest 10h", 3, :bad_department)
  expect_refused("{settings}Grip: rest 10, walk 5m", 3, :bad_department)
  expect_refused("{settings}Grip: walk 5m, rest 10h", 3, :bad_department)
  expect_refused("{settings}: rest 10h, walk 5m", 3, :bad_name)
  expect_refused("{settings}{camera}  Grip: rest 10h, walk 5m", 4, :bad_name)
  expect_refused("{settings}{camera}  Ana\u{1b}[2J", 4, :bad_name)
  expect_refused("{settings}{camera}  Zoë Li\n  ZOE\u{308}  li", 5, :repeated_name)
  expect_refused("{settings}{camera}  camera", 4, :repeated_name)
  expect_refused("{settings}{camera}  Ana\n{camera}", 5, :repeated_name)
}

const hair = "{settings}Hair: rest 10h, walk 15m"

test "a precall is whole quarter hours, from 0m to 12h" {
  for minutes in 0..=13 * 60 {
    text = "{hair}, precall {minutes}m\n  Mia Cole"
    if minutes % 15 == 0 and minutes <= 720 {
      expect parse(text).people[0].terms
        == Terms { rest: 600, allowance: 15, grace: 5, precall: minutes }
    } else {
      expect_refused(text, 3, :bad_precall)
    }
  }
}

test "a precall covers only its own department" {
  crew = parse("{hair},Precall 1h30m \n  Mia Cole\n{camera}  Ana Ruiz")
  expect crew.people.map(person => person.terms.precall) == [90, 0]
}

test "a precall that can't be read is refused as one" {
  length = each("", "30", "-15m", "15m30s", "1,5h", "soon", "99999999h", "30m, precall 30m")
  expect_refused("{hair}, precall {length}", 3, :bad_precall)
}

test "nothing else may follow the walking allowance" {
  expect_refused("{hair},{each("", " 30m", " lunch 30m")}", 3, :bad_department)
}

test "no text makes the reader panic" (text: Text) {
  _ = parse(each("", settings, settings + camera, "{hair}, precall") + text) catch _ { return }
}
