import ./crew { Department }
import ./samples { at }

const camera = Terms { rest: 11 * 60, allowance: 20, grace: 5, precall: 30 }
const seven_tomorrow = (24 + 7) * 60

fn plain_out_by(terms: Terms, first_call: ClockTime = 7 * 60) -> OutTime? {
  out_by(terms, is_walking: false, seven_tomorrow, first_call)
}

test "out by takes in the grace, the allowance and a rest that's off the quarter hour" {
  expect plain_out_by(camera) == at(19, 35)
  expect out_by(camera, is_walking: true, seven_tomorrow, first_call: 0) == at(19, 15)
  expect plain_out_by(Terms { ..camera, rest: 11 * 60 + 1 }) == at(19, 20)
}

test "grace never puts out by after the due time" {
  expect plain_out_by(Terms { ..camera, rest: 0 }) == at(24 + 6, 30)
}

test "out by has to be after the first call" {
  expect plain_out_by(camera, first_call: at(19, 34)) == at(19, 35)
  expect plain_out_by(camera, first_call: at(19, 35)) is none

  // The rest would have had to begin a minute before the shooting day.
  expect plain_out_by(Terms { ..camera, rest: at(30, 31) }, first_call: 0) is none
}

test "the forced are listed worst first, and ties keep their order" {
  outs: List<(Text, OutTime)> = [
    ("Zed", at(20, 0)),
    ("Bo", at(19, 35)),
    ("Cy", at(21, 0)),
    ("Al", at(19, 51)),
  ]
  department = Frozen.of(Department { name: "Camera", terms: camera })
  rows = outs.map(((name, out)) => Row { person: Person { name, department }, wrap: Wrap { out } })

  expect forced(rows, seven_tomorrow).map(person => "{person.name} {person.minutes}")
    == ["Cy 90", "Zed 30", "Al 30"]
}
