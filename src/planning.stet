// Checks the out times against tomorrow's general call. It only reads the sheet.
import ./clock { Plan }
import ./sheet { Row }

// How someone who's out stands under a plan. `forced` has the minutes that they're short by.
pub type Standing = rested | forced(Int)

pub data Due { time: Int, standing: Standing }

// Whether a general call would have this person in before their earliest call.
pub spec fn forces(general_call: Int, row: Row) -> Bool {
  row.earliest_call() is some(call) and general_call - row.person.terms.precall < call
}

// Returns none for someone who isn't out yet.
pub fn due(row: Row, plan: Plan) -> Due? {
  claim (result is none) == (row.wrap is none)
  claim if result is some(found) and row.earliest_call() is some(call) {
    planned = plan - row.person.terms.precall
    match found.standing {
      :rested => found.time == planned and planned >= call
      :forced(minutes) => found.time == planned and minutes == call - planned and minutes > 0
    }
  }

  call = try row.earliest_call()
  planned = plan - row.person.terms.precall
  Due { time: planned, standing: if planned < call { :forced(call - planned) } else { :rested } }
}

// Returns none if no general call could force anyone.
pub fn earliest_general_call(rows: [Row]) -> Int? {
  claim (result is none) == rows.all(row => row.wrap is none)
  claim if result is some(call) {
    call % 15 == 0 and every row in rows { not forces(call, row) }
  }

  claim if result is some(call) {
    any row in rows { forces(call - 1, row) }
  }

  rows.filter_map(row => general_call_needed(row)).max()
}

// Those who set a general call, in the file's order: a quarter hour less would force them.
pub fn setters(rows: [Row], general_call: Int) -> List<Text> {
  claim result == rows.filter(row => forces(general_call - 15, row)).map(row => row.person.name)

  rows
    .filter(row => general_call_needed(row) is some(needed) and needed + 15 > general_call)
    .map(row => row.person.name)
}

fn general_call_needed(row: Row) -> Int? { try row.earliest_call() + row.person.terms.precall }
