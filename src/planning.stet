// Checks the out times against tomorrow's general call. It only reads the sheet.
import ./clock { ClockTime, Plan }
import ./crew { Person }
import ./sheet { Row, Section }
import ./turnaround { OutTime, Terms, Wrap }

// How someone who's out stands under a plan. `forced` has the minutes that they're short by, and
// `pushed` the minutes that a push makes them later by.
pub type Standing = rested | forced(Size) | pushed(Size)

pub data Due { time: Size, standing: Standing }

// Whether a general call would have this person in before their earliest call.
pub spec fn forces(general_call: Int, row: Row) -> Bool {
  not row.has_push
    and row.wrap is some(wrap)
    and general_call - row.person.terms().precall
      < turnaround.earliest_call(row.person.terms(), wrap)
}

// Returns none for someone who isn't out yet.
pub fn due(row: Row, plan: Plan) -> Due? {
  claim (result is none) == (row.wrap is none)
  claim if result is some(found) and row.wrap is some(wrap) {
    call = turnaround.earliest_call(row.person.terms(), wrap)
    planned = plan - row.person.terms().precall
    found.time == (if row.has_push { max(planned, call) } else { planned })
      and match found.standing {
        :rested => planned >= call
        :forced(minutes) => not row.has_push and minutes == call - planned and minutes > 0
        :pushed(minutes) => row.has_push and minutes == call - planned and minutes > 0
      }
  }

  // Nobody is given a due time that's too early without being told that they're forced.
  claim if result is some(found) and row.wrap is some(wrap) {
    (found.standing is :forced(_))
      == not turnaround.is_legal_call(row.person.terms(), wrap, found.time)
  }

  call = try row.earliest_call()
  planned = plan - row.person.terms().precall
  if planned >= call {
    Due { time: planned, standing: :rested }
  } else if row.has_push {
    Due { time: call, standing: :pushed(call - planned) }
  } else {
    Due { time: planned, standing: :forced(call - planned) }
  }
}

pub data Forced { name: Text, minutes: Int }

// The worst come first, and ties keep the file's order.
pub fn forced(rows: [Row], plan: Plan) -> List<Forced> {
  claim result.size == rows.count(row => forces(plan, row))
  claim every row in rows {
    if due(row, plan)?.standing is some(:forced(minutes)) {
      result.has(Forced { name: row.person.name, minutes })
    }
  }

  claim every index in 1..result.size { result[index - 1].minutes >= result[index].minutes }

  rows.filter_map(row => as_forced(row, plan)).sorted_by(person => -person.minutes)
}

fn as_forced(row: Row, plan: Plan) -> Forced? {
  :forced(minutes) = (try due(row, plan)).standing else return none
  Forced { name: row.person.name, minutes }
}

// Returns none if no general call could force anyone.
pub fn earliest_general_call(rows: [Row]) -> Int? {
  claim (result is none) == rows.all(row => row.wrap is none or row.has_push)
  claim if result is some(call) {
    call % 15 == 0 and every row in rows { not forces(call, row) }
  }

  claim if result is some(call) {
    every earlier: Int {
      if earlier < call {
        any row in rows { forces(earlier, row) }
      }
    }
  }

  rows.filter_map(row => general_call_needed(row)).max()
}

// Those who set a general call, in the file's order: a quarter hour less would force them.
pub fn setters(rows: [Row], general_call: Int) -> List<Text> {
  claim result == rows.filter(row => forces(general_call - 15, row)).map(row => row.person.name)

  rows
    .filter(row => general_call_needed(row) is some(needed) and needed + 15 > general_call)
    .map(row => row.person.name)
}

fn general_call_needed(row: Row) -> Int? {
  if row.has_push { none } else { try row.earliest_call() + row.person.terms().precall }
}

// Those who share an out by time, under the name that the report gives them.
pub data Group { name: Str, terms: Terms }

// Whether someone is still working, and the group has their terms, under the name they'd look for.
spec fn is_working_in(group: Group, row: Row) -> Bool {
  person = row.person
  row.wrap is none
    and group.terms == person.terms()
    and group.name == if person.own_rest is none { person.department.name } else { person.name }
}

// Groups one department's people who are still working. Its out by time could force someone with
// their own rest, so each of those is a group of one, after the department.
pub fn working_groups(section: Section) -> List<Group> {
  claim every row in section.rows {
    if row.wrap is none {
      any group in result { is_working_in(group, row) }
    }
  }

  claim every group in result {
    any row in section.rows { is_working_in(group, row) }
  }

  var groups = List<Group>()
  if section.rows.any(row => row.wrap is none and row.person.own_rest is none) {
    groups.push(Group { name: section.department.name, terms: section.department.terms })
  }

  for row in section.rows {
    if row.wrap is none and row.person.own_rest is not none {
      groups.push(Group { name: row.person.name, terms: row.person.terms() })
    }
  }

  groups
}

// The last out time that doesn't force someone with no push, or none if any would. No out time can
// be at or before the first call.
pub fn out_by(terms: Terms, is_walking: Bool, plan: Plan, first_call: ClockTime) -> OutTime? {
  claim if result is some(last_out) { last_out > first_call }
  claim every out: OutTime {
    is_in_time = turnaround.earliest_call(terms, Wrap { out, is_walking }) <= plan - terms.precall
    if out > first_call { is_in_time == (result is some(last_out) and out <= last_out) }
  }

  due_time = plan - terms.precall
  last_effective_out = (due_time - terms.rest).floor_div(15) * 15

  // The grace could pass the due time if the rest is shorter than it, and they have to have left.
  last_release = min(last_effective_out + terms.grace, due_time)
  last = if is_walking { last_release - terms.allowance } else { last_release }
  if last > first_call { last } else { none }
}

// Entering the out by time doesn't force someone with no push, and entering the next minute does.
pub proof fn out_by_is_the_last_minute(
  person: Person,
  is_walking: Bool,
  plan: Plan,
  first_call: ClockTime,
) {
  claim if out_by(person.terms(), is_walking, plan, first_call) is some(last_out) {
    in_time = Wrap { out: clock.place_in_day(last_out, first_call), is_walking }
    late = Wrap { out: clock.place_in_day(last_out + 1, first_call), is_walking }
    due(Row { person, wrap: in_time }, plan)?.standing is some(:rested)
      and due(Row { person, wrap: late }, plan)?.standing is some(:forced(_))
  }
}
