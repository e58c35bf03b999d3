// The out times, the plan and the pushes that have been entered, and the whole crew's call.
import ./clock { ClockTime, Plan }
import ./crew { Crew, Department, Person }
import ./turnaround { Wrap }

// `wrap` is none while the person is still working. A push lets them come in later than planned.
pub data Row { person: Person, wrap: Wrap? = none, has_push: Bool = false }

// `name` is a person's or a department's, spelled as in the crew file.
pub spec fn covers(name: Str, person: Person) -> Bool {
  name == person.name or name == person.department.name
}

// An entry asks this of every row. With the department first, `rows_of` compiles to a shorter loop.
fn Row.answers_to(self, name: Str) -> Bool {
  @person.department.name == name or @person.name == name
}

pub type Sheet {
  pub readonly first_call: ClockTime,
  pub readonly rows: List<Row>,
  pub readonly plan: Plan? = none,
}

pub fn Sheet.new(crew: Crew) -> Sheet {
  // Everyone starts on the sheet, under their own terms, and nobody is out or has a push.
  claim result.first_call == crew.first_call and result.rows.size == crew.people.size
  claim every index, row in result.rows { row.person == crew.people[index] and row.wrap is none }
  claim result.plan is none and every row in result.rows { not row.has_push }

  Sheet { first_call: crew.first_call, rows: crew.people.map(person => Row { person }) }
}

pub fn Sheet.rows_of(self, name: Str) -> List<Row> {
  claim result == @rows.filter(row => covers(name, row.person))

  @rows.filter(row => row.answers_to(name))
}

// A department, with the rows of its people.
pub type Section { pub readonly department: Frozen<Department>, pub readonly rows: [Row] }
  claim every row in @rows { row.person.department == @department }

// A section for each department that has anyone in it, in the file's order.
pub fn Sheet.sections(self) -> List<Section> {
  @rows
    .chunks_by(row => row.person.department)
    .map(rows => Section { department: rows[0].person.department, rows })
}

pub spec fn is_anyone_out(sheet: Sheet, name: Str) -> Bool {
  any row in sheet.rows { covers(name, row.person) and row.wrap is not none }
}

pub fn Sheet.has_time_for(self, name: Str) -> Bool {
  claim result == is_anyone_out(self, name)

  @rows.any(row => row.wrap is not none and row.answers_to(name))
}

// Those whom the name covers have the typed time, on its day, and nothing else has changed.
pub spec fn is_marked_out(
  before: Sheet,
  after: Sheet,
  name: Str,
  typed: Wrap,
  overwrite: Bool,
) -> Bool {
  wrap = Wrap { ..typed, out: clock.place_in_day(typed.out, before.first_call) }
  after.first_call == before.first_call
    and after.plan == before.plan
    and after.rows.size == before.rows.size
    and every index, row in before.rows {
      is_changed = covers(name, row.person) and (overwrite or row.wrap is none)
      after.rows[index] == if is_changed { Row { ..row, wrap } } else { row }
    }
}

// Marks a person or a department out. Those who are already out keep their time, unless
// `overwrite` is set.
pub fn Sheet.mark_out(edit self, name: Str, typed: Wrap, overwrite: Bool) {
  claim is_marked_out(old self, self, name, typed, overwrite)

  wrap = Wrap { ..typed, out: clock.place_in_day(typed.out, @first_call) }
  for edit row in @rows {
    if (overwrite or row.wrap is none) and row.answers_to(name) { row.wrap = wrap }
  }
}

// Those whom the name covers have no time, and nothing else has changed.
pub spec fn is_cleared(before: Sheet, after: Sheet, name: Str) -> Bool {
  after.first_call == before.first_call
    and after.plan == before.plan
    and after.rows.size == before.rows.size
    and every index, row in before.rows {
      after.rows[index] == if covers(name, row.person) { Row { ..row, wrap: none } } else { row }
    }
}

// Takes back the times of a person or a department.
pub fn Sheet.clear(edit self, name: Str) {
  claim is_cleared(old self, self, name)

  for edit row in @rows {
    if row.answers_to(name) { row.wrap = none }
  }
}

// The sheet has this plan, and nothing else has changed.
pub spec fn is_planned(before: Sheet, after: Sheet, plan: Plan) -> Bool {
  after.first_call == before.first_call and after.plan == plan and after.rows == before.rows
}

pub fn Sheet.set_plan(edit self, plan: Plan) {
  claim is_planned(old self, self, plan)

  @plan = plan
}

// Those whom the name covers have a push or have none, and nothing else has changed.
pub spec fn is_push_set(before: Sheet, after: Sheet, name: Str, has_push: Bool) -> Bool {
  after.first_call == before.first_call
    and after.plan == before.plan
    and after.rows.size == before.rows.size
    and every index, row in before.rows {
      after.rows[index] == if covers(name, row.person) { Row { ..row, has_push } } else { row }
    }
}

pub fn Sheet.set_push(edit self, name: Str, has_push: Bool) {
  claim is_push_set(old self, self, name, has_push)

  for edit row in @rows {
    if row.answers_to(name) { row.has_push = has_push }
  }
}

pub fn Sheet.still_working(self) -> Int { @rows.count(row => row.wrap is none) }

pub spec fn suits_everyone(rows: [Row], call: Int) -> Bool {
  every row in rows {
    if row.wrap is some(wrap) { turnaround.is_legal_call(row.person.terms(), wrap, call) }
  }
}

// The first call that's legal for everyone who is out, or none if nobody is.
pub fn Sheet.crew_call(self) -> Int? {
  claim (result is none) == @rows.all(row => row.wrap is none)
  claim if result is some(call) { suits_everyone(@rows, call) }
  claim if result is some(call) {
    every earlier: Int {
      if earlier < call { not suits_everyone(@rows, earlier) }
    }
  }

  @rows.filter_map(row => row.earliest_call()).max()
}

pub fn Row.earliest_call(self) -> Int? {
  wrap = try @wrap  // This comes first, so that no terms are fetched for someone who isn't out.
  turnaround.earliest_call(@person.terms(), wrap)
}
