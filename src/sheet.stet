// The out times that have been entered, and the whole crew's call.
import ./clock { ClockTime }
import ./crew { Crew, Person }
import ./turnaround { Wrap }

// `wrap` is none while the person is still working.
pub data Row { person: Person, wrap: Wrap? = none }

// `name` is a person's or a department's, spelled as in the crew file.
pub fn Row.answers_to(self, name: Str) -> Bool {
  @person.name == name or @person.department == name
}

pub type Sheet { pub readonly first_call: ClockTime, pub readonly rows: List<Row> }

pub fn Sheet.new(crew: Crew) -> Sheet {
  Sheet { first_call: crew.first_call, rows: crew.people.map(person => Row { person }) }
}

pub fn Sheet.rows_of(self, name: Str) -> List<Row> { @rows.filter(row => row.answers_to(name)) }

pub fn Sheet.has_time_for(self, name: Str) -> Bool {
  @rows.any(row => row.answers_to(name) and row.wrap is not none)
}

// Marks a person or a department out. Those who are already out keep their time, unless
// `overwrite` is set.
pub fn Sheet.mark_out(edit self, name: Str, typed: Wrap, overwrite: Bool) {
  claim @rows.size == old @rows.size
  claim every index, before in old @rows {
    @rows[index]
      == if before.answers_to(name) and (overwrite or before.wrap is none) {
        Row { ..before, wrap: Wrap { ..typed, out: clock.place_in_day(typed.out, @first_call) } }
      } else {
        before
      }
  }

  wrap = Wrap { ..typed, out: clock.place_in_day(typed.out, @first_call) }
  for edit row in @rows {
    if row.answers_to(name) and (overwrite or row.wrap is none) { row.wrap = wrap }
  }
}

// Takes back the times of a person or a department.
pub fn Sheet.clear(edit self, name: Str) {
  claim @rows.size == old @rows.size
  claim every index, before in old @rows {
    @rows[index] == if before.answers_to(name) { Row { ..before, wrap: none } } else { before }
  }

  for edit row in @rows {
    if row.answers_to(name) { row.wrap = none }
  }
}

pub fn Sheet.still_working(self) -> Int { @rows.count(row => row.wrap is none) }

pub spec fn suits_everyone(rows: [Row], call: Int) -> Bool {
  every row in rows {
    if row.wrap is some(wrap) { turnaround.is_legal_call(row.person.terms, wrap, call) }
  }
}

// The first call that's legal for everyone who is out, or none if nobody is.
pub fn Sheet.crew_call(self) -> Int? {
  claim (result is none) == @rows.all(row => row.wrap is none)
  claim if result is some(call) { suits_everyone(@rows, call) }
  claim if result is some(call) {
    every earlier: Int {
      if earlier < call { not suits_everyone(@rows, earlier) }
    }
  }

  @rows.filter_map(row => row.earliest_call()).max()
}

pub fn Row.earliest_call(self) -> Int? { turnaround.earliest_call(@person.terms, try @wrap) }
