// The text that the assistant director reads.
import unicode
import ./clock { call_text, length_text, time_text }
import ./sheet { Row, Sheet }
import ./turnaround { Terms, Wrap }

// The whole crew by department, with each person's times.
pub fn listing(sheet: Sheet) -> Text {
  var text = ""
  for department in sheet.rows.chunks_by(row => row.person.department[..]) {
    person = department[0].person
    text.add("{person.department} ({terms_text(person.terms)})\n{people(department)}")
  }

  text + whole_crew(sheet)
}

// A line for each person, and then the whole crew's call.
pub fn calls(sheet: Sheet, name: Str) -> Text {
  rows = sheet.rows_of(name)
  lines = if rows.is_empty() { "{name} has nobody in it.\n" } else { people(rows) }
  lines + whole_crew(sheet)
}

// Names each time that the entry would overwrite.
pub fn overwrite_question(sheet: Sheet, name: Str, typed: Wrap) -> Text {
  rows = sheet.rows_of(name)
  var lines = rows.filter_map(row => already_out(row))
  if lines.size < rows.size {
    lines.push("The rest of {name} will be marked out either way.")
  }

  out = time_text(clock.place_in_day(typed.out, sheet.first_call))
  lines.push("Overwrite with {out}{if typed.is_walking { " walking" } else { "" }}?")
  lines.join("\n")
}

pub fn clear_question(sheet: Sheet, name: Str) -> Text {
  lines = sheet.rows_of(name).filter_map(row => already_out(row))
  "{lines.join("\n")}\nClear {if lines.size == 1 { "this time" } else { "these times" }}?"
}

fn terms_text(terms: Terms) -> Text {
  text = "rest {length_text(terms.rest)}, walk {length_text(terms.allowance)}"
  if terms.precall == 0 { text } else { "{text}, precall {length_text(terms.precall)}" }
}

fn already_out(row: Row) -> Text? {
  "{row.person.name} is already out at {wrap_text(row.person.terms, try row.wrap)}."
}

fn people(rows: [Row]) -> Text {
  lines = unicode.format_table(rows.map(row => cells(row)), []).lines().map(line => "  {line}\n")
  lines.join("")
}

fn cells(row: Row) -> List<Text> {
  wrap = row.wrap else return [row.person.name, "not out"]
  terms = row.person.terms
  [
    row.person.name,
    "out {wrap_text(terms, wrap)}",
    "counts as {time_text(turnaround.effective_out(terms, wrap))}",
    "call {call_text(turnaround.earliest_call(terms, wrap))}",
  ]
}

fn wrap_text(terms: Terms, wrap: Wrap) -> Text {
  out = time_text(wrap.out)
  if wrap.is_walking { "{out} + {length_text(terms.allowance)} walk" } else { out }
}

fn whole_crew(sheet: Sheet) -> Text {
  call = sheet.crew_call() else return "Whole crew: nobody is out yet."
  match sheet.still_working() {
    0 => "Whole crew: earliest call {call_text(call)}. Everyone is out."
    count => "Whole crew: earliest call {call_text(call)} so far, with {count} not out."
  }
}
