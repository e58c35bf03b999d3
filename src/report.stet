// The text that the assistant director reads.
import unicode
import ./clock { ClockTime, Plan, call_text, length_text, time_text }
import ./crew { Person }
import ./planning { Due }
import ./sheet { Row, Sheet }
import ./turnaround { Terms, Wrap }

// The whole crew by department, with each person's times.
pub fn listing(sheet: Sheet) -> Text {
  var text = ""
  for section in sheet.sections() {
    text.add("{section.department.name} ({terms_text(section.department.terms)})\n")
    text.add(people(section.rows, sheet.plan))
  }

  text + whole_crew(sheet)
}

// A line for each person, and then the whole crew's call.
pub fn calls(sheet: Sheet, name: Str) -> Text {
  rows = sheet.rows_of(name)
  lines = if rows.is_empty() { "{name} has nobody in it.\n" } else { people(rows, sheet.plan) }
  lines + whole_crew(sheet)
}

// Who is forced, and when those who are still working have to be out by.
pub fn plan_report(sheet: Sheet, plan: Plan) -> Text {
  var text = ""
  for person in planning.forced(sheet.rows, plan) {
    text.add("  {person.name}: FORCED by {length_text(person.minutes)}\n")
  }

  for section in sheet.sections() {
    for group in planning.working_groups(section) {
      text.add("  {group.name}: {out_by_text(group.terms, plan, sheet.first_call)}\n")
    }
  }

  text + whole_crew(sheet)
}

fn out_by_text(terms: Terms, plan: Plan, first_call: ClockTime) -> Text {
  plain =
    planning.out_by(terms, is_walking: false, plan, first_call) else return "forced at any out time"
  match planning.out_by(terms, is_walking: true, plan, first_call) {
    some(walking) => "out by {time_text(plain)}, or {time_text(walking)} walking"
    none => "out by {time_text(plain)}"
  }
}

// Names each time that the entry would overwrite.
pub fn overwrite_question(sheet: Sheet, name: Str, typed: Wrap) -> Text {
  rows = sheet.rows_of(name)
  var lines = rows.filter_map(row => already_out(row))
  if lines.size < rows.size {
    lines.push("The rest of {name} will be marked out either way.")
  }

  out = time_text(clock.place_in_day(typed.out, sheet.first_call))
  lines.push("Overwrite with {out}{if typed.is_walking { " walking" } else { "" }}?")
  lines.join("\n")
}

pub fn clear_question(sheet: Sheet, name: Str) -> Text {
  lines = sheet.rows_of(name).filter_map(row => already_out(row))
  "{lines.join("\n")}\nClear {if lines.size == 1 { "this time" } else { "these times" }}?"
}

fn terms_text(terms: Terms) -> Text {
  text = "rest {length_text(terms.rest)}, walk {length_text(terms.allowance)}"
  if terms.precall == 0 { text } else { "{text}, precall {length_text(terms.precall)}" }
}

fn already_out(row: Row) -> Text? {
  "{row.person.name} is already out at {wrap_text(row.person.terms(), try row.wrap)}."
}

// With a plan, a due line follows the row of each person who's out.
fn people(rows: [Row], plan: Plan?) -> Text {
  var text = ""
  for index, line in unicode.format_table(rows.map(row => cells(row)), []).lines() {
    text.add("  {line}\n")
    if (rows.get(index), plan) is (some(row), some(planned))
        and planning.due(row, planned) is some(due) {
      text.add("    {due_text(due)}\n")
    }
  }

  text
}

fn due_text(due: Due) -> Text {
  time = "due {call_text(due.time)}"
  match due.standing {
    :rested => time
    :forced(minutes) => "{time}, FORCED by {length_text(minutes)}"
    :pushed(minutes) => "{time}, pushed by {length_text(minutes)}"
  }
}

fn cells(row: Row) -> List<Text> {
  wrap = row.wrap else return [name_cell(row.person), "not out"]
  terms = row.person.terms()
  [
    name_cell(row.person),
    "out {wrap_text(terms, wrap)}",
    "counts as {time_text(turnaround.effective_out(terms, wrap))}",
    "call {call_text(turnaround.earliest_call(terms, wrap))}",
  ]
}

fn name_cell(person: Person) -> Text {
  rest = person.own_rest else return person.name
  "{person.name} (rest {length_text(rest)})"
}

fn wrap_text(terms: Terms, wrap: Wrap) -> Text {
  out = time_text(wrap.out)
  if wrap.is_walking { "{out} + {length_text(terms.allowance)} walk" } else { out }
}

// The lines that end every reply about the sheet.
fn whole_crew(sheet: Sheet) -> Text {
  plan = sheet.plan else return crew_call_line(sheet)
  "{crew_call_line(sheet)}\n{plan_line(sheet.rows, plan)}"
}

fn crew_call_line(sheet: Sheet) -> Text {
  call = sheet.crew_call() else return "Whole crew: nobody is out yet."
  match sheet.still_working() {
    0 => "Whole crew: earliest call {call_text(call)}. Everyone is out."
    count => "Whole crew: earliest call {call_text(call)} so far, with {count} not out."
  }
}

fn plan_line(rows: [Row], plan: Plan) -> Text {
  var forced = 0, pushed = 0
  for row in rows {
    due = planning.due(row, plan) else continue
    match due.standing {
      :rested => {}
      :forced(_) => forced += 1
      :pushed(_) => pushed += 1
    }
  }

  counts = "Plan {call_text(plan)}: {forced} forced, {pushed} pushed."
  earliest = planning.earliest_general_call(rows) else return counts
  set_by = first_and_more(planning.setters(rows, earliest))
  "{counts} Earliest general call {call_text(earliest)}, set by {set_by}."
}

fn first_and_more(names: [Text]) -> Text {
  require not names.is_empty()

  if names.size == 1 { names[0] } else { "{names[0]} and {names.size - 1} more" }
}
