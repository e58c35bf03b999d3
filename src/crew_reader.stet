// Reads the file that lists the day's crew:
//
//     first call: 07:00
//     grace: 5m
//
//     Camera: rest 11h, walk 20m, precall 30m
//       Ana Ruiz, rest 12h
//       Ben Okafor
import unicode
import ./clock { ClockTime }
import ./crew { Crew, Person, is_unambiguous }
import ./spelling { name_key, single_spaced }
import ./turnaround { Grace, Minutes, Precall, Terms }

pub table Problem  | message: Str {
  unknown_line     | "expected a setting, a department or an indented name"
  bad_first_call   | "the first call has to be a time of day, such as 07:00"
  bad_grace        | "the grace has to be from 0m to 14m"
  repeated_setting | "this setting was already given"
  missing_settings | "\"first call:\" and \"grace:\" have to come before the departments"
  bad_department   | "expected a department such as \"Camera: rest 10h30m, walk 15m\""
  bad_precall      | "a precall has to be whole quarter hours from 0m to 12h, such as 1h30m"
  no_department    | "this name isn't under a department"
  commented_out    | "this name is under a department that's commented out"
  bad_name         | "a name can't be blank, or have a colon or a control character"
  bad_rest         | "a person's rest has to be a length, as in \"Ana Ruiz, rest 12h\""
  rest_in_name     | "a person's rest has to end their line, written as in \"Ana Ruiz, rest 12h\""
  short_rest       | "a person's rest can't be shorter than their department's"
  repeated_name    | "a person or a department already has this name"
  nobody           | "the file ends without naming anyone"
}

pub data BadCrewFile { line_number: Int, problem: Problem }

pub fn parse(text: Str) -> Crew {
  claim if succeeds {
    not result.people.is_empty() and is_unambiguous(result.departments, result.people)
  }

  lines = text.trim_prefix("\u{feff}").lines()
  var draft = Draft {}
  for index, line in lines {
    draft.add_line(line) catch problem { fail BadCrewFile { line_number: index + 1, problem } }
  }

  if draft.first_call is some(first_call) and not draft.people.is_empty() {
    return Crew { first_call, departments: draft.departments, people: draft.people }
  }

  fail BadCrewFile { line_number: max(lines.size, 1), problem: :nobody }
}

type Department { name: Text, terms: Terms }

// What the lines so far have said. `department` is the one that the next name joins, which is the
// latest, unless a commented-out one has followed it.
type Draft {
  first_call: ClockTime? = none,
  grace: Grace? = none,
  department: Department? = none,
  departments: List<Text> = [],
  people: List<Person> = [],
  name_keys: Set<Text> = Set(),
}
  claim is_unambiguous(@departments, @people)

  // Every name so far is reserved, so a new one can't clash with it.
  claim every department in @departments { @name_keys.has(name_key(department)) }
  claim every person in @people { @name_keys.has(name_key(person.name)) }

  claim if @department is some(latest) {
    @departments.has(latest.name) and every person in @people {
      if person.department == latest.name { person.department_terms() == latest.terms }
    }
  }

fn Draft.add_line(edit self, line: Str) {
  // No line changes the terms of anyone above it.
  claim @people.size >= (old @people).size and @people[..(old @people).size] == old @people

  content = unicode.trim(line)
  if content.is_empty() { return }

  if comment_text(content) is some(comment) {
    if is_department_line(comment) { @department = none }
  } else if line.starts_with(content) {
    @add_setting_or_department(content)
  } else {
    @add_person(content)
  }
}

// What a comment says after its # signs and spaces. A number, as in "#1 Eve Stone", is no comment.
fn comment_text(line: Str) -> Str? {
  after_sign = try line.strip_prefix("#")
  if after_sign.chars.first() is some(c) and unicode.is_digit(c) { return none }
  unicode.split_prefix_where(after_sign, c => c == '#' or c.is_space()).1
}

// Tries the line in a file that has only its settings, so that it neither takes a name nor clashes
// with one.
fn is_department_line(line: Str) -> Bool {
  var trial = Draft { first_call: 0, grace: 0 }
  trial.add_setting_or_department(line) catch _ { return false }
  trial.department is not none
}

fn Draft.add_setting_or_department(edit self, line: Str) {
  (label, some(value)) = line.cut(':') else fail Problem.unknown_line
  match name_key(label) {
    "first call" => @set_first_call(value.trim())
    "grace" => @set_grace(value.trim())
    else => @start_department(label, value)
  }
}

fn Draft.set_first_call(edit self, value: Str) {
  if @first_call is not none { fail Problem.repeated_setting }
  minute = clock.parse_time(value) else fail Problem.bad_first_call
  @first_call = ClockTime.of(minute) else fail Problem.bad_first_call
}

fn Draft.set_grace(edit self, value: Str) {
  if @grace is not none { fail Problem.repeated_setting }
  length = clock.parse_length(value) else fail Problem.bad_grace
  @grace = Grace.of(length) else fail Problem.bad_grace
}

fn Draft.start_department(edit self, label: Str, value: Str) {
  (some(_), some(grace)) = (@first_call, @grace) else fail Problem.missing_settings
  (rest_part, some(after_rest)) = value.cut(',') else fail Problem.bad_department
  (walk_part, precall_part) = after_rest.cut(',')
  rest = labeled_length("rest", rest_part) else fail Problem.bad_department
  allowance = labeled_length("walk", walk_part) else fail Problem.bad_department
  precall = if precall_part is some(written) { parse_precall(written) } else { 0 }
  name = @reserve_name(label)
  @departments.push(name)
  @department = Department { name, terms: Terms { rest, allowance, grace, precall } }
}

fn parse_precall(text: Str) -> Precall {
  if not text.lower_ascii().contains("precall") { fail Problem.bad_department }
  length = labeled_length("precall", text) else fail Problem.bad_precall
  Precall.of(length) else fail Problem.bad_precall
}

fn labeled_length(label: Str, text: Str) -> Minutes? {
  lower = text.trim().lower_ascii()
  clock.parse_length((try lower.strip_prefix(label)).trim())
}

fn Draft.add_person(edit self, written: Str) {
  // A person's terms come from their department and their own line alone, and aren't passed on to
  // the next person.
  claim @department == old @department
  claim if succeeds {
    @department is some(latest)
      and @people.size == (old @people).size + 1
      and @people.last() is some(person)
      and person.department == latest.name
      and person.department_terms() == latest.terms
      and match split_rest(written).1 {
        some(text) => labeled_length("rest", text) == person.terms.rest
        none => person.terms == latest.terms
      }
  }

  if @departments.is_empty() { fail Problem.no_department }
  department = @department else fail Problem.commented_out
  (name_part, rest_part) = split_rest(written)
  if reads_like_rest(name_part) { fail Problem.rest_in_name }
  name = @reserve_name(name_part)
  department_rest = department.terms.rest
  rest = if rest_part is some(text) {
    parse_own_rest(text, department_rest)
  } else {
    department_rest
  }

  terms = Terms { ..department.terms, rest }
  @people.push(Person { name, department: department.name, department_rest, terms })
}

// Takes a rest, such as "rest 12h", off the end of a person's line. Other commas stay in the name.
fn split_rest(line: Str) -> (Str, Text?) {
  (name, some(after_comma)) = line.cut_last(',') else return (line, none)
  ending = single_spaced(after_comma).lower_ascii()
  after_label = ending.strip_prefix("rest") else return (line, none)

  // Restrepo is a name, but rest12h is a rest, as it is for a department.
  if after_label.get(0) is none | some(' ' | '0'..='9') { (name, ending) } else { (line, none) }
}

// A name with a digit and the word "rest" is a rest that missed the form, as in "Ana (rest 12h)".
fn reads_like_rest(name: Str) -> Bool {
  name.chars.any(c => unicode.is_digit(c))
    and unicode.split_where(name_key(name), c => not unicode.is_letter(c)).has("rest")
}

fn parse_own_rest(text: Str, department_rest: Minutes) -> Minutes {
  rest = labeled_length("rest", text) else fail Problem.bad_rest
  if rest < department_rest { fail Problem.short_rest }
  rest
}

// People and departments are typed at the same prompt, so no two of either may share a name.
// Refusing a colon catches a department's line that was indented by mistake, whose people would
// otherwise get the rest period of the department above.
fn Draft.reserve_name(edit self, written: Str) -> Text {
  name = single_spaced(written)
  if name.is_empty() or name.chars.any(c => c == ':' or c.is_unsafe_to_print()) {
    fail Problem.bad_name
  }

  if not @name_keys.add(name_key(name)) { fail Problem.repeated_name }
  name
}
