// Reads the file that lists the day's crew:
//
//     first call: 07:00
//     grace: 5m
//
//     Camera: rest 11h, walk 20m, precall 30m
//       Ana Ruiz, rest 12h
//       Ben Okafor
import ./clock { ClockTime }
import ./crew { Crew, Person, is_unambiguous }
import ./crew_line { Heading, Problem }
import ./spelling { name_key }
import ./turnaround { Grace, Terms }

pub data BadCrewFile { line_number: Int, problem: Problem }

pub fn parse(text: Str) -> Crew {
  claim if succeeds {
    not result.people.is_empty() and is_unambiguous(result.departments, result.people)
  }

  lines = text.trim_prefix("\u{feff}").lines()
  var draft = Draft {}
  for index, line in lines {
    draft.add_line(line) catch problem { fail BadCrewFile { line_number: index + 1, problem } }
  }

  if draft.first_call is some(first_call) and not draft.people.is_empty() {
    return Crew { first_call, departments: draft.departments, people: draft.people }
  }

  fail BadCrewFile { line_number: max(lines.size, 1), problem: :nobody }
}

type Department { name: Text, terms: Terms }

// What the lines so far have said. `department` is the one that the next name joins, which is the
// latest, unless a commented-out one has followed it.
type Draft {
  first_call: ClockTime? = none,
  grace: Grace? = none,
  department: Department? = none,
  departments: List<Text> = [],
  people: List<Person> = [],
  name_keys: Set<Text> = Set(),
}
  claim is_unambiguous(@departments, @people)

  // Every name so far is reserved, so a new one can't clash with it.
  claim every department in @departments { @name_keys.has(name_key(department)) }
  claim every person in @people { @name_keys.has(name_key(person.name)) }

  claim if @department is some(latest) {
    @departments.has(latest.name) and every person in @people {
      if person.department == latest.name { person.department_terms() == latest.terms }
    }
  }

fn Draft.add_line(edit self, line: Str) {
  // No line changes the terms of anyone above it.
  claim @people.size >= (old @people).size and @people[..(old @people).size] == old @people

  match crew_line.classify(line) {
    :blank => {}
    :comment(text) => if crew_line.is_heading(text) { @department = none }
    :first_call(value) => @set_first_call(value)
    :grace(value) => @set_grace(value)
    :heading(name, figures) => @start_department(name, figures)
    :person(written) => @add_person(written)
    :unknown => fail Problem.unknown_line
  }
}

fn Draft.set_first_call(edit self, value: Str) {
  if @first_call is not none { fail Problem.repeated_setting }
  @first_call = crew_line.parse_first_call(value)
}

fn Draft.set_grace(edit self, value: Str) {
  if @grace is not none { fail Problem.repeated_setting }
  @grace = crew_line.parse_grace(value)
}

fn Draft.start_department(edit self, written_name: Str, figures: Str) {
  (some(_), some(grace)) = (@first_call, @grace) else fail Problem.missing_settings
  Heading { name, rest, allowance, precall } = crew_line.parse_heading(written_name, figures)
  @reserve(name)
  @departments.push(name)
  @department = Department { name, terms: Terms { rest, allowance, grace, precall } }
}

fn Draft.add_person(edit self, written: Str) {
  // A person's terms come from their department and their own line alone, and aren't passed on to
  // the next person.
  claim @department == old @department
  claim if succeeds {
    @department is some(latest)
      and @people.size == (old @people).size + 1
      and @people.last() is some(person)
      and person.department == latest.name
      and person.department_terms() == latest.terms
      and match crew_line.split_person(written).1 {
        :length(minutes) => person.terms.rest == minutes
        :absent => person.terms == latest.terms
        :unreadable | :in_name => false
      }
  }

  if @departments.is_empty() { fail Problem.no_department }
  department = @department else fail Problem.commented_out
  (written_name, written_rest) = crew_line.split_person(written)
  if written_rest is :in_name { fail Problem.rest_in_name }
  name = crew_line.parse_name(written_name)
  @reserve(name)

  if written_rest is :unreadable { fail Problem.bad_rest }
  department_rest = department.terms.rest
  rest = if written_rest is :length(minutes) { minutes } else { department_rest }
  if rest < department_rest { fail Problem.short_rest }

  terms = Terms { ..department.terms, rest }
  @people.push(Person { name, department: department.name, department_rest, terms })
}

// People and departments are typed at the same prompt, so no two of either may share a name.
fn Draft.reserve(edit self, name: Str) {
  if not @name_keys.add(name_key(name)) { fail Problem.repeated_name }
}
