// Reads the file that lists the day's crew:
//
//     first call: 07:00
//     grace: 5m
//
//     Camera: rest 11h, walk 20m, precall 30m
//       Ana Ruiz, rest 12h
//       Ben Okafor
must not panic  // Whatever is in the file, the desk has to start or say what is wrong.

import ./clock { ClockTime }
import ./crew { Crew, Department, Person, is_unambiguous }
import ./crew_line { Heading, Problem, WrittenRest }
import ./spelling { name_key }
import ./turnaround { Grace, Minutes, Terms }

pub data BadCrewFile { line_number: Int, problem: Problem }

pub fn parse(text: Str) -> Crew {
  claim if succeeds {
    not result.people.is_empty() and is_unambiguous(result.departments, result.people)
  }

  lines = text.trim_prefix("\u{feff}").lines()
  var draft = Draft {}
  for index, line in lines {
    draft.add_line(line) catch problem { fail BadCrewFile { line_number: index + 1, problem } }
  }

  if draft.first_call is some(first_call) and not draft.people.is_empty() {
    return Crew { first_call, departments: draft.departments, people: draft.people }
  }

  fail BadCrewFile { line_number: max(lines.size, 1), problem: :nobody }
}

// What the lines so far have said. `department` is the one that the next name joins, which is the
// latest, unless a commented-out one has followed it.
type Draft {
  first_call: ClockTime? = none,
  grace: Grace? = none,
  department: Frozen<Department>? = none,
  departments: List<Frozen<Department>> = [],
  people: List<Person> = [],
  name_keys: Set<Text> = Set(),
}
  claim is_unambiguous(@departments, @people)

  // Every name so far is reserved, so a new one can't clash with it.
  claim every department in @departments { @name_keys.has(name_key(department.name)) }
  claim every person in @people { @name_keys.has(name_key(person.name)) }

  claim if @department is some(latest) { @departments.has(latest) }

fn Draft.add_line(edit self, line: Str) {
  // No line changes the terms of anyone above it.
  claim @people.size >= (old @people).size and @people[..(old @people).size] == old @people

  match crew_line.classify(line) {
    :blank => {}
    :comment(text) => if crew_line.is_heading(text) { @department = none }
    :first_call(value) => @set_first_call(value)
    :grace(value) => @set_grace(value)
    :heading(name, figures) => @start_department(name, figures)
    :person(written) => @add_person(written)
    :unknown => fail Problem.unknown_line
  }
}

fn Draft.set_first_call(edit self, value: Str) {
  if @first_call is not none { fail Problem.repeated_setting }
  @first_call = crew_line.parse_first_call(value)
}

fn Draft.set_grace(edit self, value: Str) {
  if @grace is not none { fail Problem.repeated_setting }
  @grace = crew_line.parse_grace(value)
}

fn Draft.start_department(edit self, written_name: Str, figures: Str) {
  (some(_), some(grace)) = (@first_call, @grace) else fail Problem.missing_settings
  Heading { name, rest, allowance, precall } = crew_line.parse_heading(written_name, figures)
  @reserve(name)
  department = Frozen.of(Department { name, terms: Terms { rest, allowance, grace, precall } })
  @departments.push(department)
  @department = department
}

fn Draft.add_person(edit self, written: Str) {
  // A person's terms come from their department and their own line alone, and aren't passed on to
  // the next person.
  claim @department == old @department
  claim if succeeds {
    @department is some(latest)
      and @people.size == (old @people).size + 1
      and @people.last() is some(person)
      and person.department == latest
      and match crew_line.split_person(written).1 {
        :length(minutes) => person.terms() == Terms { ..latest.terms, rest: minutes }
        :absent => person.terms() == latest.terms
        :unreadable | :in_name => false
      }
  }

  if @departments.is_empty() { fail Problem.no_department }
  department = @department else fail Problem.commented_out
  (written_name, written_rest) = crew_line.split_person(written)
  if written_rest is :in_name { fail Problem.rest_in_name }
  name = crew_line.parse_name(written_name)
  @reserve(name)
  @people.push(Person { name, department, own_rest: own_rest(written_rest, department.terms.rest) })
}

// A rest that equals the department's is the same as none.
fn own_rest(written: WrittenRest, department_rest: Minutes) -> Minutes? {
  if written is :unreadable { fail Problem.bad_rest }
  :length(minutes) = written else return none
  if minutes < department_rest { fail Problem.short_rest }
  if minutes > department_rest { minutes } else { none }
}

// People and departments are typed at the same prompt, so no two of either may share a name.
fn Draft.reserve(edit self, name: Str) {
  if not @name_keys.add(name_key(name)) { fail Problem.repeated_name }
}
