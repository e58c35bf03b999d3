// Finds the person or the department that's meant by what has been typed.
import ./crew { Crew, is_unambiguous, name_key }

// Every department and then every person, with each name under its key. A department with nobody in
// it is here too, or an empty Art would be taken for the start of Arthur.
pub type Directory { names: Map<Text, Text> }

// Whether what's typed is this whole name, in any spelling that has the same key.
pub spec fn Directory.means(self, typed: Str, name: Str) -> Bool {
  @names.get(name_key(typed)) == name
}

pub fn Directory.new(crew: Crew) -> Directory {
  proved require is_unambiguous(crew.departments, crew.people)

  // Everyone can be reached by their whole name, and so can every department.
  claim every person in crew.people { result.means(person.name, person.name) }
  claim every department in crew.departments { result.means(department, department) }

  var names = Map<Text, Text>()
  for department in crew.departments { names[name_key(department)] = department }
  for person in crew.people { names[name_key(person.name)] = person.name }
  Directory { names }
}

pub fn Directory.has(self, whole_name: Str) -> Bool { @names.has(name_key(whole_name)) }

// A later word follows a space or a hyphen, which may be a typeset or a non-breaking one.
const word_breaks: List<Text> = [" ", "-", "\u{2010}", "\u{2011}"]

// The names that begin with what's typed, or that have a later word, such as a surname, that does.
pub fn Directory.completions(self, typed: Str) -> List<Text> {
  start = name_key(typed)
  later_starts = word_breaks.map(word_break => "{word_break}{start}")
  @names.filter_map((key, name) => {
    if not key.contains(start) { return none }  // One search rules out most names.
    if key.starts_with(start) or later_starts.any(later => key.contains(later)) {
      name
    } else {
      none
    }
  })
}

// Who could be meant. A whole name wins, or a Sam could never be told from a Samantha.
pub fn Directory.matches(self, typed: Str) -> List<Text> {
  claim every name: Text {
    if @means(typed, name) { result == [name] }
  }

  if @names.get(name_key(typed)) is some(name) { [name] } else { @completions(typed) }
}
