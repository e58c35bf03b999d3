// Finds the person or the department that's meant by what has been typed.
import ./crew { Crew, is_unambiguous }
import ./spelling { NamePart, name_key }

// Every department and then every person, with each name under its key. A department with nobody in
// it is here too, or an empty Art would be taken for the start of Arthur.
pub type Directory { names: Map<Text, Text> }

// Whether what's typed is this whole name, in any spelling that has the same key.
pub spec fn Directory.means(self, typed: Str, name: Str) -> Bool {
  @names.get(name_key(typed)) == name
}

pub fn Directory.new(crew: Crew) -> Directory {
  proved require is_unambiguous(crew.departments, crew.people)

  // Everyone can be reached by their whole name, and so can every department.
  claim every person in crew.people { result.means(person.name, person.name) }
  claim every department in crew.departments { result.means(department.name, department.name) }

  var names = Map<Text, Text>()
  for department in crew.departments { names[name_key(department.name)] = department.name }
  for person in crew.people { names[name_key(person.name)] = person.name }
  Directory { names }
}

pub fn Directory.has(self, whole_name: Str) -> Bool { @names.has(name_key(whole_name)) }

// The names that what's typed could be a part of.
pub fn Directory.completions(self, typed: Str) -> List<Text> {
  part = NamePart.new(typed)
  @names.filter_map((key, name) => if part.fits(key) { name } else { none })
}

// Who could be meant. A whole name wins, or a Sam could never be told from a Samantha.
pub fn Directory.matches(self, typed: Str) -> List<Text> {
  claim every name: Text {
    if @means(typed, name) { result == [name] }
  }

  if @names.get(name_key(typed)) is some(name) { [name] } else { @completions(typed) }
}
