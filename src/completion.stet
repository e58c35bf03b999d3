// The names that the line editor offers as the assistant director types.
import unicode
import extra/term_ui { Completions }
import ./names { Directory }
import ./sheet { Row }
import ./spelling

// It only borrows, so that it costs nothing where there's no editor to ask it.
pub data Completer { rows: [Row], directory: read Directory }

// The editor suggests the rest of its newest matching history entry, so a history of names
// completes them as they're typed. Those who are still working go last, to be suggested first. The
// editor goes by the exact text, so each name is there in lower case and with each apostrophe too.
pub fn Completer.suggestions(self) -> List<Text> {
  rows = @rows.reversed()
  var names = rows.map(row => row.person.department.name)
  names.dedup()
  names.append(rows.sorted_by(row => row.wrap is none).map(row => row.person.name))
  spelled = names.flat_map(name => spelling.with_each_apostrophe(name))
  spelled.map(name => unicode.lower(name)) + spelled
}

// What Tab offers.
pub fn Completer.completions(self, typed: Str) -> Completions {
  Completions { start: 0, candidates: @directory.completions(typed).map(name => "{name} ") }
}
