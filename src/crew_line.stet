// What one line of the crew file says, whatever lines are around it.
import unicode
import ./clock { ClockTime }
import ./spelling { name_key, single_spaced }
import ./turnaround { Grace, Minutes, Precall }

pub table Problem  | message: Str {
  unknown_line     | "expected a setting, a department or an indented name"
  bad_first_call   | "the first call has to be a time of day, such as 07:00"
  bad_grace        | "the grace has to be from 0m to 14m"
  repeated_setting | "this setting was already given"
  missing_settings | "\"first call:\" and \"grace:\" have to come before the departments"
  bad_department   | "expected a department such as \"Camera: rest 10h30m, walk 15m\""
  bad_precall      | "a precall has to be whole quarter hours from 0m to 12h, such as 1h30m"
  no_department    | "this name isn't under a department"
  commented_out    | "this name is under a department that's commented out"
  bad_name         | "a name can't be blank, or have a colon or a control character"
  bad_rest         | "a person's rest has to be a length, as in \"Ana Ruiz, rest 12h\""
  rest_in_name     | "a person's rest has to end their line, written as in \"Ana Ruiz, rest 12h\""
  short_rest       | "a person's rest can't be shorter than their department's"
  repeated_name    | "a person or a department already has this name"
  nobody           | "the file ends without naming anyone"
}

// The kind of line, with the text that's still to be read. That waits until the line is known to be
// in its place, so that one which isn't is refused for that, whatever else is wrong with it.
pub type Line =
  | blank
  | comment(Str)
  | first_call(Str)
  | grace(Str)
  | heading(name: Str, figures: Str)
  | person(Str)
  | unknown

pub fn classify(line: Str) -> Line {
  content = unicode.trim(line)
  if content.is_empty() { return :blank }
  if comment_text(content) is some(comment) { return :comment(comment) }
  if line.starts_with(content) { classify_unindented(content) } else { :person(content) }
}

fn classify_unindented(line: Str) -> Line {
  (label, some(value)) = line.cut(':') else return :unknown
  match name_key(label) {
    "first call" => :first_call(value.trim())
    "grace" => :grace(value.trim())
    else => :heading(label, value)
  }
}

// What a comment says after its # signs and spaces. A number, as in "#1 Eve Stone", is no comment.
fn comment_text(line: Str) -> Str? {
  after_sign = try line.strip_prefix("#")
  if after_sign.chars.first() is some(c) and unicode.is_digit(c) { return none }
  unicode.split_prefix_where(after_sign, c => c == '#' or c.is_space()).1
}

// Whether a comment's text would be a valid department's line.
pub fn is_heading(comment: Str) -> Bool {
  :heading(name, figures) = classify_unindented(comment) else return false
  _ = parse_heading(name, figures) catch _ { return false }
  true
}

pub fn parse_first_call(value: Str) -> ClockTime {
  minute = clock.parse_time(value) else fail Problem.bad_first_call
  ClockTime.of(minute) else fail Problem.bad_first_call
}

pub fn parse_grace(value: Str) -> Grace {
  length = clock.parse_length(value) else fail Problem.bad_grace
  Grace.of(length) else fail Problem.bad_grace
}

// A department's line, such as "Camera: rest 11h, walk 20m, precall 30m".
pub data Heading { name: Text, rest: Minutes, allowance: Minutes, precall: Precall }

pub fn parse_heading(name: Str, figures: Str) -> Heading {
  (rest_part, some(after_rest)) = figures.cut(',') else fail Problem.bad_department
  (walk_part, precall_part) = after_rest.cut(',')
  rest = labeled_length("rest", rest_part) else fail Problem.bad_department
  allowance = labeled_length("walk", walk_part) else fail Problem.bad_department
  precall = if precall_part is some(written) { parse_precall(written) } else { 0 }
  Heading { name: parse_name(name), rest, allowance, precall }
}

fn parse_precall(text: Str) -> Precall {
  // The search only chooses the message. Advice on precalls suits "30m precall", but not
  // "lunch 30m", which wasn't meant as one.
  is_meant = text.lower_ascii().contains("precall")
  problem = if is_meant { Problem.bad_precall } else { Problem.bad_department }
  length = labeled_length("precall", text) else fail problem
  Precall.of(length) else fail problem
}

fn labeled_length(label: Str, text: Str) -> Minutes? {
  lower = text.trim().lower_ascii()
  clock.parse_length((try lower.strip_prefix(label)).trim())
}

// What a person's line says about their rest. One that missed the form, as in "Ana (rest 12h)", is
// `in_name`. So is a department's line that was indented by mistake.
pub type WrittenRest = absent | length(Minutes) | unreadable | in_name

// Splits a line such as "Ana Ruiz, rest 12h" into the name, as it's written, and the rest.
pub fn split_person(line: Str) -> (Str, WrittenRest) {
  var name = line, rest = WrittenRest.absent

  // Other commas stay in the name. Restrepo is a name, but rest12h is a rest, as for a department.
  (before_comma, after_comma) = line.cut_last(',')
  ending = single_spaced(after_comma else "").lower_ascii()
  if ending.strip_prefix("rest") is some(length) and length.get(0) is none | some(' ' | '0'..='9') {
    name = before_comma
    rest = if clock.parse_length(length.trim()) is some(minutes) {
      :length(minutes)
    } else {
      :unreadable
    }
  }

  (name, if has_digit(name) and has_word(name, "rest") { :in_name } else { rest })
}

fn has_digit(text: Str) -> Bool { text.chars.any(c => unicode.is_digit(c)) }

fn has_word(text: Str, word: Str) -> Bool {
  unicode.split_where(name_key(text), c => not unicode.is_letter(c)).has(word)
}

// Refusing a colon catches an indented heading that has no rest, such as "Grip:", whose people
// would otherwise get the terms of the department above.
pub fn parse_name(written: Str) -> Text {
  name = single_spaced(written)
  if name.is_empty() or name.chars.any(c => c == ':' or c.is_unsafe_to_print()) {
    fail Problem.bad_name
  }

  name
}
