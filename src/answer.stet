// What a line means as the answer to a question.

pub spec fn is_yes(line: Str) -> Bool {
  word = line.trim().lower_ascii()
  word == "y" or word == "yes"
}

pub spec fn is_no(line: Str) -> Bool {
  word = line.trim().lower_ascii()
  word == "n" or word == "no"
}

// Returns true for a yes, false for a no, and none for a line that's neither.
pub fn parse(line: Str, is_blank_a_no: Bool) -> Bool? {
  match line.trim().lower_ascii() {
    "y" | "yes" => true
    "n" | "no" => false
    "" if is_blank_a_no => false
    else => none
  }
}
