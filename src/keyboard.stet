// Reads the assistant director's lines and answers.
import io

// `unread` is a line that came in place of an answer, and is still to be carried out.
pub type Keyboard { reader: io.Reader, unread: Text? = none }

pub fn Keyboard.new() -> Keyboard { Keyboard { reader: io.stdin() } }

// Returns none at the end of the input.
pub fn Keyboard.read_line(edit self) -> Text? {
  if @unread.take() is some(line) { return line }
  (try @reader.read_line()).utf8_lossy()
}

// Returns none if the question wasn't answered. A piped list of entries doesn't expect a question,
// so a line that isn't an answer is kept as the next entry.
pub fn Keyboard.confirm(edit self, question: Str) -> Bool? {
  Console.print("{question} [y/n]")
  line = try @read_line()
  match line.trim().lower_ascii() {
    "y" | "yes" => true
    "n" | "no" => false
    else => {
      @unread = line
      none
    }
  }
}
