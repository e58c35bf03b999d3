// Reads the assistant director's lines and answers, with a line editor if there's a terminal.
import io
import screen_io { Interrupted, ScreenIo }
import terminal { NoTerminal }
import unicode
import extra/prompt
import extra/term_ui { Completions }
import ./desk { Desk }

// `unread` has the lines that have arrived and are still to be carried out.
pub type Keyboard { reader: io.Reader, has_editor: Bool, unread: Deque<Text> }

pub fn Keyboard.new() -> Keyboard {
  Keyboard { reader: io.stdin(), has_editor: Terminal.is_terminal(:input), unread: Deque() }
}

// Returns none at the end of the input.
pub fn Keyboard.read_line(edit self, desk: Desk) -> Text? {
  while @has_editor and @unread.is_empty() {
    typed = edit_line(desk) catch NoTerminal(_) {
      @has_editor = false
      break
    }

    match typed {
      // A paste may have several.
      :text(text) => for line in text.lines() { @unread.push_back(line) }
      :interrupted => {}  // Ctrl-C only drops the line, since leaving would end the wrap.
      :eof => return none
    }
  }

  @unread.pop_front() else @read_plain_line()
}

// Returns none if the question wasn't answered. A piped list of entries doesn't expect a question,
// so a line that isn't an answer is kept as the next entry.
pub fn Keyboard.confirm(edit self, question: Str) -> Bool? {
  if @has_editor { return ask_on_terminal(question) }

  Console.print("{question} [y/n]")
  line = try @read_plain_line()
  match line.trim().lower_ascii() {
    "y" | "yes" => true
    "n" | "no" => false
    else => {
      @unread.push_front(line)
      none
    }
  }
}

fn Keyboard.read_plain_line(edit self) -> Text? { (try @reader.read_line()).utf8_lossy() }

fn edit_line(desk: Desk) -> prompt.LineResult {
  var input = prompt.Input.new("out> ", suggestions(desk))
  input.show_suggestions = true
  terminal.prompt(screen => with ScreenIo = screen {
    input.read(complete: typed => completions(desk, typed))
  })
}

// The editor suggests the rest of its newest matching history entry, so a history of names
// completes them as they're typed. Those who are still working go last, to be suggested first. The
// editor goes by case, so each name is there in lower case too.
fn suggestions(desk: Desk) -> List<Text> {
  rows = desk.sheet.rows.reversed()
  var names = rows.map(row => row.person.department)
  names.dedup()
  names.append(rows.sorted_by(row => row.wrap is none).map(row => row.person.name))
  names.map(name => unicode.lower(name)) + names
}

fn completions(desk: Desk, typed: Str) -> Completions {
  Completions { start: 0, candidates: desk.directory.completions(typed).map(name => "{name} ") }
}

// Enter by itself is a no, and Ctrl-C leaves the question unanswered.
fn ask_on_terminal(question: Str) -> Bool? {
  terminal.prompt(screen => with ScreenIo = screen {
    answer: Bool? = prompt.confirm(question, false) catch Interrupted(_) { return none }
    answer
  })
}
