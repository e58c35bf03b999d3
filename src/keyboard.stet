// Reads the assistant director's lines and answers, with a line editor if there's a terminal.
import io
import screen_io { Interrupted, ScreenIo }
import sockets
import terminal { NoTerminal, PromptIo }
import unicode
import extra/prompt
import extra/term_ui { Completions }
import ./desk { Desk }

// `editor` is none without a terminal that can edit lines. `unread` has the lines that have arrived
// and are still to be carried out.
pub type Keyboard { reader: io.Reader, editor: PromptIo?, unread: Deque<Text> }

// Ctrl-C is only a key while a prompt is open. Between two prompts, or on a terminal that can't
// edit lines, it's a signal, which would end the wrap. `terminal.prompt` stops at a signal unless
// it's ignored inside that call, so one call lasts for all of the work.
pub fn with_keyboard<E>(work: fn(edit Keyboard) fails E | Interrupted) {
  if not Terminal.is_terminal(:input) { return run(none, work) }

  terminal.prompt(
    editor => sockets.ignore_signals([:int], () => run(editor, work))
  ) catch NoTerminal(_) {
    sockets.ignore_signals([:int], () => run(none, work))
  }
}

fn run<E>(editor: PromptIo?, work: fn(edit Keyboard) fails E | Interrupted) {
  var keyboard = Keyboard { reader: io.stdin(), editor, unread: Deque() }
  work(edit keyboard)
}

// Returns none at the end of the input.
pub fn Keyboard.read_line(edit self, desk: Desk) -> Text? {
  while @editor is some(editor) and @unread.is_empty() {
    match edit_line(editor, desk) {
      // A paste may have several.
      :text(text) => for line in text.lines() { @unread.push_back(line) }
      :interrupted => {}  // Ctrl-C only drops the line, since leaving would end the wrap.
      :eof => return none
    }
  }

  @unread.pop_front() else @read_plain_line()
}

spec fn is_yes(line: Str) -> Bool {
  word = line.trim().lower_ascii()
  word == "y" or word == "yes"
}

spec fn is_no(line: Str) -> Bool {
  word = line.trim().lower_ascii()
  word == "n" or word == "no"
}

// Returns none if the question wasn't answered. A piped list of entries doesn't expect a question,
// so a line that isn't an answer is kept as the next entry.
pub fn Keyboard.confirm(edit self, question: Str) -> Bool? {
  // It's only a yes if one was typed. On a terminal, Enter alone is a no.
  claim before prompt.confirm(asked, default) { asked == question and default == false }
  claim if succeeds and result == true {
    last prompt.confirm returned true
      or (last Keyboard.read_plain_line returned some(line) and is_yes(line))
  }

  // A no has to be given too, since it marks the rest of a department out.
  claim if succeeds and result == false {
    last prompt.confirm returned false
      or (last Keyboard.read_plain_line returned some(line) and is_no(line))
  }

  if @editor is some(editor) { return ask_on_terminal(editor, question) }

  Console.print("{question} [y/n]")
  line = try @read_plain_line()
  match line.trim().lower_ascii() {
    "y" | "yes" => true
    "n" | "no" => false
    else => {
      @unread.push_front(line)
      none
    }
  }
}

fn Keyboard.read_plain_line(edit self) -> Text? { (try @reader.read_line()).utf8_lossy() }

fn edit_line(editor: PromptIo, desk: Desk) -> prompt.LineResult {
  var input = prompt.Input.new("out> ", suggestions(desk))
  input.show_suggestions = true
  with ScreenIo = editor { input.read(complete: typed => completions(desk, typed)) }
}

// The editor suggests the rest of its newest matching history entry, so a history of names
// completes them as they're typed. Those who are still working go last, to be suggested first. The
// editor goes by case, so each name is there in lower case too.
fn suggestions(desk: Desk) -> List<Text> {
  rows = desk.sheet.rows.reversed()
  var names = rows.map(row => row.person.department)
  names.dedup()
  names.append(rows.sorted_by(row => row.wrap is none).map(row => row.person.name))
  names.map(name => unicode.lower(name)) + names
}

fn completions(desk: Desk, typed: Str) -> Completions {
  Completions { start: 0, candidates: desk.directory.completions(typed).map(name => "{name} ") }
}

// Enter by itself is a no, and Ctrl-C leaves the question unanswered.
fn ask_on_terminal(editor: PromptIo, question: Str) -> Bool? {
  with ScreenIo = editor {
    prompt.confirm(question, false) catch Interrupted(_) { return none }
  }
}
