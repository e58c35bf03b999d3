// Reads the assistant director's lines and answers, with a line editor if there's a terminal.
import io
import screen_io { Interrupted, ScreenIo }
import sockets
import terminal { NoTerminal, PromptIo }
import extra/prompt
import ./command
import ./completion { Completer }

// `editor` is none without a terminal that can edit lines. `unread` has the lines that have arrived
// and are still to be carried out.
pub type Keyboard { reader: io.Reader, editor: PromptIo?, unread: Deque<Text> }

// Ctrl-C is only a key while a prompt is open. Between two prompts, or on a terminal that can't
// edit lines, it's a signal, which would end the wrap. `terminal.prompt` stops at a signal unless
// it's ignored inside that call, so one call lasts for all of the work.
pub fn with_keyboard<E>(work: fn(edit Keyboard) fails E | Interrupted) {
  if not Terminal.is_terminal(:input) { return run(none, work) }

  terminal.prompt(
    editor => sockets.ignore_signals([:int], () => run(editor, work))
  ) catch NoTerminal(_) {
    sockets.ignore_signals([:int], () => run(none, work))
  }
}

fn run<E>(editor: PromptIo?, work: fn(edit Keyboard) fails E | Interrupted) {
  var keyboard = Keyboard { reader: io.stdin(), editor, unread: Deque() }
  work(edit keyboard)
}

// Returns none at the end of the input.
pub fn Keyboard.read_line(edit self, completer: Completer) -> Text? {
  while @editor is some(editor) and @unread.is_empty() {
    match edit_line(editor, "out> ", completer.suggestions(), completer) {
      // A paste may have several.
      :text(text) => for line in text.lines() { @unread.push_back(line) }
      :interrupted => {}  // Ctrl-C only drops the line, since leaving would end the wrap.
      :eof => return none
    }
  }

  @unread.pop_front() else @read_plain_line()
}

spec fn is_yes(line: Str) -> Bool {
  word = line.trim().lower_ascii()
  word == "y" or word == "yes"
}

spec fn is_no(line: Str) -> Bool {
  word = line.trim().lower_ascii()
  word == "n" or word == "no"
}

// Returns none if the question wasn't answered. A list of entries that's piped or pasted in doesn't
// expect a question, so a line that isn't an answer is kept as the next entry.
pub fn Keyboard.confirm(edit self, question: Str, completer: Completer) -> Bool? {
  // It's only a yes if one was typed.
  claim if succeeds and result == true {
    last Keyboard.ask(_, asked, _) returned some(line) and asked == question and is_yes(line)
  }

  // A no has to be given too, since it marks the rest of a department out.
  claim if succeeds and result == false {
    last Keyboard.ask returned some(line)
      and (is_no(line) or (@editor is not none and line.trim().is_empty()))
  }

  // No other line is lost.
  claim if succeeds and result is none {
    last Keyboard.ask returned none
      or (last Keyboard.ask returned some(line) and @unread.any(kept => kept == line))
  }

  line = try @ask(question, completer)
  match line.trim().lower_ascii() {
    "y" | "yes" => true
    "n" | "no" => false
    "" if @editor is not none => false
    else => {
      @keep(line)
      none
    }
  }
}

// Puts the question, and returns the next line to arrive, or none at Ctrl-C or Ctrl-D. What's left
// of a bracketed paste stays unread, so only the keyboard answers a question that it raises.
fn Keyboard.ask(edit self, question: Str, completer: Completer) -> Text? {
  claim before prompt.Input.new(label, _) { label.starts_with(question) }
  claim if succeeds and result is some(line) {
    (last Keyboard.read_plain_line returned some(plain) and line == plain)
      or (last prompt.Input.read returned :text(edited) and line == edited.cut('\n').0)
  }

  editor = @editor else {
    Console.print("{question} [y/n]")
    return @read_plain_line()
  }

  // `prompt.confirm` won't do, since it drops an early Enter and any line that isn't an answer.
  typed = edit_line(editor, "{question} [y/N] ", [], completer) catch Interrupted(_) { return none }
  :text(text) = typed else return none

  (first, more) = text.cut('\n')  // A paste may have several lines.
  for line in reverse (more else "").lines() { @keep(line) }
  first
}

// Makes the line the next entry. But `done` goes last, or the rest of a paste would get no reply.
fn Keyboard.keep(edit self, line: Str) {
  if command.is_done(line) { @unread.push_back(line) } else { @unread.push_front(line) }
}

fn Keyboard.read_plain_line(edit self) -> Text? { (try @reader.read_line()).utf8_lossy() }

fn edit_line(
  editor: PromptIo,
  label: Str,
  take suggested: List<Text>,
  completer: Completer,
) -> prompt.LineResult {
  var input = prompt.Input.new(label, suggested)
  input.show_suggestions = true
  with ScreenIo = editor { input.read(complete: typed => completer.completions(typed)) }
}
