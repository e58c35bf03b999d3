// Reads the assistant director's lines and answers, with a line editor if there's a terminal.
import io
import screen_io { Interrupted, ScreenIo }
import sockets
import terminal { NoTerminal, PromptIo }
import extra/prompt
import ./answer { is_no, is_yes }
import ./backlog { Backlog }
import ./completion { Completer }

// `editor` is none without a terminal that can edit lines.
pub type Keyboard { reader: io.Reader, editor: PromptIo?, backlog: Backlog }

// Ctrl-C is only a key while a prompt is open. Between two prompts, or on a terminal that can't
// edit lines, it's a signal, which would end the wrap. `terminal.prompt` stops at a signal unless
// it's ignored inside that call, so one call lasts for all of the work.
pub fn with_keyboard<E>(work: fn(edit Keyboard) fails E | Interrupted) {
  if not Terminal.is_terminal(:input) { return run(none, work) }

  terminal.prompt(
    editor => sockets.ignore_signals([:int], () => run(editor, work))
  ) catch NoTerminal(_) {
    sockets.ignore_signals([:int], () => run(none, work))
  }
}

fn run<E>(editor: PromptIo?, work: fn(edit Keyboard) fails E | Interrupted) {
  var keyboard = Keyboard { reader: io.stdin(), editor, backlog: Backlog.new() }
  work(edit keyboard)
}

// Returns the next entry, or none at the end of the input. It only reads once the backlog is empty.
pub fn Keyboard.read_line(edit self, completer: Completer) -> Text? {
  loop {
    if @backlog.next() is some(line) { return line }

    editor = @editor else return @read_plain_line()
    match edit_line(editor, "out> ", completer.suggestions(), completer) {
      :text(text) => @backlog.add(text)
      :interrupted => {}  // Ctrl-C only drops the line, since leaving would end the wrap.
      :eof => return none
    }
  }
}

// Returns none if the question wasn't answered. A list of entries that's piped or pasted in doesn't
// expect a question, so each line that isn't the answer is kept as an entry.
pub fn Keyboard.confirm(edit self, question: Str, completer: Completer) -> Bool? {
  // It's only a yes if one was typed.
  claim if succeeds and result == true {
    last Keyboard.ask(_, asked, _) returned some(typed) and asked == question and is_yes(typed.line)
  }

  // A no has to be given too, since it marks the rest of a department out.
  claim if succeeds and result == false {
    last Keyboard.ask returned some(typed)
      and (is_no(typed.line) or (@editor is not none and typed.line.trim().is_empty()))
  }

  // No other line is lost.
  claim if succeeds and result is none {
    last Keyboard.ask returned none
      or (last Keyboard.ask returned some(typed)
        and @backlog.entries.any(kept => kept == typed.line))
  }

  typed = try @ask(question, completer)
  given = answer.parse(typed.line, is_blank_a_no: @editor is not none)
  @backlog.add_from_question(if given is none { [typed.line] + typed.more } else { typed.more })
  given
}

// What arrives at a question. Only a bracketed paste has more than one line.
data Typed { line: Text, more: List<Text> = [] }

// Puts the question, and returns what arrives next, or none at Ctrl-C or Ctrl-D. It never looks in
// the backlog, so a bracketed paste can't answer a question that it raises.
fn Keyboard.ask(edit self, question: Str, completer: Completer) -> Typed? {
  claim before prompt.Input.new(label, _) { label.starts_with(question) }
  claim if succeeds and result is some(typed) {
    (last Keyboard.read_plain_line returned some(plain) and typed.line == plain)
      or (last prompt.Input.read returned :text(edited) and typed.line == edited.cut('\n').0)
  }

  editor = @editor else {
    Console.print("{question} [y/n]")
    return Typed { line: try @read_plain_line() }
  }

  // `prompt.confirm` won't do, since it drops an early Enter and any line that isn't an answer.
  edited = edit_line(editor, "{question} [y/N] ", [], completer) catch Interrupted(_) {
    return none
  }

  :text(text) = edited else return none
  (line, more) = text.cut('\n')
  Typed { line, more: (more else "").lines().map(later => Text(later)) }
}

fn Keyboard.read_plain_line(edit self) -> Text? { (try @reader.read_line()).utf8_lossy() }

fn edit_line(
  editor: PromptIo,
  label: Str,
  take suggested: List<Text>,
  completer: Completer,
) -> prompt.LineResult {
  var input = prompt.Input.new(label, suggested)
  input.show_suggestions = true
  with ScreenIo = editor { input.read(complete: typed => completer.completions(typed)) }
}
