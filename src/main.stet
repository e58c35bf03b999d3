must be proved
must only panic explicitly

import cli
import io
import system
import ./completion { Completer }
import ./crew_reader
import ./desk { Desk }
import ./keyboard { Keyboard, with_keyboard }
import ./report
import ./sheet

// Takes each crew member's out time at wrap, and replies with their earliest legal call.
data Options {
  crew: cli.File,  // the day's crew, by department
}

Options is cli.Cli { crew as "CREW_FILE" }

// The desk starts with the crew as it was read.
claim before Desk.new(given) { last crew_reader.parse returned parsed and parsed == given }

// The desk gets each line as it was read.
claim before Desk.respond(_, line) {
  last Keyboard.read_line returned some(typed) and typed == line
}

// A question is only settled by the answer that was given to it, and only once.
claim before Desk.settle(_, question, is_yes) inside carry_out {
  last Desk.respond returned :ask(asked)
    and asked == question
    and last Keyboard.confirm(_, text, _) returned some(answer)
    and text == question.text
    and answer == is_yes
    and not Desk.settle called
}

// Nothing else changes the sheet, or starts it again.
claim never uses sheet.Sheet.mark_out except [Desk.respond, Desk.settle]
claim never uses sheet.Sheet.clear except [Desk.settle]
claim never uses sheet.Sheet.set_plan except [Desk.respond]
claim never uses sheet.Sheet.set_push except [Desk.respond]
claim never uses sheet.Sheet.new except [Desk.new]
claim before Desk.new(_) { not Desk.new called }

fn main() -> u8 {
  options = cli.read<Options>("wrapdesk") catch e { return cli.report(e) }
  text = io.read_text(options.crew.path()) catch e { return io.report(2, "wrapdesk: {e}") }
  todays_crew = crew_reader.parse(text) catch e {
    message = system.unquoted_line(e.problem.message)
    return io.report(2, "wrapdesk: crew file, line {e.line_number}: {message}")
  }

  var desk = Desk.new(todays_crew)
  Console.print(report.listing(desk.sheet))
  Console.print("Type a name or a department and its out time, or help.")

  // Nothing is saved, so the sheet is printed even if the input breaks.
  var exit_code: u8 = 0
  with_keyboard((edit keyboard) => take_entries(edit desk, edit keyboard)) catch e {
    exit_code = io.report(1, "wrapdesk: {e}")
  }

  Console.print("\n{report.listing(desk.sheet)}")
  exit_code
}

fn take_entries(edit desk: Desk, edit keyboard: Keyboard) {
  // No line is skipped, and it only stops at the end of the input or when it's told to.
  claim after Keyboard.read_line(_, _) returned some(line) { Desk.respond(line: line) called }
  claim if succeeds {
    last Keyboard.read_line returned none or last Desk.respond returned :leave
  }

  while keyboard.read_line(completer(desk)) is some(line) {
    if carry_out(line, edit desk, edit keyboard) is :leave { return }
  }
}

type Next = stay | leave

fn carry_out(line: Str, edit desk: Desk, edit keyboard: Keyboard) -> Next {
  claim Desk.respond(line: line) called

  // Every question is put, every answer is acted on, and every reply is printed.
  claim after Desk.respond(_, _) returned :ask(_) { Keyboard.confirm called }
  claim after Keyboard.confirm(_, _, _) returned some(_) { Desk.settle called }
  claim after Keyboard.confirm(_, _, _) returned none { Console.print called }
  claim after Desk.respond(_, _) returned :say(text) { Console.print(text) called }
  claim after Desk.settle(_, _, _) returned text { Console.print(text) called }

  match desk.respond(line) {
    :silence => {}
    :say(text) => Console.print(text)
    :ask(question) => match keyboard.confirm(question.text, completer(desk)) {
      some(is_yes) => Console.print(desk.settle(question, is_yes))
      none => Console.print("Nothing entered: the question wasn't answered.")
    }
    :leave => return :leave
  }

  :stay
}

fn completer(desk: Desk) -> Completer {
  Completer { rows: desk.sheet.rows, directory: desk.directory }
}
