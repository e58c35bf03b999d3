must be proved

import cli
import io
import system
import ./crew
import ./desk { Desk }
import ./keyboard { Keyboard, with_keyboard }
import ./report

// Takes each crew member's out time at wrap, and replies with their earliest legal call.
data Options {
  crew: cli.File,  // the day's crew, by department
}

Options is cli.Cli { crew as "CREW_FILE" }

fn main() -> u8 {
  options = cli.read<Options>("wrapdesk") catch e { return cli.report(e) }
  text = io.read_text(options.crew.path()) catch e { return io.report(2, "wrapdesk: {e}") }
  todays_crew = crew.parse(text) catch e {
    message = system.unquoted_line(e.problem.message)
    return io.report(2, "wrapdesk: crew file, line {e.line_number}: {message}")
  }

  var desk = Desk.new(todays_crew)
  Console.print(report.listing(desk.sheet))
  Console.print("Type a name or a department and its out time, or help.")

  // Nothing is saved, so the sheet is printed even if the input breaks.
  var exit_code: u8 = 0
  with_keyboard((edit keyboard) => take_entries(edit desk, edit keyboard)) catch e {
    exit_code = io.report(1, "wrapdesk: {e}")
  }

  Console.print("\n{report.listing(desk.sheet)}")
  exit_code
}

fn take_entries(edit desk: Desk, edit keyboard: Keyboard) {
  while keyboard.read_line(desk) is some(line) {
    match desk.respond(line) {
      :silence => {}
      :say(text) => Console.print(text)
      :ask(question) => match keyboard.confirm(question.text) {
        some(is_yes) => Console.print(desk.settle(question, is_yes))
        none => Console.print("Nothing entered: the question wasn't answered.")
      }
      :leave => return
    }
  }
}
