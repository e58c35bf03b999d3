must be proved

import cli
import io
import system
import ./crew
import ./report
import ./sheet { Sheet }

// Takes each crew member's out time at wrap, and replies with their earliest legal call.
data Options {
  crew: cli.File,  // the day's crew, by department
}

Options is cli.Cli { crew as "CREW_FILE" }

fn main() -> u8 {
  options = cli.read<Options>("wrapdesk") catch e { return cli.report(e) }
  text = io.read_text(options.crew.path()) catch e { return io.report(2, "wrapdesk: {e}") }
  todays_crew = crew.parse(text) catch e {
    message = system.unquoted_line(e.problem.message)
    return io.report(2, "wrapdesk: crew file, line {e.line_number}: {message}")
  }

  Console.print(report.listing(Sheet.new(todays_crew)))
  0
}
