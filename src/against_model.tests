// Generated sessions, in which the real main has to print what the slow model does.
import server/scenarios { CommandResult, run_command, write_file }
import ./main { on_set }
import ./model

// The model doesn't line up its columns, so this ignores how many spaces there are between words.
fn expect_printed(run: CommandResult, expected: [Text]) {
  printed = run.stdout.lines().map(line => line.words().list().join(" "))
  expect printed.join("\n") == expected.join("\n")
  expect run.exit_code == 0 and run.stderr == ""
}

test "every reply is the model's, for any crew rules and entries" (day: model.Day) with scenarios {
  session = day.play()
  on_set(() => {
    write_file("day", day.crew_file())
    expect_printed(run_command("day", input: session.typed), session.printed)
  })
}
