// The real main on a simulated machine, with its entries piped in. at_terminal.tests,
// transcripts.tests and against_model.tests run it too, through `on_set`.
import server/scenarios { CommandResult, run_command, write_file }
import ./samples { settings }

const opening_list = """
  Camera (rest 11h, walk 20m)
    Ana Ruiz    not out
    Cam Okafor  not out
  Grip (rest 10h, walk 30m)
    Andy Bell  not out
    Zoë Li     not out
  Whole crew: nobody is out yet.
  """

pub const opening = "{opening_list}\nType a name or a department and its out time, or help.\n"
pub const unanswered = "Nothing entered: the question wasn't answered."

// Runs the scene on a machine that has the sample crew, in a file named "crew".
pub fn on_set(scene: fn()) {
  scenarios.run(main, autostart: false, files: [("crew", samples.crew_file)], scene)
}

// The desk has to stop with this message, and take no entry.
fn expect_refused(crew_file: Str, line_number: Int, message: Str) {
  on_set(() => {
    write_file("day", crew_file)
    stderr = "wrapdesk: crew file, line {line_number}: {message}\n"
    expect run_command("day", input: "ana 19:00\n") == CommandResult { exit_code: 2, stderr }
  })
}

test "it lists the crew by department, at the start and at the end" with scenarios {
  on_set(() => {
    expect run_command("crew") == CommandResult { stdout: "{opening}\n{opening_list}\n" }
  })
}

test "a whole wrap" with scenarios {
  input = "ana 19:05\n\ncamera 23:50 walk\nn\ngrip 0106\r\nli 2:00am\nYes\ndone\nana 20:00\ny\n"
  replies = """
      Ana Ruiz  out 19:05  counts as 19:00  call 06:00 tomorrow
    Whole crew: earliest call 06:00 tomorrow so far, with 3 not out.
    Ana Ruiz is already out at 19:05.
    The rest of Camera will be marked out either way.
    Overwrite with 23:50 walking? [y/n]
      Ana Ruiz    out 19:05             counts as 19:00           call 06:00 tomorrow
      Cam Okafor  out 23:50 + 20m walk  counts as 00:15 tomorrow  call 11:15 tomorrow
    Whole crew: earliest call 11:15 tomorrow so far, with 2 not out.
      Andy Bell  out 01:06 tomorrow  counts as 01:15 tomorrow  call 11:15 tomorrow
      Zoë Li     out 01:06 tomorrow  counts as 01:15 tomorrow  call 11:15 tomorrow
    Whole crew: earliest call 11:15 tomorrow. Everyone is out.
    Zoë Li is already out at 01:06 tomorrow.
    Overwrite with 02:00 tomorrow? [y/n]
      Zoë Li  out 02:00 tomorrow  counts as 02:00 tomorrow  call 12:00 tomorrow
    Whole crew: earliest call 12:00 tomorrow. Everyone is out.

    Camera (rest 11h, walk 20m)
      Ana Ruiz    out 19:05             counts as 19:00           call 06:00 tomorrow
      Cam Okafor  out 23:50 + 20m walk  counts as 00:15 tomorrow  call 11:15 tomorrow
    Grip (rest 10h, walk 30m)
      Andy Bell  out 01:06 tomorrow  counts as 01:15 tomorrow  call 11:15 tomorrow
      Zoë Li     out 02:00 tomorrow  counts as 02:00 tomorrow  call 12:00 tomorrow
    Whole crew: earliest call 12:00 tomorrow. Everyone is out.
    """
  on_set(() => {
    expect run_command("crew", input: input) == CommandResult { stdout: "{opening}{replies}\n" }
  })
}

test "an unanswered question changes nothing, and doesn't swallow the next entry" with scenarios {
  on_set(() => {
    output = run_command("crew", input: "ana 19:00\ncamera 20:00\nandy 21:00\nandy 22:00").stdout
    expect output.count(unanswered) == 2
    expect output.ends_with("""
        Ana Ruiz    out 19:00  counts as 19:00  call 06:00 tomorrow
        Cam Okafor  not out
      Grip (rest 10h, walk 30m)
        Andy Bell  out 21:00  counts as 21:00  call 07:00 tomorrow
        Zoë Li     not out
      Whole crew: earliest call 07:00 tomorrow so far, with 2 not out.

      """)
  })
}

test "a line that only looks like a yes isn't one" with scenarios {
  line = each("ye", "yes please", "y 21:00", "1", "ok")
  on_set(() => {
    output = run_command("crew", input: "ana 19:00\nana 20:00\n{line}\n").stdout
    expect output.ends_with("earliest call 06:00 tomorrow so far, with 3 not out.\n")
  })
}

test "it doesn't start without a good crew file" with scenarios {
  on_set(() => {
    expect run_command("").exit_code == 2
    expect run_command("x")
      == CommandResult { exit_code: 2, stderr: "wrapdesk: \"x\": no such file or folder\n" }
  })

  expect_refused("first call: 07:00\ngrace: 15m\n", 2, "the grace has to be from 0m to 14m")
}

test "a precall that's off the quarter hour, or over 12h, is refused" with scenarios {
  hair = "Hair: rest 10h, walk 15m, precall {each("20m", "12h15m")}"
  message = "a precall has to be whole quarter hours from 0m to 12h, such as 1h30m"
  expect_refused("{settings}{hair}\n  Mia Cole\n", 3, message)
}

test "a bad rest of a person's own is refused, and so is their name a second time" with scenarios {
  (people, line_number, message) = each(
    ("Ana Ruiz, rest 10h59m", 4, "a person's rest can't be shorter than their department's"),
    ("Ana Ruiz, rest 12", 4, "a person's rest has to be a length, as in \"Ana Ruiz, rest 12h\""),
    ("Ana Ruiz, rest 12h\n  ana ruiz", 5, "a person or a department already has this name"),
  )
  expect_refused("{settings}Camera: rest 11h, walk 20m\n  {people}\n", line_number, message)
}

test "a rest that misses the form is refused, and isn't taken as a name" with scenarios {
  person = each("Ana Ruiz (rest 12h)", "Ana Ruiz, rest 12h, walk 10m", "Ana Ruiz, rest: 12h")
  message = "a person's rest has to end their line, written as in \"Ana Ruiz, rest 12h\""
  expect_refused("{settings}Camera: rest 11h, walk 20m\n  {person}\n", 4, message)
}

test "a person under a commented-out heading doesn't join the department above" with scenarios {
  crew_file = settings + """
    Grip: rest 10h, walk 30m
      Andy Bell
    # Camera: rest 12h, walk 20m
      Ana Ruiz
    """
  expect_refused(crew_file, 6, "this name is under a department that's commented out")
}

test "a commented-out heading counts even if it's indented, or repeats a name" with scenarios {
  crew_file = settings + """
    Grip: rest 10h, walk 30m
      Andy Bell
      ## Grip: rest 12h, walk 30m
      Zed Li
    """
  expect_refused(crew_file, 6, "this name is under a department that's commented out")
}

test "a name is refused a second time, in any case, spacing or apostrophe" with scenarios {
  crew_file = "{settings}Grip: rest 10h, walk 30m\n  Pat O'Brien\n  pat  O’Brien\n"
  expect_refused(crew_file, 5, "a person or a department already has this name")
}
