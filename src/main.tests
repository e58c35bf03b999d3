// These tests run the real main on a simulated machine.
import extra/tui
import server/scenarios {
  CommandResult, HostProcess, becomes_true, run_command, start_command, wait_for, write_file,
}
import ./model
import ./samples

const opening_list = """
  Camera (rest 11h, walk 20m)
    Ana Ruiz    not out
    Cam Okafor  not out
  Grip (rest 10h, walk 30m)
    Andy Bell  not out
    Zoë Li     not out
  Whole crew: nobody is out yet.
  """

fn on_set(scene: fn()) {
  scenarios.run(
    main,
    autostart: false,
    files: [("crew", samples.crew_file), ("bad", "first call: 07:00\ngrace: 15m\n")],
    scene,
  )
}

const opening = "{opening_list}\nType a name or a department and its out time, or help.\n"

test "it lists the crew by department, at the start and at the end" with scenarios {
  on_set(() => {
    expect run_command("crew") == CommandResult { stdout: "{opening}\n{opening_list}\n" }
  })
}

test "a whole wrap" with scenarios {
  input = "ana 19:05\n\ncamera 23:50 walk\nn\ngrip 0106\r\nli 2:00am\nYes\ndone\nana 20:00\ny\n"
  replies = """
      Ana Ruiz  out 19:05  counts as 19:00  call 06:00 tomorrow
    Whole crew: earliest call 06:00 tomorrow so far, with 3 not out.
    Ana Ruiz is already out at 19:05.
    The rest of Camera will be marked out either way.
    Overwrite with 23:50 walking? [y/n]
      Ana Ruiz    out 19:05             counts as 19:00           call 06:00 tomorrow
      Cam Okafor  out 23:50 + 20m walk  counts as 00:15 tomorrow  call 11:15 tomorrow
    Whole crew: earliest call 11:15 tomorrow so far, with 2 not out.
      Andy Bell  out 01:06 tomorrow  counts as 01:15 tomorrow  call 11:15 tomorrow
      Zoë Li     out 01:06 tomorrow  counts as 01:15 tomorrow  call 11:15 tomorrow
    Whole crew: earliest call 11:15 tomorrow. Everyone is out.
    Zoë Li is already out at 01:06 tomorrow.
    Overwrite with 02:00 tomorrow? [y/n]
      Zoë Li  out 02:00 tomorrow  counts as 02:00 tomorrow  call 12:00 tomorrow
    Whole crew: earliest call 12:00 tomorrow. Everyone is out.

    Camera (rest 11h, walk 20m)
      Ana Ruiz    out 19:05             counts as 19:00           call 06:00 tomorrow
      Cam Okafor  out 23:50 + 20m walk  counts as 00:15 tomorrow  call 11:15 tomorrow
    Grip (rest 10h, walk 30m)
      Andy Bell  out 01:06 tomorrow  counts as 01:15 tomorrow  call 11:15 tomorrow
      Zoë Li     out 02:00 tomorrow  counts as 02:00 tomorrow  call 12:00 tomorrow
    Whole crew: earliest call 12:00 tomorrow. Everyone is out.
    """
  on_set(() => {
    expect run_command("crew", input: input) == CommandResult { stdout: "{opening}{replies}\n" }
  })
}

test "an unanswered question changes nothing, and doesn't swallow the next entry" with scenarios {
  on_set(() => {
    output = run_command("crew", input: "ana 19:00\ncamera 20:00\nandy 21:00\nandy 22:00").stdout
    expect output.count("Nothing entered: the question wasn't answered.") == 2
    expect output.ends_with("""
        Ana Ruiz    out 19:00  counts as 19:00  call 06:00 tomorrow
        Cam Okafor  not out
      Grip (rest 10h, walk 30m)
        Andy Bell  out 21:00  counts as 21:00  call 07:00 tomorrow
        Zoë Li     not out
      Whole crew: earliest call 07:00 tomorrow so far, with 2 not out.

      """)
  })
}

test "a line that only looks like a yes isn't one" with scenarios {
  line = each("ye", "yes please", "y 21:00", "1", "ok")
  on_set(() => {
    output = run_command("crew", input: "ana 19:00\nana 20:00\n{line}\n").stdout
    expect output.ends_with("earliest call 06:00 tomorrow so far, with 3 not out.\n")
  })
}

test "it doesn't start without a good crew file" with scenarios {
  on_set(() => {
    expect run_command("").exit_code == 2
    expect run_command("x")
      == CommandResult { exit_code: 2, stderr: "wrapdesk: \"x\": no such file or folder\n" }
    expect run_command("bad") == CommandResult {
      exit_code: 2,
      stderr: "wrapdesk: crew file, line 2: the grace has to be from 0m to 14m\n",
    }
  })
}

test "a precall that's off the quarter hour, or over 12h, is refused" with scenarios {
  hair = "Hair: rest 10h, walk 15m, precall {each("20m", "12h15m")}"
  message = "a precall has to be whole quarter hours from 0m to 12h, such as 1h30m"
  on_set(() => {
    write_file("hair", "first call: 07:00\ngrace: 5m\n{hair}\n  Mia Cole\n")
    expect run_command("hair")
      == CommandResult { exit_code: 2, stderr: "wrapdesk: crew file, line 3: {message}\n" }
  })
}

fn screen(app: HostProcess) -> Text {
  var pane = tui.Pane.new(80, 24, 0)
  _ = pane.push(app.terminal_output().bytes)
  pane.frame(0).text().lines().map(line => line.trim_end()).join("\n").trim_end()
}

// Types the keys, and waits for the screen to end with the text.
fn press(app: HostProcess, keys: Str, expected: Str) {
  app.type_text(keys)
  _ = becomes_true(1s, () => screen(app).ends_with(expected))
  expect screen(app).last_bytes(expected.size) == expected
}

fn at_terminal(arguments: Str = "crew") -> HostProcess {
  app = start_command(arguments, has_terminal: true)
  press(app, "", "out>")
  app
}

const right_arrow = "\u{1b}[C"
const ctrl_c = "\u{3}"
const ctrl_d = "\u{4}"

test "a name completes as it's typed, and those still working come first" with scenarios {
  on_set(() => {
    app = at_terminal()
    press(app, "A", "out> Ana Ruiz")
    press(app, "{right_arrow} 19:07\r", "06:15 tomorrow so far, with 3 not out.\nout>")
    press(app, "a", "out> andy bell")
    press(app, "{right_arrow} 21:00\r", "07:00 tomorrow so far, with 2 not out.\nout>")
    app.type_text(ctrl_d)
    expect app.wait_for_exit(1s) == 0
  })
}

test "Tab completes a surname or a department, or lists the choices" with scenarios {
  on_set(() => {
    write_file("bells", "{samples.crew_file}\n  Anders Bell")
    app = at_terminal("bells")
    press(app, "oka\t19:00", "out> Cam Okafor 19:00")
    press(app, "{ctrl_c}gr\t19:00", "out> Grip 19:00")

    // What's typed has to stay, though both names begin with the same letters.
    press(app, "{ctrl_c}b\t", "out> b\n     Andy Bell     Anders Bell")
  })
}

test "on a terminal, only a yes overwrites" with scenarios {
  on_set(() => {
    app = at_terminal()
    press(app, "ana 19:00\r", "06:00 tomorrow so far, with 3 not out.\nout>")
    for (keys, reply) in [
      ("\r", "06:00 tomorrow so far, with 3 not out."),
      ("n\r", "06:00 tomorrow so far, with 3 not out."),
      (ctrl_c, "Nothing entered: the question wasn't answered."),
      ("y\r", "07:00 tomorrow so far, with 3 not out."),
    ] {
      press(app, "ana 20:00\r", "Ana Ruiz is already out at 19:00.\nOverwrite with 20:00? [y/N]")
      press(app, keys, "{reply}\nout>")
    }
  })
}

test "on a terminal, a no marks the rest of a department out, and Ctrl-C doesn't" with scenarios {
  (keys, not_out) = each(("\r", 2), ("n\r", 2), (ctrl_c, 3), (ctrl_d, 3))
  on_set(() => {
    app = at_terminal()
    press(app, "ana 19:00\rcamera 18:00\r", "Overwrite with 18:00? [y/N]")
    press(
      app,
      "{keys}list\r",
      "Li     not out\nWhole crew: earliest call 06:00 tomorrow so far, with {not_out} not out.\nout>",
    )
  })
}

test "on a terminal, only a yes clears" with scenarios {
  on_set(() => {
    app = at_terminal()
    press(app, "grip 19:00\r", "05:00 tomorrow so far, with 2 not out.\nout>")
    for (keys, reply) in [
      ("\r", "05:00 tomorrow so far, with 2 not out."),
      (ctrl_c, "Nothing entered: the question wasn't answered."),
      ("y\r", "Whole crew: nobody is out yet."),
    ] {
      press(app, "clear grip\r", "Zoë Li is already out at 19:00.\nClear these times? [y/N]")
      press(app, keys, "{reply}\nout>")
    }
  })
}

test "each line of a paste is an entry" with scenarios {
  on_set(() => {
    press(
      at_terminal(),
      "\u{1b}[200~camera 19:00\ngrip 21:00\u{1b}[201~\r",
      "Everyone is out.\nout>",
    )
  })
}

test "a terminal that can't edit lines still takes entries" with scenarios {
  on_set(() => {
    app = start_command("TERM=dumb crew", has_terminal: true)
    app.type_text("ana 19:00\rana 20:00\ry\rdone\r")
    expect app.wait_for_exit(1s) == 0
    expect app.stdout().contains("out 20:00  counts as 20:00  call 07:00 tomorrow")
  })
}

test "Ctrl-C between two prompts doesn't leave the desk" with scenarios {
  on_set(() => {
    // Keys are only raw while a prompt is open. Otherwise Ctrl-C arrives as a signal.
    app = start_command(each("crew", "TERM=dumb crew"), has_terminal: true)
    app.type_text("ana 19:00\r")
    wait_for(1s, () => app.stdout().contains("with 3 not out"))
    app.signal(:int)
    expect app.wait_for_exit(10s) is none

    app.type_text("andy 21:00\rdone\r")
    expect app.wait_for_exit(1s) == 0
    expect screen(app).ends_with("earliest call 07:00 tomorrow so far, with 2 not out.")
  })
}

test "a terminal that can't edit lines only overwrites after a yes, too" with scenarios {
  on_set(() => {
    app = start_command("TERM=dumb crew", has_terminal: true)
    app.type_text("ana 19:00\rana 20:00\r{each("", "n", "yep")}\rdone\r")
    expect app.wait_for_exit(1s) == 0
    expect screen(app).ends_with("earliest call 06:00 tomorrow so far, with 3 not out.")
  })
}

test "the sheet is printed if it's told to stop, even in a question" with scenarios {
  on_set(() => {
    app = at_terminal()
    press(app, "ana 19:00\r", "with 3 not out.\nout>")
    if each(false, true) { press(app, "ana 20:00\r", "[y/N]") }
    app.signal(:term)
    expect app.wait_for_exit(1s) == 143
    expect screen(app).ends_with("""
        Zoë Li     not out
      Whole crew: earliest call 06:00 tomorrow so far, with 3 not out.
      """)
  })
}

test "every reply is the model's, for any crew rules and entries" (day: model.Day) with scenarios {
  session = day.play()
  on_set(() => {
    write_file("day", day.crew_file())
    expect_printed(run_command("day", input: session.typed), session.printed)
  })
}

// The model doesn't line up its columns, so this ignores how many spaces there are between words.
fn expect_printed(run: CommandResult, expected: [Text]) {
  printed = run.stdout.lines().map(line => line.words().list().join(" "))
  expect printed.join("\n") == expected.join("\n")
  expect run.exit_code == 0 and run.stderr == ""
}
