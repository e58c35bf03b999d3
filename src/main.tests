// These tests run the real main on a simulated machine.
import extra/tui
import server/scenarios {
  CommandResult, HostProcess, becomes_true, run_command, start_command, wait_for, write_file,
}
import ./desk { Question }
import ./model
import ./samples { settings }

const opening_list = """
  Camera (rest 11h, walk 20m)
    Ana Ruiz    not out
    Cam Okafor  not out
  Grip (rest 10h, walk 30m)
    Andy Bell  not out
    Zoë Li     not out
  Whole crew: nobody is out yet.
  """

const opening = "{opening_list}\nType a name or a department and its out time, or help.\n"
const unanswered = "Nothing entered: the question wasn't answered."

// Runs the scene on a machine that has the sample crew, in a file named "crew".
fn on_set(scene: fn()) {
  scenarios.run(main, autostart: false, files: [("crew", samples.crew_file)], scene)
}

// The desk has to stop with this message, and take no entry.
fn expect_refused(crew_file: Str, line_number: Int, message: Str) {
  on_set(() => {
    write_file("day", crew_file)
    stderr = "wrapdesk: crew file, line {line_number}: {message}\n"
    expect run_command("day", input: "ana 19:00\n") == CommandResult { exit_code: 2, stderr }
  })
}

test "it lists the crew by department, at the start and at the end" with scenarios {
  on_set(() => {
    expect run_command("crew") == CommandResult { stdout: "{opening}\n{opening_list}\n" }
  })
}

test "a whole wrap" with scenarios {
  input = "ana 19:05\n\ncamera 23:50 walk\nn\ngrip 0106\r\nli 2:00am\nYes\ndone\nana 20:00\ny\n"
  replies = """
      Ana Ruiz  out 19:05  counts as 19:00  call 06:00 tomorrow
    Whole crew: earliest call 06:00 tomorrow so far, with 3 not out.
    Ana Ruiz is already out at 19:05.
    The rest of Camera will be marked out either way.
    Overwrite with 23:50 walking? [y/n]
      Ana Ruiz    out 19:05             counts as 19:00           call 06:00 tomorrow
      Cam Okafor  out 23:50 + 20m walk  counts as 00:15 tomorrow  call 11:15 tomorrow
    Whole crew: earliest call 11:15 tomorrow so far, with 2 not out.
      Andy Bell  out 01:06 tomorrow  counts as 01:15 tomorrow  call 11:15 tomorrow
      Zoë Li     out 01:06 tomorrow  counts as 01:15 tomorrow  call 11:15 tomorrow
    Whole crew: earliest call 11:15 tomorrow. Everyone is out.
    Zoë Li is already out at 01:06 tomorrow.
    Overwrite with 02:00 tomorrow? [y/n]
      Zoë Li  out 02:00 tomorrow  counts as 02:00 tomorrow  call 12:00 tomorrow
    Whole crew: earliest call 12:00 tomorrow. Everyone is out.

    Camera (rest 11h, walk 20m)
      Ana Ruiz    out 19:05             counts as 19:00           call 06:00 tomorrow
      Cam Okafor  out 23:50 + 20m walk  counts as 00:15 tomorrow  call 11:15 tomorrow
    Grip (rest 10h, walk 30m)
      Andy Bell  out 01:06 tomorrow  counts as 01:15 tomorrow  call 11:15 tomorrow
      Zoë Li     out 02:00 tomorrow  counts as 02:00 tomorrow  call 12:00 tomorrow
    Whole crew: earliest call 12:00 tomorrow. Everyone is out.
    """
  on_set(() => {
    expect run_command("crew", input: input) == CommandResult { stdout: "{opening}{replies}\n" }
  })
}

test "an unanswered question changes nothing, and doesn't swallow the next entry" with scenarios {
  on_set(() => {
    output = run_command("crew", input: "ana 19:00\ncamera 20:00\nandy 21:00\nandy 22:00").stdout
    expect output.count(unanswered) == 2
    expect output.ends_with("""
        Ana Ruiz    out 19:00  counts as 19:00  call 06:00 tomorrow
        Cam Okafor  not out
      Grip (rest 10h, walk 30m)
        Andy Bell  out 21:00  counts as 21:00  call 07:00 tomorrow
        Zoë Li     not out
      Whole crew: earliest call 07:00 tomorrow so far, with 2 not out.

      """)
  })
}

test "a line that only looks like a yes isn't one" with scenarios {
  line = each("ye", "yes please", "y 21:00", "1", "ok")
  on_set(() => {
    output = run_command("crew", input: "ana 19:00\nana 20:00\n{line}\n").stdout
    expect output.ends_with("earliest call 06:00 tomorrow so far, with 3 not out.\n")
  })
}

test "it doesn't start without a good crew file" with scenarios {
  on_set(() => {
    expect run_command("").exit_code == 2
    expect run_command("x")
      == CommandResult { exit_code: 2, stderr: "wrapdesk: \"x\": no such file or folder\n" }
  })

  expect_refused("first call: 07:00\ngrace: 15m\n", 2, "the grace has to be from 0m to 14m")
}

test "a precall that's off the quarter hour, or over 12h, is refused" with scenarios {
  hair = "Hair: rest 10h, walk 15m, precall {each("20m", "12h15m")}"
  message = "a precall has to be whole quarter hours from 0m to 12h, such as 1h30m"
  expect_refused("{settings}{hair}\n  Mia Cole\n", 3, message)
}

test "a bad rest of a person's own is refused, and so is their name a second time" with scenarios {
  (people, line_number, message) = each(
    ("Ana Ruiz, rest 10h59m", 4, "a person's rest can't be shorter than their department's"),
    ("Ana Ruiz, rest 12", 4, "a person's rest has to be a length, as in \"Ana Ruiz, rest 12h\""),
    ("Ana Ruiz, rest 12h\n  ana ruiz", 5, "a person or a department already has this name"),
  )
  expect_refused("{settings}Camera: rest 11h, walk 20m\n  {people}\n", line_number, message)
}

test "a rest that misses the form is refused, and isn't taken as a name" with scenarios {
  person = each("Ana Ruiz (rest 12h)", "Ana Ruiz, rest 12h, walk 10m", "Ana Ruiz, rest: 12h")
  message = "a person's rest has to end their line, written as in \"Ana Ruiz, rest 12h\""
  expect_refused("{settings}Camera: rest 11h, walk 20m\n  {person}\n", 4, message)
}

test "a person under a commented-out heading doesn't join the department above" with scenarios {
  crew_file = settings + """
    Grip: rest 10h, walk 30m
      Andy Bell
    # Camera: rest 12h, walk 20m
      Ana Ruiz
    """
  expect_refused(crew_file, 6, "this name is under a department that's commented out")
}

fn screen(app: HostProcess) -> Text {
  var pane = tui.Pane.new(80, 24, 0)
  _ = pane.push(app.terminal_output().bytes)
  pane.frame(0).text().lines().map(line => line.trim_end()).join("\n").trim_end()
}

// Types the keys, and waits for the screen to end with the text.
fn press(app: HostProcess, keys: Str, expected: Str) {
  app.type_text(keys)
  _ = becomes_true(1s, () => screen(app).ends_with(expected))
  expect screen(app).last_bytes(expected.size) == expected
}

fn at_terminal(arguments: Str = "crew") -> HostProcess {
  app = start_command(arguments, has_terminal: true)
  press(app, "", "out>")
  app
}

const right_arrow = "\u{1b}[C"
const ctrl_c = "\u{3}"
const ctrl_d = "\u{4}"

// A paste as most terminals send it, and then Enter.
fn bracketed(text: Str) -> Text { "\u{1b}[200~{text}\u{1b}[201~\r" }

test "a name completes as it's typed, and those still working come first" with scenarios {
  on_set(() => {
    app = at_terminal()
    press(app, "A", "out> Ana Ruiz")
    press(app, "{right_arrow} 19:07\r", "06:15 tomorrow so far, with 3 not out.\nout>")
    press(app, "a", "out> andy bell")
    press(app, "{right_arrow} 21:00\r", "07:00 tomorrow so far, with 2 not out.\nout>")
    app.type_text(ctrl_d)
    expect app.wait_for_exit(1s) == 0
  })
}

test "Tab completes a surname or a department, or lists the choices" with scenarios {
  on_set(() => {
    write_file("bells", "{samples.crew_file}\n  Anders Bell")
    app = at_terminal("bells")
    press(app, "oka\t19:00", "out> Cam Okafor 19:00")
    press(app, "{ctrl_c}gr\t19:00", "out> Grip 19:00")

    // What's typed has to stay, though both names begin with the same letters.
    press(app, "{ctrl_c}b\t", "out> b\n     Andy Bell     Anders Bell")
  })
}

test "a name completes with any apostrophe, and Tab finds what follows a hyphen" with scenarios {
  on_set(() => {
    write_file("day", "{samples.crew_file}\n  Sean O’Brien\n  Pat O'Brien\n  Mary Smith-Jones")
    app = at_terminal("day")
    press(app, "jon\t19:00", "out> Mary Smith-Jones 19:00")
    press(app, "{ctrl_c}sean o'\t19:00", "out> Sean O’Brien 19:00")
    press(app, "{ctrl_c}o‘b\t", "out> o‘b\n     Sean O’Brien   Pat O'Brien")
  })
}

test "a name is suggested as it's written, until another apostrophe is typed" with scenarios {
  (keys, shown) = each(
    ("Sean", "Sean O’Brien"),
    ("Sean O'", "Sean O'Brien"),
    ("sean o‘", "sean o‘brien"),
    ("pat", "pat o'brien"),
    ("pat o’", "pat o’brien"),
  )
  on_set(() => {
    write_file("day", "{samples.crew_file}\n  Sean O’Brien\n  Pat O'Brien")
    press(at_terminal("day"), keys, "out> {shown}")
  })
}

test "a name completes without the person's rest" with scenarios {
  on_set(() => {
    write_file("day", "{samples.crew_file}\n  Tom Hardin, rest 14h")
    app = at_terminal("day")
    press(app, "T", "out> Tom Hardin")
    press(app, "{ctrl_c}har\t19:00", "out> Tom Hardin 19:00")
  })
}

test "on a terminal, only a yes overwrites" with scenarios {
  on_set(() => {
    app = at_terminal()
    press(app, "ana 19:00\r", "06:00 tomorrow so far, with 3 not out.\nout>")
    for (keys, reply) in [
      ("\r", "06:00 tomorrow so far, with 3 not out."),
      ("n\r", "06:00 tomorrow so far, with 3 not out."),
      (ctrl_c, unanswered),
      ("y\r", "07:00 tomorrow so far, with 3 not out."),
    ] {
      press(app, "ana 20:00\r", "Ana Ruiz is already out at 19:00.\nOverwrite with 20:00? [y/N]")
      press(app, keys, "{reply}\nout>")
    }
  })
}

test "on a terminal, a no marks the rest of a department out, and Ctrl-C doesn't" with scenarios {
  (keys, not_out) = each(("\r", 2), ("n\r", 2), (ctrl_c, 3), (ctrl_d, 3))
  on_set(() => {
    app = at_terminal()
    press(app, "ana 19:00\rcamera 18:00\r", "Overwrite with 18:00? [y/N]")
    press(
      app,
      "{keys}list\r",
      "Li     not out\nWhole crew: earliest call 06:00 tomorrow so far, with {not_out} not out.\nout>",
    )
  })
}

test "on a terminal, only a yes clears" with scenarios {
  on_set(() => {
    app = at_terminal()
    press(app, "grip 19:00\r", "05:00 tomorrow so far, with 2 not out.\nout>")
    for (keys, reply) in [
      ("\r", "05:00 tomorrow so far, with 2 not out."),
      (ctrl_c, unanswered),
      ("y\r", "Whole crew: nobody is out yet."),
    ] {
      press(app, "clear grip\r", "Zoë Li is already out at 19:00.\nClear these times? [y/N]")
      press(app, keys, "{reply}\nout>")
    }
  })
}

test "on a terminal, plan isn't taken for a name that's suggested" with scenarios {
  on_set(() => {
    write_file("planners", "{samples.crew_file}\nPlanning: rest 10h, walk 0m\n  Jo Plant")
    app = at_terminal("planners")
    press(app, "plan", "out> planning")
    press(app, "\r", "There's no plan yet. Type plan TIME.\nout>")
    press(app, "plan 7am\r", "Plan 07:00 tomorrow: 0 forced, 0 pushed.\nout>")
  })
}

test "each line of a paste is an entry" with scenarios {
  on_set(() => {
    press(at_terminal(), bracketed("camera 19:00\ngrip 21:00"), "Everyone is out.\nout>")
  })
}

test "a bracketed paste's question waits for the keyboard, and the paste goes on" with scenarios {
  (keys, typed) = each(
    ("n\rdone\r", Typed.n),
    ("\rdone\r", Typed.blank),
    ("yes please\rdone\r", Typed.not_quite),
    (bracketed("no\ndone"), Typed.no),
  )
  on_set(() => {
    app = at_terminal()
    press(app, bracketed("ana 19:00\ncamera 20:00\ny"), "Overwrite with 20:00? [y/N]")
    app.type_text(keys)
    expect app.wait_for_exit(1s) == 0
    expect app.stdout() == opening + replies_to([:person, :department, typed, :y])
  })
}

test "done at a question doesn't lose the rest of a bracketed paste" with scenarios {
  on_set(() => {
    app = at_terminal()
    press(app, bracketed("ana 19:00\nana 20:00\ngrip 21:00"), "Overwrite with 20:00? [y/N]")
    app.type_text("done\r")
    expect app.wait_for_exit(1s) == 0
    expect app.stdout().contains("{unanswered}\n")
    expect screen(app).ends_with("earliest call 07:00 tomorrow so far, with 1 not out.")
  })
}

test "Tab completes a name at a question too" with scenarios {
  on_set(() => {
    app = at_terminal()
    press(app, "ana 19:00\rana 20:00\rgr\t21:00", "Overwrite with 20:00? [y/N] Grip 21:00")
    press(app, "\r", "07:00 tomorrow so far, with 1 not out.\nout>")
  })
}

test "a plain paste loses no entries at a question" with scenarios {
  // tmux sends a Windows line end as two Enters. An Enter at the question is a no.
  (keys, ending) = each(
    ("ana 19:00\rcamera 20:00\r\randy 21:00\rli 21:00\r", ". Everyone is out."),
    ("ana 19:00\r\rcamera 20:00\r\randy 21:00\r\rli 21:00\r\r", ". Everyone is out."),
    ("ana 19:00\rcamera 20:00\randy 21:00\rli 21:00\r", " so far, with 1 not out."),
  )
  on_set(() => {
    app = at_terminal()
    app.type_text("{keys}done\r")
    expect app.wait_for_exit(1s) == 0
    expect screen(app).ends_with("""
      Grip (rest 10h, walk 30m)
        Andy Bell  out 21:00  counts as 21:00  call 07:00 tomorrow
        Zoë Li     out 21:00  counts as 21:00  call 07:00 tomorrow
      Whole crew: earliest call 07:00 tomorrow{ending}
      """)
  })
}

// Lines that often raise a question, and what each says if it comes at one.
table Typed  | written: Str   | is_yes: Bool? {
  person     | "ana 19:00"    | none
  department | "camera 20:00" | none
  clear      | "clear ana"    | none
  not_quite  | "yes please"   | none
  y          | "y"            | true
  yes        | " YES"         | true
  n          | "N"            | false
  no         | "no "          | false
  blank      | ""             | false
  spaces     | "  "           | false
}

// What a desk replies to these lines, if each is either the answer to a question or an entry.
fn replies_to(lines: [Typed]) -> Text {
  var desk = Desk.new(samples.small_crew()), asked: Question? = none, replies = ""
  for line in lines {
    if asked.take() is some(question) {
      if line.is_yes is some(is_yes) {
        replies.add("{desk.settle(question, is_yes)}\n")
        continue
      }

      replies.add("{unanswered}\n")
    }

    match desk.respond(line.written) {
      :say(text) => replies.add("{text}\n")
      :ask(question) => asked = question
      :silence | :leave => {}
    }
  }

  if asked is not none { replies.add("{unanswered}\n") }
  "{replies}\n{report.listing(desk.sheet)}\n"
}

type TypedLines = List<Typed> where it.size <= 12

test "on a terminal, each line answers a question or gets a reply, however soon it comes" (
  drawn: TypedLines,
  is_pasted: Bool,
) with scenarios {
  lines = [Typed.person, :department] + drawn
  on_set(() => {
    app = at_terminal()
    for line in lines {
      app.type_text("{line.written}\r")
      if not is_pasted { expect app.wait_for_exit(1s) is none }
    }

    app.type_text("done\r")
    expect app.wait_for_exit(1s) == 0
    expect app.stdout() == opening + replies_to(lines)
  })
}

test "a terminal that can't edit lines still takes entries" with scenarios {
  on_set(() => {
    app = start_command("TERM=dumb crew", has_terminal: true)
    app.type_text("ana 19:00\rana 20:00\ry\rdone\r")
    expect app.wait_for_exit(1s) == 0
    expect app.stdout().contains("out 20:00  counts as 20:00  call 07:00 tomorrow")
  })
}

test "Ctrl-C between two prompts doesn't leave the desk" with scenarios {
  on_set(() => {
    // Keys are only raw while a prompt is open. Otherwise Ctrl-C arrives as a signal.
    app = start_command(each("crew", "TERM=dumb crew"), has_terminal: true)
    app.type_text("ana 19:00\r")
    wait_for(1s, () => app.stdout().contains("with 3 not out"))
    app.signal(:int)
    expect app.wait_for_exit(10s) is none

    app.type_text("andy 21:00\rdone\r")
    expect app.wait_for_exit(1s) == 0
    expect screen(app).ends_with("earliest call 07:00 tomorrow so far, with 2 not out.")
  })
}

test "a terminal that can't edit lines only overwrites after a yes, too" with scenarios {
  on_set(() => {
    app = start_command("TERM=dumb crew", has_terminal: true)
    app.type_text("ana 19:00\rana 20:00\r{each("", "n", "yep")}\rdone\r")
    expect app.wait_for_exit(1s) == 0
    expect screen(app).ends_with("earliest call 06:00 tomorrow so far, with 3 not out.")
  })
}

test "the sheet is printed if it's told to stop, even in a question" with scenarios {
  on_set(() => {
    app = at_terminal()
    press(app, "ana 19:00\r", "with 3 not out.\nout>")
    if each(false, true) { press(app, "ana 20:00\r", "[y/N]") }
    app.signal(:term)
    expect app.wait_for_exit(1s) == 143
    expect screen(app).ends_with("""
        Zoë Li     not out
      Whole crew: earliest call 06:00 tomorrow so far, with 3 not out.
      """)
  })
}

test "every reply is the model's, for any crew rules and entries" (day: model.Day) with scenarios {
  session = day.play()
  on_set(() => {
    write_file("day", day.crew_file())
    expect_printed(run_command("day", input: session.typed), session.printed)
  })
}

// The model doesn't line up its columns, so this ignores how many spaces there are between words.
fn expect_printed(run: CommandResult, expected: [Text]) {
  printed = run.stdout.lines().map(line => line.words().list().join(" "))
  expect printed.join("\n") == expected.join("\n")
  expect run.exit_code == 0 and run.stderr == ""
}

// Compares all that's printed, to the last space.
fn expect_session(crew_file: Str, input: Str, printed: Str) {
  on_set(() => {
    write_file("day", crew_file)
    expect run_command("day", input: input) == CommandResult { stdout: "{printed}\n" }
  })
}

test "a plan shows who is forced, and how far the day has to move" with scenarios {
  crew_file = settings + """
    Camera: rest 11h, walk 20m, precall 30m
      Ana Ruiz
      Ben Okafor
    Hair: rest 10h, walk 15m, precall 1h30m
      Mia Cole
    Sound: rest 10h, walk 10m
      Priya Nair
    """
  input = """
    plan 07:00
    ana 19:35
    ben 19:16 walk
    mia 21:00
    plan
    plan 08:30
    priya 22:35
    """
  printed = """
    Camera (rest 11h, walk 20m, precall 30m)
      Ana Ruiz    not out
      Ben Okafor  not out
    Hair (rest 10h, walk 15m, precall 1h30m)
      Mia Cole  not out
    Sound (rest 10h, walk 10m)
      Priya Nair  not out
    Whole crew: nobody is out yet.
    Type a name or a department and its out time, or help.
      Camera: out by 19:35, or 19:15 walking
      Hair: out by 19:35, or 19:20 walking
      Sound: out by 21:05, or 20:55 walking
    Whole crew: nobody is out yet.
    Plan 07:00 tomorrow: 0 forced, 0 pushed.
      Ana Ruiz  out 19:35  counts as 19:30  call 06:30 tomorrow
        due 06:30 tomorrow
    Whole crew: earliest call 06:30 tomorrow so far, with 3 not out.
    Plan 07:00 tomorrow: 0 forced, 0 pushed. Earliest general call 07:00 tomorrow, set by Ana Ruiz.
      Ben Okafor  out 19:16 + 20m walk  counts as 19:45  call 06:45 tomorrow
        due 06:30 tomorrow, FORCED by 15m
    Whole crew: earliest call 06:45 tomorrow so far, with 2 not out.
    Plan 07:00 tomorrow: 1 forced, 0 pushed. Earliest general call 07:15 tomorrow, set by Ben Okafor.
      Mia Cole  out 21:00  counts as 21:00  call 07:00 tomorrow
        due 05:30 tomorrow, FORCED by 1h30m
    Whole crew: earliest call 07:00 tomorrow so far, with 1 not out.
    Plan 07:00 tomorrow: 2 forced, 0 pushed. Earliest general call 08:30 tomorrow, set by Mia Cole.
      Mia Cole: FORCED by 1h30m
      Ben Okafor: FORCED by 15m
      Sound: out by 21:05, or 20:55 walking
    Whole crew: earliest call 07:00 tomorrow so far, with 1 not out.
    Plan 07:00 tomorrow: 2 forced, 0 pushed. Earliest general call 08:30 tomorrow, set by Mia Cole.
      Sound: out by 22:35, or 22:25 walking
    Whole crew: earliest call 07:00 tomorrow so far, with 1 not out.
    Plan 08:30 tomorrow: 0 forced, 0 pushed. Earliest general call 08:30 tomorrow, set by Mia Cole.
      Priya Nair  out 22:35  counts as 22:30  call 08:30 tomorrow
        due 08:30 tomorrow
    Whole crew: earliest call 08:30 tomorrow. Everyone is out.
    Plan 08:30 tomorrow: 0 forced, 0 pushed. Earliest general call 08:30 tomorrow, set by Mia Cole and 1 more.

    Camera (rest 11h, walk 20m, precall 30m)
      Ana Ruiz    out 19:35             counts as 19:30  call 06:30 tomorrow
        due 08:00 tomorrow
      Ben Okafor  out 19:16 + 20m walk  counts as 19:45  call 06:45 tomorrow
        due 08:00 tomorrow
    Hair (rest 10h, walk 15m, precall 1h30m)
      Mia Cole  out 21:00  counts as 21:00  call 07:00 tomorrow
        due 07:00 tomorrow
    Sound (rest 10h, walk 10m)
      Priya Nair  out 22:35  counts as 22:30  call 08:30 tomorrow
        due 08:30 tomorrow
    Whole crew: earliest call 08:30 tomorrow. Everyone is out.
    Plan 08:30 tomorrow: 0 forced, 0 pushed. Earliest general call 08:30 tomorrow, set by Mia Cole and 1 more.
    """
  expect_session(crew_file, input, printed)
}

test "a push lasts through new plans, new out times and clear" with scenarios {
  crew_file = settings + """
    Camera: rest 11h, walk 20m, precall 30m
      Ana Ruiz
      Ben Okafor
    Hair: rest 10h, walk 15m, precall 1h30m
      Mia Cole
    """
  input = """
    plan 07:00
    push mia
    mia 21:00
    camera 20:10
    push camera
    plan 08:00
    clear mia
    y
    mia 22:00
    unpush ben
    """
  printed = """
    Camera (rest 11h, walk 20m, precall 30m)
      Ana Ruiz    not out
      Ben Okafor  not out
    Hair (rest 10h, walk 15m, precall 1h30m)
      Mia Cole  not out
    Whole crew: nobody is out yet.
    Type a name or a department and its out time, or help.
      Camera: out by 19:35, or 19:15 walking
      Hair: out by 19:35, or 19:20 walking
    Whole crew: nobody is out yet.
    Plan 07:00 tomorrow: 0 forced, 0 pushed.
      Mia Cole  not out
    Whole crew: nobody is out yet.
    Plan 07:00 tomorrow: 0 forced, 0 pushed.
      Mia Cole  out 21:00  counts as 21:00  call 07:00 tomorrow
        due 07:00 tomorrow, pushed by 1h30m
    Whole crew: earliest call 07:00 tomorrow so far, with 2 not out.
    Plan 07:00 tomorrow: 0 forced, 1 pushed.
      Ana Ruiz    out 20:10  counts as 20:15  call 07:15 tomorrow
        due 06:30 tomorrow, FORCED by 45m
      Ben Okafor  out 20:10  counts as 20:15  call 07:15 tomorrow
        due 06:30 tomorrow, FORCED by 45m
    Whole crew: earliest call 07:15 tomorrow. Everyone is out.
    Plan 07:00 tomorrow: 2 forced, 1 pushed. Earliest general call 07:45 tomorrow, set by Ana Ruiz and 1 more.
      Ana Ruiz    out 20:10  counts as 20:15  call 07:15 tomorrow
        due 07:15 tomorrow, pushed by 45m
      Ben Okafor  out 20:10  counts as 20:15  call 07:15 tomorrow
        due 07:15 tomorrow, pushed by 45m
    Whole crew: earliest call 07:15 tomorrow. Everyone is out.
    Plan 07:00 tomorrow: 0 forced, 3 pushed.
    Whole crew: earliest call 07:15 tomorrow. Everyone is out.
    Plan 08:00 tomorrow: 0 forced, 1 pushed.
    Mia Cole is already out at 21:00.
    Clear this time? [y/n]
      Mia Cole  not out
    Whole crew: earliest call 07:15 tomorrow so far, with 1 not out.
    Plan 08:00 tomorrow: 0 forced, 0 pushed.
      Mia Cole  out 22:00  counts as 22:00  call 08:00 tomorrow
        due 08:00 tomorrow, pushed by 1h30m
    Whole crew: earliest call 08:00 tomorrow. Everyone is out.
    Plan 08:00 tomorrow: 0 forced, 1 pushed.
      Ben Okafor  out 20:10  counts as 20:15  call 07:15 tomorrow
        due 07:30 tomorrow
    Whole crew: earliest call 08:00 tomorrow. Everyone is out.
    Plan 08:00 tomorrow: 0 forced, 1 pushed. Earliest general call 07:45 tomorrow, set by Ben Okafor.

    Camera (rest 11h, walk 20m, precall 30m)
      Ana Ruiz    out 20:10  counts as 20:15  call 07:15 tomorrow
        due 07:30 tomorrow
      Ben Okafor  out 20:10  counts as 20:15  call 07:15 tomorrow
        due 07:30 tomorrow
    Hair (rest 10h, walk 15m, precall 1h30m)
      Mia Cole  out 22:00  counts as 22:00  call 08:00 tomorrow
        due 08:00 tomorrow, pushed by 1h30m
    Whole crew: earliest call 08:00 tomorrow. Everyone is out.
    Plan 08:00 tomorrow: 0 forced, 1 pushed. Earliest general call 07:45 tomorrow, set by Ben Okafor.
    """
  expect_session(crew_file, input, printed)
}

test "plan and push wait for a plan that's on the quarter hour" with scenarios {
  crew_file = settings + """
    Sound: rest 10h, walk 10m
      Priya Nair
    Planning: rest 10h, walk 0m, precall 0m
      Jo Plant
    """
  input = """
    plan
    push priya
    priya 22:00
    plan 07:10
    unpush priya
    plan 07:00
    plan 07:50
    push nobody
    plan
    """
  printed = """
    Sound (rest 10h, walk 10m)
      Priya Nair  not out
    Planning (rest 10h, walk 0m)
      Jo Plant  not out
    Whole crew: nobody is out yet.
    Type a name or a department and its out time, or help.
    There's no plan yet. Type plan TIME.
    There's no plan yet. Type plan TIME.
      Priya Nair  out 22:00  counts as 22:00  call 08:00 tomorrow
    Whole crew: earliest call 08:00 tomorrow so far, with 1 not out.
    Nothing entered: the plan has to be on a quarter hour.
    There's no plan yet. Type plan TIME.
      Priya Nair: FORCED by 1h
      Planning: out by 21:05, or 21:05 walking
    Whole crew: earliest call 08:00 tomorrow so far, with 1 not out.
    Plan 07:00 tomorrow: 1 forced, 0 pushed. Earliest general call 08:00 tomorrow, set by Priya Nair.
    Nothing entered: the plan has to be on a quarter hour.
    Nothing entered: "nobody" isn't on the list. Type NAME TIME, or help.
      Priya Nair: FORCED by 1h
      Planning: out by 21:05, or 21:05 walking
    Whole crew: earliest call 08:00 tomorrow so far, with 1 not out.
    Plan 07:00 tomorrow: 1 forced, 0 pushed. Earliest general call 08:00 tomorrow, set by Priya Nair.

    Sound (rest 10h, walk 10m)
      Priya Nair  out 22:00  counts as 22:00  call 08:00 tomorrow
        due 07:00 tomorrow, FORCED by 1h
    Planning (rest 10h, walk 0m)
      Jo Plant  not out
    Whole crew: earliest call 08:00 tomorrow so far, with 1 not out.
    Plan 07:00 tomorrow: 1 forced, 0 pushed. Earliest general call 08:00 tomorrow, set by Priya Nair.
    """
  expect_session(crew_file, input, printed)
}

test "a night shoot's out by times are tomorrow" with scenarios {
  crew_file = """
    first call: 18:00
    grace: 0m
    Grip: rest 10h30m, walk 30m, precall 45m
      Andy Bell
      Zed Li
    Art: rest 10h, walk 0m
    Sound: rest 10h, walk 10m
      Priya Nair
    """
  input = """
    plan 17:00
    andy 05:45
    zed 05:16 walk
    priya 07:20
    plan
    zed 05:15 walk
    y
    """
  printed = """
    Grip (rest 10h30m, walk 30m, precall 45m)
      Andy Bell  not out
      Zed Li     not out
    Sound (rest 10h, walk 10m)
      Priya Nair  not out
    Whole crew: nobody is out yet.
    Type a name or a department and its out time, or help.
      Grip: out by 05:45 tomorrow, or 05:15 tomorrow walking
      Sound: out by 07:00 tomorrow, or 06:50 tomorrow walking
    Whole crew: nobody is out yet.
    Plan 17:00 tomorrow: 0 forced, 0 pushed.
      Andy Bell  out 05:45 tomorrow  counts as 05:45 tomorrow  call 16:15 tomorrow
        due 16:15 tomorrow
    Whole crew: earliest call 16:15 tomorrow so far, with 2 not out.
    Plan 17:00 tomorrow: 0 forced, 0 pushed. Earliest general call 17:00 tomorrow, set by Andy Bell.
      Zed Li  out 05:16 tomorrow + 30m walk  counts as 06:00 tomorrow  call 16:30 tomorrow
        due 16:15 tomorrow, FORCED by 15m
    Whole crew: earliest call 16:30 tomorrow so far, with 1 not out.
    Plan 17:00 tomorrow: 1 forced, 0 pushed. Earliest general call 17:15 tomorrow, set by Zed Li.
      Priya Nair  out 07:20 tomorrow  counts as 07:30 tomorrow  call 17:30 tomorrow
        due 17:00 tomorrow, FORCED by 30m
    Whole crew: earliest call 17:30 tomorrow. Everyone is out.
    Plan 17:00 tomorrow: 2 forced, 0 pushed. Earliest general call 17:30 tomorrow, set by Priya Nair.
      Priya Nair: FORCED by 30m
      Zed Li: FORCED by 15m
    Whole crew: earliest call 17:30 tomorrow. Everyone is out.
    Plan 17:00 tomorrow: 2 forced, 0 pushed. Earliest general call 17:30 tomorrow, set by Priya Nair.
    Zed Li is already out at 05:16 tomorrow + 30m walk.
    Overwrite with 05:15 tomorrow walking? [y/n]
      Zed Li  out 05:15 tomorrow + 30m walk  counts as 05:45 tomorrow  call 16:15 tomorrow
        due 16:15 tomorrow
    Whole crew: earliest call 17:30 tomorrow. Everyone is out.
    Plan 17:00 tomorrow: 1 forced, 0 pushed. Earliest general call 17:30 tomorrow, set by Priya Nair.

    Grip (rest 10h30m, walk 30m, precall 45m)
      Andy Bell  out 05:45 tomorrow             counts as 05:45 tomorrow  call 16:15 tomorrow
        due 16:15 tomorrow
      Zed Li     out 05:15 tomorrow + 30m walk  counts as 05:45 tomorrow  call 16:15 tomorrow
        due 16:15 tomorrow
    Sound (rest 10h, walk 10m)
      Priya Nair  out 07:20 tomorrow  counts as 07:30 tomorrow  call 17:30 tomorrow
        due 17:00 tomorrow, FORCED by 30m
    Whole crew: earliest call 17:30 tomorrow. Everyone is out.
    Plan 17:00 tomorrow: 1 forced, 0 pushed. Earliest general call 17:30 tomorrow, set by Priya Nair.
    """
  expect_session(crew_file, input, printed)
}

test "an early plan can leave no out time, and have people due today" with scenarios {
  crew_file = settings + """
    Cast: rest 17h, walk 0m, precall 2h
      Eve Stone
    Rigging: rest 16h, walk 45m, precall 2h
      Sam Park
    Sound: rest 10h, walk 10m
      Priya Nair
    """
  input = """
    plan 25:30
    priya 12:00
    sam 07:35
    plan 01:30
    """
  printed = """
    Cast (rest 17h, walk 0m, precall 2h)
      Eve Stone  not out
    Rigging (rest 16h, walk 45m, precall 2h)
      Sam Park  not out
    Sound (rest 10h, walk 10m)
      Priya Nair  not out
    Whole crew: nobody is out yet.
    Type a name or a department and its out time, or help.
      Cast: forced at any out time
      Rigging: out by 07:35
      Sound: out by 15:35, or 15:25 walking
    Whole crew: nobody is out yet.
    Plan 01:30 tomorrow: 0 forced, 0 pushed.
      Priya Nair  out 12:00  counts as 12:00  call 22:00 today
        due 01:30 tomorrow
    Whole crew: earliest call 22:00 today so far, with 2 not out.
    Plan 01:30 tomorrow: 0 forced, 0 pushed. Earliest general call 22:00 today, set by Priya Nair.
      Sam Park  out 07:35  counts as 07:30  call 23:30 today
        due 23:30 today
    Whole crew: earliest call 23:30 today so far, with 1 not out.
    Plan 01:30 tomorrow: 0 forced, 0 pushed. Earliest general call 01:30 tomorrow, set by Sam Park.
      Cast: forced at any out time
    Whole crew: earliest call 23:30 today so far, with 1 not out.
    Plan 01:30 tomorrow: 0 forced, 0 pushed. Earliest general call 01:30 tomorrow, set by Sam Park.

    Cast (rest 17h, walk 0m, precall 2h)
      Eve Stone  not out
    Rigging (rest 16h, walk 45m, precall 2h)
      Sam Park  out 07:35  counts as 07:30  call 23:30 today
        due 23:30 today
    Sound (rest 10h, walk 10m)
      Priya Nair  out 12:00  counts as 12:00  call 22:00 today
        due 01:30 tomorrow
    Whole crew: earliest call 23:30 today so far, with 1 not out.
    Plan 01:30 tomorrow: 0 forced, 0 pushed. Earliest general call 01:30 tomorrow, set by Sam Park.
    """
  expect_session(crew_file, input, printed)
}

test "a person's own rest is shown in their row, and gives them a later call" with scenarios {
  crew_file = settings + """
    Camera: rest 11h, walk 20m
      Ana Ruiz, rest 12h
      Ben Okafor
    Sound: rest 10h, walk 10m
      Priya Nair
    """
  input = """
    camera 19:00
    ana ruiz 19:16 walk
    y
    priya 20:00
    ben
    """
  printed = """
    Camera (rest 11h, walk 20m)
      Ana Ruiz (rest 12h)  not out
      Ben Okafor           not out
    Sound (rest 10h, walk 10m)
      Priya Nair  not out
    Whole crew: nobody is out yet.
    Type a name or a department and its out time, or help.
      Ana Ruiz (rest 12h)  out 19:00  counts as 19:00  call 07:00 tomorrow
      Ben Okafor           out 19:00  counts as 19:00  call 06:00 tomorrow
    Whole crew: earliest call 07:00 tomorrow so far, with 1 not out.
    Ana Ruiz is already out at 19:00.
    Overwrite with 19:16 walking? [y/n]
      Ana Ruiz (rest 12h)  out 19:16 + 20m walk  counts as 19:45  call 07:45 tomorrow
    Whole crew: earliest call 07:45 tomorrow so far, with 1 not out.
      Priya Nair  out 20:00  counts as 20:00  call 06:00 tomorrow
    Whole crew: earliest call 07:45 tomorrow. Everyone is out.
      Ben Okafor  out 19:00  counts as 19:00  call 06:00 tomorrow
    Whole crew: earliest call 07:45 tomorrow. Everyone is out.

    Camera (rest 11h, walk 20m)
      Ana Ruiz (rest 12h)  out 19:16 + 20m walk  counts as 19:45  call 07:45 tomorrow
      Ben Okafor           out 19:00             counts as 19:00  call 06:00 tomorrow
    Sound (rest 10h, walk 10m)
      Priya Nair  out 20:00  counts as 20:00  call 06:00 tomorrow
    Whole crew: earliest call 07:45 tomorrow. Everyone is out.
    """
  expect_session(crew_file, input, printed)
}

test "a person's own rest can force them, and their department's push covers them" with scenarios {
  crew_file = settings + """
    Cast: rest 12h, walk 0m, precall 1h
      Eve Stone
      Tom Hardin, rest 14h10m
    Sound: rest 10h, walk 10m
      Priya Nair
    """
  input = """
    cast 18:05
    plan 07:00
    push cast
    unpush tom
    priya 21:00
    plan 09:15
    """
  printed = """
    Cast (rest 12h, walk 0m, precall 1h)
      Eve Stone                 not out
      Tom Hardin (rest 14h10m)  not out
    Sound (rest 10h, walk 10m)
      Priya Nair  not out
    Whole crew: nobody is out yet.
    Type a name or a department and its out time, or help.
      Eve Stone                 out 18:05  counts as 18:00  call 06:00 tomorrow
      Tom Hardin (rest 14h10m)  out 18:05  counts as 18:00  call 08:15 tomorrow
    Whole crew: earliest call 08:15 tomorrow so far, with 1 not out.
      Tom Hardin: FORCED by 2h15m
      Sound: out by 21:05, or 20:55 walking
    Whole crew: earliest call 08:15 tomorrow so far, with 1 not out.
    Plan 07:00 tomorrow: 1 forced, 0 pushed. Earliest general call 09:15 tomorrow, set by Tom Hardin.
      Eve Stone                 out 18:05  counts as 18:00  call 06:00 tomorrow
        due 06:00 tomorrow
      Tom Hardin (rest 14h10m)  out 18:05  counts as 18:00  call 08:15 tomorrow
        due 08:15 tomorrow, pushed by 2h15m
    Whole crew: earliest call 08:15 tomorrow so far, with 1 not out.
    Plan 07:00 tomorrow: 0 forced, 1 pushed.
      Tom Hardin (rest 14h10m)  out 18:05  counts as 18:00  call 08:15 tomorrow
        due 06:00 tomorrow, FORCED by 2h15m
    Whole crew: earliest call 08:15 tomorrow so far, with 1 not out.
    Plan 07:00 tomorrow: 1 forced, 0 pushed. Earliest general call 09:15 tomorrow, set by Tom Hardin.
      Priya Nair  out 21:00  counts as 21:00  call 07:00 tomorrow
        due 07:00 tomorrow
    Whole crew: earliest call 08:15 tomorrow. Everyone is out.
    Plan 07:00 tomorrow: 1 forced, 0 pushed. Earliest general call 09:15 tomorrow, set by Tom Hardin.
    Whole crew: earliest call 08:15 tomorrow. Everyone is out.
    Plan 09:15 tomorrow: 0 forced, 0 pushed. Earliest general call 09:15 tomorrow, set by Tom Hardin.

    Cast (rest 12h, walk 0m, precall 1h)
      Eve Stone                 out 18:05  counts as 18:00  call 06:00 tomorrow
        due 08:15 tomorrow
      Tom Hardin (rest 14h10m)  out 18:05  counts as 18:00  call 08:15 tomorrow
        due 08:15 tomorrow
    Sound (rest 10h, walk 10m)
      Priya Nair  out 21:00  counts as 21:00  call 07:00 tomorrow
        due 09:15 tomorrow
    Whole crew: earliest call 08:15 tomorrow. Everyone is out.
    Plan 09:15 tomorrow: 0 forced, 0 pushed. Earliest general call 09:15 tomorrow, set by Tom Hardin.
    """
  expect_session(crew_file, input, printed)
}

test "commas stay in a name, and a rest that equals the department's isn't shown" with scenarios {
  crew_file = """
    first call: 18:00
    grace: 0m
    Grip: rest 10h, walk 30m
      Sam Park, Jr.
      Al Webb, Sr., rest 11h30m
      Zed Li, rest 10h
      Jo, Restrepo
    """
  input = """
    grip 04:50 walk
    Al Webb, Sr.
    clear grip
    y
    al 23:59
    """
  printed = """
    Grip (rest 10h, walk 30m)
      Sam Park, Jr.               not out
      Al Webb, Sr. (rest 11h30m)  not out
      Zed Li                      not out
      Jo, Restrepo                not out
    Whole crew: nobody is out yet.
    Type a name or a department and its out time, or help.
      Sam Park, Jr.               out 04:50 tomorrow + 30m walk  counts as 05:30 tomorrow  call 15:30 tomorrow
      Al Webb, Sr. (rest 11h30m)  out 04:50 tomorrow + 30m walk  counts as 05:30 tomorrow  call 17:00 tomorrow
      Zed Li                      out 04:50 tomorrow + 30m walk  counts as 05:30 tomorrow  call 15:30 tomorrow
      Jo, Restrepo                out 04:50 tomorrow + 30m walk  counts as 05:30 tomorrow  call 15:30 tomorrow
    Whole crew: earliest call 17:00 tomorrow. Everyone is out.
      Al Webb, Sr. (rest 11h30m)  out 04:50 tomorrow + 30m walk  counts as 05:30 tomorrow  call 17:00 tomorrow
    Whole crew: earliest call 17:00 tomorrow. Everyone is out.
    Sam Park, Jr. is already out at 04:50 tomorrow + 30m walk.
    Al Webb, Sr. is already out at 04:50 tomorrow + 30m walk.
    Zed Li is already out at 04:50 tomorrow + 30m walk.
    Jo, Restrepo is already out at 04:50 tomorrow + 30m walk.
    Clear these times? [y/n]
      Sam Park, Jr.               not out
      Al Webb, Sr. (rest 11h30m)  not out
      Zed Li                      not out
      Jo, Restrepo                not out
    Whole crew: nobody is out yet.
      Al Webb, Sr. (rest 11h30m)  out 23:59  counts as 00:00 tomorrow  call 11:30 tomorrow
    Whole crew: earliest call 11:30 tomorrow so far, with 3 not out.

    Grip (rest 10h, walk 30m)
      Sam Park, Jr.               not out
      Al Webb, Sr. (rest 11h30m)  out 23:59  counts as 00:00 tomorrow  call 11:30 tomorrow
      Zed Li                      not out
      Jo, Restrepo                not out
    Whole crew: earliest call 11:30 tomorrow so far, with 3 not out.
    """
  expect_session(crew_file, input, printed)
}

test "a name may have the word rest or a digit" with scenarios {
  crew_file = settings + """
    Camera: rest 11h, walk 20m
      Jo, Rest-Smith
      Forrest 2
      Driver 3, rest 12h
      # Bo Away (rest 12h)
    """
  input = """
    camera 19:00
    """
  printed = """
    Camera (rest 11h, walk 20m)
      Jo, Rest-Smith       not out
      Forrest 2            not out
      Driver 3 (rest 12h)  not out
    Whole crew: nobody is out yet.
    Type a name or a department and its out time, or help.
      Jo, Rest-Smith       out 19:00  counts as 19:00  call 06:00 tomorrow
      Forrest 2            out 19:00  counts as 19:00  call 06:00 tomorrow
      Driver 3 (rest 12h)  out 19:00  counts as 19:00  call 07:00 tomorrow
    Whole crew: earliest call 07:00 tomorrow. Everyone is out.

    Camera (rest 11h, walk 20m)
      Jo, Rest-Smith       out 19:00  counts as 19:00  call 06:00 tomorrow
      Forrest 2            out 19:00  counts as 19:00  call 06:00 tomorrow
      Driver 3 (rest 12h)  out 19:00  counts as 19:00  call 07:00 tomorrow
    Whole crew: earliest call 07:00 tomorrow. Everyone is out.
    """
  expect_session(crew_file, input, printed)
}

test "a person or a department may be listed by number" with scenarios {
  crew_file = settings + """
    Cast: rest 12h, walk 0m
      #1 Eve Stone, rest 14h
      #Bo is away
      Tom Hardin
    # Stunts: rest 12h, walk 0m
    #  Al Webb
    Grip: rest 10h, walk 30m
      Andy Bell
    #2 Camera: rest 12h, walk 20m
      Ana Ruiz
    """
  input = """
    cast 19:00
    ana 19:00
    #1
    """
  printed = """
    Cast (rest 12h, walk 0m)
      #1 Eve Stone (rest 14h)  not out
      Tom Hardin               not out
    Grip (rest 10h, walk 30m)
      Andy Bell  not out
    #2 Camera (rest 12h, walk 20m)
      Ana Ruiz  not out
    Whole crew: nobody is out yet.
    Type a name or a department and its out time, or help.
      #1 Eve Stone (rest 14h)  out 19:00  counts as 19:00  call 09:00 tomorrow
      Tom Hardin               out 19:00  counts as 19:00  call 07:00 tomorrow
    Whole crew: earliest call 09:00 tomorrow so far, with 2 not out.
      Ana Ruiz  out 19:00  counts as 19:00  call 07:00 tomorrow
    Whole crew: earliest call 09:00 tomorrow so far, with 1 not out.
      #1 Eve Stone (rest 14h)  out 19:00  counts as 19:00  call 09:00 tomorrow
    Whole crew: earliest call 09:00 tomorrow so far, with 1 not out.

    Cast (rest 12h, walk 0m)
      #1 Eve Stone (rest 14h)  out 19:00  counts as 19:00  call 09:00 tomorrow
      Tom Hardin               out 19:00  counts as 19:00  call 07:00 tomorrow
    Grip (rest 10h, walk 30m)
      Andy Bell  not out
    #2 Camera (rest 12h, walk 20m)
      Ana Ruiz  out 19:00  counts as 19:00  call 07:00 tomorrow
    Whole crew: earliest call 09:00 tomorrow so far, with 1 not out.
    """
  expect_session(crew_file, input, printed)
}

test "a surname is shared whatever its apostrophe, and after a hyphen" with scenarios {
  crew_file = settings + """
    Grip: rest 10h, walk 30m
      Sean O’Brien
      Pat O'Brien
      Mary Smith-Jones
      Tom Jones
      Li Park-Webb
    """
  input = """
    o'brien 19:00
    jones 19:00
    sean o'brien 20:00
    pat o’b 19:06
    tom jones 21:00
    webb 18:00 walk
    """
  printed = """
    Grip (rest 10h, walk 30m)
      Sean O’Brien      not out
      Pat O'Brien       not out
      Mary Smith-Jones  not out
      Tom Jones         not out
      Li Park-Webb      not out
    Whole crew: nobody is out yet.
    Type a name or a department and its out time, or help.
    Nothing entered: "o'brien" could be Sean O’Brien or Pat O'Brien.
    Nothing entered: "jones" could be Mary Smith-Jones or Tom Jones.
      Sean O’Brien  out 20:00  counts as 20:00  call 06:00 tomorrow
    Whole crew: earliest call 06:00 tomorrow so far, with 4 not out.
      Pat O'Brien  out 19:06  counts as 19:15  call 05:15 tomorrow
    Whole crew: earliest call 06:00 tomorrow so far, with 3 not out.
      Tom Jones  out 21:00  counts as 21:00  call 07:00 tomorrow
    Whole crew: earliest call 07:00 tomorrow so far, with 2 not out.
      Li Park-Webb  out 18:00 + 30m walk  counts as 18:30  call 04:30 tomorrow
    Whole crew: earliest call 07:00 tomorrow so far, with 1 not out.

    Grip (rest 10h, walk 30m)
      Sean O’Brien      out 20:00             counts as 20:00  call 06:00 tomorrow
      Pat O'Brien       out 19:06             counts as 19:15  call 05:15 tomorrow
      Mary Smith-Jones  not out
      Tom Jones         out 21:00             counts as 21:00  call 07:00 tomorrow
      Li Park-Webb      out 18:00 + 30m walk  counts as 18:30  call 04:30 tomorrow
    Whole crew: earliest call 07:00 tomorrow so far, with 1 not out.
    """
  expect_session(crew_file, input, printed)
}

test "push, unpush or clear with only a time marks nobody out" with scenarios {
  crew_file = settings + """
    Grip: rest 10h, walk 30m
      Pushpa Rao
    Clearances: rest 10h, walk 0m
      Al Webb
    """
  input = """
    push 08:00
    plan 06:00
    Push 08:00 walk
    unpush 08:00
    clear 19:00
    pushpa 21:00
    push pushpa
    """
  printed = """
    Grip (rest 10h, walk 30m)
      Pushpa Rao  not out
    Clearances (rest 10h, walk 0m)
      Al Webb  not out
    Whole crew: nobody is out yet.
    Type a name or a department and its out time, or help.
    Nothing entered: push takes a name, not a time.
      Grip: out by 20:05, or 19:35 walking
      Clearances: out by 20:05, or 20:05 walking
    Whole crew: nobody is out yet.
    Plan 06:00 tomorrow: 0 forced, 0 pushed.
    Nothing entered: push takes a name, not a time.
    Nothing entered: unpush takes a name, not a time.
    Nothing entered: clear takes a name, not a time.
      Pushpa Rao  out 21:00  counts as 21:00  call 07:00 tomorrow
        due 06:00 tomorrow, FORCED by 1h
    Whole crew: earliest call 07:00 tomorrow so far, with 1 not out.
    Plan 06:00 tomorrow: 1 forced, 0 pushed. Earliest general call 07:00 tomorrow, set by Pushpa Rao.
      Pushpa Rao  out 21:00  counts as 21:00  call 07:00 tomorrow
        due 07:00 tomorrow, pushed by 1h
    Whole crew: earliest call 07:00 tomorrow so far, with 1 not out.
    Plan 06:00 tomorrow: 0 forced, 1 pushed.

    Grip (rest 10h, walk 30m)
      Pushpa Rao  out 21:00  counts as 21:00  call 07:00 tomorrow
        due 07:00 tomorrow, pushed by 1h
    Clearances (rest 10h, walk 0m)
      Al Webb  not out
    Whole crew: earliest call 07:00 tomorrow so far, with 1 not out.
    Plan 06:00 tomorrow: 0 forced, 1 pushed.
    """
  expect_session(crew_file, input, printed)
}
