// The real main on a simulated terminal: completion, questions, pastes and signals.
import extra/tui
import server/scenarios { HostProcess, becomes_true, start_command, wait_for, write_file }
import ./desk { Desk, Question }
import ./main { on_set, opening, unanswered }
import ./report
import ./samples

fn screen(app: HostProcess) -> Text {
  var pane = tui.Pane.new(80, 24, 0)
  _ = pane.push(app.terminal_output().bytes)
  pane.frame(0).text().lines().map(line => line.trim_end()).join("\n").trim_end()
}

// Types the keys, and waits for the screen to end with the text.
fn press(app: HostProcess, keys: Str, expected: Str) {
  app.type_text(keys)
  _ = becomes_true(1s, () => screen(app).ends_with(expected))
  expect screen(app).last_bytes(expected.size) == expected
}

fn at_terminal(arguments: Str = "crew") -> HostProcess {
  app = start_command(arguments, has_terminal: true)
  press(app, "", "out>")
  app
}

const right_arrow = "\u{1b}[C"
const ctrl_c = "\u{3}"
const ctrl_d = "\u{4}"

// A paste as most terminals send it, and then Enter.
fn bracketed(text: Str) -> Text { "\u{1b}[200~{text}\u{1b}[201~\r" }

// Lines that often raise a question, and what each says if it comes at one.
table Typed  | written: Str   | is_yes: Bool? {
  person     | "ana 19:00"    | none
  department | "camera 20:00" | none
  clear      | "clear ana"    | none
  not_quite  | "yes please"   | none
  y          | "y"            | true
  yes        | " YES"         | true
  n          | "N"            | false
  no         | "no "          | false
  blank      | ""             | false
  spaces     | "  "           | false
}

// What a desk replies to these lines, if each is either the answer to a question or an entry.
fn replies_to(lines: [Typed]) -> Text {
  var desk = Desk.new(samples.small_crew()), asked: Question? = none, replies = ""
  for line in lines {
    if asked.take() is some(question) {
      if line.is_yes is some(is_yes) {
        replies.add("{desk.settle(question, is_yes)}\n")
        continue
      }

      replies.add("{unanswered}\n")
    }

    match desk.respond(line.written) {
      :say(text) => replies.add("{text}\n")
      :ask(question) => asked = question
      :silence | :leave => {}
    }
  }

  if asked is not none { replies.add("{unanswered}\n") }
  "{replies}\n{report.listing(desk.sheet)}\n"
}

type TypedLines = List<Typed> where it.size <= 12

test "a name completes as it's typed, and those still working come first" with scenarios {
  on_set(() => {
    app = at_terminal()
    press(app, "A", "out> Ana Ruiz")
    press(app, "{right_arrow} 19:07\r", "06:15 tomorrow so far, with 3 not out.\nout>")
    press(app, "a", "out> andy bell")
    press(app, "{right_arrow} 21:00\r", "07:00 tomorrow so far, with 2 not out.\nout>")
    app.type_text(ctrl_d)
    expect app.wait_for_exit(1s) == 0
  })
}

test "Tab completes a surname or a department, or lists the choices" with scenarios {
  on_set(() => {
    write_file("bells", "{samples.crew_file}\n  Anders Bell")
    app = at_terminal("bells")
    press(app, "oka\t19:00", "out> Cam Okafor 19:00")
    press(app, "{ctrl_c}gr\t19:00", "out> Grip 19:00")

    // What's typed has to stay, though both names begin with the same letters.
    press(app, "{ctrl_c}b\t", "out> b\n     Andy Bell     Anders Bell")
  })
}

test "a name completes with any apostrophe, and Tab finds what follows a hyphen" with scenarios {
  on_set(() => {
    write_file("day", "{samples.crew_file}\n  Sean O’Brien\n  Pat O'Brien\n  Mary Smith-Jones")
    app = at_terminal("day")
    press(app, "jon\t19:00", "out> Mary Smith-Jones 19:00")
    press(app, "{ctrl_c}sean o'\t19:00", "out> Sean O’Brien 19:00")
    press(app, "{ctrl_c}o‘b\t", "out> o‘b\n     Sean O’Brien   Pat O'Brien")
  })
}

test "a name is suggested as it's written, until another apostrophe is typed" with scenarios {
  (keys, shown) = each(
    ("Sean", "Sean O’Brien"),
    ("Sean O'", "Sean O'Brien"),
    ("sean o‘", "sean o‘brien"),
    ("pat", "pat o'brien"),
    ("pat o’", "pat o’brien"),
  )
  on_set(() => {
    write_file("day", "{samples.crew_file}\n  Sean O’Brien\n  Pat O'Brien")
    press(at_terminal("day"), keys, "out> {shown}")
  })
}

test "a name completes without the person's rest" with scenarios {
  on_set(() => {
    write_file("day", "{samples.crew_file}\n  Tom Hardin, rest 14h")
    app = at_terminal("day")
    press(app, "T", "out> Tom Hardin")
    press(app, "{ctrl_c}har\t19:00", "out> Tom Hardin 19:00")
  })
}

test "on a terminal, only a yes overwrites" with scenarios {
  on_set(() => {
    app = at_terminal()
    press(app, "ana 19:00\r", "06:00 tomorrow so far, with 3 not out.\nout>")
    for (keys, reply) in [
      ("\r", "06:00 tomorrow so far, with 3 not out."),
      ("n\r", "06:00 tomorrow so far, with 3 not out."),
      (ctrl_c, unanswered),
      ("y\r", "07:00 tomorrow so far, with 3 not out."),
    ] {
      press(app, "ana 20:00\r", "Ana Ruiz is already out at 19:00.\nOverwrite with 20:00? [y/N]")
      press(app, keys, "{reply}\nout>")
    }
  })
}

test "on a terminal, a no marks the rest of a department out, and Ctrl-C doesn't" with scenarios {
  (keys, not_out) = each(("\r", 2), ("n\r", 2), (ctrl_c, 3), (ctrl_d, 3))
  on_set(() => {
    app = at_terminal()
    press(app, "ana 19:00\rcamera 18:00\r", "Overwrite with 18:00? [y/N]")
    press(
      app,
      "{keys}list\r",
      "Li     not out\nWhole crew: earliest call 06:00 tomorrow so far, with {not_out} not out.\nout>",
    )
  })
}

test "on a terminal, only a yes clears" with scenarios {
  on_set(() => {
    app = at_terminal()
    press(app, "grip 19:00\r", "05:00 tomorrow so far, with 2 not out.\nout>")
    for (keys, reply) in [
      ("\r", "05:00 tomorrow so far, with 2 not out."),
      (ctrl_c, unanswered),
      ("y\r", "Whole crew: nobody is out yet."),
    ] {
      press(app, "clear grip\r", "Zoë Li is already out at 19:00.\nClear these times? [y/N]")
      press(app, keys, "{reply}\nout>")
    }
  })
}

test "on a terminal, plan isn't taken for a name that's suggested" with scenarios {
  on_set(() => {
    write_file("planners", "{samples.crew_file}\nPlanning: rest 10h, walk 0m\n  Jo Plant")
    app = at_terminal("planners")
    press(app, "plan", "out> planning")
    press(app, "\r", "There's no plan yet. Type plan TIME.\nout>")
    press(app, "plan 7am\r", "Plan 07:00 tomorrow: 0 forced, 0 pushed.\nout>")
  })
}

test "each line of a paste is an entry" with scenarios {
  on_set(() => {
    press(at_terminal(), bracketed("camera 19:00\ngrip 21:00"), "Everyone is out.\nout>")
  })
}

test "a bracketed paste's question waits for the keyboard, and the paste goes on" with scenarios {
  (keys, typed) = each(
    ("n\rdone\r", Typed.n),
    ("\rdone\r", Typed.blank),
    ("yes please\rdone\r", Typed.not_quite),
    (bracketed("no\ndone"), Typed.no),
  )
  on_set(() => {
    app = at_terminal()
    press(app, bracketed("ana 19:00\ncamera 20:00\ny"), "Overwrite with 20:00? [y/N]")
    app.type_text(keys)
    expect app.wait_for_exit(1s) == 0
    expect app.stdout() == opening + replies_to([:person, :department, typed, :y])
  })
}

test "done at a question doesn't lose the rest of a bracketed paste" with scenarios {
  on_set(() => {
    app = at_terminal()
    press(app, bracketed("ana 19:00\nana 20:00\ngrip 21:00"), "Overwrite with 20:00? [y/N]")
    app.type_text("done\r")
    expect app.wait_for_exit(1s) == 0
    expect app.stdout().contains("{unanswered}\n")
    expect screen(app).ends_with("earliest call 07:00 tomorrow so far, with 1 not out.")
  })
}

test "Tab completes a name at a question too" with scenarios {
  on_set(() => {
    app = at_terminal()
    press(app, "ana 19:00\rana 20:00\rgr\t21:00", "Overwrite with 20:00? [y/N] Grip 21:00")
    press(app, "\r", "07:00 tomorrow so far, with 1 not out.\nout>")
  })
}

test "a plain paste loses no entries at a question" with scenarios {
  // tmux sends a Windows line end as two Enters. An Enter at the question is a no.
  (keys, ending) = each(
    ("ana 19:00\rcamera 20:00\r\randy 21:00\rli 21:00\r", ". Everyone is out."),
    ("ana 19:00\r\rcamera 20:00\r\randy 21:00\r\rli 21:00\r\r", ". Everyone is out."),
    ("ana 19:00\rcamera 20:00\randy 21:00\rli 21:00\r", " so far, with 1 not out."),
  )
  on_set(() => {
    app = at_terminal()
    app.type_text("{keys}done\r")
    expect app.wait_for_exit(1s) == 0
    expect screen(app).ends_with("""
      Grip (rest 10h, walk 30m)
        Andy Bell  out 21:00  counts as 21:00  call 07:00 tomorrow
        Zoë Li     out 21:00  counts as 21:00  call 07:00 tomorrow
      Whole crew: earliest call 07:00 tomorrow{ending}
      """)
  })
}

test "on a terminal, each line answers a question or gets a reply, however soon it comes" (
  drawn: TypedLines,
  is_pasted: Bool,
) with scenarios {
  lines = [Typed.person, :department] + drawn
  on_set(() => {
    app = at_terminal()
    for line in lines {
      app.type_text("{line.written}\r")
      if not is_pasted { expect app.wait_for_exit(1s) is none }
    }

    app.type_text("done\r")
    expect app.wait_for_exit(1s) == 0
    expect app.stdout() == opening + replies_to(lines)
  })
}

test "a terminal that can't edit lines still takes entries" with scenarios {
  on_set(() => {
    app = start_command("TERM=dumb crew", has_terminal: true)
    app.type_text("ana 19:00\rana 20:00\ry\rdone\r")
    expect app.wait_for_exit(1s) == 0
    expect app.stdout().contains("out 20:00  counts as 20:00  call 07:00 tomorrow")
  })
}

test "Ctrl-C between two prompts doesn't leave the desk" with scenarios {
  on_set(() => {
    // Keys are only raw while a prompt is open. Otherwise Ctrl-C arrives as a signal.
    app = start_command(each("crew", "TERM=dumb crew"), has_terminal: true)
    app.type_text("ana 19:00\r")
    wait_for(1s, () => app.stdout().contains("with 3 not out"))
    app.signal(:int)
    expect app.wait_for_exit(10s) is none

    app.type_text("andy 21:00\rdone\r")
    expect app.wait_for_exit(1s) == 0
    expect screen(app).ends_with("earliest call 07:00 tomorrow so far, with 2 not out.")
  })
}

test "a terminal that can't edit lines only overwrites after a yes, too" with scenarios {
  on_set(() => {
    app = start_command("TERM=dumb crew", has_terminal: true)
    app.type_text("ana 19:00\rana 20:00\r{each("", "n", "yep")}\rdone\r")
    expect app.wait_for_exit(1s) == 0
    expect screen(app).ends_with("earliest call 06:00 tomorrow so far, with 3 not out.")
  })
}

test "the sheet is printed if it's told to stop, even in a question" with scenarios {
  on_set(() => {
    app = at_terminal()
    press(app, "ana 19:00\r", "with 3 not out.\nout>")
    if each(false, true) { press(app, "ana 20:00\r", "[y/N]") }
    app.signal(:term)
    expect app.wait_for_exit(1s) == 143
    expect screen(app).ends_with("""
        Zoë Li     not out
      Whole crew: earliest call 06:00 tomorrow so far, with 3 not out.
      """)
  })
}
