// These tests run the real main on a simulated machine.
import server/scenarios { CommandResult, run_command }
import ./samples

const opening_list = """
  Camera (rest 11h, walk 20m)
    Ana Ruiz    not out
    Cam Okafor  not out
  Grip (rest 10h, walk 30m)
    Andy Bell  not out
    Zoë Li     not out
  Whole crew: nobody is out yet.
  """

fn on_set(scene: fn()) {
  scenarios.run(
    main,
    autostart: false,
    files: [("crew", samples.crew_file), ("bad", "first call: 07:00\ngrace: 15m\n")],
    scene,
  )
}

const opening = "{opening_list}\nType a name or a department and its out time, or help.\n"

test "it lists the crew by department, at the start and at the end" with scenarios {
  on_set(() => {
    expect run_command("crew") == CommandResult { stdout: "{opening}\n{opening_list}\n" }
  })
}

test "a whole wrap" with scenarios {
  input = "ana 19:05\n\ncamera 23:50 walk\nn\ngrip 0106\r\nli 2:00am\nYes\ndone\nana 20:00\ny\n"
  replies = """
      Ana Ruiz  out 19:05  counts as 19:00  call 06:00 tomorrow
    Whole crew: earliest call 06:00 tomorrow so far, with 3 not out.
    Ana Ruiz is already out at 19:05.
    The rest of Camera will be marked out either way.
    Overwrite with 23:50 walking? [y/n]
      Ana Ruiz    out 19:05             counts as 19:00           call 06:00 tomorrow
      Cam Okafor  out 23:50 + 20m walk  counts as 00:15 tomorrow  call 11:15 tomorrow
    Whole crew: earliest call 11:15 tomorrow so far, with 2 not out.
      Andy Bell  out 01:06 tomorrow  counts as 01:15 tomorrow  call 11:15 tomorrow
      Zoë Li     out 01:06 tomorrow  counts as 01:15 tomorrow  call 11:15 tomorrow
    Whole crew: earliest call 11:15 tomorrow. Everyone is out.
    Zoë Li is already out at 01:06 tomorrow.
    Overwrite with 02:00 tomorrow? [y/n]
      Zoë Li  out 02:00 tomorrow  counts as 02:00 tomorrow  call 12:00 tomorrow
    Whole crew: earliest call 12:00 tomorrow. Everyone is out.

    Camera (rest 11h, walk 20m)
      Ana Ruiz    out 19:05             counts as 19:00           call 06:00 tomorrow
      Cam Okafor  out 23:50 + 20m walk  counts as 00:15 tomorrow  call 11:15 tomorrow
    Grip (rest 10h, walk 30m)
      Andy Bell  out 01:06 tomorrow  counts as 01:15 tomorrow  call 11:15 tomorrow
      Zoë Li     out 02:00 tomorrow  counts as 02:00 tomorrow  call 12:00 tomorrow
    Whole crew: earliest call 12:00 tomorrow. Everyone is out.
    """
  on_set(() => {
    expect run_command("crew", input: input) == CommandResult { stdout: "{opening}{replies}\n" }
  })
}

test "an unanswered question changes nothing, and doesn't swallow the next entry" with scenarios {
  on_set(() => {
    output = run_command("crew", input: "ana 19:00\ncamera 20:00\nandy 21:00\nandy 22:00").stdout
    expect output.count("Nothing entered: the question wasn't answered.") == 2
    expect output.ends_with("""
        Ana Ruiz    out 19:00  counts as 19:00  call 06:00 tomorrow
        Cam Okafor  not out
      Grip (rest 10h, walk 30m)
        Andy Bell  out 21:00  counts as 21:00  call 07:00 tomorrow
        Zoë Li     not out
      Whole crew: earliest call 07:00 tomorrow so far, with 2 not out.

      """)
  })
}

test "it doesn't start without a good crew file" with scenarios {
  on_set(() => {
    expect run_command("").exit_code == 2
    expect run_command("x")
      == CommandResult { exit_code: 2, stderr: "wrapdesk: \"x\": no such file or folder\n" }
    expect run_command("bad") == CommandResult {
      exit_code: 2,
      stderr: "wrapdesk: crew file, line 2: the grace has to be from 0m to 14m\n",
    }
  })
}
