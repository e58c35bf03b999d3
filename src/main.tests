// These tests run the real main on a simulated machine.
import server/scenarios { CommandResult, run_command }
import ./samples

const opening_list = """
  Camera (rest 11h, walk 20m)
    Ana Ruiz    not out
    Cam Okafor  not out
  Grip (rest 10h, walk 30m)
    Andy Bell  not out
    Zoë Li     not out
  Whole crew: nobody is out yet.
  """

fn on_set(scene: fn()) {
  scenarios.run(
    main,
    autostart: false,
    files: [("crew", samples.crew_file), ("bad", "first call: 07:00\ngrace: 15m\n")],
    scene,
  )
}

test "it lists the crew by department" with scenarios {
  on_set(() => {
    expect run_command("crew") == CommandResult { stdout: "{opening_list}\n" }
  })
}

test "it doesn't start without a good crew file" with scenarios {
  on_set(() => {
    expect run_command("").exit_code == 2
    expect run_command("x")
      == CommandResult { exit_code: 2, stderr: "wrapdesk: \"x\": no such file or folder\n" }
    expect run_command("bad") == CommandResult {
      exit_code: 2,
      stderr: "wrapdesk: crew file, line 2: the grace has to be from 0m to 14m\n",
    }
  })
}
