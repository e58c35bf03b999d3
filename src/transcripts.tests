// Whole sessions in a pipe, each with all that it prints.
import server/scenarios { CommandResult, run_command, write_file }
import ./main { on_set }
import ./samples { settings }

// Compares all that's printed, to the last space.
fn expect_session(crew_file: Str, input: Str, printed: Str) {
  on_set(() => {
    write_file("day", crew_file)
    expect run_command("day", input: input) == CommandResult { stdout: "{printed}\n" }
  })
}

test "a plan shows who is forced, and how far the day has to move" with scenarios {
  crew_file = settings + """
    Camera: rest 11h, walk 20m, precall 30m
      Ana Ruiz
      Ben Okafor
    Hair: rest 10h, walk 15m, precall 1h30m
      Mia Cole
    Sound: rest 10h, walk 10m
      Priya Nair
    """
  input = """
    plan 07:00
    ana 19:35
    ben 19:16 walk
    mia 21:00
    plan
    plan 08:30
    priya 22:35
    """
  printed = """
    Camera (rest 11h, walk 20m, precall 30m)
      Ana Ruiz    not out
      Ben Okafor  not out
    Hair (rest 10h, walk 15m, precall 1h30m)
      Mia Cole  not out
    Sound (rest 10h, walk 10m)
      Priya Nair  not out
    Whole crew: nobody is out yet.
    Type a name or a department and its out time, or help.
      Camera: out by 19:35, or 19:15 walking
      Hair: out by 19:35, or 19:20 walking
      Sound: out by 21:05, or 20:55 walking
    Whole crew: nobody is out yet.
    Plan 07:00 tomorrow: 0 forced, 0 pushed.
      Ana Ruiz  out 19:35  counts as 19:30  call 06:30 tomorrow
        due 06:30 tomorrow
    Whole crew: earliest call 06:30 tomorrow so far, with 3 not out.
    Plan 07:00 tomorrow: 0 forced, 0 pushed. Earliest general call 07:00 tomorrow, set by Ana Ruiz.
      Ben Okafor  out 19:16 + 20m walk  counts as 19:45  call 06:45 tomorrow
        due 06:30 tomorrow, FORCED by 15m
    Whole crew: earliest call 06:45 tomorrow so far, with 2 not out.
    Plan 07:00 tomorrow: 1 forced, 0 pushed. Earliest general call 07:15 tomorrow, set by Ben Okafor.
      Mia Cole  out 21:00  counts as 21:00  call 07:00 tomorrow
        due 05:30 tomorrow, FORCED by 1h30m
    Whole crew: earliest call 07:00 tomorrow so far, with 1 not out.
    Plan 07:00 tomorrow: 2 forced, 0 pushed. Earliest general call 08:30 tomorrow, set by Mia Cole.
      Mia Cole: FORCED by 1h30m
      Ben Okafor: FORCED by 15m
      Sound: out by 21:05, or 20:55 walking
    Whole crew: earliest call 07:00 tomorrow so far, with 1 not out.
    Plan 07:00 tomorrow: 2 forced, 0 pushed. Earliest general call 08:30 tomorrow, set by Mia Cole.
      Sound: out by 22:35, or 22:25 walking
    Whole crew: earliest call 07:00 tomorrow so far, with 1 not out.
    Plan 08:30 tomorrow: 0 forced, 0 pushed. Earliest general call 08:30 tomorrow, set by Mia Cole.
      Priya Nair  out 22:35  counts as 22:30  call 08:30 tomorrow
        due 08:30 tomorrow
    Whole crew: earliest call 08:30 tomorrow. Everyone is out.
    Plan 08:30 tomorrow: 0 forced, 0 pushed. Earliest general call 08:30 tomorrow, set by Mia Cole and 1 more.

    Camera (rest 11h, walk 20m, precall 30m)
      Ana Ruiz    out 19:35             counts as 19:30  call 06:30 tomorrow
        due 08:00 tomorrow
      Ben Okafor  out 19:16 + 20m walk  counts as 19:45  call 06:45 tomorrow
        due 08:00 tomorrow
    Hair (rest 10h, walk 15m, precall 1h30m)
      Mia Cole  out 21:00  counts as 21:00  call 07:00 tomorrow
        due 07:00 tomorrow
    Sound (rest 10h, walk 10m)
      Priya Nair  out 22:35  counts as 22:30  call 08:30 tomorrow
        due 08:30 tomorrow
    Whole crew: earliest call 08:30 tomorrow. Everyone is out.
    Plan 08:30 tomorrow: 0 forced, 0 pushed. Earliest general call 08:30 tomorrow, set by Mia Cole and 1 more.
    """
  expect_session(crew_file, input, printed)
}

test "a push lasts through new plans, new out times and clear" with scenarios {
  crew_file = settings + """
    Camera: rest 11h, walk 20m, precall 30m
      Ana Ruiz
      Ben Okafor
    Hair: rest 10h, walk 15m, precall 1h30m
      Mia Cole
    """
  input = """
    plan 07:00
    push mia
    mia 21:00
    camera 20:10
    push camera
    plan 08:00
    clear mia
    y
    mia 22:00
    unpush ben
    """
  printed = """
    Camera (rest 11h, walk 20m, precall 30m)
      Ana Ruiz    not out
      Ben Okafor  not out
    Hair (rest 10h, walk 15m, precall 1h30m)
      Mia Cole  not out
    Whole crew: nobody is out yet.
    Type a name or a department and its out time, or help.
      Camera: out by 19:35, or 19:15 walking
      Hair: out by 19:35, or 19:20 walking
    Whole crew: nobody is out yet.
    Plan 07:00 tomorrow: 0 forced, 0 pushed.
      Mia Cole  not out
    Whole crew: nobody is out yet.
    Plan 07:00 tomorrow: 0 forced, 0 pushed.
      Mia Cole  out 21:00  counts as 21:00  call 07:00 tomorrow
        due 07:00 tomorrow, pushed by 1h30m
    Whole crew: earliest call 07:00 tomorrow so far, with 2 not out.
    Plan 07:00 tomorrow: 0 forced, 1 pushed.
      Ana Ruiz    out 20:10  counts as 20:15  call 07:15 tomorrow
        due 06:30 tomorrow, FORCED by 45m
      Ben Okafor  out 20:10  counts as 20:15  call 07:15 tomorrow
        due 06:30 tomorrow, FORCED by 45m
    Whole crew: earliest call 07:15 tomorrow. Everyone is out.
    Plan 07:00 tomorrow: 2 forced, 1 pushed. Earliest general call 07:45 tomorrow, set by Ana Ruiz and 1 more.
      Ana Ruiz    out 20:10  counts as 20:15  call 07:15 tomorrow
        due 07:15 tomorrow, pushed by 45m
      Ben Okafor  out 20:10  counts as 20:15  call 07:15 tomorrow
        due 07:15 tomorrow, pushed by 45m
    Whole crew: earliest call 07:15 tomorrow. Everyone is out.
    Plan 07:00 tomorrow: 0 forced, 3 pushed.
    Whole crew: earliest call 07:15 tomorrow. Everyone is out.
    Plan 08:00 tomorrow: 0 forced, 1 pushed.
    Mia Cole is already out at 21:00.
    Clear this time? [y/n]
      Mia Cole  not out
    Whole crew: earliest call 07:15 tomorrow so far, with 1 not out.
    Plan 08:00 tomorrow: 0 forced, 0 pushed.
      Mia Cole  out 22:00  counts as 22:00  call 08:00 tomorrow
        due 08:00 tomorrow, pushed by 1h30m
    Whole crew: earliest call 08:00 tomorrow. Everyone is out.
    Plan 08:00 tomorrow: 0 forced, 1 pushed.
      Ben Okafor  out 20:10  counts as 20:15  call 07:15 tomorrow
        due 07:30 tomorrow
    Whole crew: earliest call 08:00 tomorrow. Everyone is out.
    Plan 08:00 tomorrow: 0 forced, 1 pushed. Earliest general call 07:45 tomorrow, set by Ben Okafor.

    Camera (rest 11h, walk 20m, precall 30m)
      Ana Ruiz    out 20:10  counts as 20:15  call 07:15 tomorrow
        due 07:30 tomorrow
      Ben Okafor  out 20:10  counts as 20:15  call 07:15 tomorrow
        due 07:30 tomorrow
    Hair (rest 10h, walk 15m, precall 1h30m)
      Mia Cole  out 22:00  counts as 22:00  call 08:00 tomorrow
        due 08:00 tomorrow, pushed by 1h30m
    Whole crew: earliest call 08:00 tomorrow. Everyone is out.
    Plan 08:00 tomorrow: 0 forced, 1 pushed. Earliest general call 07:45 tomorrow, set by Ben Okafor.
    """
  expect_session(crew_file, input, printed)
}

test "plan and push wait for a plan that's on the quarter hour" with scenarios {
  crew_file = settings + """
    Sound: rest 10h, walk 10m
      Priya Nair
    Planning: rest 10h, walk 0m, precall 0m
      Jo Plant
    """
  input = """
    plan
    push priya
    priya 22:00
    plan 07:10
    unpush priya
    plan 07:00
    plan 07:50
    push nobody
    plan
    """
  printed = """
    Sound (rest 10h, walk 10m)
      Priya Nair  not out
    Planning (rest 10h, walk 0m)
      Jo Plant  not out
    Whole crew: nobody is out yet.
    Type a name or a department and its out time, or help.
    There's no plan yet. Type plan TIME.
    There's no plan yet. Type plan TIME.
      Priya Nair  out 22:00  counts as 22:00  call 08:00 tomorrow
    Whole crew: earliest call 08:00 tomorrow so far, with 1 not out.
    Nothing entered: the plan has to be on a quarter hour.
    There's no plan yet. Type plan TIME.
      Priya Nair: FORCED by 1h
      Planning: out by 21:05, or 21:05 walking
    Whole crew: earliest call 08:00 tomorrow so far, with 1 not out.
    Plan 07:00 tomorrow: 1 forced, 0 pushed. Earliest general call 08:00 tomorrow, set by Priya Nair.
    Nothing entered: the plan has to be on a quarter hour.
    Nothing entered: "nobody" isn't on the list. Type NAME TIME, or help.
      Priya Nair: FORCED by 1h
      Planning: out by 21:05, or 21:05 walking
    Whole crew: earliest call 08:00 tomorrow so far, with 1 not out.
    Plan 07:00 tomorrow: 1 forced, 0 pushed. Earliest general call 08:00 tomorrow, set by Priya Nair.

    Sound (rest 10h, walk 10m)
      Priya Nair  out 22:00  counts as 22:00  call 08:00 tomorrow
        due 07:00 tomorrow, FORCED by 1h
    Planning (rest 10h, walk 0m)
      Jo Plant  not out
    Whole crew: earliest call 08:00 tomorrow so far, with 1 not out.
    Plan 07:00 tomorrow: 1 forced, 0 pushed. Earliest general call 08:00 tomorrow, set by Priya Nair.
    """
  expect_session(crew_file, input, printed)
}

test "a night shoot's out by times are tomorrow" with scenarios {
  crew_file = """
    first call: 18:00
    grace: 0m
    Grip: rest 10h30m, walk 30m, precall 45m
      Andy Bell
      Zed Li
    Art: rest 10h, walk 0m
    Sound: rest 10h, walk 10m
      Priya Nair
    """
  input = """
    plan 17:00
    andy 05:45
    zed 05:16 walk
    priya 07:20
    plan
    zed 05:15 walk
    y
    """
  printed = """
    Grip (rest 10h30m, walk 30m, precall 45m)
      Andy Bell  not out
      Zed Li     not out
    Sound (rest 10h, walk 10m)
      Priya Nair  not out
    Whole crew: nobody is out yet.
    Type a name or a department and its out time, or help.
      Grip: out by 05:45 tomorrow, or 05:15 tomorrow walking
      Sound: out by 07:00 tomorrow, or 06:50 tomorrow walking
    Whole crew: nobody is out yet.
    Plan 17:00 tomorrow: 0 forced, 0 pushed.
      Andy Bell  out 05:45 tomorrow  counts as 05:45 tomorrow  call 16:15 tomorrow
        due 16:15 tomorrow
    Whole crew: earliest call 16:15 tomorrow so far, with 2 not out.
    Plan 17:00 tomorrow: 0 forced, 0 pushed. Earliest general call 17:00 tomorrow, set by Andy Bell.
      Zed Li  out 05:16 tomorrow + 30m walk  counts as 06:00 tomorrow  call 16:30 tomorrow
        due 16:15 tomorrow, FORCED by 15m
    Whole crew: earliest call 16:30 tomorrow so far, with 1 not out.
    Plan 17:00 tomorrow: 1 forced, 0 pushed. Earliest general call 17:15 tomorrow, set by Zed Li.
      Priya Nair  out 07:20 tomorrow  counts as 07:30 tomorrow  call 17:30 tomorrow
        due 17:00 tomorrow, FORCED by 30m
    Whole crew: earliest call 17:30 tomorrow. Everyone is out.
    Plan 17:00 tomorrow: 2 forced, 0 pushed. Earliest general call 17:30 tomorrow, set by Priya Nair.
      Priya Nair: FORCED by 30m
      Zed Li: FORCED by 15m
    Whole crew: earliest call 17:30 tomorrow. Everyone is out.
    Plan 17:00 tomorrow: 2 forced, 0 pushed. Earliest general call 17:30 tomorrow, set by Priya Nair.
    Zed Li is already out at 05:16 tomorrow + 30m walk.
    Overwrite with 05:15 tomorrow walking? [y/n]
      Zed Li  out 05:15 tomorrow + 30m walk  counts as 05:45 tomorrow  call 16:15 tomorrow
        due 16:15 tomorrow
    Whole crew: earliest call 17:30 tomorrow. Everyone is out.
    Plan 17:00 tomorrow: 1 forced, 0 pushed. Earliest general call 17:30 tomorrow, set by Priya Nair.

    Grip (rest 10h30m, walk 30m, precall 45m)
      Andy Bell  out 05:45 tomorrow             counts as 05:45 tomorrow  call 16:15 tomorrow
        due 16:15 tomorrow
      Zed Li     out 05:15 tomorrow + 30m walk  counts as 05:45 tomorrow  call 16:15 tomorrow
        due 16:15 tomorrow
    Sound (rest 10h, walk 10m)
      Priya Nair  out 07:20 tomorrow  counts as 07:30 tomorrow  call 17:30 tomorrow
        due 17:00 tomorrow, FORCED by 30m
    Whole crew: earliest call 17:30 tomorrow. Everyone is out.
    Plan 17:00 tomorrow: 1 forced, 0 pushed. Earliest general call 17:30 tomorrow, set by Priya Nair.
    """
  expect_session(crew_file, input, printed)
}

test "an early plan can leave no out time, and have people due today" with scenarios {
  crew_file = settings + """
    Cast: rest 17h, walk 0m, precall 2h
      Eve Stone
    Rigging: rest 16h, walk 45m, precall 2h
      Sam Park
    Sound: rest 10h, walk 10m
      Priya Nair
    """
  input = """
    plan 25:30
    priya 12:00
    sam 07:35
    plan 01:30
    """
  printed = """
    Cast (rest 17h, walk 0m, precall 2h)
      Eve Stone  not out
    Rigging (rest 16h, walk 45m, precall 2h)
      Sam Park  not out
    Sound (rest 10h, walk 10m)
      Priya Nair  not out
    Whole crew: nobody is out yet.
    Type a name or a department and its out time, or help.
      Cast: forced at any out time
      Rigging: out by 07:35
      Sound: out by 15:35, or 15:25 walking
    Whole crew: nobody is out yet.
    Plan 01:30 tomorrow: 0 forced, 0 pushed.
      Priya Nair  out 12:00  counts as 12:00  call 22:00 today
        due 01:30 tomorrow
    Whole crew: earliest call 22:00 today so far, with 2 not out.
    Plan 01:30 tomorrow: 0 forced, 0 pushed. Earliest general call 22:00 today, set by Priya Nair.
      Sam Park  out 07:35  counts as 07:30  call 23:30 today
        due 23:30 today
    Whole crew: earliest call 23:30 today so far, with 1 not out.
    Plan 01:30 tomorrow: 0 forced, 0 pushed. Earliest general call 01:30 tomorrow, set by Sam Park.
      Cast: forced at any out time
    Whole crew: earliest call 23:30 today so far, with 1 not out.
    Plan 01:30 tomorrow: 0 forced, 0 pushed. Earliest general call 01:30 tomorrow, set by Sam Park.

    Cast (rest 17h, walk 0m, precall 2h)
      Eve Stone  not out
    Rigging (rest 16h, walk 45m, precall 2h)
      Sam Park  out 07:35  counts as 07:30  call 23:30 today
        due 23:30 today
    Sound (rest 10h, walk 10m)
      Priya Nair  out 12:00  counts as 12:00  call 22:00 today
        due 01:30 tomorrow
    Whole crew: earliest call 23:30 today so far, with 1 not out.
    Plan 01:30 tomorrow: 0 forced, 0 pushed. Earliest general call 01:30 tomorrow, set by Sam Park.
    """
  expect_session(crew_file, input, printed)
}

test "a person's own rest is shown in their row, and gives them a later call" with scenarios {
  crew_file = settings + """
    Camera: rest 11h, walk 20m
      Ana Ruiz, rest 12h
      Ben Okafor
    Sound: rest 10h, walk 10m
      Priya Nair
    """
  input = """
    camera 19:00
    ana ruiz 19:16 walk
    y
    priya 20:00
    ben
    """
  printed = """
    Camera (rest 11h, walk 20m)
      Ana Ruiz (rest 12h)  not out
      Ben Okafor           not out
    Sound (rest 10h, walk 10m)
      Priya Nair  not out
    Whole crew: nobody is out yet.
    Type a name or a department and its out time, or help.
      Ana Ruiz (rest 12h)  out 19:00  counts as 19:00  call 07:00 tomorrow
      Ben Okafor           out 19:00  counts as 19:00  call 06:00 tomorrow
    Whole crew: earliest call 07:00 tomorrow so far, with 1 not out.
    Ana Ruiz is already out at 19:00.
    Overwrite with 19:16 walking? [y/n]
      Ana Ruiz (rest 12h)  out 19:16 + 20m walk  counts as 19:45  call 07:45 tomorrow
    Whole crew: earliest call 07:45 tomorrow so far, with 1 not out.
      Priya Nair  out 20:00  counts as 20:00  call 06:00 tomorrow
    Whole crew: earliest call 07:45 tomorrow. Everyone is out.
      Ben Okafor  out 19:00  counts as 19:00  call 06:00 tomorrow
    Whole crew: earliest call 07:45 tomorrow. Everyone is out.

    Camera (rest 11h, walk 20m)
      Ana Ruiz (rest 12h)  out 19:16 + 20m walk  counts as 19:45  call 07:45 tomorrow
      Ben Okafor           out 19:00             counts as 19:00  call 06:00 tomorrow
    Sound (rest 10h, walk 10m)
      Priya Nair  out 20:00  counts as 20:00  call 06:00 tomorrow
    Whole crew: earliest call 07:45 tomorrow. Everyone is out.
    """
  expect_session(crew_file, input, printed)
}

test "a person's own rest can force them, and their department's push covers them" with scenarios {
  crew_file = settings + """
    Cast: rest 12h, walk 0m, precall 1h
      Eve Stone
      Tom Hardin, rest 14h10m
    Sound: rest 10h, walk 10m
      Priya Nair
    """
  input = """
    cast 18:05
    plan 07:00
    push cast
    unpush tom
    priya 21:00
    plan 09:15
    """
  printed = """
    Cast (rest 12h, walk 0m, precall 1h)
      Eve Stone                 not out
      Tom Hardin (rest 14h10m)  not out
    Sound (rest 10h, walk 10m)
      Priya Nair  not out
    Whole crew: nobody is out yet.
    Type a name or a department and its out time, or help.
      Eve Stone                 out 18:05  counts as 18:00  call 06:00 tomorrow
      Tom Hardin (rest 14h10m)  out 18:05  counts as 18:00  call 08:15 tomorrow
    Whole crew: earliest call 08:15 tomorrow so far, with 1 not out.
      Tom Hardin: FORCED by 2h15m
      Sound: out by 21:05, or 20:55 walking
    Whole crew: earliest call 08:15 tomorrow so far, with 1 not out.
    Plan 07:00 tomorrow: 1 forced, 0 pushed. Earliest general call 09:15 tomorrow, set by Tom Hardin.
      Eve Stone                 out 18:05  counts as 18:00  call 06:00 tomorrow
        due 06:00 tomorrow
      Tom Hardin (rest 14h10m)  out 18:05  counts as 18:00  call 08:15 tomorrow
        due 08:15 tomorrow, pushed by 2h15m
    Whole crew: earliest call 08:15 tomorrow so far, with 1 not out.
    Plan 07:00 tomorrow: 0 forced, 1 pushed.
      Tom Hardin (rest 14h10m)  out 18:05  counts as 18:00  call 08:15 tomorrow
        due 06:00 tomorrow, FORCED by 2h15m
    Whole crew: earliest call 08:15 tomorrow so far, with 1 not out.
    Plan 07:00 tomorrow: 1 forced, 0 pushed. Earliest general call 09:15 tomorrow, set by Tom Hardin.
      Priya Nair  out 21:00  counts as 21:00  call 07:00 tomorrow
        due 07:00 tomorrow
    Whole crew: earliest call 08:15 tomorrow. Everyone is out.
    Plan 07:00 tomorrow: 1 forced, 0 pushed. Earliest general call 09:15 tomorrow, set by Tom Hardin.
    Whole crew: earliest call 08:15 tomorrow. Everyone is out.
    Plan 09:15 tomorrow: 0 forced, 0 pushed. Earliest general call 09:15 tomorrow, set by Tom Hardin.

    Cast (rest 12h, walk 0m, precall 1h)
      Eve Stone                 out 18:05  counts as 18:00  call 06:00 tomorrow
        due 08:15 tomorrow
      Tom Hardin (rest 14h10m)  out 18:05  counts as 18:00  call 08:15 tomorrow
        due 08:15 tomorrow
    Sound (rest 10h, walk 10m)
      Priya Nair  out 21:00  counts as 21:00  call 07:00 tomorrow
        due 09:15 tomorrow
    Whole crew: earliest call 08:15 tomorrow. Everyone is out.
    Plan 09:15 tomorrow: 0 forced, 0 pushed. Earliest general call 09:15 tomorrow, set by Tom Hardin.
    """
  expect_session(crew_file, input, printed)
}

test "commas stay in a name, and a rest that equals the department's isn't shown" with scenarios {
  crew_file = """
    first call: 18:00
    grace: 0m
    Grip: rest 10h, walk 30m
      Sam Park, Jr.
      Al Webb, Sr., rest 11h30m
      Zed Li, rest 10h
      Jo, Restrepo
    """
  input = """
    grip 04:50 walk
    Al Webb, Sr.
    clear grip
    y
    al 23:59
    """
  printed = """
    Grip (rest 10h, walk 30m)
      Sam Park, Jr.               not out
      Al Webb, Sr. (rest 11h30m)  not out
      Zed Li                      not out
      Jo, Restrepo                not out
    Whole crew: nobody is out yet.
    Type a name or a department and its out time, or help.
      Sam Park, Jr.               out 04:50 tomorrow + 30m walk  counts as 05:30 tomorrow  call 15:30 tomorrow
      Al Webb, Sr. (rest 11h30m)  out 04:50 tomorrow + 30m walk  counts as 05:30 tomorrow  call 17:00 tomorrow
      Zed Li                      out 04:50 tomorrow + 30m walk  counts as 05:30 tomorrow  call 15:30 tomorrow
      Jo, Restrepo                out 04:50 tomorrow + 30m walk  counts as 05:30 tomorrow  call 15:30 tomorrow
    Whole crew: earliest call 17:00 tomorrow. Everyone is out.
      Al Webb, Sr. (rest 11h30m)  out 04:50 tomorrow + 30m walk  counts as 05:30 tomorrow  call 17:00 tomorrow
    Whole crew: earliest call 17:00 tomorrow. Everyone is out.
    Sam Park, Jr. is already out at 04:50 tomorrow + 30m walk.
    Al Webb, Sr. is already out at 04:50 tomorrow + 30m walk.
    Zed Li is already out at 04:50 tomorrow + 30m walk.
    Jo, Restrepo is already out at 04:50 tomorrow + 30m walk.
    Clear these times? [y/n]
      Sam Park, Jr.               not out
      Al Webb, Sr. (rest 11h30m)  not out
      Zed Li                      not out
      Jo, Restrepo                not out
    Whole crew: nobody is out yet.
      Al Webb, Sr. (rest 11h30m)  out 23:59  counts as 00:00 tomorrow  call 11:30 tomorrow
    Whole crew: earliest call 11:30 tomorrow so far, with 3 not out.

    Grip (rest 10h, walk 30m)
      Sam Park, Jr.               not out
      Al Webb, Sr. (rest 11h30m)  out 23:59  counts as 00:00 tomorrow  call 11:30 tomorrow
      Zed Li                      not out
      Jo, Restrepo                not out
    Whole crew: earliest call 11:30 tomorrow so far, with 3 not out.
    """
  expect_session(crew_file, input, printed)
}

test "a name may have the word rest or a digit" with scenarios {
  crew_file = settings + """
    Camera: rest 11h, walk 20m
      Jo, Rest-Smith
      Forrest 2
      Driver 3, rest 12h
      # Bo Away (rest 12h)
    """
  input = """
    camera 19:00
    """
  printed = """
    Camera (rest 11h, walk 20m)
      Jo, Rest-Smith       not out
      Forrest 2            not out
      Driver 3 (rest 12h)  not out
    Whole crew: nobody is out yet.
    Type a name or a department and its out time, or help.
      Jo, Rest-Smith       out 19:00  counts as 19:00  call 06:00 tomorrow
      Forrest 2            out 19:00  counts as 19:00  call 06:00 tomorrow
      Driver 3 (rest 12h)  out 19:00  counts as 19:00  call 07:00 tomorrow
    Whole crew: earliest call 07:00 tomorrow. Everyone is out.

    Camera (rest 11h, walk 20m)
      Jo, Rest-Smith       out 19:00  counts as 19:00  call 06:00 tomorrow
      Forrest 2            out 19:00  counts as 19:00  call 06:00 tomorrow
      Driver 3 (rest 12h)  out 19:00  counts as 19:00  call 07:00 tomorrow
    Whole crew: earliest call 07:00 tomorrow. Everyone is out.
    """
  expect_session(crew_file, input, printed)
}

test "a person or a department may be listed by number" with scenarios {
  crew_file = settings + """
    Cast: rest 12h, walk 0m
      #1 Eve Stone, rest 14h
      #Bo is away
      Tom Hardin
    # Stunts: rest 12h, walk 0m
    #  Al Webb
    Grip: rest 10h, walk 30m
      Andy Bell
    #2 Camera: rest 12h, walk 20m
      Ana Ruiz
    """
  input = """
    cast 19:00
    ana 19:00
    #1
    """
  printed = """
    Cast (rest 12h, walk 0m)
      #1 Eve Stone (rest 14h)  not out
      Tom Hardin               not out
    Grip (rest 10h, walk 30m)
      Andy Bell  not out
    #2 Camera (rest 12h, walk 20m)
      Ana Ruiz  not out
    Whole crew: nobody is out yet.
    Type a name or a department and its out time, or help.
      #1 Eve Stone (rest 14h)  out 19:00  counts as 19:00  call 09:00 tomorrow
      Tom Hardin               out 19:00  counts as 19:00  call 07:00 tomorrow
    Whole crew: earliest call 09:00 tomorrow so far, with 2 not out.
      Ana Ruiz  out 19:00  counts as 19:00  call 07:00 tomorrow
    Whole crew: earliest call 09:00 tomorrow so far, with 1 not out.
      #1 Eve Stone (rest 14h)  out 19:00  counts as 19:00  call 09:00 tomorrow
    Whole crew: earliest call 09:00 tomorrow so far, with 1 not out.

    Cast (rest 12h, walk 0m)
      #1 Eve Stone (rest 14h)  out 19:00  counts as 19:00  call 09:00 tomorrow
      Tom Hardin               out 19:00  counts as 19:00  call 07:00 tomorrow
    Grip (rest 10h, walk 30m)
      Andy Bell  not out
    #2 Camera (rest 12h, walk 20m)
      Ana Ruiz  out 19:00  counts as 19:00  call 07:00 tomorrow
    Whole crew: earliest call 09:00 tomorrow so far, with 1 not out.
    """
  expect_session(crew_file, input, printed)
}

test "a surname is shared whatever its apostrophe, and after a hyphen" with scenarios {
  crew_file = settings + """
    Grip: rest 10h, walk 30m
      Sean O’Brien
      Pat O'Brien
      Mary Smith-Jones
      Tom Jones
      Li Park-Webb
    """
  input = """
    o'brien 19:00
    jones 19:00
    sean o'brien 20:00
    pat o’b 19:06
    tom jones 21:00
    webb 18:00 walk
    """
  printed = """
    Grip (rest 10h, walk 30m)
      Sean O’Brien      not out
      Pat O'Brien       not out
      Mary Smith-Jones  not out
      Tom Jones         not out
      Li Park-Webb      not out
    Whole crew: nobody is out yet.
    Type a name or a department and its out time, or help.
    Nothing entered: "o'brien" could be Sean O’Brien or Pat O'Brien.
    Nothing entered: "jones" could be Mary Smith-Jones or Tom Jones.
      Sean O’Brien  out 20:00  counts as 20:00  call 06:00 tomorrow
    Whole crew: earliest call 06:00 tomorrow so far, with 4 not out.
      Pat O'Brien  out 19:06  counts as 19:15  call 05:15 tomorrow
    Whole crew: earliest call 06:00 tomorrow so far, with 3 not out.
      Tom Jones  out 21:00  counts as 21:00  call 07:00 tomorrow
    Whole crew: earliest call 07:00 tomorrow so far, with 2 not out.
      Li Park-Webb  out 18:00 + 30m walk  counts as 18:30  call 04:30 tomorrow
    Whole crew: earliest call 07:00 tomorrow so far, with 1 not out.

    Grip (rest 10h, walk 30m)
      Sean O’Brien      out 20:00             counts as 20:00  call 06:00 tomorrow
      Pat O'Brien       out 19:06             counts as 19:15  call 05:15 tomorrow
      Mary Smith-Jones  not out
      Tom Jones         out 21:00             counts as 21:00  call 07:00 tomorrow
      Li Park-Webb      out 18:00 + 30m walk  counts as 18:30  call 04:30 tomorrow
    Whole crew: earliest call 07:00 tomorrow so far, with 1 not out.
    """
  expect_session(crew_file, input, printed)
}

test "push, unpush or clear with only a time marks nobody out" with scenarios {
  crew_file = settings + """
    Grip: rest 10h, walk 30m
      Pushpa Rao
    Clearances: rest 10h, walk 0m
      Al Webb
    """
  input = """
    push 08:00
    plan 06:00
    Push 08:00 walk
    unpush 08:00
    clear 19:00
    pushpa 21:00
    push pushpa
    """
  printed = """
    Grip (rest 10h, walk 30m)
      Pushpa Rao  not out
    Clearances (rest 10h, walk 0m)
      Al Webb  not out
    Whole crew: nobody is out yet.
    Type a name or a department and its out time, or help.
    Nothing entered: push takes a name, not a time.
      Grip: out by 20:05, or 19:35 walking
      Clearances: out by 20:05, or 20:05 walking
    Whole crew: nobody is out yet.
    Plan 06:00 tomorrow: 0 forced, 0 pushed.
    Nothing entered: push takes a name, not a time.
    Nothing entered: unpush takes a name, not a time.
    Nothing entered: clear takes a name, not a time.
      Pushpa Rao  out 21:00  counts as 21:00  call 07:00 tomorrow
        due 06:00 tomorrow, FORCED by 1h
    Whole crew: earliest call 07:00 tomorrow so far, with 1 not out.
    Plan 06:00 tomorrow: 1 forced, 0 pushed. Earliest general call 07:00 tomorrow, set by Pushpa Rao.
      Pushpa Rao  out 21:00  counts as 21:00  call 07:00 tomorrow
        due 07:00 tomorrow, pushed by 1h
    Whole crew: earliest call 07:00 tomorrow so far, with 1 not out.
    Plan 06:00 tomorrow: 0 forced, 1 pushed.

    Grip (rest 10h, walk 30m)
      Pushpa Rao  out 21:00  counts as 21:00  call 07:00 tomorrow
        due 07:00 tomorrow, pushed by 1h
    Clearances (rest 10h, walk 0m)
      Al Webb  not out
    Whole crew: earliest call 07:00 tomorrow so far, with 1 not out.
    Plan 06:00 tomorrow: 0 forced, 1 pushed.
    """
  expect_session(crew_file, input, printed)
}

test "a time may be written in several ways, and may be after midnight" with scenarios {
  crew_file = settings + """
    Camera: rest 11h, walk 20m
      Ana Ruiz
      Ben Okafor
    Grip: rest 10h, walk 30m
      Andy Bell
      Zed Li
      Mia Cole
    """
  input = """
    ana 1905
    ben 7:16 pm w
    andy 12am
    zed 07:00
    mia 31:06 walking
    """
  printed = """
    Camera (rest 11h, walk 20m)
      Ana Ruiz    not out
      Ben Okafor  not out
    Grip (rest 10h, walk 30m)
      Andy Bell  not out
      Zed Li     not out
      Mia Cole   not out
    Whole crew: nobody is out yet.
    Type a name or a department and its out time, or help.
      Ana Ruiz  out 19:05  counts as 19:00  call 06:00 tomorrow
    Whole crew: earliest call 06:00 tomorrow so far, with 4 not out.
      Ben Okafor  out 19:16 + 20m walk  counts as 19:45  call 06:45 tomorrow
    Whole crew: earliest call 06:45 tomorrow so far, with 3 not out.
      Andy Bell  out 00:00 tomorrow  counts as 00:00 tomorrow  call 10:00 tomorrow
    Whole crew: earliest call 10:00 tomorrow so far, with 2 not out.
      Zed Li  out 07:00 tomorrow  counts as 07:00 tomorrow  call 17:00 tomorrow
    Whole crew: earliest call 17:00 tomorrow so far, with 1 not out.
      Mia Cole  out 07:06 tomorrow + 30m walk  counts as 07:45 tomorrow  call 17:45 tomorrow
    Whole crew: earliest call 17:45 tomorrow. Everyone is out.

    Camera (rest 11h, walk 20m)
      Ana Ruiz    out 19:05             counts as 19:00  call 06:00 tomorrow
      Ben Okafor  out 19:16 + 20m walk  counts as 19:45  call 06:45 tomorrow
    Grip (rest 10h, walk 30m)
      Andy Bell  out 00:00 tomorrow             counts as 00:00 tomorrow  call 10:00 tomorrow
      Zed Li     out 07:00 tomorrow             counts as 07:00 tomorrow  call 17:00 tomorrow
      Mia Cole   out 07:06 tomorrow + 30m walk  counts as 07:45 tomorrow  call 17:45 tomorrow
    Whole crew: earliest call 17:45 tomorrow. Everyone is out.
    """
  expect_session(crew_file, input, printed)
}

test "in a pipe, only a yes or a no answers a question, and nothing is read after done"
    with scenarios {
  crew_file = settings + """
    Camera: rest 11h, walk 20m
      Ana Ruiz
      Ben Okafor
    Grip: rest 10h, walk 30m
      Andy Bell
    """
  input = """
    ana 19:00
    camera 20:00
    clear ben
    camera 20:30
    No
    clear camera
    n
    yes
    ben 22:00
    done
    andy 23:00
    """
  printed = """
    Camera (rest 11h, walk 20m)
      Ana Ruiz    not out
      Ben Okafor  not out
    Grip (rest 10h, walk 30m)
      Andy Bell  not out
    Whole crew: nobody is out yet.
    Type a name or a department and its out time, or help.
      Ana Ruiz  out 19:00  counts as 19:00  call 06:00 tomorrow
    Whole crew: earliest call 06:00 tomorrow so far, with 2 not out.
    Ana Ruiz is already out at 19:00.
    The rest of Camera will be marked out either way.
    Overwrite with 20:00? [y/n]
    Nothing entered: the question wasn't answered.
    Ben Okafor has no time to clear.
    Ana Ruiz is already out at 19:00.
    The rest of Camera will be marked out either way.
    Overwrite with 20:30? [y/n]
      Ana Ruiz    out 19:00  counts as 19:00  call 06:00 tomorrow
      Ben Okafor  out 20:30  counts as 20:30  call 07:30 tomorrow
    Whole crew: earliest call 07:30 tomorrow so far, with 1 not out.
    Ana Ruiz is already out at 19:00.
    Ben Okafor is already out at 20:30.
    Clear these times? [y/n]
      Ana Ruiz    out 19:00  counts as 19:00  call 06:00 tomorrow
      Ben Okafor  out 20:30  counts as 20:30  call 07:30 tomorrow
    Whole crew: earliest call 07:30 tomorrow so far, with 1 not out.
    Nothing entered: "yes" isn't on the list. Type NAME TIME, or help.
    Ben Okafor is already out at 20:30.
    Overwrite with 22:00? [y/n]
    Nothing entered: the question wasn't answered.

    Camera (rest 11h, walk 20m)
      Ana Ruiz    out 19:00  counts as 19:00  call 06:00 tomorrow
      Ben Okafor  out 20:30  counts as 20:30  call 07:30 tomorrow
    Grip (rest 10h, walk 30m)
      Andy Bell  not out
    Whole crew: earliest call 07:30 tomorrow so far, with 1 not out.
    """
  expect_session(crew_file, input, printed)
}

test "a whole name wins over a longer one, even if it's an empty department's" with scenarios {
  crew_file = settings + """
    Grip: rest 10h, walk 30m
      Arthur Bell
      Sam
      Samantha Li
    Art: rest 10h, walk 0m
    """
  input = """
    art 19:00
    ar 19:00
    arth 19:06
    sa 20:00
    sam 20:00

    list
    """
  printed = """
    Grip (rest 10h, walk 30m)
      Arthur Bell  not out
      Sam          not out
      Samantha Li  not out
    Whole crew: nobody is out yet.
    Type a name or a department and its out time, or help.
    Art has nobody in it.
    Whole crew: nobody is out yet.
    Nothing entered: "ar" could be Art or Arthur Bell.
      Arthur Bell  out 19:06  counts as 19:15  call 05:15 tomorrow
    Whole crew: earliest call 05:15 tomorrow so far, with 2 not out.
    Nothing entered: "sa" could be Sam or Samantha Li.
      Sam  out 20:00  counts as 20:00  call 06:00 tomorrow
    Whole crew: earliest call 06:00 tomorrow so far, with 1 not out.
    Grip (rest 10h, walk 30m)
      Arthur Bell  out 19:06  counts as 19:15  call 05:15 tomorrow
      Sam          out 20:00  counts as 20:00  call 06:00 tomorrow
      Samantha Li  not out
    Whole crew: earliest call 06:00 tomorrow so far, with 1 not out.

    Grip (rest 10h, walk 30m)
      Arthur Bell  out 19:06  counts as 19:15  call 05:15 tomorrow
      Sam          out 20:00  counts as 20:00  call 06:00 tomorrow
      Samantha Li  not out
    Whole crew: earliest call 06:00 tomorrow so far, with 1 not out.
    """
  expect_session(crew_file, input, printed)
}

test "a name may read like a time or a command" with scenarios {
  crew_file = settings + """
    Transport: rest 9h, walk 15m
      Driver 1900
      Push
      Jo Lister
    Planning: rest 10h, walk 10m
      Al Webb
    """
  input = """
    driver 1900
    driver 1900 walk
    driver 1900 2100
    push 20:00
    list 19:00
    plan 19:00 walk
    plan 5am
    push driver 1900
    """
  printed = """
    Transport (rest 9h, walk 15m)
      Driver 1900  not out
      Push         not out
      Jo Lister    not out
    Planning (rest 10h, walk 10m)
      Al Webb  not out
    Whole crew: nobody is out yet.
    Type a name or a department and its out time, or help.
      Driver 1900  not out
    Whole crew: nobody is out yet.
    Nothing entered: "driver 1900 walk" isn't on the list. Type NAME TIME, or help.
      Driver 1900  out 21:00  counts as 21:00  call 06:00 tomorrow
    Whole crew: earliest call 06:00 tomorrow so far, with 3 not out.
      Push  out 20:00  counts as 20:00  call 05:00 tomorrow
    Whole crew: earliest call 06:00 tomorrow so far, with 2 not out.
      Jo Lister  out 19:00  counts as 19:00  call 04:00 tomorrow
    Whole crew: earliest call 06:00 tomorrow so far, with 1 not out.
      Al Webb  out 19:00 + 10m walk  counts as 19:15  call 05:15 tomorrow
    Whole crew: earliest call 06:00 tomorrow. Everyone is out.
      Driver 1900: FORCED by 1h
      Al Webb: FORCED by 15m
    Whole crew: earliest call 06:00 tomorrow. Everyone is out.
    Plan 05:00 tomorrow: 2 forced, 0 pushed. Earliest general call 06:00 tomorrow, set by Driver 1900.
      Driver 1900  out 21:00  counts as 21:00  call 06:00 tomorrow
        due 06:00 tomorrow, pushed by 1h
    Whole crew: earliest call 06:00 tomorrow. Everyone is out.
    Plan 05:00 tomorrow: 1 forced, 1 pushed. Earliest general call 05:15 tomorrow, set by Al Webb.

    Transport (rest 9h, walk 15m)
      Driver 1900  out 21:00  counts as 21:00  call 06:00 tomorrow
        due 06:00 tomorrow, pushed by 1h
      Push         out 20:00  counts as 20:00  call 05:00 tomorrow
        due 05:00 tomorrow
      Jo Lister    out 19:00  counts as 19:00  call 04:00 tomorrow
        due 05:00 tomorrow
    Planning (rest 10h, walk 10m)
      Al Webb  out 19:00 + 10m walk  counts as 19:15  call 05:15 tomorrow
        due 05:00 tomorrow, FORCED by 15m
    Whole crew: earliest call 06:00 tomorrow. Everyone is out.
    Plan 05:00 tomorrow: 1 forced, 1 pushed. Earliest general call 05:15 tomorrow, set by Al Webb.
    """
  expect_session(crew_file, input, printed)
}

test "a comment that isn't a valid heading ends nothing, and a bare length isn't a rest"
    with scenarios {
  crew_file = settings + """
    # Grip: rest 12h, walk 30m
    Grip: rest 10h, walk 30m
      Andy Bell, 12h
      # 1 Eve Stone
    # Camera: rest 12h
      Ana Ruiz,rest11h
      Ben Okafor
    """
  input = """
    grip 19:00
    eve 19:00
    """
  printed = """
    Grip (rest 10h, walk 30m)
      Andy Bell, 12h       not out
      Ana Ruiz (rest 11h)  not out
      Ben Okafor           not out
    Whole crew: nobody is out yet.
    Type a name or a department and its out time, or help.
      Andy Bell, 12h       out 19:00  counts as 19:00  call 05:00 tomorrow
      Ana Ruiz (rest 11h)  out 19:00  counts as 19:00  call 06:00 tomorrow
      Ben Okafor           out 19:00  counts as 19:00  call 05:00 tomorrow
    Whole crew: earliest call 06:00 tomorrow. Everyone is out.
    Nothing entered: "eve" isn't on the list. Type NAME TIME, or help.

    Grip (rest 10h, walk 30m)
      Andy Bell, 12h       out 19:00  counts as 19:00  call 05:00 tomorrow
      Ana Ruiz (rest 11h)  out 19:00  counts as 19:00  call 06:00 tomorrow
      Ben Okafor           out 19:00  counts as 19:00  call 05:00 tomorrow
    Whole crew: earliest call 06:00 tomorrow. Everyone is out.
    """
  expect_session(crew_file, input, printed)
}

test "help lists the commands, and a call may be today or in two days" with scenarios {
  crew_file = settings + """
    Standby: rest 0m, walk 0m
      Jo Park
    Cast: rest 34h, walk 0m
      Eve Stone
    """
  input = """
    help
    jo 19:04
    eve 19:04
    """
  printed = """
    Standby (rest 0m, walk 0m)
      Jo Park  not out
    Cast (rest 34h, walk 0m)
      Eve Stone  not out
    Whole crew: nobody is out yet.
    Type a name or a department and its out time, or help.
    NAME TIME        mark a person or a whole department out, at 19:07, 1907 or 7:07pm
    NAME TIME walk   the same, for a walking wrap
    NAME             show their call again
    clear NAME       take back a time that was entered by mistake
    plan TIME        set or change tomorrow's general call, and check the wrap against it
    plan             check it again
    push NAME        let a person or a department come in late, so that they aren't forced
    unpush NAME      take that back
    list             show the whole crew
    done             show the whole crew, and leave
    The start of a first name or a surname will do, if it fits only one name.
    On a terminal, Tab completes a name, and the right arrow takes a suggestion.
      Jo Park  out 19:04  counts as 19:00  call 19:15 today
    Whole crew: earliest call 19:15 today so far, with 1 not out.
      Eve Stone  out 19:04  counts as 19:00  call 05:00 in 2 days
    Whole crew: earliest call 05:00 in 2 days. Everyone is out.

    Standby (rest 0m, walk 0m)
      Jo Park  out 19:04  counts as 19:00  call 19:15 today
    Cast (rest 34h, walk 0m)
      Eve Stone  out 19:04  counts as 19:00  call 05:00 in 2 days
    Whole crew: earliest call 05:00 in 2 days. Everyone is out.
    """
  expect_session(crew_file, input, printed)
}

test "the whole crew's call comes back down when a time is overwritten or cleared" with scenarios {
  crew_file = settings + """
    Camera: rest 11h, walk 20m
      Ana Ruiz
      Ben Okafor
    Grip: rest 10h, walk 30m
      Andy Bell
    """
  input = """
    plan 07:00
    ben 20:30
    ana 22:00
    ana 19:00
    y
    clear ben
    y
    clear ana
    y
    """
  printed = """
    Camera (rest 11h, walk 20m)
      Ana Ruiz    not out
      Ben Okafor  not out
    Grip (rest 10h, walk 30m)
      Andy Bell  not out
    Whole crew: nobody is out yet.
    Type a name or a department and its out time, or help.
      Camera: out by 20:05, or 19:45 walking
      Grip: out by 21:05, or 20:35 walking
    Whole crew: nobody is out yet.
    Plan 07:00 tomorrow: 0 forced, 0 pushed.
      Ben Okafor  out 20:30  counts as 20:30  call 07:30 tomorrow
        due 07:00 tomorrow, FORCED by 30m
    Whole crew: earliest call 07:30 tomorrow so far, with 2 not out.
    Plan 07:00 tomorrow: 1 forced, 0 pushed. Earliest general call 07:30 tomorrow, set by Ben Okafor.
      Ana Ruiz  out 22:00  counts as 22:00  call 09:00 tomorrow
        due 07:00 tomorrow, FORCED by 2h
    Whole crew: earliest call 09:00 tomorrow so far, with 1 not out.
    Plan 07:00 tomorrow: 2 forced, 0 pushed. Earliest general call 09:00 tomorrow, set by Ana Ruiz.
    Ana Ruiz is already out at 22:00.
    Overwrite with 19:00? [y/n]
      Ana Ruiz  out 19:00  counts as 19:00  call 06:00 tomorrow
        due 07:00 tomorrow
    Whole crew: earliest call 07:30 tomorrow so far, with 1 not out.
    Plan 07:00 tomorrow: 1 forced, 0 pushed. Earliest general call 07:30 tomorrow, set by Ben Okafor.
    Ben Okafor is already out at 20:30.
    Clear this time? [y/n]
      Ben Okafor  not out
    Whole crew: earliest call 06:00 tomorrow so far, with 2 not out.
    Plan 07:00 tomorrow: 0 forced, 0 pushed. Earliest general call 06:00 tomorrow, set by Ana Ruiz.
    Ana Ruiz is already out at 19:00.
    Clear this time? [y/n]
      Ana Ruiz  not out
    Whole crew: nobody is out yet.
    Plan 07:00 tomorrow: 0 forced, 0 pushed.

    Camera (rest 11h, walk 20m)
      Ana Ruiz    not out
      Ben Okafor  not out
    Grip (rest 10h, walk 30m)
      Andy Bell  not out
    Whole crew: nobody is out yet.
    Plan 07:00 tomorrow: 0 forced, 0 pushed.
    """
  expect_session(crew_file, input, printed)
}

test "the earliest general call is set only by those who have no push" with scenarios {
  crew_file = settings + """
    Camera: rest 11h, walk 20m
      Ana Ruiz, rest 12h
      Ben Okafor
    Hair: rest 10h, walk 15m, precall 1h30m
      Mia Cole
    """
  input = """
    mia 21:30
    ben 22:00
    ana 21:00
    plan 07:00
    push ana
    push ben
    push hair
    unpush camera
    """
  printed = """
    Camera (rest 11h, walk 20m)
      Ana Ruiz (rest 12h)  not out
      Ben Okafor           not out
    Hair (rest 10h, walk 15m, precall 1h30m)
      Mia Cole  not out
    Whole crew: nobody is out yet.
    Type a name or a department and its out time, or help.
      Mia Cole  out 21:30  counts as 21:30  call 07:30 tomorrow
    Whole crew: earliest call 07:30 tomorrow so far, with 2 not out.
      Ben Okafor  out 22:00  counts as 22:00  call 09:00 tomorrow
    Whole crew: earliest call 09:00 tomorrow so far, with 1 not out.
      Ana Ruiz (rest 12h)  out 21:00  counts as 21:00  call 09:00 tomorrow
    Whole crew: earliest call 09:00 tomorrow. Everyone is out.
      Ana Ruiz: FORCED by 2h
      Ben Okafor: FORCED by 2h
      Mia Cole: FORCED by 2h
    Whole crew: earliest call 09:00 tomorrow. Everyone is out.
    Plan 07:00 tomorrow: 3 forced, 0 pushed. Earliest general call 09:00 tomorrow, set by Ana Ruiz and 2 more.
      Ana Ruiz (rest 12h)  out 21:00  counts as 21:00  call 09:00 tomorrow
        due 09:00 tomorrow, pushed by 2h
    Whole crew: earliest call 09:00 tomorrow. Everyone is out.
    Plan 07:00 tomorrow: 2 forced, 1 pushed. Earliest general call 09:00 tomorrow, set by Ben Okafor and 1 more.
      Ben Okafor  out 22:00  counts as 22:00  call 09:00 tomorrow
        due 09:00 tomorrow, pushed by 2h
    Whole crew: earliest call 09:00 tomorrow. Everyone is out.
    Plan 07:00 tomorrow: 1 forced, 2 pushed. Earliest general call 09:00 tomorrow, set by Mia Cole.
      Mia Cole  out 21:30  counts as 21:30  call 07:30 tomorrow
        due 07:30 tomorrow, pushed by 2h
    Whole crew: earliest call 09:00 tomorrow. Everyone is out.
    Plan 07:00 tomorrow: 0 forced, 3 pushed.
      Ana Ruiz (rest 12h)  out 21:00  counts as 21:00  call 09:00 tomorrow
        due 07:00 tomorrow, FORCED by 2h
      Ben Okafor           out 22:00  counts as 22:00  call 09:00 tomorrow
        due 07:00 tomorrow, FORCED by 2h
    Whole crew: earliest call 09:00 tomorrow. Everyone is out.
    Plan 07:00 tomorrow: 2 forced, 1 pushed. Earliest general call 09:00 tomorrow, set by Ana Ruiz and 1 more.

    Camera (rest 11h, walk 20m)
      Ana Ruiz (rest 12h)  out 21:00  counts as 21:00  call 09:00 tomorrow
        due 07:00 tomorrow, FORCED by 2h
      Ben Okafor           out 22:00  counts as 22:00  call 09:00 tomorrow
        due 07:00 tomorrow, FORCED by 2h
    Hair (rest 10h, walk 15m, precall 1h30m)
      Mia Cole  out 21:30  counts as 21:30  call 07:30 tomorrow
        due 07:30 tomorrow, pushed by 2h
    Whole crew: earliest call 09:00 tomorrow. Everyone is out.
    Plan 07:00 tomorrow: 2 forced, 1 pushed. Earliest general call 09:00 tomorrow, set by Ana Ruiz and 1 more.
    """
  expect_session(crew_file, input, printed)
}

test "a push that comes before the out time counts only under a plan that's too early"
    with scenarios {
  crew_file = settings + """
    Camera: rest 11h, walk 20m
      Ana Ruiz
    Hair: rest 10h, walk 15m, precall 1h30m
      Mia Cole
    """
  input = """
    plan 07:00
    push mia
    mia 22:00
    ana 21:00
    plan 08:00
    plan 09:30
    plan 06:00
    unpush mia
    """
  printed = """
    Camera (rest 11h, walk 20m)
      Ana Ruiz  not out
    Hair (rest 10h, walk 15m, precall 1h30m)
      Mia Cole  not out
    Whole crew: nobody is out yet.
    Type a name or a department and its out time, or help.
      Camera: out by 20:05, or 19:45 walking
      Hair: out by 19:35, or 19:20 walking
    Whole crew: nobody is out yet.
    Plan 07:00 tomorrow: 0 forced, 0 pushed.
      Mia Cole  not out
    Whole crew: nobody is out yet.
    Plan 07:00 tomorrow: 0 forced, 0 pushed.
      Mia Cole  out 22:00  counts as 22:00  call 08:00 tomorrow
        due 08:00 tomorrow, pushed by 2h30m
    Whole crew: earliest call 08:00 tomorrow so far, with 1 not out.
    Plan 07:00 tomorrow: 0 forced, 1 pushed.
      Ana Ruiz  out 21:00  counts as 21:00  call 08:00 tomorrow
        due 07:00 tomorrow, FORCED by 1h
    Whole crew: earliest call 08:00 tomorrow. Everyone is out.
    Plan 07:00 tomorrow: 1 forced, 1 pushed. Earliest general call 08:00 tomorrow, set by Ana Ruiz.
    Whole crew: earliest call 08:00 tomorrow. Everyone is out.
    Plan 08:00 tomorrow: 0 forced, 1 pushed. Earliest general call 08:00 tomorrow, set by Ana Ruiz.
    Whole crew: earliest call 08:00 tomorrow. Everyone is out.
    Plan 09:30 tomorrow: 0 forced, 0 pushed. Earliest general call 08:00 tomorrow, set by Ana Ruiz.
      Ana Ruiz: FORCED by 2h
    Whole crew: earliest call 08:00 tomorrow. Everyone is out.
    Plan 06:00 tomorrow: 1 forced, 1 pushed. Earliest general call 08:00 tomorrow, set by Ana Ruiz.
      Mia Cole  out 22:00  counts as 22:00  call 08:00 tomorrow
        due 04:30 tomorrow, FORCED by 3h30m
    Whole crew: earliest call 08:00 tomorrow. Everyone is out.
    Plan 06:00 tomorrow: 2 forced, 0 pushed. Earliest general call 09:30 tomorrow, set by Mia Cole.

    Camera (rest 11h, walk 20m)
      Ana Ruiz  out 21:00  counts as 21:00  call 08:00 tomorrow
        due 06:00 tomorrow, FORCED by 2h
    Hair (rest 10h, walk 15m, precall 1h30m)
      Mia Cole  out 22:00  counts as 22:00  call 08:00 tomorrow
        due 04:30 tomorrow, FORCED by 3h30m
    Whole crew: earliest call 08:00 tomorrow. Everyone is out.
    Plan 06:00 tomorrow: 2 forced, 0 pushed. Earliest general call 09:30 tomorrow, set by Mia Cole.
    """
  expect_session(crew_file, input, printed)
}

test "a department's name covers nobody in one whose name only begins with it" with scenarios {
  crew_file = settings + """
    Unit 1: rest 10h, walk 20m
      Pat One
    Unit 10: rest 10h, walk 20m
      Pat Ten
      Sam Ten, rest 12h
    Unit 11: rest 10h, walk 20m
      Sam Eleven
    """
  input = """
    plan 06:00
    unit 1 20:00 walk
    unit 10 19:00
    clear unit 1
    y
    plan
    """
  printed = """
    Unit 1 (rest 10h, walk 20m)
      Pat One  not out
    Unit 10 (rest 10h, walk 20m)
      Pat Ten             not out
      Sam Ten (rest 12h)  not out
    Unit 11 (rest 10h, walk 20m)
      Sam Eleven  not out
    Whole crew: nobody is out yet.
    Type a name or a department and its out time, or help.
      Unit 1: out by 20:05, or 19:45 walking
      Unit 10: out by 20:05, or 19:45 walking
      Sam Ten: out by 18:05, or 17:45 walking
      Unit 11: out by 20:05, or 19:45 walking
    Whole crew: nobody is out yet.
    Plan 06:00 tomorrow: 0 forced, 0 pushed.
      Pat One  out 20:00 + 20m walk  counts as 20:15  call 06:15 tomorrow
        due 06:00 tomorrow, FORCED by 15m
    Whole crew: earliest call 06:15 tomorrow so far, with 3 not out.
    Plan 06:00 tomorrow: 1 forced, 0 pushed. Earliest general call 06:15 tomorrow, set by Pat One.
      Pat Ten             out 19:00  counts as 19:00  call 05:00 tomorrow
        due 06:00 tomorrow
      Sam Ten (rest 12h)  out 19:00  counts as 19:00  call 07:00 tomorrow
        due 06:00 tomorrow, FORCED by 1h
    Whole crew: earliest call 07:00 tomorrow so far, with 1 not out.
    Plan 06:00 tomorrow: 2 forced, 0 pushed. Earliest general call 07:00 tomorrow, set by Sam Ten.
    Pat One is already out at 20:00 + 20m walk.
    Clear this time? [y/n]
      Pat One  not out
    Whole crew: earliest call 07:00 tomorrow so far, with 2 not out.
    Plan 06:00 tomorrow: 1 forced, 0 pushed. Earliest general call 07:00 tomorrow, set by Sam Ten.
      Sam Ten: FORCED by 1h
      Unit 1: out by 20:05, or 19:45 walking
      Unit 11: out by 20:05, or 19:45 walking
    Whole crew: earliest call 07:00 tomorrow so far, with 2 not out.
    Plan 06:00 tomorrow: 1 forced, 0 pushed. Earliest general call 07:00 tomorrow, set by Sam Ten.

    Unit 1 (rest 10h, walk 20m)
      Pat One  not out
    Unit 10 (rest 10h, walk 20m)
      Pat Ten             out 19:00  counts as 19:00  call 05:00 tomorrow
        due 06:00 tomorrow
      Sam Ten (rest 12h)  out 19:00  counts as 19:00  call 07:00 tomorrow
        due 06:00 tomorrow, FORCED by 1h
    Unit 11 (rest 10h, walk 20m)
      Sam Eleven  not out
    Whole crew: earliest call 07:00 tomorrow so far, with 2 not out.
    Plan 06:00 tomorrow: 1 forced, 0 pushed. Earliest general call 07:00 tomorrow, set by Sam Ten.
    """
  expect_session(crew_file, input, printed)
}
