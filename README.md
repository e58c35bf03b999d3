# Wrap Out Times Desk

Type each crew member's out time at wrap, and it replies with their earliest legal call, and the whole crew's. Give it tomorrow's general call, and it says who'd be forced and how far to move the day.

    stet build -o tmp/wrapdesk
    tmp/wrapdesk example-crew.txt

It lists the crew by department, and then takes one entry on each line:

    out> ana 19:07 walk
      Ana Ruiz  out 19:07 + 20m walk  counts as 19:30  call 06:30 tomorrow
    Whole crew: earliest call 06:30 tomorrow so far, with 4 not out.
    out> grip 00:04
      Andy Bell  out 00:04 tomorrow  counts as 00:00 tomorrow  call 10:00 tomorrow
      Zoë Li     out 00:04 tomorrow  counts as 00:00 tomorrow  call 10:00 tomorrow
    Whole crew: earliest call 10:00 tomorrow so far, with 2 not out.

| Type | To |
|-|-|
| `NAME TIME` | mark a person or a whole department out. It asks before overwriting a time |
| `NAME TIME walk` | do the same for a walking wrap. `w` is enough |
| `NAME` | show their call again |
| `clear NAME` | take back a time that was entered by mistake. It asks first |
| `plan TIME` | set or change tomorrow's general call, and print the report |
| `plan` | print the report again |
| `push NAME` | let a person or a department come in late, so that they aren't forced |
| `unpush NAME` | take that back |
| `list`, `help` | show the whole crew, or these commands |
| `done`, or Ctrl-D | print the whole sheet, and leave. Nothing is saved |

A time is `19:07`, `1907` or `7:07pm`. At the start of a line, a name completes as you type it, and the right arrow accepts it. Tab completes a first name, a surname or a department, and the start of one is enough if it fits only one name. Entries can be piped in too.

To record a terminal session, run the desk under `script`:

    script -c 'tmp/wrapdesk example-crew.txt' wrap.log

On macOS that's `script wrap.log tmp/wrapdesk example-crew.txt`. Read it back with `cat wrap.log`. On a terminal, don't use `| tee`, which shows replies out of line and can end the desk at Ctrl-C, or `> file`, which keeps them off the screen.

## Checking against tomorrow's plan

A person is due at the plan less their department's precall, and is forced if that's before their earliest call. With the crew file in the next section:

    out> plan 07:00
      Camera: out by 20:05, or 19:45 walking
      Hair: out by 19:35, or 19:20 walking
    Whole crew: nobody is out yet.
    Plan 07:00 tomorrow: 0 forced, 0 pushed.
    out> mia 21:00
      Mia Cole  out 21:00  counts as 21:00  call 07:00 tomorrow
        due 05:30 tomorrow, FORCED by 1h30m
    Whole crew: earliest call 07:00 tomorrow so far, with 2 not out.
    Plan 07:00 tomorrow: 1 forced, 0 pushed. Earliest general call 08:30 tomorrow, set by Mia Cole.
    out> push mia
      Mia Cole  out 21:00  counts as 21:00  call 07:00 tomorrow
        due 07:00 tomorrow, pushed by 1h30m
    Whole crew: earliest call 07:00 tomorrow so far, with 2 not out.
    Plan 07:00 tomorrow: 0 forced, 1 pushed.

A plan is always tomorrow, and on a quarter hour. The report lists the forced, worst first. Then it gives each department that's still working its "out by" time, the last minute that you can enter without forcing it. Someone with their own rest goes by a line of their own. The earliest general call is the first that would force nobody who is out. Someone with a push is due as planned or at their earliest call, whichever is later, until you `unpush` them.

## The crew file

    first call: 07:00
    grace: 5m

    Camera: rest 11h, walk 20m
      Ana Ruiz
      Ben Okafor
    Hair: rest 10h, walk 15m, precall 1h30m
      Mia Cole

An out time at or before `first call` is taken to be after midnight. `grace` is from 0m to 14m. Each department has its rest period and its allowance for a walking wrap, with its people indented below. If it comes in ahead of the general call, its line ends with a precall, in whole quarter hours up to 12h. A line that begins with `#` is a comment.

The desk doesn't know the date. On the night that the clocks go forward, add an hour to each rest period, including people's own.

### A longer rest for one person

End their line with a rest of their own:

    Camera: rest 11h, walk 20m
      Ana Ruiz, rest 12h
      Ben Okafor

Their earliest call is worked out with it, and their row shows it. Under a plan, they have their own "out by" time, and the department's is for the others:

    out> plan 07:00
      Camera: out by 20:05, or 19:45 walking
      Ana Ruiz: out by 19:05, or 18:45 walking
    Whole crew: nobody is out yet.
    Plan 07:00 tomorrow: 0 forced, 0 pushed.
    out> camera 19:00
      Ana Ruiz (rest 12h)  out 19:00  counts as 19:00  call 07:00 tomorrow
        due 07:00 tomorrow
      Ben Okafor           out 19:00  counts as 19:00  call 06:00 tomorrow
        due 07:00 tomorrow
    Whole crew: earliest call 07:00 tomorrow. Everyone is out.
    Plan 07:00 tomorrow: 0 forced, 0 pushed. Earliest general call 07:00 tomorrow, set by Ana Ruiz.

They keep their department's allowance and precall, and marking it out, clearing it or pushing it covers them. The rest isn't part of their name, so you still type `Ana Ruiz`.

A line gives a rest when the first word after its last comma is "rest", in any case. Other commas stay in the name, as in `Sam Park, Jr., rest 12h`. The file is refused if the length is missing, can't be read or is shorter than the department's. One that equals the department's is the same as none.

## What's proved, and what's tested

Proved, for every out time, rest period, allowance and grace:
- The effective out time is the out time, plus the allowance on a walking wrap, rounded up to the quarter hour, or down to one if it's within the grace after it.
- A person's call is the first quarter hour that's a full rest after that, and isn't before they leave. So nobody loses more of their real rest than the grace minutes.
- A later out time never gives an earlier call, and nor does a walking wrap or a longer rest. Clock times keep their order across midnight, for 24 hours from the first call.
- The whole crew's call is the first one that's legal for everyone who is out.

Proved, for every plan, precall and push:
- Someone who is out is due at the plan less their precall, or with a push, at their earliest call if that's later. They count as forced just when they're due before their earliest call, and by the difference, so never with a push.
- The report's list of the forced has all of them and nobody else, worst first.
- The earliest general call is the first quarter hour that forces nobody, and is set by just those whom a quarter hour less would force.
- Someone with no push who leaves at their "out by" time isn't forced, and a minute later they are. That time is after the first call, and there's none only if every out time would force them.
- Everyone who is still working in a department has an "out by" worked out on their own terms, under their name if they have their own rest, and otherwise under the department's. There's none on any other terms.
- No plan, precall or push changes anyone's out time or earliest call.

Proved, for every crew, line and answer:
- In a crew file that's accepted, no two people or departments share a name, and everyone in a department has the same allowance and precall, and at least its rest. The sheet starts with all of them on it, nobody out, and no plan or push. Looking up a whole name finds just that name, even if it's a department with nobody in it.
- A person's rest is the one that was read from their own line, or their department's if none was. No other person's line changes their terms, so one person's rest never changes another's earliest call.
- An entry for a name that has no time yet marks out everyone whom it covers, at the time that was read, and nobody else. If any of them has a time, the desk asks, and changes nothing yet. It asks before clearing a time too.
- A plan that's on the quarter hour changes only the plan. Once there is one, `push` and `unpush` change only the pushes of those whom the name covers. No other line changes the sheet, and no answer changes the plan or a push.
- A yes overwrites or clears just the times of the name that was asked about. A no keeps every entered time, and after an entry, marks out the rest of that department. A question that isn't answered changes nothing.
- The desk is only given a yes if the answer that was read is y or yes, and a no if it's n or no, or if the terminal's prompt reported that answer. An answer settles only the question that it was given to.
- Each line that's taken as an entry goes to the desk, until `done` or the end of the input, and every reply is printed. Only a line that's read as blank gets no reply. A reply's calls are taken from the sheet as that line or answer leaves it.
- Nothing in a crew file or a typed line can crash the code that reads it, keeps the sheet or words the reply, short of running out of memory. That doesn't cover the libraries for input, output and line editing.

The proofs stop at the text. These are only tested:
- Reading a line into a command, a name and a time, and reading the right names and figures from the crew file, including whether a line gives a rest.
- Which spellings count as the same name, whom a part of a name fits, and completion.
- The wording of each reply and question, including that each person is shown their own call, due line and "out by" line, and the sheet that's printed at the start and the end.
- The counts on the "Plan" line, the order of the report's ties and "out by" lines, and that it goes through each department once.
- Splitting the input into lines, taking a typed yes or no as one, keeping a line that isn't an answer as the next entry, the keys on a terminal, and the exit codes.

Besides examples, the tests compare all that a generated session prints with a slow model. Those sessions use people's own rests, `clear`, precalls, plans, pushes, each way of writing a time, parts of names, unanswered questions and stray answers. Generated crews, with empty departments and with names that begin alike or read like times, check who is marked out and when. Other tests type on a simulated terminal, and run a crew of 3,000 through the built program, with a plan and without, and with half of them on their own rest. No rule rests on a check at run time.
