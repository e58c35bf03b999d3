# Wrap Out Times Desk

Type each crew member's out time at wrap, and it replies with their earliest legal call, and the whole crew's. Give it tomorrow's general call, and it says who'd be forced and how far to move the day.

    stet build -o tmp/wrapdesk
    tmp/wrapdesk example-crew.txt

It lists the crew by department, and then takes one entry on each line:

    out> ana 19:07 walk
      Ana Ruiz  out 19:07 + 20m walk  counts as 19:30  call 06:30 tomorrow
    Whole crew: earliest call 06:30 tomorrow so far, with 4 not out.
    out> grip 00:04
      Andy Bell  out 00:04 tomorrow  counts as 00:00 tomorrow  call 10:00 tomorrow
      Zoë Li     out 00:04 tomorrow  counts as 00:00 tomorrow  call 10:00 tomorrow
    Whole crew: earliest call 10:00 tomorrow so far, with 2 not out.

| Type | To |
|-|-|
| `NAME TIME` | mark a person or a whole department out. It asks before overwriting a time |
| `NAME TIME walk` | do the same for a walking wrap. `w` is enough |
| `NAME` | show their call again |
| `clear NAME` | take back a time that was entered by mistake. It asks first |
| `plan TIME` | set or change tomorrow's general call, and print the report |
| `plan` | print the report again |
| `push NAME` | let a person or a department come in late, so that they aren't forced |
| `unpush NAME` | take that back |
| `list`, `help` | show the whole crew, or these commands |
| `done`, or Ctrl-D | print the whole sheet, and leave. Nothing is saved |

A time is `19:07`, `1907` or `7:07pm`. At the start of a line, a name completes as you type it, and the right arrow accepts it. Tab completes a first name, a surname or a department, and the start of one is enough if it fits only one name. What follows a hyphen counts as a later word, so `jones` fits Mary Smith-Jones as well as Tom Jones, and with both in the crew it enters nothing. The apostrophes `'`, `’` and `‘` count as the same, and names are shown as they're written. Entries can be piped in too.

`push`, `unpush` or `clear` with only a time after it, walking or not, changes nothing, and the desk says that it takes a name. So `push 08:00` doesn't mark Pushpa out. A whole name still comes first: it does mark out someone who is called just Push. Other commands have no such rule, so `list 19:00` marks out a Lister, and `plan 19:00 walk` a Planning department.

At a question, `y`, `yes`, `n` and `no` answer it. On a terminal, Enter alone is a no, however soon it comes. Any other line drops the entry that was asked about: the desk says that the question wasn't answered, and takes the line as the next entry. A bracketed paste, which most terminals send, waits at a question for the keyboard. A plain paste, as from `tmux paste-buffer` without `-p`, can't be told from typing. So a `y` in it is a yes, and a blank line or a Windows line end just after a question is a no. A terminal that can't edit lines, as with `TERM=dumb`, takes answers as a pipe does, where Enter alone isn't one.

To record a terminal session, run the desk under `script`:

    script -c 'tmp/wrapdesk example-crew.txt' wrap.log

On macOS that's `script wrap.log tmp/wrapdesk example-crew.txt`. Read it back with `cat wrap.log`. On a terminal, don't use `| tee`, which shows replies out of line and can end the desk at Ctrl-C, or `> file`, which keeps them off the screen.

## Checking against tomorrow's plan

A person is due at the plan less their department's precall, and is forced if that's before their earliest call. With the crew file in the next section:

    out> plan 07:00
      Camera: out by 20:05, or 19:45 walking
      Hair: out by 19:35, or 19:20 walking
    Whole crew: nobody is out yet.
    Plan 07:00 tomorrow: 0 forced, 0 pushed.
    out> mia 21:00
      Mia Cole  out 21:00  counts as 21:00  call 07:00 tomorrow
        due 05:30 tomorrow, FORCED by 1h30m
    Whole crew: earliest call 07:00 tomorrow so far, with 2 not out.
    Plan 07:00 tomorrow: 1 forced, 0 pushed. Earliest general call 08:30 tomorrow, set by Mia Cole.
    out> push mia
      Mia Cole  out 21:00  counts as 21:00  call 07:00 tomorrow
        due 07:00 tomorrow, pushed by 1h30m
    Whole crew: earliest call 07:00 tomorrow so far, with 2 not out.
    Plan 07:00 tomorrow: 0 forced, 1 pushed.

A plan is always tomorrow, and on a quarter hour. The report lists the forced, worst first. Then it gives each department that's still working its "out by" time, the last minute that you can enter without forcing it. Someone with their own rest goes by a line of their own. The earliest general call is the first that would force nobody who is out. Someone with a push is due as planned or at their earliest call, whichever is later, until you `unpush` them.

## The crew file

    first call: 07:00
    grace: 5m

    Camera: rest 11h, walk 20m
      Ana Ruiz
      Ben Okafor
    Hair: rest 10h, walk 15m, precall 1h30m
      Mia Cole

An out time at or before `first call` is taken to be after midnight. `grace` is from 0m to 14m. Each department has its rest period and its allowance for a walking wrap, with its people indented below. If it comes in ahead of the general call, its line ends with a precall, in whole quarter hours up to 12h.

A line that begins with `#` is a comment, unless a digit follows at once. `#1 Eve Stone` and `#2 Camera` are names, `#` and all, while `# 1 Eve Stone` is a comment. To leave a department out for the day, comment out its people as well as its line. A comment that would be a valid department's line, without its leading `#` signs and spaces, ends the department above, and a person between it and the next department is refused. One that wouldn't be valid, such as `# Camera` or `# Camera: rest 12h`, ends nothing, so the people below it are in the department above.

The desk doesn't know the date. On the night that the clocks go forward, add an hour to each rest period, including people's own.

### A longer rest for one person

End their line with a rest of their own:

    Camera: rest 11h, walk 20m
      Ana Ruiz, rest 12h
      Ben Okafor

Their earliest call is worked out with it, and their row shows it. Under a plan, they have their own "out by" time, and the department's is for the others:

    out> plan 07:00
      Camera: out by 20:05, or 19:45 walking
      Ana Ruiz: out by 19:05, or 18:45 walking
    Whole crew: nobody is out yet.
    Plan 07:00 tomorrow: 0 forced, 0 pushed.
    out> camera 19:00
      Ana Ruiz (rest 12h)  out 19:00  counts as 19:00  call 07:00 tomorrow
        due 07:00 tomorrow
      Ben Okafor           out 19:00  counts as 19:00  call 06:00 tomorrow
        due 07:00 tomorrow
    Whole crew: earliest call 07:00 tomorrow. Everyone is out.
    Plan 07:00 tomorrow: 0 forced, 0 pushed. Earliest general call 07:00 tomorrow, set by Ana Ruiz.

They keep their department's allowance and precall, and marking it out, clearing it or pushing it covers them. The rest isn't part of their name, so you still type `Ana Ruiz`.

A line gives a rest when the first word after its last comma is "rest", in any case. Other commas stay in the name, as in `Sam Park, Jr., rest 12h`. The file is refused if the length is missing, can't be read or is shorter than the department's. One that equals the department's is the same as none.

So that a rest can't be taken for part of a name, the file is also refused if what's left of the line has both a digit and the word "rest", in any case and with no letter on either side. That covers `Ana Ruiz (rest 12h)`, `Ana Ruiz, rest: 12h` and `Ana Ruiz, rest 12h, walk 10m`, while `Jo, Rest-Smith` and `Forrest 2` are names. It takes both: `Ana Ruiz, 12h` and `Ana Ruiz (rest twelve hours)` are only names, and get the department's rest.

## What's proved, and what's tested

The proofs are about the figures and the sheet. Reading them from text and printing them are only tested, as the last list says.

Proved, for every out time, rest period, allowance and grace:
- The effective out time is the out time, plus the allowance on a walking wrap, rounded up to the quarter hour, or down to one if it's within the grace after it.
- A person's call is the first quarter hour that's a full rest after that, and isn't before they leave. So nobody loses more of their real rest than the grace minutes.
- A later out time never gives an earlier call, and nor does a walking wrap or a longer rest.
- Clock times keep their order across midnight, for 24 hours from the first call. After that you have to add 24 to the hour, even for an "out by" time. With a first call of 07:00, "10:05 tomorrow" is `34:05`, and `10:05` is today.
- The whole crew's call is the first one that's legal for everyone who is out.

Proved, for every plan, precall and push:
- Someone who is out is due at the plan less their precall. If that's before their earliest call, they're forced by the difference. With a push, they're due at their earliest call instead, and aren't forced.
- The list of the forced has all of them and nobody else, worst first.
- The earliest general call is the first quarter hour that forces nobody who is out. It's "set by" just those whom a quarter hour less would force.
- Someone with no push who leaves at their "out by" time isn't forced, and a minute later they are. That time is after the first call, and there's none only if every out time would force them.
- For "out by" times, a department's people who are still working are grouped by their rest. Anyone with their own goes under their own name, and the others under the department's. That each group's time is worked out with its own rest is only tested.
- No plan, precall or push changes anyone's out time or earliest call.

Proved, for every crew file that's accepted:
- No two people or departments share a name. A whole name finds just that person or department, even one with nobody in it.
- Everyone in a department has the same allowance and precall, and at least its rest.
- One person's rest never changes another's earliest call. It's proved that reading a person's line gives them the rest that's found on it, or else their department's, and changes nobody above them. That a rest isn't carried on to the people below is only tested.
- The sheet starts with everyone who was read from the file, nobody out, and no plan or push.

Proved, for every line and answer:
- An entry marks out everyone whom its name covers, and nobody else. If any of them already has a time, the desk asks first, and changes nothing yet. It asks before clearing a time too.
- A yes overwrites or clears just the times of the name that was asked about. A no keeps every entered time, but if a department was being marked out, its other people still are. A question that isn't answered changes nothing.
- An answer settles only the question that it was given to. Only y or yes is a yes, and only n or no is a no, or Enter alone on a terminal. Any other line that's read at a question is kept as an entry.
- A plan that's on the quarter hour changes only the plan. Once there is one, `push` and `unpush` change only the pushes of those whom the name covers.
- Nothing else changes the sheet.
- Each entry that reaches the desk gets a reply, until `done` or the end of the input. The reply is made after any change to the sheet.
- Nothing in a crew file or a typed line can crash the code that reads it, keeps the sheet or words the reply, short of running out of memory. That doesn't cover the libraries for input, output and line editing.

Only tested:
- Reading everyone in the crew file with the right name and figures, including whether a line gives a rest, has one that misses the form, is a comment or ends a department.
- Reading a typed line into a command, a name and a time, including that `push 08:00` is no entry.
- Which spellings count as the same name, whom a part of a name fits, and completion.
- All that's printed: that each reply, question, report and sheet shows the right people with the right figures. That includes the counts on the "Plan" line, and the order of ties and of "out by" lines.
- That every line which is typed, pasted or piped in reaches the desk.
- That a typed yes or no is taken as one, that a line which isn't an answer comes next, the keys on a terminal, and the exit codes.

Besides examples, the tests compare all that a generated session prints with a slow model. Those sessions use people's own rests, `clear`, precalls, plans, pushes, each way of writing a time, parts of names, unanswered questions and stray answers. Generated crews, with empty departments and with names that begin alike or read like times, check who is marked out and when. Generated crew files try the ways to write a rest, to number a name and to comment a line out, and surnames with apostrophes and hyphens. Other tests type and paste generated lines on a simulated terminal, and run a crew of 3,000 through the built program, with a plan and without, and with half of them on their own rest. No rule rests on a check at run time.
