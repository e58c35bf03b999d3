# Wrap Out Times Desk

On a film set, the assistant director has to tell each crew member, before they leave, the earliest time at which they can be called back. This terminal program works that out. You type each person's out time at wrap, and the desk replies with their earliest legal call, and with the whole crew's. If you give it tomorrow's general call, it also says who would be short of rest, and how far the day has to move.

## Running a wrap

### 1. Write the crew file

The crew file lists the day's crew by department. This is example-crew.txt, which comes with the project:

    # An out time at or before the first call is taken to be after midnight.
    first call: 07:00
    grace: 5m

    Camera: rest 11h, walk 20m
      Ana Ruiz
      Ben Okafor
    Grip: rest 10h, walk 30m
      Andy Bell
      Zoë Li
    Sound: rest 10h, walk 10m
      Priya Nair

- `first call` is when today's work began. It lets the desk tell which out times are after midnight.
- `grace` is from 0m to 14m. An out time is rounded up to the quarter hour, unless it's within the grace after one. With 5m of grace, 19:05 counts as 19:00, and 19:06 counts as 19:15.
- A department's `rest` is the time off that its people must have, counted from that rounded time.
- Its `walk` is the allowance for a walking wrap, when someone still has gear to return. It's added to the out time before the rounding.
- A department's people are indented below it.

### 2. Start the desk

Build the program, and give it the crew file:

    stet build -o tmp/wrapdesk
    tmp/wrapdesk example-crew.txt

It lists the crew, and waits for your first entry:

    Camera (rest 11h, walk 20m)
      Ana Ruiz    not out
      Ben Okafor  not out
    Grip (rest 10h, walk 30m)
      Andy Bell  not out
      Zoë Li     not out
    Sound (rest 10h, walk 10m)
      Priya Nair  not out
    Whole crew: nobody is out yet.
    Type a name or a department and its out time, or help.

### 3. Enter the out times

As each person leaves, type their name and the time, and add `walk` for a walking wrap. A department's name marks all of its people out at once.

    out> ben 19:04
      Ben Okafor  out 19:04  counts as 19:00  call 06:00 tomorrow
    Whole crew: earliest call 06:00 tomorrow so far, with 4 not out.
    out> ana 19:07 walk
      Ana Ruiz  out 19:07 + 20m walk  counts as 19:30  call 06:30 tomorrow
    Whole crew: earliest call 06:30 tomorrow so far, with 3 not out.
    out> priya 21:00
      Priya Nair  out 21:00  counts as 21:00  call 07:00 tomorrow
    Whole crew: earliest call 07:00 tomorrow so far, with 2 not out.
    out> grip 00:04
      Andy Bell  out 00:04 tomorrow  counts as 00:00 tomorrow  call 10:00 tomorrow
      Zoë Li     out 00:04 tomorrow  counts as 00:00 tomorrow  call 10:00 tomorrow
    Whole crew: earliest call 10:00 tomorrow. Everyone is out.

You can write a time as `19:07`, `1907` or `7:07pm`. The start of a first name, a surname or a department is enough, if it fits only one name. At the start of a line, the desk suggests a name as you type, and the right arrow accepts it. Tab completes a name too.

To correct a time, enter it again. The desk asks before it overwrites one:

    out> ben 19:21
    Ben Okafor is already out at 19:04.
    Overwrite with 19:21? [y/N] y
      Ben Okafor  out 19:21  counts as 19:30  call 06:30 tomorrow
    Whole crew: earliest call 10:00 tomorrow. Everyone is out.

### 4. Print the closing sheet

When you've finished, type `done`. The desk prints the whole sheet, and leaves:

    out> done

    Camera (rest 11h, walk 20m)
      Ana Ruiz    out 19:07 + 20m walk  counts as 19:30  call 06:30 tomorrow
      Ben Okafor  out 19:21             counts as 19:30  call 06:30 tomorrow
    Grip (rest 10h, walk 30m)
      Andy Bell  out 00:04 tomorrow  counts as 00:00 tomorrow  call 10:00 tomorrow
      Zoë Li     out 00:04 tomorrow  counts as 00:00 tomorrow  call 10:00 tomorrow
    Sound (rest 10h, walk 10m)
      Priya Nair  out 21:00  counts as 21:00  call 07:00 tomorrow
    Whole crew: earliest call 10:00 tomorrow. Everyone is out.

The desk saves nothing. To keep a record of the wrap, start it under `script`:

    script -f -c 'tmp/wrapdesk example-crew.txt' wrap.log

The `-f` writes the log as you go. Without it, closing the terminal can lose the last entries. On macOS, the command is `script -F wrap.log tmp/wrapdesk example-crew.txt`. You can read the log back with `cat wrap.log`.

## The commands

| You type | The desk |
|-|-|
| `NAME TIME` | marks a person or a whole department out. It asks before it overwrites a time. |
| `NAME TIME walk` | does the same for a walking wrap. You can shorten `walk` to `w`. |
| `NAME` | shows their call again. |
| `clear NAME` | takes back a time that was entered by mistake. It asks first. |
| `plan TIME` | sets or changes tomorrow's general call, and prints a report on it. |
| `plan` | prints that report again. |
| `push NAME` | lets a person or a department come in later than planned. |
| `unpush NAME` | takes that back. |
| `list` | shows the whole crew. |
| `help` | shows these commands. |
| `done`, or Ctrl-D | prints the closing sheet, and leaves. |

## Checking against tomorrow's plan

The plan is tomorrow's general call, and has to be on a quarter hour. Someone is *forced* if the plan has them due before their earliest call. Start the desk again with `tmp/wrapdesk example-crew.txt`, and give it a plan:

    out> plan 07:00
      Camera: out by 20:05, or 19:45 walking
      Grip: out by 21:05, or 20:35 walking
      Sound: out by 21:05, or 20:55 walking
    Whole crew: nobody is out yet.
    Plan 07:00 tomorrow: 0 forced, 0 pushed.
    out> ana 21:00
      Ana Ruiz  out 21:00  counts as 21:00  call 08:00 tomorrow
        due 07:00 tomorrow, FORCED by 1h
    Whole crew: earliest call 08:00 tomorrow so far, with 4 not out.
    Plan 07:00 tomorrow: 1 forced, 0 pushed. Earliest general call 08:00 tomorrow, set by Ana Ruiz.
    out> push ana
      Ana Ruiz  out 21:00  counts as 21:00  call 08:00 tomorrow
        due 08:00 tomorrow, pushed by 1h
    Whole crew: earliest call 08:00 tomorrow so far, with 4 not out.
    Plan 07:00 tomorrow: 0 forced, 1 pushed.

The report lists anyone who is forced, worst first. Then it gives each department that's still working its "out by" time, which is the last minute that you can enter without forcing it.

If someone is forced, you can move the day or push them. The earliest general call is the first that would force nobody who is out. Someone with a push is due as planned or at their earliest call, whichever is later, until you `unpush` them.

## Precalls, and a longer rest for one person

A department that comes in ahead of the general call ends its line with a precall, in whole quarter hours up to 12h. Its people are due at the plan less that precall. A person who needs more rest than their department ends their line with a rest of their own. The file example-crew-precall.txt has both:

    first call: 07:00
    grace: 5m

    Camera: rest 11h, walk 20m
      Ana Ruiz, rest 12h
      Ben Okafor
    Hair: rest 10h, walk 15m, precall 1h30m
      Mia Cole

Start the desk with `tmp/wrapdesk example-crew-precall.txt`:

    out> plan 07:00
      Camera: out by 20:05, or 19:45 walking
      Ana Ruiz: out by 19:05, or 18:45 walking
      Hair: out by 19:35, or 19:20 walking
    Whole crew: nobody is out yet.
    Plan 07:00 tomorrow: 0 forced, 0 pushed.
    out> camera 19:00
      Ana Ruiz (rest 12h)  out 19:00  counts as 19:00  call 07:00 tomorrow
        due 07:00 tomorrow
      Ben Okafor           out 19:00  counts as 19:00  call 06:00 tomorrow
        due 07:00 tomorrow
    Whole crew: earliest call 07:00 tomorrow so far, with 1 not out.
    Plan 07:00 tomorrow: 0 forced, 0 pushed. Earliest general call 07:00 tomorrow, set by Ana Ruiz.
    out> mia 21:00
      Mia Cole  out 21:00  counts as 21:00  call 07:00 tomorrow
        due 05:30 tomorrow, FORCED by 1h30m
    Whole crew: earliest call 07:00 tomorrow. Everyone is out.
    Plan 07:00 tomorrow: 1 forced, 0 pushed. Earliest general call 08:30 tomorrow, set by Mia Cole.

Ana's earliest call is worked out with her own rest, and her row shows it. She has her own "out by" time, and Camera's is for the others. She keeps Camera's allowance and any precall, and marking Camera out, clearing it or pushing it covers her too. The rest isn't part of her name, so you still type `Ana Ruiz`.

## Rare cases and limits

### Long days, and the night that the clocks change

Clock times cover the 24 hours after the first call. Hours from 24 to 47 name the next day outright, as in `25:30`, and you need them for any later time, even an "out by" time. With a first call of 07:00, you enter "10:05 tomorrow" as `34:05`, since `10:05` is today.

The desk doesn't know the date. On the night that the clocks go forward, add an hour to each rest period, including people's own.

### Names

What follows a hyphen counts as a later word. So `jones` fits Mary Smith-Jones as well as Tom Jones, and with both in the crew it enters nothing. The apostrophes `'`, `’` and `‘` count as the same, and names are shown as they're written.

If `push`, `unpush` or `clear` has only a time after it, with `walk` or without, the desk changes nothing and says that the command takes a name. So `push 08:00` doesn't mark Pushpa out. A whole name still comes first, so that line does mark out someone who is called just Push. The other commands have no such rule: `list 19:00` marks out a Lister, and `plan 19:00 walk` marks out a Planning department.

### Questions, pastes and pipes

You answer a question with `y`, `yes`, `n` or `no`. On a terminal, Enter alone is a no, however soon it comes. Any other line drops the entry that was asked about. The desk says that the question wasn't answered, and takes that line as the next entry.

You can paste entries, or pipe them in, with one on each line. Most terminals mark where a paste begins and ends, which is called a bracketed paste. If one raises a question, it waits for you to answer on the keyboard. A plain paste, as from `tmux paste-buffer` without `-p`, can't be told from typing. So a `y` in it is a yes, and a blank line or a Windows line end just after a question is a no.

In a pipe, Enter alone isn't an answer, so it leaves the question unanswered. The same goes for a terminal that can't edit lines, as with `TERM=dumb`. No later line is lost in either.

On a terminal, record a wrap only with `script`. `| tee` shows replies out of line and can end the desk at Ctrl-C, and `> file` keeps them off the screen.

### Comments in the crew file

A line that begins with `#` is a comment, unless a digit follows at once. So `#1 Eve Stone` and `#2 Camera` are names, including the `#`, while `# 1 Eve Stone` is a comment.

To leave a department out for the day, comment out its people as well as its heading. If a comment would be a valid heading without its leading `#` signs and spaces, it ends the department above, and the file is refused if a person comes before the next heading. A comment that wouldn't be valid, such as `# Camera` or `# Camera: rest 12h`, can't be told from any other. It ends nothing, so the people below it join the department above.

### How a person's rest is read

A line gives a rest when the first word after its last comma is "rest", in any case. Other commas stay in the name, as in `Sam Park, Jr., rest 12h`. The file is refused if the length is missing, can't be read or is shorter than the department's. One that equals the department's is the same as none.

So that a rest can't be taken for part of a name, the file is also refused if what's left of the line has both a digit and the word "rest", in any case and with no letter on either side. That covers `Ana Ruiz (rest 12h)`, `Ana Ruiz, rest: 12h` and `Ana Ruiz, rest 12h, walk 10m`, while `Jo, Rest-Smith` and `Forrest 2` are names. Both are needed, so `Ana Ruiz, 12h` and `Ana Ruiz (rest twelve hours)` are only names, and get the department's rest.

## What's proved, and what's tested

A proved rule holds for every input, while a tested one has only been tried on many. The proofs are about the figures and the sheet. Reading them from text and printing them are only tested, as the last list says. To check them all, run `stet prove --thorough` and then `stet test --thorough --scripts`.

These rules are proved for every out time, rest period, allowance and grace:
- The effective out time is the out time, plus the allowance on a walking wrap, rounded up to the quarter hour, or down to one if it's within the grace after it.
- A person's call is the first quarter hour that's a full rest after that, and isn't before they leave. So nobody loses more of their real rest than the grace minutes.
- A later out time never gives an earlier call, and nor does a walking wrap or a longer rest.
- Clock times keep their order across midnight, for 24 hours from the first call.
- The whole crew's call is the first one that's legal for everyone who is out.

These are proved for every plan, precall and push:
- Someone who is out is due at the plan less their precall. If that's before their earliest call, they're forced by the difference. With a push, they're due at their earliest call instead, and aren't forced.
- The list of the forced has all of them and nobody else, worst first.
- The earliest general call is the first quarter hour that forces nobody who is out. It's "set by" just those whom a quarter hour less would force.
- Someone with no push who leaves at their "out by" time isn't forced, and a minute later they are. That time is after the first call, and there's none only if every out time would force them.
- For "out by" times, a department's people who are still working are grouped by their rest. Anyone with their own goes under their own name, and the others under the department's. That each group's time is worked out with its own rest is only tested.
- No plan, precall or push changes anyone's out time or earliest call.

These are proved for every crew file that's accepted:
- No two people or departments share a name. A whole name finds just that person or department, even one with nobody in it.
- Everyone in a department has the same allowance and precall, and at least its rest.
- One person's rest never changes another's earliest call. It's proved that reading a person's line gives them the rest that's found on it, or else their department's, and changes nobody above them. That a rest isn't carried on to the people below is only tested.
- The sheet starts with everyone who was read from the file, nobody out, and no plan or push.

These are proved for every line and answer:
- An entry marks out everyone whom its name covers, and nobody else. If any of them already has a time, the desk asks first, and changes nothing yet. It asks before clearing a time too.
- A yes overwrites or clears just the times of the name that was asked about. A no keeps every entered time, but if a department was being marked out, its other people still are. A question that isn't answered changes nothing.
- An answer settles only the question that it was given to. Only y or yes is a yes, and only n or no is a no, or Enter alone on a terminal. Any other line that's read at a question is kept as an entry.
- A plan that's on the quarter hour changes only the plan. Once there is one, `push` and `unpush` change only the pushes of those whom the name covers.
- Nothing else changes the sheet.
- Each entry that reaches the desk gets a reply, until `done` or the end of the input. The reply is made after any change to the sheet.
- Nothing in a crew file or a typed line can crash the code that reads it, keeps the sheet or words the reply, short of running out of memory. That doesn't cover the libraries for input, output and line editing.

Everything else is only tested. The tests check that:
- Everyone in the crew file is read with the right name and figures. That includes whether a line gives a rest, has one that misses the form, is a comment or ends a department.
- A typed line is read as the right command, name and time, and `push 08:00` is no entry.
- The right spellings count as the same name, a part of a name fits the right people, and names complete.
- Each reply, question, report and sheet shows the right people with the right figures. That includes the counts on the "Plan" line, and the order of ties and of "out by" lines.
- Every line that's typed, pasted or piped in reaches the desk.
- A typed yes or no is taken as one, and a line that isn't an answer comes next.
- The keys on a terminal work, and the exit codes are right.

Besides examples, the tests compare all that a generated session prints with a slow model. Those sessions use people's own rests, `clear`, precalls, plans, pushes, each way of writing a time, parts of names, unanswered questions and stray answers. Generated crews, with empty departments and with names that begin alike or read like times, check who is marked out and when. Generated crew files try the ways to write a rest, to number a name and to comment a line out, and surnames with apostrophes and hyphens. Other tests type and paste generated lines on a simulated terminal, and run a crew of 3,000 through the built program, with a plan and without, and with half of them on their own rest. No rule rests on a check at run time.
