# Notes

## Rules that must always hold
1. The effective out time is the out time, plus the allowance for a walking wrap, rounded up to the quarter hour unless it's within the grace minutes after one.
2. A person's earliest call is the first quarter hour by which they've both left and had their rest, counted from their effective out time. That's their own rest if they have one, and otherwise their department's.
3. Staying later never earns an earlier call, even across midnight.
4. No plan, precall, push or other person's rest changes anyone's out time or earliest call.
5. The whole crew's call is the first one that's legal for everyone who is out.
6. Marking out or clearing a name changes only that person's or department's times, and a time that's been entered only changes if the assistant director says yes.
7. Every entry that's typed, pasted or piped in gets a reply, up to `done`.
8. Everyone who is due before their earliest call is shown as forced. Someone with a push is due as planned or at their earliest call, whichever is later, so is never forced.
9. The earliest general call is the first quarter hour that forces nobody.
10. Someone with no push who leaves at their "out by" time isn't forced, and a minute later they are.
11. Nobody gets the terms of a department above their own heading, and someone listed with a rest gets it, or else the file is refused. README.md says what counts as a heading and as a rest.

## Other rules that a user would notice

### Times and calls
- "Today" is the shooting day, even when an entry is made after midnight. A call needn't be tomorrow: someone who is out at 09:00 with 10 hours' rest is told "19:00 today".
- A time without am or pm is on the 24-hour clock.

### Names and commands
- Names ignore case and spacing, but not accents, and none may have a colon.
- A typeset or non-breaking hyphen starts a later word too, but isn't the same character as `-`, and a dash starts none.
- A part of a name that fits several gets a list of them.
- A whole name that reads like an entry, such as Driver 1900, is taken as the name, so it still needs a time after it, even with `walk`. The one-word commands, such as `done`, win over any name, and so does `plan` with just a time.
- A suggestion has the case and the kind of apostrophe that have been typed.

### Questions and keys
- Marking a department out asks once about all who already have a time, even the same one.
- At a question, a line of spaces is the same as Enter alone, and Tab completes names.
- An entry that's typed at a bracketed paste's question comes before the rest of the paste. `done` comes after it, for rule 7.
- On a terminal, Ctrl-C drops the line or the whole entry that's being asked about, and never leaves the desk. At a question on a terminal that can't edit lines, it only drops the line, and Ctrl-D ends the wrap.

### Plans
- `plan 01:30` and `plan 25:30` agree. After a plan that's refused, any earlier one stays.
- Before there's a plan, `plan` alone, `push NAME` and `unpush NAME` only say so, even if the name isn't on the list.
- A push belongs to each person, so `unpush` can take one person out of a department's push. It lasts through new plans, new out times and `clear`. Someone only counts as pushed if it really makes them later.
- The earliest general call may be on any day, or before the plan. It's left off if everyone who is out has a push.
- The report keeps the file's order for those who are forced by the same amount.
- "Out by" ignores pushes. A department's line is left off once everyone on its rest is out, and the lines of its people with their own rest follow it in the file's order.

### The crew file and exit codes
- After a person's last comma, "rest" is a word if a space, a digit or the end of the line follows it. So `Ana, rest12h` gives a rest, as it does for a department.
- A commented-out department's line ends the department above even if it's indented, or repeats a name that's in use.
- A department with nobody in it is left off the sheet and the report, and typing its name marks nobody out, and says so. A crew file with nobody in it is refused.
- The desk exits with 2 if the crew file is missing or wrong, and with 1 if the input can't be read. A refused line doesn't change the exit code.
