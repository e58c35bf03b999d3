# Notes

## Open questions
- Should Enter alone be a no on a terminal that can't edit lines (`TERM=dumb`) too? It was settled earlier that such a terminal answers as a pipe does, so that's kept: the desk says that the question wasn't answered, and no later line is lost.
- Should a commented-out heading with a mistake in it, such as `# Camera: rest 12h`, end the department above? Only a valid line does, so the people below it still join the department above. It can't be told from an ordinary comment, and is the limit of rule 15.

## Rules that must always hold
1. Nobody is called back before they've had their rest, which is their own if they have one and otherwise their department's, counted from their effective out time.
2. Nobody is held later than they need be: a call is on a quarter hour, and no earlier one would do.
3. The effective out time is the out time, plus the allowance for a walking wrap, rounded up to the quarter hour unless it's within the grace minutes after one.
4. Staying later never earns an earlier call, even across midnight.
5. Nobody is called back before they've left.
6. The whole crew's call is the first one that's legal for everyone who is out.
7. A time that's been entered never changes unless the assistant director says yes.
8. Marking out or clearing a name changes only that person's or department's times, and no entry is dropped without a word.
9. Everyone who is due before their earliest call is shown as forced, and the earliest general call is the first quarter hour that forces nobody.
10. Someone with no push who leaves at their "out by" time isn't forced, and a minute later they are.
11. No plan, precall or push changes anyone's out time or earliest call.
12. Someone with a push is due as planned or at their earliest call, whichever is later, so is never forced.
13. One person's rest never changes another person's earliest call.
14. Someone listed with a rest gets it, or the file is refused.
15. Nobody gets the terms of a department above their own heading.
16. Every entry that's typed, pasted or piped in gets a reply, up to `done`.

A call in rules 1 to 6 is the earliest call that the desk gives. A plan may have someone due before it, and rule 9 then applies. README.md says what counts as a rest and as a heading, for rules 14 and 15.

## Other rules that a user would notice
- "Today" is the shooting day, even when an entry is made after midnight.
- A time without am or pm is on the 24-hour clock. Hours from 24 to 47 name the next day outright, as in 25:30, which covers a day that runs past 24 hours.
- Grace rounds down: with 5 minutes of it, 19:05 counts as 19:00, and 19:06 as 19:15. It's one figure for the whole crew, and applies after the walking allowance.
- A call needn't be tomorrow. Someone who is out at 09:00 with 10 hours' rest is told "19:00 today".
- If the grace would put a call before the person has left, which takes a rest shorter than the grace, the call is the next quarter hour.
- The whole crew's call covers only those who are out, and says how many aren't.
- Marking a department out asks once about all who already have a time, even the same one. After a no they keep theirs, and the others are still marked out.
- On a terminal, Ctrl-C drops the line or the whole entry that's being asked about, and never leaves the desk.
- At a question, a line of spaces is the same as Enter alone, and Tab completes names.
- An entry that's typed at a bracketed paste's question comes before the rest of the paste. `done` comes after it, for rule 16.
- A terminal that can't edit lines takes answers as a pipe does. So at a question, Enter alone drops the whole entry, Ctrl-C only drops the line, and Ctrl-D ends the wrap.
- Names ignore case, spacing and the kind of apostrophe, but not accents. No two people or departments may share one, and none may have a colon.
- A suggestion has the kind of apostrophe that's been typed, as it has the case. A typeset or non-breaking hyphen starts a later word too, but isn't the same character as `-`, and a dash starts none.
- After a person's last comma, "rest" is a word if a space, a digit or the end of the line follows it. So `Ana, rest12h` gives a rest, as it does for a department, and `Jo, Rest-Smith` is a name.
- A department's line that's indented by mistake is refused as a person whose rest misses the form.
- A commented-out department's line ends the department above even if it's indented, or repeats a name that's in use.
- A whole name wins over a longer one that begins with it. A part of a name that fits several enters nothing, and lists them.
- A whole name that reads like an entry, such as Driver 1900, is taken as the name, so it still needs a time after it, even with `walk`. The one-word commands, such as `done`, win over a name.
- `plan`, alone or with just a time, wins over any name. With anything else after it, even `walk`, the line is read as a name or an entry.
- A plan is always tomorrow, so `01:30` and `25:30` agree. One that's off the quarter hour is refused, and any earlier plan stays.
- Before there's a plan, `plan` alone, `push` and `unpush` only say so, even if the name isn't on the list. With just a time, `push` and `unpush` say that they take a name instead.
- A push belongs to each person, so `unpush` can take one person out of a department's push. It lasts through new plans, new out times and `clear`. Someone only counts as pushed if it really makes them later.
- The earliest general call may be on any day, or before the plan. It goes by those who are out and have no push, and is left off if there are none.
- The report lists the forced worst first, with ties in the file's order.
- "Out by" ignores pushes, and is after today's first call. If it's more than 24 hours after that, it has to be entered with an hour from 24 to 47: with a first call of 07:00, "10:05 tomorrow" is `34:05`.
- A department's "out by" is for those on the department's rest, and is left off once they're all out. After it comes a line for each of its people who has their own rest and is still working, in the file's order.
- A department with nobody in it is left off the sheet and the report, but is still a name: typing it marks nobody out, and says so. A crew file with nobody in it is refused.
- It exits with 2 if the crew file is missing or wrong, and with 1 if the input can't be read. A refused line gets a reply, and doesn't change the exit code.
