# Notes

## Open questions
- **When does "after midnight" end?** The spec doesn't say, and no fixed hour suits a night shoot. So the crew file gives the day's first call, and an out time at or before it on the clock belongs to the next day.
- **Does grace round down?** It's taken to: with 5 minutes of grace, 19:05 counts as 19:00, and 19:06 as 19:15. Rest can then be up to the grace minutes short of the time really spent away. The grace is one figure for the whole crew, and applies after the walking allowance.
- **Is the call always tomorrow?** "No earlier quarter hour would qualify" is taken to win. Someone who is out at 09:00 with 10 hours' rest is told "19:00 today".
- **What about the night the clocks change?** The spec has no dates, so the desk counts minutes on one clock. When the clocks go forward overnight, add the lost hour to each rest period in that day's crew file.
- **Should a wrap that's typed on a terminal be recordable with `| tee` or `> file`?** The spec doesn't say, so replies simply go to standard output. With `> file` they aren't on the screen. Through `tee` they arrive while the next prompt is open, and are shown out of line, and a Ctrl-C between two prompts ends `tee` and so the desk. Running it under `script` works. The desk could reply on the terminal and pass on only the closing sheet, but a record would then be empty if the terminal was lost. Or it could do without completion there.
- **Should a terminal that can't edit lines answer as other terminals do?** It takes answers as a pipe does, which never overwrites without a yes. So at a question, Enter alone drops the whole entry, where it's otherwise a no, Ctrl-C only drops the line, and Ctrl-D ends the wrap.

## Rules that must always hold
1. Nobody is called back before they've had their department's rest, counted from their effective out time.
2. Nobody is held later than they need be: a call is on a quarter hour, and no earlier one would do.
3. The effective out time is the out time, plus the allowance for a walking wrap, rounded up to the quarter hour unless it's within the grace minutes after one.
4. Staying later never earns an earlier call, even across midnight.
5. Nobody is called back before they've left.
6. The whole crew's call is the first one that's legal for everyone who is out.
7. A time that's been entered never changes unless the assistant director says yes.
8. Marking out or clearing a name changes only that person's or department's times, and no entry is dropped without a word.

## Other rules that a user would notice
- "Today" is the shooting day, even when an entry is made after midnight.
- A time without am or pm is on the 24-hour clock. Hours from 24 to 47 name the next day outright, as in 25:30, which covers a day that runs past 24 hours.
- If the grace would put a call before the person has left, which takes a rest shorter than the grace, the call is the next quarter hour.
- The whole crew's call covers only those who are out, and says how many aren't.
- Marking a department out asks once about all who already have a time, even the same one. After a no they keep theirs, and the others are still marked out.
- On a terminal, Enter alone answers no. Ctrl-C drops the line or the whole entry that's being asked about, and never leaves the desk.
- A question that comes up in a paste is answered on the keyboard, and not by the paste's next line.
- Without a terminal, a line that isn't y, yes, n or no drops the entry that was asked about, and is read as the next entry.
- Names ignore case and spacing, but not accents. No two people or departments may share one, and none may have a colon.
- A whole name wins over a longer one that begins with it. A part of a name that fits several enters nothing, and lists them.
- A whole name that reads like an entry, such as Driver 1900, is taken as the name, so it still needs a time after it, even with `walk`. The one-word commands, such as `done`, win over a name.
- A department with nobody in it is left off the sheet, but is still a name: typing it marks nobody out, and says so. A crew file with nobody in it is refused.
- It exits with 2 if the crew file is missing or wrong, and with 1 if the input can't be read. A refused line gets a reply, and doesn't change the exit code.
