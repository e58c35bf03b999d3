# Notes

## Open questions
- **When does "after midnight" end?** The spec doesn't say, and no fixed hour suits a night shoot. So the crew file gives the day's first call, and an out time at or before it on the clock belongs to the next day.
- **Does grace round down?** It's taken to: with 5 minutes of grace, 19:05 counts as 19:00, and 19:06 as 19:15. Rest can then be up to the grace minutes short of the time really spent away. The grace is one figure for the whole crew, and applies after the walking allowance.
- **Is the call always tomorrow?** "No earlier quarter hour would qualify" is taken to win. Someone who is out at 09:00 with 10 hours' rest is told "19:00 today".
- **What about the night the clocks change?** The spec has no dates, so the desk counts minutes on one clock. When the clocks go forward overnight, add the lost hour to each rest period in that day's crew file.

## Rules that must always hold
1. Nobody is called back before they've had their department's rest, counted from their effective out time.
2. Nobody is held later than they need be: a call is on a quarter hour, and no earlier one would do.
3. The effective out time is the out time, plus the allowance for a walking wrap, rounded up to the quarter hour unless it's within the grace minutes after one.
4. Staying later never earns an earlier call, even across midnight.
5. Nobody is called back before they've left.
6. The whole crew's call is the first one that's legal for everyone who is out.
7. A time that's been entered never changes unless the assistant director says yes.
