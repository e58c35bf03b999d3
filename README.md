# Wrap Out Times Desk

Type each crew member's out time at wrap, and it replies with their earliest legal call, and the whole crew's.

    stet build -o tmp/wrapdesk
    tmp/wrapdesk example-crew.txt

It lists the crew by department, and then takes one entry on each line:

    out> ana 19:07 walk
      Ana Ruiz  out 19:07 + 20m walk  counts as 19:30  call 06:30 tomorrow
    Whole crew: earliest call 06:30 tomorrow so far, with 4 not out.
    out> grip 00:04
      Andy Bell  out 00:04 tomorrow  counts as 00:00 tomorrow  call 10:00 tomorrow
      Zoë Li     out 00:04 tomorrow  counts as 00:00 tomorrow  call 10:00 tomorrow
    Whole crew: earliest call 10:00 tomorrow so far, with 2 not out.

| Type | To |
|-|-|
| `NAME TIME` | mark a person or a whole department out. It asks before overwriting a time |
| `NAME TIME walk` | do the same for a walking wrap. `w` is enough |
| `NAME` | show their call again |
| `clear NAME` | take back a time that was entered by mistake. It asks first |
| `list`, `help` | show the whole crew, or these commands |
| `done`, or Ctrl-D | print the whole sheet, and leave. Nothing is saved |

A time is `19:07`, `1907` or `7:07pm`. A name completes as you type it, and the right arrow accepts it. Tab completes a first name, a surname or a department, and the start of one is enough if it fits only one name. Entries can be piped in too.

## The crew file

    first call: 07:00
    grace: 5m

    Camera: rest 11h, walk 20m
      Ana Ruiz
      Ben Okafor

An out time at or before `first call` is taken to be after midnight. `grace` is from 0m to 14m. Each department has its rest period and its allowance for a walking wrap, with its people indented below. A line that begins with `#` is a comment.

The desk doesn't know the date. On the night that the clocks go forward, add an hour to each rest period.

## What's proved, and what's tested

Proved, for every out time, rest period, allowance and grace:
- The effective out time is the out time, plus the allowance on a walking wrap, rounded up to the quarter hour, or down to one if it's within the grace after it.
- A person's call is the first quarter hour that's a full rest after that, and isn't before they leave. So nobody loses more of their real rest than the grace minutes.
- A later out time never gives an earlier call, and nor does a walking wrap. Clock times keep their order across midnight, for 24 hours from the first call.
- The whole crew's call is the first one that's legal for everyone who is out.
- Marking out or clearing a name changes only that person's or department's times. A time that's been entered changes only when the desk is given a yes.

Only tested: reading the crew file, typed lines and the yes or no; completing names, and finding whom a name covers; and printing the times. Besides examples, the tests compare generated sessions with a slow model, type on a simulated terminal, and run a crew of 3,000 through the built program.
