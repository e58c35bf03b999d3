# Reviews

Each review describes the desk at the commit that it names. The paste bug and questions 1, 2, 6, 7 and 8 below have since been fixed, and the other questions are settled as built.

## 2027-01-07, at 7693f7f
I found one bug, which takes an unusual way of pasting. I found no wrong call, due time or "out by" time.

### What I tried
- 1,500 random sessions against a model of my own, with own rests, precalls, plans, pushes, `clear`, overwrites, night shoots and rests of 0m. The last report and the closing sheet matched every time.
- 40 ways to write a rest, on a person's line and on a department's. Crew files that were cut short, had their settings twice, or came through a link or a pipe.
- Names with commas, accents and wide characters, and names that read like times or commands. Bad UTF-8, a line of 50 MB, and the desk's output piped back in.
- In tmux: suggestions, Tab, questions, pastes, Ctrl-C, Ctrl-D, Ctrl-Z, a narrow window and `TERM=dumb`.
- Marking a crew out one by one under a plan, which took 0.2 s for 3,000 people and 11 s for 20,000.

### Bug: a question in a plain paste can lose the entries after it, without a word
This takes a terminal that sends a paste as plain keys, and doesn't bracket it. `tmux paste-buffer` does that, unless it's given `-p`.

**Input.** Run `tmp/main example-crew.txt` in tmux, and paste this, blank line included, by `tmux load-buffer FILE` and `tmux paste-buffer`. Answer `n` on the keyboard, and type `done`.

    ana 19:00
    camera 20:00

    grip 21:00
    priya 21:00

**The right answer.** Grip and Priya are out at 21:00, as they are after `paste-buffer -p`, or else the desk says that it left those lines out. Rule 8 in NOTES.md says that no entry is dropped without a word.

**What it did.** The last two lines never showed on the screen, and got no reply. The closing sheet had Andy, Zoë and Priya as `not out`, and ended `so far, with 3 not out`.

NOTES.md also says that a question in a paste is answered on the keyboard, and not by the paste's next line. That fails in a plain paste too:
- Without the blank line, the entries run together as the answer, `[y/N] grip 21:00priya 21:00`, and the desk says `Type y or n.` Neither is entered.
- Pasting `ana 19:00`, `ana 20:00` and `y` overwrites Ana's time.

### For the owner to decide
Each of these follows the ticket, README.md or NOTES.md, but could have someone called too early. The examples use the settings and Camera's terms from example-crew.txt.

1. **Should a name that looks like a rest be refused?** With `Ana Ruiz (rest 12h)` in the crew file, as copied from a sheet, `ana 19:00` gives `Ana Ruiz (rest 12h)  out 19:00  counts as 19:00  call 06:00 tomorrow`. The row looks just like a real own rest, but she gets 11 hours. So she does with `Ana Ruiz rest 12h`, or if her line ends with `, rest 12h,`, `, rest 12,5h`, `, rest=12h` or `, rest 12h, walk 10m`. `Ana Ruiz, rest: 12h` is refused, but the message is about names and doesn't say "rest".
2. **Should an indented line that starts with `#` be a comment?** A cast member listed by number, as `#1 Eve Stone, rest 14h`, is left off without a word. The desk then says `Everyone is out`, with a whole crew's call that ignores her.
3. **Should the desk query a time just after the first call?** `ana 7:30`, meant as the evening or the next morning, is taken as 07:30 today. It gives `call 18:30 today`, and a plan doesn't show her as forced. An "out by" time can lead there too. With 10h of rest, `plan 21:00` says `out by 11:05 tomorrow`, but `ana 11:06` isn't forced, and only `ana 35:06` is. `help` doesn't mention those hours.
4. **Should the question promise "The rest of Camera will be marked out either way"?** If it's left unanswered, as by Ctrl-D or by the next piped entry, they aren't. The desk does say `Nothing entered`.

## 2027-01-07, a second review, at 9d6021b
I found no new bug. The paste bug above is still there, and is easier to meet than it says.

### What I tried
- Tab, the right arrow and the up arrow, with names that share a surname or a start. Pastes from a spreadsheet, at a question, with `done` in them, and of 3,000 entries, both bracketed and plain.
- 121 sessions of 300 random keys each, while the window was resized, down to one column. None crashed. Nine stopped taking keys at a question, and the four that I followed up were the paste bug.
- A question taller than the window, a window with no size, SIGTERM, SIGHUP, a burst of Ctrl-C, a closed terminal, redirected standard error and a full disk. Recording under `script`, and reading it back.
- Names in Turkish, Greek, Korean and Persian, and with decomposed accents, curly apostrophes or invisible characters. Names that begin like a command, or end in a number before `pm`. 17 ways to write a plan's time.
- Crew files with CRLF or CR line ends, in UTF-16 or Latin-1, and replaced during the wrap. Piped entries with CRLF and a byte-order mark. The 13 cases in examples.jsonl and ticket.jsonl, which all pass.

### More on the paste bug: it needs no blank line
**Input.** Save these lines with Windows line ends (CRLF), and paste them as above, by `tmux paste-buffer` without `-p`. Answer `n`, and type `done`.

    ana 19:00
    camera 20:00
    grip 21:00
    priya 21:00

**The right answer.** Everyone is out, as they are after `paste-buffer -p`, or else the desk says what it left out (rule 8).

**What it did.** The last two lines never showed and got no reply, and the sheet ended `so far, with 3 not out`.

On a keyboard, a second Enter within about 0.1 s of the one that raises a question also has the desk ignore keys, even Ctrl-C, until there's a pause of about 0.1 s. At 0.12 s between keys, none after that Enter was lost.

### For the owner to decide
These follow on from the four above.

5. **Should a recording survive a closed terminal?** The desk saves nothing, so the log is the only record. Run `script -c 'tmp/main example-crew.txt' wrap.log` in tmux, as README.md advises, and type `ana 19:00`, `ben 19:30`, `grip 20:00` and `priya 21:00`. Then close the terminal by `tmux kill-session`. The log stops at 4,096 bytes, without Priya, who set the whole crew's call, and without the closing sheet. With `script -f`, it has both.
6. **Should people be allowed to join the department above a heading that begins with `#`?** The heading is a comment, whether it's a department named `#2 Camera` or one that was commented out for the day. In this file, with the usual settings above it, Ana is listed under Grip without a warning. `ana 19:00` gives `call 05:00 tomorrow`, two hours too early.

       Grip: rest 10h, walk 30m
         Andy Bell
       #2 Camera: rest 12h, walk 20m
         Ana Ruiz

7. **Should `push TIME` or `clear TIME` ever mark someone out?** `push 08:00` is an easy slip for `plan 08:00`. With a Pushpa Rao in the crew, it marks her out at 08:00 today without asking, and she isn't shown as forced. `clear 19:00` marks out a Clearances department in the same way. The reply does show their rows.
8. **Should a surname that two people seem to share be refused?** With `Sean O’Brien` (a curly apostrophe) and `Pat O'Brien`, `o'brien 19:00` marks Pat out, and doesn't list both. With `Mary Smith-Jones` and `Tom Jones`, `jones 19:00` marks Tom out. The reply does name him.
