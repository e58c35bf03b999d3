# Reviews

## 2027-01-07, at 7693f7f
I found one bug, which takes an unusual way of pasting. I found no wrong call, due time or "out by" time.

### What I tried
- 1,500 random sessions against a model of my own, with own rests, precalls, plans, pushes, `clear`, overwrites, night shoots and rests of 0m. The last report and the closing sheet matched every time.
- 40 ways to write a rest, on a person's line and on a department's. Crew files that were cut short, had their settings twice, or came through a link or a pipe.
- Names with commas, accents and wide characters, and names that read like times or commands. Bad UTF-8, a line of 50 MB, and the desk's output piped back in.
- In tmux: suggestions, Tab, questions, pastes, Ctrl-C, Ctrl-D, Ctrl-Z, a narrow window and `TERM=dumb`.
- Marking a crew out one by one under a plan, which took 0.2 s for 3,000 people and 11 s for 20,000.

### Bug: a question in a plain paste can lose the entries after it, without a word
This takes a terminal that sends a paste as plain keys, and doesn't bracket it. `tmux paste-buffer` does that, unless it's given `-p`.

**Input.** Run `tmp/main example-crew.txt` in tmux, and paste this, blank line included, by `tmux load-buffer FILE` and `tmux paste-buffer`. Answer `n` on the keyboard, and type `done`.

    ana 19:00
    camera 20:00

    grip 21:00
    priya 21:00

**The right answer.** Grip and Priya are out at 21:00, as they are after `paste-buffer -p`, or else the desk says that it left those lines out. Rule 8 in NOTES.md says that no entry is dropped without a word.

**What it did.** The last two lines never showed on the screen, and got no reply. The closing sheet had Andy, Zoë and Priya as `not out`, and ended `so far, with 3 not out`.

NOTES.md also says that a question in a paste is answered on the keyboard, and not by the paste's next line. That fails in a plain paste too:
- Without the blank line, the entries run together as the answer, `[y/N] grip 21:00priya 21:00`, and the desk says `Type y or n.` Neither is entered.
- Pasting `ana 19:00`, `ana 20:00` and `y` overwrites Ana's time.

### For the owner to decide
Each of these follows the ticket, README.md or NOTES.md, but could have someone called too early. The examples use the settings and Camera's terms from example-crew.txt.

1. **Should a name that looks like a rest be refused?** With `Ana Ruiz (rest 12h)` in the crew file, as copied from a sheet, `ana 19:00` gives `Ana Ruiz (rest 12h)  out 19:00  counts as 19:00  call 06:00 tomorrow`. The row looks just like a real own rest, but she gets 11 hours. So she does with `Ana Ruiz rest 12h`, or if her line ends with `, rest 12h,`, `, rest 12,5h`, `, rest=12h` or `, rest 12h, walk 10m`. `Ana Ruiz, rest: 12h` is refused, but the message is about names and doesn't say "rest".
2. **Should an indented line that starts with `#` be a comment?** A cast member listed by number, as `#1 Eve Stone, rest 14h`, is left off without a word. The desk then says `Everyone is out`, with a whole crew's call that ignores her.
3. **Should the desk query a time just after the first call?** `ana 7:30`, meant as the evening or the next morning, is taken as 07:30 today. It gives `call 18:30 today`, and a plan doesn't show her as forced. An "out by" time can lead there too. With 10h of rest, `plan 21:00` says `out by 11:05 tomorrow`, but `ana 11:06` isn't forced, and only `ana 35:06` is. `help` doesn't mention those hours.
4. **Should the question promise "The rest of Camera will be marked out either way"?** If it's left unanswered, as by Ctrl-D or by the next piped entry, they aren't. The desk does say `Nothing entered`.
