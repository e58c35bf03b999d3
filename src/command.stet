// What a typed line asks for.
import unicode
import ./clock
import ./names { Directory }
import ./turnaround { OutTime, Wrap }

// Each name is as it was typed, and hasn't been looked up yet.
pub type Command =
  | blank
  | help
  | list
  | done
  | show_plan
  | set_plan(OutTime)
  | mark_out(name: Text, Wrap)
  | clear(name: Text)
  | push(name: Text)
  | unpush(name: Text)
  | show(name: Text)
  | time_after_verb(Verb)  // A slip, such as "push 08:00" for "plan 08:00".

// The commands that take a name.
pub type Verb = clear | push | unpush

pub fn parse(line: Str, directory: Directory) -> Command {
  words = unicode.words(line)
  typed = words.join(" ")
  if parse_alone(typed) is some(command) { return command }

  if split_time(words) is some(([word], time)) and word.equals_no_case_ascii("plan") {
    return :set_plan(time)
  }

  // A whole name comes first, or asking for Driver 1900's call would mark them out at 19:00.
  named = parse_verb_and_name(words)
  if named is some(command) and directory.has(words[1..].join(" ")) { return command }
  if directory.has(typed) { return :show(typed) }

  if parse_entry(words, directory) is some(entry) { return entry }
  named else :show(typed)
}

// No name can change the answer, so this needs no directory.
pub fn is_done(line: Str) -> Bool { parse_alone(unicode.words(line).join(" ")) is some(:done) }

// The commands that take nothing after them.
fn parse_alone(typed: Str) -> Command? {
  match typed.lower_ascii() {
    "" => :blank
    "help" | "?" => :help
    "list" => :list
    "done" | "quit" => :done
    "plan" => :show_plan
    else => none
  }
}

fn parse_verb_and_name(words: [Str]) -> Command? {
  if words.size < 2 { return none }

  name = words[1..].join(" ")
  match try parse_verb(words[0]) {
    :clear => :clear(name)
    :push => :push(name)
    :unpush => :unpush(name)
  }
}

fn parse_verb(word: Str) -> Verb? { Verb.from_name(word.lower_ascii()) }

// Reads NAME TIME [am|pm] [walk] from its end, since a name may have any words in it.
fn parse_entry(words: [Str], directory: Directory) -> Command? {
  (before_walk, walk) = split_last(words, ["walk", "walking", "w"])
  if directory.has(before_walk.join(" ")) { return none }  // The time was left out.

  (name, out) = try split_time(before_walk)

  // A verb isn't taken for the start of a name, or "push 08:00" would mark Pushpa out.
  if name is [word] and parse_verb(word) is some(verb) and not directory.has(word) {
    return :time_after_verb(verb)
  }

  :mark_out(name.join(" "), Wrap { out, is_walking: walk is not none })
}

// Takes a time off the end, if there's at least one word before it.
fn split_time(words: [Str]) -> ([Str], OutTime)? {
  (before_half, half) = split_last(words, ["am", "pm"])
  if before_half.size < 2 { return none }

  time_index = before_half.size - 1
  time = try clock.parse_time("{before_half[time_index]}{half else ""}")
  (before_half[..time_index], time)
}

// Takes off the last word, if it's one of the choices.
fn split_last(words: [Str], choices: [Str]) -> ([Str], Text?) {
  last = (words.last() else return (words, none)).lower_ascii()
  if choices.has(last) { (words[..words.size - 1], last) } else { (words, none) }
}
