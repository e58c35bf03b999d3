// What a typed line asks for.
import unicode
import ./clock
import ./names { Directory }
import ./turnaround { OutTime, Wrap }

// Each name is as it was typed, and hasn't been looked up yet.
pub type Command =
  | blank
  | help
  | list
  | done
  | show_plan
  | set_plan(OutTime)
  | mark_out(name: Text, Wrap)
  | apply(Verb, name: Text)
  | show(name: Text)
  | time_after_verb(Verb)  // A slip, such as "push 08:00" for "plan 08:00".

// The commands that take a name.
pub type Verb = clear | push | unpush

// A command that takes no name wins over any name.
pub fn parse(line: Str, directory: Directory) -> Command {
  words = unicode.words(line)
  parse_alone(words) else parse_plan(words) else parse_named(words, directory)
}

// No name can change the answer, so this needs no directory.
pub fn is_done(line: Str) -> Bool { parse_alone(unicode.words(line)) is some(:done) }

// The commands that take nothing after them.
fn parse_alone(words: [Str]) -> Command? {
  match words.join(" ").lower_ascii() {
    "" => :blank
    "help" | "?" => :help
    "list" => :list
    "done" | "quit" => :done
    "plan" => :show_plan
    else => none
  }
}

fn parse_plan(words: [Str]) -> Command? {
  [first, ..] = words else return none
  if not first.equals_no_case_ascii("plan") { return none }
  if split_time(words) is some(([_], time)) { :set_plan(time) } else { none }
}

// One way to read a line: the words that it takes for a name, and what the line then asks for.
data Reading { name: Text, command: Command }

// A name may have any words in it, so a line can have several readings. An untimed walk is a name
// and then "walk", with the time left out, and marks nobody out.
fn parse_named(words: [Str], directory: Directory) -> Command {
  as_verb = read_as_verb(words)
  as_name = read_as_name(words)
  untimed = (as_verb else as_name).command
  (before_walk, walk) = split_last(words, ["walk", "walking", "w"])
  as_untimed_walk = walk.map(_ => Reading { name: before_walk.join(" "), command: untimed })

  // The first reading with a whole name wins. An entry comes after them, or "Driver 1900" and
  // "Driver 1900 walk" would mark Driver 1900 out at 19:00.
  for reading in [as_verb, as_name, as_untimed_walk] {
    if reading is some(found) and directory.has(found.name) { return found.command }
  }

  // An entry only needs a part of a name. But a verb isn't taken for one, or "push 08:00" would
  // mark Pushpa out.
  entry = read_as_entry(before_walk, is_walking: walk is not none) else return untimed
  verb = parse_verb(entry.name) else return entry.command
  if directory.has(entry.name) { entry.command } else { :time_after_verb(verb) }
}

// VERB NAME
fn read_as_verb(words: [Str]) -> Reading? {
  if words.size < 2 { return none }

  verb = try parse_verb(words[0])
  name = words[1..].join(" ")
  Reading { name, command: :apply(verb, name) }
}

// NAME
fn read_as_name(words: [Str]) -> Reading {
  name = words.join(" ")
  Reading { name, command: :show(name) }
}

// NAME TIME [am|pm]
fn read_as_entry(words: [Str], is_walking: Bool) -> Reading? {
  (before_time, out) = try split_time(words)
  name = before_time.join(" ")
  Reading { name, command: :mark_out(name, Wrap { out, is_walking }) }
}

fn parse_verb(word: Str) -> Verb? { Verb.from_name(word.lower_ascii()) }

// Takes a time off the end, if there's at least one word before it.
fn split_time(words: [Str]) -> ([Str], OutTime)? {
  (before_half, half) = split_last(words, ["am", "pm"])
  if before_half.size < 2 { return none }

  time_index = before_half.size - 1
  time = try clock.parse_time("{before_half[time_index]}{half else ""}")
  (before_half[..time_index], time)
}

// Takes off the last word, if it's one of the choices.
fn split_last(words: [Str], choices: [Str]) -> ([Str], Text?) {
  last = (words.last() else return (words, none)).lower_ascii()
  if choices.has(last) { (words[..words.size - 1], last) } else { (words, none) }
}
