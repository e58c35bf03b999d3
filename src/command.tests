import ./samples

fn read(line: Str) -> Command {
  odd_names = "\n  Driver 1900\n  Unit 2 PM\n  Clear Day\n  Done\n  Plan\n  Plan 0700\n  Push Pin"
  parse(line, Directory.new(samples.crew_in(samples.crew_file + odd_names)))
}

test "an entry is a name and a time" {
  line = each("Ana Ruiz 19:07", " Ana\tRuiz  1907 ", "Ana Ruiz 7:07pm", "Ana Ruiz 7:07 PM")
  expect read(line) == :mark_out("Ana Ruiz", Wrap { out: 1147 })
}

test "a last word makes it a walking wrap" {
  line = each("grip 19:07 walk", "grip 19:07 W", "grip 7:07 pm walking")
  expect read(line) == :mark_out("grip", Wrap { out: 1147, is_walking: true })
}

test "a name may look like a command or a time" {
  name = each("List", "Done", "Clear Day", "Jo Walk", "Unit 2", "Driver 1900", "Plan 0700")
  expect read("{name} 19:07") == :mark_out(name, Wrap { out: 1147 })
}

test "a whole name isn't taken for an entry or a command" {
  name = each("Driver 1900", "unit 2 pm", "Clear Day", "Push Pin")
  expect read(name) == :show(name)
  expect read("clear {name}") == :apply(:clear, name)
  expect read("push {name}") == :apply(:push, name)
  expect read("unpush {name}") == :apply(:unpush, name)
}

test "a walking wrap with its time left out doesn't take one from the name" {
  expect read("Driver 1900 walk") == :show("Driver 1900 walk")
}

test "a walking wrap with its time left out is still read as a verb and a name, if it can be" {
  expect read("Push Pin walk") == :apply(:push, "Pin walk")
}

test "a line that isn't quite an entry marks nobody out" {
  line = each("Ana", "Ana 19:77", "Ana 19:07 wlak", "Ana walk", "19:07", "19:07 walk", "Unit 2")
  expect read(line) == :show(line)
}

test "plan, alone or with just a time, wins over any name" {
  expect read(each("plan", " Plan ")) == :show_plan
  expect read(each("plan 07:00", "Plan 0700", "PLAN 7am", "plan 7:00 AM")) == :set_plan(420)
}

test "plan with anything else is a name or an entry" {
  line = each("plan 7", "plan 07:60", "plan pm", "plan b", "planning")
  expect read(line) == :show(line)
  expect read("plan 19:00 walk") == :mark_out("plan", Wrap { out: 1140, is_walking: true })
  expect read("plan b 19:00") == :mark_out("plan b", Wrap { out: 1140 })
}

test "a verb alone is the start of a name, but not with a time after it" {
  verb = each(Verb.all)
  expect read(verb.name) == :show(verb.name)
  expect read("{verb.name} 19:00") == :time_after_verb(verb)
}

test "a verb and a time are read as a whole name, or a verb and one, if there is one" {
  directory = Directory.new(samples.crew_in("{samples.crew_file}\n  1900\n  Clear 2000"))
  expect parse("push 1900", directory) == :apply(:push, "1900")
  expect parse("clear 2000", directory) == :show("clear 2000")
}

expect read(" ") == :blank
expect read("Clear Ana Ruiz") == :apply(:clear, "Ana Ruiz")
expect read("PUSH ana") == :apply(:push, "ana")
expect read("Unpush  ana r") == :apply(:unpush, "ana r")
expect read("LIST") == :list
expect read("?") == :help
expect read("done") == :done

test "the lines that end the wrap are known without the crew" {
  line = each("done", " DONE\t", "Quit", "done 19:00", "clear done", "list", "")
  expect is_done(line) == (read(line) is :done)
}

test "no line makes it panic" (line: Text) { _ = read(line) }
