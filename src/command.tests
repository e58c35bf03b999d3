test "an entry is a name and a time" {
  line = each("Ana Ruiz 19:07", " Ana\tRuiz  1907 ", "Ana Ruiz 7:07pm", "Ana Ruiz 7:07 PM")
  expect parse(line) == :mark_out("Ana Ruiz", Wrap { out: 1147 })
}

test "a last word makes it a walking wrap" {
  line = each("grip 19:07 walk", "grip 19:07 W", "grip 7:07 pm walking")
  expect parse(line) == :mark_out("grip", Wrap { out: 1147, is_walking: true })
}

test "a name may look like a command or a time" {
  name = each("List", "Done", "Clear Day", "Jo Walk", "Unit 2", "Driver 1900")
  expect parse("{name} 19:07") == :mark_out(name, Wrap { out: 1147 })
}

test "a line that isn't quite an entry marks nobody out" {
  line = each("Ana", "Ana 19:77", "Ana 19:07 wlak", "Ana walk", "19:07", "19:07 walk", "Unit 2")
  expect parse(line) == :show(line)
}

expect parse(" ") == :blank
expect parse("Clear Ana Ruiz") == :clear("Ana Ruiz")
expect parse("LIST") == :list
expect parse("?") == :help
expect parse("done") == :done

test "no line makes it panic" (line: Text) { _ = parse(line) }
