fn Backlog.drain(edit self) -> List<Text> {
  var taken = List<Text>()
  while @next() is some(line) { taken.push(line) }
  taken
}

test "a paste's lines come in order, even done" {
  var backlog = Backlog.new()
  backlog.add("ana 19:00\r\ndone\ngrip 21:00")
  expect backlog.drain() == ["ana 19:00", "done", "grip 21:00"]
}

test "entries from a question come before the rest of a paste, but done comes after it" {
  var backlog = Backlog.new()
  backlog.add("grip 21:00\nlist")
  backlog.add_from_question(["ana 20:00", "Done", "ben 20:00"])
  expect backlog.drain() == ["ana 20:00", "ben 20:00", "grip 21:00", "list", "Done"]
}
