// The entries that have arrived and are still to be carried out, and which of them comes next.
import ./command

pub type Backlog { pub readonly entries: Deque<Text> }

pub fn Backlog.new() -> Backlog { Backlog { entries: Deque() } }

pub fn Backlog.next(edit self) -> Text? { @entries.pop_front() }

// What's typed or pasted at the prompt is carried out a line at a time, in order.
pub fn Backlog.add(edit self, text: Str) {
  for line in text.lines() { @entries.push_back(line) }
}

// Entries that arrive at a question come before the rest of the paste that raised it. But `done`
// goes last, or the entries after it would get no reply.
pub fn Backlog.add_from_question(edit self, lines: [Text]) {
  // Each goes in front of the one before, so starting with the last keeps their order.
  for line in reverse lines {
    if command.is_done(line) { @entries.push_back(line) } else { @entries.push_front(line) }
  }
}
