// Turns each typed line into a change to the sheet and a reply. It does no input or output.
must not panic  // Nothing is saved, so a panic would lose every time that's been entered.

import printf
import ./clock
import ./command
import ./crew { Crew, is_unambiguous }
import ./names { Directory }
import ./report
import ./sheet { Row, Sheet, is_anyone_out, is_cleared, is_marked_out, is_planned, is_push_set }
import ./turnaround { OutTime, Wrap }

const help = """
  NAME TIME        mark a person or a whole department out, at 19:07, 1907 or 7:07pm
  NAME TIME walk   the same, for a walking wrap
  NAME             show their call again
  clear NAME       take back a time that was entered by mistake
  plan TIME        set or change tomorrow's general call, and check the wrap against it
  plan             check it again
  push NAME        let a person or a department come in late, so that they aren't forced
  unpush NAME      take that back
  list             show the whole crew
  done             show the whole crew, and leave
  The start of a first name or a surname will do, if it fits only one name.
  On a terminal, Tab completes a name, and the right arrow takes a suggestion.
  """

pub type Desk { pub readonly sheet: Sheet, pub readonly directory: Directory }

// A change to a time that's been entered, which waits for `Desk.settle`.
pub type Question { pub readonly text: Text, name: Text, change: Change }

type Change = overwrite(Wrap) | clear

pub type Reply = silence | say(Text) | ask(Question) | leave

// Why a line wasn't carried out. Each is a failure, which `Desk.respond` turns into the reply.
type Refusal =
  | unknown_name(typed: Text)
  | unclear_name(typed: Text, matches: List<Text>)
  | time_after_verb(command.Verb)
  | nothing_to_clear(name: Text)
  | plan_off_quarter_hour
  | no_plan

pub fn Desk.new(crew: Crew) -> Desk {
  proved require is_unambiguous(crew.departments, crew.people)
  claim result.sheet == Sheet.new(crew)
  claim identical(result.directory, Directory.new(crew))

  Desk { sheet: Sheet.new(crew), directory: Directory.new(crew) }
}

spec fn keeps_entered_times(before: [Row], after: [Row]) -> Bool {
  after.size == before.size and every index, row in before {
    row.wrap is none or (after[index].person == row.person and after[index].wrap == row.wrap)
  }
}

spec fn asks(reply: Reply, name: Str, change: Change, text: Str) -> Bool {
  reply is :ask(question)
    and question.name == name
    and question.change == change
    and question.text == text
}

pub fn Desk.respond(edit self, line: Str) -> Reply {
  // No line by itself can change a time that's been entered.
  claim keeps_entered_times(old @sheet.rows, @sheet.rows)

  // An entry for one name is carried out at once, or else asked about as it was typed. A plan
  // or a push is set at once. No other line changes anything. The calls in a reply come from the
  // sheet as the line leaves it.
  claim match command.parse(line, old @directory) {
    :mark_out(typed, wrap) if (old @directory).matches(typed) is [name] => {
      if is_anyone_out(old @sheet, name) {
        @sheet == old @sheet
          and asks(result, name, :overwrite(wrap), report.overwrite_question(@sheet, name, wrap))
      } else {
        is_marked_out(old @sheet, @sheet, name, wrap, overwrite: false)
          and result == :say(report.calls(@sheet, name))
      }
    }
    :apply(:clear, typed)
      if (old @directory).matches(typed) is [name] and is_anyone_out(old @sheet, name) =>
        @sheet == old @sheet and asks(result, name, :clear, report.clear_question(@sheet, name))
    :show(typed) if (old @directory).matches(typed) is [name] =>
      @sheet == old @sheet and result == :say(report.calls(@sheet, name))
    :set_plan(typed) if clock.plan_at(typed) is some(plan) =>
      is_planned(old @sheet, @sheet, plan) and result == :say(report.plan_report(@sheet, plan))
    :show_plan if (old @sheet).plan is some(plan) =>
      @sheet == old @sheet and result == :say(report.plan_report(@sheet, plan))
    :apply(:push, typed)
      if (old @sheet).plan is not none and (old @directory).matches(typed) is [name] =>
        is_push_set(old @sheet, @sheet, name, true) and result == :say(report.calls(@sheet, name))
    :apply(:unpush, typed)
      if (old @sheet).plan is not none and (old @directory).matches(typed) is [name] =>
        is_push_set(old @sheet, @sheet, name, false) and result == :say(report.calls(@sheet, name))
    :list => @sheet == old @sheet and result == :say(report.listing(@sheet))
    else => @sheet == old @sheet and result is not :ask(_)
  }

  // Only a blank line goes without a reply, and only `done` leaves.
  claim (result is :silence) == (command.parse(line, old @directory) is :blank)
  claim (result is :leave) == (command.parse(line, old @directory) is :done)
  claim identical(@directory, old @directory)

  match command.parse(line, @directory) {
    :blank => Reply.silence
    :help => :say(help)
    :list => :say(report.listing(@sheet))
    :done => :leave
    :show_plan => @show_plan()
    :set_plan(typed) => @set_plan(typed)
    :apply(:push, typed) => @set_push(typed, has_push: true)
    :apply(:unpush, typed) => @set_push(typed, has_push: false)
    :show(typed) => :say(report.calls(@sheet, @resolve(typed)))
    :apply(:clear, typed) => @offer_to_clear(@resolve(typed))
    :mark_out(typed, wrap) => @mark_out(@resolve(typed), wrap)
    :time_after_verb(verb) => fail Refusal.time_after_verb(verb)
  } catch refusal {
    :say(refusal.message())
  }
}

// After a no, those in the department who weren't out yet are still marked out.
pub fn Desk.settle(edit self, question: Question, is_yes: Bool) -> Text {
  claim is_yes or keeps_entered_times(old @sheet.rows, @sheet.rows)

  // A yes makes the change that was asked about, and no other.
  claim match question.change {
    :overwrite(wrap) => is_marked_out(old @sheet, @sheet, question.name, wrap, overwrite: is_yes)
    :clear => if is_yes {
      is_cleared(old @sheet, @sheet, question.name)
    } else {
      @sheet == old @sheet
    }
  }

  claim result == report.calls(@sheet, question.name)
  claim identical(@directory, old @directory)

  match question.change {
    :overwrite(wrap) => @sheet.mark_out(question.name, wrap, overwrite: is_yes)
    :clear => if is_yes { @sheet.clear(question.name) }
  }

  report.calls(@sheet, question.name)
}

fn Desk.mark_out(edit self, name: Str, wrap: Wrap) -> Reply {
  if @sheet.has_time_for(name) {
    text = report.overwrite_question(@sheet, name, wrap)
    return :ask(Question { text, name, change: :overwrite(wrap) })
  }

  @sheet.mark_out(name, wrap, overwrite: false)
  :say(report.calls(@sheet, name))
}

fn Desk.offer_to_clear(self, name: Str) -> Reply {
  if not @sheet.has_time_for(name) { fail Refusal.nothing_to_clear(name) }
  :ask(Question { text: report.clear_question(@sheet, name), name, change: :clear })
}

fn Desk.show_plan(self) -> Reply {
  plan = @sheet.plan else fail Refusal.no_plan
  :say(report.plan_report(@sheet, plan))
}

fn Desk.set_plan(edit self, typed: OutTime) -> Reply {
  plan = clock.plan_at(typed) else fail Refusal.plan_off_quarter_hour
  @sheet.set_plan(plan)
  :say(report.plan_report(@sheet, plan))
}

fn Desk.set_push(edit self, typed: Str, has_push: Bool) -> Reply {
  if @sheet.plan is none { fail Refusal.no_plan }  // This is the reply even for an unknown name.
  name = @resolve(typed)
  @sheet.set_push(name, has_push)
  :say(report.calls(@sheet, name))
}

// The one name that's meant, as the crew file spells it.
fn Desk.resolve(self, typed: Str) -> Text {
  match @directory.matches(typed) {
    [name] => name
    [] => fail Refusal.unknown_name(typed)
    several => fail Refusal.unclear_name(typed, several)
  }
}

fn Refusal.message(self) -> Text {
  match self {
    :unknown_name(typed) =>
      "Nothing entered: {quoted(typed)} isn't on the list. Type NAME TIME, or help."
    :unclear_name(typed, matches) =>
      "Nothing entered: {quoted(typed)} could be {matches.join(" or ")}."
    :time_after_verb(verb) => "Nothing entered: {verb.name} takes a name, not a time."
    :nothing_to_clear(name) => "{name} has no time to clear."
    :plan_off_quarter_hour => "Nothing entered: the plan has to be on a quarter hour."
    :no_plan => "There's no plan yet. Type plan TIME."
  }
}

fn quoted(typed: Str) -> Text { "\"{printf.replace_control_chars(typed)}\"" }
