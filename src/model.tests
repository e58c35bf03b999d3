// A slow model of a wrap, written from the spec's words. It calls none of the program's code.

// Few people and departments, so that entries often overlap. The first two are in Art.
const people: List<Text> = ["Ann Lee", "Bob Fox", "Artie Fox"]
const everyone = [0, 1, 2]

// What's typed for a name, the names that it fits, and whom it covers if it fits just one.
table Name        | written: Str | fits: Str              | covers: [Int] {
  department      | "art"        | "Art"                  | [0, 1]
  whole_name      | "Ann Lee"    | "Ann Lee"              | [0]
  first_name      | "bob"        | "Bob Fox"              | [1]
  surname         | "LEE"        | "Ann Lee"              | [0]
  part_of_name    | "arti"       | "Artie Fox"            | [2]
  with_initial    | "Bob   f"    | "Bob Fox"              | [1]
  part_department | "se"         | "Set"                  | [2]
  shared_start    | "ar"         | "Art or Artie Fox"     | []
  shared_surname  | "fox"        | "Bob Fox or Artie Fox" | []
  middle_of_name  | "ob"         | ""                     | []
}

type Hour = Int where 0 <= it <= 23
type Minute = Int where 0 <= it <= 59
type GraceMinutes = Int where 0 <= it <= 14
type RestMinutes = Int where 0 <= it <= 3600
type WalkMinutes = Int where 0 <= it <= 120
type PrecallQuarters = Int where 0 <= it <= 48

type Notation = with_colon | four_digits | half_day | spaced_half_day | next_day
data Time { hour: Hour, minute: Minute, notation: Notation }

table Walk | written: Str {
  straight | ""
  word     | " walk"
  letter   | " W"
}

table Answer | written: Str | is_yes: Bool {
  y          | "y"          | true
  n          | "n"          | false
  yes        | "YES"        | true
  no         | "No"         | false
}

// A plan is mostly on the quarter hour, or few would be accepted.
type Quarter = Int where 0 <= it <= 95
type PlanTime = on_quarter(Quarter, Notation) | any_minute(Time)

data Entry { name: Name, time: Time, walk: Walk }

type Line =
  | mark_out(Entry)
  | clear(Name)
  | show(Name)
  | list
  | blank
  | plan(PlanTime?)
  | push(Name)
  | unpush(Name)

// Entries outnumber the other lines, or there would seldom be a time to ask about. An answer is
// typed whether or not there's a question.
data Step { entry: Entry, answer: Answer?, then: Line, then_answer: Answer? }

data Department { rest: RestMinutes, walk: WalkMinutes, precall: PrecallQuarters? }

fn Department.precall_minutes(self) -> Int { (@precall else 0) * 15 }

fn Department.written(self) -> Text {
  ending = if @precall is none { "" } else { ", precall {@precall_minutes()}m" }
  "rest {@rest}m, walk {@walk}m{ending}"
}

fn Department.heading(self) -> Text {
  ending = if @precall_minutes() == 0 { "" } else { ", precall {length(@precall_minutes())}" }
  "rest {length(@rest)}, walk {length(@walk)}{ending}"
}

// `extra_rests` has how much more than their department's rest each person's line gives, if it
// gives one. Unless `plan` is none, the session begins with it.
pub data Day {
  first_call: Time,
  grace: GraceMinutes,
  art: Department,
  set: Department,
  extra_rests: [RestMinutes?; 3],
  plan: PlanTime?,
  steps: List<Step>,
}

pub fn Day.crew_file(self) -> Text {
  """
    first call: {face(@first_call.on_clock())}
    grace: {@grace}m
    Art: {@art.written()}
      {@person_line(0)}
      {@person_line(1)}
    Set: {@set.written()}
      {@person_line(2)}
    """
}

fn Day.person_line(self, person: Int) -> Text {
  ending = if @extra_rests[person] is none { "" } else { ", rest {@rest_of(person)}m" }
  "{people[person]}{ending}"
}

// All that's typed in a session, and each line that it should print, with single spaces.
pub data Session { typed: Text = "", printed: List<Text> = [] }

pub fn Day.play(self) -> Session {
  var desk = ModelDesk { day: self }
  desk.list()
  desk.say("Type a name or a department and its out time, or help.")
  if @plan is not none { desk.take_line(:plan(@plan), none) }
  for step in @steps {
    desk.take_line(:mark_out(step.entry), step.answer)
    desk.take_line(step.then, step.then_answer)
  }

  desk.say("")
  desk.list()
  desk.session
}

data Out { minute: Int, is_walking: Bool }

type ModelDesk {
  day: Day,
  outs: List<Out?> = [none, none, none],
  plan: Int? = none,
  pushes: List<Bool> = [false, false, false],
  session: Session = Session {},
}

fn ModelDesk.say(edit self, line: Str) { @session.printed.push(line) }

fn ModelDesk.take_line(edit self, line: Line, answer: Answer?) {
  @session.typed.add("{line.written()}\n")
  if answer is some(given) { @session.typed.add("{given.written}\n") }

  var has_asked = false
  match line {
    :mark_out(entry) => if @finds(entry.name) { has_asked = @mark_out(entry, answer) }
    :clear(name) => if @finds(name) { has_asked = @clear(name, answer) }
    :show(name) => if @finds(name) { @show(name) }
    :list => @list()
    :blank => {}
    :plan(some(typed)) => @set_plan(typed.time())
    :plan(none) => if @plan_or_refuse() is some(plan) { @report(plan) }
    :push(name) => @push(name, true)
    :unpush(name) => @push(name, false)
  }

  // An answer that nobody asked for mustn't settle an earlier question.
  if not has_asked and answer is some(stray) { @refuse_unknown(stray.written) }
}

fn ModelDesk.finds(edit self, name: Name) -> Bool {
  if name.fits == "" {
    @refuse_unknown(name.written)
  } else if name.covers.is_empty() {
    @say("Nothing entered: \"{name.written}\" could be {name.fits}.")
  }

  not name.covers.is_empty()
}

fn ModelDesk.refuse_unknown(edit self, written: Str) {
  @say("Nothing entered: \"{written}\" isn't on the list. Type NAME TIME, or help.")
}

// Returns whether it asked a question.
fn ModelDesk.mark_out(edit self, entry: Entry, answer: Answer?) -> Bool {
  out = Out { minute: @day.minute_of(entry.time), is_walking: entry.walk != :straight }
  covered = entry.name.covers
  already_out = covered.count(person => @outs[person] is not none)
  var overwrites = false
  if already_out > 0 {
    var question = @entered_times(entry.name)
    if already_out < covered.size {
      question.push("The rest of {entry.name.fits} will be marked out either way.")
    }

    question.push(
      "Overwrite with {dated(out.minute)}{if out.is_walking { " walking" } else { "" }}?"
    )
    overwrites = @ask(question, answer) else return true
  }

  for person in covered {
    if overwrites or @outs[person] is none { @outs[person] = out }
  }

  @show(entry.name)
  already_out > 0
}

// Returns whether it asked a question.
fn ModelDesk.clear(edit self, name: Name, answer: Answer?) -> Bool {
  var question = @entered_times(name)
  if question.is_empty() {
    @say("{name.fits} has no time to clear.")
    return false
  }

  question.push(if question.size == 1 { "Clear this time?" } else { "Clear these times?" })
  is_yes = @ask(question, answer) else return true
  for person in name.covers {
    if is_yes { @outs[person] = none }
  }

  @show(name)
  true
}

fn ModelDesk.set_plan(edit self, time: Time) {
  if time.minute is not 0 | 15 | 30 | 45 {
    return @say("Nothing entered: the plan has to be on a quarter hour.")
  }

  plan = 1440 + time.on_clock()
  @plan = plan
  @report(plan)
}

fn ModelDesk.push(edit self, name: Name, has_push: Bool) {
  if @plan_or_refuse() is none or not @finds(name) { return }
  for person in name.covers { @pushes[person] = has_push }
  @show(name)
}

fn ModelDesk.plan_or_refuse(edit self) -> Int? {
  if @plan is none { @say("There's no plan yet. Type plan TIME.") }
  @plan
}

fn ModelDesk.report(edit self, plan: Int) {
  var unlisted = @forced(plan)
  while not unlisted.is_empty() {
    var worst = unlisted[0]
    for person in unlisted {
      if @forced_by(person, plan) > @forced_by(worst, plan) { worst = person }
    }

    @say("{people[worst]}: FORCED by {length(@forced_by(worst, plan))}")
    unlisted.retain(person => person != worst)
  }

  @show_out_by("Art", [0, 1], plan)
  @show_out_by("Set", [2], plan)
  @show_whole_crew()
}

fn ModelDesk.show_out_by(edit self, department: Str, members: [Int], plan: Int) {
  working = members.filter(person => @outs[person] is none)
  if working.filter(person => not @day.has_longer_rest(person)) is [person, ..] {
    @say("{department}: {@day.out_by_text(person, plan)}")
  }

  for person in working {
    if @day.has_longer_rest(person) { @say("{people[person]}: {@day.out_by_text(person, plan)}") }
  }
}

fn ModelDesk.ask(edit self, question: [Text], answer: Answer?) -> Bool? {
  for line in "{question.join("\n")} [y/n]".lines() { @say(line) }
  if answer is none { @say("Nothing entered: the question wasn't answered.") }
  answer?.is_yes
}

fn ModelDesk.entered_times(self, name: Name) -> List<Text> {
  name.covers.filter_map(person => {
    "{people[person]} is already out at {@day.out_text(person, try @outs[person])}."
  })
}

fn ModelDesk.show(edit self, name: Name) {
  for person in name.covers { @show_person(person) }
  @show_whole_crew()
}

fn ModelDesk.list(edit self) {
  @say("Art ({@day.art.heading()})")
  @show_person(0)
  @show_person(1)
  @say("Set ({@day.set.heading()})")
  @show_person(2)
  @show_whole_crew()
}

fn ModelDesk.show_person(edit self, person: Int) {
  var name = people[person]
  if @day.has_longer_rest(person) { name.add(" (rest {length(@day.rest_of(person))})") }
  out = @outs[person] else return @say("{name} not out")
  (effective, call) = @day.effective_out_and_call(person, out)
  times = "out {@day.out_text(person, out)} counts as {dated(effective)} call {spoken(call)}"
  @say("{name} {times}")

  plan = @plan else return
  var due = "due {spoken(@due(person, plan))}"
  if @forced_by(person, plan) > 0 { due.add(", FORCED by {length(@forced_by(person, plan))}") }
  if @pushed_by(person, plan) > 0 { due.add(", pushed by {length(@pushed_by(person, plan))}") }
  @say(due)
}

fn ModelDesk.show_whole_crew(edit self) {
  var call = 0, working = 0
  for person, out in @outs {
    match out {
      some(entered) => call = max(call, @day.effective_out_and_call(person, entered).1)
      none => working += 1
    }
  }

  @say(match working {
    0 => "Whole crew: earliest call {spoken(call)}. Everyone is out."
    3 => "Whole crew: nobody is out yet."
    else => "Whole crew: earliest call {spoken(call)} so far, with {working} not out."
  })

  if @plan is some(plan) { @show_plan(plan) }
}

fn ModelDesk.show_plan(edit self, plan: Int) {
  pushed = everyone.count(person => @pushed_by(person, plan) > 0)
  var line = "Plan {spoken(plan)}: {@forced(plan).size} forced, {pushed} pushed."
  if everyone.any(person => @outs[person] is not none and not @pushes[person]) {
    var earliest = 0
    while not @forced(earliest).is_empty() { earliest += 15 }
    setters = @forced(earliest - 15)
    others = if setters.size > 1 { " and {setters.size - 1} more" } else { "" }
    line.add(" Earliest general call {spoken(earliest)}, set by {people[setters[0]]}{others}.")
  }

  @say(line)
}

fn ModelDesk.call(self, person: Int) -> Int? {
  @day.effective_out_and_call(person, try @outs[person]).1
}

fn ModelDesk.planned(self, person: Int, general_call: Int) -> Int {
  general_call - @day.department_of(person).precall_minutes()
}

fn ModelDesk.due(self, person: Int, general_call: Int) -> Int {
  planned = @planned(person, general_call)
  if @pushes[person] and @call(person) is some(call) { max(planned, call) } else { planned }
}

fn ModelDesk.pushed_by(self, person: Int, general_call: Int) -> Int {
  @due(person, general_call) - @planned(person, general_call)
}

// This is 0 or less for someone who isn't forced.
fn ModelDesk.forced_by(self, person: Int, general_call: Int) -> Int {
  call = @call(person) else return 0
  call - @due(person, general_call)
}

fn ModelDesk.forced(self, general_call: Int) -> List<Int> {
  everyone.filter(person => @forced_by(person, general_call) > 0)
}

fn Day.department_of(self, person: Int) -> Department {
  if person < 2 { @art } else { @set }
}

fn Day.rest_of(self, person: Int) -> Int {
  @department_of(person).rest + (@extra_rests[person] else 0)
}

fn Day.has_longer_rest(self, person: Int) -> Bool { @rest_of(person) > @department_of(person).rest }

// Steps through the day from the first call, until the clock shows the time.
fn Day.minute_of(self, time: Time) -> Int {
  if time.notation is :next_day { return 1440 + time.on_clock() }

  var minute = @first_call.on_clock() + 1
  while minute % 1440 != time.on_clock() { minute += 1 }
  minute
}

fn Day.effective_out_and_call(self, person: Int, out: Out) -> (Int, Int) {
  department = @department_of(person)
  var left = out.minute
  if out.is_walking { left += department.walk }

  var effective = left
  while effective % 15 != 0 { effective += 1 }
  for minutes_back in 0..=@grace {
    if (left - minutes_back) % 15 == 0 { effective = left - minutes_back }
  }

  var call = 0
  while call < effective + @rest_of(person) or call < left { call += 15 }
  (effective, call)
}

fn Day.out_by_text(self, person: Int, plan: Int) -> Text {
  match (@out_by(person, plan, is_walking: false), @out_by(person, plan, is_walking: true)) {
    (none, none) => "forced at any out time"
    (some(plain), none) => "out by {dated(plain)}"
    (some(plain), some(walking)) => "out by {dated(plain)}, or {dated(walking)} walking"
    (none, some(_)) => panic("walking never helps")
  }
}

// Tries each minute that can be entered, from the last.
fn Day.out_by(self, person: Int, plan: Int, is_walking: Bool) -> Int? {
  due = plan - @department_of(person).precall_minutes()
  for minute in reverse @first_call.on_clock() + 1..48 * 60 {
    if @effective_out_and_call(person, Out { minute, is_walking }).1 <= due { return minute }
  }

  none
}

fn Day.out_text(self, person: Int, out: Out) -> Text {
  walk = if out.is_walking { " + {length(@department_of(person).walk)} walk" } else { "" }
  "{dated(out.minute)}{walk}"
}

fn Line.written(self) -> Text {
  match self {
    :mark_out(entry) => "{entry.name.written} {entry.time.written()}{entry.walk.written}"
    :clear(name) => "clear {name.written}"
    :show(name) => name.written
    :list => "list"
    :blank => ""
    :plan(some(typed)) => "plan {typed.time().written()}"
    :plan(none) => "plan"
    :push(name) => "push {name.written}"
    :unpush(name) => "unpush {name.written}"
  }
}

fn PlanTime.time(self) -> Time {
  match self {
    :on_quarter(quarter, notation) => Time { hour: quarter / 4, minute: quarter % 4 * 15, notation }
    :any_minute(time) => time
  }
}

fn Time.on_clock(self) -> Int { @hour * 60 + @minute }

fn Time.written(self) -> Text {
  minutes = @minute.zero_pad(2)
  half_day_hour = if @hour % 12 == 0 { 12 } else { @hour % 12 }
  match @notation {
    :with_colon => "{@hour}:{minutes}"
    :four_digits => "{@hour.zero_pad(2)}{minutes}"
    :half_day if @minute == 0 => "{half_day_hour}{if @hour < 12 { "am" } else { "pm" }}"
    :half_day => "{half_day_hour}:{minutes}{if @hour < 12 { "am" } else { "pm" }}"
    :spaced_half_day => "{half_day_hour}:{minutes} {if @hour < 12 { "AM" } else { "PM" }}"
    :next_day => "{@hour + 24}:{minutes}"
  }
}

fn face(minute: Int) -> Text {
  "{(minute / 60 % 24).zero_pad(2)}:{(minute % 60).zero_pad(2)}"
}

fn spoken(minute: Int) -> Text {
  days = minute / 1440
  "{face(minute)} {["today", "tomorrow"].get(days) else "in {days} days"}"
}

fn dated(minute: Int) -> Text { spoken(minute).trim_suffix(" today") }

fn length(minutes: Int) -> Text {
  hours = if minutes >= 60 { "{minutes / 60}h" } else { "" }
  if minutes > 0 and minutes % 60 == 0 { hours } else { "{hours}{minutes % 60}m" }
}
