import ./samples

fn directory() -> Directory { Directory.new(samples.small_crew()) }

test "a name is found by the start of any word, in any case" {
  expect directory().matches(each("Ana Ruiz", "ana", "ANA  r", "ru")) == ["Ana Ruiz"]
  expect directory().matches("ZOE\u{308}") == ["Zoë Li"]
  expect directory().matches("gr") == ["Grip"]
  expect directory().matches("zoe li").is_empty()
  expect directory().matches("uiz").is_empty()
}

test "part of a name gives everyone whom it could mean" {
  expect directory().matches("an") == ["Ana Ruiz", "Andy Bell"]
  expect directory().matches("cam") == ["Camera", "Cam Okafor"]
}

test "a whole name wins over a longer one, which can still be completed" {
  with_junior = Directory.new(samples.crew_in("{samples.crew_file}\n  Ana Ruiz Jr"))
  expect with_junior.matches("ana ruiz") == ["Ana Ruiz"]
  expect with_junior.completions("ana ruiz") == ["Ana Ruiz", "Ana Ruiz Jr"]
}

table Apostrophe | written: Str {
  straight       | "'"
  closing        | "’"
  opening        | "‘"
}

table Gap      | written: Str {
  space        | " "
  hyphen       | "-"
  typeset      | "\u{2010}"
  non_breaking | "\u{2011}"
}

// No surname begins with another, though one ends with another.
type Surname = jones | upjones | obrien

fn Surname.written(self, apostrophe: Apostrophe) -> Text {
  match self {
    :jones => "Jones"
    :upjones => "Upjones"
    :obrien => "O{apostrophe.written}Brien"
  }
}

// What follows someone's first name.
data Surnames { first: Surname, second: (Gap, Surname)?, apostrophe: Apostrophe }

fn Surnames.has(self, surname: Surname) -> Bool {
  @first == surname or (@second is some((_, second)) and second == surname)
}

fn Surnames.written(self) -> Text {
  (gap, second) = @second else return @first.written(@apostrophe)
  "{@first.written(@apostrophe)}{gap.written}{second.written(@apostrophe)}"
}

test "a surname fits all who have it, and a whole name just one, with any apostrophe" (
  people: [Surnames; 3],
  apostrophe: Apostrophe,
) {
  var names = List<Text>()
  for index, person in people { names.push("Pip{index} {person.written()}") }
  listed = Directory.new(samples.crew_in("{samples.crew_file}\n  {names.join("\n  ")}"))

  for surname in Surname.all {
    var sharers = List<Text>()
    for index, person in people {
      if person.has(surname) { sharers.push(names[index]) }
    }

    expect listed.matches(surname.written(apostrophe)) == sharers
  }

  for index, person in people {
    typed = "pip{index} {Surnames { ..person, apostrophe }.written()}"
    expect listed.has(typed) and listed.matches(typed) == [names[index]]
  }
}
