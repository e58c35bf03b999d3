import ./samples

fn directory() -> Directory { Directory.new(samples.small_crew()) }

test "a name is found by the start of any word, in any case" {
  expect directory().matches(each("Ana Ruiz", "ana", "ANA  r", "ru")) == ["Ana Ruiz"]
  expect directory().matches("ZOE\u{308}") == ["Zoë Li"]
  expect directory().matches("gr") == ["Grip"]
  expect directory().matches("zoe li").is_empty()
  expect directory().matches("uiz").is_empty()
}

test "part of a name gives everyone whom it could mean" {
  expect directory().matches("an") == ["Ana Ruiz", "Andy Bell"]
  expect directory().matches("cam") == ["Camera", "Cam Okafor"]
}

test "a whole name wins over a longer one, which can still be completed" {
  with_junior = Directory.new(crew.parse("{samples.crew_file}\n  Ana Ruiz Jr"))
  expect with_junior.matches("ana ruiz") == ["Ana Ruiz"]
  expect with_junior.completions("ana ruiz") == ["Ana Ruiz", "Ana Ruiz Jr"]
}
