import ./samples { outs }

test "a department's time leaves the others alone, and overwrites only when told to" {
  var sheet = Sheet.new(samples.small_crew())
  sheet.mark_out("Ana Ruiz", Wrap { out: 1140 }, overwrite: false)
  sheet.mark_out("Camera", Wrap { out: 1200 }, overwrite: false)
  expect outs(sheet) == [1140, 1200, none, none]
  expect sheet.still_working() == 2

  sheet.mark_out("Camera", Wrap { out: 1230 }, overwrite: true)
  expect outs(sheet) == [1230, 1230, none, none]
}

test "the crew's call follows whoever is rested last, who needn't be the last out" {
  var sheet = Sheet.new(samples.small_crew())
  expect sheet.crew_call() is none

  sheet.mark_out("Ana Ruiz", Wrap { out: 23 * 60 + 30 }, overwrite: false)
  sheet.mark_out("Andy Bell", Wrap { out: 15 }, overwrite: false)
  expect sheet.crew_call() == (24 + 10) * 60 + 30

  sheet.mark_out("Zoë Li", Wrap { out: 15, is_walking: true }, overwrite: false)
  expect sheet.crew_call() == (24 + 10) * 60 + 45
}
