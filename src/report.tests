import ./samples

test "the listing shows how each call was reached" {
  var sheet = Sheet.new(samples.small_crew())
  sheet.mark_out("Ana Ruiz", Wrap { out: 19 * 60 + 7, is_walking: true }, overwrite: false)
  sheet.mark_out("Grip", Wrap { out: 64 }, overwrite: false)
  expect listing(sheet) == """
    Camera (rest 11h, walk 20m)
      Ana Ruiz    out 19:07 + 20m walk  counts as 19:30  call 06:30 tomorrow
      Cam Okafor  not out
    Grip (rest 10h, walk 30m)
      Andy Bell  out 01:04 tomorrow  counts as 01:00 tomorrow  call 11:00 tomorrow
      Zoë Li     out 01:04 tomorrow  counts as 01:00 tomorrow  call 11:00 tomorrow
    Whole crew: earliest call 11:00 tomorrow so far, with 1 not out.
    """

  sheet.mark_out("Cam Okafor", Wrap { out: 9 * 60 }, overwrite: false)
  expect calls(sheet, "Cam Okafor") == """
      Cam Okafor  out 09:00  counts as 09:00  call 20:00 today
    Whole crew: earliest call 11:00 tomorrow. Everyone is out.
    """
}
