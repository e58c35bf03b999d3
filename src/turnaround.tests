import ./samples { at }

const camera = Terms { rest: 11 * 60, allowance: 20, grace: 5 }

test "an out time rounds up, unless it's within the grace" {
  expect effective_out(camera, Wrap { out: at(19, 0) }) == at(19, 0)
  expect effective_out(camera, Wrap { out: at(19, 5) }) == at(19, 0)
  expect effective_out(camera, Wrap { out: at(19, 6) }) == at(19, 15)
  expect effective_out(camera, Wrap { out: at(23, 51) }) == at(24, 0)
  expect effective_out(Terms { ..camera, grace: 0 }, Wrap { out: at(19, 1) }) == at(19, 15)
}

test "the walking allowance is added before the rounding" {
  // Rounding first would give 19:15 + 20m, and so 19:30 or 19:45, for all three.
  expect effective_out(camera, Wrap { out: at(19, 6), is_walking: true }) == at(19, 30)
  expect effective_out(camera, Wrap { out: at(19, 15), is_walking: true }) == at(19, 30)
  expect effective_out(camera, Wrap { out: at(19, 16), is_walking: true }) == at(19, 45)
}

test "a call is the first quarter hour after the rest" {
  expect earliest_call(camera, Wrap { out: at(19, 7) }) == at(24 + 6, 15)
  expect earliest_call(Terms { ..camera, rest: 601 }, Wrap { out: at(19, 0) }) == at(24 + 5, 15)
}

test "grace never puts a call before the out time" {
  expect earliest_call(Terms { ..camera, rest: 0 }, Wrap { out: at(19, 4) }) == at(19, 15)
}
