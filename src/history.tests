import ./ruling { hour, provisional, ratified }

test "a provisional ruling is in force until it expires, and then the ratified one returns" {
  history = [ratified("Kiev"), provisional("Kyiv", 8)]
  expect in_force(history, hour(8) - 1us) == 1
  expect in_force(history, hour(8)) == 0
}

test "a term whose rulings have all lapsed has no wording" {
  expect in_force([provisional("Kyiv", 8)], hour(8)) is none
  expect in_force([], hour(0)) is none
}

test "a newer ratified ruling beats one that hasn't expired" {
  history = [provisional("Kiev", 8), ratified("Kyiv")]
  expect forecast(history, hour(1)) == [Period { position: 1, from: hour(1), until: none }]
}

test "the forecast skips a ruling that will have expired by the time it could return" {
  history = [
    ratified("incident"),
    provisional("blast", 12),
    provisional("bombing", each(3, 6)),
    provisional("explosion", 6),
  ]

  expect forecast(history, hour(1)) == [
    Period { position: 3, from: hour(1), until: hour(6) },
    Period { position: 1, from: hour(6), until: hour(12) },
    Period { position: 0, from: hour(12), until: none },
  ]
}
