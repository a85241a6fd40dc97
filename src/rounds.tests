fn Round.goes_on_after(edit self, kind: unix.ChangeKind, is_folder: Bool = false) -> Bool {
  @note([Change { id: 1, kind, is_folder }])
  @wants_another_read()
}

test "a round is one read, unless it hears of a subfolder or an overflow" {
  var round = Round.first().following()
  expect not round.goes_on_after(:written)
  (kind, is_folder) = each((unix.ChangeKind.created, true), (unix.ChangeKind.events_lost, false))
  expect round.goes_on_after(kind, is_folder) and round.goes_on_after(:written)
}

test "a second overflow ends a round, and then a first does, until a round has none" {
  var round = Round.first()
  expect round.goes_on_after(:events_lost) and not round.goes_on_after(:events_lost)
  round = round.following()
  expect not round.goes_on_after(:events_lost)
  round = round.following()
  round.note([])
  round = round.following()
  expect round.goes_on_after(:events_lost)
}
