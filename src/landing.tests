// Returns how many seconds a file has to stay unchanged, or none if an hour isn't enough.
fn wait_in_seconds(sign: Sign, is_open_for_writing: Bool?, is_empty: Bool = false) -> Int? {
  for seconds in 0..3600 {
    look = Look { is_open_for_writing, is_empty, unchanged_for: 1s * seconds }
    if has_landed(sign, look) { return seconds }
  }

  none
}

test "a file that's open for writing waits, even if another writer has closed it" {
  expect wait_in_seconds(each(Sign.all), true) is none
}

test "a file that was closed or moved in has landed, even if it's empty" {
  expect wait_in_seconds(:finished, false, is_empty: each(true, false)) == 0
}

test "a file that nobody has open has landed, unless it may have only just been created" {
  expect wait_in_seconds(:found, false) == 0
  expect wait_in_seconds(:found, false, is_empty: true) == 2
}

test "if the system can't say who has a file open, it has to be quiet for a while" {
  expect wait_in_seconds(:finished, none) == 1  // 100 ms, rounded up
  expect wait_in_seconds(:finished, none, is_empty: true) == 2
  expect wait_in_seconds(:found, none) == 2
  expect wait_in_seconds(:found, none, is_empty: true) == 60
  expect wait_in_seconds(:growing, none) == 60
}

test "temporary names" {
  expect [".a", "run/.a", "a~", "a.tmp", "run/a.part"].all(path => is_temporary(path))
  expect not ["a", "a.trace", "a.part1", "run.1/a"].any(path => is_temporary(path))
}
