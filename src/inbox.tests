import ./traces { Reading }

fn stat_of_size(size: Int) -> Stat {
  Stat { kind: :file, size, modified: system.FileTime.from_seconds(0), device: 1, inode: 1 }
}

// Gives every file that's due the same outcome, and returns their names and signs.
fn Inbox.settle(edit self, outcome: Outcome) -> Text {
  var seen = List<Text>()
  @look_at_due(Clock.monotonic(), 0, (name, edit arrival, _) => {
    seen.push("{name} {arrival.sign.name}")
    outcome
  })

  seen.join(", ")
}

test "files are looked at once each, in the order that they came" {
  var inbox = Inbox.new()
  now = Clock.monotonic()
  for name in ["c", "a", "b"] { inbox.note(name, :written, now) }
  inbox.note("a", :closed, now)
  inbox.note("b", :listed, now)
  expect inbox.settle(:nothing_new) == "c growing, a finished, b growing"
  expect inbox.next_look() is none
}

test "a close doesn't count for a file that's found under that name later" {
  var inbox = Inbox.new()
  for news in [News.closed, News.listed] { inbox.note("a", news, Clock.monotonic()) }
  expect inbox.settle(:nothing_new) == "a found"
}

test "a close brings the next look forward, and a write doesn't" {
  var inbox = Inbox.new()
  now = Clock.monotonic()
  inbox.note("a", :listed, now)
  _ = inbox.settle(:look_again(now + 1h))
  inbox.note("a", :written, now)
  expect inbox.settle(:nothing_new) == "" and inbox.next_look() == now + 1h
  inbox.note("a", :closed, now)
  expect inbox.settle(:nothing_new) == "a finished"
}

test "the next look is the earliest one" {
  var inbox = Inbox.new()
  now = Clock.monotonic()
  for (name, wait) in [("a", 2s), ("b", 1s), ("c", 3s)] { inbox.note(name, :listed, now + wait) }
  expect inbox.next_look() == now + 1s
}

test "a file that's gone is forgotten" {
  var inbox = Inbox.new()
  now = Clock.monotonic()
  for name in ["run/a", "run2/a"] { inbox.note(name, :closed, now) }
  reading = Reading { digest: 0, reads: 1 }
  _ = inbox.settle(:reported(Version { stat: stat_of_size(1), reading, touched: none }))
  inbox.doubt("run", now)
  expect inbox.settle(:no_file) == "run/a found"
  expect inbox.reported.keys() == ["run2/a"]
}

test "a file's quiet time starts again when it changes" {
  now = Clock.monotonic()
  var arrival = Arrival { sign: :found, look_at: now }
  expect arrival.observe(stat_of_size(1), now) == 0s
  expect arrival.observe(stat_of_size(1), now + 3s) == 3s
  expect arrival.observe(stat_of_size(2), now + 4s) == 0s
  expect arrival.observe(stat_of_size(2), now + 5s) == 1s
}

test "clearing out many subfolders doesn't go through every trace for each" {
  var inbox = Inbox.new()
  now = Clock.monotonic()
  runs = 100_000
  for run in 0..runs { inbox.note("{run}/a", :closed, now) }
  reading = Reading { digest: 0, reads: 1 }
  _ = inbox.settle(:reported(Version { stat: stat_of_size(1), reading, touched: none }))
  for run in 1..runs { inbox.doubt("{run}", now) }
  _ = inbox.settle(:no_file)
  expect inbox.reported.keys() == ["0/a"]
}
