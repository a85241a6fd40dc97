// How the watch judges one file: whether it's finished, new and readable.
import system { Disks, FakeLog, FakeStdout }
import unix { FakeWatch }
import ./rigs {
  before_their_turn, disk_with_folder, edges, give_to_another_user, land, land_and_interrupt,
  long_comment, many, must, overflow, overwrites_logged, pause, reports, set_time, times_logged,
  watch_while,
}

with Fs, Disk, Disks, FileInfo, FileControl = disk_with_folder(),
  Watch = FakeWatch.new(),
  Stdout = FakeStdout.new(),
  Log = FakeLog.new()

// ## Traces that are still open

test "a trace waits for its close, however long its rig pauses" {
  watch_while(() => must(() => {
    file = io.open_to_write("in/slow")
    file.add(edges(1))
    pause(5m)
    file.add(edges(1))
    file.close()
  }))

  expect reports() == "slow=2" and times_logged("waiting for a trace to be closed") == 1
}

test "a wait for a close is logged after 5 s" {
  watch_while(() => must(() => {
    file = io.open_to_write("in/slow")
    pause(4.5s)
    expect times_logged("waiting for a trace to be closed") == 0
    pause(1s)
    expect times_logged("waiting for a trace to be closed") == 1
    file.close()
  }))
}

test "when Linux can't say who has a file open, a trace that's being written waits for its close" {
  Fs.files["in/old"] = edges(1).bytes
  Fs.files["in/slow"] = []
  for name in ["old", "slow"] { file_details.chown("in/{name}", 1000, none) }
  file_details.chmod("in/slow", 0o666)
  Fs.user = 1001
  expect io.is_open_for_writing("in/old") is none
  watch_while(() => must(() => {
    expect reports() == ""
    file = io.open_to_write("in/slow")
    for _ in 0..3 {
      pause(50s)
      file.add(edges(1))
    }

    expect reports() == "old=1"
    file.close()
  }))

  expect reports() == "old=1 slow=3"
}

test "another user's trace lands at once if it's moved in, but waits if its folder is" {
  for path in ["a", "run/b"] { Fs.files[path] = edges(1).bytes }
  file_details.chown("a", 1000, none)
  file_details.chown("run/b", 1000, none)
  Fs.user = 1001
  watch_while(() => must(() => {
    for name in ["a", "run"] { io.rename("./{name}", "in/{name}") }
    pause(1s)
    expect reports() == "a=1"
    pause(2s)
  }))

  expect reports() == "a=1 run/b=1"
}

test "another user's trace that's begun again before its turn waits for the new close" {
  give_to_another_user(["in/a"], "# old\n")
  watch_while(() => must(() => {
    pause(2s)
    var reopened: io.File? = none
    before_their_turn(
      () => land("a", edges(2)),
      () => must(() => {
        begun = io.Folder.open_to_edit("in").open_to_write("a")
        begun.resize(0)
        begun.add(edges(1))
        reopened = begun
      }),
    )

    file = take reopened else panic("it was opened")
    pause(10s)
    file.add(edges(2))
    file.close()
  }))

  expect reports() == "a=0 busy=0 ahead=0 a=3"
}

table Gap | time: Duration {
  no_gap  | 0s
  brief   | 2ms
  medium  | 30ms
  long    | 500ms
}

// One capture, which is written in two halves under the same name as the one before.
data Capture {
  removes_first: Bool,
  is_overflow: Bool,
  is_watch_busy: Bool,
  while_empty: Gap,
  while_half_written: Gap,
  afterward: Gap,
}

type Captures = List<Capture> where 1 <= it.size <= 4

// The first capture has 2 edges, the second has 4, and half of one has 1.
fn capture_each(captures: [Capture]) {
  folder = io.Folder.open_to_edit("in")
  for at, capture in captures {
    if capture.removes_first { folder.remove("a", durable: false) }

    // A link to a spare file stands in for another user's creating one.
    if io.exists("spare{at}") and not folder.exists("a") {
      file_details.make_hard_link("spare{at}", "in/a")
      io.remove("spare{at}", durable: false)
    }

    file = folder.open_to_write("a", durable: false)
    if file.size() > 0 { file.resize(0) }
    if capture.is_overflow { overflow() }
    pause(capture.while_empty.time)
    file.add(edges(1))
    pause(capture.while_half_written.time)
    file.add(edges(2 * at + 1))
    if capture.is_watch_busy {
      land("busy.part", long_comment())
      folder.rename("busy.part", "busy{at}", durable: false)
    }

    file.close()
    pause(capture.afterward.time)
  }
}

fn expect_only_whole_captures(captures: [Capture], can_linux_tell: Bool) {
  if not can_linux_tell {
    give_to_another_user(["spare0", "spare1", "spare2", "spare3"], "")
  }

  watch_while(() => must(() => {
    capture_each(captures)
    expect (io.is_open_for_writing("in/a") is not none) == can_linux_tell

    // A file whose close was dropped may have to be quiet for a minute.
    pause(if captures.any(capture => capture.is_overflow) { 1m } else { 1s })
  }))

  counts = reports().split(' ').filter_map(report => report.strip_prefix("a=")?.to_int())
  expect counts.all(count => count > 0 and count % 2 == 0)
  expect counts.last() == 2 * captures.size

  // Each capture that has no report is logged, unless the log says that changes were dropped.
  missed = captures.size - Set.of(counts).size
  warnings = times_logged("before it could be replayed")
  expect missed <= warnings or times_logged("dropped some changes") > 0
}

test "only whole captures are reported, the last one always is, and any other is logged" (
  captures: Captures,
  can_linux_tell: Bool,
) {
  expect_only_whole_captures(captures, can_linux_tell)
}

test "a write is heard of between two long replays, though the next look is overdue" {
  busy = Capture {
    removes_first: false,
    is_overflow: false,
    is_watch_busy: true,
    while_empty: :medium,
    while_half_written: :medium,
    afterward: :medium,
  }

  quick = Capture { ..busy, while_empty: :brief, while_half_written: :brief }
  slow = Capture { ..busy, is_watch_busy: false, while_half_written: :long }
  expect_only_whole_captures([quick, busy, slow], can_linux_tell: false)
}

// ## Rewrites after a report

test "a rewritten trace is replayed again, even if its size and time are the same" {
  watch_while(() => {
    for trace in ["1 edge 1\n", "1 mask 1\n", "1 mask 1\n"] {
      land("a", trace)
      set_time("a", 5)
      pause(1s)
    }
  })

  expect reports() == "a=1 a=0" and overwrites_logged() == 0
}

test "the same bytes with a new time are a new trace" {
  watch_while(() => {
    for seconds in [5, 6] {
      land("a", edges(1))
      set_time("a", seconds)
      pause(1s)
    }
  })

  expect reports() == "a=1 a=1"
}

test "a long trace is replayed again if a rewrite changes only one row, wherever that is" {
  row = each(0, many / 2, many - 1)
  watch_while(() => {
    for trace in [edges(many), edges(row) + "1 mask 2\n" + edges(many - 1 - row)] {
      land("a", trace)
      set_time("a", 5)
      pause(1s)
    }
  })

  expect reports() == "a={many} a={many - 1}"
}

test "a long bad trace is refused again if a rewrite changes only its end, and not otherwise" {
  watch_while(() => {
    for last_row in ["1 edge 1\n", "1 mask 1\n", "1 mask 1\n"] {
      land("a", "nonsense\n" + edges(many) + last_row)
      set_time("a", 5)
      pause(1s)
    }
  })

  expect reports() == "a=row 1 a=row 1"
}

// ## Changes during a replay

test "a trace that's rewritten to the same length as it's read gets no report made of both" {
  watch_while(() => {
    land_and_interrupt("a")
    land("a", "1 mask 1\n".repeat(many))
  })

  expect reports() == "a=0"
}

test "a rewrite that keeps the size and the time gets no report made of both traces either" {
  watch_while(() => {
    land_and_interrupt("a")
    land("a", "1 mask 1\n".repeat(many))
    set_time("a", 5)
  })

  expect reports() == "a=0"
}

test "a rewrite that the replay overtakes gets no report until it's finished" {
  watch_while(() => must(() => {
    land_and_interrupt("a")
    file = io.Folder.open_to_edit("in").open_to_write("a")
    file.write_at(9 * (many - 1), "1 mask 1\n")
    pause(1m)
    expect reports() == ""
    file.write_at(0, "1 mask 1\n".repeat(many))
    file.close()
  }))

  expect reports() == "a=0"
}

test "a trace that's removed, replaced or made read-only as it's read still gets its report" {
  watch_while(() => must(() => {
    land_and_interrupt("removed")
    io.remove("in/removed")
    pause(1s)
    land("next.part", edges(1))
    land_and_interrupt("replaced")
    io.rename("in/next.part", "in/replaced", durable: false)
    pause(1s)
    land_and_interrupt("locked")
    file_details.chmod("in/locked", 0o444)
  }))

  expect reports() == "removed={many} replaced={many} replaced=1 locked={many}"
}

test "a trace whose time changes as it's read is replayed, though no close follows" {
  watch_while(() => {
    land_and_interrupt("a")
    set_time("a", 6)
  })

  expect reports() == "a={many}"
}

// ## Unreadable traces

test "a bad trace doesn't stop the next, and an unreadable one is tried until it can be read" {
  Fs.files["in/locked"] = edges(3).bytes
  file_details.chmod("in/locked", 0)
  watch_while(() => {
    land("bad", "1 edge 1\nnonsense\n")
    land("good", edges(1))
    pause(1m)
    must(() => file_details.chmod("in/locked", 0o644))
    pause(2s)
  })

  expect reports() == "locked=access is denied bad=row 2 good=1 locked=3"
}

test "a trace in a subfolder that has stopped being readable is tried until it can be read" {
  Fs.folders["in/run"] = true
  watch_while(() => must(() => {
    file = io.open_to_write("in/run/a")
    file_details.chmod("in/run", 0)
    file.add(edges(1))
    file.close()
    pause(1m)
    expect reports() == "run/a=access is denied"
    file_details.chmod("in/run", 0o755)
    pause(2s)
  }))

  expect reports() == "run/a=access is denied run/a=1"
}

test "an unreadable trace is refused again each time that it lands" {
  watch_while(() => must(() => {
    for _ in 0..2 {
      land("a.part", edges(1))
      file_details.chmod("in/a.part", 0)
      io.rename("in/a.part", "in/a")
      pause(1m)
    }
  }))

  expect reports() == "a=access is denied a=access is denied"
}

test "a trace that was reported and then unreadable is reported again once it can be read" {
  watch_while(() => must(() => {
    land("a", edges(1))
    pause(1s)
    file_details.chmod("in/a", 0)
    overflow()
    pause(5s)
    file_details.chmod("in/a", 0o644)
    pause(2s)
  }))

  expect reports() == "a=1 a=access is denied a=1"
}
