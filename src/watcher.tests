// These tests run the watch on a fake disk, while other tasks play the rigs.
import file_details
import sim
import system { Disks, FakeLog, FakeStdout }
import unix { FakeWatch }
import ./moves {
  Coming, ComingInFolder, Going, GoingWithFolder, PlainGoing, bring_folder, come, go, plain_goings,
}
import ./rigs {
  announce, before_their_turn, disk_with_folder, edges, folder_warnings, give_to_another_user,
  has_report, land, land_and_interrupt, land_slow, link, listings, long_comment, make_folder, many,
  must, overflow, overwrites_logged, pause, reads, release, remove, remove_tree, rename, reports,
  set_mode, set_time, times_logged, trace_warnings, wait_until_busy_with, watch_while, while_busy,
  write,
}

with Fs, Disk, Disks, FileInfo, FileControl = disk_with_folder(),
  Watch = FakeWatch.new(),
  Stdout = FakeStdout.new(),
  Log = FakeLog.new()

test "the traces that are there at the start come first, and a new one is replayed at once" {
  sim.set_max_delay(0ms)  // So that the 10 ms below are the watch's own, and not the fake disk's.
  for name in ["b", "a", "run/c", ".hidden/d", "e.part"] { Fs.files["in/{name}"] = edges(1).bytes }
  watch_while(() => {
    land("new", edges(2))
    pause(10ms)
    expect reports() == "a=1 b=1 run/c=1 new=2"
    pause(5m)
  })

  expect reports() == "a=1 b=1 run/c=1 new=2" and overwrites_logged() == 0
}

test "a trace waits for its close, however long its rig pauses" {
  watch_while(() => must(() => {
    file = io.open_to_write("in/slow")
    file.add(edges(1))
    pause(5m)
    file.add(edges(1))
    file.close()
  }))

  expect reports() == "slow=2" and times_logged("waiting for a trace to be closed") == 1
}

test "a temporary file is replayed once it's renamed" {
  watch_while(() => {
    land("a.part", edges(1))
    pause(1s)
    must(() => io.rename("in/a.part", "in/a"))
  })

  expect reports() == "a=1"
}

test "a rewritten trace is replayed again, even if its size and time are the same" {
  watch_while(() => {
    for trace in ["1 edge 1\n", "1 mask 1\n", "1 mask 1\n"] {
      land("a", trace)
      set_time("a", 5)
      pause(1s)
    }
  })

  expect reports() == "a=1 a=0" and overwrites_logged() == 0
}

test "a long trace is replayed again if a rewrite changes only one row, wherever that is" {
  row = each(0, many / 2, many - 1)
  watch_while(() => {
    for trace in [edges(many), edges(row) + "1 mask 2\n" + edges(many - 1 - row)] {
      land("a", trace)
      set_time("a", 5)
      pause(1s)
    }
  })

  expect reports() == "a={many} a={many - 1}"
}

test "a long bad trace is refused again if a rewrite changes only its end, and not otherwise" {
  watch_while(() => {
    for last_row in ["1 edge 1\n", "1 mask 1\n", "1 mask 1\n"] {
      land("a", "nonsense\n" + edges(many) + last_row)
      set_time("a", 5)
      pause(1s)
    }
  })

  expect reports() == "a=row 1 a=row 1"
}

test "a trace that's rewritten to the same length as it's read gets no report made of both" {
  watch_while(() => {
    land_and_interrupt("a")
    land("a", "1 mask 1\n".repeat(many))
  })

  expect reports() == "a=0"
}

test "a rewrite that keeps the size and the time gets no report made of both traces either" {
  watch_while(() => {
    land_and_interrupt("a")
    land("a", "1 mask 1\n".repeat(many))
    set_time("a", 5)
  })

  expect reports() == "a=0"
}

test "a rewrite that the replay overtakes gets no report until it's finished" {
  watch_while(() => must(() => {
    land_and_interrupt("a")
    file = io.Folder.open_to_edit("in").open_to_write("a")
    file.write_at(9 * (many - 1), "1 mask 1\n")
    pause(1m)
    expect reports() == ""
    file.write_at(0, "1 mask 1\n".repeat(many))
    file.close()
  }))

  expect reports() == "a=0"
}

test "a trace that's removed, replaced or made read-only as it's read still gets its report" {
  watch_while(() => must(() => {
    land_and_interrupt("removed")
    io.remove("in/removed")
    pause(1s)
    land("next.part", edges(1))
    land_and_interrupt("replaced")
    io.rename("in/next.part", "in/replaced", durable: false)
    pause(1s)
    land_and_interrupt("locked")
    file_details.chmod("in/locked", 0o444)
  }))

  expect reports() == "removed={many} replaced={many} replaced=1 locked={many}"
}

test "a subfolder that can't be read is logged, and its traces are replayed once it can be" {
  Fs.files["in/early/a"] = edges(1).bytes
  file_details.chmod("in/early", 0)
  watch_while(() => must(() => {
    expect times_logged("can't read a subfolder") == 1 and times_logged("early") == 1
    file_details.make_folder("in/late", 0)
    Fs.files["in/late/b"] = edges(2).bytes
    pause(1s)
    expect times_logged("can't read a subfolder") == 2 and times_logged("late") == 1
    expect reports() == ""
    for name in ["early", "late"] { file_details.chmod("in/{name}", 0o755) }
  }))

  expect reports() == "early/a=1 late/b=2"
}

test "a trace in a subfolder that has stopped being readable is tried until it can be read" {
  Fs.folders["in/run"] = true
  watch_while(() => must(() => {
    file = io.open_to_write("in/run/a")
    file_details.chmod("in/run", 0)
    file.add(edges(1))
    file.close()
    pause(1m)
    expect reports() == "run/a=access is denied"
    file_details.chmod("in/run", 0o755)
    pause(2s)
  }))

  expect reports() == "run/a=access is denied run/a=1"
}

test "a bad trace doesn't stop the next, and an unreadable one is tried until it can be read" {
  Fs.files["in/locked"] = edges(3).bytes
  file_details.chmod("in/locked", 0)
  watch_while(() => {
    land("bad", "1 edge 1\nnonsense\n")
    land("good", edges(1))
    pause(1m)
    must(() => file_details.chmod("in/locked", 0o644))
    pause(2s)
  })

  expect reports() == "locked=access is denied bad=row 2 good=1 locked=3"
}

test "after the system drops changes, only the traces that were missed are replayed" {
  watch_while(() => {
    land("seen", edges(1))
    pause(1s)
    Fs.files["in/missed"] = edges(2).bytes  // No change is announced for this.
    overflow()
  })

  expect reports() == "seen=1 missed=2"
}

test "a rewrite that keeps the size and the time is replayed even if its close isn't seen" {
  watch_while(() => {
    land("a", edges(1))
    set_time("a", 5)
    pause(3s)
    overflow()
    pause(1s)
    Fs.files["in/a"] = "1 mask 1\n".bytes  // No change is announced for this.
    set_time("a", 5)
    overflow()
  })

  expect reports() == "a=1 a=0"
}

test "a trace whose mode has changed isn't replayed again after the system drops changes" {
  watch_while(() => must(() => {
    land("a", edges(1))
    pause(1s)
    file_details.chmod("in/a", 0o444)
    pause(3s)
    overflow()
    pause(1s)
    before = reads()
    overflow()
    pause(1s)
    expect reads() == before
  }))

  expect reports() == "a=1"
}

test "rigs that write at the same time each get one whole report" (gaps: [u8; 3]) {
  watch_while(() => {
    _ = tasks.map([0, 1, 2], rig => must(() => {
      file = io.open_to_write("in/rig{rig}")
      for _ in 0..4 {
        file.add(edges(1))
        pause(10ms * Int(gaps[rig]))
      }
    }))
  })

  expect reports().split(' ').list().sorted() == ["rig0=4", "rig1=4", "rig2=4"]
}

test "the watch fails if its folder is removed" {
  expect watch_while(() => must(() => io.remove_tree("in"))) fails io.Error { reason: :missing, .. }
}

test "when Linux can't say who has a file open, a trace that's being written waits for its close" {
  Fs.files["in/old"] = edges(1).bytes
  Fs.files["in/slow"] = []
  for name in ["old", "slow"] { file_details.chown("in/{name}", 1000, none) }
  file_details.chmod("in/slow", 0o666)
  Fs.user = 1001
  expect io.is_open_for_writing("in/old") is none
  watch_while(() => must(() => {
    expect reports() == ""
    file = io.open_to_write("in/slow")
    for _ in 0..3 {
      pause(50s)
      file.add(edges(1))
    }

    expect reports() == "old=1"
    file.close()
  }))

  expect reports() == "old=1 slow=3"
}

test "a hard link is replayed, and a symbolic link isn't followed" {
  Fs.files["elsewhere"] = edges(1).bytes
  watch_while(() => must(() => {
    file_details.make_hard_link("elsewhere", "in/hard")
    file_details.make_symlink("hard", "in/soft")
  }))

  expect reports() == "hard=1" and times_logged("isn't a regular file") == 1
}

test "a subfolder that's moved in is replayed, and again if it leaves and comes back" {
  for name in ["a", ".b"] { Fs.files["run/{name}"] = edges(1).bytes }
  watch_while(() => must(() => {
    for _ in 0..2 {
      io.rename("run", "in/run")
      pause(1s)
      io.rename("in/run", "run")
      pause(1s)
    }
  }))

  expect reports() == "run/a=1 run/a=1"
}

test "a trace that's removed before its turn is logged" {
  watch_while(() => Watch.after(0s, :closed_after_write, "in/brief"))
  expect reports() == "" and times_logged("gone before it could be replayed") == 1
}

test "a trace that was found in a listing, and is removed before its turn, is logged" {
  for name in ["a", "b"] { Fs.files["run/{name}"] = edges(many).bytes }
  watch_while(() => must(() => {
    before = reads()
    io.rename("run", "in/run", durable: false)
    while reads() == before { _ = tasks.yield_now() }
    for name in ["a", "b"] { io.remove("in/run/{name}", durable: false) }
  }))

  expect reports().split(' ').count() == 1 and times_logged("gone before it could be replayed") == 1
}

test "removing a reported trace, a folder or a link isn't logged as a missed trace" {
  watch_while(() => must(() => {
    io.make_folders("in/run")
    land("run/a", edges(1))
    land("b", edges(1))
    file_details.make_symlink("b", "in/soft")
    pause(1s)
    for name in ["run", "b", "soft"] { io.remove_tree("in/{name}") }
    announce(:created, "brief", is_folder: true)
  }))

  expect reports() == "run/a=1 b=1" and times_logged("gone before it could be replayed") == 0
}

test "a name can't forge a line of the report" {
  watch_while(() => land("a\n  total: edges 9,", edges(1)))
  expect reports() == "a\u{fffd}  total: edges 9,=1"
}

test "a name can't forge a line of a refusal" {
  watch_while(() => land("a\n  total: edges 9,", "nonsense"))
  expect reports() == "a\u{fffd}  total: edges 9,=row 1"
}

test "a trace whose time changes as it's read is replayed, though no close follows" {
  watch_while(() => {
    land_and_interrupt("a")
    set_time("a", 6)
  })

  expect reports() == "a={many}"
}

test "the same bytes with a new time are a new trace" {
  watch_while(() => {
    for seconds in [5, 6] {
      land("a", edges(1))
      set_time("a", seconds)
      pause(1s)
    }
  })

  expect reports() == "a=1 a=1"
}

test "a trace that leaves and comes back is replayed again, even if its leaving wasn't announced" {
  is_announced = each(true, false)
  watch_while(() => must(() => {
    land("a", edges(1))
    pause(1s)
    land_and_interrupt("long")  // The watch reads no changes while it's busy with this.
    if not is_announced { overflow() }
    io.rename("in/a", "elsewhere", durable: false)
    pause(1s)
    io.rename("elsewhere", "in/a")
  }))

  expect reports() == "a=1 long={many} a=1"
  expect times_logged("dropped some changes") == if is_announced { 0 } else { 1 }
}

test "a rewrite that's removed before its turn is logged" {
  watch_while(() => must(() => {
    land("a", edges(1))
    pause(1s)
    land_and_interrupt("long")
    land("a", edges(2))
    io.remove("in/a", durable: false)
  }))

  expect reports() == "a=1 long={many}" and times_logged("gone before it could be replayed") == 1
}

test "another user's trace lands at once if it's moved in, but waits if its folder is" {
  for path in ["a", "run/b"] { Fs.files[path] = edges(1).bytes }
  file_details.chown("a", 1000, none)
  file_details.chown("run/b", 1000, none)
  Fs.user = 1001
  watch_while(() => must(() => {
    for name in ["a", "run"] { io.rename("./{name}", "in/{name}") }
    pause(1s)
    expect reports() == "a=1"
    pause(2s)
  }))

  expect reports() == "a=1 run/b=1"
}

test "a wait for a close is logged after 5 s" {
  watch_while(() => must(() => {
    file = io.open_to_write("in/slow")
    pause(4.5s)
    expect times_logged("waiting for a trace to be closed") == 0
    pause(1s)
    expect times_logged("waiting for a trace to be closed") == 1
    file.close()
  }))
}

test "an unreadable trace is refused again each time that it lands" {
  watch_while(() => must(() => {
    for _ in 0..2 {
      land("a.part", edges(1))
      file_details.chmod("in/a.part", 0)
      io.rename("in/a.part", "in/a")
      pause(1m)
    }
  }))

  expect reports() == "a=access is denied a=access is denied"
}

test "a named pipe is logged and ignored" {
  watch_while(() => must(() => file_details.make_pipe("in/pipe", 0o644)))
  expect reports() == "" and times_logged("isn't a regular file") == 1
}

test "stopping partway through a replay prints nothing about that trace" {
  tasks.cancel_when(
    () => watch("in"),
    () => {
      pause(1s)
      land_and_interrupt("a")
    },
  )

  expect Stdout.out.is_empty() and times_logged("not replayed") == 0
}

test "the watch fails if another folder takes its folder's place" {
  Fs.folders["next"] = true
  expect watch_while(() => {
    _ = must(() => as_cleanup(() => io.swap("in", "next")))
  }) fails io.Error { reason: :missing, .. }
}

test "a disk call that fails once, whichever it is, never loses a trace in silence" {
  Fs.files["in/a"] = edges(1).bytes
  Fs.files["in/run/b"] = edges(2).bytes
  calls_before = each(0..=250)
  Fs.failing_calls = [calls_before]
  watch_while(() => pause(1m)) catch io.Error(e) {
    // Only a folder's trouble may end the watch, and the program then logs why.
    expect e.path == "in" or e.path == "in/run"
    expect calls_before < 250
    return
  }

  found = reports()
  expect found.count("a=1") == 1
  expect found.count("run/b=2") == 1 or times_logged("can't read a subfolder") == 1

  // The last choice is past the last call, so each one has been tried.
  expect calls_before < 250 or not Fs.failing_calls.is_empty()
}

table Place | path: Str {
  top       | "a"
  other     | "b"
  nested    | "run/c"
  temporary | "a.part"
}

type RigStep =
  | write(Place)
  | rename(Place, Place)
  | remove(Place)
  | lock_for_a_while(Place)
  | overflow
  | wait_briefly
  | wait

type RigSteps = List<RigStep> where it.size <= 12

// Every trace has the same size and time, and is told from the others by its number of edges.
fn expect_last_reports_are_right(steps: [RigStep]) {
  Fs.folders["in/run"] = true
  var left = Map<Text, Int>()
  folder = io.Folder.open_to_edit("in")
  for at, step in steps {
    match step {
      :write(place) => left[place.path] = at
      :rename(from, to) => if left.swap_remove(from.path) is some(count) { left[to.path] = count }
      :remove(place) => _ = left.swap_remove(place.path)
      :lock_for_a_while(_) | :overflow | :wait_briefly | :wait => {}
    }
  }

  watch_while(() => must(() => {
    for at, step in steps {
      match step {
        :write(place) => {
          land(place.path, edges(at) + "1 mask 2\n".repeat(12 - at))
          set_time(place.path, 5)
        }
        :rename(from, to) => if folder.exists(from.path) { folder.rename(from.path, to.path) }
        :remove(place) => folder.remove(place.path)
        :lock_for_a_while(place) => if folder.exists(place.path) {
          file_details.set_metadata(folder, place.path, mode: 0)
          pause(1s)
          file_details.set_metadata(folder, place.path, mode: 0o644)
          pause(2s)
        }
        :overflow => overflow()
        :wait_briefly => pause(3ms)
        :wait => pause(1s)
      }
    }
  }))

  found = reports()
  for name, count in left {
    last = found.split(' ').list().last_where(word => word.starts_with("{name}="))
    expect if name == "a.part" { last is none } else { last == "{name}={count}" }
  }
}

test "whatever rigs do, each trace that's left has the last report under its name" (
  steps: RigSteps,
) {
  expect_last_reports_are_right(steps)
}

test "a rewrite within one tick of the disk's clock is replayed, even if its close is dropped" {
  expect_last_reports_are_right([
    :write(:other),
    :remove(:top),
    :overflow,
    :write(:top),
    :rename(:top, :nested),
    :write(:other),
  ])
}

// The watch is given lab/current/in, and `current` is a link to a run.
table Part     | path: Str {
  folder_above | "lab"
  link         | "lab/current"
  link_target  | "lab/run1"
  folder       | "lab/run1/in"
}

test "the watch fails soon if its path stops leading to its folder, whichever part of it moved" {
  moved = each(Part.all)
  is_replaced = each(true, false)
  here = io.Folder.open_to_edit(".")
  for lab in ["lab", "new/lab"] {
    here.make_folders("{lab}/run1/in")
    here.make_folders("{lab}/run2/in")
  }

  file_details.make_symlink("run1", "lab/current")
  file_details.make_symlink("run2", "new/lab/current")
  expect tasks.cancel_when(
    () => watch("lab/current/in"),
    () => must(() => {
      pause(1m)
      as_cleanup(() => {
        here.rename(moved.path, "old")
        if is_replaced { here.rename("new/{moved.path}", moved.path) }
      })

      pause(3s)
    }),
  ) fails io.Error { reason: :missing, .. }
}

test "another user's trace that's begun again before its turn waits for the new close" {
  give_to_another_user(["in/a"], "# old\n")
  watch_while(() => must(() => {
    pause(2s)
    var reopened: io.File? = none
    before_their_turn(
      () => land("a", edges(2)),
      () => must(() => {
        begun = io.Folder.open_to_edit("in").open_to_write("a")
        begun.resize(0)
        begun.add(edges(1))
        reopened = begun
      }),
    )

    file = take reopened else panic("it was opened")
    pause(10s)
    file.add(edges(2))
    file.close()
  }))

  expect reports() == "a=0 busy=0 ahead=0 a=3"
}

table Gap | time: Duration {
  no_gap  | 0s
  brief   | 2ms
  medium  | 30ms
  long    | 500ms
}

// One capture, which is written in two halves under the same name as the one before.
data Capture {
  removes_first: Bool,
  is_overflow: Bool,
  is_watch_busy: Bool,
  while_empty: Gap,
  while_half_written: Gap,
  afterward: Gap,
}

type Captures = List<Capture> where 1 <= it.size <= 4

// The first capture has 2 edges, the second has 4, and half of one has 1.
fn capture_each(captures: [Capture]) {
  folder = io.Folder.open_to_edit("in")
  for at, capture in captures {
    if capture.removes_first { folder.remove("a", durable: false) }

    // A link to a spare file stands in for another user's creating one.
    if io.exists("spare{at}") and not folder.exists("a") {
      file_details.make_hard_link("spare{at}", "in/a")
      io.remove("spare{at}", durable: false)
    }

    file = folder.open_to_write("a", durable: false)
    if file.size() > 0 { file.resize(0) }
    if capture.is_overflow { overflow() }
    pause(capture.while_empty.time)
    file.add(edges(1))
    pause(capture.while_half_written.time)
    file.add(edges(2 * at + 1))
    if capture.is_watch_busy {
      land("busy.part", long_comment())
      folder.rename("busy.part", "busy{at}", durable: false)
    }

    file.close()
    pause(capture.afterward.time)
  }
}

fn expect_only_whole_captures(captures: [Capture], can_linux_tell: Bool) {
  if not can_linux_tell {
    give_to_another_user(["spare0", "spare1", "spare2", "spare3"], "")
  }

  watch_while(() => must(() => {
    capture_each(captures)
    expect (io.is_open_for_writing("in/a") is not none) == can_linux_tell

    // A file whose close was dropped may have to be quiet for a minute.
    pause(if captures.any(capture => capture.is_overflow) { 1m } else { 1s })
  }))

  counts = reports().split(' ').filter_map(report => report.strip_prefix("a=")?.to_int())
  expect counts.all(count => count > 0 and count % 2 == 0)
  expect counts.last() == 2 * captures.size

  // Each capture that has no report is logged, unless the log says that changes were dropped.
  missed = captures.size - Set.of(counts).size
  warnings = times_logged("before it could be replayed")
  expect missed <= warnings or times_logged("dropped some changes") > 0
}

test "only whole captures are reported, the last one always is, and any other is logged" (
  captures: Captures,
  can_linux_tell: Bool,
) {
  expect_only_whole_captures(captures, can_linux_tell)
}

test "a write is heard of between two long replays, though the next look is overdue" {
  busy = Capture {
    removes_first: false,
    is_overflow: false,
    is_watch_busy: true,
    while_empty: :medium,
    while_half_written: :medium,
    afterward: :medium,
  }

  quick = Capture { ..busy, while_empty: :brief, while_half_written: :brief }
  slow = Capture { ..busy, is_watch_busy: false, while_half_written: :long }
  expect_only_whole_captures([quick, busy, slow], can_linux_tell: false)
}

test "a trace that's overwritten before its turn is logged, however the later one comes" {
  is_heard_first = each(true, false)
  is_moved_in = each(true, false)
  land("a.part", edges(2))
  watch_while(() => {
    before_their_turn(
      () => {
        land("a", edges(1))
        if is_heard_first { overwrite_a(is_moved_in) }
      },
      () => if not is_heard_first { overwrite_a(is_moved_in) },
    )
  })

  expect reports() == "busy=0 ahead=0 a=2" and overwrites_logged() == 1
}

fn overwrite_a(is_moved_in: Bool) {
  if is_moved_in { rename("in/a.part", "in/a") } else { land("a", edges(2)) }
}

test "a trace that's overwritten as it's read is logged" {
  watch_while(() => {
    land_and_interrupt("a")
    land("a", edges(2))
  })

  expect reports() == "a=2" and overwrites_logged() == 1
}

test "a trace that was reported and then unreadable is reported again once it can be read" {
  watch_while(() => must(() => {
    land("a", edges(1))
    pause(1s)
    file_details.chmod("in/a", 0)
    overflow()
    pause(5s)
    file_details.chmod("in/a", 0o644)
    pause(2s)
  }))

  expect reports() == "a=1 a=access is denied a=1"
}

test "a trace that's cut short is refused, and gets its report once it's whole" {
  watch_while(() => {
    land("a", "1 edge 31\n2 edge 3")
    pause(1s)
    land("a", "1 edge 31\n2 edge 31\n")
  })

  expect reports() == "a=row 2 a=2"
}

test "a new subfolder that's moved out or removed while the watch is busy is logged" {
  is_moved = each(true, false)
  watch_while(() => while_busy(() => must(() => {
    io.make_folders("in/run7", durable: false)
    io.save("in/run7/a", "1 mask 1\n2 edge 1\n3 edge 1\n", durable: false)
    if is_moved {
      io.rename("in/run7", "run7", durable: false)
    } else {
      io.remove_tree("in/run7", durable: false)
    }
  })))

  expect reports() == "busy=0" and folder_warnings() == ["run7"]
}

table RunPlace  | path: Str {
  at_the_top    | "run"
  in_old_folder | "old/run"
  temporary     | "run.part"
}

// A subfolder that has one trace. Later runs may use the same name.
data Run { place: RunPlace, coming: ComingInFolder, is_nested: Bool, going: GoingWithFolder }

type Runs = List<Run> where 1 <= it.size <= 4

fn Run.begin(self, number: Int) {
  bring_folder(@coming, @place.path, draft => must(() => {
    here = io.Folder.open_to_edit(".")
    inner = if @is_nested { "{draft}/inner" } else { copy draft }
    here.make_folders(inner, durable: false)
    here.save("{inner}/trace{number}", edges(1), durable: false)
  }))
}

fn Run.end(self, number: Int) { go(@going, number, @place.path) }

fn expect_each_run_is_reported_or_logged(runs: [Run]) {
  make_folder("old")
  var expected = List<Text>(), is_parent_new = false
  watch_while(() => while_busy(() => {
    for number, run in runs {
      run.begin(number)
      run.end(number)
    }
  }))

  for number, run in runs {
    expect has_report("trace{number}", 1) == (run.going is :folder_renamed)
    if run.going is :folder_renamed { continue }

    // Linux says nothing of what happens in a folder that isn't watched yet.
    is_unannounced = is_parent_new and run.place is :in_old_folder
    if run.place is :in_old_folder and run.going is :parent_moved_out {
      expected.push(if is_parent_new { "old" } else { "old/run" })
      is_parent_new = true
    } else if run.going is :folder_renamed_and_removed {
      expected.push("done{number}")
    } else if run.place is not :temporary and not is_unannounced {
      expected.push(run.place.path)
    }
  }

  expect folder_warnings().sorted() == expected.sorted()
}

test "each run that comes and goes while the watch is busy is either reported or logged" (
  runs: Runs,
) {
  expect_each_run_is_reported_or_logged(runs)
}

test "a run isn't hidden by the warning for a later folder with its parent's name" {
  run = Run {
    place: :in_old_folder,
    coming: :in_new_folder,
    is_nested: false,
    going: :parent_moved_out,
  }

  expect_each_run_is_reported_or_logged([run, run])
}

test "a new subfolder that's gone is logged even if the news of its leaving never comes" {
  watch_while(() => announce(:created, "brief", is_folder: true))
  expect folder_warnings() == ["brief"]
}

test "a subfolder that's made as the watch starts isn't logged when it's cleared away" {
  Fs.files["in/run/a"] = edges(1).bytes
  Fs.files["in/z"] = long_comment().bytes
  tasks.cancel_when(
    () => watch("in"),
    () => must(() => {
      // The listing finds the subfolder while the news of it is still in the queue.
      while Watch.add.calls.is_empty() { _ = tasks.yield_now() }
      announce(:created, "run", is_folder: true)
      while reports() != "run/a=1" { _ = tasks.yield_now() }
      io.remove_tree("in/run", durable: false)
      pause(1s)
    }),
  )

  expect folder_warnings().is_empty()
}

test "no run is logged if it's cleared away after its report, however that's done" (
  run: Run,
  is_watch_busy: Bool,
) {
  make_folder("old")
  watch_while(() => {
    run.begin(0)
    pause(1s)
    expect has_report("trace0", 1) == (run.place is not :temporary)
    if is_watch_busy { while_busy(() => run.end(0)) } else { run.end(0) }
  })

  // Giving a temporary folder another name makes it a new run.
  is_new = run.place is :temporary and run.going is :folder_renamed_and_removed
  expect is_new or folder_warnings().is_empty()
}

test "a new subfolder's trace that's taken away is logged, though its name had a report" {
  make_folder("current")
  watch_while(() => {
    land("current/t", edges(1))
    pause(1s)
    before_their_turn(
      () => {
        rename("in/current", "run1")
        make_folder("current")
        land("current/t", edges(2))
      },
      () => rename("in/current", "run2"),
    )
  })

  expect reports() == "current/t=1 busy=0 ahead=0" and trace_warnings() == ["current/t"]
}

test "a hard link that's removed before its turn is logged, though its name had a report" {
  watch_while(() => {
    land("t", edges(1))
    pause(1s)
    while_busy(() => must(() => {
      io.remove("in/t", durable: false)
      link("t", edges(2))
      io.remove("in/t", durable: false)
    }))
  })

  expect reports() == "t=1 busy=0" and trace_warnings() == ["t"]
}

test "an archived run's trace is logged, though the next run has the same names" {
  is_heard_first = each(true, false)
  make_folder("current")
  watch_while(
    () => before_their_turn(
      () => {
        land("current/t", edges(1))
        if is_heard_first { begin_next_run() }
      },
      () => if not is_heard_first { begin_next_run() },
    )
  )

  expect reports() == "busy=0 ahead=0 current/t=2" and trace_warnings() == ["current/t"]
}

fn begin_next_run() {
  rename("in/current", "run1")
  make_folder("current")
  land("current/t", edges(2))
}

test "a trace that goes before its turn is logged, however it came and whatever had its name" {
  had_report = each(true, false)
  coming = each(Coming.all)
  going = each(plain_goings())
  make_folder("run")
  watch_while(() => {
    if had_report { come(:closed, 1) }
    pause(1s)
    before_their_turn(() => come(coming, 2), () => go(going, 2))
  })

  expect has_report("run/t", 1) == had_report and not has_report("run/t", 2)
  expect trace_warnings() == ["run/t"]
}

type Stranger = folder | symlink | file_for_its_folder | symlink_for_its_folder

// What takes a trace's name, or its folder's.
type Successor = trace(Coming) | stranger(Stranger)

fn succeed(successor: Successor, number: Int) {
  kind = match successor {
    :trace(coming) => return come(coming, number)
    :stranger(stranger) => stranger
  }

  make_folder("run")
  remove_tree(if kind is :folder | :symlink { "in/run/t" } else { "in/run" })
  match kind {
    :folder => make_folder("run/t")
    :symlink => must(() => file_details.make_symlink("elsewhere", "in/run/t"))
    :file_for_its_folder => land("run", "")
    :symlink_for_its_folder => must(() => file_details.make_symlink("elsewhere", "in/run"))
  }
}

fn successors() -> List<Successor> {
  Coming.all.map(Successor.trace) + Stranger.all.map(Successor.stranger)
}

test "a trace that loses its name before its turn is logged once, whatever takes the name" {
  run_as_written()
  had_report = each(true, false)
  coming = each(Coming.all)
  going = each([none] + plain_goings().map(how => some(how)))
  successor = each(successors())
  is_heard_first = each(true, false)

  // Known limits 3, 4 and 6.
  is_listed = coming.brings_folder
  if is_listed and is_heard_first { return }
  if going is none and successor is :trace(next) {
    if is_listed and next is :closed | :moved_in { return }
    if coming is :linked and next is :closed { return }
  }

  make_folder("run")
  watch_while(() => {
    if had_report { come(:closed, 1) }
    pause(1s)
    before_their_turn(
      () => {
        come(coming, 2)
        if is_heard_first { replace_second(going, successor) }
      },
      () => if not is_heard_first { replace_second(going, successor) },
    )
  })

  expect not has_report("run/t", 2) and has_report("run/t", 3) == (successor is :trace(_))
  expect trace_warnings() == ["run/t"]
}

fn replace_second(going: Going?, successor: Successor) {
  if going is some(how) { go(how, 2) }
  succeed(successor, 3)
}

test "a trace that had its report isn't logged, whatever takes its name" {
  run_as_written()
  coming = each(Coming.all)
  going = each([none] + plain_goings().map(how => some(how)))
  successor = each(successors())

  // The watch may not have read the changes since that report.
  is_report_recent = each(true, false)
  make_folder("run")
  watch_while(() => {
    while_busy(() => {
      come(coming, 2)
      if is_report_recent { land_slow("later") }
    })

    if not is_report_recent {
      pause(1s)
      land_slow("later")
    }

    wait_until_busy_with("later")
    expect has_report("run/t", 2)
    replace_second(going, successor)
    release("later")
  })

  expect has_report("run/t", 3) == (successor is :trace(_))
  expect trace_warnings().is_empty()
}

test "a subfolder that leaves and comes back after its trace's report isn't a missed trace" {
  away = each("archived", "in/renamed")
  watch_while(() => {
    come(:in_new_folder, 1)
    pause(1s)
    while_busy(() => {
      rename("in/run", away)
      rename(away, "in/run")
    })
  })

  expect reports() == "run/t=1 busy=0" and trace_warnings().is_empty()
}

test "a run that's archived inside the folder is reported there, or logged if it goes again" {
  going = each(none, some(Going.removed), some(Going.folder_moved_out))
  make_folder("current")
  watch_while(() => while_busy(() => {
    land("current/t", edges(1))
    rename("in/current", "in/run")
    make_folder("current")
    land("current/t", edges(2))
    if going is some(how) { go(how, 1) }
  }))

  expect reports().contains("current/t=2") and has_report("run/t", 1) == (going is none)
  expect trace_warnings().size == if going is none { 0 } else { 1 }
}

type Turn =
  | come(Coming)
  | go(PlainGoing)
  | get_busy  // the watch hears of what's been done, and then of nothing more for now
  | get_free
  | wait_briefly

type Turns = List<Turn> where it.size <= 10

fn could_meet_a_known_limit(turn: Turn, since_rest: [Turn]) -> Bool {
  is_folder_new = since_rest.any(earlier => match earlier {
    :come(how) => how.brings_folder
    :go(how) => how.takes_folder
    else => false
  })

  match turn {
    :come(:closed) => is_folder_new or since_rest.has(:come(:linked))
    :come(:moved_in | :linked) | :go(:removed | :moved_out) => is_folder_new
    else => false
  }
}

fn expect_each_trace_is_reported_or_logged(turns: [Turn]) {
  make_folder("run")
  watch_while(() => must(() => {
    var rested_at = 0, busy_with = "nothing"
    for number, turn in turns {
      if could_meet_a_known_limit(turn, turns[rested_at..number]) {
        release(busy_with)
        make_folder("run")
        pause(1s)
        rested_at = number
      }

      match turn {
        :come(how) => come(how, number + 1)
        :go(how) => if io.exists("in/run/t") { go(how, number + 1) }
        :get_busy => {
          land_slow("slow{number}")
          release(replace(edit busy_with, "slow{number}"))
          wait_until_busy_with(busy_with)
        }
        :get_free => release(busy_with)
        :wait_briefly => pause(3ms)
      }
    }

    release(busy_with)
  }))

  var missed = 0
  for number, turn in turns {
    if turn is :come(_) and not has_report("run/t", number + 1) { missed += 1 }
  }

  expect missed <= trace_warnings().size + folder_warnings().size
}

test "whatever rigs do with one name, each trace gets its own report or a warning" (turns: Turns) {
  expect_each_trace_is_reported_or_logged(turns)
}

test "a subfolder that's made while its parent is unreadable is watched once that's put right" {
  make_folder("rig")
  watch_while(() => {
    while_busy(() => {
      make_folder("rig/run")
      land("rig/run/a", edges(1))
      set_mode("rig", 0)
    })

    pause(1s)
    set_mode("rig", 0o755)
    pause(1s)
    land("rig/run/b", edges(2))
    land("rig/c", edges(3))
  })

  expect reports() == "busy=0 rig/run/a=1 rig/run/b=2 rig/c=3"
}

table Level | path: Str {
  outer     | "rig"
  middle    | "rig/run"
  inner     | "rig/run/part"
}

type ModeStep = lock(Level) | unlock(Level) | make_again(Level) | leave_and_return(Level) | overflow

type ModeSteps = List<ModeStep> where it.size <= 6

fn take_step(step: ModeStep, number: Int) {
  match step {
    :lock(level) => set_mode(level.path, 0)
    :unlock(level) => set_mode(level.path, 0o755)
    :make_again(level) => {
      rename("in/{level.path}", "archived{number}")
      make_folder(Level.inner.path)
    }
    :leave_and_return(level) => {
      rename("in/{level.path}", "in/away")
      rename("in/away", "in/{level.path}")
    }
    :overflow => overflow()
  }
}

test "whatever was unreadable and whenever, every subfolder is watched once all are readable" (
  steps: ModeSteps,
  is_outer_mended_first: Bool,
) {
  make_folder(Level.inner.path)
  unlocks = Level.all.map(ModeStep.unlock)
  watch_while(() => {
    for number, step in steps + if is_outer_mended_first { unlocks } else { unlocks.reversed() } {
      // The modes only apply to the watch, which is kept busy while they're ignored.
      land_slow("slow{number}")
      wait_until_busy_with("slow{number}")
      Fs.ignores_modes = true
      take_step(step, number)
      if number + 1 == steps.size { land("{Level.inner.path}/early", edges(1)) }
      Fs.ignores_modes = false
      release("slow{number}")
      pause(1s)
    }

    for level in Level.all { land("{level.path}/late", edges(1)) }
    pause(2s)
  })

  found = reports().split(' ').list()
  expect steps.is_empty() or found.has("rig/run/part/early=1")
  expect Level.all.all(level => found.has("{level.path}/late=1"))
}

test "a change of mode that makes nothing readable doesn't bring a new listing" {
  make_folder("rig")
  watch_while(() => must(() => {
    for name in ["locked", "mended"] { file_details.make_folder("in/rig/{name}", 0) }
    pause(1s)
    for path in ["rig/mended", "rig"] { set_mode(path, 0o700) }
  }))

  expect times_logged("can't read a subfolder") == 2 and times_logged("listing the folder") == 0
}

// What rigs can keep up for hours.
type Flood = drafts | captures | subfolders | modes | overflows

fn keep_up(flood: Flood) {
  var overflows = 0
  while tasks.sleep(1ms) is :woke {
    match flood {
      :drafts => announce(:written, "rig.part")
      :captures => announce(:written, "open")
      :subfolders => announce(:created, "0", is_folder: true)
      :modes => announce(:metadata_changed, "0", is_folder: true)
      // The queue is full again before each listing is done.
      :overflows => if overflows == listings() {
        overflows += 1
        overflow()
      }
    }
  }
}

test "whatever changes keep coming, a trace waits for under a second and a few listings" {
  run_as_written()
  sim.set_max_delay(0ms)  // So that the times are the watch's own.
  flood = each(Flood.all)
  for run in 0..5 { Fs.files["in/{run}/t"] = edges(1).bytes }
  _open = io.open_to_write("in/open")
  watch_while(
    () => tasks.cancel_when(
      () => keep_up(flood),
      () => for name in ["a", "b", "c"] {
        pause(70ms)
        start = Clock.monotonic()
        before = listings()
        land(name, edges(1))
        while not reports().ends_with("{name}=1") { pause(1ms) }
        expect Clock.monotonic() - start < 1s and listings() - before <= 3
      },
    )
  )
}

test "an old report brings no warning when its subfolder moves, however busy the rigs are" {
  sim.set_max_delay(0ms)
  flood = each(Flood.captures, Flood.subfolders)
  Fs.folders["in/0"] = true
  _open = io.open_to_write("in/open")
  watch_while(
    () => tasks.cancel_when(
      () => keep_up(flood),
      () => {
        come(:in_new_folder, 1)
        pause(1s)
        for number in 0..3 {
          rename("in/run", "in/run{number}")
          make_folder("run")
          pause(1s)
        }
      },
    )
  )

  expect reports() == "run/t=1 run0/t=1" and trace_warnings().is_empty()
}
