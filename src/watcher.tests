// What the watch replays, and when it stops.
import file_details
import sim
import system { Disks, FakeLog, FakeStdout }
import unix { FakeWatch }
import ./rigs {
  disk_with_folder, edges, land, land_and_interrupt, must, overflow, overwrites_logged, pause,
  reports, set_time, times_logged, watch_while,
}

with Fs, Disk, Disks, FileInfo, FileControl = disk_with_folder(),
  Watch = FakeWatch.new(),
  Stdout = FakeStdout.new(),
  Log = FakeLog.new()

// ## What lands

test "the traces that are there at the start come first, and a new one is replayed at once" {
  sim.set_max_delay(0ms)  // So that the 10 ms below are the watch's own, and not the fake disk's.
  for name in ["b", "a", "run/c", ".hidden/d", "e.part"] { Fs.files["in/{name}"] = edges(1).bytes }
  watch_while(() => {
    land("new", edges(2))
    pause(10ms)
    expect reports() == "a=1 b=1 run/c=1 new=2"
    pause(5m)
  })

  expect reports() == "a=1 b=1 run/c=1 new=2" and overwrites_logged() == 0
}

test "a temporary file is replayed once it's renamed" {
  watch_while(() => {
    land("a.part", edges(1))
    pause(1s)
    must(() => io.rename("in/a.part", "in/a"))
  })

  expect reports() == "a=1"
}

test "a hard link is replayed, and a symbolic link isn't followed" {
  Fs.files["elsewhere"] = edges(1).bytes
  watch_while(() => must(() => {
    file_details.make_hard_link("elsewhere", "in/hard")
    file_details.make_symlink("hard", "in/soft")
  }))

  expect reports() == "hard=1" and times_logged("isn't a regular file") == 1
}

test "a named pipe is logged and ignored" {
  watch_while(() => must(() => file_details.make_pipe("in/pipe", 0o644)))
  expect reports() == "" and times_logged("isn't a regular file") == 1
}

test "a subfolder that's moved in is replayed, and again if it leaves and comes back" {
  for name in ["a", ".b"] { Fs.files["run/{name}"] = edges(1).bytes }
  watch_while(() => must(() => {
    for _ in 0..2 {
      io.rename("run", "in/run")
      pause(1s)
      io.rename("in/run", "run")
      pause(1s)
    }
  }))

  expect reports() == "run/a=1 run/a=1"
}

test "rigs that write at the same time each get one whole report" (gaps: [u8; 3]) {
  watch_while(() => {
    _ = tasks.map([0, 1, 2], rig => must(() => {
      file = io.open_to_write("in/rig{rig}")
      for _ in 0..4 {
        file.add(edges(1))
        pause(10ms * Int(gaps[rig]))
      }
    }))
  })

  expect reports().split(' ').list().sorted() == ["rig0=4", "rig1=4", "rig2=4"]
}

test "a name can't forge a line of the report" {
  watch_while(() => land("a\n  total: edges 9,", edges(1)))
  expect reports() == "a\u{fffd}  total: edges 9,=1"
}

test "a name can't forge a line of a refusal" {
  watch_while(() => land("a\n  total: edges 9,", "nonsense"))
  expect reports() == "a\u{fffd}  total: edges 9,=row 1"
}

test "a trace that's cut short is refused, and gets its report once it's whole" {
  watch_while(() => {
    land("a", "1 edge 31\n2 edge 3")
    pause(1s)
    land("a", "1 edge 31\n2 edge 31\n")
  })

  expect reports() == "a=row 2 a=2"
}

// ## Whatever rigs do

table Place | path: Str {
  top       | "a"
  other     | "b"
  nested    | "run/c"
  temporary | "a.part"
}

type RigStep =
  | write(Place)
  | rename(Place, Place)
  | remove(Place)
  | lock_for_a_while(Place)
  | overflow
  | wait_briefly
  | wait

type RigSteps = List<RigStep> where it.size <= 12

// Every trace has the same size and time, and is told from the others by its number of edges.
fn expect_last_reports_are_right(steps: [RigStep]) {
  Fs.folders["in/run"] = true
  var left = Map<Text, Int>()
  folder = io.Folder.open_to_edit("in")
  for at, step in steps {
    match step {
      :write(place) => left[place.path] = at
      :rename(from, to) => if left.swap_remove(from.path) is some(count) { left[to.path] = count }
      :remove(place) => _ = left.swap_remove(place.path)
      :lock_for_a_while(_) | :overflow | :wait_briefly | :wait => {}
    }
  }

  watch_while(() => must(() => {
    for at, step in steps {
      match step {
        :write(place) => {
          land(place.path, edges(at) + "1 mask 2\n".repeat(12 - at))
          set_time(place.path, 5)
        }
        :rename(from, to) => if folder.exists(from.path) { folder.rename(from.path, to.path) }
        :remove(place) => folder.remove(place.path)
        :lock_for_a_while(place) => if folder.exists(place.path) {
          file_details.set_metadata(folder, place.path, mode: 0)
          pause(1s)
          file_details.set_metadata(folder, place.path, mode: 0o644)
          pause(2s)
        }
        :overflow => overflow()
        :wait_briefly => pause(3ms)
        :wait => pause(1s)
      }
    }
  }))

  found = reports()
  for name, count in left {
    last = found.split(' ').list().last_where(word => word.starts_with("{name}="))
    expect if name == "a.part" { last is none } else { last == "{name}={count}" }
  }
}

test "whatever rigs do, each trace that's left has the last report under its name" (
  steps: RigSteps,
) {
  expect_last_reports_are_right(steps)
}

test "a rewrite within one tick of the disk's clock is replayed, even if its close is dropped" {
  expect_last_reports_are_right([
    :write(:other),
    :remove(:top),
    :overflow,
    :write(:top),
    :rename(:top, :nested),
    :write(:other),
  ])
}

test "a disk call that fails once, whichever it is, never loses a trace in silence" {
  Fs.files["in/a"] = edges(1).bytes
  Fs.files["in/run/b"] = edges(2).bytes
  calls_before = each(0..=250)
  Fs.failing_calls = [calls_before]
  watch_while(() => pause(1m)) catch io.Error(e) {
    // Only a folder's trouble may end the watch, and the program then logs why.
    expect e.path == "in" or e.path == "in/run"
    expect calls_before < 250
    return
  }

  found = reports()
  expect found.count("a=1") == 1
  expect found.count("run/b=2") == 1 or times_logged("can't read a subfolder") == 1

  // The last choice is past the last call, so each one has been tried.
  expect calls_before < 250 or not Fs.failing_calls.is_empty()
}

// ## Stopping

test "stopping partway through a replay prints nothing about that trace" {
  tasks.cancel_when(
    () => watch("in"),
    () => {
      pause(1s)
      land_and_interrupt("a")
    },
  )

  expect Stdout.out.is_empty() and times_logged("not replayed") == 0
}

test "the watch fails if its folder is removed" {
  expect watch_while(() => must(() => io.remove_tree("in"))) fails io.Error { reason: :missing, .. }
}

test "the watch fails if another folder takes its folder's place" {
  Fs.folders["next"] = true
  expect watch_while(() => {
    _ = must(() => as_cleanup(() => io.swap("in", "next")))
  }) fails io.Error { reason: :missing, .. }
}

// The watch is given lab/current/in, and `current` is a link to a run.
table Part     | path: Str {
  folder_above | "lab"
  link         | "lab/current"
  link_target  | "lab/run1"
  folder       | "lab/run1/in"
}

test "the watch fails soon if its path stops leading to its folder, whichever part of it moved" {
  moved = each(Part.all)
  is_replaced = each(true, false)
  here = io.Folder.open_to_edit(".")
  for lab in ["lab", "new/lab"] {
    here.make_folders("{lab}/run1/in")
    here.make_folders("{lab}/run2/in")
  }

  file_details.make_symlink("run1", "lab/current")
  file_details.make_symlink("run2", "new/lab/current")
  expect tasks.cancel_when(
    () => watch("lab/current/in"),
    () => must(() => {
      pause(1m)
      as_cleanup(() => {
        here.rename(moved.path, "old")
        if is_replaced { here.rename("new/{moved.path}", moved.path) }
      })

      pause(3s)
    }),
  ) fails io.Error { reason: :missing, .. }
}
