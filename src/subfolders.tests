// A new subfolder that goes before the watch could look inside is logged, and no other is.
import system { Disks, FakeLog, FakeStdout }
import tasks
import unix { FakeWatch }
import ./moves { ComingInFolder, GoingWithFolder, bring_folder, go }
import ./rigs {
  announce, disk_with_folder, edges, folder_warnings, has_report, long_comment, make_folder, must,
  pause, reports, watch_while, while_busy,
}
import ./watcher { watch }

with Fs, Disk, Disks, FileInfo, FileControl = disk_with_folder(),
  Watch = FakeWatch.new(),
  Stdout = FakeStdout.new(),
  Log = FakeLog.new()

test "a new subfolder that's moved out or removed while the watch is busy is logged" {
  is_moved = each(true, false)
  watch_while(() => while_busy(() => must(() => {
    io.make_folders("in/run7", durable: false)
    io.save("in/run7/a", "1 mask 1\n2 edge 1\n3 edge 1\n", durable: false)
    if is_moved {
      io.rename("in/run7", "run7", durable: false)
    } else {
      io.remove_tree("in/run7", durable: false)
    }
  })))

  expect reports() == "busy=0" and folder_warnings() == ["run7"]
}

test "a new subfolder that's gone is logged even if the news of its leaving never comes" {
  watch_while(() => announce(:created, "brief", is_folder: true))
  expect folder_warnings() == ["brief"]
}

test "a subfolder that's made as the watch starts isn't logged when it's cleared away" {
  Fs.files["in/run/a"] = edges(1).bytes
  Fs.files["in/z"] = long_comment().bytes
  tasks.cancel_when(
    () => watch("in"),
    () => must(() => {
      // The listing finds the subfolder while the news of it is still in the queue.
      while Watch.add.calls.is_empty() { _ = tasks.yield_now() }
      announce(:created, "run", is_folder: true)
      while reports() != "run/a=1" { _ = tasks.yield_now() }
      io.remove_tree("in/run", durable: false)
      pause(1s)
    }),
  )

  expect folder_warnings().is_empty()
}

// ## Runs that come and go in every way

table RunPlace  | path: Str {
  at_the_top    | "run"
  in_old_folder | "old/run"
  temporary     | "run.part"
}

// A subfolder that has one trace. Later runs may use the same name.
data Run { place: RunPlace, coming: ComingInFolder, is_nested: Bool, going: GoingWithFolder }

type Runs = List<Run> where 1 <= it.size <= 4

fn Run.begin(self, number: Int) {
  bring_folder(@coming, @place.path, draft => must(() => {
    here = io.Folder.open_to_edit(".")
    inner = if @is_nested { "{draft}/inner" } else { copy draft }
    here.make_folders(inner, durable: false)
    here.save("{inner}/trace{number}", edges(1), durable: false)
  }))
}

fn Run.end(self, number: Int) { go(@going, number, @place.path) }

fn expect_each_run_is_reported_or_logged(runs: [Run]) {
  make_folder("old")
  var expected = List<Text>(), is_parent_new = false
  watch_while(() => while_busy(() => {
    for number, run in runs {
      run.begin(number)
      run.end(number)
    }
  }))

  for number, run in runs {
    expect has_report("trace{number}", 1) == (run.going is :folder_renamed)
    if run.going is :folder_renamed { continue }

    // Linux says nothing of what happens in a folder that isn't watched yet.
    is_unannounced = is_parent_new and run.place is :in_old_folder
    if run.place is :in_old_folder and run.going is :parent_moved_out {
      expected.push(if is_parent_new { "old" } else { "old/run" })
      is_parent_new = true
    } else if run.going is :folder_renamed_and_removed {
      expected.push("done{number}")
    } else if run.place is not :temporary and not is_unannounced {
      expected.push(run.place.path)
    }
  }

  expect folder_warnings().sorted() == expected.sorted()
}

test "each run that comes and goes while the watch is busy is either reported or logged" (
  runs: Runs,
) {
  expect_each_run_is_reported_or_logged(runs)
}

test "a run isn't hidden by the warning for a later folder with its parent's name" {
  run = Run {
    place: :in_old_folder,
    coming: :in_new_folder,
    is_nested: false,
    going: :parent_moved_out,
  }

  expect_each_run_is_reported_or_logged([run, run])
}

test "no run is logged if it's cleared away after its report, however that's done" (
  run: Run,
  is_watch_busy: Bool,
) {
  make_folder("old")
  watch_while(() => {
    run.begin(0)
    pause(1s)
    expect has_report("trace0", 1) == (run.place is not :temporary)
    if is_watch_busy { while_busy(() => run.end(0)) } else { run.end(0) }
  })

  // Giving a temporary folder another name makes it a new run.
  is_new = run.place is :temporary and run.going is :folder_renamed_and_removed
  expect is_new or folder_warnings().is_empty()
}
