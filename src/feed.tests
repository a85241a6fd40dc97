// The watch keeps up with Linux's queue of changes, or makes up for what it dropped.
import file_details
import sim
import system { Disks, FakeLog, FakeStdout }
import unix { FakeWatch }
import ./moves { come }
import ./rigs {
  announce, disk_with_folder, edges, land, land_and_interrupt, listings, make_folder, many, must,
  overflow, pause, reads, rename, reports, set_time, times_logged, trace_warnings, watch_while,
}

with Fs, Disk, Disks, FileInfo, FileControl = disk_with_folder(),
  Watch = FakeWatch.new(),
  Stdout = FakeStdout.new(),
  Log = FakeLog.new()

// ## Overflows

test "after the system drops changes, only the traces that were missed are replayed" {
  watch_while(() => {
    land("seen", edges(1))
    pause(1s)
    Fs.files["in/missed"] = edges(2).bytes  // No change is announced for this.
    overflow()
  })

  expect reports() == "seen=1 missed=2"
}

test "a rewrite that keeps the size and the time is replayed even if its close isn't seen" {
  watch_while(() => {
    land("a", edges(1))
    set_time("a", 5)
    pause(3s)
    overflow()
    pause(1s)
    Fs.files["in/a"] = "1 mask 1\n".bytes  // No change is announced for this.
    set_time("a", 5)
    overflow()
  })

  expect reports() == "a=1 a=0"
}

test "a trace whose mode has changed isn't replayed again after the system drops changes" {
  watch_while(() => must(() => {
    land("a", edges(1))
    pause(1s)
    file_details.chmod("in/a", 0o444)
    pause(3s)
    overflow()
    pause(1s)
    before = reads()
    overflow()
    pause(1s)
    expect reads() == before
  }))

  expect reports() == "a=1"
}

test "a trace that leaves and comes back is replayed again, even if its leaving wasn't announced" {
  is_announced = each(true, false)
  watch_while(() => must(() => {
    land("a", edges(1))
    pause(1s)
    land_and_interrupt("long")  // The watch reads no changes while it's busy with this.
    if not is_announced { overflow() }
    io.rename("in/a", "elsewhere", durable: false)
    pause(1s)
    io.rename("elsewhere", "in/a")
  }))

  expect reports() == "a=1 long={many} a=1"
  expect times_logged("dropped some changes") == if is_announced { 0 } else { 1 }
}

// ## Changes that keep coming

// What rigs can keep up for hours.
type Flood = drafts | captures | subfolders | modes | overflows

fn keep_up(flood: Flood) {
  var overflows = 0
  while tasks.sleep(1ms) is :woke {
    match flood {
      :drafts => announce(:written, "rig.part")
      :captures => announce(:written, "open")
      :subfolders => announce(:created, "0", is_folder: true)
      :modes => announce(:metadata_changed, "0", is_folder: true)
      // The queue is full again before each listing is done.
      :overflows => if overflows == listings() {
        overflows += 1
        overflow()
      }
    }
  }
}

test "whatever changes keep coming, a trace waits for under a second and a few listings" {
  run_as_written()
  sim.set_max_delay(0ms)  // So that the times are the watch's own.
  flood = each(Flood.all)
  for run in 0..5 { Fs.files["in/{run}/t"] = edges(1).bytes }
  _open = io.open_to_write("in/open")
  watch_while(
    () => tasks.cancel_when(
      () => keep_up(flood),
      () => for name in ["a", "b", "c"] {
        pause(70ms)
        start = Clock.monotonic()
        before = listings()
        land(name, edges(1))
        while not reports().ends_with("{name}=1") { pause(1ms) }
        expect Clock.monotonic() - start < 1s and listings() - before <= 3
      },
    )
  )
}

test "an old report brings no warning when its subfolder moves, however busy the rigs are" {
  sim.set_max_delay(0ms)
  flood = each(Flood.captures, Flood.subfolders)
  Fs.folders["in/0"] = true
  _open = io.open_to_write("in/open")
  watch_while(
    () => tasks.cancel_when(
      () => keep_up(flood),
      () => {
        come(:in_new_folder, 1)
        pause(1s)
        for number in 0..3 {
          rename("in/run", "in/run{number}")
          make_folder("run")
          pause(1s)
        }
      },
    )
  )

  expect reports() == "run/t=1 run0/t=1" and trace_warnings().is_empty()
}
