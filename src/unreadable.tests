// A subfolder that can't be read is logged, and watched once it can be.
import file_details
import system { Disks, FakeLog, FakeStdout }
import unix { FakeWatch }
import ./rigs {
  disk_with_folder, edges, land, land_slow, make_folder, must, overflow, pause, release, rename,
  reports, set_mode, times_logged, wait_until_busy_with, watch_while, while_busy,
}

with Fs, Disk, Disks, FileInfo, FileControl = disk_with_folder(),
  Watch = FakeWatch.new(),
  Stdout = FakeStdout.new(),
  Log = FakeLog.new()

test "a subfolder that can't be read is logged, and its traces are replayed once it can be" {
  Fs.files["in/early/a"] = edges(1).bytes
  file_details.chmod("in/early", 0)
  watch_while(() => must(() => {
    expect times_logged("can't read a subfolder") == 1 and times_logged("early") == 1
    file_details.make_folder("in/late", 0)
    Fs.files["in/late/b"] = edges(2).bytes
    pause(1s)
    expect times_logged("can't read a subfolder") == 2 and times_logged("late") == 1
    expect reports() == ""
    for name in ["early", "late"] { file_details.chmod("in/{name}", 0o755) }
  }))

  expect reports() == "early/a=1 late/b=2"
}

test "a subfolder that's made while its parent is unreadable is watched once that's put right" {
  make_folder("rig")
  watch_while(() => {
    while_busy(() => {
      make_folder("rig/run")
      land("rig/run/a", edges(1))
      set_mode("rig", 0)
    })

    pause(1s)
    set_mode("rig", 0o755)
    pause(1s)
    land("rig/run/b", edges(2))
    land("rig/c", edges(3))
  })

  expect reports() == "busy=0 rig/run/a=1 rig/run/b=2 rig/c=3"
}

test "a change of mode that makes nothing readable doesn't bring a new listing" {
  make_folder("rig")
  watch_while(() => must(() => {
    for name in ["locked", "mended"] { file_details.make_folder("in/rig/{name}", 0) }
    pause(1s)
    for path in ["rig/mended", "rig"] { set_mode(path, 0o700) }
  }))

  expect times_logged("can't read a subfolder") == 2 and times_logged("listing the folder") == 0
}

// ## Modes that change in any order

table Level | path: Str {
  outer     | "rig"
  middle    | "rig/run"
  inner     | "rig/run/part"
}

type ModeStep = lock(Level) | unlock(Level) | make_again(Level) | leave_and_return(Level) | overflow

type ModeSteps = List<ModeStep> where it.size <= 6

fn take_step(step: ModeStep, number: Int) {
  match step {
    :lock(level) => set_mode(level.path, 0)
    :unlock(level) => set_mode(level.path, 0o755)
    :make_again(level) => {
      rename("in/{level.path}", "archived{number}")
      make_folder(Level.inner.path)
    }
    :leave_and_return(level) => {
      rename("in/{level.path}", "in/away")
      rename("in/away", "in/{level.path}")
    }
    :overflow => overflow()
  }
}

test "whatever was unreadable and whenever, every subfolder is watched once all are readable" (
  steps: ModeSteps,
  is_outer_mended_first: Bool,
) {
  make_folder(Level.inner.path)
  unlocks = Level.all.map(ModeStep.unlock)
  watch_while(() => {
    for number, step in steps + if is_outer_mended_first { unlocks } else { unlocks.reversed() } {
      // The modes only apply to the watch, which is kept busy while they're ignored.
      land_slow("slow{number}")
      wait_until_busy_with("slow{number}")
      Fs.ignores_modes = true
      take_step(step, number)
      if number + 1 == steps.size { land("{Level.inner.path}/early", edges(1)) }
      Fs.ignores_modes = false
      release("slow{number}")
      pause(1s)
    }

    for level in Level.all { land("{level.path}/late", edges(1)) }
    pause(2s)
  })

  found = reports().split(' ').list()
  expect steps.is_empty() or found.has("rig/run/part/early=1")
  expect Level.all.all(level => found.has("{level.path}/late=1"))
}
