// Helpers for the tests of the watch, which runs on a fake disk while other tasks play the rigs.
// The capture folder is in/. A file that uses them needs the same `with` as this one.
import file_details
import io
import system { Disks, FakeDisk, FakeLog, FakeStdout }
import tasks
import unix { FakeWatch }
import ./watcher { watch }

// ## The machine, and the watch on it

pub fn disk_with_folder() -> FakeDisk {
  var disk = FakeDisk.new()
  disk.folders["in"] = true
  disk
}

with Fs, Disk, Disks, FileInfo, FileControl = disk_with_folder(),
  Watch = FakeWatch.new(),
  Stdout = FakeStdout.new(),
  Log = FakeLog.new()

// Keeps the watch busy with a trace's report, for as long as held/ has a file of that name.
type SlowReader {}

SlowReader is Stdout {
  fn write(self, data: [u8]) { Stdout.write(data) }

  fn flush(self) -> Stdout.flush { Stdout.flush() }

  fn write_unbuffered(self, data: [u8], more_ms: Int) -> Stdout.write_unbuffered {
    written = Stdout.write_unbuffered(data, more_ms)
    heading = data.cut('\n').0.utf8_lossy()
    while Fs.files.has(heading.replace("trace ", "held/")) { pause(1ms) }
    written
  }
}

// Watches until the rigs are done.
pub fn watch_while(rigs: concurrent fn()) {
  tasks.cancel_when(
    () => {
      with Stdout = SlowReader {} { watch("in") }
    },
    () => {
      pause(1s)
      rigs()
      pause(1s)
    },
  )
}

pub fn pause(time: Duration) { _ = tasks.sleep(time) }

pub fn must<R>(step: fn() -> R fails io.Error) -> R {
  step() catch e { panic("a rig failed: {e}") }
}

// ## What rigs write

pub fn edges(count: Int) -> Text { "1 edge 1\n".repeat(count) }

// Enough rows to take several reads.
pub const many = 20_000

// Takes many reads, and has no edges.
pub fn long_comment() -> Text { "#".repeat(2_000_000) + "\n" }

// ## What rigs do

// Writes a trace in place, and closes it.
pub fn land(name: Str, trace: Str) { write("in/{name}", trace) }

pub fn write(path: Str, trace: Str) {
  must(() => {
    file = io.Folder.open_to_edit(".").open_to_write(path)
    file.resize(0)
    file.add(trace)
  })
}

pub fn link(name: Str, trace: Str) {
  must(() => {
    io.save("spare", trace, durable: false)
    file_details.make_hard_link_in(io.Folder.open_to_edit("."), "spare", "in/{name}")

    // The fake disk announces a write under only one of a file's names.
    io.remove("spare", durable: false)
  })
}

pub fn make_folder(path: Str) {
  must(() => io.Folder.open_to_edit("in").make_folders(path, durable: false))
}

// These three take whole paths, such as in/a, and don't wait for the disk to sync.
pub fn rename(from: Str, to: Str) {
  must(() => io.Folder.open_to_edit(".").rename(from, to, durable: false))
}

pub fn remove(path: Str) {
  must(() => io.Folder.open_to_edit(".").remove(path, durable: false))
}

pub fn remove_tree(path: Str) {
  must(() => io.Folder.open_to_edit(".").remove_tree(path, durable: false))
}

// Sets a trace's modification time, which a rig's clock or `cp -p` can leave as it was.
pub fn set_time(name: Str, seconds: Int) {
  time = system.FileTime.from_seconds(seconds)
  must(() => file_details.set_metadata(io.Folder.open_to_edit("in"), name, modified: time))
}

pub fn set_mode(path: Str, mode: Int) {
  must(() => file_details.set_metadata(io.Folder.open_to_edit("in"), path, mode: mode))
}

// Makes files that the rigs may rewrite. Linux won't say who has them open.
pub fn give_to_another_user(paths: [Str], contents: Str) {
  for path in paths {
    Fs.files[path] = contents.bytes
    file_details.chmod(system.any_path(path), 0o666)
    file_details.chown(system.any_path(path), 1000, none)
  }

  Fs.user = 1001
}

// Says that Linux's queue of changes has overflowed.
pub fn overflow() { Watch.emit(-1, :events_lost, false, 0, []) }

// Announces a change to something at the top of the folder, without making it.
pub fn announce(kind: unix.ChangeKind, name: Str, is_folder: Bool = false) {
  Watch.emit(1, kind, is_folder, 0, name.bytes)
}

// ## Catching the watch at work

// Lands a long trace, and returns when the watch has read its start and not its end.
pub fn land_and_interrupt(name: Str) {
  land("long.part", edges(many))
  set_time("long.part", 5)
  before = reads()
  rename("in/long.part", "in/{name}")

  // A read counts from when it begins, so it takes a second one to show that the first is done.
  while reads() < before + 2 { _ = tasks.yield_now() }
}

// The watch reads no changes until the rigs are done.
pub fn while_busy(rigs: fn()) {
  land_slow("busy")
  wait_until_busy_with("busy")
  rigs()
  release("busy")
}

// When `later` runs, the watch has heard what `rigs` did, and is still busy with a trace that's
// ahead of theirs.
pub fn before_their_turn(rigs: fn(), later: fn()) {
  while_busy(() => {
    land_slow("ahead")
    rigs()
  })

  wait_until_busy_with("ahead")
  later()
  release("ahead")
}

// Lands a trace with no edges, whose report the watch can't finish until `release`.
pub fn land_slow(name: Str) {
  Fs.files["held/{name}"] = []
  land("{name}.part", "# slow\n")
  rename("in/{name}.part", "in/{name}")
}

pub fn wait_until_busy_with(name: Str) {
  while not reports().ends_with("{name}=0") { pause(1ms) }
}

pub fn release(name: Str) { remove("held/{name}") }

// ## What the watch did

// Returns each report's name, and its number of edges or why it has none.
pub fn reports() -> Text {
  var found = List<Text>(), name = ""
  for line in Stdout.out.utf8_lossy().lines() {
    if line.strip_prefix("trace ") is some(rest) { name = copy rest }
    if line.strip_prefix("  total: edges ") is some(rest) { found.push("{name}={rest.cut(',').0}") }
    if line.strip_prefix("  not replayed: ") is some(why) { found.push("{name}={why.cut(':').0}") }
  }

  found.join(" ")
}

// Whether a trace of that name, in any subfolder, has a report with that many edges.
pub fn has_report(name: Str, edge_count: Int) -> Bool {
  reports().split(' ').any(report => "/{report}".ends_with("/{name}={edge_count}"))
}

pub fn times_logged(text: Str) -> Int { Log.lines.count(line => line.contains(text)) }

// Returns the name in each line of the log that has that text.
fn names_logged(text: Str) -> List<Text> {
  Log.lines.filter(line => line.contains(text)).map(line => copy line.split('"').get(1) else "")
}

pub fn overwrites_logged() -> Int { times_logged("changed before it could be replayed") }

// Returns the name in each warning that a trace was gone or changed.
pub fn trace_warnings() -> List<Text> { names_logged("before it could be replayed") }

pub fn folder_warnings() -> List<Text> {
  names_logged("a subfolder was gone before it could be read")
}

pub fn listings() -> Int { times_logged("listing the folder") }

pub fn reads() -> Int { Disk.read_at.calls.size + Disk.read_at_yielding.calls.size }
