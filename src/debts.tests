// A trace that the watch was too late for is logged, and no other is.
import file_details
import io
import system { Disks, FakeLog, FakeStdout }
import tasks
import unix { FakeWatch }
import ./moves { Coming, Going, PlainGoing, come, go, plain_goings }
import ./rigs {
  announce, before_their_turn, disk_with_folder, edges, folder_warnings, has_report, land,
  land_and_interrupt, land_slow, link, make_folder, many, must, overwrites_logged, pause, reads,
  release, remove_tree, rename, reports, times_logged, trace_warnings, wait_until_busy_with,
  watch_while, while_busy,
}

with Fs, Disk, Disks, FileInfo, FileControl = disk_with_folder(),
  Watch = FakeWatch.new(),
  Stdout = FakeStdout.new(),
  Log = FakeLog.new()

// ## Traces that are taken away

test "a trace that's removed before its turn is logged" {
  watch_while(() => Watch.after(0s, :closed_after_write, "in/brief"))
  expect reports() == "" and times_logged("gone before it could be replayed") == 1
}

test "a trace that was found in a listing, and is removed before its turn, is logged" {
  for name in ["a", "b"] { Fs.files["run/{name}"] = edges(many).bytes }
  watch_while(() => must(() => {
    before = reads()
    io.rename("run", "in/run", durable: false)
    while reads() == before { _ = tasks.yield_now() }
    for name in ["a", "b"] { io.remove("in/run/{name}", durable: false) }
  }))

  expect reports().split(' ').count() == 1 and times_logged("gone before it could be replayed") == 1
}

test "a rewrite that's removed before its turn is logged" {
  watch_while(() => must(() => {
    land("a", edges(1))
    pause(1s)
    land_and_interrupt("long")
    land("a", edges(2))
    io.remove("in/a", durable: false)
  }))

  expect reports() == "a=1 long={many}" and times_logged("gone before it could be replayed") == 1
}

test "a new subfolder's trace that's taken away is logged, though its name had a report" {
  make_folder("current")
  watch_while(() => {
    land("current/t", edges(1))
    pause(1s)
    before_their_turn(
      () => {
        rename("in/current", "run1")
        make_folder("current")
        land("current/t", edges(2))
      },
      () => rename("in/current", "run2"),
    )
  })

  expect reports() == "current/t=1 busy=0 ahead=0" and trace_warnings() == ["current/t"]
}

test "a hard link that's removed before its turn is logged, though its name had a report" {
  watch_while(() => {
    land("t", edges(1))
    pause(1s)
    while_busy(() => must(() => {
      io.remove("in/t", durable: false)
      link("t", edges(2))
      io.remove("in/t", durable: false)
    }))
  })

  expect reports() == "t=1 busy=0" and trace_warnings() == ["t"]
}

test "a trace that goes before its turn is logged, however it came and whatever had its name" {
  had_report = each(true, false)
  coming = each(Coming.all)
  going = each(plain_goings())
  make_folder("run")
  watch_while(() => {
    if had_report { come(:closed, 1) }
    pause(1s)
    before_their_turn(() => come(coming, 2), () => go(going, 2))
  })

  expect has_report("run/t", 1) == had_report and not has_report("run/t", 2)
  expect trace_warnings() == ["run/t"]
}

// ## Traces that lose their names

fn overwrite_a(is_moved_in: Bool) {
  if is_moved_in { rename("in/a.part", "in/a") } else { land("a", edges(2)) }
}

test "a trace that's overwritten before its turn is logged, however the later one comes" {
  is_heard_first = each(true, false)
  is_moved_in = each(true, false)
  land("a.part", edges(2))
  watch_while(() => {
    before_their_turn(
      () => {
        land("a", edges(1))
        if is_heard_first { overwrite_a(is_moved_in) }
      },
      () => if not is_heard_first { overwrite_a(is_moved_in) },
    )
  })

  expect reports() == "busy=0 ahead=0 a=2" and overwrites_logged() == 1
}

test "a trace that's overwritten as it's read is logged" {
  watch_while(() => {
    land_and_interrupt("a")
    land("a", edges(2))
  })

  expect reports() == "a=2" and overwrites_logged() == 1
}

fn begin_next_run() {
  rename("in/current", "run1")
  make_folder("current")
  land("current/t", edges(2))
}

test "an archived run's trace is logged, though the next run has the same names" {
  is_heard_first = each(true, false)
  make_folder("current")
  watch_while(
    () => before_their_turn(
      () => {
        land("current/t", edges(1))
        if is_heard_first { begin_next_run() }
      },
      () => if not is_heard_first { begin_next_run() },
    )
  )

  expect reports() == "busy=0 ahead=0 current/t=2" and trace_warnings() == ["current/t"]
}

test "a run that's archived inside the folder is reported there, or logged if it goes again" {
  going = each(none, some(Going.removed), some(Going.folder_moved_out))
  make_folder("current")
  watch_while(() => while_busy(() => {
    land("current/t", edges(1))
    rename("in/current", "in/run")
    make_folder("current")
    land("current/t", edges(2))
    if going is some(how) { go(how, 1) }
  }))

  expect reports().contains("current/t=2") and has_report("run/t", 1) == (going is none)
  expect trace_warnings().size == if going is none { 0 } else { 1 }
}

type Stranger = folder | symlink | file_for_its_folder | symlink_for_its_folder

// What takes a trace's name, or its folder's.
type Successor = trace(Coming) | stranger(Stranger)

fn succeed(successor: Successor, number: Int) {
  kind = match successor {
    :trace(coming) => return come(coming, number)
    :stranger(stranger) => stranger
  }

  make_folder("run")
  remove_tree(if kind is :folder | :symlink { "in/run/t" } else { "in/run" })
  match kind {
    :folder => make_folder("run/t")
    :symlink => must(() => file_details.make_symlink("elsewhere", "in/run/t"))
    :file_for_its_folder => land("run", "")
    :symlink_for_its_folder => must(() => file_details.make_symlink("elsewhere", "in/run"))
  }
}

fn successors() -> List<Successor> {
  Coming.all.map(Successor.trace) + Stranger.all.map(Successor.stranger)
}

fn replace_second(going: Going?, successor: Successor) {
  if going is some(how) { go(how, 2) }
  succeed(successor, 3)
}

test "a trace that loses its name before its turn is logged once, whatever takes the name" {
  run_as_written()
  had_report = each(true, false)
  coming = each(Coming.all)
  going = each([none] + plain_goings().map(how => some(how)))
  successor = each(successors())
  is_heard_first = each(true, false)

  // Silent misses 3, 4 and 6 of the limits in README.md.
  is_listed = coming.brings_folder
  if is_listed and is_heard_first { return }
  if going is none and successor is :trace(next) {
    if is_listed and next is :closed | :moved_in { return }
    if coming is :linked and next is :closed { return }
  }

  make_folder("run")
  watch_while(() => {
    if had_report { come(:closed, 1) }
    pause(1s)
    before_their_turn(
      () => {
        come(coming, 2)
        if is_heard_first { replace_second(going, successor) }
      },
      () => if not is_heard_first { replace_second(going, successor) },
    )
  })

  expect not has_report("run/t", 2) and has_report("run/t", 3) == (successor is :trace(_))
  expect trace_warnings() == ["run/t"]
}

// ## Traces that had their reports

test "removing a reported trace, a folder or a link isn't logged as a missed trace" {
  watch_while(() => must(() => {
    io.make_folders("in/run")
    land("run/a", edges(1))
    land("b", edges(1))
    file_details.make_symlink("b", "in/soft")
    pause(1s)
    for name in ["run", "b", "soft"] { io.remove_tree("in/{name}") }
    announce(:created, "brief", is_folder: true)
  }))

  expect reports() == "run/a=1 b=1" and times_logged("gone before it could be replayed") == 0
}

test "a trace that had its report isn't logged, whatever takes its name" {
  run_as_written()
  coming = each(Coming.all)
  going = each([none] + plain_goings().map(how => some(how)))
  successor = each(successors())

  // The watch may not have read the changes since that report.
  is_report_recent = each(true, false)
  make_folder("run")
  watch_while(() => {
    while_busy(() => {
      come(coming, 2)
      if is_report_recent { land_slow("later") }
    })

    if not is_report_recent {
      pause(1s)
      land_slow("later")
    }

    wait_until_busy_with("later")
    expect has_report("run/t", 2)
    replace_second(going, successor)
    release("later")
  })

  expect has_report("run/t", 3) == (successor is :trace(_))
  expect trace_warnings().is_empty()
}

test "a subfolder that leaves and comes back after its trace's report isn't a missed trace" {
  away = each("archived", "in/renamed")
  watch_while(() => {
    come(:in_new_folder, 1)
    pause(1s)
    while_busy(() => {
      rename("in/run", away)
      rename(away, "in/run")
    })
  })

  expect reports() == "run/t=1 busy=0" and trace_warnings().is_empty()
}

// ## Whatever rigs do with one name

type Turn =
  | come(Coming)
  | go(PlainGoing)
  | get_busy  // the watch hears of what's been done, and then of nothing more for now
  | get_free
  | wait_briefly

type Turns = List<Turn> where it.size <= 10

fn could_meet_a_known_limit(turn: Turn, since_rest: [Turn]) -> Bool {
  is_folder_new = since_rest.any(earlier => match earlier {
    :come(how) => how.brings_folder
    :go(how) => how.takes_folder
    else => false
  })

  match turn {
    :come(:closed) => is_folder_new or since_rest.has(:come(:linked))
    :come(:moved_in | :linked) | :go(:removed | :moved_out) => is_folder_new
    else => false
  }
}

fn expect_each_trace_is_reported_or_logged(turns: [Turn]) {
  make_folder("run")
  watch_while(() => must(() => {
    var rested_at = 0, busy_with = "nothing"
    for number, turn in turns {
      if could_meet_a_known_limit(turn, turns[rested_at..number]) {
        release(busy_with)
        make_folder("run")
        pause(1s)
        rested_at = number
      }

      match turn {
        :come(how) => come(how, number + 1)
        :go(how) => if io.exists("in/run/t") { go(how, number + 1) }
        :get_busy => {
          land_slow("slow{number}")
          release(replace(edit busy_with, "slow{number}"))
          wait_until_busy_with(busy_with)
        }
        :get_free => release(busy_with)
        :wait_briefly => pause(3ms)
      }
    }

    release(busy_with)
  }))

  var missed = 0
  for number, turn in turns {
    if turn is :come(_) and not has_report("run/t", number + 1) { missed += 1 }
  }

  expect missed <= trace_warnings().size + folder_warnings().size
}

test "whatever rigs do with one name, each trace gets its own report or a warning" (turns: Turns) {
  expect_each_trace_is_reported_or_logged(turns)
}
