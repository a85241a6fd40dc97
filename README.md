# Interrupt trace edge auditor

This program is for engineers who capture traces from an interrupt controller on a test rig. While an
interrupt line is masked, its pending latch holds only one edge, so a second edge is lost. The auditor
watches a capture folder, replays each trace as it lands there, and reports every lost edge: on which
line, at what time and why. It runs on Linux, and changes nothing in the folder.

It's [proved](#whats-proved) that a report's counts and losses are the right ones for its trace. It's
[only tested](#whats-only-tested) that the watch finds every trace, and there are [limits](#limits).

## Try it
Run these commands from the top of this project. They build the auditor, start it on a new folder, and
land a trace there as a rig would. The first can take a minute or two, since it also proves and tests.

```sh
stet release -o out/edge-auditor
mkdir -p tmp/captures
out/edge-auditor watch tmp/captures 2> tmp/log &
cat > tmp/captures/uart.trace <<END
100 mask 3
110 edge 3     # held in the latch
120 edge 3     # lost
130 unmask 3   # delivers the edge from 110
135 service 3
140 mask 7
150 edge 7     # still pending at the end
END
sleep 1
kill $!
```

The watch prints this report to standard output:

    trace uart.trace
      lost edge on line 3 at 120: masked since 100, latch full since 110
      line 3: edges 2, delivered 1, pending 0, lost 1; services 1, ends unmasked
      line 7: edges 1, delivered 0, pending 1, lost 0; services 0, ends masked
      total: edges 3, delivered 1, pending 1, lost 1

To replay just one trace, run `out/edge-auditor replay tmp/captures/uart.trace`. Both commands take
[`--worst N`](#the-worst-masked-spans), which shows the worst masked spans, and
[`--from T`](#leaving-out-a-rigs-start-up), which leaves out a rig's start-up.

## Traces, the log and exit codes
A trace is text with one event to a row, as `TIME EVENT LINE`. The events are `edge`, `mask`,
`unmask` and `service`. Times and lines are unsigned 64-bit decimal numbers, and time, in any unit,
never goes back. `#` begins a comment. Every row ends with a newline, even the last.

Lines start unmasked, so a rig whose lines start masked has to begin its trace with `mask` events. An
edge on an unmasked line is delivered at once. Servicing a masked line delivers its pending edge, as
unmasking does.

A trace with a bad row gets `not replayed: row N: …` in place of a report. So does one with anything
after its last newline, since it may have been cut short.

Each loss and each problem is also logged to standard error, as a line of JSON. With
`LOG_LEVEL=error`, only the errors are logged.

`replay` exits with 0 if no edge was lost, 1 if any was, and 2 if it couldn't tell, as when the file
changed while it was read. If Linux says that the file is still open for writing, `replay` prints
nothing, logs an error and exits with 2 at once, even if the file is empty or is named through a
symbolic link.

`watch` runs until SIGINT or SIGTERM. It exits with 2 if a report can't be written, or if the folder
goes away or its path comes to lead to another, as when a link on the way is pointed elsewhere. Two
of the [limits](#the-watch-can-stall-stop-or-disturb-a-rig) end it in the same way.

## When a trace has landed
`watch` begins with the traces that are already in the folder. After that, a file in the folder or a
subfolder is replayed when its rig closes it or renames it into place, and again each time that it's
rewritten. Names that begin with `.` or end in `~`, `.tmp` or `.part` are temporary, and are ignored.
So a rig that closes a trace more than once should use one, and rename it at the end.

A trace or a new subfolder that's taken away or replaced before the auditor gets to it is logged as a
warning, whatever had its name before or takes it afterwards.

Run the auditor on the machine that holds the folder, and as the rigs' user if you can. The
[limits](#limits) say why, and NOTES.md has the finer rules.

## The worst masked spans
With `--worst N`, before or after the file or folder, a report has no `lost edge` rows, and each
line's row is followed by its details. N is an unsigned 64-bit number. The log still has each loss,
and the exit code is the same.

    trace a.trace
      line 3: edges 6, delivered 2, pending 1, lost 3; services 0, ends masked
        spans 3, with losses 2; longest at least 90, from 300
        latch depth needed 3; longest wait at least 80, from 310
        masked 100 to 130 (30): edges 3, lost 2, first lost at 120, last at 125
        not listed: spans 1, lost 1
      total: edges 6, delivered 2, pending 1, lost 3

A *span* runs from a mask that finds its line unmasked to that line's next unmask. A *wait* runs from
an edge that fills the latch to the unmask or service that delivers it. One that's unfinished runs
to the time of the trace's last event, on any line, and its length is given as `at least L`.

- `spans` says how many the line had, how many lost an edge, and which was the longest. A line that
  was never masked has no details.
- `latch depth needed` is the most edges that found the line masked with no unmask or service between
  them, so a latch that held that many would have lost none. The row is left out if no edge did.
- `masked` rows are the line's N worst spans, of those that lost an edge: the most losses first, and
  then the longer. `edges` counts all of the line's edges in the span, lost or not. An unfinished
  one begins like `masked 300 to the end (at least 90):`.
- `not listed` counts the other spans that lost an edge, and their losses, if there are any.

Any other tie goes to whichever began earlier in the file.

## Leaving out a rig's start-up
With `--from T`, before or after the file or folder, the report covers the events at T or later, and
its second row is `from T`. T is an unsigned 64-bit number in the trace's own unit, and `watch`
applies it to every trace. A loss before T isn't reported or logged, and doesn't change the exit code.
A line with no event at T or later has no row. Times are printed as the trace gives them.

**Each line keeps the mask and the latch that the earlier events left it with,** so a later edge has
the same fate as without the option. With `--from 100`, this trace:

    0 mask 3
    10 edge 3      # fills the latch, but is in no count
    20 edge 3      # lost before T, so left out
    150 edge 3     # lost
    160 unmask 3

gets this report:

    trace a.trace
      from 100
      lost edge on line 3 at 150: masked since 0, latch full since 10
      line 3: edges 1, delivered 0, pending 0, lost 1; services 0, ends unmasked
      total: edges 1, delivered 0, pending 0, lost 1

With `--worst`, the spans and waits that ended before T are left out, and one that ends exactly at T
is kept. One that's under way at T has its real start and its whole length, but only the edges and
losses from T on, as in `masked 0 to 160 (160): edges 1, lost 1`.

The latch depth is that of the smallest latch that would have lost no edge at T or later, and at least
1. An edge from T on counts with all the edges since its latch was last cleared, even those before T,
so the trace above needs 3.

## Limits

### The watch can miss a trace in silence
Linux doesn't announce what other machines write to a network mount, so the watch has to run on the
machine that holds the folder. Even there, a trace gets no report and no warning in these cases:
1. A hard link in the folder is rewritten through another of its names that's outside the folder, or
   is temporary.
2. A trace lands below a subfolder whose path has about 4,090 bytes or more.
3. A trace that was only found by a listing, as at the start, is overwritten before its turn.
4. A trace or a folder comes and goes inside a subfolder that's new or renamed, before the auditor has
   looked there. Linux announces nothing inside it until then. There is a warning if the subfolder is
   new and is taken away too.
5. A new subfolder is replaced by another of the same name before the auditor has looked, while
   changes keep coming faster than it can read them.
6. A trace comes by a hard link, and is rewritten in place before its turn. Linux announces that as
   it would one new file that's written and closed.
7. Two traces are moved to the same name from outside the folder, before the auditor has heard of the
   first and with no other change between them. Linux merges the two announcements. Traces that are
   renamed from a temporary name inside the folder aren't affected.

When Linux's queue of changes overflows, that's logged, but a trace that comes and goes between two
listings of the folder may have no other warning.

### An unfinished trace can get a report
- A trace has no end marker, so **a cut exactly between rows can't be told from a finished trace.**
- **Linux only says whether a file is open for writing if it's on a local disk, and you own it or
  are root.** `replay` takes any other file as far as it goes, so a running capture can pass. It does
  the same with a pipe, and with a file that's given by a descriptor, as in `replay /dev/stdin <
  uart.trace`. Such a replay can exit with 0, and the log doesn't say that Linux couldn't be asked.
- Where Linux won't say, `watch` replays a file 0.1 s after its close, or 2 s if it's empty, unless
  it's written again by then. If the close wasn't seen, it waits until the file has been unchanged for
  2 s, or for a minute if it's empty or was seen being written. So a capture that pauses for that long
  gets a partial report, and is replayed again if it changes afterwards. A `touch` or a rename of such
  an open trace can bring a partial report too.

### A warning can be false
- The auditor warns when it can't be sure, so a trace that has a report may have a warning too. That
  can happen if it's renamed before its turn, if a rig closes or renames it before it has finished, or
  if it leaves and comes back before the auditor has caught up with the changes since its report.
- A copy that sets its time after its close, as Python's `shutil.copy2` does, can get `a trace changed
  before it could be replayed`, though no byte changed and its report is right.
- A subfolder whose traces all had their reports can get `a subfolder was gone before it could be
  read`. That happens if it's cleared away and made again before the auditor has heard of its removal,
  or is swapped with another. A new one that's gone within a moment of the auditor's first look inside
  may get that warning too.

### A report can leave something unclear
- With `--from`, an edge from before T is in no count, so a line whose latch is full at the end can
  say `pending 0`. A line that's stuck masked since the start-up, with no later event, doesn't show.
- With `--from` and `--worst`, the start-up can still be a line's longest span or wait, and hide a
  later one's length.
- Names that differ only in bytes that aren't UTF-8 print as the same heading. The log tells them
  apart.

### The watch can stall, stop or disturb a rig
- Linux's queue of changes overflows if rigs write without a pause during a long replay. In a large
  folder, they can fill it again during each listing, until they stop. Reports then take as long as
  a listing or two: 1 to 3 s with 100,000 traces in 10,000 subfolders.
- When a subfolder comes or goes, the changes behind it are read before the next replay. That takes
  about 5 ms, or up to about 0.35 s if a rig is writing without a pause.
- Another program's write lease on a trace, as a file server may hold, holds up `replay` or the whole
  watch until it's given up, with nothing in the log.
- The watch exits with 2 if the folder itself is unreadable for a moment.
- It also exits with 2 if Linux has no watch left for a subfolder. That's logged as `too many files
  are open`, but the limit to raise is `fs.inotify.max_user_watches`.
- While the auditor asks Linux who has a trace open, a rig's open of it with `O_WRONLY | O_NONBLOCK`
  can fail with `EWOULDBLOCK`.

### A large trace takes time and memory
- A trace of 50 million events (900 MB) with 10 million losses was measured at 4 s and 310 MB of
  memory, or 19 s with every loss logged. A file is read a second time before its report, to see that
  it hasn't changed, which adds about 0.2 s to that if the file is still in Linux's cache.
- On traces of that size, listing every span with `--worst` takes 1.1 to 1.9 times as long as a plain
  replay. Every span that lost an edge is kept, whatever N is, so 10 million of them on 1,000 lines
  take 1.1 GB of memory, and 12.5 million on one line take 2.5 GB.

## What's proved
The proofs say that an answer is right, and not that there will be one. It's only tested that a good
file doesn't crash the auditor, and isn't mistaken for one that changed or is still being written.

**For any sequence of events in time's order,** the rules below hold (src/audit.stet,
src/proofs/audit/ and src/lines.stet). With `--from T`, the edges that are counted or listed are those
at T or later.
- Each edge is counted as delivered, still pending or lost, and as only one of them.
- No line holds more than one pending edge.
- An edge is listed as lost, with its line and its time, exactly when its line is masked and already
  holds one. So an edge on an unmasked line is never listed as lost.
- A loss's "masked since" is the time of the mask that found its line unmasked, and its "latch full
  since" is the time of the edge that filled the latch. The line hasn't been unmasked since the one,
  or serviced since the other.
- Lines start unmasked. Unmasking or servicing a line delivers its pending edge.
- With `--from T`, the losses are exactly the whole trace's losses at T or later, with the same
  causes. A line has a row exactly if it has an event at T or later.

**For any trace's details** (src/audit.stet, src/proofs/audit/ and src/spans.stet):
- Each line's spans, with their edges and losses, its longest span and wait, and its latch depth are
  the ones that the events give. A line has details exactly if it was ever masked.
- With `--from T`, spans and waits that ended before T are left out, and no span has a loss from
  before T. A line has details exactly if one of its events at T or later masks it or finds it masked.
- For any N, a line's listed and unlisted losses add up to its `lost`. Each span that lost an edge is
  either listed or counted as not listed, and N are listed if there are that many.
- The spans are listed worst first, and none that's left out is worse than one that's listed.
- A latch of the depth needed would have lost no edge that the report covers, and any smaller one,
  down to 1, would have lost one. So the depth is above 1 exactly if the line lost an edge.

**For any file's bytes,** if they don't change while they're read (src/traces.stet, src/replayer.stet
and src/rows.stet):
- Every row's event is replayed, once and in order, wherever the reads happen to end.
- A trace is refused exactly when it has a bad row or ends in the middle of a row. Which row the
  refusal names, and the reason that it gives, are only tested.

**For any report that's written without an error** (src/output.stet and src/report.stet):
- It has each loss in order, the counts of each line that the trace names, and the totals, and
  nothing else. With `--worst`, it has each line's details in place of the losses. The totals are
  the sums of the lines, and account for every edge in the trace. With `--from T`, it has the `from`
  row too, and the losses, lines and edges are those from T on.
- The same events, with the same name and the same options, give the same report. `--from 0` only
  adds its row.
- A refused trace gets its refusal and no part of a report. The wording of that, and of a trace's
  name, is only tested.

**For `replay`** (src/main.stet):
- Once it has read the file and written its output, that output and the exit code are the right ones
  for the file's bytes, T and N. Reading T and N from the command line is only tested.
- It asks Linux whether a regular file is open for writing before it prints a report or a refusal,
  and prints neither if the answer is yes. That it asks about the right file, through links and
  renames, is only tested.

**For `watch`,** the proofs cover only what it does with one file that it has already found
(src/looks.stet and src/landing.stet):
- It asks Linux whether that name is open for writing before it prints a replay's result, and prints
  none if the answer is yes.
- It prints that result only after it has judged the trace finished, and read it a second time.
- It remembers a trace as reported only if it has printed its result, or has judged it the same as
  the last one that it reported under that name.
- A trace is judged finished with no wait if it was closed or moved in, and Linux says that nobody is
  writing it.

It's only tested that the watch sees those closes and moves, waits long enough in other cases, and
notices a file that's changed or replaced in the meantime.

## What's checked at run time
Both commands check each file for a change during its replay, by its size, its time and a 64-bit
digest of a second reading. The digest catches accidents, and not a trace that's made to fool it. A
pipe that's given to `replay` is read only once.

## What's only tested
- **The watch finds every trace,** takes none that's half written, logs the traces and subfolders
  that it was too late for, and carries on past a bad one.
  - That's tested on a fake disk, with generated rigs, each way for a name to pass from one trace to
    the next, rewrites in the middle of a replay, unreadable files and nested folders, and a failure
    of each disk call in turn.
  - It's also tested against the real kernel, with several rigs at once, runs that are archived under
    one name, a trace that's rewritten as it's read or moved while it's open, a subfolder that's taken
    away behind thousands of other changes, and an overflow of the kernel's queue of changes.
  - Other users' files and unreadable folders are tested on the fake disk alone.
- **Reports stay prompt** while changes keep coming, on the fake disk and in a real folder of 100,000
  traces.
- **The watch stops** when its folder is removed or replaced.
- **The log has the right losses,** and none from before T. It's compared with a slow model's, as the
  report is.
- **The watch gives `--worst` and `--from` to each trace,** and carries nothing over from one to the
  next.
- **The command line and the signals work as described,** and so does the exit code when a file can't
  be read or a report can't be written.

To check all of this, run `stet prove --thorough`, and then `stet test --thorough --scripts`.
