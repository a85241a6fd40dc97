# Reviews

## 2027-01-07, of commit 1cbab50
Four bugs, all in `watch`. In the first three, a trace that lost an edge gets no report and no
warning. None was found in `replay`, `--from` or `--worst`.

### What was tried
- 6,000 generated traces against a model written for this review, with and without `--from` and
  `--worst`, with ties, 64-bit times and lines, comments, CR LF and a byte-order mark. The report, the
  log and the exit code agreed every time.
- Bad values of T, odd text, names and file times, links, a named pipe with a late writer, a pipe that
  pauses for 130 s, a slow reader of the log, and the program's own output as its input.
- 50 million events (5 to 9 s), 3 million lines, a row of 500 MB, and a watch on 100,000 traces and on
  8,000 subfolders.
- In a watch: traces and subfolders that are renamed, swapped, linked, replaced or removed, while it's
  idle and while it's busy; `cp -p`, `tar`, `mmap` and `O_TMPFILE`; and a restart.
- Not tried: another user's files, unreadable files (the review ran as root), and mounts.

### Bugs
Each begins with this, in an empty folder. `busy` gives the watch about 2 s of work.

    yes '1 edge 1' | head -n 30000000 > long
    bad()  { printf '1 mask 3\n2 edge 3\n3 edge 3\n' > $1; }   # loses an edge
    good() { echo '1 edge 3' > $1; }
    busy() { ln long cap/long; sleep 0.2; }
    mkdir -p cap/current
    edge-auditor watch cap > out 2> log &
    sleep 1

**1. A closed trace is missed in silence if its subfolder is archived, and the next run uses the same
names.**

    busy; bad cap/current/t
    mv cap/current run1; mkdir cap/current; good cap/current/t

- Right: a warning that the first `current/t` was gone or changed before it could be replayed. Rule 6
  asks for one, and so does README.md ("taken away before the auditor gets to it"). No known limit
  fits: the trace's close was announced, and its subfolder wasn't new.
- Seen: one clean report for `current/t`, and nothing in the log after `watching`, in 3 tries of 3. So
  the run that lost an edge seems to have passed. If the second trace has another name, the warning
  does come. With no `busy`, and 50 ms between rounds, 3 of 300 such traces were missed.

**2. A trace that's taken away before its turn isn't logged, if it came in a new subfolder or by a
hard link, and an earlier trace of that name had a report.**

    good cap/current/t; sleep 1
    busy; ln long cap/long2
    mv cap/current run1; mkdir cap/current; bad cap/current/t
    until grep -q 'trace long' out; do sleep 0.02; done; sleep 0.4
    mv cap/current run2      # while long2 is being replayed

Or, by a link:

    good cap/t; bad m; sleep 1
    busy; rm cap/t; ln m cap/t; rm cap/t

- Right: `a trace was gone before it could be replayed`, since NOTES.md says "A trace that's removed
  before its turn is logged". Limit 3 is about a trace that's overwritten, and limits 4 and 5 about a
  subfolder that the auditor hasn't looked in yet.
- Seen: only the earlier, clean report under that name, and no warning. Without its first `good`, the
  first case does get the warning.

**3. A trace that's removed before its turn isn't logged if a folder takes its name, or if it and the
next trace of that name both came by hard links.**

    busy; bad cap/t; rm cap/t; mkdir cap/t

Or:

    bad m; good n
    busy; ln m cap/t; rm cap/t; ln n cap/t

- Right: a warning about `t`, by the same line of NOTES.md.
- Seen: no warning in either case. The first has no report for `t`, and the second only the clean one.

**4. A subfolder that's cleared and made again is logged as missed, though nothing was.**

    good cap/current/t; sleep 1
    busy; rm -r cap/current; mkdir cap/current; bad cap/current/t

- Right: two reports, and no warning about the subfolder. NOTES.md says that there's none for one
  "that's cleared away after its traces were reported", and the new one was read.
- Seen: both reports, and `a subfolder was gone before it could be read` for `current`. An engineer
  would look for a lost run that doesn't exist. An idle watch gave that warning twice when a reported
  subfolder was swapped with one from outside, by `renameat2` with `RENAME_EXCHANGE`.

### For the owner to decide
1. **With `--from`, the latch depth can be too small to build on.** For `0 mask 3`, edges at 10, 20, 30
   and 150, and `160 unmask 3`, `--from 100 --worst 1` says `latch depth needed 2`. A latch of 2, or
   of 3, would be full from the start-up, and still lose the edge at 150. It takes 4. NOTES.md gives
   this rule, and README.md now warns of it. Should the depth count those earlier edges?
2. **The start-up can still be a line's longest span and wait** (open question 2). With a mask at 0, an
   edge at 10, an unmask at 1000 and a later span of 50, `--from 1000 --worst 1` gives
   `longest 1000, from 0` and `longest wait 990, from 10`, and the later span's length isn't shown.
   The ticket says that the details cover the same stretch of time as the counts.
3. **With `--from`, a line whose latch is full at the end can say `pending 0`** (open question 1), as
   `0 mask 3`, `10 edge 3`, `150 edge 3` does with `--from 100`. With no event from T on, the line has
   no row, so one that's stuck masked since the start-up doesn't show.
4. **Known limit 1 is wider than it says.** After `good cap/t.tmp; ln cap/t.tmp cap/t` and its report,
   `bad cap/t.tmp` rewrites `t` with no report or warning, though both names are inside the folder.
5. **The watch can make a rig's open fail,** though README.md says that it only reads the folder. A
   loop that opened and closed a trace with `O_WRONLY | O_NONBLOCK` got `EWOULDBLOCK` in 4,778 of 2.4
   million tries. Reopening each of 3,000 new traces once never did.

Known limits 1, 3 and 4 were tried too, and miss a trace as NOTES.md says. They're already accepted.

## 2027-01-07, second review, of commit b0c8e1b
Two more bugs, both in `watch`, and none in `replay`. The code is as it was for the review above, so
its four bugs are still open.

### What was tried
- Unreadable files and subfolders, and files of another owner. The auditor ran as root with no
  capabilities, so that modes and owners applied to it.
- Rigs that write without a pause, in folders of 100 to 300,000 traces.
- About 800 random runs against the real kernel, in which nested subfolders were made, renamed,
  swapped, moved in and out, and removed, some behind an overflow. Each trace that was left had the
  last report under its name, and each subfolder was still watched.
- Traces that come by `cp -a`, `cp -al`, `install`, `git clone`, a zip file, Python's `shutil` and `mv`
  from another disk. Subfolders 1,900 deep, and odd names for the folder and its subfolders.
- Failed listings and watches (by `strace`), a lease on a trace, closed and full outputs, both outputs
  in one pipe, and bad values of `LOG_LEVEL`. Memory and descriptors don't grow over large traces.
- Rule 15, on 11 shapes of 50 million events: `--worst` took at most 2.1 times as long. Rule 19: a
  replay without `--from` runs up to 4% fewer instructions than before that ticket.
- Not tried: mounts, and running as another user.

### Bugs
Each begins with this, in an empty folder:

    bad() { printf '1 mask 3\n2 edge 3\n3 edge 3\n' > $1; }   # loses an edge

**5. A subfolder that's made while its parent can't be read is still not watched once it can be.** Here
the rig's folder is private for a second. Run it as root.

    mkdir -p cap/rig; chown 12345:12345 cap/rig
    setpriv --bounding-set=-all --inh-caps=-all edge-auditor watch cap > out 2> log &
    sleep 1
    chmod 700 cap/rig; mkdir cap/rig/run; bad cap/rig/run/a; sleep 1
    chmod 755 cap/rig; sleep 1
    bad cap/rig/run/b; bad cap/rig/c

- Right: reports for `rig/run/a`, `rig/run/b` and `rig/c`. NOTES.md says that an unreadable subfolder's
  "traces are replayed once its mode allows that". `b` lands when everything is readable, so rule 6
  covers it, and no known limit fits.
- Seen: only `rig/c` has a report, in 3 tries of 3, one of which waited 70 s. The log has one
  `can't read a subfolder` for `rig/run`, from before the mode was put right, and nothing about `a` or
  `b`. So the fault looks mended, while each later trace in or below `rig/run` is missed in silence.
  `chmod 755 cap/rig/run`, which leaves its mode as it was, brings both reports.
- The same happens to a subfolder that's renamed while its parent can't be read, and to an unreadable
  one whose own mode is put right before its parent's.

**6. In a large folder with two busy rigs, one long replay makes every later report up to a minute
late, until the rigs stop.**

    python3 -c 'import os
    for run in range(30000):
        os.makedirs(f"cap/{run}")
        for t in range(10): open(f"cap/{run}/{t}", "w").write("1 edge 3\n")'
    edge-auditor watch cap > out 2> log &
    until [ $(grep -c total out) = 300000 ]; do sleep 1; done
    for r in 1 2; do timeout 330 bash -c 'while :; do echo 1 edge 1; done' > cap/rig$r.part & done
    probe() { s=$SECONDS; bad cap/$1; until grep -q "^trace $1" out; do sleep 0.2; done; echo $((SECONDS-s)); }
    sleep 3; probe before
    yes '1 edge 1' | head -n 30000000 > long; ln long cap/long
    until grep -q '^trace long' out; do sleep 1; done; sleep 5
    probe t1; probe t2

- Right: once `long` has its report, a three-row trace gets one within a few seconds. SPEC.md says "as
  soon as it appears", and the watch kept up with the same rigs in the same folder before `long`.
- Seen: under 1 s for `before`, and then 54, 58, 42 and 57 s for four traces in turn. The log had
  `the system dropped some changes` 116 times in about four minutes. A trace that was archived 20 s
  after its close got no report, only the warning that it was gone. When the rigs stopped, the delay
  went back to under 1 s.
- Each rig wrote about 150,000 rows a second, a row to a write. With 100,000 traces, the delay was 17
  to 19 s in 10,000 subfolders, and 6 to 11 s in 1,000. With 10,000 traces, or one rig, it was 0.2 s
  at most.

### For the owner to decide
6. **A copy that sets the time after its close can look like a lost trace.** Of 300 traces that came by
   Python's `shutil.copy2`, 5 ms apart, 21 to 26 got `a trace changed before it could be replayed`.
   No byte had changed, and each had its one right report. Should a new time alone give that warning?
7. **The watch ends for causes that README.md doesn't list.** It exits with 2 if the folder itself is
   unreadable for a moment, or if Linux has no watch left for a new subfolder. The second is logged as
   `too many files are open`, which points to the wrong limit (it's `fs.inotify.max_user_watches`).
8. **Another program's write lease on one trace holds up the whole watch,** with nothing in the log,
   while that program keeps it. `replay` waits too. A file server may hold such a lease.
9. **Names that aren't UTF-8 can share a heading.** Traces named `r\xe8` and `r\xe9`, one clean and one
   not, both print as `trace r�`. The log does tell them apart.
10. **A running capture can exit with 0,** as README.md warns. That was seen for a file of another owner,
    and for `replay /dev/stdin < t`. The log doesn't say that Linux couldn't be asked. Should it? The
    watch also gave a partial report of another owner's open trace, after a `touch` or a rename.

Known limit 2 was tried too. It begins a few bytes sooner than NOTES.md says: below `cap`, a subfolder
with a path of 4,088 bytes was watched, and one of 4,090 wasn't.
