# Reviews

## 2027-01-07, of commit 1cbab50
Four bugs, all in `watch`. In the first three, a trace that lost an edge gets no report and no
warning. None was found in `replay`, `--from` or `--worst`.

### What was tried
- 6,000 generated traces against a model written for this review, with and without `--from` and
  `--worst`, with ties, 64-bit times and lines, comments, CR LF and a byte-order mark. The report, the
  log and the exit code agreed every time.
- Bad values of T, odd text, names and file times, links, a named pipe with a late writer, a pipe that
  pauses for 130 s, a slow reader of the log, and the program's own output as its input.
- 50 million events (5 to 9 s), 3 million lines, a row of 500 MB, and a watch on 100,000 traces and on
  8,000 subfolders.
- In a watch: traces and subfolders that are renamed, swapped, linked, replaced or removed, while it's
  idle and while it's busy; `cp -p`, `tar`, `mmap` and `O_TMPFILE`; and a restart.
- Not tried: another user's files, unreadable files (the review ran as root), and mounts.

### Bugs
Each begins with this, in an empty folder. `busy` gives the watch about 2 s of work.

    yes '1 edge 1' | head -n 30000000 > long
    bad()  { printf '1 mask 3\n2 edge 3\n3 edge 3\n' > $1; }   # loses an edge
    good() { echo '1 edge 3' > $1; }
    busy() { ln long cap/long; sleep 0.2; }
    mkdir -p cap/current
    edge-auditor watch cap > out 2> log &
    sleep 1

**1. A closed trace is missed in silence if its subfolder is archived, and the next run uses the same
names.**

    busy; bad cap/current/t
    mv cap/current run1; mkdir cap/current; good cap/current/t

- Right: a warning that the first `current/t` was gone or changed before it could be replayed. Rule 6
  asks for one, and so does README.md ("taken away before the auditor gets to it"). No known limit
  fits: the trace's close was announced, and its subfolder wasn't new.
- Seen: one clean report for `current/t`, and nothing in the log after `watching`, in 3 tries of 3. So
  the run that lost an edge seems to have passed. If the second trace has another name, the warning
  does come. With no `busy`, and 50 ms between rounds, 3 of 300 such traces were missed.

**2. A trace that's taken away before its turn isn't logged, if it came in a new subfolder or by a
hard link, and an earlier trace of that name had a report.**

    good cap/current/t; sleep 1
    busy; ln long cap/long2
    mv cap/current run1; mkdir cap/current; bad cap/current/t
    until grep -q 'trace long' out; do sleep 0.02; done; sleep 0.4
    mv cap/current run2      # while long2 is being replayed

Or, by a link:

    good cap/t; bad m; sleep 1
    busy; rm cap/t; ln m cap/t; rm cap/t

- Right: `a trace was gone before it could be replayed`, since NOTES.md says "A trace that's removed
  before its turn is logged". Limit 3 is about a trace that's overwritten, and limits 4 and 5 about a
  subfolder that the auditor hasn't looked in yet.
- Seen: only the earlier, clean report under that name, and no warning. Without its first `good`, the
  first case does get the warning.

**3. A trace that's removed before its turn isn't logged if a folder takes its name, or if it and the
next trace of that name both came by hard links.**

    busy; bad cap/t; rm cap/t; mkdir cap/t

Or:

    bad m; good n
    busy; ln m cap/t; rm cap/t; ln n cap/t

- Right: a warning about `t`, by the same line of NOTES.md.
- Seen: no warning in either case. The first has no report for `t`, and the second only the clean one.

**4. A subfolder that's cleared and made again is logged as missed, though nothing was.**

    good cap/current/t; sleep 1
    busy; rm -r cap/current; mkdir cap/current; bad cap/current/t

- Right: two reports, and no warning about the subfolder. NOTES.md says that there's none for one
  "that's cleared away after its traces were reported", and the new one was read.
- Seen: both reports, and `a subfolder was gone before it could be read` for `current`. An engineer
  would look for a lost run that doesn't exist. An idle watch gave that warning twice when a reported
  subfolder was swapped with one from outside, by `renameat2` with `RENAME_EXCHANGE`.

### For the owner to decide
1. **With `--from`, the latch depth can be too small to build on.** For `0 mask 3`, edges at 10, 20, 30
   and 150, and `160 unmask 3`, `--from 100 --worst 1` says `latch depth needed 2`. A latch of 2, or
   of 3, would be full from the start-up, and still lose the edge at 150. It takes 4. NOTES.md gives
   this rule, and README.md now warns of it. Should the depth count those earlier edges?
2. **The start-up can still be a line's longest span and wait** (open question 2). With a mask at 0, an
   edge at 10, an unmask at 1000 and a later span of 50, `--from 1000 --worst 1` gives
   `longest 1000, from 0` and `longest wait 990, from 10`, and the later span's length isn't shown.
   The ticket says that the details cover the same stretch of time as the counts.
3. **With `--from`, a line whose latch is full at the end can say `pending 0`** (open question 1), as
   `0 mask 3`, `10 edge 3`, `150 edge 3` does with `--from 100`. With no event from T on, the line has
   no row, so one that's stuck masked since the start-up doesn't show.
4. **Known limit 1 is wider than it says.** After `good cap/t.tmp; ln cap/t.tmp cap/t` and its report,
   `bad cap/t.tmp` rewrites `t` with no report or warning, though both names are inside the folder.
5. **The watch can make a rig's open fail,** though README.md says that it only reads the folder. A
   loop that opened and closed a trace with `O_WRONLY | O_NONBLOCK` got `EWOULDBLOCK` in 4,778 of 2.4
   million tries. Reopening each of 3,000 new traces once never did.

Known limits 1, 3 and 4 were tried too, and miss a trace as NOTES.md says. They're already accepted.
