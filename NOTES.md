# Notes

## Rules that must always hold
1. Every edge is counted once: as delivered, as still pending at the end, or as lost.
2. Every line starts unmasked, with a clear latch. An edge on an unmasked line is delivered at once,
   with no service, and is never reported as lost.
3. No line ever holds more than one pending edge. A second one is reported as lost, with its line
   and its time. With `--worst`, the log has those, and the report counts the loss in its span.
4. Unmasking a line delivers its pending edge and clears the latch. So does servicing a masked line,
   as a polling handler does. Any other service is only counted.
5. Replaying the same trace twice gives the same report.
6. A trace has the format that README.md gives. A damaged one is refused whole, and never gets a
   report that looks complete. That includes one that ends in the middle of a row, wherever the cut
   falls, but not one that's cut between rows.
7. No trace gets a report while it's known to be open for writing. Linux isn't asked about a file
   that's given by a descriptor, since what the auditor may read mustn't be widened.
8. Each trace that lands gets its own report or a warning, whatever had its name before or takes it
   afterwards, apart from the known limits in README.md, which the owner has accepted. A bad one
   doesn't stop the others.
9. `--worst N` hides no loss. Each lost edge is in exactly one span, so a line's listed and unlisted
   losses add up to its `lost`, and no span that's left out is worse than one that's listed.
10. A latch of the reported depth would have lost no edge that the report covers.
11. With `--worst`, 50 million events take no more than about twice as long, however large N is.
12. `--from T` leaves out the edges before T and no others, and changes no edge's fate. No earlier
    loss shows in the report, the log or the exit code, though it can count in a later edge's latch
    depth. Each later loss is reported as it is without the option, so `--from 0` only adds its row.

## Other rules

### Traces and reports
- Events that have the same time happen in the file's order.
- Masking a masked line changes nothing, and nor does unmasking an unmasked one. Masks don't nest.
- The summary has each line that the trace names, in the order of their numbers.
- Spans that begin at the same time are still separate, and a span or a wait may have a length of 0.
- An empty trace, or one with only a byte-order mark, gets a report of zeros.
- CR LF and a byte-order mark are accepted. A NUL or any other CR refuses the trace, even in a
  comment.
- A refusal names the first bad row, even one before `--from`'s T. For a last row with no newline, the
  reason is that the trace may have been cut short, whatever else is wrong with that row, unless it
  holds a NUL.

### The commands
- `--worst` and `--from` come after `replay` or `watch`. N and T are written in decimal digits alone,
  as a trace's numbers are. If one is given twice, both values are checked, and the last one counts.
- `replay` asks once, before it reads, whether its file is open for writing. It exits with 2, as for
  a change, if the name has stopped leading to that file by the time of the answer.
- After SIGINT or SIGTERM, a report that's being printed has 10 s to finish. A whole report always
  ends with its `total` line.

### The watch
- Nothing is remembered between runs, so a restart replays the whole folder.
- A trace that's renamed is replayed again, under its new name. One that's closed again with the same
  bytes and modification time isn't. Bytes after a NUL, which refuses the trace, may not be compared.
- The watch logs that it's waiting for a trace to be closed once the file has been unchanged for 5 s.
- A trace that's taken away before its turn, alone or with its subfolder, is logged as gone, or as
  changed if something else has its name by then. One that's closed or moved in, and then changed
  before or during its replay, is logged as changed, and gets no report until it has landed again.
- A new subfolder that's removed, moved out or given a temporary name before the auditor could look
  inside is logged, even if it was empty, or another has taken its name. One warning covers the
  subfolders that went with it. There's none for a subfolder with a temporary name, one that's only
  renamed inside the folder, or one that's cleared away after its traces were reported.
- When Linux drops changes, the whole folder is listed again. However often that happens, the traces
  that are due are replayed after two listings at most.
- A file that can't be read gets one `not replayed`, and is tried again every 2 s. It gets another
  each time that it's closed or moved in, and a report once it can be read, even if it had one before.
- A subfolder that can't be read is logged, and its traces are replayed once its mode, and those of
  the folders above it, allow that. If it was one above that was put right, the whole folder is listed
  again, with the warning that some changes were dropped.
- Symbolic links, pipes and devices in the folder are logged and ignored.
