# Notes

## Open questions about the spec
None.

## Rules that must always hold
1. Every edge is counted once: as delivered, as still pending at the end, or as lost.
2. No line ever holds more than one pending edge. A second one is reported as lost, with its line
   and its time.
3. An edge that arrives while its line is unmasked and its latch is clear is never reported as lost.
4. Unmasking a line delivers its pending edge.
5. Replaying the same trace twice gives the same report.
6. No trace that lands is passed over in silence, and a bad one doesn't stop the others.
7. A damaged trace is refused whole. It never gets a report that looks complete.
8. Servicing a masked line delivers its pending edge and clears the latch, as a polling handler does.
   Any other service is only counted.
9. An edge on an unmasked line is delivered at once, with no service.
10. Every line starts unmasked, with a clear latch. A rig whose lines start masked has to begin its
    trace with `mask` events.
11. A trace has the format that README.md gives.

## Other rules
- Events that have the same time happen in the file's order.
- Masking a masked line changes nothing, and nor does unmasking an unmasked one. Masks don't nest.
- The summary has each line that the trace names, in the order of their numbers.
- An empty trace gets a report of zeros. The last row needs no newline, so a trace that a crashed rig
  left short is replayed as far as it goes, if its last row still reads as an event.
- CR LF and a byte-order mark are accepted. A NUL or any other CR refuses the trace, even in a comment.
- Nothing is remembered between runs, so a restart replays the whole folder.
- A trace that's renamed is replayed again, under its new name. One that's closed again with the same
  bytes and modification time isn't. Bytes after a NUL, which refuses the trace, may not be compared.
- A trace that changes while it's read gets no report until it has landed again.
- A trace that's closed or moved in, and then removed or changed before its report, is logged. Only
  what's there afterward is replayed. A rig that closes or renames a trace before it has finished
  can cause that warning too.
- A file isn't replayed while Linux says that it's open for writing, and a wait of 5 s is logged.
- Linux only says that of the user's own files, or to root. Any other file is replayed 0.1 s after
  its close, or 2 s if it's empty, unless it's written again by then. If its close wasn't seen, it's
  replayed once it's been unchanged for 2 s, or for a minute if it's empty or was seen being written.
  If it changes after that, it's replayed again.
- A file that can't be read gets one `not replayed`, and is tried again every 2 s. It gets another
  each time that it's closed or moved in, and a report once it can be read, even if it had one before.
- A subfolder that can't be read is logged, and its traces are replayed once its mode allows that.
- Symbolic links, pipes and devices in the folder are logged and ignored.
- After SIGINT or SIGTERM, a report that's being printed has 10 s to finish. A whole report always
  ends with its `total` line.
