# Notes

## Open questions about the spec
1. **What does a service do?** The spec lists it as an event, and gives it no effect. Here, servicing
   a masked line takes its pending edge, as a polling handler does: the edge is delivered and the
   latch is cleared. Any other service is only counted. If only unmasking clears a latch on your
   controller, the auditor misses the loss in `mask, edge, service, edge`.
2. **Can an unmasked line lose an edge?** Here it can't. The spec delivers an edge on unmasking, with
   no service, so an edge on an unmasked line is delivered at once too.
3. **What state does a trace start in?** Here every line starts unmasked, with a clear latch. A rig
   whose lines start masked has to begin its trace with `mask` events.
4. **What do the rigs write?** The spec gives no file format, so README.md defines one.

## Rules that must always hold
1. Every edge is counted once: as delivered, as still pending at the end, or as lost.
2. No line ever holds more than one pending edge. A second one is reported as lost, with its line
   and its time.
3. An edge that arrives while its line is unmasked and its latch is clear is never reported as lost.
4. Unmasking a line delivers its pending edge.
5. Replaying the same trace twice gives the same report.
6. No trace that lands is passed over in silence, and a bad one doesn't stop the others.
7. A damaged trace is refused whole. It never gets a report that looks complete.
