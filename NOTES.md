# Notes

## Open questions about the spec
- **What is a group of competing radios?** Hearing doesn't carry over: A may hear B, and B hear C,
  while A can't hear C. Here each access point that has traffic has a group. It holds that access
  point's connections, and every other connection on an overlapping channel with an end in earshot
  of the access point or of one of its busy devices. So radios that all hear one another are always
  in one group, but the two far ends of a long chain may both use the channel at once.
- **Does the campus have storeys?** The C tool keeps the floor plans, so the library takes one flat
  plane of walls, and no signal comes through a ceiling.
- **What is "most of a channel"?** It's taken as more than half of a tick, used by a group's
  weak-signal devices together. One device doesn't have to use that much alone.

## Rules that must always hold
1. A device is attached to at most one access point.
2. A device leaves a working connection only for one that beat it by its margin in its last scan.
3. The airtime granted within a group of competing radios never exceeds the tick's microseconds.
4. A device gets no data while it has no working connection, and all such time is reported as a gap.
5. A wall never strengthens a signal, and no signal slips through the joint between two walls.
6. The same campus, classes and seed always give the same results.
