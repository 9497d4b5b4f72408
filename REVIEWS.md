# Reviews

## 2027-01-08, after hand-on levels (6e4ef28)

No bug found.

### What was tried
All of it went through a C caller.
- 6,300 random campuses of 50 ticks each, against a separate model that was written for this review,
  with exact geometry and exact fair shares. They had walls, floors, stairs, levels, late classes, many
  ties and exact hits, ticks from 1 µs to an hour, and coordinates near the limit. Every link, scan, gap,
  group, speed, total and hog agreed, and so did each position on a fixed route. Every grant was within
  1 µs of its fair share. 300 of them ran under the address sanitizer, with no leak.
- The ticket's cases 1 to 6, the demo, and README's first example. Each gives what's written.
- Fairness over a run, with overlapping groups of up to 2,400 devices and ticks of 1 ms to 0.1 s. No
  device's `received_bits` was more than 1.5% from what one long tick gives.
- Size: a million walls, 100,000 devices in one hall, 50,000 among 1,000 access points, and 1.1 million
  ticks of constant switching. Each run took seconds.
- Refused values, with and without a heap, and a headcount of four billion under a heap's limit.

### For the owner to decide
These follow from choices that README.md or NOTES.md names, but each could mislead or hurt a user. The
likeliest to matter come first. Unless it says otherwise, a tick is 0.1 s, access points have 20 dBm, and
devices have the habits of the hand-on ticket's cases.

1. **In a crowd, a level can seem to cost nothing.** Seat 40 laptops 30 m from one access point, with
   scans of 0.09 s. In 60 s they receive 2,586,980,080 bits, both with a level of -60 and with none. They
   all scan for 90% of a tick, and then get the whole tick's airtime in the other 10%. One laptop alone
   loses 1.7%, and the 40 lose 1.8% if a scan takes 0.1 s. Joins are the same. Should a group be held to
   the time when some of its devices are free?
2. **One refused value can lose the whole campus.** README advises a heap with a `limit`. With one, a
   class whose `power_dbm` is 99, or even a survey on storey 201, frees the campus, and the next tick gives
   `roam_HEAP_LOST`. With no heap the campus did carry on, as hosts/c/tests.c expects, but roam_rt.h says
   that a stopped call loses any handle that it edits. Should `add_class` return a failure instead?
3. **A nearly idle cell halves its neighbors' speeds, and can make hogs.** Put access points on channels
   1, 3 and 6 at x = 0, 10 and 20 m, with a laptop at each. When the middle laptop wants 1 kbps, the other
   two fall from 52,000 to 25,999 kbps. Move those two to x = -100 and 120 m, wanting 1,200 kbps each.
   Both are then named as hogs, with 55% together, though each has 28% of a different channel.
4. **A level can delay a laptop that roams well, and take the credit.** On the ticket's walk, one that
   scans below -67 dBm every 10 s switches at 37.5 s. With a level of -60 it's "handed on" at 41.5 s,
   since each asked scan restarts its own interval.
5. **A level doesn't shift a laptop with a wide margin.** This is NOTES.md's open question. End the
   ticket's walk at 48.5 m, with a level of -70 and a margin of 20 dB. The laptop stays at -71 dBm and
   17,333 kbps beside an idle access point at -52, and scans every 5 s for nothing.
6. **One tick's report can hide every hog.** A class scans in step. With 40 laptops 90 m from an access
   point whose level is -70, each wanting 1,000 kbps, the ticks that start at 5 s and 10 s have no hogs,
   and a nearby laptop gets 52,000 kbps. The ticks on either side have 40 hogs, and it gets 215. So a tool
   that samples the tick that starts at each multiple of 5 s sees a healthy hall.
7. **Scans can take most of the data, with no gap to show for it.** A laptop that stays under its level,
   with scans of 3 s, receives 59% less in two minutes. With scans of 5 s it's 98% less.
8. **A dense building is slow, even while nobody moves.** Take five storeys of 40 rooms, each 10 m square
   with 6 dB walls, a 17 dBm access point on channel 1, 6 or 11, and 25 busy laptops, over 15 dB floors.
   One simulated minute of those 5,000 took 3.4 minutes, on a machine that was busy with other work too.
9. **A device's own power never limits its connection.** One that sends at -30 dBm, 50 m from its access
   point, gets 17,333 kbps, though the access point couldn't hear it.
10. **Very short ticks let quiet devices fill a channel.** Beside 200 devices that want 1 kbps, a busy
    laptop gets 51,792 kbps with ticks of 0.1 s, 41,600 with 1 ms, and 0 with 0.1 ms.

## 2027-01-08, a second look at the same code (afa749e)

No bug found in the library. README's advice on heaps can crash a caller, which is the first item below.

### What was tried
This went where the review above didn't, through callers in C and C++.
- Older builds. With no levels, 3,000 random campuses of 120 ticks gave the same answers as the library
  from before levels (20f966e). So did 3,000 flat ones against the one from before storeys (8544f26).
- Changes that shouldn't matter, on 2,000 campuses run four at a time in threads: moving the whole
  campus and its storeys, shuffling, reversing and splitting walls, adding empty classes, and the host's
  rounding mode and float traps. None changed an answer. Nor did a late class, a longer tick or other
  habits change where anyone was.
- The invented people, 100,000 on each of seven seeds. Seats are even, and departures and paces span their
  ranges with the right means. None follows another draw, the next person or another seed.
- Fair shares at scale, on 30 campuses of 100 to 900 access points. Each of 96,248 grants met its device's
  want, or was the fastest in a full group. No group was over its tick.
- Running out of memory at each allocation in turn, 641 cases. Each was reported, and nothing leaked.
- 171 simulated years with habits, powers and coordinates at their limits, and empty campuses.
- Times, with one thing changed: walls in 100 pieces, turned by 45°, shuffled or repeated, 1,600 access
  points on one channel, and 200,000 classes of one. No tick took over 3 s. The first three rows of
  README's table of times are about right.

### For the owner to decide
The ten above still stand, and these have the same defaults. The likeliest to matter come first.

11. **Following README's advice on heaps corrupts memory.** It says to give the `roam_try_…` calls a heap
    with a `limit`, and to free results with `roam_drop_…`. In its first example, change `new` and
    `add_class` to their `try` forms with such a heap. It prints the right speed, and then
    `roam_drop_Campus` aborts with `free(): invalid pointer`. It also aborts if only `add_class` gets the
    heap. The caller is at fault, since roam_rt.h says that every call that makes, edits or takes a value
    needs that value's heap, and with `roam_try_Campus_tick` and `roam_try_drop_Campus` it runs cleanly.
    But README says none of that. Should it?
12. **A student can be seated outside their own hall.** Seats include a room's edges, and a radio on the
    north or west wall is outside it. Give a 20 by 15 m hall the same corners as its walls, a central
    access point, and 80 laptops that want 1,000 kbps. Someone is outside on 76 of the seeds from 1 to
    1,000. With 30 dB walls and seed 14, device 5 sits at (368, 1500) at -80 dBm, and the hall falls from
    650 to 571 kbps. README says to move such a radio, but the library picks the seats. Should it advise
    rooms that stop a centimeter short of their walls?
13. **A second radio in the same place is never used.** Give that hall a second access point beside the
    first, on channel 36 or 6, as a dual-band unit has. All 80 laptops stay on the first at 650 kbps, and
    the second is idle, even with levels of -50. Devices ignore load, and 5 GHz is 7 dB weaker at the same
    power. So the office would conclude that such a radio adds nothing.
14. **One class's headcount reseats every class that's added after it.** With seed 1, five laptops in a
    room from (0, 0) to (9000, 3000) share an access point at (0, 0), at 4,642 kbps each. When the class
    before them, a kilometer away, grows from 20 to 21, they get 4,262. So two runs with one seed don't
    show the effect of a headcount alone, and README doesn't warn of that.
15. **Devices that join at once are handed on without being counted.** Send 40 on the ticket's walk with
    a level of -70. There are 40 "handed on" gaps with a join of 0.3 s, and none with `join_us` left at 0,
    as README's examples leave it, though all 40 move. Nothing else counts such moves.
16. **A quicker scan can cost five times the data.** A laptop 30 m from its access point scans below -60
    dBm, with `scan_every_us` left at 0. In 60 s it receives 259 million bits with scans of 0.09 s, and
    1,291 million with 0.1 s. The second kind counts as ending in the next tick, where no scan may start.
17. **A nearly silent device is named as a hog.** Put one busy laptop and 30 that want 1 kbps 90 m from an
    access point. `hogs` lists all 31, though the first has 99,640 µs and each of the others has 12. A tool
    that counts the list, as the demo does, blames 31 students for one.
