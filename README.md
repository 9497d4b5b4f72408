# roam

This is a library for C programs that shows why campus wireless crawls when a lecture lets out. You give
it walls, floors, access points, channels, class movements and device habits. It invents the people, walks
them between rooms, lets their devices scan and switch, and shares out airtime. You get back speeds,
connection gaps, and the *hogs*, which are the slow, distant devices that use most of a channel. It reads
no files and touches no equipment.

## Try it

These commands build the library and run a demo, in which sixty students move to the next hall. It prints
[this report](hosts/c/lecture_lets_out.txt).

    stet release roam.stet --lib c -o out
    cc -O2 -iquote out hosts/c/lecture_lets_out.c out/roam_rt.c out/libroam.a -pthread -o out/demo
    out/demo

## Simulate a lecture

Make a campus, add its classes, run it a tick at a time, and read the reports. This program has two halls,
one above the other. Sixty students go upstairs and twenty stay behind. Compile it as you did the demo.

```c
#include <stdio.h>
#include "roam.h"

enum { SECOND = 1000000 };

static void report_at(roam_Campus *campus, int seconds) {
  while (roam_Campus_elapsed_us(campus) < seconds * SECOND) roam_Campus_tick(campus);

  roam_DeviceReportList devices = roam_Campus_devices(campus);
  roam_HogList hogs = roam_Campus_hogs(campus, -75);  // A weak signal is -75 dBm or less.
  printf("At %d s, device 0 gets %d kbps, and there are %zu hogs.\n", seconds,
         (int)devices.data[0].speed_kbps, hogs.size);
  roam_drop_HogList(&hogs);
  roam_drop_DeviceReportList(&devices);
}

int main(void) {
  // A point is {x_cm, y_cm, storey}. Each hall is 20 by 15 m, and has one access point.
  roam_Area downstairs = {{0, 0, 0}, {2000, 1500, 0}}, upstairs = {{0, 0, 1}, {2000, 1500, 1}};
  roam_Floor floor = {.area = upstairs, .loss_db = 28};
  roam_AccessPoint access_points[] = {
    {.position = {1000, 750, 0}, .channel = 1, .power_dbm = 20},
    {.position = {1000, 750, 1}, .channel = 6, .power_dbm = 20},
  };

  int64_t storey_height_cm = 400, tick_us = SECOND / 10, seed = 1;
  roam_Campus campus;
  roam_Campus_new((roam_WallSlice){0}, (roam_FloorSlice){&floor, 1}, storey_height_cm,
                  (roam_AccessPointSlice){access_points, 2}, tick_us, seed, &campus);

  roam_Habits laptop = {
    .wanted_kbps = 600, .power_dbm = 15, .scan_below_dbm = -85, .scan_every_us = 60 * SECOND,
    .scan_us = 100000, .margin_db = 8, .join_us = 300000, .search_every_us = SECOND,
  };

  roam_Point stairs[] = {{1000, 100, 0}, {1300, 100, 1}};
  roam_Move go_up = {
    .leaves_at_us = 10 * SECOND, .straggle_us = 20 * SECOND, .via = {.data = stairs, .size = 2},
    .to = upstairs, .slowest_cm_per_s = 100, .fastest_cm_per_s = 160,
  };

  roam_Class classes[] = {
    {.headcount = 20, .habits = laptop, .room = downstairs},
    {.headcount = 60, .habits = laptop, .room = downstairs, .moves = {.data = &go_up, .size = 1}},
  };

  for (int i = 0; i < 2; i++) {
    if (roam_Campus_add_class(&campus, &classes[i]).kind != roam_IntOrMoveOutOfOrder_ok) return 1;
  }

  report_at(&campus, 10);
  report_at(&campus, 70);
  roam_drop_Campus(&campus);
}
```

It prints:

```text
At 10 s, device 0 gets 600 kbps, and there are 0 hogs.
At 70 s, device 0 gets 176 kbps, and there are 35 hogs.
```

Device 0 never moved. It slowed down because the laptops upstairs cling to its access point through the
floor, and a weak signal needs more airtime for the same data.

| `roam_Campus_…` | What it does |
|-|-|
| `new`, `add_class` | They make a campus and add people. For a class with mixed habits, add each kind. |
| `tick`, `elapsed_us` | They simulate one tick, and read the clock. |
| `devices` | It gives each device's position, access point, signal, speed, data received and moves. |
| `gaps` | It lists one device's times without a connection, and their causes. |
| `hogs` | It lists the last tick's hogs, and what they could have joined. |
| `access_points`, `grants` | They give the last tick's airtime by access point, and by device. |
| `last_scan`, `survey` | They list what a device last heard, and what can be heard at a point. |

out/roam.h describes every field and its range. Lengths are in centimeters and times in microseconds. Free
each result that holds a list with its `roam_drop_…`. A value that's out of range aborts the process, so
pass unchecked data to a call's `roam_try_…` form, which returns a status instead. Those need
out/roam_try.c, and take a heap first, or `NULL` for none.

### What you give it

- **Storeys** run from -10 to 200, and all have one height, from 200 to 2,000 cm. Every radio is halfway up
  its storey, and distances are straight lines that include height. A wall, a floor or a room that names two
  storeys is out of range.
- **A wall** fills one storey, so give a taller one once for each. A radio that's exactly on a wall is on
  its north side (greater y), or its west side if the wall runs due north. A room may have the same corners
  as its walls, since everyone is seated inside.
- **A floor** is a rectangle at the bottom of its storey, and floors that overlap each count. Where there's
  none, changing storey costs a signal only the distance, so remember the floors of corridors.
- **A move** takes people in straight lines, and a leg that ends on another storey is a flight of stairs.
  Nothing stops them, so route them through doors and stairwells with `via`. A class is refused if one of
  its moves leaves earlier than the one before it.
- **Habits** have two intervals between scans: `scan_every_us` while a device is attached, and
  `search_every_us` while it isn't. One that you leave out is 0, which means as often as possible.
- **A hand-on level,** such as `.hand_on_below_dbm = {true, -60}`, lets an access point ask each device that
  hears it more weakly than that to scan, once 5 s have passed since its last scan began. The device still
  only moves for a lead of its `margin_db`, so a level doesn't shift one whose margin is too wide.

### What you get back

- **Gaps** last until a join is over, and one of no length isn't listed. A scan pauses a working
  connection's data, but isn't a gap.
- **Moves** from a working connection are counted as the scan ends, even if the join takes no time. One is
  "handed on" if the device's habits wouldn't have begun that scan in the same tick, and otherwise it's a
  switch. A first join, or one after a lost signal, is neither.
- **Hogs** are found in each access point's *group*, which is its busy devices and all the busy ones that
  compete with them. The group's weak devices are taken, most airtime first, until they have more than half
  of the tick. If they ever do, its hogs are all its weak devices that have at least a tenth of the airtime
  of the last one taken.

[NOTES.md](NOTES.md) has the radio model and the finer rules.

## Where the model can mislead

- **It hasn't been compared with a real site.** Signals have no noise, fading or reflections. A floor costs
  the same at any angle, and its edges run along the axes. There are no mezzanines, half-height walls, raked
  seats or lifts, and on the stairs a radio jumps a whole storey at once.
- **A headcount reseats the classes that are added after it,** even with the same seed. One more laptop a
  kilometer away took a later class from 4,642 to 4,262 kbps. Add the class that you vary last.
- **A second radio in the same place goes unused,** because devices pick the strongest signal and ignore
  load. Eighty laptops stay on one channel at 650 kbps while the other is idle.
- **A device's own power never limits its connection,** and only decides whom it competes with. At 50 m a
  laptop gets 17,333 kbps, whether it sends at 15 dBm or -30.
- **One tick's report can hide every hog,** because a class scans in step. Under a level, 40 hogs vanish for
  the tick that starts at 5 s, and a laptop near the access point leaps from 215 to 52,000 kbps. Read
  several ticks in a row.
- **A level can delay a laptop that roams well,** because each scan that it asks for restarts the laptop's
  own interval. One that would have switched at 37.5 s is handed on at 41.5 s.
- **Scans that find nothing cost data, and show no gap,** so compare `received_bits` too. A laptop that
  scans as often as it can gets 1,291 million bits in a minute if a scan takes 0.1 s. At 0.09 s it gets only
  259 million, since it can then begin one in every tick.
- **A crowd's scans and joins can seem free.** Only the whole tick limits a group, so devices that are all
  free for a tenth of it may still share a whole tick's airtime.
- **A nearly idle access point can halve its neighbors' speeds.** Two that can't hear each other share one
  tick as soon as one between them has traffic, so 1 kbps there takes each from 52,000 to 25,999 kbps.
- **The tick's length matters,** and about 0.1 s suits most campuses. One that's much longer than a scan or
  a join hides its cost. One of 1 ms or less overstates what quiet devices use, and makes a crowd take
  turns, so that one tick's speeds and hogs are uneven.

## Under a memory limit

Nothing limits a headcount, so a wild one can use up the memory. To prevent that, give the `roam_try_…`
forms a `roam_Heap` that has a limit.

- **`new`, `add_class`, `tick` and `drop_Campus` have to share one heap.** If a campus was made with a
  heap, never pass it to the plain form of one of those, or give it another heap or `NULL`. That corrupts
  memory. Don't move or copy the heap either.
- **Free a report with the heap that made it.** The other calls only read the campus. Give them its heap,
  so that their results count toward the limit, and free those by `roam_try_drop_…` with that heap. A
  result from a plain call is outside the limit, and takes the plain `roam_drop_…`.
- **Check each class and surveyed point first,** by `roam_try_check_class` and `roam_try_check_point`, with
  `NULL` for the heap. They refuse just the values that `add_class` and `survey` find out of range, and
  `roam_stopped()` says which range. They use no memory, and a refusal loses nothing. But a value that's
  out of range in any call that has the heap loses the campus, as the limit does.
- **Reaching the limit loses the campus.** The call gives `roam_OUT_OF_MEMORY`, and the process goes on,
  but all that was made with that heap has been freed, reports included. Don't read or drop any of it.
  Later calls give `roam_HEAP_LOST`, so start again with a new heap, and give each campus its own.

This program runs one laptop under a limit of 64 MB, and survives two mistyped values. Compile it with
out/roam_try.c as well.

```c
#include <stdio.h>
#include <stdlib.h>
#include "roam.h"

static void must(roam_TryStatus status) {
  if (status == roam_RETURNED) return;
  fprintf(stderr, "The campus is lost: %s\n", roam_stopped());
  exit(1);
}

static void add_class(roam_Heap *heap, roam_Campus *campus, roam_Class students) {
  if (roam_try_check_class(NULL, &students) != roam_RETURNED) {
    puts("Refused a class: a value is out of range");
    return;
  }

  roam_IntOrMoveOutOfOrder first;
  must(roam_try_Campus_add_class(heap, campus, &students, &first));
  if (first.kind == roam_IntOrMoveOutOfOrder_ok) printf("Added from device %d\n", (int)first.ok);
  else printf("Refused a class: move %d is out of order\n", (int)first.failed.move);
}

static void survey(roam_Heap *heap, const roam_Campus *campus, roam_Point point) {
  if (roam_try_check_point(NULL, &point) != roam_RETURNED) {
    puts("Refused a survey: the point is out of range");
    return;
  }

  roam_ReadingList heard;
  must(roam_try_Campus_survey(heap, campus, &point, &heard));
  printf("Access points heard: %zu\n", heard.size);
  must(roam_try_drop_ReadingList(heap, &heard));
}

static void tick(roam_Heap *heap, roam_Campus *campus) {
  must(roam_try_Campus_tick(heap, campus));
  roam_DeviceReportList devices;
  must(roam_try_Campus_devices(heap, campus, &devices));
  for (size_t i = 0; i < devices.size; i++) {
    roam_DeviceReport device = devices.data[i];
    if (!device.link.is_some) continue;
    printf("Device %zu: %d kbps at %d dBm, %lld bits so far\n", i, (int)device.speed_kbps,
           (int)device.link.value.signal_dbm, (long long)device.received_bits);
  }
  must(roam_try_drop_DeviceReportList(heap, &devices));
}

int main(void) {
  roam_Wall wall = {.from = {500, -900, 0}, .to = {500, 900, 0}, .loss_db = 30};
  roam_AccessPoint access_point = {.position = {0, 0, 0}, .channel = 1, .power_dbm = 20};
  roam_Heap heap = {.limit = 64 << 20};
  roam_Campus campus;
  must(roam_try_Campus_new(&heap, (roam_WallSlice){&wall, 1}, (roam_FloorSlice){0}, 400,
                           (roam_AccessPointSlice){&access_point, 1}, 100000, 1, &campus));

  roam_Class reader = {
    .headcount = 1,
    .habits = {.wanted_kbps = 20000, .power_dbm = 15, .scan_below_dbm = -85, .margin_db = 8},
    .room = {.low = {1000, 0, 0}, .high = {1000, 0, 0}},
  };
  add_class(&heap, &campus, reader);
  tick(&heap, &campus);

  roam_Class mistyped = reader;
  mistyped.habits.power_dbm = 99;
  add_class(&heap, &campus, mistyped);
  survey(&heap, &campus, (roam_Point){1000, 0, 201});

  tick(&heap, &campus);
  add_class(&heap, &campus, reader);
  survey(&heap, &campus, (roam_Point){1000, 0, 0});

  must(roam_try_drop_Campus(&heap, &campus));
  printf("%zu bytes are still in use\n", heap.size);
}
```

It prints:

```text
Added from device 0
Device 0: 4333 kbps at -80 dBm, 433300 bits so far
Refused a class: a value is out of range
Refused a survey: the point is out of range
Device 0: 4333 kbps at -80 dBm, 866600 bits so far
Added from device 1
Access points heard: 1
0 bytes are still in use
```

## Speed

These times are for one core, with every device busy. The first three are from
[hosts/c/whole_campus.c](hosts/c/whole_campus.c), with the arguments shown. The time grows with the square
of the crowd in nearby rooms that share a channel but can't hear each other, so tall buildings are slow.

| Campus | A tick takes |
|-|-|
| 20,000 devices in 40 buildings of one storey (`40 20`) | about 0.4 s |
| 20,000 devices in 8 buildings of five storeys (`8 20 5`) | about 2 s |
| 100,500 devices in one tower of 201 storeys (`1 2 201`) | about a minute |
| Two halls of 4,000 that share a channel but can't hear each other | 1.4 s |

## What's proved

These hold for every call that returns. It isn't proved that a call never panics.

- **A device has at most one access point,** and hears it at the strength that's reported.
- **It keeps to its margin.** It leaves a working connection only as a scan ends, and only for an access
  point that beat its own by its margin in that scan. It does move to the best one in the scan that's still
  in range, if that has such a lead or if it has no connection. It never joins one that the scan didn't
  hear, and if it finds nothing better, it keeps its connection and has no gap.
- **A scan begins just when habits or a level make it due,** and hears every access point in range. A device
  that's in range only ends a tick unattached if its scan runs over from one tick to another, or it's
  waiting out its search interval. A level changes no signal, and stops nobody from joining.
- **No group is granted more than the tick,** so a device and all that compete with it have at most one tick
  between them. Each device that wants data and has time for it gets one grant, which is only empty if one
  of its groups has used the whole tick.
- **Data comes only from a grant,** which fits in the part of the tick after the device's last gap and its
  scan. Its speed and received bits are what that airtime carries at its signal's rate, up to what it wants.
  A stronger signal never gives a lower rate.
- **The hogs are just those of the rule above,** each with its own airtime and the right total. A group has
  hogs just when its weak devices have more than half of the tick, and then its hogs alone do.
- **Gaps cover just the time without a working connection.** Each keeps the cause that it began with, that
  cause is the right one, and a closed gap never changes.
- **Each move is counted once,** as the right kind, and nothing else changes the counts. If a device's joins
  take time, it has as many moves of each kind as it has gaps with that cause.
- **A signal loses just the walls and floors that it crosses,** the same in both directions, so adding one
  never strengthens it. Exact hits go as NOTES.md says, so a radio is on just one side of a wall. A wall only
  counts on its own storey, and one that's given on every storey counts once for a slanting path, if it
  would for a level one.
- **No signal slips through a joint.** A level path through the joint of two walls, one on each side of it,
  crosses exactly one. A path through a floor that's cut in two crosses exactly one piece. A signal that
  leaves a closed, box-shaped room of one storey crosses exactly one of its six faces.
- **Each seat that's picked is in its room.** If the room has some width and depth, no wall along its edge
  comes between the seat and a radio that's inside.
- **The reports are true to all that.** `devices`, `gaps`, `grants` and `last_scan` return the values that
  these rules are about, `survey` lists every access point in range, and `access_points` has the right
  counts and totals. A class whose values are in range is refused just if its moves are out of order, and
  then nothing changes.
- **Only `tick` changes a device that's already there.** roam.h lists this claim as "not proved", but it is
  proved, for `add_class`, which is the only other call that edits a campus. `stet prove --list-claims -v`
  shows that. It would cover a new method of Campus too, but not a plain function in roam.stet.

## What's only tested

The proofs take four things on trust: how a new device starts, a signal's strength in open air, the table of
rates, and where people are as they sit, walk and take the stairs. Those are only tested, and so are these:

- Shares of airtime are fair, and fill the tick.
- Each break in a connection is listed as one gap.
- Hogs are listed once each and in order, and their other details are right.
- No signal slips out of a taller room, and no level one out of a room of another shape.
- `elapsed_us` and the numbers that `add_class` returns are right.
- A run repeats, on one machine at a time. The compiler does check that no call uses the clock, real
  randomness or anything else outside the library.
- A run under a memory limit survives a refused class or point, and leaks nothing. Ranges are checked at run
  time, on every call from C.

The claims are in [roam.stet](roam.stet) and [model/](model), and `stet prove --thorough` checks them.
`stet test --thorough --scripts` runs the tests, including both of this page's programs, and needs a C
compiler that has `-fsanitize=address`.
