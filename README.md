# roam

A library for C programs that shows why campus wireless crawls when a lecture lets out. You give it
walls, floors, access points, channels, class movements and device habits. It invents the people, walks
them between rooms and storeys, lets their devices scan and switch, and shares out airtime. You get back
speeds, connection gaps, and the slow, distant devices that use most of a channel. It reads no files and
touches no equipment.

## Try it

    stet release roam.stet --lib c -o out
    cc -O2 -iquote out hosts/c/lecture_lets_out.c out/roam_rt.c out/libroam.a -pthread -o out/demo
    out/demo

In the demo, sixty students move to the next hall and twenty stay behind. If their laptops cling,
everyone falls from 600 to 196 kbps while two access points sit idle
([the whole output](hosts/c/lecture_lets_out.txt)):

    42 slow, distant devices have 72% of channel 1. The worst are:
      device 67, 46 m from AP 0 at -78 dBm, though AP 2 gives -45 dBm

## Call it

This program has two halls, one above the other. Sixty students go upstairs and twenty stay behind.
Save it as a file, and compile it in place of the demo's.

```c
#include <stdio.h>
#include "roam.h"

enum { SECOND = 1000000 };

static void report_at(roam_Campus *campus, int seconds) {
  while (roam_Campus_elapsed_us(campus) < seconds * SECOND) roam_Campus_tick(campus);

  roam_DeviceReportList devices = roam_Campus_devices(campus);
  roam_HogList hogs = roam_Campus_hogs(campus, -75);  // A weak signal is -75 dBm or less.
  printf("At %d s, device 0 gets %d kbps, and there are %zu hogs.\n", seconds,
         (int)devices.data[0].speed_kbps, hogs.size);
  roam_drop_HogList(&hogs);
  roam_drop_DeviceReportList(&devices);
}

int main(void) {
  // A point is {x_cm, y_cm, storey}. Each hall is 20 by 15 m, and has one access point.
  roam_Area downstairs = {{0, 0, 0}, {2000, 1500, 0}}, upstairs = {{0, 0, 1}, {2000, 1500, 1}};
  roam_Floor floor = {.area = upstairs, .loss_db = 28};
  roam_AccessPoint access_points[] = {
    {.position = {1000, 750, 0}, .channel = 1, .power_dbm = 20},
    {.position = {1000, 750, 1}, .channel = 6, .power_dbm = 20},
  };

  int64_t storey_height_cm = 400, tick_us = SECOND / 10, seed = 1;
  roam_Campus campus;
  roam_Campus_new((roam_WallSlice){0}, (roam_FloorSlice){&floor, 1}, storey_height_cm,
                  (roam_AccessPointSlice){access_points, 2}, tick_us, seed, &campus);

  roam_Habits laptop = {
    .wanted_kbps = 600, .power_dbm = 15, .scan_below_dbm = -85, .scan_every_us = 60 * SECOND,
    .scan_us = 100000, .margin_db = 8, .join_us = 300000, .search_every_us = SECOND,
  };

  roam_Point stairs[] = {{1000, 100, 0}, {1300, 100, 1}};
  roam_Move go_up = {
    .leaves_at_us = 10 * SECOND, .straggle_us = 20 * SECOND, .via = {.data = stairs, .size = 2},
    .to = upstairs, .slowest_cm_per_s = 100, .fastest_cm_per_s = 160,
  };

  roam_Class classes[] = {
    {.headcount = 20, .habits = laptop, .room = downstairs},
    {.headcount = 60, .habits = laptop, .room = downstairs, .moves = {.data = &go_up, .size = 1}},
  };

  for (int i = 0; i < 2; i++) {
    if (roam_Campus_add_class(&campus, &classes[i]).kind != roam_IntOrMoveOutOfOrder_ok) return 1;
  }

  report_at(&campus, 10);
  report_at(&campus, 70);
  roam_drop_Campus(&campus);
}
```

It prints:

```text
At 10 s, device 0 gets 600 kbps, and there are 0 hogs.
At 70 s, device 0 gets 176 kbps, and there are 35 hogs.
```

| `roam_Campus_…` | What it does |
|-|-|
| `new`, `add_class` | Set up a campus, and add people. For a class with mixed habits, add each kind. |
| `tick`, `elapsed_us` | Simulate one tick, and read the clock. |
| `devices` | Each device's position and storey, access point, signal and speed in the last tick, and its moves so far |
| `gaps` | One device's times without a connection, with their causes |
| `hogs` | The weak devices that had most of a channel in the last tick, and what they could have joined |
| `access_points`, `grants` | Airtime by access point, and by device |
| `last_scan`, `survey` | What a device last heard, and what can be heard at a point |

out/roam.h describes every field and its range. Lengths are in centimeters and times in microseconds.
Free each result that holds a list with its `roam_drop_…`. A value that's out of range aborts the
process, so pass unchecked data through a `roam_try_…` form, which returns a status instead. Those
need out/roam_try.c, and take a heap first, or `NULL` for none. Nothing limits a headcount, so if a
wild one mustn't use up the memory, follow [Under a memory limit](#under-a-memory-limit).

Habits have two intervals between scans: `scan_every_us` while a device is attached, and
`search_every_us` while it has no access point. With 60 s and 1 s, a laptop clings while it's connected
and hunts when it's cut off. A C initializer that leaves one out makes it 0, which is as often as
possible.

To find a group's hogs, its weak devices are taken, most airtime first, until they have more than half of
the tick. If they never do, it has none. Otherwise its hogs are all its weak devices that have at least a
tenth of the airtime of the last one taken, so a nearly silent one isn't blamed. A device is listed once,
and its `together_us` is the airtime of its group's hogs, or the most if it's a hog in several groups.

A tick of about 0.1 s suits most campuses. One that's much longer than a scan or a join hides its cost,
and one of 1 ms or less overstates what a crowd of quiet devices uses.

A radio that's exactly on a wall, its ends included, counts as standing a hair to the north (greater
y), and a far smaller hair to the west. So it's on the north side, or on the west side of a wall that
runs due north. That goes for access points, devices and surveyed points, and for who competes with
whom. If you mean the other side, move the radio a centimeter.

A room may have the same corners as its walls. A seat that's drawn on its west edge is put a centimeter
to the east, and one on its north edge a centimeter to the south, so everyone sits inside. A room with no
width keeps its one x, and one with no depth its one y.

Speeds can be understated where one cell (an access point and its busy devices) links two that can't
hear each other. The two share one tick as soon as the one between them has any traffic, so 1 kbps
there can take each from 52,000 to 25,999 kbps.

NOTES.md has the radio model and the choices that the spec left open.

## Under a memory limit

A limit belongs to a `roam_Heap`, which only the `roam_try_…` forms take.

- **`new`, `add_class`, `tick` and `drop_Campus` have to share one heap.** If a campus was made with a
  heap, never pass it to the plain form of one of those, or give it another heap or `NULL`. That corrupts
  memory. Don't move or copy the heap either.
- **Free a report with the heap that made it.** The other calls only read the campus. Give them its heap,
  so that their results count toward the limit, and free those by `roam_try_drop_…` with that heap. A
  result from a plain call is outside the limit, and takes the plain `roam_drop_…`.
- **Check each class and surveyed point first,** by `roam_try_check_class` and `roam_try_check_point`, with
  `NULL` for the heap. They refuse just the values that `add_class` and `survey` find out of range, and
  `roam_stopped()` says which range. They use no memory, and a refusal loses nothing. But a value that's
  out of range in any call that has the heap loses the campus, as the limit does.
- **Reaching the limit loses the campus.** The call gives `roam_OUT_OF_MEMORY`, and the process goes on,
  but all that was made with that heap has been freed, reports included. Don't read or drop any of it.
  Later calls give `roam_HEAP_LOST`, so start again with a new heap, and give each campus its own.

This program runs one laptop under a limit of 64 MB, and survives two mistyped values. Compile it with
out/roam_try.c as well.

```c
#include <stdio.h>
#include <stdlib.h>
#include "roam.h"

static void must(roam_TryStatus status) {
  if (status == roam_RETURNED) return;
  fprintf(stderr, "The campus is lost: %s\n", roam_stopped());
  exit(1);
}

static void add_class(roam_Heap *heap, roam_Campus *campus, roam_Class students) {
  if (roam_try_check_class(NULL, &students) != roam_RETURNED) {
    puts("Refused a class: a value is out of range");
    return;
  }

  roam_IntOrMoveOutOfOrder first;
  must(roam_try_Campus_add_class(heap, campus, &students, &first));
  if (first.kind == roam_IntOrMoveOutOfOrder_ok) printf("Added from device %d\n", (int)first.ok);
  else printf("Refused a class: move %d is out of order\n", (int)first.failed.move);
}

static void survey(roam_Heap *heap, const roam_Campus *campus, roam_Point point) {
  if (roam_try_check_point(NULL, &point) != roam_RETURNED) {
    puts("Refused a survey: the point is out of range");
    return;
  }

  roam_ReadingList heard;
  must(roam_try_Campus_survey(heap, campus, &point, &heard));
  printf("Access points heard: %zu\n", heard.size);
  must(roam_try_drop_ReadingList(heap, &heard));
}

static void tick(roam_Heap *heap, roam_Campus *campus) {
  must(roam_try_Campus_tick(heap, campus));
  roam_DeviceReportList devices;
  must(roam_try_Campus_devices(heap, campus, &devices));
  for (size_t i = 0; i < devices.size; i++) {
    roam_DeviceReport device = devices.data[i];
    if (!device.link.is_some) continue;
    printf("Device %zu: %d kbps at %d dBm, %lld bits so far\n", i, (int)device.speed_kbps,
           (int)device.link.value.signal_dbm, (long long)device.received_bits);
  }
  must(roam_try_drop_DeviceReportList(heap, &devices));
}

int main(void) {
  roam_Wall wall = {.from = {500, -900, 0}, .to = {500, 900, 0}, .loss_db = 30};
  roam_AccessPoint access_point = {.position = {0, 0, 0}, .channel = 1, .power_dbm = 20};
  roam_Heap heap = {.limit = 64 << 20};
  roam_Campus campus;
  must(roam_try_Campus_new(&heap, (roam_WallSlice){&wall, 1}, (roam_FloorSlice){0}, 400,
                           (roam_AccessPointSlice){&access_point, 1}, 100000, 1, &campus));

  roam_Class reader = {
    .headcount = 1,
    .habits = {.wanted_kbps = 20000, .power_dbm = 15, .scan_below_dbm = -85, .margin_db = 8},
    .room = {.low = {1000, 0, 0}, .high = {1000, 0, 0}},
  };
  add_class(&heap, &campus, reader);
  tick(&heap, &campus);

  roam_Class mistyped = reader;
  mistyped.habits.power_dbm = 99;
  add_class(&heap, &campus, mistyped);
  survey(&heap, &campus, (roam_Point){1000, 0, 201});

  tick(&heap, &campus);
  add_class(&heap, &campus, reader);
  survey(&heap, &campus, (roam_Point){1000, 0, 0});

  must(roam_try_drop_Campus(&heap, &campus));
  printf("%zu bytes are still in use\n", heap.size);
}
```

It prints:

```text
Added from device 0
Device 0: 4333 kbps at -80 dBm, 433300 bits so far
Refused a class: a value is out of range
Refused a survey: the point is out of range
Device 0: 4333 kbps at -80 dBm, 866600 bits so far
Added from device 1
Access points heard: 1
0 bytes are still in use
```

## Handing on weak devices

An access point can ask its weak devices to move on. Give it a level from -81 to -30 dBm, as in
`.hand_on_below_dbm = {true, -70}`.

- **Who's asked.** A device that hears its own access point more weakly than that one's level scans,
  whatever its threshold and interval are. That's due 5 s after its last scan began, but not while it's
  scanning or joining. Its habits still start scans too, and their interval counts from its last scan of
  either kind.
- **Where it goes.** The scan and the join take its usual times, and it still only moves for a lead of
  its `margin_db`. So a level doesn't shift a device whose margin is too wide. If it finds nothing
  better, it keeps its connection and has no gap.
- **What it costs.** The gap of such a move has the cause `roam_GapCause_handed_on`, unless the device's
  habits would have begun that scan in the same tick, or a gap was already open. A device that stays
  weak also loses a scan's worth of data every 5 s, which shows in its speed and not in its gaps.
  A crowd may lose only the whole ticks that its scans take, and so nothing if a scan is under a tick.
- A level stops nobody from joining, and changes no signal or survey. One that's out of range is refused
  like any other value.

### Updating a tool from before levels

1. Recompile it, since `roam_AccessPoint` has grown. With no levels, it gives the same answers as before.
2. `hand_on_below_dbm` is the last field, and an initializer that leaves it out gives no level. If the
   initializer doesn't name its fields, `-Wextra` asks for it, so add `{0}`. Where an access point is
   filled in field by field, in memory that wasn't zeroed, set `hand_on_below_dbm.is_some`.
3. Before you set a level, add `roam_GapCause_handed_on` to any switch or table of causes. It's the
   fourth, and the other three keep their numbers.

## Counting moves

A device's report has its `switches` and its `handed_on_moves` so far. Each counts a move from a working
connection, and they're told apart as the causes of gaps are. A move is counted as its scan ends, however
long the join takes. A first join, or one after a lost signal, is neither.

### Updating a tool from before these counts

1. Recompile it, since `roam_DeviceReport` has grown. The two counts are its last fields.
2. Wherever it counts gaps with the cause `switched` or `handed_on`, read these fields instead. They give
   the same numbers if joins take time. With a `join_us` of 0, as in this page's examples, a move's gap has
   no length and isn't reported, so only these fields show it.

## Storeys, floors and stairs

A point is `{x_cm, y_cm, storey}`, with a storey from -10 to 200. All storeys have one height, from 200
to 2,000 cm.

- **Distance** is the straight line, height included, and every radio is halfway up its storey.
- **A wall** fills its storey's height, and only counts if a path crosses it on that storey. Give one
  that rises through several storeys once for each.
- **A floor** is a rectangle at the bottom of its storey, with a loss of 0 to 200 dB. A signal loses that
  if its straight path passes through it. Floors that overlap each count. Where none is given, changing
  storey costs only the distance, so remember the floors of corridors.
- **Exact hits** go by the hair to the north and west, for the whole path. So a floor has its south and
  east edges and not the other two, and one with no area costs nothing.
- **Stairs** are any leg of a move that ends on another storey. The person walks the slope at their own
  pace, and is on the storey that holds their height, or the upper one at a floor's level. A change of
  storey alone causes no scan, switch or gap.
- Both ends of a wall, and both corners of a room or a floor, have to name the same storey. If they
  don't, that's refused like any value that's out of range.

The model has no mezzanines, half-height walls or raked seats, and a floor's edges run along the axes.
A floor costs the same at any angle, and no signal bends round one or bounces up a stairwell. On the
stairs a radio jumps a whole storey at once, and so does its signal. Floors don't stop people, so
route a move through the stairwell with `via`, or it goes straight through the ceiling. There are no lifts.

### Updating a tool from before storeys

1. Recompile it, since `roam_Point`, and each struct that holds one, has grown.
2. `roam_Campus_new` and its `try` form take two more arguments after the walls: the floors and the
   storey height. For a flat campus, pass `(roam_FloorSlice){0}, 400`. It gives the same answers as before.
3. `storey` is a point's last field, so `{x, y}` is on storey 0, though `-Wextra` asks for the third
   number. Set it wherever a point is filled in field by field, and add it to any initializer that
   leaves out a point's own braces.

## Speed

These are for one core, with every device busy. The first three are from
[hosts/c/whole_campus.c](hosts/c/whole_campus.c), whose rooms each have 50 devices, an access point and
six pieces of wall, with floors of 15 dB.

| Campus | A tick takes |
|-|-|
| 20,000 devices in 40 buildings of one storey (`40 20`) | about 0.4 s |
| 20,000 devices in 8 buildings of five storeys (`8 20 5`) | about 2 s |
| 100,500 devices in one tower of 201 storeys (`1 2 201`) | about a minute |
| Two halls of 1,000 that share a channel but can't hear each other | 0.08 s |
| Two such halls of 4,000 | 1.4 s |

The time grows with the square of the crowd in nearby rooms that share a channel but can't hear each
other. Stacking rooms puts many more of them near one another.

## What's proved

These hold for every call that returns. It isn't proved that a call never panics.

- **One access point.** A device is attached to at most one, and hears it at the strength that's
  reported. It gets at most one grant of airtime in a tick. Adding a class changes no device that's
  already there.
- **Scans.** A scan begins just when it's due, and hears every access point that's in range there. A
  device with no access point goes by its search interval alone. An attached one goes by its threshold,
  its other interval and its access point's level. Neither interval delays the first scan after a lost
  connection. A device that's in range of an access point only ends a tick unattached if its scan runs
  over from one tick to another, or it's waiting out its search interval.
- **Handing on.** A device is asked to scan just when it hears its own access point more weakly than
  that one's level, is neither scanning nor joining, and began its last scan at least 5 s before. So an
  access point with no level asks nobody. A device that finds nothing better keeps its working
  connection, and has no gap. A level changes no signal, and stops nobody from joining.
- **Margins.** A device leaves a working connection only as a scan ends, and only for an access
  point that beat its own by its margin in that scan. It does move to the best one in the scan
  that's still in range, if that has such a lead or if it has no connection. It never joins one that
  the scan didn't hear.
- **Airtime.** Two devices compete if they use the same access point. They also do if their channels
  overlap, and one of them or its access point is in earshot of the other or its access point. An access
  point's group is its busy devices and all the busy ones that compete with them.
  - No group is granted more than the tick, so a device and all that compete with it have at most one
    tick between them. That limit is the whole tick, even if they all spent most of it scanning or joining.
  - Each device that wants data and has time for it gets some airtime, unless one of its groups has used
    the whole tick. That shares are fair, and fill the tick, is only tested.
- **Hogs.** A weak device is listed just if, in one of its groups, the weak devices have more than half of
  the tick, and those with over ten times its airtime don't by themselves. That's the rule of a tenth, put
  another way. So a group has hogs just when its weak devices have more than half, and then its hogs alone
  do. Each has its grant's airtime, and the right total.
- **Gaps.** A device's gaps cover just the microseconds when it had no working connection, joins
  included, and a closed gap never changes. A gap keeps the cause that it began with. That's "handed on"
  just if the device left a working connection after a scan that its habits wouldn't have begun in that
  tick. That each break is listed once, as one gap, is only tested.
- **Moves.** Each time that a device leaves a working connection, one of its two counts goes up by one in
  that tick, and nothing else changes them. Which one goes by the same rule as a gap's cause. A device whose
  joins take time has as many switches, and as many handed-on moves, as it has gaps with each cause.
- **Data.** A device's airtime fits in the part of the tick after its last gap and its scan. Its speed and
  received bits are what that airtime carries at its signal's rate, up to what it wants. It gets nothing
  without a grant. A stronger signal never gives a lower rate.
- **Walls and floors.** A signal is what it would be in open air, less the loss of each wall and floor
  that it crosses, so adding one never strengthens it.
  - It crosses just the walls and floors that it would if both radios stood a hair to the north, and a
    far smaller hair to the west. So a radio that's on a wall is on just one side of it.
  - Walls and floors cost the same in both directions, and so going up as going down.
  - A wall only counts on its own storey. One that's given on every storey counts once for a slanting
    path, if it would for a level one.
- **Joints, seams and rooms.** A level path through the joint of two walls, one on each side of it,
  crosses exactly one. If a floor is cut in two, a path that passed through it passes through exactly one
  piece. A signal that leaves a closed, box-shaped room of one storey crosses exactly one of its six
  faces. Taller rooms, and level signals in rooms of other shapes, are only tested.
- **Seats.** Each seat that's picked for a person is in its room, whether they start there or move there.
  If the room has some width and depth, no wall along its edge comes between that seat and a radio that's
  inside. That people then sit in those seats is only tested.
- **Reports.** `devices`, `gaps`, `grants` and `last_scan` return the values that these rules are
  about, `survey` lists every access point that's in range, and `access_points` has the right counts and
  totals. A class whose values are in range is refused just if its moves are out of order, and then
  nothing changes.

These are only tested, and the rules above take them on trust:

- How a new device starts: with its class's habits, no moves, and its first scan due at once.
- A signal's strength in open air, from a radio's position, height, channel and power.
- The table of rates.
- Where people are, as they sit, walk and take the stairs.

The order of `hogs`, that each is listed once, and their other details are only tested too, as are
`elapsed_us` and the numbers that `add_class` returns. So is that a run repeats, on one machine at a time,
though the compiler checks that no call uses the clock, real randomness or anything else outside the
library. The radio model hasn't been compared with a real site.

Ranges are checked at run time, on every call from C. That a run under a memory limit survives a refused
class or point, and leaks nothing, is only tested. The tests run both of this page's whole programs.

The claims' terms are in [model/people_rules.stet](model/people_rules.stet), [model/roaming_rules.stet](model/roaming_rules.stet),
[model/groups.stet](model/groups.stet), [model/hogs.stet](model/hogs.stet),
[model/hairs.stet](model/hairs.stet) and [model/rooms.stet](model/rooms.stet). The claim that only `tick`
changes a device covers any method that's added to Campus, but not a plain function in roam.stet.
