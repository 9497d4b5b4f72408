# Notes

## Open questions
None.

## Rules that must always hold
1. A device is attached to at most one access point.
2. A device leaves a working connection only for one that beat it by its margin in its last scan.
3. The airtime granted within a group of competing radios never exceeds the tick's microseconds.
4. A device gets no data while it has no working connection, and all such time is reported as a gap.
5. A wall or a floor never strengthens a signal. No signal slips through the joint between two walls,
   through the seam of two floors, or between a wall and a floor.
6. The same campus, classes and seed always give the same results.
7. A device with no access point scans just when its search interval makes it due, whatever its other
   interval is. Its first scan, and the first after a lost connection, are due at once.
8. A radio is on just one side of each wall. Walls and floors cost the same in both directions, and so
   going up as going down.
9. A signal that leaves a closed, box-shaped room pays for exactly one of its six faces.
10. Radios that hear one another share the tick's airtime, whatever storeys they're on.
11. A device that's handed on and finds nothing better keeps its connection, and has no gap.
12. An access point with no hand-on level hands nobody on. A level stops nobody from joining, and
    changes no signal or survey.
13. Under a memory limit, a tool can have any out-of-range class or surveyed point refused, and keep its
    campus.
14. In a room with some width and depth, nobody's seat is behind a wall that runs along its edge.
15. A group has hogs just when its weak devices have more than half of the tick, and then its hogs alone
    have more than half.
16. A device whose joins take time has as many switches, and as many handed-on moves, as it has gaps with
    each cause.

## Other rules
Storeys
- Each access point, wall, floor, room, point of a route and surveyed point is on one storey, from -10
  to 200. A wall whose ends, or a room or a floor whose corners, name two storeys is refused.
- All storeys have one height, from 200 to 2,000 cm. A wall fills its storey's height, a floor lies at
  the bottom of its storey, and every radio is halfway up its storey.
- Distance is the straight line, height included, for signals, walks and a hog's distance.

Signals
- A signal loses 40 dB in its first meter on channels 1 to 13, and 47 dB on 32 to 177. It then loses
  30 dB for each tenfold of distance, and the loss of each wall and floor that it passes through. It's
  rounded to whole decibels, and has no noise, fading or reflections.
- A wall counts only if the path crosses it on the wall's own storey. Floors that overlap each count,
  and where none is given, changing storey costs only the distance.
- A path that runs exactly through a wall's end, or along a wall, loses what one a hair to its north
  (greater y) would, or to its west if it runs due north. So a grazed corner costs both walls or
  neither.
- A radio that's exactly on a wall, its ends included, counts as a hair to the north and a far smaller
  hair to the west. That only decides which walls are crossed, and changes no position or distance.
- The whole path counts as lying that hair to the north and west. So a floor has its south and east
  edges but not the other two, and one with no area costs nothing. The same decides a path through the
  line where a wall meets a floor.
- A radio hears down to -82 dBm, and a connection works while the device hears its access point.
  That signal alone sets the rate, from 4,333 to 52,000 kbps.
- Channels overlap if their numbers are less than 4 apart. Two radios on overlapping channels are in
  earshot if either hears the other.

Walking
- People walk in straight lines through a move's points. Walls and floors don't stop them.
- A leg that ends on another storey is a slope from halfway up one to halfway up the other, which a
  person walks at their own pace. At each tick they're on the storey that holds their height, or the
  upper one if they're exactly at a floor's level. Their radio counts as halfway up that storey.
- That height isn't rounded, but a leg's time is rounded up to a whole microsecond before the next begins.
- A class is refused if one of its moves leaves earlier than the move before it.

Roaming
- Devices never look at storeys, so a change of storey alone causes no scan, switch or gap.
- A device starts unattached and scans in its first tick. It also scans as soon as it loses its
  connection, and then needs no margin. A join that's under way is then abandoned, but a scan that's
  under way outlasts the lost connection, and then it's the next scan that waits for neither interval.
- Otherwise its habits make a scan due once an interval has passed since the last one began. That's
  `search_every_us` while the device has no access point, and `scan_every_us` while it's attached, even
  if it was unattached at its last scan. Either may be the longer, and 0 means as often as the other
  rules allow.
- A scan starts at the start of a tick, takes its readings then, and is acted on when it's over. The
  device passes over any access point that has gone out of range since. It picks the strongest of the
  rest, or the lowest number in a tie, and never looks at load.
- No scan starts in a tick in which an earlier one ends, even if the connection is lost. One that ends
  just as a tick begins counts as ending in that tick.
- A class's scans aren't staggered. Its devices that stay weak scan in step, so a tick that they spend
  scanning has no hogs.
- Even with a margin of 0, the new access point has to be stronger.
- A gap lasts until a join is over. A scan while connected pauses data but isn't a gap, and a gap of
  no length isn't reported.

Handing on
- An access point may have a hand-on level, from -81 to -30 dBm. It asks each of its devices that hears
  it more weakly than that to scan, unless the device is scanning or joining.
- That scan is due once 5 s have passed since the device's last one began, whatever its habits are. A
  connection that was lost during the last one doesn't shorten the 5 s.
- A device that's handed on still needs its margin, as the owner has decided. A level therefore cures a
  low `scan_below_dbm` or a long interval, and not a wide `margin_db`.
- Its scan is like any other, so the device's own interval starts again from it. One that stays weak,
  and whose interval is over 5 s, therefore only scans when it's asked.
- The gap of a move has the cause "handed on" if the device's habits wouldn't have begun its scan in the
  same tick. That's settled when the scan begins. A gap that's already open keeps its cause, so it's
  "lost signal" if the connection fails during the scan.

Airtime
- Each access point that has traffic has a group. It holds that access point's connections, and every
  other connection on an overlapping channel with an end in earshot of the access point or of one of
  its busy devices. So radios that all hear one another are always in one group, but the two far ends
  of a long chain may both use the channel at once.
- Hogs with the same airtime are listed in order of their numbers.
- Devices that compete get equal speeds and not equal time, so a slow one uses more airtime. What one
  doesn't want, or can't use because of another group, goes to the rest.
- A device's airtime is at most the part of the tick when it isn't scanning or joining.
- Only the whole tick limits a group, whenever in it a device is free. So ten devices that join 0.9 s
  into a 1 s tick may get a second of airtime between them.
- Light traffic is steady, and doesn't come in bursts. A request is rounded up to a whole microsecond
  in every tick.
- Only data takes airtime. Beacons, scans, joins and collisions take none.
- Shares are rounded down to whole microseconds, and what's left goes, a microsecond each, to the
  devices that rounding has cost the most so far. So in a crowd with short ticks, devices take turns:
  one tick's speeds and hogs are uneven, and `received_bits` is the fair measure. Where groups overlap,
  even that can be off, by about 1% with ticks of 1 ms, and by far more with ticks of a few microseconds.
