# Notes

## Open questions
None.

## Rules that must always hold
1. A device is attached to at most one access point.
2. A device leaves a working connection only for one that beat it by its margin in its last scan, whoever
   asked for that scan. If it finds nothing better, it keeps its connection and has no gap.
3. Radios that hear one another share the tick, whatever storeys they're on, and the airtime granted
   within a group of competing radios never exceeds the tick's microseconds.
4. A device gets no data while it has no working connection, and all such time is reported as a gap. If
   its joins take time, it has as many switches, and as many handed-on moves, as gaps with each cause.
5. A wall or a floor never strengthens a signal, and costs the same in both directions.
6. A radio is on just one side of each wall, and no signal slips through where walls or floors meet. So
   one that leaves a closed, box-shaped room pays for exactly one of its six faces.
7. In a room with some width and depth, nobody's seat is behind a wall that runs along its edge.
8. A device with no access point scans just when its search interval makes it due, whatever its other
   interval is. Its first scan, and the first after a lost connection, are due at once.
9. An access point with no hand-on level hands nobody on. A level stops nobody from joining, and changes
   no signal or survey.
10. A group has hogs just when its weak devices have more than half of the tick, and then its hogs alone
    have more than half.
11. The same campus, classes and seed always give the same results.
12. Under a memory limit, a tool can have any out-of-range class or surveyed point refused, and keep its
    campus.

## Other rules
Signals
- A signal loses 40 dB in its first meter on channels 1 to 13, and 47 dB on 32 to 177. It then loses
  30 dB for each tenfold of distance, and is rounded to whole decibels.
- A radio hears down to -82 dBm, and a connection works while the device hears its access point. That
  signal alone sets the rate, from 4,333 to 52,000 kbps.
- To settle an exact hit, the whole path counts as lying a hair to the north, and a far smaller hair to
  the west. So a grazed corner costs both walls or neither, a floor has only its south and east edges,
  and one with no area costs nothing.

People
- A seat that's drawn on a room's west edge is put a centimeter to the east, and one on its north edge a
  centimeter to the south. A room with no width keeps its one x, and one with no depth its one y.
- Stairs are a slope from halfway up one storey to halfway up another, which a person walks at their own
  pace. They're on the storey that holds their height, or the upper one if they're exactly at a floor.
- That height isn't rounded, but a leg's time is rounded up to a whole microsecond before the next begins.
- A change of storey alone causes no scan, switch or gap.

Scans and joins
- Each of a device's intervals counts from the start of its last scan, even if it was then attached and
  now isn't, or the reverse. Either interval may be the longer.
- A scan starts at the start of a tick, takes its readings then, and is acted on when it's over. The
  device passes over any access point that has gone out of range since, and picks the strongest of the
  rest, or the lowest number in a tie. Even with a margin of 0, that has to be stronger than its own.
- No scan starts, or is asked for, while a device is scanning or joining. Nor does one start in a tick in
  which an earlier one ends, even if the connection is lost. One that ends just as a tick begins counts
  as ending in that tick.
- A device starts unattached, and needs no margin while it has no connection. A lost connection abandons
  a join. A scan that's under way carries on, and then it's the next that waits for neither interval.
- A level asks for a scan whatever the device's threshold and interval are. A connection that was lost
  during the last scan doesn't shorten its 5 s.
- Whether a move is handed on is settled when its scan begins. A gap that's already open keeps its cause,
  so it's "lost signal" if the connection fails during the scan, and a join that's cut short adds no gap.

Airtime
- Two devices compete if they use the same access point. They also do if their channels are less than 4
  apart, and one of them or its access point hears, or is heard by, the other or its access point. So
  the two far ends of a long chain may both use a channel at once.
- Devices that compete get equal speeds and not equal time. What one doesn't want, or can't use because
  of another group, goes to the rest.
- Only data takes airtime. Beacons, scans, joins and collisions take none.
- Light traffic is steady, and doesn't come in bursts. A request is rounded up to a whole microsecond
  in every tick.
- Shares are rounded down to whole microseconds, and what's left goes, a microsecond each, to the
  devices that rounding has cost the most so far, so `received_bits` is the fair measure. Where groups
  overlap, even that can be off, by about 1% with ticks of 1 ms, and by far more with ticks of a few
  microseconds.
- Hogs are listed with the most airtime first, and then in order of their numbers. A hog's `together_us`
  is the airtime of its group's hogs, or the most if it's a hog in several groups.
