// Decides which of a group's weak devices are to blame for using most of its tick.

import ./airtime { Grant, TickLength }

// A group's hogs are its weak devices that have `least_us` or more. They have `together_us` in all.
pub data Hogs { least_us: Int, together_us: Int }

// Given the grants of the weak devices, returns each group's hogs, or none where it has none.
pub fn find_hogs(weak: [Grant], group_count: Size, tick_us: TickLength) -> List<Hogs?> {
  var airtimes_us = List.filled(group_count, List<Size>())
  for grant in weak {
    for group in grant.groups { airtimes_us[group].push(grant.airtime_us) }
  }

  airtimes_us.map(weak_us => hogs_among(weak_us, tick_us))
}

// Takes devices, most airtime first, until they have more than half of the tick. A hog has at least
// a tenth of the airtime of the last one taken.
fn hogs_among(weak_us: [Size], tick_us: TickLength) -> Hogs? {
  var taken_us = 0
  for last_us in weak_us.sorted_by(airtime_us => -airtime_us) {
    taken_us += last_us
    if taken_us * 2 > tick_us {
      least_us = last_us.ceil_div(10)
      return Hogs {
        least_us,
        together_us: weak_us.filter(airtime_us => airtime_us >= least_us).sum(),
      }
    }
  }

  none
}

// Lists the airtime of each grant that's in a group.
pub spec fn airtimes_in(grants: [Grant], group: Int) -> [Size] {
  grants.filter(grant => grant.groups.has(group)).map(grant => grant.airtime_us)
}

// Whether a device with this airtime is a hog in a group whose weak devices have `weak_us`. They
// have more than half of the tick, and those with over ten times its airtime don't by themselves.
pub spec fn is_hog(airtime_us: Int, weak_us: [Size], tick_us: Int) -> Bool {
  2 * airtime_over(10 * airtime_us, weak_us) <= tick_us < 2 * weak_us.sum()
}

spec fn airtime_over(limit_us: Int, weak_us: [Size]) -> Int {
  weak_us.sum(airtime_us => if airtime_us > limit_us { airtime_us } else { 0 })
}
