// Decides which of a group's weak devices are to blame for using most of its tick.

import ./airtime { Grant }

// Lists the airtime of each grant that's in a group.
pub spec fn airtimes_in(grants: [Grant], group: Int) -> [Size] {
  grants.filter(grant => grant.groups.has(group)).map(grant => grant.airtime_us)
}

// Whether a device with this airtime is a hog in a group whose weak devices have `weak_us`. They
// have more than half of the tick, and those with over ten times its airtime don't by themselves.
pub spec fn is_hog(airtime_us: Int, weak_us: [Size], tick_us: Int) -> Bool {
  2 * airtime_over(10 * airtime_us, weak_us) <= tick_us < 2 * weak_us.sum()
}

spec fn airtime_over(limit_us: Int, weak_us: [Size]) -> Int {
  weak_us.sum(airtime_us => if airtime_us > limit_us { airtime_us } else { 0 })
}
