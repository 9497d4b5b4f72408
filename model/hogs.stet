// Decides which of a group's weak devices are to blame for using most of its tick.

part proofs/hogs

import ./airtime { Grant, TickLength }

// Takes the grants of the weak devices. For each that's a hog, it returns the airtime of its
// group's hogs, or the most if it's a hog in several groups.
pub fn hog_totals_us(weak: [Grant], group_count: Size, tick_us: TickLength) -> List<Int?> {
  claim result.size == weak.size
  claim every at, total_us in result { is_verdict(total_us, weak[at], weak, tick_us) }
  claim every group in 0..group_count { hogs_have_most(airtimes_in(weak, group), tick_us) }

  by_group = airtimes_by_group(weak, group_count).map(weak_us => hogs_among(weak_us, tick_us))
  prove every group, found in by_group { names_hogs(found, airtimes_in(weak, group), tick_us) }
  weak.map(grant => largest_total_us(grant, by_group))
}

fn airtimes_by_group(grants: [Grant], group_count: Size) -> List<List<Size>> {
  claim result.size == group_count
  claim every group, listed in result { listed == airtimes_in(grants, group) }

  var airtimes_us = List.filled(group_count, List<Size>())
  for at, grant in grants {
    invariant every group, listed in airtimes_us { listed == airtimes_in(grants[..at], group) }

    for i, group in grant.groups {
      invariant every other, listed in airtimes_us {
        before = airtimes_in(grants[..at], other)
        listed == if grant.groups[..i].has(other) { before + [grant.airtime_us] } else { before }
      }

      airtimes_us[group].push(grant.airtime_us)
    }
  }

  airtimes_us
}

// A group's hogs are its weak devices that have `least_us` or more. They have `together_us` in all.
data Hogs { least_us: Int, together_us: Int }

// Takes devices, most airtime first, until they have more than half of the tick. A hog has at least
// a tenth of the airtime of the last one taken.
fn hogs_among(weak_us: [Size], tick_us: TickLength) -> Hogs? {
  claim names_hogs(result, weak_us, tick_us)

  most_first = weak_us.sorted_by(airtime_us => -airtime_us)
  var taken_us = 0
  for at, last_us in most_first {
    invariant taken_us == most_first[..at].sum() and taken_us * 2 <= tick_us

    taken_us += last_us
    if taken_us * 2 > tick_us {
      proof last_taken_decides(weak_us, most_first, at, tick_us)
      prove hogged_us(weak_us, tick_us) >= airtime_over(last_us - 1, weak_us)
      least_us = last_us.ceil_div(10)
      together_us = weak_us.filter(airtime_us => airtime_us >= least_us).sum()
      return Hogs { least_us, together_us }
    }
  }

  none
}

// Returns the hogs' airtime, if a device with this airtime is one of them.
fn total_with(airtime_us: Size, found: Hogs?) -> Int? {
  hogs = try found
  if airtime_us >= hogs.least_us { hogs.together_us } else { none }
}

fn largest_total_us(grant: Grant, by_group: [Hogs?]) -> Int? {
  claim every group in grant.groups {
    group < by_group.size
      and if total_with(grant.airtime_us, by_group[group]) is some(total_us) {
        result is some(most_us) and most_us >= total_us
      }
  }

  claim result is none
    or any group in grant.groups { total_with(grant.airtime_us, by_group[group]) == result }

  grant.groups.filter_map(group => total_with(grant.airtime_us, by_group[group])).max()
}

// Lists the airtime of each grant that's in a group.
pub spec fn airtimes_in(grants: [Grant], group: Int) -> [Int] {
  grants.filter(grant => grant.groups.has(group)).map(grant => grant.airtime_us)
}

// Whether a device with this airtime is a hog in a group whose weak devices have `weak_us`. They
// have more than half of the tick, and those with over ten times its airtime don't by themselves.
spec fn is_hog(airtime_us: Int, weak_us: [Int], tick_us: Int) -> Bool {
  2 * airtime_over(10 * airtime_us, weak_us) <= tick_us < 2 * weak_us.sum()
}

spec fn airtime_over(limit_us: Int, weak_us: [Int]) -> Int {
  weak_us.sum(airtime_us => if airtime_us > limit_us { airtime_us } else { 0 })
}

// Returns the airtime of a group's hogs alone.
spec fn hogged_us(weak_us: [Int], tick_us: Int) -> Int {
  weak_us.sum(airtime_us => if is_hog(airtime_us, weak_us, tick_us) { airtime_us } else { 0 })
}

// Whether a group's hogs alone have more than half of the tick, just if its weak devices do.
pub spec fn hogs_have_most(weak_us: [Int], tick_us: Int) -> Bool {
  (2 * hogged_us(weak_us, tick_us) > tick_us) == (2 * weak_us.sum() > tick_us)
}

// Whether a weak device has a total just if it's a hog in one of its groups, and that's the most
// that the hogs of any such group have.
pub spec fn is_verdict(total_us: Int?, grant: Grant, weak: [Grant], tick_us: Int) -> Bool {
  every group in grant.groups {
    weak_us = airtimes_in(weak, group)
    if is_hog(grant.airtime_us, weak_us, tick_us) {
      total_us is some(most_us) and most_us >= hogged_us(weak_us, tick_us)
    }
  }
    and if total_us is some(most_us) {
      any group in grant.groups {
        weak_us = airtimes_in(weak, group)
        is_hog(grant.airtime_us, weak_us, tick_us) and most_us == hogged_us(weak_us, tick_us)
      }
    }
}
