// Why taking devices, most airtime first, finds just the hogs.

part of hogs

spec fn names_hogs(found: Hogs?, weak_us: [Int], tick_us: Int) -> Bool {
  hogs_have_most(weak_us, tick_us)
    and if found is some(hogs) {
      hogs.together_us == hogged_us(weak_us, tick_us) and every airtime_us: Size {
        is_hog(airtime_us, weak_us, tick_us) == (airtime_us >= hogs.least_us)
      }
    } else {
      2 * weak_us.sum() <= tick_us
    }
}

spec fn is_most_first(sorted_us: [Int], weak_us: [Int]) -> Bool {
  is_permutation(weak_us, sorted_us) and every j, later_us in sorted_us {
    later_us >= 0 and every i in 0..j { sorted_us[i] >= later_us }
  }
}

proof fn last_taken_decides(weak_us: [Int], sorted_us: [Int], at: Size, tick_us: Int) {
  require is_most_first(sorted_us, weak_us), at < sorted_us.size
  require 2 * sorted_us[..at].sum() <= tick_us < 2 * (sorted_us[..at].sum() + sorted_us[at])
  claim 2 * weak_us.sum() > tick_us
  claim every limit_us: Int {
    (2 * airtime_over(limit_us, weak_us) > tick_us) == (limit_us < sorted_us[at])
  } by {
    over_a_limit(weak_us, sorted_us, at, limit_us)
  }
}

proof fn over_a_limit(weak_us: [Int], sorted_us: [Int], at: Size, limit_us: Int) {
  require is_most_first(sorted_us, weak_us), at < sorted_us.size
  claim if limit_us < sorted_us[at] {
    airtime_over(limit_us, weak_us) >= sorted_us[..at].sum() + sorted_us[at]
  } else {
    airtime_over(limit_us, weak_us) <= sorted_us[..at].sum()
  }

  prove airtime_over(limit_us, sorted_us)
    == airtime_over(limit_us, sorted_us[..at]) + airtime_over(limit_us, sorted_us[at..])
}
