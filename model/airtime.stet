// Shares a tick's microseconds among the devices that ask for them.
//
// Wi-Fi gives each device an equal turn, and not equal time. So devices that compete get the same
// speed, and a slow one holds the channel for longer to get it.

import ./radio { Rate }

// The length of a tick in microseconds, up to an hour.
pub type TickLength = Int where 1 <= it <= 3_600_000_000

// The numbers of some groups, in order, with none repeated.
pub type Groups = List<Size> where every i in 1..it.size { it[i - 1] < it[i] }

// A device that could use `wanted_us` of airtime, and the groups that it competes in.
pub data Request { device: Size, rate_kbps: Rate, wanted_us: Size, groups: Groups }

// The airtime that a device was given. It counts in full against each of `groups`, which go by the
// numbers of their access points.
pub data Grant { device: Size, airtime_us: Size, groups: Groups }

pub spec fn granted_in(grants: [Grant], group: Int) -> Int {
  grants.sum(grant => if grant.groups.has(group) { grant.airtime_us } else { 0 })
}

// Whether each grant of 0 is in a group that has no time left.
pub spec fn starves_nobody(grants: [Grant], tick_us: Int) -> Bool {
  every grant in grants {
    grant.airtime_us > 0 or any group in grant.groups { granted_in(grants, group) == tick_us }
  }
}

// For each device's number, the microseconds that rounding has cost it so far. That's negative if
// rounding has favored it.
pub type Owed = Map<Size, F64>

// Answers each request, in order.
pub fn share(
  requests: [Request],
  group_count: Size,
  tick_us: TickLength,
  edit owed_us: Owed,
) -> List<Grant> {
  claim every group in 0..group_count { granted_in(result, group) <= tick_us }
  claim result.size == requests.size
  claim every at, grant in result {
    grant.device == requests[at].device
      and grant.groups == requests[at].groups
      and grant.airtime_us <= requests[at].wanted_us
  }

  claim if requests.all(request => request.wanted_us > 0) { starves_nobody(result, tick_us) }

  // The fair shares are worked out in floating point, so the limit doesn't rest on them. Each grant
  // is paid for out of the whole microseconds that its groups have left.
  fair_us = fair_shares_us(requests, group_count, tick_us)
  var left_us = List.filled(group_count, Int(tick_us)), grants = List<Grant>()
  for at, request in requests {
    invariant every group in 0..group_count {
      left_us[group] >= 0 and left_us[group] == tick_us - granted_in(grants, group)
    }

    whole_us = fair_us[at].floor().to_int(0, tick_us) else panic("a share fits in its tick")
    airtime_us = withdraw(edit left_us, request.groups, min(whole_us, request.wanted_us))
    grants.push(Grant { device: request.device, airtime_us, groups: request.groups })
    edit debt_us = owed_us.get_or_insert(request.device, 0.0)
    debt_us = fade(debt_us) + (fair_us[at] - F64(airtime_us))
  }

  // What rounding down has left over goes, a microsecond each, to those who are owed the most.
  order = most_owed_first(requests, owed_us)
  for done, at in order {
    invariant every group in 0..group_count {
      left_us[group] >= 0 and left_us[group] == tick_us - granted_in(grants, group)
    }

    invariant every i in order[..done] {
      grants[i].airtime_us > 0
        or requests[i].wanted_us == 0
        or any group in requests[i].groups { left_us.get(group) == 0 }
    }

    edit grant = grants[at]
    if grant.airtime_us == requests[at].wanted_us { continue }
    extra_us = withdraw(edit left_us, grant.groups, 1)
    grant.airtime_us += extra_us
    owed_us[grant.device] -= F64(extra_us)
  }

  grants
}

// Where groups overlap, whole microseconds can't always add up to everyone's share. So a debt of
// more than rounding explains shrinks on each tick, or it would grow and keep newcomers waiting.
fn fade(debt_us: F64) -> F64 { debt_us - (debt_us - debt_us.clamp(-2.0, 2.0)) / 100.0 }

// Returns the position of each request, starting with the one whose device is owed the most.
fn most_owed_first(requests: [Request], owed_us: Owed) -> List<Int> {
  claim every at in 0..requests.size { result.has(at) }

  owed = requests.map(request => owed_us[request.device])
  List.filled_by(requests.size, at => at).sorted_by(at => -owed[at])
}

// Takes as much of `asked_us` as all of the groups can spare, from each of them.
fn withdraw(edit left_us: [Int], groups: Groups, asked_us: Size) -> Size {
  proved require every left in left_us { left >= 0 }
  claim result <= asked_us
  claim result == asked_us or any group in groups { left_us.get(group) == 0 }
  claim every group, left in left_us {
    left >= 0 and left == (old left_us)[group] - if groups.has(group) { result } else { 0 }
  }

  var amount_us = asked_us
  for group in groups {
    invariant amount_us == asked_us or any fullest in groups { left_us.get(fullest) == amount_us }

    amount_us = min(amount_us, left_us[group])
  }

  for at, group in groups {
    invariant every other, left in left_us {
      left == (old left_us)[other] - if groups[..at].has(other) { amount_us } else { 0 }
    }

    left_us[group] -= amount_us
  }

  amount_us
}

// Data is measured here in thousandths of a bit, which is a rate in kbps times microseconds.
fn Request.wanted_data(self) -> F64 { F64(@wanted_us) * F64(@rate_kbps) }

// A group is full once each of its unsettled devices has `data`, or as much as it wants.
data Limit { data: F64, group: Size }

fn is_tighter(a: Limit, b: Limit) -> Bool { (a.data, a.group) < (b.data, b.group) }

// Raises everyone's data together. When a group fills up its devices are settled, and the rest go
// on.
fn fair_shares_us(requests: [Request], group_count: Size, tick_us: TickLength) -> List<F64> {
  var modest_first = List.filled_by(requests.size, at => at)
  modest_first.sort_by(at => requests[at].wanted_data())
  var members = List.filled(group_count, List<Size>())
  for at in modest_first {
    for group in requests[at].groups { members[group].push(at) }
  }

  var settled_us = List<F64?>.filled(requests.size, none)
  var limits = Heap.of(List.filled_by(group_count, group => Limit { data: 0.0, group }), is_tighter)
  while limits.pop(is_tighter) is some(stale) {
    // Settling other groups only raises a limit, so it's brought up to date when it reaches the
    // top.
    group = stale.group
    data = data_that_fills(members[group], requests, settled_us, tick_us) else continue
    if limits.peek() is some(next) and next.data < data {
      limits.push(Limit { data, group }, is_tighter)
      continue
    }

    for at in members[group] {
      if settled_us[at] is not none { continue }
      settled_us[at] = min(data, requests[at].wanted_data()) / F64(requests[at].rate_kbps)
    }
  }

  List.filled_by(requests.size, at => settled_us[at] else F64(requests[at].wanted_us))
}

// Returns the data at which a group is full, or none if there's room for all that it wants.
// Its members have to be in order of how much data they want.
fn data_that_fills(
  members: [Size],
  requests: [Request],
  settled_us: [F64?],
  tick_us: TickLength,
) -> F64? {
  var free_us = F64(tick_us)
  for at in members { free_us -= settled_us[at] else F64(requests[at].wanted_us) }

  // While the group is over its tick, the greediest device is cut down to what the rest get.
  var data_each: F64? = none, us_per_data = 0.0
  for at in reverse members {
    if settled_us[at] is not none { continue }
    request = requests[at]
    is_enough = if data_each is some(data) { data >= request.wanted_data() } else { free_us >= 0.0 }
    if is_enough { break }

    free_us += F64(request.wanted_us)
    us_per_data += 1.0 / F64(request.rate_kbps)
    data_each = max(free_us, 0.0) / us_per_data
  }

  data_each
}
