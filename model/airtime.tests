const tick_us = 1_000_000
const fast = 52_000
const slow = 5_200

fn asking(rate_kbps: Rate, groups: Groups = [0], wanted_us: Size = tick_us) -> Request {
  Request { device: 0, rate_kbps, wanted_us, groups }
}

fn numbered(requests: [Request]) -> List<Request> {
  List.filled_by(requests.size, device => Request { ..requests[device], device })
}

fn airtimes(requests: List<Request>, length_us: TickLength = tick_us) -> List<Size> {
  var owed_us: Owed = Map()
  share(numbered(requests), 4, length_us, edit owed_us).map(grant => grant.airtime_us)
}

test "a device alone gets what it wants" {
  expect airtimes([asking(slow)]) == [tick_us]
  expect airtimes([asking(slow, wanted_us: 7)]) == [7]
  expect airtimes([]).is_empty()
}

test "a device that's ten times slower holds the channel ten times as long" {
  expect airtimes([asking(fast), asking(slow)]) == [90_909, 909_091]
}

test "what a modest device leaves is split among the rest" {
  expect airtimes([asking(fast), asking(fast, wanted_us: 100_000), asking(fast)])
    == [450_000, 100_000, 450_000]
}

test "a device that's held back in one group leaves more for its other group" {
  crowd = List.filled(3, asking(fast, [0]))
  expect airtimes(crowd + [asking(fast, [0, 1]), asking(fast, [1])])
    == [250_000, 250_000, 250_000, 250_000, 750_000]
}

test "devices take turns at the microseconds that rounding leaves over" {
  var owed_us: Owed = Map()
  for expected in [[2, 2, 1], [2, 1, 2], [1, 2, 2]] {
    grants = share(numbered(List.filled(3, asking(fast))), 1, 5, edit owed_us)
    expect grants.map(grant => grant.airtime_us) == expected
  }
}

test "a device keeps its turn when others come and go" {
  requests = numbered(List.filled(3, asking(fast, wanted_us: 1)))
  var owed_us: Owed = Map()
  expect share(requests[1..], 1, 1, edit owed_us).map(grant => grant.airtime_us) == [1, 0]
  expect share(requests, 1, 1, edit owed_us).map(grant => grant.airtime_us) == [0, 0, 1]
}

test "a device that's in two groups gets its turn too" {
  chain: List<Groups> = [[0], [0], [0], [0, 1], [1]]
  requests = numbered(chain.map(groups => asking(fast, groups, 1)))
  var owed_us: Owed = Map(), totals_us = List.filled(5, 0)
  for _ in 0..400 {
    for grant in share(requests, 2, 1, edit owed_us) { totals_us[grant.device] += grant.airtime_us }
  }

  expect totals_us == [100, 100, 100, 100, 300]
}

test "debts that can never be paid don't pile up and shut out a newcomer" {
  // Each of a ring of three is due half of a microsecond, but only one of them can have it.
  ring: List<Groups> = [[0, 1], [1, 2], [0, 2], [0, 1]]
  requests = numbered(ring.map(groups => asking(fast, groups, 1)))
  var owed_us: Owed = Map(), newcomer_us = 0
  for _ in 0..10_000 { _ = share(requests[..3], 3, 1, edit owed_us) }
  for _ in 0..1_000 {
    newcomer_us += share(requests, 3, 1, edit owed_us)[3].airtime_us
  }

  expect 225 <= newcomer_us <= 250
}

test "a share that float error leaves a hair short is still granted whole" {
  requests: List<Request> = [
    asking(14_003, [0, 2], 990_000),
    asking(4_333, [2], 20_000),
    asking(4_333, [0], 20_000),
  ]

  expect airtimes(requests) == [980_000, 20_000, 20_000]
}

test "the longest tick is still shared exactly" {
  hour_us = 3_600_000_000
  expect airtimes(List.filled(900, asking(43_333, [0], hour_us)), hour_us)
    == List.filled(900, 4_000_000)
}

type Percent = Int where 0 <= it <= 100
type Group = Int where 0 <= it <= 3

// This is the definition of a max-min fair split, give or take the rounding of each share.
test "whoever gets less than they want has the most data in a group that's full" (
  asks: List<(Rate, Percent, Group, List<Group>)>,
) {
  requests = asks.map(((rate_kbps, percent, own, others)) => {
    var groups: List<Size> = [own]
    for other in others { _ = groups.push_unique(other) }
    asking(rate_kbps, groups.sorted(), percent * tick_us / 100)
  })

  whole = fair_shares_us(requests, 4, tick_us)
    .map(share_us => share_us.floor().to_int() else panic("a share is finite"))
  granted = airtimes(requests)
  members = List.filled_by(4, group => {
    List.filled_by(requests.size, i => i).filter(i => requests[i].groups.has(group))
  })

  for at, request in requests {
    expect whole[at] <= granted[at] <= whole[at] + 1
    if granted[at] == request.wanted_us { continue }
    expect request.groups.any(group => {
      rivals = members[group]
      tick_us - rivals.size <= rivals.sum(i => whole[i]) <= tick_us
        and rivals.all(i => whole[i] * requests[i].rate_kbps <= (whole[at] + 1) * request.rate_kbps)
    })

    // A share is only rounded down if there's no room to round it up.
    expect granted[at] > whole[at]
      or request.groups.any(group => members[group].sum(i => granted[i]) == tick_us)
  }
}

test "the group that fills first is settled first, however close the other is" {
  // Once group 0 is settled, group 1 could give each 375,000 us, and group 2 only 374,000.
  chain: List<Groups> = [[0], [0], [0], [0, 1], [1], [1, 2], [2]]
  requests = chain.map(groups => asking(fast, groups)) + [asking(fast, [2], 252_000)]
  expect airtimes(requests)[3..] == [250_000, 376_000, 374_000, 374_000, 252_000]
}
