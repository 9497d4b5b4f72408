const tick_us = 1_000_000
const fast = 52_000
const slow = 5_200

fn asking(rate_kbps: Rate, groups: Groups = [0], wanted_us: Size = tick_us) -> Request {
  Request { device: 0, rate_kbps, wanted_us, groups }
}

fn airtimes(requests: List<Request>, length_us: TickLength = tick_us) -> List<Size> {
  share(requests, 4, length_us).map(grant => grant.airtime_us)
}

test "a device alone gets what it wants" {
  expect airtimes([asking(slow)]) == [tick_us]
  expect airtimes([asking(slow, wanted_us: 7)]) == [7]
  expect airtimes([]).is_empty()
}

test "a device that's ten times slower holds the channel ten times as long" {
  expect airtimes([asking(fast), asking(slow)]) == [90_909, 909_090]
}

test "what a modest device leaves is split among the rest" {
  expect airtimes([asking(fast), asking(fast, wanted_us: 100_000), asking(fast)])
    == [450_000, 100_000, 450_000]
}

test "a device that's held back in one group leaves more for its other group" {
  crowd = List.filled(3, asking(fast, [0]))
  expect airtimes(crowd + [asking(fast, [0, 1]), asking(fast, [1])])
    == [250_000, 250_000, 250_000, 250_000, 750_000]
}

test "shares are rounded down to whole microseconds" {
  expect airtimes(List.filled(3, asking(fast)), 5) == [1, 1, 1]
}

test "the longest tick is still shared exactly" {
  hour_us = 3_600_000_000
  expect airtimes(List.filled(900, asking(43_333, [0], hour_us)), hour_us)
    == List.filled(900, 4_000_000)
}

type Percent = Int where 0 <= it <= 100
type Group = Int where 0 <= it <= 3

// This is the definition of a max-min fair split, give or take the rounding of each share.
test "whoever gets less than they want has the most data in a group that's full" (
  asks: List<(Rate, Percent, Group, List<Group>)>,
) {
  requests = asks.map(((rate_kbps, percent, own, others)) => {
    var groups: List<Size> = [own]
    for other in others { _ = groups.push_unique(other) }
    asking(rate_kbps, groups.sorted(), percent * tick_us / 100)
  })

  granted = airtimes(requests)
  for at, request in requests {
    if granted[at] == request.wanted_us { continue }
    expect request.groups.any(group => {
      rivals = List.filled_by(requests.size, i => i).filter(i => requests[i].groups.has(group))
      tick_us - rivals.size <= rivals.sum(i => granted[i]) <= tick_us
        and rivals.all(
          i => granted[i] * requests[i].rate_kbps <= (granted[at] + 1) * request.rate_kbps
        )
    })
  }
}

test "the group that fills first is settled first, however close the other is" {
  // Once group 0 is settled, group 1 could give each 375,000 us, and group 2 only 374,000.
  chain: List<Groups> = [[0], [0], [0], [0, 1], [1], [1, 2], [2]]
  requests = chain.map(groups => asking(fast, groups)) + [asking(fast, [2], 252_000)]
  expect airtimes(requests)[3..] == [250_000, 376_000, 374_000, 374_000, 252_000]
}
