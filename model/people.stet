// The people on a campus, and how their devices ask for airtime and get their data.

part people_rules, proofs/people

import ./airtime { Grant, Owed, Request, TickLength, granted_in, share, starves_nobody }
import ./geometry { Point }
import ./groups { Connection, Radio, compete, find_groups }
import ./radio { Reading, Site, rate_kbps }
import ./roaming { Device, Habits, Tick }
import ./walking { Walker }

pub type Person {
  walker: Walker,
  pub readonly position: Point,
  pub readonly device: Device,
  pub readonly speed_kbps: Int = 0,
  // In thousandths of a bit, so that short ticks lose nothing to rounding.
  pub readonly received: i128 = 0,
}

// Gives a new device to someone who's wherever their walk has taken them by `now_us`.
pub fn Person.new(take walker: Walker, habits: Habits, now_us: Int) -> Person {
  position = walker.walk_until(now_us)
  Person { walker, position, device: Device(habits) }
}

// Walks on until a tick begins, and takes the device through it. It has no speed until `deliver`.
pub fn Person.roam(edit self, site: Site, tick: Tick) {
  proved require @device.is_at(tick.start_us) and tick.start_us < tick.end_us

  @position = @walker.walk_until(tick.start_us)
  @device.roam(site, @position, tick)
  @speed_kbps = 0
}

// Returns the link of a person whose device has a grant.
pub fn Person.link(self) -> Reading {
  @device.link else panic("only an attached device gets a grant")
}

fn Person.receive(edit self, airtime_us: Size, tick_us: TickLength) {
  // Its request was rounded up to a whole microsecond, which may carry more than it wants.
  carried = i128(airtime_us) * rate_kbps(@link().signal_dbm)
  received = min(carried, i128(@device.habits.wanted_kbps) * tick_us)
  @speed_kbps = Int(received / tick_us)
  @received += received
}

// Shares a tick among the devices that have just been through it.
pub fn grant_airtime(
  people: [Person],
  site: Site,
  tick: Tick,
  tick_us: TickLength,
  edit owed_us: Owed,
) -> List<Grant> {
  proved require tick.start_us < tick.end_us
  claim every group in 0..site.access_points.size { granted_in(result, group) <= tick_us }
  claim every grant in result {
    grant.device < people.size
      and people[grant.device].wants_airtime(tick)
      and grant.airtime_us <= people[grant.device].device.usable_us(tick)
  }

  claim every number, person in people {
    if person.wants_airtime(tick) { has_grant(result, number) }
  }

  claim every at in 1..result.size { result[at - 1].device < result[at].device }
  claim has_true_groups(result, people, site)
  claim starves_nobody(result, tick_us)

  share(requests_of(people, site, tick), site.access_points.size, tick_us, edit owed_us)
}

// Gives each device the data that its grant carries.
pub fn deliver(edit people: [Person], grants: [Grant], tick_us: TickLength) {
  proved require every at in 1..grants.size { grants[at - 1].device < grants[at].device }
  claim receives_grants(old people, people, grants, tick_us)
  claim every grant in grants {
    people[grant.device].speed_kbps
      == people[grant.device].data_in(grant.airtime_us, tick_us) / tick_us
  }

  claim every number, person in people {
    has_grant(grants, number) or person.speed_kbps == (old people)[number].speed_kbps
  }

  claim every number, person in people {
    identical(person.device, (old people)[number].device)
      and person.position == (old people)[number].position
  }

  prove every j in 0..grants.size {
    every i in 0..j { grants[i].device < grants[j].device }
  }

  for grant in grants { people[grant.device].receive(grant.airtime_us, tick_us) }
}

// Makes a request for each device that wants data and has some of the tick free to get it.
fn requests_of(people: [Person], site: Site, tick: Tick) -> List<Request> {
  proved require tick.start_us < tick.end_us
  claim every request in result {
    request.device < people.size
      and people[request.device].wants_airtime(tick)
      and 0 < request.wanted_us <= people[request.device].device.usable_us(tick)
  }

  claim every number, person in people {
    if person.wants_airtime(tick) {
      any request in result { request.device == number }
    }
  }

  claim has_true_groups(granted_in_full(result), people, site)
  claim every at in 1..result.size { result[at - 1].device < result[at].device }

  var requests = List<Request>(), connections = List<Connection>()
  for number, person in people {
    invariant requests.size == connections.size
    invariant every at, request in requests {
      request.device < number
        and people[request.device].wants_airtime(tick)
        and 0 < request.wanted_us <= people[request.device].device.usable_us(tick)
        and connection_of(people, request.device) == connections[at]
    }

    invariant every i in 0..number {
      if people[i].wants_airtime(tick) {
        any request in requests { request.device == i }
      }
    }

    device = person.device
    link = device.link else continue
    rate = rate_kbps(link.signal_dbm)
    needed_us = (device.habits.wanted_kbps * i128(tick.end_us - tick.start_us) + rate - 1) / rate
    wanted_us = Int(min(needed_us, i128(device.usable_us(tick))))
    if wanted_us == 0 { continue }

    requests.push(Request { device: number, rate_kbps: rate, wanted_us, groups: [] })
    radio = Radio { position: person.position, power_dbm: device.habits.power_dbm }
    connections.push(Connection { access_point: link.access_point, device: radio })
  }

  for at, groups in take find_groups(site, connections) { requests[at].groups = groups }
  requests
}
