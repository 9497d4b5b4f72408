// The terms that claims about people and their grants are written in. None of this is run.

part of people

// Returns a device's place on the air, or none if it isn't attached.
pub spec fn connection_of(people: [Person], device: Int) -> Connection? {
  person = try people.get(device)
  radio = Radio { position: person.position, power_dbm: person.device.habits.power_dbm }
  Connection { access_point: (try person.device.link).access_point, device: radio }
}

// Whether one device uses the access point that a group is named for, and competes with another.
spec fn draws_into(group: Int, one: Connection?, other: Connection?, site: Site) -> Bool {
  one is some(own)
    and own.access_point == group
    and other is some(rival)
    and compete(own, rival, site)
}

// Whether each grant is in the group of each device that it competes with, and in no other.
pub spec fn has_true_groups(grants: [Grant], people: [Person], site: Site) -> Bool {
  opaque

  every grant in grants {
    every group: Size {
      grant.groups.has(group) == any own in grants {
        draws_into(
          group,
          connection_of(people, own.device),
          connection_of(people, grant.device),
          site,
        )
      }
    }
  }
}

// Returns the grants that requests would get if there were time for them all.
spec fn granted_in_full(requests: [Request]) -> [Grant] {
  requests.map(it => Grant { device: it.device, airtime_us: it.wanted_us, groups: it.groups })
}

// Returns the airtime of all the devices that compete with a connection, whatever groups they name.
pub spec fn airtime_around(own: Connection, grants: [Grant], people: [Person], site: Site) -> Int {
  grants.sum(grant => {
    if connection_of(people, grant.device) is some(rival) and compete(own, rival, site) {
      grant.airtime_us
    } else {
      0
    }
  })
}

// Whether a device is attached and isn't in a gap, and has been out of one for at least this long.
pub spec fn Person.could_use(self, airtime_us: Int, now_us: Int) -> Bool {
  @device.link is not none
    and @device.open_gap is none
    and every gap in @device.all_gaps() { airtime_us <= now_us - gap.end_us }
}

pub spec fn Person.wants_airtime(self, tick: Tick) -> Bool {
  @device.habits.wanted_kbps > 0 and @device.usable_us(tick) > 0
}

pub spec fn has_grant(grants: [Grant], device: Int) -> Bool {
  any grant in grants { grant.device == device }
}

// Returns the thousandths of a bit that some airtime carries, up to what the device wants in a
// tick.
pub spec fn Person.data_in(self, airtime_us: Int, tick_us: Int) -> Int {
  link = @device.link else return 0
  min(airtime_us * rate_kbps(link.signal_dbm), @device.habits.wanted_kbps * tick_us)
}

// Whether each device has received what its grant carries, and those with no grant have had
// nothing.
pub spec fn receives_grants(
  before: [Person],
  after: [Person],
  grants: [Grant],
  tick_us: Int,
) -> Bool {
  before.size == after.size
    and every grant in grants {
      after.get(grant.device) is some(person)
        and person.received
          == before[grant.device].received + person.data_in(grant.airtime_us, tick_us)
    }
    and every number, person in after {
      has_grant(grants, number) or person.received == before[number].received
    }
}

pub spec fn Person.is_attached_to(self, access_point: Int) -> Bool {
  @device.link is some(link) and link.access_point == access_point
}

// Returns the airtime of an access point's own devices.
pub spec fn granted_at(grants: [Grant], people: [Person], access_point: Int) -> Int {
  grants.sum(
    grant => if people.get(grant.device) is some(person) and person.is_attached_to(access_point) {
      grant.airtime_us
    } else {
      0
    }
  )
}

// Lists the grants of the devices whose signal is `weak_dbm` or less.
pub spec fn weak_grants(grants: [Grant], people: [Person], weak_dbm: Int) -> [Grant] {
  grants.filter(
    grant => people.get(grant.device) is some(person)
      and person.device.link is some(link)
      and link.signal_dbm <= weak_dbm
  )
}
