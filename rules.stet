// The terms that the campus's claims are written in. None of this is run.

part of roam

// Returns a device's place on the air, or none if it isn't attached.
spec fn connection_of(people: [Person], device: Int) -> Connection? {
  person = try people.get(device)
  radio = Radio { position: person.position, power_dbm: person.device.habits.power_dbm }
  Connection { access_point: (try person.device.link).access_point, device: radio }
}

// Whether one device uses the access point that a group is named for, and competes with another.
spec fn draws_into(group: Int, one: Connection?, other: Connection?, site: Site) -> Bool {
  one is some(own)
    and own.access_point == group
    and other is some(rival)
    and compete(own, rival, site)
}

// Whether each grant is in the group of each device that it competes with, and in no other.
spec fn has_true_groups(grants: [Grant], people: [Person], site: Site) -> Bool {
  opaque

  every grant in grants {
    every group: Size {
      grant.groups.has(group) == any own in grants {
        draws_into(
          group,
          connection_of(people, own.device),
          connection_of(people, grant.device),
          site,
        )
      }
    }
  }
}

// Returns the airtime of all the devices that compete with a connection, whatever groups they name.
spec fn airtime_around(own: Connection, grants: [Grant], people: [Person], site: Site) -> Int {
  grants.sum(grant => {
    if connection_of(people, grant.device) is some(rival) and compete(own, rival, site) {
      grant.airtime_us
    } else {
      0
    }
  })
}

// Whether a device is attached to one of the site's access points, and isn't in a gap.
spec fn is_connected(device: Device, site: Site) -> Bool {
  device.link is some(link)
    and link.access_point < site.access_points.size
    and device.open_gap is none
}

spec fn Person.wants_airtime(self, tick: Tick) -> Bool {
  @device.habits.wanted_kbps > 0 and @device.usable_us(tick) > 0
}
