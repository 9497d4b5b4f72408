// Why working a cell at a time, and skipping those that are far apart, misses no competing pair.

part of groups

spec fn Radio.fits(self, bounds: Area, loudest_dbm: Power) -> Bool {
  bounds.holds(@position) and @power_dbm <= loudest_dbm
}

spec fn Cell.bounds_its_radios(self) -> Bool {
  @base.fits(@bounds, @loudest_dbm)
    and every device in @devices { device.fits(@bounds, @loudest_dbm) }
}

// Whether a cell has its access point's radio, and just those of the connections that belong to it.
spec fn Cell.describes(self, connections: [Connection], site: Site) -> Bool {
  source = site.access_points.get(@access_point) else return false
  @channel == source.channel
    and @base == Radio { position: source.position, power_dbm: source.power_dbm }
    and @bounds_its_radios()
    and @devices.size == @connections.size
    and every at, number in @connections {
      number < connections.size
        and connections[number].access_point == @access_point
        and connections[number].device == @devices[at]
    }
    and every number, connection in connections {
      connection.access_point != @access_point or @connections.has(number)
    }
}

spec fn Cell.has_in_earshot(self, outsider: Radio, site: Site) -> Bool {
  in_earshot(@base, outsider, @channel, site)
    or any device in @devices { in_earshot(device, outsider, @channel, site) }
}

// Whether the connection of one of the other cell's devices competes with one of this cell's.
spec fn Cell.competes_with(self, other: Cell, device: Radio, site: Site) -> Bool {
  channels_overlap(@channel, other.channel)
    and (other.access_point == @access_point
      or @has_in_earshot(other.base, site)
      or @has_in_earshot(device, site))
}

proof fn earshot_is_mutual(a: Radio, a_channel: Channel, b: Radio, b_channel: Channel, site: Site) {
  require channels_overlap(a_channel, b_channel)
  claim either_hears(a, a_channel, b, b_channel, site) == in_earshot(a, b, a_channel, site)

  spec louder_dbm = max(a.power_dbm, b.power_dbm)
  the_louder_is_heard(site, a.position, b.position, a_channel, a_channel, a.power_dbm, louder_dbm)
  the_louder_is_heard(site, b.position, a.position, b_channel, a_channel, b.power_dbm, louder_dbm)
  the_louder_is_heard(site, a.position, b.position, a_channel, b_channel, louder_dbm, louder_dbm)
}

proof fn cells_decide_groups(
  cell: Cell,
  other: Cell,
  at: Int,
  connections: [Connection],
  site: Site,
) {
  require cell.describes(connections, site), other.describes(connections, site)
  require not cell.devices.is_empty(), 0 <= at < other.devices.size
  claim belongs_in(cell.access_point, connections[other.connections[at]], connections, site)
    == cell.competes_with(other, other.devices[at], site)

  spec one = connections[other.connections[at]]
  prove every own in connections {
    if own.access_point == cell.access_point {
      compete(own, one, site)
        == (channels_overlap(cell.channel, other.channel)
          and (other.access_point == cell.access_point
            or in_earshot(cell.base, other.base, cell.channel, site)
            or in_earshot(own.device, other.base, cell.channel, site)
            or in_earshot(cell.base, one.device, cell.channel, site)
            or in_earshot(own.device, one.device, cell.channel, site)))
    }
  } by {
    if channels_overlap(cell.channel, other.channel) {
      earshot_is_mutual(cell.base, cell.channel, other.base, other.channel, site)
      earshot_is_mutual(own.device, cell.channel, other.base, other.channel, site)
      earshot_is_mutual(cell.base, cell.channel, one.device, other.channel, site)
      earshot_is_mutual(own.device, cell.channel, one.device, other.channel, site)
    }
  }
}

proof fn earshot_is_within_reach(
  cell: Cell,
  own: Radio,
  outsider: Radio,
  area: Area,
  power_dbm: Power,
  site: Site,
) {
  require own.fits(cell.bounds, cell.loudest_dbm), outsider.fits(area, power_dbm)
  claim if in_earshot(own, outsider, cell.channel, site) { cell.may_hear(area, power_dbm, site) }

  // The cell's loudest radio reaches at least as far, and its bounds are at least as near.
  louder_reaches_further(
    cell.channel,
    max(own.power_dbm, outsider.power_dbm),
    max(cell.loudest_dbm, power_dbm),
  )
  areas_are_no_further(
    own.position,
    cell.bounds,
    outsider.position,
    area,
    reach_cm(cell.channel, max(own.power_dbm, outsider.power_dbm)),
    reach_cm(cell.channel, max(cell.loudest_dbm, power_dbm)),
    site.storey_height_cm,
  )
}

proof fn areas_are_no_further(
  a: Point,
  a_area: Area,
  b: Point,
  b_area: Area,
  near_cm: u32,
  far_cm: u32,
  storey_height_cm: StoreyHeight,
) {
  require a_area.holds(a), b_area.holds(b), near_cm <= far_cm
  claim if distance_squared(a, b, storey_height_cm) <= near_cm * near_cm {
    a_area.is_within(far_cm, b_area, storey_height_cm)
  }

  spec storeys =
    max(max(a_area.low.storey - b_area.high.storey, b_area.low.storey - a_area.high.storey), 0)
  shorter_has_smaller_square(
    max(max(a_area.low.x_cm - b_area.high.x_cm, b_area.low.x_cm - a_area.high.x_cm), 0),
    b.x_cm - a.x_cm,
  )
  shorter_has_smaller_square(
    max(max(a_area.low.y_cm - b_area.high.y_cm, b_area.low.y_cm - a_area.high.y_cm), 0),
    b.y_cm - a.y_cm,
  )
  shorter_has_smaller_square(storeys * storey_height_cm, (b.storey - a.storey) * storey_height_cm)
}

proof fn shorter_has_smaller_square(short: Int, long: Int) {
  require 0 <= short <= long.abs()
  claim short * short <= long * long
}

proof fn quick_test_is_safe(cell: Cell, outsider: Radio, area: Area, power_dbm: Power, site: Site) {
  require cell.bounds_its_radios(), outsider.fits(area, power_dbm)
  claim if cell.has_in_earshot(outsider, site) { cell.may_hear(area, power_dbm, site) }

  earshot_is_within_reach(cell, cell.base, outsider, area, power_dbm, site)
  prove every own in cell.devices {
    if in_earshot(own, outsider, cell.channel, site) { cell.may_hear(area, power_dbm, site) }
  } by {
    earshot_is_within_reach(cell, own, outsider, area, power_dbm, site)
  }
}

proof fn far_cells_dont_compete(cell: Cell, other: Cell, connections: [Connection], site: Site) {
  require cell.describes(connections, site), other.describes(connections, site)
  require not cell.may_hear(other.bounds, other.loudest_dbm, site)
  claim every device in other.devices { not cell.competes_with(other, device, site) }

  quick_test_is_safe(cell, other.base, other.bounds, other.loudest_dbm, site)
}
