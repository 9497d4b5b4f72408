// Finds which connections have to share airtime.
//
// An access point and its busy devices make a cell. Each cell has a group, which goes by the access
// point's number, and holds every connection that has an end in earshot of a radio in the cell.

part proofs/groups

import ./geometry { Area, Point, StoreyHeight, distance_squared, span }
import ./radio {
  Channel, Power, Site, channels_overlap, louder_reaches_further, reach_cm, the_louder_is_heard,
}

pub data Radio { position: Point, power_dbm: Power }

// A device that has data to move, and the access point that it's attached to.
pub data Connection { access_point: Size, device: Radio }

// Whether either radio can hear the other, when each sends on its own channel.
spec fn either_hears(
  a: Radio,
  a_channel: Channel,
  b: Radio,
  b_channel: Channel,
  site: Site,
) -> Bool {
  opaque

  site.signal_between(a.position, b.position, a_channel, a.power_dbm) is not none
    or site.signal_between(b.position, a.position, b_channel, b.power_dbm) is not none
}

// Whether two connections can't both use the air at once. That's so if they have the same access
// point, or if their channels overlap and an end of one is in earshot of an end of the other.
pub spec fn compete(one: Connection, other: Connection, site: Site) -> Bool {
  opaque

  if one.access_point == other.access_point { return true }
  a = site.access_points.get(one.access_point) else return false
  b = site.access_points.get(other.access_point) else return false
  (a_base, b_base) = (
    Radio { position: a.position, power_dbm: a.power_dbm },
    Radio { position: b.position, power_dbm: b.power_dbm },
  )
  -4 < a.channel - b.channel < 4
    and (either_hears(a_base, a.channel, b_base, b.channel, site)
      or either_hears(one.device, a.channel, b_base, b.channel, site)
      or either_hears(a_base, a.channel, other.device, b.channel, site)
      or either_hears(one.device, a.channel, other.device, b.channel, site))
}

// Whether a connection competes with one of an access point's own.
pub spec fn belongs_in(group: Int, one: Connection, connections: [Connection], site: Site) -> Bool {
  any own in connections { own.access_point == group and compete(own, one, site) }
}

// `connections` are positions in the list that was given, and `devices` has the radio of each.
type Cell {
  access_point: Size,
  channel: Channel,
  base: Radio,
  // Where all of its radios are, and the power of the loudest.
  bounds: Area,
  loudest_dbm: Power,
  devices: List<Radio> = [],
  connections: List<Size> = [],
}

// Returns the groups that each connection is in, in order of their numbers.
pub fn find_groups(site: Site, connections: [Connection]) -> List<List<Size>> {
  claim result.size == connections.size
  claim every at, groups in result {
    every group: Size {
      groups.has(group) == belongs_in(group, connections[at], connections, site)
    }
  }

  cells = busy_cells(site, connections)
  var groups = List.filled(connections.size, List<Size>())
  for done, cell in cells {
    invariant every at, own in groups {
      every group: Size {
        own.has(group)
          == (belongs_in(group, connections[at], connections, site)
            and any i in 0..done { cells[i].access_point == group })
      }
    }

    spec before = groups
    for met, other in cells {
      invariant every at, own in groups {
        every group: Size {
          own.has(group)
            == (before[at].has(group)
              or (group == cell.access_point
                and belongs_in(group, connections[at], connections, site)
                and any i in 0..met { cells[i].access_point == connections[at].access_point }))
        }
      }

      cell.add_rivals(other, edit groups, site, proof_only(connections))
    }
  }

  groups
}

// Puts each of the other cell's connections in this cell's group, if it competes.
fn Cell.add_rivals(
  self,
  other: Cell,
  edit groups: [List<Size>],
  site: Site,
  connections: ProofOnly<List<Connection>>,
) {
  proved require @describes(connections, site)
    and other.describes(connections, site)
    and not @devices.is_empty()
  proved require groups.size == connections.size
  claim every at, own in groups {
    every group: Size {
      own.has(group)
        == ((old groups)[at].has(group)
          or (group == @access_point
            and connections[at].access_point == other.access_point
            and belongs_in(group, connections[at], connections, site)))
    }
  }

  prove every at in 0..other.devices.size {
    belongs_in(@access_point, connections[other.connections[at]], connections, site)
      == @competes_with(other, other.devices[at], site)
  } by {
    cells_decide_groups(self, other, at, connections, site)
  }

  if not channels_overlap(@channel, other.channel) { return }
  if not @may_hear(other.bounds, other.loudest_dbm, site) {
    proof far_cells_dont_compete(self, other, connections, site)
    return
  }

  is_all_heard = other.access_point == @access_point or @hears(other.base, site)
  for at, device in other.devices {
    invariant every number, own in groups {
      every group: Size {
        own.has(group)
          == ((old groups)[number].has(group)
            or (group == @access_point
              and other.connections[..at].has(number)
              and belongs_in(group, connections[number], connections, site)))
      }
    }

    if is_all_heard or @hears(device, site) { groups[other.connections[at]].push(@access_point) }
  }
}

fn busy_cells(site: Site, connections: [Connection]) -> List<Cell> {
  claim every cell in result {
    cell.describes(connections, site) and not cell.devices.is_empty()
  }

  claim every connection in connections {
    any cell in result { cell.access_point == connection.access_point }
  }

  var cells = List<Cell>()
  for access_point, source in site.access_points {
    invariant cells.size == access_point

    base = Radio { position: source.position, power_dbm: source.power_dbm }
    bounds = base.spot()
    cells.push(Cell {
      access_point,
      channel: source.channel,
      base,
      bounds,
      loudest_dbm: base.power_dbm,
    })
  }

  for at, connection in connections {
    invariant every number, cell in cells {
      cell.access_point == number and cell.describes(connections[..at], site)
    }

    invariant every i in 0..at {
      connections[i].access_point < cells.size
        and not cells[connections[i].access_point].devices.is_empty()
    }

    edit cell = cells[connection.access_point]
    cell.devices.push(connection.device)
    cell.connections.push(at)
    cell.bounds = cell.bounds.union(connection.device.spot())
    cell.loudest_dbm = max(cell.loudest_dbm, connection.device.power_dbm)
  }

  cells.retain(cell => not cell.devices.is_empty())
  cells
}

fn Radio.spot(self) -> Area { span(@position, @position) }

// This is a quick test, which is only false if no radio that's in `area` could be in earshot.
fn Cell.may_hear(self, area: Area, power_dbm: Power, site: Site) -> Bool {
  @bounds.is_within(reach_cm(@channel, max(@loudest_dbm, power_dbm)), area, site.storey_height_cm)
}

fn Cell.hears(self, outsider: Radio, site: Site) -> Bool {
  proved require @bounds_its_radios()
  claim result == @has_in_earshot(outsider, site)

  proof quick_test_is_safe(self, outsider, outsider.spot(), outsider.power_dbm, site)
  if not @may_hear(outsider.spot(), outsider.power_dbm, site) { return false }
  in_earshot(@base, outsider, @channel, site)
    or @devices.any(device => in_earshot(device, outsider, @channel, site))
}

// Two radios compete if either can hear the other, so the louder one decides.
fn in_earshot(a: Radio, b: Radio, channel: Channel, site: Site) -> Bool {
  site.signal_between(a.position, b.position, channel, max(a.power_dbm, b.power_dbm)) is not none
}
