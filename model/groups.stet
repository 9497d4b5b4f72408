// Finds which connections have to share airtime.
//
// An access point and its busy devices make a cell. Each cell has a group, which goes by the access
// point's number, and holds every connection that has an end in earshot of a radio in the cell.

import ./plane { Area, Point, span }
import ./radio { Channel, Power, Site, channels_overlap, reach_cm }

pub data Radio { position: Point, power_dbm: Power }

// A device that has data to move, and the access point that it's attached to.
pub data Connection { access_point: Size, device: Radio }

// `connections` are positions in the list that was given, and `devices` has the radio of each.
type Cell {
  access_point: Size,
  channel: Channel,
  base: Radio,
  // Where all of its radios are, and the power of the loudest.
  bounds: Area,
  loudest_dbm: Power,
  devices: List<Radio> = [],
  connections: List<Size> = [],
}

// Returns the groups that each connection is in, in order of their numbers.
pub fn find_groups(site: Site, connections: [Connection]) -> List<List<Size>> {
  cells = busy_cells(site, connections)
  var groups = List.filled(connections.size, List<Size>())
  for cell in cells {
    for other in cells {
      if not channels_overlap(cell.channel, other.channel) { continue }
      if not cell.may_hear(other.bounds, other.loudest_dbm) { continue }

      is_all_heard = other.access_point == cell.access_point or cell.hears(other.base, site)
      for at, device in other.devices {
        if is_all_heard or cell.hears(device, site) {
          groups[other.connections[at]].push(cell.access_point)
        }
      }
    }
  }

  groups
}

fn busy_cells(site: Site, connections: [Connection]) -> List<Cell> {
  var cells = List<Cell>()
  for access_point, source in site.access_points {
    base = Radio { position: source.position, power_dbm: source.power_dbm }
    bounds = base.spot()
    cells.push(Cell {
      access_point,
      channel: source.channel,
      base,
      bounds,
      loudest_dbm: base.power_dbm,
    })
  }

  for at, connection in connections {
    edit cell = cells[connection.access_point]
    cell.devices.push(connection.device)
    cell.connections.push(at)
    cell.bounds = cell.bounds.union(connection.device.spot())
    cell.loudest_dbm = max(cell.loudest_dbm, connection.device.power_dbm)
  }

  cells.retain(cell => not cell.devices.is_empty())
  cells
}

fn Radio.spot(self) -> Area { span(@position, @position) }

// This is a quick test, which is only false if no radio that's in `area` could be in earshot.
fn Cell.may_hear(self, area: Area, power_dbm: Power) -> Bool {
  @bounds.is_within(reach_cm(@channel, max(@loudest_dbm, power_dbm)), area)
}

fn Cell.hears(self, outsider: Radio, site: Site) -> Bool {
  if not @may_hear(outsider.spot(), outsider.power_dbm) { return false }
  in_earshot(@base, outsider, @channel, site)
    or @devices.any(device => in_earshot(device, outsider, @channel, site))
}

// Two radios compete if either can hear the other, so the louder one decides.
fn in_earshot(a: Radio, b: Radio, channel: Channel, site: Site) -> Bool {
  site.signal_between(a.position, b.position, channel, max(a.power_dbm, b.power_dbm)) is not none
}
