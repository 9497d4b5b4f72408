// Walks invented wireless devices across a campus, for a program in C.
//
// Each export says `uses nothing`, so no result can depend on the clock or on real randomness.

import random
import ./model/airtime { Grant, Owed, TickLength, granted_in, starves_nobody }
import ./model/floors { Floor }
import ./model/geometry { Point, Rectangle, StoreyHeight, distance_cm }
import ./model/hogs { airtimes_in, hog_totals_us, hogs_have_most, is_verdict }
import ./model/people {
  Person, airtime_around, connection_of, deliver, grant_airtime, granted_at, groups_stay_true,
  has_grant, has_true_groups, receives_grants, rivals_are_in_own_group, weak_grants,
}
import ./model/radio { AccessPoint, Channel, Rate, Reading, Site, rate_kbps }
import ./model/roaming { Device, Gap, Habits, Tick, choose, follows_rules, keeps_margin }
import ./model/walking { Move, Walker }
import ./model/walls { Wall }

// People who start in `room` and make the same moves, each with a device that has these habits.
pub data Class { headcount: u32, habits: Habits, room: Rectangle, moves: List<Move> }

// The class's move at this position leaves earlier than the one before it.
pub data MoveOutOfOrder { move: Size }

// How one device did in the last tick.
pub data DeviceReport {
  position: Point,
  // The access point that it's attached to, if any, and how strong that is.
  link: Reading?,
  // How fast its data came, averaged over the tick.
  speed_kbps: Int,
  // All that it has received since it was added.
  received_bits: Int,
  // How often it has left a working connection after a scan that its own habits began.
  switches: Int,
  // How often it has left one after a scan that only its access point's hand-on level began.
  handed_on_moves: Int,
}

// How busy one access point was in the last tick.
pub data AccessPointReport {
  attached_devices: Int = 0,
  // The airtime of its own devices.
  airtime_us: Int = 0,
  // The airtime of its whole group, which is 0 if its own devices asked for none.
  group_airtime_us: Int = 0,
}

// A slow, distant device that's helping to use up most of a channel.
pub data Hog {
  device: Size,
  link: Reading,
  channel: Channel,
  // How far it is from its access point, height included.
  distance_cm: Int,
  // Its speed if it had the channel to itself.
  rate_kbps: Rate,
  airtime_us: Size,
  // The airtime of all the hogs in its group, or the most if it's a hog in several groups.
  together_us: Int,
  // The strongest access point where it is now, unless that's no stronger than its own.
  better: Reading?,
}

// One simulated campus.
pub type Campus {
  site: Site,
  tick_us: TickLength,
  seed: u64,
  now_us: Int = 0,
  people: List<Person> = [],
  grants: List<Grant> = [],
  owed_us: Owed = Map(),
}
  claim every group in 0..@site.access_points.size { granted_in(@grants, group) <= @tick_us }
  claim @now_us >= 0 and every person in @people { person.device.is_at(@now_us) }
  claim every person in @people { person.device.counts_match_gaps() }
  // A device is never attached to an access point that it can't hear.
  claim every person in @people {
    if person.device.link is some(link) { @site.bears_out(link, person.position) }
  }
  // Each grant is for a connected device, and fits in the time since its last gap.
  claim every grant in @grants {
    grant.device < @people.size and @people[grant.device].could_use(grant.airtime_us, @now_us)
  }
  // Nobody who asks goes without while there's a microsecond to spare.
  claim starves_nobody(@grants, @tick_us)
  // A grant's groups go by who really competes with it.
  claim has_true_groups(@grants, @people, @site)
  // A device's speed is what its grant carries, or 0 if it has none.
  claim every grant in @grants {
    person = @people[grant.device]
    person.speed_kbps == person.data_in(grant.airtime_us, @tick_us) / @tick_us
  }
  claim every number, person in @people { has_grant(@grants, number) or person.speed_kbps == 0 }
  // Only a tick changes a device, so a method that's added later can't get round the tick's claims.
  // It's proved for each method that it covers, though roam.h lists it as not proved.
  claim every method except [tick] {
    (old @people).size <= @people.size and identical(@people[..(old @people).size], old @people)
  }

// Stops if any of a class's values is out of range, as `add_class` would. Call its `try` form with
// NULL for the heap, so that a refusal loses nothing. It allocates no memory.
export fn check_class(_class: Class) uses nothing {
  // C's arguments are tested against their types on the way in, which leaves nothing to do here.
}

// Does the same for a point that's to be surveyed.
export fn check_point(_point: Point) uses nothing {}

// Makes a campus that has no devices yet. It keeps its own copy of the walls, floors and access
// points. The seed decides where people sit, when they leave and how fast they walk.
export fn Campus.new(
  walls: [Wall],
  floors: [Floor],
  storey_height_cm: StoreyHeight,
  access_points: [AccessPoint],
  tick_us: TickLength,
  seed: u64,
) -> Campus uses nothing {
  claim result.site.has_walls(walls) and result.site.has_floors(floors)
  claim result.site.storey_height_cm == storey_height_cm
  claim result.site.access_points == access_points
  claim result.tick_us == tick_us and result.now_us == 0 and result.people.is_empty()

  Campus { site: Site(walls, floors, storey_height_cm, access_points), tick_us, seed }
}

// Invents a class's devices, and returns the number of the first. The others follow it in order.
// A class that's added late appears wherever its moves would have taken it by now.
export fn Campus.add_class(edit self, class: Class) -> Size fails MoveOutOfOrder uses nothing {
  // It's refused just if a move leaves earlier than the one before it.
  claim fails == any move in 1..class.moves.size {
    class.moves[move].leaves_at_us < class.moves[move - 1].leaves_at_us
  }

  // Nothing that's already there changes, and each new device starts afresh with the class's
  // habits.
  claim identical(self, Campus { ..old self, people: @people })
  claim @people.size == old @people.size + if succeeds { class.headcount } else { 0 }
  claim every number, person in @people {
    if number < old @people.size {
      identical(person, (old @people)[number])
    } else {
      person.device == Device(class.habits) and person.received == 0
    }
  }

  for move in 1..class.moves.size {
    if class.moves[move].leaves_at_us < class.moves[move - 1].leaves_at_us {
      fail MoveOutOfOrder { move }
    }
  }

  first = @people.size
  for number in first..first + class.headcount {
    // Each person has their own stream, so changing one class's moves doesn't disturb the others.
    var rng = random.stream(@seed, number)
    walker = Walker(class.room, class.moves, @site.storey_height_cm, edit rng)
    @people.push(Person(walker, class.habits, @now_us))
  }

  first
}

// Simulates the next tick. People stay where they were at its start until it's over.
export fn Campus.tick(edit self) uses nothing {
  // A device leaves a working connection only for one that beat it by its margin in its last scan.
  claim @people.size == old @people.size
  claim every number, person in @people {
    keeps_margin((old @people)[number].device, person.device, @site, person.position)
  }

  // The site and each device's habits stay as they are, and the clock moves on by one tick.
  claim identical(@site, old @site) and @tick_us == old @tick_us
  claim every number, person in @people {
    person.device.habits == (old @people)[number].device.habits
  }

  claim @now_us == old @now_us + @tick_us

  // Each device scans, moves and joins when it should, and all its time cut off is reported as a
  // gap.
  spec this_tick = Tick { start_us: old @now_us, end_us: old @now_us + old @tick_us }
  claim every number, person in @people {
    follows_rules((old @people)[number].device, person.device, @site, person.position, this_tick)
  }

  // Each device that wants data, and has some of the tick free, has a grant that fits in that time.
  claim every number, person in @people {
    if person.wants_airtime(this_tick) { has_grant(@grants, number) }
  }

  claim every grant in @grants {
    grant.airtime_us <= @people[grant.device].device.usable_us(this_tick)
  }

  // It receives what its grant carries, and nothing else.
  claim receives_grants(old @people, @people, @grants, @tick_us)

  // No device gets two grants.
  claim every at in 1..@grants.size { @grants[at - 1].device < @grants[at].device }

  tick = Tick { start_us: @now_us, end_us: @now_us + @tick_us }
  for number, edit person in @people {
    invariant every i in 0..number {
      follows_rules(
        (old @people)[i].device,
        @people[i].device,
        @site,
        @people[i].position,
        this_tick,
      )
    }

    person.roam(@site, tick)
  }

  @grants = grant_airtime(@people, @site, tick, @tick_us, edit @owed_us)
  spec roamed = @people
  deliver(edit @people, @grants, @tick_us)
  proof groups_stay_true(@grants, roamed, @people, @site)
  @now_us = tick.end_us
}

// Returns how much time has been simulated.
export fn Campus.elapsed_us(self) -> Int uses nothing { @now_us }

// Reports on each device, in order of their numbers.
export fn Campus.devices(self) -> List<DeviceReport> uses nothing {
  claim result.size == @people.size
  claim every number, report in result {
    person = @people[number]
    (report.position, report.link) == (person.position, person.device.link)
      and report.speed_kbps == person.speed_kbps
      and report.received_bits == person.received / 1_000
      and report.switches == person.device.switches
      and report.handed_on_moves == person.device.handed_on_moves
  }

  // If a device's joins take time, each move that's counted is one of its gaps.
  claim every number, report in result {
    device = @people[number].device
    if device.habits.join_us > 0 {
      report.switches == device.all_gaps().count(gap => gap.cause == :switched)
        and report.handed_on_moves == device.all_gaps().count(gap => gap.cause == :handed_on)
    }
  }

  // A device's speed is no more than its signal could have carried since its last gap.
  claim every number, report in result {
    if report.link is some(link) {
      every gap in @people[number].device.all_gaps() {
        report.speed_kbps * @tick_us <= rate_kbps(link.signal_dbm) * (@now_us - gap.end_us)
      }
    } else {
      report.speed_kbps == 0
    }
  }

  @people.map(person => DeviceReport {
    position: person.position,
    link: person.device.link,
    speed_kbps: person.speed_kbps,
    received_bits: Int(person.received / 1_000),
    switches: person.device.switches,
    handed_on_moves: person.device.handed_on_moves,
  })
}

// Reports on each access point, in order of their numbers.
export fn Campus.access_points(self) -> List<AccessPointReport> uses nothing {
  claim result.size == @site.access_points.size
  claim every number, report in result {
    report.attached_devices == @people.count(person => person.is_attached_to(number))
      and report.airtime_us == granted_at(@grants, @people, number)
      and report.group_airtime_us == granted_in(@grants, number)
  }

  var reports = List.filled(@site.access_points.size, AccessPointReport {})
  for person in @people {
    if person.device.link is some(link) { reports[link.access_point].attached_devices += 1 }
  }

  for at, grant in @grants {
    reports[@people[grant.device].link().access_point].airtime_us += grant.airtime_us
    for i, group in grant.groups {
      invariant every number, report in reports {
        report.group_airtime_us
          == granted_in(@grants[..at], number)
            + if grant.groups[..i].has(number) { grant.airtime_us } else { 0 }
      }

      reports[group].group_airtime_us += grant.airtime_us
    }
  }

  reports
}

// Lists the last tick's airtime for each device that asked for some, in order of their numbers.
export fn Campus.grants(self) -> List<Grant> uses nothing {
  claim every group in 0..@site.access_points.size { granted_in(result, group) <= @tick_us }
  claim result == @grants

  // A device and all that compete with it never have more than the tick between them.
  claim every grant in result {
    connection_of(@people, grant.device) is some(own)
      and grant.groups.has(own.access_point)
      and airtime_around(own, result, @people, @site) <= @tick_us
  } by {
    rivals_are_in_own_group(grant, @grants, @people, @site)
  }

  @grants
}

// Lists the weak devices that had most of a channel in the last tick, with the most airtime first.
// A weak one has a signal of `weak_dbm` or less, and -75 is a fair value. In each group, they're
// taken, most airtime first, until they have more than half of the tick. If they ever do, its hogs
// are all its weak devices that have at least a tenth of the airtime of the last one taken.
export fn Campus.hogs(self, weak_dbm: Int) -> List<Hog> uses nothing {
  // A device is listed just if it's a hog in one of its groups, so nobody is blamed whose airtime
  // is dwarfed by that of the weak devices that fill the channel.
  spec all_weak = weak_grants(@grants, @people, weak_dbm)
  claim every hog in result {
    any grant in all_weak {
      hog.device == grant.device
        and hog.airtime_us == grant.airtime_us
        and is_verdict(hog.together_us, grant, all_weak, @tick_us)
    }
  }

  claim every grant in all_weak {
    is_verdict(none, grant, all_weak, @tick_us) or any hog in result { hog.device == grant.device }
  }

  // If a group's weak devices have more than half of the tick, then so do its hogs alone.
  claim every group in 0..@site.access_points.size {
    hogs_have_most(airtimes_in(all_weak, group), @tick_us)
  }

  weak = @grants.filter(grant => @people[grant.device].link().signal_dbm <= weak_dbm)
  prove weak == all_weak
  var hogs = List<Hog>()
  for at, total_us in hog_totals_us(weak, @site.access_points.size, @tick_us) {
    invariant every hog in hogs {
      any grant in weak {
        hog.device == grant.device
          and hog.airtime_us == grant.airtime_us
          and is_verdict(hog.together_us, grant, weak, @tick_us)
      }
    }

    invariant every grant in weak[..at] {
      is_verdict(none, grant, weak, @tick_us) or any hog in hogs { hog.device == grant.device }
    }

    if total_us is some(together_us) { hogs.push(@describe_hog(weak[at], together_us)) }
  }

  hogs.sort_by(hog => -hog.airtime_us)
  hogs
}

fn Campus.describe_hog(self, grant: Grant, together_us: Int) -> Hog {
  person = @people[grant.device]
  link = person.link()
  own = @site.access_points[link.access_point]
  Hog {
    device: grant.device,
    link,
    channel: own.channel,
    distance_cm: distance_cm(own.position, person.position, @site.storey_height_cm).round().to_int()
      else panic("a distance on the campus fits in an Int"),
    rate_kbps: rate_kbps(link.signal_dbm),
    airtime_us: grant.airtime_us,
    together_us,
    better: choose(@site.scan(person.position), link.access_point, margin_db: 0),
  }
}

// Lists what a device heard in its latest scan, or returns none if there's no such device.
export fn Campus.last_scan(self, device: Int) -> List<Reading>? uses nothing {
  claim result == @people.get(device)?.device.last_scan

  (try @people.get(device)).device.last_scan
}

// Lists a device's connection gaps so far, oldest first, or returns none if there's no such device.
export fn Campus.gaps(self, device: Int) -> List<Gap>? uses nothing {
  claim if @people.get(device) is some(person) {
    result is some(gaps) and gaps == person.device.all_gaps()
  } else {
    result is none
  }

  (try @people.get(device)).device.gaps()
}

// Lists the access points that a device would hear at a position, in order of their numbers.
export fn Campus.survey(self, position: Point) -> List<Reading> uses nothing {
  claim @site.is_survey(result, position)

  @site.scan(position)
}
