// Walks invented wireless devices across a campus, for a program in C.

import random
import ./model/plane { Area, Point }
import ./model/radio { AccessPoint, Reading, Site }
import ./model/roaming { Device, Gap, Habits, Tick, keeps_margin }
import ./model/walking { Move, Walker }
import ./model/walls { Wall }

// The length of a tick in microseconds, up to an hour.
pub type TickLength = Int where 1 <= it <= 3_600_000_000

// People who start in `room` and make the same moves, each with a device that has these habits.
pub data Class { headcount: u32, habits: Habits, room: Area, moves: List<Move> }

// The class's move at this position leaves earlier than the one before it.
pub data MoveOutOfOrder { move: Size }

// How one device did in the last tick.
pub data DeviceReport {
  position: Point,
  // The access point that it's attached to, if any, and how strong that is.
  link: Reading?,
}

type Person { walker: Walker, position: Point, device: Device }

// One simulated campus.
pub type Campus {
  site: Site,
  tick_us: TickLength,
  seed: u64,
  now_us: Int = 0,
  people: List<Person> = [],
}

// Makes a campus that has no devices yet. It keeps its own copy of the walls and access points.
// The seed decides where people sit, when they leave and how fast they walk.
export fn Campus.new(
  walls: [Wall],
  access_points: [AccessPoint],
  tick_us: TickLength,
  seed: u64,
) -> Campus {
  Campus { site: Site(walls, access_points), tick_us, seed }
}

// Invents a class's devices, and returns the number of the first. The others follow it in order.
// A class that's added late appears wherever its moves would have taken it by now.
export fn Campus.add_class(edit self, class: Class) -> Size fails MoveOutOfOrder {
  for move in 1..class.moves.size {
    if class.moves[move].leaves_at_us < class.moves[move - 1].leaves_at_us {
      fail MoveOutOfOrder { move }
    }
  }

  first = @people.size
  for number in first..first + class.headcount {
    // Each person has their own stream, so changing one class's moves doesn't disturb the others.
    var rng = random.stream(@seed, number)
    var walker = Walker(class.room, class.moves, edit rng)
    position = walker.walk_until(@now_us)
    @people.push(Person { walker, position, device: Device(class.habits) })
  }

  first
}

// Simulates the next tick. People stay where they were at its start until it's over.
export fn Campus.tick(edit self) {
  // A device leaves a working connection only for one that beat it by its margin in its last scan.
  claim @people.size == old @people.size
  claim every number, person in @people {
    keeps_margin((old @people)[number].device, person.device, @site, person.position)
  }

  tick = Tick { start_us: @now_us, end_us: @now_us + @tick_us }
  for edit person in @people {
    person.position = person.walker.walk_until(tick.start_us)
    person.device.roam(@site, person.position, tick)
  }

  @now_us = tick.end_us
}

// Returns how much time has been simulated.
export fn Campus.elapsed_us(self) -> Int { @now_us }

// Reports on each device, in order of their numbers.
export fn Campus.devices(self) -> List<DeviceReport> {
  @people.map(person => DeviceReport { position: person.position, link: person.device.link })
}

// Lists what a device heard in its latest scan, or returns none if there's no such device.
export fn Campus.last_scan(self, device: Int) -> List<Reading>? {
  (try @people.get(device)).device.last_scan
}

// Lists a device's connection gaps so far, oldest first, or returns none if there's no such device.
export fn Campus.gaps(self, device: Int) -> List<Gap>? { (try @people.get(device)).device.gaps() }

// Lists the access points that a device would hear at a position, in order of their numbers.
export fn Campus.survey(self, position: Point) -> List<Reading> { @site.scan(position) }
