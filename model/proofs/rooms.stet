// Why a path leaves a room by the face that it reaches first, and by no other.

part of rooms

// Along each axis, how far a path goes and how far it is to the face that it's heading for. `z` is
// in half storeys, so its face is always 1 away.
spec data Exits { x: Int, to_x: Int, is_west: Bool, y: Int, to_y: Int, is_north: Bool, z: Int }

spec fn exits(room: Rectangle, a: Point, b: Point) -> Exits {
  (is_west, is_north) = (b.x_cm <= a.x_cm, b.y_cm >= a.y_cm)
  Exits {
    x: (b.x_cm - a.x_cm).abs(),
    to_x: if is_west { a.x_cm - room.low.x_cm } else { room.high.x_cm - a.x_cm },
    is_west,
    y: (b.y_cm - a.y_cm).abs(),
    to_y: if is_north { room.high.y_cm - a.y_cm } else { a.y_cm - room.low.y_cm },
    is_north,
    z: 2 * (b.storey - a.storey).abs(),
  }
}

// The nudge settles a tie.
spec fn is_sooner(time: Int, other: Int, wins_ties: Bool) -> Bool {
  time < other or (time == other and wins_ties)
}

spec fn Exits.passes_x(self) -> Bool { is_sooner(@to_x, @x, @is_west) }

spec fn Exits.passes_y(self) -> Bool { is_sooner(@to_y, @y, @is_north) }

spec fn Exits.x_beats_y(self) -> Bool { is_sooner(@to_x * @y, @to_y * @x, not @is_north) }

spec fn Exits.x_beats_z(self) -> Bool { is_sooner(@to_x * @z, @x, @is_west) }

spec fn Exits.y_beats_z(self) -> Bool { is_sooner(@to_y * @z, @y, @is_north) }

spec fn Exits.is_by_x(self) -> Bool { @passes_x() and @x_beats_y() and @x_beats_z() }

spec fn Exits.is_by_y(self) -> Bool { @passes_y() and not @x_beats_y() and @y_beats_z() }

spec fn Exits.is_by_z(self) -> Bool { @z > 0 and not @x_beats_z() and not @y_beats_z() }

proof fn one_axis_is_first(path: Exits) {
  require path.x >= one_if(not path.is_west), path.to_x >= one_if(path.is_west)
  require path.y >= one_if(not path.is_north), path.to_y >= one_if(path.is_north)
  require path.z == 0 or path.z >= 2
  claim one_if(path.is_by_x()) + one_if(path.is_by_y()) + one_if(path.is_by_z())
    == one_if(path.passes_x() or path.passes_y() or path.z > 0)
}

proof fn west_is_first(room: Rectangle, wall: Wall, a: Point, b: Point) {
  require is_inside(a, room), joins(wall, room.low, Point { ..room.low, y_cm: room.high.y_cm })
  claim wall.is_crossed(a, b) == (exits(room, a, b).is_by_x() and exits(room, a, b).is_west)

  wall_runs_north(wall, a, b)
  spec path = exits(room, a, b)
  prove (room.low.y_cm - a.y_cm) * path.x <= 0 and (room.high.y_cm - a.y_cm) * path.x >= path.x
  prove if path.is_west {
    (room.low.x_cm - a.x_cm).abs() * (b.y_cm - a.y_cm)
      == if path.is_north { path.to_x * path.y } else { -(path.to_x * path.y) }
  }

  prove path.to_y * path.x
    == if path.is_north {
      (room.high.y_cm - a.y_cm) * path.x
    } else {
      -((room.low.y_cm - a.y_cm) * path.x)
    }
}

proof fn east_is_first(room: Rectangle, wall: Wall, a: Point, b: Point) {
  require is_inside(a, room), joins(wall, Point { ..room.high, y_cm: room.low.y_cm }, room.high)
  claim wall.is_crossed(a, b) == (exits(room, a, b).is_by_x() and not exits(room, a, b).is_west)

  wall_runs_north(wall, a, b)
}

proof fn south_is_first(room: Rectangle, wall: Wall, a: Point, b: Point) {
  require is_inside(a, room), joins(wall, room.low, Point { ..room.high, y_cm: room.low.y_cm })
  claim wall.is_crossed(a, b) == (exits(room, a, b).is_by_y() and not exits(room, a, b).is_north)

  wall_runs_east(wall, a, b)
  spec path = exits(room, a, b)
  prove path.to_y * path.x >= 0 and path.to_x * path.y >= 0
  prove (room.low.x_cm - a.x_cm) * path.y <= -path.y and (room.high.x_cm - a.x_cm) * path.y >= 0
  prove if not path.is_north {
    (room.low.y_cm - a.y_cm).abs() * (b.x_cm - a.x_cm)
      == if path.is_west { -(path.to_y * path.x) } else { path.to_y * path.x }
  }
}

proof fn north_is_first(room: Rectangle, wall: Wall, a: Point, b: Point) {
  require is_inside(a, room), joins(wall, Point { ..room.low, y_cm: room.high.y_cm }, room.high)
  claim wall.is_crossed(a, b) == (exits(room, a, b).is_by_y() and exits(room, a, b).is_north)

  wall_runs_east(wall, a, b)
}

proof fn floor_is_first(room: Rectangle, floor: Floor, a: Point, b: Point) {
  require is_inside(a, room)
  require floor.area == room
    or (is_just_above(floor.area.low, room.low) and is_just_above(floor.area.high, room.high))
  claim floor.is_crossed(a, b)
    == (exits(room, a, b).is_by_z() and (b.storey < a.storey) == (floor.area == room))

  if b.storey != a.storey and (b.storey < a.storey) == (floor.area == room) {
    spec path = exits(room, a, b)
    spec boundary = floor.area.low.storey
    prove every x_cm in [room.low.x_cm, room.high.x_cm] {
      sign_at_boundary(boundary, a, a.x_cm - x_cm, b, b.x_cm - x_cm)
        == ((a.x_cm - x_cm) * path.z + b.x_cm - a.x_cm).sign()
    }

    prove every y_cm in [room.low.y_cm, room.high.y_cm] {
      sign_at_boundary(boundary, a, a.y_cm - y_cm, b, b.y_cm - y_cm)
        == ((a.y_cm - y_cm) * path.z + b.y_cm - a.y_cm).sign()
    }
  }
}
