// The rules about what's inside a room, and that no signal slips out of one between a wall and a
// floor. None of this is run.

part proofs/rooms

import ./floors { Floor }
import ./geometry { Point, Rectangle, sign_at_boundary }
import ./walls { Wall, wall_runs_east, wall_runs_north }

// The six faces of a closed, box-shaped room.
pub data Faces { west: Wall, east: Wall, south: Wall, north: Wall, floor: Floor, ceiling: Floor }

spec fn Faces.close(self, room: Rectangle) -> Bool {
  (southeast, northwest) =
    (Point { ..room.high, y_cm: room.low.y_cm }, Point { ..room.low, y_cm: room.high.y_cm })
  joins(@west, room.low, northwest)
    and joins(@east, southeast, room.high)
    and joins(@south, room.low, southeast)
    and joins(@north, northwest, room.high)
    and @floor.area == room
    and is_just_above(@ceiling.area.low, room.low)
    and is_just_above(@ceiling.area.high, room.high)
}

spec fn joins(wall: Wall, a: Point, b: Point) -> Bool {
  (wall.from == a and wall.to == b) or (wall.from == b and wall.to == a)
}

spec fn is_just_above(upper: Point, lower: Point) -> Bool {
  upper.x_cm == lower.x_cm and upper.y_cm == lower.y_cm and upper.storey == lower.storey + 1
}

// A radio counts as a hair to the northwest, so one on the south or the east wall is inside.
spec fn is_inside(radio: Point, room: Rectangle) -> Bool {
  radio.storey == room.low.storey
    and room.low.x_cm < radio.x_cm <= room.high.x_cm
    and room.low.y_cm <= radio.y_cm < room.high.y_cm
}

// Whether a seat is in its room, and on the inner side of its edges if it has some width and depth.
pub spec fn is_seat_in(seat: Point, room: Rectangle) -> Bool {
  room.holds(seat)
    and if room.low.x_cm < room.high.x_cm and room.low.y_cm < room.high.y_cm {
      is_inside(seat, room)
    }
}

// The wall may be just a piece of the edge, or run on past the room.
spec fn runs_along_edge(wall: Wall, room: Rectangle) -> Bool {
  (wall.from.x_cm == wall.to.x_cm and [room.low.x_cm, room.high.x_cm].has(wall.from.x_cm))
    or (wall.from.y_cm == wall.to.y_cm and [room.low.y_cm, room.high.y_cm].has(wall.from.y_cm))
}

// No wall along a room's edge comes between a seat and a radio that's inside the room.
pub proof fn no_seat_is_behind_a_wall(room: Rectangle, wall: Wall, seat: Point, radio: Point) {
  require is_seat_in(seat, room), is_inside(radio, room), runs_along_edge(wall, room)
  claim not wall.is_crossed(seat, radio) and not wall.is_crossed(radio, seat)
}

spec fn one_if(is_so: Bool) -> Int {
  if is_so { 1 } else { 0 }
}

spec fn Faces.crossed(self, a: Point, b: Point) -> Int {
  one_if(@west.is_crossed(a, b))
    + one_if(@east.is_crossed(a, b))
    + one_if(@south.is_crossed(a, b))
    + one_if(@north.is_crossed(a, b))
    + one_if(@floor.is_crossed(a, b))
    + one_if(@ceiling.is_crossed(a, b))
}

// A signal that leaves a closed room passes through exactly one of its faces, and one that stays in
// it passes through none.
pub proof fn rooms_are_tight(room: Rectangle, faces: Faces, a: Point, b: Point) {
  require faces.close(room), is_inside(a, room)
  claim faces.crossed(a, b) == if is_inside(b, room) { 0 } else { 1 }

  west_is_first(room, faces.west, a, b)
  east_is_first(room, faces.east, a, b)
  south_is_first(room, faces.south, a, b)
  north_is_first(room, faces.north, a, b)
  floor_is_first(room, faces.floor, a, b)
  floor_is_first(room, faces.ceiling, a, b)
  one_axis_is_first(exits(room, a, b))
}
