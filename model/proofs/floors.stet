// Why testing a floor's four edges agrees with the geometry of a nudged path.

part of floors

// Between two storeys, a path is east of a line if both ends are, and isn't if neither is.
proof fn boundary_is_between_ends(storey: Storey, a: Point, at_a: Int, b: Point, at_b: Int) {
  require (a.storey < storey) != (b.storey < storey)
  claim min(at_a, at_b).sign()
    <= sign_at_boundary(storey, a, at_a, b, at_b)
    <= max(at_a, at_b).sign()
}

proof fn crossed_floor_is_near(floor: Floor, a: Point, b: Point) {
  require floor.is_crossed(a, b)
  claim floor.area.touches(span(a, b))

  spec low = floor.area.low
  spec high = floor.area.high
  boundary_is_between_ends(low.storey, a, a.x_cm - low.x_cm, b, b.x_cm - low.x_cm)
  boundary_is_between_ends(low.storey, a, a.x_cm - high.x_cm, b, b.x_cm - high.x_cm)
  boundary_is_between_ends(low.storey, a, a.y_cm - low.y_cm, b, b.y_cm - low.y_cm)
  boundary_is_between_ends(low.storey, a, a.y_cm - high.y_cm, b, b.y_cm - high.y_cm)
}

// What's east or north of one line is so of each line before it.
proof fn edges_are_in_order(low: Coordinate, high: Coordinate, storey: Storey, a: Point, b: Point) {
  require low <= high
  claim if is_east_of(high, storey, a, b) { is_east_of(low, storey, a, b) }
  claim if is_south_of(low, storey, a, b) { is_south_of(high, storey, a, b) }
}

// A nudged path is on the side of each of a corner's edges that the code says, and on neither edge.
proof fn edges_part_nudged_paths(corner: Point, a: Point, b: Point) {
  require (a.storey < corner.storey) != (b.storey < corner.storey)

  spec a_away = (nudged(a).z - magnified(corner).z).abs()
  spec b_away = (nudged(b).z - magnified(corner).z).abs()
  spec east = nudged(a).x * b_away + nudged(b).x * a_away - magnified(corner).x * (a_away + b_away)
  spec north = nudged(a).y * b_away + nudged(b).y * a_away - magnified(corner).y * (a_away + b_away)
  claim if is_east_of(corner.x_cm, corner.storey, a, b) { east > 0 } else { east < 0 }
  claim if is_south_of(corner.y_cm, corner.storey, a, b) { north < 0 } else { north > 0 }
}
