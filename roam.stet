// Walks invented wireless devices across a campus, for a program in C.

import ./model/plane { Point }
import ./model/radio { AccessPoint, Reading, Site }
import ./model/walls { Wall }

// One simulated campus.
pub type Campus { site: Site }

// Makes a campus that has no devices yet. It keeps its own copy of the walls and access points.
export fn Campus.new(walls: [Wall], access_points: [AccessPoint]) -> Campus {
  Campus { site: Site(walls, access_points) }
}

// Lists the access points that a device would hear at a position, in order of their numbers.
export fn Campus.survey(self, position: Point) -> List<Reading> { @site.scan(position) }
