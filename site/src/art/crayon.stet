// Where the crayon lies while it waits to be picked up.
import ../rules/road { Road }
import ./layout
import ./sketch { Point }

pub const tilt_degrees = 32.0
pub const length = 80.0

// A press this near to the line down its middle is on the crayon. Any more would take in the tail
// of an arrow.
const reach = 13.0

// Its tip is at the end of the road, but keeps off a booth's sign.
pub fn resting_tip(road: Road) -> Point {
  drop = if road.town.booths.has(road.end()) { 30.0 } else { 6.0 }
  layout.position(road.town, road.end()) + Point { y: drop }
}

pub fn is_under(road: Road, point: Point) -> Bool {
  (offset, direction) = (point - resting_tip(road), sketch.on_circle(tilt_degrees / 360.0, 1.0))
  along = (offset.x * direction.x + offset.y * direction.y).clamp(0.0, length)
  (offset - direction * along).length() <= reach
}
