// Turns the pointer's movements into a road. Each function returns why the road couldn't follow.
import ../rules/road { Refusal, Road }
import ./layout { nearest_corner }
import ./sketch { Point }

const sample_length = 12.0

pub fn press(edit road: Road, point: Point) -> Refusal? {
  corner = nearest_corner(road.town, point)
  if not road.corners.has(corner) { return road.extend(corner) }
  road.cut_back_to(corner)
  none
}

// Going back over the last street rubs it out.
pub fn drag(edit road: Road, from: Point, to: Point) -> Refusal? {
  var refusal: Refusal? = none
  for point in staircase(from, to) {
    corner = nearest_corner(road.town, point)
    if corner == road.before_end() {
      road.cut_back_to(corner)
      refusal = none
    } else if corner.is_beside(road.end()) {
      refusal = road.extend(corner)
    }
  }

  refusal
}

// A quick hand passes several corners in one event. Small steps across and then down miss none of
// them, even on a diagonal.
fn staircase(from: Point, to: Point) -> List<Point> {
  count = ((to - from).length() / sample_length).ceil().to_int_clamped(1, 500)
  var points = List<Point>(), y = from.y
  for i in 1..=count {
    point = from.part_way_to(to, F64(i) / F64(count))
    points.extend([Point { x: point.x, y }, point])
    y = point.y
  }

  points
}
