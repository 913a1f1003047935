// The red arrows, which stand on each street that the road can take next.
import ../rules/road { Road }
import ../rules/town { Heading }
import ./layout { position }
import ./sketch { Point }

// A press this near to an arrow's middle is on the arrow.
const reach = 20.0

// The pointer has left an arrow once it's this far up or down the street from it.
const leeway = 40.0

pub data Arrow { key heading: Heading, middle: Point, next_corner: Point }

pub fn ahead_of(road: Road) -> List<Arrow> {
  end = road.end()
  Heading.all.filter(heading => road.refusal(end.toward(heading)) is none).map(heading => {
    next_corner = position(road.town, end.toward(heading))
    Arrow { heading, middle: position(road.town, end).part_way_to(next_corner, 0.48), next_corner }
  })
}

pub fn under(road: Road, point: Point) -> Arrow? {
  ahead_of(road).first_where(arrow => (point - arrow.middle).length() <= reach)
}

// An arrow is about as near to one corner as the other, so a slip could rub its street out again.
// The crayon's tip therefore stays level with the next corner, until the pointer has left the
// arrow. Then this returns none.
pub fn Arrow.hold_tip(self, pointer: Point) -> Point? {
  (past, tip) = match @heading {
    :north | :south => (pointer.y - @middle.y, Point { x: pointer.x, y: @next_corner.y })
    :east | :west => (pointer.x - @middle.x, Point { x: @next_corner.x, y: pointer.y })
  }

  if past.abs() <= leeway { tip } else { none }
}
