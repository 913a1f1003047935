// How a hand holds the crayon during a drag, and so where the crayon's tip is.
import ../rules/road { Road }
import ./arrows { Arrow }
import ./crayon
import ./sketch { Point }

type Grip =
  | by_crayon(offset: Point)  // The pointer stays this far from the tip.
  | by_arrow(Arrow)           // The pointer hasn't yet left the arrow that it pressed.

const at_the_tip = Grip.by_crayon(Point {})

pub type Hand { pub readonly tip: Point, grip: Grip }

// A press on the crayon picks it up where it lies, and one on an arrow takes it to the next corner.
// Any other press puts its tip there.
pub fn Hand.pressing(road: Road, at: Point, shows_arrows: Bool = true) -> Hand {
  if crayon.is_under(road, at) {
    tip = crayon.resting_tip(road)
    return Hand { tip, grip: :by_crayon(at - tip) }
  }

  if shows_arrows and arrows.under(road, at) is some(arrow) {
    return Hand { tip: arrow.next_corner, grip: :by_arrow(arrow) }
  }

  Hand { tip: at, grip: at_the_tip }
}

pub fn Hand.moved_to(self, pointer: Point) -> Hand {
  match @grip {
    :by_crayon(offset) => Hand { ..self, tip: pointer - offset }
    :by_arrow(arrow) if arrow.hold_tip(pointer) is some(tip) => Hand { ..self, tip }
    :by_arrow(_) => Hand { tip: pointer, grip: at_the_tip }
  }
}
