// What's drawn over the town: the road, a hint's dots, the arrows and the crayon.
import ../art/arrows
import ../art/crayon
import ../art/layout { position }
import ../art/sketch { Point }
import ../rules/road { Road }

fn first_coat(points: [Point]) -> Text { sketch.line_through(points, 9.0) }

fn second_coat(points: [Point]) -> Text { sketch.line_through(points, 17.0, seed: 1) }

pub view CrayonRoad(road: Road) {
  live points = road.corners.map(corner => position(road.town, corner))

  <g class="crayon-road" aria-hidden="true">
    <path
      class="start"
      transform="translate({@points[0].svg()})"
      d={sketch.scribble(48.0, 40.0, 12)}
    />
    <path class="road" d={first_coat(@points)}/>
    <path class="second-coat" d={second_coat(@points)}/>
  </g>
}

pub view Hint(road: Road) {
  <path class="hint" d={first_coat(road.corners.map(it => position(road.town, it)))}/>
}

pub view Arrows(road: Road) {
  for arrow in arrows.ahead_of(road) {
    <path
      class="arrow"
      transform="translate({arrow.middle.svg()}) rotate({Int(arrow.heading) * 90})"
      d="M-9 5 L0 -6 L9 5"
    />
  }
}

pub view WaxCrayon(at: Point, is_held: Bool) {
  <g class="crayon" class.held={is_held} style.translate="{at.x}px {at.y}px" aria-hidden="true">
    <g transform="rotate({crayon.tilt_degrees})">
      <path class="wax" d="M0 -2 L19 -9 H{crayon.length} V9 H19 L0 2 Z"/>
      <path class="wrapper" d="M27 -9 H72 V9 H27 Z M34 -9 V9 M65 -9 V9"/>
    </g>
  </g>
}
