// The town, seen from above, where the road is drawn.
import ../art/crayon
import ../art/layout { position }
import ../art/lineup { Lineup }
import ../art/sketch { Point }
import ../game
import ../show
import ./cake { Cake }
import ./drawing { Arrows, CrayonRoad, Hint, WaxCrayon }
import ./marchers { Marchers, Pose }
import ./scenery { Scenery }
import ./stall { Stall }

// An event gives pixels on the screen, and the picture may be drawn at any size.
fn point_of(event: PointerEvent) -> Point {
  Point { x: event.x, y: event.y } * (layout.width / event.width)
}

live town = game.party.town

pub view TownMap() {
  <svg
    id="map"
    viewBox="0 0 {layout.width} {layout.height}"
    role="group"
    aria-label="Map of {game.party.place}"
    on.pointerdown={
      if event.button == 0 and not show.is_playing { game.begin_stroke(event.id, point_of(event)) }
    }
    on.pointermove={game.move_stroke(event.id, point_of(event))}
    on.pointerup={game.end_stroke(event.id)}
    on.pointercancel={game.end_stroke(event.id)}
  >
    <Scenery town={@town}/>
    <CrayonRoad road={game.road}/>
    if game.hint is some(hint) { <Hint road={hint}/> }
    for corner, booth in @town.booths {
      <Stall booth={booth} at={position(@town, corner)} is_on_road={game.road.corners.has(corner)}/>
    }
    <g transform="translate({position(@town, @town.cake).svg()}) translate(0 28) scale(0.54)">
      <Cake candles={game.party.birthday.candles}/>
    </g>
    <rect class="veil" class.drawn={show.act != :drawing} width="100%" height="100%"/>
    <Procession/>
    if show.act == :drawing {
      <Arrows road={game.road}/>
      <WaxCrayon
        at={game.crayon_at else crayon.resting_tip(game.road)}
        is_held={game.crayon_at is not none}
      />
    }
  </svg>
}

// The word marches abreast, so that it reads from left to right whichever way the road turns.
view Procession() {
  live line = Lineup(game.party.birthday, show.passed)

  // It waits on the curb, where it hides less of the street.
  live scale = if show.act == :drawing {
    min(0.8, layout.room_at_start(@town) / @line.width())
  } else {
    1.2
  }

  live offset = Point { y: if show.act == :drawing { -14.0 } else { 16.0 } }
  live size = Point { x: @line.width(), y: @line.height() } * @scale - @offset
  live at = layout.keep_inside(layout.along(game.road, show.distance), @size)
  live pose: Pose = match (show.act, show.passed.last()?.effect) {
    (:walking, _) => :walking
    (_, some(:nonsense)) => :sitting
    else => :standing
  }

  <g id="procession" transform="translate({@at.svg()}) translate({@offset.svg()}) scale({@scale})">
    <path class="halo" d="M{30.0 - @line.width() / 2.0} -36 h{@line.width() - 60.0}"/>
    <Marchers line={@line} pose={@pose}/>
  </g>
}
