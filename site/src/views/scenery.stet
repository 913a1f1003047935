// The parts of the map that never change: the grass, the streets and what stands between them.
import ../art/layout { position }
import ../art/sketch { Crayon, Point }
import ../rules/town { Corner, Heading, Town }

type Landmark = house | tall_house | tree | flowers | pond | lawn

data Plot { at: Point, landmark: Landmark, color: Crayon }

const in_blocks: List<Landmark> = [:house, :tree, :tall_house, :flowers, :house, :tall_house]
const in_gaps: List<Landmark> = [:pond, :tree]

// There's something in the middle of each block, and wherever a street is missing.
fn plots(town: Town) -> List<Plot> {
  var found = List<Plot>()
  for row in 0..town.rows {
    for column in 0..town.columns {
      corner = Corner { column, row }
      (east, south) = (corner.toward(:east), corner.toward(:south))
      for other in [east, south, east.toward(:south)] {
        if other.column == town.columns or other.row == town.rows { continue }
        if not town.has_street(corner, other) { found.push(plot_between(town, corner, other)) }
      }
    }
  }

  found
}

fn plot_between(town: Town, a: Corner, b: Corner) -> Plot {
  at = position(town, a).part_way_to(position(town, b), 0.5)
  seed = (at.x + at.y * 7.0).to_int_clamped() + town.start.row + town.cake.row
  pick = (sketch.wobble(seed).abs() * 1000.0).to_int_clamped()
  choices = if a.is_beside(b) { in_gaps } else { in_blocks }

  // The marchers wait in the block above the start.
  is_kept_clear = a.toward(:south) == town.start and not a.is_beside(b)
  landmark = if is_kept_clear { Landmark.lawn } else { choices[pick % choices.size] }
  Plot { at, landmark, color: sketch.crayon(pick) }
}

fn street_paths(town: Town) -> Text {
  town.streets
    .map(((a, b)) => sketch.line_through([position(town, a), position(town, b)], 9.0))
    .join(" ")
}

pub view Scenery(town: Town) {
  live streets = street_paths(town)
  live size = (6.2 / F64(town.columns)).to_fixed(2)

  <g aria-hidden="true">
    <path class="sky" transform="translate(500 22)" d={sketch.scribble(1200.0, 60.0, 120)}/>
    for i, plot in plots(town) key i {
      <path
        class="grass"
        transform="translate({plot.at.svg()}) scale({@size})"
        d={sketch.scribble(170.0, 125.0, 22, seed: i * 30)}
      />
    }
    <path class="curb" d={@streets}/>
    <path class="street" d={@streets}/>
    for i, plot in plots(town) key i {
      <g class="landmark {plot.color.name}" transform="translate({plot.at.svg()}) scale({@size})">
        <Drawing landmark={plot.landmark}/>
      </g>
    }
  </g>
}

view Drawing(landmark: Landmark) {
  match landmark {
    :lawn => {}
    :house => {
      <path class="wall" d="M10 -18 V-29 H17 V-10 M-21 -4 L-22 26 L22 27 L21 -4 Z"/>
      <path class="paint" d="M-28 -3 L-1 -29 L28 -4 Z M-13 26 V9 H-2 V26 Z"/>
      <path class="glass" d="M5 5 H15 V15 H5 Z"/>
    }
    :tall_house => {
      <path class="paint" d="M-17 -17 L-18 30 L18 30 L16 -18 Z"/>
      <path class="wall" d="M-22 -17 L0 -38 L21 -18 Z M-5 30 V18 Q0 11 5 18 V30 Z"/>
      <path class="glass" d="M-11 -9 h8 v12 h-8 Z M3 -9 h8 v12 h-8 Z"/>
    }
    :tree => {
      <path class="trunk" d="M0 28 Q2 15 0 0"/>
      <path
        class="leaves"
        d="M-12 8 C-32 8 -30 -14 -17 -16 C-18 -36 14 -38 16 -18 C32 -16 30 8 12 7 Q0 16 -12 8 Z"
      />
      <path class="fruit" d="M-11 -4 h1 M3 -19 h1 M11 -3 h1"/>
    }
    :flowers => {
      <path class="stems" d="M-18 22 V0 M1 14 V-14 M19 24 V4 M1 8 l7 -7 M-18 17 l-6 -6"/>
      <path class="petals" d="M-18 -3 h0.1 M1 -17 h0.1 M19 1 h0.1"/>
      <path class="pollen" d="M-18 -3 h0.1 M1 -17 h0.1 M19 1 h0.1"/>
    }
    :pond => {
      <path
        class="water"
        d="M-34 4 C-38 -18 -8 -22 8 -17 C40 -20 42 16 14 19 C-6 26 -32 20 -34 4 Z"
      />
      <path
        class="duck"
        d="M-14 -4 Q-6 1 1 -3 C-4 -18 15 -19 12 -11 L18 -8 L10 -5 C16 12 -14 14 -14 -4 Z"
      />
    }
  }
}
