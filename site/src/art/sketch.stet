// Points, and paths that look as if a child drew them. The same seed always gives the same wobble.
import math { tau }

pub data Point { x: F64 = 0.0, y: F64 = 0.0 }
pub Point is vector

// Each is also a class in style.css, which sets the current color.
pub type Crayon = red | orange | yellow | green | blue | purple | pink

pub fn crayon(number: Int) -> Crayon { Crayon.all[number.floor_mod(Crayon.all.size)] }

pub fn Point.length(self) -> F64 { @x.hypot(@y) }

pub fn Point.part_way_to(self, other: Point, part: F64) -> Point { self + (other - self) * part }

// The point as it's written in a path or a transform.
pub fn Point.svg(self) -> Text { "{@x.to_fixed(1)} {@y.to_fixed(1)}" }

pub fn on_circle(turns: F64, radius: F64) -> Point {
  Point { x: (turns * tau).cos(), y: (turns * tau).sin() } * radius
}

// A number from -1 to 1.
pub fn wobble(seed: Int) -> F64 {
  ((F64(seed) * 12.9898 + 4.1).sin() * 43758.5453).floor_mod(2.0) - 1.0
}

pub fn jitter(seed: Int, reach: F64) -> Point {
  Point { x: wobble(seed * 2), y: wobble(seed * 2 + 1) } * reach
}

// A line through the points, which bows a little between them. It bows the same in both directions.
pub fn line_through(points: [Point], bow: F64, seed: Int = 0) -> Text {
  var path = "M {(points.first() else return "").svg()}"
  for i in 1..points.size {
    middle = (points[i - 1] + points[i]) / 2.0
    bend = middle + jitter((middle.x + middle.y * 3.0).to_int_clamped() + seed, bow)
    path.add(" Q {bend.svg()} {points[i].svg()}")
  }

  path
}

// Back-and-forth coloring that roughly fills an ellipse round the origin.
pub fn scribble(width: F64, height: F64, strokes: Int, seed: Int = 0) -> Text {
  points = List.filled_by(strokes, i => {
    across = (F64(i) + 0.5) / F64(strokes) * 2.0 - 1.0
    down = (1.0 - across * across).sqrt() * (if i % 2 == 0 { 1.0 } else { -1.0 })
    tip = Point { x: across * width / 2.0 - down * height * 0.16, y: down * height / 2.0 }
    tip + jitter(seed + i, min(width, height) * 0.06)
  })

  line_through(points, height * 0.05, seed: seed)
}

// A zigzag to the right of the origin, which opens out to this height on each side.
pub fn zigzag(length: F64, height: F64, seed: Int) -> Text {
  points = List.filled_by(34, i => {
    side = if i % 2 == 0 { 1.0 } else { -1.0 }
    (Point { x: length, y: height * side } + jitter(seed + i, height * 0.7)) * (F64(i) / 33.0)
  })

  line_through(points, 16.0, seed: seed)
}

// The spiky shape round a loud noise.
pub fn burst(half_width: F64, half_height: F64) -> Text {
  points = List.filled_by(37, i => {
    spike = (if i % 2 == 0 { 1.0 } else { 0.76 }) + wobble(i % 36) * 0.07
    tip = on_circle(F64(i) / 36.0, spike)
    Point { x: tip.x * half_width, y: tip.y * half_height }
  })

  line_through(points, 3.0)
}
