// Where a town's corners are in the picture.
import ../rules/road { Road }
import ../rules/town { Corner, Town }
import ./sketch { Point }

pub const width = 1000.0
pub const height = 720.0

const top_left = Point { x: 88.0, y: 122.0 }
const bottom_right = Point { x: 912.0, y: 660.0 }

fn block_size(town: Town) -> Point {
  span = bottom_right - top_left
  Point { x: span.x / F64(town.columns - 1), y: span.y / F64(town.rows - 1) }
}

// Corners are a little out of line, but by far too little for two streets to meet anywhere else.
pub fn position(town: Town, corner: Corner) -> Point {
  block = block_size(town)
  on_grid = top_left + Point { x: F64(corner.column) * block.x, y: F64(corner.row) * block.y }
  on_grid + sketch.jitter(corner.column * 17 + corner.row * 5, 7.0)
}

pub fn nearest_corner(town: Town, point: Point) -> Corner {
  (block, offset) = (block_size(town), point - top_left)
  Corner {
    column: (offset.x / block.x).round().to_int_clamped(0, town.columns - 1),
    row: (offset.y / block.y).round().to_int_clamped(0, town.rows - 1),
  }
}

// Moves a point just far enough that something of this size can stand on it and be in the picture.
pub fn keep_inside(point: Point, size: Point) -> Point {
  margin = size.x / 2.0 + 8.0
  Point { x: point.x.clamp(margin, width - margin), y: max(point.y, size.y) }
}

// How wide the marchers can be as they wait at the start, without hiding the next street along.
pub fn room_at_start(town: Town) -> F64 {
  if town.start.row == 0 { width } else { position(town, town.start.toward(:east)).x - 24.0 }
}

// The point that's this many streets along the road.
pub fn along(road: Road, distance: F64) -> Point {
  (behind, ahead) = (distance.floor().to_int_clamped(), distance.ceil().to_int_clamped())
  position(road.town, road.corners[behind])
    .part_way_to(position(road.town, road.corners[ahead]), distance - distance.floor())
}
