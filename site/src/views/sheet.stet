// Where things go on the drawing sheet, which is the same size whatever the room is.
import ../rules/floor { Floor, Rect, Tile }

pub const sheet_width = 1000.0
pub const sheet_height = 668.0

// The margins hold the dimensions, and on the right, the yard with the saw and the mixer. The
// one at the bottom is as deep as a tag.
const left_margin = 76.0
const top_margin = 72.0
const widest_room = 780.0
const deepest_room = 570.0
const door_width = 800

// A doubtful tile that's drawn thinner than this gets a square tag, to be seen and pressed by.
const thinnest_tile = 18.0
const tag_side = 24.0

// The line that goes round the selected tile.
pub const selection_width = 4.0

// A marker is a disc with a rim, half of which lies outside the disc.
pub const disc_radius = 15.0
pub const rim_width = 2.0
pub const marker_radius = disc_radius + rim_width / 2.0

pub data Point { x: F64, y: F64 }

pub fn Point.moved(self, right: F64, down: F64) -> Point { Point { x: @x + right, y: @y + down } }

pub fn Point.distance_to(self, other: Point) -> F64 { (other.x - @x).hypot(other.y - @y) }

// Where a tiler is drawn. `work` is the place of the tiler's task, which they may still be walking
// to.
pub data Marker { key tiler: Size, at: Point, work: Point }

pub data Area { left: F64, top: F64, right: F64, bottom: F64 }

// Its edges don't count.
pub fn Area.holds(self, point: Point) -> Bool {
  @left < point.x < @right and @top < point.y < @bottom
}

// The room's place on the sheet. `scale` is the length there of a millimeter.
pub data Sheet { scale: F64, left: F64, top: F64, right: F64, bottom: F64 }

pub fn Sheet.new(floor: Floor) -> Sheet {
  (width, depth) = (F64(floor.walls.width), F64(floor.walls.height))
  scale = min(widest_room / width, deepest_room / depth)
  left = left_margin + (widest_room - width * scale) / 2.0
  top = top_margin + (deepest_room - depth * scale) / 2.0
  Sheet { scale, left, top, right: left + width * scale, bottom: top + depth * scale }
}

pub fn Sheet.point(self, x: Int, y: Int) -> Point {
  Point { x: @left + F64(x) * @scale, y: @top + F64(y) * @scale }
}

// A length on the sheet, as the nearest whole number of the room's millimeters.
pub fn Sheet.millimeters(self, length: F64) -> Int {
  (length / @scale).round().to_int() else panic("the room has no size")
}

pub fn Sheet.middle_of(self, rect: Rect) -> Point {
  @point(rect.x + rect.width / 2, rect.y + rect.height / 2)
}

pub fn Sheet.area_around(self, rect: Rect, margin: F64) -> Area {
  near = @point(rect.x, rect.y).moved(-margin, -margin)
  far = @point(rect.right(), rect.bottom()).moved(margin, margin)
  Area { left: near.x, top: near.y, right: far.x, bottom: far.y }
}

pub fn Sheet.door_size(self) -> F64 { F64(door_width) * @scale }

// The middle of the doorway, which is low on the right wall.
pub fn Sheet.door(self) -> Point { Point { x: @right, y: @bottom - 10.0 - @door_size() / 2.0 } }

// A tile's square, as far as the walls. Fixtures are drawn over it, which makes its notches.
pub fn outline(floor: Floor, tile: Tile) -> Rect {
  size = floor.tile_size
  (x, y) = (tile.column * size, tile.row * size)
  Rect { x, y, width: min(size, floor.walls.width - x), height: min(size, floor.walls.height - y) }
}

pub fn largest_piece(tile: Tile) -> Rect {
  tile.pieces.max_by(piece => piece.area()) else panic("a tile covers no floor")
}

// It's none if the tile is wide enough without one.
pub fn tag_for(floor: Floor, tile: Tile) -> Rect? {
  (piece, paper) = (largest_piece(tile), Sheet(floor))
  if F64(min(piece.width, piece.height)) * paper.scale >= thinnest_tile { return none }
  tag_on(piece, tile, floor.tile_size, paper.millimeters(tag_side))
}

// The smallest rectangle that has all of a tile's outline and of any tag.
pub fn footprint(floor: Floor, tile: Tile) -> Rect {
  square = outline(floor, tile)
  tag = tag_for(floor, tile) else return square
  Rect {
    ..square,
    width: max(square.right(), tag.right()) - square.x,
    height: max(square.bottom(), tag.bottom()) - square.y,
  }
}

// A tag spreads over the part of its tile that was cut off, which is wall or fixture.
fn tag_on(piece: Rect, tile: Tile, size: Int, side: Int) -> Rect {
  require 0 < side <= size

  // It has its full size, and no point of it is in another tile's column or row.
  claim result.width == side and result.height == side
  claim every x in result.x..result.right() { x.floor_div(size) == tile.column }
  claim every y in result.y..result.bottom() { y.floor_div(size) == tile.row }

  (left, top) = (tile.column * size, tile.row * size)
  Rect {
    x: (piece.x + (piece.width - side) / 2).clamp(left, left + size - side),
    y: (piece.y + (piece.height - side) / 2).clamp(top, top + size - side),
    width: side,
    height: side,
  }
}
