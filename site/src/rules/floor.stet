// The invented rooms, and how a room is set out in tiles. Lengths are in millimeters, from the top
// left corner of the plan.

pub data Rect { x: Int, y: Int, width: Int, height: Int }

pub fn Rect.right(self) -> Int { @x + @width }
pub fn Rect.bottom(self) -> Int { @y + @height }
pub fn Rect.area(self) -> Int { @width * @height }

pub fn Rect.grown_by(self, margin: Int) -> Rect {
  Rect { x: @x - margin, y: @y - margin, width: @width + 2 * margin, height: @height + 2 * margin }
}

fn Rect.overlap(self, other: Rect) -> Rect? {
  (x, y) = (max(@x, other.x), max(@y, other.y))
  width = min(@right(), other.right()) - x
  height = min(@bottom(), other.bottom()) - y
  if width > 0 and height > 0 { Rect { x, y, width, height } } else { none }
}

// What's left above, below and beside a hole.
fn Rect.without(self, other: Rect) -> List<Rect> {
  hole = @overlap(other) else return [self]
  sides = [
    Rect { ..self, height: hole.y - @y },
    Rect { ..self, y: hole.bottom(), height: @bottom() - hole.bottom() },
    Rect { ..hole, x: @x, width: hole.x - @x },
    Rect { ..hole, x: hole.right(), width: @right() - hole.right() },
  ]

  sides.filter(side => side.area() > 0)
}

pub table Room | label: Str | width_cm: Int | depth_cm: Int {
  kitchen      | "Kitchen"  | 630           | 460
  bathroom     | "Bathroom" | 430           | 340
  hall         | "Hall"     | 750           | 380
}

// Something built in, which the tiles are cut around.
pub data Fixture { name: Text, rect: Rect }

// Fixtures are placed in percent of the room, so they stay inside it at any size.
fn fixtures_in(room: Room, walls: Rect) -> List<Fixture> {
  places: List<(Str, Int, Int, Int, Int)> = match room {
    :kitchen => [("Counter", 0, 0, 60, 13), ("Island", 34, 47, 67, 66)]
    :bathroom => [("Bath", 0, 0, 42, 27), ("Shower", 70, 0, 100, 30), ("Basin", 0, 82, 28, 100)]
    :hall => [("Stairs", 0, 0, 45, 27), ("Closet", 83, 0, 100, 37)]
  }

  places.map(((name, left, top, right, bottom)) => {
    (x, y) = (share_of(walls.width, left), share_of(walls.height, top))
    (width, height) = (share_of(walls.width, right) - x, share_of(walls.height, bottom) - y)
    Fixture { name, rect: Rect { x, y, width, height } }
  })
}

// A percentage of a wall's length, to the nearest 5 cm.
fn share_of(length: Int, percent: Int) -> Int {
  if percent == 100 { length } else { (length * percent + 2500) / 5000 * 50 }
}

// A tile's `pieces` are the floor that it covers. One that's notched round a corner has several.
pub data Tile { column: Int, row: Int, pieces: List<Rect>, needs_cut: Bool }

pub fn Tile.area(self) -> Int { @pieces.sum(piece => piece.area()) }

pub fn Tile.name(self) -> Text { "{row_name(@row)}{@column + 1}" }

pub fn row_name(row: Int) -> Text { "{Char(u8(Int('A') + row))}" }

pub fn Tile.touches(self, other: Tile) -> Bool {
  (@column - other.column).abs() <= 1 and (@row - other.row).abs() <= 1
}

// Elsewhere, a tile is known by its position in `tiles`.
pub data Floor { walls: Rect, tile_size: Int, fixtures: List<Fixture>, tiles: List<Tile> }

pub fn Floor.columns(self) -> Int { @walls.width.ceil_div(@tile_size) }
pub fn Floor.rows(self) -> Int { @walls.height.ceil_div(@tile_size) }

pub fn set_out(room: Room, width: Int, depth: Int, tile_size: Int) -> Floor {
  walls = Rect { x: 0, y: 0, width, height: depth }
  var floor = Floor { walls, tile_size, fixtures: fixtures_in(room, walls), tiles: [] }
  for row in 0..floor.rows() {
    for column in 0..floor.columns() {
      if floor.tile_at(column, row) is some(tile) { floor.tiles.push(tile) }
    }
  }

  floor
}

fn Floor.tile_at(self, column: Int, row: Int) -> Tile? {
  size = @tile_size
  square = Rect { x: column * size, y: row * size, width: size, height: size }
  var pieces: List<Rect> = [try square.overlap(@walls)]
  for fixture in @fixtures {
    pieces = pieces.flat_map(piece => piece.without(fixture.rect))
  }

  if pieces.is_empty() { return none }
  Tile { column, row, needs_cut: pieces != [square], pieces }
}

// Gives each tiler a strip of the room with about as many tiles as the others', in laying order.
pub fn Floor.routes(self, crew_size: Size) -> List<List<Size>> {
  var routes = List.filled(crew_size, List<Size>())
  var shared_out = 0
  for column in 0..@columns() {
    tiles = List.filled_by(@tiles.size, i => Size(i)).filter(i => @tiles[i].column == column)
    if tiles.is_empty() { continue }
    routes[(shared_out + tiles.size / 2) * crew_size / @tiles.size].extend(tiles)
    shared_out += tiles.size
  }

  for edit route in routes { route.sort_by(tile => laying_order(@tiles[tile])) }
  routes
}

// A tiler can reach two rows, and works them to and fro while backing toward the door.
fn laying_order(tile: Tile) -> (Int, Int, Int) {
  band = tile.row / 2
  (band, if band % 2 == 0 { tile.column } else { -tile.column }, tile.row)
}
