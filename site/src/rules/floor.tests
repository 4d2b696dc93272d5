type Side = Int where 2000 <= it <= 6000
type CrewSize = Int where 1 <= it <= 3

fn named(floor: Floor, name: Str) -> Tile? { floor.tiles.first_where(it => it.name() == name) }

test "tiles are cut at the walls and round the fixtures" {
  floor = set_out(:kitchen, 6300, 4600, 400)
  expect floor.fixtures[1].rect == Rect { x: 2150, y: 2150, width: 2050, height: 900 }

  // Of the 16 by 12 squares, 9 are under the counter and 4 under the island.
  expect floor.tiles.size == 179
  expect named(floor, "A1") is none
  expect named(floor, "C1")?.needs_cut == false
  expect named(floor, "L16")?.area() == 300 * 200
  expect named(floor, "F6")?.area() == 400 * 400 - 250 * 250
  expect named(floor, "F6")?.needs_cut == true
}

test "the tiles and the fixtures cover the room exactly" (room: Room, width: Side, depth: Side) {
  floor = set_out(room, width, depth, 600)
  covered = floor.tiles.sum(it => it.area()) + floor.fixtures.sum(it => it.rect.area())
  expect covered == width * depth
}

test "every tile is on exactly one route" (room: Room, width: Side, crew_size: CrewSize) {
  floor = set_out(room, width, 3000, 600)
  tiles = floor.routes(crew_size).flat_map(route => route)
  expect tiles.sorted() == List.filled_by(floor.tiles.size, i => Size(i))
}

test "a route runs to and fro, two rows at a time" {
  floor = set_out(:kitchen, 3000, 2400, 600)
  names = floor.routes(2)[0].map(tile => floor.tiles[tile].name())
  expect names == ["A1", "B1", "A2", "B2", "C2", "D2", "C1", "D1"]
}

test "a tile needs cutting if any of it is missing" (room: Room, width: Side, depth: Side) {
  for tile in set_out(room, width, depth, 350).tiles {
    expect tile.needs_cut == (tile.area() < 350 * 350)
  }
}
