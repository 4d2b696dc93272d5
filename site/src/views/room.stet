// The parts of the plan that stay the same all day.
import ../rules/floor { Floor, Rect, row_name }
import ./sheet { Sheet }

// A narrower fixture has its name turned, so that it doesn't spill over the tiles.
const widest_name = 100.0

pub view Box(of: Rect, ...rect) {<rect x={of.x} y={of.y} width={of.width} height={of.height} .../>}

pub view Walls(floor: Floor, paper: Sheet) {
  door_top = paper.door().y - paper.door_size() / 2.0
  door_bottom = door_top + paper.door_size()

  <pattern
    id="hatch"
    width="7"
    height="7"
    patternUnits="userSpaceOnUse"
    patternTransform="rotate(45)"
  >
    <rect class="blank" width="7" height="7"/>
    <path class="hatching" d="M 3 0 V 7"/>
  </pattern>
  for fixture in floor.fixtures key fixture.name {
    corner = paper.point(fixture.rect.x, fixture.rect.y)
    far = paper.point(fixture.rect.right(), fixture.rect.bottom())
    middle = paper.middle_of(fixture.rect)
    <path
      class="fixture"
      fill="url(#hatch)"
      d="M {corner.x} {corner.y} H {far.x} V {far.y} H {corner.x} Z"
    />
    turn = if far.x - corner.x < widest_name { -90 } else { 0 }
    <text class="fixture-name" transform="translate({middle.x} {middle.y}) rotate({turn})">
      {fixture.name}
    </text>
  }
  <path
    class="wall"
    d="M {paper.right} {door_top} V {paper.top} H {paper.left} V {paper.bottom} H {paper.right} V {door_bottom}"
  />
}

pub view Dimensions(floor: Floor, paper: Sheet) {
  size = floor.tile_size

  for column in 0..floor.columns() {
    x = paper.point(middle_of_strip(column, size, floor.walls.width), 0).x
    <text class="grid-name" x={x} y={paper.top - 16.0}>"{column + 1}"</text>
  }
  for row in 0..floor.rows() {
    y = paper.point(0, middle_of_strip(row, size, floor.walls.height)).y
    <text class="grid-name" x={paper.left - 16.0} y={y}>{row_name(row)}</text>
  }
  <g transform="translate({paper.left} {paper.top - 46.0})">
    <Dimension millimeters={floor.walls.width} scale={paper.scale}/>
  </g>
  <g transform="translate({paper.left - 46.0} {paper.bottom}) rotate(-90)">
    <Dimension millimeters={floor.walls.height} scale={paper.scale}/>
  </g>
}

// The last row or column is cut short by the wall.
fn middle_of_strip(index: Int, tile_size: Int, wall: Int) -> Int {
  (index * tile_size + min((index + 1) * tile_size, wall)) / 2
}

view Dimension(millimeters: Int, scale: F64) {
  length = F64(millimeters) * scale

  <path class="dimension" d="M 0 0 H {length / 2.0 - 36.0} m 72 0 H {length}"/>
  <path class="dimension" d="M 0 -8 v 16 m -4 -4 l 8 -8 M {length} -8 v 16 m -4 -4 l 8 -8"/>
  <text class="length" x={length / 2.0}>"{(F64(millimeters) / 1000.0).to_fixed(2)} m"</text>
}
