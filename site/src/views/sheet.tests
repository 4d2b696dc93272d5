import ../rules/job { Job }

test "in any room, a tile is drawn 18 wide or has a tag that's on it and on the sheet" (job: Job) {
  floor = job.floor()
  paper = Sheet(floor)
  for tile in floor.tiles {
    piece = largest_piece(tile)
    mark = tag_for(floor, tile) else piece
    far = paper.point(mark.right(), mark.bottom())
    expect F64(min(mark.width, mark.height)) * paper.scale >= 18.0
    expect mark.x <= piece.x + piece.width / 2 <= mark.right() and far.x <= sheet_width
    expect mark.y <= piece.y + piece.height / 2 <= mark.bottom() and far.y <= sheet_height
  }
}
