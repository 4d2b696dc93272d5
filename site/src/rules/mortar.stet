// How much mortar tiles take, how much to mix, and how far it goes.
import ./day { Day }
import ./floor { Floor }
import ./ledger { Kilos }

const grams_per_square_meter = 5000

// Each tile takes a whole number of tenths of a kilo, and even a sliver takes one.
pub fn mortar_for(floor: Floor, tiles: [Size]) -> Kilos {
  tiles.sum(tile => {
    grams = floor.tiles[tile].area() * grams_per_square_meter / 1_000_000
    Kilos.units(max(1, grams.ceil_div(100)))
  })
}

// A full bucket, or for the last few tiles, enough whole kilos to finish.
pub fn batch_for(today: Day, route: [Size]) -> Kilos {
  kilos_needed = mortar_for(today.floor, route).units.ceil_div(10)
  Kilos.units(min(kilos_needed, today.job.bucket_kilos) * 10)
}

// A patch ends early where the mortar runs out, or where the route jumps past a fixture.
pub fn next_patch(today: Day, route: [Size], mortar: Kilos) -> List<Size> {
  floor = today.floor
  var tiles = List<Size>()
  for i in 0..min(route.size, today.job.patch_size(today.what_if)) {
    if mortar_for(floor, route[..=i]) > mortar { break }
    if i > 0 and not tiles.any(tile => floor.tiles[tile].touches(floor.tiles[route[i]])) { break }
    tiles.push(route[i])
  }

  tiles
}
