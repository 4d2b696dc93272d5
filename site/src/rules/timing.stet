// How long each task takes.
import random
import ./day { Activity }
import ./job { Job, Tiler, minute }
import ./ledger { Seconds }
import ./stops

// Some tiles are more awkward to bed than others. These are percentages of a tiler's laying time.
const quickest_percent = 80
const slowest_percent = 120

pub fn time_for(job: Job, tiler: Tiler, activity: Activity) -> Seconds {
  // A hurried tile takes three quarters of the laying time, rounded down, whichever tile it is.
  claim if activity is :laying(_, some(_)) { 0 <= 3 * tiler.lay_seconds - 4 * result < 4 }

  match activity {
    :cutting_ahead(count) => count * job.cut_seconds
    :mixing(_) => job.mix_minutes * minute
    :spreading(tiles) => job.time_to_spread(tiles.size)
    :laying(tile, none) => tiler.lay_seconds * awkwardness(tile) / 100
    :laying(_, some(_)) => time_to_hurry(tiler)
    :sawing(trip) => 2 * job.walk_seconds + trip.wait + trip.tiles.size * job.cut_seconds
    :stopped(stop) => stops.length(job, stop)
    :scraping(mortar, _) => job.set_up_seconds + mortar.units * job.scrape_kilo_seconds / 10
    :washing(..) => job.wash_minutes * minute
  }
}

// It goes by the tile alone, so that each replay has the same luck.
fn awkwardness(tile: Size) -> Int {
  var luck = random.new(tile)
  quickest_percent + luck.below(slowest_percent - quickest_percent + 1)
}

// The time that the most awkward tile takes.
pub fn slowest_laying(tiler: Tiler) -> Seconds { tiler.lay_seconds * slowest_percent / 100 }

// The time that a hurried tile takes, however awkward it is.
pub fn time_to_hurry(tiler: Tiler) -> Seconds { tiler.lay_seconds * 3 / 4 }
