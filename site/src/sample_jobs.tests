// Jobs that the page's tests share.
import ./rules/job { Job, Tiler }

pub const largest_room = Job { width_cm: 800, depth_cm: 600, tile_cm: 30 }

// Al lays the last tile on the morning of day 2.
pub const overnight_job = Job { ..largest_room, crew: [Tiler { id: 1, name: "Al" }] }

// Column 16 is a sliver, 1 cm wide.
pub const sliver_job = Job { width_cm: 601 }

pub const smallest_room = Job { width_cm: 300, depth_cm: 200, tile_cm: 60 }

// So slow a crew lay nearly every tile late.
pub fn hopeless_job(crew_size: Size) -> Job {
  Job {
    crew: List.filled_by(crew_size, id => Tiler { id, name: "Al", lay_seconds: 300 }),
    patch_tiles: 2,
    air: 30,
    patch_limit_minutes: 5,
  }
}
