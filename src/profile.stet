// A line of heights across the shore. The design is one, and so is each section's seabed.
import ./refusal { Refusal }

pub type Meters = Decimal(3)

pub const max_height: Meters = 1_000
pub const max_chainage: Meters = 10_000_000

// The ranges are far beyond any real site. They keep exact areas and volumes within an i128.
pub type Chainage = Meters where -max_chainage <= it <= max_chainage  // along the shore
pub type Offset = Meters where -100_000 <= it <= 100_000  // across the shore, from the baseline
pub type Height = Meters where -max_height <= it <= max_height  // above the datum
pub type GapLimit = Meters where it > 0

pub const max_points = 20_000

pub data Point { offset: Offset, height: Height }

// Straight lines join the points. Two points at one offset make a vertical step, such as a seawall.
pub type Profile { pub readonly points: List<Point> }
  where points.size >= 2 and points[0].offset < points[points.size - 1].offset
  claim every i in 1..@points.size { @points[i - 1].offset <= @points[i].offset }

pub fn Profile.new(take points: List<Point>) -> Profile {
  claim if succeeds { result.points == points }

  if points.size > max_points { fail Refusal.too_many_points }
  for i in 1..points.size {
    if points[i].offset < points[i - 1].offset { fail Refusal.offset_order }
  }

  if points.size < 2 or points[0].offset >= points[points.size - 1].offset { fail Refusal.no_width }
  Profile { points }
}
