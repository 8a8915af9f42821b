// Turns areas into volumes, and exact volumes into whole cubic meters.
import ./profile { Meters }
import ./strip { Areas, square_meter }

// The sum of two areas times a length in millimeters, so that averaging needs no division.
type ExactVolume = i128 where it >= 0

const cubic_meter: i128 = 2 * square_meter * 1_000

// One layer's running volumes. They're kept exact, and only rounded to be shown, so that rounding
// can't build up from one section to the next.
pub type Tally { pub readonly add: ExactVolume = 0, pub readonly remove: ExactVolume = 0 }

pub fn Tally.new() -> Tally { Tally {} }

// Adds the stretch between two sections, by the average end area method. Returns how much the
// rounded volumes grew, so that the stretches always add up to them.
pub fn Tally.add_stretch(edit self, start: Areas, end: Areas, length: Meters) -> Volumes {
  require length > 0

  // Each kind of volume comes from its own areas alone, and neither ever falls.
  claim @add == old @add + (start.add + end.add) * length.units
  claim @remove == old @remove + (start.remove + end.remove) * length.units
  claim result.add >= 0 and result.remove >= 0
  claim (old self).rounded().add + result.add == @rounded().add
  claim (old self).rounded().remove + result.remove == @rounded().remove

  before = self
  @add += (start.add + end.add) * length.units
  @remove += (start.remove + end.remove) * length.units
  @since(before)
}

// How much the rounded volumes have grown.
pub fn Tally.since(self, earlier: Tally) -> Volumes {
  (before, after) = (earlier.rounded(), @rounded())
  Volumes { add: after.add - before.add, remove: after.remove - before.remove }
}

// In whole cubic meters.
pub data Volumes { add: Int = 0, remove: Int = 0 }

pub fn Tally.rounded(self) -> Volumes {
  claim 2 * (result.add * cubic_meter - @add).abs() <= cubic_meter
  claim 2 * (result.remove * cubic_meter - @remove).abs() <= cubic_meter

  Volumes { add: nearest_cubic_meter(@add), remove: nearest_cubic_meter(@remove) }
}

fn nearest_cubic_meter(volume: ExactVolume) -> Int { Int((volume + cubic_meter / 2) / cubic_meter) }

// Every volume that's reported comes from one of these.
pub type Breakdown { pub readonly layers: List<Volumes>, pub readonly total: Volumes }
  claim @total.add == @layers.sum(layer => layer.add)
  claim @total.remove == @layers.sum(layer => layer.remove)

pub fn Breakdown.new(take layers: List<Volumes>) -> Breakdown {
  total = Volumes { add: layers.sum(layer => layer.add), remove: layers.sum(layer => layer.remove) }
  Breakdown { layers, total }
}
