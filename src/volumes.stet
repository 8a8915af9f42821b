// Turns areas into volumes, and exact volumes into whole cubic meters.
import ./profile { Meters }
import ./strip { Areas, square_meter }

// The sum of two areas times a length in millimeters, so that averaging needs no division.
type ExactVolume = i128 where it >= 0

const exact_cubic_meter: i128 = 2 * square_meter * 1_000  // as an ExactVolume

// One layer's running volumes. They're kept exact, and only rounded to be shown, so that rounding
// can't build up from one section to the next.
pub type Tally { pub readonly add: ExactVolume = 0, pub readonly remove: ExactVolume = 0 }

pub fn Tally.new() -> Tally { Tally {} }

// Adds one reach's part of a stretch, by the average end area method. Returns how much the rounded
// volumes grew, so that the parts always add up to them.
pub fn Tally.add_part(edit self, start: Areas, end: Areas, length: Meters) -> Volumes {
  require length > 0

  // Each kind of volume comes from its own areas alone, and neither ever falls.
  claim @add == old @add + (start.add + end.add) * length.units
  claim @remove == old @remove + (start.remove + end.remove) * length.units
  claim result.add >= 0 and result.remove >= 0
  claim (old self).rounded().add + result.add == @rounded().add
  claim (old self).rounded().remove + result.remove == @rounded().remove

  before = self
  @add += (start.add + end.add) * length.units
  @remove += (start.remove + end.remove) * length.units
  @since(before)
}

// How much the rounded volumes have grown.
pub fn Tally.since(self, earlier: Tally) -> Volumes {
  (before, after) = (earlier.rounded(), @rounded())
  Volumes { add: after.add - before.add, remove: after.remove - before.remove }
}

// In whole cubic meters.
pub data Volumes { add: Int = 0, remove: Int = 0 }

pub fn Tally.rounded(self) -> Volumes {
  claim 2 * (result.add * exact_cubic_meter - @add).abs() <= exact_cubic_meter
  claim 2 * (result.remove * exact_cubic_meter - @remove).abs() <= exact_cubic_meter

  Volumes { add: nearest_cubic_meter(@add), remove: nearest_cubic_meter(@remove) }
}

fn nearest_cubic_meter(volume: ExactVolume) -> Int {
  Int((volume + exact_cubic_meter / 2) / exact_cubic_meter)
}

// One layer's running volumes, and how many of their whole cubic meters each reach has.
pub type Ledger { pub readonly tally: Tally, pub readonly by_reach: List<Volumes> }
  claim @by_reach.sum(share => share.add) == @tally.rounded().add
  claim @by_reach.sum(share => share.remove) == @tally.rounded().remove
  claim every share in @by_reach { share.add >= 0 and share.remove >= 0 }

pub fn Ledger.new(reach_count: Size) -> Ledger {
  claim result.tally.add == 0 and result.tally.remove == 0 and result.by_reach.size == reach_count

  Ledger { tally: Tally(), by_reach: List.filled(reach_count, Volumes {}) }
}

// A reach gets what the rounded volumes grow by in its parts. Those come in order along the shore,
// so it ends up with the rounded volumes to its end, less the rounded volumes to its beginning.
pub fn Ledger.add_part(edit self, reach: Size, start: Areas, end: Areas, length: Meters) {
  require reach < @by_reach.size and length > 0
  claim @has_grown_from(old self, reach, start, end, length)

  growth = @tally.add_part(start, end, length)
  @by_reach[reach].add += growth.add
  @by_reach[reach].remove += growth.remove
}

// Whether the layer has grown by the average of its areas at the two ends, times the length, and in
// that reach alone. A tally's unit is half of an area's times a millimeter, which does the halving.
pub spec fn Ledger.has_grown_from(
  self,
  before: Ledger,
  reach: Int,
  start: Areas,
  end: Areas,
  length: Meters,
) -> Bool {
  @tally.add == before.tally.add + (start.add + end.add) * length.units
    and @tally.remove == before.tally.remove + (start.remove + end.remove) * length.units
    and @by_reach.size == before.by_reach.size
    and every other in 0..@by_reach.size {
      other == reach or @by_reach[other] == before.by_reach[other]
    }
}

// Every volume that's reported comes from one of these.
pub type Breakdown { pub readonly layers: List<Volumes>, pub readonly total: Volumes }
  claim @total.add == @layers.sum(layer => layer.add)
  claim @total.remove == @layers.sum(layer => layer.remove)

pub fn Breakdown.new(take layers: List<Volumes>) -> Breakdown {
  total = Volumes { add: layers.sum(layer => layer.add), remove: layers.sum(layer => layer.remove) }
  Breakdown { layers, total }
}
