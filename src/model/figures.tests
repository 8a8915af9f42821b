// A slow model of a survey, which works out what each reply's figures should be. Nothing in this
// folder calls the server's code, so that one slip can't change both.
import ./geometry { Spot, area_between, segments, sides, whole }
import ./text { short }

// The totals are what has been measured in it, in m³ for each layer and in mm² from above.
pub data Reach {
  name: Text,
  from: F64,
  to: F64,
  design: List<Spot>,
  add: List<F64>,
  remove: List<F64>,
  measured: i128 = 0,
}

fn Reach.width(self) -> F64 { @design[@design.size - 1].x - @design[0].x }

// The square millimeters that haven't been measured, as far as `end`.
pub fn Reach.unsurveyed(self, end: F64) -> i128 {
  whole(@width()) * whole(end.clamp(@from, @to) - @from) - @measured
}

// Before the first section, there's no ground and no chainage.
pub data Section { chainage: F64 = -1e11, ground: List<Spot> = [] }

// `levels` has the bottom of each layer and the top of the last. With DESIGN there's one reach,
// which has no length until the sections give it some.
pub data Model {
  is_uniform: Bool,  // whether the plan has a DESIGN
  is_small: Bool,    // whether the site is small enough for its volumes to be all but exact
  reaches: List<Reach>,
  names: List<Text>,
  levels: List<F64>,
  limit: F64,
  volume_hair: F64 = 0.0,  // the cubic meters by which `area_hair` lets a volume be out
}

// Returns the stretch's UNSURVEYED lines.
pub fn Model.add_stretch(edit self, start: Section, end: Section) -> List<Text> {
  if @is_uniform {
    if start.ground.is_empty() { @reaches[0].from = end.chainage }
    @reaches[0].to = end.chainage
  }

  var lines = List<Text>()
  distance = end.chainage - start.chainage
  for i in 0..@reaches.size {
    (from, to) = (max(@reaches[i].from, start.chainage), min(@reaches[i].to, end.chainage))
    if from >= to { continue }
    if not start.ground.is_empty() { @add_part(i, start.ground, end.ground, to - from, distance) }
    chainage = "{short(from)}..{short(to)}"
    for (left, right) in @patches(@reaches[i].design, start.ground, end.ground, distance) {
      lines.push("UNSURVEYED chainage={chainage} offset={short(left)}..{short(right)}")
    }
  }

  lines
}

// `length` is that of the reach's part, and `distance` is between the two sections.
fn Model.add_part(edit self, index: Size, start: [Spot], end: [Spot], length: F64, distance: F64) {
  edit reach = @reaches[index]
  for design in segments(reach.design) {
    for first in segments(start) {
      for second in segments(end) {
        widest_gap = max(distance, max(first.b.x - first.a.x, second.b.x - second.a.x))
        left = max(design.a.x, max(first.a.x, second.a.x))
        right = min(design.b.x, min(first.b.x, second.b.x))
        if widest_gap > @limit or left >= right { continue }
        reach.measured += whole(right - left) * whole(length)
        for layer in 0..reach.add.size {
          low = Spot { x: left, y: @levels[layer] }
          high = Spot { x: right, y: @levels[layer + 1] }
          for ground in [first, second] {
            reach.add[layer] += area_between(ground, design, low, high) / 2.0 * length / 1e9
            reach.remove[layer] += area_between(design, ground, low, high) / 2.0 * length / 1e9
          }
        }
      }
    }
  }

  if distance <= @limit {
    hair = (area_hair(reach.design, start) + area_hair(reach.design, end)) / 2.0
    @volume_hair += hair * length / 1e3
  }
}

// The ranges of offsets that get no volume. Nothing changes between one point and the next, so
// it's enough to look at the middle.
fn Model.patches(
  self,
  design: [Spot],
  start: [Spot],
  end: [Spot],
  length: F64,
) -> List<(F64, F64)> {
  (first, last) = (design[0].x, design[design.size - 1].x)
  var edges = (design + start + end).map(p => p.x.clamp(first, last)).sorted_by(x => x)
  edges.dedup()

  var patches = List<(F64, F64)>()
  for i in 1..edges.size {
    middle = (edges[i - 1] + edges[i]) / 2.0
    if length <= @limit and @knows_ground(start, middle) and @knows_ground(end, middle) { continue }
    if patches.last() is some((from, to)) and to == edges[i - 1] {
      patches[patches.size - 1] = (from, edges[i])
    } else {
      patches.push((edges[i - 1], edges[i]))
    }
  }

  patches
}

fn Model.knows_ground(self, ground: [Spot], x: F64) -> Bool {
  segments(ground).any(bed => bed.a.x < x < bed.b.x and bed.width() <= @limit)
}

// The design for a section's own lines, which has no points outside the reaches.
pub fn Model.design_at(self, chainage: F64) -> List<Spot> {
  var design = List<Spot>()
  for reach in @reaches {
    if reach.from <= chainage <= reach.to { design = reach.design }
  }

  design
}

// One section's square meters to add and to remove in a layer.
pub fn Model.areas(self, section: Section, layer: Size) -> (F64, F64) {
  var add = 0.0, remove = 0.0
  for design in segments(@design_at(section.chainage)) {
    for bed in segments(section.ground) {
      low = Spot { x: max(design.a.x, bed.a.x), y: @levels[layer] }
      high = Spot { x: min(design.b.x, bed.b.x), y: @levels[layer + 1] }
      if bed.width() > @limit or low.x >= high.x { continue }
      add += area_between(bed, design, low, high) / 1e6
      remove += area_between(design, bed, low, high) / 1e6
    }
  }

  (add, remove)
}

// The square meters by which NOTES.md lets an area be out, for being measured to the nanometer.
pub fn area_hair(design: [Spot], ground: [Spot]) -> F64 {
  if design.is_empty() { return 0.0 }
  var lengths = 2.0 * (design[design.size - 1].x - design[0].x)
  for each in segments(design) + segments(ground) { lengths += (each.b.y - each.a.y).abs() }
  lengths / 1e3 * 1e-9
}

pub fn Model.crossings(self, section: Section) -> List<F64> {
  var found = List<F64>(), last_side: i128 = 0
  slopes = segments(@design_at(section.chainage))
  for bed in segments(section.ground) {
    if bed.width() > @limit {
      last_side = 0
      continue
    }

    for (from, side) in slopes.flat_map(design => sides(bed, design)) {
      if side * last_side < 0 { found.push(F64(Int(from))) }
      if side != 0 { last_side = side }
    }
  }

  found
}
