// The geometry of one vertical strip of a section, in which ground and design are both straight.
//
// Lengths are whole nanometers. Crossings and the heights at them are rounded down to that, and the
// rest of the arithmetic is exact.
import ./layers { Layer }
import ./profile { Meters }

pub type Nanometers = Int

pub fn nanometers(length: Meters) -> Nanometers { length.units * 1_000_000 }

// An area in half square nanometers, so that a trapezoid needs no division.
pub type Area = i128 where it >= 0

pub const square_meter: i128 = 2_000_000_000_000_000_000

// `add` lies below the design and above the ground, and `remove` is the other way around.
pub data Areas { add: Area = 0, remove: Area = 0 }

pub fn Areas.plus(self, other: Areas) -> Areas {
  Areas { add: @add + other.add, remove: @remove + other.remove }
}

// A straight line, given by its heights at the two ends.
pub data Line { left: Nanometers, right: Nanometers }

fn level(height: Nanometers) -> Line { Line { left: height, right: height } }

// The height at a distance `at` from the left end of a line that is `width` wide.
pub fn Line.height_at(self, at: Nanometers, width: Nanometers) -> Nanometers {
  require 0 <= at <= width and width > 0
  claim result * width <= @left * (width - at) + @right * at < (result + 1) * width

  if at == 0 { return @left }
  if at == width { return @right }
  Int((i128(@left) * (width - at) + i128(@right) * at).floor_div(width))
}

spec fn is_under(low: Line, high: Line) -> Bool {
  low.left <= high.left and low.right <= high.right
}

pub data Strip { width: Nanometers, ground: Line, design: Line } where width > 0

// How far from the strip's left edge two lines pass through each other, if they do so inside it.
fn Strip.crossing(self, a: Line, b: Line) -> Nanometers? {
  left = a.left - b.left
  right = a.right - b.right
  if left.sign() * right.sign() >= 0 { return none }
  Int(i128(@width) * left.abs() / (left.abs() + right.abs()))
}

// The thickness of the layer that's missing at a distance `at`, or minus the thickness in excess.
fn Strip.shortfall(self, at: Nanometers, bottom: Nanometers, top: Nanometers) -> Nanometers {
  claim if is_under(@ground, @design) { result >= 0 }
  claim if is_under(@design, @ground) { result <= 0 }

  design = @design.height_at(at, @width).clamp(bottom, top)
  ground = @ground.height_at(at, @width).clamp(bottom, top)
  design - ground
}

pub fn Strip.areas_in(self, layer: Layer) -> Areas {
  // Nothing is removed from ground that's under the design, or added to ground that's over it.
  claim if is_under(@ground, @design) { result.remove == 0 }
  claim if is_under(@design, @ground) { result.add == 0 }

  bottom = nanometers(layer.bottom)
  top = nanometers(layer.top)

  // The shortfall can only bend or change its sign where two lines cross, so between those places
  // it makes a trapezoid. A pair that doesn't cross has no place of its own.
  var edges = [
    @crossing(@ground, @design) else @width,
    @crossing(@ground, level(bottom)) else @width,
    @crossing(@ground, level(top)) else @width,
    @crossing(@design, level(bottom)) else @width,
    @crossing(@design, level(top)) else @width,
    @width,
  ]
  edges.sort()

  var areas = Areas {}, from = 0, left = @shortfall(0, bottom, top)
  for to in edges {
    invariant if is_under(@ground, @design) { left >= 0 and areas.remove == 0 }
    invariant if is_under(@design, @ground) { left <= 0 and areas.add == 0 }

    if to == from { continue }
    right = @shortfall(to, bottom, top)
    areas.add += i128(to - from) * (max(left, 0) + max(right, 0))
    areas.remove += i128(to - from) * (max(-left, 0) + max(-right, 0))
    from = to
    left = right
  }

  areas
}
