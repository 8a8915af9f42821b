// The geometry of one vertical strip of a section, in which ground and design are both straight.
//
// Lengths are whole nanometers. Crossings and the heights at them are rounded down to that, and the
// rest of the arithmetic is exact.
part proofs/strip

import ./layers { Layer }
import ./profile { Meters }

pub type Nanometers = Int

pub fn nanometers(length: Meters) -> Nanometers { length.units * 1_000_000 }

// An area in half square nanometers, so that a trapezoid needs no division.
pub type Area = i128 where it >= 0

pub const square_meter: i128 = 2_000_000_000_000_000_000

// `add` lies below the design and above the ground, and `remove` is the other way around.
pub data Areas { add: Area = 0, remove: Area = 0 }

pub fn Areas.plus(self, other: Areas) -> Areas {
  Areas { add: @add + other.add, remove: @remove + other.remove }
}

// A straight line, given by its heights at the two ends.
pub data Line { left: Nanometers, right: Nanometers }

fn level(height: Nanometers) -> Line { Line { left: height, right: height } }

// The height at a distance `at` from the left end of a line that is `width` wide.
pub fn Line.height_at(self, at: Nanometers, width: Nanometers) -> Nanometers {
  require 0 <= at <= width and width > 0
  claim result * width <= @left * (width - at) + @right * at < (result + 1) * width

  if at == 0 { return @left }
  if at == width { return @right }
  Int((i128(@left) * (width - at) + i128(@right) * at).floor_div(width))
}

spec fn is_under(low: Line, high: Line) -> Bool {
  low.left <= high.left and low.right <= high.right
}

pub data Strip { width: Nanometers, ground: Line, design: Line } where width > 0

// The part of a layer that's above `floor` and below `roof`, in a strip. It says what an area
// ought to be. Heights in it are multiplied by the width, so that they needn't be rounded.
pub spec data Region { floor: Line, roof: Line, bottom: Line, top: Line, width: Int }

pub spec fn Strip.to_add(self, layer: Layer) -> Region {
  (low, high) = (layer.bottom.units * 1_000_000, layer.top.units * 1_000_000)
  (bottom, top) = (Line { left: low, right: low }, Line { left: high, right: high })
  Region { floor: @ground, roof: @design, bottom, top, width: @width }
}

pub spec fn Strip.to_remove(self, layer: Layer) -> Region {
  Region { ..@to_add(layer), floor: @design, roof: @ground }
}

pub spec fn scaled_height(line: Line, width: Int, at: Int) -> Int {
  line.left * (width - at) + line.right * at
}

// This is never negative, so no place can take away from another.
spec fn Region.thickness(self, at: Int) -> Int {
  upper = min(scaled_height(@roof, @width, at), scaled_height(@top, @width, at))
  lower = max(scaled_height(@floor, @width, at), scaled_height(@bottom, @width, at))
  max(upper - lower, 0)
}

// The area to the left of `end`, added up one nanometer at a time.
spec fn Region.area_until(self, end: Int) -> Int {
  if end <= 0 { 0 } else { @area_until(end - 1) + @thickness(end - 1) + @thickness(end) }
}

pub spec fn Region.area(self) -> Int {
  if @width > 0 { @area_until(@width) / @width } else { 0 }
}

spec fn Region.rise(self) -> Int {
  (@floor.right - @floor.left).abs() + (@roof.right - @roof.left).abs()
}

// The area that rounding may cost: a nanometer times the width and half the lines' rise.
pub spec fn Region.tolerance(self) -> Int { 2 * @width + @rise() }

pub spec fn Region.has_area(self, area: Int) -> Bool { (area - @area()).abs() <= @tolerance() }

// How far from the strip's left edge two lines pass through each other, if they do so inside it.
fn Strip.crossing(self, a: Line, b: Line) -> Nanometers? {
  claim splits(a, b, @width, result else @width)

  left = a.left - b.left
  right = a.right - b.right
  if left.sign() * right.sign() >= 0 { return none }
  Int(i128(@width) * left.abs() / (left.abs() + right.abs()))
}

// The thickness of the layer that's missing at a distance `at`, or minus the thickness in excess.
fn Strip.shortfall(self, at: Nanometers, bottom: Nanometers, top: Nanometers) -> Nanometers {
  claim if is_under(@ground, @design) { result >= 0 }
  claim if is_under(@design, @ground) { result <= 0 }

  design = @design.height_at(at, @width).clamp(bottom, top)
  ground = @ground.height_at(at, @width).clamp(bottom, top)
  design - ground
}

pub fn Strip.areas_in(self, layer: Layer) -> Areas {
  // Each area is that of its own region, even where the lines cross, so neither cancels the other.
  claim @to_add(layer).has_area(result.add)
  claim @to_remove(layer).has_area(result.remove)

  // Nothing is removed from ground that's under the design, or added to ground that's over it.
  claim if is_under(@ground, @design) { result.remove == 0 }
  claim if is_under(@design, @ground) { result.add == 0 }

  bottom = nanometers(layer.bottom)
  top = nanometers(layer.top)

  // The shortfall can only bend or change its sign where two lines cross, so between those places
  // it makes a trapezoid. A pair that doesn't cross has no place of its own.
  var edges = [
    @crossing(@ground, @design) else @width,
    @crossing(@ground, level(bottom)) else @width,
    @crossing(@ground, level(top)) else @width,
    @crossing(@design, level(bottom)) else @width,
    @crossing(@design, level(top)) else @width,
    @width,
  ]
  spec unsorted = edges
  edges.sort()
  prove edges[5] == @width  // So the loop reaches the right edge.

  var areas = Areas {}, from = 0, left = @shortfall(0, bottom, top)
  for i, to in edges {
    invariant from == if i == 0 { 0 } else { edges[i - 1] }

    // Both areas are right as far as `from`.
    invariant @to_add(layer).has_area_until(from, areas.add)
      and @to_remove(layer).has_area_until(from, areas.remove)

    if to == from { continue }
    right = @shortfall(to, bottom, top)
    proof straight_between_edges(self, layer, unsorted[..], from, to)
    proof shortfall_is_thickness(self, layer, from, left)
    proof shortfall_is_thickness(self, layer, to, right)
    proof adds_trapezoid(@to_add(layer), from, to, areas.add, max(left, 0), max(right, 0))
    proof adds_trapezoid(@to_remove(layer), from, to, areas.remove, max(-left, 0), max(-right, 0))
    areas.add += i128(to - from) * (max(left, 0) + max(right, 0))
    areas.remove += i128(to - from) * (max(-left, 0) + max(-right, 0))
    from = to
    left = right
  }

  // The last edge is the strip's own, so that's all of each region.
  proof has_whole_area(@to_add(layer), areas.add)
  proof has_whole_area(@to_remove(layer), areas.remove)
  areas
}
