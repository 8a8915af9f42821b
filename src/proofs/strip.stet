// Why the few trapezoids of `Strip.areas_in` come to a region's area.
part of strip

// Whether `a` stays on one side of `b` from `from` to `to`. It may touch it.
spec fn keeps_side(a: Line, b: Line, width: Int, from: Int, to: Int) -> Bool {
  first = scaled_height(a, width, from) - scaled_height(b, width, from)
  last = scaled_height(a, width, to) - scaled_height(b, width, to)
  (first >= 0 and last >= 0) or (first <= 0 and last <= 0)
}

// Whether the lines only change sides in the nanometer that begins at `edge`, if they do at all.
spec fn splits(a: Line, b: Line, width: Int, edge: Int) -> Bool {
  0 <= edge <= width
    and keeps_side(a, b, width, 0, edge)
    and (edge == width or keeps_side(a, b, width, edge + 1, width))
}

proof fn keeps_side_within(a: Line, b: Line, width: Int, from: Int, to: Int, start: Int, end: Int) {
  require keeps_side(a, b, width, from, to), from <= start <= end <= to
  claim keeps_side(a, b, width, start, end)
}

proof fn keeps_side_between(a: Line, b: Line, width: Int, edge: Int, from: Int, to: Int) {
  require splits(a, b, width, edge), 0 <= from < to <= width, edge <= from or to <= edge
  claim keeps_side(a, b, width, from + 1, to)
}

spec fn Region.is_in_layer(self) -> Bool {
  @width > 0 and @bottom.left == @bottom.right <= @top.left == @top.right
}

// Whether none of the lines that bound the region cross between `from` and `to`.
spec fn Region.is_straight(self, from: Int, to: Int) -> Bool {
  keeps_side(@floor, @roof, @width, from, to)
    and keeps_side(@floor, @bottom, @width, from, to)
    and keeps_side(@floor, @top, @width, from, to)
    and keeps_side(@roof, @bottom, @width, from, to)
    and keeps_side(@roof, @top, @width, from, to)
}

proof fn straight_between_edges(strip: Strip, layer: Layer, edges: [Int], from: Int, to: Int) {
  require edges.size == 6, 0 <= from < to <= strip.width
  require every edge in edges { edge <= from or to <= edge }
  require splits(strip.ground, strip.design, strip.width, edges[0])
  require splits(strip.ground, strip.to_add(layer).bottom, strip.width, edges[1])
  require splits(strip.ground, strip.to_add(layer).top, strip.width, edges[2])
  require splits(strip.design, strip.to_add(layer).bottom, strip.width, edges[3])
  require splits(strip.design, strip.to_add(layer).top, strip.width, edges[4])
  claim strip.to_add(layer).is_straight(from + 1, to)
  claim strip.to_remove(layer).is_straight(from + 1, to)

  r = strip.to_add(layer)
  keeps_side_between(r.floor, r.roof, r.width, edges[0], from, to)
  keeps_side_between(r.floor, r.bottom, r.width, edges[1], from, to)
  keeps_side_between(r.floor, r.top, r.width, edges[2], from, to)
  keeps_side_between(r.roof, r.bottom, r.width, edges[3], from, to)
  keeps_side_between(r.roof, r.top, r.width, edges[4], from, to)
}

proof fn straight_within(r: Region, from: Int, to: Int, start: Int, end: Int) {
  require r.is_straight(from, to), from <= start <= end <= to
  claim r.is_straight(start, end)

  // The other four pairs go the same way.
  keeps_side_within(r.floor, r.roof, r.width, from, to, start, end)
}

proof fn does_not_bend(r: Region, at: Int) {
  require r.is_in_layer(), r.is_straight(at - 1, at + 1)
  claim r.thickness(at - 1) + r.thickness(at + 1) == 2 * r.thickness(at)
}

// Where no lines cross, the region is exactly a trapezoid.
proof fn is_trapezoid(r: Region, from: Int, to: Int) {
  require r.is_in_layer(), r.is_straight(from, to), 0 <= from <= to
  decreases to - from
  claim r.area_until(to) - r.area_until(from) == (to - from) * (r.thickness(from) + r.thickness(to))
  claim r.thickness(to) - r.thickness(from) == (to - from) * (r.thickness(to) - r.thickness(to - 1))

  if to > from + 1 {
    straight_within(r, from, to, from, to - 1)
    is_trapezoid(r, from, to - 1)
    does_not_bend(r, to - 1)
  }
}

// Whether `thickness` is right to within a nanometer.
spec fn Region.has_thickness(self, at: Int, thickness: Int) -> Bool {
  (thickness * @width - @thickness(at)).abs() <= @width
}

proof fn shortfall_is_thickness(strip: Strip, layer: Layer, at: Nanometers, shortfall: Int) {
  require 0 <= at <= strip.width
  require strip.shortfall(at, nanometers(layer.bottom), nanometers(layer.top)) == shortfall
  claim strip.to_add(layer).has_thickness(at, max(shortfall, 0))
  claim strip.to_remove(layer).has_thickness(at, max(-shortfall, 0))

  (bottom, top) = (nanometers(layer.bottom), nanometers(layer.top))
  (ground, design) =
    (strip.ground.height_at(at, strip.width), strip.design.height_at(at, strip.width))
  clamps_alike(ground, scaled_height(strip.ground, strip.width, at), strip.width, bottom, top)
  clamps_alike(design, scaled_height(strip.design, strip.width, at), strip.width, bottom, top)
  prove shortfall == design.clamp(bottom, top) - ground.clamp(bottom, top)
  prove shortfall * strip.width
    == design.clamp(bottom, top) * strip.width - ground.clamp(bottom, top) * strip.width
}

proof fn clamps_alike(height: Int, scaled: Int, width: Int, bottom: Int, top: Int) {
  require height * width <= scaled < (height + 1) * width, width > 0, bottom <= top
  claim 0
    <= max(bottom * width, min(scaled, top * width)) - max(bottom, min(height, top)) * width
    <= width
}

spec fn Region.has_area_until(self, end: Int, area: Int) -> Bool {
  (area * @width - @area_until(end)).abs() <= @tolerance() * end
}

proof fn has_whole_area(r: Region, area: Int) {
  require r.width > 0, r.has_area_until(r.width, area)
  claim r.has_area(area)
}

// How much thicker the region gets in the nanometer before `at`.
spec fn Region.slope(self, at: Int) -> Int { @thickness(at) - @thickness(at - 1) }

// Lines may cross in a trapezoid's first nanometer, since a crossing is rounded down.
proof fn adds_trapezoid(r: Region, from: Int, to: Int, area: Int, left: Int, right: Int) {
  require r.is_in_layer(), 0 <= from < to, r.is_straight(from + 1, to)
  require r.has_area_until(from, area), r.has_thickness(from, left), r.has_thickness(to, right)
  claim r.has_area_until(to, area + (to - from) * (left + right))

  is_trapezoid(r, from + 1, to)

  // The error comes from the two rounded thicknesses, and from a bend in the first nanometer.
  prove (area + (to - from) * (left + right)) * r.width - r.area_until(to)
    == (area * r.width - r.area_until(from))
      + (left * r.width - r.thickness(from)) * (to - from)
      + (right * r.width - r.thickness(to)) * (to - from)
      - (r.slope(from + 1) - r.slope(to)) * (to - from - 1)
  scales_error(left * r.width - r.thickness(from), r.width, to - from, to - from)
  scales_error(right * r.width - r.thickness(to), r.width, to - from, to - from)
  scales_error(r.slope(from + 1) - r.slope(to), r.rise(), to - from - 1, to - from)
}

proof fn scales_error(error: Int, limit: Int, factor: Int, most: Int) {
  require error.abs() <= limit, 0 <= factor <= most
  claim -limit * most <= error * factor <= limit * most
}
