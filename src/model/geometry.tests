// The model's geometry. It works another way than the server's, by clipping polygons and meeting
// lines, and its lengths are in millimeters.

pub data Spot { x: F64, y: F64 }
pub data Segment { a: Spot, b: Spot }

fn Segment.y_at(self, x: F64) -> F64 { @a.y + (@b.y - @a.y) * (x - @a.x) / (@b.x - @a.x) }

pub fn Segment.width(self) -> F64 { @b.x - @a.x }

pub fn segments(line: [Spot]) -> List<Segment> {
  List.filled_by(max(line.size - 1, 0), i => Segment { a: line[i], b: line[i + 1] })
}

pub fn whole(millimeters: F64) -> i128 { millimeters.to_int() else panic("it's too large") }

// Keeps the part of a convex polygon where `margin` isn't negative.
fn clip(polygon: [Spot], margin: fn(Spot) -> F64) -> List<Spot> {
  var kept = List<Spot>()
  for i, a in polygon {
    b = polygon[(i + 1) % polygon.size]
    if margin(a) >= 0.0 { kept.push(a) }
    if margin(a) * margin(b) < 0.0 {
      share = margin(a) / (margin(a) - margin(b))
      kept.push(Spot { x: a.x + (b.x - a.x) * share, y: a.y + (b.y - a.y) * share })
    }
  }

  kept
}

// The area of the box between two corners that's above `floor` and below `roof`.
pub fn area_between(floor: Segment, roof: Segment, low: Spot, high: Spot) -> F64 {
  box = [low, Spot { x: high.x, y: low.y }, high, Spot { x: low.x, y: high.y }]
  polygon = clip(clip(box, p => p.y - floor.y_at(p.x)), p => roof.y_at(p.x) - p.y)
  var area = 0.0
  for i, a in polygon {
    b = polygon[(i + 1) % polygon.size]
    area += (a.x - b.x) * (a.y + b.y) / 2.0
  }

  area
}

// The endless line through a segment, on which y * run == rise * x + base.
data Equation { run: i128, rise: i128, base: i128 }

fn Segment.equation(self) -> Equation {
  base = whole(@a.y) * whole(@b.x) - whole(@b.y) * whole(@a.x)
  Equation { run: whole(@width()), rise: whole(@b.y - @a.y), base }
}

// Where two segments overlap, the offsets from which the ground is above (1), below (-1) or on (0)
// the design. This is exact, but for rounding the offsets to millimeters.
pub fn sides(bed: Segment, design: Segment) -> List<(i128, i128)> {
  (left, right) = (whole(max(bed.a.x, design.a.x)), whole(min(bed.b.x, design.b.x)))
  if left >= right { return [] }
  (g, d) = (bed.equation(), design.equation())
  steeper = g.rise * d.run - d.rise * g.run
  higher = g.base * d.run - d.base * g.run
  if steeper == 0 { return [(left, i128(higher.sign()))] }

  // The lines meet at the offset `meet / per`, and to its right the steeper one is on top.
  after = i128(steeper.sign())
  (meet, per) = (-higher * after, steeper.abs())
  if meet <= left * per { return [(left, after)] }
  if meet >= right * per { return [(left, -after)] }
  [(left, -after), ((2 * meet + per).floor_div(2 * per), after)]
}
