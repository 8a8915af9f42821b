// Compares the server's replies with a slow model, on random surveys. The model works another way,
// by clipping polygons in floating point, and calls none of the server's code.
import random
import ./command
import ./session { Session }

// The model's lengths are in millimeters.
data Spot { x: F64, y: F64 }
data Segment { a: Spot, b: Spot }

fn Segment.y_at(self, x: F64) -> F64 { @a.y + (@b.y - @a.y) * (x - @a.x) / (@b.x - @a.x) }

fn segments(line: [Spot]) -> List<Segment> {
  List.filled_by(line.size - 1, i => Segment { a: line[i], b: line[i + 1] })
}

// Keeps the part of a convex polygon where `margin` isn't negative.
fn clip(polygon: [Spot], margin: fn(Spot) -> F64) -> List<Spot> {
  var kept = List<Spot>()
  for i, a in polygon {
    b = polygon[(i + 1) % polygon.size]
    if margin(a) >= 0.0 { kept.push(a) }
    if margin(a) * margin(b) < 0.0 {
      share = margin(a) / (margin(a) - margin(b))
      kept.push(Spot { x: a.x + (b.x - a.x) * share, y: a.y + (b.y - a.y) * share })
    }
  }

  kept
}

// The area of the box between two corners that's above `floor` and below `roof`.
fn area_between(floor: Segment, roof: Segment, low: Spot, high: Spot) -> F64 {
  box = [low, Spot { x: high.x, y: low.y }, high, Spot { x: low.x, y: high.y }]
  polygon = clip(clip(box, p => p.y - floor.y_at(p.x)), p => roof.y_at(p.x) - p.y)
  var area = 0.0
  for i, a in polygon {
    b = polygon[(i + 1) % polygon.size]
    area += (a.x - b.x) * (a.y + b.y) / 2.0
  }

  area
}

// `levels` has the bottom of each layer and the top of the last. The totals are in m³ and m².
type Model {
  design: List<Spot>,
  levels: List<F64>,
  limit: F64,
  add: List<F64>,
  remove: List<F64>,
  unsurveyed: F64 = 0.0,
}

fn Model.add_stretch(edit self, start: [Spot], end: [Spot], length: F64) {
  var missing = @design[@design.size - 1].x - @design[0].x
  for design in segments(@design) {
    for first in segments(start) {
      for second in segments(end) {
        widest_gap = max(length, max(first.b.x - first.a.x, second.b.x - second.a.x))
        left = max(design.a.x, max(first.a.x, second.a.x))
        right = min(design.b.x, min(first.b.x, second.b.x))
        if widest_gap > @limit or left >= right { continue }
        missing -= right - left
        for layer in 0..@add.size {
          low = Spot { x: left, y: @levels[layer] }
          high = Spot { x: right, y: @levels[layer + 1] }
          for ground in [first, second] {
            @add[layer] += area_between(ground, design, low, high) / 2.0 * length / 1e9
            @remove[layer] += area_between(design, ground, low, high) / 2.0 * length / 1e9
          }
        }
      }
    }
  }

  @unsurveyed += missing * length / 1e6
}

// Half of the lengths are whole meters, so that points, heights and limits often tie.
fn random_length(edit rng: random.Rng, meters: Size) -> F64 {
  F64(rng.below(meters) * 1_000 + if rng.below(2) == 0 { 0 } else { rng.below(1_000) })
}

fn random_line(edit rng: random.Rng) -> List<Spot> {
  var line = List<Spot>(), x = random_length(edit rng, 10) - 15_000.0
  for i in 0..2 + rng.below(9) {
    line.push(Spot { x, y: random_length(edit rng, 12) - 6_000.0 })
    x += random_length(edit rng, 12) + if i == 0 { 1_000.0 } else { 0.0 }
  }

  line
}

fn meters(millimeters: F64) -> Text { (millimeters / 1_000.0).to_fixed(3) }

fn points_text(line: [Spot]) -> Text { line.map(p => "{meters(p.x)},{meters(p.y)}").join(" ") }

fn field(line: Str, key: Str) -> Int {
  line.words().filter_map(word => word.strip_prefix("{key}="))[0].to_int() else panic("not whole")
}

test "random surveys agree with the model, and their volumes add up" (seed: u64) {
  var rng = random.new(seed), levels: List<F64> = [-1e6], layers = "LAYERS base", height = -7_000.0
  for i in 0..rng.below(5) {
    height += 1_000.0 + random_length(edit rng, 4)
    levels.push(height)
    layers.add(" {meters(height)} lift{i}")
  }

  zeros = levels.map(_ => 0.0)
  var model = Model {
    design: random_line(edit rng),
    levels: levels + [1e6],
    limit: 8_000.0 + random_length(edit rng, 6),
    add: zeros,
    remove: zeros,
  }

  var session = Session.new()
  for line in ["DESIGN {points_text(model.design)}", layers, "GAP {meters(model.limit)}"] {
    expect session.run(command.parse(line)) == "OK\n"
  }

  var chainage = -20_000.0, previous = List<Spot>(), sums = Map<(Size, Text), Int>()
  for _ in 0..8 {
    length = 1_000.0 + random_length(edit rng, 12)
    chainage += length
    ground = random_line(edit rng)
    if not previous.is_empty() { model.add_stretch(previous, ground, length) }
    previous = ground

    reply = session.run(command.parse("SECTION {meters(chainage)} {points_text(ground)}"))
    rows = reply.lines().filter(line => line.starts_with("LAYER "))
    [total] = reply.lines().filter(line => line.starts_with("TOTAL ")) else panic("not one total")
    expect rows.size == levels.size
    for key in ["add", "remove", "running_add", "running_remove"] {
      expect rows.sum(row => field(row, key)) == field(total, key)
    }

    for layer, row in rows {
      for (key, exact) in [("add", model.add[layer]), ("remove", model.remove[layer])] {
        edit sum = sums.get_or_insert((layer, "{key}"), 0)
        sum += field(row, key)
        expect field(row, "running_{key}") == sum
        expect (F64(sum) - exact).abs() <= 0.50001
      }
    }

    expect -1e-7 < F64(field(total, "running_unsurveyed")) - model.unsurveyed < 1.0
  }
}
