// Compares each line of the server's replies with a slow model, on random surveys. The model works
// another way, by clipping polygons and meeting lines, and calls none of the server's code.
import random

// The model's lengths are in millimeters.
data Spot { x: F64, y: F64 }
data Segment { a: Spot, b: Spot }

fn Segment.y_at(self, x: F64) -> F64 { @a.y + (@b.y - @a.y) * (x - @a.x) / (@b.x - @a.x) }

fn Segment.width(self) -> F64 { @b.x - @a.x }

fn segments(line: [Spot]) -> List<Segment> {
  List.filled_by(max(line.size - 1, 0), i => Segment { a: line[i], b: line[i + 1] })
}

// Keeps the part of a convex polygon where `margin` isn't negative.
fn clip(polygon: [Spot], margin: fn(Spot) -> F64) -> List<Spot> {
  var kept = List<Spot>()
  for i, a in polygon {
    b = polygon[(i + 1) % polygon.size]
    if margin(a) >= 0.0 { kept.push(a) }
    if margin(a) * margin(b) < 0.0 {
      share = margin(a) / (margin(a) - margin(b))
      kept.push(Spot { x: a.x + (b.x - a.x) * share, y: a.y + (b.y - a.y) * share })
    }
  }

  kept
}

// The area of the box between two corners that's above `floor` and below `roof`.
fn area_between(floor: Segment, roof: Segment, low: Spot, high: Spot) -> F64 {
  box = [low, Spot { x: high.x, y: low.y }, high, Spot { x: low.x, y: high.y }]
  polygon = clip(clip(box, p => p.y - floor.y_at(p.x)), p => roof.y_at(p.x) - p.y)
  var area = 0.0
  for i, a in polygon {
    b = polygon[(i + 1) % polygon.size]
    area += (a.x - b.x) * (a.y + b.y) / 2.0
  }

  area
}

// The totals are what has been measured in it, in m³ for each layer and in mm² from above.
data Reach {
  name: Text,
  from: F64,
  to: F64,
  design: List<Spot>,
  add: List<F64>,
  remove: List<F64>,
  measured: i128 = 0,
}

fn Reach.width(self) -> F64 { @design[@design.size - 1].x - @design[0].x }

// The square millimeters that haven't been measured, as far as `end`.
fn Reach.unsurveyed(self, end: F64) -> i128 {
  whole(@width()) * whole(end.clamp(@from, @to) - @from) - @measured
}

// `levels` has the bottom of each layer and the top of the last. With DESIGN there's one reach,
// which has no length until the sections give it some.
type Model {
  site: Site,
  reaches: List<Reach>,
  names: List<Text>,
  levels: List<F64>,
  limit: F64,
  volume_hair: F64 = 0.0,
}

fn Model.is_uniform(self) -> Bool { @site.max_reaches == 0 }

// `length` is that of the reach's part, and `distance` is between the two sections.
fn Model.add_part(edit self, index: Size, start: [Spot], end: [Spot], length: F64, distance: F64) {
  edit reach = @reaches[index]
  for design in segments(reach.design) {
    for first in segments(start) {
      for second in segments(end) {
        widest_gap = max(distance, max(first.b.x - first.a.x, second.b.x - second.a.x))
        left = max(design.a.x, max(first.a.x, second.a.x))
        right = min(design.b.x, min(first.b.x, second.b.x))
        if widest_gap > @limit or left >= right { continue }
        reach.measured += whole(right - left) * whole(length)
        for layer in 0..reach.add.size {
          low = Spot { x: left, y: @levels[layer] }
          high = Spot { x: right, y: @levels[layer + 1] }
          for ground in [first, second] {
            reach.add[layer] += area_between(ground, design, low, high) / 2.0 * length / 1e9
            reach.remove[layer] += area_between(design, ground, low, high) / 2.0 * length / 1e9
          }
        }
      }
    }
  }

  if distance <= @limit {
    hair = (area_hair(reach.design, start) + area_hair(reach.design, end)) / 2.0
    @volume_hair += hair * length / 1e3
  }
}

// Before the first section, there's no ground and no chainage.
data Section { chainage: F64 = -1e11, ground: List<Spot> = [] }

// Returns the stretch's UNSURVEYED lines.
fn Model.add_stretch(edit self, start: Section, end: Section) -> List<Text> {
  if @is_uniform() {
    if start.ground.is_empty() { @reaches[0].from = end.chainage }
    @reaches[0].to = end.chainage
  }

  var lines = List<Text>()
  distance = end.chainage - start.chainage
  for i in 0..@reaches.size {
    (from, to) = (max(@reaches[i].from, start.chainage), min(@reaches[i].to, end.chainage))
    if from >= to { continue }
    if not start.ground.is_empty() { @add_part(i, start.ground, end.ground, to - from, distance) }
    chainage = "{short(from)}..{short(to)}"
    for (left, right) in @patches(@reaches[i].design, start.ground, end.ground, distance) {
      lines.push("UNSURVEYED chainage={chainage} offset={short(left)}..{short(right)}")
    }
  }

  lines
}

// The design for a section's own lines, which has no points outside the reaches.
fn Model.design_at(self, chainage: F64) -> List<Spot> {
  var design = List<Spot>()
  for reach in @reaches {
    if reach.from <= chainage <= reach.to { design = reach.design }
  }

  design
}

// The square meters by which NOTES.md lets an area be out, for being measured to the nanometer.
fn area_hair(design: [Spot], ground: [Spot]) -> F64 {
  if design.is_empty() { return 0.0 }
  var lengths = 2.0 * (design[design.size - 1].x - design[0].x)
  for each in segments(design) + segments(ground) { lengths += (each.b.y - each.a.y).abs() }
  lengths / 1e3 * 1e-9
}

// One section's square meters to add and to remove in a layer.
fn Model.areas(self, section: Section, layer: Size) -> (F64, F64) {
  var add = 0.0, remove = 0.0
  for design in segments(@design_at(section.chainage)) {
    for bed in segments(section.ground) {
      low = Spot { x: max(design.a.x, bed.a.x), y: @levels[layer] }
      high = Spot { x: min(design.b.x, bed.b.x), y: @levels[layer + 1] }
      if bed.width() > @limit or low.x >= high.x { continue }
      add += area_between(bed, design, low, high) / 1e6
      remove += area_between(design, bed, low, high) / 1e6
    }
  }

  (add, remove)
}

fn Model.knows_ground(self, ground: [Spot], x: F64) -> Bool {
  segments(ground).any(bed => bed.a.x < x < bed.b.x and bed.width() <= @limit)
}

// The ranges of offsets that get no volume. Nothing changes between one point and the next, so
// it's enough to look at the middle.
fn Model.patches(
  self,
  design: [Spot],
  start: [Spot],
  end: [Spot],
  length: F64,
) -> List<(F64, F64)> {
  (first, last) = (design[0].x, design[design.size - 1].x)
  var edges = (design + start + end).map(p => p.x.clamp(first, last)).sorted_by(x => x)
  edges.dedup()

  var patches = List<(F64, F64)>()
  for i in 1..edges.size {
    middle = (edges[i - 1] + edges[i]) / 2.0
    if length <= @limit and @knows_ground(start, middle) and @knows_ground(end, middle) { continue }
    if patches.last() is some((from, to)) and to == edges[i - 1] {
      patches[patches.size - 1] = (from, edges[i])
    } else {
      patches.push((edges[i - 1], edges[i]))
    }
  }

  patches
}

fn whole(millimeters: F64) -> i128 { millimeters.to_int() else panic("it's too large") }

// The endless line through a segment, on which y * run == rise * x + base.
data Equation { run: i128, rise: i128, base: i128 }

fn Segment.equation(self) -> Equation {
  base = whole(@a.y) * whole(@b.x) - whole(@b.y) * whole(@a.x)
  Equation { run: whole(@width()), rise: whole(@b.y - @a.y), base }
}

// Where two segments overlap, the offsets from which the ground is above (1), below (-1) or on (0)
// the design. This is exact, but for rounding the offsets to millimeters.
fn sides(bed: Segment, design: Segment) -> List<(i128, i128)> {
  (left, right) = (whole(max(bed.a.x, design.a.x)), whole(min(bed.b.x, design.b.x)))
  if left >= right { return [] }
  (g, d) = (bed.equation(), design.equation())
  steeper = g.rise * d.run - d.rise * g.run
  higher = g.base * d.run - d.base * g.run
  if steeper == 0 { return [(left, i128(higher.sign()))] }

  // The lines meet at the offset `meet / per`, and to its right the steeper one is on top.
  after = i128(steeper.sign())
  (meet, per) = (-higher * after, steeper.abs())
  if meet <= left * per { return [(left, after)] }
  if meet >= right * per { return [(left, -after)] }
  [(left, -after), ((2 * meet + per).floor_div(2 * per), after)]
}

fn Model.crossings(self, section: Section) -> List<F64> {
  var found = List<F64>(), last_side: i128 = 0
  slopes = segments(@design_at(section.chainage))
  for bed in segments(section.ground) {
    if bed.width() > @limit {
      last_side = 0
      continue
    }

    for (from, side) in slopes.flat_map(design => sides(bed, design)) {
      if side * last_side < 0 { found.push(F64(Int(from))) }
      if side != 0 { last_side = side }
    }
  }

  found
}

// A site is about 120 steps across, 12 steps high and 110 steps long. `left` is its least offset,
// and its sections come after `start`. More points make it wider, by 12 steps each.
// If it may have no reaches, it has a DESIGN.
pub data Site {
  across: F64,
  up: F64,
  along: F64,
  left: F64,
  start: F64,
  max_points: Size = 10,
  max_reaches: Size = 0,
}

pub const small_site: Site = Site {
  across: 1_000.0,
  up: 1_000.0,
  along: 1_000.0,
  left: -15_000.0,
  start: -20_000.0,
}

fn Site.is_small(self) -> Bool { Site { ..self, max_reaches: 0 } == small_site }

// Each side is anything from a few millimeters to nearly all that the protocol allows, so a site
// may be a cliff or almost flat, and it may be anywhere.
pub fn random_site(seed: u64) -> Site {
  var rng = random.new(seed)
  across = [1.0, 1_000.0, 50_000.0, 1_650_000.0][rng.below(4)]
  up = [1.0, 1_000.0, 166_000.0][rng.below(3)]
  along = if rng.below(2) == 0 { across } else { [1.0, 20_000.0, 180e6][rng.below(3)] }
  left = random_below(edit rng, 2e8 - 120.0 * across) - 1e8
  start = random_below(edit rng, 2e10 - 110.0 * along) - 1e10 + 3.0 * along
  Site { across, up, along, left, start }
}

fn random_below(edit rng: random.Rng, limit: F64) -> F64 { F64(rng.below(Int(whole(limit)))) }

// Half of the lengths are whole steps, so that points, heights and limits often tie.
fn random_length(edit rng: random.Rng, steps: Size, step: F64) -> F64 {
  F64(rng.below(steps)) * step + if rng.below(2) == 0 { 0.0 } else { random_below(edit rng, step) }
}

fn random_line(edit rng: random.Rng, site: Site) -> List<Spot> {
  var line = List<Spot>(), x = site.left + random_length(edit rng, 10, site.across)
  for i in 0..2 + rng.below(site.max_points - 1) {
    line.push(Spot { x, y: random_length(edit rng, 12, site.up) - 6.0 * site.up })
    x += random_length(edit rng, 12, site.across) + if i == 0 { site.across } else { 0.0 }
  }

  line
}

fn meters(millimeters: F64) -> Text { (millimeters / 1_000.0).to_fixed(3) }

fn points_text(line: [Spot]) -> Text { line.map(p => "{meters(p.x)},{meters(p.y)}").join(" ") }

// The same, as a reply writes it.
fn short(millimeters: F64) -> Text { meters(millimeters).without_trailing_zeros() }

fn field_text(line: Str, key: Str) -> Str {
  line.words().filter_map(word => word.strip_prefix("{key}="))[0]
}

fn field(line: Str, key: Str) -> Int { field_text(line, key).to_int() else panic("not whole") }

fn lines_of(reply: Str, kind: Str) -> List<Str> {
  reply.lines().filter(line => line.starts_with("{kind} "))
}

// A reply has its kinds of line in this order, and no others.
fn check_order(reply: Str) {
  kinds = ["CROSSING", "AREA", "UNSURVEYED", "LAYER", "TOTAL"]
  expect reply == kinds.flat_map(kind => lines_of(reply, kind)).join("\n") + "\nOK\n"
}

fn Model.check_crossings(self, reply: Str, section: Section) {
  expect lines_of(reply, "CROSSING").join("\n")
    == @crossings(section).map(x => "CROSSING offset={short(x)}").join("\n")
}

fn Model.check_areas(self, reply: Str, section: Section) {
  hair = area_hair(@design_at(section.chainage), section.ground)
  rows = lines_of(reply, "AREA")
  expect rows.size == @names.size
  for layer, row in rows {
    expect row.starts_with("AREA {@names[layer]} ")
    (add, remove) = @areas(section, layer)
    for (key, exact) in [("add", add), ("remove", remove)] {
      area = field_text(row, key).to_float() else panic("not a number")
      expect (area - exact).abs() <= 0.0005 + hair
    }
  }
}

// Checks a layer's volume in the first few reaches together.
fn Model.check_rounded(self, shown: Int, layer: Size, key: Str, reach_count: Size) {
  var exact = 0.0
  for reach in @reaches[..reach_count] {
    exact += if key == "add" { reach.add[layer] } else { reach.remove[layer] }
  }

  hair = if @site.is_small() { min(@volume_hair, 0.00001) } else { @volume_hair }
  expect (F64(shown) - exact).abs() <= 0.5 + hair
}

// What has been reported for each layer's stretches, by the layer and "add" or "remove".
type Sums = Map<(Size, Text), Int>

fn Model.check_volumes(self, reply: Str, chainage: F64, edit sums: Sums) {
  rows = lines_of(reply, "LAYER")
  [total] = lines_of(reply, "TOTAL") else panic("not one total")
  expect rows.size == @names.size
  for key in ["add", "remove", "running_add", "running_remove"] {
    expect rows.sum(row => field(row, key)) == field(total, key)
  }

  for layer, row in rows {
    expect row.starts_with("LAYER {@names[layer]} ")
    for key in ["add", "remove"] {
      edit sum = sums.get_or_insert((layer, "{key}"), 0)
      sum += field(row, key)
      expect field(row, "running_{key}") == sum
      @check_rounded(sum, layer, key, @reaches.size)
    }
  }

  unsurveyed = @reaches.sum(reach => reach.unsurveyed(chainage))
  expect field(total, "running_unsurveyed") == (unsurveyed + 999_999) / 1_000_000
}

fn Model.check_summary(self, reply: Str, sums: Sums) {
  rows = lines_of(reply, "VOLUME")
  expect rows.size == @reaches.size * @names.size

  var expected = "", so_far = Sums(), site_add = 0, site_remove = 0, site_unsurveyed: i128 = 0
  for i, reach in @reaches {
    var add = 0, remove = 0
    for layer, name in @names {
      row = rows[i * @names.size + layer]
      for key in ["add", "remove"] {
        expect field(row, key) >= 0
        edit sum = so_far.get_or_insert((layer, "{key}"), 0)
        sum += field(row, key)
        @check_rounded(sum, layer, key, i + 1)
        if i == @reaches.size - 1 { expect sum == (sums.get((layer, "{key}")) else 0) }
      }

      (added, removed) = (field(row, "add"), field(row, "remove"))
      expected.add("VOLUME {reach.name} {name} add={added} remove={removed}\n")
      add += added
      remove += removed
    }

    unsurveyed = (reach.unsurveyed(reach.to) + 999_999) / 1_000_000
    expected.add("SUBTOTAL {reach.name} add={add} remove={remove} unsurveyed={unsurveyed}\n")
    site_add += add
    site_remove += remove
    site_unsurveyed += unsurveyed
  }

  expect reply
    == "{expected}SITE add={site_add} remove={site_remove} unsurveyed={site_unsurveyed}\nOK\n"
}

// `percent` is in thousandths, and `summary` is a reply that has been checked.
fn check_fill_order(reply: Str, summary: Str, percent: Int) {
  rows = reply.lines()
  expect rows.size == summary.lines().size and reply.ends_with("\nOK\n")

  var layers = 0, reaches = 0
  for i, row in rows[..rows.size - 1] {
    order = field(row, "order")
    expect row == "{summary.lines()[i]} order={order}"
    excess = i128(order - field(row, "add")) * 100_000 - i128(field(row, "add")) * percent
    expect excess.abs() < 100_000
    if row.starts_with("VOLUME ") {
      layers += order
    } else if row.starts_with("SUBTOTAL ") {
      expect order == layers
      layers = 0
      reaches += order
    } else {
      expect order == reaches and excess >= 0
    }
  }
}

// Asks for an order and then a summary, which would show if the order had changed anything.
fn Model.check_site(self, edit rng: random.Rng, sums: Sums, send: fn(Str) -> Text) {
  percent = if rng.below(4) == 0 {
    [0, 1, 50_000, 100_000][rng.below(4)]
  } else {
    rng.below(100_000)
  }

  reply = send("ORDER {short(F64(percent))}")
  summary = send("SUMMARY")
  @check_summary(summary, sums)
  check_fill_order(reply, summary, percent)
}

// Most reaches meet the one before. They lie among the sections, and may begin before the first.
fn random_reaches(edit rng: random.Rng, site: Site, layer_count: Size) -> List<Reach> {
  zeros = List.filled(layer_count, 0.0)
  blank = Reach { name: "design", from: 0.0, to: 0.0, design: [], add: zeros, remove: zeros }
  if site.max_reaches == 0 {
    return [Reach { ..blank, design: random_line(edit rng, site) }]
  }

  var reaches = List<Reach>(), to = site.start
  steps = 100 / site.max_reaches - 4
  for i in 0..1 + rng.below(site.max_reaches) {
    from = to + if rng.below(3) == 0 { random_length(edit rng, 4, site.along) } else { 0.0 }
    to = from + max(random_length(edit rng, steps, site.along), 1.0)
    reaches.push(Reach { ..blank, name: "reach{i}", from, to, design: random_line(edit rng, site) })
  }

  reaches
}

fn random_plan(edit rng: random.Rng, site: Site) -> Model {
  var levels: List<F64> = [-1e6], names: List<Text> = ["base"], height = -7.0 * site.up
  for i in 0..rng.below(5) {
    height += site.up + random_length(edit rng, 4, site.up)
    if height >= 1e6 { break }
    levels.push(height)
    names.push("lift{i}")
  }

  step = max(site.across, site.along)
  Model {
    site,
    reaches: random_reaches(edit rng, site, names.size),
    names,
    levels: levels + [1e6],
    limit: 8.0 * step + random_length(edit rng, 6, step),
  }
}

fn Reach.line(self) -> Text {
  "REACH {@name} {meters(@from)} {meters(@to)} {points_text(@design)}"
}

// A DESIGN, LAYERS and GAP, where the design is that of the first reach.
fn Model.plan_lines(self) -> List<Text> {
  var layers = "LAYERS {@names[0]}"
  for i in 1..@names.size { layers.add(" {meters(@levels[i])} {@names[i]}") }
  ["DESIGN {points_text(@reaches[0].design)}", layers, "GAP {meters(@limit)}"]
}

// Sends a line that has to be refused. The model's figures never hear of it.
fn check_refusal(line: Str, code: Str, send: fn(Str) -> Text) {
  reply = send(line)
  expect reply.starts_with("ERR {code} ") and reply.lines().size == 1
}

// Most of these are good until their last word, so a server that had begun on one would show it.
fn send_bad_line(edit rng: random.Rng, site: Site, chainage: F64, send: fn(Str) -> Text) {
  points = points_text(random_line(edit rng, site))
  start = match rng.below(4) {
    0 => "DESIGN"
    1 => "REACH late 9999999 10000000"
    else => "SECTION {meters(chainage)}"
  }

  lines: List<(Text, Text)> = [
    ("{start} {points} 100000", "bad_point"),
    ("{start} {points} 100000,deep", "bad_number"),
    ("{start} {points} 100000,0.0001", "bad_number"),
    ("{start} {points} 100000,1000.001", "out_of_range"),
    ("{start} {points} -100000,0", "offset_order"),
    ("{start} 5,0 5,1", "no_width"),
    ("SECTION 10000000.001 {points}", "out_of_range"),
    ("LAYERS sand 1 rock 1 soil", "layer_order"),
    ("LAYERS sand 1 sand", "same_name"),
    ("LAYERS sand 1 2", "bad_name"),
    ("GAP 0", "out_of_range"),
    ("GAP 5 5", "bad_arguments"),
    ("REACH late 0", "bad_arguments"),
    ("REACH late 10000000 10000000 {points}", "reach_order"),
    ("SUMMARY all", "bad_arguments"),
    ("ORDER 10 20", "bad_arguments"),
    ("ORDER 10%", "bad_number"),
    ("ORDER 100.001", "out_of_range"),
    ("END now", "bad_arguments"),
  ]
  (line, code) = lines[rng.below(lines.size)]
  check_refusal(line, code, send)
}

// Sends the plan's lines in any order, with lines that have to be refused between them.
fn Model.send_plan(self, edit rng: random.Rng, send: fn(Str) -> Text) {
  lines = @plan_lines()
  others = random_plan(edit rng, @site).plan_lines()
  var order: List<Int> = [1, 2] + @reaches.map(_ => 0), sent = Set<Int>(), next_reach = 0
  rng.shuffle(edit order)
  for i in order {
    send_bad_line(edit rng, @site, 0.0, send)
    if sent.size < 3 {
      check_refusal("SECTION 0 {points_text(@reaches[0].design)}", "no_plan", send)
      check_refusal("SUMMARY", "no_plan", send)
      check_refusal("ORDER 10", "no_plan", send)
    } else {
      Model { ..self, reaches: @reaches[..next_reach] }.check_site(edit rng, Sums(), send)
    }

    if i == 0 and not @is_uniform() {
      reach = @reaches[next_reach]
      next_reach += 1
      expect send(reach.line()) == "OK\n"
      later = Reach { ..reach, from: reach.to, to: reach.to + 1.0 }
      check_refusal(later.line(), "same_name", send)
      check_refusal(Reach { ..later, name: "x", from: reach.to - 1.0 }.line(), "reach_order", send)
    } else {
      expect send(lines[i]) == "OK\n"
      if i == 0 { check_refusal(late_reach, "already_set", send) }
    }

    sent.add(i)
    check_refusal(others[i], "already_set", send)
  }
}

const late_reach = "REACH late 9999999 10000000 0,0 1,0"

// Sends a line that has to be refused, if the last section was at `chainage`.
fn send_refused_line(edit rng: random.Rng, site: Site, chainage: F64, send: fn(Str) -> Text) {
  distance = random_length(edit rng, 3, site.along)
  match rng.below(4) {
    0 => send_bad_line(edit rng, site, chainage + distance, send)
    1 => check_refusal(random_plan(edit rng, site).plan_lines()[rng.below(3)], "already_set", send)
    2 => check_refusal(late_reach, "already_set", send)
    else => {
      line = "SECTION {meters(chainage - distance)} {points_text(random_line(edit rng, site))}"
      check_refusal(line, "chainage_order", send)
    }
  }
}

// Sections are often right at a reach's end, where the rules have their edges.
fn Model.random_section(self, edit rng: random.Rng, after: F64) -> Section {
  var chainage = after + @site.along + random_length(edit rng, 12, @site.along)
  ends = @reaches.flat_map(reach => [reach.from, reach.to]).filter(end => after < end < chainage)
  if not @is_uniform() and rng.below(3) == 0 and rng.choice(ends) is some(end) { chainage = end }
  Section { chainage, ground: random_line(edit rng, @site) }
}

fn Section.line(self) -> Text { "SECTION {meters(@chainage)} {points_text(@ground)}" }

// Counts the refused lines of the plan and the sections, and checks that a summary or an order ends
// by giving that count. Returns the reply without it.
pub fn check_refused_count(edit refused: Int, line: Str, reply: Str) -> Text {
  command = line.words().first() else ""
  if reply.starts_with("ERR ") {
    if command is "DESIGN" | "REACH" | "LAYERS" | "GAP" | "SECTION" { refused += 1 }
  } else if command is "SUMMARY" | "ORDER" and refused > 0 {
    ending = "\nREFUSED lines={refused}\nOK\n"
    expect reply.ends_with(ending)
    return "{reply[..reply.size - ending.size]}\nOK\n"
  }

  reply
}

// `send` gives the server a line, and returns its reply.
pub fn check_random_survey(seed: u64, site: Site, send: fn(Str) -> Text) {
  var refused = 0
  check_figures(seed, site, line => check_refused_count(edit refused, line, send(line)))
}

fn check_figures(seed: u64, site: Site, send: fn(Str) -> Text) {
  var rng = random.new(seed), model = random_plan(edit rng, site)
  model.send_plan(edit rng, send)

  var previous = Section {}, sums = Sums()
  for _ in 0..8 {
    if rng.below(2) == 0 { model.check_site(edit rng, sums, send) }
    section = model.random_section(edit rng, max(previous.chainage, site.start))
    patches = model.add_stretch(previous, section)
    previous = section
    reply = send(section.line())
    check_order(reply)
    model.check_crossings(reply, section)
    model.check_areas(reply, section)
    model.check_volumes(reply, section.chainage, edit sums)
    expect lines_of(reply, "UNSURVEYED").join("\n") == patches.join("\n")

    for _ in 0..rng.below(3) { send_refused_line(edit rng, site, section.chainage, send) }
  }

  model.check_site(edit rng, sums, send)
}

// Returns the lines of a random survey, and of the same one with a reach split in two. The split is
// often right at a section.
pub fn random_split(seed: u64, site: Site) -> (List<Text>, List<Text>) {
  var rng = random.new(seed), model = random_plan(edit rng, site), sections = List<Section>()
  for _ in 0..8 {
    sections.push(model.random_section(edit rng, sections.last()?.chainage else site.start))
  }

  // A reach of one millimeter can't be split, so the last one is made longer than that.
  model.reaches[model.reaches.size - 1].to += 1.0
  reach = rng.choice(model.reaches.filter(each => each.to - each.from > 1.0)) else panic("none is")
  var places = sections.map(each => each.chainage).filter(at => reach.from < at < reach.to)
  places.push(reach.from + 1.0 + random_below(edit rng, reach.to - reach.from - 1.0))
  at = rng.choice(places) else panic("one was just added")
  halves: List<Reach> = [Reach { ..reach, to: at }, Reach { ..reach, name: "rest", from: at }]
  split = model.reaches.flat_map(each => if each.name == reach.name { halves } else { [each] })

  rest = model.plan_lines()[1..] + sections.map(each => each.line())
  (model.reaches.map(each => each.line()) + rest, split.map(each => each.line()) + rest)
}
