// Draws random sites, plans and sections, and writes them as a client's lines.
import random
import ./figures { Model, Reach, Section }
import ./geometry { Spot, whole }
import ./text { meters, points_text }

// A site is about 120 steps across, 12 steps high and 110 steps long. `left` is its least offset,
// and its sections come after `start`. More points make it wider, by 12 steps each.
// If it may have no reaches, it has a DESIGN.
pub data Site {
  across: F64,
  up: F64,
  along: F64,
  left: F64,
  start: F64,
  max_points: Size = 10,
  max_reaches: Size = 0,
}

pub const small_site: Site = Site {
  across: 1_000.0,
  up: 1_000.0,
  along: 1_000.0,
  left: -15_000.0,
  start: -20_000.0,
}

fn Site.is_small(self) -> Bool { Site { ..self, max_reaches: 0 } == small_site }

// Each side is anything from a few millimeters to nearly all that the protocol allows, so a site
// may be a cliff or almost flat, and it may be anywhere.
pub fn random_site(seed: u64) -> Site {
  var rng = random.new(seed)
  across = [1.0, 1_000.0, 50_000.0, 1_650_000.0][rng.below(4)]
  up = [1.0, 1_000.0, 166_000.0][rng.below(3)]
  along = if rng.below(2) == 0 { across } else { [1.0, 20_000.0, 180e6][rng.below(3)] }
  left = random_below(edit rng, 2e8 - 120.0 * across) - 1e8
  start = random_below(edit rng, 2e10 - 110.0 * along) - 1e10 + 3.0 * along
  Site { across, up, along, left, start }
}

fn random_below(edit rng: random.Rng, limit: F64) -> F64 { F64(rng.below(Int(whole(limit)))) }

// Half of the lengths are whole steps, so that points, heights and limits often tie.
pub fn random_length(edit rng: random.Rng, steps: Size, step: F64) -> F64 {
  F64(rng.below(steps)) * step + if rng.below(2) == 0 { 0.0 } else { random_below(edit rng, step) }
}

pub fn random_profile(edit rng: random.Rng, site: Site) -> List<Spot> {
  var line = List<Spot>(), x = site.left + random_length(edit rng, 10, site.across)
  for i in 0..2 + rng.below(site.max_points - 1) {
    line.push(Spot { x, y: random_length(edit rng, 12, site.up) - 6.0 * site.up })
    x += random_length(edit rng, 12, site.across) + if i == 0 { site.across } else { 0.0 }
  }

  line
}

// Most reaches meet the one before. They lie among the sections, and may begin before the first.
fn random_reaches(edit rng: random.Rng, site: Site, layer_count: Size) -> List<Reach> {
  zeros = List.filled(layer_count, 0.0)
  blank = Reach { name: "design", from: 0.0, to: 0.0, design: [], add: zeros, remove: zeros }
  if site.max_reaches == 0 {
    return [Reach { ..blank, design: random_profile(edit rng, site) }]
  }

  var reaches = List<Reach>(), to = site.start
  steps = 100 / site.max_reaches - 4
  for i in 0..1 + rng.below(site.max_reaches) {
    from = to + if rng.below(3) == 0 { random_length(edit rng, 4, site.along) } else { 0.0 }
    to = from + max(random_length(edit rng, steps, site.along), 1.0)
    reaches.push(Reach {
      ..blank,
      name: "reach{i}",
      from,
      to,
      design: random_profile(edit rng, site),
    })
  }

  reaches
}

pub fn random_plan(edit rng: random.Rng, site: Site) -> Model {
  var levels: List<F64> = [-1e6], names: List<Text> = ["base"], height = -7.0 * site.up
  for i in 0..rng.below(5) {
    height += site.up + random_length(edit rng, 4, site.up)
    if height >= 1e6 { break }
    levels.push(height)
    names.push("lift{i}")
  }

  step = max(site.across, site.along)
  Model {
    is_uniform: site.max_reaches == 0,
    is_small: site.is_small(),
    reaches: random_reaches(edit rng, site, names.size),
    names,
    levels: levels + [1e6],
    limit: 8.0 * step + random_length(edit rng, 6, step),
  }
}

// Sections are often right at a reach's end, where the rules have their edges.
pub fn random_section(edit rng: random.Rng, site: Site, model: Model, after: F64) -> Section {
  var chainage = after + site.along + random_length(edit rng, 12, site.along)
  ends =
    model.reaches.flat_map(reach => [reach.from, reach.to]).filter(end => after < end < chainage)
  if not model.is_uniform and rng.below(3) == 0 and rng.choice(ends) is some(end) { chainage = end }
  Section { chainage, ground: random_profile(edit rng, site) }
}

// The three things that a plan needs. Its reaches may stand in for `design`.
pub type Setting = design | layers | gap

// A DESIGN line has the first reach's profile.
pub fn setting_line(model: Model, setting: Setting) -> Text {
  match setting {
    :design => "DESIGN {points_text(model.reaches[0].design)}"
    :layers => {
      var line = "LAYERS {model.names[0]}"
      for i in 1..model.names.size { line.add(" {meters(model.levels[i])} {model.names[i]}") }
      line
    }
    :gap => "GAP {meters(model.limit)}"
  }
}

pub fn reach_line(reach: Reach) -> Text {
  "REACH {reach.name} {meters(reach.from)} {meters(reach.to)} {points_text(reach.design)}"
}

pub fn section_line(section: Section) -> Text {
  "SECTION {meters(section.chainage)} {points_text(section.ground)}"
}

// Returns the lines of a random survey, and of the same one with a reach split in two. The split is
// often right at a section.
pub fn random_split(seed: u64, site: Site) -> (List<Text>, List<Text>) {
  var rng = random.new(seed), model = random_plan(edit rng, site), sections = List<Section>()
  for _ in 0..8 {
    sections.push(random_section(edit rng, site, model, sections.last()?.chainage else site.start))
  }

  // A reach of one millimeter can't be split, so the last one is made longer than that.
  model.reaches[model.reaches.size - 1].to += 1.0
  reach = rng.choice(model.reaches.filter(each => each.to - each.from > 1.0)) else panic("none is")
  var places = sections.map(each => each.chainage).filter(at => reach.from < at < reach.to)
  places.push(reach.from + 1.0 + random_below(edit rng, reach.to - reach.from - 1.0))
  at = rng.choice(places) else panic("one was just added")
  halves: List<Reach> = [Reach { ..reach, to: at }, Reach { ..reach, name: "rest", from: at }]
  split = model.reaches.flat_map(each => if each.name == reach.name { halves } else { [each] })

  rest = [setting_line(model, :layers), setting_line(model, :gap)]
    + sections.map(each => section_line(each))
  (model.reaches.map(each => reach_line(each)) + rest, split.map(each => reach_line(each)) + rest)
}
