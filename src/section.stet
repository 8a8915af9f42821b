// Compares one section's ground with the design.
import ./layers { Layer, Layers }
import ./pieces
import ./profile { Chainage, GapLimit, Meters, Profile }
import ./spans { Spans, covers, is_in, is_sounded, is_within }
import ./strip { Areas, Strip }

// What the planner sends before the first section.
pub data Plan { design: Profile, layers: Layers, gap_limit: GapLimit }

pub type Section {
  pub readonly chainage: Chainage,
  pub readonly ground: Profile,
  pub readonly covered: Spans,           // the part of the design where the ground is known
  pub readonly crossings: List<Meters>,  // where the ground passes through the design
  pub readonly areas: List<Areas>,       // for each layer, over all that's covered
}

// Whether the section holds what its ground comes to under this plan.
pub spec fn Section.follows(self, plan: Plan) -> Bool {
  is_within(@covered, @ground)
    and is_within(@covered, plan.design)
    and @areas == measure(plan, @ground, @covered)
}

pub fn Section.new(plan: Plan, chainage: Chainage, take ground: Profile) -> Section {
  claim result.chainage == chainage and result.ground == ground and result.follows(plan)
  claim every x: Meters {
    covers(result.covered.all, x)
      == (is_in(spans.extent(plan.design), x) and is_sounded(ground.points, plan.gap_limit, x))
  }

  design_width = Spans.of(spans.extent(plan.design))
  covered = spans.surveyed(ground, plan.gap_limit).shared_with(design_width)
  cut = pieces.cut(ground, plan.design, covered)
  areas = areas_by_layer(plan.layers, pieces.strips(cut))
  Section { chainage, ground, covered, crossings: pieces.crossings(cut), areas }
}

// Each layer's areas over a part of what the section covers.
pub fn Section.areas_within(self, plan: Plan, part: Spans) -> List<Areas> {
  proved require @follows(plan)
  proved require every x: Meters {
    if covers(part.all, x) { covers(@covered.all, x) }
  }

  claim result == measure(plan, @ground, part)

  if part == @covered { return @areas }
  measure(plan, @ground, part)
}

// Each layer's areas between the ground and the design, at these offsets and no others.
pub fn measure(plan: Plan, ground: Profile, within: Spans) -> List<Areas> {
  proved require is_within(within, ground) and is_within(within, plan.design)
  claim result.size == plan.layers.all.size
  claim if within.all.is_empty() {
    every areas in result { areas.add == 0 and areas.remove == 0 }
  }

  claim every i, layer in plan.layers.all {
    are_areas_of(result[i], pieces.strips(pieces.cut(ground, plan.design, within)), layer)
  }

  cut = pieces.cut(ground, plan.design, within)
  prove if cut.size > 0 { pieces.has_offset(cut, cut[0].span.from) }
  areas_by_layer(plan.layers, pieces.strips(cut))
}

// Whether each kind of area is the sum of the strips' regions of that kind, but for rounding.
pub spec fn are_areas_of(areas: Areas, strips: [Strip], layer: Layer) -> Bool {
  add = strips.sum(each => each.to_add(layer).area())
  add_error = strips.sum(each => each.to_add(layer).tolerance())
  remove = strips.sum(each => each.to_remove(layer).area())
  remove_error = strips.sum(each => each.to_remove(layer).tolerance())
  add - add_error <= areas.add <= add + add_error
    and remove - remove_error <= areas.remove <= remove + remove_error
}

fn areas_by_layer(layers: Layers, strips: [Strip]) -> List<Areas> {
  claim result.size == layers.all.size
  claim every i, layer in layers.all { are_areas_of(result[i], strips, layer) }

  layers.all.map(layer => areas_in(strips, layer))
}

fn areas_in(strips: [Strip], layer: Layer) -> Areas {
  claim are_areas_of(result, strips, layer)

  var sum = Areas {}
  for each in strips { sum = sum.plus(each.areas_in(layer)) }

  sum
}
