// Compares one section's ground with the design.
import ./layers { Layers }
import ./pieces { Piece }
import ./profile { Chainage, GapLimit, Meters, Profile }
import ./spans { Spans, covers, is_in, is_sounded }
import ./strip { Areas }

// What the planner sends before the first section.
pub data Plan { design: Profile, layers: Layers, gap_limit: GapLimit }

pub type Section {
  pub readonly chainage: Chainage,
  ground: Profile,
  pub readonly covered: Spans,           // the part of the design where the ground is known
  pub readonly crossings: List<Meters>,  // where the ground passes through the design
  pub readonly areas: List<Areas>,       // for each layer, over all that's covered
}

pub fn Section.new(plan: Plan, chainage: Chainage, take ground: Profile) -> Section {
  claim result.chainage == chainage
  claim every x: Meters {
    covers(result.covered.all, x)
      == (is_in(spans.extent(plan.design), x) and is_sounded(ground.points, plan.gap_limit, x))
  }

  design_width = Spans.of(spans.extent(plan.design))
  covered = spans.surveyed(ground, plan.gap_limit).shared_with(design_width)
  cut = pieces.cut(ground, plan.design, covered)
  areas = areas_by_layer(plan.layers, cut)
  Section { chainage, ground, covered, crossings: pieces.crossings(cut), areas }
}

// Each layer's areas over a part of what the section covers.
pub fn Section.areas_within(self, plan: Plan, part: Spans) -> List<Areas> {
  if part == @covered { return @areas }
  areas_by_layer(plan.layers, pieces.cut(@ground, plan.design, part))
}

fn areas_by_layer(layers: Layers, cut: [Piece]) -> List<Areas> {
  strips = cut.map(piece => piece.strip())
  layers.all.map(layer => {
    var sum = Areas {}
    for each in strips { sum = sum.plus(each.areas_in(layer)) }
    sum
  })
}
