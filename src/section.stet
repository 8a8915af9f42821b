// Compares one section's ground with the design.
import ./design { Design }
import ./layers { Layer, Layers }
import ./pieces
import ./profile { Chainage, GapLimit, Meters, Profile }
import ./spans { Spans, covers, is_in, is_sounded, is_within }
import ./strip { Areas, Strip }

// What the planner sends before the first section.
pub data Plan { design: Design, layers: Layers, gap_limit: GapLimit }

pub type Section {
  pub readonly chainage: Chainage,
  pub readonly ground: Profile,
  pub readonly sounded: Spans,  // where the ground is known
  pub readonly reach: Size?,  // the index of the one that holds the chainage
  pub readonly covered: Spans,  // the part of that reach's design where the ground is known
  pub readonly crossings: List<Meters>,  // where the ground passes through that design
  pub readonly areas: List<Areas>,  // for each layer, over all that's covered
}

// Whether the section holds what its ground comes to under this plan.
pub spec fn Section.follows(self, plan: Plan) -> Bool {
  (every x: Meters {
    covers(@sounded.all, x) == is_sounded(@ground.points, plan.gap_limit, x)
  })
    and is_within(@sounded, @ground)
    and if @reach is some(reach) {
      reach < plan.design.reaches.size
        and (every x: Meters {
          covers(@covered.all, x)
            == (covers(@sounded.all, x)
              and is_in(spans.extent(plan.design.reaches[reach].profile), x))
        })
        and @areas == measure(plan.layers, plan.design.reaches[reach].profile, @ground, @covered)
    } else {
      @crossings.is_empty()
        and @areas.size == plan.layers.all.size
        and every areas in @areas { areas.add == 0 and areas.remove == 0 }
    }
}

pub fn Section.new(plan: Plan, chainage: Chainage, take ground: Profile) -> Section {
  claim result.chainage == chainage and result.ground == ground and result.follows(plan)
  claim result.reach == plan.design.reach_at(chainage)

  sounded = spans.sounded(ground, plan.gap_limit)
  reach = plan.design.reach_at(chainage) else {
    areas = plan.layers.all.map(_ => Areas {})
    covered = Spans.empty()
    return Section { chainage, ground, sounded, reach: none, covered, crossings: [], areas }
  }

  design = plan.design.reaches[reach].profile
  covered = sounded.shared_with(Spans.of(spans.extent(design)))
  cut = pieces.cut(ground, design, covered)
  areas = areas_by_layer(plan.layers, pieces.strips(cut))
  Section { chainage, ground, sounded, reach, covered, crossings: pieces.crossings(cut), areas }
}

// Each layer's areas against any reach's design, at some of the offsets where the ground is known.
pub fn Section.areas_within(self, plan: Plan, reach: Size, within: Spans) -> List<Areas> {
  proved require @follows(plan) and reach < plan.design.reaches.size
  proved require is_within(within, @ground)
    and is_within(within, plan.design.reaches[reach].profile)
  claim result == measure(plan.layers, plan.design.reaches[reach].profile, @ground, within)

  if @reach == reach and within == @covered { return @areas }
  measure(plan.layers, plan.design.reaches[reach].profile, @ground, within)
}

// Each layer's areas between the ground and the design, at these offsets and no others.
pub fn measure(layers: Layers, design: Profile, ground: Profile, within: Spans) -> List<Areas> {
  proved require is_within(within, ground) and is_within(within, design)
  claim result.size == layers.all.size
  claim if within.all.is_empty() {
    every areas in result { areas.add == 0 and areas.remove == 0 }
  }

  claim every i, layer in layers.all {
    are_areas_of(result[i], pieces.strips(pieces.cut(ground, design, within)), layer)
  }

  cut = pieces.cut(ground, design, within)
  prove if cut.size > 0 { pieces.has_offset(cut, cut[0].span.from) }
  areas_by_layer(layers, pieces.strips(cut))
}

// Whether each kind of area is the sum of the strips' regions of that kind, but for rounding.
pub spec fn are_areas_of(areas: Areas, strips: [Strip], layer: Layer) -> Bool {
  add = strips.sum(each => each.to_add(layer).area())
  add_error = strips.sum(each => each.to_add(layer).tolerance())
  remove = strips.sum(each => each.to_remove(layer).area())
  remove_error = strips.sum(each => each.to_remove(layer).tolerance())
  add - add_error <= areas.add <= add + add_error
    and remove - remove_error <= areas.remove <= remove + remove_error
}

fn areas_by_layer(layers: Layers, strips: [Strip]) -> List<Areas> {
  claim result.size == layers.all.size
  claim every i, layer in layers.all { are_areas_of(result[i], strips, layer) }

  layers.all.map(layer => areas_in(strips, layer))
}

fn areas_in(strips: [Strip], layer: Layer) -> Areas {
  claim are_areas_of(result, strips, layer)

  var sum = Areas {}
  for each in strips { sum = sum.plus(each.areas_in(layer)) }

  sum
}
