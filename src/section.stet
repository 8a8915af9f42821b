// Compares one section's ground with the design.
import ./layers { Layers }
import ./profile { Chainage, GapLimit, Meters, Offset, Point, Profile }
import ./spans { Spans, covers, is_in, is_sounded }
import ./strip { Areas, Line, Nanometers, Strip, nanometers }

// What the planner sends before the first section.
pub data Plan { design: Profile, layers: Layers, gap_limit: GapLimit }

pub type Section {
  pub readonly chainage: Chainage,
  ground: Profile,
  pub readonly covered: Spans,           // the part of the design where the ground is known
  pub readonly crossings: List<Meters>,  // where the ground passes through the design
  pub readonly areas: List<Areas>,       // for each layer, over all that's covered
}

pub fn Section.new(plan: Plan, chainage: Chainage, take ground: Profile) -> Section {
  claim result.chainage == chainage
  claim every x: Meters {
    covers(result.covered.all, x)
      == (is_in(spans.extent(plan.design), x) and is_sounded(ground.points, plan.gap_limit, x))
  }

  design_width = Spans.of(spans.extent(plan.design))
  covered = spans.surveyed(ground, plan.gap_limit).shared_with(design_width)
  strips = cut_into_strips(ground, plan.design, covered)
  areas = areas_by_layer(plan.layers, strips)
  Section { chainage, ground, covered, crossings: strip.crossings(strips), areas }
}

// Each layer's areas over a part of what the section covers.
pub fn Section.areas_within(self, plan: Plan, part: Spans) -> List<Areas> {
  if part == @covered { return @areas }
  areas_by_layer(plan.layers, cut_into_strips(@ground, plan.design, part))
}

fn areas_by_layer(layers: Layers, strips: [Strip]) -> List<Areas> {
  layers.all.map(layer => {
    var sum = Areas {}
    for each in strips { sum = sum.plus(each.areas_in(layer)) }
    sum
  })
}

// Cuts the spans at every point of either profile. Both profiles have to reach across the spans.
fn cut_into_strips(ground: Profile, design: Profile, within: Spans) -> List<Strip> {
  // These are the indexes of the first point to the right of `from` in each profile.
  var strips = List<Strip>(), in_ground = 1, in_design = 1
  for span in within.all {
    var from = span.from
    while from < span.to {
      while ground.points[in_ground].offset <= from { in_ground += 1 }
      while design.points[in_design].offset <= from { in_design += 1 }
      to = min(span.to, min(ground.points[in_ground].offset, design.points[in_design].offset))
      strips.push(Strip {
        from: nanometers(from),
        width: nanometers(to - from),
        ground: part_of_segment(ground, in_ground, from, to),
        design: part_of_segment(design, in_design, from, to),
      })

      from = to
    }
  }

  strips
}

// The part between two offsets of the segment that ends at the profile's point number `end`.
fn part_of_segment(profile: Profile, end: Int, from: Offset, to: Offset) -> Line {
  (left, right) = (profile.points[end - 1], profile.points[end])
  Line { left: height_between(left, right, from), right: height_between(left, right, to) }
}

fn height_between(left: Point, right: Point, at: Offset) -> Nanometers {
  segment = Line { left: nanometers(left.height), right: nanometers(right.height) }
  segment.height_at(nanometers(at - left.offset), nanometers(right.offset - left.offset))
}
