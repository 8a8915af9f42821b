// A run of sections along the shore, all compared with one plan.
import ./profile { Chainage, GapLimit, Meters, Profile }
import ./refusal { Refusal }
import ./report { Report, Unsurveyed }
import ./section { Plan, Section, measure }
import ./spans { Spans, covers, is_in, is_sounded }
import ./strip { Areas }
import ./volumes { Breakdown, Tally, Volumes }

pub type Survey {
  pub readonly plan: Plan,
  pub readonly last: Section? = none,
  tallies: List<Tally>,
  unsurveyed_area: i128 = 0,  // seen from above, in square millimeters
}
  claim @tallies.size == @plan.layers.all.size
  claim @unsurveyed_area >= 0
  claim if @last is some(last) { last.follows(@plan) }
  claim if @last is none {
    @unsurveyed_area == 0 and every tally in @tallies { tally.add == 0 and tally.remove == 0 }
  }

pub fn Survey.new(take plan: Plan) -> Survey {
  claim identical(result.plan, plan) and result.last is none and result.unsurveyed_area == 0
  claim every tally in result.tallies { tally.add == 0 and tally.remove == 0 }

  tallies = plan.layers.all.map(_ => Tally())
  Survey { plan, tallies }
}

pub fn Survey.add_section(edit self, chainage: Chainage, take ground: Profile) -> Report {
  // A section is refused exactly when it isn't further along than the last, and changes nothing.
  claim fails == (old @last is some(last) and chainage <= last.chainage)
  claim if fails { identical(self, old self) }

  // The next section is compared with this one, under the same plan.
  claim identical(@plan, old @plan)
  claim if succeeds {
    @last is some(kept)
      and kept.chainage == chainage
      and kept.ground == ground
      and every x: Meters {
        covers(kept.covered.all, x)
          == (is_in(spans.extent(@plan.design), x)
            and is_sounded(ground.points, @plan.gap_limit, x))
      }
  }

  // No volume is claimed before the first section, or across a gap that's wider than the limit.
  spec is_near = old @last is some(last) and chainage - last.chainage <= old @plan.gap_limit
  claim if succeeds and not is_near {
    @tallies == old @tallies
      and every layer in result.stretch.layers { layer.add == 0 and layer.remove == 0 }
  }

  // Each offset of the design is reported as unsurveyed, unless both sections have the ground there
  // and they're close enough together.
  claim if succeeds and old @last is some(last) {
    result.unsurveyed is some(unsurveyed)
      and unsurveyed.from == last.chainage
      and unsurveyed.to == chainage
      and every x: Meters {
        covers(unsurveyed.offsets.all, x)
          == (is_in(spans.extent(@plan.design), x)
            and not (chainage - last.chainage <= @plan.gap_limit
              and covers(last.covered.all, x)
              and is_sounded(ground.points, @plan.gap_limit, x)))
      }
  }

  // Each offset of the design is either measured or reported as unsurveyed, and never both. Each
  // layer grows by its own areas in the two sections, over just the measured offsets.
  claim if succeeds
      and old @last is some(last)
      and @last is some(kept)
      and measurable(last, kept, @plan.gap_limit) returns measured
      and measure(@plan, last.ground, measured) returns start
      and measure(@plan, ground, measured) returns end {
    result.unsurveyed is some(unsurveyed)
      and splits_design(measured, unsurveyed.offsets, @plan)
      and have_grown(old @tallies, @tallies, start, end, chainage - last.chainage)
  }

  // The unsurveyed total grows by just the patches that are reported, and is shown rounded up.
  claim if succeeds {
    @unsurveyed_area == old @unsurveyed_area + seabed_area(result.unsurveyed)
      and 0 <= result.running_unsurveyed * 1_000_000 - @unsurveyed_area < 1_000_000
  }

  claim if succeeds and old @last is none { result.unsurveyed is none }

  // The areas that are reported are those of this ground, and each figure has its layer's name.
  claim if succeeds {
    @last is some(kept)
      and result.areas == measure(@plan, ground, kept.covered)
      and result.names == @plan.layers.all.map(layer => layer.name)
      and result.stretch.layers.size == @tallies.size
      and result.running.layers.size == @tallies.size
  }

  // No stretch takes back what an earlier one reported.
  claim if succeeds {
    every layer in result.stretch.layers { layer.add >= 0 and layer.remove >= 0 }
  }

  // The running volumes are the rounded tallies, and grow by just what's reported for the stretch.
  claim if succeeds {
    every i in 0..@tallies.size {
      result.running.layers[i] == @tallies[i].rounded()
        and result.running.layers[i].add
          == (old @tallies)[i].rounded().add + result.stretch.layers[i].add
        and result.running.layers[i].remove
          == (old @tallies)[i].rounded().remove + result.stretch.layers[i].remove
    }
  }

  if @last is some(last) and chainage <= last.chainage { fail Refusal.chainage_order }
  section = Section(@plan, chainage, ground)
  var stretch = @tallies.map(_ => Volumes {}), unsurveyed: Unsurveyed? = none
  if @last is some(last) {
    length = chainage - last.chainage
    measured = measurable(last, section, @plan.gap_limit)
    if not measured.all.is_empty() {
      start = last.areas_within(@plan, measured)
      end = section.areas_within(@plan, measured)
      stretch = add_stretch(edit @tallies, start, end, length)
    }

    offsets = measured.missing_from(spans.extent(@plan.design))
    @unsurveyed_area += i128(offsets.width().units) * length.units
    unsurveyed = Unsurveyed { from: last.chainage, to: chainage, offsets }
  }

  report = Report {
    names: @plan.layers.all.map(layer => layer.name),
    crossings: section.crossings,
    areas: section.areas,
    stretch: Breakdown(stretch),
    running: Breakdown(@tallies.map(tally => tally.rounded())),
    unsurveyed,
    running_unsurveyed: Int((@unsurveyed_area + 999_999) / 1_000_000),
  }

  @last = section
  report
}

spec fn splits_design(measured: Spans, unsurveyed: Spans, plan: Plan) -> Bool {
  every x: Meters {
    (covers(measured.all, x) or covers(unsurveyed.all, x)) == is_in(spans.extent(plan.design), x)
      and not (covers(measured.all, x) and covers(unsurveyed.all, x))
  }
}

// In square millimeters. The patches are in order, so none is counted twice.
spec fn seabed_area(unsurveyed: Unsurveyed?) -> Int {
  patches = unsurveyed else return 0
  patches.offsets.all.sum(span => span.to.units - span.from.units)
    * (patches.to.units - patches.from.units)
}

// Whether each layer has grown by the average of its areas at the two ends, times the length. A
// tally's unit is half of an area's times a millimeter, which takes care of the halving.
spec fn have_grown(
  before: [Tally],
  after: [Tally],
  start: [Areas],
  end: [Areas],
  length: Meters,
) -> Bool {
  before.size == after.size == start.size == end.size and every i in 0..after.size {
    after[i].add == before[i].add + (start[i].add + end[i].add) * length.units
      and after[i].remove == before[i].remove + (start[i].remove + end[i].remove) * length.units
  }
}

// The offsets at which a volume may be claimed between two neighboring sections. Averaging more
// than they share would treat ground that nobody measured as if it already met the design.
fn measurable(start: Section, end: Section, limit: GapLimit) -> Spans {
  claim every x: Meters {
    covers(result.all, x)
      == (end.chainage - start.chainage <= limit
        and covers(start.covered.all, x)
        and covers(end.covered.all, x))
  }

  if end.chainage - start.chainage > limit { return Spans.empty() }
  start.covered.shared_with(end.covered)
}

fn add_stretch(
  edit tallies: List<Tally>,
  start: [Areas],
  end: [Areas],
  length: Meters,
) -> List<Volumes> {
  var stretch = List<Volumes>()
  for i in 0..tallies.size {
    invariant stretch.size == i and tallies.size == (old tallies).size
    invariant every k in 0..i {
      (old tallies)[k].rounded().add + stretch[k].add == tallies[k].rounded().add
        and (old tallies)[k].rounded().remove + stretch[k].remove == tallies[k].rounded().remove
    }

    stretch.push(tallies[i].add_stretch(start[i], end[i], length))
  }

  stretch
}
