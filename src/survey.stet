// A run of sections along the shore, all compared with one plan.
//
// Each section ends a stretch. After `add_section`, call `add_part` for each of the stretch's
// parts, and then `finish_stretch`.
import ./design { Part }
import ./profile { Chainage, GapLimit, Meters, Profile }
import ./refusal { Refusal }
import ./report { Report, Totals, Unsurveyed }
import ./section { Plan, Section, measure }
import ./spans { Span, Spans, covers, is_in, is_sounded }
import ./strip { Areas }
import ./volumes { Breakdown, Tally, Volumes }

pub type Survey {
  pub readonly plan: Plan,
  pub readonly last: Section? = none,
  pub readonly parts_left: List<Part> = [],  // of the stretch that ends at `last`
  start: Section? = none,                    // of that stretch, until it's finished
  before: List<Tally>,                       // the tallies as they were at its start
  tallies: List<Tally>,
  unsurveyed_area: i128 = 0,  // seen from above, in square millimeters
}
  claim @tallies.size == @before.size == @plan.layers.all.size
  claim every i, tally in @tallies {
    @before[i].add <= tally.add and @before[i].remove <= tally.remove
  }
  claim @unsurveyed_area >= 0
  claim every part in @parts_left { part.reach < @plan.design.reaches.size }
  claim if @start is some(start) { start.follows(@plan) }
  claim if @last is some(last) { last.follows(@plan) }
  claim if @last is none {
    @parts_left.is_empty()
      and @unsurveyed_area == 0
      and every tally in @tallies { tally.add == 0 and tally.remove == 0 }
  }

pub fn Survey.new(take plan: Plan) -> Survey {
  claim identical(result.plan, plan) and result.last is none and result.unsurveyed_area == 0
  claim every tally in result.tallies { tally.add == 0 and tally.remove == 0 }

  tallies = plan.layers.all.map(_ => Tally())
  Survey { plan, before: tallies, tallies }
}

pub fn Survey.add_section(edit self, chainage: Chainage, take ground: Profile) -> Report {
  require @parts_left.is_empty()

  // A section is refused exactly when it isn't further along than the last, and changes nothing.
  claim fails == (old @last is some(last) and chainage <= last.chainage)
  claim if fails { identical(self, old self) }

  // The next section is compared with this one, under the same plan.
  claim identical(@plan, old @plan)
  claim if succeeds {
    @last is some(kept) and kept.chainage == chainage and kept.ground == ground
  }

  // The stretch runs from the section before, and each reach's part of it waits to be added.
  claim if succeeds {
    @start == old @last and @plan.design.is_divided_into(@parts_left, @start?.chainage, chainage)
  }

  // Only those parts add to the totals.
  claim @tallies == old @tallies and @unsurveyed_area == old @unsurveyed_area
  claim if succeeds { @before == @tallies }

  // The areas that are reported are those of this ground in the reach that holds it, as `follows`
  // says, and each has its layer's name.
  claim if succeeds {
    @last is some(kept)
      and kept.reach == @plan.design.reach_at(chainage)
      and result.areas == kept.areas
      and result.crossings == kept.crossings
      and result.names == @plan.layers.all.map(layer => layer.name)
  }

  if @last is some(last) and chainage <= last.chainage { fail Refusal.chainage_order }
  section = Section(@plan, chainage, ground)
  names = @plan.layers.all.map(layer => layer.name)
  report = Report { names, crossings: section.crossings, areas: section.areas }
  @parts_left = @plan.design.parts(@last?.chainage, chainage)
  @start = replace(edit @last, section)
  @before = @tallies
  report
}

// Measures what it can of the stretch's next part, and returns the rest.
pub fn Survey.add_part(edit self) -> Unsurveyed {
  require not @parts_left.is_empty()

  // Each part is added once, in order, and the stretch stays the same.
  spec next = old @parts_left[0]
  spec across = spans.extent((old @plan).design.reaches[next.reach].profile)
  claim @parts_left == (old @parts_left)[1..] and result.from == next.from and result.to == next.to
  claim identical(@plan, old @plan) and @last == old @last
  claim @start == old @start and @before == old @before

  // No volume is claimed before the first section, or across a gap that's wider than the limit.
  claim if not @is_stretch_short() { @tallies == old @tallies }

  // Each offset of the reach's design is reported as unsurveyed, unless both sections have the
  // ground there and they're close enough together.
  claim every x: Meters {
    covers(result.offsets.all, x)
      == (is_in(across, x)
        and not (@is_stretch_short()
          and @start is some(start)
          and @last is some(end)
          and is_sounded(start.ground.points, @plan.gap_limit, x)
          and is_sounded(end.ground.points, @plan.gap_limit, x)))
  }

  // Each offset of that design is either measured or reported as unsurveyed, and never both. Each
  // layer grows by its own areas in the two sections, over just the measured offsets.
  claim if @start is some(start)
      and @last is some(end)
      and measurable(start, end, @plan.gap_limit, across) returns measured
      and measure(
        @plan.layers,
        @plan.design.reaches[next.reach].profile,
        start.ground,
        measured,
      ) returns first
      and measure(
        @plan.layers,
        @plan.design.reaches[next.reach].profile,
        end.ground,
        measured,
      ) returns second {
    splits(across, measured, result.offsets)
      and have_grown(old @tallies, @tallies, first, second, next.to - next.from)
  }

  // The unsurveyed total grows by just the patches that are reported.
  claim @unsurveyed_area == old @unsurveyed_area + seabed_area(result)

  part = @parts_left.remove(0)
  length = part.to - part.from
  whole = spans.extent(@plan.design.reaches[part.reach].profile)
  var offsets = Spans.of(whole)
  if @start is some(start) and @last is some(end) {
    measured = measurable(start, end, @plan.gap_limit, whole)
    if not measured.all.is_empty() {
      first = start.areas_within(@plan, part.reach, measured)
      second = end.areas_within(@plan, part.reach, measured)
      _ = add_stretch(edit @tallies, first, second, length)
    }

    offsets = measured.missing_from(whole)
  }

  @unsurveyed_area += i128(offsets.width().units) * length.units
  Unsurveyed { from: part.from, to: part.to, offsets }
}

pub fn Survey.finish_stretch(edit self) -> Totals {
  require @parts_left.is_empty()
  claim identical(self, Survey { ..old self, start: none })

  // Each figure has its layer's name.
  claim result.names == @plan.layers.all.map(layer => layer.name)
  claim result.stretch.layers.size == result.running.layers.size == @tallies.size

  // No stretch takes back what an earlier one reported.
  claim every layer in result.stretch.layers { layer.add >= 0 and layer.remove >= 0 }

  // The running volumes are the rounded tallies, and grow by just what's reported for the stretch.
  claim every i, running in result.running.layers {
    running == @tallies[i].rounded()
      and running.add == @before[i].rounded().add + result.stretch.layers[i].add
      and running.remove == @before[i].rounded().remove + result.stretch.layers[i].remove
  }

  // The unsurveyed total is shown rounded up.
  claim 0 <= result.running_unsurveyed * 1_000_000 - @unsurveyed_area < 1_000_000

  @start = none  // The session is copied for each line, so it keeps no more than it needs.
  Totals {
    names: @plan.layers.all.map(layer => layer.name),
    stretch: Breakdown(List.filled_by(@tallies.size, i => @tallies[i].since(@before[i]))),
    running: Breakdown(@tallies.map(tally => tally.rounded())),
    running_unsurveyed: Int((@unsurveyed_area + 999_999) / 1_000_000),
  }
}

// Whether the stretch has a section at each end, and they're within the gap limit of each other.
spec fn Survey.is_stretch_short(self) -> Bool {
  @start is some(start) and @last is some(end) and end.chainage - start.chainage <= @plan.gap_limit
}

spec fn splits(whole: Span, measured: Spans, unsurveyed: Spans) -> Bool {
  every x: Meters {
    (covers(measured.all, x) or covers(unsurveyed.all, x)) == is_in(whole, x)
      and not (covers(measured.all, x) and covers(unsurveyed.all, x))
  }
}

// In square millimeters. The patches are in order, so none is counted twice.
spec fn seabed_area(patches: Unsurveyed) -> Int {
  patches.offsets.all.sum(span => span.to.units - span.from.units)
    * (patches.to.units - patches.from.units)
}

// Whether each layer has grown by the average of its areas at the two ends, times the length. A
// tally's unit is half of an area's times a millimeter, which takes care of the halving.
spec fn have_grown(
  before: [Tally],
  after: [Tally],
  start: [Areas],
  end: [Areas],
  length: Meters,
) -> Bool {
  before.size == after.size == start.size == end.size and every i in 0..after.size {
    after[i].add == before[i].add + (start[i].add + end[i].add) * length.units
      and after[i].remove == before[i].remove + (start[i].remove + end[i].remove) * length.units
  }
}

// The offsets of a design at which a volume may be claimed between two neighboring sections.
// Averaging more than they share would treat ground that nobody measured as if it met the design.
fn measurable(start: Section, end: Section, limit: GapLimit, design: Span) -> Spans {
  claim every x: Meters {
    covers(result.all, x)
      == (end.chainage - start.chainage <= limit
        and is_in(design, x)
        and covers(start.sounded.all, x)
        and covers(end.sounded.all, x))
  }

  if end.chainage - start.chainage > limit { return Spans.empty() }
  start.sounded.shared_with(end.sounded).shared_with(Spans.of(design))
}

fn add_stretch(
  edit tallies: List<Tally>,
  start: [Areas],
  end: [Areas],
  length: Meters,
) -> List<Volumes> {
  var stretch = List<Volumes>()
  for i in 0..tallies.size {
    invariant stretch.size == i and tallies.size == (old tallies).size
    invariant every k in 0..i {
      (old tallies)[k].rounded().add + stretch[k].add == tallies[k].rounded().add
        and (old tallies)[k].rounded().remove + stretch[k].remove == tallies[k].rounded().remove
    }

    stretch.push(tallies[i].add_stretch(start[i], end[i], length))
  }

  stretch
}
