// A run of sections along the shore, all compared with one plan.
//
// Each section ends a stretch. After `add_section`, call `add_part` for as long as
// `has_parts_left`, and then `finish_stretch`.
import ./design { Part, Reach }
import ./profile { Chainage, GapLimit, Meters, Profile }
import ./refusal { Refusal }
import ./report { SectionFigures, Subtotal, Summary, Totals, Unsurveyed }
import ./section { Plan, Section, measure }
import ./spans { Span, Spans, covers, is_in, is_sounded }
import ./strip { Areas }
import ./volumes { Breakdown, Ledger, Tally }

// The shore between a survey's last two sections, while it's being measured one part at a time.
pub data Stretch {
  start: Section?,         // the section before, which the first section doesn't have
  parts_left: List<Part>,  // in order along the shore
  before: List<Tally>,     // each layer's, as it was at the start
}

pub type Survey {
  pub readonly plan: Plan,
  pub readonly last: Section? = none,
  pub readonly stretch: Stretch? = none,  // the one that's under way, until it's finished
  ledgers: List<Ledger>,                  // for each layer
  unsurveyed: List<i128>,                 // for each reach, the square millimeters reported
}
  claim @ledgers.size == @plan.layers.all.size
  claim every ledger in @ledgers { ledger.by_reach.size == @plan.design.reaches.size }
  claim @unsurveyed.size == @plan.design.reaches.size and every area in @unsurveyed { area >= 0 }
  claim if @last is some(last) { last.follows(@plan) }
  claim if @stretch is some(stretch) { stretch.belongs_to(@plan, @ledgers) }
  claim if @last is none {
    @stretch is none
      and (every area in @unsurveyed { area == 0 })
      and every ledger in @ledgers { ledger.tally.add == 0 and ledger.tally.remove == 0 }
  }

// Whether the stretch was made under this plan, and no layer's volume has fallen since its start.
spec fn Stretch.belongs_to(self, plan: Plan, ledgers: [Ledger]) -> Bool {
  (if @start is some(start) { start.follows(plan) })
    and (every part in @parts_left { part.reach < plan.design.reaches.size })
    and @before.size == ledgers.size
    and every i, ledger in ledgers {
      @before[i].add <= ledger.tally.add and @before[i].remove <= ledger.tally.remove
    }
}

pub fn Survey.new(take plan: Plan) -> Survey {
  claim identical(result.plan, plan) and result.last is none
  claim every area in result.unsurveyed { area == 0 }
  claim every ledger in result.ledgers { ledger.tally.add == 0 and ledger.tally.remove == 0 }

  reach_count = plan.design.reaches.size
  ledgers = plan.layers.all.map(_ => Ledger(reach_count))
  Survey { plan, ledgers, unsurveyed: List.filled(reach_count, i128(0)) }
}

pub fn Survey.add_section(edit self, chainage: Chainage, take ground: Profile) -> SectionFigures {
  require @stretch is none

  // A section is refused exactly when it isn't further along than the last, and changes nothing.
  claim fails == (old @last is some(last) and chainage <= last.chainage)
  claim if fails { identical(self, old self) }

  // The next section is compared with this one, under the same plan.
  claim identical(@plan, old @plan)
  claim if succeeds {
    @last is some(kept) and kept.chainage == chainage and kept.ground == ground
  }

  // The stretch runs from the section before, and each reach's part of it waits to be added.
  claim if succeeds {
    @stretch is some(stretch)
      and stretch.start == old @last
      and @plan.design.is_divided_into(stretch.parts_left, stretch.start?.chainage, chainage)
      and every i, ledger in @ledgers { stretch.before[i] == ledger.tally }
  }

  // Only those parts add to the totals.
  claim @ledgers == old @ledgers and @unsurveyed == old @unsurveyed

  // The areas that are reported are those of this ground in the reach that holds it, as `follows`
  // says, and each has its layer's name.
  claim if succeeds {
    @last is some(kept)
      and kept.reach == @plan.design.reach_at(chainage)
      and result.areas == kept.areas
      and result.crossings == kept.crossings
      and @plan.layers.are_named(result.names)
  }

  if @last is some(last) and chainage <= last.chainage { fail Refusal.chainage_order }
  section = Section(@plan, chainage, ground)
  figures = SectionFigures {
    names: @plan.layers.names(),
    crossings: section.crossings,
    areas: section.areas,
  }

  parts_left = @plan.design.parts(@last?.chainage, chainage)
  start = replace(edit @last, section)
  @stretch = Stretch { start, parts_left, before: @ledgers.map(ledger => ledger.tally) }
  figures
}

pub spec fn Survey.parts_left(self) -> List<Part> { @stretch?.parts_left else [] }

pub fn Survey.has_parts_left(self) -> Bool {
  @stretch is some(stretch) and not stretch.parts_left.is_empty()
}

// Measures what it can of the stretch's next part, and returns the rest.
pub fn Survey.add_part(edit self) -> Unsurveyed {
  require @has_parts_left()
  spec next = (old self).parts_left()[0]
  spec design = (old @plan).design.reaches[next.reach].profile
  spec across = spans.extent(design)

  // Each part is added once, in order, and the stretch stays the same.
  claim old @stretch is some(was) and @stretch == Stretch { ..was, parts_left: was.parts_left[1..] }
  claim result.from == next.from and result.to == next.to
  claim identical(@plan, old @plan) and @last == old @last

  // No volume is claimed before the first section, or across a gap that's wider than the limit.
  claim if not @is_stretch_short() { @ledgers == old @ledgers }

  // Each offset of the reach's design is reported as unsurveyed, unless both sections have the
  // ground there and they're close enough together.
  claim every x: Meters {
    covers(result.offsets.all, x)
      == (is_in(across, x)
        and not (@is_stretch_short()
          and @stretch?.start is some(start)
          and @last is some(end)
          and is_sounded(start.ground.points, @plan.gap_limit, x)
          and is_sounded(end.ground.points, @plan.gap_limit, x)))
  }

  // Each offset of that design is either measured or reported as unsurveyed, and never both. Each
  // layer grows by its own areas in the two sections, over just the measured offsets.
  claim if @stretch?.start is some(start)
      and @last is some(end)
      and measurable(start, end, @plan.gap_limit, across) returns measured
      and measure(@plan.layers, design, start.ground, measured) returns first
      and measure(@plan.layers, design, end.ground, measured) returns second {
    splits(across, measured, result.offsets)
      and have_grown(old @ledgers, @ledgers, next, first, second)
  }

  // The unsurveyed area grows by just the patches that are reported, and in this reach alone.
  claim @unsurveyed.sum() == (old @unsurveyed).sum() + seabed_area(result)
  claim every reach, area in @unsurveyed { reach == next.reach or area == (old @unsurveyed)[reach] }

  edit stretch = @stretch else panic("it has parts left")
  part = stretch.parts_left.remove(0)
  length = part.to - part.from
  whole = @plan.design.extent(part.reach)
  var offsets = Spans.of(whole)
  if stretch.start is some(start) and @last is some(end) {
    measured = measurable(start, end, @plan.gap_limit, whole)
    if not measured.all.is_empty() {
      first = start.areas_within(@plan, part.reach, measured)
      second = end.areas_within(@plan, part.reach, measured)
      for i, edit ledger in @ledgers { ledger.add_part(part.reach, first[i], second[i], length) }
    }

    offsets = measured.missing_from(whole)
  }

  @unsurveyed[part.reach] += i128(offsets.width().units) * length.units
  Unsurveyed { from: part.from, to: part.to, offsets }
}

pub fn Survey.finish_stretch(edit self) -> Totals {
  require @stretch is not none and not @has_parts_left()
  claim identical(self, Survey { ..old self, stretch: none })

  // Each figure has its layer's name.
  claim @plan.layers.are_named(result.names)
  claim result.stretch.layers.size == result.running.layers.size == @ledgers.size

  // No stretch takes back what an earlier one reported.
  claim every layer in result.stretch.layers { layer.add >= 0 and layer.remove >= 0 }

  // The running volumes are the rounded tallies, and grow by just what's reported for the stretch.
  claim every i, running in result.running.layers {
    running == @ledgers[i].tally.rounded()
      and old @stretch is some(finished)
      and running.add == finished.before[i].rounded().add + result.stretch.layers[i].add
      and running.remove == finished.before[i].rounded().remove + result.stretch.layers[i].remove
  }

  // The unsurveyed total is shown rounded up.
  claim is_rounded_up(result.running_unsurveyed, @unsurveyed.sum())

  Stretch { before, .. } = @stretch.take() else panic("one is under way")
  Totals {
    names: @plan.layers.names(),
    stretch: Breakdown(List.filled_by(@ledgers.size, i => @ledgers[i].tally.since(before[i]))),
    running: Breakdown(@ledgers.map(ledger => ledger.tally.rounded())),
    running_unsurveyed: square_meters(@unsurveyed.sum()),
  }
}

pub fn Survey.summary(self) -> Summary {
  require @stretch is none
  claim @plan.layers.are_named(result.names)
  claim result.reaches.size == @plan.design.reaches.size
  claim every reach, subtotal in result.reaches { @has_subtotal(reach, subtotal) }

  // For each layer, the reaches add up exactly to its running volume, and none is negative.
  claim every i, ledger in @ledgers {
    (every each in result.reaches {
      each.volumes.layers[i].add >= 0 and each.volumes.layers[i].remove >= 0
    })
      and result.reaches.sum(each => each.volumes.layers[i].add) == ledger.tally.rounded().add
      and result.reaches.sum(each => each.volumes.layers[i].remove) == ledger.tally.rounded().remove
  }

  reaches = List.filled_by(@plan.design.reaches.size, reach => @subtotal(reach))
  Summary(@plan.layers.names(), reaches)
}

fn Survey.subtotal(self, reach: Size) -> Subtotal {
  require reach < @plan.design.reaches.size
  claim @has_subtotal(reach, result)

  across = @plan.design.extent(reach)
  ahead = @plan.design.part_in(reach, @last?.chainage, none)
  length = if ahead is some(part) { (part.to - part.from).units } else { 0 }
  prove length == @length_ahead(@plan.design.reaches[reach])
  area = @unsurveyed[reach] + i128((across.to - across.from).units) * length
  Subtotal {
    reach: @plan.design.reaches[reach].name,
    volumes: Breakdown(@ledgers.map(ledger => ledger.by_reach[reach])),
    unsurveyed: square_meters(area),
  }
}

// Whether the subtotal has the reach's name, its share of each layer, and as unsurveyed, the
// patches that were reported in it and all of it that's beyond the last section.
spec fn Survey.has_subtotal(self, index: Int, subtotal: Subtotal) -> Bool {
  reach = @plan.design.reaches.get(index) else return false
  across = spans.extent(reach.profile)
  subtotal.reach == reach.name
    and subtotal.volumes.layers.size == @ledgers.size
    and (every i, ledger in @ledgers { subtotal.volumes.layers[i] == ledger.by_reach[index] })
    and is_rounded_up(
      subtotal.unsurveyed,
      @unsurveyed[index] + (across.to.units - across.from.units) * @length_ahead(reach),
    )
}

// The millimeters of a reach that are beyond the last section.
spec fn Survey.length_ahead(self, reach: Reach) -> Int {
  reached = if @last is some(last) { max(last.chainage, reach.from) } else { reach.from }
  if @plan.design.is_uniform { 0 } else { max(reach.to.units - reached.units, 0) }
}

fn square_meters(square_millimeters: i128) -> Int {
  Int((square_millimeters + 999_999) / 1_000_000)
}

spec fn is_rounded_up(shown: Int, square_millimeters: Int) -> Bool {
  0 <= shown * 1_000_000 - square_millimeters < 1_000_000
}

// Whether the stretch has a section at each end, and they're within the gap limit of each other.
spec fn Survey.is_stretch_short(self) -> Bool {
  @stretch?.start is some(start)
    and @last is some(end)
    and end.chainage - start.chainage <= @plan.gap_limit
}

spec fn splits(whole: Span, measured: Spans, unsurveyed: Spans) -> Bool {
  every x: Meters {
    (covers(measured.all, x) or covers(unsurveyed.all, x)) == is_in(whole, x)
      and not (covers(measured.all, x) and covers(unsurveyed.all, x))
  }
}

// In square millimeters. The patches are in order, so none is counted twice.
spec fn seabed_area(patches: Unsurveyed) -> Int {
  patches.offsets.all.sum(span => span.to.units - span.from.units)
    * (patches.to.units - patches.from.units)
}

// Whether each layer has grown by its own areas at the two ends, over the part's length.
spec fn have_grown(
  before: [Ledger],
  after: [Ledger],
  part: Part,
  start: [Areas],
  end: [Areas],
) -> Bool {
  before.size == after.size == start.size == end.size and every i in 0..after.size {
    after[i].has_grown_from(before[i], part.reach, start[i], end[i], part.to - part.from)
  }
}

// The offsets of a design at which a volume may be claimed between two neighboring sections.
// Averaging more than they share would treat ground that nobody measured as if it met the design.
fn measurable(start: Section, end: Section, limit: GapLimit, design: Span) -> Spans {
  claim every x: Meters {
    covers(result.all, x)
      == (end.chainage - start.chainage <= limit
        and is_in(design, x)
        and covers(start.sounded.all, x)
        and covers(end.sounded.all, x))
  }

  if end.chainage - start.chainage > limit { return Spans.empty() }
  start.sounded.shared_with(end.sounded).shared_with(Spans.of(design))
}
