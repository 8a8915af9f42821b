// Sets of offsets across the shore. An offset is *sounded* where one section knows the height of
// the ground, and a volume needs it to be sounded at both ends of the stretch.
import ./profile { GapLimit, Meters, Offset, Point, Profile }

pub data Span { from: Offset, to: Offset } where from < to

pub fn extent(profile: Profile) -> Span {
  // It runs from the least offset of any point to the greatest.
  claim every point in profile.points { result.from <= point.offset <= result.to }
  claim any point in profile.points { point.offset == result.from }
  claim any point in profile.points { point.offset == result.to }

  Span { from: profile.points[0].offset, to: profile.points[profile.points.size - 1].offset }
}

// Whether the millimeter that begins at `x` is in the span.
pub spec fn is_in(span: Span, x: Meters) -> Bool { span.from <= x < span.to }

pub spec fn covers(spans: [Span], x: Meters) -> Bool {
  any span in spans { is_in(span, x) }
}

pub spec fn is_ordered(spans: [Span]) -> Bool {
  every j in 0..spans.size {
    every i in 0..j { spans[i].to <= spans[j].from }
  }
}

// Whether `x` lies between two neighboring points that are close enough together.
pub spec fn is_sounded(points: [Point], limit: GapLimit, x: Meters) -> Bool {
  any i in 1..points.size {
    points[i - 1].offset <= x < points[i].offset
      and points[i].offset - points[i - 1].offset <= limit
  }
}

// A set of offsets, as spans from left to right.
pub type Spans { pub readonly all: List<Span> = [] }
  claim is_ordered(@all)

// Whether the profile reaches across all of the spans.
pub spec fn is_within(spans: Spans, profile: Profile) -> Bool {
  every x: Meters {
    if covers(spans.all, x) { is_in(extent(profile), x) }
  }
}

pub fn Spans.empty() -> Spans { Spans {} }

pub fn Spans.of(span: Span) -> Spans { Spans { all: [span] } }

// Adds a span on the right, and joins it to the last one if they touch.
fn Spans.extend(edit self, span: Span) {
  proved require every earlier in @all { earlier.to <= span.from }
  claim every x: Meters { covers(@all, x) == (covers(old @all, x) or is_in(span, x)) }
  claim every each in @all { each.to <= span.to }

  if @all.last() is some(last) and last.to == span.from {
    @all[@all.size - 1] = Span { from: last.from, to: span.to }
  } else {
    @all.push(span)
  }
}

pub fn sounded(ground: Profile, limit: GapLimit) -> Spans {
  claim every x: Meters { covers(result.all, x) == is_sounded(ground.points, limit, x) }

  var spans = Spans {}
  for i in 1..ground.points.size {
    from = ground.points[i - 1].offset
    to = ground.points[i].offset
    if from < to and to - from <= limit { spans.extend(Span { from, to }) }
  }

  spans
}

pub fn Spans.shared_with(self, other: Spans) -> Spans {
  claim every x: Meters {
    covers(result.all, x) == (covers(@all, x) and covers(other.all, x))
  }

  var shared = Spans {}, i = 0, j = 0
  while i < @all.size and j < other.all.size {
    invariant every span in shared.all {
      (i < @all.size and span.to <= @all[i].from)
        or (j < other.all.size and span.to <= other.all[j].from)
        or i == @all.size
        or j == other.all.size
    }

    invariant every x: Meters {
      (covers(@all, x) and covers(other.all, x))
        == (covers(shared.all, x) or (covers(@all[i..], x) and covers(other.all[j..], x)))
    }

    from = max(@all[i].from, other.all[j].from)
    to = min(@all[i].to, other.all[j].to)
    if from < to { shared.extend(Span { from, to }) }
    if @all[i].to <= other.all[j].to { i += 1 } else { j += 1 }
  }

  shared
}

// The parts of `whole` that aren't in these spans.
pub fn Spans.missing_from(self, whole: Span) -> Spans {
  claim every x: Meters {
    covers(result.all, x) == (is_in(whole, x) and not covers(@all, x))
  }

  var missing = Spans {}, from = whole.from
  for i, span in @all {
    invariant from == if i == 0 { whole.from } else { max(whole.from, @all[i - 1].to) }
    invariant every x: Meters {
      covers(missing.all, x) == (x < from and is_in(whole, x) and not covers(@all[..i], x))
    }

    to = min(span.from, whole.to)
    if from < to { missing.extend(Span { from, to }) }
    from = max(from, span.to)
  }

  if from < whole.to { missing.extend(Span { from, to: whole.to }) }
  missing
}

pub fn Spans.width(self) -> Meters {
  claim result.units == @all.sum(span => span.to.units - span.from.units) and result >= 0

  @all.sum(span => span.to - span.from)
}
