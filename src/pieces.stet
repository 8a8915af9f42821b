// Cuts a section into pieces in which ground and design are both straight, and finds where the two
// cross. A piece keeps the points as they were sent, so nothing in it is rounded.
import ./profile { Meters, Offset, Point, Profile }
import ./spans { Span, Spans, covers, is_in, is_within }
import ./strip { Line, Nanometers, Strip, nanometers }

// Two neighboring points of a profile.
pub data Segment { left: Point, right: Point }

fn segment_before(profile: Profile, end: Int) -> Segment {
  Segment { left: profile.points[end - 1], right: profile.points[end] }
}

// Whether the segment is one of the profile's, and reaches right across the span.
pub spec fn Segment.is_part_of(self, profile: Profile, span: Span) -> Bool {
  @left.offset <= span.from and span.to <= @right.offset and any i in 1..profile.points.size {
    profile.points[i - 1] == @left and profile.points[i] == @right
  }
}

// Whether `height` is the segment's at that offset, rounded down to a nanometer.
pub spec fn Segment.has_height(self, at: Offset, height: Int) -> Bool {
  run = (@right.offset - @left.offset).units
  climb = (@right.height - @left.height).units * (at - @left.offset).units
  height * run <= (@left.height.units * run + climb) * 1_000_000 < (height + 1) * run
}

fn Segment.width(self) -> Meters { @right.offset - @left.offset }

fn Segment.height_at(self, at: Offset) -> Nanometers {
  claim @has_height(at, result)

  line = Line { left: nanometers(@left.height), right: nanometers(@right.height) }
  line.height_at(nanometers(at - @left.offset), nanometers(@width()))
}

fn Segment.over(self, span: Span) -> Line {
  Line { left: @height_at(span.from), right: @height_at(span.to) }
}

// The height times the segment's width, in square millimeters, which needs no division.
fn Segment.scaled_height_at(self, at: Offset) -> i128 {
  i128(@left.height.units) * (@right.offset - at).units
    + i128(@right.height.units) * (at - @left.offset).units
}

pub data Piece { span: Span, ground: Segment, design: Segment }

pub spec fn has_offset(pieces: [Piece], x: Meters) -> Bool {
  any piece in pieces { is_in(piece.span, x) }
}

// Cuts the spans at every point of either profile.
pub fn cut(ground: Profile, design: Profile, within: Spans) -> List<Piece> {
  proved require is_within(within, ground) and is_within(within, design)

  // Each offset of the spans is in one piece, and no other offset is in any.
  claim every x: Meters { has_offset(result, x) == covers(within.all, x) }
  claim every j in 0..result.size {
    every i in 0..j { result[i].span.to <= result[j].span.from }
  }

  // A piece has the ground and the design that were sent for its offsets.
  claim every piece in result {
    piece.ground.is_part_of(ground, piece.span) and piece.design.is_part_of(design, piece.span)
  }

  // These are the indexes of the first point to the right of `from` in each profile.
  var pieces = List<Piece>(), in_ground = 1, in_design = 1
  for k, span in within.all {
    invariant in_ground == 1
      or (k > 0 and ground.points[in_ground - 1].offset <= within.all[k - 1].to)
    invariant in_design == 1
      or (k > 0 and design.points[in_design - 1].offset <= within.all[k - 1].to)

    prove covers(within.all, span.from)
    var from = span.from
    while from < span.to {
      invariant every piece in pieces {
        piece.ground.is_part_of(ground, piece.span) and piece.design.is_part_of(design, piece.span)
      }

      invariant every x: Meters {
        has_offset(pieces, x) == (covers(within.all[..k], x) or span.from <= x < from)
      }

      invariant every piece in pieces { piece.span.to <= from }
      invariant ground.points[in_ground - 1].offset <= from
      invariant design.points[in_design - 1].offset <= from

      while ground.points[in_ground].offset <= from {
        invariant ground.points[in_ground - 1].offset <= from

        in_ground += 1
      }

      while design.points[in_design].offset <= from {
        invariant design.points[in_design - 1].offset <= from

        in_design += 1
      }

      to = min(span.to, min(ground.points[in_ground].offset, design.points[in_design].offset))
      pieces.push(Piece {
        span: Span { from, to },
        ground: segment_before(ground, in_ground),
        design: segment_before(design, in_design),
      })

      from = to
    }
  }

  pieces
}

pub spec fn Piece.is_drawn_by(self, strip: Strip) -> Bool {
  strip.width == (@span.to - @span.from).units * 1_000_000
    and @ground.has_height(@span.from, strip.ground.left)
    and @ground.has_height(@span.to, strip.ground.right)
    and @design.has_height(@span.from, strip.design.left)
    and @design.has_height(@span.to, strip.design.right)
}

pub fn strips(pieces: [Piece]) -> List<Strip> {
  claim result.size == pieces.size
  claim every i, piece in pieces { piece.is_drawn_by(result[i]) }

  pieces.map(piece => piece.strip())
}

fn Piece.strip(self) -> Strip {
  Strip {
    width: nanometers(@span.to - @span.from),
    ground: @ground.over(@span),
    design: @design.over(@span),
  }
}

// How far the ground is above the design, times both segments' widths. A strip's rounded heights
// won't do for crossings: where the two are nearly parallel, a nanometer moves one a long way.
fn Piece.excess_at(self, at: Offset) -> i128 {
  @ground.scaled_height_at(at) * @design.width().units
    - @design.scaled_height_at(at) * @ground.width().units
}

// The offsets at which the ground passes from one side of the design to the other, given pieces
// from left to right. If it runs along the design on the way, it crosses where it leaves.
pub fn crossings(pieces: [Piece]) -> List<Meters> {
  // `side` is 1 if the ground was last seen above the design, -1 if below, and 0 if neither.
  var found = List<Meters>(), side: i128 = 0
  for i, piece in pieces {
    Span { from, to } = piece.span

    // Nobody knows where the ground crosses in a hole in the survey.
    if i > 0 and pieces[i - 1].span.to < from { side = 0 }

    (left, right) = (piece.excess_at(from), piece.excess_at(to))
    first_side = if left != 0 { left.sign() } else { right.sign() }
    if side * first_side < 0 { found.push(from) }
    if left.sign() * right.sign() < 0 {
      found.push(from + nearest_share(to - from, left.abs(), left.abs() + right.abs()))
    }

    if right != 0 { side = right.sign() } else if left != 0 { side = left.sign() }
  }

  found
}

// Half a millimeter rounds up.
fn nearest_share(length: Meters, part: i128, whole: i128) -> Meters {
  Meters.units(Int((2 * part * length.units + whole) / (2 * whole)))
}
