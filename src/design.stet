// The finished shape of the site, which may change from one reach of the shore to the next.
import ./layers { Name }
import ./profile { Chainage, Meters, Profile, max_chainage, max_points }
import ./refusal { Refusal }
import ./spans { Span }

const max_reaches = 200

pub data Reach { name: Name, from: Chainage, to: Chainage, profile: Profile } where from < to

// A uniform design has one profile, and runs from the first section to the last, wherever they are.
pub type Design { pub readonly reaches: List<Reach>, pub readonly is_uniform: Bool }
  // The reaches are in order along the shore, and no two overlap or have the same name.
  claim every j in 0..@reaches.size {
    every i in 0..j {
      @reaches[i].to <= @reaches[j].from and @reaches[i].name != @reaches[j].name
    }
  }

pub fn Design.uniform(take profile: Profile) -> Design {
  claim result.is_uniform and result.reaches.size == 1
  claim result.reaches[0].name == "design" and result.reaches[0].profile == profile
  claim every chainage: Chainage { result.reaches[0].from <= chainage <= result.reaches[0].to }

  whole_shore = Reach { name: "design", from: -max_chainage, to: max_chainage, profile }
  Design { reaches: [whole_shore], is_uniform: true }
}

pub fn Design.of(take first: Reach) -> Design {
  claim not result.is_uniform and result.reaches == [first]

  Design { reaches: [first], is_uniform: false }
}

pub spec fn Design.has_room_for(self, reach: Reach) -> Bool {
  not @is_uniform
    and (every earlier in @reaches { earlier.to <= reach.from and earlier.name != reach.name })
    and @reaches.size < 200
    and @reaches.sum(earlier => earlier.profile.points.size) + reach.profile.points.size <= 20_000
}

pub fn Design.add(edit self, take reach: Reach) {
  claim succeeds == (old self).has_room_for(old reach)
  claim if fails { identical(self, old self) }
  claim if succeeds { @reaches == old @reaches + [old reach] and not @is_uniform }

  if @is_uniform { fail Refusal.already_set }
  if @reaches.last() is some(previous) and reach.from < previous.to { fail Refusal.reach_order }
  if @reaches.any(earlier => earlier.name == reach.name) { fail Refusal.same_name }
  if @reaches.size >= max_reaches { fail Refusal.too_many_reaches }
  points = @reaches.sum(earlier => earlier.profile.points.size)
  if points + reach.profile.points.size > max_points { fail Refusal.too_many_points }
  @reaches.push(reach)
}

// The offsets that a reach's profile runs between.
pub fn Design.extent(self, reach: Size) -> Span { spans.extent(@reaches[reach].profile) }

// The index of the reach that holds a chainage, ends included. Where two meet, it's the later one.
pub fn Design.reach_at(self, chainage: Chainage) -> Size? {
  claim if result is some(index) {
    index < @reaches.size and @reaches[index].from <= chainage <= @reaches[index].to
  }

  claim every i, reach in @reaches {
    if reach.from <= chainage <= reach.to { result is some(index) and i <= index }
  }

  @reaches.find_last_where(reach => reach.from <= chainage <= reach.to)
}

// What a stretch of shore has in common with one reach, which is given by its index.
pub data Part { reach: Size, from: Chainage, to: Chainage } where from < to

// Whether the millimeter that begins at `at` is in this reach, and between the two sections.
pub spec fn Design.has_between(
  self,
  reach: Int,
  start: Chainage?,
  end: Chainage?,
  at: Meters,
) -> Bool {
  0 <= reach < @reaches.size
    and @reaches[reach].from <= at < @reaches[reach].to
    and (if start is some(first) { first <= at } else { not @is_uniform })
    and (if end is some(second) { at < second } else { not @is_uniform })
}

// A reach's part of the stretch between two sections. With no `start`, the stretch is all the shore
// before the first section, and with no `end`, it's all the shore after the last.
pub fn Design.part_in(self, reach: Size, start: Chainage?, end: Chainage?) -> Part? {
  require reach < @reaches.size
  claim if result is some(part) { part.reach == reach }
  claim every at: Meters {
    (result is some(part) and part.from <= at < part.to) == @has_between(reach, start, end, at)
  }

  if @is_uniform and (start is none or end is none) { return none }
  from = max(@reaches[reach].from, start else -max_chainage)
  to = min(@reaches[reach].to, end else max_chainage)
  if from < to { Part { reach, from, to } } else { none }
}

// Whether the parts are in order, and have all that the reaches have between the two sections, once
// each, and nothing else.
pub spec fn Design.is_divided_into(self, parts: [Part], start: Chainage?, end: Chainage?) -> Bool {
  (every part in parts { part.reach < @reaches.size })
    and (every j in 0..parts.size {
      every i in 0..j {
        parts[i].reach < parts[j].reach and parts[i].to <= parts[j].from
      }
    })
    and every reach in 0..@reaches.size {
      every at: Meters {
        (any part in parts { part.reach == reach and part.from <= at < part.to })
          == @has_between(reach, start, end, at)
      }
    }
}

pub fn Design.parts(self, start: Chainage?, end: Chainage?) -> List<Part> {
  claim @is_divided_into(result, start, end)

  var parts = List<Part>()
  for reach in 0..@reaches.size {
    if @part_in(reach, start, end) is some(part) { parts.push(part) }
  }

  parts
}
