// Parses a line into a command, and checks everything about it that doesn't depend on the session.
import ./design { Reach }
import ./layers { Layers, Name, max_layers }
import ./order { Allowance, Percent }
import ./profile { Chainage, GapLimit, Height, Meters, Offset, Point, Profile }
import ./refusal { Refusal }

pub type Command =
  | design(Profile)
  | reach(Reach)
  | layers(Layers)
  | gap(GapLimit)
  | section(Chainage, Profile)
  | summary
  | order(Allowance)
  | end

pub fn parse(line: Str) -> Command {
  words = line.words().list()
  name = words.first() else fail Refusal.unknown_command
  arguments = words[1..]
  match name {
    "DESIGN" => :design(parse_profile(arguments))
    "REACH" => :reach(parse_reach(arguments))
    "LAYERS" => :layers(parse_layers(arguments))
    "GAP" => {
      [limit] = arguments else fail Refusal.bad_arguments
      :gap(GapLimit.of(parse_meters(limit)) else fail Refusal.out_of_range)
    }
    "SECTION" => {
      chainage = arguments.first() else fail Refusal.bad_arguments
      :section(parse_chainage(chainage), parse_profile(arguments[1..]))
    }
    "SUMMARY" => if arguments.is_empty() { :summary } else { fail Refusal.bad_arguments }
    "ORDER" => {
      [percent] = arguments else fail Refusal.bad_arguments
      :order(parse_allowance(percent))
    }
    "END" => if arguments.is_empty() { :end } else { fail Refusal.bad_arguments }
    else => fail Refusal.unknown_command
  }
}

// Whether the line was meant for the plan or as a section, however wrong the rest of it is.
pub fn is_survey_input(line: Str) -> Bool {
  line.words().first() is some("DESIGN" | "REACH" | "LAYERS" | "GAP" | "SECTION")
}

fn parse_reach(words: [Str]) -> Reach {
  if words.size < 3 { fail Refusal.bad_arguments }
  name = parse_name(words[0])
  (from, to) = (parse_chainage(words[1]), parse_chainage(words[2]))
  if from >= to { fail Refusal.reach_order }
  Reach { name, from, to, profile: parse_profile(words[3..]) }
}

// Names alternate with the heights between them, from the bottom up, as in "sand 0 topping".
fn parse_layers(words: [Str]) -> Layers {
  var names = List<Name>(), boundaries = List<Height>()
  for i, word in words {
    if i % 2 == 0 { names.push(parse_name(word)) } else { boundaries.push(parse_height(word)) }

    // A line has room for 131,000 layers. Past the limit, they only need checking and not keeping.
    if boundaries.size > max_layers {
      _ = names.pop()
      _ = boundaries.pop()
    }
  }

  Layers(names, boundaries)
}

fn parse_name(word: Str) -> Name { Name.of(word) else fail Refusal.bad_name }

fn parse_profile(words: [Str]) -> Profile { Profile.new(words.map(word => parse_point(word))) }

fn parse_point(word: Str) -> Point {
  (offset, rest) = word.cut(',')
  height = rest else fail Refusal.bad_point
  Point { offset: parse_offset(offset), height: parse_height(height) }
}

fn parse_chainage(word: Str) -> Chainage {
  Chainage.of(parse_meters(word)) else fail Refusal.out_of_range
}

fn parse_offset(word: Str) -> Offset {
  Offset.of(parse_meters(word)) else fail Refusal.out_of_range
}

fn parse_height(word: Str) -> Height {
  Height.of(parse_meters(word)) else fail Refusal.out_of_range
}

fn parse_meters(word: Str) -> Meters { Meters.read(word) else fail Refusal.bad_number }

fn parse_allowance(word: Str) -> Allowance {
  percent = Percent.read(word) else fail Refusal.bad_number
  Allowance.of(percent) else fail Refusal.out_of_range
}
