// Random surveys and random lines, whose replies are checked by the model or against each other.
import random
import /src/model/check
import /src/model/draw
import /src/model/exchange
import ./client { Client }

fn check_survey(seed: u64, site: draw.Site) {
  var client = Client()
  exchange.check_random_survey(seed, site, line => client.send(line))
}

// Sends a survey, and returns its replies' LAYER and TOTAL lines.
fn volume_lines(survey: [Text]) -> List<Text> {
  var client = Client(), found = List<Text>()
  for line in survey {
    reply = client.send(line)
    expect reply.ends_with("OK\n")
    for row in reply.lines() {
      if row.starts_with("LAYER ") or row.starts_with("TOTAL ") { found.push(row) }
    }
  }

  found
}

// Each command's name with arguments that it takes, though not at every point in a survey.
const commands: List<(Text, Text)> = [
  ("DESIGN", "0,1 10,1"),
  ("REACH", "a 0 10 0,1 10,1"),
  ("REACH", "b 10 50 0,2 10,2"),
  ("LAYERS", "sand"),
  ("GAP", "50"),
  ("SECTION", "0 0,0 10,0"),
  ("SECTION", "20 0,-1 10,-1"),
  ("SUMMARY", ""),
  ("ORDER", "10"),
  ("END", "now"),
]

// A command, often with another's arguments or none, and with any kind of space around its name.
fn random_line(edit rng: random.Rng) -> Text {
  (name, own) = commands[rng.below(commands.size)]
  arguments = if rng.below(4) == 0 { commands[rng.below(commands.size)].1 } else { own }
  spaces: List<Text> = [" ", "\t", "  "]
  indent = if rng.below(4) == 0 { spaces[rng.below(3)] } else { "" }
  if arguments.is_empty() {
    indent + name
  } else {
    indent + name + spaces[rng.below(3)] + arguments
  }
}

test "random surveys agree with the model on a small site, and their volumes add up" (seed: u64) {
  check_survey(seed, draw.small_site)
}

test "random surveys agree with the model on sites of every size" (seed: u64, site_seed: u64) {
  site = draw.random_site(site_seed)
  check_survey(seed, site)
}

test "random surveys with many holes and crossings agree with the model" (seed: u64) {
  site = draw.Site { ..draw.small_site, max_points: 60 }
  check_survey(seed, site)
}

test "random surveys with reaches agree with the model" (seed: u64) {
  site = draw.Site { ..draw.small_site, max_reaches: each(4, 12) }
  check_survey(seed, site)
}

test "random surveys with reaches agree with the model on sites of every size" (
  seed: u64,
  site_seed: u64,
) {
  site = draw.Site { ..draw.random_site(site_seed), max_reaches: 8 }
  check_survey(seed, site)
}

test "splitting a reach in two changes no LAYER or TOTAL line" (seed: u64, site_seed: u64) {
  site = draw.Site { ..each(draw.small_site, draw.random_site(site_seed)), max_reaches: 6 }
  (whole, split) = draw.random_split(seed, site)
  expect split.size == whole.size + 1
  expect volume_lines(split) == volume_lines(whole)
}

test "refused lines are counted, and change nothing else, in any order of lines" (seed: u64) {
  var rng = random.new(seed), client = Client(), refused = 0
  var spared = Client()  // This one is only sent the lines that are accepted.
  for _ in 0..60 {
    line = random_line(edit rng)
    reply = check.refused_count(edit refused, line, client.send(line))
    if not reply.starts_with("ERR ") { expect reply == spared.send(line) }
  }
}
