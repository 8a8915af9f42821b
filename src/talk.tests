import random
import ./model

fn whole_reply(edit session: Session, line: Str) -> Text {
  var reply = respond(edit session, line).text
  while session.is_replying() { reply.add(session.resume()) }
  reply
}

test "random surveys agree with the model, and their volumes add up" (seed: u64) {
  var session = Session.new()
  model.check_random_survey(seed, model.small_site, line => whole_reply(edit session, line))
}

test "so do random surveys on sites of every size" (seed: u64, site_seed: u64) {
  var session = Session.new()
  site = model.random_site(site_seed)
  model.check_random_survey(seed, site, line => whole_reply(edit session, line))
}

test "so do random surveys with many holes and crossings in a section" (seed: u64) {
  var session = Session.new()
  site = model.Site { ..model.small_site, max_points: 60 }
  model.check_random_survey(seed, site, line => whole_reply(edit session, line))
}

test "so do random surveys whose design changes along the shore" (seed: u64) {
  var session = Session.new()
  site = model.Site { ..model.small_site, max_reaches: each(4, 12) }
  model.check_random_survey(seed, site, line => whole_reply(edit session, line))
}

test "so do those on sites of every size" (seed: u64, site_seed: u64) {
  var session = Session.new()
  site = model.Site { ..model.random_site(site_seed), max_reaches: 8 }
  model.check_random_survey(seed, site, line => whole_reply(edit session, line))
}

fn volume_lines(survey: [Text]) -> List<Text> {
  var session = Session.new(), found = List<Text>()
  for line in survey {
    reply = whole_reply(edit session, line)
    expect reply.ends_with("OK\n")
    for row in reply.lines() {
      if row.starts_with("LAYER ") or row.starts_with("TOTAL ") { found.push(row) }
    }
  }

  found
}

test "splitting a reach in two changes no LAYER or TOTAL line" (seed: u64, site_seed: u64) {
  site = model.Site { ..each(model.small_site, model.random_site(site_seed)), max_reaches: 6 }
  (whole, split) = model.random_split(seed, site)
  expect split.size == whole.size + 1
  expect volume_lines(split) == volume_lines(whole)
}

// Each command's name with arguments that it takes, though not at every point in a survey.
const commands: List<(Text, Text)> = [
  ("DESIGN", "0,1 10,1"),
  ("REACH", "a 0 10 0,1 10,1"),
  ("REACH", "b 10 50 0,2 10,2"),
  ("LAYERS", "sand"),
  ("GAP", "50"),
  ("SECTION", "0 0,0 10,0"),
  ("SECTION", "20 0,-1 10,-1"),
  ("SUMMARY", ""),
  ("ORDER", "10"),
  ("END", "now"),
]

// A command, often with another's arguments or none, and with any kind of space around its name.
fn random_line(edit rng: random.Rng) -> Text {
  (name, own) = commands[rng.below(commands.size)]
  arguments = if rng.below(4) == 0 { commands[rng.below(commands.size)].1 } else { own }
  spaces: List<Text> = [" ", "\t", "  "]
  indent = if rng.below(4) == 0 { spaces[rng.below(3)] } else { "" }
  if arguments.is_empty() {
    indent + name
  } else {
    indent + name + spaces[rng.below(3)] + arguments
  }
}

test "refused lines are counted, and change nothing else, in any order of lines" (seed: u64) {
  var rng = random.new(seed), session = Session.new(), refused = 0
  var spared = Session.new()  // This one is only sent the lines that are accepted.
  for _ in 0..60 {
    line = random_line(edit rng)
    reply = model.check_refused_count(edit refused, line, whole_reply(edit session, line))
    if not reply.starts_with("ERR ") { expect reply == whole_reply(edit spared, line) }
  }
}

fn accept(edit session: Session, lines: [Str]) {
  for line in lines { expect whole_reply(edit session, line).ends_with("OK\n") }
}

fn refuse(edit session: Session, line: Str, code: Str) {
  expect whole_reply(edit session, line).starts_with("ERR {code} ")
}

test "layers and names may be at their limits, and a reach may have a layer's name" {
  var session = Session.new()
  refuse(edit session, "LAYERS a 1000 b", "layer_order")
  refuse(edit session, "LAYERS a -1000 b", "layer_order")
  accept(edit session, [
    "LAYERS sand 999.999 abcdefghijklmnopqrstuvwxyz_-0123",
    "GAP 1000",
    "REACH sand 0 10 0,1000 1000,1000",
    "SECTION 0 0,999 1000,999",
    "SECTION 10 0,999 1000,999",
  ])
  expect whole_reply(edit session, "SUMMARY").lines() == [
    "VOLUME sand sand add=9990 remove=0",
    "VOLUME sand abcdefghijklmnopqrstuvwxyz_-0123 add=10 remove=0",
    "SUBTOTAL sand add=10000 remove=0 unsurveyed=0",
    "SITE add=10000 remove=0 unsurveyed=0",
    "REFUSED lines=2",
    "OK",
  ]
}

test "meters may have a sign and an exponent" {
  var session = Session.new()
  accept(edit session, [
    "DESIGN +0,1e0 1e1,+1.0000",
    "LAYERS sand",
    "GAP 5e1",
    "SECTION 0 0,0 10,0",
  ])
  refuse(edit session, "SECTION 1e16 0,0 10,0", "bad_number")
  refuse(edit session, "SECTION 1e15 0,0 10,0", "out_of_range")
  expect whole_reply(edit session, "SECTION 1.5e1 0,0 10,-0").ends_with(
    "\nTOTAL add=150 remove=0 running_add=150 running_remove=0 running_unsurveyed=0\nOK\n"
  )
}

test "a summary rounds up each reach's unsurveyed area" {
  var session = Session.new()
  accept(edit session, ["LAYERS sand", "GAP 50", "REACH a 0 1 0,1 0.4,1", "REACH b 1 2 0,1 0.4,1"])
  expect whole_reply(edit session, "SECTION 2 0,0 1,0").ends_with(" running_unsurveyed=1\nOK\n")
  expect whole_reply(edit session, "SUMMARY").lines() == [
    "VOLUME a sand add=0 remove=0",
    "SUBTOTAL a add=0 remove=0 unsurveyed=1",
    "VOLUME b sand add=0 remove=0",
    "SUBTOTAL b add=0 remove=0 unsurveyed=1",
    "SITE add=0 remove=0 unsurveyed=2",
    "OK",
  ]
}

test "a section that misses the design is accepted, and no volume is carried past it" {
  var session = Session.new()
  accept(edit session, ["DESIGN 0,1 10,1", "LAYERS sand", "GAP 50", "SECTION 0 0,0 10,0"])
  expect whole_reply(edit session, "SECTION 10 20,0 30,0").lines()[1..] == [
    "UNSURVEYED chainage=0..10 offset=0..10",
    "LAYER sand add=0 remove=0 running_add=0 running_remove=0",
    "TOTAL add=0 remove=0 running_add=0 running_remove=0 running_unsurveyed=100",
    "OK",
  ]
  expect whole_reply(edit session, "SECTION 20 0,0 10,0").lines()[1..] == [
    "UNSURVEYED chainage=10..20 offset=0..10",
    "LAYER sand add=0 remove=0 running_add=0 running_remove=0",
    "TOTAL add=0 remove=0 running_add=0 running_remove=0 running_unsurveyed=200",
    "OK",
  ]
  accept(edit session, ["SECTION 30 0,0 10,0"])
  expect whole_reply(edit session, "ORDER 10")
    .ends_with("\nSITE add=100 remove=0 unsurveyed=200 order=110\nOK\n")
}

test "a vertical spike isn't a crossing, but a step to the other side is" {
  var session = Session.new()
  accept(edit session, ["DESIGN 0,0 20,0", "LAYERS sand", "GAP 50"])
  expect whole_reply(edit session, "SECTION 0 0,-1 10,-1 10,2 10,-1 20,-1").lines() == [
    "AREA sand add=20 remove=0",
    "LAYER sand add=0 remove=0 running_add=0 running_remove=0",
    "TOTAL add=0 remove=0 running_add=0 running_remove=0 running_unsurveyed=0",
    "OK",
  ]
  expect whole_reply(edit session, "SECTION 10 0,-1 10,-1 10,2 20,2").lines() == [
    "CROSSING offset=10",
    "AREA sand add=10 remove=20",
    "LAYER sand add=150 remove=100 running_add=150 running_remove=100",
    "TOTAL add=150 remove=100 running_add=150 running_remove=100 running_unsurveyed=0",
    "OK",
  ]
}

test "a reach with several faults is refused for the line's own first" {
  var session = Session.new()
  accept(edit session, ["LAYERS sand", "GAP 50", "REACH a 0 10 0,1 10,1"])
  refuse(edit session, "REACH a 5 20 0,1 10,1", "reach_order")
  refuse(edit session, "REACH a 10 20 0,1 10,1", "same_name")
  accept(edit session, ["SECTION 0 0,0 10,0"])
  refuse(edit session, "REACH a 5 20 0,1 10,1", "already_set")
  refuse(edit session, "REACH a 20 5 0,1 x", "reach_order")
  refuse(edit session, "REACH a 5 20 0,1 x", "bad_point")
  expect whole_reply(edit session, "SUMMARY")
    .ends_with("\nSITE add=0 remove=0 unsurveyed=100\nREFUSED lines=5\nOK\n")
}
