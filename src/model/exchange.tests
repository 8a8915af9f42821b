// Sends a whole random survey, with mistakes mixed in, and has every reply checked.
import random
import ./check { Sums }
import ./draw {
  Setting, Site, random_length, random_plan, random_profile, random_section, reach_line,
  section_line, setting_line,
}
import ./figures { Model, Reach, Section }
import ./text { meters, points_text, short }

// `send` gives the server a line, and returns its reply.
pub fn check_random_survey(seed: u64, site: Site, send: fn(Str) -> Text) {
  var refused = 0
  send_survey(seed, site, line => check.refused_count(edit refused, line, send(line)))
}

fn send_survey(seed: u64, site: Site, send: fn(Str) -> Text) {
  var rng = random.new(seed), model = random_plan(edit rng, site)
  send_plan(model, edit rng, site, send)

  var previous = Section {}, sums = Sums()
  for _ in 0..8 {
    if rng.below(2) == 0 { send_order_and_summary(model, edit rng, sums, send) }
    section = random_section(edit rng, site, model, max(previous.chainage, site.start))
    patches = model.add_stretch(previous, section)
    previous = section
    check.section_reply(model, send(section_line(section)), section, patches, edit sums)

    for _ in 0..rng.below(3) {
      send_mistake_after_section(edit rng, site, section.chainage, send)
    }
  }

  send_order_and_summary(model, edit rng, sums, send)
}

// Sends the plan's lines in any order, with lines that have to be refused between them.
fn send_plan(model: Model, edit rng: random.Rng, site: Site, send: fn(Str) -> Text) {
  other_plan = random_plan(edit rng, site)
  var settings: List<Setting> = [:layers, :gap] + model.reaches.map(_ => Setting.design)
  rng.shuffle(edit settings)

  var sent = Set<Setting>(), reaches_sent = 0
  for setting in settings {
    send_malformed_line(edit rng, site, 0.0, send)
    if sent.size < Setting.all.size {
      expect_refusal("SECTION 0 {points_text(model.reaches[0].design)}", "no_plan", send)
      expect_refusal("SUMMARY", "no_plan", send)
      expect_refusal("ORDER 10", "no_plan", send)
    } else {
      so_far = Model { ..model, reaches: model.reaches[..reaches_sent] }
      send_order_and_summary(so_far, edit rng, Sums(), send)
    }

    if setting is :design and not model.is_uniform {
      send_reach(model.reaches[reaches_sent], send)
      reaches_sent += 1
    } else {
      expect send(setting_line(model, setting)) == "OK\n"
      if setting is :design { expect_refusal(late_reach, "already_set", send) }
    }

    sent.add(setting)
    expect_refusal(setting_line(other_plan, setting), "already_set", send)
  }
}

// Sends a reach, and then two that can't follow it.
fn send_reach(reach: Reach, send: fn(Str) -> Text) {
  expect send(reach_line(reach)) == "OK\n"
  later = Reach { ..reach, from: reach.to, to: reach.to + 1.0 }
  expect_refusal(reach_line(later), "same_name", send)
  expect_refusal(
    reach_line(Reach { ..later, name: "x", from: reach.to - 1.0 }),
    "reach_order",
    send,
  )
}

// Asks for an order and then a summary, which would show if the order had changed anything.
fn send_order_and_summary(model: Model, edit rng: random.Rng, sums: Sums, send: fn(Str) -> Text) {
  percent = if rng.below(4) == 0 {
    [0, 1, 50_000, 100_000][rng.below(4)]
  } else {
    rng.below(100_000)
  }

  reply = send("ORDER {short(F64(percent))}")
  summary = send("SUMMARY")
  check.summary_reply(model, summary, sums)
  check.order_reply(reply, summary, percent)
}

const late_reach = "REACH late 9999999 10000000 0,0 1,0"

// Sends a line that's malformed, or that comes too late after a section at `chainage`.
fn send_mistake_after_section(
  edit rng: random.Rng,
  site: Site,
  chainage: F64,
  send: fn(Str) -> Text,
) {
  distance = random_length(edit rng, 3, site.along)
  match rng.below(4) {
    0 => send_malformed_line(edit rng, site, chainage + distance, send)
    1 => {
      other_plan = random_plan(edit rng, site)
      expect_refusal(setting_line(other_plan, Setting.all[rng.below(3)]), "already_set", send)
    }
    2 => expect_refusal(late_reach, "already_set", send)
    else => {
      line = "SECTION {meters(chainage - distance)} {points_text(random_profile(edit rng, site))}"
      expect_refusal(line, "chainage_order", send)
    }
  }
}

// Sends a line that's wrong in itself, whatever came before. Most of these are good until their
// last word, so a server that had begun on one would show it.
fn send_malformed_line(edit rng: random.Rng, site: Site, chainage: F64, send: fn(Str) -> Text) {
  points = points_text(random_profile(edit rng, site))
  start = match rng.below(4) {
    0 => "DESIGN"
    1 => "REACH late 9999999 10000000"
    else => "SECTION {meters(chainage)}"
  }

  lines: List<(Text, Text)> = [
    ("{start} {points} 100000", "bad_point"),
    ("{start} {points} 100000,deep", "bad_number"),
    ("{start} {points} 100000,0.0001", "bad_number"),
    ("{start} {points} 100000,1000.001", "out_of_range"),
    ("{start} {points} -100000,0", "offset_order"),
    ("{start} 5,0 5,1", "no_width"),
    ("SECTION 10000000.001 {points}", "out_of_range"),
    ("LAYERS sand 1 rock 1 soil", "layer_order"),
    ("LAYERS sand 1 sand", "same_name"),
    ("LAYERS sand 1 2", "bad_name"),
    ("GAP 0", "out_of_range"),
    ("GAP 5 5", "bad_arguments"),
    ("REACH late 0", "bad_arguments"),
    ("REACH late 10000000 10000000 {points}", "reach_order"),
    ("SUMMARY all", "bad_arguments"),
    ("ORDER 10 20", "bad_arguments"),
    ("ORDER 10%", "bad_number"),
    ("ORDER 100.001", "out_of_range"),
    ("END now", "bad_arguments"),
  ]
  (line, code) = lines[rng.below(lines.size)]
  expect_refusal(line, code, send)
}

// Sends a line that has to be refused. The model's figures never hear of it.
fn expect_refusal(line: Str, code: Str, send: fn(Str) -> Text) {
  reply = send(line)
  expect reply.starts_with("ERR {code} ") and reply.lines().size == 1
}
