// These tests send lines, and look at the replies as a client would get them.

fn Session.send(edit self, line: Str) -> Text {
  var reply = @run(command.parse(line))
  while @is_replying() { reply.add(@resume()) }
  reply
}

fn start(design: Str, layers: Str = "sand", gap: Str = "100") -> Session {
  var session = Session.new()
  for line in ["DESIGN {design}", "LAYERS {layers}", "GAP {gap}"] {
    expect session.send(line) == "OK\n"
  }

  session
}

// Sends a section, and returns the reply's lines of one kind, without their first word.
fn Session.ask(edit self, kind: Str, section: Str) -> List<Text> {
  @send("SECTION {section}")
    .lines()
    .filter_map(line => line.strip_prefix("{kind} ").map(rest => "{rest}"))
}

test "sections wait for the whole plan, whose parts come in any order and only once" {
  var session = Session.new()
  for line in ["GAP 100", "LAYERS sand", "DESIGN 0,1 10,1"] {
    expect session.send("SECTION 0 0,0 10,0") fails :no_plan
    expect session.send(line) == "OK\n"
    expect session.send(line) fails :already_set
  }

  expect session.ask("AREA", "0 0,0 10,0") == ["sand add=10 remove=0"]
}

test "each section has to be further along than the last" {
  var session = start("0,1 10,1")
  _ = session.send("SECTION -5 0,0 10,0")
  expect session.send("SECTION -5 0,0 10,0") fails :chainage_order
  expect session.send("SECTION -6 0,0 10,0") fails :chainage_order
  expect session.send("SECTION -4.999 0,0 10,0").ends_with("OK\n")
}

test "areas follow the bends in both profiles, and are split by layer" {
  var session = start("0,4 60,4 100,-6", layers: "sand 0 topping")
  expect session.ask("AREA", "0 0,-2 50,-4 100,-4")
    == ["sand add=286 remove=8", "topping add=272 remove=0"]
}

test "a seawall and a ledge are vertical steps" {
  var session = start("0,3 10,3 10,-5 20,-5")
  expect session.ask("AREA", "0 0,0 15,0 15,-6 20,-6") == ["sand add=35 remove=25"]
}

test "only ground that's both surveyed and under the design has an area" {
  var session = start("0,1 100,1", gap: "30")
  expect session.ask("AREA", "0 -20,2 10,-1") == ["sand add=15 remove=0"]
  expect session.ask("AREA", "1 0,0 30,0 70,0 100,0") == ["sand add=60 remove=0"]
  expect session.ask("AREA", "2 100,0 120,0") == ["sand add=0 remove=0"]
}

// Sends a section, and returns the cubic meters to add and to remove since the one before.
fn Session.stretch_to(edit self, section: Str) -> Text {
  @ask("TOTAL", section)[0].cut_text(" running_").0
}

test "neighboring sections are averaged into volumes, with running totals by layer" {
  var session = start("0,2 10,2", layers: "sand 0 topping")
  expect session.stretch_to("100 0,-3 10,-3") == "add=0 remove=0"
  expect session.stretch_to("120 0,-1 10,-1") == "add=800 remove=0"
  expect session.ask("LAYER", "130 0,5 10,5") == [
    "sand add=50 remove=0 running_add=450 running_remove=0",
    "topping add=100 remove=150 running_add=500 running_remove=150",
  ]
}

test "a total is the sum of its layers, even when each is rounded the same way" {
  var session = start("0,1.2 1,1.2", layers: "a 0.4 b 0.8 c")
  _ = session.send("SECTION 0 0,0 1,0")
  expect session.stretch_to("1 0,0 1,0") == "add=0 remove=0"
  expect session.stretch_to("2 0,0 1,0") == "add=3 remove=0"
}

test "sections may be exactly the limit apart, and the survey resumes after a wider gap" {
  var session = start("0,1 10,1", gap: "50")
  _ = session.send("SECTION 0 0,0 10,0")
  expect session.stretch_to("50 0,0 10,0") == "add=500 remove=0"
  expect session.stretch_to("100.001 0,-1 10,-1") == "add=0 remove=0"
  expect session.stretch_to("110.001 0,-1 10,-1") == "add=200 remove=0"
}

test "a short section limits the volume on both its sides to the offsets that it covers" {
  var session = start("0,1 100,1")
  _ = session.send("SECTION 0 0,0 100,0")
  expect session.stretch_to("10 0,0 40,0") == "add=400 remove=0"
  expect session.stretch_to("20 30,0 100,0") == "add=100 remove=0"
  expect session.stretch_to("30 0,0 30,0") == "add=0 remove=0"
}

test "the largest site doesn't overflow" {
  var session = start("-100000,1000 100000,1000", gap: "20000000")
  _ = session.send("SECTION -10000000 -100000,-1000 100000,-1000")
  expect session.stretch_to("10000000 -100000,-1000 100000,-1000")
    == "add=8000000000000000 remove=0"
}

test "a wide gap leaves the whole width of the design unsurveyed" {
  var session = start("-10,1 10,1", gap: "50")
  expect session.ask("UNSURVEYED", "0 -10,0 10,0") == []
  expect session.ask("UNSURVEYED", "50 -10,0 10,0") == []
  expect session.ask("UNSURVEYED", "100.5 -10,0 10,0") == ["chainage=50..100.5 offset=-10..10"]
  expect session.ask("TOTAL", "101.5 -10,0 10,0")
    == ["add=20 remove=0 running_add=1020 running_remove=0 running_unsurveyed=1010"]
}

test "a hole or a short end in a section is unsurveyed on both its sides" {
  var session = start("0,1 60,1", gap: "20")
  whole = "0,0 20,0 40,0 60,0"
  _ = session.send("SECTION 0 {whole}")
  expect session.ask("UNSURVEYED", "10 0,0 10,0 40,0 55,0")
    == ["chainage=0..10 offset=10..40", "chainage=0..10 offset=55..60"]
  expect session.ask("UNSURVEYED", "20 {whole}")
    == ["chainage=10..20 offset=10..40", "chainage=10..20 offset=55..60"]
  expect session.ask("UNSURVEYED", "30 {whole}") == []
}

test "the smallest unsurveyed patch shows in the total" {
  var session = start("0,1 10,1")
  _ = session.send("SECTION 0 0,0 10,0")
  expect session.ask("TOTAL", "0.001 0.001,0 10,0")[0].ends_with(" running_unsurveyed=1")
}

test "a crossing is where the ground changes sides, and touching the design isn't one" {
  var session = start("-50,0 50,0", gap: "20")
  expect session.ask("CROSSING", "0 -10,-2 0,1 10,-1") == ["offset=-3.333", "offset=5"]
  expect session.ask("CROSSING", "1 0,-1 10,0 20,1") == ["offset=10"]
  expect session.ask("CROSSING", "2 0,-1 10,0 20,-1") == []
  expect session.ask("CROSSING", "3 0,0 10,1 20,0") == []
  expect session.ask("CROSSING", "4 0,-1 10,0 20,0 30,1") == ["offset=20"]
}

test "the ground can cross at a wall, but not in a hole in the survey" {
  var session = start("0,3 10,3 10,-5 60,-5", gap: "20")
  expect session.ask("CROSSING", "0 0,0 20,0 50,-9 60,-9") == ["offset=10"]
}

test "a crossing is on the nearest millimeter, even where the lines are nearly parallel" {
  var session = start("0,0 90000,0.001", gap: "90000")
  expect session.ask("CROSSING", "0 30000,0 60000,0.001") == ["offset=45000"]

  // The ground dips under the design by much less than a nanometer.
  expect session.ask("CROSSING", "1 0,0.001 0.001,0 10,0.001") == ["offset=0.001", "offset=0.001"]
}

test "a crossing that's halfway between two millimeters rounds up" {
  var session = start("0,0 3,1")
  expect session.ask("CROSSING", "0 1,0.333 1.001,0.334") == ["offset=1.001"]
}

test "ground that's built to a sloping design needs no work, wherever it was measured" {
  var session = start("0,0 21,-7")
  _ = session.send("SECTION 0 0,0 0.003,-0.001 6,-2 21,-7")
  expect session.send("SECTION 100 -3,1 9,-3 24,-8").lines() == [
    "AREA sand add=0 remove=0",
    "LAYER sand add=0 remove=0 running_add=0 running_remove=0",
    "TOTAL add=0 remove=0 running_add=0 running_remove=0 running_unsurveyed=0",
    "OK",
  ]
}

fn start_with(plan: [Str]) -> Session {
  var session = Session.new()
  for line in plan { expect session.send(line) == "OK\n" }

  session
}

fn bank_and_quay() -> Session {
  start_with([
    "LAYERS sand 0 topping",
    "GAP 50",
    "REACH bank 0 30 0,2 10,2",
    "REACH quay 30 100 0,4 20,4",
  ])
}

test "a stretch in two reaches is measured against each one's design" {
  var session = bank_and_quay()
  expect session.send("SECTION 10 0,-2 20,-2").lines() == [
    "AREA sand add=20 remove=0",
    "AREA topping add=20 remove=0",
    "UNSURVEYED chainage=0..10 offset=0..10",
    "LAYER sand add=0 remove=0 running_add=0 running_remove=0",
    "LAYER topping add=0 remove=0 running_add=0 running_remove=0",
    "TOTAL add=0 remove=0 running_add=0 running_remove=0 running_unsurveyed=100",
    "OK",
  ]
  expect session.send("SECTION 50 0,-4 20,-4").lines() == [
    "AREA sand add=80 remove=0",
    "AREA topping add=80 remove=0",
    "LAYER sand add=1800 remove=0 running_add=1800 running_remove=0",
    "LAYER topping add=2000 remove=0 running_add=2000 running_remove=0",
    "TOTAL add=3800 remove=0 running_add=3800 running_remove=0 running_unsurveyed=100",
    "OK",
  ]
}

test "the gap limit is on the distance between the sections, however short the parts" {
  var session = bank_and_quay()
  _ = session.send("SECTION 0 0,-2 20,-2")
  expect session.send("SECTION 60 0,-4 20,-4").lines()[2..] == [
    "UNSURVEYED chainage=0..30 offset=0..10",
    "UNSURVEYED chainage=30..60 offset=0..20",
    "LAYER sand add=0 remove=0 running_add=0 running_remove=0",
    "LAYER topping add=0 remove=0 running_add=0 running_remove=0",
    "TOTAL add=0 remove=0 running_add=0 running_remove=0 running_unsurveyed=900",
    "OK",
  ]
}

test "a section may be wide enough for its own reach, and too short for the next" {
  var session = bank_and_quay()
  _ = session.send("SECTION 0 0,-2 15,-2")
  expect session.send("SECTION 50 0,-4 20,-4").lines()[2..] == [
    "UNSURVEYED chainage=30..50 offset=15..20",
    "LAYER sand add=1800 remove=0 running_add=1800 running_remove=0",
    "LAYER topping add=1800 remove=0 running_add=1800 running_remove=0",
    "TOTAL add=3600 remove=0 running_add=3600 running_remove=0 running_unsurveyed=100",
    "OK",
  ]
}

test "where two reaches meet, a section shows the later, and ends a stretch in the earlier" {
  var session = bank_and_quay()
  expect session.ask("UNSURVEYED", "0 0,-2 20,-2") == []
  expect session.send("SECTION 30 0,-2 20,-2").lines() == [
    "AREA sand add=40 remove=0",
    "AREA topping add=80 remove=0",
    "LAYER sand add=600 remove=0 running_add=600 running_remove=0",
    "LAYER topping add=600 remove=0 running_add=600 running_remove=0",
    "TOTAL add=1200 remove=0 running_add=1200 running_remove=0 running_unsurveyed=0",
    "OK",
  ]
}

test "shore outside the reaches counts for nothing, but a section there is still a neighbor" {
  var session =
    start_with(["REACH fill 0 10 0,1 10,1", "REACH cut 20 30 0,-1 10,-1", "LAYERS all", "GAP 50"])
  expect session.ask("AREA", "-5 0,0 10,0") == ["all add=0 remove=0"]
  expect session.send("SECTION 30 0,0 10,0").lines() == [
    "AREA all add=0 remove=10",
    "LAYER all add=100 remove=100 running_add=100 running_remove=100",
    "TOTAL add=100 remove=100 running_add=100 running_remove=100 running_unsurveyed=0",
    "OK",
  ]
  expect session.ask("CROSSING", "31 0,-5 10,5") == []
}

test "a first section lists every part before it, and patches aren't joined across reaches" {
  var session = start_with(["REACH a 0 1 0,1 5,1", "REACH b 1 2 0,1 5,1", "LAYERS all", "GAP 50"])
  expect session.ask("UNSURVEYED", "3 0,0 5,0")
    == ["chainage=0..1 offset=0..5", "chainage=1..2 offset=0..5"]
}

test "reaches come in order, without DESIGN, until a section is accepted" {
  var session = bank_and_quay()
  expect session.send("REACH x 90 120 0,1 5,1") fails :reach_order
  expect session.send("REACH x 120 120 0,1 5,1") fails :reach_order
  expect session.send("REACH bank 100 120 0,1 5,1") fails :same_name
  expect session.send("DESIGN 0,1 5,1") fails :already_set
  expect session.send("SECTION 0 0,0") fails :no_width
  expect session.send("SUMMARY all") fails :bad_arguments
  expect session.send("SUMMARY").ends_with("\nSITE add=0 remove=0 unsurveyed=1700\nOK\n")
  expect session.send("REACH x 100 120 0,1 5,1") == "OK\n"
  expect session.send("SUMMARY").ends_with("\nSITE add=0 remove=0 unsurveyed=1800\nOK\n")
  _ = session.send("SECTION 0 0,0 5,0")
  expect session.send("REACH y 120 130 0,1 5,1") fails :already_set

  var uniform = start_with(["DESIGN 0,1 5,1"])
  expect uniform.send("REACH x 0 10 0,1 5,1") fails :already_set
}

test "a summary waits for the whole plan" {
  var session = Session.new()
  for line in ["REACH a 0 1 0,1 5,1", "GAP 50", "LAYERS all"] {
    expect session.send("SUMMARY") fails :no_plan
    expect session.send(line) == "OK\n"
  }

  expect session.send("SUMMARY").ends_with("OK\n")
}

test "a summary has each reach's volumes and what's left of it, and changes nothing" {
  var session = bank_and_quay()
  _ = session.send("SECTION 10 0,-2 20,-2")
  _ = session.send("SECTION 50 0,-4 20,-4")
  for _ in 0..2 {
    expect session.send("SUMMARY").lines() == [
      "VOLUME bank sand add=600 remove=0",
      "VOLUME bank topping add=400 remove=0",
      "SUBTOTAL bank add=1000 remove=0 unsurveyed=100",
      "VOLUME quay sand add=1200 remove=0",
      "VOLUME quay topping add=1600 remove=0",
      "SUBTOTAL quay add=2800 remove=0 unsurveyed=1000",
      "SITE add=3800 remove=0 unsurveyed=1100",
      "OK",
    ]
  }
}

test "the reaches' volumes are rounded so that they add up to the running volume" {
  var session = start_with([
    "REACH a 0 1 0,0.4 1,0.4",
    "REACH b 1 2 0,0.4 1,0.4",
    "REACH c 2 3 0,0.4 1,0.4",
    "LAYERS all",
    "GAP 5",
  ])
  _ = session.send("SECTION 0 0,0 1,0")
  _ = session.send("SECTION 3 0,0 1,0")
  expect session.send("SUMMARY").lines().filter(line => not line.starts_with("SUBTOTAL ")) == [
    "VOLUME a all add=0 remove=0",
    "VOLUME b all add=1 remove=0",
    "VOLUME c all add=0 remove=0",
    "SITE add=1 remove=0 unsurveyed=0",
    "OK",
  ]
}

test "with DESIGN, a summary has one reach, from the first section to the last" {
  var session = start("0,4 60,4 100,-6", layers: "sand 0 topping", gap: "50")
  for section in ["0 0,-2 50,-4 100,-4", "25 0,-3 50,-5 100,-2"] {
    expect session.send("SUMMARY").contains("\nSUBTOTAL design add=0 remove=0 unsurveyed=0\n")
    _ = session.send("SECTION {section}")
  }

  _ = session.send("SECTION 100 0,-3 50,-5 100,-7")
  expect session.send("SUMMARY").lines() == [
    "VOLUME design sand add=7685 remove=423",
    "VOLUME design topping add=6800 remove=0",
    "SUBTOTAL design add=14485 remove=423 unsurveyed=7500",
    "SITE add=14485 remove=423 unsurveyed=7500",
    "OK",
  ]
}

test "the largest reach doesn't overflow" {
  var session = start_with([
    "REACH all -10000000 10000000 -100000,1000 100000,1000",
    "LAYERS sand",
    "GAP 20000000",
  ])
  expect session.send("SUMMARY").contains("\nSITE add=0 remove=0 unsurveyed=4000000000000\n")
  _ = session.send("SECTION -10000000 -100000,-1000 100000,-1000")
  _ = session.send("SECTION 10000000 -100000,-1000 100000,-1000")
  expect session.send("SUMMARY").contains("\nSITE add=8000000000000000 remove=0 unsurveyed=0\n")
  expect session.orders("100") == List.filled(3, 16_000_000_000_000_000)
}

fn surveyed_bank_and_quay() -> Session {
  var session = bank_and_quay()
  _ = session.send("SECTION 10 0,-2 20,-2")
  _ = session.send("SECTION 50 0,-4 20,-4")
  session
}

// Sends ORDER, and returns the order on each line of its reply.
fn Session.orders(edit self, percent: Str) -> List<Int> {
  @send("ORDER {percent}").lines().filter_map(line => (try line.cut_text(" order=").1).to_int())
}

test "an order is the summary, with the percentage on top of each line's volume to add" {
  var session = surveyed_bank_and_quay()
  expect session.send("ORDER 10").lines() == [
    "VOLUME bank sand add=600 remove=0 order=660",
    "VOLUME bank topping add=400 remove=0 order=440",
    "SUBTOTAL bank add=1000 remove=0 unsurveyed=100 order=1100",
    "VOLUME quay sand add=1200 remove=0 order=1320",
    "VOLUME quay topping add=1600 remove=0 order=1760",
    "SUBTOTAL quay add=2800 remove=0 unsurveyed=1000 order=3080",
    "SITE add=3800 remove=0 unsurveyed=1100 order=4180",
    "OK",
  ]
}

test "a percentage applies to one reply, and isn't remembered" {
  var session = surveyed_bank_and_quay()
  summary = session.send("SUMMARY")
  expect session.orders("12.5") == [675, 450, 1125, 1350, 1800, 3150, 4275]
  expect session.orders("100") == [1200, 800, 2000, 2400, 3200, 5600, 7600]
  expect session.orders("0") == [600, 400, 1000, 1200, 1600, 2800, 3800]
  expect session.send("SUMMARY") == summary
  expect not summary.contains("order")
}

test "nothing is ordered for a reach with nothing to add" {
  var session =
    start_with(["REACH fill 0 10 0,1 10,1", "REACH cut 20 30 0,-1 10,-1", "LAYERS all", "GAP 50"])
  _ = session.send("SECTION -5 0,0 10,0")
  _ = session.send("SECTION 30 0,0 10,0")
  expect session.send("ORDER 15").lines() == [
    "VOLUME fill all add=100 remove=0 order=115",
    "SUBTOTAL fill add=100 remove=0 unsurveyed=0 order=115",
    "VOLUME cut all add=0 remove=100 order=0",
    "SUBTOTAL cut add=0 remove=100 unsurveyed=0 order=0",
    "SITE add=100 remove=100 unsurveyed=0 order=115",
    "OK",
  ]
}

test "with DESIGN, the site's order is rounded up, and the survey carries on" {
  var session = start("0,1 10,1", gap: "50")
  _ = session.send("SECTION 0 0,0 10,0")
  _ = session.send("SECTION 10 0,0 10,0")
  expect session.send("ORDER 7").contains("\nSITE add=100 remove=0 unsurveyed=0 order=107\n")
  expect session.send("ORDER 7.001").contains("\nSITE add=100 remove=0 unsurveyed=0 order=108\n")
  expect session.ask("TOTAL", "20 0,0 10,0")
    == ["add=100 remove=0 running_add=200 running_remove=0 running_unsurveyed=0"]
}

test "before any section, there's nothing to order, and more reaches may still come" {
  var session = bank_and_quay()
  expect session.orders("10") == List.filled(7, 0)
  expect session.send("ORDER 10").ends_with("\nSITE add=0 remove=0 unsurveyed=1700 order=0\nOK\n")
  expect session.send("REACH x 100 120 0,1 5,1") == "OK\n"
}
