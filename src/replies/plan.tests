// What a plan may have, and when each of its lines is accepted.
import ./client { Client, bank_and_quay }

test "sections wait for the whole plan, whose parts come in any order and only once" {
  var client = Client()
  for line in ["GAP 100", "LAYERS sand", "DESIGN 0,1 10,1"] {
    expect client.refusal("SECTION 0 0,0 10,0") == "no_plan"
    expect client.send(line) == "OK\n"
    expect client.refusal(line) == "already_set"
  }

  expect client.ask("AREA", "0 0,0 10,0") == ["sand add=10 remove=0"]
}

test "a summary waits for the whole plan" {
  var client = Client()
  for line in ["REACH a 0 1 0,1 5,1", "GAP 50", "LAYERS all"] {
    expect client.refusal("SUMMARY") == "no_plan"
    expect client.send(line) == "OK\n"
  }

  expect client.send("SUMMARY").ends_with("OK\n")
}

test "reaches come in order, without DESIGN, until a section is accepted" {
  var client = bank_and_quay()
  expect client.refusal("REACH x 90 120 0,1 5,1") == "reach_order"
  expect client.refusal("REACH x 120 120 0,1 5,1") == "reach_order"
  expect client.refusal("REACH bank 100 120 0,1 5,1") == "same_name"
  expect client.refusal("DESIGN 0,1 5,1") == "already_set"
  expect client.refusal("SECTION 0 0,0") == "no_width"
  expect client.refusal("SUMMARY all") == "bad_arguments"
  expect client.send("SUMMARY")
    .ends_with("\nSITE add=0 remove=0 unsurveyed=1700\nREFUSED lines=5\nOK\n")
  expect client.send("REACH x 100 120 0,1 5,1") == "OK\n"
  expect client.send("SUMMARY")
    .ends_with("\nSITE add=0 remove=0 unsurveyed=1800\nREFUSED lines=5\nOK\n")
  client.accept(["SECTION 0 0,0 5,0"])
  expect client.refusal("REACH y 120 130 0,1 5,1") == "already_set"

  var uniform = Client(["DESIGN 0,1 5,1"])
  expect uniform.refusal("REACH x 0 10 0,1 5,1") == "already_set"
}

test "a reach with several faults is refused for the line's own first" {
  var client = Client(["LAYERS sand", "GAP 50", "REACH a 0 10 0,1 10,1"])
  expect client.refusal("REACH a 5 20 0,1 10,1") == "reach_order"
  expect client.refusal("REACH a 10 20 0,1 10,1") == "same_name"
  client.accept(["SECTION 0 0,0 10,0"])
  expect client.refusal("REACH a 5 20 0,1 10,1") == "already_set"
  expect client.refusal("REACH a 20 5 0,1 x") == "reach_order"
  expect client.refusal("REACH a 5 20 0,1 x") == "bad_point"
  expect client.send("SUMMARY")
    .ends_with("\nSITE add=0 remove=0 unsurveyed=100\nREFUSED lines=5\nOK\n")
}

test "layers and names may be at their limits, and a reach may have a layer's name" {
  var client = Client()
  expect client.refusal("LAYERS a 1000 b") == "layer_order"
  expect client.refusal("LAYERS a -1000 b") == "layer_order"
  client.accept([
    "LAYERS sand 999.999 abcdefghijklmnopqrstuvwxyz_-0123",
    "GAP 1000",
    "REACH sand 0 10 0,1000 1000,1000",
    "SECTION 0 0,999 1000,999",
    "SECTION 10 0,999 1000,999",
  ])
  expect client.send("SUMMARY").lines() == [
    "VOLUME sand sand add=9990 remove=0",
    "VOLUME sand abcdefghijklmnopqrstuvwxyz_-0123 add=10 remove=0",
    "SUBTOTAL sand add=10000 remove=0 unsurveyed=0",
    "SITE add=10000 remove=0 unsurveyed=0",
    "REFUSED lines=2",
    "OK",
  ]
}

test "meters may have a sign and an exponent" {
  var client = Client(["DESIGN +0,1e0 1e1,+1.0000", "LAYERS sand", "GAP 5e1", "SECTION 0 0,0 10,0"])
  expect client.refusal("SECTION 1e16 0,0 10,0") == "bad_number"
  expect client.refusal("SECTION 1e15 0,0 10,0") == "out_of_range"
  expect client.send("SECTION 1.5e1 0,0 10,-0").ends_with(
    "\nTOTAL add=150 remove=0 running_add=150 running_remove=0 running_unsurveyed=0\nOK\n"
  )
}
