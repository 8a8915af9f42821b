// What a client is told when a line is refused, and afterward.
import ./client { Client }

test "a refused order says why, and leaves the connection open" {
  var client = Client()
  expect client.send("ORDER 10")
    == "ERR no_plan send DESIGN or REACH, LAYERS and GAP before SECTION, SUMMARY or ORDER\n"
  expect client.refusal("ORDER 101") == "out_of_range"
  client.accept(["LAYERS sand 0 topping", "GAP 50"])
  client.accept(["REACH bank 0 30 0,2 10,2", "REACH quay 30 100 0,4 20,4"])
  expect client.refusal("ORDER") == "bad_arguments"
  expect client.refusal("ORDER 10 20") == "bad_arguments"
  expect client.send("ORDER 10%")
    == "ERR bad_number a number has at most three decimal places, and no unit or % sign\n"
  expect client.refusal("ORDER 1.0005") == "bad_number"
  expect client.refusal("ORDER -1") == "out_of_range"
  expect client.refusal("ORDER 100.001") == "out_of_range"
  expect client.refusal("SUMMARY 10") == "bad_arguments"
  expect client.send("ORDER 10").ends_with(" order=0\nOK\n")
}

test "an order says that a section was refused, and keeps its figures" {
  start = ["DESIGN 0,0 10,0", "LAYERS sand", "GAP 50", "SECTION 0 0,-1 10,-1"]
  var client = Client(start)
  expect client.refusal("SECTION 25 0,-10.0001 10,-10") == "bad_number"
  expect client.send("SECTION 50 0,-1 10,-1").lines() == [
    "AREA sand add=10 remove=0",
    "LAYER sand add=500 remove=0 running_add=500 running_remove=0",
    "TOTAL add=500 remove=0 running_add=500 running_remove=0 running_unsurveyed=0",
    "OK",
  ]
  expect client.send("ORDER 10").lines() == [
    "VOLUME design sand add=500 remove=0 order=550",
    "SUBTOTAL design add=500 remove=0 unsurveyed=0 order=550",
    "SITE add=500 remove=0 unsurveyed=0 order=550",
    "REFUSED lines=1",
    "OK",
  ]

  var careful = Client(start)
  careful.accept(["SECTION 25 0,-10 10,-10", "SECTION 50 0,-1 10,-1"])
  expect careful.send("ORDER 10")
    .ends_with("\nSITE add=2750 remove=0 unsurveyed=0 order=3025\nOK\n")
}

test "a summary says that a reach was refused, even if it was then corrected" {
  is_corrected = each(false, true)
  var client = Client(["LAYERS sand", "GAP 50", "REACH a 0 10 0,0 10,0"])
  expect client.refusal("REACH b 9.999 50 0,0 10,0") == "reach_order"
  if is_corrected { client.accept(["REACH b 10 50 0,0 10,0"]) }
  client.accept(["SECTION 0 0,-1 10,-1", "SECTION 50 0,-1 10,-1"])
  add = if is_corrected { 500 } else { 100 }
  expect client.send("SUMMARY")
    .ends_with("\nSITE add={add} remove=0 unsurveyed=0\nREFUSED lines=1\nOK\n")
}
