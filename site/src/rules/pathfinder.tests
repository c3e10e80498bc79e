import ./helpers { run_of }

// The way that Ada, who starts on A1, would take to a square.
fn way_to(goal: Str, others: Str = "") -> Text {
  run = run_of("Ada starts A1 blue 1\n{others}")
  ada = run.stays[0].stop
  path = Terrain(run, ada, run.plan.steps)
    .cheapest_path(ada.square, Square.parse(goal) else panic("no square"))
  path.moves.map(move => move.name[..1].upper_ascii()).join("")
}

test "an open plate is crossed with one turn at most" {
  expect way_to("A1") == ""
  expect way_to("D3") is "RRRDD" | "DDRRR"
}

test "a resting droplet gets a wide berth" {
  expect way_to("G1", others: "Bo starts D1 blue 1") == "DDRRRRRRUU"
}

test "a trail is avoided, unless it's of the same liquid" {
  expect way_to("E1", others: "Bo starts C2 blue 1\nBo goes UDDDDDD") == "RRRR"
  expect way_to("E1", others: "Bo starts C2 red 1\nBo goes UDDDDDD") == "DDDDDDDDRRRRUUUUUUUU"
}

test "a trail is crossed if there's no way around" {
  expect way_to("E1", others: "Bo starts C1 red 1\nBo goes DDDDDDDD") == "RRRR"
}
