import ./droplet { name_of }
import ./helpers { stops_of }

fn describe(stop: Stop) -> Text {
  "{name_of(stop.droplet)} {stop.square.name()} {stop.mixture.volume.text()}"
}

test "droplets meet in the middle to merge, and both step away to split" {
  stops = stops_of("""
    Ada starts A2 blue 2
    Bo starts D2 red 3
    Ada goes R.
    Ada absorbs Bo
    Ada splits D 1/4 Cy
    """)
  expect stops.map(describe)
    == ["Ada A2 2", "Bo D2 3", "Ada B2 2", "Ada B2 2", "Ada C2 5", "Ada C1 15/4", "Cy C3 5/4"]
  expect stops[4].sources == [3, 1] and stops[6].sources == [4]
  expect stops.filter(stop => stop.ended_by is none).map(describe) == ["Ada C1 15/4", "Cy C3 5/4"]
}

test "nothing can leave the plate" {
  expect stops_of("Ada starts Q1 blue 1") fails Fault.off_plate(0)
  expect stops_of("Ada starts P9 blue 1\nAda goes {each("R", "D")}") fails Fault.off_plate(0)
  expect stops_of("Ada starts A2 blue 1\nAda splits {each("L", "R")} 1/2 Bo") fails Fault.off_plate(
    0
  )
}

test "a merge needs one square between the two, in a straight line" {
  script =
    "Ada starts B2 blue 1\nBo starts {each("B2", "C2", "D3", "D4", "E2")} red 1\nAda absorbs Bo"
  expect stops_of(script) fails Fault.not_lined_up(0, 1)
}

test "a droplet has to be on the plate to take a step" {
  merged = "Ada starts B2 blue 1\nBo starts D2 red 1\nAda absorbs Bo"
  expect stops_of("Bo goes R") fails Fault.absent(1)
  expect stops_of("{merged}\nBo goes R") fails Fault.absent(1)
  expect stops_of("{merged}\nAda absorbs Ada") fails Fault.absent(0)
}

test "a name is used only once" {
  expect stops_of("Ada starts B2 blue 1\nAda starts F2 red 1") fails Fault.name_taken(0)
  expect stops_of("Ada starts B2 blue 1\nAda splits R 1/2 Ada") fails Fault.name_taken(0)
}

test "a plan has a limit on its steps" {
  expect stops_of("Ada starts B2 blue 1\nAda goes {".".repeat(599)}").size == 600
  expect stops_of("Ada starts B2 blue 1\nAda goes {".".repeat(600)}") fails Fault.too_many_steps
}

test "after step 0, a droplet can only come on at an edge" {
  expect stops_of("Ada starts {each("A5", "P5", "H1", "H9", "P9")} blue 1 at 3").size == 1
  expect stops_of(
    "Ada starts {each("B5", "O5", "H2", "H8")} blue 1 at 1"
  ) fails Fault.starts_off_edge(0)
}

test "a droplet drains from an edge, and after that its name is neither present nor free" {
  drained = "Ada starts B5 blue 1\nAda goes L\nAda drains"
  expect stops_of(drained).map(stop => stop.ended_by) == [some(1), some(2)]
  expect stops_of("Ada starts B5 blue 1\nAda drains") fails Fault.drains_off_edge(0)
  expect stops_of("{drained}\nAda {each("goes R", "goes .", "drains")}") fails Fault.absent(0)
  expect stops_of("{drained}\nAda starts A1 red 1") fails Fault.name_taken(0)
}

test "a wash never merges or splits" {
  mixing = each("Ada absorbs Bo", "Bo absorbs Ada", "Bo splits U 1/2 Cy")
  expect stops_of(
    "Ada starts B2 blue 1\nBo starts E2 wash 1\nBo goes L.\n{mixing}"
  ) fails Fault.mixes_wash(1)
}
