import ./helpers { stays_of }

fn listing(script: Str, last: Int) -> List<Text> {
  stays = stays_of(script)
  List.filled_by(last + 1, tick => energized(stays, tick).map(square => square.name()).join(" "))
}

test "a merge energizes the square between, and a split those on either side" {
  script =
    "Ada starts D2 blue 1\nBo starts A2 red 1\nBo goes R\nAda absorbs Bo\nAda splits U 1/2 Cy"
  expect listing(script, 3) == ["A2 D2", "B2 D2", "C2", "C1 C3"]
}

test "a square that two droplets share is listed once" {
  expect listing("Ada starts A1 blue 1\nBo starts B1 red 1\nBo goes L", 1) == ["A1 B1", "A1"]
}
