import ./helpers { stays_of, summary }
import ./script { steps_from }

fn found(script: Str) -> List<Text> {
  near_misses(steps_from(script), stays_of(script)).map(summary)
}

test "passing a droplet is one warning, from corner to corner" {
  expect found("Ada starts D2 blue 1\nBo starts A1 red 1\nBo goes RRRRRR")
    == ["touch Bo Ada 2-4 C1"]
}

test "an empty row between two droplets is enough" {
  expect found("Ada starts D3 blue 1\nBo starts A1 red 1\nBo goes RRRRRR") == []
}

test "following one square behind catches the leader's tail" {
  leader = "Ada starts C1 blue 1\nAda goes RRR\nBo starts A1 red 1"
  expect found("{leader}\nBo goes RRR") == ["brush Bo Ada 1-3 B1"]
  expect found("{leader}\nBo goes .RRR") == []
}

test "a planned merge or split is no near miss" {
  expect found("Ada starts B2 blue 1\nBo starts D2 red 1\nAda absorbs Bo\nAda splits R 1/2 Cy")
    == []
}

test "partners that touch before their merge are warned" {
  script = "Ada starts B2 blue 1\nBo starts D2 red 1\nBo goes LR\nAda absorbs Bo"
  expect found(script) == ["touch Bo Ada 1-1 C2"]
}

test "a merge that lands beside a bystander is warned" {
  script =
    "Ada starts B2 blue 1\nBo starts D2 red 1\nCy starts C4 red 1\nAda absorbs Bo\nCy goes .U"
  expect found(script) == ["touch Cy Ada 2-2 C3"]
}

test "droplets that are dispensed side by side are warned until they part" {
  expect found("Ada starts A1 blue 1\nBo starts {each("A1", "B2")} red 1")
    == ["touch Ada Bo 0-0 A1"]
  expect found("Ada starts A1 blue 1\nBo starts B1 red 1\nBo goes ..RR") == ["touch Ada Bo 0-2 A1"]
}

test "meeting twice is two warnings" {
  script = "Ada starts A1 blue 1\nBo starts D1 red 1\nBo goes LLRRLL"
  expect found(script) == ["touch Bo Ada 2-2 B1", "touch Bo Ada 6-6 B1"]
}

test "a Wait isn't a step close behind" {
  expect found("Ada starts C5 blue 2\nAda goes {each("..", ".")}\nBo starts D5 blue 2\nBo goes RR")
    == ["touch Ada Bo 0-0 C5"]
  expect found("Ada starts C5 blue 2\nBo starts D5 blue 2\nBo goes RR") == ["touch Ada Bo 0-0 C5"]
}

test "a waiting droplet that has a neighbor is warned, and isn't the one that's said to come" {
  (ada, bo) = ("Ada starts D2 blue 1\nAda goes ......", "Bo starts A1 red 1\nBo goes RRRRRR")
  expect found(each("{ada}\n{bo}", "{bo}\n{ada}")) == ["touch Bo Ada 2-4 C1"]
}
