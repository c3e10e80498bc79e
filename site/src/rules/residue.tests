import ./helpers { stays_of, summary }
import ./script { steps_from }

fn found(script: Str) -> List<Text> { crossings(steps_from(script), stays_of(script)).map(summary) }

const trail = "Ada starts C1 blue 1\nAda goes DDDD"

test "the droplet that comes second is the one that's warned" {
  expect found("{trail}\nBo starts A2 red 1\nBo goes ...RRRR") == ["residue Bo Ada 5-5 C2"]
  expect found("{trail}\nBo starts B4 red 1\nBo goes RRR") == ["residue Ada Bo 3-3 C4"]
}

test "following a trail is one warning" {
  expect found("{trail}\nBo starts A1 red 1\nBo goes ..RRDD") == ["residue Bo Ada 4-6 C1"]
}

test "a droplet's own trail is harmless, and so is one of the same liquid" {
  expect found("{trail}\nAda goes UUU") == []
  expect found("{trail}\nBo starts A2 blue 5\nBo goes ...RRRR") == []
}

test "the same reagents in other proportions are not the same liquid" {
  script = "{trail}\nBo starts E2 blue 1\nCy starts G2 clear 1\nBo absorbs Cy\nBo goes LLLL"
  expect found(script) == ["residue Bo Ada 4-4 C2"]
}

test "a later droplet doesn't wipe a square clean" {
  script = "{trail}\nBo starts A2 red 1\nBo goes ..RRRR\nCy starts A1 red 1\nCy goes ....DRR"
  expect found(script) == ["residue Bo Ada 4-4 C2", "residue Cy Ada 7-7 C2"]
}

test "a Wait isn't a step onto residue" {
  expect found("Ada starts C5 blue 2\nAda goes RRRR\nBo starts C1 red 2\nBo goes DDDD...")
    == ["residue Bo Ada 4-4 C5"]
}

test "a waiting droplet hasn't left its square" {
  bo = "Bo starts A1 red 1\nBo goes RR"
  expect found("Ada starts C1 blue 1\nAda goes ..D\n{bo}") == []
  expect found("Ada starts C1 blue 1\nAda goes .D\n{bo}") == ["residue Bo Ada 2-2 C1"]
}
