import ./helpers { stays_of, summary }
import ./script { steps_from }

fn found(script: Str) -> List<Text> { crossings(steps_from(script), stays_of(script)).map(summary) }

const trail = "Ada starts C1 blue 1\nAda goes DDDD"

test "the droplet that comes second is the one that's warned" {
  expect found("{trail}\nBo starts A2 red 1\nBo goes ...RRRR") == ["residue Bo Ada 5-5 C2"]
  expect found("{trail}\nBo starts B4 red 1\nBo goes RRR") == ["residue Ada Bo 3-3 C4"]
}

test "following a trail is one warning" {
  expect found("{trail}\nBo starts A1 red 1\nBo goes ..RRDD") == ["residue Bo Ada 4-6 C1"]
}

test "a droplet's own trail is harmless, and so is one of the same liquid" {
  expect found("{trail}\nAda goes UUU") == []
  expect found("{trail}\nBo starts A2 blue 5\nBo goes ...RRRR") == []
}

test "the same reagents in other proportions are not the same liquid" {
  script = "{trail}\nBo starts E2 blue 1\nCy starts G2 clear 1\nBo absorbs Cy\nBo goes LLLL"
  expect found(script) == ["residue Bo Ada 4-4 C2"]
}

test "a later droplet doesn't wipe a square clean" {
  script = "{trail}\nBo starts A2 red 1\nBo goes ..RRRR\nCy starts A1 red 1\nCy goes ....DRR"
  expect found(script) == ["residue Bo Ada 4-4 C2", "residue Cy Ada 7-7 C2"]
}

test "a Wait isn't a step onto residue" {
  expect found("Ada starts C5 blue 2\nAda goes RRRR\nBo starts C1 red 2\nBo goes DDDD...")
    == ["residue Bo Ada 4-4 C5"]
}

test "a waiting droplet hasn't left its square" {
  bo = "Bo starts A1 red 1\nBo goes RR"
  expect found("Ada starts C1 blue 1\nAda goes ..D\n{bo}") == []
  expect found("Ada starts C1 blue 1\nAda goes .D\n{bo}") == ["residue Bo Ada 2-2 C1"]
}

// The keeper and the joiner, either way round.
fn partners() -> (Str, Str) { each(("Ada", "Bo"), ("Bo", "Ada")) }

test "a merged droplet has both partners' trails as its own, whichever name survives" {
  (keeper, joiner) = partners()
  doses = "Ada starts A1 red 1\nBo starts C1 clear 99"
  expect found("{doses}\n{keeper} absorbs {joiner}\n{keeper} goes {each("L", "R")}") == []
}

test "that includes the step of the merge, but none before it" {
  (keeper, joiner) = partners()
  doses = "Ada starts B1 red 1\nAda goes L\nBo starts D1 clear 99"
  expect found("{doses}\nBo goes L\n{keeper} absorbs {joiner}") == []
  expect found(
    "{doses}\nAda goes DD\nBo goes .LLRR\nAda goes UURR\nBo goes R\n{keeper} absorbs {joiner}"
  ) == ["residue Bo Ada 3-3 B1", "residue Ada Bo 6-7 B1"]
}

test "a mixing loop isn't warned, and nor are halves that land on their parent's trail" {
  doses = "Ada starts C5 blue 2\nBo starts E5 clear 2"
  expect found("{doses}\nAda absorbs Bo\nAda goes RDLURDLU\nAda splits R 1/2 Cy") == []
}

test "from the step after a split, the parent's trail is neither half's own" {
  doses = "Ada starts C5 red 1\nBo starts E5 clear 99"
  expect found("{doses}\nAda absorbs Bo\nAda splits U 1/2 Cy\nCy goes UU\nAda goes LU")
    == ["residue Ada Ada 4-4 C5"]
  expect found("{doses}\nBo absorbs Ada\nBo splits U 1/2 Cy\nCy goes UU\nBo goes LU")
    == ["residue Bo Ada 4-4 C5"]
  expect found("{doses}\nAda absorbs Bo\nAda splits U 1/2 Cy\nAda goes DD\nCy goes LD")
    == ["residue Cy Ada 4-4 C5"]
}

test "a half may wait where it landed on that trail, but not come back to it" {
  halves = "Ada starts C5 red 1\nBo starts E5 clear 99\nAda absorbs Bo\nAda splits R 1/2 Cy"
  expect found("{halves}\nAda goes ..") == []
  expect found("{halves}\nAda goes LR") == ["residue Ada Ada 4-4 C5"]
}

test "a half's own trail begins where it lands, and not on the square of the split" {
  diluted = """
    Ada starts C5 red 2
    Ada splits R 1/2 Cy
    Cy goes RRR
    Bo starts B3 clear 1
    Ada absorbs Bo
    """
  expect found("{diluted}\nAda goes D") == []
  expect found("{diluted}\nAda goes DR") == ["residue Ada Ada 4-4 C5"]
}

// Ada leaves K5 at step 11, and Cy steps onto it at step 24.
fn crossroads(wash: Str) -> Text {
  """
    Ada starts A5 blue 2
    Ada goes {"R".repeat(15)}
    Ada drains
    Cy starts K1 red 2 at 20
    Cy goes DDDDDDDD
    {wash}
    """
}

test "a wash clears residue that has been left by the time that it's there, and no other" {
  warned = "residue Cy Ada 24-24 K5"
  (due, expected) = each((0, warned), (6, warned), (7, ""), (10, ""), (20, ""), (21, warned))
  wash = "Bo starts K1 wash 2 at {due}\nBo goes DDDDDDDD\nBo drains"
  expect found(crossroads(wash)).join(", ") == expected
}

test "a wash that's standing still goes on clearing its square" {
  expect found(crossroads("Bo starts K5 wash 2{each("", "\nBo goes ...")}")) == []
}

test "a wash clears only its own square" {
  expect found(crossroads("Bo starts J1 wash 2 at 10\nBo goes DDDDDDDD"))
    == ["residue Cy Ada 24-24 K5"]
}

test "residue that's left after a wash counts as usual" {
  wash = "Bo starts K1 wash 2 at 10\nBo goes DDDDDDDD\nBo drains"
  dot = "Dot starts K1 green 2 at 15\nDot goes DDDD\nDot goes LLLL"
  expect found(crossroads("{wash}\n{dot}"))
    == ["residue Cy Dot 20-24 K1", "residue Dot Ada 20-23 J5"]
}
