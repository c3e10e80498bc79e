import ./helpers { route_of, run_of, square, summary }
import ./script { steps_from }

const half = Share { part: 1, whole: 2 }
const walk = "Ada starts A3 blue 2\nAda goes RRR"
const meeting = "{walk}\nBo starts F3 red 1\nAda absorbs Bo\nAda goes D"

test "a dispense takes the first free name, and needs a free square" {
  dose = Dose { square: square("H1"), reagent: :red, volume: 3 }
  expect dispense(run_of(walk), dose).steps == steps_from("{walk}\nBo starts H1 red 3")
  expect dispense(run_of(walk), Dose { ..dose, square: square("A3") }) fails Refusal.occupied(_)
}

test "moves at the end of a track are added to it" {
  made = travel(run_of(walk), 0, 50, [:down, :left])
  expect route_of(made.steps, 0) == "A3 B3 C3 D3 D4 C4" and made.focus == 5
  expect travel(run_of(walk), 0, 0, [:left]) fails Refusal.no_room_to_move(0)
}

test "new moves replace the rest of a track that has no merge or split to get to" {
  expect route_of(travel(run_of(walk), 0, 1, [:down]).steps, 0) == "A3 B3 B4"
}

test "a detour goes on to the merge that it was heading for" {
  made = travel(run_of(meeting), 0, 1, [:up, :right, :right])
  expect route_of(made.steps, 0) == "A3 B3 B2 C2 D2 D3 E3 E4" and made.focus == 4
}

test "a detour that ends on the old route keeps the rest of it, waits and all" {
  made = travel(run_of("{walk}.D"), 0, 0, [:up, :right, :right, :down])
  expect route_of(made.steps, 0) == "A3 A2 B2 C2 C3 D3 D3 D4"
}

test "a droplet that's holding for its partner comes back to its place" {
  expect route_of(travel(run_of(meeting), 1, 0, [:right]).steps, 1) == "F3 G3 F3"
}

test "a wait goes in at the playhead" {
  expect route_of(wait(run_of(meeting), 0, 1).steps, 0) == "A3 B3 B3 C3 D3 E3 E4"
  expect wait(run_of(meeting), 1, 4) fails Refusal.absent(1)
}

test "a split needs a square on each side, and can be made in the middle of a track" {
  expect split(
    run_of(walk),
    0,
    0,
    each(Direction.left, :right),
    half,
  ) fails Refusal.no_room_to_split(0)
  made = split(run_of(walk), 0, 2, :down, half)
  expect route_of(made.steps, 1) == "C4"
  expect route_of(made.steps, 0) is "A3 B3 C3 C2 D2 D3" | "A3 B3 C3 C2 C3 D3"
}

test "a merge brings the joiner to the nearest side of the keeper" {
  made = merge(run_of("{walk}\nBo starts D8 red 1"), 0, 1)
  expect route_of(made.steps, 1) == "D8 D7 D6 D5" and route_of(made.steps, 0) == "A3 B3 C3 D3 D4"
  expect merge(run_of(meeting), 1, 0) fails Refusal.already_merges(1)
}

test "a droplet that starts somewhere else still gets to its merge" {
  expect route_of(relocate(run_of(meeting), 0, square("D1")).steps, 0) == "D1 D2 D3 E3 E4"
  expect relocate(run_of(meeting), 0, square("F3")) fails Refusal.occupied(_)
}

fn warnings_after(made: Edit) -> List<Text> {
  Run(plan.Plan { steps: made.steps }).warnings().map(summary)
}

const dye_and_water = "Ada starts C5 red 1\nBo starts E5 clear 99"

// The keeper and the joiner, either way round.
fn partners() -> (Str, Str) { each(("Ada", "Bo"), ("Bo", "Ada")) }

fn named(name: Str) -> Droplet {
  droplet.droplet_named(name) else panic("no droplet has this name")
}

test "a suggested route goes over either partner's trail after their merge" {
  (keeper, joiner) = partners()
  run = run_of("{dye_and_water}\n{keeper} absorbs {joiner}")
  expect route_of(travel_to(run, named(keeper), 1, square("A5")).steps, named(keeper))[3..]
    == "D5 C5 B5 A5"
}

test "a suggested route goes round what its droplet left before a split" {
  (keeper, joiner) = partners()
  run = run_of("""
    {dye_and_water}
    {keeper} absorbs {joiner}
    {keeper} splits U 1/2 Cy
    Cy goes UU
    {keeper} goes L
    """)
  made = travel_to(run, named(keeper), 3, square("C4"))
  expect not route_of(made.steps, named(keeper))[3..].contains("C5") and warnings_after(made) == []
}

test "so does the way back from a split that's made partway along a track" {
  made = split(run_of("{dye_and_water}\nAda absorbs Bo\nAda goes DDLLUUUR"), 0, 4, :down, half)
  expect route_of(made.steps, 0) is "C5 D5 D6 D7 C7 C6 B6 B5 B4 C4"
    | "C5 D5 D6 D7 C7 C6 D6 D5 D4 C4"
  expect warnings_after(made) == []
}

test "a route to a merge may go where the merged droplet will, whichever name survives" {
  (keeper, joiner) = partners()
  run = run_of(
    "Ada starts D5 red 1\nBo starts F5 clear 9\n{keeper} absorbs {joiner}\n{keeper} goes LLL"
  )
  made = relocate(run, 0, square("A5"))
  expect route_of(made.steps, 0).starts_with("A5 B5 C5 D5") and warnings_after(made) == []
}

test "but not where it will go after a split, except to land and wait" {
  (keeper, joiner) = partners()
  halved = """
    Ada starts D5 red 1
    Bo starts F5 clear 9
    {keeper} absorbs {joiner}
    {keeper} goes LL
    {keeper} splits R 1/2 Cy
    Cy goes UUUU
    """
  waiting = relocate(run_of("{halved}\n{keeper} goes ."), 0, square("A5"))
  expect route_of(waiting.steps, 0).starts_with("A5 B5 C5 D5") and warnings_after(waiting) == []

  returning = relocate(run_of("{halved}\n{keeper} goes UD"), 0, square("A5"))
  expect route_of(returning.steps, 0).starts_with("A5 A6") and warnings_after(returning) == []
}

const blue_and_yellow = "Ada starts D5 blue 2\nBo starts F5 yellow 2"

test "the way back to a merge goes round the partner that's holding for it" {
  (keeper, joiner) = partners()
  made = relocate(run_of("{blue_and_yellow}\n{keeper} absorbs {joiner}"), 0, square("J5"))
  expect route_of(made.steps, 0).starts_with("J5 J4 J3 I3 H3 G3 F3 E3 D3 D4 D5")
  expect route_of(made.steps, named(keeper)).ends_with("E5") and warnings_after(made) == []
}

test "so does the way to a square that's clicked, but a route that's drawn stays as drawn" {
  run = run_of("{blue_and_yellow}\nAda absorbs Bo")
  expect warnings_after(travel_to(run, 0, 0, square("H5"))) == []

  drawn = travel(run, 0, 0, [:up, :right, :right, :right, :right])
  expect route_of(drawn.steps, 0) == "D5 D4 E4 F4 G4 H4 H3 G3 F3 E3 D3 D4 D5 E5"
  expect warnings_after(drawn) == ["touch Ada Bo 2-4 E4"]
}

test "it goes round the partner of a later merge too" {
  run = run_of(
    "{blue_and_yellow}\nCy starts M5 blue 1\nAda absorbs Bo\nAda goes RRRRRR\nAda absorbs Cy"
  )
  expect warnings_after(relocate(run, 0, square("P5"))) == []
}

test "it crosses residue if that's the only way round" {
  trails = "Cy starts F1 red 1\nCy goes DDUURRRRRRRRRR\nDot starts F7 red 1\nDot goes DDRRRRRRRRRR"
  run = run_of("{blue_and_yellow}\n{trails}\nAda absorbs Bo")
  edited = Run(plan.Plan { steps: relocate(run, 0, square("J5")).steps })
  expect not edited.near_misses.any(it => it.is_between(0, 1)) and edited.crossings.size == 1
}

test "with no way round the partner, the route is drawn and warned" {
  run = run_of("{blue_and_yellow}\nAda absorbs Bo")
  made = travel_to(run, 0, 0, square("G5"))
  expect route_of(made.steps, 0).starts_with("D5 D6 E6 F6 G6 G5")
  expect warnings_after(made)[0] == "touch Ada Bo 2-5 E6"
}

test "a way that runs into a droplet at rest is no way round" {
  wall = "Cy starts F2 blue 1\nDot starts F8 blue 1"
  made = relocate(run_of("{blue_and_yellow}\n{wall}\nAda absorbs Bo"), 0, square("J5"))
  expect warnings_after(made) is ["touch Ada Bo 4-6 G4"] | ["touch Ada Bo 4-6 G6"]
}

test "the way back from a split that's made partway along a track goes round the new half" {
  made = split(run_of("Ada starts C5 blue 2\nAda goes RRRRRR"), 0, 2, :right, half)
  expect route_of(made.steps, 1) == "F5"
  expect route_of(made.steps, 0) is "C5 D5 E5 D5 D4 D3 E3 F3 G3 H3 I3 I4 I5"
    | "C5 D5 E5 D5 D6 D7 E7 F7 G7 H7 I7 I6 I5"
  expect warnings_after(made) == []
}

test "if the track ends beside the new half, the way back is drawn and warned" {
  made = split(run_of("Ada starts C5 blue 2\nAda goes RRRR"), 0, 2, :right, half)
  expect route_of(made.steps, 0) == "C5 D5 E5 D5 E5 F5 G5"
  expect warnings_after(made) == ["touch Ada Bo 4-6 E5"]
}

test "a late start has to be on the edge, at a square that no other takes at that step" {
  dose = Dose { square: square("A3"), reagent: :red, volume: 3, due: 3 }
  late = "{walk}\nBo starts A3 red 3 at 3"
  expect dispense(run_of(walk), dose).steps == steps_from(late)
  expect dispense(run_of(late), dose) fails Refusal.occupied(_)
  expect dispense(run_of(walk), Dose { ..dose, square: square("C5") }) fails Refusal.would_cause(
    :starts_off_edge(1)
  )
}

test "a late start can be moved, but only along the edge" {
  run = run_of("Ada starts A3 blue 2 at 5\nAda goes RR")
  expect relocate(run, 0, square("C1")).steps
    == steps_from("Ada starts C1 blue 2 at 5\nAda goes DD")
  expect relocate(run, 0, square("B5")) fails Refusal.would_cause(:starts_off_edge(0))
}

test "a drain goes at the end of the track, by the best route to an edge" {
  (start, moves) = each(("N5", "\nAda goes RR"), ("H2", "\nAda goes U"), ("A5", ""))
  made = drain(run_of("Ada starts {start} blue 2"), 0)
  expect made.steps == steps_from("Ada starts {start} blue 2{moves}\nAda drains")
  expect made.focus == made.steps.size - 1
}

test "that isn't the nearest edge if a trail is in the way" {
  run = run_of("Ada starts H3 blue 2\nBo starts A2 red 1\nBo goes {"R".repeat(15)}")
  expect route_of(drain(run, 0).steps, 0) == "H3 H4 H5 H6 H7 H8 H9"
}

const spent = "Ada starts M5 blue 2\nAda goes RRR\nAda drains"

test "nothing follows a drain, and a droplet that's absorbed can't have one" {
  run = run_of("{spent}\nBo starts A1 red 1")
  expect drain(run, 0) fails Refusal.already_drains(0)
  expect merge(run, 0, 1) fails Refusal.already_drains(0)
  expect merge(run, 1, 0) fails Refusal.already_drains(0)
  expect wait(run, 0, 4) fails Refusal.absent(0)
  expect drain(run_of(meeting), 1) fails Refusal.already_merges(1)
}

test "after an edit earlier on its track, a droplet finds its way back to its drain" {
  run = run_of(spent)
  made = each(
    travel(run, 0, 1, [:up]),
    travel(run, 0, 3, [:left]),
    split(run, 0, 0, :right, half),
    relocate(run, 0, square("C2")),
  )
  expect route_of(made.steps, 0).ends_with(" P5") and made.steps.last()?.action == :drain
  expect warnings_after(made) == []
}

test "an edit can't make a wash merge or split, whatever else is in its way" {
  run = run_of("Ada starts A1 blue 2\nBo starts K1 wash 2\nBo goes D{each("", "U\nBo drains")}")
  expect split(run, 1, each(0, 1), :up, half) fails Refusal.would_cause(:mixes_wash(1))
  expect merge(run, 0, 1) fails Refusal.would_cause(:mixes_wash(1))
  expect merge(run, 1, 0) fails Refusal.would_cause(:mixes_wash(1))
}
