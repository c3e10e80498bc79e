import ./helpers { run_of }

const script =
  "Bo starts B2 blue 1\nAda starts E2 red 1\nAda goes L\nBo absorbs Ada\nBo splits D 1/2 Dot"

test "a droplet is on the plate from its split until its merge" {
  run = run_of(script)
  expect droplets(run) == [1, 0, 3] and unused_name(run) == 2
  expect stay_at(run, 0, 1)?.stop.square.name() == "D2" and stay_at(run, 0, 2) is none
  expect stay_at(run, 3, 2) is none and stay_at(run, 3, 99)?.stop.square.name() == "C3"
  expect resting_places(run).map(stay => stay.stop.droplet) == [1, 3]
  expect resting_place(run, 0) is none
}

test "a merge and a split are steps of both droplets" {
  run = run_of(script)
  expect step_by(run, 1, 1) == 0 and step_by(run, 0, 9) == 3
  expect step_by(run, 3, 2) is none and step_by(run, 3, 3) == 4
}
