import ./helpers { route_of, run_of }
import ./script { steps_from }

const meeting = "Ada starts B3 blue 2\nBo starts E3 red 1\nBo goes L\nAda absorbs Bo"
const parting = "{meeting}\nAda splits D 1/2 Cy\nCy goes R\nAda goes L"

test "removing a droplet removes those that it split off, and frees those that it absorbed" {
  expect remove_droplet(run_of(parting), 0).steps == steps_from("Bo starts E3 red 1\nBo goes L")
}

test "a droplet that loses its partner keeps its own route" {
  made = remove_droplet(run_of(parting), each(1, 2))
  expect route_of(made.steps, 0) == "B3 C3 C2 B2"
}

test "ending a track keeps the steps up to the playhead" {
  expect end_track(run_of(parting), 0, 2).steps == steps_from(meeting)
  expect end_track(run_of(parting), 2, 0) fails Refusal.absent(2)
}

test "removing a merge leaves both droplets where they were" {
  made = remove_step(run_of(meeting), each(0, 1), 2)
  expect made.steps == steps_from("Ada starts B3 blue 2\nBo starts E3 red 1\nBo goes L")
}

test "a wait can be removed anywhere, and a move only at the end" {
  run = run_of("Ada starts B3 blue 2\nAda goes R.D")
  expect route_of(remove_step(run, 0, 2).steps, 0) == "B3 C3 C4"
  expect route_of(remove_step(run, 0, 9).steps, 0) == "B3 C3 C3"
  expect remove_step(run, 0, each(0, 1)) fails Refusal.depended_on
}

test "a dose and a share can be changed afterward" {
  run = run_of(parting)
  expect set_dose(run, 1, :green, 7).steps == steps_from(parting.replace("red 1", "green 7"))
  expect set_share(run, 4, Share { part: 2, whole: 5 }).steps
    == steps_from(parting.replace("1/2", "2/5"))
}

test "the step that a droplet comes on at can be changed, to one that its square allows" {
  script = "Ada starts A3 blue 2\nBo starts A3 red 1 at 4\nCy starts C3 red 1"
  run = run_of(script)
  expect set_due(run, 1, each(4, 600)).focus == 1
  expect set_due(run, 1, 9).steps == steps_from(script.replace("at 4", "at 9"))
  expect set_due(run, 1, 0) fails Refusal.occupied(_)
  expect set_due(run, 2, 1) fails Refusal.would_cause(:starts_off_edge(2))
}

test "a drain is removed like any last step" {
  run = run_of("Ada starts B3 blue 2\nAda goes L\nAda drains")
  expect remove_step(run, 0, 2).steps == run.plan.steps[..2]
  expect end_track(run, 0, 1).steps == run.plan.steps[..2]
  expect remove_step(run, 0, 1) fails Refusal.depended_on
}

test "a droplet can become a wash only if it never merges or splits" {
  expect set_dose(run_of(meeting), 0, :wash, 2) fails Refusal.would_cause(:mixes_wash(0))
  expect set_dose(run_of(meeting), 1, :wash, 2) fails Refusal.would_cause(:mixes_wash(1))

  walk = "Ada starts B3 blue 2\nAda goes L\nAda drains"
  expect set_dose(run_of(walk), 0, :wash, 2).steps == steps_from(walk.replace("blue", "wash"))
}
