import ./helpers { summary }
import ./revise { remove_droplet }
import ./run { Run }

fn warnings_of(example: Example, inserts_waits: Bool) -> List<Text> {
  Run(Plan { ..example.plan(), inserts_waits }).warnings().map(summary)
}

test "each example is as its notes say" {
  expect warnings_of(:color_wheel, false).size == 3
  expect warnings_of(:color_wheel, true) == ["residue Hal Cy 8-8 M7"]
  expect warnings_of(:dilution, true) == []
  expect warnings_of(:rush_hour, false).size == 7 and warnings_of(:rush_hour, true) == []
  expect warnings_of(:head_on, true) == ["touch Ada Bo 5-6 H5"]
}

test "the fifth example has no warning, until its wash is removed" {
  expect warnings_of(:wash_and_drain, each(false, true)) == []

  unwashed = remove_droplet(Run(Example.wash_and_drain.plan()), 2).steps
  expect Run(Plan { steps: unwashed }).warnings().map(summary) == ["residue Dot Ada 19-19 J4"]
}
