import ../rules/helpers { run_of }

const merging = "Ada starts A1 blue 1\nBo starts C1 yellow 1\nAda absorbs Bo"

test "halfway through a merge, a body is on its way from each side" {
  [figure] = figures(run_of(merging), 0.5) else panic("there should be one figure")
  expect figure.bodies.map(body => body.at.x) == [66.0, 106.0]
}

test "a merged droplet is larger, and has the color of its mixture" {
  (before, after) =
    (figures(run_of(merging), 0.0)[0].bodies[0], figures(run_of(merging), 1.0)[0].bodies[0])
  expect after.radius > before.radius
  expect before.color.rounded() == (44, 160, 255) and after.color.rounded() == (106, 188, 106)
}

test "a drawing that lags behind a shortened experiment shows its end" {
  expect figures(run_of(merging), 7.5) == figures(run_of(merging), 1.0)
}

test "a droplet that comes on later isn't drawn until it swells on its square" {
  run = run_of("Ada starts A1 blue 1 at 2")
  (halfway, there) = (figures(run, 1.5)[0].bodies[0], figures(run, 2.0)[0].bodies[0])
  expect figures(run, 1.0) == [] and halfway.at == there.at and halfway.radius == there.radius / 2.0
}

test "a droplet that drains shrinks on its square, and then isn't drawn" {
  run = run_of("Ada starts A1 blue 1\nAda drains")
  (there, halfway) = (figures(run, 0.0)[0].bodies[0], figures(run, 0.5)[0].bodies[0])
  expect figures(run, 1.0) == [] and halfway.at == there.at and halfway.radius == there.radius / 2.0
}
