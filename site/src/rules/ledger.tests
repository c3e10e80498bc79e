const half = Share { part: 1, whole: 2 }

fn recipe(mixture: Mixture) -> Text {
  parts = mixture.ingredients().map(it => "{mixture.concentration(it).text()} {it.name}")
  "{mixture.volume.text()}: {parts.join(", ")}"
}

test "a merge and an uneven split give the fractions that were worked out by hand" {
  var ledger = Ledger()
  ledger.dispense(0, :blue, 2)
  ledger.dispense(1, :clear, 3)
  ledger.merge(0, 1)
  expect recipe(ledger.mixture(0)) == "5: 3/5 clear, 2/5 blue"

  ledger.split(0, 2, Share { part: 1, whole: 3 })
  expect recipe(ledger.mixture(0)) == "10/3: 3/5 clear, 2/5 blue"
  expect recipe(ledger.mixture(2)) == "5/3: 3/5 clear, 2/5 blue"
  expect ledger.mixture(0).is_same_liquid(ledger.mixture(2))

  ledger.dispense(3, :red, 1)
  ledger.merge(3, 2)
  expect recipe(ledger.mixture(3)) == "8/3: 3/8 clear, 1/4 blue, 3/8 red"
  expect not ledger.mixture(0).is_same_liquid(ledger.mixture(3))
}

test "the finest splits that a plan can have are still exact" {
  var ledger = Ledger()
  ledger.dispense(0, :red, 1)
  for child in 1..max_droplets {
    ledger.split(child - 1, child, Share { part: 1, whole: 1000 })
  }

  expect ledger.mixture(25).volume.text() == "1/1{"0".repeat(75)}"
}

expect Share.parse(" 1 / 2 ") == half

test "a share has to be between nothing and everything" {
  expect Share.parse(each("", "1", "0/2", "2/2", "3/2", "-1/2", "1/0", "1/1001", "a/b")) is none
}
