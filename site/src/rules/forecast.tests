import ./compose
import ./helpers { run_of, square }
import ./plan { Dose }

test "a late start arrives when it's due, unless inserted waits hold it back" {
  (inserts_waits, expected) = each((false, 1), (true, 3))
  run = run_of("Ada starts A5 blue 2\nAda goes RRRR", inserts_waits: inserts_waits)
  dose = Dose { square: square("A5"), reagent: :blue, volume: 2, due: 1 }
  expect arrival(run, compose.dispense(run, dose)) == expected
}
