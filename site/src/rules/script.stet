// A shorthand in which the examples and the tests write their steps, a line at a time.
//
//     Ada starts B2 blue 2     is dispensed on B2, with 2 µL of the blue reagent
//     Bo starts A5 red 1 at 3  comes on at step 3
//     Ada goes RRD.            moves right twice, moves down, and waits
//     Ada absorbs Bo           merges with Bo, and keeps her name
//     Ada splits U 1/3 Cy      sends a third of herself upward, as Cy
//     Cy drains                leaves the plate
//
// It never reads what a user wrote, so a mistake in it is a bug, and panics.
import ./droplet { droplet_named }
import ./grid { Direction, Square }
import ./ledger { Share }
import ./mixture { Reagent }
import ./plan { Action, Dose, Split, Step }

pub fn steps_from(script: Str) -> List<Step> {
  var steps = List<Step>()
  for line in script.lines() {
    words = line.words().list()
    actions = actions_from(words[1..]) else panic("a script has a line that can't be read")
    droplet = droplet_named(words[0]) else panic("a script has an unknown droplet")
    for action in actions { steps.push(Step { droplet, action }) }
  }

  steps
}

fn actions_from(words: [Str]) -> List<Action>? {
  match words {
    ["starts", square, reagent, volume] =>
      actions_from(["starts", square, reagent, volume, "at", "0"])
    ["starts", square, reagent, volume, "at", due] => [
      :dispense(Dose {
        square: try Square.parse(square),
        reagent: try Reagent.from_name(reagent),
        volume: try volume.to_int(),
        due: try due.to_int(),
      }),
    ]
    ["goes", letters] => letters.bytes.map(letter => if letter == '.' {
      Action.wait
    } else {
      :move(direction_for(letter))
    })
    ["drains"] => [:drain]
    ["absorbs", joiner] => [:merge(try droplet_named(joiner))]
    ["splits", letter, share, child] => [
      :split(Split {
        child: try droplet_named(child),
        toward: direction_for(letter[0]),
        share: try Share.parse(share),
      }),
    ]
    else => none
  }
}

fn direction_for(letter: u8) -> Direction {
  Direction.all["URDL".find(letter) else panic("a script has an unknown direction")]
}
