// What a droplet is made of.
import big { Nat }
import json { Json }
import ./fraction { Fraction }

// What's in the bottles on the shelf. All but the wash are known by their colors.
pub type Reagent = clear | blue | yellow | red | green | violet | wash
pub Reagent is Json

pub const bottle_count = 7

// A plan can give any names to this many bottles, which are all those before the wash.
pub const nameable_count = 6

// Volumes are in microliters. Both lists have an entry for each bottle, in the shelf's order.
pub type Mixture {
  pub readonly volume: Fraction,
  amounts: List<Fraction>,
  concentrations: List<Fraction>,
}
  claim @amounts.size == bottle_count and @concentrations.size == bottle_count

// Builds the mixture that has `parts[i] / scale` microliters of each reagent.
pub fn Mixture.new(parts: [Nat], scale: Nat) -> Mixture {
  require parts.size == bottle_count and not scale.is_zero()
  spec all_parts = parts.sum(part => part.value())
  claim result.volume.equals(all_parts, scale.value())
  claim every reagent: Reagent {
    result.amount(reagent).equals(parts[Int(reagent)].value(), scale.value())
      and result.concentration(reagent).equals(parts[Int(reagent)].value(), all_parts)
  }

  var total = Nat.zero()
  for part in parts { total = total.add(part) }
  if total.is_zero() { panic("a droplet is never empty") }

  Mixture {
    volume: Fraction(total, scale),
    amounts: parts.map(part => Fraction(part, scale)),
    concentrations: parts.map(part => Fraction(part, total)),
  }
}

pub fn Mixture.amount(self, reagent: Reagent) -> Fraction { @amounts[Int(reagent)] }

// The share of the volume that is this reagent.
pub fn Mixture.concentration(self, reagent: Reagent) -> Fraction { @concentrations[Int(reagent)] }

pub fn Mixture.ingredients(self) -> List<Reagent> {
  Reagent.all.filter(reagent => not @amount(reagent).is_zero())
}

// Whether the two have the same concentrations, whatever their volumes.
pub fn Mixture.is_same_liquid(self, other: Mixture) -> Bool {
  claim result == every reagent: Reagent {
    theirs = other.concentration(reagent)
    @concentration(reagent).equals(theirs.numerator.value(), theirs.denominator.value())
  }

  Reagent.all.all(reagent => @concentration(reagent).is_worth(other.concentration(reagent)))
}
