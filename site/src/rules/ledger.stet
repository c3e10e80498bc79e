// The account of where every drop of every reagent is. All the chemistry happens here, and it knows
// nothing of squares or of time.
import big { Nat }
import json { Json }
import ./droplet { Droplet, max_droplets }
import ./mixture { Mixture, Reagent, bottle_count }

pub const max_volume = 100
pub const max_denominator = 1000

// What is dispensed at once, in microliters.
pub type Volume = Int where 1 <= it <= max_volume

// The fraction of a droplet that a split gives to the new droplet.
pub data Share { part: Int, whole: Int } where 0 < part < whole <= max_denominator
pub Share is Json

// Reads a share such as "1/3".
pub fn Share.parse(text: Str) -> Share? {
  (top, some(bottom)) = text.cut('/') else return none
  (part, whole) = (try top.trim().to_int(), try bottom.trim().to_int())
  if not (0 < part < whole <= max_denominator) { return none }
  Share { part, whole }
}

pub fn Share.text(self) -> Text { "{@part}/{@whole}" }

// One reagent's account. A droplet holds `parts[droplet] / scale` microliters of it. The droplets
// share one denominator so that the total is a plain sum, which the prover can follow.
type Account { parts: List<Nat>, dispensed: Int = 0 }
  claim @parts.size == max_droplets

spec fn Account.total(self) -> Int { @parts.sum(part => part.value()) }

pub type Ledger { accounts: List<Account>, scale: Nat }
  claim @accounts.size == bottle_count and @scale.value() > 0
  // The droplets hold exactly as much of each reagent as was dispensed.
  claim every account in @accounts { account.total() == account.dispensed * @scale.value() }

// A droplet has `held / unit` microliters of a reagent.
pub spec fn Ledger.held(self, droplet: Droplet, reagent: Reagent) -> Int {
  @accounts[Int(reagent)].parts[droplet].value()
}

pub spec fn Ledger.unit(self) -> Int { @scale.value() }

pub fn Ledger.new() -> Ledger {
  claim result.unit() == 1
  claim every droplet: Droplet {
    every reagent: Reagent { result.held(droplet, reagent) == 0 }
  }

  empty = Account { parts: List.filled(max_droplets, Nat.zero()) }
  Ledger { accounts: List.filled(bottle_count, empty), scale: Nat.from_u64(1) }
}

pub fn Ledger.dispensed(self, reagent: Reagent) -> Int { @accounts[Int(reagent)].dispensed }

pub fn Ledger.dispense(edit self, droplet: Droplet, reagent: Reagent, volume: Volume) {
  claim @unit() == old @unit()
  claim every kind: Reagent {
    added = if kind == reagent { volume } else { 0 }
    @dispensed(kind) == old @dispensed(kind) + added and every other: Droplet {
      @held(other, kind)
        == (old self).held(other, kind) + if other == droplet { added * @unit() } else { 0 }
    }
  }

  edit account = @accounts[Int(reagent)]
  account.parts[droplet] = account.parts[droplet].add(times(@scale, volume))
  account.dispensed += volume
}

// The keeper ends up with all that the two held, and no other droplet changes.
pub fn Ledger.merge(edit self, keeper: Droplet, joiner: Droplet) {
  require keeper != joiner
  claim @unit() == old @unit()
  claim every reagent: Reagent {
    @dispensed(reagent) == old @dispensed(reagent) and every droplet: Droplet {
      before = (old self).held(droplet, reagent)
      @held(droplet, reagent)
        == if droplet == keeper {
          before + (old self).held(joiner, reagent)
        } else if droplet == joiner {
          0
        } else {
          before
        }
    }
  }

  @accounts = @accounts.map(account => account.merged(keeper, joiner))
}

fn Account.merged(self, keeper: Droplet, joiner: Droplet) -> Account {
  require keeper != joiner
  claim result.total() == @total() and result.dispensed == @dispensed

  var parts = copy @parts
  parts[keeper] = @parts[keeper].add(@parts[joiner])
  parts[joiner] = Nat.zero()
  Account { ..self, parts }
}

// The child gets exactly its share of each of the parent's reagents, and the parent keeps the rest.
// The unit gets finer by the share's denominator, so that nothing has to be divided or rounded.
pub fn Ledger.split(edit self, parent: Droplet, child: Droplet, share: Share) {
  require parent != child
  claim @unit() == old @unit() * share.whole
  claim every reagent: Reagent {
    moved = (old self).held(parent, reagent) * share.part
    @dispensed(reagent) == old @dispensed(reagent) and every droplet: Droplet {
      before = (old self).held(droplet, reagent) * share.whole
      @held(droplet, reagent)
        == if droplet == parent {
          before - moved
        } else if droplet == child {
          before + moved
        } else {
          before
        }
    }
  }

  @accounts = @accounts.map(account => account.divided(parent, child, share))
  @scale = times(@scale, share.whole)
}

fn Account.divided(self, parent: Droplet, child: Droplet, share: Share) -> Account {
  require parent != child
  claim result.total() == @total() * share.whole and result.dispensed == @dispensed

  var parts = @parts.map(part => times(part, share.whole))
  prove parts.sum(part => part.value()) == @total() * share.whole
  moved = times(@parts[parent], share.part)
  parts[parent] = parts[parent].checked_sub(moved) else panic("a share is less than the whole")
  parts[child] = parts[child].add(moved)
  Account { ..self, parts }
}

fn times(number: Nat, factor: Size) -> Nat { number.mul(Nat.from_u64(u64(factor))) }

pub spec fn Ledger.gives(self, droplet: Droplet, mixture: Mixture) -> Bool {
  volume = Reagent.all.sum(reagent => @held(droplet, reagent))
  mixture.volume.equals(volume, @unit()) and every reagent: Reagent {
    mixture.amount(reagent).equals(@held(droplet, reagent), @unit())
      and mixture.concentration(reagent).equals(@held(droplet, reagent), volume)
  }
}

pub fn Ledger.mixture(self, droplet: Droplet) -> Mixture {
  claim @gives(droplet, result)

  prove @accounts.map(account => account.parts[droplet]).sum(part => part.value())
    == Reagent.all.sum(reagent => @held(droplet, reagent))
  Mixture(@accounts.map(account => account.parts[droplet]), @scale)
}
