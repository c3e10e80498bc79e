// Something that the student should know about two droplets, over a run of ticks.
import ./droplet { Droplet }
import ./grid { Square }

// In a `touch` they sit on neighboring squares. In a `brush` one steps next to a square that the
// other is only just leaving, which can catch its tail. In `residue`, `droplet` is on a square that
// `other` has soiled, and the two may be the same.
pub type Kind = touch | brush | residue

// `from` and `to` are both included. The two squares are where the droplets are when it begins.
pub data Warning {
  kind: Kind,
  droplet: Droplet,
  other: Droplet,
  from: Size,
  to: Size,
  square: Square,
  other_square: Square,
}

pub fn Warning.is_near_miss(self) -> Bool { @kind != :residue }

pub fn Warning.covers(self, tick: Int) -> Bool { @from <= tick <= @to }

// A near miss harms both droplets, and residue only the one that crosses it.
pub fn Warning.concerns(self, droplet: Droplet) -> Bool {
  @droplet == droplet or (@is_near_miss() and @other == droplet)
}

pub fn Warning.is_between(self, one: Droplet, another: Droplet) -> Bool {
  claim result
    == (min(@droplet, @other) == min(one, another) and max(@droplet, @other) == max(one, another))

  (@droplet == one and @other == another) or (@droplet == another and @other == one)
}

// Who crosses whose residue matters, but a near miss is the same from either side.
pub fn Warning.has_subject_of(self, warning: Warning) -> Bool {
  if warning.is_near_miss() {
    @is_near_miss() and @is_between(warning.droplet, warning.other)
  } else {
    @kind == :residue and @droplet == warning.droplet and @other == warning.other
  }
}

pub spec fn Warning.includes(self, part: Warning) -> Bool {
  @has_subject_of(part)
    and @from <= part.from
    and part.to <= @to
    and if part.kind == :touch { @kind == :touch }
}

// Joins the warnings that follow on from each other, so that two droplets which travel side by side
// get one warning and not twenty. They come out in the order in which they begin.
pub fn combine(parts: [Warning]) -> List<Warning> {
  claim every part in parts {
    any warning in result { warning.includes(part) }
  }

  claim every warning in result { warning.is_made_of(parts) }

  var warnings = List<Warning>()
  for part in parts.sorted_by(part => part.from) { add(edit warnings, part) }
  warnings
}

// It begins as one of the parts does, and says nothing that none of them says.
pub spec fn Warning.is_made_of(self, parts: [Warning]) -> Bool {
  (any part in parts { @begins_as(part) })
    and (any part in parts { @includes(part) and part.kind == @kind })
    and every tick in @from..=@to {
      any part in parts { @has_subject_of(part) and part.covers(tick) }
    }
}

pub spec fn Warning.begins_as(self, part: Warning) -> Bool {
  @includes(part)
    and (@droplet, @other, @from) == (part.droplet, part.other, part.from)
    and (@square, @other_square) == (part.square, part.other_square)
}

fn add(edit warnings: List<Warning>, part: Warning) {
  found = warnings.find_last_where(
    warning => warning.has_subject_of(part) and warning.from <= part.from <= warning.to + 1
  )
  at = found else return warnings.push(part)
  warnings[at].to = max(warnings[at].to, part.to)
  if part.kind == :touch { warnings[at].kind = :touch }
}
