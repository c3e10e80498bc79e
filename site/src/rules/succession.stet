// Tells which warnings of one run have become which of another, after an edit or a turn of the
// Insert waits switch. Ticks can't tell that, so it goes by where on their routes the droplets are.
import diff
import ./droplet { Droplet, max_droplets }
import ./grid { Square }
import ./run { Run }
import ./warning { Warning }

// The squares that a droplet steps onto, and when. A Wait adds nothing to it.
data Path { squares: List<Square> = [], arrivals: List<Size> = [] }

// The first and last positions in a path.
type Stretch = (Size, Size)

// A run's warnings, and a path for each droplet.
data Side { warnings: List<Warning>, paths: List<Path> }

// For each position in each path after the change, `origins` has the one that it was before.
pub type Succession { before: Side, after: Side, origins: List<List<Size?>> }

pub fn Succession.new(earlier: Run, later: Run) -> Succession {
  (before, after) = (side_of(earlier), side_of(later))
  origins = List.filled_by(max_droplets, at => origins_of(before.paths[at], after.paths[at]))
  Succession { before, after, origins }
}

// The earlier warnings that have become this later one. It has none if it's new, and several if
// they've run together.
pub fn Succession.forerunners(self, warning: Warning) -> List<Warning> {
  claim every earlier in result {
    earlier.has_subject_of(warning) and @before.warnings.has(earlier)
  }

  alike = @before.warnings.filter(earlier => earlier.has_subject_of(warning))
  in_place = alike.filter(earlier => @overlaps(earlier, warning))
  if not in_place.is_empty() or not warning.is_near_miss() { return in_place }

  // A near miss that has slid along the routes is still the same warning. Its row has to lead to it
  // when a typed step slides it. It also has to stay dismissed if it slides round to the places
  // that it had, as on a route that goes to and fro. At any other place, ./dismissal lists it
  // again.
  alike.filter(
    earlier => @could_slide(earlier, warning)
      and not @after.warnings.any(later => @overlaps(earlier, later))
  )
}

// The first warning that this one has become in the later run, unless it's cured.
pub fn successor(earlier: Run, warning: Warning, later: Run) -> Warning? {
  if earlier.plan == later.plan { return warning }

  succession = Succession(earlier, later)
  later.warnings().first_where(it => succession.forerunners(it).has(warning))
}

// Whether each droplet that they harm is on some of the same part of its route in both.
fn Succession.overlaps(self, earlier: Warning, later: Warning) -> Bool {
  earlier.has_subject_of(later)
    and @shares_a_square(later.droplet, earlier, later)
    and (not later.is_near_miss() or @shares_a_square(later.other, earlier, later))
}

fn Succession.shares_a_square(self, droplet: Droplet, earlier: Warning, later: Warning) -> Bool {
  (first, last) = @before.stretch(droplet, earlier)
  (from, to) = @after.stretch(droplet, later)
  @origins[droplet][from..to + 1].any(origin => origin is some(at) and first <= at <= last)
}

// Whether two routes run together all the way from one near miss to the other. If so, timing alone
// decides where the droplets meet, as it does when they come head on.
fn Succession.could_slide(self, earlier: Warning, later: Warning) -> Bool {
  one = @squares_between(later.droplet, earlier, later) else return false
  another = @squares_between(later.other, earlier, later) else return false
  runs_beside(one, another) and runs_beside(another, one)
}

// This is none if the later warning begins on a new part of the droplet's route.
fn Succession.squares_between(
  self,
  droplet: Droplet,
  earlier: Warning,
  later: Warning,
) -> List<Square>? {
  was = @before.stretch(droplet, earlier).0
  now = try @origins[droplet][@after.stretch(droplet, later).0]
  @before.paths[droplet].squares[min(was, now)..max(was, now) + 1]
}

fn runs_beside(squares: [Square], others: [Square]) -> Bool {
  squares.all(square => others.any(other => square.is_near(other)))
}

// The part of its path that one of a warning's droplets is on while that lasts.
fn Side.stretch(self, droplet: Droplet, warning: Warning) -> Stretch {
  path = @paths[droplet]
  (first, last) = (path.position_at(warning.from), path.position_at(warning.to))

  // A tail is brushed on the square that its droplet has just left.
  has_left = droplet == warning.other and path.squares[first] != warning.other_square
  (if has_left { first - 1 } else { first }, last)
}

fn Path.position_at(self, tick: Size) -> Size {
  @arrivals.partition_point(arrival => arrival <= tick) - 1
}

fn side_of(run: Run) -> Side {
  var paths = List.filled(max_droplets, Path {})
  for stay in run.stays {
    if stay.stop.begins_with_wait(run.plan.steps) { continue }
    edit path = paths[stay.stop.droplet]
    path.squares.push(stay.stop.square)
    path.arrivals.push(stay.arrives)
  }

  Side { warnings: run.warnings(), paths }
}

fn origins_of(before: Path, after: Path) -> List<Size?> {
  var origins: List<Size?> = List.filled(after.squares.size, none)
  for change in diff.items(before.squares, after.squares) {
    if change is :same(was, now) { origins[now] = was }
  }

  origins
}
