// The timeline as data: a lane for each droplet, with a cell for each tick at which it's busy.
import ../rules/droplet { Droplet }
import ../rules/grid { Direction }
import ../rules/run { Run }
import ../rules/schedule { Stay }
import ../rules/track { stays_of }
import ./color { Color, tint }

// A `wait` is the student's own. A droplet `holds` until its partner is ready to merge.
pub type Mark = dispense | move(Direction) | wait | inserted_wait | hold | merge | split | drain

pub data Cell { key tick: Int, mark: Mark, color: Color }

// `is_resting` is false if the lane ends by merging into another, or by draining.
pub data Lane { key droplet: Droplet, cells: List<Cell>, is_resting: Bool, is_wash: Bool }

// Liquid that passes from one lane to another, and gets there at `tick`.
pub data Link { from_lane: Int, to_lane: Int, tick: Int, color: Color }

// A droplet that's split off goes just below its parent.
pub fn lane_order(run: Run) -> List<Droplet> {
  var order = List<Droplet>()
  for step in run.plan.steps {
    match step.action {
      :dispense(_) => order.push(step.droplet)
      :split(split) => order.insert(position_in(order, step.droplet) + 1, split.child)
      else => {}
    }
  }

  order
}

fn position_in(order: [Droplet], droplet: Droplet) -> Size {
  order.find(droplet) else panic("every droplet has a lane")
}

pub fn lanes(run: Run) -> List<Lane> {
  lane_order(run).map(droplet => {
    stays = stays_of(run, droplet)
    Lane {
      droplet,
      cells: stays.flat_map(stay => cells_of(run, stay)),
      is_resting: stays.any(stay => stay.leaves is none),
      is_wash: stays.any(stay => stay.stop.is_wash),
    }
  })
}

fn cells_of(run: Run, stay: Stay) -> List<Cell> {
  color = tint(stay.stop.mixture)
  mark: Mark = match run.plan.steps[stay.stop.began_by].action {
    :dispense(_) => :dispense
    :move(direction) => :move(direction)
    :wait => :wait
    :merge(_) => :merge
    :split(_) => :split
    :drain => panic("a drain begins no stay")
  }

  var cells = List<Cell>()
  for tick in stay.arrives - run.waits_off_plate(stay)..stay.arrives {
    cells.push(Cell { tick, mark: :inserted_wait, color })
  }

  cells.push(Cell { tick: stay.arrives, mark, color })
  leaves = stay.leaves else return cells
  for tick in stay.arrives + 1..leaves {
    cells.push(Cell {
      tick,
      mark: if tick < leaves - run.waits_after(stay) { :hold } else { :inserted_wait },
      color,
    })
  }

  if stay.stop.ends_with_drain(run.plan.steps) {
    cells.push(Cell { tick: leaves, mark: :drain, color })
  }

  cells
}

pub fn links(run: Run) -> List<Link> {
  order = lane_order(run)
  var found = List<Link>()
  for stay in run.stays {
    for at in stay.stop.sources {
      source = run.stays[at].stop
      if source.droplet == stay.stop.droplet { continue }
      found.push(Link {
        from_lane: position_in(order, source.droplet),
        to_lane: position_in(order, stay.stop.droplet),
        tick: stay.arrives,
        color: tint(source.mixture),
      })
    }
  }

  found
}
