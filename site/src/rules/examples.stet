// Experiments to start from. The first is what a new visitor sees.
import ./plan { Plan }
import ./script { steps_from }

pub table Example | title: Str {
  color_wheel     | "Color wheel"
  dilution        | "Serial dilution"
  rush_hour       | "Rush hour"
  head_on         | "Head on"
  wash_and_drain  | "Wash and drain"
}

pub fn Example.plan(self) -> Plan {
  Plan { title: @title, notes: @notes(), steps: steps_from(@script()) }
}

fn Example.notes(self) -> Str {
  match self {
    :color_wheel => "Three dyes split and pair off to make green, orange and purple. The timing is off, so try inserting waits. Then find Hal a better place to start."
    :dilution => "Ada takes on water four times and leaves half of herself behind each time, at 1/2, 1/4, 1/8 and 1/16 strength."
    :rush_hour => "Eight droplets of one liquid set off at once. Let the page insert waits, and watch them take turns."
    :head_on => "No wait can get these two past each other. Go to step 0, and drag one of them along a detour."
    :wash_and_drain => "Ada is diluted, and leaves a trail across the plate on her way to the drain. Cy washes a gap in it, so Dot can come on later and cross. Remove Cy to see what that saves."
  }
}

fn Example.script(self) -> Str {
  match self {
    :color_wheel => color_wheel
    :dilution => dilution
    :rush_hour => rush_hour
    :head_on => head_on
    :wash_and_drain => wash_and_drain
  }
}

const color_wheel = """
  Ada starts B5 blue 4
  Ada goes RR
  Ada splits U 1/2 Dot
  Bo starts H1 yellow 4
  Bo goes DD
  Bo splits L 1/2 Eli
  Cy starts O5 red 3
  Cy goes LL
  Cy splits U 1/3 Fay
  Dot goes UUR
  Eli goes U
  Dot absorbs Eli
  Fay goes UUL
  Bo goes RU
  Fay absorbs Bo
  Fay goes RRRR
  Gus starts H6 clear 1
  Gus goes UULL
  Dot absorbs Gus
  Dot goes LLLL
  Ada goes DDRRR
  Cy goes DDLLLL
  Ada absorbs Cy
  Hal starts P8 clear 2
  Hal goes ULLLLULLLL
  Ada absorbs Hal
  """

const dilution = """
  Ada starts C9 violet 2
  Bo starts C1 clear 2
  Cy starts F1 clear 2
  Dot starts I1 clear 2
  Eli starts L1 clear 2
  Ada goes UUU
  Bo goes DDD
  Ada absorbs Bo
  Ada splits L 1/2 Fay
  Fay goes UUU
  Ada goes DRR
  Cy goes DDD
  Ada absorbs Cy
  Ada splits L 1/2 Gus
  Gus goes UUU
  Ada goes DRR
  Dot goes DDD
  Ada absorbs Dot
  Ada splits L 1/2 Hal
  Hal goes UUU
  Ada goes DRR
  Eli goes DDD
  Ada absorbs Eli
  Ada splits L 1/2 Ivy
  Ivy goes UUU
  Ada goes RRDDD
  """

const rush_hour = """
  Ada starts A3 green 2
  Ada goes RRRRRRRRRRRRRRR
  Bo starts P5 green 2
  Bo goes LLLLLLLLLLLLLLL
  Cy starts A7 green 2
  Cy goes RRRRRRRRRRRRRRR
  Dot starts D1 green 1
  Dot goes DDDDDDDD
  Eli starts F9 green 1
  Eli goes UUUUUUUU
  Fay starts H1 green 1
  Fay goes DDDDDDDD
  Gus starts K9 green 1
  Gus goes UUUUUUUU
  Hal starts M1 green 1
  Hal goes DDDDDDDD
  """

const head_on = """
  Ada starts C5 blue 2
  Ada goes RRRRRRRRRRRU
  Bo starts N5 blue 3
  Bo goes LLLLLLLLLLLD
  """

const wash_and_drain = """
  Ada starts A5 blue 2
  Ada goes RRR
  Bo starts D1 clear 2 at 2
  Bo goes DD
  Ada absorbs Bo
  Ada goes RRRRRRRRRRRR
  Ada drains
  Cy starts J1 wash 2 at 12
  Cy goes DDDDDDDD
  Cy drains
  Dot starts J1 red 2 at 16
  Dot goes DDDDDD
  """
