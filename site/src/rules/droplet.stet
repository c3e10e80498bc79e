// Droplets go by short names, so that nobody confuses one with a square such as C4.

pub const max_droplets = 26

pub type Droplet = Int where 0 <= it < max_droplets

const roll_call = """
  Ada Bo Cy Dot Eli Fay Gus Hal Ivy Jo Kit Lu Max
  Ned Oz Pip Quin Ro Sam Tia Uma Val Wes Xia Yui Zed
  """

const names: List<Text> = roll_call.words().list().map(name => Text(name))

pub fn name_of(droplet: Droplet) -> Text { names[droplet] }

pub fn droplet_named(name: Str) -> Droplet? { Droplet.of(try names.find_where(it => it == name)) }

expect names.size == max_droplets
expect droplet_named("Cy") == 2 and name_of(2) == "Cy"
