// The color of a mixture. Dyes absorb light, so they mix as paints do, and blue and yellow make
// green.
import colors
import ../rules/mixture { Mixture, Reagent }

pub data Color { red: F64, green: F64, blue: F64 }

pub table color_of(reagent: Reagent) -> Color {
  :clear  => Color { red: 222.0, green: 238.0, blue: 250.0 }
  :blue   => Color { red: 44.0, green: 160.0, blue: 255.0 }
  :yellow => Color { red: 255.0, green: 222.0, blue: 44.0 }
  :red    => Color { red: 255.0, green: 72.0, blue: 128.0 }
  :green  => Color { red: 40.0, green: 220.0, blue: 150.0 }
  :violet => Color { red: 160.0, green: 100.0, blue: 255.0 }
  :wash   => Color { red: 150.0, green: 166.0, blue: 172.0 }
}

// Water counts for less than its share, so that a weak dilution can still be told from water.
const water_weight = 0.35

pub fn tint(mixture: Mixture) -> Color {
  var color = color_of(:clear), weight_so_far = 0.0
  for reagent in mixture.ingredients() {
    weight = mixture.concentration(reagent).to_float()
      * if reagent == :clear { water_weight } else { 1.0 }
    weight_so_far += weight
    color = color.toward(color_of(reagent), weight / weight_so_far)
  }

  color
}

// A geometric blend, which goes from this color at 0 to the other at 1.
pub fn Color.toward(self, other: Color, amount: F64) -> Color {
  Color {
    red: @red * (other.red / @red).pow(amount),
    green: @green * (other.green / @green).pow(amount),
    blue: @blue * (other.blue / @blue).pow(amount),
  }
}

// The form that a style, a `fill` or a `stroke` takes.
pub fn Color.css(self) -> colors.Color {
  (red, green, blue) = @rounded()
  colors.rgb(u8(red), u8(green), u8(blue))
}

pub fn Color.rounded(self) -> (Int, Int, Int) { (channel(@red), channel(@green), channel(@blue)) }

fn channel(level: F64) -> Int { level.round().to_int_clamped(0, 255) }

expect color_of(:blue).toward(color_of(:yellow), 0.5).rounded() == (106, 188, 106)
