// Reads what the student has typed. A field that's tied to a number would do this itself, but
// couldn't say what's allowed when it refuses one.
import unicode

// The digits may be those of any script.
pub fn whole_number(typed: Str) -> Int? {
  var plain = ""
  for char in unicode.trim(typed).chars {
    if unicode.digit_value(char) is some(digit) {
      plain.add("{digit}")
    } else {
      plain.push_char(char)
    }
  }

  plain.to_int()
}

expect whole_number(each("12", " 12 ", "+012", "１２")) == 12
expect whole_number(each("", "1.5", "1 2", "twelve")) is none
