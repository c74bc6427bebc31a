import json { Json }

pub data Color is Json { red: u8, green: u8, blue: u8 }

pub fn Color.new(rgb: Int) -> Color {
  Color { red: u8.wrap(rgb >> 16), green: u8.wrap(rgb >> 8), blue: u8.wrap(rgb) }
}

// Reads what a color field gives, such as "#5b7553".
pub fn Color.from_hex(text: Str) -> Color? {
  digits = try text.strip_prefix("#")
  if digits.size != 6 { return none }
  Color(try digits.parse_digits(16))
}

pub fn Color.hex(self) -> Text { "#{Int(@red).hex(2)}{Int(@green).hex(2)}{Int(@blue).hex(2)}" }

test "a color reads back from its hex" (color: Color) {
  expect Color.from_hex(color.hex()) == color
}

expect Color(0x0a7f53).hex() == "#0a7f53"
expect Color.from_hex("#fff") is none
