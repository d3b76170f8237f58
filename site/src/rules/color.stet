// The colors of insulation, as they're named and as they're drawn.
import json { Json }
import unicode

pub data Shade is Json { red: u8, green: u8, blue: u8 }
pub data Color is Json { name: Text, shade: Shade }

// Reads a shade as a color field gives it, such as "#1f6fd6".
pub fn Shade.parse(text: Str) -> Shade? {
  digits = try text.strip_prefix("#")
  if digits.size != 6 { return none }
  Shade.of(try digits.parse_digits(16))
}

pub fn Shade.of(rgb: Int) -> Shade {
  Shade { red: u8.wrap(rgb >> 16), green: u8.wrap(rgb >> 8), blue: u8.wrap(rgb) }
}

pub fn Shade.hex(self) -> Text { "#{@red.hex(2)}{@green.hex(2)}{@blue.hex(2)}" }

// Names that differ only in their capitals sound the same over a radio, so they share a key.
pub fn Color.spoken(self) -> Text { unicode.name_key(@name) }

// This ignores how the words are spaced too, since a saved name may have doubled spaces.
pub fn Color.words(self) -> Text { unicode.words(@spoken()).join(" ") }

pub const standard_tips: List<Color> = [
  Color { name: "White", shade: Shade.of(0xf6f4ee) },
  Color { name: "Red", shade: Shade.of(0xd62f2f) },
  Color { name: "Black", shade: Shade.of(0x1b1b1d) },
  Color { name: "Yellow", shade: Shade.of(0xf7d020) },
  Color { name: "Violet", shade: Shade.of(0x8a4bd0) },
]

pub const standard_rings: List<Color> = [
  Color { name: "Blue", shade: Shade.of(0x1f6fd6) },
  Color { name: "Orange", shade: Shade.of(0xf58220) },
  Color { name: "Green", shade: Shade.of(0x1f9d4d) },
  Color { name: "Brown", shade: Shade.of(0x86522b) },
  Color { name: "Slate", shade: Shade.of(0x8793a0) },
]

expect Shade.parse("#1f6fd6") == Shade { red: 31, green: 111, blue: 214 }
expect Shade.parse("blue") is none
expect Color { ..standard_rings[0], name: "Sky \u{a0}BLUE" }.words() == "sky blue"

test "a shade reads back from its text" (shade: Shade) { expect Shade.parse(shade.hex()) == shade }
