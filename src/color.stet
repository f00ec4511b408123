// Colors are kept as amounts of light, since that's what a lamp's level sets and what adds up in
// the eye. People and picture files use sRGB, which isn't proportional to light.

pub const full_light = 1 << 15

pub type Light = u16 where it <= full_light
pub data Color { red: Light, green: Light, blue: Light }

pub const white = Color { red: full_light, green: full_light, blue: full_light }

// Reads six hex digits of sRGB, such as ff8800.
pub fn from_hex(text: Str) -> Color? {
  if text.size != 6 { return none }
  number = try text.parse_digits(16)
  Color {
    red: from_srgb(u8.wrap(number >> 16)),
    green: from_srgb(u8.wrap(number >> 8)),
    blue: from_srgb(u8.wrap(number)),
  }
}

fn from_srgb(code: u8) -> Light {
  value = F64(code) / 255.0
  part = if value <= 0.04045 { value / 12.92 } else { ((value + 0.055) / 1.055).pow(2.4) }
  Light((part * F64(full_light)).round().to_int() else panic("it's from 0 to 1"))
}

test from_hex {
  "ffffff" => white
  "FF8000" => Color { red: 32_768, green: 7073, blue: 0 }
  "000001" => Color { red: 0, green: 0, blue: 10 }
  "fff"    => none
  "+fffff" => none
  "00ff0g" => none
}
