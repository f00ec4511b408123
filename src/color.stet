// Colors are kept as amounts of light, since that's what a lamp's level sets and what adds up in
// the eye. People and picture files use sRGB, which isn't proportional to light.

pub const full_light = 1 << 15

pub type Light = u16 where it <= full_light
pub data Color { red: Light, green: Light, blue: Light }
pub type Channel = red | green | blue

pub fn Color.light(self, channel: Channel) -> Light {
  match channel {
    :red => @red
    :green => @green
    :blue => @blue
  }
}

pub const white = Color { red: full_light, green: full_light, blue: full_light }

// Reads six hex digits of sRGB, such as ff8800.
pub fn from_hex(text: Str) -> Color? {
  if text.size != 6 { return none }
  number = try text.parse_digits(16)
  Color {
    red: from_srgb(u8.wrap(number >> 16)),
    green: from_srgb(u8.wrap(number >> 8)),
    blue: from_srgb(u8.wrap(number)),
  }
}

fn from_srgb(code: u8) -> Light {
  value = F64(code) / 255.0
  part = if value <= 0.04045 { value / 12.92 } else { ((value + 0.055) / 1.055).pow(2.4) }
  Light((part * F64(full_light)).round().to_int() else panic("it's from 0 to 1"))
}

// `part` is a fraction of full light. Anything brighter is shown as white.
pub fn to_srgb(part: F64) -> u8 {
  value = if part <= 0.0031308 { part * 12.92 } else { 1.055 * part.pow(1.0 / 2.4) - 0.055 }
  u8((value * 255.0).round().to_int_clamped(0, 255))
}

test "every sRGB code comes back from its light" {
  for code in u8(0)..=255 {
    expect to_srgb(F64(from_srgb(code)) / F64(full_light)) == code
  }
}

test from_hex {
  "ffffff" => white
  "FF8000" => Color { red: 32_768, green: 7073, blue: 0 }
  "000001" => Color { red: 0, green: 0, blue: 10 }
  "fff"    => none
  "+fffff" => none
  "00ff0g" => none
}
