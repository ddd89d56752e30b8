import colors { Color }
import ../life/blend { mix }

// A color that can be mixed without rounding. Each part is from 0 to 255.
pub data Paint { red: F64, green: F64, blue: F64 }

pub fn rgb(hex: u32) -> Paint {
  Paint { red: F64(hex >> 16), green: F64((hex >> 8) & 255), blue: F64(hex & 255) }
}

pub const white = rgb(0xfbf7ee)
pub const black = rgb(0x241a1a)

pub fn Paint.toward(self, other: Paint, share: F64) -> Paint {
  Paint {
    red: mix(@red, other.red, share),
    green: mix(@green, other.green, share),
    blue: mix(@blue, other.blue, share),
  }
}

// Shadows lean toward plum, since black ones make skin look gray.
pub fn Paint.darker(self, share: F64) -> Paint { @toward(rgb(0x2a0d14), share) }

pub fn Paint.lighter(self, share: F64) -> Paint { @toward(white, share) }

pub fn Paint.color(self) -> Color { colors.rgb(byte(@red), byte(@green), byte(@blue)) }

fn byte(part: F64) -> u8 { u8(part.round().to_int_clamped(0, 255)) }

// Returns the color that's `share` of the way along evenly spaced stops.
pub fn along(stops: [u32], share: F64) -> Paint {
  require stops.size >= 2

  position = share * F64(stops.size - 1)
  at = position.floor().to_int_clamped(0, stops.size - 2)
  rgb(stops[at]).toward(rgb(stops[at + 1]), position - F64(at))
}

expect rgb(0x0a80ff).color() == colors.rgb(10, 128, 255)
expect along([0x000000, 0x204060, 0xffffff], 0.25) == rgb(0x102030)
expect along([0x000000, 0x204060, 0xffffff], 1.0) == rgb(0xffffff)
