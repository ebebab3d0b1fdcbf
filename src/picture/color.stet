// The colors that a picture holds. They're mixed by `shading`, in linear light.
pub module

import colors
import shading { Rgb }

// In sRGB, as PPM has it.
pub data Color { red: u8, green: u8, blue: u8 }

pub const black: Color = Color.from_hex(0x000000)
pub const white: Color = Color.from_hex(0xffffff)

// A quarter of a channel's range.
const clear_difference = 64

// In Oklab, where black to white is 1, and about 0.02 is the least that anyone notices.
const clear_distance = 0.1

// The share of white that a lit room adds to a screen. It makes the darkest colors look alike.
const glare: F32 = 0.05

// The shares of white and of black that make a stripe. They're small because every band has to
// stand out from the stripes too, but they give any color a contrast ratio of at least 1.15.
const stripe_lightening: F32 = 0.05
const stripe_darkening: F32 = 0.35

// A little white shows less on a lighter color, and falls short of that ratio just above this.
const dark_luminance_limit: F32 = 0.2

pub fn Color.from_hex(rgb: u32) -> Color {
  Color { red: u8.wrap(rgb >> 16), green: u8.wrap(rgb >> 8), blue: u8.wrap(rgb) }
}

// Whether the two are clearly different. A channel that's far off isn't enough by itself, since the
// eye hardly sees some red in a bright green.
pub fn Color.stands_out_from(self, other: Color) -> Bool {
  claim result
    == (@looks_far_from(other)
      and ((Int(@red) - other.red).abs() >= 64
        or (Int(@green) - other.green).abs() >= 64
        or (Int(@blue) - other.blue).abs() >= 64))

  @looks_far_from(other)
    and (is_far(@red, other.red) or is_far(@green, other.green) or is_far(@blue, other.blue))
}

fn is_far(a: u8, b: u8) -> Bool { max(a, b) - min(a, b) >= clear_difference }

pub fn Color.looks_far_from(self, other: Color) -> Bool {
  (here, there) = (@appearance(), other.appearance())
  (here.0 - there.0).hypot(here.1 - there.1).hypot(here.2 - there.2) >= clear_distance
}

// Where the color is in Oklab, as it's seen on a screen.
fn Color.appearance(self) -> (F64, F64, F64) {
  seen = @mix(white, glare)
  colors.rgb(seen.red, seen.green, seen.blue).to_oklab()
}

// Goes from this color to the other as `share` goes from 0 to 1.
pub fn Color.mix(self, other: Color, share: F32) -> Color {
  pixel = @light().mix(other.light(), share).opaque().to_packed()
  Color { red: u8.wrap(pixel), green: u8.wrap(pixel >> 8), blue: u8.wrap(pixel >> 16) }
}

// A neighboring shade that shows up as stripes: lighter on a dark color, and darker on a light one.
pub fn Color.stripe(self) -> Color {
  light = @light()
  luminance = 0.2126 * light.r + 0.7152 * light.g + 0.0722 * light.b  // These are sRGB's weights.
  is_dark = luminance < dark_luminance_limit
  if is_dark { @mix(white, stripe_lightening) } else { @mix(black, stripe_darkening) }
}

fn Color.light(self) -> Rgb {
  shading.srgb((u32(@red) << 16) | (u32(@green) << 8) | u32(@blue))
}

test "mixing in none or all of a color changes nothing or everything" (a: Color, b: Color) {
  expect a.mix(b, 0) == a
  expect a.mix(b, 1) == b
}

expect Color.from_hex(0x102030) == Color { red: 16, green: 32, blue: 48 }
expect black.mix(white, 0.5) == Color.from_hex(0xbcbcbc)
