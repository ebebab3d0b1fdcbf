// A model of how well a stripe shows, which shares no code with the program.
import colors
import ./color { Color }

// How much light each level of a channel gives, from 0 to 1.
const levels: List<F64> = List.filled_by(256, level => colors.srgb_to_linear(F64(level) / 255))

// WCAG's contrast ratio, which allows for glare. It's 1 for the same lightness, and 21 at most.
fn contrast(one: Color, other: Color) -> F64 {
  (a, b) = (luminance(one) + 0.05, luminance(other) + 0.05)
  max(a, b) / min(a, b)
}

fn luminance(color: Color) -> F64 {
  0.2126 * levels[color.red] + 0.7152 * levels[color.green] + 0.0722 * levels[color.blue]
}

// On a mid gray, this is 4 steps of CIELAB's lightness, where 2.3 is the least that anyone notices.
pub fn shows_on(stripe: Color, ground: Color) -> Bool { contrast(stripe, ground) >= 1.15 }
