import colors

const dark = Hatch(Color.from_hex(0x303030))
const dry = Band { from: 0, color: Color.from_hex(0xffffff) }
const light = Band { from: 0.5, color: Color.from_hex(0x0000ff) }
const heavy = Band { from: 10, color: Color.from_hex(0xff0000) }

test "a rate on a bound belongs to the band above it, whatever order the bands came in" {
  scale = Scale([heavy, dry, light], dark)
  expect scale.band_for(each(0, 0.49)) == dry
  expect scale.band_for(each(0.5, 9.99)) == light
  expect scale.band_for(each(10, 1_000_000)) == heavy
}

test "a scale that leaves a rate with no color, or with two, is refused" {
  expect Scale([], dark) fails :no_zero_band
  expect Scale([light, heavy], dark) fails :no_zero_band
  expect Scale([light, dry, Band { ..heavy, from: 0.5 }], dark) fails :repeated_bound(0.5)
}

test "a band that could be taken for either shade of no data is refused" {
  color = each(dark.ground, dark.stripe, Color.from_hex(0x000000), Color.from_hex(0x808080))
  expect Scale([Band { ..dry, color }], dark) fails :looks_like_no_data(0)
  expect Scale([dry, Band { ..heavy, color }], dark) fails :looks_like_no_data(10)
}

test "a blended band starts with its own color, and gets halfway to the next" {
  scale = Scale([dry, light, heavy], dark).blended()
  expect scale.band_for(0.5) == light
  expect scale.band_for(9.99).color == light.color.mix(heavy.color, 0.5)
  expect scale.band_for(10) == heavy
  for hundredths in 50..999 {
    rate = Rate.units(hundredths)
    expect scale.band_for(rate).color.red <= scale.band_for(rate + 0.01).color.red
  }
}

test "blending leaves the first and last bands flat" {
  scale = Scale([dry, light, heavy], dark).blended()
  expect scale.band_for(0.49) == dry
  expect scale.band_for(1_000_000) == heavy
}

test "a band of 0.06 mm/h gets six even shades, and a narrower one stays flat" {
  shades = Scale([dry, light, Band { ..heavy, from: 0.56 }], dark).blended()
  for step, share in [F32(0), 0.1, 0.2, 0.3, 0.4, 0.5] {
    expect shades.band_for(0.5 + Rate.units(step)).color == light.color.mix(heavy.color, share)
  }

  narrow = Scale([dry, light, Band { ..heavy, from: 0.55 }], dark)
  expect narrow.blended().bands == narrow.bands
}

test "blending keeps every band, however narrow or wide" (bounds: List<Rate>) {
  var bands: List<Band> = [dry]
  for from in Set.of(bounds) {
    if from > 0 { bands.push(Band { from, color: heavy.color }) }
  }

  scale = Scale(bands, dark).blended()
  for band in bands { expect scale.band_for(band.from) == band }
}

test "a blend that passes through the color of no data is refused" {
  gray = Hatch(Color.from_hex(0x909090))
  scale = Scale([dry, Band { ..light, color: Color.from_hex(0) }, Band { ..dry, from: 10 }], gray)
  expect scale.blended() fails :looks_like_no_data(_)
}

// A color's lightness, a and b in CIELAB, a model of the eye that the program doesn't use.
fn cielab(color: Color) -> (F64, F64, F64) {
  (r, g, b) = (linear(color.red), linear(color.green), linear(color.blue))
  x = compress((0.4124 * r + 0.3576 * g + 0.1805 * b) / 0.9505)
  y = compress(0.2126 * r + 0.7152 * g + 0.0722 * b)
  z = compress((0.0193 * r + 0.1192 * g + 0.9505 * b) / 1.089)
  (116 * y - 16, 500 * (x - y), 200 * (y - z))
}

fn linear(channel: u8) -> F64 { colors.srgb_to_linear(F64(channel) / 255) }

fn compress(share: F64) -> F64 {
  if share > 0.008856 { share.cbrt() } else { 7.787 * share + 16.0 / 116 }
}

// A difference of about 2.3 is the least that anyone notices, and black to white is 100.
fn difference(one: Color, other: Color) -> F64 {
  (p, q) = (cielab(one), cielab(other))
  (p.0 - q.0).hypot(p.1 - q.1).hypot(p.2 - q.2)
}

test "whatever scale is accepted, the eye can tell each band from no data" (
  ground: Color,
  other: Color,
) {
  // Look-alikes are rare among random colors, so this also tries all that differ in one channel.
  var candidates: List<Color> = [other]
  for step in 0..256 {
    level = u8(step)
    candidates.push(Color { ..ground, red: level })
    candidates.push(Color { ..ground, green: level })
    candidates.push(Color { ..ground, blue: level })
  }

  for color in candidates {
    scale = Scale([Band { from: 0, color }], Hatch(ground)) catch _ { continue }
    expect difference(color, scale.no_data.ground) >= 5 * 2.3
    expect difference(color, scale.no_data.stripe) >= 5 * 2.3
  }
}

test "a band that's far lighter or darker than no data is accepted" (ground: Color, color: Color) {
  hatch = Hatch(ground)
  if [ground, hatch.stripe].all(shade => (cielab(shade).0 - cielab(color).0).abs() >= 35) {
    expect Scale([Band { from: 0, color }], hatch).bands.size == 1
  }
}
