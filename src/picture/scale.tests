const dark = Hatch(Color.from_hex(0x303030))
const dry = Band { from: 0, color: Color.from_hex(0xffffff) }
const light = Band { from: 0.5, color: Color.from_hex(0x0000ff) }
const heavy = Band { from: 10, color: Color.from_hex(0xff0000) }

test "a rate on a bound belongs to the band above it, whatever order the bands came in" {
  scale = Scale([heavy, dry, light], dark)
  expect scale.band_for(each(0, 0.49)) == dry
  expect scale.band_for(each(0.5, 9.99)) == light
  expect scale.band_for(each(10, 1_000_000)) == heavy
}

test "a scale that leaves a rate with no color, or with two, is refused" {
  expect Scale([], dark) fails :no_zero_band
  expect Scale([light, heavy], dark) fails :no_zero_band
  expect Scale([light, dry, Band { ..heavy, from: 0.5 }], dark) fails :repeated_bound(0.5)
}

test "a band that could be taken for either shade of no data is refused" {
  color = each(dark.ground, dark.stripe, Color.from_hex(0x000000), Color.from_hex(0x808080))
  expect Scale([Band { ..dry, color }], dark) fails :looks_like_no_data(0)
  expect Scale([dry, Band { ..heavy, color }], dark) fails :looks_like_no_data(10)
}
