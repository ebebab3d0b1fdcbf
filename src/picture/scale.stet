// The color scale: a color for each band of rain rates, and two shades for no data.
pub module

import mosaic/rain { Rate }
import ./color { Color }

// A band runs from its lower bound up to, but not including, the next band's.
pub data Band { from: Rate, color: Color }

// No data is drawn as stripes on a ground.
pub data Hatch { ground: Color, stripe: Color }

pub type Scale { pub readonly bands: List<Band>, pub readonly no_data: Hatch }
  // Every rate has a band.
  claim @bands.size > 0 and @bands[0].from == 0
  claim every high in 0..@bands.size {
    every low in 0..high { @bands[low].from < @bands[high].from }
  }
  claim every band in @bands { @no_data.stands_out_from(band.color) }

pub type ScaleError = no_zero_band | repeated_bound(Rate) | looks_like_no_data(Rate)

pub fn ScaleError.message(self) -> Text {
  match self {
    :no_zero_band => "there's no band from 0, so dry air has no color"
    :repeated_bound(from) => "two bands start at {from}"
    :looks_like_no_data(from) => "the color from {from} looks too much like no data"
  }
}

pub fn Hatch.new(ground: Color) -> Hatch { Hatch { ground, stripe: ground.stripe() } }

// The stripes are diagonal, so that they don't line up with the cells.
pub fn Hatch.color_at(self, x: Size, y: Size) -> Color {
  if (x + y) % 8 < 2 { @stripe } else { @ground }
}

pub fn Hatch.stands_out_from(self, color: Color) -> Bool {
  claim result == every shade in [@ground, @stripe] { shade.stands_out_from(color) }

  @ground.stands_out_from(color) and @stripe.stands_out_from(color)
}

// The bands may come in any order.
pub fn Scale.new(bands: [Band], no_data: Hatch) -> Scale fails ScaleError {
  claim if succeeds {
    is_permutation(result.bands, bands) and result.no_data == no_data
  }

  // A sound scale is never refused.
  spec has_zero = any band in bands { band.from == 0 }
  spec has_no_repeat = every high in 0..bands.size {
    every low in 0..high { bands[low].from != bands[high].from }
  }

  spec is_distinct = every band in bands { no_data.stands_out_from(band.color) }
  claim if has_zero and has_no_repeat and is_distinct { succeeds }

  sorted = bands.sorted_by(band => band.from)
  if sorted.is_empty() or sorted[0].from != 0 { fail ScaleError.no_zero_band }
  for at, band in sorted {
    if at > 0 and sorted[at - 1].from == band.from { fail ScaleError.repeated_bound(band.from) }
    if not no_data.stands_out_from(band.color) { fail ScaleError.looks_like_no_data(band.from) }
  }

  Scale { bands: sorted, no_data }
}

pub fn Scale.band_for(self, rate: Rate) -> Band {
  // It's the band with the largest lower bound that isn't above the rate.
  claim @bands.has(result) and result.from <= rate
  claim every band in @bands {
    if band.from <= rate { band.from <= result.from }
  }

  claim never panics

  @bands[@bands.partition_point(band => band.from <= rate) - 1]
}

const shades_per_band = 6

// Returns a finer scale, in which each band shades toward the next one's color. It gets only
// halfway, so the bounds still show. The first band stays flat, so that all dry air looks the same,
// and so does the last, which has no next. It fails if a shade comes too close to no data.
pub fn Scale.blended(self) -> Scale fails ScaleError {
  // No data looks the same, and a rate on a band's bound keeps that band's own color.
  claim if succeeds { result.no_data == @no_data }
  claim if succeeds {
    every band in @bands { result.band_for(band.from) == band }
  }

  // The first band and the last stay flat.
  claim if succeeds {
    every rate: Rate {
      if not @is_inner(rate) { result.band_for(rate) == @band_for(rate) }
    }
  }

  var bands = copy @bands
  for at in 2..@bands.size {
    invariant every band in @bands { bands.has(band) }
    invariant every band in bands { @bands.has(band) or @is_inner(band.from) }

    bands.append(shades_between(@bands[at - 1], @bands[at]))
  }

  finer = Scale(bands, @no_data)
  prove every rate: Rate {
    if not @is_inner(rate) { finer.band_for(rate) == @band_for(rate) }
  } by {
    outer_bands_stay_flat(self, finer, rate)
  }

  finer
}

// Whether a rate is in neither the first band nor the last.
pub spec fn Scale.is_inner(self, rate: Rate) -> Bool {
  @bands.size > 1 and @bands[1].from <= rate < @bands[@bands.size - 1].from
}

proof fn outer_bands_stay_flat(scale: Scale, finer: Scale, rate: Rate) {
  require every band in scale.bands { finer.bands.has(band) }
  require every band in finer.bands { scale.bands.has(band) or scale.is_inner(band.from) }
  require not scale.is_inner(rate)

  claim finer.band_for(rate) == scale.band_for(rate)

  own = scale.band_for(rate)
  shade = finer.band_for(rate)
  prove finer.bands.has(own) and own.from <= shade.from
  prove not scale.is_inner(shade.from)
  prove scale.bands.has(shade)
  prove shade.from == own.from
}

// The shades that follow a band's own color. A band that's too narrow to divide has none.
fn shades_between(band: Band, next: Band) -> List<Band> {
  require band.from < next.from

  claim every shade in result { band.from < shade.from < next.from }

  step = (next.from - band.from).div(shades_per_band, :down)
  if step == 0 { return [] }

  var shades = List<Band>()
  for shade in 1..shades_per_band {
    share = 0.5 * F32(shade) / F32(shades_per_band - 1)
    shades.push(Band { from: band.from + step * shade, color: band.color.mix(next.color, share) })
  }

  shades
}
