// A picture's colors: those that it's painted with, and the bands that its legend labels.
pub module

import mosaic/rain { Rate }
import ./scale { Scale, ScaleError }

// Blending splits a band into several shades, but the band still has just one label.
pub type Palette { pub readonly shades: Scale, pub readonly labeled_bounds: List<Rate> }

pub fn Palette.flat(scale: Scale) -> Palette {
  Palette { shades: scale, labeled_bounds: lower_bounds(scale) }
}

pub fn Palette.blended(scale: Scale) -> Palette fails ScaleError {
  Palette { shades: scale.blended(), labeled_bounds: lower_bounds(scale) }
}

fn lower_bounds(scale: Scale) -> List<Rate> { scale.bands.map(band => band.from) }
