# Notes

## Open questions
- **When does a gate cover a cell?** SPEC.md doesn't say. Here it does if their areas overlap, however
  little, so that a small, strong echo is never lost in a large cell. The price is that a cell counts
  as seen when only a part of it was. Sampling each cell's center would do the opposite.
- **Flat bands or blended ones?** SPEC.md gives a value its band's color, and also speaks of blended
  bands. The picture is flat unless `--blend` asks for shades within each band.
- **What do the radars' files look like?** SPEC.md gives no formats, so they're invented here, and
  README.md describes them.

## Rules that must always hold
1. A missing or blocked gate never changes a cell, and is never taken for zero rain.
2. A cell shows the strongest of the valid gates that cover it, whichever radar they came from.
3. A cell that no valid gate covers is reported and drawn as no data, and no other cell is.
4. No data looks clearly different from dry air, and from any rain, however the scale is edited.
5. A rain rate gets the color of the band with the largest lower bound that isn't above it.
6. A stronger echo never gives a lower rain rate.
