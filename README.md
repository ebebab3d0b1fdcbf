# radar-mosaic

Merges overlapping weather radar sweeps into one map of rain rates. SPEC.md has the brief.
