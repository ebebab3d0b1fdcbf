# east north name
57.2 40.6 Mill Weir
47.0 52.3 Otter Bridge
97.4 49.0 Tanners Ford
30.0 38.5 High Reservoir
11.0 79.0 Ridge Farm
131.0 12.0 Estuary
