# Each catchment's name, and then its corners in order, as km east and north.
catchment Upper Otter
corner 26 40
corner 42 34
corner 52 46
corner 48 60
corner 32 56

catchment Tanners Brook
corner 68 36
corner 100 38
corner 106 58
corner 80 64
