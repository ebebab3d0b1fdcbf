# 120 km from west to east, and 90 km from south to north.
southwest 0 0
cell 0.5
columns 240
rows 180
