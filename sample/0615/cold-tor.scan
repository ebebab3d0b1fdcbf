# Cold Tor, a quarter of an hour later. The rain has eased.
slot 2027-01-07T06:15:00Z
site 58 18
sweep elevation 0.5 beam 3 start 1 length 1 gates 38
ray 0 19 22 24 27 29 31 33 35 36 38 38 39 38 38 38 39 42 45 49 51 52 52 51 48 45 41 37 35 33 32 30 29 28 28 28 29 29 30
ray 3 19 22 24 26 29 31 33 35 36 37 38 38 38 38 38 39 41 44 48 50 M 51 50 47 43 40 37 36 35 34 33 32 32 33 33 34 35 35
ray 6 19 21 24 26 28 30 32 34 36 37 37 37 37 37 37 38 40 42 45 48 49 49 47 45 42 39 38 37 36 35 35 35 36 37 38 39 39 38
ray 9 18 21 23 26 28 30 32 34 35 36 36 36 36 36 36 37 38 40 43 45 46 46 44 42 40 39 38 37 36 36 37 38 39 40 41 41 41 40
ray 12 18 21 23 25 27 29 31 33 34 35 35 35 35 34 35 35 36 38 40 41 42 42 42 41 39 38 37 37 36 37 38 39 40 41 42 41 41 39
ray 15 18 20 23 25 27 29 30 32 33 34 34 33 33 33 33 34 35 36 37 38 39 40 39 39 38 37 36 36 36 37 38 39 40 40 40 40 38 38
ray 18 18 20 22 24 26 28 30 31 32 33 32 32 31 31 31 32 33 34 35 36 36 36 36 35 35 34 34 34 34 35 36 37 37 37 37 36 36 37
ray 21 18 20 22 24 25 27 29 30 31 31 31 30 29 29 29 30 30 31 32 32 32 32 32 31 31 30 30 31 31 32 32 33 33 33 32 32 33 36
ray 24 17 19 21 23 25 26 28 29 30 29 29 28 27 27 27 27 28 28 29 28 28 27 26 26 26 25 25 26 26 27 27 27 27 M 26 26 27 30
ray 27 17 19 21 22 24 25 27 28 28 28 27 26 25 24 24 25 25 25 25 24 23 22 21 20 19 19 19 19 19 19 19 19 19 19 18 18 18 20
ray 30 17 18 20 22 23 24 26 26 26 26 25 24 22 22 22 22 22 22 21 20 19 17 16 14 13 12 11 11 11 10 10 10 10 9 9 8 8 8
ray 33 17 18 19 21 22 23 24 25 25 24 23 21 20 19 19 18 18 18 17 16 14 12 10 8 6 5 3 2 1 0 0 -1 -2 -3 -3 -4 -4 -4
ray 36 16 17 19 20 21 22 23 M 23 22 20 19 17 16 15 15 14 14 13 11 9 7 5 3 0 -2 -4 -6 -8 -10 -11 -13 -14 -15 -16 -17 -17 -18
ray 39 16 B B B B B B B B B B B B B B B B B B B B B B B B B B B B B B B B B B B B B
ray 42 M B B B B B B B B B B B B B B B B B B B B B B B B B B B B B B B B B B B B B
ray 45 15 B B B B B B B B B B B B B B B B B B B B B B B B B B B B B B B B B B B B B
ray 48 15 B B B B B B B B B B B B B B B B B B B B B B B B B B B B B B B B B B B B B
ray 51 15 B B B B B B B B B B B B B B B B B B B B B B B B B B B B B B B B B B B B B
ray 54 14 15 15 15 15 15 14 13 10 8 5 2 -2 -5 -9 -12 -16 -19 -22 -26 -30 -30 -30 -30 -30 -30 -30 -30 -30 -30 -30 -30 -30 -30 -30 -30 -30 -30
ray 57 14 14 14 14 14 14 12 11 8 6 2 -1 -5 -9 -13 -18 -22 -26 -30 -30 -30 -30 -30 -30 -30 -30 -30 -30 -30 -30 -30 -30 -30 -30 -30 -30 -30 -30
ray 60 14 14 13 13 13 12 11 9 6 3 0 -4 -9 -13 -18 -23 -28 -30 -30 -30 -30 -30 -30 -30 -30 -30 M -30 -30 -30 -30 -30 -30 -30 -30 -30 -30 -30
ray 63 14 13 13 12 12 11 9 7 4 1 -3 -7 -12 -17 -22 -28 -30 -30 -30 -30 -30 -30 -30 -30 -30 -30 -30 -30 -30 -30 -30 -30 -30 -30 -30 -30 -30 -30
ray 66 13 13 12 11 11 9 8 5 2 -2 -6 -10 -15 -21 -26 -30 -30 -30 -30 -30 -30 -30 -30 -30 -25 -21 -18 -17 -18 -20 -23 -27 -30 -30 -30 -30 -30 -30
ray 69 13 12 11 10 9 8 6 3 0 -4 -8 -13 -19 -24 -30 -30 -30 -30 -30 -30 -30 -30 -25 -16 -9 -4 -1 1 1 -1 -4 -8 -13 -19 -27 -30 -30 -30
ray 72 13 12 11 9 8 7 4 1 -2 -6 -11 -16 -22 -28 -30 -30 -30 -30 -30 -30 -30 -24 -14 -5 3 9 13 15 16 15 12 8 3 -3 -11 -19 -29 -30
ray 75 12 11 10 9 7 5 3 0 -4 -9 -13 -19 -25 -30 -30 -30 -30 -30 -30 -30 -28 -16 -5 4 12 18 22 25 26 26 24 20 16 9 2 -7 -17 -28
ray 78 12 11 9 8 6 4 1 -2 -6 -11 -16 -22 -28 -30 -30 -30 -30 -30 -30 -30 -23 -11 0 9 17 23 28 31 33 33 31 29 24 18 11 2 -8 -19
ray 81 12 10 8 7 5 3 0 -4 -8 -13 -18 -24 -30 -30 -30 -30 -30 -30 -30 -30 -20 -8 2 11 19 25 30 33 35 36 35 32 28 23 16 7 -3 -14
ray 84 12 10 8 6 4 1 -2 -5 -10 -15 -20 -27 -30 -30 -30 -30 -30 -30 -30 -30 -20 -8 2 10 18 24 28 32 34 34 34 31 27 22 16 8 -2 -13
ray 87 11 9 7 5 3 0 -3 -7 -11 -17 -23 -29 -30 -30 -30 -30 -30 -30 -30 -30 -22 -11 M 7 14 20 24 28 30 30 29 26 22 17 11 2 -7 -18
ray 90 11 9 6 4 2 -1 -4 -8 -13 -19 -25 -30 -30 -30 -30 -30 -30 -30 -30 -30 -28 -17 -8 1 8 13 18 21 23 23 21 18 14 8 1 -8 -17 -28
ray 93 11 8 6 3 1 -2 -6 -10 -15 -21 -27 -30 -30 -30 -30 -30 -30 -30 -30 -30 -30 -25 -16 -8 -1 5 9 12 13 12 10 6 1 -6 -13 -22 -30 -30
ray 96 11 8 5 2 0 -4 -7 -12 -17 -23 -29 -30 -30 -30 -30 -30 -30 -30 -30 -30 -30 -30 -27 -19 -12 -7 -3 -1 -1 -2 -5 -9 -15 -22 -30 -30 -30 -30
ray 99 10 7 5 2 -1 -5 -9 -13 -18 -25 -30 -30 -30 -30 -30 -30 -30 -30 -30 -30 -30 -30 -30 -30 -26 -21 -19 -17 -18 -20 -23 -28 -30 -30 -30 -30 -30 -30
ray 102 10 7 4 1 -2 -6 -10 -15 -20 -27 -30 -30 -30 -30 -30 -30 -30 -30 -30 -30 -30 -30 -30 -30 -30 -30 -30 -30 -30 -30 -30 -30 -30 -30 -30 -30 -30 -30
ray 105 M 7 4 0 -3 -7 -11 -16 -22 -29 -30 -30 -30 -30 -30 -30 -30 -30 -30 -30 -30 -30 -30 -30 -30 -30 -30 -30 -30 -30 -30 -30 -30 -30 -30 -30 -30 -30
ray 108 10 6 3 0 -4 -8 -12 -18 -24 -30 -30 -30 -30 -30 -30 -30 -30 -30 -30 -30 -30 -30 -30 -30 -30 -30 -30 -30 -30 -30 -30 -30 -30 -30 -30 -30 -30 -30
ray 111 10 6 3 -1 -5 -9 -14 -19 -26 -30 -30 -30 -30 -30 -30 -30 -30 -30 -30 -30 -30 -30 -30 -30 -30 -30 -30 -30 -30 -30 -30 -30 -30 -30 -30 -30 M -30
ray 114 9 6 2 -1 -5 -10 -15 -21 -27 -30 -30 -30 -30 -30 -30 -30 -30 -30 -30 -30 -30 -30 -30 -30 -30 -30 -30 -30 -30 -30 -30 -30 -30 -30 -30 -30 -30 -30
ray 117 9 6 2 -2 -6 -11 -16 -22 -29 -30 -30 -30 -30 -30 -30 -30 -30 -30 -30 -30 -30 -30 -30 -30 -30 -30 -30 -30 -30 -30 -30 -30 -30 -30 -30 -30 -30 -30
ray 120 9 6 2 -2 -6 -11 -17 -23 -30 -30 -30 -30 -30 -30 -30 -30 -30 -30 -30 -30 -30 -30 -30 -30 -30 -30 -30 -30 -30 -30 -30 -30 -30 -30 -30 -30 -30 -30
ray 123 9 5 2 -2 -7 -12 -18 -24 -30 -30 -30 -30 -30 -30 -30 -30 -30 -30 -30 -30 -30 -30 -30 -30 -30 -30 -30 -30 -30 -30 -30 -30 -30 -30 -30 -30 -30 -30
ray 126 9 5 1 -3 -7 -12 -18 -25 -30 -30 -30 -30 -30 -30 -30 -30 -30 -30 -30 -30 -30 -30 -30 -30 -30 -30 -30 -30 -30 -30 -30 -30 -30 -30 -30 -30 -30 -30
ray 129 9 5 1 -3 -7 -13 -19 -26 -30 -30 -30 -30 -30 -30 -30 -30 -30 -30 -30 -30 -30 -30 -30 -30 -30 -30 -30 -30 -30 -30 -30 -30 -30 -30 -30 -30 -30 -30
ray 132 9 5 1 -3 -8 -13 -19 -26 -30 -30 -30 -30 -30 -30 -30 -30 -30 -30 -30 -30 -30 -30 -30 -30 -30 -30 -30 -30 -30 -30 -30 -30 -30 -30 -30 -30 -30 -30
ray 135 9 5 1 -3 -8 -13 -19 -26 -30 -30 -30 -30 -30 -30 -30 -30 -30 -30 -30 -30 -30 -30 -30 -30 -30 -30 -30 -30 -30 -30 -30 -30 -30 -30 -30 -30 -30 -30
ray 138 9 5 1 -3 -8 -13 -19 -26 -30 -30 -30 -30 -30 -30 -30 -30 -30 -30 -30 -30 -30 -30 -30 -30 -30 -30 -30 -30 -30 -30 -30 -30 -30 -30 -30 -30 -30 -30
ray 141 9 5 1 -3 -7 -13 -19 -26 -30 -30 -30 -30 -30 -30 -30 -30 -30 -30 -30 -30 -30 -30 -30 -30 -30 -30 -30 -30 -30 -30 -30 -30 -30 -30 -30 -30 -30 -30
ray 144 9 5 1 -3 -7 -13 -19 -26 -30 -30 -30 -30 -30 -30 -30 -30 -30 -30 -30 -30 -30 -30 -30 -30 -30 -30 -30 -30 -30 -30 -30 -30 -30 -30 -30 -30 -30 -30
ray 147 M 5 1 -3 -7 -12 -18 -25 -30 -30 -30 -30 -30 -30 -30 -30 -30 -30 -30 -30 -30 -30 -30 -30 -30 -30 -30 -30 -30 -30 -30 -30 -30 -30 -30 -30 -30 -30
ray 150 M 5 2 -2 -7 -12 -18 -25 -30 -30 -30 -30 -30 -30 -30 -30 -30 -30 -30 -30 -30 -30 M -30 -30 -30 -30 -30 -30 -30 -30 -30 -30 -30 -30 -30 -30 -30
ray 153 9 5 2 -2 -6 -11 -17 -24 -30 M -30 -30 -30 -30 -30 -30 -30 -30 -30 -30 -30 -30 -30 -30 -30 -30 -30 -30 -30 -30 -30 -30 -30 -30 -30 -30 -30 -30
ray 156 9 5 2 -2 -6 -11 -16 -23 -30 -30 -30 -30 -30 -30 -30 -30 -30 -30 -30 -30 -30 -30 -30 -30 -30 -30 -30 -30 -30 -30 -30 -30 -30 -30 -30 -30 -30 -30
ray 159 9 6 2 -1 -5 -10 -15 -22 -29 -30 -30 -30 -30 -30 -30 -30 -30 -30 -30 -30 M -30 -30 -30 -30 -30 -30 -30 -30 -30 -30 -30 -30 -30 -30 -30 -30 -30
ray 162 9 6 3 -1 -5 -9 -14 -21 -27 -30 -30 -30 -30 -30 -30 -30 -30 -30 -30 -30 -30 -30 -30 -30 -30 -30 -30 -30 -30 -30 -30 -30 -30 -30 -30 -30 -30 -30
ray 165 9 6 3 0 -4 -8 -13 -19 -26 -30 -30 -30 -30 -30 -30 -30 -30 -30 -30 -30 -30 -30 -30 -30 -30 -30 -30 -30 -30 -30 -30 -30 -30 -30 -30 -30 -30 -30
ray 168 10 6 3 0 -3 -7 -12 -18 -25 -30 -30 -30 -30 -30 -30 -30 -30 -30 -30 -30 -30 -30 -30 -30 -30 -30 -30 -30 -30 -30 -30 -30 -30 -30 -30 -30 -30 -30
ray 171 10 7 4 1 -3 -7 -11 -17 -23 -30 -30 -30 -30 -30 -30 -30 -30 -30 -30 -30 -30 -30 -30 -30 -30 -30 -30 -30 -30 -30 -30 -30 -30 -30 -30 -30 -30 -30
ray 174 10 7 4 1 -2 -6 -10 -16 -22 -28 -30 -30 -30 -30 -30 -30 -30 -30 -30 -30 -30 -30 -30 -30 -30 -30 -30 -30 -30 -30 -30 -30 -30 -30 -30 -30 -30 -30
ray 177 10 7 4 2 -1 -5 -9 -14 -20 -27 -30 -30 -30 -30 -30 -30 -30 -30 -30 -30 -30 -30 -30 -30 -30 -30 -30 -30 -30 -30 -30 -30 -30 -30 -30 -30 -30 -30
ray 180 10 7 5 2 -1 -4 -8 -13 -19 -25 -30 -30 -30 -30 -30 -30 -30 -30 -30 -30 -30 -30 -30 -30 -30 -30 -30 -30 -30 -30 -30 -30 -30 -30 -30 -30 -30 -30
ray 183 10 8 5 3 0 -3 -7 -12 -17 -23 -30 -30 -30 -30 -30 -30 -30 -30 -30 -30 -30 -30 -30 -30 -30 -30 -30 -30 -30 -30 -30 -30 -30 -30 -30 -30 -30 -30
ray 186 11 8 6 3 1 -2 -6 -10 -15 -21 -28 -30 -30 -30 -30 -30 -30 -30 -30 -30 -30 -30 -30 -30 -30 -30 -30 -30 -30 -30 -30 M -30 -30 -30 -30 -30 -30
ray 189 11 8 6 4 2 -1 -5 -9 -14 -19 -25 -30 -30 -30 -30 -30 -30 -30 -30 -30 -30 -30 -30 -30 -30 -30 -30 -30 -30 -30 -30 -30 -30 -30 -30 M -30 -30
ray 192 11 9 7 5 2 0 -3 -7 -12 -17 -23 -29 -30 -30 -30 -30 -30 -30 -30 -30 -30 -30 -30 -30 -30 -30 -30 -30 -30 -30 -30 -30 -30 -30 -30 -30 -30 -30
ray 195 11 9 7 5 3 1 -2 -6 -10 -15 -20 -26 -30 -30 -30 -30 -30 -30 -30 -30 -30 -30 -30 -30 -30 -30 -30 -30 -30 -30 -30 -30 -30 -30 -30 -30 -30 -30
ray 198 12 10 8 6 4 2 -1 -4 -8 -13 -18 -23 -29 -30 -30 -30 -30 -30 -30 -30 -30 -30 -30 -30 -30 -30 -30 -30 -30 -30 -30 -30 -30 -30 -30 -30 -30 -30
ray 201 12 10 8 7 5 3 0 -3 -6 -10 -15 -20 -26 -30 -30 -30 -30 -30 -30 -30 -30 -30 -30 -30 -30 -30 -30 -30 -30 -30 -30 -30 -30 -30 -30 -30 -30 -30
ray 204 12 M 9 7 6 4 1 -1 -5 -8 -12 -17 -22 -28 -30 -30 -30 -30 -30 -30 -30 -30 -30 -30 -30 -30 -30 -30 -30 -30 -30 -30 -30 -30 -30 -30 -30 -30
ray 207 12 11 9 8 6 5 3 0 -3 -6 -10 -14 -19 -24 -29 -30 -30 -30 -30 -30 -30 -30 -30 -30 -30 -30 -30 -30 -30 -30 -30 -30 -30 -30 -30 -30 -30 -30
ray 210 13 11 10 9 7 6 4 2 -1 -4 -7 -11 -15 -20 -24 -29 -30 -30 -30 -30 -30 -30 -30 -30 -30 -30 -30 -30 -30 -30 -30 -30 -30 -30 -30 -30 -30 -30
ray 213 13 12 11 9 8 7 5 3 1 -2 -5 -8 -12 -16 -20 -24 -28 -30 -30 -30 -30 -30 -30 -30 -30 -30 -30 -30 -30 -30 -30 -30 -30 -30 -30 -30 -30 -30
ray 216 13 12 11 10 9 8 6 4 2 0 -3 -6 -9 -12 -15 -19 -22 -26 -28 -30 -30 -30 -30 -30 -30 -30 -30 -30 -30 -30 -30 -30 -30 -30 -30 -30 -30 -30
ray 219 13 13 12 11 10 9 7 6 4 2 -1 -3 -6 -9 -12 -15 -17 -20 -23 -25 -27 -30 -30 -30 -30 -30 -30 -30 -30 -30 -30 -30 -30 -30 -30 -30 -30 -30
ray 222 14 13 12 12 11 10 8 7 5 3 1 -1 -3 -6 -8 -11 -13 -15 -17 -19 -21 -23 -25 -28 -30 -30 -30 -30 -30 -30 -30 -30 -30 -30 -30 -30 -30 -30
ray 225 14 14 13 12 12 11 9 8 7 5 3 1 -1 -3 -5 -7 -9 -11 -12 -14 -15 -17 -19 -21 -23 -26 -29 -30 -30 -30 -30 -30 -30 -30 -30 -30 -30 -30
ray 228 14 14 14 13 13 12 11 10 8 7 5 4 2 0 -2 -3 -5 -7 -8 -9 -10 -11 -12 -14 -16 -18 -20 -22 -24 -25 -26 -27 -27 -27 -26 -26 -25 -24
ray 231 15 14 14 14 13 13 12 11 10 9 7 6 4 3 1 0 -1 -2 -3 -4 -5 -6 -7 -8 -9 -11 -12 -14 -15 -17 -18 -18 -18 -18 -17 -16 -15 -15
ray 234 15 15 15 15 14 14 13 13 12 11 9 8 7 6 5 4 3 2 1 0 0 -1 -1 -2 -3 -4 -5 -7 -8 -9 -10 -10 -10 -10 -9 -8 -8 -7
ray 237 15 15 16 16 16 15 15 14 13 13 12 11 10 9 8 8 7 6 5 5 4 4 4 3 3 2 1 0 -1 -2 -3 -4 -4 -3 -3 -2 -1 -1
ray 240 15 16 16 16 17 16 16 16 15 15 14 14 13 13 12 12 11 10 10 9 9 8 8 8 7 7 7 6 5 4 3 2 2 2 3 3 4 4
ray 243 16 16 17 17 18 18 18 17 17 17 17 M 16 16 16 15 15 15 14 14 13 12 12 12 11 11 11 11 10 9 8 7 6 6 7 7 8 8
ray 246 16 17 18 18 19 19 19 19 19 19 19 19 19 19 19 19 19 19 18 17 17 16 15 15 15 14 15 14 14 13 12 11 11 10 10 10 10 10
ray 249 16 17 18 19 20 20 21 21 21 22 22 22 22 23 23 23 22 22 21 21 20 19 18 17 17 17 17 17 17 16 16 15 14 14 13 13 13 13
ray 252 17 18 19 20 21 21 22 23 23 24 24 25 25 25 25 25 25 25 24 23 22 21 20 19 18 18 18 18 18 18 18 17 17 16 16 15 15 15
ray 255 17 18 19 21 22 23 23 24 25 26 26 27 27 27 27 27 27 26 26 25 24 22 21 20 19 19 19 19 19 19 19 19 19 18 18 17 16 15
ray 258 17 19 20 21 23 24 25 26 27 27 28 29 29 29 29 29 28 27 27 26 25 23 22 21 20 19 19 19 20 20 20 20 19 19 18 17 16 14
ray 261 17 19 21 22 24 25 26 27 28 29 30 30 30 30 30 29 29 28 27 26 26 25 23 22 21 21 20 20 20 20 20 19 19 18 16 15 13 10
ray 264 M 19 21 23 24 26 27 28 29 30 31 31 31 31 30 30 29 28 28 27 26 26 25 24 23 22 21 20 20 19 18 17 16 14 12 10 7 4
ray 267 18 20 22 24 25 27 28 30 31 32 32 32 32 31 30 30 29 28 28 27 27 26 26 25 24 23 21 20 19 17 15 14 12 9 7 4 1 -2
ray 270 18 20 22 24 26 28 29 31 32 33 33 33 32 31 30 29 29 28 27 27 27 27 26 25 24 23 21 19 17 14 12 10 7 4 2 0 -2 -4
ray 273 18 21 23 25 27 29 30 32 33 34 34 33 32 31 30 29 28 27 27 26 26 26 25 24 23 22 20 17 15 12 9 7 4 2 0 -1 -2 -2
ray 276 18 21 23 25 28 29 31 33 34 35 35 34 33 31 30 28 27 26 26 25 25 24 23 23 21 20 18 16 13 10 8 6 4 3 2 1 1 0
ray 279 19 21 24 26 28 30 32 34 35 36 37 36 34 32 30 28 26 25 24 23 22 21 21 20 19 17 16 14 13 11 10 8 7 6 5 4 3 2
ray 282 19 22 24 27 29 31 33 35 37 38 39 38 36 33 30 27 25 24 22 21 20 18 17 16 15 15 14 14 13 12 12 11 M 9 8 7 6 4
ray 285 19 22 25 27 29 31 34 36 38 40 41 40 38 35 31 27 25 23 21 19 17 16 14 13 13 12 12 13 13 13 12 12 12 11 10 9 8 6
ray 288 19 22 25 27 30 32 34 37 40 42 43 43 41 37 33 28 25 22 20 18 15 14 12 11 11 11 11 11 11 11 11 11 11 10 9 8 7 5
ray 291 19 22 25 28 30 33 35 38 41 44 45 45 43 39 35 30 25 22 19 17 15 13 12 11 11 10 10 10 10 10 9 9 9 8 7 6 5 3
ray 294 20 23 26 28 31 33 35 38 42 45 47 46 44 41 36 31 26 22 20 17 16 14 13 13 12 11 11 10 10 9 8 8 7 6 5 4 3 1
ray 297 20 23 26 29 31 33 36 39 42 46 47 47 45 42 38 32 27 23 20 19 17 17 16 15 15 14 13 12 11 10 9 7 6 5 4 3 1 0
ray 300 20 23 26 29 31 34 36 39 42 46 47 47 45 42 38 33 27 23 21 20 19 19 19 18 18 17 16 15 13 12 10 8 7 5 4 3 2 1
ray 303 20 23 26 29 32 34 36 39 42 45 46 46 45 41 37 32 27 24 22 21 21 21 21 20 20 19 18 17 16 14 12 10 8 6 5 4 3 2
ray 306 20 23 26 29 32 34 36 38 41 44 45 45 43 40 36 31 26 23 22 21 22 22 22 22 21 21 20 19 17 16 14 12 10 8 7 5 4 3
ray 309 20 23 26 29 32 34 36 38 40 42 43 42 40 37 33 29 25 23 22 22 22 22 22 22 22 21 20 19 18 16 14 12 10 9 8 7 5 4
ray 312 20 23 27 29 32 34 36 38 39 40 41 40 37 34 30 26 24 22 22 22 22 22 22 22 22 21 20 19 17 15 13 11 10 8 7 6 5 3
ray 315 20 24 27 30 32 34 36 37 38 38 38 37 34 31 28 25 23 22 22 22 22 22 22 22 22 21 20 19 17 14 12 10 9 8 7 6 4 2
ray 318 20 24 27 30 32 34 36 37 37 37 36 34 32 29 26 24 23 22 22 22 22 23 23 22 22 21 20 18 16 14 12 11 9 8 7 6 4 2
ray 321 20 24 27 30 32 34 35 36 37 36 35 33 31 28 26 24 23 22 22 22 22 23 23 23 22 22 20 19 17 15 13 12 11 10 9 8 6 4
ray 324 20 24 27 29 32 34 35 36 36 36 34 33 30 28 26 24 23 22 22 22 23 23 23 23 23 22 21 20 18 16 15 14 13 12 11 10 9 7
ray 327 20 24 27 29 32 34 35 36 36 35 34 33 31 29 27 25 24 23 22 23 23 23 24 24 24 23 22 21 19 18 17 16 15 15 14 12 11 9
ray 330 20 23 27 29 32 33 35 36 36 35 35 33 32 30 28 26 25 24 23 23 23 24 24 24 24 24 23 22 20 20 19 18 18 17 16 15 13 11
ray 333 20 23 26 29 31 33 35 35 36 36 35 34 33 31 29 28 26 25 24 24 24 24 25 25 25 25 24 23 22 21 21 20 20 19 19 18 16 15
ray 336 20 23 26 29 31 33 34 35 36 36 36 35 34 32 31 29 28 26 25 25 24 25 25 26 26 26 25 24 23 23 22 22 22 22 22 21 20 19
ray 339 20 23 26 29 31 33 34 35 36 36 36 36 35 34 32 31 29 28 28 27 27 27 27 27 27 26 26 25 24 24 24 24 24 25 25 25 24 22
ray 342 20 23 26 29 31 33 34 35 36 37 37 37 36 35 34 32 31 31 31 32 32 32 31 30 28 27 27 26 25 25 25 25 26 26 27 27 26 24
ray 345 20 23 26 28 31 32 34 35 36 37 37 37 37 36 35 34 34 35 36 37 38 38 37 35 33 30 28 27 26 26 26 26 26 26 27 26 26 25
ray 348 20 23 26 28 30 32 34 35 36 37 38 38 38 37 36 36 37 39 41 43 43 43 42 41 M 34 30 28 27 26 26 25 25 25 25 25 25 25
ray 351 19 23 25 28 30 32 34 35 37 38 38 38 38 38 37 38 39 42 45 47 48 47 47 45 42 38 33 29 27 26 26 25 24 24 24 24 24 25
ray 354 19 22 25 28 30 32 34 35 37 38 39 39 39 38 38 39 41 44 47 49 50 50 49 47 44 40 36 31 29 27 26 25 24 23 23 23 24 25
ray 357 19 22 25 27 29 31 33 35 37 38 39 39 39 38 38 39 42 46 49 51 52 52 51 48 45 41 37 33 31 29 27 26 25 24 24 25 26 27
end
