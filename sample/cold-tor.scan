# Cold Tor. A mast blocks it to the northeast.
slot 2027-01-07T06:00:00Z
site 58 18
sweep elevation 0.5 beam 3 start 1 length 1 gates 38
ray 0 23 26 28 31 33 35 37 39 40 42 42 43 42 42 42 43 46 49 53 55 56 56 55 52 49 45 41 39 37 36 34 33 32 32 32 33 33 34
ray 3 23 26 28 30 33 35 37 39 40 41 42 42 42 42 42 43 45 48 52 54 M 55 54 51 47 44 41 40 39 38 37 36 36 37 37 38 39 39
ray 6 23 25 28 30 32 34 36 38 40 41 41 41 41 41 41 42 44 46 49 52 53 53 51 49 46 43 42 41 40 39 39 39 40 41 42 43 43 42
ray 9 22 25 27 30 32 34 36 38 39 40 40 40 40 40 40 41 42 44 47 49 50 50 48 46 44 43 42 41 40 40 41 42 43 44 45 45 45 44
ray 12 22 25 27 29 31 33 35 37 38 39 39 39 39 38 39 39 40 42 44 45 46 46 46 45 43 42 41 41 40 41 42 43 44 45 46 45 45 43
ray 15 22 24 27 29 31 33 34 36 37 38 38 37 37 37 37 38 39 40 41 42 43 44 43 43 42 41 40 40 40 41 42 43 44 44 44 44 42 42
ray 18 22 24 26 28 30 32 34 35 36 37 36 36 35 35 35 36 37 38 39 40 40 40 40 39 39 38 38 38 38 39 40 41 41 41 41 40 40 41
ray 21 22 24 26 28 29 31 33 34 35 35 35 34 33 33 33 34 34 35 36 36 36 36 36 35 35 34 34 35 35 36 36 37 37 37 36 36 37 40
ray 24 21 23 25 27 29 30 32 33 34 33 33 32 31 31 31 31 32 32 33 32 32 31 30 30 30 29 29 30 30 31 31 31 31 M 30 30 31 34
ray 27 21 23 25 26 28 29 31 32 32 32 31 30 29 28 28 29 29 29 29 28 27 26 25 24 23 23 23 23 23 23 23 23 23 23 22 22 22 24
ray 30 21 22 24 26 27 28 30 30 30 30 29 28 26 26 26 26 26 26 25 24 23 21 20 18 17 16 15 15 15 14 14 14 14 13 13 12 12 12
ray 33 21 22 23 25 26 27 28 29 29 28 27 25 24 23 23 22 22 22 21 20 18 16 14 12 10 9 7 6 5 4 4 3 2 1 1 0 0 0
ray 36 20 21 23 24 25 26 27 M 27 26 24 23 21 20 19 19 18 18 17 15 13 11 9 7 4 2 0 -2 -4 -6 -7 -9 -10 -11 -12 -13 -13 -14
ray 39 20 B B B B B B B B B B B B B B B B B B B B B B B B B B B B B B B B B B B B B
ray 42 M B B B B B B B B B B B B B B B B B B B B B B B B B B B B B B B B B B B B B
ray 45 19 B B B B B B B B B B B B B B B B B B B B B B B B B B B B B B B B B B B B B
ray 48 19 B B B B B B B B B B B B B B B B B B B B B B B B B B B B B B B B B B B B B
ray 51 19 B B B B B B B B B B B B B B B B B B B B B B B B B B B B B B B B B B B B B
ray 54 18 19 19 19 19 19 18 17 14 12 9 6 2 -1 -5 -8 -12 -15 -18 -22 -26 -30 -30 -30 -30 -30 -30 -30 -30 -30 -30 -30 -30 -30 -30 -30 -30 -30
ray 57 18 18 18 18 18 18 16 15 12 10 6 3 -1 -5 -9 -14 -18 -22 -26 -30 -30 -30 -30 -30 -30 -30 -30 -30 -30 -30 -30 -30 -30 -30 -30 -30 -30 -30
ray 60 18 18 17 17 17 16 15 13 10 7 4 0 -5 -9 -14 -19 -24 -28 -30 -30 -30 -30 -30 -30 -30 -30 M -30 -30 -30 -30 -30 -30 -30 -30 -30 -30 -30
ray 63 18 17 17 16 16 15 13 11 8 5 1 -3 -8 -13 -18 -24 -29 -30 -30 -30 -30 -30 -30 -30 -30 -30 -30 -30 -30 -30 -30 -30 -30 -30 -30 -30 -30 -30
ray 66 17 17 16 15 15 13 12 9 6 2 -2 -6 -11 -17 -22 -28 -30 -30 -30 -30 -30 -30 -30 -27 -21 -17 -14 -13 -14 -16 -19 -23 -29 -30 -30 -30 -30 -30
ray 69 17 16 15 14 13 12 10 7 4 0 -4 -9 -15 -20 -26 -30 -30 -30 -30 -30 -30 -30 -21 -12 -5 0 3 5 5 3 0 -4 -9 -15 -23 -30 -30 -30
ray 72 17 16 15 13 12 11 8 5 2 -2 -7 -12 -18 -24 -30 -30 -30 -30 -30 -30 -30 -20 -10 -1 7 13 17 19 20 19 16 12 7 1 -7 -15 -25 -30
ray 75 16 15 14 13 11 9 7 4 0 -5 -9 -15 -21 -27 -30 -30 -30 -30 -30 -30 -24 -12 -1 8 16 22 26 29 30 30 28 24 20 13 6 -3 -13 -24
ray 78 16 15 13 12 10 8 5 2 -2 -7 -12 -18 -24 -30 -30 -30 -30 -30 -30 -30 -19 -7 4 13 21 27 32 35 37 37 35 33 28 22 15 6 -4 -15
ray 81 16 14 12 11 9 7 4 0 -4 -9 -14 -20 -27 -30 -30 -30 -30 -30 -30 -29 -16 -4 6 15 23 29 34 37 39 40 39 36 32 27 20 11 1 -10
ray 84 16 14 12 10 8 5 2 -1 -6 -11 -16 -23 -29 -30 -30 -30 -30 -30 -30 -29 -16 -4 6 14 22 28 32 36 38 38 38 35 31 26 20 12 2 -9
ray 87 15 13 11 9 7 4 1 -3 -7 -13 -19 -25 -30 -30 -30 -30 -30 -30 -30 -30 -18 -7 M 11 18 24 28 32 34 34 33 30 26 21 15 6 -3 -14
ray 90 15 13 10 8 6 3 0 -4 -9 -15 -21 -27 -30 -30 -30 -30 -30 -30 -30 -30 -24 -13 -4 5 12 17 22 25 27 27 25 22 18 12 5 -4 -13 -24
ray 93 15 12 10 7 5 2 -2 -6 -11 -17 -23 -30 -30 -30 -30 -30 -30 -30 -30 -30 -30 -21 -12 -4 3 9 13 16 17 16 14 10 5 -2 -9 -18 -28 -30
ray 96 15 12 9 6 4 0 -3 -8 -13 -19 -25 -30 -30 -30 -30 -30 -30 -30 -30 -30 -30 -30 -23 -15 -8 -3 1 3 3 2 -1 -5 -11 -18 -26 -30 -30 -30
ray 99 14 11 9 6 3 -1 -5 -9 -14 -21 -27 -30 -30 -30 -30 -30 -30 -30 -30 -30 -30 -30 -30 -28 -22 -17 -15 -13 -14 -16 -19 -24 -29 -30 -30 -30 -30 -30
ray 102 14 11 8 5 2 -2 -6 -11 -16 -23 -30 -30 -30 -30 -30 -30 -30 -30 -30 -30 -30 -30 -30 -30 -30 -30 -30 -30 -30 -30 -30 -30 -30 -30 -30 -30 -30 -30
ray 105 M 11 8 4 1 -3 -7 -12 -18 -25 -30 -30 -30 -30 -30 -30 -30 -30 -30 -30 -30 -30 -30 -30 -30 -30 -30 -30 -30 -30 -30 -30 -30 -30 -30 -30 -30 -30
ray 108 14 10 7 4 0 -4 -8 -14 -20 -27 -30 -30 -30 -30 -30 -30 -30 -30 -30 -30 -30 -30 -30 -30 -30 -30 -30 -30 -30 -30 -30 -30 -30 -30 -30 -30 -30 -30
ray 111 14 10 7 3 -1 -5 -10 -15 -22 -29 -30 -30 -30 -30 -30 -30 -30 -30 -30 -30 -30 -30 -30 -30 -30 -30 -30 -30 -30 -30 -30 -30 -30 -30 -30 -30 M -30
ray 114 13 10 6 3 -1 -6 -11 -17 -23 -30 -30 -30 -30 -30 -30 -30 -30 -30 -30 -30 -30 -30 -30 -30 -30 -30 -30 -30 -30 -30 -30 -30 -30 -30 -30 -30 -30 -30
ray 117 13 10 6 2 -2 -7 -12 -18 -25 -30 -30 -30 -30 -30 -30 -30 -30 -30 -30 -30 -30 -30 -30 -30 -30 -30 -30 -30 -30 -30 -30 -30 -30 -30 -30 -30 -30 -30
ray 120 13 10 6 2 -2 -7 -13 -19 -26 -30 -30 -30 -30 -30 -30 -30 -30 -30 -30 -30 -30 -30 -30 -30 -30 -30 -30 -30 -30 -30 -30 -30 -30 -30 -30 -30 -30 -30
ray 123 13 9 6 2 -3 -8 -14 -20 -28 -30 -30 -30 -30 -30 -30 -30 -30 -30 -30 -30 -30 -30 -30 -30 -30 -30 -30 -30 -30 -30 -30 -30 -30 -30 -30 -30 -30 -30
ray 126 13 9 5 1 -3 -8 -14 -21 -29 -30 -30 -30 -30 -30 -30 -30 -30 -30 -30 -30 -30 -30 -30 -30 -30 -30 -30 -30 -30 -30 -30 -30 -30 -30 -30 -30 -30 -30
ray 129 13 9 5 1 -3 -9 -15 -22 -29 -30 -30 -30 -30 -30 -30 -30 -30 -30 -30 -30 -30 -30 -30 -30 -30 -30 -30 -30 -30 -30 -30 -30 -30 -30 -30 -30 -30 -30
ray 132 13 9 5 1 -4 -9 -15 -22 -30 -30 -30 -30 -30 -30 -30 -30 -30 -30 -30 -30 -30 -30 -30 -30 -30 -30 -30 -30 -30 -30 -30 -30 -30 -30 -30 -30 -30 -30
ray 135 13 9 5 1 -4 -9 -15 -22 -30 -30 -30 -30 -30 -30 -30 -30 -30 -30 -30 -30 -30 -30 -30 -30 -30 -30 -30 -30 -30 -30 -30 -30 -30 -30 -30 -30 -30 -30
ray 138 13 9 5 1 -4 -9 -15 -22 -30 -30 -30 -30 -30 -30 -30 -30 -30 -30 -30 -30 -30 -30 -30 -30 -30 -30 -30 -30 -30 -30 -30 -30 -30 -30 -30 -30 -30 -30
ray 141 13 9 5 1 -3 -9 -15 -22 -30 -30 -30 -30 -30 -30 -30 -30 -30 -30 -30 -30 -30 -30 -30 -30 -30 -30 -30 -30 -30 -30 -30 -30 -30 -30 -30 -30 -30 -30
ray 144 13 9 5 1 -3 -9 -15 -22 -29 -30 -30 -30 -30 -30 -30 -30 -30 -30 -30 -30 -30 -30 -30 -30 -30 -30 -30 -30 -30 -30 -30 -30 -30 -30 -30 -30 -30 -30
ray 147 M 9 5 1 -3 -8 -14 -21 -29 -30 -30 -30 -30 -30 -30 -30 -30 -30 -30 -30 -30 -30 -30 -30 -30 -30 -30 -30 -30 -30 -30 -30 -30 -30 -30 -30 -30 -30
ray 150 M 9 6 2 -3 -8 -14 -21 -28 -30 -30 -30 -30 -30 -30 -30 -30 -30 -30 -30 -30 -30 M -30 -30 -30 -30 -30 -30 -30 -30 -30 -30 -30 -30 -30 -30 -30
ray 153 13 9 6 2 -2 -7 -13 -20 -27 M -30 -30 -30 -30 -30 -30 -30 -30 -30 -30 -30 -30 -30 -30 -30 -30 -30 -30 -30 -30 -30 -30 -30 -30 -30 -30 -30 -30
ray 156 13 9 6 2 -2 -7 -12 -19 -26 -30 -30 -30 -30 -30 -30 -30 -30 -30 -30 -30 -30 -30 -30 -30 -30 -30 -30 -30 -30 -30 -30 -30 -30 -30 -30 -30 -30 -30
ray 159 13 10 6 3 -1 -6 -11 -18 -25 -30 -30 -30 -30 -30 -30 -30 -30 -30 -30 -30 M -30 -30 -30 -30 -30 -30 -30 -30 -30 -30 -30 -30 -30 -30 -30 -30 -30
ray 162 13 10 7 3 -1 -5 -10 -17 -23 -30 -30 -30 -30 -30 -30 -30 -30 -30 -30 -30 -30 -30 -30 -30 -30 -30 -30 -30 -30 -30 -30 -30 -30 -30 -30 -30 -30 -30
ray 165 13 10 7 4 0 -4 -9 -15 -22 -29 -30 -30 -30 -30 -30 -30 -30 -30 -30 -30 -30 -30 -30 -30 -30 -30 -30 -30 -30 -30 -30 -30 -30 -30 -30 -30 -30 -30
ray 168 14 10 7 4 1 -3 -8 -14 -21 -28 -30 -30 -30 -30 -30 -30 -30 -30 -30 -30 -30 -30 -30 -30 -30 -30 -30 -30 -30 -30 -30 -30 -30 -30 -30 -30 -30 -30
ray 171 14 11 8 5 1 -3 -7 -13 -19 -26 -30 -30 -30 -30 -30 -30 -30 -30 -30 -30 -30 -30 -30 -30 -30 -30 -30 -30 -30 -30 -30 -30 -30 -30 -30 -30 -30 -30
ray 174 14 11 8 5 2 -2 -6 -12 -18 -24 -30 -30 -30 -30 -30 -30 -30 -30 -30 -30 -30 -30 -30 -30 -30 -30 -30 -30 -30 -30 -30 -30 -30 -30 -30 -30 -30 -30
ray 177 14 11 8 6 3 -1 -5 -10 -16 -23 -30 -30 -30 -30 -30 -30 -30 -30 -30 -30 -30 -30 -30 -30 -30 -30 -30 -30 -30 -30 -30 -30 -30 -30 -30 -30 -30 -30
ray 180 14 11 9 6 3 0 -4 -9 -15 -21 -28 -30 -30 -30 -30 -30 -30 -30 -30 -30 -30 -30 -30 -30 -30 -30 -30 -30 -30 -30 -30 -30 -30 -30 -30 -30 -30 -30
ray 183 14 12 9 7 4 1 -3 -8 -13 -19 -26 -30 -30 -30 -30 -30 -30 -30 -30 -30 -30 -30 -30 -30 -30 -30 -30 -30 -30 -30 -30 -30 -30 -30 -30 -30 -30 -30
ray 186 15 12 10 7 5 2 -2 -6 -11 -17 -24 -30 -30 -30 -30 -30 -30 -30 -30 -30 -30 -30 -30 -30 -30 -30 -30 -30 -30 -30 -30 M -30 -30 -30 -30 -30 -30
ray 189 15 12 10 8 6 3 -1 -5 -10 -15 -21 -28 -30 -30 -30 -30 -30 -30 -30 -30 -30 -30 -30 -30 -30 -30 -30 -30 -30 -30 -30 -30 -30 -30 -30 M -30 -30
ray 192 15 13 11 9 6 4 1 -3 -8 -13 -19 -25 -30 -30 -30 -30 -30 -30 -30 -30 -30 -30 -30 -30 -30 -30 -30 -30 -30 -30 -30 -30 -30 -30 -30 -30 -30 -30
ray 195 15 13 11 9 7 5 2 -2 -6 -11 -16 -22 -29 -30 -30 -30 -30 -30 -30 -30 -30 -30 -30 -30 -30 -30 -30 -30 -30 -30 -30 -30 -30 -30 -30 -30 -30 -30
ray 198 16 14 12 10 8 6 3 0 -4 -9 -14 -19 -25 -30 -30 -30 -30 -30 -30 -30 -30 -30 -30 -30 -30 -30 -30 -30 -30 -30 -30 -30 -30 -30 -30 -30 -30 -30
ray 201 16 14 12 11 9 7 4 1 -2 -6 -11 -16 -22 -28 -30 -30 -30 -30 -30 -30 -30 -30 -30 -30 -30 -30 -30 -30 -30 -30 -30 -30 -30 -30 -30 -30 -30 -30
ray 204 16 M 13 11 10 8 5 3 -1 -4 -8 -13 -18 -24 -30 -30 -30 -30 -30 -30 -30 -30 -30 -30 -30 -30 -30 -30 -30 -30 -30 -30 -30 -30 -30 -30 -30 -30
ray 207 16 15 13 12 10 9 7 4 1 -2 -6 -10 -15 -20 -25 -30 -30 -30 -30 -30 -30 -30 -30 -30 -30 -30 -30 -30 -30 -30 -30 -30 -30 -30 -30 -30 -30 -30
ray 210 17 15 14 13 11 10 8 6 3 0 -3 -7 -11 -16 -20 -25 -30 -30 -30 -30 -30 -30 -30 -30 -30 -30 -30 -30 -30 -30 -30 -30 -30 -30 -30 -30 -30 -30
ray 213 17 16 15 13 12 11 9 7 5 2 -1 -4 -8 -12 -16 -20 -24 -27 -30 -30 -30 -30 -30 -30 -30 -30 -30 -30 -30 -30 -30 -30 -30 -30 -30 -30 -30 -30
ray 216 17 16 15 14 13 12 10 8 6 4 1 -2 -5 -8 -11 -15 -18 -22 -24 -27 -30 -30 -30 -30 -30 -30 -30 -30 -30 -30 -30 -30 -30 -30 -30 -30 -30 -30
ray 219 17 17 16 15 14 13 11 10 8 6 3 1 -2 -5 -8 -11 -13 -16 -19 -21 -23 -26 -29 -30 -30 -30 -30 -30 -30 -30 -30 -30 -30 -30 -30 -30 -30 -30
ray 222 18 17 16 16 15 14 12 11 9 7 5 3 1 -2 -4 -7 -9 -11 -13 -15 -17 -19 -21 -24 -28 -30 -30 -30 -30 -30 -30 -30 -30 -30 -30 -30 -30 -30
ray 225 18 18 17 16 16 15 13 12 11 9 7 5 3 1 -1 -3 -5 -7 -8 -10 -11 -13 -15 -17 -19 -22 -25 -27 -29 -30 -30 -30 -30 -30 -30 -30 -30 -30
ray 228 18 18 18 17 17 16 15 14 12 11 9 8 6 4 2 1 -1 -3 -4 -5 -6 -7 -8 -10 -12 -14 -16 -18 -20 -21 -22 -23 -23 -23 -22 -22 -21 -20
ray 231 19 18 18 18 17 17 16 15 14 13 11 10 8 7 5 4 3 2 1 0 -1 -2 -3 -4 -5 -7 -8 -10 -11 -13 -14 -14 -14 -14 -13 -12 -11 -11
ray 234 19 19 19 19 18 18 17 17 16 15 13 12 11 10 9 8 7 6 5 4 4 3 3 2 1 0 -1 -3 -4 -5 -6 -6 -6 -6 -5 -4 -4 -3
ray 237 19 19 20 20 20 19 19 18 17 17 16 15 14 13 12 12 11 10 9 9 8 8 8 7 7 6 5 4 3 2 1 0 0 1 1 2 3 3
ray 240 19 20 20 20 21 20 20 20 19 19 18 18 17 17 16 16 15 14 14 13 13 12 12 12 11 11 11 10 9 8 7 6 6 6 7 7 8 8
ray 243 20 20 21 21 22 22 22 21 21 21 21 M 20 20 20 19 19 19 18 18 17 16 16 16 15 15 15 15 14 13 12 11 10 10 11 11 12 12
ray 246 20 21 22 22 23 23 23 23 23 23 23 23 23 23 23 23 23 23 22 21 21 20 19 19 19 18 19 18 18 17 16 15 15 14 14 14 14 14
ray 249 20 21 22 23 24 24 25 25 25 26 26 26 26 27 27 27 26 26 25 25 24 23 22 21 21 21 21 21 21 20 20 19 18 18 17 17 17 17
ray 252 21 22 23 24 25 25 26 27 27 28 28 29 29 29 29 29 29 29 28 27 26 25 24 23 22 22 22 22 22 22 22 21 21 20 20 19 19 19
ray 255 21 22 23 25 26 27 27 28 29 30 30 31 31 31 31 31 31 30 30 29 28 26 25 24 23 23 23 23 23 23 23 23 23 22 22 21 20 19
ray 258 21 23 24 25 27 28 29 30 31 31 32 33 33 33 33 33 32 31 31 30 29 27 26 25 24 23 23 23 24 24 24 24 23 23 22 21 20 18
ray 261 21 23 25 26 28 29 30 31 32 33 34 34 34 34 34 33 33 32 31 30 30 29 27 26 25 25 24 24 24 24 24 23 23 22 20 19 17 14
ray 264 M 23 25 27 28 30 31 32 33 34 35 35 35 35 34 34 33 32 32 31 30 30 29 28 27 26 25 24 24 23 22 21 20 18 16 14 11 8
ray 267 22 24 26 28 29 31 32 34 35 36 36 36 36 35 34 34 33 32 32 31 31 30 30 29 28 27 25 24 23 21 19 18 16 13 11 8 5 2
ray 270 22 24 26 28 30 32 33 35 36 37 37 37 36 35 34 33 33 32 31 31 31 31 30 29 28 27 25 23 21 18 16 14 11 8 6 4 2 0
ray 273 22 25 27 29 31 33 34 36 37 38 38 37 36 35 34 33 32 31 31 30 30 30 29 28 27 26 24 21 19 16 13 11 8 6 4 3 2 2
ray 276 22 25 27 29 32 33 35 37 38 39 39 38 37 35 34 32 31 30 30 29 29 28 27 27 25 24 22 20 17 14 12 10 8 7 6 5 5 4
ray 279 23 25 28 30 32 34 36 38 39 40 41 40 38 36 34 32 30 29 28 27 26 25 25 24 23 21 20 18 17 15 14 12 11 10 9 8 7 6
ray 282 23 26 28 31 33 35 37 39 41 42 43 42 40 37 34 31 29 28 26 25 24 22 21 20 19 19 18 18 17 16 16 15 M 13 12 11 10 8
ray 285 23 26 29 31 33 35 38 40 42 44 45 44 42 39 35 31 29 27 25 23 21 20 18 17 17 16 16 17 17 17 16 16 16 15 14 13 12 10
ray 288 23 26 29 31 34 36 38 41 44 46 47 47 45 41 37 32 29 26 24 22 19 18 16 15 15 15 15 15 15 15 15 15 15 14 13 12 11 9
ray 291 23 26 29 32 34 37 39 42 45 48 49 49 47 43 39 34 29 26 23 21 19 17 16 15 15 14 14 14 14 14 13 13 13 12 11 10 9 7
ray 294 24 27 30 32 35 37 39 42 46 49 51 50 48 45 40 35 30 26 24 21 20 18 17 17 16 15 15 14 14 13 12 12 11 10 9 8 7 5
ray 297 24 27 30 33 35 37 40 43 46 50 51 51 49 46 42 36 31 27 24 23 21 21 20 19 19 18 17 16 15 14 13 11 10 9 8 7 5 4
ray 300 24 27 30 33 35 38 40 43 46 50 51 51 49 46 42 37 31 27 25 24 23 23 23 22 22 21 20 19 17 16 14 12 11 9 8 7 6 5
ray 303 24 27 30 33 36 38 40 43 46 49 50 50 49 45 41 36 31 28 26 25 25 25 25 24 24 23 22 21 20 18 16 14 12 10 9 8 7 6
ray 306 24 27 30 33 36 38 40 42 45 48 49 49 47 44 40 35 30 27 26 25 26 26 26 26 25 25 24 23 21 20 18 16 14 12 11 9 8 7
ray 309 24 27 30 33 36 38 40 42 44 46 47 46 44 41 37 33 29 27 26 26 26 26 26 26 26 25 24 23 22 20 18 16 14 13 12 11 9 8
ray 312 24 27 31 33 36 38 40 42 43 44 45 44 41 38 34 30 28 26 26 26 26 26 26 26 26 25 24 23 21 19 17 15 14 12 11 10 9 7
ray 315 24 28 31 34 36 38 40 41 42 42 42 41 38 35 32 29 27 26 26 26 26 26 26 26 26 25 24 23 21 18 16 14 13 12 11 10 8 6
ray 318 24 28 31 34 36 38 40 41 41 41 40 38 36 33 30 28 27 26 26 26 26 27 27 26 26 25 24 22 20 18 16 15 13 12 11 10 8 6
ray 321 24 28 31 34 36 38 39 40 41 40 39 37 35 32 30 28 27 26 26 26 26 27 27 27 26 26 24 23 21 19 17 16 15 14 13 12 10 8
ray 324 24 28 31 33 36 38 39 40 40 40 38 37 34 32 30 28 27 26 26 26 27 27 27 27 27 26 25 24 22 20 19 18 17 16 15 14 13 11
ray 327 24 28 31 33 36 38 39 40 40 39 38 37 35 33 31 29 28 27 26 27 27 27 28 28 28 27 26 25 23 22 21 20 19 19 18 16 15 13
ray 330 24 27 31 33 36 37 39 40 40 39 39 37 36 34 32 30 29 28 27 27 27 28 28 28 28 28 27 26 24 24 23 22 22 21 20 19 17 15
ray 333 24 27 30 33 35 37 39 39 40 40 39 38 37 35 33 32 30 29 28 28 28 28 29 29 29 29 28 27 26 25 25 24 24 23 23 22 20 19
ray 336 24 27 30 33 35 37 38 39 40 40 40 39 38 36 35 33 32 30 29 29 28 29 29 30 30 30 29 28 27 27 26 26 26 26 26 25 24 23
ray 339 24 27 30 33 35 37 38 39 40 40 40 40 39 38 36 35 33 32 32 31 31 31 31 31 31 30 30 29 28 28 28 28 28 29 29 29 28 26
ray 342 24 27 30 33 35 37 38 39 40 41 41 41 40 39 38 36 35 35 35 36 36 36 35 34 32 31 31 30 29 29 29 29 30 30 31 31 30 28
ray 345 24 27 30 32 35 36 38 39 40 41 41 41 41 40 39 38 38 39 40 41 42 42 41 39 37 34 32 31 30 30 30 30 30 30 31 30 30 29
ray 348 24 27 30 32 34 36 38 39 40 41 42 42 42 41 40 40 41 43 45 47 47 47 46 45 M 38 34 32 31 30 30 29 29 29 29 29 29 29
ray 351 23 27 29 32 34 36 38 39 41 42 42 42 42 42 41 42 43 46 49 51 52 51 51 49 46 42 37 33 31 30 30 29 28 28 28 28 28 29
ray 354 23 26 29 32 34 36 38 39 41 42 43 43 43 42 42 43 45 48 51 53 54 54 53 51 48 44 40 35 33 31 30 29 28 27 27 27 28 29
ray 357 23 26 29 31 33 35 37 39 41 42 43 43 43 42 42 43 46 50 53 55 56 56 55 52 49 45 41 37 35 33 31 30 29 28 28 29 30 31
end
