# Brack Point. A few rays to the southeast were lost.
slot 2027-01-07T06:00:00Z
site 90 57
sweep elevation 0.8 beam 3 start 1.5 length 1.25 gates 30
ray 0 -9 -3 2 6 10 13 16 19 22 26 28 30 31 32 31 30 27 23 19 15 11 8 5 1 -1 -4 -6 -7 -8 -9
ray 3 -9 -3 2 6 9 12 14 18 21 24 27 29 31 31 31 29 26 23 19 16 13 10 8 5 2 -1 -4 -7 -9 -12
ray 6 -10 -4 1 5 8 11 13 16 20 23 26 28 30 30 30 28 25 22 19 17 15 13 11 9 7 3 0 -4 -9 -12
ray 9 -10 -4 0 4 7 9 12 15 18 21 25 27 29 29 28 M 24 22 19 18 17 16 15 13 11 8 4 0 -5 -9
ray 12 -10 -5 -1 3 6 8 11 13 17 20 23 26 27 28 27 25 23 21 20 19 19 19 18 16 14 11 8 4 0 -3
ray 15 -11 -6 -1 2 5 7 9 M 15 18 21 24 25 26 25 23 22 20 M 20 21 21 20 18 16 13 10 7 5 2
ray 18 -11 -6 -2 1 4 6 8 10 13 17 20 22 23 24 23 22 20 20 20 21 22 22 21 19 16 14 11 9 7 6
ray 21 -12 -7 -3 0 2 4 7 9 12 15 18 20 21 21 21 20 19 19 20 21 22 22 20 18 16 13 11 9 8 7
ray 24 -12 -8 -4 -1 1 3 5 8 10 13 16 18 19 19 18 18 18 18 20 21 22 21 20 17 15 13 11 9 7 6
ray 27 -13 -9 -5 -3 -1 1 4 6 9 12 14 16 16 16 16 16 16 17 18 20 20 20 18 16 14 12 10 8 7 5
ray 30 -13 -10 -6 -4 -2 0 2 4 7 10 12 13 14 14 14 13 14 15 16 17 18 17 16 14 12 11 9 8 6 4
ray 33 -14 -10 -8 M -4 -2 0 3 5 8 10 11 11 11 11 11 11 12 13 14 14 14 12 10 9 8 7 6 4 3
ray 36 -15 -11 -9 -7 -5 -4 -2 1 3 6 8 9 9 9 8 8 8 9 10 10 10 9 7 5 4 3 2 1 0 -2
ray 39 -15 -12 -10 -9 -7 -6 -4 -1 1 4 5 6 6 6 5 5 5 5 6 6 5 4 2 -1 -3 -4 -5 -6 -8 -10
ray 42 -16 -13 -11 -10 -9 -8 -6 -4 -1 1 2 3 3 3 3 2 2 2 1 1 0 -2 -4 -7 -10 -12 -13 -15 -17 -20
ray 45 -17 -14 -13 -12 -11 -10 -9 -7 -4 -2 -1 0 0 0 -1 -1 -2 -2 -3 -4 -6 -8 -11 -14 -17 -19 -22 -24 -26 -30
ray 48 -17 -15 -14 -14 -13 -13 -11 -10 -8 -6 -4 -4 -4 -4 -4 -5 -6 -7 -8 -9 -11 -14 -16 -20 -23 -27 -30 -30 -30 -30
ray 51 -18 -17 M -15 -16 -15 -14 -13 -11 -10 -9 -8 -8 -8 -9 -10 -11 -12 -13 -15 -17 -20 -23 -27 -30 -30 -30 -30 -30 -30
ray 54 -19 -18 -17 -17 -18 -18 -18 -17 -15 -14 -13 -13 -13 -14 -14 -15 -17 -18 -20 -22 -24 -28 -30 -30 -30 -30 -30 -30 -30 -30
ray 57 -19 -19 -19 -19 -20 -21 -21 -20 -20 -19 -19 -19 -19 -20 -21 -22 -24 -26 -28 -30 -30 -30 -30 -30 -30 -30 -30 -30 -30 -30
ray 60 -20 -20 -20 -21 -23 -24 -24 -25 -24 -24 -24 -25 -26 -27 -28 -30 -30 -30 -30 -30 -30 -30 -30 -30 -30 -30 -30 -30 -30 -30
ray 63 -20 -20 -21 -23 -25 -27 -28 -29 -29 -30 -30 -30 -30 -30 -30 -30 -30 -30 -30 -30 -30 -30 -30 -30 -30 -30 -30 -30 -30 -30
ray 66 -21 -20 -21 -24 -27 -30 -30 -30 -30 -30 -30 -30 -30 -30 -30 -30 -30 -30 -30 -30 -30 -30 -30 -30 -30 -30 -30 -30 -30 -30
ray 69 -21 -20 -20 -22 -27 -30 -30 -30 -30 -30 -30 -30 -30 -30 -30 -30 -30 -30 -30 -30 -30 -30 -30 -30 -30 -30 -30 -30 -30 -30
ray 72 -21 -18 -17 -19 -24 -30 -30 -30 -30 -30 -30 -30 -30 -30 -30 -30 -30 -30 -30 -30 -30 -30 -30 -30 -30 -30 -30 -30 -30 -30
ray 75 -20 -16 -14 -15 -19 -26 -30 -30 -30 -30 -30 -30 -30 -30 -30 -30 -30 -30 -30 -30 -30 -30 -30 -30 -30 -30 -30 -30 -30 -30
ray 78 -19 -14 -11 -11 -14 -20 -28 -30 -30 -30 -30 -30 -30 -30 -30 -30 -30 -30 -30 -30 -30 -30 -30 -30 -30 -30 -30 -30 -30 -30
ray 81 -19 -12 -8 -6 -8 -13 -21 -30 -30 -30 -30 -30 -30 -30 -30 -30 -30 -30 -30 M -30 -30 -30 -30 -30 -30 -30 -30 -30 -30
ray 84 -17 -10 -4 -2 -3 -8 -14 -24 -30 -30 -30 -30 -30 -30 -30 -30 -30 -30 -30 -30 -30 -30 -30 -30 -30 -30 -30 -30 -30 -30
ray 87 -16 -8 -2 2 1 -2 -8 -16 -27 -30 -30 -30 -30 -30 -30 -30 -30 -30 -30 -30 -30 -30 -30 -30 -30 -30 -30 -30 -30 -30
ray 90 -15 -6 1 5 6 4 -1 -9 -19 -30 -30 -30 -30 -30 -30 -30 -30 -30 -30 -30 -30 -30 -30 -30 -30 -30 -30 -30 -30 -30
ray 93 -14 -4 4 9 10 9 5 -2 -11 -23 -30 -30 -30 -30 -30 -30 -30 -30 -30 -30 -30 -30 -30 -30 -30 -30 -30 -30 -30 -30
ray 96 -13 -2 6 12 14 14 11 5 -4 -15 -28 -30 -30 -30 -30 -30 -30 -30 -30 -30 -30 -30 -30 -30 -30 -30 -30 -30 -30 -30
ray 99 -12 -1 8 15 18 18 16 11 3 -7 -20 -30 -30 -30 -30 -30 -30 -30 -30 -30 -30 -30 -30 -30 -30 -30 -30 -30 -30 -30
ray 102 -11 1 10 17 21 22 21 17 10 0 -12 -26 M -30 -30 -30 -30 -30 -30 -30 -30 -30 -30 -30 -30 -30 -30 -30 -30 -30
ray 105 -11 2 12 20 24 26 25 22 15 7 -4 -18 -30 -30 -30 -30 -30 -30 -30 -30 -30 -30 -30 -30 -30 -30 -30 -30 -30 -30
ray 108 -10 3 14 22 27 29 29 26 21 13 2 -11 -26 -30 -30 -30 -30 -30 -30 -30 -30 -30 -30 -30 -30 -30 -30 -30 -30 -30
ray 111 -9 4 15 24 29 32 32 30 25 18 8 -5 -20 -30 -30 -30 -30 -30 -30 -30 -30 -30 -30 -30 -30 -30 -30 -30 -30 -30
ray 114 -9 5 16 25 31 35 35 33 29 22 12 0 -14 -30 -30 -30 -30 -30 -30 -30 -30 -30 -30 -30 -30 -30 -30 -30 -30 -30
ray 117 -8 6 17 26 33 36 38 36 32 25 16 4 -10 -27 -30 -30 -30 -30 -30 -30 -30 -30 -30 -30 -30 -30 -30 -30 -30 -30
ray 120 -8 6 18 27 34 38 39 38 34 28 19 8 -6 -23 -30 -30 -30 -30 -30 -30 -30 -30 -30 -30 -30 -30 -30 -30 -30 -30
ray 123 -8 7 19 28 35 39 41 40 36 30 21 10 -4 -20 -30 -30 -30 -30 -30 -30 -30 -30 -30 -30 -30 -30 -30 -30 -30 -30
ray 126 -7 7 19 29 36 40 42 M 38 32 23 12 -2 -18 -30 -30 -30 -30 -30 -30 -30 -30 -30 -30 -30 -30 -30 -30 -30 -30
ray 129 -7 7 19 29 36 40 42 42 38 32 24 13 0 -16 -30 -30 -30 -30 -30 -30 -30 -30 -30 -30 -30 -30 -30 -30 -30 -30
ray 132 -7 7 19 29 36 41 42 42 38 33 24 13 0 -16 -30 -30 -30 -30 -30 -30 -30 -30 -30 -30 -30 -30 -30 -30 -30 -30
ray 135 -7 7 19 29 36 40 42 42 38 32 24 13 0 -16 -30 -30 -30 -30 -30 -30 -30 -30 -30 -30 -30 -30 -30 -30 -30 -30
ray 138 -8 7 19 28 35 40 42 41 37 31 23 12 -1 -17 -30 -30 -30 -30 -30 -30 -30 -30 -30 -30 -30 -30 -30 -30 -30 -30
ray 141 M M M M M M M M M M M M M M M M M M M M M M M M M M M M M M
ray 144 M M M M M M M M M M M M M M M M M M M M M M M M M M M M M M
ray 147 M M M M M M M M M M M M M M M M M M M M M M M M M M M M M M
ray 150 M M M M M M M M M M M M M M M M M M M M M M M M M M M M M M
ray 153 -10 4 15 23 30 33 34 32 28 20 11 -1 -14 -30 -30 -30 -30 -30 -30 -30 -30 -30 -30 -30 M -30 -30 -30 -30 -30
ray 156 -10 3 14 22 28 31 32 30 25 17 7 -5 -18 -30 -30 -30 -30 -30 -30 -30 -30 -30 -30 -30 -30 -30 -30 -30 -30 -30
ray 159 -11 2 12 20 26 29 29 27 21 14 3 -9 -24 -30 -30 -30 -30 -30 -30 -30 -30 -30 -30 -30 -30 -30 -30 -30 -30 -30
ray 162 -12 0 10 18 23 26 26 23 18 9 -1 -14 -29 -30 -30 -30 -30 -30 -30 -30 -30 -30 -30 -30 -30 -30 -30 -30 -30 -30
ray 165 -13 -1 9 16 21 23 23 19 13 5 -7 -21 -30 -30 -30 -30 -30 -30 -30 -30 -30 -30 -30 -30 -30 -30 -30 -30 -30 -30
ray 168 -14 -3 7 13 18 20 19 15 9 -1 -13 -27 -30 -30 -30 -30 -30 -30 -30 -30 -30 -30 -30 -29 -25 -23 -23 -25 -29 -30
ray 171 -15 -4 4 11 15 16 15 10 3 -6 -19 -30 -30 -30 -30 -30 -30 -30 -30 -30 -30 -26 -17 -10 -5 -1 0 -2 -6 -12
ray 174 -16 -6 2 8 11 M 10 5 -2 -13 -27 -30 -30 -30 -30 -30 -30 -30 -30 -30 -24 -12 -2 6 12 16 17 16 12 5
ray 177 -17 -8 0 5 7 8 5 0 -9 -20 -30 -30 -30 -30 -30 -30 -30 -30 -30 -29 -15 -2 8 17 24 28 29 28 25 19
ray 180 -18 -10 -3 2 3 3 0 -6 -15 -27 -30 -30 -30 -30 -30 -30 -30 -30 -30 -24 -9 4 15 25 31 35 37 36 33 27
ray 183 -20 -12 -6 -2 -1 -2 -6 -13 -23 -30 -30 -30 -30 -30 -30 -30 -30 -30 -30 -22 -7 7 18 28 35 38 40 38 35 30
ray 186 -21 -14 -9 -6 -5 -8 -12 -20 -30 -30 -30 -30 -30 -30 -30 -30 -30 -30 -30 -24 -8 6 17 27 33 37 38 36 33 28
ray 189 -22 -16 -12 -9 -10 -13 -19 -27 -30 -30 -30 -30 -30 -30 -30 -30 -30 -30 -30 -29 -13 0 12 22 28 31 31 30 26 20
ray 192 -23 -18 -15 -14 -15 -19 -26 -30 -30 -30 -30 -30 -30 -30 -30 -30 -30 -30 -30 -30 -22 -9 3 11 17 20 20 18 14 8
ray 195 -24 -21 -18 -18 -20 -25 -30 -30 -30 -30 -30 -30 -30 -30 -30 -30 -30 -30 -30 -30 -30 -22 -12 -4 1 3 3 1 -3 -9
ray 198 -25 -23 -21 -22 -26 -30 -30 -30 -30 -30 -30 -30 -30 -30 -30 -30 -30 -30 -30 -30 -30 -30 -30 -23 -19 -18 -18 -21 -25 -30
ray 201 -26 -25 -25 -26 -30 -30 -30 -30 -30 -30 -30 -30 -30 -30 -30 -30 -30 -30 -30 -30 -30 -30 -30 -30 -30 -30 -30 -30 -30 -30
ray 204 -27 -27 -28 -30 -30 -30 -30 -30 -30 -30 -30 -30 -30 -30 -30 -30 -30 -30 -30 -30 -30 -30 -30 -30 -30 -30 -30 -30 -30 -30
ray 207 -27 -28 -30 -30 -30 -30 -30 -30 -30 -30 -30 -30 -30 -30 -30 -30 -30 -30 M -30 -30 -30 -30 -30 -30 -30 -30 -30 -30 -29
ray 210 -27 -29 -30 -30 -30 -30 -30 -30 -30 -30 -30 -30 -30 -30 -30 -30 -30 -30 -29 -27 -25 -23 -22 -21 -20 -20 -19 -18 -16 -14
ray 213 -26 -28 -30 -30 -30 -30 -30 -30 -30 -30 -30 -30 -30 -30 -29 -27 -24 -21 -19 -16 -14 -12 -10 -9 -8 -7 -6 -5 -3 -1
ray 216 -26 -27 -28 -29 -30 -30 M -30 -30 -30 -30 -30 -28 -26 -23 -20 -17 -14 -11 -8 -5 -2 0 2 3 4 5 6 8 10
ray 219 -25 -26 -27 -27 -28 -28 -29 -29 -29 -28 -27 -25 -23 -20 -18 -14 -11 -8 -4 -1 2 6 8 10 12 13 14 15 17 20
ray 222 -24 -25 -25 -25 -25 -25 -26 -26 -25 -24 -22 -20 -17 -15 -12 M -5 -2 1 5 9 12 15 18 20 21 22 23 25 27
ray 225 -24 -24 -23 -23 -22 -22 -22 -22 -21 -19 -17 -15 -12 -9 -6 -3 0 4 7 11 14 18 21 24 26 27 28 29 31 33
ray 228 -23 -23 -22 -21 -20 -19 -19 -18 -17 -15 -12 -9 -6 -3 0 4 7 10 13 16 20 23 26 M 32 33 34 34 35 37
ray 231 -22 -21 -20 -18 -17 -16 -15 M -12 -10 -7 -4 0 3 7 10 13 16 M 22 25 28 32 35 37 38 38 38 39 40
ray 234 -21 -20 -18 -16 -15 -13 -12 -10 -8 -5 -2 2 5 9 13 16 19 22 25 28 30 34 37 39 41 42 43 43 43 43
ray 237 -21 -19 -17 -14 -12 -10 -8 -6 -4 -1 2 6 10 14 18 22 25 27 30 32 35 38 40 43 45 47 49 50 50 48
ray 240 -20 -18 -15 -12 -10 -7 -5 -3 0 3 7 11 15 19 23 26 29 32 34 35 38 40 42 45 47 51 54 55 55 54
ray 243 -19 -17 -14 -10 -7 -4 -2 1 4 7 10 14 19 23 27 30 33 35 37 38 39 41 42 44 47 51 54 56 56 55
ray 246 -18 -16 -12 -8 -5 -1 2 4 7 11 14 18 22 26 30 33 36 38 39 39 40 41 42 43 44 47 51 53 53 52
ray 249 -18 -15 -11 -7 -3 1 4 8 11 14 18 21 25 28 32 36 38 40 41 41 41 40 41 41 41 43 45 47 47 46
ray 252 -17 -14 -9 -5 -1 4 7 11 14 18 22 25 28 31 34 38 40 42 43 42 41 40 40 39 39 38 38 38 38 37
ray 255 -16 -13 -8 -3 1 6 10 14 18 23 27 30 32 33 36 39 42 44 44 44 42 41 39 38 37 35 34 33 32 31
ray 258 -16 -12 -7 -2 3 8 12 16 22 27 31 34 36 37 38 39 42 44 45 45 43 41 39 36 34 32 31 30 29 30
ray 261 -15 -11 -6 0 5 10 14 19 25 31 36 39 40 41 40 40 42 44 46 46 44 42 39 36 33 30 28 28 28 29
ray 264 -14 -10 -5 1 6 11 16 21 27 34 39 42 44 44 43 41 42 43 45 45 45 43 39 36 32 29 27 27 27 28
ray 267 -14 -9 -3 2 8 13 17 22 29 36 42 45 47 47 45 43 41 42 M 44 44 42 40 36 33 30 29 28 28 28
ray 270 -13 -8 -2 3 9 14 18 23 30 38 43 47 49 49 47 44 41 41 42 42 42 41 39 36 34 32 31 30 30 30
ray 273 -13 -7 -1 4 10 15 19 24 31 38 44 48 50 50 48 44 41 39 40 40 40 39 38 35 34 33 32 32 31 30
ray 276 -12 -6 -1 5 11 16 20 24 30 38 44 48 50 50 47 44 40 38 38 38 38 37 36 34 33 33 33 32 31 30
ray 279 -12 -6 0 6 12 16 21 25 30 36 42 47 49 48 46 43 39 37 37 36 35 35 33 32 32 32 32 31 30 28
ray 282 -11 -5 1 7 12 17 21 25 29 35 40 44 47 46 44 41 39 37 36 35 34 32 31 31 31 30 30 29 27 25
ray 285 -11 -4 2 8 13 18 22 25 29 33 38 42 44 44 42 40 38 37 35 34 32 31 30 29 29 28 27 26 25 24
ray 288 -10 -4 2 8 14 18 22 25 29 33 36 39 41 41 40 39 38 37 36 34 32 30 29 27 27 26 25 24 23 23
ray 291 -10 -3 3 9 14 19 22 26 29 32 36 38 40 40 40 39 38 37 36 35 33 30 28 26 25 24 23 23 23 23
ray 294 -9 -3 4 9 15 19 23 26 29 33 36 38 39 40 39 39 38 37 37 35 33 30 28 26 25 24 23 23 23 24
ray 297 -9 -2 4 10 15 19 23 26 30 33 36 38 39 39 39 38 38 37 36 35 33 30 28 26 25 24 24 23 23 23
ray 300 -9 -2 4 10 15 20 23 27 30 33 36 38 39 39 38 38 37 37 35 34 31 29 27 26 25 24 24 23 23 22
ray 303 -8 -2 5 11 16 20 23 27 30 34 36 38 39 38 38 37 36 35 34 32 29 27 25 24 24 24 23 22 22 21
ray 306 -8 -1 5 11 16 20 24 27 31 34 36 38 38 38 37 36 35 34 32 29 27 24 23 23 23 22 22 21 20 19
ray 309 -8 -1 5 11 16 20 24 27 31 34 36 38 38 37 36 35 34 32 30 27 24 22 22 21 21 21 20 20 19 18
ray 312 -8 -1 6 11 16 20 24 28 31 34 36 37 37 36 35 34 32 30 28 25 23 21 20 20 20 19 19 18 17 16
ray 315 -8 0 6 11 16 20 24 28 31 34 36 37 37 36 35 33 31 29 26 23 21 20 19 19 19 18 17 16 15 13
ray 318 -7 0 6 11 16 20 24 28 31 34 35 36 36 35 34 32 29 27 24 21 19 18 18 18 17 17 16 14 13 11
ray 321 -7 0 6 11 16 20 24 28 31 33 35 36 36 35 33 31 28 25 22 19 17 16 16 16 16 15 14 13 11 9
ray 324 -7 0 6 11 16 20 24 27 31 33 35 35 35 34 33 30 27 23 20 17 15 15 15 15 14 14 12 11 9 7
ray 327 -7 0 6 11 16 20 24 27 30 33 34 35 35 34 32 29 26 22 19 16 14 14 14 14 14 13 11 9 6 3
ray 330 -7 0 6 11 16 20 23 27 30 32 34 34 34 34 32 29 25 21 18 15 13 13 14 14 13 12 10 7 4 1
ray 333 -7 0 6 11 15 19 23 27 30 32 33 34 34 33 32 29 25 21 17 14 13 13 14 14 13 11 9 6 2 -1
ray 336 -7 0 6 11 15 19 23 26 29 32 33 34 34 33 32 29 25 22 18 15 13 13 13 13 12 10 8 5 1 -3
ray 339 -7 0 5 10 14 18 22 26 29 31 33 33 34 33 32 29 26 22 18 15 12 11 11 11 10 9 6 4 0 -4
ray 342 -7 -1 5 10 14 18 21 25 28 31 32 33 33 33 32 30 27 23 19 15 11 9 8 8 8 7 5 3 0 -4
ray 345 -8 -1 5 9 13 17 21 24 27 30 32 33 33 33 32 30 28 24 20 15 10 7 5 5 5 4 4 2 -1 -4
ray 348 -8 -1 4 9 13 16 20 23 27 29 31 32 33 33 32 31 28 25 20 14 9 5 3 2 2 2 1 1 -1 -4
ray 351 -8 -2 4 8 12 15 19 22 26 29 31 32 33 33 32 31 28 25 20 14 9 4 1 0 -1 -1 -1 -1 -2 -4
ray 354 -8 -2 3 8 11 15 18 21 25 28 30 31 32 33 32 31 28 24 19 14 9 5 1 -1 -2 -3 -3 -4 -4 -5
ray 357 -9 -2 3 7 11 14 17 20 24 27 29 31 32 32 32 30 28 24 19 15 10 6 2 -1 -3 -4 -5 -6 -6 -7
end
