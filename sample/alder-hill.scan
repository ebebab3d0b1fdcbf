# Alder Hill. A ridge blocks the low sweep to the northwest.
slot 2027-01-07T06:00:00Z
site 32 58
sweep elevation 0.5 beam 3 start 1 length 1 gates 40
ray 0 -13 -15 -17 -19 -21 -23 -25 -26 -26 -26 -27 -27 -28 -29 -30 -30 -30 -30 -30 -30 -30 -30 -30 -30 -30 -30 -30 -30 -30 -30 -30 -30 -30 -30 -30 -30 -30 -30 -30 -30
ray 3 -13 -15 -17 -18 -20 -22 -23 -24 -24 -24 -24 -24 -25 -26 -28 -29 -30 -30 -30 -30 -30 -30 -30 -30 -30 -30 -30 -30 -30 -30 -30 -30 -30 -30 -30 -30 -30 -30 -30 -30
ray 6 -13 -14 -16 -17 -19 -20 -21 -21 -22 -22 -22 -22 -22 -23 -25 -26 -28 -30 -30 -30 -30 -30 -30 -30 -30 -30 -30 -30 -30 -30 -30 -30 -30 -30 -30 -30 -30 -30 -30 -30
ray 9 -12 -14 -15 -16 -17 -18 -19 -19 -19 -19 M -19 -20 -21 -22 -23 -25 -27 -28 -30 -30 -30 -30 -30 -30 -30 -30 -30 -30 -30 -30 -30 -30 -30 -30 -30 -30 -30 -30 -30
ray 12 -12 -13 -14 -15 -16 -17 -17 -17 -17 -17 -17 -17 -17 -18 -19 -20 -22 -23 -24 -25 -26 -26 -26 -26 -25 -26 -27 -28 -30 -30 -30 -30 -30 -30 -30 -30 -30 -30 -30 -30
ray 15 -12 -13 -14 -14 -15 -15 -15 -15 -15 -15 -14 -15 -15 -16 -17 -18 -19 -20 -20 -21 -21 -21 -20 -20 -19 -20 -21 -23 -25 -27 -29 -30 -30 -30 -30 -30 -30 -30 -30 -30
ray 18 -12 -12 -13 -13 -13 -13 -13 -13 -12 -12 -12 -12 -13 -13 -14 -15 M -16 -17 -17 -17 -16 -15 -14 -14 -14 -15 -17 -19 -21 -24 -26 -28 -30 -30 -30 -30 -30 -30 -30
ray 21 -11 -12 -12 -12 -12 -12 -11 -10 -10 -10 -10 -10 -10 -11 -11 -12 -12 -13 -13 -13 -12 -12 -11 -10 -9 -9 -10 -12 -14 -16 -18 -20 -22 -24 -26 -28 -30 -30 -30 -30
ray 24 -11 -11 -11 -11 -11 -10 -9 -8 -8 -7 -7 -7 -8 -8 -8 -9 -9 -9 -9 -9 -8 -8 -6 -6 -5 -5 -6 -7 -9 -11 -12 -14 -16 -18 -20 -22 -24 -26 -28 -30
ray 27 -11 -11 -11 -10 -9 -8 -7 -6 -5 -5 -5 -5 -5 -5 -6 -6 -6 -6 -6 -5 -5 -4 -3 -2 -1 -2 -2 -4 -5 -6 -8 -9 -10 -12 -13 -15 -17 -19 -21 -24
ray 30 -10 -10 -10 -9 -8 -7 -5 -4 -3 -3 -2 -2 -2 -3 -3 -3 -3 -3 -2 -2 -1 0 M 1 2 1 1 -1 -2 -3 -4 -5 -6 -7 -8 -9 -11 -13 -15 -17
ray 33 -10 -10 -9 -8 -7 -5 -4 -2 -1 0 0 0 0 0 1 1 1 1 1 2 2 3 4 4 5 4 3 2 1 0 -1 -2 -2 -3 -4 M -6 -7 -9 -10
ray 36 -10 -9 -8 -7 -6 -4 -2 0 1 2 3 3 3 4 4 4 4 5 5 5 6 7 7 8 8 8 7 5 4 3 2 1 1 1 0 0 -1 -2 -3 -4
ray 39 -10 -9 -8 -6 -4 -2 0 1 3 4 5 6 6 7 7 8 8 8 9 9 M 11 11 12 12 12 11 9 M 7 6 5 5 5 5 4 4 3 2 1
ray 42 -9 -8 -7 -5 -3 -1 1 3 5 6 7 8 9 10 10 11 12 12 13 13 14 15 15 16 16 16 15 14 12 11 10 10 10 9 9 8 8 7 6 5
ray 45 -9 -8 -6 -4 -2 0 2 4 6 8 9 11 12 13 14 14 15 16 16 17 18 18 19 19 20 19 19 18 17 15 14 14 13 13 13 12 11 10 9 8
ray 48 -9 -7 -6 -4 -1 M 3 6 8 10 11 13 14 15 16 17 18 19 20 20 21 21 22 22 22 22 21 21 20 19 18 17 17 16 16 15 15 14 12 11
ray 51 -8 -7 -5 -3 0 2 4 7 9 11 13 14 16 17 18 19 20 21 22 22 23 23 23 24 24 23 23 23 22 21 20 20 19 19 18 18 17 16 15 14
ray 54 -8 -6 -4 -2 0 3 5 8 10 12 14 15 17 18 19 20 21 22 23 23 24 24 24 24 24 M 24 23 23 22 22 22 21 21 20 20 19 18 18 17
ray 57 -8 -6 -4 -1 1 4 6 8 11 13 14 16 17 19 20 21 22 22 23 23 23 24 M 24 24 24 24 24 23 23 23 23 23 22 22 21 21 20 19 19
ray 60 -8 -6 -3 -1 2 4 7 9 11 13 15 16 18 19 20 21 21 22 22 23 23 23 23 23 23 23 23 23 23 23 24 24 24 24 23 22 22 21 20 20
ray 63 -7 -5 -3 0 2 5 8 10 12 14 15 16 18 19 20 20 21 21 22 22 22 23 23 23 23 23 23 23 23 23 24 24 25 25 24 24 23 22 21 21
ray 66 -7 -5 -2 0 3 6 8 10 12 14 15 17 18 19 19 20 21 21 22 22 23 23 23 24 24 24 23 23 24 24 24 25 26 26 26 26 25 25 24 24
ray 69 -7 -4 -2 1 4 6 9 11 13 14 16 17 18 19 19 20 21 22 23 23 24 25 25 25 25 25 25 25 25 25 26 26 28 28 29 30 30 30 29 29
ray 72 -7 -4 -1 1 4 7 9 11 13 15 16 17 18 19 20 21 22 23 24 25 26 27 27 27 27 27 27 27 27 27 27 29 30 32 33 34 34 34 34 34
ray 75 -7 -4 -1 2 5 7 10 12 13 15 16 17 18 19 20 22 23 24 26 27 28 29 29 30 30 29 29 29 28 29 29 31 32 34 35 36 37 37 37 37
ray 78 -6 -4 -1 2 5 8 10 12 14 15 16 18 19 20 21 23 24 26 27 29 30 31 31 31 31 M 30 30 30 30 31 32 33 35 36 37 M 38 38 38
ray 81 -6 -3 0 3 5 8 11 13 14 16 17 18 19 21 22 24 26 27 29 30 31 32 32 32 32 32 32 32 32 33 33 34 34 35 36 37 38 39 39 40
ray 84 -6 -3 0 3 6 9 11 13 15 16 18 19 20 22 23 25 27 28 30 31 32 32 33 33 33 33 33 34 35 35 35 36 36 36 37 38 40 41 42 42
ray 87 -6 -3 0 3 6 9 11 14 15 17 18 20 21 23 24 26 28 29 30 31 32 32 32 33 33 34 35 36 37 38 38 38 38 38 39 41 43 46 48 48
ray 90 -6 -3 0 4 7 9 12 14 16 18 19 21 22 24 25 27 28 29 30 31 31 31 32 32 33 35 37 38 40 41 41 41 40 40 40 42 45 48 49 50
ray 93 M -3 1 4 7 10 12 14 16 18 20 22 23 25 26 27 28 29 30 30 30 30 31 31 33 35 37 40 41 43 43 43 43 42 41 42 43 45 46 46
ray 96 -6 -2 1 4 7 10 12 15 17 19 21 23 24 26 27 28 29 29 29 29 29 29 29 30 32 34 37 39 42 44 45 45 45 44 43 42 41 40 40 39
ray 99 -6 -2 1 4 7 10 13 15 18 20 22 24 25 27 28 29 29 29 29 28 28 28 28 29 30 33 36 38 41 43 44 45 46 45 44 43 41 38 36 33
ray 102 -5 -2 1 4 7 10 13 16 18 20 22 25 26 28 29 30 30 29 29 28 27 27 27 28 29 32 34 37 39 41 42 44 44 44 44 43 41 39 36 32
ray 105 -5 -2 1 4 7 10 13 16 18 21 23 25 27 29 30 30 30 30 29 28 28 27 27 28 29 32 34 36 38 39 40 41 42 42 M 41 40 37 35 31
ray 108 -5 -2 1 4 7 10 13 16 18 21 23 26 28 29 30 31 31 30 29 29 28 28 28 29 30 32 34 36 38 39 40 40 41 41 40 39 38 36 33 29
ray 111 -5 -2 1 4 7 10 13 16 18 21 24 26 28 29 30 31 31 30 30 29 29 29 29 30 32 34 36 37 39 40 40 41 41 40 40 39 37 35 32 28
ray 114 -5 -2 1 4 7 10 13 16 18 21 23 26 28 29 30 30 30 30 30 30 30 30 30 31 33 35 37 39 40 41 42 42 42 42 41 40 38 35 32 27
ray 117 -5 -2 1 4 7 10 13 15 18 21 23 25 27 29 29 30 30 30 30 30 30 30 31 32 35 38 40 43 44 45 46 46 45 45 44 42 40 37 33 28
ray 120 -5 -2 1 4 7 10 12 15 18 20 22 25 26 28 29 29 29 29 29 30 30 31 32 34 38 42 46 48 50 51 52 51 50 48 46 44 41 38 35 31
ray 123 -5 -2 1 4 7 9 12 15 17 20 22 24 26 27 28 28 28 29 29 29 30 31 32 36 41 45 49 52 54 55 56 55 M 51 48 45 42 39 36 33
ray 126 -5 -2 1 4 7 9 12 14 17 19 21 23 25 26 27 27 28 28 28 29 30 31 33 36 41 46 50 52 55 56 56 56 54 51 47 44 41 38 36 33
ray 129 -5 -2 1 4 6 9 11 14 16 18 20 22 24 25 26 26 27 27 28 29 30 31 32 35 40 44 48 50 53 54 54 53 51 48 45 42 40 38 36 33
ray 132 -6 -2 1 3 6 9 11 13 16 18 20 22 23 24 25 25 26 27 28 29 30 31 31 33 36 40 43 46 48 49 49 48 46 44 43 42 40 39 37 35
ray 135 -6 -3 0 3 6 8 11 13 15 17 19 21 22 23 24 25 25 26 27 28 29 30 30 31 32 34 37 39 41 42 42 42 42 42 42 42 42 41 40 39
ray 138 -6 -3 0 3 5 8 10 13 15 17 19 20 21 22 23 24 25 26 27 28 29 29 30 M 29 30 31 32 34 35 37 38 40 41 42 43 43 42 41 40
ray 141 -6 -3 0 3 5 8 10 12 14 16 18 19 21 21 22 23 24 25 26 27 28 29 29 29 28 28 28 29 30 32 34 36 38 40 41 42 42 41 40 39
ray 144 -6 -3 0 2 5 7 10 12 14 16 17 19 20 21 21 22 23 24 26 27 28 28 28 28 28 27 27 28 29 30 32 34 36 37 39 40 40 40 39 38
ray 147 -6 -3 -1 2 5 7 9 12 14 15 17 18 19 20 20 21 22 23 25 26 27 28 28 28 27 27 27 27 27 28 30 31 33 35 37 39 40 40 40 39
ray 150 -6 -4 -1 2 4 7 9 11 13 15 16 17 18 19 19 20 21 23 24 26 27 27 27 27 27 27 26 26 26 27 28 30 33 35 38 41 42 42 41 40
ray 153 -6 -4 -1 1 4 6 9 11 12 14 15 16 17 17 18 19 20 22 23 25 26 27 27 27 27 26 26 26 26 26 28 31 35 40 44 47 49 48 46 43
ray 156 -7 -4 -2 1 3 6 8 10 12 13 14 15 16 16 17 18 19 21 23 24 25 26 26 27 27 26 26 26 26 26 29 33 38 44 48 50 51 51 48 45
ray 159 -7 -4 -2 0 3 5 7 9 11 12 13 14 15 15 16 17 18 20 22 23 25 26 26 26 26 26 26 26 26 26 28 32 37 41 44 46 47 47 45 42
ray 162 -7 -5 -2 0 2 5 7 9 10 11 12 13 14 14 15 16 17 19 21 23 24 25 M 26 26 26 26 26 25 25 26 28 30 33 36 37 38 38 37 37
ray 165 -7 -5 -3 0 2 4 6 8 9 10 11 12 13 13 14 15 16 18 20 22 23 25 25 26 26 26 26 25 24 24 23 24 25 26 28 29 31 32 33 34
ray 168 -7 -5 -3 -1 1 3 5 7 8 9 10 11 12 12 13 14 15 17 19 21 23 24 25 25 25 25 24 23 22 21 20 20 21 23 25 27 29 30 31 32
ray 171 -8 -6 -4 -2 1 3 4 6 7 8 9 10 11 11 12 13 14 16 18 20 22 23 24 24 24 23 22 21 20 18 17 17 19 21 23 26 28 29 31 31
ray 174 -8 -6 -4 -2 0 2 3 5 6 7 8 9 10 11 12 13 14 15 17 19 20 21 22 22 22 21 20 18 17 16 15 15 17 19 22 25 27 29 30 31
ray 177 -8 -6 -5 M -1 1 2 4 5 6 7 8 9 10 11 12 13 15 16 18 19 19 20 20 19 18 17 16 15 14 14 15 17 19 22 25 27 29 30 30
ray 180 -8 -7 -5 -3 -2 0 1 2 4 5 6 7 9 10 11 12 13 14 15 16 17 17 17 17 16 16 15 14 14 14 15 16 17 19 21 23 25 26 27 27
ray 183 -9 -7 -6 -4 -2 -1 0 1 2 3 5 6 8 9 11 11 12 13 13 14 14 14 14 14 14 13 13 13 14 15 16 16 17 18 19 20 21 22 23 24
ray 186 -9 -8 -6 -5 -3 -2 -1 0 1 2 4 5 7 9 10 11 11 12 12 12 12 12 12 12 12 12 12 13 14 15 16 17 17 16 16 M 16 17 18 19
ray 189 -9 -8 -7 -6 -4 -3 -2 -1 0 1 2 4 6 8 9 10 10 10 10 10 10 10 10 10 10 11 12 13 14 15 16 16 16 14 13 12 11 11 12 14
ray 192 -9 -8 -7 -6 -5 -4 -3 -3 -2 0 1 3 5 6 8 9 9 9 9 8 8 8 8 8 9 10 11 12 14 15 15 15 14 12 11 9 7 7 7 8
ray 195 -10 -9 -8 -7 -6 -5 -5 -4 -3 -2 0 1 3 5 6 7 8 8 7 7 6 6 7 7 8 9 10 11 13 14 14 14 13 11 9 7 6 4 3 3
ray 198 -10 -9 -9 -8 -7 -6 -6 -5 -4 -3 -2 0 1 3 4 6 6 6 6 6 5 5 5 6 6 7 9 10 11 12 12 12 11 9 8 6 5 4 2 1
ray 201 -10 -10 -9 -9 -8 -8 -7 -7 -6 -5 -4 -2 -1 1 2 3 4 4 4 4 4 4 4 4 5 6 7 8 9 9 10 9 8 7 6 5 5 4 3 2
ray 204 -10 -10 -10 -10 -9 -9 -8 -8 -8 -7 -6 -4 -3 -2 0 1 2 2 3 3 3 3 3 3 3 4 4 5 6 6 6 6 5 4 3 3 3 3 3 2
ray 207 -11 -11 -11 -10 -10 -10 -10 -10 -9 -9 -8 -7 -5 -4 -3 -2 -1 0 0 1 1 1 1 1 2 2 2 3 3 3 2 2 1 0 -1 -1 0 0 0 0
ray 210 -11 -11 -11 -11 -11 -11 -11 -11 -11 -11 -10 -9 -8 -7 -6 -5 -4 -3 -2 -2 -1 -1 -1 0 0 0 0 0 0 0 -1 -2 -3 -4 -4 -4 -4 -4 -3 -3
ray 213 -11 -12 -12 -12 -12 -12 -12 -13 -13 -13 -12 -12 -11 -10 -9 -8 -7 -6 -6 -5 -4 -3 -3 -2 -2 -2 -2 -2 -2 -2 -3 -4 -5 -6 -7 -7 -7 -7 -6 -7
ray 216 -12 -12 -13 -13 -13 -14 -14 -14 -15 -15 -15 -14 -14 -13 -12 -12 -11 -10 -9 -8 -8 -7 -6 -6 -5 -5 -4 -4 -4 -5 -5 -6 -7 -8 -9 -9 -9 -9 -9 -10
ray 219 -12 -13 -13 -14 -14 -15 -15 -16 -16 -17 -17 -17 -17 -16 -16 -15 -14 -14 -13 -13 -12 -11 -10 -10 -9 -9 -8 -8 -8 -8 -9 -9 -10 -11 -12 -12 -12 -13 -13 -14
ray 222 -12 -13 -14 -15 -15 -16 -17 -17 -18 -19 -19 -20 -20 -19 -19 -19 -18 -18 -17 -17 -16 -16 -15 -15 -14 -14 -14 -13 -13 -13 -14 -14 -14 -15 -15 -16 -16 -16 -17 -18
ray 225 -12 -14 -15 -16 -16 -17 -18 -19 -20 -21 -22 -22 -23 -23 M -22 -22 -22 -21 -21 -21 -21 -21 -20 -20 -20 -20 -19 -19 -19 -19 -19 -19 -19 -20 -20 -20 -21 -22 -23
ray 228 -13 -14 -15 -17 -18 -18 -19 -21 -22 -23 -24 -25 -26 -26 -26 -26 -26 -26 -25 -25 -25 -25 -25 -25 -25 -25 -25 -25 -25 -25 -25 -25 -24 -24 -24 -25 -25 -26 -27 -29
ray 231 -13 -15 -16 -17 -19 -20 -21 -22 -24 -25 -27 -28 -29 -29 -30 -30 -30 -30 -29 -29 -29 -29 -29 -29 -29 -29 -30 -30 -30 -30 -30 -30 -30 -29 -29 -30 -30 -30 -30 -30
ray 234 -13 -15 -17 -18 -20 -21 -22 -24 -25 -27 -29 -30 -30 -30 -30 -30 -30 -30 -30 -30 -30 -30 -30 -30 -30 -30 -30 -30 -30 -30 -30 -30 -30 -30 -30 -30 -30 -30 -30 -30
ray 237 -13 -15 -17 -19 -21 -22 -24 -25 -27 -29 -30 -30 -30 -30 -30 -30 -30 -30 -30 -30 -30 -30 -30 -30 -30 -30 -30 -30 -30 -30 -30 -30 -30 -30 -30 -30 -30 -30 -30 -30
ray 240 -14 -16 -18 -20 -22 -23 -25 -27 -29 -30 -30 -30 -30 -30 -30 -30 -30 -30 -30 -30 -30 -30 -30 -30 -30 -30 -30 -30 -30 -30 -30 -30 -30 -30 -30 -30 -30 -30 -30 -30
ray 243 -14 -16 -19 -21 -23 -25 -26 -28 -30 -30 -30 -30 -30 -30 -30 -30 -30 -30 -30 -30 -30 -30 -30 -30 -30 -30 -30 -30 -30 -30 -30 -30 -30 -30 -30 -30 -30 -30 -30 -30
ray 246 -14 -17 -19 -22 -24 -26 -28 -30 -30 -30 -30 -30 -30 -30 -30 -30 -30 -30 -30 -30 -30 -30 -30 -30 -30 -30 -30 -30 -30 -30 -30 -30 -30 -30 -30 -30 -30 -30 -30 -30
ray 249 -14 -17 -20 -22 -25 -27 -29 -30 -30 -30 -30 -30 -30 -30 -30 -30 -30 -30 -30 -30 -30 -30 -30 -30 -30 -30 -30 -30 -30 -30 -30 -30 -30 -30 -30 -30 -30 -30 -30 -30
ray 252 -15 -17 -20 -23 -26 -28 -30 -30 -30 -30 -30 -30 -30 -30 -30 -30 -30 -30 -30 -30 -30 -30 -30 -30 -30 -30 -30 -30 -30 -30 -30 -30 -30 -30 -30 -30 -30 -30 -30 -30
ray 255 -15 -18 -21 -24 -26 -29 -30 -30 -30 -30 -30 -30 -30 -30 -30 -30 -30 -30 -30 -30 -30 -30 -30 -30 -30 -30 -30 -30 -30 -30 -30 -30 -30 -30 -30 -30 -30 -30 -30 -30
ray 258 -15 -18 -21 -24 -27 -30 -30 -30 -30 -30 -30 -30 -30 -30 -30 -30 -30 -30 -30 -30 -30 -30 -30 -30 -30 -30 -30 -30 -30 -30 -30 -30 -30 -30 -30 -30 -30 -30 -30 -30
ray 261 -15 -18 -22 -25 -28 -30 -30 -30 -30 -30 -30 -30 -30 -30 -30 -30 -30 -30 -30 -30 -30 M -30 -30 -30 -30 -30 -30 -30 -30 -30 -30 -30 -30 -30 -30 -30 -30 -30 -30
ray 264 -15 -19 -22 -25 -29 -30 -30 -30 -30 -30 -30 -30 -30 -30 -30 -30 -30 -30 -30 -30 -30 -30 -30 -30 -30 -30 -30 -30 -30 -30 -30 -30 -30 -30 -30 -30 -30 -30 -30 -30
ray 267 -16 -19 -22 -26 -29 -30 -30 -30 -30 -30 -30 -30 -30 -30 -30 -30 -30 -30 -30 -30 -30 -30 -30 -30 -30 -30 -30 -30 -30 -30 -30 -30 -30 -30 -30 -30 -30 -30 -30 -30
ray 270 -16 -19 -23 -27 -30 -30 -30 -30 -30 -30 -30 -30 -30 -30 -30 -30 -30 -30 -30 -30 -30 -30 -30 -30 -30 -30 -30 -30 -30 -30 -30 -30 -30 -30 -30 -30 -30 -30 -30 -30
ray 273 -16 -19 -23 -27 -30 -30 -30 -30 -30 -30 -30 -30 -30 -30 -30 -30 -30 -30 -30 -30 -30 -30 -30 -30 -30 -30 -30 -30 -30 -30 -30 -30 -30 -30 -30 -30 -30 -30 -30 -30
ray 276 -16 -20 -23 -27 -30 -30 -30 -30 -30 -30 -30 -30 M -30 -30 -30 -30 -30 -30 -30 -30 -30 -30 -30 -30 -30 -30 -30 -30 -30 -30 -30 -30 -30 -30 -30 -30 -30 -30 -30
ray 279 -16 -20 -24 -28 -30 -30 -30 -30 -30 -30 -30 -30 -30 -30 -30 -30 -30 -30 -30 -30 -30 -30 -30 -30 -30 -30 -30 -30 -30 -30 -30 -30 -30 -30 -30 -30 -30 -30 -30 -30
ray 282 -16 -20 -24 -28 -30 -30 -30 -30 -30 -30 -30 -30 -30 -30 -30 -30 -30 -30 -30 -30 -30 -30 -30 -30 -30 -30 -30 -30 -30 -30 -30 -30 -30 -30 -30 -30 -30 -30 -30 -30
ray 285 -16 -20 -24 -28 -30 -30 -30 -30 -30 -30 -30 -30 -30 -30 -30 -30 -30 -30 -30 -30 -30 -30 -30 -30 -30 -30 -30 -30 -30 -30 -30 -30 -30 -30 -30 -30 -30 -30 -30 -30
ray 288 -16 -20 -24 -28 -30 -30 -30 -30 -30 -30 -30 -30 -30 -30 -30 -30 -30 -30 -30 -30 -30 -30 -30 -30 -30 -30 -30 -30 -30 -30 -30 -30 -30 -30 -30 -30 -30 -30 -30 -30
ray 291 -16 -20 -24 -29 -30 -30 M -30 -30 -30 -30 -30 -30 -30 -30 -30 -30 -30 -30 -30 -30 -30 -30 -30 -30 -30 -30 -30 -30 -30 -30 -30 -30 -30 -30 -30 -30 -30 -30 -30
ray 294 -16 -20 -24 -29 -30 -30 -30 -30 -30 -30 -30 -30 -30 -30 -30 -30 -30 -30 -30 -30 -30 -30 -30 -30 -30 -30 -30 -30 -30 -30 -30 -30 -30 -30 -30 -30 -30 -30 -30 -30
ray 297 -16 -20 -25 -29 -30 -30 -30 -30 B B B B B B B B B B B B B B B B B B B B B B B B B B B B B B B B
ray 300 -16 -20 -25 -29 -30 -30 -30 -30 B B B B B B B B B B B B B B B B B B B B B B B B B B B B B B B B
ray 303 -16 -20 -25 -29 -30 -30 -30 -30 B B B B B B B B B B B B B B B B B B B B B B B B B B B B B B B B
ray 306 -16 -20 -24 -29 -30 -30 -30 -30 B B B B B B B B B B B B B B B B B B B B B B B B B B B B B B B B
ray 309 -16 -20 -24 -29 -30 -30 -30 -30 B B B B B B B B B B B B B B B B B B B B B B B B B B B B B B B B
ray 312 -16 -20 -24 -29 -30 -30 -30 -30 B B B B B B B B B B B B B B B B B B B B B B B B B B B B B B B B
ray 315 -16 -20 -24 -28 -30 -30 -30 -30 B B B B B B B B B B B B B B B B B B B B B B B B B B B B B B B B
ray 318 -16 -20 -24 -28 -30 -30 -30 -30 B B B B B B B B B B B B B B B B B B B B B B B B B B B B B B B B
ray 321 -16 -20 -24 -28 -30 -30 -30 -30 B B B B B B B B B B B B B B B B B B B B B B B B B B B B B B B B
ray 324 -16 -19 -23 -28 -30 -30 -30 -30 B B B B B B B B B B B B B B B B B B B B B B B B B B B B B B B B
ray 327 -16 -19 -23 -27 -30 -30 -30 -30 B B B B B B B B B B B B B B B B B B B B B B B B B B B B B B B B
ray 330 -15 -19 -23 -27 -30 -30 -30 -30 -30 -30 -30 -30 -30 -30 -30 -30 -30 -30 -30 -30 -30 -30 -30 -30 -30 -30 -30 -30 -30 -30 -30 -30 -30 -30 -30 -30 -30 -30 -30 -30
ray 333 -15 -19 -22 -26 -30 -30 -30 -30 -30 -30 -30 -30 -30 -30 -30 -30 -30 -30 -30 -30 -30 -30 -30 -30 -30 -30 -30 -30 -30 -30 -30 -30 -30 -30 -30 -30 -30 -30 -30 -30
ray 336 -15 -18 -22 -26 -29 -30 -30 -30 -30 -30 -30 -30 -30 -30 -30 -30 -30 -30 -30 -30 -30 -30 -30 -30 -30 -30 -30 -30 -30 -30 -30 -30 -30 -30 -30 -30 -30 -30 -30 -30
ray 339 -15 -18 -21 -25 -29 -30 -30 -30 -30 -30 -30 -30 -30 -30 -30 -30 -30 -30 -30 -30 -30 -30 -30 -30 -30 -30 -30 -30 M -30 -30 -30 -30 -30 -30 -30 -30 -30 -30 -30
ray 342 -15 -18 -21 -24 -28 -30 -30 -30 -30 -30 -30 -30 -30 -30 -30 -30 -30 -30 -30 -30 -30 -30 -30 -30 -30 -30 -30 -30 -30 -30 -30 -30 -30 -30 -30 -30 -30 -30 -30 -30
ray 345 -15 -17 -20 -24 -27 -30 -30 -30 -30 -30 -30 -30 -30 -30 -30 -30 -30 -30 -30 -30 -30 -30 -30 -30 -30 -30 -30 -30 -30 -30 -30 -30 -30 -30 -30 -30 -30 -30 -30 -30
ray 348 -14 -17 -20 -23 -26 -29 -30 -30 -30 -30 -30 -30 -30 -30 -30 -30 -30 -30 -30 -30 -30 -30 -30 -30 -30 -30 -30 -30 -30 -30 -30 -30 -30 -30 -30 -30 -30 -30 -30 -30
ray 351 M -17 -19 -22 -25 -28 -30 -30 -30 -30 -30 -30 -30 -30 -30 -30 -30 -30 -30 -30 -30 -30 -30 -30 -30 -30 -30 -30 -30 -30 -30 -30 -30 -30 -30 -30 -30 -30 -30 -30
ray 354 -14 -16 -19 -21 -24 -26 -28 -30 -30 -30 -30 -30 -30 -30 -30 -30 -30 -30 -30 -30 -30 -30 -30 -30 -30 -30 -30 -30 -30 -30 -30 -30 -30 -30 -30 -30 -30 -30 -30 -30
ray 357 -14 -16 -18 -20 -23 -25 -26 -28 -29 -29 -29 -30 -30 -30 -30 -30 -30 -30 -30 -30 -30 -30 -30 -30 -30 -30 -30 -30 -30 -30 -30 -30 -30 -30 -30 -30 -30 -30 -30 -30
sweep elevation 4 beam 6 start 1 length 2 gates 10
ray 0 -16 -20 -24 -27 -28 -29 -30 -30 -30 -30
ray 6 -16 -19 -21 -23 -24 -24 -25 -27 -30 -30
ray 12 -15 -17 -18 -19 -19 -19 -20 -22 -24 -27
ray 18 -14 -15 -15 -15 -14 -14 -15 -16 -18 -19
ray 24 -13 -13 -12 -11 -10 -9 -10 -11 -11 -11
ray 30 -12 -11 -9 -7 -5 -4 -4 -5 -5 -4
ray 36 -12 -10 -7 -3 0 1 2 2 2 3
ray 42 -11 -8 -4 0 3 6 8 9 10 11
ray 48 -10 -7 -2 2 7 10 12 15 16 18
ray 54 -9 -5 0 4 9 12 15 18 20 21
ray 60 -9 -4 1 6 10 14 16 18 20 20
ray 66 -8 -3 2 7 11 14 16 18 19 20
ray 72 -8 -2 3 8 12 14 16 18 20 22
ray 78 -7 -1 4 9 13 15 17 20 23 26
ray 84 -7 -1 5 10 14 16 19 22 25 28
ray 90 -6 0 6 11 15 18 21 24 27 28
ray 96 -6 0 6 12 16 20 23 26 27 27
ray 102 -6 1 7 12 17 21 25 27 28 26
ray 108 -6 1 7 12 18 22 26 29 28 27
ray 114 -6 1 7 12 18 22 26 28 28 28
ray 120 -6 1 6 12 17 21 25 27 27 27
ray 126 -6 0 6 11 16 20 23 25 26 27
ray 132 -6 0 5 10 15 19 22 23 24 26
ray 138 -6 -1 5 10 14 17 20 21 23 25
ray 144 -7 -1 4 9 13 16 18 20 22 24
ray 150 -7 -2 3 8 12 15 16 18 20 23
ray 156 -7 -2 3 7 11 13 14 15 18 21
ray 162 -8 -3 1 6 9 11 12 13 16 20
ray 168 -8 -4 0 4 7 9 10 11 14 18
ray 174 -9 -5 -1 2 4 7 8 10 13 16
ray 180 -10 -6 -3 0 2 5 7 9 11 13
ray 186 -10 -8 -5 -2 0 2 6 8 9 10
ray 192 -11 -9 -7 -5 -3 0 4 6 7 6
ray 198 -12 -10 -9 -8 -6 -3 0 3 4 4
ray 204 -12 -12 -11 -10 -9 -7 -4 -2 0 1
ray 210 -13 -13 -13 -13 -13 -12 -10 -7 -6 -4
ray 216 -14 -15 -15 -16 -17 -16 -15 -14 -12 -11
ray 222 -15 -16 -18 -19 -21 -21 -21 -21 -20 -19
ray 228 -15 -18 -20 -22 -24 -27 -28 -28 -28 -27
ray 234 -16 -19 -22 -25 -28 -30 -30 -30 -30 -30
ray 240 -17 -21 -25 -28 -30 -30 -30 -30 -30 -30
ray 246 -17 -22 -27 -30 -30 -30 -30 -30 -30 -30
ray 252 -18 -24 -29 -30 -30 -30 -30 -30 -30 -30
ray 258 -19 -25 -30 -30 -30 -30 -30 -30 -30 -30
ray 264 -19 -26 -30 -30 -30 -30 -30 -30 -30 -30
ray 270 -19 -27 -30 -30 -30 -30 -30 -30 -30 -30
ray 276 -20 -27 -30 -30 -30 -30 -30 -30 -30 -30
ray 282 -20 -28 -30 -30 -30 -30 -30 -30 -30 -30
ray 288 -20 -28 -30 -30 -30 -30 -30 -30 -30 -30
ray 294 -20 -29 -30 -30 -30 -30 -30 -30 -30 -30
ray 300 -20 -29 -30 -30 -30 -30 -30 -30 -30 -30
ray 306 -20 -29 -30 -30 -30 -30 -30 -30 -30 -30
ray 312 -20 -28 -30 -30 -30 -30 -30 -30 -30 -30
ray 318 -20 -28 -30 -30 -30 -30 -30 -30 -30 -30
ray 324 -20 -27 -30 -30 -30 -30 -30 -30 -30 -30
ray 330 -19 -27 -30 -30 -30 -30 -30 -30 -30 -30
ray 336 -19 -26 -30 -30 -30 -30 -30 -30 -30 -30
ray 342 -18 -25 -30 -30 -30 -30 -30 -30 -30 -30
ray 348 -18 -23 -29 -30 -30 -30 -30 -30 -30 -30
ray 354 -17 -22 -27 M -30 -30 -30 -30 -30 -30
end
