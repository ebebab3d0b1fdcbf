# Alder Hill, a quarter of an hour later. The rain has eased.
slot 2027-01-07T06:15:00Z
site 32 58
sweep elevation 0.5 beam 3 start 1 length 1 gates 40
ray 0 -17 -19 -21 -23 -25 -27 -29 -30 -30 -30 -30 -30 -30 -30 -30 -30 -30 -30 -30 -30 -30 -30 -30 -30 -30 -30 -30 -30 -30 -30 -30 -30 -30 -30 -30 -30 -30 -30 -30 -30
ray 3 -17 -19 -21 -22 -24 -26 -27 -28 -28 -28 -28 -28 -29 -30 -30 -30 -30 -30 -30 -30 -30 -30 -30 -30 -30 -30 -30 -30 -30 -30 -30 -30 -30 -30 -30 -30 -30 -30 -30 -30
ray 6 -17 -18 -20 -21 -23 -24 -25 -25 -26 -26 -26 -26 -26 -27 -29 -30 -30 -30 -30 -30 -30 -30 -30 -30 -30 -30 -30 -30 -30 -30 -30 -30 -30 -30 -30 -30 -30 -30 -30 -30
ray 9 -16 -18 -19 -20 -21 -22 -23 -23 -23 -23 M -23 -24 -25 -26 -27 -29 -30 -30 -30 -30 -30 -30 -30 -30 -30 -30 -30 -30 -30 -30 -30 -30 -30 -30 -30 -30 -30 -30 -30
ray 12 -16 -17 -18 -19 -20 -21 -21 -21 -21 -21 -21 -21 -21 -22 -23 -24 -26 -27 -28 -29 -30 -30 -30 -30 -29 -30 -30 -30 -30 -30 -30 -30 -30 -30 -30 -30 -30 -30 -30 -30
ray 15 -16 -17 -18 -18 -19 -19 -19 -19 -19 -19 -18 -19 -19 -20 -21 -22 -23 -24 -24 -25 -25 -25 -24 -24 -23 -24 -25 -27 -29 -30 -30 -30 -30 -30 -30 -30 -30 -30 -30 -30
ray 18 -16 -16 -17 -17 -17 -17 -17 -17 -16 -16 -16 -16 -17 -17 -18 -19 M -20 -21 -21 -21 -20 -19 -18 -18 -18 -19 -21 -23 -25 -28 -30 -30 -30 -30 -30 -30 -30 -30 -30
ray 21 -15 -16 -16 -16 -16 -16 -15 -14 -14 -14 -14 -14 -14 -15 -15 -16 -16 -17 -17 -17 -16 -16 -15 -14 -13 -13 -14 -16 -18 -20 -22 -24 -26 -28 -30 -30 -30 -30 -30 -30
ray 24 -15 -15 -15 -15 -15 -14 -13 -12 -12 -11 -11 -11 -12 -12 -12 -13 -13 -13 -13 -13 -12 -12 -10 -10 -9 -9 -10 -11 -13 -15 -16 -18 -20 -22 -24 -26 -28 -30 -30 -30
ray 27 -15 -15 -15 -14 -13 -12 -11 -10 -9 -9 -9 -9 -9 -9 -10 -10 -10 -10 -10 -9 -9 -8 -7 -6 -5 -6 -6 -8 -9 -10 -12 -13 -14 -16 -17 -19 -21 -23 -25 -28
ray 30 -14 -14 -14 -13 -12 -11 -9 -8 -7 -7 -6 -6 -6 -7 -7 -7 -7 -7 -6 -6 -5 -4 M -3 -2 -3 -3 -5 -6 -7 -8 -9 -10 -11 -12 -13 -15 -17 -19 -21
ray 33 -14 -14 -13 -12 -11 -9 -8 -6 -5 -4 -4 -4 -4 -4 -3 -3 -3 -3 -3 -2 -2 -1 0 0 1 0 -1 -2 -3 -4 -5 -6 -6 -7 -8 M -10 -11 -13 -14
ray 36 -14 -13 -12 -11 -10 -8 -6 -4 -3 -2 -1 -1 -1 0 0 0 0 1 1 1 2 3 3 4 4 4 3 1 0 -1 -2 -3 -3 -3 -4 -4 -5 -6 -7 -8
ray 39 -14 -13 -12 -10 -8 -6 -4 -3 -1 0 1 2 2 3 3 4 4 4 5 5 M 7 7 8 8 8 7 5 M 3 2 1 1 1 1 0 0 -1 -2 -3
ray 42 -13 -12 -11 -9 -7 -5 -3 -1 1 2 3 4 5 6 6 7 8 8 9 9 10 11 11 12 12 12 11 10 8 7 6 6 6 5 5 4 4 3 2 1
ray 45 -13 -12 -10 -8 -6 -4 -2 0 2 4 5 7 8 9 10 10 11 12 12 13 14 14 15 15 16 15 15 14 13 11 10 10 9 9 9 8 7 6 5 4
ray 48 -13 -11 -10 -8 -5 M -1 2 4 6 7 9 10 11 12 13 14 15 16 16 17 17 18 18 18 18 17 17 16 15 14 13 13 12 12 11 11 10 8 7
ray 51 -12 -11 -9 -7 -4 -2 0 3 5 7 9 10 12 13 14 15 16 17 18 18 19 19 19 20 20 19 19 19 18 17 16 16 15 15 14 14 13 12 11 10
ray 54 -12 -10 -8 -6 -4 -1 1 4 6 8 10 11 13 14 15 16 17 18 19 19 20 20 20 20 20 M 20 19 19 18 18 18 17 17 16 16 15 14 14 13
ray 57 -12 -10 -8 -5 -3 0 2 4 7 9 10 12 13 15 16 17 18 18 19 19 19 20 M 20 20 20 20 20 19 19 19 19 19 18 18 17 17 16 15 15
ray 60 -12 -10 -7 -5 -2 0 3 5 7 9 11 12 14 15 16 17 17 18 18 19 19 19 19 19 19 19 19 19 19 19 20 20 20 20 19 18 18 17 16 16
ray 63 -11 -9 -7 -4 -2 1 4 6 8 10 11 12 14 15 16 16 17 17 18 18 18 19 19 19 19 19 19 19 19 19 20 20 21 21 20 20 19 18 17 17
ray 66 -11 -9 -6 -4 -1 2 4 6 8 10 11 13 14 15 15 16 17 17 18 18 19 19 19 20 20 20 19 19 20 20 20 21 22 22 22 22 21 21 20 20
ray 69 -11 -8 -6 -3 0 2 5 7 9 10 12 13 14 15 15 16 17 18 19 19 20 21 21 21 21 21 21 21 21 21 22 22 24 24 25 26 26 26 25 25
ray 72 -11 -8 -5 -3 0 3 5 7 9 11 12 13 14 15 16 17 18 19 20 21 22 23 23 23 23 23 23 23 23 23 23 25 26 28 29 30 30 30 30 30
ray 75 -11 -8 -5 -2 1 3 6 8 9 11 12 13 14 15 16 18 19 20 22 23 24 25 25 26 26 25 25 25 24 25 25 27 28 30 31 32 33 33 33 33
ray 78 -10 -8 -5 -2 1 4 6 8 10 11 12 14 15 16 17 19 20 22 23 25 26 27 27 27 27 M 26 26 26 26 27 28 29 31 32 33 M 34 34 34
ray 81 -10 -7 -4 -1 1 4 7 9 10 12 13 14 15 17 18 20 22 23 25 26 27 28 28 28 28 28 28 28 28 29 29 30 30 31 32 33 34 35 35 36
ray 84 -10 -7 -4 -1 2 5 7 9 11 12 14 15 16 18 19 21 23 24 26 27 28 28 29 29 29 29 29 30 31 31 31 32 32 32 33 34 36 37 38 38
ray 87 -10 -7 -4 -1 2 5 7 10 11 13 14 16 17 19 20 22 24 25 26 27 28 28 28 29 29 30 31 32 33 34 34 34 34 34 35 37 39 42 44 44
ray 90 -10 -7 -4 0 3 5 8 10 12 14 15 17 18 20 21 23 24 25 26 27 27 27 28 28 29 31 33 34 36 37 37 37 36 36 36 38 41 44 45 46
ray 93 M -7 -3 0 3 6 8 10 12 14 16 18 19 21 22 23 24 25 26 26 26 26 27 27 29 31 33 36 37 39 39 39 39 38 37 38 39 41 42 42
ray 96 -10 -6 -3 0 3 6 8 11 13 15 17 19 20 22 23 24 25 25 25 25 25 25 25 26 28 30 33 35 38 40 41 41 41 40 39 38 37 36 36 35
ray 99 -10 -6 -3 0 3 6 9 11 14 16 18 20 21 23 24 25 25 25 25 24 24 24 24 25 26 29 32 34 37 39 40 41 42 41 40 39 37 34 32 29
ray 102 -9 -6 -3 0 3 6 9 12 14 16 18 21 22 24 25 26 26 25 25 24 23 23 23 24 25 28 30 33 35 37 38 40 40 40 40 39 37 35 32 28
ray 105 -9 -6 -3 0 3 6 9 12 14 17 19 21 23 25 26 26 26 26 25 24 24 23 23 24 25 28 30 32 34 35 36 37 38 38 M 37 36 33 31 27
ray 108 -9 -6 -3 0 3 6 9 12 14 17 19 22 24 25 26 27 27 26 25 25 24 24 24 25 26 28 30 32 34 35 36 36 37 37 36 35 34 32 29 25
ray 111 -9 -6 -3 0 3 6 9 12 14 17 20 22 24 25 26 27 27 26 26 25 25 25 25 26 28 30 32 33 35 36 36 37 37 36 36 35 33 31 28 24
ray 114 -9 -6 -3 0 3 6 9 12 14 17 19 22 24 25 26 26 26 26 26 26 26 26 26 27 29 31 33 35 36 37 38 38 38 38 37 36 34 31 28 23
ray 117 -9 -6 -3 0 3 6 9 11 14 17 19 21 23 25 25 26 26 26 26 26 26 26 27 28 31 34 36 39 40 41 42 42 41 41 40 38 36 33 29 24
ray 120 -9 -6 -3 0 3 6 8 11 14 16 18 21 22 24 25 25 25 25 25 26 26 27 28 30 34 38 42 44 46 47 48 47 46 44 42 40 37 34 31 27
ray 123 -9 -6 -3 0 3 5 8 11 13 16 18 20 22 23 24 24 24 25 25 25 26 27 28 32 37 41 45 48 50 51 52 51 M 47 44 41 38 35 32 29
ray 126 -9 -6 -3 0 3 5 8 10 13 15 17 19 21 22 23 23 24 24 24 25 26 27 29 32 37 42 46 48 51 52 52 52 50 47 43 40 37 34 32 29
ray 129 -9 -6 -3 0 2 5 7 10 12 14 16 18 20 21 22 22 23 23 24 25 26 27 28 31 36 40 44 46 49 50 50 49 47 44 41 38 36 34 32 29
ray 132 -10 -6 -3 -1 2 5 7 9 12 14 16 18 19 20 21 21 22 23 24 25 26 27 27 29 32 36 39 42 44 45 45 44 42 40 39 38 36 35 33 31
ray 135 -10 -7 -4 -1 2 4 7 9 11 13 15 17 18 19 20 21 21 22 23 24 25 26 26 27 28 30 33 35 37 38 38 38 38 38 38 38 38 37 36 35
ray 138 -10 -7 -4 -1 1 4 6 9 11 13 15 16 17 18 19 20 21 22 23 24 25 25 26 M 25 26 27 28 30 31 33 34 36 37 38 39 39 38 37 36
ray 141 -10 -7 -4 -1 1 4 6 8 10 12 14 15 17 17 18 19 20 21 22 23 24 25 25 25 24 24 24 25 26 28 30 32 34 36 37 38 38 37 36 35
ray 144 -10 -7 -4 -2 1 3 6 8 10 12 13 15 16 17 17 18 19 20 22 23 24 24 24 24 24 23 23 24 25 26 28 30 32 33 35 36 36 36 35 34
ray 147 -10 -7 -5 -2 1 3 5 8 10 11 13 14 15 16 16 17 18 19 21 22 23 24 24 24 23 23 23 23 23 24 26 27 29 31 33 35 36 36 36 35
ray 150 -10 -8 -5 -2 0 3 5 7 9 11 12 13 14 15 15 16 17 19 20 22 23 23 23 23 23 23 22 22 22 23 24 26 29 31 34 37 38 38 37 36
ray 153 -10 -8 -5 -3 0 2 5 7 8 10 11 12 13 13 14 15 16 18 19 21 22 23 23 23 23 22 22 22 22 22 24 27 31 36 40 43 45 44 42 39
ray 156 -11 -8 -6 -3 -1 2 4 6 8 9 10 11 12 12 13 14 15 17 19 20 21 22 22 23 23 22 22 22 22 22 25 29 34 40 44 46 47 47 44 41
ray 159 -11 -8 -6 -4 -1 1 3 5 7 8 9 10 11 11 12 13 14 16 18 19 21 22 22 22 22 22 22 22 22 22 24 28 33 37 40 42 43 43 41 38
ray 162 -11 -9 -6 -4 -2 1 3 5 6 7 8 9 10 10 11 12 13 15 17 19 20 21 M 22 22 22 22 22 21 21 22 24 26 29 32 33 34 34 33 33
ray 165 -11 -9 -7 -4 -2 0 2 4 5 6 7 8 9 9 10 11 12 14 16 18 19 21 21 22 22 22 22 21 20 20 19 20 21 22 24 25 27 28 29 30
ray 168 -11 -9 -7 -5 -3 -1 1 3 4 5 6 7 8 8 9 10 11 13 15 17 19 20 21 21 21 21 20 19 18 17 16 16 17 19 21 23 25 26 27 28
ray 171 -12 -10 -8 -6 -3 -1 0 2 3 4 5 6 7 7 8 9 10 12 14 16 18 19 20 20 20 19 18 17 16 14 13 13 15 17 19 22 24 25 27 27
ray 174 -12 -10 -8 -6 -4 -2 -1 1 2 3 4 5 6 7 8 9 10 11 13 15 16 17 18 18 18 17 16 14 13 12 11 11 13 15 18 21 23 25 26 27
ray 177 -12 -10 -9 M -5 -3 -2 0 1 2 3 4 5 6 7 8 9 11 12 14 15 15 16 16 15 14 13 12 11 10 10 11 13 15 18 21 23 25 26 26
ray 180 -12 -11 -9 -7 -6 -4 -3 -2 0 1 2 3 5 6 7 8 9 10 11 12 13 13 13 13 12 12 11 10 10 10 11 12 13 15 17 19 21 22 23 23
ray 183 -13 -11 -10 -8 -6 -5 -4 -3 -2 -1 1 2 4 5 7 7 8 9 9 10 10 10 10 10 10 9 9 9 10 11 12 12 13 14 15 16 17 18 19 20
ray 186 -13 -12 -10 -9 -7 -6 -5 -4 -3 -2 0 1 3 5 6 7 7 8 8 8 8 8 8 8 8 8 8 9 10 11 12 13 13 12 12 M 12 13 14 15
ray 189 -13 -12 -11 -10 -8 -7 -6 -5 -4 -3 -2 0 2 4 5 6 6 6 6 6 6 6 6 6 6 7 8 9 10 11 12 12 12 10 9 8 7 7 8 10
ray 192 -13 -12 -11 -10 -9 -8 -7 -7 -6 -4 -3 -1 1 2 4 5 5 5 5 4 4 4 4 4 5 6 7 8 10 11 11 11 10 8 7 5 3 3 3 4
ray 195 -14 -13 -12 -11 -10 -9 -9 -8 -7 -6 -4 -3 -1 1 2 3 4 4 3 3 2 2 3 3 4 5 6 7 9 10 10 10 9 7 5 3 2 0 -1 -1
ray 198 -14 -13 -13 -12 -11 -10 -10 -9 -8 -7 -6 -4 -3 -1 0 2 2 2 2 2 1 1 1 2 2 3 5 6 7 8 8 8 7 5 4 2 1 0 -2 -3
ray 201 -14 -14 -13 -13 -12 -12 -11 -11 -10 -9 -8 -6 -5 -3 -2 -1 0 0 0 0 0 0 0 0 1 2 3 4 5 5 6 5 4 3 2 1 1 0 -1 -2
ray 204 -14 -14 -14 -14 -13 -13 -12 -12 -12 -11 -10 -8 -7 -6 -4 -3 -2 -2 -1 -1 -1 -1 -1 -1 -1 0 0 1 2 2 2 2 1 0 -1 -1 -1 -1 -1 -2
ray 207 -15 -15 -15 -14 -14 -14 -14 -14 -13 -13 -12 -11 -9 -8 -7 -6 -5 -4 -4 -3 -3 -3 -3 -3 -2 -2 -2 -1 -1 -1 -2 -2 -3 -4 -5 -5 -4 -4 -4 -4
ray 210 -15 -15 -15 -15 -15 -15 -15 -15 -15 -15 -14 -13 -12 -11 -10 -9 -8 -7 -6 -6 -5 -5 -5 -4 -4 -4 -4 -4 -4 -4 -5 -6 -7 -8 -8 -8 -8 -8 -7 -7
ray 213 -15 -16 -16 -16 -16 -16 -16 -17 -17 -17 -16 -16 -15 -14 -13 -12 -11 -10 -10 -9 -8 -7 -7 -6 -6 -6 -6 -6 -6 -6 -7 -8 -9 -10 -11 -11 -11 -11 -10 -11
ray 216 -16 -16 -17 -17 -17 -18 -18 -18 -19 -19 -19 -18 -18 -17 -16 -16 -15 -14 -13 -12 -12 -11 -10 -10 -9 -9 -8 -8 -8 -9 -9 -10 -11 -12 -13 -13 -13 -13 -13 -14
ray 219 -16 -17 -17 -18 -18 -19 -19 -20 -20 -21 -21 -21 -21 -20 -20 -19 -18 -18 -17 -17 -16 -15 -14 -14 -13 -13 -12 -12 -12 -12 -13 -13 -14 -15 -16 -16 -16 -17 -17 -18
ray 222 -16 -17 -18 -19 -19 -20 -21 -21 -22 -23 -23 -24 -24 -23 -23 -23 -22 -22 -21 -21 -20 -20 -19 -19 -18 -18 -18 -17 -17 -17 -18 -18 -18 -19 -19 -20 -20 -20 -21 -22
ray 225 -16 -18 -19 -20 -20 -21 -22 -23 -24 -25 -26 -26 -27 -27 M -26 -26 -26 -25 -25 -25 -25 -25 -24 -24 -24 -24 -23 -23 -23 -23 -23 -23 -23 -24 -24 -24 -25 -26 -27
ray 228 -17 -18 -19 -21 -22 -22 -23 -25 -26 -27 -28 -29 -30 -30 -30 -30 -30 -30 -29 -29 -29 -29 -29 -29 -29 -29 -29 -29 -29 -29 -29 -29 -28 -28 -28 -29 -29 -30 -30 -30
ray 231 -17 -19 -20 -21 -23 -24 -25 -26 -28 -29 -30 -30 -30 -30 -30 -30 -30 -30 -30 -30 -30 -30 -30 -30 -30 -30 -30 -30 -30 -30 -30 -30 -30 -30 -30 -30 -30 -30 -30 -30
ray 234 -17 -19 -21 -22 -24 -25 -26 -28 -29 -30 -30 -30 -30 -30 -30 -30 -30 -30 -30 -30 -30 -30 -30 -30 -30 -30 -30 -30 -30 -30 -30 -30 -30 -30 -30 -30 -30 -30 -30 -30
ray 237 -17 -19 -21 -23 -25 -26 -28 -29 -30 -30 -30 -30 -30 -30 -30 -30 -30 -30 -30 -30 -30 -30 -30 -30 -30 -30 -30 -30 -30 -30 -30 -30 -30 -30 -30 -30 -30 -30 -30 -30
ray 240 -18 -20 -22 -24 -26 -27 -29 -30 -30 -30 -30 -30 -30 -30 -30 -30 -30 -30 -30 -30 -30 -30 -30 -30 -30 -30 -30 -30 -30 -30 -30 -30 -30 -30 -30 -30 -30 -30 -30 -30
ray 243 -18 -20 -23 -25 -27 -29 -30 -30 -30 -30 -30 -30 -30 -30 -30 -30 -30 -30 -30 -30 -30 -30 -30 -30 -30 -30 -30 -30 -30 -30 -30 -30 -30 -30 -30 -30 -30 -30 -30 -30
ray 246 -18 -21 -23 -26 -28 -30 -30 -30 -30 -30 -30 -30 -30 -30 -30 -30 -30 -30 -30 -30 -30 -30 -30 -30 -30 -30 -30 -30 -30 -30 -30 -30 -30 -30 -30 -30 -30 -30 -30 -30
ray 249 -18 -21 -24 -26 -29 -30 -30 -30 -30 -30 -30 -30 -30 -30 -30 -30 -30 -30 -30 -30 -30 -30 -30 -30 -30 -30 -30 -30 -30 -30 -30 -30 -30 -30 -30 -30 -30 -30 -30 -30
ray 252 -19 -21 -24 -27 -30 -30 -30 -30 -30 -30 -30 -30 -30 -30 -30 -30 -30 -30 -30 -30 -30 -30 -30 -30 -30 -30 -30 -30 -30 -30 -30 -30 -30 -30 -30 -30 -30 -30 -30 -30
ray 255 -19 -22 -25 -28 -30 -30 -30 -30 -30 -30 -30 -30 -30 -30 -30 -30 -30 -30 -30 -30 -30 -30 -30 -30 -30 -30 -30 -30 -30 -30 -30 -30 -30 -30 -30 -30 -30 -30 -30 -30
ray 258 -19 -22 -25 -28 -30 -30 -30 -30 -30 -30 -30 -30 -30 -30 -30 -30 -30 -30 -30 -30 -30 -30 -30 -30 -30 -30 -30 -30 -30 -30 -30 -30 -30 -30 -30 -30 -30 -30 -30 -30
ray 261 -19 -22 -26 -29 -30 -30 -30 -30 -30 -30 -30 -30 -30 -30 -30 -30 -30 -30 -30 -30 -30 M -30 -30 -30 -30 -30 -30 -30 -30 -30 -30 -30 -30 -30 -30 -30 -30 -30 -30
ray 264 -19 -23 -26 -29 -30 -30 -30 -30 -30 -30 -30 -30 -30 -30 -30 -30 -30 -30 -30 -30 -30 -30 -30 -30 -30 -30 -30 -30 -30 -30 -30 -30 -30 -30 -30 -30 -30 -30 -30 -30
ray 267 -20 -23 -26 -30 -30 -30 -30 -30 -30 -30 -30 -30 -30 -30 -30 -30 -30 -30 -30 -30 -30 -30 -30 -30 -30 -30 -30 -30 -30 -30 -30 -30 -30 -30 -30 -30 -30 -30 -30 -30
ray 270 -20 -23 -27 -30 -30 -30 -30 -30 -30 -30 -30 -30 -30 -30 -30 -30 -30 -30 -30 -30 -30 -30 -30 -30 -30 -30 -30 -30 -30 -30 -30 -30 -30 -30 -30 -30 -30 -30 -30 -30
ray 273 -20 -23 -27 -30 -30 -30 -30 -30 -30 -30 -30 -30 -30 -30 -30 -30 -30 -30 -30 -30 -30 -30 -30 -30 -30 -30 -30 -30 -30 -30 -30 -30 -30 -30 -30 -30 -30 -30 -30 -30
ray 276 -20 -24 -27 -30 -30 -30 -30 -30 -30 -30 -30 -30 M -30 -30 -30 -30 -30 -30 -30 -30 -30 -30 -30 -30 -30 -30 -30 -30 -30 -30 -30 -30 -30 -30 -30 -30 -30 -30 -30
ray 279 -20 -24 -28 -30 -30 -30 -30 -30 -30 -30 -30 -30 -30 -30 -30 -30 -30 -30 -30 -30 -30 -30 -30 -30 -30 -30 -30 -30 -30 -30 -30 -30 -30 -30 -30 -30 -30 -30 -30 -30
ray 282 -20 -24 -28 -30 -30 -30 -30 -30 -30 -30 -30 -30 -30 -30 -30 -30 -30 -30 -30 -30 -30 -30 -30 -30 -30 -30 -30 -30 -30 -30 -30 -30 -30 -30 -30 -30 -30 -30 -30 -30
ray 285 -20 -24 -28 -30 -30 -30 -30 -30 -30 -30 -30 -30 -30 -30 -30 -30 -30 -30 -30 -30 -30 -30 -30 -30 -30 -30 -30 -30 -30 -30 -30 -30 -30 -30 -30 -30 -30 -30 -30 -30
ray 288 -20 -24 -28 -30 -30 -30 -30 -30 -30 -30 -30 -30 -30 -30 -30 -30 -30 -30 -30 -30 -30 -30 -30 -30 -30 -30 -30 -30 -30 -30 -30 -30 -30 -30 -30 -30 -30 -30 -30 -30
ray 291 -20 -24 -28 -30 -30 -30 M -30 -30 -30 -30 -30 -30 -30 -30 -30 -30 -30 -30 -30 -30 -30 -30 -30 -30 -30 -30 -30 -30 -30 -30 -30 -30 -30 -30 -30 -30 -30 -30 -30
ray 294 -20 -24 -28 -30 -30 -30 -30 -30 -30 -30 -30 -30 -30 -30 -30 -30 -30 -30 -30 -30 -30 -30 -30 -30 -30 -30 -30 -30 -30 -30 -30 -30 -30 -30 -30 -30 -30 -30 -30 -30
ray 297 -20 -24 -29 -30 -30 -30 -30 -30 B B B B B B B B B B B B B B B B B B B B B B B B B B B B B B B B
ray 300 -20 -24 -29 -30 -30 -30 -30 -30 B B B B B B B B B B B B B B B B B B B B B B B B B B B B B B B B
ray 303 -20 -24 -29 -30 -30 -30 -30 -30 B B B B B B B B B B B B B B B B B B B B B B B B B B B B B B B B
ray 306 -20 -24 -28 -30 -30 -30 -30 -30 B B B B B B B B B B B B B B B B B B B B B B B B B B B B B B B B
ray 309 -20 -24 -28 -30 -30 -30 -30 -30 B B B B B B B B B B B B B B B B B B B B B B B B B B B B B B B B
ray 312 -20 -24 -28 -30 -30 -30 -30 -30 B B B B B B B B B B B B B B B B B B B B B B B B B B B B B B B B
ray 315 -20 -24 -28 -30 -30 -30 -30 -30 B B B B B B B B B B B B B B B B B B B B B B B B B B B B B B B B
ray 318 -20 -24 -28 -30 -30 -30 -30 -30 B B B B B B B B B B B B B B B B B B B B B B B B B B B B B B B B
ray 321 -20 -24 -28 -30 -30 -30 -30 -30 B B B B B B B B B B B B B B B B B B B B B B B B B B B B B B B B
ray 324 -20 -23 -27 -30 -30 -30 -30 -30 B B B B B B B B B B B B B B B B B B B B B B B B B B B B B B B B
ray 327 -20 -23 -27 -30 -30 -30 -30 -30 B B B B B B B B B B B B B B B B B B B B B B B B B B B B B B B B
ray 330 -19 -23 -27 -30 -30 -30 -30 -30 -30 -30 -30 -30 -30 -30 -30 -30 -30 -30 -30 -30 -30 -30 -30 -30 -30 -30 -30 -30 -30 -30 -30 -30 -30 -30 -30 -30 -30 -30 -30 -30
ray 333 -19 -23 -26 -30 -30 -30 -30 -30 -30 -30 -30 -30 -30 -30 -30 -30 -30 -30 -30 -30 -30 -30 -30 -30 -30 -30 -30 -30 -30 -30 -30 -30 -30 -30 -30 -30 -30 -30 -30 -30
ray 336 -19 -22 -26 -30 -30 -30 -30 -30 -30 -30 -30 -30 -30 -30 -30 -30 -30 -30 -30 -30 -30 -30 -30 -30 -30 -30 -30 -30 -30 -30 -30 -30 -30 -30 -30 -30 -30 -30 -30 -30
ray 339 -19 -22 -25 -29 -30 -30 -30 -30 -30 -30 -30 -30 -30 -30 -30 -30 -30 -30 -30 -30 -30 -30 -30 -30 -30 -30 -30 -30 M -30 -30 -30 -30 -30 -30 -30 -30 -30 -30 -30
ray 342 -19 -22 -25 -28 -30 -30 -30 -30 -30 -30 -30 -30 -30 -30 -30 -30 -30 -30 -30 -30 -30 -30 -30 -30 -30 -30 -30 -30 -30 -30 -30 -30 -30 -30 -30 -30 -30 -30 -30 -30
ray 345 -19 -21 -24 -28 -30 -30 -30 -30 -30 -30 -30 -30 -30 -30 -30 -30 -30 -30 -30 -30 -30 -30 -30 -30 -30 -30 -30 -30 -30 -30 -30 -30 -30 -30 -30 -30 -30 -30 -30 -30
ray 348 -18 -21 -24 -27 -30 -30 -30 -30 -30 -30 -30 -30 -30 -30 -30 -30 -30 -30 -30 -30 -30 -30 -30 -30 -30 -30 -30 -30 -30 -30 -30 -30 -30 -30 -30 -30 -30 -30 -30 -30
ray 351 M -21 -23 -26 -29 -30 -30 -30 -30 -30 -30 -30 -30 -30 -30 -30 -30 -30 -30 -30 -30 -30 -30 -30 -30 -30 -30 -30 -30 -30 -30 -30 -30 -30 -30 -30 -30 -30 -30 -30
ray 354 -18 -20 -23 -25 -28 -30 -30 -30 -30 -30 -30 -30 -30 -30 -30 -30 -30 -30 -30 -30 -30 -30 -30 -30 -30 -30 -30 -30 -30 -30 -30 -30 -30 -30 -30 -30 -30 -30 -30 -30
ray 357 -18 -20 -22 -24 -27 -29 -30 -30 -30 -30 -30 -30 -30 -30 -30 -30 -30 -30 -30 -30 -30 -30 -30 -30 -30 -30 -30 -30 -30 -30 -30 -30 -30 -30 -30 -30 -30 -30 -30 -30
sweep elevation 4 beam 6 start 1 length 2 gates 10
ray 0 -20 -24 -28 -30 -30 -30 -30 -30 -30 -30
ray 6 -20 -23 -25 -27 -28 -28 -29 -30 -30 -30
ray 12 -19 -21 -22 -23 -23 -23 -24 -26 -28 -30
ray 18 -18 -19 -19 -19 -18 -18 -19 -20 -22 -23
ray 24 -17 -17 -16 -15 -14 -13 -14 -15 -15 -15
ray 30 -16 -15 -13 -11 -9 -8 -8 -9 -9 -8
ray 36 -16 -14 -11 -7 -4 -3 -2 -2 -2 -1
ray 42 -15 -12 -8 -4 -1 2 4 5 6 7
ray 48 -14 -11 -6 -2 3 6 8 11 12 14
ray 54 -13 -9 -4 0 5 8 11 14 16 17
ray 60 -13 -8 -3 2 6 10 12 14 16 16
ray 66 -12 -7 -2 3 7 10 12 14 15 16
ray 72 -12 -6 -1 4 8 10 12 14 16 18
ray 78 -11 -5 0 5 9 11 13 16 19 22
ray 84 -11 -5 1 6 10 12 15 18 21 24
ray 90 -10 -4 2 7 11 14 17 20 23 24
ray 96 -10 -4 2 8 12 16 19 22 23 23
ray 102 -10 -3 3 8 13 17 21 23 24 22
ray 108 -10 -3 3 8 14 18 22 25 24 23
ray 114 -10 -3 3 8 14 18 22 24 24 24
ray 120 -10 -3 2 8 13 17 21 23 23 23
ray 126 -10 -4 2 7 12 16 19 21 22 23
ray 132 -10 -4 1 6 11 15 18 19 20 22
ray 138 -10 -5 1 6 10 13 16 17 19 21
ray 144 -11 -5 0 5 9 12 14 16 18 20
ray 150 -11 -6 -1 4 8 11 12 14 16 19
ray 156 -11 -6 -1 3 7 9 10 11 14 17
ray 162 -12 -7 -3 2 5 7 8 9 12 16
ray 168 -12 -8 -4 0 3 5 6 7 10 14
ray 174 -13 -9 -5 -2 0 3 4 6 9 12
ray 180 -14 -10 -7 -4 -2 1 3 5 7 9
ray 186 -14 -12 -9 -6 -4 -2 2 4 5 6
ray 192 -15 -13 -11 -9 -7 -4 0 2 3 2
ray 198 -16 -14 -13 -12 -10 -7 -4 -1 0 0
ray 204 -16 -16 -15 -14 -13 -11 -8 -6 -4 -3
ray 210 -17 -17 -17 -17 -17 -16 -14 -11 -10 -8
ray 216 -18 -19 -19 -20 -21 -20 -19 -18 -16 -15
ray 222 -19 -20 -22 -23 -25 -25 -25 -25 -24 -23
ray 228 -19 -22 -24 -26 -28 -30 -30 -30 -30 -30
ray 234 -20 -23 -26 -29 -30 -30 -30 -30 -30 -30
ray 240 -21 -25 -29 -30 -30 -30 -30 -30 -30 -30
ray 246 -21 -26 -30 -30 -30 -30 -30 -30 -30 -30
ray 252 -22 -28 -30 -30 -30 -30 -30 -30 -30 -30
ray 258 -23 -29 -30 -30 -30 -30 -30 -30 -30 -30
ray 264 -23 -30 -30 -30 -30 -30 -30 -30 -30 -30
ray 270 -23 -30 -30 -30 -30 -30 -30 -30 -30 -30
ray 276 -24 -30 -30 -30 -30 -30 -30 -30 -30 -30
ray 282 -24 -30 -30 -30 -30 -30 -30 -30 -30 -30
ray 288 -24 -30 -30 -30 -30 -30 -30 -30 -30 -30
ray 294 -24 -30 -30 -30 -30 -30 -30 -30 -30 -30
ray 300 -24 -30 -30 -30 -30 -30 -30 -30 -30 -30
ray 306 -24 -30 -30 -30 -30 -30 -30 -30 -30 -30
ray 312 -24 -30 -30 -30 -30 -30 -30 -30 -30 -30
ray 318 -24 -30 -30 -30 -30 -30 -30 -30 -30 -30
ray 324 -24 -30 -30 -30 -30 -30 -30 -30 -30 -30
ray 330 -23 -30 -30 -30 -30 -30 -30 -30 -30 -30
ray 336 -23 -30 -30 -30 -30 -30 -30 -30 -30 -30
ray 342 -22 -29 -30 -30 -30 -30 -30 -30 -30 -30
ray 348 -22 -27 -30 -30 -30 -30 -30 -30 -30 -30
ray 354 -21 -26 -30 M -30 -30 -30 -30 -30 -30
end
