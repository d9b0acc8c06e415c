# A 200 mm f/6 mirror, on its way from a sphere to a parabola.
mirror Eight-inch f/6
diameter 200
radius 2400
source moving
dial 100 1
mask couder 0 45 63 77 89 100
mask coarse 0 58 82 100

session 2026-11-02 Polished out
expect 0
pass couder outward 31 33 32 35 34
pass couder inward 39 38 37 36 36

session 2026-11-09 20 minutes of wide W strokes
expect 50
pass couder outward 72 02 22 38 51
pass couder inward 56 42 27 05 76

session 2026-11-16 10 minutes more, with a narrower W
expect 80
pass couder outward 15 60 96 27 51
pass couder inward 55 32 49 63 19
pass couder outward 14 60 94 27 49
pass coarse outward 40 14 66

session 2026-11-23 5 minutes on the outer rings
expect 95
pass couder outward 88 39 80 17 39
pass couder inward 44 21 83 43 91
