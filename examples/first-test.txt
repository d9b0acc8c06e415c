mirror My first mirror
diameter 200
radius 2400
source moving
dial 100 1
mask couder 0 45 63 77 89 100

session 2026-11-23 5 minutes on the outer rings
expect 95
pass couder outward 88 39 80 17 39
pass couder inward 44 21 83 43 91
