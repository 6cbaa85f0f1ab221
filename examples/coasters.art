# Three coasters on one sheet, and a name plate below them.

# A target
circle 90 80 80 50
circle 0 80 80 42
circle 55 80 80 34
circle 0 80 80 24
circle 100 80 80 14

# A star on a pale disk
circle 20 510 90 55
polygon 95 510 42 521 75 556 75 528 96 538 129 510 109 482 129 492 96 464 75 499 75

# A pine, and the moon
rect 100 284 190 12 25
polygon 65 290 60 320 110 305 110 332 150 314 150 340 190 240 190 266 150 248 150 275 110 260 110
circle 35 335 70 14
circle 0 342 65 12

# HI, in a frame
rect 70 40 280 150 80
rect 0 45 285 140 70
rect 100 80 295 9 50
rect 100 108 295 9 50
rect 100 80 316 37 8
rect 100 138 295 9 50
