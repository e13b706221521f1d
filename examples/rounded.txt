# A bracket, and copies that were turned or flipped and then rounded to the grid
bracket: POLYGON ((0 0, 150 0, 150 50, 50 50, 50 100, 0 100))
turned: POLYGON ((300 0, 430 75, 405 118, 318 68, 293 112, 250 87))
moved: POLYGON ((0 200, 150 200, 150 250, 50 250, 50 300, 0 300))
mirrored: POLYGON ((600 300, 549 159, 502 176, 536 270, 489 287, 506 334))
