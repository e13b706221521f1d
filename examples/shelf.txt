# The parts of a small shelf.
bracket:  POLYGON ((0 0, 15 0, 15 5, 5 5, 5 10, 0 10))
upright:  POLYGON ((30 0, 30 7, 30 15, 25 15, 25 5, 20 5, 20 0))
tilted:   POLYGON ((40 0, 49 12, 45 15, 39 7, 35 10, 32 6))
mirrored: POLYGON ((70 0, 55 0, 55 5, 65 5, 65 10, 70 10))
plate:    POLYGON ((0 20, 8 20, 8 26, 0 26), (2 22, 6 22, 6 24, 2 24))
spare:    POLYGON ((10 20, 16 20, 16 28, 10 28), (12 22, 14 22, 14 26, 12 26))
large:    POLYGON ((20 20, 36 20, 36 32, 20 32), (24 24, 32 24, 32 28, 24 28))
