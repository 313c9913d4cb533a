Cart A
  MOVED pick 2: Disc, 7,000 g, from shelf 1 to shelf 3.
  MOVED pick 6: Hub, 4,000 g, from shelf 3 to shelf 1.
  Shelf 1 (300 mm, below the waist): 2 parts, cart-1-shelf-1.ppm
    FLAGGED pick 1: Gearbox, 15,000 g. No shelf within the band has room.
  Shelf 2 (950 mm, waist to shoulder): 2 parts, cart-1-shelf-2.ppm
  Shelf 3 (1300 mm, waist to shoulder): 2 parts, cart-1-shelf-3.ppm
Cart B
  MOVED pick 2: Disc RH, 7,200 g, from shelf 1 to shelf 2.
  Shelf 1 (300 mm, below the waist): 1 part, cart-2-shelf-1.ppm
    FLAGGED pick 1: Disc LH, 7,200 g. No shelf within the band has room.
  Shelf 2 (1000 mm, waist to shoulder): 1 part, cart-2-shelf-2.ppm
Cart C
  Shelf 1 (899 mm, below the waist): 1 part, cart-3-shelf-1.ppm
    FLAGGED pick 1: Strut, 9,000 g. No shelf of this cart is within the band.
3 parts over 5,000 g outside the waist-to-shoulder band.
