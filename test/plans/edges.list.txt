Cart A
  Shelf 1 (1401 mm, above the shoulder): 3 parts, cart-1-shelf-1.ppm
    FLAGGED pick -2: Axle, 9,000 g. Move to shelf 2 or 4.
    FLAGGED pick 7: Strut, 5,001 g. Move to shelf 2 or 4.
    FLAGGED pick 7: Drum, 8,000 g. Move to shelf 2 or 4.
  Shelf 2 (900 mm, waist to shoulder): 1 part, cart-1-shelf-2.ppm
  Shelf 3 (899 mm, below the waist): 2 parts, cart-1-shelf-3.ppm
    FLAGGED pick 7: Disc, 5,001 g. Move to shelf 2 or 4.
  Shelf 4 (1400 mm, waist to shoulder): 1 part, cart-1-shelf-4.ppm
Cart A
  Shelf 1 (899 mm, below the waist): 0 parts, cart-2-shelf-1.ppm
  Shelf 2 (1401 mm, above the shoulder): 1 part, cart-2-shelf-2.ppm
    FLAGGED pick 1: Hub, 6,000 g. No shelf of this cart is within the band.
5 parts over 5,000 g outside the waist-to-shoulder band.
