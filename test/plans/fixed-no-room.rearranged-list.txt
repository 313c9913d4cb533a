Cart A
  Shelf 1 (300 mm, below the waist): 1 part, cart-1-shelf-1.ppm
    FLAGGED pick 1: Brake disc, 7,200 g. No shelf within the band has room.
  Shelf 2 (1000 mm, waist to shoulder): 2 parts, cart-1-shelf-2.ppm
1 part over 5,000 g outside the waist-to-shoulder band.
