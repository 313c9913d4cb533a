Cart A
  Shelf 1 (300 mm, below the waist): 2 parts, cart-1-shelf-1.ppm
    FLAGGED pick 1: Hub LH, 6,000 g. Move to shelf 2.
    FLAGGED pick 2: Hub RH, 6,000 g. No shelf within the band has room.
  Shelf 2 (1000 mm, waist to shoulder): 0 parts, cart-1-shelf-2.ppm
2 parts over 5,000 g outside the waist-to-shoulder band.
