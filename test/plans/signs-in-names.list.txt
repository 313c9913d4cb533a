Cart Axle kit – line 3
  Shelf 1 (300 mm, below the waist): 4 parts, cart-1-shelf-1.ppm
    FLAGGED pick 2: Disc Ø320 ±0.1, 7,200 g. Move to shelf 2.
    FLAGGED pick 3: Stoßdämpfer, 5,001 g. Move to shelf 2.
  Shelf 2 (1400 mm, waist to shoulder): 2 parts, cart-1-shelf-2.ppm
Cart Spare
  Shelf 1 (1401 mm, above the shoulder): 0 parts, cart-2-shelf-1.ppm
2 parts over 5,000 g outside the waist-to-shoulder band.
