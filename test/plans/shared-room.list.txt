Cart A
  Shelf 1 (300 mm, below the waist): 3 parts, cart-1-shelf-1.ppm
    FLAGGED pick 1: Hub, 6,000 g. Move to shelf 2.
    FLAGGED pick 2: Disc, 7,000 g. Move to shelf 3.
    FLAGGED pick 3: Strut, 9,000 g. Move to shelf 2.
  Shelf 2 (1000 mm, waist to shoulder): 1 part, cart-1-shelf-2.ppm
  Shelf 3 (1300 mm, waist to shoulder): 0 parts, cart-1-shelf-3.ppm
  Shelf 4 (1600 mm, above the shoulder): 1 part, cart-1-shelf-4.ppm
    FLAGGED pick 4: Drum, 5,001 g. No shelf within the band has room.
Cart B
  Shelf 1 (300 mm, below the waist): 3 parts, cart-2-shelf-1.ppm
    FLAGGED pick 1: Hub, 6,000 g. Move to shelf 2 or 3.
    FLAGGED pick 2: Disc, 7,000 g. Move to shelf 2 or 3.
    FLAGGED pick 3: Strut, 9,000 g. Move to shelf 2 or 3.
  Shelf 2 (1000 mm, waist to shoulder): 1 part, cart-2-shelf-2.ppm
  Shelf 3 (1300 mm, waist to shoulder): 0 parts, cart-2-shelf-3.ppm
  Shelf 4 (1600 mm, above the shoulder): 1 part, cart-2-shelf-4.ppm
    FLAGGED pick 4: Drum, 5,001 g. Move to shelf 2 or 3.
8 parts over 5,000 g outside the waist-to-shoulder band.
