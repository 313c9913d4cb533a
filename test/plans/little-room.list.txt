Cart A
  Shelf 1 (300 mm, below the waist): 3 parts, cart-1-shelf-1.ppm
    OVERLOADED: 21,001 g, limit 20,000 g.
    OVERFULL: 3 parts, limit 2.
    FLAGGED pick 1: Hub, 6,000 g. Move to shelf 3.
    FLAGGED pick 2: Disc, 7,000 g. Move to shelf 2.
    FLAGGED pick 3: Strut, 8,001 g. No shelf within the band has room.
  Shelf 2 (1000 mm, waist to shoulder): 1 part, cart-1-shelf-2.ppm
  Shelf 3 (1300 mm, waist to shoulder): 1 part, cart-1-shelf-3.ppm
3 parts over 5,000 g outside the waist-to-shoulder band.
1 shelf over a limit.
