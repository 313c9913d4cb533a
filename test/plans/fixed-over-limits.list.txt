Cart A
  Shelf 1 (300 mm, below the waist): 1 part, cart-1-shelf-1.ppm
    FLAGGED pick 1: Hub, 6,000 g. Move to shelf 3.
  Shelf 2 (1000 mm, waist to shoulder): 2 parts, cart-1-shelf-2.ppm
    OVERLOADED: 9,200 g, limit 9,000 g.
    OVERFULL: 2 parts, limit 1.
  Shelf 3 (1300 mm, waist to shoulder): 1 part, cart-1-shelf-3.ppm
1 part over 5,000 g outside the waist-to-shoulder band.
1 shelf over a limit.
