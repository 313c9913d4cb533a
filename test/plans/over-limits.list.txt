Cart A
  Shelf 1 (300 mm, below the waist): 1 part, cart-1-shelf-1.ppm
  Shelf 2 (1000 mm, waist to shoulder): 1 part, cart-1-shelf-2.ppm
    OVERLOADED: 8,001 g, limit 8,000 g.
Cart B
  Shelf 1 (1000 mm, waist to shoulder): 1 part, cart-2-shelf-1.ppm
  Shelf 2 (1700 mm, above the shoulder): 1 part, cart-2-shelf-2.ppm
    OVERFULL: 1 part, limit 0.
No part over 5,000 g outside the waist-to-shoulder band.
2 shelves over a limit.
