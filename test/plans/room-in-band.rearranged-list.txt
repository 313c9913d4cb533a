Cart A
  MOVED pick 1: Disc, 7,200 g, from shelf 1 to shelf 3.
  MOVED pick 2: Hub, 8,000 g, from shelf 1 to shelf 2.
  MOVED pick 3: Strut, 7,800 g, from shelf 4 to shelf 3.
  Shelf 1 (300 mm, below the waist): 0 parts, cart-1-shelf-1.ppm
  Shelf 2 (1000 mm, waist to shoulder): 2 parts, cart-1-shelf-2.ppm
  Shelf 3 (1300 mm, waist to shoulder): 2 parts, cart-1-shelf-3.ppm
  Shelf 4 (1600 mm, above the shoulder): 1 part, cart-1-shelf-4.ppm
    OVERLOADED: 3,500 g, limit 3,000 g.
Cart Kühler "B"
  MOVED pick 1: Disc Ø320, 5,001 g, from shelf 2 to shelf 1.
  Shelf 1 (1000 mm, waist to shoulder): 1 part, cart-2-shelf-1.ppm
  Shelf 2 (200 mm, below the waist): 1 part, cart-2-shelf-2.ppm
  Shelf 3 (1000 mm, waist to shoulder): 0 parts, cart-2-shelf-3.ppm
No part over 5,000 g outside the waist-to-shoulder band.
1 shelf over a limit.
