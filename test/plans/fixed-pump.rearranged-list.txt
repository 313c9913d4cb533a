Cart A
  MOVED pick 1: Hub, 6,000 g, from shelf 1 to shelf 2.
  MOVED pick 3: Pad set, 2,000 g, from shelf 2 to shelf 3.
  MOVED pick 4: Hose, 1,500 g, from shelf 2 to shelf 3.
  Shelf 1 (300 mm, below the waist): 0 parts, cart-1-shelf-1.ppm
  Shelf 2 (1000 mm, waist to shoulder): 3 parts, cart-1-shelf-2.ppm
  Shelf 3 (1600 mm, above the shoulder): 2 parts, cart-1-shelf-3.ppm
No part over 5,000 g outside the waist-to-shoulder band.
