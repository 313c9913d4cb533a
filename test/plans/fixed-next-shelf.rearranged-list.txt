Cart A
  MOVED pick 1: Brake disc, 7,200 g, from shelf 1 to shelf 3.
  MOVED pick 4: Bolt box, 3,000 g, from shelf 3 to shelf 1.
  Shelf 1 (300 mm, below the waist): 1 part, cart-1-shelf-1.ppm
  Shelf 2 (950 mm, waist to shoulder): 2 parts, cart-1-shelf-2.ppm
  Shelf 3 (1300 mm, waist to shoulder): 2 parts, cart-1-shelf-3.ppm
No part over 5,000 g outside the waist-to-shoulder band.
