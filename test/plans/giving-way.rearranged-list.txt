Cart A
  MOVED pick 3: Disc, 7,200 g, from shelf 1 to shelf 2.
  MOVED pick 4: Pads, 1,400 g, from shelf 2 to shelf 1.
  Shelf 1 (300 mm, below the waist): 2 parts, cart-1-shelf-1.ppm
  Shelf 2 (1100 mm, waist to shoulder): 3 parts, cart-1-shelf-2.ppm
  Shelf 3 (1600 mm, above the shoulder): 2 parts, cart-1-shelf-3.ppm
Cart B
  MOVED pick 1: Strut, 9,000 g, from shelf 3 to shelf 2.
  MOVED pick 3: Joint, 3,000 g, from shelf 2 to shelf 3.
  MOVED pick 3: Arm, 5,000 g, from shelf 2 to shelf 1.
  Shelf 1 (600 mm, below the waist): 2 parts, cart-2-shelf-1.ppm
  Shelf 2 (1100 mm, waist to shoulder): 3 parts, cart-2-shelf-2.ppm
  Shelf 3 (1600 mm, above the shoulder): 1 part, cart-2-shelf-3.ppm
No part over 5,000 g outside the waist-to-shoulder band.
