Cart A
  MOVED pick 1: Brake disc, 7,200 g, from shelf 1 to shelf 2.
  MOVED pick 3: Hose, 900 g, from shelf 2 to shelf 1.
  Shelf 1 (300 mm, below the waist): 1 part, cart-1-shelf-1.ppm
  Shelf 2 (1000 mm, waist to shoulder): 3 parts, cart-1-shelf-2.ppm
Cart B
  MOVED pick 1: Brake disc, 7,200 g, from shelf 1 to shelf 2.
  MOVED pick 2: Sensor, 200 g, from shelf 2 to shelf 1.
  Shelf 1 (300 mm, below the waist): 1 part, cart-2-shelf-1.ppm
  Shelf 2 (1000 mm, waist to shoulder): 3 parts, cart-2-shelf-2.ppm
No part over 5,000 g outside the waist-to-shoulder band.
