Cart A
  Shelf 1 (300 mm, below the waist): 0 parts, cart-1-shelf-1.ppm
  Shelf 2 (1000 mm, waist to shoulder): 1 part, cart-1-shelf-2.ppm
No part over 5,000 g outside the waist-to-shoulder band.
