Cart Low
  Shelf 1 (0 mm, below the waist): 2 parts, cart-1-shelf-1.ppm
    OVERLOADED: 18,446,744,073,709,551,614 g, limit 9,223,372,036,854,775,807 g.
    FLAGGED pick 1: Battery, 9,223,372,036,854,775,807 g. Fixed to this shelf.
    FLAGGED pick 2: Anvil, 9,223,372,036,854,775,807 g. No shelf of this cart is within the band.
  Shelf 2 (600 mm, below the waist): 0 parts, cart-1-shelf-2.ppm
2 parts over 5,000 g outside the waist-to-shoulder band.
1 shelf over a limit.
