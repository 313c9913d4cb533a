Cart A
  Shelf 1 (300 mm, below the waist): 4 parts, cart-1-shelf-1.ppm
    FLAGGED pick 1: Disc A, 7,200 g. No shelf within the band has room.
    FLAGGED pick 2: Disc B, 7,200 g. Move to shelf 3.
    FLAGGED pick 3: Disc C, 7,200 g. Move to shelf 2.
    FLAGGED pick 4: Battery, 9,000 g. Fixed to this shelf.
  Shelf 2 (1000 mm, waist to shoulder): 0 parts, cart-1-shelf-2.ppm
  Shelf 3 (1000 mm, waist to shoulder): 0 parts, cart-1-shelf-3.ppm
4 parts over 5,000 g outside the waist-to-shoulder band.
