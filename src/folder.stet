// The folder that the sheets are saved in.
import io

// Carts go by their place in the plan, since their names may repeat or be unfit for a file.
pub fn sheet_name(cart_number: Int, shelf: Int) -> Text { "cart-{cart_number}-shelf-{shelf}.ppm" }

pub fn save_sheet(folder: Path, cart_number: Int, shelf: Int, ppm: [u8]) {
  io.save("{folder}/{sheet_name(cart_number, shelf)}", ppm)
}
