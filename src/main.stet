// The command. So far it only says how large a garden is.
import ./garden
import ./geometry { yard }

fn main() {
  Console.print("{garden.width / yard} by {garden.height / yard} yards")
}
