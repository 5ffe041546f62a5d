// Saves some page views to a file, or loads them and goes on counting.
//
//     views save FILE
//     views load FILE
import braid { Braid }
import io

fn save(file: Path) {
  var views = Braid.sized_for(keys: 1000, total: 1_000_000, seed: 7)
  views.add(views.key_of("/home"), 2)
  views.add(views.key_of("/news"), 500)
  io.save(file, views.save())
}

fn load(file: Path) {
  var views = Braid.load(io.read(file))
  keys = ["/home", "/news", "/about"].map(page => views.key_of(page))
  Console.print("{views.total()} {views.size_in_bytes()} {views.decode(keys).all_bounds()}")
  views.add(views.key_of("/home"), 3)
  Console.print("{views.total()} {views.size_in_bytes()} {views.decode(keys).all_bounds()}")
}

fn main() -> u8 {
  match Env.args() {
    ["save", file] => save("{file}")
    ["load", file] => load("{file}")
    else => return 2
  }

  0
}
