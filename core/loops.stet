// How far one place on a route is from another. A loop has two answers: forward, which is how far a
// bus would drive, and the shorter way, which may be backward. On any other route they're the same.
part of route

// This is negative if `to` is behind `from` on a route that isn't a loop.
fn Route.meters_forward(self, from: Size, to: Size) -> Int {
  if @is_loop and to < from { to - from + @meters } else { to - from }
}

// The places may be meters or steps, and `lap` is the whole route in the same unit.
fn Route.shorter_way(self, a: Int, b: Int, lap: Int) -> Int {
  apart = (a - b).abs()
  if @is_loop { min(apart, lap - apart) } else { apart }
}

// Returns the meters by the shorter way, which are negative if that goes backward.
fn Route.meters_ahead(self, from: Size, to: Size) -> Int {
  direct = to - from

  // Every position comes through here, and few are over half a lap apart.
  if 2 * direct.abs() <= @meters or not @is_loop { return direct }
  -direct.sign() * @shorter_way(from, to, @meters)
}
