import ./geometry { Point }

type Place { x: Int, y: Int } where 0 <= x < 20, 0 <= y < 17

test "each cell has the number that it was last given, until they're cleared" (
  rounds: [List<(Place, u32)>; 3],
) {
  var pages = Pages.new(20, 17)
  for round in rounds {
    var plain = Map<Cell, u32>()
    for (place, number) in round {
      cell = Point { x: place.x, y: place.y }.cell()
      pages.set(cell, number)
      plain[cell] = number
    }

    for i in 0..20 * 17 {
      cell = Point { x: i % 20, y: i / 20 }.cell()
      expect pages.get(cell) == (plain.get(cell) else 0)
    }

    pages.clear(plain.keys())
  }
}
