// The slow and obvious version that the package is tested against. It's written from the spec's
// words, and uses none of the package's code.

pub type PlainMap { pub readonly width: Int, pub readonly height: Int, blocked: List<Bool> }

pub fn PlainMap.new(width: Int, height: Int) -> PlainMap {
  PlainMap { width, height, blocked: List.filled(width * height, false) }
}

pub fn PlainMap.is_blocked(self, x: Int, y: Int) -> Bool {
  x < 0 or y < 0 or x >= @width or y >= @height or @blocked[y * @width + x]
}

pub fn PlainMap.fill(edit self, x: Int, y: Int, width: Int, height: Int, is_blocked: Bool) {
  for row in y..y + height {
    for column in x..x + width { @blocked[row * @width + column] = is_blocked }
  }
}

pub fn PlainMap.fits(self, x: Int, y: Int, size: Int) -> Bool {
  for row in y..y + size {
    for column in x..x + size {
      if @is_blocked(column, row) { return false }
    }
  }

  true
}
