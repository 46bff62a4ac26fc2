// A number for each cell of a map, which is 0 until it's set.
//
// A search only reaches a small part of a large map. So the numbers are kept in pages of 8 by 8
// cells, which are handed out in order. Every search then reuses the same few pages, which stay in
// the cache.
import ./geometry { Cell, Side, x_of, y_of }

type Page = [u32; 64]

pub type Pages {
  pages_across: u16,
  // Each block of cells has page 0, which is never written, until it needs its own.
  directory: List<u32>,
  pages: List<Page>,
  used: u32 = 0,
}

pub fn Pages.new(width: Side, height: Side) -> Pages {
  blocks = width.ceil_div(8) * height.ceil_div(8)
  Pages {
    pages_across: u16(width.ceil_div(8)),
    directory: List.filled(blocks, u32(0)),
    pages: List.filled(blocks + 1, [u32(0); 64]),
  }
}

inline fn Pages.block_of(self, cell: Cell) -> Int {
  (y_of(cell) >> 3) * @pages_across + (x_of(cell) >> 3)
}

inline fn slot_of(cell: Cell) -> Int { (y_of(cell) & 7) * 8 + (x_of(cell) & 7) }

pub inline fn Pages.get(self, cell: Cell) -> u32 {
  @pages[@directory[@block_of(cell)]][slot_of(cell)]
}

pub inline fn Pages.set(edit self, cell: Cell, number: u32) {
  block = @block_of(cell)
  is_new = u32(@directory[block] == 0)  // A branch on this would often be mispredicted.
  @used += is_new
  page = @directory[block] | (is_new * @used)
  @directory[block] = page
  @pages[page][slot_of(cell)] = number

  // A long search gets to pages that have left the cache, so this starts to load the next ones.
  if @pages.get(Int(@used) + 4) is some(ahead) {
    for line in 0..4 { ahead.prefetch(line * 16) }
  }
}

// Sets every number to 0. `cells` has to have all that have been set.
pub fn Pages.clear(edit self, cells: [Cell]) {
  for cell in cells { @pages[@directory[@block_of(cell)]][slot_of(cell)] = 0 }
  for cell in cells { @directory[@block_of(cell)] = 0 }
  @used = 0
}
